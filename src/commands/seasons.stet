// Opens, closes and reopens seasons.
import ../event { Event }
import ../health
import ../notebook { Notebook, Pair, check_room }
import ../records { Name, Season, SeasonId }
import ../reply { Refusal }
import ../state { State, keeps_one_open_season_per_pair, max_seasons, opens_none_plainly_unhealthy }

// Whether each season that a change opens or reopens is for a healthy pair with no other open one.
pub spec fn opens_only_what_it_may(before: State, after: State) -> Bool {
  health.clears_new_seasons(before, after)
    and opens_none_plainly_unhealthy(before, after)
    and keeps_one_open_season_per_pair(before, after)
}

pub fn open(edit state: State, first: Name, second: Name) -> Event {
  // The records may have changed since the trial, so the pair is checked again.
  claim if succeeds { opens_only_what_it_may(old state, state) }

  // The season that's saved is for these two.
  claim if succeeds {
    result is :season_recorded(id)
      and (state.seasons.row(id) == Season { sire: first, dam: second }
        or state.seasons.row(id) == Season { sire: second, dam: first })
  }

  book = Notebook.of(state)
  pair = book.find_pair(first, second)
  check_can_open(book, pair)
  check_room(state.seasons.size(), max_seasons, "seasons")
  season = Season { sire: book.entries[pair.sire].name, dam: book.entries[pair.dam].name }
  state.last_season += 1
  state.seasons.insert(state.last_season, season)
  :season_recorded(state.last_season)
}

pub fn close(edit state: State, id: SeasonId) -> Event {
  if not state.seasons.update(id, season => { season.is_open = false }) {
    fail notebook.no_season(id)
  }

  :season_recorded(id)
}

pub fn reopen(edit state: State, id: SeasonId) -> Event {
  // The records may have changed since the season first opened, so the pair is checked again.
  claim if succeeds { opens_only_what_it_may(old state, state) }

  // Only a closed season is refused, and only for its pair's other open season or their health.
  claim if Notebook.of(old state) returns book
      and book.seasons.get(id) is some(season)
      and book.pair_of(season) returns pair {
    succeeds == (season.is_open or may_open(book, pair))
  }

  book = Notebook.of(state)
  season = book.season(id)
  if not season.is_open {
    check_can_open(book, book.pair_of(season))
    state.seasons.put(id, Season { ..season, is_open: true })
  }

  :season_recorded(id)
}

spec fn may_open(book: Notebook, pair: Pair) -> Bool {
  health.is_cleared(book, pair) and not book.has_open_season(pair)
}

fn check_can_open(book: Notebook, pair: Pair) {
  claim succeeds == may_open(book, pair)
  claim if book.is_plainly_unhealthy(pair) { fails }

  if book.open_season_of(pair) is some(id) {
    fail Refusal(:exists, "season {id} is already open for {book.pair_name(pair)}")
  }

  health.check_pair(book, pair)
}
