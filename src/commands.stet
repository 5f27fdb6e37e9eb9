// The commands that write. Each edits a draft of the State, which is discarded if it's refused.
//
// The modules in commands/ carry them out, and this one has what holds for all of them.
import ./commands/animals
import ./commands/breeders
import ./commands/corrections
import ./commands/forgetting
import ./commands/seasons
import ./commands/traits
import ./event { Event }
import ./notebook { Notebook }
import ./protocol { Command }
import ./records { Animal, Name, Season, SeasonId }
import ./state { State }

// Returns what happened, and the notebook as that leaves it.
pub fn run(edit state: State, command: Command) -> (Event, Notebook) {
  // No command gets through unless the whole family is still possible after it.
  claim if succeeds { state.is_possible() and identical(result.1.saved, state) }

  // And inheritance stops no command that leaves it possible, however surprising.
  claim if apply returned _ and Notebook.of(state) returns _ and state.is_possible() { succeeds }

  // REOPEN leaves its season open, and changes nothing else in that record or any other.
  claim if succeeds and command is :reopen_season(id) {
    (old state).seasons.row(id) is some(season)
      and state.seasons.row(id) == Season { ..season, is_open: true }
      and state.seasons.differs_only_at((old state).seasons, id)
      and identical(state, State { ..old state, seasons: state.seasons })
  }

  event = apply(edit state, command)
  book = Notebook.of(state)
  book.check_inheritance()
  (event, book)
}

fn apply(edit state: State, command: Command) -> Event {
  claim if succeeds { seasons.opens_only_what_it_may(old state, state) }

  // No other command adds a season.
  claim if command is not :open_season(_, _) {
    every id: SeasonId {
      if (old state).seasons.row(id) is none { state.seasons.row(id) is none }
    }
  }

  // A closed season stays closed until it's the one that REOPEN names.
  claim every id: SeasonId {
    if (old state).seasons.row(id)?.is_open == false and state.seasons.row(id)?.is_open == true {
      command is :reopen_season(named) and named == id
    }
  }

  // No command loses an animal's parent, or its place in a season, by the way.
  claim if succeeds {
    every name: Name {
      if (old state).animals.row(name) is some(was) and state.animals.row(name) is some(now) {
        has_parents_as_told(command, name, was, now)
          and now.hatched_in
            == if now.sire == was.sire and now.dam == was.dam { was.hatched_in } else { none }
      }
    }
  }

  match command {
    :define_trait(name, mode) => traits.define(edit state, name, mode)
    :mark_unhealthy(mentions) => traits.mark_unhealthy(edit state, mentions)
    :add_animal(name, sex, parents, mentions) =>
      animals.enter(edit state, name, sex, parents, mentions)
    :hatch(id, name, sex, mentions) => animals.hatch(edit state, id, name, sex, mentions)
    :open_season(first, second) => seasons.open(edit state, first, second)
    :close_season(id) => seasons.close(edit state, id)
    :reopen_season(id) => seasons.reopen(edit state, id)
    :set_breeders(names, is_breeder) => breeders.set(edit state, names, is_breeder)
    :correct(name, correction) => corrections.correct(edit state, name, correction)
    :forget(mistake) => forgetting.forget(edit state, mistake)
  }
}

// Whether an animal has each parent that a command names for it, and otherwise the one that it had.
spec fn has_parents_as_told(command: Command, name: Name, was: Animal, now: Animal) -> Bool {
  match command {
    :correct(named, :unknown_parents) if named == name => now.sire is none and now.dam is none
    :correct(named, :parents(told)) if named == name =>
      now.sire == (told.sire else was.sire) and now.dam == (told.dam else was.dam)
    else => now.sire == was.sire and now.dam == was.dam
  }
}
