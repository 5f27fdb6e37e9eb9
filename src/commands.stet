// The commands that write. Each edits a draft of the State, which is discarded if it's refused.
import ./description { Mention }
import ./health
import ./mendel { Mode }
import ./notebook { Notebook, Pair }
import ./protocol { Command, Correction, Mistake }
import ./records { Animal, Name, Season, SeasonId, Sex, Trait }
import ./reply { Refusal }
import ./state {
  State, keeps_one_open_season_per_pair, opens_none_plainly_unhealthy, max_animals, max_breeders,
  max_seasons, max_traits, max_unhealthy,
}

// What a command did, for the reply that's worded once it has been saved.
pub type Event =
  | trait_defined(name: Name)
  | animal_recorded(name: Name)
  | corrected(name: Name, was: Animal, now: Animal)
  | marked_unhealthy(title: Text)
  | season_recorded(id: SeasonId)
  | hatched(id: SeasonId, name: Name, before: Notebook)
  | breeders_set
  | forgotten(what: Text)

// Returns what happened, and the notebook as that leaves it.
pub fn run(edit state: State, command: Command) -> (Event, Notebook) {
  // No command gets through unless the whole family is still possible after it.
  claim if succeeds { state.is_possible() and identical(result.1.saved, state) }

  // And inheritance stops no command that leaves it possible, however surprising.
  claim if apply returned _ and Notebook.of(state) returns _ and state.is_possible() { succeeds }

  // REOPEN leaves its season open, and changes nothing else in that record or any other.
  claim if succeeds and command is :reopen_season(id) {
    (old state).seasons.row(id) is some(season)
      and state.seasons.row(id) == Season { ..season, is_open: true }
      and state.seasons.differs_only_at((old state).seasons, id)
      and identical(state, State { ..old state, seasons: state.seasons })
  }

  event = apply(edit state, command)
  book = Notebook.of(state)
  book.check_inheritance()
  (event, book)
}

fn apply(edit state: State, command: Command) -> Event {
  claim if succeeds { opens_only_what_it_may(old state, state) }

  // No other command adds a season.
  claim if command is not :open_season(_, _) {
    every id: SeasonId {
      if (old state).seasons.row(id) is none { state.seasons.row(id) is none }
    }
  }

  // A closed season stays closed until it's the one that REOPEN names.
  claim every id: SeasonId {
    if (old state).seasons.row(id)?.is_open == false and state.seasons.row(id)?.is_open == true {
      command is :reopen_season(named) and named == id
    }
  }

  // No command loses an animal's parent, or its place in a season, by the way.
  claim if succeeds {
    every name: Name {
      if (old state).animals.row(name) is some(was) and state.animals.row(name) is some(now) {
        has_parents_as_told(command, name, was, now)
          and now.hatched_in
            == if now.sire == was.sire and now.dam == was.dam { was.hatched_in } else { none }
      }
    }
  }

  match command {
    :define_trait(name, mode) => define_trait(edit state, name, mode)
    :add_animal(name, sex, parents, mentions) => {
      morph = description.to_morph(mentions, state.traits.all().to_map())
      add_animal(edit state, name, Animal { sex, sire: parents.sire, dam: parents.dam, morph })
      :animal_recorded(name)
    }
    :mark_unhealthy(mentions) => mark_unhealthy(edit state, mentions)
    :open_season(first, second) => open_season(edit state, first, second)
    :hatch(id, name, sex, mentions) => hatch(edit state, id, name, sex, mentions)
    :close_season(id) => {
      if not state.seasons.update(id, season => { season.is_open = false }) {
        fail notebook.no_season(id)
      }

      :season_recorded(id)
    }
    :reopen_season(id) => reopen_season(edit state, id)
    :set_breeders(names, is_breeder) => set_breeders(edit state, names, is_breeder)
    :correct(name, correction) => correct(edit state, name, correction)
    :forget(mistake) => :forgotten(forget(edit state, mistake))
  }
}

// Whether an animal has each parent that a command names for it, and otherwise the one that it had.
spec fn has_parents_as_told(command: Command, name: Name, was: Animal, now: Animal) -> Bool {
  match command {
    :correct(named, :unknown_parents) if named == name => now.sire is none and now.dam is none
    :correct(named, :parents(told)) if named == name =>
      now.sire == (told.sire else was.sire) and now.dam == (told.dam else was.dam)
    else => now.sire == was.sire and now.dam == was.dam
  }
}

fn check_room(used: Int, limit: Int, things: Str) {
  if used >= limit { fail notebook.no_room(limit, things) }
}

fn define_trait(edit state: State, name: Name, mode: Mode) -> Event {
  if state.traits.has(name) {
    fail Refusal(:exists, "there is already a trait called {name}")
  }

  check_room(state.traits.size(), max_traits, "traits")
  state.traits.insert(name, Trait { mode })
  :trait_defined(name)
}

fn add_animal(edit state: State, name: Name, take animal: Animal) {
  if state.animals.has(name) {
    fail Refusal(:exists, "there is already an animal called {name}")
  }

  check_room(state.animals.size(), max_animals, "animals")
  check_stated_chances(name, animal)
  state.animals.insert(name, animal)
}

// A seller's chance sums up an animal's parents, so with those it would count them twice.
fn check_stated_chances(name: Name, animal: Animal) {
  if not animal.morph.stated.is_empty() and not animal.parents().is_empty() {
    fail Refusal(:usage, "what {name} hides is worked out from its parents, so state it on them")
  }
}

fn mark_unhealthy(edit state: State, mentions: [Mention]) -> Event {
  (title, combination) = description.to_combination(mentions, state.traits.all().to_map())
  if state.unhealthy.has(title) { fail Refusal(:exists, "{title} is already marked unhealthy") }
  check_room(state.unhealthy.size(), max_unhealthy, "unhealthy combinations")
  state.unhealthy.insert(title, combination)
  :marked_unhealthy(title)
}

// Whether each season that a change opens or reopens is for a healthy pair with no other open one.
spec fn opens_only_what_it_may(before: State, after: State) -> Bool {
  health.clears_new_seasons(before, after)
    and opens_none_plainly_unhealthy(before, after)
    and keeps_one_open_season_per_pair(before, after)
}

fn open_season(edit state: State, first: Name, second: Name) -> Event {
  // The records may have changed since the trial, so the pair is checked again.
  claim if succeeds { opens_only_what_it_may(old state, state) }

  // The season that's saved is for these two.
  claim if succeeds {
    result is :season_recorded(id)
      and (state.seasons.row(id) == Season { sire: first, dam: second }
        or state.seasons.row(id) == Season { sire: second, dam: first })
  }

  book = Notebook.of(state)
  pair = book.find_pair(first, second)
  check_can_open(book, pair)
  check_room(state.seasons.size(), max_seasons, "seasons")
  season = Season { sire: book.entries[pair.sire].name, dam: book.entries[pair.dam].name }
  state.last_season += 1
  state.seasons.insert(state.last_season, season)
  :season_recorded(state.last_season)
}

fn reopen_season(edit state: State, id: SeasonId) -> Event {
  // The records may have changed since the season first opened, so the pair is checked again.
  claim if succeeds { opens_only_what_it_may(old state, state) }

  // Only a closed season is refused, and only for its pair's other open season or their health.
  claim if Notebook.of(old state) returns book
      and book.seasons.get(id) is some(season)
      and book.pair_of(season) returns pair {
    succeeds == (season.is_open or may_open(book, pair))
  }

  book = Notebook.of(state)
  season = book.season(id)
  if not season.is_open {
    check_can_open(book, book.pair_of(season))
    state.seasons.put(id, Season { ..season, is_open: true })
  }

  :season_recorded(id)
}

spec fn may_open(book: Notebook, pair: Pair) -> Bool {
  health.is_cleared(book, pair) and not book.has_open_season(pair)
}

fn check_can_open(book: Notebook, pair: Pair) {
  claim succeeds == may_open(book, pair)
  claim if book.is_plainly_unhealthy(pair) { fails }

  if book.open_season_of(pair) is some(id) {
    fail Refusal(:exists, "season {id} is already open for {book.pair_name(pair)}")
  }

  health.check_pair(book, pair)
}

fn hatch(edit state: State, id: SeasonId, name: Name, sex: Sex, mentions: [Mention]) -> Event {
  // It's saved under a new name, as a child of its open season's pair, and no other animal changes.
  claim if succeeds {
    (old state).seasons.row(id) is some(season)
      and season.is_open
      and (old state).animals.row(name) is none
      and state.animals.row(name) is some(animal)
      and animal.sire == season.sire
      and animal.dam == season.dam
      and state.animals.differs_only_at((old state).animals, name)
  }

  // A sex, or the first word of a morph, is never taken for its name.
  claim if succeeds { suits_hatchling(old state, name) }

  // Nothing here asks how likely it was.
  claim if Notebook.of(old state) returns book
      and suits_hatchling(old state, name)
      and book.seasons.get(id)?.is_open == true
      and description.to_morph(mentions, book.traits) returns morph
      and morph.stated.is_empty()
      and (old state).animals.row(name) is none
      and (old state).animals.size() < max_animals {
    succeeds
  }

  before = Notebook.of(state)
  if begins_details(name, before.traits) {
    fail Refusal(:usage, "{name} can't be a hatchling's name; give its name first")
  }

  season = before.season(id)
  if not season.is_open { fail Refusal(:closed, "season {id} is closed") }

  morph = description.to_morph(mentions, before.traits)
  add_animal(edit state, name, Animal {
    sex,
    sire: season.sire,
    dam: season.dam,
    morph,
    hatched_in: id,
  })

  :hatched(id, name, before)
}

spec fn suits_hatchling(state: State, name: Name) -> Bool {
  state.traits.row(name) is none
    and name is not "normal" | "het" | "super" | "male" | "female" | "unsexed"
}

// Whether a sex or a morph could begin with this word. A chance could too, but is never a Name.
fn begins_details(word: Name, traits: Map<Name, Trait>) -> Bool {
  Sex.from_name(word) is not none or word is "normal" | "het" | "super" or traits.has(word)
}

fn set_breeders(edit state: State, names: [Name], is_breeder: Bool) -> Event {
  for name in names {
    if not state.animals.update(name, animal => { animal.is_breeder = is_breeder }) {
      fail notebook.no_animal(name)
    }
  }

  animals = state.animals.all().to_map()
  for name, animal in animals { check_breeder(name, animal) }

  if animals.count((_, animal) => animal.is_breeder) > max_breeders {
    fail notebook.no_room(max_breeders, "breeders")
  }

  :breeders_set
}

fn check_breeder(name: Name, animal: Animal) {
  if animal.is_breeder and animal.sex is :unsexed {
    fail Refusal(:sex, "{name} has to be male or female to be a breeder")
  }
}

fn correct(edit state: State, name: Name, correction: Correction) -> Event {
  was = state.animals.get(name) else fail notebook.no_animal(name)
  var animal = copy was
  match correction {
    :sex(sex) => animal.sex = sex
    :morph(mentions) => animal.morph = description.to_morph(mentions, state.traits.all().to_map())
    :parents(named) => {
      animal.sire = named.sire else was.sire
      animal.dam = named.dam else was.dam
    }
    :unknown_parents => (animal.sire, animal.dam) = (none, none)
  }

  if (animal.sire, animal.dam) != (was.sire, was.dam) { animal.hatched_in = none }
  check_stated_chances(name, animal)
  check_breeder(name, animal)
  state.animals.put(name, animal)
  :corrected(name, was, animal)
}

// Removes a record that nothing else depends on, and returns what to call it.
fn forget(edit state: State, mistake: Mistake) -> Text {
  book = Notebook.of(state)
  match mistake {
    :animal(name) => {
      check_unused(name, user_of_animal(book, name))
      if not state.animals.has(name) { fail notebook.no_animal(name) }
      state.animals.remove(name)
      name
    }
    :trait_name(name) => {
      check_unused(name, user_of_trait(book, name))
      if not state.traits.has(name) { fail description.no_trait(name) }
      state.traits.remove(name)
      name
    }
    :unhealthy(mentions) => {
      (title, _) = description.to_combination(mentions, book.traits)
      if not state.unhealthy.has(title) { fail Refusal(:missing, "{title} isn't marked unhealthy") }
      state.unhealthy.remove(title)
      "the mark on {title}"
    }
    :season(id) => {
      check_unused(
        "season {id}",
        book.entries.first_where(entry => entry.animal.hatched_in == id)?.name,
      )
      if not state.seasons.has(id) { fail notebook.no_season(id) }
      state.seasons.remove(id)
      "season {id}"
    }
  }
}

fn check_unused(what: Str, user: Text?) {
  if user is some(record) {
    fail Refusal(:needed, "the record of {record} mentions {what}")
  }
}

fn user_of_animal(book: Notebook, name: Name) -> Text? {
  for id, season in book.seasons {
    if season.sire == name or season.dam == name { return "season {id}" }
  }

  book.entries.first_where(entry => entry.animal.parents().has(name))?.name
}

fn user_of_trait(book: Notebook, name: Name) -> Text? {
  for title, combination in book.unhealthy {
    if combination.needs.has(name) { return "unhealthy {title}" }
  }

  book.entries.first_where(entry => entry.animal.morph.mentions(name))?.name
}
