// Records new animals, whether they're entered or hatched.
import ../description { Mention }
import ../event { Event }
import ../notebook { Notebook, check_room }
import ../protocol { Parents }
import ../records { Animal, Name, SeasonId, Sex, Trait }
import ../reply { Refusal }
import ../state { State, max_animals }

pub fn enter(
  edit state: State,
  name: Name,
  sex: Sex,
  parents: Parents,
  mentions: [Mention],
) -> Event {
  morph = description.to_morph(mentions, state.traits.all().to_map())
  add_animal(edit state, name, Animal { sex, sire: parents.sire, dam: parents.dam, morph })
  :animal_recorded(name)
}

pub fn hatch(edit state: State, id: SeasonId, name: Name, sex: Sex, mentions: [Mention]) -> Event {
  // It's saved under a new name, as a child of its open season's pair, and no other animal changes.
  claim if succeeds {
    (old state).seasons.row(id) is some(season)
      and season.is_open
      and (old state).animals.row(name) is none
      and state.animals.row(name) is some(animal)
      and animal.sire == season.sire
      and animal.dam == season.dam
      and state.animals.differs_only_at((old state).animals, name)
  }

  // A sex, or the first word of a morph, is never taken for its name.
  claim if succeeds { suits_hatchling(old state, name) }

  // Nothing here asks how likely it was.
  claim if Notebook.of(old state) returns book
      and suits_hatchling(old state, name)
      and book.seasons.get(id)?.is_open == true
      and description.to_morph(mentions, book.traits) returns morph
      and morph.stated.is_empty()
      and (old state).animals.row(name) is none
      and (old state).animals.size() < max_animals {
    succeeds
  }

  before = Notebook.of(state)
  if begins_details(name, before.traits) {
    fail Refusal(:usage, "{name} can't be a hatchling's name; give its name first")
  }

  season = before.season(id)
  if not season.is_open { fail Refusal(:closed, "season {id} is closed") }

  morph = description.to_morph(mentions, before.traits)
  add_animal(edit state, name, Animal {
    sex,
    sire: season.sire,
    dam: season.dam,
    morph,
    hatched_in: id,
  })

  :hatched(id, name, before)
}

spec fn suits_hatchling(state: State, name: Name) -> Bool {
  state.traits.row(name) is none
    and name is not "normal" | "het" | "super" | "male" | "female" | "unsexed"
}

// Whether a sex or a morph could begin with this word. A chance could too, but is never a Name.
fn begins_details(word: Name, traits: Map<Name, Trait>) -> Bool {
  Sex.from_name(word) is not none or word is "normal" | "het" | "super" or traits.has(word)
}

fn add_animal(edit state: State, name: Name, take animal: Animal) {
  if state.animals.has(name) {
    fail Refusal(:exists, "there is already an animal called {name}")
  }

  check_room(state.animals.size(), max_animals, "animals")
  check_stated_chances(name, animal)
  state.animals.insert(name, animal)
}

// A seller's chance sums up an animal's parents, so with those it would count them twice.
pub fn check_stated_chances(name: Name, animal: Animal) {
  if not animal.morph.stated.is_empty() and not animal.parents().is_empty() {
    fail Refusal(:usage, "what {name} hides is worked out from its parents, so state it on them")
  }
}
