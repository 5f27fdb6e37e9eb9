// All of the records at one moment, checked against each other and linked into a family tree.
import graph
import ./locus { Locus, Member }
import ./mendel { Mode }
import ./records { Animal, Combination, Name, Season, SeasonId, Sex, Trait }
import ./reply { Refusal }
import ./state { State }

pub const max_generations = 60

// An animal, with its parents' positions in the notebook.
pub data Entry { name: Name, animal: Animal, sire: Size?, dam: Size?, generation: Int }

pub fn Entry.parents(self) -> List<Size> { [@sire, @dam].filter_map(parent => parent) }

pub data Pair { sire: Size, dam: Size }

pub type Notebook {
  pub readonly traits: Map<Name, Trait>,
  pub readonly unhealthy: Map<Text, Combination>,
  pub readonly seasons: Map<SeasonId, Season>,
  pub readonly entries: List<Entry> = [],  // Parents come before their children.
  positions: Map<Name, Size> = Map(),
}

// Fails unless each parent is in the notebook, has the right sex and isn't its own ancestor.
pub fn Notebook.of(state: State) -> Notebook {
  animals = state.animals.all().to_map()
  var book = Notebook {
    traits: state.traits.all().to_map(),
    unhealthy: state.unhealthy.all().to_map(),
    seasons: state.seasons.all().to_map(),
  }

  for name in parents_first(animals) {
    animal = animals.get(name) else fail no_animal(name)
    sire = book.find_parent(animal.sire, :male)
    dam = book.find_parent(animal.dam, :female)
    generation = 1 + max(book.generation_of(sire), book.generation_of(dam))
    if generation > max_generations { fail no_room(max_generations, "generations") }

    book.positions[name] = book.entries.size
    book.entries.push(Entry { name, animal, sire, dam, generation })
  }

  for _, season in book.seasons { _ = book.pair_of(season) }

  book
}

fn parents_first(animals: Map<Name, Animal>) -> List<Name> {
  var links = List<(Name, Name)>()
  for name, animal in animals {
    for parent in animal.parents() {
      if not animals.has(parent) { fail no_animal(parent) }
      links.push((name, parent))
    }
  }

  match graph.dependency_order(animals.keys(), links) {
    :sorted(names) => names
    :cycle(names) => fail Refusal(:impossible, "{names[0]} would be its own ancestor")
  }
}

fn Notebook.generation_of(self, parent: Size?) -> Int { @entries[parent else return 0].generation }

pub fn no_room(limit: Int, things: Str) -> Refusal {
  Refusal(:full, "the notebook has room for {limit} {things}")
}

pub fn no_animal(name: Name) -> Refusal { Refusal(:missing, "there is no animal called {name}") }

pub fn Notebook.find(self, name: Name) -> Size { @positions.get(name) else fail no_animal(name) }

// The two may be named in either order.
pub fn Notebook.find_pair(self, first: Name, second: Name) -> Pair {
  is_dam_first =
    @entries[@find(first)].animal.sex is :female or @entries[@find(second)].animal.sex is :male
  (sire, dam) = if is_dam_first { (second, first) } else { (first, second) }
  Pair { sire: @find_with_sex(sire, :male), dam: @find_with_sex(dam, :female) }
}

pub fn no_season(id: SeasonId) -> Refusal { Refusal(:missing, "there is no season {id}") }

pub fn Notebook.season(self, id: SeasonId) -> Season { @seasons.get(id) else fail no_season(id) }

pub fn Notebook.pair_of(self, season: Season) -> Pair {
  Pair { sire: @find_with_sex(season.sire, :male), dam: @find_with_sex(season.dam, :female) }
}

// In order of their names.
pub fn Notebook.hatchlings(self, id: SeasonId) -> List<Size> {
  brood = @positions.values().filter(at => @entries[at].animal.hatched_in == id)
  brood.sorted_by(at => @entries[at].name[..])
}

pub fn Notebook.pair_name(self, pair: Pair) -> Text {
  "{@entries[pair.sire].name} x {@entries[pair.dam].name}"
}

fn Notebook.find_parent(self, parent: Name?, sex: Sex) -> Size? { @find_with_sex(try parent, sex) }

fn Notebook.find_with_sex(self, name: Name, sex: Sex) -> Size {
  at = @find(name)
  if @entries[at].animal.sex != sex {
    role = if sex is :male { "sire" } else { "dam" }
    fail Refusal(:sex, "{name} has to be {sex.name} to be a {role}")
  }

  at
}

pub fn Notebook.mode(self, trait_name: Name) -> Mode {
  @traits.get(trait_name)?.mode else panic("only defined traits are recorded")
}

pub fn Notebook.locus(self, trait_name: Name) -> Locus {
  members = @entries.map(entry => Member {
    sire: entry.sire,
    dam: entry.dam,
    look: entry.animal.morph.look(trait_name),
    stated: entry.animal.morph.stated.get(trait_name) else locus.no_chance,
  })

  Locus { mode: @mode(trait_name), members }
}

// Fails if no genes could explain how the animals look.
pub fn Notebook.check_inheritance(self) {
  for trait_name, _ in @traits {
    at = @locus(trait_name).impossible_member() else continue
    child = @entries[at]
    parents = child.parents().map(parent => @describe(parent, trait_name))
    fail Refusal(:impossible, "{@describe(at, trait_name)} can't come from {parents.join(" and ")}")
  }
}

fn Notebook.describe(self, at: Size, trait_name: Name) -> Text {
  entry = @entries[at]
  match entry.animal.morph.look(trait_name) {
    :normal => "{entry.name} (not {trait_name})"
    :visual => "{entry.name} ({trait_name})"
    :super => "{entry.name} (super {trait_name})"
  }
}
