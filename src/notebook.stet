// All of the records at one moment, checked against each other and linked into a family tree.
part proofs/notebook

import graph
import ./locus { Locus, Member }
import ./mendel { Copies, Mode }
import ./records { Animal, Combination, Name, Season, SeasonId, Sex, Trait }
import ./reply { Refusal }
import ./state { Genes, State, copies_of }

pub const max_generations = 60

// An animal, with its parents' positions in the notebook.
pub data Entry { name: Name, animal: Animal, sire: Size?, dam: Size?, generation: Int }

pub fn Entry.parents(self) -> List<Size> { [@sire, @dam].filter_map(parent => parent) }

pub data Pair { sire: Size, dam: Size }

pub type Notebook {
  pub readonly traits: Map<Name, Trait>,
  pub readonly unhealthy: Map<Text, Combination>,
  pub readonly seasons: Map<SeasonId, Season>,
  pub readonly entries: List<Entry>,  // Parents come before their children.
  positions: Map<Name, Size>,
  pub readonly saved: ProofOnly<State>,  // What it was read from.
}
  // It has the saved traits, marks and seasons, and no others.
  claim every name: Name { @traits.get(name) == @saved.traits.row(name) }
  claim every id: SeasonId { @seasons.get(id) == @saved.seasons.row(id) }
  claim every title: Text {
    identical(@unhealthy.get(title), @saved.unhealthy.row(title))
  }

  // It has each saved animal once, and no other, linked to its saved parents.
  claim every name: Name {
    if @saved.animals.row(name) is not none { @positions.has(name) }
  }
  claim every entry in @entries {
    identical(@saved.animals.row(entry.name), some(entry.animal))
  }
  claim are_linked(@entries, @positions)

spec fn are_linked(entries: [Entry], positions: Map<Name, Size>) -> Bool {
  (every name, at in positions { at < entries.size and entries[at].name == name })
    and every at, entry in entries {
      positions.get(entry.name) == at
        and is_link(entries, entry.sire, entry.animal.sire)
        and is_link(entries, entry.dam, entry.animal.dam)
    }
}

spec fn is_link(entries: [Entry], link: Size?, parent: Name?) -> Bool {
  if link is some(at) { at < entries.size and parent == entries[at].name } else { parent is none }
}

// Fails unless each parent is in the notebook, has the right sex and isn't its own ancestor.
pub fn Notebook.of(state: State) -> Notebook {
  claim if succeeds { identical(result.saved, state) }

  Tree { entries, positions } = take Tree.of(state.animals.all().to_map())
  book = Notebook {
    traits: state.traits.all().to_map(),
    unhealthy: state.unhealthy.all().to_map(),
    seasons: state.seasons.all().to_map(),
    entries,
    positions,
    saved: proof_only(state),
  }

  for _, season in book.seasons { _ = book.pair_of(season) }

  book
}

// The animals as they're being linked up.
type Tree { entries: List<Entry> = [], positions: Map<Name, Size> = Map() }
  claim are_linked(@entries, @positions)

fn Tree.of(animals: Map<Name, Animal>) -> Tree {
  claim if succeeds {
    every name, _ in animals { result.positions.has(name) }
  }

  claim if succeeds {
    every entry in result.entries { identical(animals.get(entry.name), some(entry.animal)) }
  }

  var tree = Tree {}
  for name in parents_first(animals) {
    invariant every entry in tree.entries { identical(animals.get(entry.name), some(entry.animal)) }

    if tree.positions.has(name) { panic("the order has no animal twice") }
    animal = animals.get(name) else fail no_animal(name)
    sire = tree.find_parent(animal.sire, :male)
    dam = tree.find_parent(animal.dam, :female)
    generation = 1 + max(tree.generation_of(sire), tree.generation_of(dam))
    if generation > max_generations { fail no_room(max_generations, "generations") }

    tree.positions[name] = tree.entries.size
    tree.entries.push(Entry { name, animal, sire, dam, generation })
  }

  if not animals.all((name, _) => tree.positions.has(name)) { panic("the order has every animal") }
  tree
}

fn Tree.find_parent(self, parent: Name?, sex: Sex) -> Size? {
  name = try parent
  at = @positions.get(name) else fail no_animal(name)
  @entries[at].check_sex(sex)
  at
}

fn Tree.generation_of(self, parent: Size?) -> Int { @entries[parent else return 0].generation }

fn parents_first(animals: Map<Name, Animal>) -> List<Name> {
  var links = List<(Name, Name)>()
  for name, animal in animals {
    for parent in animal.parents() {
      if not animals.has(parent) { fail no_animal(parent) }
      links.push((name, parent))
    }
  }

  match graph.dependency_order(animals.keys(), links) {
    :sorted(names) => names
    :cycle(names) => fail Refusal(:impossible, "{names[0]} would be its own ancestor")
  }
}

pub fn no_room(limit: Int, things: Str) -> Refusal {
  Refusal(:full, "the notebook has room for {limit} {things}")
}

pub fn check_room(used: Int, limit: Int, things: Str) {
  if used >= limit { fail no_room(limit, things) }
}

pub fn no_animal(name: Name) -> Refusal { Refusal(:missing, "there is no animal called {name}") }

pub fn Notebook.find(self, name: Name) -> Size { @positions.get(name) else fail no_animal(name) }

// The two may be named in either order.
pub fn Notebook.find_pair(self, first: Name, second: Name) -> Pair {
  is_dam_first =
    @entries[@find(first)].animal.sex is :female or @entries[@find(second)].animal.sex is :male
  (sire, dam) = if is_dam_first { (second, first) } else { (first, second) }
  Pair { sire: @find_with_sex(sire, :male), dam: @find_with_sex(dam, :female) }
}

pub fn no_season(id: SeasonId) -> Refusal { Refusal(:missing, "there is no season {id}") }

pub fn Notebook.season(self, id: SeasonId) -> Season { @seasons.get(id) else fail no_season(id) }

pub fn Notebook.pair_of(self, season: Season) -> Pair {
  Pair { sire: @find_with_sex(season.sire, :male), dam: @find_with_sex(season.dam, :female) }
}

// A pair has at most one.
pub fn Notebook.open_season_of(self, pair: Pair) -> SeasonId? {
  claim (result is not none) == @has_open_season(pair)

  for id, season in @seasons {
    if season.is_open
        and season.sire == @entries[pair.sire].name
        and season.dam == @entries[pair.dam].name {
      return id
    }
  }

  none
}

pub spec fn Notebook.has_open_season(self, pair: Pair) -> Bool {
  any _, season in @seasons {
    season.is_open and @names_of(pair) == (season.sire, season.dam)
  }
}

// In order of their names.
pub fn Notebook.hatchlings(self, id: SeasonId) -> List<Size> {
  brood = @positions.values().filter(at => @entries[at].animal.hatched_in == id)
  brood.sorted_by(at => @entries[at].name[..])
}

// In order of their names.
pub fn Notebook.breeders(self) -> List<Size> {
  listed = @positions.values().filter(at => @entries[at].animal.is_breeder)
  listed.sorted_by(at => @entries[at].name[..])
}

pub fn Notebook.pair_name(self, pair: Pair) -> Text {
  "{@entries[pair.sire].name} x {@entries[pair.dam].name}"
}

fn Notebook.find_with_sex(self, name: Name, sex: Sex) -> Size {
  at = @find(name)
  @entries[at].check_sex(sex)
  at
}

fn Entry.check_sex(self, sex: Sex) {
  if @animal.sex != sex {
    role = if sex is :male { "sire" } else { "dam" }
    fail Refusal(:sex, "{@name} has to be {sex.name} to be a {role}")
  }
}

pub fn Notebook.mode(self, trait_name: Name) -> Mode {
  @traits.get(trait_name)?.mode else panic("only defined traits are recorded")
}

pub fn Notebook.locus(self, trait_name: Name) -> Locus {
  // The same genes explain it as explain the saved animals.
  claim every genes: Genes {
    result.is_explained_by(@in_order(genes)) == @saved.is_explained_by(trait_name, genes)
  }

  claim every at, entry in @entries {
    if @saved.plainly_carries(entry.name, trait_name) { result.plainly_carries(at) }
  }

  members = @entries.map(entry => Member {
    sire: entry.sire,
    dam: entry.dam,
    look: entry.animal.morph.look(trait_name),
    stated: entry.animal.morph.stated.get(trait_name) else locus.no_chance,
  })

  Locus { mode: @mode(trait_name), members }
}

// Fails if no genes could explain how the animals look.
pub fn Notebook.check_inheritance(self) {
  claim succeeds == @saved.is_possible()

  for trait_name, _ in @traits {
    at = @impossible_animal(trait_name) else continue
    child = @entries[at]
    parents = child.parents().map(parent => @describe(parent, trait_name))
    fail Refusal(:impossible, "{@describe(at, trait_name)} can't come from {parents.join(" and ")}")
  }
}

fn Notebook.impossible_animal(self, trait_name: Name) -> Size? {
  claim (result is none) == @saved.can_explain(trait_name)

  family = @locus(trait_name)
  proof has_genes(self, family.flexible_explanation())
  family.impossible_member()
}

// The next three mean what State's functions of the same names do, but take animals by position.
pub spec fn Notebook.plain_gift(self, at: Size, trait_name: Name) -> Int {
  if @entries.get(at) is some(entry) { @saved.plain_gift(entry.name, trait_name) } else { 0 }
}

pub spec fn Notebook.could_plainly_give(self, pair: Pair, mark: Combination) -> Bool {
  @names_of(pair) is some((sire, dam)) and @saved.could_plainly_give(sire, dam, mark)
}

pub spec fn Notebook.is_plainly_unhealthy(self, pair: Pair) -> Bool {
  @names_of(pair) is some((sire, dam)) and @saved.is_plainly_unhealthy(sire, dam)
}

pub spec fn Notebook.names_of(self, pair: Pair) -> (Name, Name)? {
  ((try @entries.get(pair.sire)).name, (try @entries.get(pair.dam)).name)
}

// Each entry's copies, as a Locus lists them.
pub spec fn Notebook.in_order(self, genes: Genes) -> [Copies] {
  @entries.map(entry => copies_of(genes, entry.name))
}

fn Notebook.describe(self, at: Size, trait_name: Name) -> Text {
  entry = @entries[at]
  match entry.animal.morph.look(trait_name) {
    :normal => "{entry.name} (not {trait_name})"
    :visual => "{entry.name} ({trait_name})"
    :super => "{entry.name} (super {trait_name})"
  }
}
