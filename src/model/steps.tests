// What a keeper may type, and how a random one chooses.
import random { Rng }
import ./book { Book, Mark }
import ./genes { Gecko, Gene, Morph, Pair }
import ./plans { Goal }

pub type Step =
  | define(Gene)
  | enter(name: Text, gecko: Gecko)
  | set_sex(name: Text, sex: Text)
  | set_morph(name: Text, morph: Morph)
  | set_parents(name: Text, sire: Text?, dam: Text?)
  | forget_animal(name: Text)
  | forget_trait(Gene)
  | animals
  | label(names: List<Text>)
  | show(name: Text)
  | mark(Mark)
  | forget_mark(Mark)
  | trial(pair: Pair, is_dam_first: Bool, in_percent: Bool)
  | confirm
  | hatch(id: Int, name: Text, sex: Text, morph: Morph)
  | close(id: Int)
  | reopen(id: Int)
  | forget_season(id: Int)
  | season(id: Int)
  | seasons
  | breeder(names: List<Text>)
  | retire(names: List<Text>)
  | breeders
  | plan(Goal)
  | mates(name: Text, goal: Goal)

pub fn Step.line(self) -> Text {
  match self {
    :define(gene) => "TRAIT {gene.name} {gene.mode}"
    :enter(name, gecko) =>
      "ANIMAL {name} {gecko.sex} {parent_words(gecko.sire, gecko.dam)} {morph_words(gecko.morph)}"
    :set_sex(name, sex) => "SEX {name} {sex}"
    :set_morph(name, morph) => "MORPH {name} {morph_words(morph)}"
    :set_parents(name, none, none) => "PARENTS {name} UNKNOWN"
    :set_parents(name, sire, dam) => "PARENTS {name} {parent_words(sire, dam)}"
    :forget_animal(name) => "FORGET ANIMAL {name}"
    :forget_trait(gene) => "FORGET TRAIT {gene.name}"
    :animals => "ANIMALS"
    :label(names) => "LABEL {names.join(" ")}"
    :show(name) => "SHOW {name}"
    :mark(mark) => "UNHEALTHY {mark.phrases().reversed().join(", ")}"
    :forget_mark(mark) => "FORGET UNHEALTHY {mark.title()}"
    :trial(pair, is_dam_first, in_percent) => {
      names = if is_dam_first { "{pair.dam} {pair.sire}" } else { "{pair.sire} {pair.dam}" }
      "TRIAL {names} {if in_percent { "PERCENT" } else { "" }}"
    }
    :confirm => "CONFIRM"
    :hatch(id, name, "unsexed", morph) => "HATCH {id} {name} {morph_words(morph)}"
    :hatch(id, name, sex, morph) => "HATCH {id} {name} {sex} {morph_words(morph)}"
    :close(id) => "CLOSE {id}"
    :reopen(id) => "REOPEN {id}"
    :forget_season(id) => "FORGET SEASON {id}"
    :season(id) => "SEASON {id}"
    :seasons => "SEASONS"
    :breeder(names) => "BREEDER {names.join(" ")}"
    :retire(names) => "RETIRE {names.join(" ")}"
    :breeders => "BREEDERS"
    :plan(goal) => "PLAN {goal_words(goal)}"
    :mates(name, goal) => "MATES {name} {goal_words(goal)}"
  }
}

fn goal_words(goal: Goal) -> Text {
  "{goal.morph.title()} IN {goal.eggs} {if goal.in_percent { "PERCENT" } else { "" }}"
}

fn parent_words(sire: Text?, dam: Text?) -> Text {
  "{sire.map(name => "SIRE {name}") else ""} {dam.map(name => "DAM {name}") else ""}"
}

fn morph_words(morph: Morph) -> Text {
  phrases = Gene.all.map(gene => match morph.told.get(gene) {
    none => morph.look(gene)
    some(12) => gene.hidden_form()
    some(6) => "50% {gene.hidden_form()}"
    some(twelfths) => "{twelfths}/12 {gene.hidden_form()}"
  })

  book.look_name(phrases)
}

// The model's work doubles with each animal, so there are only these.
const all_names: List<Text> = ["ash", "bo", "cy", "dot", "eve", "fig", "gus", "hal", "ivy", "jo"]
const sexes: List<Text> = ["male", "female", "male", "female", "male", "female", "unsexed"]

// She usually types what makes sense for the book as it stands, so that families grow deep.
pub type Keeper { rng: Rng }

pub fn Keeper.new(seed: u64) -> Keeper { Keeper { rng: random.new(seed) } }

// A first season with just enough eggs to raise a doubt, which random steps would hardly ever do.
pub fn Keeper.test_mating(edit self) -> List<Step> {
  het = Morph { told: Map.of_pairs([(Gene.albino, 12)]) }
  albino = Morph { looks: Map.of_pairs([(Gene.albino, "albino")]) }
  enigma: Map<Gene, Text> = Map.of_pairs([(Gene.enigma, "enigma")])
  (tested, egg) =
    @pick([(het, Morph {}), (Morph { ..het, looks: enigma }, Morph { looks: enigma })])
  (his, hers) = @pick([(tested, albino), (albino, tested)])
  trial = Step.trial(Pair { sire: "ash", dam: "bo" }, false, false)

  var steps = Gene.all.map(gene => Step.define(gene))
  steps.push(:enter("ash", Gecko { sex: "male", sire: none, dam: none, morph: his }))
  steps.push(:enter("bo", Gecko { sex: "female", sire: none, dam: none, morph: hers }))
  steps.extend([trial, :confirm])
  for name in all_names[2..9] { steps.push(:hatch(1, name, @pick(sexes), egg)) }

  steps + [:show("ash"), :show("bo"), trial, :hatch(1, @pick(Gene.all).name, "male", egg)]
}

pub fn Keeper.next_steps(edit self, records: Book) -> List<Step> {
  if records.traits.size < 3 { return [:define(@pick(Gene.all))] }

  name = @animal(records)
  id = @season(records)
  match if records.geckos.size < 3 { 0 } else { @rng.below(36) } {
    0..=2 => {
      (sire, dam) = if @one_in(3) { (none, none) } else { @parents(records) }
      gecko = Gecko { sex: @pick(sexes), sire, dam, morph: @morph(records, sire, dam) }
      [:enter(@new_name(records), gecko)]
    }
    3 => [:define(@pick(Gene.all))]
    4 => [:set_sex(name, @pick(sexes))]
    5..=6 => {
      gecko = records.geckos.get(name)
      [:set_morph(name, @morph(records, gecko?.sire, gecko?.dam)), :animals]
    }
    7..=9 => {
      (sire, dam) = @parents(records)
      [:set_parents(name, sire, dam), :animals]
    }
    10..=11 => [:forget_animal(name), :animals]
    12 => [:forget_trait(@pick(Gene.all))]
    13 => [:label([name, @animal(records), @animal(records)])]
    14..=15 => [:show(name)]
    16..=17 => [:mark(@mark())]
    18 => [:forget_mark(@pick(records.marks + [@mark()]))]
    19..=21 => [@trial(records)]
    22..=24 => [@trial(records), :confirm]
    25 => [@trial(records), :mark(@mark()), :confirm]
    26 => [:confirm]
    27 => [:close(id)]
    28 => [:forget_season(id)]
    29 => [:season(id), :seasons]
    else => {
      pair = records.season(id)?.pair
      [:hatch(id, @new_name(records), @pick(sexes), @morph(records, pair?.sire, pair?.dam))]
    }
  }
}

// A plan for the test mating's pair, while its doubt still stands.
pub fn Keeper.doubted_plan(edit self) -> List<Step> {
  morph = Mark { needs: Map.of_pairs([(Gene.albino, 2)]) }
  [:breeder(["ash", "bo"]), :plan(Goal { ..@goal(), morph })]
}

pub fn Keeper.planning_steps(edit self, records: Book) -> List<Step> {
  name = @animal(records)
  match @rng.below(9) {
    0..=2 => [:breeder([name, @mate(records, "male"), @mate(records, "female")])]
    3 => [:retire([name, @animal(records)]), :breeders]
    4..=6 => [:plan(@goal())]
    7 => [:mates(name, @goal())]
    else => [@trial(records), :plan(@goal()), :confirm]
  }
}

// She closes and reopens seasons, with a new one for the same pair or a new mark in between.
pub fn Keeper.reopening_steps(edit self, records: Book) -> List<Step> {
  id = @season(records)
  pair = records.season(id)?.pair else return [:reopen(id)]
  match @rng.below(9) {
    0..=2 => [:reopen(id), :season(id)]
    3 => [:close(id)]
    4 => [:close(id), :trial(pair, false, false), :confirm, :reopen(id), :seasons]
    5 => [:close(id), :mark(@mark()), :reopen(id), :seasons]
    6 => [:close(id), @trial(records), :reopen(id), :confirm]
    else => [:forget_mark(@pick(records.marks + [@mark()]))]
  }
}

fn Keeper.season(edit self, records: Book) -> Int {
  if records.seasons.is_empty() or @slips() { @rng.below(4) } else { @pick(records.seasons).id }
}

fn Keeper.mark(edit self) -> Mark {
  var mark = Mark { needs: Map() }
  for _ in 0..@pick([1, 2, 2, 3]) { mark.needs[@pick(Gene.all)] = @pick([1, 2, 2]) }

  mark
}

fn Keeper.goal(edit self) -> Goal {
  var morph = Mark { needs: Map() }
  for _ in 0..@pick([1, 1, 2, 3]) { morph.needs[@pick(Gene.all)] = @pick([1, 1, 2]) }

  Goal { morph, eggs: @pick([1, 2, 3, 4, 9, 50]), in_percent: @one_in(4) }
}

fn Keeper.trial(edit self, records: Book) -> Step {
  pair = Pair { sire: @mate(records, "male"), dam: @mate(records, "female") }
  :trial(pair, @one_in(2), @one_in(4))
}

pub fn Keeper.one_in(edit self, count: Size) -> Bool { @rng.below(count) == 0 }

fn Keeper.slips(edit self) -> Bool { @one_in(20) }

fn Keeper.pick<T: Copy>(edit self, choices: [T]) -> T { choices[@rng.below(choices.size)] }

fn Keeper.name_where(edit self, fits: fn(Text) -> Bool) -> Text {
  fitting = all_names.filter(fits)
  if fitting.is_empty() or @slips() { @pick(all_names) } else { @pick(fitting) }
}

fn Keeper.animal(edit self, records: Book) -> Text { @name_where(name => records.geckos.has(name)) }

fn Keeper.new_name(edit self, records: Book) -> Text {
  @name_where(name => not records.geckos.has(name))
}

fn Keeper.mate(edit self, records: Book, sex: Str) -> Text {
  @name_where(name => records.geckos.get(name) is some(gecko) and gecko.sex == sex)
}

fn Keeper.parents(edit self, records: Book) -> (Text?, Text?) {
  sire = if @one_in(4) { none } else { some(@mate(records, "male")) }
  dam = if @one_in(4) { none } else { some(@mate(records, "female")) }
  (sire, dam)
}

// Usually a morph that these parents could have produced, though often a surprising one.
fn Keeper.morph(edit self, records: Book, sire: Text?, dam: Text?) -> Morph {
  var morph = Morph {}
  has_slipped = @slips()
  for gene in Gene.all.filter(it => has_slipped or records.traits.has(it)) {
    look = gene.looks[@gift(records, gene, sire) + @gift(records, gene, dam)]
    if look != "" { morph.looks[gene] = look }

    is_bought = has_slipped or (sire is none and dam is none)
    if is_bought and gene.copies_if_hiding(look) is not none and @one_in(2) {
      morph.told[gene] = @pick([0, 1, 6, 8, 12])
    }
  }

  morph
}

fn Keeper.gift(edit self, records: Book, gene: Gene, parent: Text?) -> Int {
  copies = if parent is some(name) and records.geckos.has(name) and not @slips() {
    @pick(records.explanations[Int(gene)].alternatives(name))
  } else {
    @pick([0, 1, 1])
  }

  if @rng.below(2) < copies { 1 } else { 0 }
}
