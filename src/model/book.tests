// The model's notebook, and what follows from it.
import ./genes { Explanations, Gecko, Gene, Pair }
import ./ratio { Ratio }

// The fewest copies of each gene that make an animal unhealthy.
pub data Mark { needs: Map<Gene, Int> }

pub fn Mark.phrases(self) -> List<Text> {
  Gene.all.filter_map(gene => match (try @needs.get(gene), gene.is_recessive()) {
    (1, true) => some("het {gene.name}")
    (2, false) => some("super {gene.name}")
    else => some("{gene.name}")
  })
}

pub fn Mark.title(self) -> Text { @phrases().join(" ") }

pub data Season { id: Int, pair: Pair, is_open: Bool = true }

pub data Book {
  traits: Set<Gene> = Set(),
  geckos: Map<Text, Gecko> = Map(),
  marks: List<Mark> = [],
  seasons: List<Season> = [],
  last_season: Int = 0,
  breeders: Set<Text> = Set(),
  explanations: List<Explanations> = [],  // By gene. `review` works them out again.
}

pub fn Book.genes(self) -> List<Gene> { Gene.all.filter(gene => @traits.has(gene)) }

pub fn Book.gecko(self, name: Str) -> edit Gecko {
  @geckos.get(name) else panic("the book has that animal")
}

pub fn Book.season(self, id: Int) -> edit Season? { @seasons.first_where(it => it.id == id) }

pub fn Book.hatchlings(self, id: Int) -> List<Text> {
  @geckos.keys().filter(name => @gecko(name).hatched_in == id).sorted()
}

pub fn Book.breeders_of(self, sex: Str) -> List<Text> {
  @breeders.keys().filter(name => @gecko(name).sex == sex)
}

// Goes over all of the records after an edit, and returns each reason to refuse it.
pub fn Book.review(edit self) -> List<Text> {
  var reasons = List<Text>()
  for _, gecko in @geckos {
    if not gecko.morph.genes().all(gene => @traits.has(gene)) { reasons.push("missing") }
    if not gecko.morph.told.is_empty() and not gecko.parents().is_empty() { reasons.push("usage") }
    reasons.append(@unfit_as_parents(gecko.sire, gecko.dam))
    if gecko.hatched_in is some(id) and @season(id) is none { reasons.push("missing") }
  }

  for season in @seasons {
    reasons.append(@unfit_as_parents(season.pair.sire, season.pair.dam))
  }

  for name in @breeders {
    match @geckos.get(name) {
      none => reasons.push("missing")
      some(gecko) => if gecko.sex == "unsexed" { reasons.push("sex") }
    }
  }

  for mark in @marks {
    if not mark.needs.all((gene, _) => @traits.has(gene)) { reasons.push("missing") }
  }

  family = @oldest_first()
  if family.size < @geckos.size and not reasons.has("missing") { reasons.push("impossible") }
  if not reasons.is_empty() { return reasons }

  @explanations = Gene.all.map(gene => Explanations(gene, family))
  if @explanations.any(it => it.is_empty()) { ["impossible"] } else { [] }
}

pub fn Book.unfit_as_parents(self, sire: Text?, dam: Text?) -> List<Text> {
  var reasons = List<Text>()
  for (parent, sex) in [(sire, "male"), (dam, "female")] {
    match @geckos.get(parent else continue) {
      none => reasons.push("missing")
      some(gecko) => if gecko.sex != sex { reasons.push("sex") }
    }
  }

  reasons
}

// It leaves out an animal that's its own ancestor.
fn Book.oldest_first(self) -> List<(Text, Gecko)> {
  var names = List<Text>()
  for _ in 0..@geckos.size {
    for name, gecko in @geckos {
      if gecko.parents().all(parent => names.has(parent)) { names.push_unique(name) }
    }
  }

  names.map(name => (copy name, copy @gecko(name)))
}

fn Book.has_one_copy_for_sure(self, name: Str, gene: Gene) -> Bool {
  @explanations[Int(gene)].alternatives(name).all(copies => copies == 1)
}

// Whether it has exactly one copy, by proof or by presumption, though its look allows otherwise.
fn Book.is_taken_for_single(self, name: Str, gene: Gene) -> Bool {
  gene.copies_if_hiding(@gecko(name).morph.look(gene)) is not none
    and @explanations[Int(gene)].chance(name, 1).is_one()
}

// The test-mating sum.
pub fn Book.is_doubtful(self, name: Str, gene: Gene) -> Bool {
  if not @is_taken_for_single(name, gene) or @has_one_copy_for_sure(name, gene) { return false }

  var product = Ratio(1, 1)
  for _, child in @geckos {
    if not child.parents().has(name) { continue }

    mate = child.parents().first_where(parent => parent != name) else continue
    mate_shows = @gecko(mate).morph.look(gene) != ""
    if gene.is_recessive() {
      if mate_shows { product = product.times(Ratio(1, 2)) }
      if @is_taken_for_single(mate, gene) { product = product.times(Ratio(3, 4)) }
    } else if not mate_shows {
      product = product.times(Ratio(1, 2))
    }
  }

  Ratio(1, 100).exceeds(product)
}

pub fn look_name(looks: [Text]) -> Text {
  shown = looks.filter(look => look != "")
  if shown.is_empty() { "normal" } else { shown.join(" ") }
}

pub fn Book.label(self, name: Str) -> Text {
  gecko = @gecko(name)
  var label = "{name}, {gecko.sex}: {look_name(@genes().map(gene => gecko.morph.look(gene)))}"
  for gene in @genes() {
    copies = gene.copies_if_hiding(gecko.morph.look(gene)) else continue
    chance = @explanations[Int(gene)].chance(name, copies)
    if @has_one_copy_for_sure(name, gene) {
      label += ", proven {gene.single_form()}"
    } else if @is_doubtful(name, gene) {
      label += ", presumed {gene.single_form()} (doubtful)"
    } else if chance.is_one() {
      label += ", presumed {gene.hidden_form()}"
    } else if not chance.is_zero() {
      label += ", {chance.percent()} possible {gene.hidden_form()}"
    }
  }

  label
}

// The fair ways to word an animal's exact chance of a hidden copy, since a proof may cite any
// parent or child whose look settles it. There are none if it can't hide one.
pub fn Book.chance_wordings(self, name: Str, gene: Gene) -> List<Text> {
  gecko = @gecko(name)
  copies = gene.copies_if_hiding(gecko.morph.look(gene)) else return []
  chance = @explanations[Int(gene)].chance(name, copies)
  if not @has_one_copy_for_sure(name, gene) {
    return [chance.exact() + if chance.is_zero() or chance.is_one() { " (presumed)" } else { "" }]
  }

  var witnesses = List<Text>()
  for other_name, other in @geckos {
    if other.morph.look(gene) == gecko.morph.look(gene) { continue }
    if gecko.parents().has(other_name) { witnesses.push("parent {other_name}") }
    if other.parents().has(name) { witnesses.push("offspring {other_name}") }
  }

  witnesses.map(witness => "{chance.exact()} (proven by its {witness})")
}

pub fn Book.egg_chance(self, pair: Pair, gene: Gene, counts: fn(Int) -> Bool) -> Ratio {
  @explanations[Int(gene)].egg_chance(pair, counts)
}

// Why these two shouldn't be paired, if they shouldn't.
pub fn Book.objection(self, pair: Pair, with_chances: Bool) -> Text? {
  var risks = List<Text>()
  for mark in @marks.sorted_by(it => it.title()) {
    var chance = Ratio(1, 1)
    for gene, needed in mark.needs {
      chance = chance.times(@egg_chance(pair, gene, copies => copies >= needed))
    }

    if chance.is_zero() { continue }
    risks.push(if with_chances { "{mark.title()} ({chance.exact()})" } else { mark.title() })
  }

  if risks.is_empty() { return none }
  if risks.size > 3 { risks = risks[..3] + ["{risks.size - 3} more"] }
  "{pair.sire} x {pair.dam} could produce {risks.join(" or ")}"
}

pub data Outcome { looks: List<Text>, chance: Ratio }

// Each look that an egg could have, likeliest first.
pub fn Book.outcomes(self, pair: Pair) -> List<Outcome> {
  var all: List<Outcome> = [Outcome { looks: [], chance: Ratio(1, 1) }]
  for gene in @genes() {
    all = Set.of(gene.looks.map(look => "{look}")).keys().flat_map(look => {
      chance = @egg_chance(pair, gene, copies => gene.looks[copies] == look)
      all.map(it => Outcome { looks: it.looks + [look], chance: it.chance.times(chance) })
    })
  }

  all.retain(outcome => not outcome.chance.is_zero())
  all.sort_with((a, b) => a.chance.exceeds(b.chance))
  all
}
