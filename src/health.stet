// Whether a pairing could produce a combination that the keeper has marked unhealthy.
//
// TRIAL, CONFIRM, REOPEN, plans and warnings all go by `judge`. A mark is a risk for a pair unless
// one of two things rules it out:
//
// 1. Their carriers. An egg gets at most one copy from each parent, and none from one that's clear.
//    That rests on each animal's own chance, so it holds even if the pair is too tangled.
// 2. Their odds, which are slow to work out. They're only needed for the marks that are left.
//
// A trait whose odds weren't worked out rules nothing out. So skipping work, or giving up on a
// tangle, can never clear a pair. The same goes for a plan's shortcut, `is_surely_unhealthy`, which
// is only ever a reason to leave a pair out.
import ./carriers { Carriers, lacks_carriers }
import ./forecast { Forecast }
import ./mendel { Copies }
import ./notebook { Notebook, Pair }
import ./odds { Fraction }
import ./records { Combination, Name, Season, SeasonId }
import ./reply { Refusal }
import ./state { State, is_opening }

// Any further risks are only counted.
const max_named_risks = 3

// For each pair, why it would be refused, if it would. Their odds are worked out together, so many
// pairs can be too tangled when none is alone.
fn judge(book: Notebook, carriers: Carriers, pairs: [Pair], with_chances: Bool) -> List<Text?> {
  proved require every pair in pairs { carriers.knows(book, pair) }
  claim result.size == pairs.size
  claim every at, found in result { (found is none) == is_cleared_among(book, pairs, at) }

  // No slip in working out the odds could clear a pair whose looks show that it's unhealthy.
  claim every at, found in result {
    if book.is_plainly_unhealthy(pairs[at]) { found is not none }
  }

  eggs = marked_odds(book, carriers, pairs)
  List.filled_by(pairs.size, at => {
    titles = risks_for(book, carriers, pairs, at, eggs[at])
    if titles.is_empty() { return none }
    some(objection(book, pairs[at], eggs[at], titles, with_chances))
  })
}

// For TRIAL, CONFIRM and REOPEN.
pub fn check_pair(book: Notebook, pair: Pair) {
  claim succeeds == is_cleared(book, pair)
  claim if book.is_plainly_unhealthy(pair) { fails }

  if judge(book, carriers_of(book, [pair]), [pair], with_chances: true)[0] is some(reason) {
    fail Refusal(:unhealthy, reason)
  }
}

// For the warnings about open seasons. These come with many replies, so they leave out the chances,
// which can be long.
pub fn objections(book: Notebook, pairs: [Pair]) -> List<Text?> {
  judge(book, carriers_of(book, pairs), pairs, with_chances: false)
}

// For a plan, which finds the carriers once for all of its pairs, and judges each pair alone.
pub fn is_healthy(book: Notebook, carriers: Carriers, pair: Pair) -> Bool {
  proved require carriers.knows(book, pair)
  claim result == is_cleared(book, pair)
  claim if book.is_plainly_unhealthy(pair) { not result }

  judge(book, carriers, [pair], with_chances: false)[0] is none
}

// Whether the carriers alone show that `judge` would refuse this pair, which saves a plan from
// working out its odds. That the two agree is only tested.
pub fn is_surely_unhealthy(book: Notebook, carriers: Carriers, pair: Pair) -> Bool {
  book.unhealthy.any((_, mark) => carriers.surely_can_give(book, pair, mark))
}

// ## What it means to be cleared

// Whether each mark needs more copies of some trait than this pair has any chance of giving.
pub spec fn is_cleared(book: Notebook, pair: Pair) -> Bool { is_cleared_among(book, [pair], 0) }

spec fn is_cleared_among(book: Notebook, pairs: [Pair], at: Size) -> Bool {
  pair = pairs.get(at) else return false
  every _, combination in book.unhealthy {
    lacks_carriers(book, pair, combination)
      or any name, needed in combination.needs { falls_short(book, pairs, at, name, needed) }
  }
}

spec fn falls_short(book: Notebook, pairs: [Pair], at: Size, name: Name, needed: Copies) -> Bool {
  opaque
  book.traits.has(name)
    and forecast.pair_odds(book, pairs, at, name) is some(parents)
    and every copies in needed..3 { not forecast.could_give(parents, copies) }
}

// Whether each season that a change adds or reopens is for a sire and a dam who are cleared, on the
// same records that are saved with it.
pub spec fn clears_new_seasons(before: State, after: State) -> Bool {
  every id: SeasonId {
    if after.seasons.row(id) is some(season) and is_opening(before.seasons.row(id), season) {
      is_cleared_season(before, season)
        and identical(after.traits, before.traits)
        and identical(after.animals, before.animals)
        and identical(after.unhealthy, before.unhealthy)
    }
  }
}

spec fn is_cleared_season(state: State, season: Season) -> Bool {
  Notebook.of(state) returns book and any pair: Pair {
    book.names_of(pair) == (season.sire, season.dam) and is_cleared(book, pair)
  }
}

// ## The steps of `judge`

fn carriers_of(book: Notebook, pairs: [Pair]) -> Carriers {
  claim every pair in pairs { result.knows(book, pair) }

  animals = pairs.flat_map(pair => [pair.sire, pair.dam])
  Carriers.of(book, animals, marked_traits(book, book.unhealthy))
}

// An egg's odds for each pair, in just the traits of the marks that their carriers leave open.
fn marked_odds(book: Notebook, carriers: Carriers, pairs: [Pair]) -> List<Forecast> {
  proved require every pair in pairs { carriers.knows(book, pair) }
  claim result.size == pairs.size
  claim every at, egg in result { decides_marks(egg, book, pairs, at) }

  forecast.forecasts(book, pairs, marked_traits(book, carriers.marks_they_might_give(book, pairs)))
}

// Whether an egg's odds rule out just what its parents' do, in each mark that's left open for them.
spec fn decides_marks(egg: Forecast, book: Notebook, pairs: [Pair], at: Size) -> Bool {
  pair = pairs.get(at) else return false
  every _, combination in book.unhealthy {
    lacks_carriers(book, pair, combination) or every name, needed in combination.needs {
      has_no_chance(egg, name, needed) == falls_short(book, pairs, at, name, needed)
    }
  }
}

// The titles of the marks that neither a pair's carriers nor its odds rule out.
fn risks_for(
  book: Notebook,
  carriers: Carriers,
  pairs: [Pair],
  at: Size,
  egg: Forecast,
) -> List<Text> {
  proved require at < pairs.size and carriers.knows(book, pairs[at])
  claim if decides_marks(egg, book, pairs, at) {
    result.is_empty() == is_cleared_among(book, pairs, at)
      and if book.is_plainly_unhealthy(pairs[at]) { not result.is_empty() }
  }

  risks(carriers.marks_they_might_give(book, [pairs[at]]), egg)
}

spec fn has_no_chance(egg: Forecast, name: Name, needed: Copies) -> Bool {
  egg.get(name) is some(found) and every copies in needed..3 { not found.allows(copies) }
}

pub fn marked_traits(book: Notebook, marks: Map<Text, Combination>) -> List<Name> {
  claim every _, combination in marks {
    every name, _ in combination.needs { result.has(name) == book.traits.has(name) }
  }

  book.traits.keys().filter(name => marks.any((_, it) => it.needs.has(name)))
}

// Whether an egg has any chance of these copies. A trait that's left out could have any.
spec fn could_hatch(egg: Forecast, genes: Map<Name, Copies>) -> Bool {
  every name, copies in genes {
    if egg.get(name) is some(found) { found.allows(copies) }
  }
}

spec fn has_combination(genes: Map<Name, Copies>, combination: Combination) -> Bool {
  every name, needed in combination.needs { genes.get(name) is some(copies) and copies >= needed }
}

// The titles of the combinations that the egg could have.
fn risks(unhealthy: Map<Text, Combination>, egg: Forecast) -> List<Text> {
  // With no risks, no hatchling that has any chance at all is an unhealthy one.
  claim if result.is_empty() {
    every genes: Map<Name, Copies> {
      every _, combination in unhealthy {
        not (could_hatch(egg, genes) and has_combination(genes, combination))
      }
    }
  }

  // And a pair isn't refused for what it can't produce.
  claim result.is_empty() == every _, combination in unhealthy {
    any name, needed in combination.needs { has_no_chance(egg, name, needed) }
  }

  var found = List<Text>()
  for title, combination in unhealthy {
    if not is_ruled_out(combination, egg) { found.push(title) }
  }

  found
}

fn is_ruled_out(combination: Combination, egg: Forecast) -> Bool {
  claim result == any name, needed in combination.needs { has_no_chance(egg, name, needed) }

  for name, needed in combination.needs {
    if egg.get(name) is some(found) and found.rules_out(needed) { return true }
  }

  false
}

// ## Wording a refusal

fn objection(
  book: Notebook,
  pair: Pair,
  egg: Forecast,
  titles: [Text],
  with_chances: Bool,
) -> Text {
  var parts = titles.first_items(max_named_risks).map(title => {
    combination = book.unhealthy.get(title) else panic("a risk is a marked combination")
    chances = needed_chances(combination, egg) else return "{title} (chance unknown)"
    if with_chances { "{title} ({product(chances).text()})" } else { title }
  })

  if titles.size > parts.size { parts.push("{titles.size - parts.size} more") }
  "{book.pair_name(pair)} could produce {parts.join(" or ")}"
}

// The chance of each part of a combination. It's none if one of its traits is too tangled.
fn needed_chances(combination: Combination, egg: Forecast) -> List<Fraction>? {
  var chances = List<Fraction>()
  for name, needed in combination.needs { chances.push((try egg.get(name)).chance_from(needed)) }

  chances
}

fn product(chances: [Fraction]) -> Fraction {
  var all = Fraction.one()
  for chance in chances { all = all.times(chance) }

  all
}
