// Whether a pairing could produce a combination that the keeper has marked unhealthy.
import ./carriers { Carriers, lacks_carriers }
import ./forecast { Forecast }
import ./mendel { Copies }
import ./notebook { Notebook, Pair }
import ./odds { Fraction }
import ./records { Combination, Name, Season, SeasonId }
import ./reply { Refusal }
import ./state { State, is_opening }

// Any further risks are only counted.
const max_named_risks = 3

pub fn check_pair(book: Notebook, pair: Pair) {
  claim succeeds == is_cleared(book, pair)

  // No slip in working out the odds could clear a pair whose looks show that it's unhealthy.
  claim if book.is_plainly_unhealthy(pair) { fails }

  carriers = Carriers.of(book, [pair.sire, pair.dam], marked_traits(book, book.unhealthy))
  (egg, titles) = examine(book, carriers, pair)
  if titles.is_empty() { return }

  fail Refusal(:unhealthy, objection(book, pair, egg, titles, with_chances: true))
}

// The same check, for a caller that has no use for the reason.
pub fn is_healthy(book: Notebook, carriers: Carriers, pair: Pair) -> Bool {
  proved require carriers.knows(book, pair)
  claim result == is_cleared(book, pair)
  claim if book.is_plainly_unhealthy(pair) { not result }

  examine(book, carriers, pair).1.is_empty()
}

// Returns an egg's odds, and the titles of its risks. Odds are slow to work out, so it has only
// those that could decide a mark.
fn examine(book: Notebook, carriers: Carriers, pair: Pair) -> (Forecast, List<Text>) {
  proved require carriers.knows(book, pair)
  claim result.1.is_empty() == is_cleared(book, pair)
  claim if book.is_plainly_unhealthy(pair) { not result.1.is_empty() }

  marks = carriers.marks_they_might_give(book, pair)
  egg = marked_odds(book, marks, pair)
  titles = risks(marks, egg)
  (egg, titles)
}

// Whether each mark needs more copies of some trait than this pair has any chance of giving.
pub spec fn is_cleared(book: Notebook, pair: Pair) -> Bool {
  every _, combination in book.unhealthy {
    lacks_carriers(book, pair, combination)
      or any name, needed in combination.needs { falls_short(book, pair, name, needed) }
  }
}

spec fn falls_short(book: Notebook, pair: Pair, name: Name, needed: Copies) -> Bool {
  opaque
  book.traits.has(name)
    and forecast.pair_odds(book, [pair], 0, name) is some(parents)
    and every copies in needed..3 { not forecast.could_give(parents, copies) }
}

// Whether each season that a change adds or reopens is for a sire and a dam who are cleared, on the
// same records that are saved with it.
pub spec fn clears_new_seasons(before: State, after: State) -> Bool {
  every id: SeasonId {
    if after.seasons.row(id) is some(season) and is_opening(before.seasons.row(id), season) {
      is_cleared_season(before, season)
        and identical(after.traits, before.traits)
        and identical(after.animals, before.animals)
        and identical(after.unhealthy, before.unhealthy)
    }
  }
}

spec fn is_cleared_season(state: State, season: Season) -> Bool {
  Notebook.of(state) returns book and any pair: Pair {
    book.names_of(pair) == (season.sire, season.dam) and is_cleared(book, pair)
  }
}

fn marked_odds(book: Notebook, marks: Map<Text, Combination>, pair: Pair) -> Forecast {
  claim every _, combination in marks {
    every name, needed in combination.needs {
      has_no_chance(result, name, needed) == falls_short(book, pair, name, needed)
    }
  }

  forecast.forecasts(book, [pair], marked_traits(book, marks))[0]
}

spec fn has_no_chance(egg: Forecast, name: Name, needed: Copies) -> Bool {
  egg.get(name) is some(found) and every copies in needed..3 { not found.allows(copies) }
}

// For each pair, why it would be refused, if it would. These come with many replies, so they leave
// out the chances, which can be long.
pub fn objections(book: Notebook, pairs: [Pair]) -> List<Text?> {
  traits = marked_traits(book, book.unhealthy)
  carriers = Carriers.of(book, pairs.flat_map(pair => [pair.sire, pair.dam]), traits)
  eggs = forecast.forecasts(book, pairs, traits)
  List.filled_by(pairs.size, at => {
    titles = risks(carriers.marks_they_might_give(book, pairs[at]), eggs[at])
    if titles.is_empty() { none } else { some(objection(book, pairs[at], eggs[at], titles)) }
  })
}

pub fn marked_traits(book: Notebook, marks: Map<Text, Combination>) -> List<Name> {
  claim every _, combination in marks {
    every name, _ in combination.needs { result.has(name) == book.traits.has(name) }
  }

  book.traits.keys().filter(name => marks.any((_, it) => it.needs.has(name)))
}

fn objection(
  book: Notebook,
  pair: Pair,
  egg: Forecast,
  titles: [Text],
  with_chances: Bool = false,
) -> Text {
  var parts = titles.first_items(max_named_risks).map(title => {
    combination = book.unhealthy.get(title) else panic("a risk is a marked combination")
    chances = needed_chances(combination, egg) else return "{title} (chance unknown)"
    if with_chances { "{title} ({product(chances).text()})" } else { title }
  })

  if titles.size > parts.size { parts.push("{titles.size - parts.size} more") }
  "{book.pair_name(pair)} could produce {parts.join(" or ")}"
}

// Whether an egg has any chance of these copies. A trait that's left out could have any.
spec fn could_hatch(egg: Forecast, genes: Map<Name, Copies>) -> Bool {
  every name, copies in genes {
    if egg.get(name) is some(found) { found.allows(copies) }
  }
}

spec fn has_combination(genes: Map<Name, Copies>, combination: Combination) -> Bool {
  every name, needed in combination.needs { genes.get(name) is some(copies) and copies >= needed }
}

// The titles of the combinations that the egg could have.
fn risks(unhealthy: Map<Text, Combination>, egg: Forecast) -> List<Text> {
  // With no risks, no hatchling that has any chance at all is an unhealthy one.
  claim if result.is_empty() {
    every genes: Map<Name, Copies> {
      every _, combination in unhealthy {
        not (could_hatch(egg, genes) and has_combination(genes, combination))
      }
    }
  }

  // And a pair isn't refused for what it can't produce.
  claim result.is_empty() == every _, combination in unhealthy {
    any name, needed in combination.needs { has_no_chance(egg, name, needed) }
  }

  var found = List<Text>()
  for title, combination in unhealthy {
    if not is_ruled_out(combination, egg) { found.push(title) }
  }

  found
}

fn is_ruled_out(combination: Combination, egg: Forecast) -> Bool {
  claim result == any name, needed in combination.needs { has_no_chance(egg, name, needed) }

  for name, needed in combination.needs {
    if egg.get(name) is some(found) and found.rules_out(needed) { return true }
  }

  false
}

// The chance of each part of a combination. It's none if one of its traits is too tangled.
fn needed_chances(combination: Combination, egg: Forecast) -> List<Fraction>? {
  var chances = List<Fraction>()
  for name, needed in combination.needs { chances.push((try egg.get(name)).chance_from(needed)) }

  chances
}

fn product(chances: [Fraction]) -> Fraction {
  var all = Fraction.one()
  for chance in chances { all = all.times(chance) }

  all
}
