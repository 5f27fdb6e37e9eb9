// Words what a trial pairing would produce.
import ./ancestry
import ./doubt
import ./forecast { Forecast }
import ./labels { join_looks, look_phrase }
import ./looks { LookOdds, likeliest }
import ./mendel { Copies, Look, Mode }
import ./notebook { Notebook, Pair }
import ./odds { Fraction, Notation }
import ./records { Name }

// Any further looks share one line.
const max_listed_looks = 100

pub fn describe(book: Notebook, pair: Pair, notation: Notation) -> List<Text> {
  egg = forecast.forecasts(book, [pair], book.traits.keys())[0]
  gene_lines = book.traits.filter_map((name, row) => gene_line(name, row.mode, egg, notation))
  look_lines(book, egg, notation)
    + gene_lines
    + doubt.lines(book, [pair.sire, pair.dam], book.traits.keys())
    + kinship_lines(book, pair, notation)
}

fn look_lines(book: Notebook, egg: Forecast, notation: Notation) -> List<Text> {
  var names = List<Name>(), each_trait = List<LookOdds>(), tangled = List<Name>()
  for name, row in book.traits {
    match egg.get(name) {
      some(copies) => {
        names.push(name)
        each_trait.push(LookOdds.of(row.mode, copies))
      }
      none => tangled.push(name)
    }
  }

  caveat = if tangled.is_empty() { "" } else { ", not counting {tangled.join(" or ")}" }
  all = likeliest(each_trait, max_listed_looks)

  var lines = all.listed.map(joint => {
    chance = Fraction(joint.share, all.total)
    "{chance.text_in(notation)} {look_name(names, joint.looks)}{caveat}"
  })

  if not all.rest.is_zero() {
    lines.push("{Fraction(all.rest, all.total).text_in(notation)} (any other look)")
  }

  lines
}

fn look_name(traits: [Name], shown: [Look]) -> Text {
  var phrases = List<Text>()
  for at, name in traits { phrases.push(look_phrase(name, shown[at]) else continue) }

  join_looks(phrases)
}

// It's none for a trait that the egg has no chance of getting.
fn gene_line(name: Name, mode: Mode, egg: Forecast, notation: Notation) -> Text? {
  found = egg.get(name) else return "{name}: left out, as the family is too tangled"
  if found.chance(0).is_one() { return none }

  possible = [2, 1, 0].filter(copies => not found.chance(copies).is_zero())
  parts =
    possible.map(copies => "{found.chance(copies).text_in(notation)} {copies_name(mode, copies)}")
  "{name}: {parts.join(", ")}"
}

table copies_name(mode: Mode, copies: Copies) -> Str {
  _          | 0 => "none"
  :recessive | 1 => "het"
  :recessive | 2 => "visual"
  _          | 1 => "single-copy"
  _          | 2 => "super"
}

fn kinship_lines(book: Notebook, pair: Pair, notation: Notation) -> List<Text> {
  shared = ancestry.shared_ancestors(book, pair)
  if shared.is_empty() { return ["no shared ancestors"] }

  var lines = shared.map(ancestor => {
    to_sire = relation(ancestor.above_sire, book.entries[pair.sire].name)
    to_dam = relation(ancestor.above_dam, book.entries[pair.dam].name)
    relations = [to_sire, to_dam].filter_map(phrase => phrase).join(", ")
    "shared ancestor: {book.entries[ancestor.at].name} ({relations})"
  })

  lines.push("inbreeding coefficient: {ancestry.inbreeding(book, pair).text_in(notation)}")
  lines
}

fn relation(generations: Int, descendant: Name) -> Text? {
  match generations {
    0 => none
    1 => "parent of {descendant}"
    2 => "grandparent of {descendant}"
    else => "{generations} generations above {descendant}"
  }
}
