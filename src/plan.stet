// Words the reply to a plan.
import ./description
import ./doubt
import ./notebook { Notebook }
import ./pairings { Offer }
import ./protocol { Goal }
import ./records { Name }
import ./reply { Refusal, Reply }

// Any further pairs are only counted.
const max_listed_pairs = 20

// Plans each of the males among these animals with each of the females.
pub fn among(book: Notebook, animals: [Size], goal: Goal) -> Reply {
  (_, wanted) = description.to_combination(goal.mentions, book.traits)
  found = pairings.survey(book, animals, wanted, goal.eggs)
  listed = pairings.best(found.offers, max_listed_pairs)

  var lines = listed.map(offer => offer_line(book, offer, goal))
  lines.append(doubt_lines(book, listed, wanted.needs.keys()))
  if found.unhealthy > 0 { lines.push("left out as unhealthy: {found.unhealthy}") }
  if found.too_tangled > 0 { lines.push("left out as too tangled: {found.too_tangled}") }
  Reply { summary: found.offers.size.with_noun("pair", "pairs"), lines }
}

// Plans one animal, which needn't be a breeder, with each breeder of the other sex.
pub fn mates(book: Notebook, name: Name, goal: Goal) -> Reply {
  at = book.find(name)
  sex = book.entries[at].animal.sex
  if sex is :unsexed {
    fail Refusal(:sex, "{name} has to be male or female to have mates")
  }

  among(book, [at] + book.breeders().filter(other => book.entries[other].animal.sex != sex), goal)
}

fn offer_line(book: Notebook, offer: Offer, goal: Goal) -> Text {
  // No line can offer a pair that TRIAL would refuse.
  proved require pairings.may_pair(book, offer.pair)

  var parts: List<Text> = [
    "{offer.in_clutch.text_in(goal.notation)} in {goal.eggs.with_noun("egg", "eggs")}",
    "{offer.each_egg.text_in(goal.notation)} each",
    "inbreeding {offer.inbreeding.text_in(goal.notation)}",
  ]

  if book.open_season_of(offer.pair) is some(id) { parts.push("season {id} is open") }
  "{book.pair_name(offer.pair)}: {parts.join(", ")}"
}

// What these pairs' own trials would say of these traits, once each.
fn doubt_lines(book: Notebook, offers: [Offer], traits: [Name]) -> List<Text> {
  mates = Set.of(offers.flat_map(offer => [offer.pair.sire, offer.pair.dam])).keys()
  doubt.lines(book, mates.sorted_by(at => book.entries[at].name[..]), traits.sorted())
}
