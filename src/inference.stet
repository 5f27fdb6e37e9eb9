// Weighs all of the records together, by Bayes' rule, to find how many copies animals may have.
import big { Nat }
import ./factors { Factor }
import ./locus { Locus }
import ./mendel { Copies }
import ./notebook { Pair }
import ./odds { Odds, PairOdds, PairOutcome }
import ./settling { keeps_carriers, settled_copies }
import ./weight { Weight }

// The most multiplications for one trait in one family, which is about a second's work.
const max_cost = 2_000_000

// Pairs that are asked about together can be too tangled when each one alone isn't. Single animals
// can't.
pub type Asking = together | separately

// Returns the odds of each animal's copies, or none if its family is too tangled. The locus mustn't
// have an impossible member.
pub fn copies_odds(locus: Locus, animals: [Size], cost_limit: Int = max_cost) -> List<Odds?> {
  claim result.size == animals.size

  settled = settled_copies(locus)
  questions = animals.map(at => question_about(settled, [at]))
  answers = factors.marginals(birth_factors(locus, settled, questions), questions, cost_limit)
  List.filled_by(animals.size, index => {
    var shares = [Nat.zero(), Nat.zero(), Nat.zero()]
    for cell, share in weight.least_surprising(try answers[index]) {
      setting = Setting { locus, settled, variables: questions[index], cell }
      shares[setting.copies(animals[index])] = share
    }

    some(Odds.in_proportion_to(shares))
  })
}

// The same for each pair's copies.
pub fn mates_odds(locus: Locus, pairs: [Pair], asking: Asking = :together) -> List<PairOdds?> {
  claim result.size == pairs.size

  // Whatever the weights come to, a mate that plainly has the gene gets no chance of lacking it.
  claim every index, found in result {
    if found is some(known) { respects_carriers(known, locus, pairs[index]) }
  }

  settled = settled_copies(locus)
  questions = pairs.map(pair => question_about(settled, [pair.sire, pair.dam]))
  tables = birth_factors(locus, settled, questions)
  answers = match asking {
    :together => factors.marginals(tables, questions, max_cost)
    :separately => factors.separate_marginals(tables, questions, max_cost)
  }

  List.filled_by(pairs.size, index => {
    shares = weight.least_surprising(try answers[index])
    some(odds_of_pair(locus, settled, pairs[index], questions[index], shares))
  })
}

// Only those that aren't settled have to be asked about.
fn question_about(settled: [Copies?], animals: [Size]) -> List<Size> {
  animals.filter(at => settled[at] is none)
}

// There's a share for each setting of the variables.
fn odds_of_pair(
  locus: Locus,
  settled: [Copies?],
  pair: Pair,
  variables: [Size],
  shares: [Nat],
) -> PairOdds {
  claim if keeps_carriers(locus, settled) { respects_carriers(result, locus, pair) }

  PairOdds.in_proportion_to(List.filled_by(shares.size, cell => {
    setting = Setting { locus, settled, variables, cell }
    PairOutcome {
      sire: setting.copies(pair.sire),
      dam: setting.copies(pair.dam),
      share: shares[cell],
    }
  }))
}

// Whether a pair's odds have no outcome in which a carrier has no copies.
spec fn respects_carriers(found: PairOdds, locus: Locus, pair: Pair) -> Bool {
  every outcome in found.outcomes {
    (outcome.sire > 0 or not locus.plainly_carries(pair.sire))
      and (outcome.dam > 0 or not locus.plainly_carries(pair.dam))
  }
}

// One cell of a table, whose variables each say whether an animal hides a copy.
type Setting { locus: read Locus, settled: [Copies?], variables: [Size], cell: Int }

fn Setting.copies(self, at: Size) -> Copies {
  if @settled[at] is some(copies) { return copies }
  bit = @variables.find(at) else panic("an unsettled animal is a variable")
  @locus.visible_copies(at) + ((@cell >> bit) & 1)
}

// There's nothing to weigh if every animal that's asked about is settled.
fn birth_factors(locus: Locus, settled: [Copies?], questions: [List<Size>]) -> List<Factor> {
  if questions.all(question => question.is_empty()) { return [] }

  var tables = List<Factor>()
  for at in 0..locus.members.size { tables.push(birth_factor(locus, settled, at) else continue) }

  tables
}

// How likely a member's copies are, given its parents'. It's none if all of those are settled.
fn birth_factor(locus: Locus, settled: [Copies?], at: Size) -> Factor? {
  variables = (locus.members[at].parents() + [at]).filter(animal => settled[animal] is none)
  if variables.is_empty() { return none }

  cells = List.filled_by(
    1 << variables.size,
    cell => Setting { locus, settled, variables, cell }.birth_weight(at),
  )
  Factor { variables, cells }
}

fn Setting.birth_weight(self, at: Size) -> Weight {
  member = @locus.members[at]
  own = @copies(at)
  match (member.sire, member.dam) {
    (some(sire), some(dam)) => Weight.of(mendel.quarters(@copies(sire), @copies(dam), own))
    (some(parent), none) | (none, some(parent)) => {
      // It would be a surprise if the other parent had the gene.
      var either = Weight.of(mendel.quarters(@copies(parent), 0, own))
      either.add(Weight.surprise(mendel.quarters(@copies(parent), 1, own)))
      either
    }
    (none, none) => {
      // A chance of 0 or 1 is only somebody's word, so the other case is still possible.
      stated = member.stated
      hides_copy = own > @locus.visible_copies(at)
      share = if hides_copy { stated.numerator } else { stated.denominator - stated.numerator }
      if share == 0 { Weight.surprise(stated.denominator) } else { Weight.of(share) }
    }
  }
}
