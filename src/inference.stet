// Weighs all of the records together, by Bayes' rule, to find how many copies animals may have.
import big { Nat }
import ./factors { Factor }
import ./locus { Locus }
import ./mendel { Copies }
import ./odds { Odds }
import ./weight { Weight }

// The most multiplications for one trait in one family, which is about a second's work.
const max_cost = 2_000_000

// Pairs that are asked about together can be too tangled when each one alone isn't. Single animals
// can't.
pub type Asking = together | separately

// Returns the odds of how many copies each group's members have. For one animal, the outcome is its
// copies, and for two it's 3 times the first's plus the second's. Mates have to be asked about
// together, since relatives and the parents of a brood don't carry a trait independently. An empty
// group has just one outcome, and costs nothing.
//
// The odds are none if the family is too tangled. The locus mustn't have an impossible member.
pub fn copies_odds(
  locus: Locus,
  groups: [List<Size>],
  cost_limit: Int = max_cost,
  asking: Asking = :together,
) -> List<Odds?> {
  claim result.size == groups.size

  // Whatever the weights come to, a mate that plainly has the gene gets no chance of lacking it.
  claim every index, found in result {
    if found is some(known) and groups[index] is [first, second] {
      respects_carriers(known.shares, locus.plainly_carries(first), locus.plainly_carries(second))
    }
  }

  settled = settled_copies(locus)
  questions = groups.map(group => group.filter(at => settled[at] is none))
  var tables = List<Factor>()
  if questions.any(question => not question.is_empty()) {
    for at in 0..locus.members.size { tables.push(birth_factor(locus, settled, at) else continue) }
  }

  answers = match asking {
    :together => factors.marginals(tables, questions, cost_limit)
    :separately => factors.separate_marginals(tables, questions, cost_limit)
  }

  List.filled_by(groups.size, index => {
    amounts = weight.least_surprising(try answers[index])
    some(group_odds(locus, settled, groups[index], questions[index], amounts))
  })
}

// There's an amount for each setting of `variables`, which are the group's members in doubt.
fn group_odds(
  locus: Locus,
  settled: [Copies?],
  group: [Size],
  variables: [Size],
  amounts: [Nat],
) -> Odds {
  claim if group is [first, second] and keeps_carriers(locus, settled) {
    respects_carriers(result.shares, locus.plainly_carries(first), locus.plainly_carries(second))
  }

  var shares = List.filled(3.pow(group.size), Nat.zero())
  for cell, amount in amounts {
    invariant if group is [first, second] and keeps_carriers(locus, settled) {
      respects_carriers(shares, locus.plainly_carries(first), locus.plainly_carries(second))
    }

    shares[Setting { locus, settled, variables, cell }.outcome(group)] = amount
  }

  Odds.in_proportion_to(shares)
}

// Whether a pair's shares give nothing to an outcome in which a carrier has no copies.
spec fn respects_carriers(shares: [Nat], first_carries: Bool, second_carries: Bool) -> Bool {
  shares.size == 9 and every outcome, share in shares {
    if share.value() > 0 {
      (outcome / 3 > 0 or not first_carries) and (outcome % 3 > 0 or not second_carries)
    }
  }
}

spec fn keeps_carriers(locus: Locus, settled: [Copies?]) -> Bool {
  settled.size == locus.members.size and every at, copies in settled {
    if locus.plainly_carries(at) { (copies else locus.visible_copies(at)) > 0 }
  }
}

// Whether a member has any chance of having the gene.
//
// One copy never stops an animal giving either gene. So whichever members have it, their
// descendants that aren't clear and all the suggested members could have it too.
pub type Standing =
  | clear      // It lacks the gene, or is presumed to.
  | suggested  // It has it, or could have inherited it with no surprise.
  | suspected  // It has a chance, but only by way of a surprise.
  | unknown    // It's a suspect, whose chance hasn't been worked out or is too tangled.

// Each member's standing. Weighing the suspects is slow, so that's left out unless one of these
// animals is among them.
pub fn standings(locus: Locus, animals: [Size]) -> List<Standing> {
  claim result.size == locus.members.size
  claim every at in animals { (result.get(at) != :clear) == may_carry(locus, at) }
  claim every at, standing in result {
    if locus.plainly_carries(at) { standing is :suggested }
  }

  rough = rough_standings(locus)
  if animals.any(at => rough[at] is :unknown) { with_suspects_weighed(locus, rough) } else { rough }
}

// Whether a member isn't clear, once the suspects are weighed.
pub spec fn may_carry(locus: Locus, at: Size) -> Bool {
  if rough_standings(locus) returns rough {
    rough.get(at) != :clear
      and if rough.get(at) == :unknown {
        if with_suspects_weighed(locus, rough) returns all { all.get(at) != :clear }
      }
  }
}

fn rough_standings(locus: Locus) -> List<Standing> {
  claim result.size == locus.members.size
  claim every at, standing in result {
    if locus.plainly_carries(at) { standing is :suggested }
  }

  settled = settled_copies(locus)
  has_gene = List.filled_by(settled.size, at => (settled[at] else locus.visible_copies(at)) > 0)
  is_heir = heirs(locus, has_gene)
  List.filled_by(settled.size, at => {
    if settled[at] == 0 { Standing.clear } else if is_heir[at] { :suggested } else { :unknown }
  })
}

fn with_suspects_weighed(locus: Locus, rough: [Standing]) -> List<Standing> {
  claim result.size == rough.size
  claim every at, standing in rough { standing is :unknown or result[at] == standing }

  groups =
    List<List<Size>>.filled_by(rough.size, at => if rough[at] is :unknown { [at] } else { [] })
  all_odds = copies_odds(locus, groups)
  List.filled_by(rough.size, at => match (rough[at], all_odds[at]) {
    (:unknown, some(own)) => if own.chance(0).is_one() { Standing.clear } else { :suspected }
    else => rough[at]
  })
}

// Each member's copies, or none if they're in doubt. Settling all that we can keeps the tables
// small.
fn settled_copies(locus: Locus) -> List<Copies?> {
  claim keeps_carriers(locus, result)

  witnesses = locus.witnesses()
  fewest = List.filled_by(witnesses.size, at => if witnesses[at] is none {
    locus.visible_copies(at)
  } else {
    1
  })

  may_have = may_have_gene(locus, fewest.map(copies => copies > 0))
  List.filled_by(witnesses.size, at => {
    is_in_doubt = locus.can_hide_copy(at) and witnesses[at] is none and may_have[at]
    if is_in_doubt { none } else { some(Copies(fewest[at])) }
  })
}

// The members that may have the gene without a needless surprise. It can come down from an animal
// that has it or was said to. If one has it from no such source, each of its ancestors is a
// suspect.
fn may_have_gene(locus: Locus, has_gene: [Bool]) -> List<Bool> {
  may_have = heirs(locus, has_gene)
  var is_suspect = List.filled(has_gene.size, false)
  for at, member in reverse locus.members {
    if is_suspect[at] or (has_gene[at] and not member.has_parent_in(may_have)) {
      for parent in member.parents() { is_suspect[parent] = true }
    }
  }

  mark_descendants(locus, edit is_suspect)
  List.filled_by(has_gene.size, at => may_have[at] or is_suspect[at])
}

// The members that have the gene or were said to, and their descendants.
fn heirs(locus: Locus, has_gene: [Bool]) -> List<Bool> {
  var marks =
    List.filled_by(has_gene.size, at => has_gene[at] or locus.members[at].stated.numerator > 0)
  mark_descendants(locus, edit marks)
  marks
}

fn mark_descendants(locus: Locus, edit marks: List<Bool>) {
  for at, member in locus.members {
    if member.has_parent_in(marks) { marks[at] = true }
  }
}

// One cell of a table, whose variables each say whether an animal hides a copy.
type Setting { locus: read Locus, settled: [Copies?], variables: [Size], cell: Int }

fn Setting.copies(self, at: Size) -> Copies {
  if @settled[at] is some(copies) { return copies }
  bit = @variables.find(at) else panic("an animal in doubt is a variable")
  @locus.visible_copies(at) + ((@cell >> bit) & 1)
}

fn Setting.outcome(self, group: [Size]) -> Int {
  match group {
    [] => 0
    [only] => @copies(only)
    [first, second] => 3 * @copies(first) + @copies(second)
    else => panic("a group has at most two animals")
  }
}

// How likely a member's copies are, given its parents'. It's none if all of those are settled.
fn birth_factor(locus: Locus, settled: [Copies?], at: Size) -> Factor? {
  variables = (locus.members[at].parents() + [at]).filter(animal => settled[animal] is none)
  if variables.is_empty() { return none }

  cells = List.filled_by(
    1 << variables.size,
    cell => Setting { locus, settled, variables, cell }.birth_weight(at),
  )
  Factor { variables, cells }
}

fn Setting.birth_weight(self, at: Size) -> Weight {
  member = @locus.members[at]
  own = @copies(at)
  match (member.sire, member.dam) {
    (some(sire), some(dam)) => Weight.of(mendel.quarters(@copies(sire), @copies(dam), own))
    (some(parent), none) | (none, some(parent)) => {
      // It would be a surprise if the other parent had the gene.
      var either = Weight.of(mendel.quarters(@copies(parent), 0, own))
      either.add(Weight.surprise(mendel.quarters(@copies(parent), 1, own)))
      either
    }
    (none, none) => {
      // A chance of 0 or 1 is only somebody's word, so the other case is still possible.
      stated = member.stated
      hides_copy = own > @locus.visible_copies(at)
      share = if hides_copy { stated.numerator } else { stated.denominator - stated.numerator }
      if share == 0 { Weight.surprise(stated.denominator) } else { Weight.of(share) }
    }
  }
}
