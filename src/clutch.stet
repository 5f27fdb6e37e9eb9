// The chance that at least one of a pair's eggs has a wanted morph.
//
// The eggs share their parents' hidden genes, so one egg's chance can't just be repeated. They're
// independent only once those genes are given, so each case of those is worked out by itself.
import big { Nat, power }
import ./mendel { Copies }
import ./odds { Fraction, PairOdds, PairOutcome }

// Genes that the parents may have, with which `hits` cells of their Punnett square count.
type Case { hits: Nat, share: Nat }

// The square has four times the cells for each wanted trait. Cases with the same hits are kept as
// one, so 32 traits leave a few hundred at most.
pub type Prospects { cells: Nat, cases: List<Case> }
  claim @cells.value() > 0 and all_shares(@cases) > 0 and fit_in(@cases, @cells.value())

spec fn fit_in(cases: [Case], cells: Int) -> Bool {
  every case in cases { case.hits.value() <= cells }
}

spec fn all_shares(cases: [Case]) -> Int { cases.sum(case => case.share.value()) }

// The shares of the cases in which the parents have the genes to give the morph.
spec fn able_shares(cases: [Case]) -> Int {
  cases.sum(case => if case.hits.value() > 0 { case.share.value() } else { 0 })
}

// The same for one trait, from the outcomes of the parents' copies.
spec fn able_outcomes(outcomes: [PairOutcome], needed: Copies) -> Int {
  last = outcomes.last() else return 0
  is_able = any copies in needed..3 { mendel.can_inherit(last.sire, last.dam, copies) }
  able_outcomes(outcomes[..outcomes.size - 1], needed)
    + if is_able { last.share.value() } else { 0 }
}

// With no trait wanted yet, every egg counts.
pub fn Prospects.new() -> Prospects {
  claim all_shares(result.cases) == 1 and able_shares(result.cases) == 1

  one = Nat.from_u64(1)
  Prospects { cells: one, cases: [Case { hits: one, share: one }] }
}

// Wants at least this many copies of another trait too, given the odds of the parents' copies.
pub fn Prospects.wanting(self, needed: Copies, parents: PairOdds) -> Prospects {
  // The chance of having the genes for every trait is the product of each one's.
  claim all_shares(result.cases) == all_shares(@cases) * parents.total.value()
  claim able_shares(result.cases) == able_shares(@cases) * able_outcomes(parents.outcomes, needed)

  var cases = List<Case>()
  for done, outcome in parents.outcomes {
    invariant all_shares(cases)
      == all_shares(@cases) * parents.outcomes[..done].sum(it => it.share.value())
    invariant able_shares(cases)
      == able_shares(@cases) * able_outcomes(parents.outcomes[..done], needed)

    if outcome.share.is_zero() { continue }
    @add_cases(edit cases, quarters_from(outcome.sire, outcome.dam, needed), outcome.share)
  }

  Prospects { cells: @cells.mul(Nat.from_u64(4)), cases }
}

// How many of the four cells give an egg this many copies, or more.
fn quarters_from(sire: Copies, dam: Copies, needed: Copies) -> Size {
  claim result <= 4
  claim (result > 0) == any copies in needed..3 { mendel.can_inherit(sire, dam, copies) }

  var count = 0
  for copies in 0..3 {
    if copies >= needed { count += mendel.quarters(sire, dam, copies) }
  }

  count
}

// Adds what each case becomes with one outcome of another trait.
fn Prospects.add_cases(self, edit cases: List<Case>, quarters: Size, share: Nat) {
  proved require quarters <= 4 and fit_in(cases, 4 * @cells.value())
  claim fit_in(cases, 4 * @cells.value())
  claim all_shares(cases) == all_shares(old cases) + all_shares(@cases) * share.value()
  claim able_shares(cases)
    == able_shares(old cases) + if quarters > 0 { able_shares(@cases) * share.value() } else { 0 }

  for done, case in @cases {
    invariant all_shares(cases)
      == all_shares(old cases) + all_shares(@cases[..done]) * share.value()
    invariant able_shares(cases)
      == able_shares(old cases)
        + if quarters > 0 { able_shares(@cases[..done]) * share.value() } else { 0 }

    hits = case.hits.mul(Nat.from_u64(u64(quarters)))
    add_case(edit cases, Case { hits, share: case.share.mul(share) })
  }
}

fn add_case(edit cases: List<Case>, case: Case) {
  claim every other in cases {
    other.hits == case.hits or any was in old cases { was.hits == other.hits }
  }

  claim all_shares(cases) == all_shares(old cases) + case.share.value()
  claim able_shares(cases)
    == able_shares(old cases) + if case.hits.value() > 0 { case.share.value() } else { 0 }

  match cases.find_where(other => other.hits == case.hits) {
    some(at) => cases[at].share = cases[at].share.add(case.share)
    none => cases.push(case)
  }
}

// The chance that at least one of this many eggs counts.
pub fn Prospects.chance_in(self, eggs: Size) -> Fraction {
  claim result.numerator.value() == lucky_shares(@cases, @cells.value(), eggs)
  claim result.denominator.value() == all_shares(@cases) * power(@cells.value(), eggs)

  // It never exceeds the chance that the parents have the genes.
  claim result.numerator.value() * all_shares(@cases)
    <= able_shares(@cases) * result.denominator.value()

  clutches = @cells.pow(eggs)
  var lucky = Nat.zero(), total = Nat.zero()
  for done, case in @cases {
    invariant lucky.value() == lucky_shares(@cases[..done], @cells.value(), eggs)
    invariant total.value() == all_shares(@cases[..done])

    unlucky = minus(@cells, case.hits).pow(eggs)
    proof power_follows_base(@cells.value() - case.hits.value(), @cells.value(), eggs)
    lucky = lucky.add(case.share.mul(minus(clutches, unlucky)))
    total = total.add(case.share)
  }

  proof needs_the_genes(@cases, @cells.value(), eggs)
  Fraction(lucky, total.mul(clutches))
}

fn minus(whole: Nat, part: Nat) -> Nat {
  whole.checked_sub(part) else panic("a part is no more than its whole")
}

// Each case's share, times the ways to choose a cell for each egg so that not all of them miss.
spec fn lucky_shares(cases: [Case], cells: Int, eggs: Int) -> Int {
  last = cases.last() else return 0
  lucky_shares(cases[..cases.size - 1], cells, eggs)
    + last.share.value() * (power(cells, eggs) - power(cells - last.hits.value(), eggs))
}

proof fn needs_the_genes(cases: [Case], cells: Int, eggs: Int) {
  require fit_in(cases, cells)
  claim lucky_shares(cases, cells, eggs) <= able_shares(cases) * power(cells, eggs)

  if cases.last() is some(last) { needs_the_genes(cases[..cases.size - 1], cells, eggs) }
}

pub proof fn another_egg_never_lowers_the_chance(prospects: Prospects, eggs: Size, more: Size) {
  require more == eggs + 1
  claim prospects.chance_in(more).lead_over(prospects.chance_in(eggs)) >= 0

  cells = prospects.cells.value()
  before = lucky_shares(prospects.cases, cells, eggs)
  after = lucky_shares(prospects.cases, cells, more)
  whole = all_shares(prospects.cases) * power(cells, eggs)
  gains_luck(prospects.cases, cells, eggs)
  prove after * whole >= before * (cells * whole)
}

proof fn gains_luck(cases: [Case], cells: Int, eggs: Int) {
  require fit_in(cases, cells) and eggs >= 0
  claim lucky_shares(cases, cells, eggs + 1) >= cells * lucky_shares(cases, cells, eggs)

  if cases.last() is some(last) { gains_luck(cases[..cases.size - 1], cells, eggs) }
}

proof fn power_follows_base(low: Int, high: Int, n: Int) {
  require 0 <= low <= high and n >= 0
  claim 0 <= power(low, n) <= power(high, n)
  decreases n

  if n > 0 { power_follows_base(low, high, n - 1) }
}
