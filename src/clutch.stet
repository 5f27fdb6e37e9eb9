// The chance that at least one of a pair's eggs has a wanted morph.
//
// The eggs share their parents' hidden genes, so one egg's chance can't just be repeated. They're
// independent only once those genes are given, so each case of those is worked out by itself.
import big { Nat }
import ./mendel { Copies }
import ./odds { Fraction, Odds }

// Genes that the parents may have, with which `hits` cells of their Punnett square count.
type Case { hits: Nat, share: Nat }

// The square has four times the cells for each wanted trait. Cases with the same hits are kept as
// one, so 32 traits leave a few hundred at most.
pub type Prospects { cells: Nat, cases: List<Case> }

// With no trait wanted yet, every egg counts.
pub fn Prospects.new() -> Prospects {
  one = Nat.from_u64(1)
  Prospects { cells: one, cases: [Case { hits: one, share: one }] }
}

// Wants at least this many copies of another trait too, given the odds of the parents' copies. An
// outcome of those is 3 times the sire's plus the dam's.
pub fn Prospects.wanting(self, needed: Copies, parents: Odds) -> Prospects {
  var cases = List<Case>()
  for outcome, share in parents.shares {
    if share.is_zero() { continue }

    quarters = Nat.from_u64(u64(quarters_from(outcome / 3, outcome % 3, needed)))
    for case in @cases {
      add_case(edit cases, Case { hits: case.hits.mul(quarters), share: case.share.mul(share) })
    }
  }

  Prospects { cells: @cells.mul(Nat.from_u64(4)), cases }
}

// How many of the four cells give an egg this many copies, or more.
fn quarters_from(sire: Copies, dam: Copies, needed: Copies) -> Size {
  var count = 0
  for copies in needed..3 { count += mendel.quarters(sire, dam, copies) }

  count
}

fn add_case(edit cases: List<Case>, take case: Case) {
  match cases.find_where(other => other.hits == case.hits) {
    some(at) => cases[at].share = cases[at].share.add(case.share)
    none => cases.push(case)
  }
}

// The chance that at least one of this many eggs counts.
pub fn Prospects.chance_in(self, eggs: Size) -> Fraction {
  clutches = @cells.pow(eggs)
  var lucky = Nat.zero(), total = Nat.zero()
  for case in @cases {
    unlucky = minus(@cells, case.hits).pow(eggs)
    lucky = lucky.add(case.share.mul(minus(clutches, unlucky)))
    total = total.add(case.share)
  }

  Fraction(lucky, total.mul(clutches))
}

fn minus(whole: Nat, part: Nat) -> Nat {
  whole.checked_sub(part) else panic("a part is no more than its whole")
}
