// Exact chances.
import big { Nat }
import ./mendel { Copies }

pub type Fraction { pub readonly numerator: Nat, pub readonly denominator: Nat }
  claim @denominator.value() > 0

pub fn Fraction.new(numerator: Nat, denominator: Nat) -> Fraction {
  require not denominator.is_zero()

  Fraction { numerator, denominator }
}

pub fn Fraction.one() -> Fraction { Fraction(Nat.from_u64(1), Nat.from_u64(1)) }

pub fn Fraction.times(self, other: Fraction) -> Fraction {
  Fraction(@numerator.mul(other.numerator), @denominator.mul(other.denominator))
}

pub fn Fraction.is_zero(self) -> Bool { @numerator.is_zero() }

pub fn Fraction.equals(self, other: Fraction) -> Bool {
  @numerator.mul(other.denominator) == other.numerator.mul(@denominator)
}

// Returns 1, -1 or 0 if this is the larger, the smaller or neither.
pub fn Fraction.compare(self, other: Fraction) -> Int {
  claim result == @lead_over(other).sign()

  @numerator.mul(other.denominator).compare(other.numerator.mul(@denominator))
}

// Positive if this is the larger one, negative if it's the smaller, and otherwise zero.
pub spec fn Fraction.lead_over(self, other: Fraction) -> Int {
  @numerator.value() * other.denominator.value() - other.numerator.value() * @denominator.value()
}

pub proof fn leads_add_up(a: Fraction, b: Fraction, c: Fraction) {
  claim if a.lead_over(b) <= 0 and b.lead_over(c) <= 0 { a.lead_over(c) <= 0 }
  claim if a.lead_over(b) < 0 and b.lead_over(c) <= 0 { a.lead_over(c) < 0 }
  claim if a.lead_over(b) <= 0 and b.lead_over(c) < 0 { a.lead_over(c) < 0 }

  prove a.lead_over(c) * b.denominator.value()
    == a.lead_over(b) * c.denominator.value() + b.lead_over(c) * a.denominator.value()
}

pub fn Fraction.is_one(self) -> Bool { @numerator.compare(@denominator) == 0 }

fn Fraction.in_lowest_terms(self) -> Fraction {
  claim result.numerator.value() * @denominator.value()
    == @numerator.value() * result.denominator.value()

  divisor = @numerator.gcd(@denominator)
  Fraction(divide_exactly(@numerator, divisor), divide_exactly(@denominator, divisor))
}

fn divide_exactly(number: Nat, divisor: Nat) -> Nat {
  claim result.value() * divisor.value() == number.value()

  if number.div_rem(divisor) is some(division) and division.remainder.is_zero() {
    return division.quotient
  }

  panic("a greatest common divisor divides both numbers")
}

pub fn Fraction.text(self) -> Text {
  lowest = @in_lowest_terms()
  if @is_zero() or @is_one() {
    "{lowest.numerator}"
  } else {
    "{lowest.numerator}/{lowest.denominator}"
  }
}

// Rounds down, as keepers do when they call 2/3 "66%", so only a whole is ever 100%.
pub fn Fraction.percent(self) -> Text {
  division =
    @numerator.mul(Nat.from_u64(100)).div_rem(@denominator) else panic("a denominator isn't zero")
  if division.quotient.is_zero() and not @is_zero() { "under 1%" } else { "{division.quotient}%" }
}

// A large, related colony's fractions run to hundreds of digits, which a person can't read.
pub type Notation = exact | percent

pub fn Fraction.text_in(self, notation: Notation) -> Text {
  match notation {
    :exact => @text()
    :percent => @percent()
  }
}

// The chances that one animal, or one egg, has no, one or two copies of a trait.
pub type Odds { pub readonly shares: [Nat; 3], pub readonly total: Nat }
  // They add up to one.
  claim @total.value() > 0 and @shares.sum(share => share.value()) == @total.value()

pub fn Odds.in_proportion_to(take shares: [Nat; 3]) -> Odds {
  claim result.shares == old shares

  total = shares[0].add(shares[1]).add(shares[2])
  if total.is_zero() { panic("some outcome is possible") }
  Odds { shares, total }
}

pub fn Odds.chance(self, copies: Copies) -> Fraction {
  claim result.numerator == @shares[copies] and result.denominator == @total

  Fraction(@shares[copies], @total)
}

// The chance of this many copies, or more.
pub fn Odds.chance_from(self, fewest: Copies) -> Fraction {
  claim (result.numerator.value() == 0) == every copies in fewest..3 { not @allows(copies) }

  var share = Nat.zero()
  for copies in fewest..3 { share = share.add(@shares[copies]) }

  Fraction(share, @total)
}

pub spec fn Odds.allows(self, copies: Copies) -> Bool { @shares[copies].value() > 0 }

// Whether there's no chance of this many copies, or of more.
pub fn Odds.rules_out(self, fewest: Copies) -> Bool {
  claim result == every copies in fewest..3 { not @allows(copies) }

  @chance_from(fewest).is_zero()
}

// The copies that a sire and a dam may have, and that case's share of the chances.
pub data PairOutcome { sire: Copies, dam: Copies, share: Nat }

// The chances of a pair's copies of a trait. These aren't just each one's Odds, since relatives and
// the parents of a brood don't carry a trait independently.
pub type PairOdds { pub readonly outcomes: List<PairOutcome>, pub readonly total: Nat }
  // They add up to one.
  claim @total.value() > 0 and @outcomes.sum(it => it.share.value()) == @total.value()

pub fn PairOdds.in_proportion_to(take outcomes: List<PairOutcome>) -> PairOdds {
  claim result.outcomes == old outcomes

  var total = Nat.zero()
  for outcome in outcomes { total = total.add(outcome.share) }

  if total.is_zero() { panic("some outcome is possible") }
  PairOdds { outcomes, total }
}

test "a chance is printed in lowest terms, and never rounded to nothing or to certainty" {
  odds = Odds.in_proportion_to([Nat.zero(), Nat.from_u64(2), Nat.from_u64(1_998)])
  expect [0, 1, 2].map(at => odds.chance(at).text()) == ["0", "1/1000", "999/1000"]
  expect [0, 1, 2].map(at => odds.chance(at).percent()) == ["0%", "under 1%", "99%"]
}
