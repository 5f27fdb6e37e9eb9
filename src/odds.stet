// Exact chances.
import big { Nat }

pub type Fraction { pub readonly numerator: Nat, pub readonly denominator: Nat }
  claim @denominator.value() > 0

pub fn Fraction.new(numerator: Nat, denominator: Nat) -> Fraction {
  require not denominator.is_zero()

  Fraction { numerator, denominator }
}

pub fn Fraction.one() -> Fraction { Fraction(Nat.from_u64(1), Nat.from_u64(1)) }

pub fn Fraction.times(self, other: Fraction) -> Fraction {
  Fraction(@numerator.mul(other.numerator), @denominator.mul(other.denominator))
}

pub fn Fraction.is_zero(self) -> Bool { @numerator.is_zero() }

pub fn Fraction.equals(self, other: Fraction) -> Bool {
  @numerator.mul(other.denominator) == other.numerator.mul(@denominator)
}

// Returns 1, -1 or 0 if this is the larger, the smaller or neither.
pub fn Fraction.compare(self, other: Fraction) -> Int {
  claim result == @lead_over(other).sign()

  @numerator.mul(other.denominator).compare(other.numerator.mul(@denominator))
}

// Positive if this is the larger one, negative if it's the smaller, and otherwise zero.
pub spec fn Fraction.lead_over(self, other: Fraction) -> Int {
  @numerator.value() * other.denominator.value() - other.numerator.value() * @denominator.value()
}

pub proof fn leads_add_up(a: Fraction, b: Fraction, c: Fraction) {
  claim if a.lead_over(b) <= 0 and b.lead_over(c) <= 0 { a.lead_over(c) <= 0 }
  claim if a.lead_over(b) < 0 and b.lead_over(c) <= 0 { a.lead_over(c) < 0 }
  claim if a.lead_over(b) <= 0 and b.lead_over(c) < 0 { a.lead_over(c) < 0 }

  prove a.lead_over(c) * b.denominator.value()
    == a.lead_over(b) * c.denominator.value() + b.lead_over(c) * a.denominator.value()
}

pub fn Fraction.is_one(self) -> Bool { @numerator.compare(@denominator) == 0 }

fn Fraction.in_lowest_terms(self) -> Fraction {
  claim result.numerator.value() * @denominator.value()
    == @numerator.value() * result.denominator.value()

  divisor = @numerator.gcd(@denominator)
  Fraction(divide_exactly(@numerator, divisor), divide_exactly(@denominator, divisor))
}

fn divide_exactly(number: Nat, divisor: Nat) -> Nat {
  claim result.value() * divisor.value() == number.value()

  if number.div_rem(divisor) is some(division) and division.remainder.is_zero() {
    return division.quotient
  }

  panic("a greatest common divisor divides both numbers")
}

pub fn Fraction.text(self) -> Text {
  lowest = @in_lowest_terms()
  if @is_zero() or @is_one() {
    "{lowest.numerator}"
  } else {
    "{lowest.numerator}/{lowest.denominator}"
  }
}

// Rounds down, as keepers do when they call 2/3 "66%", so only a whole is ever 100%.
pub fn Fraction.percent(self) -> Text {
  division =
    @numerator.mul(Nat.from_u64(100)).div_rem(@denominator) else panic("a denominator isn't zero")
  if division.quotient.is_zero() and not @is_zero() { "under 1%" } else { "{division.quotient}%" }
}

// A large, related colony's fractions run to hundreds of digits, which a person can't read.
pub type Notation = exact | percent

pub fn Fraction.text_in(self, notation: Notation) -> Text {
  match notation {
    :exact => @text()
    :percent => @percent()
  }
}

// The chances of some numbered outcomes, of which exactly one happens.
pub type Odds { pub readonly shares: List<Nat>, pub readonly total: Nat }
  // They add up to one.
  claim @total.value() > 0 and @shares.sum(share => share.value()) == @total.value()

pub fn Odds.in_proportion_to(take shares: List<Nat>) -> Odds {
  claim result.shares == old shares

  var total = Nat.zero()
  for share in shares { total = total.add(share) }

  if total.is_zero() { panic("some outcome is possible") }
  Odds { shares, total }
}

pub fn Odds.chance(self, outcome: Size) -> Fraction {
  claim result.numerator == @shares[outcome] and result.denominator == @total

  Fraction(@shares[outcome], @total)
}

// The chance of this outcome or any later one.
pub fn Odds.chance_from(self, first: Size) -> Fraction {
  claim (result.numerator.value() == 0)
    == every at in first..@shares.size { @shares[at].value() == 0 }

  var share = Nat.zero()
  for at in first..@shares.size { share = share.add(@shares[at]) }

  Fraction(share, @total)
}

pub spec fn Odds.allows(self, outcome: Size) -> Bool {
  outcome < @shares.size and @shares[outcome].value() > 0
}

// Whether there's no chance of this outcome, or of any later one.
pub fn Odds.rules_out(self, first: Size) -> Bool {
  claim result == every outcome in first..@shares.size { not @allows(outcome) }

  @chance_from(first).is_zero()
}

test "a chance is printed in lowest terms, and never rounded to nothing or to certainty" {
  odds = Odds.in_proportion_to([0, 2, 1_998].map(share => Nat.from_u64(u64(share))))
  expect [0, 1, 2].map(at => odds.chance(at).text()) == ["0", "1/1000", "999/1000"]
  expect [0, 1, 2].map(at => odds.chance(at).percent()) == ["0%", "under 1%", "99%"]
}
