// The model's own fractions.
import big { Nat }

pub type Ratio { above: Nat, below: Nat }

pub fn Ratio.new(above: Int, below: Int) -> Ratio {
  reduced(Nat.from_u64(u64(above)), Nat.from_u64(u64(below)))
}

fn reduced(above: Nat, below: Nat) -> Ratio {
  divisor = above.gcd(below)
  Ratio { above: quotient(above, divisor), below: quotient(below, divisor) }
}

fn quotient(number: Nat, divisor: Nat) -> Nat {
  number.div_rem(divisor)?.quotient else panic("a divisor isn't zero")
}

pub fn Ratio.times(self, other: Ratio) -> Ratio {
  reduced(@above.mul(other.above), @below.mul(other.below))
}

pub fn Ratio.plus(self, other: Ratio) -> Ratio {
  reduced(@above.mul(other.below).add(other.above.mul(@below)), @below.mul(other.below))
}

// The chance that it doesn't happen.
pub fn Ratio.opposite(self) -> Ratio {
  reduced(@below.checked_sub(@above) else panic("a chance is at most one"), @below)
}

pub fn Ratio.exceeds(self, other: Ratio) -> Bool {
  @above.mul(other.below).compare(other.above.mul(@below)) > 0
}

pub fn Ratio.is_zero(self) -> Bool { @above.is_zero() }

pub fn Ratio.is_one(self) -> Bool { @above == @below }

pub fn Ratio.exact(self) -> Text {
  if @below.to_u64() == 1 { "{@above}" } else { "{@above}/{@below}" }
}

pub fn Ratio.percent(self) -> Text {
  whole = quotient(@above.mul(Nat.from_u64(100)), @below)
  if whole.is_zero() and not @is_zero() { "under 1%" } else { "{whole}%" }
}

pub fn Ratio.text(self, in_percent: Bool) -> Text {
  if in_percent { @percent() } else { @exact() }
}
