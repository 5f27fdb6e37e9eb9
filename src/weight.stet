// How likely some explanations of the records are, compared with others.
//
// A "surprise" is something that could be so though no record suggests it, such as a hidden gene in
// a gecko that was sold as normal. Its chance is taken to be above zero, but smaller than any
// fraction. So only the explanations with the fewest surprises count, and nobody has to invent a
// figure for how common each gene is.
import big { Nat }

// An amount of zero means impossible, whatever the number of surprises.
pub data Weight { amount: Nat, surprises: Size = 0 }

pub fn Weight.of(amount: Size) -> Weight { Weight { amount: Nat.from_u64(u64(amount)) } }

pub fn Weight.surprise(amount: Size) -> Weight { Weight { ..Weight.of(amount), surprises: 1 } }

pub fn Weight.is_impossible(self) -> Bool { @amount.is_zero() }

pub fn Weight.times(self, other: Weight) -> Weight {
  Weight { amount: @amount.mul(other.amount), surprises: @surprises + other.surprises }
}

pub fn Weight.add(edit self, take other: Weight) {
  if other.is_impossible() { return }
  if @is_impossible() or other.surprises < @surprises {
    self = other
  } else if other.surprises == @surprises {
    @amount = @amount.add(other.amount)
  }
}

// The amounts of alternatives, with zero for any that needs more surprises than another.
pub fn least_surprising(weights: [Weight]) -> List<Nat> {
  fewest =
    weights.filter(weight => not weight.is_impossible()).map(weight => weight.surprises).min()
  weights.map(weight => if fewest == weight.surprises { weight.amount } else { Nat.zero() })
}

test "a surprise counts only when nothing else is possible" {
  var total = Weight.of(0)
  total.add(Weight.surprise(5))
  total.add(Weight.of(0))
  total.add(Weight.surprise(2))
  expect total == Weight.surprise(7)

  total.add(Weight.of(1))
  total.add(Weight.surprise(9))
  expect total == Weight.of(1)
}
