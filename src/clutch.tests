// The parents' odds, from a share for each of some pairs of copies.
fn parents(cases: [(Copies, Copies, u64)]) -> PairOdds {
  PairOdds.in_proportion_to(cases.map(((sire, dam, share)) => PairOutcome {
    sire,
    dam,
    share: Nat.from_u64(share),
  }))
}

test "no number of eggs makes up for a gene that a parent doesn't have" {
  prospects = Prospects().wanting(2, parents([(2, 0, 1), (2, 1, 1)]))
  expect [1, 2, 4].map(eggs => prospects.chance_in(eggs).text()) == ["1/4", "3/8", "15/32"]
  expect prospects.chance_in(50).percent() == "49%"
}

test "an egg with more copies than are wanted counts" {
  hets = parents([(1, 1, 1)])
  expect Prospects().wanting(1, hets).chance_in(2).text() == "15/16"
  expect Prospects().wanting(2, hets).chance_in(2).text() == "7/16"
}

test "one egg has to have every wanted trait" {
  prospects =
    Prospects().wanting(2, parents([(2, 0, 1), (2, 1, 1)])).wanting(1, parents([(0, 1, 1)]))
  expect [1, 2].map(eggs => prospects.chance_in(eggs).text()) == ["1/8", "7/32"]
}

test "32 uncertain traits don't multiply the cases" {
  copies: List<Copies> = [0, 1, 2]
  anything = parents(copies.flat_map(sire => copies.map(dam => (sire, dam, u64(1)))))
  var prospects = Prospects(), each_egg = Fraction.one()
  for _ in 0..32 {
    prospects = prospects.wanting(1, anything)
    each_egg = each_egg.times(Fraction(Nat.from_u64(3), Nat.from_u64(4)))
  }

  expect prospects.cases.size == 562
  expect prospects.chance_in(1).equals(each_egg)
  expect prospects.chance_in(50).percent() == "under 1%"
}
