import random

fn random_variables(edit rng: random.Rng, count: Size) -> List<Size> {
  var variables = List<Size>()
  for _ in 0..=rng.below(3) { variables.push_unique(rng.below(count)) }

  variables
}

fn cell_for(setting: Int, variables: [Size]) -> Int {
  var cell = 0
  for variable in reverse variables { cell = 2 * cell + (setting >> variable) % 2 }

  cell
}

test "the answers match a sum over every setting" (seed: u64) {
  var rng = random.new(seed), factors = List<Factor>()
  for at in 0..12 {
    // The first six link all the variables, so that the totals can be compared as they are.
    variables: List<Size> = if at < 6 { [at, at + 1] } else { random_variables(edit rng, 7) }
    cells = List.filled_by(1 << variables.size, _ => Weight {
      ..Weight.of(rng.below(9)),
      surprises: rng.below(4) / 3,
    })

    factors.push(Factor { variables, cells })
  }

  questions = List.filled_by(3, _ => random_variables(edit rng, 7))
  var expected = questions.map(question => List.filled(1 << question.size, Weight.of(0)))
  for setting in 0..128 {
    var product = Weight.of(1)
    for factor in factors {
      product = product.times(factor.cells[cell_for(setting, factor.variables)])
    }

    for at, question in questions { expected[at][cell_for(setting, question)].add(product) }
  }

  expect marginals(factors, questions, 10_000) == expected.map(cells => some(cells))
}

test "a tangle leaves only its own questions unanswered" {
  // Ten variables cost too much, and thirty can't even be planned.
  count = each(10, 30)
  var factors: List<Factor> = [Factor { variables: [99], cells: [Weight.of(1), Weight.of(2)] }]
  for a in 0..count {
    for b in 0..a {
      factors.push(Factor { variables: [a, b], cells: List.filled(4, Weight.of(1)) })
    }
  }

  answers = marginals(factors, [[0], [99]], 1_000)
  expect answers[0] is none
  expect answers[1] == some(factors[0].cells)
}

// Whether two answers give the same odds.
fn are_in_proportion(a: [Weight], b: [Weight]) -> Bool {
  a.size == b.size
    and List.filled_by(a.size, at => a[at].times(b[0]) == b[at].times(a[0])).all(it => it)
}

test "a separate question is answered just as it would be alone, whatever the limit" {
  var rng = random.new(1), helped = 0, hindered = 0
  for _ in 0..100 {
    factors = List.filled_by(60, _ => {
      variables = random_variables(edit rng, 30)
      Factor {
        variables,
        cells: List.filled_by(1 << variables.size, _ => Weight.of(1 + rng.below(9))),
      }
    })

    questions = List.filled_by(1 + rng.below(3), _ => random_variables(edit rng, 30)) + [[]]
    steps = elimination.plan([questions[0]] + factors.map(factor => factor.variables))
    cost = steps.map(step => step.cost).max() else panic("there are steps")
    for limit in [0, cost - 1, cost, 2 * cost] {
      together = marginals(factors, questions, limit)
      for at, answer in separate_marginals(factors, questions, limit) {
        match marginals(factors, [questions[at]], limit)[0] {
          some(alone) => {
            expect answer is some(cells) and are_in_proportion(cells, alone)
            if together[at] is none { hindered += 1 }
          }
          none => {
            expect answer is none
            if together[at] is not none { helped += 1 }
          }
        }
      }
    }
  }

  expect helped > 0 and hindered > 0
}
