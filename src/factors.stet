// Works out exactly what a product of tables says about a few of its variables.
import ./elimination { Step }
import ./weight { Weight }

// A weight for each setting of some yes-or-no variables. Bit i of a cell's position is the value of
// `variables[i]`.
pub data Factor { variables: List<Size>, cells: List<Weight> }

// Each question is a list of variables, and its answer has a cell for each setting of them, as a
// Factor does. It's none if the factors linked to it would take over `max_cost` multiplications.
pub fn marginals(factors: [Factor], questions: [List<Size>], max_cost: Int) -> List<List<Weight>?> {
  // A question joins in as a table of ones. Its answer is then the product of everything else.
  steps = elimination.plan(questions + factors.map(factor => factor.variables))
  var tables = questions.map(question => List.filled(1 << question.size, Weight.of(1)))
  for factor in factors { tables.push(factor.cells) }

  is_asked = asked_steps(steps, questions.size)

  // For a step, `outside` is the product of all the tables in its tree that don't lead to it.
  var outside = Map<Size, List<Weight>>(), is_needed = List.filled(steps.size, false)
  for at, step in reverse steps {
    if is_asked[at] and is_affordable_end(step, max_cost) {
      outside[at] = [Weight.of(1)]
      is_needed[at] = true
    }

    for input in step.inputs { is_needed[input] = is_needed[at] }
  }

  for at in tables.size..steps.size {
    tables.push(if is_needed[at] { gather(steps, at, tables) } else { [] })
  }

  for at in reverse questions.size..steps.size {
    around = outside.swap_remove(at) else continue
    for index, table in take spread(steps, at, tables, around, is_asked) {
      if not table.is_empty() { outside[steps[at].inputs[index]] = table }
    }
  }

  List.filled_by(questions.size, at => outside.swap_remove(at))
}

// The same, but a question is left unanswered just when it would be if it were the only one. An
// answer's weights may all be larger by one factor. Sharing the arithmetic about halves the time.
pub fn separate_marginals(
  factors: [Factor],
  questions: [List<Size>],
  max_cost: Int,
) -> List<List<Weight>?> {
  var answers = marginals(factors, questions, max_cost)
  if questions.size == 1 { return answers }

  scopes = factors.map(factor => factor.variables)
  for at, question in questions {
    if answers[at] is none {
      answers[at] = marginals(factors, [question], max_cost)[0]
    } else if not is_affordable(question, scopes, max_cost) {
      // The planner doesn't always find the best order, so other questions can even help it.
      answers[at] = none
    }
  }

  answers
}

fn is_affordable(question: List<Size>, scopes: [List<Size>], max_cost: Int) -> Bool {
  if question.is_empty() { return true }

  steps = elimination.plan([question] + scopes)
  last = asked_steps(steps, 1).find_last_where(it => it) else panic("the question is a step")
  is_affordable_end(steps[last], max_cost)
}

// Which steps the questions lead to. They're the first steps themselves.
fn asked_steps(steps: [Step], questions: Size) -> List<Bool> {
  var is_asked = List<Bool>()
  for at, step in steps {
    is_asked.push(at < questions or step.inputs.any(input => is_asked[input]))
  }

  is_asked
}

fn is_affordable_end(step: Step, max_cost: Int) -> Bool {
  step.kept.is_empty() and step.cost <= max_cost
}

// For each of a step's inputs, which bit of the step's cells each of its variables is.
fn input_bits(steps: [Step], at: Size) -> List<List<Size>> {
  variables = steps[at].variables()
  steps[at].inputs.map(
    input => steps[input].kept.map(
      variable => variables.find(variable) else panic("a step has all of its inputs' variables")
    )
  )
}

fn select_bits(cell: Int, bits: [Size]) -> Int {
  var selected = 0
  for place, bit in bits { selected |= ((cell >> bit) & 1) << place }

  selected
}

// Returns a step's table, from those of its inputs.
fn gather(steps: [Step], at: Size, tables: [List<Weight>]) -> List<Weight> {
  step = steps[at]
  bits = input_bits(steps, at)
  var sums = List.filled(1 << step.kept.size, Weight.of(0))
  for cell in 0..(1 << step.variables().size) {
    var product = Weight.of(1)
    for index, input in step.inputs {
      product = product.times(tables[input][select_bits(cell, bits[index])])
    }

    sums[cell % sums.size].add(product)
  }

  sums
}

// Returns what's outside each of a step's inputs, given what's outside the step. That's left empty
// for an input that no question leads to.
fn spread(
  steps: [Step],
  at: Size,
  tables: [List<Weight>],
  around: [Weight],
  is_asked: [Bool],
) -> List<List<Weight>> {
  step = steps[at]
  bits = input_bits(steps, at)
  var sums = step.inputs.map(
    input => List.filled(if is_asked[input] { tables[input].size } else { 0 }, Weight.of(0))
  )
  for cell in 0..(1 << step.variables().size) {
    places = bits.map(input => select_bits(cell, input))
    var later = List.filled(step.inputs.size, Weight.of(1))
    for index in reverse 1..step.inputs.size {
      later[index - 1] = later[index].times(tables[step.inputs[index]][places[index]])
    }

    var earlier = around[cell % around.size]
    for index, input in step.inputs {
      if is_asked[input] { sums[index][places[index]].add(earlier.times(later[index])) }
      if index + 1 < step.inputs.size { earlier = earlier.times(tables[input][places[index]]) }
    }
  }

  sums
}
