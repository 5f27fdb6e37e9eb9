// Works out exactly what a product of tables says about a few of its variables.
import ./elimination { Step }
import ./weight { Weight }

// A weight for each setting of some yes-or-no variables. Bit i of a cell's position is the value of
// `variables[i]`.
pub data Factor { variables: List<Size>, cells: List<Weight> }

// Each question is a list of variables, and its answer has a cell for each setting of them, as a
// Factor does. It's none if the factors linked to it would take over `max_cost` multiplications.
// A question about one variable adds nothing to that cost, so it never spoils another's answer.
pub fn marginals(factors: [Factor], questions: [List<Size>], max_cost: Int) -> List<List<Weight>?> {
  Layout { steps, added, hosts, is_asked } = Layout.of(factors, questions)
  var tables = factors.map(factor => factor.cells)
  for question in added { tables.push(List.filled(1 << question.size, Weight.of(1))) }

  // For a step, `outside` is the product of all the tables in its tree that don't lead to it.
  var outside = Map<Size, List<Weight>>(), is_needed = List.filled(steps.size, false)
  for at, step in reverse steps {
    if is_asked[at] and is_affordable_end(step, max_cost) {
      outside[at] = [Weight.of(1)]
      is_needed[at] = true
    }

    for input in step.inputs { is_needed[input] = is_needed[at] }
  }

  given = tables.size
  for at in given..steps.size {
    tables.push(if is_needed[at] { gather(steps, at, tables) } else { [] })
  }

  for at in reverse given..steps.size {
    around = outside.swap_remove(at) else continue
    for index, table in take spread(steps, at, tables, around, is_asked) {
      if not table.is_empty() { outside[steps[at].inputs[index]] = table }
    }
  }

  List.filled_by(questions.size, at => {
    host = hosts[at]
    some(answer(questions[at], steps[host].kept, tables[host], try outside.get(host)))
  })
}

// The same, but a question is left unanswered just when it would be if it were the only one. An
// answer's weights may all be larger by one factor. Sharing the arithmetic about halves the time.
pub fn separate_marginals(
  factors: [Factor],
  questions: [List<Size>],
  max_cost: Int,
) -> List<List<Weight>?> {
  var answers = marginals(factors, questions, max_cost)
  if questions.size == 1 { return answers }

  for at, question in questions {
    if answers[at] is none {
      answers[at] = marginals(factors, [question], max_cost)[0]
    } else if not is_affordable(factors, question, max_cost) {
      // The planner doesn't always find the best order, so other questions can even help it.
      answers[at] = none
    }
  }

  answers
}

fn is_affordable(factors: [Factor], question: List<Size>, max_cost: Int) -> Bool {
  if question.is_empty() { return true }

  layout = Layout.of(factors, [question])
  last = layout.is_asked.find_last_where(it => it) else panic("the question has a host")
  is_affordable_end(layout.steps[last], max_cost)
}

// Each question is answered at a table that has its variables, which is its host. For one variable,
// a factor will do. Any other question is added as a table of ones.
type Layout {
  steps: List<Step>,  // The first are the factors, and then the added questions.
  added: List<List<Size>>,
  hosts: List<Size>,
  is_asked: List<Bool>,  // Which steps the hosts lead to.
}

fn Layout.of(factors: [Factor], questions: [List<Size>]) -> Layout {
  var first_factor = Map<Size, Size>()
  for at, factor in reverse factors {
    for variable in factor.variables { first_factor[variable] = at }
  }

  var added = List<List<Size>>(), hosts = List<Size>()
  for question in questions {
    if question is [only] and first_factor.get(only) is some(at) {
      hosts.push(at)
    } else {
      hosts.push(factors.size + added.size)
      added.push(question)
    }
  }

  steps = elimination.plan(factors.map(factor => factor.variables) + added)
  var is_asked = List.filled(steps.size, false)
  for host in hosts { is_asked[host] = true }
  for at, step in steps {
    if step.inputs.any(input => is_asked[input]) { is_asked[at] = true }
  }

  Layout { steps, added, hosts, is_asked }
}

// Multiplies a host's table by what's outside it, and sums out all but the question's variables.
fn answer(question: [Size], variables: [Size], table: [Weight], around: [Weight]) -> List<Weight> {
  bits = bits_of(question, variables)
  var sums = List.filled(1 << question.size, Weight.of(0))
  for cell, weight in table {
    sums[select_bits(cell, bits)].add(weight.times(around[cell]))
  }

  sums
}

fn is_affordable_end(step: Step, max_cost: Int) -> Bool {
  step.kept.is_empty() and step.cost <= max_cost
}

// For each of a step's inputs, which bit of the step's cells each of its variables is.
fn input_bits(steps: [Step], at: Size) -> List<List<Size>> {
  variables = steps[at].variables()
  steps[at].inputs.map(input => bits_of(steps[input].kept, variables))
}

fn bits_of(wanted: [Size], variables: [Size]) -> List<Size> {
  wanted.map(variable => variables.find(variable) else panic("the table has that variable"))
}

fn select_bits(cell: Int, bits: [Size]) -> Int {
  var selected = 0
  for place, bit in bits { selected |= ((cell >> bit) & 1) << place }

  selected
}

// Returns a step's table, from those of its inputs.
fn gather(steps: [Step], at: Size, tables: [List<Weight>]) -> List<Weight> {
  step = steps[at]
  bits = input_bits(steps, at)
  var sums = List.filled(1 << step.kept.size, Weight.of(0))
  for cell in 0..(1 << step.variables().size) {
    var product = Weight.of(1)
    for index, input in step.inputs {
      product = product.times(tables[input][select_bits(cell, bits[index])])
    }

    sums[cell % sums.size].add(product)
  }

  sums
}

// Returns what's outside each of a step's inputs, given what's outside the step. That's left empty
// for an input that no question leads to.
fn spread(
  steps: [Step],
  at: Size,
  tables: [List<Weight>],
  around: [Weight],
  is_asked: [Bool],
) -> List<List<Weight>> {
  step = steps[at]
  bits = input_bits(steps, at)
  var sums = step.inputs.map(
    input => List.filled(if is_asked[input] { tables[input].size } else { 0 }, Weight.of(0))
  )
  for cell in 0..(1 << step.variables().size) {
    places = bits.map(input => select_bits(cell, input))
    var later = List.filled(step.inputs.size, Weight.of(1))
    for index in reverse 1..step.inputs.size {
      later[index - 1] = later[index].times(tables[step.inputs[index]][places[index]])
    }

    var earlier = around[cell % around.size]
    for index, input in step.inputs {
      if is_asked[input] { sums[index][places[index]].add(earlier.times(later[index])) }
      if index + 1 < step.inputs.size { earlier = earlier.times(tables[input][places[index]]) }
    }
  }

  sums
}
