// Plans how to sum a product of tables over yes-or-no variables, one variable at a time.
//
// This is variable elimination. Unlike passing chances along the family tree, it stays exact when
// line breeding makes loops. Its cost doubles with each variable that one step has to hold, so the
// order matters, and the cost is known before any arithmetic is done.

// A step over more variables than this couldn't be afforded anyway.
const max_step_variables = 22

// A step multiplies the tables of earlier steps, and sums out its `removed` variable, if it has
// one. Each table is an input of at most one step, so the steps form trees.
pub data Step {
  kept: List<Size>,
  removed: Size? = none,
  inputs: List<Size> = [],
  cost: Int = 0,  // The multiplications in this step, and in all that lead to it.
}

pub fn Step.variables(self) -> List<Size> {
  if @removed is some(variable) { @kept + [variable] } else { @kept }
}

// The plan begins with a step for each given table, which has no inputs. Each group of linked
// tables ends in a step that keeps no variables, unless it's too tangled to get that far.
pub fn plan(scopes: [List<Size>]) -> List<Step> {
  var planner = Planner {}
  for scope in scopes { planner.offer(Step { kept: scope }) }

  var queue = Heap<(Int, Size)>(), ranks = Map<Size, Int?>(), changed = planner.waiting.keys()
  loop {
    for variable in changed {
      rank = planner.rank(variable)
      ranks[variable] = rank
      if rank is some(number) { queue.push((number, variable), (a, b) => a < b) }
    }

    (rank, variable) = queue.pop((a, b) => a < b) else return planner.steps
    is_current = planner.waiting.has(variable) and ranks.get(variable) == some(some(rank))
    changed = if is_current { planner.affected_by(variable) } else { [] }
    if is_current { planner.remove(variable) }
  }
}

type Planner {
  steps: List<Step> = [],
  waiting: Map<Size, Set<Size>> = Map(),    // For each variable, the unused steps that keep it.
  neighbors: Map<Size, Set<Size>> = Map(),  // For each variable, the others that those steps keep.
}

fn Planner.neighbors_of(self, variable: Size) -> edit Set<Size> {
  @neighbors.get(variable) else panic("every variable was offered")
}

fn Planner.offer(edit self, take step: Step) {
  for variable in step.kept {
    @waiting.get_or_insert(variable, Set()).add(@steps.size)
    @neighbors.get_or_insert(variable, Set()).extend(step.kept.filter(other => other != variable))
  }

  @steps.push(step)
}

// The lowest rank goes first: the variable whose removal links the fewest others that weren't
// linked yet, and then the one with the fewest neighbors. It's none if there are too many.
fn Planner.rank(self, variable: Size) -> Int? {
  count = @neighbors_of(variable).size
  if count >= max_step_variables { return none }
  @missing_links(variable) * max_step_variables + count
}

fn Planner.missing_links(self, variable: Size) -> Int {
  around = @neighbors_of(variable)
  var count = 0
  for a in around {
    count += around.count(b => a < b and not @neighbors_of(a).has(b))
  }

  count
}

// The variables whose ranks may change when this one is removed. A new link also matters to any
// variable that's next to both of its ends.
fn Planner.affected_by(self, variable: Size) -> List<Size> {
  var affected = copy @neighbors_of(variable)
  if @missing_links(variable) > 0 {
    for neighbor in @neighbors_of(variable) { affected.add_all(@neighbors_of(neighbor)) }
  }

  affected.keys().filter(other => other != variable)
}

fn Planner.remove(edit self, variable: Size) {
  kept = @neighbors_of(variable).keys().sorted()
  used = (@waiting.swap_remove(variable) else panic("a variable is removed once")).keys()
  for other in kept {
    @neighbors_of(other).swap_remove(variable)
    edit unused = @waiting.get(other) else panic("a neighbor hasn't been removed")
    for at in used { unused.swap_remove(at) }
  }

  // Each of a pair's hatchlings leaves a small table over the same parents. Multiplying those first
  // saves doing it again for every cell of a large table.
  var inputs = List<Size>()
  for scope, alike in used.group_by(at => @steps[at].kept) {
    if alike is [only] {
      inputs.push(only)
    } else {
      inputs.push(@steps.size)
      @steps.push(@new_step(scope, none, alike))
    }
  }

  @offer(@new_step(kept, variable, inputs))
}

fn Planner.new_step(self, kept: List<Size>, removed: Size?, inputs: List<Size>) -> Step {
  step = Step { kept, removed, inputs }
  own_cost = inputs.size << step.variables().size
  Step { ..step, cost: own_cost + inputs.sum(at => @steps[at].cost) }
}

test "when every sire is paired with every dam, no step holds more than one side and one other" {
  var scopes = List<List<Size>>()
  for sire in 0..11 {
    for dam in 11..22 { scopes.push([sire, dam]) }
  }

  expect plan(scopes).map(step => step.variables().size).max() == 12
}
