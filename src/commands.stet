// The commands that write. Each edits a draft of the State, which is discarded if it's refused.
import ./mendel { Mode }
import ./protocol { Command }
import ./records { Name, Trait }
import ./reply { Refusal }
import ./state { State, max_traits }

// What a command did, for the reply that's worded once it has been saved.
pub type Event = | trait_defined(name: Name)

pub fn run(edit state: State, command: Command) -> Event {
  match command {
    :define_trait(name, mode) => define_trait(edit state, name, mode)
  }
}

fn check_room(used: Int, limit: Int, things: Str) {
  if used >= limit {
    fail Refusal(:full, "the notebook has room for {limit} {things}")
  }
}

fn define_trait(edit state: State, name: Name, mode: Mode) -> Event {
  if state.traits.has(name) {
    fail Refusal(:exists, "there is already a trait called {name}")
  }

  check_room(state.traits.size(), max_traits, "traits")
  state.traits.insert(name, Trait { mode })
  :trait_defined(name)
}
