// Defines traits, and marks combinations of them as unhealthy.
import ../description { Mention }
import ../event { Event }
import ../mendel { Mode }
import ../notebook { check_room }
import ../records { Name, Trait }
import ../reply { Refusal }
import ../state { State, max_traits, max_unhealthy }

pub fn define(edit state: State, name: Name, mode: Mode) -> Event {
  if state.traits.has(name) {
    fail Refusal(:exists, "there is already a trait called {name}")
  }

  check_room(state.traits.size(), max_traits, "traits")
  state.traits.insert(name, Trait { mode })
  :trait_defined(name)
}

pub fn mark_unhealthy(edit state: State, mentions: [Mention]) -> Event {
  (title, combination) = description.to_combination(mentions, state.traits.all().to_map())
  if state.unhealthy.has(title) { fail Refusal(:exists, "{title} is already marked unhealthy") }
  check_room(state.unhealthy.size(), max_unhealthy, "unhealthy combinations")
  state.unhealthy.insert(title, combination)
  :marked_unhealthy(title)
}
