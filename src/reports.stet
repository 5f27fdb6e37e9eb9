// Words the replies to queries and to saved commands.
import ./commands { Event }
import ./protocol { Query }
import ./reply { Reply }
import ./state { State }

pub fn answer(state: State, query: Query) -> Reply {
  match query {
    :traits => Reply {
      summary: state.traits.size().with_noun("trait", "traits"),
      lines: state.traits.all().to_list().map(((name, row)) => "{name}: {row.mode.name}"),
    }
  }
}

pub fn announce(event: Event) -> Reply {
  match event {
    :trait_defined(name) => Reply { summary: "{name} is defined" }
  }
}
