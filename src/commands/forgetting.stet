// Removes a record that nothing else depends on.
import ../description
import ../event { Event }
import ../notebook { Notebook }
import ../protocol { Mistake }
import ../records { Name }
import ../reply { Refusal }
import ../state { State }

pub fn forget(edit state: State, mistake: Mistake) -> Event {
  book = Notebook.of(state)
  match mistake {
    :animal(name) => {
      check_unused(name, user_of_animal(book, name))
      if not state.animals.has(name) { fail notebook.no_animal(name) }
      state.animals.remove(name)
      :forgotten(name)
    }
    :trait_name(name) => {
      check_unused(name, user_of_trait(book, name))
      if not state.traits.has(name) { fail description.no_trait(name) }
      state.traits.remove(name)
      :forgotten(name)
    }
    :unhealthy(mentions) => {
      (title, _) = description.to_combination(mentions, book.traits)
      if not state.unhealthy.has(title) { fail Refusal(:missing, "{title} isn't marked unhealthy") }
      state.unhealthy.remove(title)
      :forgotten("the mark on {title}")
    }
    :season(id) => {
      check_unused(
        "season {id}",
        book.entries.first_where(entry => entry.animal.hatched_in == id)?.name,
      )
      if not state.seasons.has(id) { fail notebook.no_season(id) }
      state.seasons.remove(id)
      :forgotten("season {id}")
    }
  }
}

fn check_unused(what: Str, user: Text?) {
  if user is some(record) {
    fail Refusal(:needed, "the record of {record} mentions {what}")
  }
}

fn user_of_animal(book: Notebook, name: Name) -> Text? {
  for id, season in book.seasons {
    if season.sire == name or season.dam == name { return "season {id}" }
  }

  book.entries.first_where(entry => entry.animal.parents().has(name))?.name
}

fn user_of_trait(book: Notebook, name: Name) -> Text? {
  for title, combination in book.unhealthy {
    if combination.needs.has(name) { return "unhealthy {title}" }
  }

  book.entries.first_where(entry => entry.animal.morph.mentions(name))?.name
}
