// Words the replies to queries and to saved commands.
import ./event { Event }
import ./health
import ./labels { explanations, labels }
import ./notebook { Notebook }
import ./plan
import ./protocol { Query }
import ./reply { Reply }
import ./seasons
import ./trial

pub fn answer(book: Notebook, query: Query) -> Reply {
  match query {
    :traits => listing(book.traits.map((name, row) => "{name}: {row.mode.name}"), "trait")
    :animals => {
      everyone = List.filled_by(book.entries.size, at => Size(at))
      listing(labels(book, everyone).sorted(), "animal")
    }
    :labels(names) => listing(labels(book, names.map(name => book.find(name))), "label")
    :show(name) => Reply { summary: name, lines: show(book, book.find(name)) }
    :unhealthy => listing(book.unhealthy.keys(), "unhealthy combination")
    :trial(first, second, notation) => {
      pair = book.find_pair(first, second)
      health.check_pair(book, pair)
      Reply {
        summary: "trial of {book.pair_name(pair)}; CONFIRM opens a season",
        lines: trial.describe(book, pair, notation),
      }
    }
    :seasons => {
      headings = book.seasons.map((id, season) => seasons.heading(book, id, season))
      with_warnings(book, listing(headings, "season"))
    }
    :season(id) => with_warnings(book, seasons.page(book, id))
    :breeders => listing(labels(book, book.breeders()), "breeder")
    :plan(goal) => plan.among(book, book.breeders(), goal)
    :mates(name, goal) => plan.mates(book, name, goal)
  }
}

fn show(book: Notebook, at: Size) -> List<Text> {
  animal = book.entries[at].animal
  var lines = labels(book, [at])
  if animal.sire is some(sire) { lines.push("sire: {sire}") }
  if animal.dam is some(dam) { lines.push("dam: {dam}") }
  lines + explanations(book, at)
}

fn listing(take lines: List<Text>, noun: Str) -> Reply {
  Reply { summary: lines.size.with_noun(noun, "{noun}s"), lines }
}

fn with_warnings(book: Notebook, reply: Reply) -> Reply {
  Reply { ..reply, lines: reply.lines + seasons.warnings(book) }
}

pub fn announce(book: Notebook, event: Event) -> Reply {
  with_warnings(book, describe(book, event))
}

fn describe(book: Notebook, event: Event) -> Reply {
  match event {
    :trait_defined(name) if book.entries.is_empty() => Reply { summary: "{name} is defined" }
    :trait_defined(name) => Reply {
      summary: "{name} is defined, and no animal is recorded as showing it",
    }
    :marked_unhealthy(title) => Reply { summary: "{title} is marked unhealthy" }
    :season_recorded(id) => Reply { summary: seasons.heading(book, id, book.season(id)) }
    :hatched(id, name, before) => seasons.hatch_report(before, book, id, name)
    :breeders_set => Reply { summary: book.breeders().size.with_noun("breeder", "breeders") }
    :forgotten(what) => Reply { summary: "{what} is forgotten" }
    :animal_recorded(name) | :corrected(name, _, _) => Reply {
      summary: "{name} is recorded",
      lines: labels(book, [book.find(name)]) + losses(event),
    }
  }
}

// What a correction took from an animal without naming it.
pub fn losses(event: Event) -> List<Text> {
  :corrected(name, was, now) = event else return []
  dropped = was.morph.traits_left_out_of(now.morph)
  var lines = dropped.map(trait_name => "dropped: {trait_name}, which the new morph leaves out")
  if was.hatched_in is some(id) and now.hatched_in != id {
    lines.push("{name} is no longer in season {id}")
  }

  lines
}
