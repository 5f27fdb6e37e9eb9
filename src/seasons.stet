// Words the replies about seasons and their hatchlings.
import ./health
import ./labels { labels, revisions }
import ./notebook { Notebook }
import ./records { Name, Season, SeasonId }
import ./reply { Reply }

pub fn heading(book: Notebook, id: SeasonId, season: Season) -> Text {
  status = if season.is_open { "open" } else { "closed" }
  brood = book.hatchlings(id).size.with_noun("hatchling", "hatchlings")
  "season {id}: {season.sire} x {season.dam}, {status}, {brood}"
}

// The labels of the parents, and then of their hatchlings.
pub fn page(book: Notebook, id: SeasonId) -> Reply {
  season = book.season(id)
  pair = book.pair_of(season)
  Reply {
    summary: heading(book, id, season),
    lines: labels(book, [pair.sire, pair.dam] + book.hatchlings(id)),
  }
}

// The labels of a hatchling and its parents, and what it has changed about the parents' chances.
pub fn hatch_report(before: Notebook, book: Notebook, id: SeasonId, name: Name) -> Reply {
  season = book.season(id)
  family = [name, season.sire, season.dam].map(animal => book.find(animal))
  Reply {
    summary: "{name} is hatchling {book.hatchlings(id).size} of season {id}",
    lines: labels(book, family) + revisions(before, book, [season.sire, season.dam]),
  }
}

// Later records can show that a pairing was unhealthy after all, when it's too late to refuse it.
pub fn warnings(book: Notebook) -> List<Text> {
  open = book.seasons.entry_list().filter(entry => entry.value.is_open)
  pairs = open.map(entry => book.pair_of(entry.value))
  var lines = List<Text>()
  for at, found in health.objections(book, pairs) {
    if found is some(objection) { lines.push("warning: in season {open[at].key}, {objection}") }
  }

  lines
}
