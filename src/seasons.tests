import ./dialogue { confirm, confirm_ok, enter, rack, send, send_all, send_ok }
import ./mendel { Mode }
import ./state { State }

fn season_of(sire: Str, dam: Str) -> State {
  var state = rack(["ANIMAL pa male {sire}", "ANIMAL ma female {dam}"])
  expect confirm(edit state, "pa", "ma") == "OK season 1: pa x ma, open, 0 hatchlings"
  state
}

test "each hatchling revises its parents' chances, and its siblings' too" {
  var state = season_of("het albino", "50% het albino")
  expect send(edit state, "HATCH 1 pip") == """
      pip, unsexed: normal, 57% possible het albino
      pa, male: normal, presumed het albino
      ma, female: normal, 42% possible het albino
      ma's chance of het albino: was 1/2, now 3/7
    OK pip is hatchling 1 of season 1
    """
  expect send(edit state, "HATCH 1 dot female").contains("was 3/7, now 9/25\n")
  expect send(edit state, "HATCH 1 sol male albino")
    .contains("was 9/25, now 1 (proven by its offspring sol)\n")
  expect send(edit state, "SEASON 1") == """
      pa, male: normal, proven het albino
      ma, female: normal, proven het albino
      dot, female: normal, 66% possible het albino
      pip, unsexed: normal, 66% possible het albino
      sol, male: albino
    OK season 1: pa x ma, open, 3 hatchlings
    """
}

test "a dominant parent's second copy grows likelier, until one normal hatchling rules it out" {
  var state = season_of("1/3 super enigma", "normal")
  expect send(edit state, "HATCH 1 a enigma")
    .contains("pa's chance of super enigma: was 1/3, now 1/2\n")
  expect send(edit state, "HATCH 1 c").contains("was 1/2, now 0 (proven by its offspring c)\n")
  expect not send(edit state, "HATCH 1 b").contains("was")
}

test "a hatchling needs an open season, a new name and a possible look" {
  var state = season_of("snow", "normal")
  expect confirm(edit state, "ma", "pa") == "ERR exists: season 1 is already open for pa x ma"
  for (words, refusal) in [
    ("2 pip", "missing: there is no season 2"),
    ("one pip", "usage: a season is given by its number"),
    ("1 pa", "exists: there is already an animal called pa"),
    (
      "1 pip super snow",
      "impossible: pip (super snow) can't come from pa (snow) and ma (not snow)",
    ),
  ] {
    expect send(edit state, "HATCH {words}") == "ERR {refusal}"
  }

  expect send(edit state, "CLOSE 1") == "OK season 1: pa x ma, closed, 0 hatchlings"
  expect send(edit state, "HATCH 1 pip") == "ERR closed: season 1 is closed"
  expect confirm(edit state, "pa", "ma").starts_with("OK season 2")
  expect send(edit state, "SEASONS") == """
      season 1: pa x ma, closed, 0 hatchlings
      season 2: pa x ma, open, 0 hatchlings
    OK 2 seasons
    """
}

test "an unhealthy surprise is recorded with a warning, and the pair gets no second season" {
  var state = season_of("normal", "normal")
  objection = "pa x ma could produce eclipse"
  expect send(edit state, "UNHEALTHY eclipse") == "OK eclipse is marked unhealthy"
  for line in ["HATCH 1 pip eclipse", "SEASONS", "SEASON 1"] {
    expect send(edit state, line).contains("  warning: in season 1, {objection}\nOK")
  }

  expect send(edit state, "CLOSE 1") == "OK season 1: pa x ma, closed, 1 hatchling"
  expect confirm(edit state, "pa", "ma") == "ERR unhealthy: {objection} (1/4)"
}

test "a season can be reopened again and again, with no label or chance changed" {
  var state = season_of("het albino", "50% het albino")
  queries = ["ANIMALS", "SHOW ma", "TRIAL pa ma", "SEASON 1", "SEASONS"]
  for count in 1..=3 {
    expect send(edit state, "HATCH 1 egg{count}").ends_with("is hatchling {count} of season 1")
    before = queries.map(line => send(edit state, line))
    closed = send(edit state, "CLOSE 1")
    expect send(edit state, "HATCH 1 late") == "ERR closed: season 1 is closed"
    expect send(edit state, "REOPEN 1") == closed.replace("closed", "open")
    expect queries.map(line => send(edit state, line)) == before
  }
}

test "a season doesn't reopen while its pair is unhealthy, but their late egg can be entered" {
  var state = season_of("het albino", "50% het albino")
  send_all(edit state, ["CLOSE 1", "UNHEALTHY albino"])
  expect send(edit state, "REOPEN 1") == "ERR unhealthy: pa x ma could produce albino (1/8)"
  expect send(edit state, "HATCH 1 pip") == "ERR closed: season 1 is closed"

  enter(edit state, "pip unsexed SIRE pa DAM ma")
  expect send(edit state, "REOPEN 1") == "ERR unhealthy: pa x ma could produce albino (3/28)"

  send_ok(edit state, "MORPH ma normal")
  expect send(edit state, "REOPEN 1") == "OK season 1: pa x ma, open, 0 hatchlings"
}

test "an unhealthy pair's open season is left open by REOPEN, and is named for their closed one" {
  var state = season_of("snow", "snow")
  send_ok(edit state, "CLOSE 1")
  confirm_ok(edit state, "pa", "ma")
  send_ok(edit state, "UNHEALTHY super snow")
  expect send(edit state, "REOPEN 2") == """
      warning: in season 2, pa x ma could produce super snow
    OK season 2: pa x ma, open, 0 hatchlings
    """
  expect send(edit state, "REOPEN 1") == "ERR exists: season 2 is already open for pa x ma"
}

test "a season reopens in a notebook that has no room for another" {
  var state = season_of("normal", "normal")
  for id in 1..=1_000 {
    state.seasons.put(id, Season { sire: "pa", dam: "ma", is_open: false })
    state.last_season = id
  }

  expect confirm(edit state, "pa", "ma") == "ERR full: the notebook has room for 1000 seasons"
  expect send(edit state, "REOPEN 7") == "OK season 7: pa x ma, open, 0 hatchlings"
  expect state.last_season == 1_000
}

test "a hatchling whose name was forgotten is refused, and changes no chance" {
  var state = season_of("snow, het albino", "snow, 50% het albino")
  for (words, word) in [
    ("albino", "albino"),
    ("Super snow", "super"),
    ("female albino", "female"),
    ("normal", "normal"),
    ("het albino", "het"),
    ("male", "male"),
    ("unsexed snow", "unsexed"),
  ] {
    expect send(edit state, "HATCH 1 {words}")
      == "ERR usage: {word} can't be a hatchling's name; give its name first"
  }

  expect send(edit state, "SEASON 1") == """
      pa, male: snow, presumed het albino
      ma, female: snow, 50% possible het albino
    OK season 1: pa x ma, open, 0 hatchlings
    """
  expect send(edit state, "HATCH 1 albino1 albino").ends_with("albino1 is hatchling 1 of season 1")
}

// Each way to put up to three of these words in a row.
fn phrases(words: [Str]) -> List<Text> {
  var all = List<Text>(), longest: List<Text> = [""]
  for _ in 0..3 {
    longest = longest.flat_map(start => words.map(word => "{start} {word}"))
    all.extend(longest)
  }

  all
}

test "no words that could follow a name record a hatchling without one" {
  var state = season_of("enigma snow", "enigma snow")
  send_ok(edit state, "TRAIT late {each(Mode.all).name}")
  words = "male female unsexed normal het super possible 50% 2/3 Albino, enigma snow late"
  var tried = 0
  for phrase in phrases(words.words().list()) {
    // ANIMAL is the judge of what's a sex or a morph, with or without a sex before it.
    var scratch = copy state
    replies = ["x", "y male"].map(start => send(edit scratch, "ANIMAL {start} {phrase}"))
    if replies.all(reply => reply.starts_with("ERR")) { continue }

    expect send(edit state, "HATCH 1 {phrase}").starts_with("ERR usage")
    tried += 1
  }

  expect tried > 200 and send(edit state, "ANIMALS").ends_with("OK 2 animals")
}

test "only HATCH refuses a name that's like a trait, and an animal that has one keeps it" {
  var state = season_of("normal", "normal")
  expect send(edit state, "ANIMAL snow male") == "  snow, male: normal\nOK snow is recorded"
  expect send(edit state, "HATCH 1 snow").starts_with("ERR usage: snow can't be a hatchling's name")

  send_ok(edit state, "HATCH 1 blizzard")
  expect send(edit state, "TRAIT blizzard recessive").starts_with("OK")
  expect send(edit state, "SEX blizzard male")
    == "  blizzard, male: normal\nOK blizzard is recorded"
}

test "a hatchling that gets its parents back counts in their chances, but not in their season" {
  var state = rack(["ANIMAL mango male snow, het albino", "ANIMAL kiwi female 50% het albino"])
  expect confirm(edit state, "mango", "kiwi").starts_with("OK season 1")
  expect send(edit state, "HATCH 1 pip female snow").ends_with("hatchling 1 of season 1")
  expect send(edit state, "PARENTS pip UNKNOWN")
    == "  pip, female: snow\n  pip is no longer in season 1\nOK pip is recorded"
  expect send(edit state, "LABEL kiwi")
    == "  kiwi, female: normal, 50% possible het albino\nOK 1 label"

  kiwi = "  kiwi, female: normal, 42% possible het albino\n"
  expect send(edit state, "PARENTS pip DAM kiwi SIRE mango")
    == "  pip, female: snow, 57% possible het albino\nOK pip is recorded"
  expect send(edit state, "SEASON 1")
    == "  mango, male: snow, presumed het albino\n{kiwi}"
      + "OK season 1: mango x kiwi, open, 0 hatchlings"
  expect send(edit state, "FORGET SEASON 1") == "OK season 1 is forgotten"
  expect send(edit state, "LABEL kiwi") == "{kiwi}OK 1 label"
}
