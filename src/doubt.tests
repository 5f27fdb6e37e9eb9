import ./dialogue { confirm, rack, send }
import ./state { State }

// Season 1 of mango and lily, with this many hatchlings of one morph, called h1, h2, ...
fn test_mating(sire: Str, dam: Str, count: Size, morph: Str = "normal") -> State {
  var state = rack(["ANIMAL mango male {sire}", "ANIMAL lily female {dam}"])
  _ = confirm(edit state, "mango", "lily")
  for number in 1..=count {
    expect send(edit state, "HATCH 1 h{number} {morph}").ends_with("{number} of season 1")
  }

  state
}

fn label(edit state: State, name: Str) -> Text {
  send(edit state, "LABEL {name}").lines()[0].trim()
}

const presumed = "mango, male: normal, presumed het albino"

test "a seventh normal hatchling by an albino makes a seller's het doubtful" {
  var state = test_mating("het albino", "albino", 6)
  expect label(edit state, "mango") == presumed
  expect send(edit state, "HATCH 1 h7") == """
      h7, unsexed: normal, proven het albino
      mango, male: normal, presumed het albino (doubtful)
      lily, female: albino
    OK h7 is hatchling 7 of season 1
    """
}

test "a correction or a proof ends the doubt" {
  var state = test_mating("het albino", "albino", 7)
  _ = send(edit state, "FORGET ANIMAL h7")
  expect label(edit state, "mango") == presumed
  expect send(edit state, "HATCH 1 h7").contains("{presumed} (doubtful)\n")
  expect send(edit state, "MORPH mango 50% het albino")
    .contains("mango, male: normal, under 1% possible het albino\n")
  expect send(edit state, "SHOW mango").contains("chance of het albino: 1/129\n")
  expect send(edit state, "MORPH mango het albino").contains("{presumed} (doubtful)\n")

  reply = send(edit state, "HATCH 1 sol albino")
  expect reply.contains("mango, male: normal, proven het albino\n")
  expect reply.contains("was 1 (presumed), now 1 (proven by its offspring sol)\n")
}

test "two presumed hets make each other doubtful with 17 normal hatchlings" {
  var state = test_mating("het albino", "het albino", 16)
  expect not send(edit state, "ANIMALS").contains("doubtful")
  _ = send(edit state, "HATCH 1 h17")
  expect label(edit state, "mango") == "{presumed} (doubtful)"
  expect label(edit state, "lily") == "lily, female: normal, presumed het albino (doubtful)"
}

test "only the children of a visual or a het count, from any season or none" {
  var state = rack([
    "ANIMAL mango male het albino",
    "ANIMAL lily female albino",
    "ANIMAL kiwi female 99% het albino",
    "ANIMAL ghost male albino",
    "ANIMAL ivy female SIRE ghost",
  ])
  for (dam, count) in [("DAM lily", 6), ("DAM kiwi", 10), ("", 3), ("DAM ivy", 1)] {
    for _ in 0..count {
      line = "ANIMAL c{state.animals.size()} unsexed SIRE mango {dam}"
      expect send(edit state, line).ends_with("is recorded")
    }
  }

  expect label(edit state, "mango") == presumed
  _ = send(edit state, "ANIMAL last unsexed SIRE mango DAM ivy")
  expect label(edit state, "mango") == "{presumed} (doubtful)"
  expect label(edit state, "ivy") == "ivy, female: normal, proven het albino"
}

test "a seventh enigma by a normal mate makes a single copy doubtful, until a normal proves it" {
  var state = test_mating("enigma", "normal", 6, "enigma")
  expect label(edit state, "mango") == "mango, male: enigma"
  _ = send(edit state, "HATCH 1 h7 enigma")
  expect label(edit state, "mango") == "mango, male: enigma, presumed single-copy enigma (doubtful)"
  _ = send(edit state, "HATCH 1 h8")
  expect label(edit state, "mango") == "mango, male: enigma, proven single-copy enigma"
}

test "SHOW gives the same chance, and says that it's doubtful" {
  var state = test_mating("het albino, enigma", "albino", 7, "enigma")
  expect send(edit state, "SHOW mango") == """
      mango, male: enigma, presumed het albino (doubtful), presumed single-copy enigma (doubtful)
      chance of het albino: 1 (presumed, doubtful)
      chance of het eclipse: 0 (presumed)
      chance of super enigma: 0 (presumed, doubtful)
    OK mango
    """
}

test "a trial's odds still count a doubtful presumption, and it says so" {
  var state = test_mating("het albino", "albino", 7)
  expect send(edit state, "TRIAL mango lily") == """
      1/2 normal
      1/2 albino
      albino: 1/2 visual, 1/2 het
      doubtful: mango's presumed het albino, which these odds still count
      no shared ancestors
    OK trial of mango x lily; CONFIRM opens a season
    """
}

test "a trial gives the sire's doubts first, and each parent's by trait" {
  var state = test_mating("het eclipse, enigma", "het eclipse, het albino", 17, "enigma")
  _ = send(edit state, "MORPH mango albino, het eclipse, enigma")
  expect send(edit state, "TRIAL lily mango").ends_with("""
      doubtful: mango's presumed het eclipse, which these odds still count
      doubtful: mango's presumed single-copy enigma, which these odds still count
      doubtful: lily's presumed het albino, which these odds still count
      doubtful: lily's presumed het eclipse, which these odds still count
      no shared ancestors
    OK trial of mango x lily; CONFIRM opens a season
    """)
}

test "doubt lifts no refusal and no warning" {
  var state = test_mating("het albino", "albino", each(7, 30))
  _ = send(edit state, "ANIMAL fern female het albino")
  expect send(edit state, "UNHEALTHY albino")
    .starts_with("  warning: in season 1, mango x lily could produce albino\n")

  refusal = "ERR unhealthy: mango x fern could produce albino (1/4)"
  expect send(edit state, "TRIAL mango fern") == refusal
  expect confirm(edit state, "mango", "fern") == refusal
}
