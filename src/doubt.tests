import random { Rng }
import ./dialogue {
  barely_tangled_size, colony, confirm, confirm_ok, enter, enter_all, line_bred, rack, send,
  send_ok,
}
import ./model/ratio { Ratio }
import ./state { State }

// Season 1 of mango and lily, with this many hatchlings of one morph, called h1, h2, ...
fn test_mating(sire: Str, dam: Str, count: Size, morph: Str = "normal") -> State {
  var state = rack(["ANIMAL mango male {sire}", "ANIMAL lily female {dam}"])
  confirm_ok(edit state, "mango", "lily")
  for number in 1..=count {
    expect send(edit state, "HATCH 1 h{number} {morph}").ends_with("{number} of season 1")
  }

  state
}

fn label(edit state: State, name: Str) -> Text {
  send(edit state, "LABEL {name}").lines()[0].trim()
}

const presumed = "mango, male: normal, presumed het albino"

test "a seventh normal hatchling by an albino makes a seller's het doubtful" {
  var state = test_mating("het albino", "albino", 6)
  expect label(edit state, "mango") == presumed
  expect send(edit state, "HATCH 1 h7") == """
      h7, unsexed: normal, proven het albino
      mango, male: normal, presumed het albino (doubtful)
      lily, female: albino
    OK h7 is hatchling 7 of season 1
    """
}

test "a correction or a proof ends the doubt" {
  var state = test_mating("het albino", "albino", 7)
  send_ok(edit state, "FORGET ANIMAL h7")
  expect label(edit state, "mango") == presumed
  expect send(edit state, "HATCH 1 h7").contains("{presumed} (doubtful)\n")
  expect send(edit state, "MORPH mango 50% het albino")
    .contains("mango, male: normal, under 1% possible het albino\n")
  expect send(edit state, "SHOW mango").contains("chance of het albino: 1/129\n")
  expect send(edit state, "MORPH mango het albino").contains("{presumed} (doubtful)\n")

  reply = send(edit state, "HATCH 1 sol albino")
  expect reply.contains("mango, male: normal, proven het albino\n")
  expect reply.contains("was 1 (presumed), now 1 (proven by its offspring sol)\n")
}

test "two presumed hets make each other doubtful with 17 normal hatchlings" {
  var state = test_mating("het albino", "het albino", 16)
  expect not send(edit state, "ANIMALS").contains("doubtful")
  send_ok(edit state, "HATCH 1 h17")
  expect label(edit state, "mango") == "{presumed} (doubtful)"
  expect label(edit state, "lily") == "lily, female: normal, presumed het albino (doubtful)"
}

test "only the children of a visual or a het count, from any season or none" {
  var state = rack([
    "ANIMAL mango male het albino",
    "ANIMAL lily female albino",
    "ANIMAL kiwi female 99% het albino",
    "ANIMAL ghost male albino",
    "ANIMAL ivy female SIRE ghost",
  ])
  for (dam, count) in [("DAM lily", 6), ("DAM kiwi", 10), ("", 3), ("DAM ivy", 1)] {
    for _ in 0..count {
      enter(edit state, "c{state.animals.size()} unsexed SIRE mango {dam}")
    }
  }

  expect label(edit state, "mango") == presumed
  enter(edit state, "last unsexed SIRE mango DAM ivy")
  expect label(edit state, "mango") == "{presumed} (doubtful)"
  expect label(edit state, "ivy") == "ivy, female: normal, proven het albino"
}

test "a het that's presumed from a relative is doubted too, however often it's asked about" {
  var state = test_mating("50% het albino", "albino", 7)
  enter_all(edit state, ["ma female", "son male SIRE mango DAM ma", "sol male SIRE son albino"])
  expect send(edit state, "LABEL mango mango")
    == "  {presumed} (doubtful)\n".repeat(2) + "OK 2 labels"
  expect send(edit state, "MORPH mango 10% het albino").contains("{presumed} (doubtful)\n")
  send_ok(edit state, "MORPH ma 50% het albino")
  expect label(edit state, "mango") == "mango, male: normal, under 1% possible het albino"
}

test "a seventh enigma by a normal mate makes a single copy doubtful, until a normal proves it" {
  var state = test_mating("enigma", "normal", 6, "enigma")
  expect label(edit state, "mango") == "mango, male: enigma"
  send_ok(edit state, "HATCH 1 h7 enigma")
  expect label(edit state, "mango") == "mango, male: enigma, presumed single-copy enigma (doubtful)"
  send_ok(edit state, "HATCH 1 h8")
  expect label(edit state, "mango") == "mango, male: enigma, proven single-copy enigma"
}

test "SHOW gives the same chance, and says that it's doubtful" {
  var state = test_mating("het albino, enigma", "albino", 7, "enigma")
  expect send(edit state, "SHOW mango") == """
      mango, male: enigma, presumed het albino (doubtful), presumed single-copy enigma (doubtful)
      chance of het albino: 1 (presumed, doubtful)
      chance of het eclipse: 0 (presumed)
      chance of super enigma: 0 (presumed, doubtful)
    OK mango
    """
}

test "a trial's odds still count a doubtful presumption, and it says so" {
  var state = test_mating("het albino", "albino", 7)
  expect send(edit state, "TRIAL mango lily") == """
      1/2 normal
      1/2 albino
      albino: 1/2 visual, 1/2 het
      doubtful: mango's presumed het albino, which these odds still count
      no shared ancestors
    OK trial of mango x lily; CONFIRM opens a season
    """
}

test "a trial gives the sire's doubts first, and each parent's by trait" {
  var state = test_mating("het eclipse, enigma", "het eclipse, het albino", 17, "enigma")
  send_ok(edit state, "MORPH mango albino, het eclipse, enigma")
  expect send(edit state, "TRIAL lily mango").ends_with("""
      doubtful: mango's presumed het eclipse, which these odds still count
      doubtful: mango's presumed single-copy enigma, which these odds still count
      doubtful: lily's presumed het albino, which these odds still count
      doubtful: lily's presumed het eclipse, which these odds still count
      no shared ancestors
    OK trial of mango x lily; CONFIRM opens a season
    """)
}

test "doubt lifts no refusal and no warning" {
  var state = test_mating("het albino", "albino", each(7, 30))
  enter(edit state, "fern female het albino")
  expect send(edit state, "UNHEALTHY albino")
    .starts_with("  warning: in season 1, mango x lily could produce albino\n")

  refusal = "ERR unhealthy: mango x fern could produce albino (1/4)"
  expect send(edit state, "TRIAL mango fern") == refusal
  expect confirm(edit state, "mango", "fern") == refusal
}

test "mates count in a family that's only just simple enough to work out" {
  set_time_limit(120s)
  var state = line_bred(8, 8, 5, "het albino")
  send_ok(edit state, "MORPH f0-0 het albino")
  for number in 0..15 { enter(edit state, "c{number} unsexed SIRE m0-1 DAM f0-0") }

  for name in ["m0-1", "f0-0"] {
    expect label(edit state, name).ends_with("presumed het albino (doubtful)")
  }
}

test "nobody is doubted in a family that's just too tangled" {
  var state = colony(barely_tangled_size)
  for name in ["m0", "f0"] { send_ok(edit state, "MORPH {name} enigma, het albino") }
  for number in 0..16 { enter(edit state, "c{number} unsexed SIRE m0 DAM f0 enigma") }

  book = Notebook.of(state)
  (sire, dam) = (book.find("m0"), book.find("f0"))
  expect findings(book, "albino", [dam]) == [:too_tangled]
  expect doubted_animals(book, "albino", [sire]).is_empty()
}

// ## Families too large for src/model/, where the sum is done by hand from the printed labels

// Sires m0 to m2 and dams f0 to f2, of whom m2 and f2 may be bred here, with some large broods.
fn random_rack(edit rng: Rng) -> State {
  morphs = ["het albino", "het albino", "het albino enigma", "albino", "2/3 het albino", "enigma"]
  var state = rack([])
  for animal in ["m0 male", "f0 female", "m1 male", "f1 female", "m2 male", "f2 female"] {
    is_bred = animal[1] == '2' and rng.below(2) == 0
    origin = if is_bred { "SIRE m0 DAM f1" } else { morphs[rng.below(morphs.size)] }
    if send(edit state, "ANIMAL {animal} {origin}").starts_with("ERR impossible") {
      enter(edit state, "{animal} {origin} albino")  // Both parents are albinos.
    }
  }

  // Eggs that are impossible are refused, and the others seldom prove anything.
  for _ in 0..10 {
    sire = ["SIRE m0", "SIRE m1", "SIRE m2", ""][rng.below(4)]
    dam = ["DAM f0", "DAM f1", "DAM f2", ""][rng.below(4)]
    for _ in 0..rng.below(10) {
      start = "ANIMAL c{state.animals.size()} unsexed {sire} {dam}"
      look = if rng.below(80) == 0 { "albino" } else { "" }
      parents = [sire, dam].filter_map(words => state.animals.get(Name(try words.cut(' ').1)))
      is_enigma = parents.any(parent => parent.morph.looks.has("enigma")) and rng.below(40) > 0
      _ = send(edit state, "{start} {look} {if is_enigma { "enigma" } else { "" }}")
    }
  }

  state
}

// The presumptions that should be doubtful, such as "het albino".
fn doubts_by_hand(state: State, labels: [Str], name: Str) -> List<Text> {
  var as_het = Ratio(1, 1), as_single = Ratio(1, 1)
  for _, child in state.animals.all().to_map() {
    if not child.parents().any(parent => parent == name) { continue }

    mate = label_in(labels, child.parents().first_where(parent => parent != name) else continue)
    if mate.contains(": albino") { as_het = as_het.times(Ratio(1, 2)) }
    if mate.contains("proven het albino") or mate.contains("presumed het albino") {
      as_het = as_het.times(Ratio(3, 4))
    }

    if not shows_enigma(mate) { as_single = as_single.times(Ratio(1, 2)) }
  }

  own = label_in(labels, name)
  is_presumed_single =
    shows_enigma(own) and not own.contains("super enigma") and not own.contains("proven single")
  var doubts = List<Text>()
  if own.contains("presumed het albino") and Ratio(1, 100).exceeds(as_het) {
    doubts.push("het albino")
  }

  if is_presumed_single and Ratio(1, 100).exceeds(as_single) { doubts.push("single-copy enigma") }
  doubts
}

fn label_in(labels: [Str], name: Str) -> Text {
  labels.first_where(line => line.starts_with("  {name},")) else panic("every animal has a label")
}

fn shows_enigma(label: Str) -> Bool {
  label.contains(": enigma") or label.contains(": albino enigma")
}

test "every reply doubts just the presumptions whose product is under 1/100" {
  set_time_limit(120s)
  var rng = random.new(1), seen = List<Text>()
  for _ in 0..200 {
    var state = random_rack(edit rng)
    everyone = send(edit state, "ANIMALS")
    labels = everyone.lines()
    for (sire, dam) in [("m0", "f0"), ("m1", "f1"), ("m2", "f2")] {
      var notes = List<Text>()
      for name in [sire, dam] {
        doubts = doubts_by_hand(state, labels, name)
        own = label_in(labels, name).trim()
        expect own.count("doubtful") == doubts.size and label(edit state, name) == own
        expect send(edit state, "SHOW {name}").count("(presumed, doubtful)") == doubts.size
        for form in doubts {
          expect own.contains("presumed {form} (doubtful)")
          notes.push("  doubtful: {name}'s presumed {form}, which these odds still count")
        }

        seen.extend(doubts)
      }

      trial = send(edit state, "TRIAL {sire} {dam}")
      expect trial.lines().filter(line => line.contains("doubtful")).join("\n") == notes.join("\n")
    }
  }

  expect seen.count(it => it == "het albino") > 50 and seen.count(it => it != "het albino") > 50
}
