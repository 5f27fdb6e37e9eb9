import random
import ./dialogue {
  add_surprising_family, barely_tangled_size, busy_rack, colony, confirm, confirm_ok, enter,
  enter_all, rack, send, send_all, send_ok, tangled_size,
}
import ./state { State }

// Returns the last line of the reply to a trial.
fn verdict(unhealthy: Str, sire: Str, dam: Str) -> Text {
  var state = rack(["UNHEALTHY {unhealthy}", "ANIMAL pa male {sire}", "ANIMAL ma female {dam}"])
  send(edit state, "TRIAL pa ma").lines().last() else panic("a reply has a line")
}

test "a pairing is refused for any chance of an unhealthy combination" {
  (unhealthy, sire, dam, risk) = each(
    ("super enigma", "enigma", "enigma", "super enigma (1/4)"),
    ("enigma", "enigma", "normal", "enigma (1/2)"),
    ("snow", "super snow", "super snow", "snow (1)"),
    ("het albino", "albino", "albino", "het albino (1)"),
    ("snow enigma", "snow", "enigma", "enigma snow (1/4)"),
    ("super snow, albino", "snow albino", "snow het albino", "albino super snow (1/8)"),
    ("albino", "1/1000000 het albino", "1/1000000 het albino", "albino (1/4000000000000)"),
  )
  expect verdict(unhealthy, sire, dam) == "ERR unhealthy: pa x ma could produce {risk}"
}

test "a pairing that can produce only part of a combination is allowed" {
  (unhealthy, sire, dam) = each(
    ("super enigma", "super enigma", "normal"),
    ("albino", "albino", "normal"),
    ("albino eclipse", "albino eclipse", "albino"),
    ("super snow albino", "super snow albino", "albino"),
  )
  expect verdict(unhealthy, sire, dam).starts_with("OK trial of pa x ma")
}

test "a trait that couldn't be worked out counts as possible" {
  combination = Combination { needs: Map.of_pairs([("albino", 2)]) }
  expect risks(Map.of_pairs([("albino", combination)]), Map()) == ["albino"]
}

test "a combination is marked once, however it's worded" {
  var state = rack(["UNHEALTHY super snow, enigma"])
  expect send(edit state, "UNHEALTHY Enigma Super Snow")
    == "ERR exists: enigma super snow is already marked unhealthy"
  expect send(edit state, "UNHEALTHY normal") == "ERR usage: a combination needs a trait"
  expect send(edit state, "UNHEALTHY 50% het albino") == "ERR usage: a combination takes no chances"
  expect send(edit state, "UNHEALTHY blue") == "ERR missing: there is no trait called blue"
  expect send(edit state, "UNHEALTHY") == "  enigma super snow\nOK 1 unhealthy combination"
}

test "a refusal names three risks, and counts the others" {
  var state = rack(["ANIMAL pa male snow enigma", "ANIMAL ma female snow enigma"])
  for morph in ["snow", "enigma", "super snow", "super enigma"] {
    send_ok(edit state, "UNHEALTHY {morph}")
  }

  expect send(edit state, "TRIAL pa ma")
    .ends_with("produce enigma (3/4) or snow (3/4) or super enigma (1/4) or 1 more")
}

test "a family that's too tangled still takes records, and is neither given a chance nor cleared" {
  var state = rack([])
  for at in 0..tangled_size {
    send_all(edit state, ["ANIMAL m{at} male 50% het albino", "ANIMAL f{at} female"])
  }

  for at in 0..tangled_size * tangled_size {
    enter(edit state, "h{at} unsexed sire m{at / tangled_size} dam f{at % tangled_size}")
  }

  // One record then unsettles all the dams too.
  enter(edit state, "old male")
  for at in 0..tangled_size { send_ok(edit state, "PARENTS f{at} sire old") }
  expect send(edit state, "MORPH old het albino")
    == "  old, male: normal, possible het albino (chance unknown)\nOK old is recorded"
  expect send(edit state, "TRIAL m0 f0").contains("albino: left out, as the family is too tangled")
  expect send(edit state, "SHOW m0").contains("het albino: unknown (the family is too tangled)\n")

  confirm_ok(edit state, "m1", "f1")
  warning = "warning: in season 1, m1 x f1 could produce albino (chance unknown)"
  expect send(edit state, "UNHEALTHY albino") == "  {warning}\nOK albino is marked unhealthy"
  expect send(edit state, "TRIAL m0 f0")
    == "ERR unhealthy: m0 x f0 could produce albino (chance unknown)"
}

test "a gecko from a tangled family can still be paired with one that lacks the gene" {
  var state = colony(tangled_size)
  send_all(edit state, ["ANIMAL fresh female", "UNHEALTHY {each("albino", "super enigma")}"])
  expect send(edit state, "TRIAL m0 fresh").ends_with("CONFIRM opens a season")
  expect confirm(edit state, "m0", "fresh") == "OK season 1: m0 x fresh, open, 0 hatchlings"
}

test "other open seasons don't bring a warning on a pair that lacks the gene" {
  var state = busy_rack(tangled_size)
  enter(edit state, "fresh female")
  expect confirm(edit state, "m0", "fresh").starts_with("OK season 257")
  expect not send(edit state, "UNHEALTHY albino").contains("fresh")
}

// Whether a new mate for m0 or f0 is refused at TRIAL and at CONFIRM, and warned of if its season
// opened before the mark.
fn verdicts(others: State, is_dam: Bool, morph: Str, mark: Str) -> [Bool; 3] {
  var state = copy others
  (sex, partner) = if is_dam { ("female", "m0") } else { ("male", "f0") }
  enter(edit state, "mate {sex} {morph}")

  var opened = copy state
  expect confirm(edit opened, partner, "mate").contains("OK season")
  send_ok(edit state, "UNHEALTHY {mark}")
  [
    send(edit state, "TRIAL {partner} mate").starts_with("ERR unhealthy"),
    confirm(edit state, partner, "mate").starts_with("ERR unhealthy"),
    send(edit opened, "UNHEALTHY {mark}").contains("mate"),
  ]
}

test "how many others a gecko is paired with doesn't decide whether a mate is healthy for it" {
  small = colony(1)
  large = if each(true, false) { colony(tangled_size) } else { busy_rack(tangled_size) }
  is_dam = each(true, false)
  for morph in ["normal", "0% het albino", "1/9 het albino", "albino", "enigma", "albino enigma"] {
    for mark in ["het albino", "albino", "enigma", "super enigma", "albino super enigma"] {
      expect verdicts(large, is_dam, morph, mark) == verdicts(small, is_dam, morph, mark)
    }
  }
}

// The two are the parents of a proven carrier, so one of them is presumed to carry albino.
fn enter_suspects(edit state: State) {
  enter_all(edit state, [
    "pa male",
    "ma female",
    "son male sire pa dam ma",
    "pip male sire son albino",
  ])
}

test "a warning says so when its risk couldn't be worked out" {
  var state = busy_rack(tangled_size)
  enter_suspects(edit state)
  for dam in ["f0", "ma"] { confirm_ok(edit state, "pa", dam) }

  expect send(edit state, "UNHEALTHY albino")
    .contains("pa x ma could produce albino (chance unknown)\n")
  expect send(edit state, "TRIAL pa ma").starts_with("  1 normal\n")
}

test "each open season's warning agrees with its trial, or admits that it doesn't know" {
  var state = match each(0..3) {
    0 => colony(1)
    1 => colony(tangled_size)
    else => busy_rack(tangled_size)
  }

  enter_suspects(edit state)
  enter(edit state, "fresh female snow")
  sires: List<Name> = ["m0", "pa", "son", "pip"]
  dams: List<Name> = ["f0", "ma", "fresh"]
  for sire in sires {
    for dam in dams {
      // The busy rack has a season for m0 and f0 already.
      if not state.seasons.all().to_map().any((_, it) => it.sire == sire and it.dam == dam) {
        confirm_ok(edit state, sire, dam)
      }
    }
  }

  mark = each("het albino", "albino", "super enigma", "albino enigma", "het albino snow")
  warnings = send(edit state, "UNHEALTHY {mark}").lines().map(line => "{line}")
  for sire in sires {
    for dam in dams {
      trial = send(edit state, "TRIAL {sire} {dam}")
      match warnings.first_where(line => line.contains(", {sire} x {dam} could")) {
        none => expect trial.ends_with("CONFIRM opens a season")
        some(warning) => if not warning.ends_with("(chance unknown)") {
          expect trial.starts_with("ERR unhealthy") and not trial.ends_with("(chance unknown)")
        }
      }
    }
  }
}

test "a gecko that's presumed clear gives no copy, though her mate's family is too tangled" {
  var state = colony(barely_tangled_size)
  enter_all(edit state, [
    "rex male",
    "ada female snow",
    "bea female",
    "tom male SIRE rex DAM ada",
    "una female SIRE rex DAM bea",
    "sol male SIRE tom DAM una albino",
  ])
  expect send(edit state, "SHOW m1").contains("chance of het albino: unknown")
  expect send(edit state, "SHOW ada").contains("chance of het albino: 0 (presumed)")
  confirm_ok(edit state, "m1", "ada")
  expect send(edit state, "UNHEALTHY albino") == "OK albino is marked unhealthy"
  for dam in ["ada", "bea"] {
    expect send(edit state, "TRIAL m1 {dam}").ends_with("CONFIRM opens a season")
  }

  expect send(edit state, "CLOSE 1") == "OK season 1: m1 x ada, closed, 0 hatchlings"
  expect send(edit state, "REOPEN 1") == "OK season 1: m1 x ada, open, 0 hatchlings"
  for dam in ["una", "f1"] {
    expect send(edit state, "TRIAL m1 {dam}")
      == "ERR unhealthy: m1 x {dam} could produce albino (chance unknown)"
  }

  send_ok(edit state, "BREEDER m1 ada")
  expect send(edit state, "PLAN snow IN 1")
    == "  m1 x ada: 1/2 in 1 egg, 1/2 each, inbreeding 0, season 1 is open\nOK 1 pair"
  expect send(edit state, "PLAN albino IN 1") == "OK 0 pairs"
}

test "with a mate who may carry albino, any gecko is at risk just if SHOW doesn't presume it clear" {
  set_time_limit(120s)
  others = if each(true, false) {
    colony(barely_tangled_size)
  } else {
    busy_rack(barely_tangled_size)
  }

  var rng = random.new(1), cleared = 0
  for _ in 0..12 {
    var state = copy others
    add_surprising_family(edit state, edit rng)
    for at in 0..10 {
      name: Name = "g{at}"
      mate: Name = if at % 2 == 0 { "f0" } else { "m0" }
      is_clear = send(edit state, "SHOW {name}").contains("het albino: 0 (presumed)")
      if is_clear { cleared += 1 }

      var marked = copy state
      expect confirm(edit marked, name, mate).starts_with("OK season")
      send_ok(edit marked, "BREEDER {name} {mate}")
      id = marked.last_season
      expect send(edit marked, "UNHEALTHY albino").contains("in season {id},") != is_clear

      send_ok(edit marked, "CLOSE {id}")
      for request in ["TRIAL {name} {mate}", "REOPEN {id}", "PLAN enigma IN 1"] {
        expect send(edit marked, request).contains("unhealthy") != is_clear
      }

      expect (send(edit marked, "PLAN albino IN 1") == "OK 0 pairs") == is_clear
    }
  }

  expect 20 < cleared < 100
}
