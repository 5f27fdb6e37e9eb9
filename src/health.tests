import ./dialogue { rack, send }

// Returns the last line of the reply to a trial.
fn verdict(unhealthy: Str, sire: Str, dam: Str) -> Text {
  var state = rack(["UNHEALTHY {unhealthy}", "ANIMAL pa male {sire}", "ANIMAL ma female {dam}"])
  send(edit state, "TRIAL pa ma").lines().last() else panic("a reply has a line")
}

test "a pairing is refused for any chance of an unhealthy combination" {
  (unhealthy, sire, dam, risk) = each(
    ("super enigma", "enigma", "enigma", "super enigma (1/4)"),
    ("enigma", "enigma", "normal", "enigma (1/2)"),
    ("snow", "super snow", "super snow", "snow (1)"),
    ("het albino", "albino", "albino", "het albino (1)"),
    ("snow enigma", "snow", "enigma", "enigma snow (1/4)"),
    ("super snow, albino", "snow albino", "snow het albino", "albino super snow (1/8)"),
    ("albino", "1/1000000 het albino", "1/1000000 het albino", "albino (1/4000000000000)"),
  )
  expect verdict(unhealthy, sire, dam) == "ERR unhealthy: pa x ma could produce {risk}"
}

test "a pairing that can produce only part of a combination is allowed" {
  (unhealthy, sire, dam) = each(
    ("super enigma", "super enigma", "normal"),
    ("albino", "albino", "normal"),
    ("albino eclipse", "albino eclipse", "albino"),
    ("super snow albino", "super snow albino", "albino"),
  )
  expect verdict(unhealthy, sire, dam).starts_with("OK trial of pa x ma")
}

test "a trait that couldn't be worked out counts as possible" {
  combination = Combination { needs: Map.of_pairs([("albino", 2)]) }
  expect risks(Map.of_pairs([("albino", combination)]), Map()) == ["albino (chance unknown)"]
}

test "a combination is marked once, however it's worded" {
  var state = rack(["UNHEALTHY super snow, enigma"])
  expect send(edit state, "UNHEALTHY Enigma Super Snow")
    == "ERR exists: enigma super snow is already marked unhealthy"
  expect send(edit state, "UNHEALTHY normal") == "ERR usage: a combination needs a trait"
  expect send(edit state, "UNHEALTHY 50% het albino") == "ERR usage: a combination takes no chances"
  expect send(edit state, "UNHEALTHY blue") == "ERR missing: there is no trait called blue"
  expect send(edit state, "UNHEALTHY") == "  enigma super snow\nOK 1 unhealthy combination"
}
