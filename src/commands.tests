import ./dialogue { rack, send, state_after }

test "traits are defined once, and listed by name" {
  var state = state_after(["TRAIT Snow Blended", "trait albino recessive"])
  expect send(edit state, "TRAIT SNOW dominant")
    == "ERR exists: there is already a trait called snow"
  expect send(edit state, "TRAITS") == "  albino: recessive\n  snow: blended\nOK 2 traits"
}

test "a badly worded trait is told what's wrong" {
  var state = State {}
  for (line, message) in [
    ("TRAIT snow", "TRAIT name dominant|recessive|blended"),
    ("TRAIT snow white", "a trait is dominant, recessive or blended"),
    ("TRAIT het recessive", "het can't be a trait's name"),
    ("TRAIT 50 recessive", "a trait's name begins with a letter"),
    ("TRAIT w&y dominant", "a name is 1 to 40 of a-z, 0-9, - and _"),
  ] {
    expect send(edit state, line) == "ERR usage: {message}"
  }
}

test "the notebook has room for 32 traits" {
  var state = State {}
  for number in 0..32 {
    expect send(edit state, "TRAIT t{number} blended").starts_with("OK")
  }

  expect send(edit state, "TRAIT more blended") == "ERR full: the notebook has room for 32 traits"
}

test "animals are listed by name, with their looks" {
  var state = rack(["ANIMAL Zed male super snow, albino", "ANIMAL amy female normal"])
  expect send(edit state, "ANIMALS")
    == "  amy, female: normal\n  zed, male: albino super snow\nOK 2 animals"
  expect send(edit state, "LABEL amy") == "  amy, female: normal\nOK 1 label"
  expect send(edit state, "LABEL amy bo") == "ERR missing: there is no animal called bo"
}

test "an animal that can't be right is refused, and told why" {
  var state =
    rack(["ANIMAL pa male albino", "ANIMAL ma female albino", "ANIMAL ice male super snow"])
  for (words, refusal) in [
    ("pa female", "exists: there is already an animal called pa"),
    ("x boy", "usage: an animal is male, female or unsexed"),
    ("x male sire bo", "missing: there is no animal called bo"),
    ("x male sire ma", "sex: ma has to be male to be a sire"),
    ("x male dam pa", "sex: pa has to be female to be a dam"),
    ("x male sire x", "impossible: x would be its own ancestor"),
    (
      "x male dam ma sire pa",
      "impossible: x (not albino) can't come from pa (albino) and ma (albino)",
    ),
    ("x male sire ice", "impossible: x (not snow) can't come from ice (super snow)"),
    (
      "x male sire pa het eclipse",
      "usage: what x hides is worked out from its parents, so state it on them",
    ),
    ("x male blue", "missing: there is no trait called blue"),
    ("x male het snow", `usage: snow is blended, so leave out "het"`),
    ("x male super albino", `usage: albino is recessive, so leave out "super"`),
    ("x male 1/2 super snow", "usage: super snow can be seen, so it takes no chance"),
    ("x male albino het albino", "usage: albino is mentioned twice"),
    ("x male het", "usage: het is followed by a trait"),
    ("x male 50% albino", "usage: a chance is followed by het or super, and a trait"),
    ("x male 50%", "usage: a chance is followed by het or super, and a trait"),
  ] {
    expect send(edit state, "ANIMAL {words}") == "ERR {refusal}"
  }
}

test "a chance is from 0 to 1" {
  var state = rack([])
  chance = each("101%", "3/2", "0/0", "1/1000001", "1", "1/", "0.5", "99999999999999999999%")
  expect send(edit state, "ANIMAL x male {chance} het albino")
    .starts_with("ERR usage: a chance is like")
}
