import ./dialogue { send, state_after }

test "traits are defined once, and listed by name" {
  var state = state_after(["TRAIT Snow Blended", "trait albino recessive"])
  expect send(edit state, "TRAIT SNOW dominant")
    == "ERR exists: there is already a trait called snow"
  expect send(edit state, "TRAITS") == "  albino: recessive\n  snow: blended\nOK 2 traits"
}

test "a badly worded trait is told what's wrong" {
  var state = State {}
  for (line, message) in [
    ("TRAIT snow", "TRAIT name dominant|recessive|blended"),
    ("TRAIT snow white", "a trait is dominant, recessive or blended"),
    ("TRAIT het recessive", "het can't be a trait's name"),
    ("TRAIT 50 recessive", "a trait's name begins with a letter"),
    ("TRAIT w&y dominant", "a name is 1 to 40 of a-z, 0-9, - and _"),
  ] {
    expect send(edit state, line) == "ERR usage: {message}"
  }
}

test "the notebook has room for 32 traits" {
  var state = State {}
  for number in 0..32 {
    expect send(edit state, "TRAIT t{number} blended").starts_with("OK")
  }

  expect send(edit state, "TRAIT more blended") == "ERR full: the notebook has room for 32 traits"
}
