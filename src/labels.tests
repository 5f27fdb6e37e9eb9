import ./dialogue { enter, line_bred, lines_of, rack, send }

test "what a seller says is never called proven" {
  (morph, label) = each(
    ("het albino", "normal, presumed het albino"),
    ("100% het albino", "normal, presumed het albino"),
    ("999/1000 het albino", "normal, 99% possible het albino"),
    ("snow, 2/3 possible het albino", "snow, 66% possible het albino"),
    ("1/1000 het albino", "normal, under 1% possible het albino"),
    ("0% het albino", "normal"),
    ("enigma", "enigma"),
    ("super enigma", "enigma, presumed super enigma"),
    ("1/3 super enigma", "enigma, 33% possible super enigma"),
  )
  var state = rack([])
  expect send(edit state, "ANIMAL x male {morph}") == "  x, male: {label}\nOK x is recorded"
}

test "labels follow from relatives, and SHOW gives the grounds" {
  var state = rack([
    "ANIMAL pa male albino enigma",
    "ANIMAL ma female",
    "ANIMAL kit female sire pa dam ma enigma",
    "ANIMAL sol male sire pa dam ma eclipse",
  ])
  expect send(edit state, "ANIMALS") == """
      kit, female: enigma, proven het albino, 66% possible het eclipse, proven single-copy enigma
      ma, female: normal, proven het eclipse
      pa, male: albino enigma, proven het eclipse, proven single-copy enigma
      sol, male: eclipse, proven het albino
    OK 4 animals
    """
  expect send(edit state, "SHOW sol") == """
      sol, male: eclipse, proven het albino
      sire: pa
      dam: ma
      chance of het albino: 1 (proven by its parent pa)
    OK sol
    """
  expect send(edit state, "SHOW ma") == """
      ma, female: normal, proven het eclipse
      chance of het albino: 0 (presumed)
      chance of het eclipse: 1 (proven by its offspring sol)
    OK ma
    """
}

test "a proven carrier's likely source isn't proven, since it could be the other parent" {
  var state = rack([
    "ANIMAL pa male 50% het albino",
    "ANIMAL ma female",
    "ANIMAL son male sire pa dam ma",
    "ANIMAL pip unsexed sire son albino",
  ])
  expect send(edit state, "LABEL son pa ma") == """
      son, male: normal, proven het albino
      pa, male: normal, presumed het albino
      ma, female: normal
    OK 3 labels
    """
}

// ## A colony that's only just simple enough to work out

test "a line-bred colony's geckos have the same labels in a list as alone" {
  set_time_limit(120s)
  var state = line_bred(8, 8, 5, "het albino")
  all = lines_of(send(edit state, "ANIMALS"))
  expect all.has("f1-0, female: normal, 39% possible het albino")
  expect all.has("m3-0, male: normal, 24% possible het albino")
  expect all.has("f5-0, female: normal, 20% possible het albino")
  expect all.size == 96 and not all.any(label => label.contains("chance unknown"))

  // test/colonies.py asks for all 96.
  for label in all.filter(it => it.contains("-0, ")) {
    expect lines_of(send(edit state, "LABEL {label.cut(',').0}")) == [label]
  }

  third = all.filter(label => label.contains("3-"))
  names = third.map(label => label.cut(',').0).join(" ")
  expect lines_of(send(edit state, "LABEL {names}")) == third
  expect send(edit state, "BREEDER {names}") == "OK 16 breeders"
  expect lines_of(send(edit state, "BREEDERS")) == third
}

test "a list keeps a doubt in a line-bred colony" {
  var state = line_bred(8, 8, 5, "het albino")
  enter(edit state, "lily female albino")
  for at in 0..7 { enter(edit state, "h{at} unsexed SIRE m0-0 DAM lily") }

  for request in ["LABEL m0-0", "ANIMALS"] {
    expect lines_of(send(edit state, request))
      .has("m0-0, male: normal, presumed het albino (doubtful)")
  }
}
