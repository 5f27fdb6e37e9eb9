import ./dialogue { send, state_after }
import ./state { State }

fn ancestry_lines(edit state: State, pair: Str) -> List<Text> {
  reply = send(edit state, "TRIAL {pair}")
  lines = reply.lines()
  lines[1..lines.size - 1].map(line => "{line.trim()}")
}

test "relatives have the textbook coefficients, and are told where their lines meet" {
  var state = state_after([
    "ANIMAL old male",
    "ANIMAL pa male sire old",
    "ANIMAL ma female",
    "ANIMAL son male sire pa dam ma",
    "ANIMAL sis female sire pa dam ma",
    "ANIMAL half female sire pa",
    "ANIMAL cal male sire son",
    "ANIMAL cat female dam sis",
  ])
  expect ancestry_lines(edit state, "pa ma") == ["no shared ancestors"]
  expect ancestry_lines(edit state, "pa sis")
    == ["shared ancestor: pa (parent of sis)", "inbreeding coefficient: 1/4"]
  expect ancestry_lines(edit state, "son sis").last() == "inbreeding coefficient: 1/4"
  expect ancestry_lines(edit state, "son half")
    == ["shared ancestor: pa (parent of son, parent of half)", "inbreeding coefficient: 1/8"]
  expect ancestry_lines(edit state, "cal cat") == [
    "shared ancestor: ma (grandparent of cal, grandparent of cat)",
    "shared ancestor: pa (grandparent of cal, grandparent of cat)",
    "inbreeding coefficient: 1/16",
  ]
  expect ancestry_lines(edit state, "old cat")
    == ["shared ancestor: old (3 generations above cat)", "inbreeding coefficient: 1/16"]
}

test "siblings follow Wright's recurrence exactly, up to the limit of sixty generations" {
  var state = state_after(["ANIMAL m1 male", "ANIMAL f1 female"])
  var before: i128 = 0, latest: i128 = 0
  one = i128(1) << 124
  for generation in 2..=60 {
    parents = "sire m{generation - 1} dam f{generation - 1}"
    _ = send(edit state, "ANIMAL m{generation} male {parents}")
    _ = send(edit state, "ANIMAL f{generation} female {parents}")
    next = (one + 2 * latest + before) / 4
    before = latest
    latest = next
  }

  expected = Fraction(Integer.from_i128(latest).magnitude, Integer.from_i128(one).magnitude)
  expect ancestry_lines(edit state, "m60 f60").last() == "inbreeding coefficient: {expected.text()}"
  expect send(edit state, "ANIMAL m61 male dam f60")
    == "ERR full: the notebook has room for 60 generations"
}
