import big { Nat }
import random
import ./dialogue { enter, send, send_all, state_after }
import ./state { State }

fn ancestry_lines(edit state: State, pair: Str) -> List<Text> {
  reply = send(edit state, "TRIAL {pair}")
  lines = reply.lines()
  lines[1..lines.size - 1].map(line => "{line.trim()}")
}

test "relatives have the textbook coefficients, and are told where their lines meet" {
  var state = state_after([
    "ANIMAL old male",
    "ANIMAL pa male sire old",
    "ANIMAL ma female",
    "ANIMAL son male sire pa dam ma",
    "ANIMAL sis female sire pa dam ma",
    "ANIMAL half female sire pa",
    "ANIMAL cal male sire son",
    "ANIMAL cat female dam sis",
  ])
  expect ancestry_lines(edit state, "pa ma") == ["no shared ancestors"]
  expect ancestry_lines(edit state, "pa sis")
    == ["shared ancestor: pa (parent of sis)", "inbreeding coefficient: 1/4"]
  expect ancestry_lines(edit state, "son sis").last() == "inbreeding coefficient: 1/4"
  expect ancestry_lines(edit state, "son half")
    == ["shared ancestor: pa (parent of son, parent of half)", "inbreeding coefficient: 1/8"]
  expect ancestry_lines(edit state, "cal cat") == [
    "shared ancestor: ma (grandparent of cal, grandparent of cat)",
    "shared ancestor: pa (grandparent of cal, grandparent of cat)",
    "inbreeding coefficient: 1/16",
  ]
  expect ancestry_lines(edit state, "old cat")
    == ["shared ancestor: old (3 generations above cat)", "inbreeding coefficient: 1/16"]
}

test "siblings follow Wright's recurrence exactly, up to the limit of sixty generations" {
  var state = state_after(["ANIMAL m1 male", "ANIMAL f1 female"])
  var before: i128 = 0, latest: i128 = 0
  one = i128(1) << 124
  for generation in 2..=60 {
    parents = "sire m{generation - 1} dam f{generation - 1}"
    send_all(edit state, [
      "ANIMAL m{generation} male {parents}",
      "ANIMAL f{generation} female {parents}",
    ])
    next = (one + 2 * latest + before) / 4
    before = latest
    latest = next
  }

  expected = Fraction(Integer.from_i128(latest).magnitude, Integer.from_i128(one).magnitude)
  expect ancestry_lines(edit state, "m60 f60").last() == "inbreeding coefficient: {expected.text()}"
  expect send(edit state, "ANIMAL m61 male dam f60")
    == "ERR full: the notebook has room for 60 generations"
}

// ## A slow model, which numbers every gene that enters the family and tries each way to pass it on

// Each animal's recorded sire and dam. Those at even positions are male.
type Family = List<[Int?; 2]>

fn random_family(edit rng: random.Rng) -> Family {
  List.filled_by(8, at => {
    sire = if at >= 2 and rng.below(5) > 0 { some(2 * rng.below((at + 1) / 2)) } else { none }
    dam = if at >= 2 and rng.below(5) > 0 { some(2 * rng.below(at / 2) + 1) } else { none }
    [sire, dam]
  })
}

// The chance that an egg of these two gets the same gene twice.
fn model_inbreeding(family: Family, sire: Int, dam: Int) -> Fraction {
  var worlds: List<List<Int>> = [[]]
  for parents in family {
    for parent in parents {
      worlds = worlds.flat_map(genes => {
        gifts: List<Int> = if parent is some(at) {
          copy genes[2 * at..2 * at + 2]
        } else {
          [genes.size]
        }

        gifts.map(gift => genes + [gift])
      })
    }
  }

  alike = worlds.sum(
    genes => [0, 1].sum(his => [0, 1].count(hers => genes[2 * sire + his] == genes[2 * dam + hers]))
  )
  Fraction(Nat.from_u64(u64(alike)), Nat.from_u64(u64(4 * worlds.size)))
}

// The fewest generations from an animal up to an ancestor, or to itself.
fn model_height(family: Family, animal: Int, ancestor: Int) -> Int? {
  if animal == ancestor { return 0 }
  1 + try family[animal].filter_map(parent => model_height(family, try parent, ancestor)).min()
}

test "shared ancestry agrees with following every gene" (seed: u64) {
  var rng = random.new(seed), state = State {}
  family = random_family(edit rng)
  for at, [his, hers] in family {
    sex = if at % 2 == 0 { "male" } else { "female" }
    parents = "{his.map(it => "sire g{it}") else ""} {hers.map(it => "dam g{it}") else ""}"
    enter(edit state, "g{at} {sex} {parents}")
  }

  (sire, dam) = (2 * rng.below(4), 2 * rng.below(4) + 1)
  book = Notebook.of(state)
  pair = Pair { sire: book.find("g{sire}"), dam: book.find("g{dam}") }
  expect inbreeding(book, pair).equals(model_inbreeding(family, sire, dam))

  // Each one that's named is shared, and each that's shared is named or is above one that is.
  named = shared_ancestors(book, pair).map(shared => {
    at = book.entries[shared.at].name[1..].to_int() else panic("a name is g and a number")
    expect model_height(family, sire, at) == shared.above_sire
    expect model_height(family, dam, at) == shared.above_dam
    at
  })

  for at in 0..family.size {
    is_shared = [sire, dam].all(mate => model_height(family, mate, at) is not none)
    expect is_shared == named.any(other => model_height(family, other, at) is not none)
  }
}
