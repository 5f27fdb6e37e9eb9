import ./dialogue {
  barely_tangled_size, colony, enter, founders, rack, send, send_ok, state_after, tangled_size,
}

test "a trial lists each look, likeliest first, and then the genes behind them" {
  var state = rack(["ANIMAL pa male snow het albino", "ANIMAL ma female snow 50% het albino"])
  expect send(edit state, each("TRIAL pa ma", "TRIAL ma pa")) == """
      7/16 snow
      7/32 normal
      7/32 super snow
      1/16 albino snow
      1/32 albino
      1/32 albino super snow
      albino: 1/8 visual, 1/2 het, 3/8 none
      snow: 1/4 super, 1/2 single-copy, 1/4 none
      no shared ancestors
    OK trial of pa x ma; CONFIRM opens a season
    """
}

test "one and two copies of a dominant trait are one look" {
  var state = rack(["ANIMAL pa male enigma", "ANIMAL ma female enigma"])
  expect send(edit state, "TRIAL pa ma")
    .starts_with("  3/4 enigma\n  1/4 normal\n  enigma: 1/4 super,")
}

test "siblings carry a trait together more often than strangers with the same labels" {
  var state = rack([
    "ANIMAL pa male 1/2 het albino",
    "ANIMAL brother male sire pa",
    "ANIMAL sister female sire pa",
    "ANIMAL stranger female 1/4 het albino",
  ])
  expect send(edit state, "LABEL sister").contains("25% possible het albino")
  expect send(edit state, "TRIAL brother sister").contains("  1/32 albino\n")
  expect send(edit state, "TRIAL brother stranger").contains("  1/64 albino\n")
}

test "a trial needs a male and a female" {
  var state = rack(["ANIMAL pa male", "ANIMAL ma female", "ANIMAL pip unsexed"])
  expect send(edit state, "TRIAL pa pa") == "ERR sex: pa has to be female to be a dam"
  expect send(edit state, "TRIAL ma pip") == "ERR sex: pip has to be male to be a sire"
  expect send(edit state, "TRIAL pip pa") == "ERR sex: pip has to be female to be a dam"
  expect send(edit state, "TRIAL pa bo") == "ERR missing: there is no animal called bo"
}

type PrintedLook { share: Int, words: Text }  // A share of 4,096.

fn printed_looks(reply: Str) -> List<PrintedLook> {
  reply.lines().filter_map(line => {
    (chance, words) = line.trim().cut(' ')
    (above, below) = chance.cut('/')
    numerator = try above.to_int()
    share = 4_096 * numerator / ((below else "1").to_int() else panic("not a fraction"))
    some(PrintedLook { share, words: try words })
  })
}

test "the printed looks add up to one, even when there are too many to list" {
  names = ["a", "b", "c", "d", "e", "f"][..each(0..7)]
  var state = state_after([])
  for name in names { send_ok(edit state, "TRAIT {name} blended") }
  for animal in ["pa male", "ma female"] { enter(edit state, "{animal} {names.join(" ")}") }

  shares = printed_looks(send(edit state, "TRIAL pa ma")).map(look => look.share)
  expect shares.sum() == 4_096
  expect shares.size == min(3.pow(names.size), 101)

  // With six traits, 1 + 12 + 60 looks are likelier than 8 in 4,096, and 160 have that chance.
  if names.size == 6 {
    expect shares[72] == 16 and shares[73] == 8 and shares[99] == 8
  }
}

test "PERCENT rounds the odds down" {
  var state = rack(["ANIMAL pa male albino", "ANIMAL ma female 2/3 het albino"])
  expect send(edit state, "TRIAL pa ma PERCENT")
    .starts_with("  66% normal\n  33% albino\n  albino: 33% visual, 66% het\n")
}

test "the looks of a tangled family's egg say which traits they leave out" {
  var state = colony(tangled_size)
  expect send(edit state, "TRIAL m0 f0").starts_with("  1 normal, not counting albino or enigma\n")
}

test "a barely tangled colony would be worked out if it were any smaller" {
  set_time_limit(120s)
  var smaller = colony(barely_tangled_size - 1), state = colony(barely_tangled_size)
  expect not send(edit smaller, "LABEL m0").contains("chance unknown")
  expect send(edit state, "LABEL m0").count("chance unknown") == 2
}

// A look's traits, without any that are named in the caveat.
fn counted(look: Str, caveat: Str) -> List<Text> {
  look.words().filter(word => word != "normal" and not caveat.words().has(word)).map(it => "{it}")
}

test "each look that a tangled trial prints has the chance that it has with no tangle" {
  mate =
    each("normal", "albino", "1/2 het albino, snow", "enigma eclipse", "albino enigma super snow")
  var small = founders(1), large = colony(tangled_size)
  enter(edit small, "mate female {mate}")
  enter(edit large, "mate female {mate}")

  truth = printed_looks(send(edit small, "TRIAL m0 mate"))
  printed = printed_looks(send(edit large, "TRIAL m0 mate"))
  expect printed.sum(look => look.share) == 4_096
  for line in printed {
    (look, rest) = line.words.cut_text(", not counting ")
    caveat = rest else ""
    alike = truth.filter(it => counted(it.words, caveat) == counted(look, caveat))
    expect line.share == alike.sum(it => it.share)
  }
}
