import random
import ./dialogue {
  add_surprising_family, barely_tangled_size, breeding_group, colony, confirm_ok, enter, enter_all,
  founders, rack, send, send_all, send_ok, tangled_size,
}
import ./state { State }

test "a plan ranks the breeders' pairs by the chance of at least one such egg" {
  var state = breeding_group()
  expect send(edit state, "PLAN albino IN 4") == """
      ghost x fern: 15/16 in 4 eggs, 1/2 each, inbreeding 0
      mango x fern: 175/256 in 4 eggs, 1/4 each, inbreeding 0
      ghost x kiwi: 15/32 in 4 eggs, 1/4 each, inbreeding 0
      mango x kiwi: 175/512 in 4 eggs, 1/8 each, inbreeding 0
    OK 4 pairs
    """
  expect send(edit state, "PLAN albino IN 1") == """
      ghost x fern: 1/2 in 1 egg, 1/2 each, inbreeding 0
      ghost x kiwi: 1/4 in 1 egg, 1/4 each, inbreeding 0
      mango x fern: 1/4 in 1 egg, 1/4 each, inbreeding 0
      mango x kiwi: 1/8 in 1 egg, 1/8 each, inbreeding 0
    OK 4 pairs
    """

  send_ok(edit state, "RETIRE mango ghost kiwi fern dot")
  expect send(edit state, "PLAN albino IN 4") == "OK 0 pairs"
}

test "an unhealthy pair is left out, and counted only if it has a chance of the morph" {
  var state = breeding_group()
  send_ok(edit state, "UNHEALTHY super snow")
  expect send(edit state, "PLAN albino snow IN 2") == """
      mango x fern: 15/64 in 2 eggs, 1/8 each, inbreeding 0
      ghost x kiwi: 7/32 in 2 eggs, 1/8 each, inbreeding 0
      left out as unhealthy: 1
    OK 2 pairs
    """
  expect send(edit state, "PLAN super snow IN 2") == "  left out as unhealthy: 1\nOK 0 pairs"
  expect send(edit state, "PLAN enigma IN 2") == "OK 0 pairs"
}

test "a plan counts a season's hatchlings, and mentions the season while it's open" {
  var state = breeding_group()
  confirm_ok(edit state, "ghost", "kiwi")
  send_all(edit state, ["HATCH 1 pip", "HATCH 1 sol"])

  line = "  ghost x kiwi: 3/16 in 4 eggs, 1/10 each, inbreeding 0"
  reply = send(edit state, "PLAN albino IN 4")
  expect reply.contains("{line}, season 1 is open\n") and reply.count("season") == 1

  send_ok(edit state, "CLOSE 1")
  expect send(edit state, "PLAN albino IN 4").contains("{line}\n")
}

test "siblings hide a gene together, and a tie goes to the pair that's less inbred" {
  var state = rack([
    "ANIMAL pa male 50% het albino",
    "ANIMAL ma female",
    "ANIMAL bo male sire pa dam ma",
    "ANIMAL bea female sire pa dam ma",
    "ANIMAL zed male 25% het albino",
    "BREEDER bo bea zed",
  ])
  expect send(edit state, "PLAN albino IN 4") == """
      bo x bea: 175/2048 in 4 eggs, 1/32 each, inbreeding 1/4
      zed x bea: 175/4096 in 4 eggs, 1/64 each, inbreeding 0
    OK 2 pairs
    """

  send_all(edit state, ["MORPH pa het albino", "MORPH zed 50% het albino"])
  expect send(edit state, "PLAN albino IN 4") == """
      zed x bea: 175/1024 in 4 eggs, 1/16 each, inbreeding 0
      bo x bea: 175/1024 in 4 eggs, 1/16 each, inbreeding 1/4
    OK 2 pairs
    """
}

test "a tie in the first figure goes to the higher second one" {
  var state = rack([
    "ANIMAL al male het albino",
    "ANIMAL zed male 7/12 het albino",
    "ANIMAL amy female het albino",
    "ANIMAL zoe female albino",
    "BREEDER al zed amy zoe",
  ])
  expect send(edit state, "PLAN albino IN 2") == """
      al x zoe: 3/4 in 2 eggs, 1/2 each, inbreeding 0
      zed x zoe: 7/16 in 2 eggs, 7/24 each, inbreeding 0
      al x amy: 7/16 in 2 eggs, 1/4 each, inbreeding 0
      zed x amy: 49/192 in 2 eggs, 7/48 each, inbreeding 0
    OK 4 pairs
    """
}

test "pairs that round to the same percent are still ranked by their exact chances" {
  var state = rack([
    "ANIMAL pa male albino",
    "ANIMAL amy female 999998/1000000 het albino",
    "ANIMAL zoe female 999999/1000000 het albino",
    "BREEDER pa amy zoe",
  ])
  expect send(edit state, "PLAN albino IN 50 PERCENT") == """
      pa x zoe: 99% in 50 eggs, 49% each, inbreeding 0%
      pa x amy: 99% in 50 eggs, 49% each, inbreeding 0%
    OK 2 pairs
    """
}

test "only the best 20 pairs are printed, but all are counted" {
  var state = rack([])
  for at in reverse 1..=5 {
    send_all(edit state, ["ANIMAL m{at} male snow", "ANIMAL f{at} female", "BREEDER m{at} f{at}"])
  }

  expect send(edit state, "PLAN snow IN 2")
    == "{with_each_dam([1, 2, 3, 4], "3/4 in 2 eggs, 1/2 each")}OK 25 pairs"

  send_ok(edit state, "MORPH m5 super snow")
  expect send(edit state, "PLAN snow IN 2")
    == with_each_dam([5], "1 in 2 eggs, 1 each")
      + "{with_each_dam([1, 2, 3], "3/4 in 2 eggs, 1/2 each")}OK 25 pairs"
}

fn with_each_dam(sires: [Int], chances: Str) -> Text {
  dams = [1, 2, 3, 4, 5]
  sires.flat_map(sire => dams.map(dam => "  m{sire} x f{dam}: {chances}, inbreeding 0\n")).join("")
}

test "a badly worded plan is told what's wrong" {
  var state = breeding_group()
  for (words, refusal) in [
    ("albino", "usage: PLAN morph IN eggs [PERCENT]"),
    ("albino IN 4 5", "usage: PLAN morph IN eggs [PERCENT]"),
    ("albino IN 0", "usage: a plan is for 1 to 50 eggs"),
    ("albino IN 51", "usage: a plan is for 1 to 50 eggs"),
    ("albino IN PERCENT", "usage: a plan is for 1 to 50 eggs"),
    ("IN 4", "usage: a combination needs a trait"),
    ("normal IN 4", "usage: a combination needs a trait"),
    ("50% het albino IN 4", "usage: a combination takes no chances"),
    ("het snow IN 4", `usage: snow is blended, so leave out "het"`),
    ("tangerine IN 4", "missing: there is no trait called tangerine"),
  ] {
    expect send(edit state, "PLAN {words}") == "ERR {refusal}"
  }
}

test "a wanted trait may be called in or percent" {
  name = each("in", "percent")
  var state = breeding_group()
  send_ok(edit state, "TRAIT {name} blended")
  expect send(edit state, "PLAN {name} IN 4 PERCENT") == "OK 0 pairs"

  send_ok(edit state, "MORPH dot {name}")
  expect send(edit state, "PLAN {name} IN 1").starts_with("  ghost x dot: 1/2 in 1 egg,")
}

test "MATES pairs one animal, breeder or not, with each breeder of the other sex" {
  var state = breeding_group()
  expect send(edit state, "MATES lily albino IN 2") == """
      ghost x lily: 1 in 2 eggs, 1 each, inbreeding 0
      mango x lily: 3/4 in 2 eggs, 1/2 each, inbreeding 0
    OK 2 pairs
    """
  expect send(edit state, "MATES ghost albino IN 2") == """
      ghost x fern: 3/4 in 2 eggs, 1/2 each, inbreeding 0
      ghost x kiwi: 3/8 in 2 eggs, 1/4 each, inbreeding 0
    OK 2 pairs
    """
}

test "MATES needs an animal that's recorded and sexed" {
  var state = breeding_group()
  enter(edit state, "egg unsexed")
  for (words, refusal) in [
    ("nobody albino IN 4", "missing: there is no animal called nobody"),
    ("egg albino IN 4", "sex: egg has to be male or female to have mates"),
    ("kiwi IN 4", "usage: a combination needs a trait"),
    ("IN 4", "usage: MATES name morph IN eggs [PERCENT]"),
    ("", "usage: MATES name morph IN eggs [PERCENT]"),
  ] {
    expect send(edit state, "MATES {words}") == "ERR {refusal}"
  }
}

// Seven children are enough to doubt a presumption that would have shown in half of them.
fn add_seven(edit state: State, sire: Str, dam: Str, morph: Str) {
  for at in 0..7 {
    enter(edit state, "{sire}-{dam}-{at} unsexed sire {sire} dam {dam} {morph}")
  }
}

test "a plan names a doubt once, and only in a wanted trait" {
  var state = rack([
    "ANIMAL mango male snow, het albino",
    "ANIMAL lily female albino",
    "ANIMAL fern female het albino",
    "BREEDER mango lily fern",
  ])
  add_seven(edit state, "mango", "lily", "normal")
  expect send(edit state, "PLAN albino IN 1") == """
      mango x lily: 1/2 in 1 egg, 1/2 each, inbreeding 0
      mango x fern: 1/4 in 1 egg, 1/4 each, inbreeding 0
      doubtful: mango's presumed het albino, which these odds still count
    OK 2 pairs
    """
  expect send(edit state, "PLAN snow IN 1") == """
      mango x fern: 1/2 in 1 egg, 1/2 each, inbreeding 0
      mango x lily: 1/2 in 1 egg, 1/2 each, inbreeding 0
    OK 2 pairs
    """
}

test "doubts come by animal and then trait, and only for the pairs that are printed" {
  var state = rack([
    "TRAIT zebra recessive",
    "ANIMAL zed male enigma, het zebra",
    "ANIMAL amy female het zebra",
    "ANIMAL pa male zebra",
    "ANIMAL ma female zebra",
    "BREEDER zed amy",
  ])
  add_seven(edit state, "zed", "ma", "enigma")
  add_seven(edit state, "pa", "amy", "normal")
  expect send(edit state, "PLAN zebra enigma IN 1") == """
      zed x amy: 1/8 in 1 egg, 1/8 each, inbreeding 0
      doubtful: amy's presumed het zebra, which these odds still count
      doubtful: zed's presumed single-copy enigma, which these odds still count
      doubtful: zed's presumed het zebra, which these odds still count
    OK 1 pair
    """

  for at in 0..20 {
    send_all(edit state, ["ANIMAL f{at} female zebra", "BREEDER f{at}"])
  }

  reply = send(edit state, "PLAN zebra IN 1")
  expect reply.contains("doubtful: zed's") and not reply.contains("amy")
  expect reply.ends_with("OK 21 pairs")
}

test "a pair is left out for no chance, then as unhealthy, and only then as too tangled" {
  var state = colony(tangled_size)
  send_all(edit state, [
    "ANIMAL fresh female",
    "ANIMAL lily female albino",
    "ANIMAL ghost male albino",
    "BREEDER m0 ghost f0 fresh lily",
  ])

  best = "  ghost x lily: 1 in 2 eggs, 1 each, inbreeding 0\n"
  expect send(edit state, "PLAN albino IN 2") == "{best}  left out as too tangled: 3\nOK 1 pair"
  expect send(edit state, "PLAN albino snow IN 2") == "OK 0 pairs"

  send_ok(edit state, "UNHEALTHY super enigma")
  expect send(edit state, "PLAN albino IN 2")
    == "{best}  left out as unhealthy: 1\n  left out as too tangled: 2\nOK 1 pair"
}

test "two suspects of whom only one can have the gene have no chance, so aren't counted" {
  var state = rack([
    "ANIMAL pa male snow",
    "ANIMAL ma female snow",
    "ANIMAL son male sire pa dam ma",
    "ANIMAL pip male sire son albino",
    "BREEDER pa ma",
    "UNHEALTHY {each("super snow", "albino")}",
  ])
  expect send(edit state, "PLAN albino IN 4") == "OK 0 pairs"

  send_ok(edit state, "UNHEALTHY het albino")
  expect send(edit state, "PLAN het albino IN 4") == "  left out as unhealthy: 1\nOK 0 pairs"
}

test "many breeders don't tangle a pair whose own trial isn't tangled" {
  var state = founders(30)
  for at in 0..30 { send_ok(edit state, "BREEDER m{at} f{at}") }

  reply = send(edit state, "PLAN albino IN 4")
  expect reply.starts_with("  m0 x f0: 175/1024 in 4 eggs, 1/16 each, inbreeding 0\n")
  expect reply.ends_with("inbreeding 0\nOK 900 pairs")
}

test "among suspects, a plan offers and leaves out just the pairs that their trials would" {
  var rng = random.new(1), refused = 0, offered = 0
  (wanted, gift) = each(("het albino", "  albino: "), ("albino", " visual"))
  mark = each("het albino", "albino")
  for _ in 0..100 {
    var state = rack([])
    add_surprising_family(edit state, edit rng)
    send_ok(edit state, "BREEDER g0 g1 g2 g3 g4 g5 g6 g7 g8 g9")
    trials = [0, 2, 4, 6, 8].flat_map(sire => [1, 3, 5, 7, 9].map(dam => "TRIAL g{sire} g{dam}"))
    hopeful = trials.filter(trial => send(edit state, trial).contains(gift))
    expect send(edit state, "PLAN {wanted} IN 1").contains("OK {hopeful.size} pair")

    send_ok(edit state, "UNHEALTHY {mark}")
    unhealthy = hopeful.count(trial => send(edit state, trial).starts_with("ERR unhealthy"))
    count = if unhealthy > 0 { "left out as unhealthy: {unhealthy}\n" } else { "" }
    expect send(edit state, "PLAN {wanted} IN 1")
      .contains("{count}OK {hopeful.size - unhealthy} pair")
    refused += unhealthy
    offered += hopeful.size - unhealthy
  }

  expect refused > 100 and (offered > 100) == (wanted != mark and mark == "albino")
}

test "MATES checks its number of eggs, then its animal, and then its traits" {
  var state = rack(["ANIMAL pa male"])
  for (words, refusal) in [
    ("bo albino IN 0", "usage: a plan is for 1 to 50 eggs"),
    ("bo tangerine IN 4", "missing: there is no animal called bo"),
    ("pa tangerine IN 4", "missing: there is no trait called tangerine"),
  ] {
    expect send(edit state, "MATES {words}") == "ERR {refusal}"
  }
}

test "a doubt is named whether or not the mate's family is too tangled" {
  set_time_limit(120s)
  var state = rack([])
  for at in 1..=barely_tangled_size {
    enter_all(edit state, ["m{at} male 50% het albino", "f{at} female 50% het albino"])
  }

  for i in 1..=barely_tangled_size {
    for j in 1..=barely_tangled_size { enter(edit state, "k{i}-{j} unsexed SIRE m{i} DAM f{j}") }
  }

  enter_all(edit state, ["mango male het albino", "lily female albino"])
  add_seven(edit state, "mango", "lily", "normal")
  expect send(edit state, "TRIAL mango f1") == """
      1 normal, not counting albino
      albino: left out, as the family is too tangled
      doubtful: mango's presumed het albino, which these odds still count
      no shared ancestors
    OK trial of mango x f1; CONFIRM opens a season
    """
  expect send(edit state, "BREEDER mango f1 lily") == "OK 3 breeders"
  expect send(edit state, "PLAN albino IN 2") == """
      mango x lily: 3/4 in 2 eggs, 1/2 each, inbreeding 0
      doubtful: mango's presumed het albino, which these odds still count
      left out as too tangled: 1
    OK 1 pair
    """
}

test "suspects of two surprises can both have the gene, but rival suspects of one can't" {
  var state = rack([
    "ANIMAL rex male snow",
    "ANIMAL ada female",
    "ANIMAL tom male SIRE rex DAM ada",
    "ANIMAL sol male SIRE tom albino",
    "ANIMAL max male",
    "ANIMAL bea female",
    "ANIMAL una female SIRE max DAM bea",
    "ANIMAL ivy female DAM una albino",
    "BREEDER rex ada bea",
  ])
  expect send(edit state, "BREEDERS") == """
      ada, female: normal, 50% possible het albino
      bea, female: normal, 50% possible het albino
      rex, male: snow, 50% possible het albino
    OK 3 breeders
    """
  expect send(edit state, "PLAN albino IN 2")
    == "  rex x bea: 7/64 in 2 eggs, 1/16 each, inbreeding 0\nOK 1 pair"

  expect send(edit state, "UNHEALTHY albino") == "OK albino is marked unhealthy"
  expect send(edit state, "TRIAL rex bea") == "ERR unhealthy: rex x bea could produce albino (1/16)"
  expect send(edit state, "TRIAL rex ada").ends_with("CONFIRM opens a season")
  expect send(edit state, "PLAN snow IN 1") == """
      rex x ada: 1/2 in 1 egg, 1/2 each, inbreeding 0
      left out as unhealthy: 1
    OK 1 pair
    """
  expect send(edit state, "PLAN albino IN 2") == "  left out as unhealthy: 1\nOK 0 pairs"
}
