import ./dialogue {
  breeding_group, confirm, confirm_ok, enter, rack, send, send_all, send_ok, state_after,
}
import ./records { Trait }

test "traits are defined once, and listed by name" {
  var state = state_after(["TRAIT Snow Blended", "trait albino recessive"])
  expect send(edit state, "TRAIT SNOW dominant")
    == "ERR exists: there is already a trait called snow"
  expect send(edit state, "TRAITS") == "  albino: recessive\n  snow: blended\nOK 2 traits"
}

test "a badly worded trait is told what's wrong" {
  var state = State {}
  for (line, message) in [
    ("TRAIT snow", "TRAIT name dominant|recessive|blended"),
    ("TRAIT snow white", "a trait is dominant, recessive or blended"),
    ("TRAIT het recessive", "het can't be a trait's name"),
    ("TRAIT 50 recessive", "a trait's name begins with a letter"),
    ("TRAIT w&y dominant", "a name is 1 to 40 of a-z, 0-9, - and _"),
  ] {
    expect send(edit state, line) == "ERR usage: {message}"
  }
}

test "a trait can't be named with a word that labels use" {
  var state = State {}
  label =
    "normal super proven single-copy presumed doubtful under possible het chance unknown unsexed"
  for word in label.words() {
    expect send(edit state, "TRAIT {word} dominant") == "ERR usage: {word} can't be a trait's name"
  }
}

test "a trait that was already called doubtful can still be used, and forgotten" {
  var state = State {}
  state.traits.insert("doubtful", Trait { mode: :recessive })
  expect send(edit state, "ANIMAL x male het doubtful")
    == "  x, male: normal, presumed het doubtful\nOK x is recorded"
  expect send(edit state, "FORGET ANIMAL x") == "OK x is forgotten"
  expect send(edit state, "FORGET TRAIT doubtful") == "OK doubtful is forgotten"
}

test "the notebook has room for 32 traits" {
  var state = State {}
  for number in 0..32 {
    expect send(edit state, "TRAIT t{number} blended").starts_with("OK")
  }

  expect send(edit state, "TRAIT more blended") == "ERR full: the notebook has room for 32 traits"
}

test "animals are listed by name, with their looks" {
  var state = rack(["ANIMAL Zed male super snow, albino", "ANIMAL amy female normal"])
  expect send(edit state, "ANIMALS")
    == "  amy, female: normal\n  zed, male: albino super snow\nOK 2 animals"
  expect send(edit state, "LABEL amy") == "  amy, female: normal\nOK 1 label"
  expect send(edit state, "LABEL amy bo") == "ERR missing: there is no animal called bo"
}

test "an animal that can't be right is refused, and told why" {
  var state =
    rack(["ANIMAL pa male albino", "ANIMAL ma female albino", "ANIMAL ice male super snow"])
  for (words, refusal) in [
    ("pa female", "exists: there is already an animal called pa"),
    ("x boy", "usage: an animal is male, female or unsexed"),
    ("x male sire bo", "missing: there is no animal called bo"),
    ("x male sire ma", "sex: ma has to be male to be a sire"),
    ("x male dam pa", "sex: pa has to be female to be a dam"),
    ("x male sire x", "impossible: x would be its own ancestor"),
    (
      "x male dam ma sire pa",
      "impossible: x (not albino) can't come from pa (albino) and ma (albino)",
    ),
    ("x male sire ice", "impossible: x (not snow) can't come from ice (super snow)"),
    (
      "x male sire pa het eclipse",
      "usage: what x hides is worked out from its parents, so state it on them",
    ),
    ("x male blue", "missing: there is no trait called blue"),
    ("x male het snow", `usage: snow is blended, so leave out "het"`),
    ("x male super albino", `usage: albino is recessive, so leave out "super"`),
    ("x male 1/2 super snow", "usage: super snow can be seen, so it takes no chance"),
    ("x male albino het albino", "usage: albino is mentioned twice"),
    ("x male het", "usage: het is followed by a trait"),
    ("x male 50% albino", "usage: a chance is followed by het or super, and a trait"),
    ("x male 50%", "usage: a chance is followed by het or super, and a trait"),
  ] {
    expect send(edit state, "ANIMAL {words}") == "ERR {refusal}"
  }
}

test "a chance is from 0 to 1" {
  var state = rack([])
  chance = each("101%", "3/2", "0/0", "1/1000001", "1", "1/", "0.5", "99999999999999999999%")
  expect send(edit state, "ANIMAL x male {chance} het albino")
    .starts_with("ERR usage: a chance is like")
}

fn proven_pair() -> State {
  var state = rack(["ANIMAL pa male albino", "ANIMAL ma female 50% het albino"])
  confirm_ok(edit state, "pa", "ma")
  expect send(edit state, "HATCH 1 pip albino").contains("ma, female: normal, proven het albino")
  state
}

test "a proof is withdrawn when the record behind it is corrected" {
  (corrections, chance, brood) = each(
    ("MORPH pip normal", "33%", "1 hatchling"),
    ("FORGET ANIMAL pip", "50%", "0 hatchlings"),
    ("PARENTS pip unknown\nPARENTS pip sire pa", "50%", "0 hatchlings"),
    ("PARENTS pip unknown", "50%", "0 hatchlings"),
  )
  var state = proven_pair()
  send_all(edit state, corrections.lines())

  page = send(edit state, "SEASON 1")
  expect page.contains("ma, female: normal, {chance} possible het albino\n")
    and page.ends_with(brood)
}

test "a correction can't contradict the other records, or remove what they need" {
  var state = proven_pair()
  expect send(edit state, "SEX pip male") == "  pip, male: albino\nOK pip is recorded"
  send_ok(edit state, "UNHEALTHY super enigma")
  for (line, refusal) in [
    ("SEX pa female", "sex: pa has to be male to be a sire"),
    ("SEX bo female", "missing: there is no animal called bo"),
    (
      "MORPH pa super snow",
      "impossible: pip (not snow) can't come from pa (super snow) and ma (not snow)",
    ),
    ("PARENTS pa sire pip", "impossible: pa would be its own ancestor"),
    (
      "PARENTS ma sire pa",
      "usage: what ma hides is worked out from its parents, so state it on them",
    ),
    ("PARENTS pip pa ma", "usage: PARENTS name [SIRE name] [DAM name], or PARENTS name UNKNOWN"),
    ("FORGET ANIMAL ma", "needed: the record of season 1 mentions ma"),
    ("FORGET SEASON 1", "needed: the record of pip mentions season 1"),
    ("FORGET TRAIT albino", "needed: the record of ma mentions albino"),
    ("FORGET TRAIT enigma", "needed: the record of unhealthy super enigma mentions enigma"),
    ("FORGET UNHEALTHY enigma", "missing: enigma isn't marked unhealthy"),
  ] {
    expect send(edit state, line) == "ERR {refusal}"
  }
}

fn albino_dams_hatchling() -> State {
  var state = rack([
    "ANIMAL mango male",
    "ANIMAL rex male",
    "ANIMAL ghost male albino",
    "ANIMAL lily female albino",
    "UNHEALTHY albino",
  ])
  confirm_ok(edit state, "mango", "lily")
  expect send(edit state, "HATCH 1 pip female").ends_with("hatchling 1 of season 1")
  state
}

test "correcting one parent keeps the other, and says when it ends a place in a season" {
  var state = albino_dams_hatchling()
  label = "  pip, female: normal, proven het albino\n"
  expect send(edit state, "PARENTS pip SIRE mango") == "{label}OK pip is recorded"
  expect send(edit state, "SEASON 1").ends_with("1 hatchling")

  expect send(edit state, "PARENTS pip SIRE rex")
    == "{label}  pip is no longer in season 1\nOK pip is recorded"
  expect send(edit state, "SEASON 1").ends_with("0 hatchlings")
  expect send(edit state, "SHOW pip").contains("  sire: rex\n  dam: lily\n")
  expect send(edit state, "TRIAL ghost pip")
    == "ERR unhealthy: ghost x pip could produce albino (1/2)"

  expect send(edit state, "PARENTS pip UNKNOWN") == "  pip, female: normal\nOK pip is recorded"
  send_ok(edit state, "PARENTS pip DAM lily")
  expect send(edit state, "SHOW pip").starts_with("{label}  dam: lily\n  chance")
}

test "a correction of one parent is judged with the other in place" {
  var state = rack([
    "ANIMAL tom male snow",
    "ANIMAL rex male",
    "ANIMAL dot female",
    "ANIMAL ivy female snow",
    "ANIMAL kit unsexed SIRE tom DAM dot snow",
  ])
  expect send(edit state, "PARENTS kit SIRE rex")
    == "ERR impossible: kit (snow) can't come from rex (not snow) and dot (not snow)"
  expect send(edit state, "SHOW kit").contains("  sire: tom\n  dam: dot\n")

  for parent in ["DAM ivy", "SIRE rex"] {
    expect send(edit state, "PARENTS kit {parent}").ends_with("OK kit is recorded")
  }

  expect send(edit state, "SHOW kit").contains("  sire: rex\n  dam: ivy\n")
}

test "a new morph names each trait that it drops" {
  var state = rack(["ANIMAL mango male snow, het albino"])
  albino = "  dropped: albino, which the new morph leaves out\n"
  snow = "  dropped: snow, which the new morph leaves out\n"
  for (morph, label, dropped) in [
    ("snow, 50% het albino", "snow, 50% possible het albino", ""),
    ("50% het albino", "normal, 50% possible het albino", "{snow}"),
    ("super snow, albino", "albino super snow", ""),
    ("snow, het albino", "snow, presumed het albino", ""),
    ("normal", "normal", "{albino}{snow}"),
  ] {
    expect send(edit state, "MORPH mango {morph}")
      == "  mango, male: {label}\n{dropped}OK mango is recorded"
  }
}

test "a trait that's both shown and stated is dropped once, between the label and any warning" {
  var state = rack(["ANIMAL pa male snow, 1/3 super enigma, 0% het eclipse", "ANIMAL ma female"])
  confirm_ok(edit state, "pa", "ma")
  send_ok(edit state, "UNHEALTHY snow")
  expect send(edit state, "MORPH pa snow") == """
      pa, male: snow
      dropped: eclipse, which the new morph leaves out
      dropped: enigma, which the new morph leaves out
      warning: in season 1, pa x ma could produce snow
    OK pa is recorded
    """
}

test "what nothing needs can be forgotten once, and a season's number isn't used again" {
  var state = proven_pair()
  send_ok(edit state, "UNHEALTHY super enigma")
  for record in ["ANIMAL pip", "SEASON 1", "UNHEALTHY super enigma", "TRAIT enigma"] {
    expect send(edit state, "FORGET {record}").ends_with("is forgotten")
    expect send(edit state, "FORGET {record}").starts_with("ERR missing")
  }

  expect confirm(edit state, "pa", "ma").starts_with("OK season 2")
}

test "breeders are added and retired, and one that's already as asked is no error" {
  var state = breeding_group()
  expect send(edit state, "BREEDER mango, mango") == "OK 5 breeders"
  expect send(edit state, "RETIRE ghost ghost lily") == "OK 4 breeders"
  expect send(edit state, "TRIAL ghost fern").ends_with("CONFIRM opens a season")

  send_all(edit state, ["FORGET ANIMAL dot", "ANIMAL dot female"])
  expect send(edit state, "BREEDERS") == """
      fern, female: normal, presumed het albino
      kiwi, female: snow, 50% possible het albino
      mango, male: snow, presumed het albino
    OK 3 breeders
    """
  expect send(edit state, "RETIRE kiwi fern") == "OK 1 breeder"
}

test "one wrong name refuses a whole change to the breeders, and a breeder stays sexed" {
  var state = breeding_group()
  enter(edit state, "egg unsexed")
  for (line, refusal) in [
    ("BREEDER lily egg", "sex: egg has to be male or female to be a breeder"),
    ("BREEDER egg lily nobody", "missing: there is no animal called nobody"),
    ("RETIRE dot nobody", "missing: there is no animal called nobody"),
    ("SEX dot unsexed", "sex: dot has to be male or female to be a breeder"),
    ("BREEDER", "usage: BREEDER name..."),
    ("RETIRE", "usage: RETIRE name..."),
  ] {
    expect send(edit state, line) == "ERR {refusal}"
  }

  for line in ["SEX dot male", "MORPH dot snow", "PARENTS dot sire mango", "RETIRE egg"] {
    send_ok(edit state, line)
    expect send(edit state, "BREEDERS").ends_with("OK 5 breeders")
  }
}

test "the notebook has room for 100 breeders" {
  var state = State {}
  names = List.filled_by(101, at => "g{at}")
  for name in names { enter(edit state, "{name} female") }

  full = "ERR full: the notebook has room for 100 breeders"
  expect send(edit state, "BREEDER {names.join(" ")}") == full
  expect send(edit state, "BREEDER {names[..99].join(" ")}") == "OK 99 breeders"
  expect send(edit state, "BREEDER g0 g99 g99") == "OK 100 breeders"
  expect send(edit state, "BREEDER g100") == full
}

const vocabulary =
  "pa ma pip bo albino snow enigma het super sire dam male female 1 50% animal season"

test "whatever is typed gets an answer, and leaves a notebook that can be read" (
  lines: List<(u8, List<u8>)>,
  noise: Text,
) {
  var state = proven_pair()
  words = vocabulary.words().list()
  for (choice, picks) in lines {
    verb = protocol.usages[Int(choice) % protocol.usages.size].cut(' ').0
    if verb is "CONFIRM" | "HELP" | "QUIT" { continue }

    line = "{verb} {picks.map(pick => words[Int(pick) % words.size]).join(" ")}"
    _ = send(edit state, "{line} {noise}")
    _ = send(edit state, line)
    send_ok(edit state, "ANIMALS")
  }
}

test "a name has up to 40 letters, and is recorded in lower case" {
  var state = rack([])
  name = "a".repeat(40)
  expect send(edit state, "ANIMAL {"A".repeat(40)} male normal snow")
    == "  {name}, male: snow\nOK {name} is recorded"
  expect send(edit state, "ANIMAL {name}a male normal snow")
    == "ERR usage: a name is 1 to 40 of a-z, 0-9, - and _"
}
