// Plays random dialogues against the real main, and checks every reply against model/.
import server/scenarios { close, power_loss, start, write_bytes }
import ./main
import ./model/replies { Model }
import ./model/steps { Keeper, Step }

with scenarios

// The model doesn't give these lines. ancestry.tests checks the ones about shared ancestry.
fn is_skipped(line: Str) -> Bool {
  ["OK Gecko", "shared ancestor", "inbreeding coefficient"].any(words => line.contains(words))
}

// Returns the lines of the reply, without their indent.
fn send(line: Str) -> List<Text> {
  reply = write_bytes("keeper", "{line}\n", 10s).bytes().utf8_lossy()
  reply.lines().filter(it => not is_skipped(it)).map(it => "{it.trim()}")
}

fn check_reply(edit model: Model, step: Step, reply: [Text]) {
  expected = model.reply(step) catch refused {
    expect reply is [line] and refused.allows(line)
    return
  }

  for at, wordings in expected {
    expect wordings.has(reply.get(at) else "")

    // Lines that may come in any order still come once each.
    if wordings.size > 1 { expect reply.count(line => line == reply[at]) == 1 }
  }

  expect reply.size == expected.size
}

// Returns all that the server said, with a line "REOPEN" before each answer to that command.
fn play(
  seed: u64,
  begins_with_test_mating: Bool = false,
  plans: Bool = false,
  reopens: Bool = false,
) -> List<Text> {
  var keeper = Keeper(seed), model = Model(), heard = List<Text>()
  scenarios.run(main.main, settings: ["--port", "8090"], () => {
    for turn in 0..80 {
      is_opening = turn == 0 and begins_with_test_mating
      var steps = if is_opening { keeper.test_mating() } else { keeper.next_steps(model.book) }
      if plans and is_opening { steps.append(keeper.doubted_plan()) }
      if plans { steps.append(keeper.planning_steps(model.book)) }
      if reopens { steps.append(keeper.reopening_steps(model.book)) }

      for step in steps {
        reply = send(step.line())
        check_reply(edit model, step, reply)
        if step is :reopen(_) { heard.push("REOPEN") }
        heard.append(reply)
        if keeper.one_in(50) {
          power_loss()
          start([])
          close("keeper")
          model.hang_up()
        }
      }
    }
  })

  heard
}

test "a whole dialogue agrees with the model, through power failures" (seed: u64) { _ = play(seed) }

test "a dialogue that begins with a test mating agrees with the model too" {
  var heard = List<Text>()
  for seed in 0..12 { heard.append(play(u64(seed), begins_with_test_mating: true)) }

  for words in [
    "presumed het albino (doubtful)",
    "presumed single-copy enigma (doubtful)",
    "1 (presumed, doubtful)",
    "0 (presumed, doubtful)",
    "doubtful: ash's",
    "doubtful: bo's",
    "can't be a hatchling's name",
  ] {
    expect heard.any(line => line.contains(words))
  }
}

test "the random dialogues reach each kind of reply" {
  var heard = List<Text>()
  for seed in 0..30 { heard.append(play(u64(seed))) }

  for words in [
    "proven het",
    "proven single-copy",
    "presumed het",
    "presumed super",
    "% possible het",
    "% possible super",
    "(proven by its parent",
    "(presumed), now 1 (proven by its offspring",
    "now 0 (proven by its offspring",
    "% visual",
    "albino eclipse enigma super snow",
    "is hatchling 4 of",
    "warning: in season 2",
    " more",
    ", closed, ",
    "season 1 is forgotten",
    "is no longer in season",
    "dropped: albino",
    "dropped: snow",
    "ERR closed",
    "ERR impossible",
    "ERR needed",
    "ERR unhealthy",
  ] {
    expect heard.any(line => line.contains(words))
  }
}

test "a dialogue with breeders and plans agrees with the model" (seed: u64) {
  _ = play(seed, plans: true)
}

test "the dialogues with plans reach each kind of line" {
  var heard = List<Text>()
  for seed in 0..8 {
    heard.append(play(u64(seed), begins_with_test_mating: seed % 2 == 0, plans: true))
  }

  kinds = [
    " in 1 egg, ",
    "% in 50 eggs, ",
    "each, inbreeding 1/4",
    "is open",
    "which these odds still count\nOK 1 pair",
    "left out as unhealthy: 2",
    "OK 6 pairs",
    "to be a breeder",
    "to have mates",
  ]
  all = heard.join("\n")
  expect kinds.filter(words => not all.contains(words)) == []
}

test "a dialogue that reopens seasons agrees with the model" (seed: u64, plans: Bool) {
  _ = play(seed, plans: plans, reopens: true)
}

test "the dialogues that reopen seasons reach each answer to REOPEN" {
  var heard = List<Text>()
  for seed in 0..8 { heard.append(play(u64(seed), reopens: true)) }

  all = heard.join("\n")
  kinds = [
    "REOPEN\nOK season 2",
    "REOPEN\nwarning",
    "REOPEN\nERR exists",
    "REOPEN\nERR missing",
    "REOPEN\nERR unhealthy",
  ]
  expect kinds.filter(words => not all.contains(words)) == []
}
