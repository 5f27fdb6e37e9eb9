// Plays random dialogues against the real main, and checks every reply against model/.
import server/scenarios { close, power_loss, start, write_bytes }
import ./main
import ./model/book { Book }
import ./model/replies { Model }
import ./model/steps { Keeper, Step }

with scenarios

// The model doesn't give these lines. ancestry.tests checks the ones about shared ancestry.
fn is_skipped(line: Str) -> Bool {
  ["OK Gecko", "shared ancestor", "inbreeding coefficient"].any(words => line.contains(words))
}

// Returns the lines of the reply, without their indent.
fn send(line: Str) -> List<Text> {
  reply = write_bytes("keeper", "{line}\n", 10s).bytes().utf8_lossy()
  reply.lines().filter(it => not is_skipped(it)).map(it => "{it.trim()}")
}

fn check_reply(edit model: Model, step: Step, reply: [Text]) {
  expected = model.reply(step) catch refused {
    expect reply is [line] and refused.allows(line)
    return
  }

  for at, wordings in expected {
    expect wordings.has(reply.get(at) else "")

    // Lines that may come in any order still come once each.
    if wordings.size > 1 { expect reply.count(line => line == reply[at]) == 1 }
  }

  expect reply.size == expected.size
}

// Returns all that the server said, with a line "REOPEN" before each answer to that command.
// `next_turn` says what the keeper types, given the book as it stands and the turn's number.
fn play(seed: u64, next_turn: fn(edit Keeper, Book, Int) -> List<Step>) -> List<Text> {
  var keeper = Keeper(seed), model = Model(), heard = List<Text>()
  scenarios.run(main.main, settings: ["--port", "8090"], () => {
    for turn in 0..80 {
      steps = next_turn(edit keeper, model.book, turn)
      for step in steps {
        reply = send(step.line())
        check_reply(edit model, step, reply)
        if step is :reopen(_) { heard.push("REOPEN") }
        heard.append(reply)
        if keeper.one_in(50) {
          power_loss()
          start([])
          close("keeper")
          model.hang_up()
        }
      }
    }
  })

  heard
}

fn everyday(edit keeper: Keeper, book: Book, _turn: Int) -> List<Step> { keeper.next_steps(book) }

fn test_mating_first(edit keeper: Keeper, book: Book, turn: Int) -> List<Step> {
  if turn == 0 { keeper.test_mating() } else { keeper.next_steps(book) }
}

fn planning(edit keeper: Keeper, book: Book, _turn: Int) -> List<Step> {
  keeper.next_steps(book) + keeper.planning_steps(book)
}

fn doubted_plan_first(edit keeper: Keeper, book: Book, turn: Int) -> List<Step> {
  if turn > 0 { return planning(edit keeper, book, turn) }
  keeper.test_mating() + keeper.doubted_plan() + keeper.planning_steps(book)
}

fn reopening(edit keeper: Keeper, book: Book, _turn: Int) -> List<Step> {
  keeper.next_steps(book) + keeper.reopening_steps(book)
}

fn planning_and_reopening(edit keeper: Keeper, book: Book, turn: Int) -> List<Step> {
  planning(edit keeper, book, turn) + keeper.reopening_steps(book)
}

test "a whole dialogue agrees with the model, through power failures" (seed: u64) {
  _ = play(seed, everyday)
}

test "a dialogue that begins with a test mating agrees with the model too" {
  var heard = List<Text>()
  for seed in 0..12 { heard.append(play(u64(seed), test_mating_first)) }

  for words in [
    "presumed het albino (doubtful)",
    "presumed single-copy enigma (doubtful)",
    "1 (presumed, doubtful)",
    "0 (presumed, doubtful)",
    "doubtful: ash's",
    "doubtful: bo's",
    "can't be a hatchling's name",
  ] {
    expect heard.any(line => line.contains(words))
  }
}

test "the random dialogues reach each kind of reply" {
  var heard = List<Text>()
  for seed in 0..30 { heard.append(play(u64(seed), everyday)) }

  for words in [
    "proven het",
    "proven single-copy",
    "presumed het",
    "presumed super",
    "% possible het",
    "% possible super",
    "(proven by its parent",
    "(presumed), now 1 (proven by its offspring",
    "now 0 (proven by its offspring",
    "% visual",
    "albino eclipse enigma super snow",
    "is hatchling 4 of",
    "warning: in season 2",
    " more",
    ", closed, ",
    "season 1 is forgotten",
    "is no longer in season",
    "dropped: albino",
    "dropped: snow",
    "ERR closed",
    "ERR impossible",
    "ERR needed",
    "ERR unhealthy",
  ] {
    expect heard.any(line => line.contains(words))
  }
}

test "a dialogue with breeders and plans agrees with the model" (seed: u64) {
  _ = play(seed, planning)
}

test "the dialogues with plans reach each kind of line" {
  var heard = List<Text>()
  for seed in 0..8 {
    heard.append(
      if seed % 2 == 0 { play(u64(seed), doubted_plan_first) } else { play(u64(seed), planning) }
    )
  }

  kinds = [
    " in 1 egg, ",
    "% in 50 eggs, ",
    "each, inbreeding 1/4",
    "is open",
    "which these odds still count\nOK 1 pair",
    "left out as unhealthy: 2",
    "OK 6 pairs",
    "to be a breeder",
    "to have mates",
  ]
  all = heard.join("\n")
  expect kinds.filter(words => not all.contains(words)) == []
}

test "a dialogue that reopens seasons agrees with the model" (seed: u64, plans: Bool) {
  _ = if plans { play(seed, planning_and_reopening) } else { play(seed, reopening) }
}

test "the dialogues that reopen seasons reach each answer to REOPEN" {
  var heard = List<Text>()
  for seed in 0..8 { heard.append(play(u64(seed), reopening)) }

  all = heard.join("\n")
  kinds = [
    "REOPEN\nOK season 2",
    "REOPEN\nwarning",
    "REOPEN\nERR exists",
    "REOPEN\nERR missing",
    "REOPEN\nERR unhealthy",
  ]
  expect kinds.filter(words => not all.contains(words)) == []
}
