// Plays random dialogues against the real main, and checks every reply against model/.
import server/scenarios { close, power_loss, start, write_bytes }
import ./main
import ./model/replies { Model }
import ./model/steps { Keeper, Step }

with scenarios

// Returns the lines of the reply, without their indent or any greeting.
fn send(line: Str) -> List<Text> {
  reply = write_bytes("keeper", "{line}\n", 10s).bytes().utf8_lossy()
  reply.lines().filter(it => not it.starts_with("OK Gecko")).map(it => "{it.trim()}")
}

fn check_reply(edit model: Model, step: Step, reply: [Text]) {
  expected = model.reply(step) catch refused {
    expect reply is [line] and refused.reasons.any(reason => line.starts_with("ERR {reason}"))
    return
  }

  for at, wordings in expected { expect wordings.has(reply.get(at) else "") }
  expect reply.size == expected.size
}

// Returns all that the server said.
fn play(seed: u64) -> List<Text> {
  var keeper = Keeper(seed), model = Model(), heard = List<Text>()
  scenarios.run(main.main, settings: ["--port", "8090"], () => {
    for _ in 0..60 {
      for step in keeper.next_steps(model.book) {
        reply = send(step.line())
        check_reply(edit model, step, reply)
        heard.append(reply)
        if keeper.one_in(50) {
          power_loss()
          start([])
          close("keeper")
        }
      }
    }
  })

  heard
}

test "a whole dialogue agrees with the model, through power failures" (seed: u64) { _ = play(seed) }
