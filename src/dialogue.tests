// Helpers that carry out requests as talk.stet does, but with no network or disk.
import ./commands
import ./notebook { Notebook }
import ./protocol { Request }
import ./records { Name }
import ./reply { Reply }
import ./reports
import ./state { State }

pub fn send(edit state: State, line: Str) -> Text {
  request = protocol.parse(line) catch refusal { return refusal.text().trim_end() }
  carry_out(edit state, request)
}

// What CONFIRM does after a trial of these two.
pub fn confirm(edit state: State, first: Name, second: Name) -> Text {
  carry_out(edit state, :command(:open_season(first, second)))
}

// A refused request's draft is discarded.
fn carry_out(edit state: State, request: Request) -> Text {
  var draft = copy state
  reply = respond(edit draft, request) catch refusal { return refusal.text().trim_end() }
  state = draft
  reply.text().trim_end()
}

fn respond(edit state: State, request: Request) -> Reply {
  match request {
    :query(query) => reports.answer(Notebook.of(state), query)
    :command(command) => {
      (event, book) = commands.run(edit state, command)
      reports.announce(book, event)
    }
    else => panic("that request needs a connection")
  }
}

pub fn state_after(lines: [Str]) -> State {
  var state = State {}
  for line in lines { expect not send(edit state, line).starts_with("ERR") }

  state
}

// The same, in a notebook that begins with a few traits of each kind.
pub fn rack(lines: [Str]) -> State {
  traits = [
    "TRAIT albino recessive",
    "TRAIT eclipse recessive",
    "TRAIT enigma dominant",
    "TRAIT snow blended",
  ]
  state_after(traits[..] + lines)
}
