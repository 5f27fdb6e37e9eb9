// Holds the dialogue on one connection. A write is confirmed only once it's on disk.
import cores
import error
import net
import server/listener
import server/rules
import server/saved_state
import ./commands
import ./health
import ./notebook { Notebook }
import ./protocol { Command, Request }
import ./reply { Refusal, Reply }
import ./reports
import ./state { database }

const max_line_size = 4_096

pub const options: listener.Options = listener.Options {
  idle_timeout: 30m,  // A person is typing, between trips to the racks.
  request_read_timeout: 2m,
  shutdown_timeout: 4s,
}

pub fn handle_connection(edit connection: listener.Connection) {
  connection.send("OK Gecko Pairing Notebook; HELP lists the commands\n")
  var has_sent_command = false

  // What CONFIRM would do. Any refusal clears it, so that a mistyped trial can't leave an earlier
  // one to be confirmed in its place.
  var pending: Command? = none
  loop {
    connection.mark_idle()
    line = connection.read_line(max_line_size)
    if line.trim().is_empty() { continue }

    request = protocol.parse(line) catch refusal {
      pending = none
      connection.send(refusal.text())

      // A client that opens with something else may be speaking another protocol, so its later
      // lines mustn't run. After a real command, it's only a typing mistake.
      if refusal.reason is :unknown and not has_sent_command { return }
      continue
    }

    has_sent_command = true
    connection.flush()
    text = respond(request, edit pending).text() catch refusal {
      pending = none
      refusal.text()
    }

    connection.send(text)
    if request is :quit { return }
  }
}

fn respond(request: Request, edit pending: Command?) -> Reply {
  // A write is answered as its one save is, and nothing else saves.
  claim save.calls.size <= 1
  claim if request is :command(_) | :confirm {
    succeeds == (save returned _)
  } else {
    save never called
  }

  match request {
    :query(query) => {
      book = Notebook.of(database.state())

      // A large family takes a while to work through, and other connections shouldn't wait for it.
      reply = cores.compute(() => reports.answer(book, query))
        else fail Refusal(:down, "the server is stopping")
      if query is :trial(first, second, _) { pending = :open_season(first, second) }
      reply
    }
    :command(command) => save(command)
    :confirm =>
      save(pending.take() else fail Refusal(:missing, "no trial is open; begin with TRIAL"))
    :help => Reply {
      summary: "a morph is like: super snow, het albino, 2/3 het eclipse",
      lines: protocol.usages,
    }
    :quit => Reply { summary: "goodbye" }
  }
}

fn save(command: Command) -> Reply {
  // The reply is OK exactly when the store says that the change is on disk.
  claim succeeds == (saved_state.Database.change returned _)
  claim saved_state.Database.change.calls.size <= 1

  (event, book) = database.change(rules.no_caller(), (state, _) => {
    // This can't be one of the State's rules, since those can't call the code that works out odds.
    claim if succeeds { health.clears_new_seasons(old state, state) }

    commands.run(edit state, command)
  }) catch error.Error(failure) {
    Log.line("can't save a change: {failure}")
    if failure.had_no_effect() { fail Refusal(:down, "that wasn't saved; try again later") }
    fail Refusal(:down, "that may or may not have been saved; it's safe to send it again")
  }

  // The change is on disk by now, so the reply is OK even if its details are cut short. It still
  // tells of any loss, which she couldn't ask about later.
  details = cores.compute(() => reports.announce(book, event)) catch _ {
    panic("an event only names records that were saved")
  }

  details else Reply { summary: "that is saved", lines: reports.losses(event) }
}

pub fn send_goodbye(socket: net.Conn, reason: listener.EndReason) {
  refusal = match reason {
    :full => Refusal(:down, "the server is busy")
    :too_long => Refusal(:usage, "a line has at most {max_line_size} bytes")
    :draining | :idle | :stopped(_) | :closed | :aborted => return
  }

  _ = Net.write(socket, refusal.text())
}
