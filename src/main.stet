// geckos --port N [--data DIR]
//
// A gecko keeper's pairing notebook, as a dialogue over TCP. README.md lists the commands.
import cli
import net
import system
import tasks
import server/listener
import server/saved_state
import ./state { database }
import ./talk

// Only `save` makes a change, so its claims cover them all.
claim never uses saved_state.Database.change except [talk.save]
claim never uses saved_state.Database.write

data Options is cli.Cli {
  port: net.Port,   // where to listen, on this machine
  data: cli.File?,  // the folder that holds the notebook (data by default)
}

fn serve(port: net.Port) {
  has_listened = listener.serve(
    "127.0.0.1",
    port,
    talk.options,
    number => Console.line("listening on 127.0.0.1:{number}"),
    connection => talk.handle_connection(edit connection),
    talk.send_goodbye,
  )
  if not has_listened { tasks.quit(1) }
}

fn main() {
  system.private_file_modes()
  options = cli.read<Options>("geckos")
  folder: Path = options.data?.path() else "data"
  with saved_state.Store = database.open_in(folder) {
    database.upkeep().run(() => serve(options.port))
  }
}
