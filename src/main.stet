// A server that turns pairwise delay measurements into a correction for each antenna. README.md has
// its settings and its protocol.
import cli
import net
import system
import tasks
import server/listener
import server/saved_state
import ./commands
import ./roster { Roster }
import ./solver { Solutions }
import ./state { database }
import ./talk

// Every change to the store is made by a request, so the claims on `commands.run` cover them all.
claim never uses saved_state.Database.change except [commands.run]

data Options is cli.Cli {
  listen: net.Address,   // where agents connect
  reference: Text,       // the antenna that a new observation lines up with
  scale: Text = "1",     // a new observation's scale: auto, or 1 to 20 in steps of 0.1
  step: Text = "0.001",  // the delay lines' step: 0.001 to 1000 ns
  data: cli.File?,       // the folder that holds the measurements (data by default)
}

fn serve(address: net.Address, array: Roster) {
  has_listened = listener.serve(
    address.host,
    address.port,
    talk.options,
    port => Console.line("listening on {address.line_with_port(port)}"),
    connection => talk.handle_connection(edit connection, array),
    talk.send_goodbye,
  )
  if not has_listened { tasks.quit(1) }
}

fn main() {
  system.private_file_modes()  // so that this machine's other users can't read what it saves
  options = cli.read<Options>("delay-consensus")
  array = roster.from_env(options.reference, options.scale, options.step)
  folder: Path = options.data?.path() else "data"
  with saved_state.Store = database.open_in(folder), Solutions = solver.Memory() {
    database.upkeep().run(() => serve(options.listen, array))
  }
}
