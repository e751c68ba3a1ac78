// Handles one connection: it signs the caller in, and then answers each line.
import error
import net
import tasks
import server/listener
import ./commands
import ./protocol
import ./rejection { Rejection }
import ./roster { Caller, Roster }
import ./solver

const max_line_size = 1_024

// Enough to list every pair of the largest array. It's held while LINKS waits for its fit, so
// OBSERVATIONS reserves none, or it could wait for a fit too.
const links_reply_memory = 16 << 20

pub const options: listener.Options = listener.Options {
  idle_timeout: 1h,  // An agent may have nothing to say between observations.
  request_read_timeout: 30s,
  shutdown_timeout: 4s,
  files_per_connection: 0,
  // A full array that reports only noise is slow to fit.
  limits: tasks.Limits { cpu: :per_slice(2m) },
}

pub fn handle_connection(edit connection: listener.Connection, array: Roster) {
  // Each request is run for whoever signed in on this connection.
  claim before commands.run(_, acting, _) {
    last Roster.sign_in returned some(found) and found == acting
  }

  // A question may wait for memory or a fit, and no earlier reply waits with it.
  claim before listener.Connection.reserve_memory(_, _) { has_flushed_every_reply() }
  claim before solver.consensus(_) { has_flushed_every_reply() }

  hello = protocol.parse_hello(next_line(edit connection))
    else return connection.send("ERR hello_first\n")
  caller = array.sign_in(connection.socket, hello) else return connection.send("ERR denied\n")
  connection.send("OK {caller.name()}\n")

  loop {
    line = next_line(edit connection)
    request = protocol.parse(line) catch reason {
      connection.send("ERR {reason.name}\n")

      // The client may be speaking another protocol, so its later lines mustn't run as commands.
      if reason is :unknown_command { return }
      continue
    }

    // Replies are held back only through a run of writes. If the agent has hung up, sending them
    // ends the connection, and loses the reports that haven't been read. So a short run survives
    // that, but a long one may not: an agent has to read its replies before it hangs up.
    if request.is_question() { connection.flush() }
    if request is :links(_) { connection.reserve_memory(links_reply_memory) }
    connection.send("{respond(array, caller, request)}\n")
    if request.is_question() { connection.flush() }
  }
}

spec fn has_flushed_every_reply() -> Bool {
  after listener.Connection.send(_, _) returned _ { listener.Connection.flush returned _ }
}

fn respond(array: Roster, caller: Caller, request: protocol.Request) -> Text {
  commands.run(array, caller, request) catch e {
    match e {
      Rejection(reason) => "ERR {reason.name}"
      error.Error(failure) => {
        Log.line("can't save a change: {failure}")
        "ERR down"
      }
    }
  }
}

fn next_line(edit connection: listener.Connection) -> List<u8> {
  connection.mark_idle()  // A shutdown doesn't wait for a connection that is between requests.
  connection.read_line(max_line_size)
}

pub fn send_goodbye(socket: net.Conn, reason: listener.EndReason) {
  match reason {
    :full => _ = Net.write(socket, "ERR busy\n")
    :too_long => _ = Net.write(socket, "ERR too_long\n")
    :draining | :idle | :stopped(_) | :closed | :aborted => {}
  }
}
