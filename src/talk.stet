// Handles one connection: it reads each line, carries it out, and sends the reply.
import cores
import net
import shared_state { SharedState }
import server/listener
import ./commands
import ./furnace { Furnace }
import ./protocol
import ./queries
import ./refusal { Refusal }

// Every caller works the same furnace. A command edits a draft of it, which is dropped if the
// command is refused.
pub shared port SharedFurnace = SharedState<Furnace>

// This holds the ADD for any proposal, even one that names every material in a full stock.
const max_line_size = 8_192

pub const options: listener.Options = listener.Options {
  idle_timeout: 1h,  // A person at a terminal may stop to think.
  request_read_timeout: 30s,
  shutdown_timeout: 4s,
}

pub fn handle_connection(edit connection: listener.Connection) {
  // A pour is overridden only if the line just read says so, ahead of any comment.
  claim before commands.run(_, command) {
    if command is :pour(true) {
      last listener.Connection.read_line returned line
        and protocol.says_pour_override(line.cut('#').0)
    }
  }

  loop {
    connection.mark_idle()  // A shutdown doesn't wait for a connection that is between requests.
    line = connection.read_line(max_line_size)
    (request, _comment) = line.cut('#')
    if request.trim().is_empty() { continue }

    reply = respond(request) catch refusal {
      // The caller may be speaking another protocol, so its later lines mustn't run as commands.
      if refusal is :unknown_command { return connection.send("ERR {refusal.name}\n") }
      "ERR {refusal.name}"
    }

    connection.send("{reply}\n")
  }
}

fn respond(line: [u8]) -> Text {
  claim before commands.run(_, command) {
    protocol.parse(line) returns :command(parsed) and parsed == command
  }

  match protocol.parse(line) {
    :query(query) if query is :trim(_) | :charge(_) => {
      // This can take a few seconds, so it works on a copy while other callers carry on.
      snapshot = shared_state.read(SharedFurnace, furnace => copy furnace)
      cores.compute(() => queries.answer(snapshot, query)) else fail Refusal.busy
    }
    :query(query) => shared_state.read(SharedFurnace, furnace => queries.answer(furnace, query))
    :command(command) =>
      shared_state.change(SharedFurnace, (furnace, _) => commands.run(edit furnace, command))
  }
}

pub fn send_goodbye(socket: net.Conn, reason: listener.EndReason) {
  match reason {
    :full => _ = Net.write(socket, "ERR busy\n")
    :too_long => _ = Net.write(socket, "ERR line_too_long\n")
    :draining | :idle | :stopped(_) | :closed | :aborted => {}
  }
}
