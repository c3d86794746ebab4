// furnace --listen HOST:PORT
//
// A simulated vacuum melting furnace with a line protocol. README.md lists the commands.
import cli
import net
import shared_state
import tasks
import server/listener
import ./commands
import ./furnace { Furnace }
import ./knowledge
import ./ledger { Ledger }
import ./promise
import ./talk { SharedFurnace }

// There's no way to pour but by a command that a connection's handler runs.
claim never uses Furnace.pour except [commands.run]
claim never uses commands.run except [talk.handle_connection]
claim never uses Ledger.pour except [Furnace.pour]

data Options is cli.Cli {
  listen: net.Address,  // where callers connect
}

// The exit code is 2 for a bad option, and 1 for any other failure.
fn main() {
  address = cli.read<Options>("furnace").listen
  with SharedFurnace = shared_state.new(Furnace()) {
    has_listened = listener.serve(
      address.host,
      address.port,
      talk.options,
      port => Console.line("listening on {address.line_with_port(port)}"),
      connection => talk.handle_connection(edit connection),
      talk.send_goodbye,
    )
    if not has_listened { tasks.quit(1) }
  }
}
