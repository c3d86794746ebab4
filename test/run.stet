// Checks the built server, on real sockets, with many callers and the largest heat that it allows.
import exec
import net
import settings
import unix

const others = [
  "Fe", "Co", "Cr", "Mo", "W", "Nb", "Ti", "Al", "Cu", "Mn", "Si", "Mg", "C", "O", "N",
]

// Each lot has every element, and is rich in one of them.
fn stock_line(lot: Int) -> Text {
  shares = others.map(
    symbol => "{symbol}={if symbol == others[lot % others.size] { 6 + lot % 40 } else { 1 }}"
  )
  "STOCK lot-{lot} 1000000 Ni={80 - lot % 40} {shares.join(" ")}\n"
}

// Sends a request that has a one-line reply, and checks how the reply begins.
fn ask(client: net.Conn, request: Str, expected: Str = "OK") {
  client.add("{request}\n".bytes)
  var reply = List<u8>()
  while not reply.ends_with("\n") {
    reply.extend(client.next() else panic("no reply to {request}"))
  }

  if not reply.starts_with(expected) { panic("{request}: {reply.utf8_lossy()}") }
}

// A last line with no newline gets no reply, and isn't carried out.
fn leave_line_unfinished(port: net.Port) {
  client = net.connect("127.0.0.1", port)
  client.add("NEW\nSTOCK ni 100 Ni=100".bytes)
  Net.shutdown(client)
  var replies = List<u8>()
  while client.next() is some(bytes) { replies.extend(bytes) }

  if replies != "OK\n" { panic("an unfinished line: {replies.utf8_lossy()}") }
  ask(net.connect("127.0.0.1", port), "SHELF", "OK lines=0\n")
}

// It has every material to choose from, a limit on every element, and the longest melt-down.
fn ask_for_largest_charge(client: net.Conn) {
  for lot in 0..100 { ask(client, "PRICE lot-{lot} {1_000_000 - 9_999 * lot}") }

  ask(client, "TARGET Ni=50..90 {others.map(it => "{it}=0.0001..9").join(" ")}")
  steps = "40:675 40:675 13:675 13:675 12:675 12:675 12:675 12:675"
  ask(client, "CHARGE 21000 {steps} LATE=Mg,O", "OK add=lot-")
}

fn run_largest_heat(client: net.Conn) {
  ask(client, "OPEN OUTER")
  for lot in 0..100 { ask(client, "LOAD lot-{lot} 250") }

  ask(client, "LOAD lot-0 0.001", "ERR overfill")
  for request in [
    "CLOSE OUTER", "OPEN INNER", "DROP", "PUMP CHAMBER", "POWER 13", "WAIT 3600", "WAIT 3600",
    "ARGON 1000",
  ] {
    ask(client, request)
  }

  for _ in 0..200 { ask(client, "SAMPLE") }

  ask(client, "WAIT 3600")
  ask(client, "ESTIMATE", "OK sample=200 age=3600 ")
  ask(
    client,
    "TARGET W=6..7 {others.filter(it => it != "W").map(it => "{it}=0.0001..9").join(" ")}",
  )
  ask(client, "TRIM 3600", "OK add=lot-")
  ask(client, "TARGET W=60..70")
  ask(client, "TRIM 3600", "ERR no_trim blocked_by=W\n")
  ask(client, "READY", "OK ready=no why=stale_result,outside_limits low=W\n")
  ask(client, "POUR", "ERR stale_result")
  ask(client, "POUR OVERRIDE")
  ask(client, "COST", "OK cost=12626237.5\n")
}

// It has as many portions as fit in a line of 8,192 bytes, and every sample's result comes back.
fn make_longest_addition(client: net.Conn) {
  ask(client, "NEW")
  for lot in 0..99 { ask(client, stock_line(lot).trim_end()) }

  for request in ["STOCK z 2792 Ni=100", "ADD lot-0:24000", "POWER 40", "WAIT 3600"] {
    ask(client, request)
  }

  for _ in 0..200 { ask(client, "SAMPLE") }

  ask(client, "WAIT 299")
  longest = "ADD {"z:1,".repeat(2_046)}z:10"
  ask(client, longest, "OK time=3959\n")
  ask(client, "ESTIMATE", "OK sample=200 age=329 ")
  ask(client, "ADD z:736,z:0.001", "ERR not_enough")
  ask(client, "ADD z:736", "OK time=3989\n")
  ask(client, "{longest}0", "ERR line_too_long")
}

fn main() {
  program = Env.get("PROGRAM") else panic("PROGRAM isn't set")
  port = settings.port("PORT") else panic("PORT isn't set")
  command = exec.any_program(program, ["--listen", "127.0.0.1:{port}"])
  :started(server) = exec.start(command, exec.Start { output: :pipe, error: :inherit })
    else panic("the server didn't start")
  if Exec.stream(server, :output)?.next() is none { panic("the server didn't start") }

  leave_line_unfinished(port)

  var clients = List<net.Conn>()
  for _ in 0..100 { clients.push(net.connect("127.0.0.1", port)) }
  for lot, client in clients { client.add(stock_line(lot).bytes) }
  for client in clients {
    if (client.next() else []) != "OK\n" { panic("a material was refused") }
  }

  ask_for_largest_charge(clients[0])
  run_largest_heat(clients[0])
  make_longest_addition(clients[0])

  // On Windows, :term is a kill.
  stopped = exec.stop(server, :term, 10s)
  if stopped is not :exited(0) and Process.system() is not :windows {
    panic("the server didn't stop cleanly")
  }
}
