// These tests run the real main on a simulated network and clock.
import tasks
import server/scenarios { checkpoint, close, send_sigterm, write_bytes }
import ./rehearsal { field }
import ./stock { max_materials }

with scenarios

fn with_server(scenario: fn()) {
  scenarios.run(main, settings: ["--listen", "127.0.0.1:8090"], scenario)
}

// Sends requests on the named connection, which stays open, and returns the replies.
fn send(connection: Str, requests: Str) -> Text {
  write_bytes(connection, "{requests}\n", 1s).bytes().utf8_lossy().trim_end()
}

test "callers share one furnace, and comments and blank lines get no reply" {
  with_server(() => {
    expect send("ann", "# The stock\n\nSTOCK nickel 5 Ni=100  # pellets\r") == "OK"
    expect send("bo", "SHELF").starts_with("OK lines=1\nnickel on_shelf=5 ")
  })
}

test "a refusal keeps the connection open, unless the line isn't a command" {
  with_server(() => {
    reply = write_bytes("ann", "SHELF now\nHELLO\nSTOCK nickel 5 Ni=100\n", 1s)
    expect reply.bytes() == "ERR bad_arguments\nERR unknown_command\n"
    expect reply.is_closed()
    expect send("bo", "SHELF") == "OK lines=0"
  })
}

test "a line of over 8,192 bytes closes the connection" {
  with_server(() => {
    expect send("ann", "COST #".pad_end(8_192, 'x')) == "OK cost=0"
    reply = write_bytes("ann", "{"COST #".pad_end(8_193, 'x')}\n", 1s)
    expect reply.bytes() == "ERR line_too_long\n"
    expect reply.is_closed()
  })
}

// test/run.stet has a caller who closes only its sending side.
test "a last line with no newline isn't carried out" {
  with_server(() => {
    expect write_bytes("ann", "NEW\nSTOCK ni 100 Ni=100", 1s).bytes() == "OK\n"
    close("ann")
    expect send("bo", "SHELF") == "OK lines=0"
  })
}

test "a charge from 50 lots of returns can be pasted" {
  with_server(() => {
    lots = List.filled_by(60, at => "returns-lot-2027-{(at + 1).zero_pad(2)}")
    expect send("ann", "NEW\nTARGET Ni=70..80 Cr=20..30") == "OK\nOK"
    for at, lot in lots {
      expect send("ann", "STOCK {lot} 300 Ni=75 Cr=25\nPRICE {lot} {at + 1}") == "OK\nOK"
    }

    additions = lots[..50].map(lot => "{lot}:300").join(",")
    expect send("ann", "CHARGE 15000 0:1").starts_with("OK add={additions} cost=382.5 ")
    expect send("ann", "ADD {additions}") == "OK time=30"
    expect send("ann", "COST") == "OK cost=382.5"
  })
}

// Pastes the `add` of the proposal that this request gets, and returns how many portions it had.
fn paste_proposal(request: Str) -> Int {
  additions = field(send("ann", request), "add")
  expect send("ann", "ADD {additions}").starts_with("OK time=")
  additions.split(',').count()
}

test "any proposal can be pasted, however many lots it has and however long their names are" {
  set_time_limit(120s)
  (lots, name_size, is_charge) = (each(2, 30, max_materials), each(2, 20, 32), each(true, false))
  with_server(() => {
    names = List.filled_by(lots, at => at.zero_pad(name_size))
    for at, name in names {
      alloy = if at == 0 { "Ni=100" } else { "Cr=100" }
      expect send("ann", "STOCK {name} 249.999 {alloy}\nPRICE {name} {at}") == "OK\nOK"
    }

    if is_charge {
      expect send("ann", "TARGET Ni=1..") == "OK"
      expect paste_proposal("CHARGE {249 * lots} 0:1") == lots
    } else {
      expect send("ann", "ADD {names[0]}:249.999") == "OK time=30"
      expect send("ann", "TARGET Ni=..{(100.2 / F64(lots)).to_fixed(4)}") == "OK"
      expect paste_proposal("TRIM 30") == lots - 1
    }
  })
}

test "when callers stock the same name at once, only one gets it" {
  with_server(() => {
    replies = simulate(only: [], () => tasks.map_index(3, i => send("{i}", "STOCK a 5 Ni=100")))
    expect replies.sorted() == ["ERR name_taken", "ERR name_taken", "OK"]
  })
}

test "a shutdown doesn't wait for an idle caller" {
  with_server(() => {
    expect send("ann", "SHELF") == "OK lines=0"
    since = checkpoint()
    send_sigterm()
    expect since.exit_codes() == [0]
    expect checkpoint().at - since.at < 1000
  })
}

test "when callers open both doors at once, only one opens" {
  with_server(() => {
    replies =
      simulate(only: [], () => tasks.map(["INNER", "OUTER"], door => send(door, "OPEN {door}")))
    expect replies.sorted() == ["ERR other_door_open", "OK"]

    opened = if replies[0] == "OK" { "inner" } else { "outer" }
    expect send("ann", "STATUS").ends_with(" open_door={opened}")
  })
}

test "when callers load at once, they can't overfill the crucible between them" {
  with_server(() => {
    expect send("ann", "STOCK nickel 90000 Ni=100\nOPEN OUTER") == "OK\nOK"
    replies = simulate(only: [], () => tasks.map_index(3, i => send("{i}", "LOAD nickel 10000")))
    expect replies.sorted() == ["ERR overfill", "OK", "OK"]
  })
}

test "no other caller's request comes between the steps of an ADD" {
  with_server(() => {
    expect send("ann", "STOCK nickel 900 Ni=100") == "OK"
    before = send("ann", "STATUS")
    lines = ["ADD nickel:100,nickel:200", "STATUS", "UNLOAD", "DROP"]
    replies = simulate(only: [], () => tasks.map(lines, line => send(line, line)))
    after = send("ann", "STATUS")
    expect after.contains(" solid=300 melt=0 in_lock=0 ")
    expect replies[0] == "OK time=30" and (replies[1] == before or replies[1] == after)
    expect replies[2..] == ["ERR door_closed", "ERR door_closed"]
  })
}

test "when callers add at once, each is made whole or not at all" {
  with_server(() => {
    expect send("ann", "STOCK nickel 90000 Ni=100") == "OK"
    line = "ADD nickel:4000,nickel:6000"
    replies = simulate(only: [], () => tasks.map_index(3, i => send("{i}", line)))
    expect replies.sorted() == ["ERR overfill", "OK time=30", "OK time=60"]
    expect send("ann", "SHELF") == "OK lines=1\nnickel on_shelf=70000 in_lock=0 Ni=100"
    expect send("ann", "STATUS").ends_with(" open_door=none")
  })
}

fn melt_nickel() {
  charge = "STOCK nickel 900 Ni=100\nOPEN OUTER\nLOAD nickel 900\nCLOSE OUTER\nOPEN INNER\nDROP"
  expect send("ann", "{charge}\nPOWER 40\nWAIT 500").ends_with("OK time=500")
}

test "an override has to be spelled out, and not in a comment" {
  with_server(() => {
    melt_nickel()
    expect send("ann", "POUR # OVERRIDE") == "ERR no_target"
    expect send("ann", "POUR OVER\nPOUR OVERRIDE now") == "ERR bad_arguments\nERR bad_arguments"
    expect send("ann", " pour\tOverride  # I'm sure").starts_with("OK weight=")
  })
}

test "when callers pour at once, there's one ingot" {
  with_server(() => {
    melt_nickel()
    replies = simulate(only: [], () => tasks.map_index(2, i => send("{i}", "POUR OVERRIDE")))
    expect replies.sorted()[0] == "ERR crucible_empty"
    expect replies.sorted()[1].ends_with(" within_limits=none Ni=100")
  })
}

test "a trim that's asked for during a load counts all of that load or none of it" {
  with_server(() => {
    stock = "STOCK nickel 900 Ni=100\nSTOCK chromium 900 Cr=100\nTARGET Cr=9.75..15"
    charge = "OPEN OUTER\nLOAD nickel 900\nCLOSE OUTER\nOPEN INNER\nDROP\nCLOSE INNER\nOPEN OUTER"
    expect not send("ann", "{stock}\n{charge}").contains("ERR")
    replies =
      simulate(only: [], () => tasks.map(["TRIM 30", "LOAD chromium 40"], line => send(line, line)))
    expect replies[0] is "OK add=chromium:100 Ni=90 Cr=10" | "OK add=chromium:60 Ni=90 Cr=10"
    expect send("ann", "TRIM 30") == "OK add=chromium:60 Ni=90 Cr=10"
  })
}

test "a charge that's asked for while a price changes goes by one price or the other" {
  with_server(() => {
    stock = "STOCK a 900 Ni=100\nSTOCK b 900 Ni=100\nPRICE a 10\nPRICE b 20\nTARGET Ni=99.."
    expect not send("ann", stock).contains("ERR")
    replies =
      simulate(only: [], () => tasks.map(["CHARGE 500 0:1", "PRICE b 4"], line => send(line, line)))
    expect replies[0].cut_text(" margin=").0 is "OK add=a:500 cost=5" | "OK add=b:500 cost=2"
    expect send("ann", "CHARGE 500 0:1") == "OK add=b:500 cost=2 margin=yes solid=500 Ni=100"
  })
}
