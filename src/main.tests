// These tests run the real main on a simulated network, disk and clock.
import tasks
import server/scenarios { checkpoint, power_loss, send_sigterm, set_disk_fault, start, write_bytes }

with scenarios

fn with_server(scenario: fn()) {
  scenarios.run(main, settings: ["--listen", "127.0.0.1:8090"], scenario)
}

// Sends a request on the named connection, which stays open. Returns the reply, which is empty if
// there wasn't one.
fn send(connection: Str, request: Str) -> Text {
  write_bytes(connection, "{request}\n", 10s).bytes().utf8_lossy().trim_suffix("\n")
}

// ## Preparing

test "a prepared version can be fetched by number, even after a power failure" {
  with_server(() => {
    expect send("writer", "PREPARE header@5+boxes+dest 40 doses, 2–8 °C") == "OK"
    expect send("reader", "FETCH header@4") == "ERR missing"
    power_loss()
    start([])
    expect send("later", "FETCH header@5") == "OK header@5+boxes+dest 40 doses, 2–8 °C"
  })
}

test "a prepare can be repeated, but not with another value or note" {
  with_server(() => {
    for _ in 0..2 { expect send("writer", "PREPARE a@5+b one") == "OK" }
    expect send("writer", "PREPARE a@5+b two") == "ERR conflict"
    expect send("writer", "PREPARE a@5+c one") == "ERR conflict"
    expect send("reader", "FETCH a@5") == "OK a@5+b one"
  })
}

test "when two writers use one number at once, only one of them gets it" {
  with_server(() => {
    replies = simulate(only: [], () => tasks.map_index(2, i => send("w{i}", "PREPARE a@5 v{i}")))
    expect replies.sorted() == ["ERR conflict", "OK"]
    winner = replies.find("OK") else panic("one prepare was confirmed")
    expect send("reader", "FETCH a@5") == "OK a@5 v{winner}"
  })
}

test "a prepare that can't be saved is refused, and works once there's room" {
  with_server(() => {
    set_disk_fault(:full)
    expect send("writer", "PREPARE a@5 one") == "ERR full"
    expect send("reader", "FETCH a@5") == "ERR missing"
    set_disk_fault(:ok)
    expect send("writer", "PREPARE a@5 one") == "OK"
  })
}

// ## Connections

test "a bad argument is refused, and a line that isn't a command closes the connection" {
  with_server(() => {
    reply = write_bytes("stranger", "FETCH a\nHELLO\nPREPARE a@1 x\n", 1s)
    expect reply.bytes() == "ERR bad\nERR unknown\n"
    expect reply.is_closed()
    expect send("reader", "FETCH a@1") == "ERR missing"
  })
}

test "a shutdown doesn't wait for an idle client" {
  with_server(() => {
    expect send("writer", "PREPARE a@1 x") == "OK"
    since = checkpoint()
    send_sigterm()
    expect since.exit_codes() == [0]
    elapsed_ms = checkpoint().at - since.at
    expect elapsed_ms < 1000
  })
}
