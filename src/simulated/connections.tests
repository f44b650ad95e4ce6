// How a connection begins and ends, and what a slow or hostile client can do.
import server/scenarios { checkpoint, wait, write_bytes }
import ../notes { Key, Version }
import ./helpers { get, send, versions_left, with_server, write }

with scenarios

test "a request may end in CR LF and have leading zeros, and its reply has neither" {
  with_server(() => {
    expect write_bytes("writer", "PREPARE a@007 x\r\n", 1s).bytes() == "OK\n"
    expect write_bytes("writer", "FETCH a@7\r\n", 1s).bytes() == "OK a@7 x\n"
    expect send("writer", "COMMIT a@07 00") == "OK a@7"
  })
}

test "a request that hasn't ended after a minute loses its connection, and changes nothing" {
  with_server(() => {
    waiting = write_bytes("slow", "PREPARE slow@1 x", 59s)
    expect waiting.bytes().is_empty() and not waiting.is_closed()
    ended = write_bytes("slow", "", 2s)
    expect ended.bytes().is_empty() and ended.is_closed()
    expect send("other", "STATUS slow@1") == "OK none"
  })
}

test "a bad argument is refused, and a line that isn't a command closes the connection" {
  with_server(() => {
    reply = write_bytes("stranger", "FETCH a\nHELLO\nPREPARE a@1 x\n", 1s)
    expect reply.bytes() == "ERR bad\nERR unknown\n"
    expect reply.is_closed()
    expect send("reader", "FETCH a@1") == "ERR missing"
  })
}

test "a value may be an HTTP version, even in a connection's first request" {
  with_server(() => { expect send("writer", "PREPARE gateway@1 HTTP/1.1") == "OK" })
}

const lookalikes: List<Text> = [
  "HTTP/1.0",
  "HTTP/1.1",
  "HTTP/2",
  "HTTP/",
  "GET / HTTP/1.1",
  "RTSP/1.0",
  "\u{16}\u{3}\u{1}",
]

test "a connection can begin by preparing any version" (key: Key, version: Version, pick: u8) {
  value = lookalikes.get(pick % 8) else version.value
  note = "k{key.first_bytes(99)}@{version.number}{version.others.map(other => "+{other}").join("")}"
  with_server(() => {
    expect send("writer", "PREPARE {note} {value}") == "OK"
    expect send("reader", "FETCH {note.cut('+').0}") == "OK {note} {value}"
  })
}

test "only a first line is taken for a browser's" {
  with_server(() => {
    expect send("writer", "CLOSE\nPREPARE /a@1 HTTP/1.1") == "OK\nOK"
  })
}

// A page can put lines of its own in a request's body, and after DNS rebinding it can choose the
// method too.
test "a web page can't make its visitor's browser change anything" {
  opening = each("POST /", "GET /", "GET /a", "PREPARE /a@1")
  with_server(() => {
    request = "{opening} HTTP/1.1\r\nHost: shard\r\n\r\nPREPARE b@1 x\n"
    expect write_bytes("browser", request, 1s).is_closed()
    expect send("rescuer", "PENDING") == "OK"
  })
}

// Asks for a@1 and leaves the reply unread. The value is far more than a connection buffers.
fn stall_on_a_long_value(connection: Str) -> Text {
  value = "v".repeat(200_000)
  expect get(connection, "a") == "OK a@0"
  expect send("writer", "PREPARE a@1+b {value}") == "OK"
  expect write_bytes(connection, "FETCH a@1\n", 0s).bytes().is_empty()
  wait(100ms)
  value
}

test "a reader that stops taking its replies holds up no writer, reader or sweep" {
  with_server(() => {
    value = stall_on_a_long_value("stalled")
    began = checkpoint()
    expect send("writer", "COMMIT a@1") == "OK a@1"
    expect get("reader", "a") == "OK a@1+b {value}"
    for id in ["a@2", "b@1", "b@2"] { write(id, "x") }
    elapsed_ms = checkpoint().at - began.at
    expect elapsed_ms < 2000
    expect versions_left("b") == [2]
    expect write_bytes("stalled", "", 1s).bytes() == "OK a@1+b {value}\n"
  })
}

test "a long reply arrives intact, even if its version is aborted and another is written meanwhile" {
  with_server(() => {
    value = stall_on_a_long_value("stalled")
    expect send("writer", "ABORT a@1") == "OK"
    write("a@2", "w".repeat(200_000))
    expect write_bytes("stalled", "", 1s).bytes() == "OK a@1+b {value}\n"
  })
}

test "a reader that takes nothing for a minute is dropped, and its versions are retired" {
  with_server(() => {
    _ = stall_on_a_long_value("stalled")
    for number in [2, 3] { write("a@{number}", "x") }
    wait(55s)
    expect send("inspector", "FETCH a@2") == "OK a@2 x"
    wait(8s)
    expect send("inspector", "FETCH a@2") == "ERR missing"
  })
}
