// These tests run the real main on a simulated network, disk and clock.
import tasks
import server/scenarios {
  becomes_true, checkpoint, move_clock, power_loss, read_file_bytes, send_sigterm, set_disk_fault,
  start, wait, write_bytes,
}
import ./notes { Key, Version }
import ./simulated/helpers { get, send, statuses, versions_left, with_server, write }

with scenarios

// ## Room

type Few = Int where 1 <= it <= 3
type Step = commit(Few) | abort(Few) | sweep

// Counts the times that a word has been written to the store's journal.
fn times_saved(word: Str) -> Int {
  ["data/state.0", "data/state.1"].sum(
    path => (read_file_bytes(path) else []).utf8_lossy().count(word)
  )
}

// Only a prepare is refused when the shard is full, so no other step may need room for a value.
test "a value is stored once, whatever then happens to its version" (steps: List<Step>) {
  with_server(() => {
    for number in 1..=3 { expect send("writer", "PREPARE a@{number} vaccine") == "OK" }
    for step in steps.first_items(8) {
      match step {
        :commit(number) => _ = send("writer", "COMMIT a@{number}")
        :abort(number) => _ = send("writer", "ABORT a@{number}")
        :sweep => wait(1s)
      }
    }

    expect times_saved("vaccine") == 3
  })
}

// ## Upgrading

// The first layout's build wrote this journal. It has a@1 superseded and a@3 current, and a@2, a@4
// and b@3 prepared.
const old_journal: [u8] = embed "old_journal.bin"

fn with_journal(journal: [u8], scenario: fn()) {
  files: List<(Str, [u8])> = [("data/state.0", []), ("data/state.1", journal)]
  settings: List<Str> = ["--listen", "127.0.0.1:8090"]
  scenarios.run(main, autostart: false, settings: settings, files: files, scenario)
}

test "whatever fails while an earlier build's data is upgraded, each version keeps its stage" {
  set_time_limit(120s)
  with_journal(old_journal, () => {
    simulate(() => {
      start([])
      wait(1s)
    })

    start([])
    wait(1s)
    expect send("rescuer", "PENDING") == "OK a@2 a@4 b@3"
    expect versions_left("a") == [2, 3, 4]
    expect get("reader", "a") == "OK a@3+b three"
    expect send("reader", "GET b") == "OK b@0"
    expect send("reader", "FETCH b@3") == "OK b@3+a three"
    expect send("rescuer", "ABORT a@1") == "ERR forgotten"
    expect send("writer", "COMMIT a@4") == "OK a@4"
    power_loss()
    start([])
    expect get("later", "a") == "OK a@4 four"
  })
}

test "only the start that upgrades a folder says that it's upgrading" {
  with_journal(old_journal, () => {
    for is_first in [true, false] {
      began = checkpoint()
      start([])
      expect send("{is_first}", "STATUS a@3") == "OK committed"
      expect began.was_logged("upgrading") == is_first
    }
  })
}

test "however slow the disk is, an upgrade is never silent for ten seconds" {
  delay = each(1s, 4s, 9s)
  with_journal(old_journal, () => {
    set_disk_fault(:slow(delay))
    began = checkpoint()
    _ = tasks.all(
      () => start([]),
      () => {
        expect becomes_true(2m, () => began.was_logged("upgrading"))
        while not began.output().contains("listening") {
          since = checkpoint()
          expect becomes_true(
            10s,
            () => since.was_logged("upgrading") or since.output().contains("listening"),
          )
        }
      },
    )
  })
}

// The second layout's build wrote this one. It has k@4 retired, k@8 current, and k@6 and k@9
// prepared. A read was keeping j@2, which j@4 had superseded.
const second_journal: [u8] = embed "second_journal.bin"

test "in an older folder, a lower number that isn't held is forgotten, whatever fails" {
  with_journal(second_journal, () => {
    simulate(() => {
      start([])
      wait(1s)
    })

    start([])
    expect send("rescuer", "PENDING") == "OK k@6 k@9"
    write("k@12", "x")
    expect versions_left("k") == [6, 9]
    power_loss()
    start([])
    for id in ["j@1", "j@3", "k@4", "k@7"] {
      expect send("later", "ABORT {id}\nPREPARE {id} x") == "ERR forgotten\nERR forgotten"
    }

    for id in ["j@2", "j@4", "k@8"] { expect send("later", "ABORT {id}") == "ERR committed" }
    expect send("later", "COMMIT k@4") == "OK k@12"
    expect send("later", "COMMIT k@10") == "ERR missing"
    expect statuses("later", "k", 10)
      .ends_with("forgotten prepared forgotten committed prepared none")
  })
}

test "in an older folder, prepared versions are aged from this program's first start" {
  with_journal(second_journal, () => {
    move_clock(1h)
    start([])
    expect send("first", "STATUS k@6") == "OK prepared 0"
    expect statuses("first", "k", 10)
      == "{"forgotten ".repeat(5)}prepared forgotten committed prepared none"
    wait(5s)
    expect send("first", "PREPARE k@6 six") == "OK"
    power_loss()
    start([])
    expect send("later", "STATUS k@6\nSTATUS k@9") == "OK prepared 5\nOK prepared 5"
    expect send("later", "STALE 5\nSTALE 6") == "OK k@6 k@9\nOK"
  })
}

// ## Connections

test "a bad argument is refused, and a line that isn't a command closes the connection" {
  with_server(() => {
    reply = write_bytes("stranger", "FETCH a\nHELLO\nPREPARE a@1 x\n", 1s)
    expect reply.bytes() == "ERR bad\nERR unknown\n"
    expect reply.is_closed()
    expect send("reader", "FETCH a@1") == "ERR missing"
  })
}

test "a value may be an HTTP version, even in a connection's first request" {
  with_server(() => { expect send("writer", "PREPARE gateway@1 HTTP/1.1") == "OK" })
}

const lookalikes: List<Text> = [
  "HTTP/1.0",
  "HTTP/1.1",
  "HTTP/2",
  "HTTP/",
  "GET / HTTP/1.1",
  "RTSP/1.0",
  "\u{16}\u{3}\u{1}",
]

test "a connection can begin by preparing any version" (key: Key, version: Version, pick: u8) {
  value = lookalikes.get(pick % 8) else version.value
  note = "k{key.first_bytes(99)}@{version.number}{version.others.map(other => "+{other}").join("")}"
  with_server(() => {
    expect send("writer", "PREPARE {note} {value}") == "OK"
    expect send("reader", "FETCH {note.cut('+').0}") == "OK {note} {value}"
  })
}

test "only a first line is taken for a browser's" {
  with_server(() => {
    expect send("writer", "CLOSE\nPREPARE /a@1 HTTP/1.1") == "OK\nOK"
  })
}

// A page can put lines of its own in a request's body, and after DNS rebinding it can choose the
// method too.
test "a web page can't make its visitor's browser change anything" {
  opening = each("POST /", "GET /", "GET /a", "PREPARE /a@1")
  with_server(() => {
    request = "{opening} HTTP/1.1\r\nHost: shard\r\n\r\nPREPARE b@1 x\n"
    expect write_bytes("browser", request, 1s).is_closed()
    expect send("rescuer", "PENDING") == "OK"
  })
}

// Asks for a@1 and leaves the reply unread. The value is far more than a connection buffers.
fn stall_on_a_long_value(connection: Str) -> Text {
  value = "v".repeat(200_000)
  expect get(connection, "a") == "OK a@0"
  expect send("writer", "PREPARE a@1+b {value}") == "OK"
  expect write_bytes(connection, "FETCH a@1\n", 0s).bytes().is_empty()
  wait(100ms)
  value
}

test "a reader that stops taking its replies holds up no writer, reader or sweep" {
  with_server(() => {
    value = stall_on_a_long_value("stalled")
    began = checkpoint()
    expect send("writer", "COMMIT a@1") == "OK a@1"
    expect get("reader", "a") == "OK a@1+b {value}"
    for id in ["a@2", "b@1", "b@2"] { write(id, "x") }
    elapsed_ms = checkpoint().at - began.at
    expect elapsed_ms < 2000
    expect versions_left("b") == [2]
    expect write_bytes("stalled", "", 1s).bytes() == "OK a@1+b {value}\n"
  })
}

test "a long reply arrives intact, even if its version is aborted and another is written meanwhile" {
  with_server(() => {
    value = stall_on_a_long_value("stalled")
    expect send("writer", "ABORT a@1") == "OK"
    write("a@2", "w".repeat(200_000))
    expect write_bytes("stalled", "", 1s).bytes() == "OK a@1+b {value}\n"
  })
}

test "a reader that takes nothing for a minute is dropped, and its versions are retired" {
  with_server(() => {
    _ = stall_on_a_long_value("stalled")
    for number in [2, 3] { write("a@{number}", "x") }
    wait(55s)
    expect send("inspector", "FETCH a@2") == "OK a@2 x"
    wait(8s)
    expect send("inspector", "FETCH a@2") == "ERR missing"
  })
}

test "a shutdown doesn't wait for an idle client" {
  with_server(() => {
    expect send("writer", "PREPARE a@1 x") == "OK"
    since = checkpoint()
    send_sigterm()
    expect since.exit_codes() == [0]
    elapsed_ms = checkpoint().at - since.at
    expect elapsed_ms < 1000
  })
}
