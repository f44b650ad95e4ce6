// These tests run the real main on a simulated network, disk and clock.
import tasks
import server/scenarios {
  becomes_true, checkpoint, close, move_clock, power_loss, read_file_bytes, run_command,
  send_sigterm, set_disk_fault, start, stored_rows, wait, write_bytes,
}
import ./notes { Key, Version }
import ./simulated/helpers {
  get, prepare_all, restart_remembering, send, statuses, versions_left, with_server, write,
}

with scenarios

// ## Open reads

test "a first read needs an open read on its own connection" {
  with_server(() => {
    expect get("reader", "a") == "OK a@0"
    expect send("other", "GET a") == "ERR not_open"
    for _ in 0..2 { expect send("reader", "CLOSE") == "OK" }
    expect send("reader", "GET a") == "ERR not_open"
  })
}

test "a read expires five minutes after it was opened" {
  with_server(() => {
    expect get("reader", "a") == "OK a@0"
    wait(299s, jumps: 5)
    expect send("reader", "GET b") == "OK b@0"
    wait(1s)
    expect send("reader", "GET b") == "ERR expired"
    expect get("reader", "b") == "OK b@0"
  })
}

test "a read may have 1,000 records" {
  with_server(() => {
    expect send("reader", "OPEN") == "OK"
    expect send("reader", List.filled_by(1_000, i => "GET k{i}").join("\n")).count("OK") == 1_000
    expect send("reader", "GET more") == "ERR too_many"
    expect send("reader", "GET k0") == "OK k0@0"
    expect get("reader", "more") == "OK more@0"
  })
}

// ## Checking

test "a reader that catches an update halfway mends it with a prepared version" {
  with_server(() => {
    write("boxes@4", "two boxes")
    expect send("writer", "PREPARE boxes@5+header+dest three boxes") == "OK"

    // The header comes from another shard, where update 5 is already committed.
    expect get("reader", "boxes") == "OK boxes@4 two boxes"
    expect send("reader", "CHECK header@5+boxes+dest boxes@4 dest@0") == "OK torn boxes@5 dest@5"
    expect send("reader", "FETCH boxes@5") == "OK boxes@5+header+dest three boxes"
    expect send("reader", "CHECK header@5+boxes+dest boxes@5+header+dest dest@5+header+boxes")
      == "OK whole"
  })
}

// ## Retiring

test "with no read open, only the current and the prepared versions are kept" {
  with_server(() => {
    for number in [1, 3, 4] { write("a@{number}", "x") }
    for number in [2, 5] { expect send("writer", "PREPARE a@{number} x") == "OK" }
    expect versions_left("a") == [2, 4, 5]

    for number in [1, 2] { expect send("writer", "COMMIT a@{number}") == "OK a@4" }
    expect versions_left("a") == [4, 5]
  })
}

test "a version is kept until the last read that may need it has closed" {
  with_server(() => {
    expect get("bystander", "b") == "OK b@0"
    for number in [1, 2] { write("a@{number}", "x") }
    expect get("early", "a") == "OK a@2 x"
    for number in [3, 4] { write("a@{number}", "x") }
    expect get("late", "a") == "OK a@4 x"
    write("a@5", "x")
    expect send("early", "GET a") == "OK a@5 x"
    expect versions_left("a") == [2, 3, 4, 5]

    expect send("early", "CLOSE") == "OK"
    expect versions_left("a") == [4, 5]
  })
}

type Ending = closed | replaced | disconnected | expired

test "however a read ends, its versions are retired" {
  ending = each(Ending.all)
  with_server(() => {
    expect get("reader", "a") == "OK a@0"
    for number in [1, 2] { write("a@{number}", "x") }
    wait(290s, jumps: 5)
    expect versions_left("a") == [1, 2]

    match ending {
      :closed => expect send("reader", "CLOSE") == "OK"
      :replaced => expect send("reader", "OPEN") == "OK"
      :disconnected => close("reader")
      :expired => wait(10s)
    }

    expect versions_left("a") == [2]
  })
}

test "a read that begins while commits are being saved can still fetch each of them" {
  with_server(() => {
    write("a@1", "x")
    for number in [2, 3] { expect send("writer", "PREPARE a@{number} x") == "OK" }
    set_disk_fault(:slow(2s))
    for number in [2, 3] { _ = write_bytes("w{number}", "COMMIT a@{number}\n", 100ms) }
    wait(1s)
    expect get("reader", "a") == "OK a@1 x"
    set_disk_fault(:ok)
    wait(10s)
    expect get("later", "a") == "OK a@3 x"
    expect versions_left("a") == [1, 2, 3]
  })
}

test "a read that begins while a removal is being saved loses nothing that it may need" {
  with_server(() => {
    expect get("early", "a") == "OK a@0"
    for number in [1, 2] { write("a@{number}", "x") }
    for number in [3, 4] { expect send("writer", "PREPARE a@{number} x") == "OK" }
    set_disk_fault(:slow(4s))
    expect send("early", "CLOSE") == "OK"

    // A sweep has now chosen a@1, and the commits are behind its removal.
    wait(1100ms)
    for number in [3, 4] { _ = write_bytes("w{number}", "COMMIT a@{number}\n", 100ms) }
    expect send("inspector", "FETCH a@1") == "OK a@1 x"
    expect get("reader", "a") == "OK a@2 x"
    set_disk_fault(:ok)
    wait(10s)
    expect get("later", "a") == "OK a@4 x"
    expect versions_left("a") == [2, 3, 4]
  })
}

test "whatever fails while versions are retired, only the old ones go, and they all do" {
  with_server(() => {
    expect get("reader", "a") == "OK a@0"
    for number in [1, 2, 3] { write("a@{number}", "x") }
    expect send("writer", "PREPARE a@4 x") == "OK"
    simulate(() => {
      close("reader")
      wait(2s)
    })

    expect versions_left("a") == [3, 4]
  })
}

// ## Status and ages

test "an age is whole seconds by the shard's clock, and never below 0" {
  with_server(() => {
    expect send("writer", "PREPARE a@1 x") == "OK"
    expect send("rescuer", "STATUS a@1") == "OK prepared 0"
    wait(1500ms)
    expect send("rescuer", "STATUS a@1") == "OK prepared 1"
    move_clock(-30s)
    expect send("rescuer", "STATUS a@1") == "OK prepared 0"
    expect send("writer", "PREPARE b@1 x") == "OK"
    move_clock(1h)
    expect send("rescuer", "STATUS a@1\nSTATUS b@1") == "OK prepared 3572\nOK prepared 3600"
  })
}

test "neither a repeated prepare nor a restart resets an age" {
  with_server(() => {
    expect send("writer", "PREPARE a@1 x") == "OK"
    wait(5s)
    expect send("writer", "PREPARE a@1 x\nPREPARE b@1 x") == "OK\nOK"
    start([])
    expect send("rescuer", "STATUS a@1") == "OK prepared 5"
    expect send("rescuer", "STALE 5\nSTALE 6") == "OK a@1\nOK"
    expect send("rescuer", "STALE 0\nSTALE 0 a@1") == "OK a@1 b@1\nOK b@1"
    move_clock(-1h)
    expect send("rescuer", "STALE 0\nSTALE 1") == "OK a@1 b@1\nOK"
  })
}

test "stale versions are listed 1,000 at a time, however many newer ones are between them" {
  with_server(() => {
    prepare_all(List.filled_by(1_001, i => "a@{2 * i + 2}"))
    wait(1m)
    prepare_all(List.filled_by(1_001, i => "a@{2 * i + 1}"))
    expect send("rescuer", "STALE 60")
      == "OK{List.filled_by(1_000, i => " a@{2 * i + 2}").join("")}"
    expect send("rescuer", "STALE 60 a@2000") == "OK a@2002"
  })
}

test "STATUS and STALE don't wait for a write that's being saved, or tell of it" {
  with_server(() => {
    expect send("writer", "PREPARE a@1 x") == "OK"
    set_disk_fault(:slow(3s))
    expect write_bytes("writer", each("COMMIT a@1\n", "ABORT a@1\n"), 100ms).bytes().is_empty()
    expect write_bytes("rescuer", "STATUS a@1\nSTALE 0\n", 500ms).bytes()
      == "OK prepared 0\nOK a@1\n"
  })
}

// ## Forgetting

test "forgetting a version forgets the lower numbers that are neither held nor remembered" {
  with_server(() => {
    restart_remembering(1)
    expect send("writer", "ABORT k@1\nPREPARE k@2 x") == "OK\nOK"
    for number in [4, 6, 8] {
      write("k@{number}", "x")
      wait(3s)
    }

    expect statuses("writer", "k", 8)
      == "aborted prepared forgotten forgotten none committed none committed"
    expect send("writer", "PREPARE k@3 x\nABORT k@4") == "ERR forgotten\nERR forgotten"
    expect send("writer", "COMMIT k@4\nCOMMIT k@2") == "OK k@8\nOK k@8"
    wait(3s)
    afterward = "aborted committed forgotten forgotten forgotten forgotten none committed"
    expect statuses("writer", "k", 8) == afterward
    restart_remembering(100)
    wait(3s)
    expect statuses("later", "k", 8) == afterward

    // k@2 is now forgotten after k@6, which mustn't bring the numbers between them back.
    restart_remembering(0)
    wait(3s)
    expect statuses("last", "k", 8) == afterward.replace("aborted committed", "aborted forgotten")
  })
}

test "only the versions that were retired last are remembered, whatever their records" {
  with_server(() => {
    restart_remembering(2)
    for key in ["c", "a", "b"] {
      for number in [1, 2] { write("{key}@{number}", "x") }
      wait(2s)
    }

    expect send("rescuer", "ABORT a@1\nABORT b@1\nABORT c@1")
      == "ERR committed\nERR committed\nERR forgotten"

    restart_remembering(1)
    wait(2s)
    restart_remembering(1_000_000_000)
    expect send("later", "ABORT a@1\nABORT b@1\nABORT c@1")
      == "ERR forgotten\nERR committed\nERR forgotten"
  })
}

test "whatever fails while a version is forgotten, it can't be aborted or prepared again" {
  with_server(() => {
    restart_remembering(0)
    expect get("reader", "a") == "OK a@0"
    for number in [1, 2] { write("a@{number}", "x") }
    simulate(() => {
      close("reader")
      wait(2s)
    })

    wait(2s)
    expect send("later", "ABORT a@1\nPREPARE a@1 x") == "ERR forgotten\nERR forgotten"
    expect send("later", "COMMIT a@1") == "OK a@2"
  })
}

test "a bad --remember exits with code 2" {
  count = each("-1", "1000000001", "many")
  scenarios.run(main, autostart: false, () => {
    expect run_command("--listen 127.0.0.1:8090 --remember {count}").exit_code == 2
  })
}

test "a record that's committed over and over keeps the same number of rows" {
  with_server(() => {
    restart_remembering(3)
    for round in 0..3 {
      for number in 1..=5 { write("a@{round * 100 + number * 2}", "x") }
      wait(2s)

      // Those are its current number, its current version and three retired ids.
      tables: List<Text> = [
        "current_numbers", "versions", "retired_ids", "prepared_ids", "superseded_ids",
      ]
      expect tables.map(name => stored_rows(name).size) == [1, 1, 3, 0, 0]
    }
  })
}

// ## Room

type Few = Int where 1 <= it <= 3
type Step = commit(Few) | abort(Few) | sweep

// Counts the times that a word has been written to the store's journal.
fn times_saved(word: Str) -> Int {
  ["data/state.0", "data/state.1"].sum(
    path => (read_file_bytes(path) else []).utf8_lossy().count(word)
  )
}

// Only a prepare is refused when the shard is full, so no other step may need room for a value.
test "a value is stored once, whatever then happens to its version" (steps: List<Step>) {
  with_server(() => {
    for number in 1..=3 { expect send("writer", "PREPARE a@{number} vaccine") == "OK" }
    for step in steps.first_items(8) {
      match step {
        :commit(number) => _ = send("writer", "COMMIT a@{number}")
        :abort(number) => _ = send("writer", "ABORT a@{number}")
        :sweep => wait(1s)
      }
    }

    expect times_saved("vaccine") == 3
  })
}

// ## Upgrading

// The first layout's build wrote this journal. It has a@1 superseded and a@3 current, and a@2, a@4
// and b@3 prepared.
const old_journal: [u8] = embed "old_journal.bin"

fn with_journal(journal: [u8], scenario: fn()) {
  files: List<(Str, [u8])> = [("data/state.0", []), ("data/state.1", journal)]
  settings: List<Str> = ["--listen", "127.0.0.1:8090"]
  scenarios.run(main, autostart: false, settings: settings, files: files, scenario)
}

test "whatever fails while an earlier build's data is upgraded, each version keeps its stage" {
  set_time_limit(120s)
  with_journal(old_journal, () => {
    simulate(() => {
      start([])
      wait(1s)
    })

    start([])
    wait(1s)
    expect send("rescuer", "PENDING") == "OK a@2 a@4 b@3"
    expect versions_left("a") == [2, 3, 4]
    expect get("reader", "a") == "OK a@3+b three"
    expect send("reader", "GET b") == "OK b@0"
    expect send("reader", "FETCH b@3") == "OK b@3+a three"
    expect send("rescuer", "ABORT a@1") == "ERR forgotten"
    expect send("writer", "COMMIT a@4") == "OK a@4"
    power_loss()
    start([])
    expect get("later", "a") == "OK a@4 four"
  })
}

test "only the start that upgrades a folder says that it's upgrading" {
  with_journal(old_journal, () => {
    for is_first in [true, false] {
      began = checkpoint()
      start([])
      expect send("{is_first}", "STATUS a@3") == "OK committed"
      expect began.was_logged("upgrading") == is_first
    }
  })
}

test "however slow the disk is, an upgrade is never silent for ten seconds" {
  delay = each(1s, 4s, 9s)
  with_journal(old_journal, () => {
    set_disk_fault(:slow(delay))
    began = checkpoint()
    _ = tasks.all(
      () => start([]),
      () => {
        expect becomes_true(2m, () => began.was_logged("upgrading"))
        while not began.output().contains("listening") {
          since = checkpoint()
          expect becomes_true(
            10s,
            () => since.was_logged("upgrading") or since.output().contains("listening"),
          )
        }
      },
    )
  })
}

// The second layout's build wrote this one. It has k@4 retired, k@8 current, and k@6 and k@9
// prepared. A read was keeping j@2, which j@4 had superseded.
const second_journal: [u8] = embed "second_journal.bin"

test "in an older folder, a lower number that isn't held is forgotten, whatever fails" {
  with_journal(second_journal, () => {
    simulate(() => {
      start([])
      wait(1s)
    })

    start([])
    expect send("rescuer", "PENDING") == "OK k@6 k@9"
    write("k@12", "x")
    expect versions_left("k") == [6, 9]
    power_loss()
    start([])
    for id in ["j@1", "j@3", "k@4", "k@7"] {
      expect send("later", "ABORT {id}\nPREPARE {id} x") == "ERR forgotten\nERR forgotten"
    }

    for id in ["j@2", "j@4", "k@8"] { expect send("later", "ABORT {id}") == "ERR committed" }
    expect send("later", "COMMIT k@4") == "OK k@12"
    expect send("later", "COMMIT k@10") == "ERR missing"
    expect statuses("later", "k", 10)
      .ends_with("forgotten prepared forgotten committed prepared none")
  })
}

test "in an older folder, prepared versions are aged from this program's first start" {
  with_journal(second_journal, () => {
    move_clock(1h)
    start([])
    expect send("first", "STATUS k@6") == "OK prepared 0"
    expect statuses("first", "k", 10)
      == "{"forgotten ".repeat(5)}prepared forgotten committed prepared none"
    wait(5s)
    expect send("first", "PREPARE k@6 six") == "OK"
    power_loss()
    start([])
    expect send("later", "STATUS k@6\nSTATUS k@9") == "OK prepared 5\nOK prepared 5"
    expect send("later", "STALE 5\nSTALE 6") == "OK k@6 k@9\nOK"
  })
}

// ## Connections

test "a bad argument is refused, and a line that isn't a command closes the connection" {
  with_server(() => {
    reply = write_bytes("stranger", "FETCH a\nHELLO\nPREPARE a@1 x\n", 1s)
    expect reply.bytes() == "ERR bad\nERR unknown\n"
    expect reply.is_closed()
    expect send("reader", "FETCH a@1") == "ERR missing"
  })
}

test "a value may be an HTTP version, even in a connection's first request" {
  with_server(() => { expect send("writer", "PREPARE gateway@1 HTTP/1.1") == "OK" })
}

const lookalikes: List<Text> = [
  "HTTP/1.0",
  "HTTP/1.1",
  "HTTP/2",
  "HTTP/",
  "GET / HTTP/1.1",
  "RTSP/1.0",
  "\u{16}\u{3}\u{1}",
]

test "a connection can begin by preparing any version" (key: Key, version: Version, pick: u8) {
  value = lookalikes.get(pick % 8) else version.value
  note = "k{key.first_bytes(99)}@{version.number}{version.others.map(other => "+{other}").join("")}"
  with_server(() => {
    expect send("writer", "PREPARE {note} {value}") == "OK"
    expect send("reader", "FETCH {note.cut('+').0}") == "OK {note} {value}"
  })
}

test "only a first line is taken for a browser's" {
  with_server(() => {
    expect send("writer", "CLOSE\nPREPARE /a@1 HTTP/1.1") == "OK\nOK"
  })
}

// A page can put lines of its own in a request's body, and after DNS rebinding it can choose the
// method too.
test "a web page can't make its visitor's browser change anything" {
  opening = each("POST /", "GET /", "GET /a", "PREPARE /a@1")
  with_server(() => {
    request = "{opening} HTTP/1.1\r\nHost: shard\r\n\r\nPREPARE b@1 x\n"
    expect write_bytes("browser", request, 1s).is_closed()
    expect send("rescuer", "PENDING") == "OK"
  })
}

// Asks for a@1 and leaves the reply unread. The value is far more than a connection buffers.
fn stall_on_a_long_value(connection: Str) -> Text {
  value = "v".repeat(200_000)
  expect get(connection, "a") == "OK a@0"
  expect send("writer", "PREPARE a@1+b {value}") == "OK"
  expect write_bytes(connection, "FETCH a@1\n", 0s).bytes().is_empty()
  wait(100ms)
  value
}

test "a reader that stops taking its replies holds up no writer, reader or sweep" {
  with_server(() => {
    value = stall_on_a_long_value("stalled")
    began = checkpoint()
    expect send("writer", "COMMIT a@1") == "OK a@1"
    expect get("reader", "a") == "OK a@1+b {value}"
    for id in ["a@2", "b@1", "b@2"] { write(id, "x") }
    elapsed_ms = checkpoint().at - began.at
    expect elapsed_ms < 2000
    expect versions_left("b") == [2]
    expect write_bytes("stalled", "", 1s).bytes() == "OK a@1+b {value}\n"
  })
}

test "a long reply arrives intact, even if its version is aborted and another is written meanwhile" {
  with_server(() => {
    value = stall_on_a_long_value("stalled")
    expect send("writer", "ABORT a@1") == "OK"
    write("a@2", "w".repeat(200_000))
    expect write_bytes("stalled", "", 1s).bytes() == "OK a@1+b {value}\n"
  })
}

test "a reader that takes nothing for a minute is dropped, and its versions are retired" {
  with_server(() => {
    _ = stall_on_a_long_value("stalled")
    for number in [2, 3] { write("a@{number}", "x") }
    wait(55s)
    expect send("inspector", "FETCH a@2") == "OK a@2 x"
    wait(8s)
    expect send("inspector", "FETCH a@2") == "ERR missing"
  })
}

test "a shutdown doesn't wait for an idle client" {
  with_server(() => {
    expect send("writer", "PREPARE a@1 x") == "OK"
    since = checkpoint()
    send_sigterm()
    expect since.exit_codes() == [0]
    elapsed_ms = checkpoint().at - since.at
    expect elapsed_ms < 1000
  })
}
