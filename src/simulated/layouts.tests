// Opening a folder in each of the layouts that README.md lists. Each journal here was written by a
// build that saved that layout.
import tasks
import server/scenarios {
  becomes_true, checkpoint, move_clock, power_loss, set_disk_fault, start, wait,
}
import ../main
import ./helpers { get, send, statuses, versions_left, write }

with scenarios

// This has a@1 superseded and a@3 current, and a@2, a@4 and b@3 prepared.
const first_layout: [u8] = embed "first_layout.bin"

fn with_journal(journal: [u8], scenario: fn()) {
  files: List<(Str, [u8])> = [("data/state.0", []), ("data/state.1", journal)]
  settings: List<Str> = ["--listen", "127.0.0.1:8090"]
  scenarios.run(main.main, autostart: false, settings: settings, files: files, scenario)
}

test "whatever fails while the first layout is upgraded, each version keeps its stage" {
  set_time_limit(120s)
  with_journal(first_layout, () => {
    simulate(() => {
      start([])
      wait(1s)
    })

    start([])
    wait(1s)
    expect send("rescuer", "PENDING") == "OK a@2 a@4 b@3"
    expect versions_left("a") == [2, 3, 4]
    expect get("reader", "a") == "OK a@3+b three"
    expect send("reader", "GET b") == "OK b@0"
    expect send("reader", "FETCH b@3") == "OK b@3+a three"
    expect send("rescuer", "ABORT a@1") == "ERR forgotten"
    expect send("writer", "COMMIT a@4") == "OK a@4"
    power_loss()
    start([])
    expect get("later", "a") == "OK a@4 four"
  })
}

test "only the start that upgrades a folder says that it's upgrading" {
  with_journal(first_layout, () => {
    for is_first in [true, false] {
      began = checkpoint()
      start([])
      expect send("{is_first}", "STATUS a@3") == "OK committed"
      expect began.was_logged("upgrading") == is_first
    }
  })
}

test "however slow the disk is, an upgrade is never silent for ten seconds" {
  delay = each(1s, 4s, 9s)
  with_journal(first_layout, () => {
    set_disk_fault(:slow(delay))
    began = checkpoint()
    _ = tasks.all(
      () => start([]),
      () => {
        expect becomes_true(2m, () => began.was_logged("upgrading"))
        while not began.output().contains("listening") {
          since = checkpoint()
          expect becomes_true(
            10s,
            () => since.was_logged("upgrading") or since.output().contains("listening"),
          )
        }
      },
    )
  })
}

// This has k@4 retired, k@8 current, and k@6 and k@9 prepared. A read was keeping j@2, which j@4
// had superseded.
const second_layout: [u8] = embed "second_layout.bin"

test "in the second layout, a lower number that isn't held is forgotten, whatever fails" {
  with_journal(second_layout, () => {
    simulate(() => {
      start([])
      wait(1s)
    })

    start([])
    expect send("rescuer", "PENDING") == "OK k@6 k@9"
    write("k@12", "x")
    expect versions_left("k") == [6, 9]
    power_loss()
    start([])
    for id in ["j@1", "j@3", "k@4", "k@7"] {
      expect send("later", "ABORT {id}\nPREPARE {id} x") == "ERR forgotten\nERR forgotten"
    }

    for id in ["j@2", "j@4", "k@8"] { expect send("later", "ABORT {id}") == "ERR committed" }
    expect send("later", "COMMIT k@4") == "OK k@12"
    expect send("later", "COMMIT k@10") == "ERR missing"
    expect statuses("later", "k", 10)
      .ends_with("forgotten prepared forgotten committed prepared none")
  })
}

test "in the second layout, prepared versions are aged from this program's first start" {
  with_journal(second_layout, () => {
    move_clock(1h)
    start([])
    expect send("first", "STATUS k@6") == "OK prepared 0"
    expect statuses("first", "k", 10)
      == "{"forgotten ".repeat(5)}prepared forgotten committed prepared none"
    wait(5s)
    expect send("first", "PREPARE k@6 six") == "OK"
    power_loss()
    start([])
    expect send("later", "STATUS k@6\nSTATUS k@9") == "OK prepared 5\nOK prepared 5"
    expect send("later", "STALE 5\nSTALE 6") == "OK k@6 k@9\nOK"
  })
}

// This has k@2 retired, k@4 current, k@5 prepared and k@6 aborted. Its shard was stopped five
// seconds after the prepare.
const third_layout: [u8] = embed "third_layout.bin"
const third_layout_stopped_ms = 1_799_349_734_247

test "the third layout keeps its aborts, its ages and what it retired, with no upgrade" {
  with_journal(third_layout, () => {
    move_clock(Duration.from_ms(third_layout_stopped_ms - checkpoint().at))
    began = checkpoint()
    start([])
    expect send("rescuer", "STALE 5\nSTALE 6") == "OK k@5\nOK"
    expect send("rescuer", "STATUS k@2") == "OK committed"
    expect send("rescuer", "FETCH k@2") == "ERR missing"
    expect send("rescuer", "STATUS k@3") == "OK none"
    expect send("rescuer", "STATUS k@6") == "OK aborted"
    expect not began.was_logged("upgrading")
  })
}
