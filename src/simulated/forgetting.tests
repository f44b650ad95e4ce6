// How long a retired version is remembered, and what is forgotten with it.
import server/scenarios { close, stored_rows, wait }
import ./helpers { get, restart_remembering, send, statuses, with_server, write }

with scenarios

test "forgetting a version forgets the lower numbers that are neither held nor remembered" {
  with_server(() => {
    restart_remembering(1)
    expect send("writer", "ABORT k@1\nPREPARE k@2 x") == "OK\nOK"
    for number in [4, 6, 8] {
      write("k@{number}", "x")
      wait(3s)
    }

    expect statuses("writer", "k", 8)
      == "aborted prepared forgotten forgotten none committed none committed"
    expect send("writer", "PREPARE k@3 x\nABORT k@4") == "ERR forgotten\nERR forgotten"
    expect send("writer", "COMMIT k@4\nCOMMIT k@2") == "OK k@8\nOK k@8"
    wait(3s)
    afterward = "aborted committed forgotten forgotten forgotten forgotten none committed"
    expect statuses("writer", "k", 8) == afterward
    restart_remembering(100)
    wait(3s)
    expect statuses("later", "k", 8) == afterward

    // k@2 is now forgotten after k@6, which mustn't bring the numbers between them back.
    restart_remembering(0)
    wait(3s)
    expect statuses("last", "k", 8) == afterward.replace("aborted committed", "aborted forgotten")
  })
}

test "only the versions that were retired last are remembered, whatever their records" {
  with_server(() => {
    restart_remembering(2)
    for key in ["c", "a", "b"] {
      for number in [1, 2] { write("{key}@{number}", "x") }
      wait(2s)
    }

    expect send("rescuer", "ABORT a@1\nABORT b@1\nABORT c@1")
      == "ERR committed\nERR committed\nERR forgotten"

    restart_remembering(1)
    wait(2s)
    restart_remembering(1_000_000_000)
    expect send("later", "ABORT a@1\nABORT b@1\nABORT c@1")
      == "ERR forgotten\nERR committed\nERR forgotten"
  })
}

test "whatever fails while a version is forgotten, it can't be aborted or prepared again" {
  with_server(() => {
    restart_remembering(0)
    expect get("reader", "a") == "OK a@0"
    for number in [1, 2] { write("a@{number}", "x") }
    simulate(() => {
      close("reader")
      wait(2s)
    })

    wait(2s)
    expect send("later", "ABORT a@1\nPREPARE a@1 x") == "ERR forgotten\nERR forgotten"
    expect send("later", "COMMIT a@1") == "OK a@2"
  })
}

test "a record that's committed over and over keeps the same number of rows" {
  with_server(() => {
    restart_remembering(3)
    for round in 0..3 {
      for number in 1..=5 { write("a@{round * 100 + number * 2}", "x") }
      wait(2s)

      // Those are its current number, its current version and three retired ids.
      tables: List<Text> = [
        "current_numbers", "versions", "retired_ids", "prepared_ids", "superseded_ids",
      ]
      expect tables.map(name => stored_rows(name).size) == [1, 1, 3, 0, 0]
    }
  })
}
