// COMMIT with a base.
import tasks
import server/scenarios { close, kill, power_loss, set_disk_fault, start, wait, write_bytes }
import ./helpers { get, restart_remembering, send, statuses, versions_left, with_server, write }

with scenarios

test "a version is committed if its record is at the base, and is otherwise aborted" {
  with_server(() => {
    // There's no rival.
    expect send("writer", "PREPARE stock@10 100\nCOMMIT stock@10 0") == "OK\nOK stock@10"
    expect send("writer", "PREPARE stock@11 90\nCOMMIT stock@11 10") == "OK\nOK stock@11"
    expect get("reader", "stock") == "OK stock@11 90"

    // Two writers have read 11.
    expect send("writer", "PREPARE stock@12 80\nPREPARE stock@13 85") == "OK\nOK"
    expect send("writer", "COMMIT stock@12 11") == "OK stock@12"
    expect send("writer", "COMMIT stock@13 11") == "ERR changed"
    kill()
    start([])
    expect get("later", "stock") == "OK stock@12 80"
    expect send("later", "STATUS stock@13\nPENDING") == "OK aborted\nOK"
    expect send("later", "COMMIT stock@13 12\nCOMMIT stock@13") == "ERR aborted\nERR aborted"
    expect send("later", "PREPARE stock@14 75\nCOMMIT stock@14 12") == "OK\nOK stock@14"

    // A bad base changes nothing.
    expect send("later", "PREPARE stock@20 x") == "OK"
    for base in ["20", "21", "-1", "stock@14", "14 14"] {
      expect send("later", "COMMIT stock@20 {base}") == "ERR bad"
    }

    expect send("later", "PENDING") == "OK stock@20"

    // A base may be too high or too low.
    expect send("later", "COMMIT stock@20 17") == "ERR changed"
    expect send("later", "COMMIT stock@21 14\nSTATUS stock@21") == "ERR missing\nOK none"
    expect send("later", "PREPARE stock@22 x\nCOMMIT stock@22 0") == "OK\nERR changed"

    expect send("later", "PREPARE stock@23 y\nCOMMIT stock@23") == "OK\nOK stock@23"
  })
}

test "a commit with a base can be repeated until its version is forgotten" {
  with_server(() => {
    expect send("writer", "PREPARE a@2 x\nCOMMIT a@2 0\nCOMMIT a@2 0") == "OK\nOK a@2\nOK a@2"
    expect get("reader", "a") == "OK a@2 x"
    write("a@3", "x")
    expect send("writer", "COMMIT a@2 0") == "OK a@3"
    expect versions_left("a") == [2, 3]
    close("reader")
    expect versions_left("a") == [3]
    expect send("writer", "COMMIT a@2 0\nSTATUS a@2") == "OK a@3\nOK committed"

    // The shard can no longer tell a@2 from a@1, which never arrived.
    restart_remembering(0)
    wait(2s)
    expect send("later", "COMMIT a@1 0\nCOMMIT a@2 0") == "ERR forgotten\nERR forgotten"
    expect statuses("later", "a", 3) == "forgotten forgotten committed"
  })
}

test "when writers commit at once with one base, just one of them wins" {
  with_server(() => {
    write("a@1", "x")
    numbers = [3, 4, 2]
    for n in numbers { expect send("writer", "PREPARE a@{n} v{n}") == "OK" }
    replies = simulate(only: [], () => tasks.map(numbers, n => send("w{n}", "COMMIT a@{n} 1")))
    winner = numbers[replies.find_where(it => it != "ERR changed") else panic("nobody won")]
    expect replies.sorted() == ["ERR changed", "ERR changed", "OK a@{winner}"]
    expect get("reader", "a") == "OK a@{winner} v{winner}"
    expect send("reader", "PENDING") == "OK"
  })
}

test "whatever fails while commits race with one base, one wins, and each reply stays true" {
  with_server(() => {
    for n in [1, 2] { expect send("writer", "PREPARE a@{n} x") == "OK" }
    replies = simulate(() => tasks.map([1, 2], n => send("w{n}", "COMMIT a@{n} 0")))
    power_loss()
    start([])
    for at, reply in replies {
      status = send("later", "STATUS a@{at + 1}")
      if reply.starts_with("OK") { expect status == "OK committed" }
      if reply == "ERR changed" { expect status == "OK aborted" }
    }

    // Both writers send theirs again.
    winners = [2, 1].filter(n => send("later", "COMMIT a@{n} 0").starts_with("OK"))
    expect winners.size == 1
    expect get("reader", "a") == "OK a@{winners[0]} x"
    expect send("later", "COMMIT a@{3 - winners[0]}") == "ERR aborted"
  })
}

test "a writer isn't told that its record has changed until the abort is on disk" {
  with_server(() => {
    write("a@1", "one")
    expect send("writer", "PREPARE a@2 two") == "OK"
    set_disk_fault(:slow(2s))
    expect write_bytes("writer", "COMMIT a@2 0\n", 1s).bytes().is_empty()
    expect write_bytes("writer", "", 10s).bytes() == "ERR changed\n"
    power_loss()
    set_disk_fault(:ok)
    start([])
    expect send("later", "COMMIT a@2") == "ERR aborted"
    expect get("reader", "a") == "OK a@1 one"
  })
}

test "on a full disk, a commit with a wrong base leaves its version prepared" {
  with_server(() => {
    expect send("writer", "PREPARE a@2 x") == "OK"
    set_disk_fault(:full)
    expect send("writer", "COMMIT a@2 1\nFETCH a@2") == "ERR full\nOK a@2 x"
    set_disk_fault(:ok)
    expect send("writer", "COMMIT a@2 1") == "ERR changed"
  })
}

test "a base is refused on a part that has to follow its lead, even once that's committed" {
  with_server(() => {
    write("header@4", "old")
    expect send("writer", "PREPARE boxes@5+header x\nPREPARE header@5+boxes new") == "OK\nOK"
    expect send("writer", "COMMIT boxes@5 0") == "OK boxes@5"
    expect send("writer", "COMMIT header@5 {each(0, 4)}") == "ERR bad"
    expect get("reader", "header") == "OK header@4 old"
    expect send("reader", "FETCH header@5\nPENDING") == "OK header@5+boxes new\nOK header@5"
    expect send("writer", "COMMIT header@5") == "OK header@5"
  })
}

test "a base, right or wrong, doesn't commit a part ahead of its lead" {
  with_server(() => {
    write("boxes@1", "none")
    expect send("writer", "PREPARE boxes@5+header three\nPREPARE header@5+boxes sent") == "OK\nOK"
    expect send("writer", "COMMIT header@5 0\nCOMMIT header@5 3") == "ERR bad\nERR bad"
    expect send("writer", "PENDING") == "OK boxes@5 header@5"
    expect get("reader", "header") == "OK header@0"
    expect send("writer", "COMMIT boxes@5 0\nABORT header@5") == "ERR changed\nOK"
    expect send("writer", "COMMIT header@5 0") == "ERR aborted"

    // This time the lead goes first.
    expect send("writer", "PREPARE boxes@6+header three\nPREPARE header@6+boxes sent") == "OK\nOK"
    expect send("writer", "COMMIT boxes@6 1") == "OK boxes@6"
    expect send("writer", "COMMIT header@6 0") == "ERR bad"
    expect send("writer", "COMMIT header@6\nCOMMIT header@6 0") == "OK header@6\nOK header@6"
  })
}

test "a lead is first in byte order among all of its note's keys" {
  (others, reply) = each(
    ("", "ERR changed"),
    ("+m", "ERR changed"),
    ("+z+n", "ERR changed"),
    ("+m/1", "ERR changed"),
    ("+z+a", "ERR bad"),
    ("+a+z", "ERR bad"),
    ("+Z", "ERR bad"),
  )
  with_server(() => {
    expect send("writer", "PREPARE m@5{others} x\nCOMMIT m@5 4") == "OK\n{reply}"
  })
}
