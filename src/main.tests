// These tests run the real main on a simulated network, disk and clock.
import tasks
import server/scenarios {
  becomes_true, checkpoint, close, kill, move_clock, power_loss, read_file_bytes, run_command,
  stored_rows, send_sigterm, set_disk_fault, start, wait, write_bytes, write_bytes_until,
}
import ./notes { Key, Version }
import ./simulated/helpers {
  get, restart_remembering, send, statuses, versions_left, with_server, write,
}

with scenarios

// ## Preparing

test "a prepared version can be fetched by number, even after a power failure" {
  with_server(() => {
    expect send("writer", "PREPARE header@5+boxes+dest 40 doses, 2–8 °C") == "OK"
    expect send("reader", "FETCH header@4") == "ERR missing"
    power_loss()
    start([])
    expect send("later", "FETCH header@5") == "OK header@5+boxes+dest 40 doses, 2–8 °C"
  })
}

test "a prepare can be repeated, but not with another value or note" {
  with_server(() => {
    for _ in 0..2 { expect send("writer", "PREPARE a@5+b one") == "OK" }
    expect send("writer", "PREPARE a@5+b two") == "ERR conflict"
    expect send("writer", "PREPARE a@5+c one") == "ERR conflict"
    expect send("reader", "FETCH a@5") == "OK a@5+b one"
  })
}

test "when two writers use one number at once, only one of them gets it" {
  with_server(() => {
    replies = simulate(only: [], () => tasks.map_index(2, i => send("w{i}", "PREPARE a@5 v{i}")))
    expect replies.sorted() == ["ERR conflict", "OK"]
    winner = replies.find("OK") else panic("one prepare was confirmed")
    expect send("reader", "FETCH a@5") == "OK a@5 v{winner}"
  })
}

test "a prepare that can't be saved is refused, and works once there's room" {
  with_server(() => {
    set_disk_fault(:full)
    expect send("writer", "PREPARE a@5 one") == "ERR full"
    expect send("reader", "FETCH a@5") == "ERR missing"
    set_disk_fault(:ok)
    expect send("writer", "PREPARE a@5 one") == "OK"
  })
}

// ## Committing

test "a version stays out of first reads until it's committed" {
  with_server(() => {
    expect send("writer", "PREPARE a@5+b one") == "OK"
    expect get("reader", "a") == "OK a@0"
    expect send("writer", "COMMIT a@6") == "ERR missing"
    expect send("writer", "COMMIT a@5") == "OK a@5"
    expect send("writer", "PREPARE a@6 two") == "OK"
    expect get("reader", "a") == "OK a@5+b one"
    expect send("reader", "FETCH a@5") == "OK a@5+b one"
    expect send("writer", "PREPARE a@5+b one") == "OK"
    expect send("writer", "PREPARE a@5+b other") == "ERR conflict"
  })
}

test "a repeated or late commit never moves a record backward" {
  with_server(() => {
    write("a@5", "one")
    expect send("slow", "PREPARE a@6 two") == "OK"
    write("a@7", "three")
    for number in [5, 6, 6, 7] { expect send("slow", "COMMIT a@{number}") == "OK a@7" }
    expect send("rescuer", "PENDING") == "OK"
    expect get("reader", "a") == "OK a@7 three"
  })
}

test "when writers commit at once, the highest number wins" {
  with_server(() => {
    for number in 1..=3 {
      expect send("writer", "PREPARE a@{number} v{number}") == "OK"
    }

    replies = simulate(only: [], () => tasks.map([2, 3, 1], n => send("w{n}", "COMMIT a@{n}")))
    expect replies.all(reply => reply.starts_with("OK a@"))
    expect get("reader", "a") == "OK a@3 v3"
  })
}

test "a reader doesn't wait for a commit that's being saved" {
  with_server(() => {
    write("a@1", "one")
    expect send("writer", "PREPARE a@2 two") == "OK"
    set_disk_fault(:slow(3s))
    (reply, _) = tasks.all(
      () => send("writer", "COMMIT a@2"),
      () => {
        wait(100ms)
        began = checkpoint()
        expect get("reader", "a") == "OK a@1 one"
        expect send("reader", "FETCH a@2") == "OK a@2 two"
        elapsed_ms = checkpoint().at - began.at
        expect elapsed_ms < 1000
      },
    )
    expect reply == "OK a@2"
  })
}

test "a read's reply isn't held up by a write that follows it on the same connection" {
  with_server(() => {
    write("a@1", "one")
    set_disk_fault(:slow(3s))
    expect write_bytes("both", "OPEN\nGET a\nPREPARE b@1 x\n", 1s).bytes() == "OK\nOK a@1 one\n"
  })
}

test "a repeated commit isn't confirmed until the first one is on disk" {
  with_server(() => {
    expect send("writer", "PREPARE a@1 one") == "OK"
    set_disk_fault(:slow(2s))
    expect write_bytes("writer", "COMMIT a@1\n", 100ms).bytes().is_empty()
    expect send("retry", "COMMIT a@1") == "OK a@1"
    power_loss()
    set_disk_fault(:ok)
    start([])
    expect get("reader", "a") == "OK a@1 one"
  })
}

// This runs many times, with a crash, a power loss, a full disk or a failed sync at each step.
test "whatever fails, confirmed writes are kept, and the writer can finish by repeating them" {
  with_server(() => {
    write("a@1", "one")
    (prepared, committed) =
      simulate(() => (send("first", "PREPARE a@2 two"), send("second", "COMMIT a@2")))

    if prepared == "OK" { expect send("reader", "FETCH a@2") == "OK a@2 two" }
    seen = get("reader", "a")
    expect seen == "OK a@2 two" or (seen == "OK a@1 one" and committed != "OK a@2")

    expect send("retry", "PREPARE a@2 two") == "OK"
    expect send("retry", "COMMIT a@2") == "OK a@2"
    power_loss()
    start([])
    expect get("later", "a") == "OK a@2 two"
  })
}

// ## Committing with a base

test "a version is committed if its record is at the base, and is otherwise aborted" {
  with_server(() => {
    // There's no rival.
    expect send("writer", "PREPARE stock@10 100\nCOMMIT stock@10 0") == "OK\nOK stock@10"
    expect send("writer", "PREPARE stock@11 90\nCOMMIT stock@11 10") == "OK\nOK stock@11"
    expect get("reader", "stock") == "OK stock@11 90"

    // Two writers have read 11.
    expect send("writer", "PREPARE stock@12 80\nPREPARE stock@13 85") == "OK\nOK"
    expect send("writer", "COMMIT stock@12 11") == "OK stock@12"
    expect send("writer", "COMMIT stock@13 11") == "ERR changed"
    kill()
    start([])
    expect get("later", "stock") == "OK stock@12 80"
    expect send("later", "STATUS stock@13\nPENDING") == "OK aborted\nOK"
    expect send("later", "COMMIT stock@13 12\nCOMMIT stock@13") == "ERR aborted\nERR aborted"
    expect send("later", "PREPARE stock@14 75\nCOMMIT stock@14 12") == "OK\nOK stock@14"

    // A bad base changes nothing.
    expect send("later", "PREPARE stock@20 x") == "OK"
    for base in ["20", "21", "-1", "stock@14", "14 14"] {
      expect send("later", "COMMIT stock@20 {base}") == "ERR bad"
    }

    expect send("later", "PENDING") == "OK stock@20"

    // A base may be too high or too low.
    expect send("later", "COMMIT stock@20 17") == "ERR changed"
    expect send("later", "COMMIT stock@21 14\nSTATUS stock@21") == "ERR missing\nOK none"
    expect send("later", "PREPARE stock@22 x\nCOMMIT stock@22 0") == "OK\nERR changed"

    expect send("later", "PREPARE stock@23 y\nCOMMIT stock@23") == "OK\nOK stock@23"
  })
}

test "a commit with a base can be repeated until its version is forgotten" {
  with_server(() => {
    expect send("writer", "PREPARE a@2 x\nCOMMIT a@2 0\nCOMMIT a@2 0") == "OK\nOK a@2\nOK a@2"
    expect get("reader", "a") == "OK a@2 x"
    write("a@3", "x")
    expect send("writer", "COMMIT a@2 0") == "OK a@3"
    expect versions_left("a") == [2, 3]
    close("reader")
    expect versions_left("a") == [3]
    expect send("writer", "COMMIT a@2 0\nSTATUS a@2") == "OK a@3\nOK committed"

    // The shard can no longer tell a@2 from a@1, which never arrived.
    restart_remembering(0)
    wait(2s)
    expect send("later", "COMMIT a@1 0\nCOMMIT a@2 0") == "ERR forgotten\nERR forgotten"
    expect statuses("later", "a", 3) == "forgotten forgotten committed"
  })
}

test "when writers commit at once with one base, just one of them wins" {
  with_server(() => {
    write("a@1", "x")
    numbers = [3, 4, 2]
    for n in numbers { expect send("writer", "PREPARE a@{n} v{n}") == "OK" }
    replies = simulate(only: [], () => tasks.map(numbers, n => send("w{n}", "COMMIT a@{n} 1")))
    winner = numbers[replies.find_where(it => it != "ERR changed") else panic("nobody won")]
    expect replies.sorted() == ["ERR changed", "ERR changed", "OK a@{winner}"]
    expect get("reader", "a") == "OK a@{winner} v{winner}"
    expect send("reader", "PENDING") == "OK"
  })
}

test "whatever fails while commits race with one base, one wins, and each reply stays true" {
  with_server(() => {
    for n in [1, 2] { expect send("writer", "PREPARE a@{n} x") == "OK" }
    replies = simulate(() => tasks.map([1, 2], n => send("w{n}", "COMMIT a@{n} 0")))
    power_loss()
    start([])
    for at, reply in replies {
      status = send("later", "STATUS a@{at + 1}")
      if reply.starts_with("OK") { expect status == "OK committed" }
      if reply == "ERR changed" { expect status == "OK aborted" }
    }

    // Both writers send theirs again.
    winners = [2, 1].filter(n => send("later", "COMMIT a@{n} 0").starts_with("OK"))
    expect winners.size == 1
    expect get("reader", "a") == "OK a@{winners[0]} x"
    expect send("later", "COMMIT a@{3 - winners[0]}") == "ERR aborted"
  })
}

test "a writer isn't told that its record has changed until the abort is on disk" {
  with_server(() => {
    write("a@1", "one")
    expect send("writer", "PREPARE a@2 two") == "OK"
    set_disk_fault(:slow(2s))
    expect write_bytes("writer", "COMMIT a@2 0\n", 1s).bytes().is_empty()
    expect write_bytes("writer", "", 10s).bytes() == "ERR changed\n"
    power_loss()
    set_disk_fault(:ok)
    start([])
    expect send("later", "COMMIT a@2") == "ERR aborted"
    expect get("reader", "a") == "OK a@1 one"
  })
}

test "on a full disk, a commit with a wrong base leaves its version prepared" {
  with_server(() => {
    expect send("writer", "PREPARE a@2 x") == "OK"
    set_disk_fault(:full)
    expect send("writer", "COMMIT a@2 1\nFETCH a@2") == "ERR full\nOK a@2 x"
    set_disk_fault(:ok)
    expect send("writer", "COMMIT a@2 1") == "ERR changed"
  })
}

test "a base is refused on a part that has to follow its lead, even once that's committed" {
  with_server(() => {
    write("header@4", "old")
    expect send("writer", "PREPARE boxes@5+header x\nPREPARE header@5+boxes new") == "OK\nOK"
    expect send("writer", "COMMIT boxes@5 0") == "OK boxes@5"
    expect send("writer", "COMMIT header@5 {each(0, 4)}") == "ERR bad"
    expect get("reader", "header") == "OK header@4 old"
    expect send("reader", "FETCH header@5\nPENDING") == "OK header@5+boxes new\nOK header@5"
    expect send("writer", "COMMIT header@5") == "OK header@5"
  })
}

test "a base, right or wrong, doesn't commit a part ahead of its lead" {
  with_server(() => {
    write("boxes@1", "none")
    expect send("writer", "PREPARE boxes@5+header three\nPREPARE header@5+boxes sent") == "OK\nOK"
    expect send("writer", "COMMIT header@5 0\nCOMMIT header@5 3") == "ERR bad\nERR bad"
    expect send("writer", "PENDING") == "OK boxes@5 header@5"
    expect get("reader", "header") == "OK header@0"
    expect send("writer", "COMMIT boxes@5 0\nABORT header@5") == "ERR changed\nOK"
    expect send("writer", "COMMIT header@5 0") == "ERR aborted"

    // This time the lead goes first.
    expect send("writer", "PREPARE boxes@6+header three\nPREPARE header@6+boxes sent") == "OK\nOK"
    expect send("writer", "COMMIT boxes@6 1") == "OK boxes@6"
    expect send("writer", "COMMIT header@6 0") == "ERR bad"
    expect send("writer", "COMMIT header@6\nCOMMIT header@6 0") == "OK header@6\nOK header@6"
  })
}

test "a lead is first in byte order among all of its note's keys" {
  (others, reply) = each(
    ("", "ERR changed"),
    ("+m", "ERR changed"),
    ("+z+n", "ERR changed"),
    ("+m/1", "ERR changed"),
    ("+z+a", "ERR bad"),
    ("+a+z", "ERR bad"),
    ("+Z", "ERR bad"),
  )
  with_server(() => {
    expect send("writer", "PREPARE m@5{others} x\nCOMMIT m@5 4") == "OK\n{reply}"
  })
}

// ## Unfinished updates

test "what a writer left unfinished can be listed, and then committed or aborted" {
  with_server(() => {
    write("a@1", "x")
    for id in ["b@3", "a@10", "a@2"] { expect send("writer", "PREPARE {id} x") == "OK" }
    expect send("rescuer", "PENDING") == "OK a@2 a@10 b@3"
    expect send("rescuer", "PENDING a@2") == "OK a@10 b@3"

    expect send("rescuer", "COMMIT a@2") == "OK a@2"
    for id in ["a@10", "b@3"] { expect send("rescuer", "ABORT {id}") == "OK" }
    expect send("rescuer", "PENDING") == "OK"
    expect send("writer", "ABORT a@10") == "OK"
    expect send("writer", "COMMIT a@10") == "ERR aborted"
    expect send("writer", "FETCH a@10") == "ERR missing"
  })
}

fn prepare_all(ids: [Text]) {
  requests = ids.map(id => "PREPARE {id} x\n").join("")
  confirmed = "OK\n".repeat(ids.size)
  reply = write_bytes_until("writer", requests, 1m, so_far => so_far.bytes() == confirmed)
  expect reply.bytes() == confirmed
}

test "prepared versions are listed 1,000 at a time" {
  with_server(() => {
    prepare_all(List.filled_by(1_001, i => "a@{i + 1}"))
    expect send("rescuer", "PENDING").ends_with(" a@999 a@1000")
    expect send("rescuer", "PENDING a@1000") == "OK a@1001"
  })
}

test "a committed version can't be aborted" {
  with_server(() => {
    expect get("reader", "a") == "OK a@0"
    for number in [1, 2] { write("a@{number}", "x") }
    for number in [1, 2] { expect send("writer", "ABORT a@{number}") == "ERR committed" }
    expect versions_left("a") == [1, 2]
  })
}

test "when a commit races an abort, just one of them succeeds" {
  with_server(() => {
    expect send("writer", "PREPARE a@1 x") == "OK"
    replies =
      simulate(only: [], () => tasks.map(["COMMIT", "ABORT"], word => send(word, "{word} a@1")))
    match get("reader", "a") {
      "OK a@1 x" => expect replies == ["OK a@1", "ERR committed"]
      seen => expect seen == "OK a@0" and replies == ["ERR aborted", "OK"]
    }
  })
}

test "a retired version still counts as committed, and isn't stored again" {
  with_server(() => {
    expect send("writer", "PREPARE boxes@5+header three\nCOMMIT boxes@5") == "OK\nOK boxes@5"
    write("boxes@8", "x")
    expect versions_left("boxes") == [8]
    power_loss()
    start([])
    expect send("rescuer", "STATUS boxes@5") == "OK committed"
    expect send("rescuer", "ABORT boxes@5") == "ERR committed"
    expect send("rescuer", "COMMIT boxes@5") == "OK boxes@8"
    expect send("rescuer", "PREPARE boxes@5+header three") == "OK"
    expect send("rescuer", "PENDING") == "OK"
    expect send("rescuer", "FETCH boxes@5") == "ERR missing"
  })
}

test "an abort stops a writer that's only slow, even after a crash or a newer commit" {
  with_server(() => {
    expect send("writer", "PREPARE boxes@9+header x") == "OK"
    expect send("rescuer", "ABORT boxes@9") == "OK"
    kill()
    start([])
    expect send("slow", "COMMIT boxes@9") == "ERR aborted"
    expect send("slow", "PREPARE boxes@9+header x") == "ERR aborted"
    expect send("slow", "ABORT boxes@9") == "OK"
    expect send("slow", "STATUS boxes@9") == "OK aborted"
    expect send("slow", "FETCH boxes@9") == "ERR missing"
    expect send("other", "PREPARE boxes@10 x\nCOMMIT boxes@10") == "OK\nOK boxes@10"
    expect send("slow", "COMMIT boxes@9") == "ERR aborted"
  })
}

test "an abort stops a prepare that hasn't arrived, and no other" {
  with_server(() => {
    write("boxes@10", "x")
    expect send("rescuer", "STATUS boxes@7") == "OK none"
    expect send("slow", "COMMIT boxes@7") == "ERR missing"
    expect send("rescuer", "ABORT boxes@7") == "OK"
    expect send("slow", "PREPARE boxes@7+header two") == "ERR aborted"
    expect send("slow", "PREPARE boxes@6 one") == "OK"
    expect send("slow", "COMMIT boxes@6") == "OK boxes@10"
  })
}

test "on a full disk, an abort of a version that was never seen changes nothing" {
  with_server(() => {
    set_disk_fault(:full)
    expect send("rescuer", "ABORT z@1\nSTATUS z@1") == "ERR full\nOK none"
    set_disk_fault(:ok)
    expect send("writer", "PREPARE z@1 x") == "OK"
  })
}

// Two rescuers send ABORT, since the second's may find the first's before that's on disk.
test "whatever fails while a commit races aborts, what anyone was told stays true" {
  with_server(() => {
    expect send("writer", "PREPARE a@1 x") == "OK"
    requests: List<Text> = ["COMMIT a@1", "ABORT a@1", "ABORT a@1"]
    replies = simulate(() => tasks.map_index(3, i => send("racer{i}", requests[i])))
    power_loss()
    start([])
    was_committed = replies.has("OK a@1") or replies.has("ERR committed")
    was_aborted = replies.has("OK") or replies.has("ERR aborted")
    if was_committed { expect send("later", "ABORT a@1") == "ERR committed" }
    if was_aborted { expect send("later", "COMMIT a@1") == "ERR aborted" }
  })
}

// A rescuer acts on this refusal, so it has to be as lasting as a confirmation.
test "an abort isn't told that it's too late until the commit is on disk" {
  with_server(() => {
    expect send("writer", "PREPARE a@1 one") == "OK"
    set_disk_fault(:slow(2s))
    expect write_bytes("writer", "COMMIT a@1\n", 100ms).bytes().is_empty()
    expect send("rescuer", "ABORT a@1") == "ERR committed"
    power_loss()
    set_disk_fault(:ok)
    start([])
    expect get("reader", "a") == "OK a@1 one"
  })
}

// ## Open reads

test "a first read needs an open read on its own connection" {
  with_server(() => {
    expect get("reader", "a") == "OK a@0"
    expect send("other", "GET a") == "ERR not_open"
    for _ in 0..2 { expect send("reader", "CLOSE") == "OK" }
    expect send("reader", "GET a") == "ERR not_open"
  })
}

test "a read expires five minutes after it was opened" {
  with_server(() => {
    expect get("reader", "a") == "OK a@0"
    wait(299s, jumps: 5)
    expect send("reader", "GET b") == "OK b@0"
    wait(1s)
    expect send("reader", "GET b") == "ERR expired"
    expect get("reader", "b") == "OK b@0"
  })
}

test "a read may have 1,000 records" {
  with_server(() => {
    expect send("reader", "OPEN") == "OK"
    expect send("reader", List.filled_by(1_000, i => "GET k{i}").join("\n")).count("OK") == 1_000
    expect send("reader", "GET more") == "ERR too_many"
    expect send("reader", "GET k0") == "OK k0@0"
    expect get("reader", "more") == "OK more@0"
  })
}

// ## Checking

test "a reader that catches an update halfway mends it with a prepared version" {
  with_server(() => {
    write("boxes@4", "two boxes")
    expect send("writer", "PREPARE boxes@5+header+dest three boxes") == "OK"

    // The header comes from another shard, where update 5 is already committed.
    expect get("reader", "boxes") == "OK boxes@4 two boxes"
    expect send("reader", "CHECK header@5+boxes+dest boxes@4 dest@0") == "OK torn boxes@5 dest@5"
    expect send("reader", "FETCH boxes@5") == "OK boxes@5+header+dest three boxes"
    expect send("reader", "CHECK header@5+boxes+dest boxes@5+header+dest dest@5+header+boxes")
      == "OK whole"
  })
}

// ## Retiring

test "with no read open, only the current and the prepared versions are kept" {
  with_server(() => {
    for number in [1, 3, 4] { write("a@{number}", "x") }
    for number in [2, 5] { expect send("writer", "PREPARE a@{number} x") == "OK" }
    expect versions_left("a") == [2, 4, 5]

    for number in [1, 2] { expect send("writer", "COMMIT a@{number}") == "OK a@4" }
    expect versions_left("a") == [4, 5]
  })
}

test "a version is kept until the last read that may need it has closed" {
  with_server(() => {
    expect get("bystander", "b") == "OK b@0"
    for number in [1, 2] { write("a@{number}", "x") }
    expect get("early", "a") == "OK a@2 x"
    for number in [3, 4] { write("a@{number}", "x") }
    expect get("late", "a") == "OK a@4 x"
    write("a@5", "x")
    expect send("early", "GET a") == "OK a@5 x"
    expect versions_left("a") == [2, 3, 4, 5]

    expect send("early", "CLOSE") == "OK"
    expect versions_left("a") == [4, 5]
  })
}

type Ending = closed | replaced | disconnected | expired

test "however a read ends, its versions are retired" {
  ending = each(Ending.all)
  with_server(() => {
    expect get("reader", "a") == "OK a@0"
    for number in [1, 2] { write("a@{number}", "x") }
    wait(290s, jumps: 5)
    expect versions_left("a") == [1, 2]

    match ending {
      :closed => expect send("reader", "CLOSE") == "OK"
      :replaced => expect send("reader", "OPEN") == "OK"
      :disconnected => close("reader")
      :expired => wait(10s)
    }

    expect versions_left("a") == [2]
  })
}

test "a read that begins while commits are being saved can still fetch each of them" {
  with_server(() => {
    write("a@1", "x")
    for number in [2, 3] { expect send("writer", "PREPARE a@{number} x") == "OK" }
    set_disk_fault(:slow(2s))
    for number in [2, 3] { _ = write_bytes("w{number}", "COMMIT a@{number}\n", 100ms) }
    wait(1s)
    expect get("reader", "a") == "OK a@1 x"
    set_disk_fault(:ok)
    wait(10s)
    expect get("later", "a") == "OK a@3 x"
    expect versions_left("a") == [1, 2, 3]
  })
}

test "a read that begins while a removal is being saved loses nothing that it may need" {
  with_server(() => {
    expect get("early", "a") == "OK a@0"
    for number in [1, 2] { write("a@{number}", "x") }
    for number in [3, 4] { expect send("writer", "PREPARE a@{number} x") == "OK" }
    set_disk_fault(:slow(4s))
    expect send("early", "CLOSE") == "OK"

    // A sweep has now chosen a@1, and the commits are behind its removal.
    wait(1100ms)
    for number in [3, 4] { _ = write_bytes("w{number}", "COMMIT a@{number}\n", 100ms) }
    expect send("inspector", "FETCH a@1") == "OK a@1 x"
    expect get("reader", "a") == "OK a@2 x"
    set_disk_fault(:ok)
    wait(10s)
    expect get("later", "a") == "OK a@4 x"
    expect versions_left("a") == [2, 3, 4]
  })
}

test "whatever fails while versions are retired, only the old ones go, and they all do" {
  with_server(() => {
    expect get("reader", "a") == "OK a@0"
    for number in [1, 2, 3] { write("a@{number}", "x") }
    expect send("writer", "PREPARE a@4 x") == "OK"
    simulate(() => {
      close("reader")
      wait(2s)
    })

    expect versions_left("a") == [3, 4]
  })
}

// ## Status and ages

test "an age is whole seconds by the shard's clock, and never below 0" {
  with_server(() => {
    expect send("writer", "PREPARE a@1 x") == "OK"
    expect send("rescuer", "STATUS a@1") == "OK prepared 0"
    wait(1500ms)
    expect send("rescuer", "STATUS a@1") == "OK prepared 1"
    move_clock(-30s)
    expect send("rescuer", "STATUS a@1") == "OK prepared 0"
    expect send("writer", "PREPARE b@1 x") == "OK"
    move_clock(1h)
    expect send("rescuer", "STATUS a@1\nSTATUS b@1") == "OK prepared 3572\nOK prepared 3600"
  })
}

test "neither a repeated prepare nor a restart resets an age" {
  with_server(() => {
    expect send("writer", "PREPARE a@1 x") == "OK"
    wait(5s)
    expect send("writer", "PREPARE a@1 x\nPREPARE b@1 x") == "OK\nOK"
    start([])
    expect send("rescuer", "STATUS a@1") == "OK prepared 5"
    expect send("rescuer", "STALE 5\nSTALE 6") == "OK a@1\nOK"
    expect send("rescuer", "STALE 0\nSTALE 0 a@1") == "OK a@1 b@1\nOK b@1"
    move_clock(-1h)
    expect send("rescuer", "STALE 0\nSTALE 1") == "OK a@1 b@1\nOK"
  })
}

test "stale versions are listed 1,000 at a time, however many newer ones are between them" {
  with_server(() => {
    prepare_all(List.filled_by(1_001, i => "a@{2 * i + 2}"))
    wait(1m)
    prepare_all(List.filled_by(1_001, i => "a@{2 * i + 1}"))
    expect send("rescuer", "STALE 60")
      == "OK{List.filled_by(1_000, i => " a@{2 * i + 2}").join("")}"
    expect send("rescuer", "STALE 60 a@2000") == "OK a@2002"
  })
}

test "STATUS and STALE don't wait for a write that's being saved, or tell of it" {
  with_server(() => {
    expect send("writer", "PREPARE a@1 x") == "OK"
    set_disk_fault(:slow(3s))
    expect write_bytes("writer", each("COMMIT a@1\n", "ABORT a@1\n"), 100ms).bytes().is_empty()
    expect write_bytes("rescuer", "STATUS a@1\nSTALE 0\n", 500ms).bytes()
      == "OK prepared 0\nOK a@1\n"
  })
}

// ## Forgetting

test "forgetting a version forgets the lower numbers that are neither held nor remembered" {
  with_server(() => {
    restart_remembering(1)
    expect send("writer", "ABORT k@1\nPREPARE k@2 x") == "OK\nOK"
    for number in [4, 6, 8] {
      write("k@{number}", "x")
      wait(3s)
    }

    expect statuses("writer", "k", 8)
      == "aborted prepared forgotten forgotten none committed none committed"
    expect send("writer", "PREPARE k@3 x\nABORT k@4") == "ERR forgotten\nERR forgotten"
    expect send("writer", "COMMIT k@4\nCOMMIT k@2") == "OK k@8\nOK k@8"
    wait(3s)
    afterward = "aborted committed forgotten forgotten forgotten forgotten none committed"
    expect statuses("writer", "k", 8) == afterward
    restart_remembering(100)
    wait(3s)
    expect statuses("later", "k", 8) == afterward

    // k@2 is now forgotten after k@6, which mustn't bring the numbers between them back.
    restart_remembering(0)
    wait(3s)
    expect statuses("last", "k", 8) == afterward.replace("aborted committed", "aborted forgotten")
  })
}

test "only the versions that were retired last are remembered, whatever their records" {
  with_server(() => {
    restart_remembering(2)
    for key in ["c", "a", "b"] {
      for number in [1, 2] { write("{key}@{number}", "x") }
      wait(2s)
    }

    expect send("rescuer", "ABORT a@1\nABORT b@1\nABORT c@1")
      == "ERR committed\nERR committed\nERR forgotten"

    restart_remembering(1)
    wait(2s)
    restart_remembering(1_000_000_000)
    expect send("later", "ABORT a@1\nABORT b@1\nABORT c@1")
      == "ERR forgotten\nERR committed\nERR forgotten"
  })
}

test "whatever fails while a version is forgotten, it can't be aborted or prepared again" {
  with_server(() => {
    restart_remembering(0)
    expect get("reader", "a") == "OK a@0"
    for number in [1, 2] { write("a@{number}", "x") }
    simulate(() => {
      close("reader")
      wait(2s)
    })

    wait(2s)
    expect send("later", "ABORT a@1\nPREPARE a@1 x") == "ERR forgotten\nERR forgotten"
    expect send("later", "COMMIT a@1") == "OK a@2"
  })
}

test "a bad --remember exits with code 2" {
  count = each("-1", "1000000001", "many")
  scenarios.run(main, autostart: false, () => {
    expect run_command("--listen 127.0.0.1:8090 --remember {count}").exit_code == 2
  })
}

test "a record that's committed over and over keeps the same number of rows" {
  with_server(() => {
    restart_remembering(3)
    for round in 0..3 {
      for number in 1..=5 { write("a@{round * 100 + number * 2}", "x") }
      wait(2s)

      // Those are its current number, its current version and three retired ids.
      tables: List<Text> = [
        "current_numbers", "versions", "retired_ids", "prepared_ids", "superseded_ids",
      ]
      expect tables.map(name => stored_rows(name).size) == [1, 1, 3, 0, 0]
    }
  })
}

// ## Room

type Few = Int where 1 <= it <= 3
type Step = commit(Few) | abort(Few) | sweep

// Counts the times that a word has been written to the store's journal.
fn times_saved(word: Str) -> Int {
  ["data/state.0", "data/state.1"].sum(
    path => (read_file_bytes(path) else []).utf8_lossy().count(word)
  )
}

// Only a prepare is refused when the shard is full, so no other step may need room for a value.
test "a value is stored once, whatever then happens to its version" (steps: List<Step>) {
  with_server(() => {
    for number in 1..=3 { expect send("writer", "PREPARE a@{number} vaccine") == "OK" }
    for step in steps.first_items(8) {
      match step {
        :commit(number) => _ = send("writer", "COMMIT a@{number}")
        :abort(number) => _ = send("writer", "ABORT a@{number}")
        :sweep => wait(1s)
      }
    }

    expect times_saved("vaccine") == 3
  })
}

// ## Upgrading

// The first layout's build wrote this journal. It has a@1 superseded and a@3 current, and a@2, a@4
// and b@3 prepared.
const old_journal: [u8] = embed "old_journal.bin"

fn with_journal(journal: [u8], scenario: fn()) {
  files: List<(Str, [u8])> = [("data/state.0", []), ("data/state.1", journal)]
  settings: List<Str> = ["--listen", "127.0.0.1:8090"]
  scenarios.run(main, autostart: false, settings: settings, files: files, scenario)
}

test "whatever fails while an earlier build's data is upgraded, each version keeps its stage" {
  set_time_limit(120s)
  with_journal(old_journal, () => {
    simulate(() => {
      start([])
      wait(1s)
    })

    start([])
    wait(1s)
    expect send("rescuer", "PENDING") == "OK a@2 a@4 b@3"
    expect versions_left("a") == [2, 3, 4]
    expect get("reader", "a") == "OK a@3+b three"
    expect send("reader", "GET b") == "OK b@0"
    expect send("reader", "FETCH b@3") == "OK b@3+a three"
    expect send("rescuer", "ABORT a@1") == "ERR forgotten"
    expect send("writer", "COMMIT a@4") == "OK a@4"
    power_loss()
    start([])
    expect get("later", "a") == "OK a@4 four"
  })
}

test "only the start that upgrades a folder says that it's upgrading" {
  with_journal(old_journal, () => {
    for is_first in [true, false] {
      began = checkpoint()
      start([])
      expect send("{is_first}", "STATUS a@3") == "OK committed"
      expect began.was_logged("upgrading") == is_first
    }
  })
}

test "however slow the disk is, an upgrade is never silent for ten seconds" {
  delay = each(1s, 4s, 9s)
  with_journal(old_journal, () => {
    set_disk_fault(:slow(delay))
    began = checkpoint()
    _ = tasks.all(
      () => start([]),
      () => {
        expect becomes_true(2m, () => began.was_logged("upgrading"))
        while not began.output().contains("listening") {
          since = checkpoint()
          expect becomes_true(
            10s,
            () => since.was_logged("upgrading") or since.output().contains("listening"),
          )
        }
      },
    )
  })
}

// The second layout's build wrote this one. It has k@4 retired, k@8 current, and k@6 and k@9
// prepared. A read was keeping j@2, which j@4 had superseded.
const second_journal: [u8] = embed "second_journal.bin"

test "in an older folder, a lower number that isn't held is forgotten, whatever fails" {
  with_journal(second_journal, () => {
    simulate(() => {
      start([])
      wait(1s)
    })

    start([])
    expect send("rescuer", "PENDING") == "OK k@6 k@9"
    write("k@12", "x")
    expect versions_left("k") == [6, 9]
    power_loss()
    start([])
    for id in ["j@1", "j@3", "k@4", "k@7"] {
      expect send("later", "ABORT {id}\nPREPARE {id} x") == "ERR forgotten\nERR forgotten"
    }

    for id in ["j@2", "j@4", "k@8"] { expect send("later", "ABORT {id}") == "ERR committed" }
    expect send("later", "COMMIT k@4") == "OK k@12"
    expect send("later", "COMMIT k@10") == "ERR missing"
    expect statuses("later", "k", 10)
      .ends_with("forgotten prepared forgotten committed prepared none")
  })
}

test "in an older folder, prepared versions are aged from this program's first start" {
  with_journal(second_journal, () => {
    move_clock(1h)
    start([])
    expect send("first", "STATUS k@6") == "OK prepared 0"
    expect statuses("first", "k", 10)
      == "{"forgotten ".repeat(5)}prepared forgotten committed prepared none"
    wait(5s)
    expect send("first", "PREPARE k@6 six") == "OK"
    power_loss()
    start([])
    expect send("later", "STATUS k@6\nSTATUS k@9") == "OK prepared 5\nOK prepared 5"
    expect send("later", "STALE 5\nSTALE 6") == "OK k@6 k@9\nOK"
  })
}

// ## Connections

test "a bad argument is refused, and a line that isn't a command closes the connection" {
  with_server(() => {
    reply = write_bytes("stranger", "FETCH a\nHELLO\nPREPARE a@1 x\n", 1s)
    expect reply.bytes() == "ERR bad\nERR unknown\n"
    expect reply.is_closed()
    expect send("reader", "FETCH a@1") == "ERR missing"
  })
}

test "a value may be an HTTP version, even in a connection's first request" {
  with_server(() => { expect send("writer", "PREPARE gateway@1 HTTP/1.1") == "OK" })
}

const lookalikes: List<Text> = [
  "HTTP/1.0",
  "HTTP/1.1",
  "HTTP/2",
  "HTTP/",
  "GET / HTTP/1.1",
  "RTSP/1.0",
  "\u{16}\u{3}\u{1}",
]

test "a connection can begin by preparing any version" (key: Key, version: Version, pick: u8) {
  value = lookalikes.get(pick % 8) else version.value
  note = "k{key.first_bytes(99)}@{version.number}{version.others.map(other => "+{other}").join("")}"
  with_server(() => {
    expect send("writer", "PREPARE {note} {value}") == "OK"
    expect send("reader", "FETCH {note.cut('+').0}") == "OK {note} {value}"
  })
}

test "only a first line is taken for a browser's" {
  with_server(() => {
    expect send("writer", "CLOSE\nPREPARE /a@1 HTTP/1.1") == "OK\nOK"
  })
}

// A page can put lines of its own in a request's body, and after DNS rebinding it can choose the
// method too.
test "a web page can't make its visitor's browser change anything" {
  opening = each("POST /", "GET /", "GET /a", "PREPARE /a@1")
  with_server(() => {
    request = "{opening} HTTP/1.1\r\nHost: shard\r\n\r\nPREPARE b@1 x\n"
    expect write_bytes("browser", request, 1s).is_closed()
    expect send("rescuer", "PENDING") == "OK"
  })
}

// Asks for a@1 and leaves the reply unread. The value is far more than a connection buffers.
fn stall_on_a_long_value(connection: Str) -> Text {
  value = "v".repeat(200_000)
  expect get(connection, "a") == "OK a@0"
  expect send("writer", "PREPARE a@1+b {value}") == "OK"
  expect write_bytes(connection, "FETCH a@1\n", 0s).bytes().is_empty()
  wait(100ms)
  value
}

test "a reader that stops taking its replies holds up no writer, reader or sweep" {
  with_server(() => {
    value = stall_on_a_long_value("stalled")
    began = checkpoint()
    expect send("writer", "COMMIT a@1") == "OK a@1"
    expect get("reader", "a") == "OK a@1+b {value}"
    for id in ["a@2", "b@1", "b@2"] { write(id, "x") }
    elapsed_ms = checkpoint().at - began.at
    expect elapsed_ms < 2000
    expect versions_left("b") == [2]
    expect write_bytes("stalled", "", 1s).bytes() == "OK a@1+b {value}\n"
  })
}

test "a long reply arrives intact, even if its version is aborted and another is written meanwhile" {
  with_server(() => {
    value = stall_on_a_long_value("stalled")
    expect send("writer", "ABORT a@1") == "OK"
    write("a@2", "w".repeat(200_000))
    expect write_bytes("stalled", "", 1s).bytes() == "OK a@1+b {value}\n"
  })
}

test "a reader that takes nothing for a minute is dropped, and its versions are retired" {
  with_server(() => {
    _ = stall_on_a_long_value("stalled")
    for number in [2, 3] { write("a@{number}", "x") }
    wait(55s)
    expect send("inspector", "FETCH a@2") == "OK a@2 x"
    wait(8s)
    expect send("inspector", "FETCH a@2") == "ERR missing"
  })
}

test "a shutdown doesn't wait for an idle client" {
  with_server(() => {
    expect send("writer", "PREPARE a@1 x") == "OK"
    since = checkpoint()
    send_sigterm()
    expect since.exit_codes() == [0]
    elapsed_ms = checkpoint().at - since.at
    expect elapsed_ms < 1000
  })
}
