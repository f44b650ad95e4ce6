// PENDING and ABORT, with which anyone can finish an update that its writer left.
import tasks
import server/scenarios { kill, power_loss, set_disk_fault, start, write_bytes }
import ./helpers { get, prepare_all, send, versions_left, with_server, write }

with scenarios

test "what a writer left unfinished can be listed, and then committed or aborted" {
  with_server(() => {
    write("a@1", "x")
    for id in ["b@3", "a@10", "a@2"] { expect send("writer", "PREPARE {id} x") == "OK" }
    expect send("rescuer", "PENDING") == "OK a@2 a@10 b@3"
    expect send("rescuer", "PENDING a@2") == "OK a@10 b@3"

    expect send("rescuer", "COMMIT a@2") == "OK a@2"
    for id in ["a@10", "b@3"] { expect send("rescuer", "ABORT {id}") == "OK" }
    expect send("rescuer", "PENDING") == "OK"
    expect send("writer", "ABORT a@10") == "OK"
    expect send("writer", "COMMIT a@10") == "ERR aborted"
    expect send("writer", "FETCH a@10") == "ERR missing"
  })
}

test "prepared versions are listed 1,000 at a time" {
  with_server(() => {
    prepare_all(List.filled_by(1_001, i => "a@{i + 1}"))
    expect send("rescuer", "PENDING").ends_with(" a@999 a@1000")
    expect send("rescuer", "PENDING a@1000") == "OK a@1001"
  })
}

test "a page can follow an id that isn't there" {
  with_server(() => {
    prepare_all(["b@2", "b@10", "c@1"])
    expect send("rescuer", "PENDING b@0") == "OK b@2 b@10 c@1"
    expect send("rescuer", "PENDING b@5") == "OK b@10 c@1"
    expect send("rescuer", "STALE 0 bb@1") == "OK c@1"
    expect send("rescuer", "PENDING c@1") == "OK"
  })
}

test "a committed version can't be aborted" {
  with_server(() => {
    expect get("reader", "a") == "OK a@0"
    for number in [1, 2] { write("a@{number}", "x") }
    for number in [1, 2] { expect send("writer", "ABORT a@{number}") == "ERR committed" }
    expect versions_left("a") == [1, 2]
  })
}

test "when a commit races an abort, just one of them succeeds" {
  with_server(() => {
    expect send("writer", "PREPARE a@1 x") == "OK"
    replies =
      simulate(only: [], () => tasks.map(["COMMIT", "ABORT"], word => send(word, "{word} a@1")))
    match get("reader", "a") {
      "OK a@1 x" => expect replies == ["OK a@1", "ERR committed"]
      seen => expect seen == "OK a@0" and replies == ["ERR aborted", "OK"]
    }
  })
}

test "a retired version still counts as committed, and isn't stored again" {
  with_server(() => {
    expect send("writer", "PREPARE boxes@5+header three\nCOMMIT boxes@5") == "OK\nOK boxes@5"
    write("boxes@8", "x")
    expect versions_left("boxes") == [8]
    power_loss()
    start([])
    expect send("rescuer", "STATUS boxes@5") == "OK committed"
    expect send("rescuer", "ABORT boxes@5") == "ERR committed"
    expect send("rescuer", "COMMIT boxes@5") == "OK boxes@8"
    expect send("rescuer", "PREPARE boxes@5+header three") == "OK"
    expect send("rescuer", "PENDING") == "OK"
    expect send("rescuer", "FETCH boxes@5") == "ERR missing"
  })
}

test "an abort stops a writer that's only slow, even after a crash or a newer commit" {
  with_server(() => {
    expect send("writer", "PREPARE boxes@9+header x") == "OK"
    expect send("rescuer", "ABORT boxes@9") == "OK"
    kill()
    start([])
    expect send("slow", "COMMIT boxes@9") == "ERR aborted"
    expect send("slow", "PREPARE boxes@9+header x") == "ERR aborted"
    expect send("slow", "ABORT boxes@9") == "OK"
    expect send("slow", "STATUS boxes@9") == "OK aborted"
    expect send("slow", "FETCH boxes@9") == "ERR missing"
    expect send("other", "PREPARE boxes@10 x\nCOMMIT boxes@10") == "OK\nOK boxes@10"
    expect send("slow", "COMMIT boxes@9") == "ERR aborted"
  })
}

test "an abort stops a prepare that hasn't arrived, and no other" {
  with_server(() => {
    write("boxes@10", "x")
    expect send("rescuer", "STATUS boxes@7") == "OK none"
    expect send("slow", "COMMIT boxes@7") == "ERR missing"
    expect send("rescuer", "ABORT boxes@7") == "OK"
    expect send("slow", "PREPARE boxes@7+header two") == "ERR aborted"
    expect send("slow", "PREPARE boxes@6 one") == "OK"
    expect send("slow", "COMMIT boxes@6") == "OK boxes@10"
  })
}

test "on a full disk, an abort of a version that was never seen changes nothing" {
  with_server(() => {
    set_disk_fault(:full)
    expect send("rescuer", "ABORT z@1\nSTATUS z@1") == "ERR full\nOK none"
    set_disk_fault(:ok)
    expect send("writer", "PREPARE z@1 x") == "OK"
  })
}

// Two rescuers send ABORT, since the second's may find the first's before that's on disk.
test "whatever fails while a commit races aborts, what anyone was told stays true" {
  with_server(() => {
    expect send("writer", "PREPARE a@1 x") == "OK"
    requests: List<Text> = ["COMMIT a@1", "ABORT a@1", "ABORT a@1"]
    replies = simulate(() => tasks.map_index(3, i => send("racer{i}", requests[i])))
    power_loss()
    start([])
    was_committed = replies.has("OK a@1") or replies.has("ERR committed")
    was_aborted = replies.has("OK") or replies.has("ERR aborted")
    if was_committed { expect send("later", "ABORT a@1") == "ERR committed" }
    if was_aborted { expect send("later", "COMMIT a@1") == "ERR aborted" }
  })
}

// A rescuer acts on this refusal, so it has to be as lasting as a confirmation.
test "an abort isn't told that it's too late until the commit is on disk" {
  with_server(() => {
    expect send("writer", "PREPARE a@1 one") == "OK"
    set_disk_fault(:slow(2s))
    expect write_bytes("writer", "COMMIT a@1\n", 100ms).bytes().is_empty()
    expect send("rescuer", "ABORT a@1") == "ERR committed"
    power_loss()
    set_disk_fault(:ok)
    start([])
    expect get("reader", "a") == "OK a@1 one"
  })
}
