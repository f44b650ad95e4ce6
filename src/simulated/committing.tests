// COMMIT with no base, and what readers see of it.
import tasks
import server/scenarios { checkpoint, power_loss, set_disk_fault, start, wait, write_bytes }
import ./helpers { get, send, with_server, write }

with scenarios

test "a version stays out of first reads until it's committed" {
  with_server(() => {
    expect send("writer", "PREPARE a@5+b one") == "OK"
    expect get("reader", "a") == "OK a@0"
    expect send("writer", "COMMIT a@6") == "ERR missing"
    expect send("writer", "COMMIT a@5") == "OK a@5"
    expect send("writer", "PREPARE a@6 two") == "OK"
    expect get("reader", "a") == "OK a@5+b one"
    expect send("reader", "FETCH a@5") == "OK a@5+b one"
    expect send("writer", "PREPARE a@5+b one") == "OK"
    expect send("writer", "PREPARE a@5+b other") == "ERR conflict"
  })
}

test "a repeated or late commit never moves a record backward" {
  with_server(() => {
    write("a@5", "one")
    expect send("slow", "PREPARE a@6 two") == "OK"
    write("a@7", "three")
    for number in [5, 6, 6, 7] { expect send("slow", "COMMIT a@{number}") == "OK a@7" }
    expect send("rescuer", "PENDING") == "OK"
    expect get("reader", "a") == "OK a@7 three"
  })
}

test "when writers commit at once, the highest number wins" {
  with_server(() => {
    for number in 1..=3 {
      expect send("writer", "PREPARE a@{number} v{number}") == "OK"
    }

    replies = simulate(only: [], () => tasks.map([2, 3, 1], n => send("w{n}", "COMMIT a@{n}")))
    expect replies.all(reply => reply.starts_with("OK a@"))
    expect get("reader", "a") == "OK a@3 v3"
  })
}

test "a reader doesn't wait for a commit that's being saved" {
  with_server(() => {
    write("a@1", "one")
    expect send("writer", "PREPARE a@2 two") == "OK"
    set_disk_fault(:slow(3s))
    (reply, _) = tasks.all(
      () => send("writer", "COMMIT a@2"),
      () => {
        wait(100ms)
        began = checkpoint()
        expect get("reader", "a") == "OK a@1 one"
        expect send("reader", "FETCH a@2") == "OK a@2 two"
        elapsed_ms = checkpoint().at - began.at
        expect elapsed_ms < 1000
      },
    )
    expect reply == "OK a@2"
  })
}

test "a read's reply isn't held up by a write that follows it on the same connection" {
  with_server(() => {
    write("a@1", "one")
    set_disk_fault(:slow(3s))
    expect write_bytes("both", "OPEN\nGET a\nPREPARE b@1 x\n", 1s).bytes() == "OK\nOK a@1 one\n"
  })
}

test "a repeated commit isn't confirmed until the first one is on disk" {
  with_server(() => {
    expect send("writer", "PREPARE a@1 one") == "OK"
    set_disk_fault(:slow(2s))
    expect write_bytes("writer", "COMMIT a@1\n", 100ms).bytes().is_empty()
    expect send("retry", "COMMIT a@1") == "OK a@1"
    power_loss()
    set_disk_fault(:ok)
    start([])
    expect get("reader", "a") == "OK a@1 one"
  })
}

// This runs many times, with a crash, a power loss, a full disk or a failed sync at each step.
test "whatever fails, confirmed writes are kept, and the writer can finish by repeating them" {
  with_server(() => {
    write("a@1", "one")
    (prepared, committed) =
      simulate(() => (send("first", "PREPARE a@2 two"), send("second", "COMMIT a@2")))

    if prepared == "OK" { expect send("reader", "FETCH a@2") == "OK a@2 two" }
    seen = get("reader", "a")
    expect seen == "OK a@2 two" or (seen == "OK a@1 one" and committed != "OK a@2")

    expect send("retry", "PREPARE a@2 two") == "OK"
    expect send("retry", "COMMIT a@2") == "OK a@2"
    power_loss()
    start([])
    expect get("later", "a") == "OK a@2 two"
  })
}
