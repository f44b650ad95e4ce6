// Which old versions are kept for open reads, and when they go.
import server/scenarios { close, set_disk_fault, wait, write_bytes }
import ./helpers { get, send, versions_left, with_server, write }

with scenarios

test "with no read open, only the current and the prepared versions are kept" {
  with_server(() => {
    for number in [1, 3, 4] { write("a@{number}", "x") }
    for number in [2, 5] { expect send("writer", "PREPARE a@{number} x") == "OK" }
    expect versions_left("a") == [2, 4, 5]

    for number in [1, 2] { expect send("writer", "COMMIT a@{number}") == "OK a@4" }
    expect versions_left("a") == [4, 5]
  })
}

test "a version is kept until the last read that may need it has closed" {
  with_server(() => {
    expect get("bystander", "b") == "OK b@0"
    for number in [1, 2] { write("a@{number}", "x") }
    expect get("early", "a") == "OK a@2 x"
    for number in [3, 4] { write("a@{number}", "x") }
    expect get("late", "a") == "OK a@4 x"
    write("a@5", "x")
    expect send("early", "GET a") == "OK a@5 x"
    expect versions_left("a") == [2, 3, 4, 5]

    expect send("early", "CLOSE") == "OK"
    expect versions_left("a") == [4, 5]
  })
}

type Ending = closed | replaced | disconnected | expired

test "however a read ends, its versions are retired" {
  ending = each(Ending.all)
  with_server(() => {
    expect get("reader", "a") == "OK a@0"
    for number in [1, 2] { write("a@{number}", "x") }
    wait(290s, jumps: 5)
    expect versions_left("a") == [1, 2]

    match ending {
      :closed => expect send("reader", "CLOSE") == "OK"
      :replaced => expect send("reader", "OPEN") == "OK"
      :disconnected => close("reader")
      :expired => wait(10s)
    }

    expect versions_left("a") == [2]
  })
}

test "a read that begins while commits are being saved can still fetch each of them" {
  with_server(() => {
    write("a@1", "x")
    for number in [2, 3] { expect send("writer", "PREPARE a@{number} x") == "OK" }
    set_disk_fault(:slow(2s))
    for number in [2, 3] { _ = write_bytes("w{number}", "COMMIT a@{number}\n", 100ms) }
    wait(1s)
    expect get("reader", "a") == "OK a@1 x"
    set_disk_fault(:ok)
    wait(10s)
    expect get("later", "a") == "OK a@3 x"
    expect versions_left("a") == [1, 2, 3]
  })
}

test "a read that begins while a removal is being saved loses nothing that it may need" {
  with_server(() => {
    expect get("early", "a") == "OK a@0"
    for number in [1, 2] { write("a@{number}", "x") }
    for number in [3, 4] { expect send("writer", "PREPARE a@{number} x") == "OK" }
    set_disk_fault(:slow(4s))
    expect send("early", "CLOSE") == "OK"

    // A sweep has now chosen a@1, and the commits are behind its removal.
    wait(1100ms)
    for number in [3, 4] { _ = write_bytes("w{number}", "COMMIT a@{number}\n", 100ms) }
    expect send("inspector", "FETCH a@1") == "OK a@1 x"
    expect get("reader", "a") == "OK a@2 x"
    set_disk_fault(:ok)
    wait(10s)
    expect get("later", "a") == "OK a@4 x"
    expect versions_left("a") == [2, 3, 4]
  })
}

test "whatever fails while versions are retired, only the old ones go, and they all do" {
  with_server(() => {
    expect get("reader", "a") == "OK a@0"
    for number in [1, 2, 3] { write("a@{number}", "x") }
    expect send("writer", "PREPARE a@4 x") == "OK"
    simulate(() => {
      close("reader")
      wait(2s)
    })

    expect versions_left("a") == [3, 4]
  })
}
