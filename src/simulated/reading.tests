// OPEN, GET, CHECK and CLOSE.
import server/scenarios { wait }
import ./helpers { get, send, with_server, write }

with scenarios

test "a first read needs an open read on its own connection" {
  with_server(() => {
    expect get("reader", "a") == "OK a@0"
    expect send("other", "GET a") == "ERR not_open"
    for _ in 0..2 { expect send("reader", "CLOSE") == "OK" }
    expect send("reader", "GET a") == "ERR not_open"
  })
}

test "a read expires five minutes after it was opened" {
  with_server(() => {
    expect get("reader", "a") == "OK a@0"
    wait(299s, jumps: 5)
    expect send("reader", "GET b") == "OK b@0"
    wait(1s)
    expect send("reader", "GET b") == "ERR expired"
    expect get("reader", "b") == "OK b@0"
  })
}

test "a read may have 1,000 records" {
  with_server(() => {
    expect send("reader", "OPEN") == "OK"
    expect send("reader", List.filled_by(1_000, i => "GET k{i}").join("\n")).count("OK") == 1_000
    expect send("reader", "GET more") == "ERR too_many"
    expect send("reader", "GET k0") == "OK k0@0"
    expect get("reader", "more") == "OK more@0"
  })
}

test "a reader that catches an update halfway mends it with a prepared version" {
  with_server(() => {
    write("boxes@4", "two boxes")
    expect send("writer", "PREPARE boxes@5+header+dest three boxes") == "OK"

    // The header comes from another shard, where update 5 is already committed.
    expect get("reader", "boxes") == "OK boxes@4 two boxes"
    expect send("reader", "CHECK header@5+boxes+dest boxes@4 dest@0") == "OK torn boxes@5 dest@5"
    expect send("reader", "FETCH boxes@5") == "OK boxes@5+header+dest three boxes"
    expect send("reader", "CHECK header@5+boxes+dest boxes@5+header+dest dest@5+header+boxes")
      == "OK whole"
  })
}
