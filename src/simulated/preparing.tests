// PREPARE, and fetching what it has saved.
import tasks
import server/scenarios { power_loss, set_disk_fault, start, wait }
import ./helpers { send, with_server, write }

with scenarios

test "a prepared version can be fetched by number, even after a power failure" {
  with_server(() => {
    expect send("writer", "PREPARE header@5+boxes+dest 40 doses, 2–8 °C") == "OK"
    expect send("reader", "FETCH header@4") == "ERR missing"
    power_loss()
    start([])
    expect send("later", "FETCH header@5") == "OK header@5+boxes+dest 40 doses, 2–8 °C"
  })
}

test "a prepare can be repeated, but not with another value or note" {
  with_server(() => {
    for _ in 0..2 { expect send("writer", "PREPARE a@5+b one") == "OK" }
    expect send("writer", "PREPARE a@5+b two") == "ERR conflict"
    expect send("writer", "PREPARE a@5+c one") == "ERR conflict"
    expect send("reader", "FETCH a@5") == "OK a@5+b one"
  })
}

test "a repeated prepare has to give its names in the same order, until its version is retired" {
  with_server(() => {
    expect send("writer", "PREPARE o@1+p+q x") == "OK"
    expect send("writer", "PREPARE o@1+q+p x") == "ERR conflict"
    expect send("reader", "FETCH o@1") == "OK o@1+p+q x"

    expect send("writer", "COMMIT o@1") == "OK o@1"
    write("o@2", "y")
    wait(3s)
    expect send("writer", "PREPARE o@1+q+p other") == "OK"
    expect send("reader", "FETCH o@1") == "ERR missing"
    expect send("reader", "STATUS o@1") == "OK committed"
  })
}

test "when two writers use one number at once, only one of them gets it" {
  with_server(() => {
    replies = simulate(only: [], () => tasks.map_index(2, i => send("w{i}", "PREPARE a@5 v{i}")))
    expect replies.sorted() == ["ERR conflict", "OK"]
    winner = replies.find("OK") else panic("one prepare was confirmed")
    expect send("reader", "FETCH a@5") == "OK a@5 v{winner}"
  })
}

test "a prepare that can't be saved is refused, and works once there's room" {
  with_server(() => {
    set_disk_fault(:full)
    expect send("writer", "PREPARE a@5 one") == "ERR full"
    expect send("reader", "FETCH a@5") == "ERR missing"
    set_disk_fault(:ok)
    expect send("writer", "PREPARE a@5 one") == "OK"
  })
}
