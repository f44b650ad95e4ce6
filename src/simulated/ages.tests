// The ages that STATUS gives, and that STALE goes by.
import server/scenarios { move_clock, set_disk_fault, start, wait, write_bytes }
import ./helpers { prepare_all, send, with_server }

with scenarios

test "an age is whole seconds by the shard's clock, and never below 0" {
  with_server(() => {
    expect send("writer", "PREPARE a@1 x") == "OK"
    expect send("rescuer", "STATUS a@1") == "OK prepared 0"
    wait(1500ms)
    expect send("rescuer", "STATUS a@1") == "OK prepared 1"
    move_clock(-30s)
    expect send("rescuer", "STATUS a@1") == "OK prepared 0"
    expect send("writer", "PREPARE b@1 x") == "OK"
    move_clock(1h)
    expect send("rescuer", "STATUS a@1\nSTATUS b@1") == "OK prepared 3572\nOK prepared 3600"
  })
}

test "neither a repeated prepare nor a restart resets an age" {
  with_server(() => {
    expect send("writer", "PREPARE a@1 x") == "OK"
    wait(5s)
    expect send("writer", "PREPARE a@1 x\nPREPARE b@1 x") == "OK\nOK"
    start([])
    expect send("rescuer", "STATUS a@1") == "OK prepared 5"
    expect send("rescuer", "STALE 5\nSTALE 6") == "OK a@1\nOK"
    expect send("rescuer", "STALE 0\nSTALE 0 a@1") == "OK a@1 b@1\nOK b@1"
    move_clock(-1h)
    expect send("rescuer", "STALE 0\nSTALE 1") == "OK a@1 b@1\nOK"
  })
}

test "stale versions are listed 1,000 at a time, however many newer ones are between them" {
  with_server(() => {
    prepare_all(List.filled_by(1_001, i => "a@{2 * i + 2}"))
    wait(1m)
    prepare_all(List.filled_by(1_001, i => "a@{2 * i + 1}"))
    expect send("rescuer", "STALE 60")
      == "OK{List.filled_by(1_000, i => " a@{2 * i + 2}").join("")}"
    expect send("rescuer", "STALE 60 a@2000") == "OK a@2002"
  })
}

test "STATUS and STALE don't wait for a write that's being saved, or tell of it" {
  with_server(() => {
    expect send("writer", "PREPARE a@1 x") == "OK"
    set_disk_fault(:slow(3s))
    expect write_bytes("writer", each("COMMIT a@1\n", "ABORT a@1\n"), 100ms).bytes().is_empty()
    expect write_bytes("rescuer", "STATUS a@1\nSTALE 0\n", 500ms).bytes()
      == "OK prepared 0\nOK a@1\n"
  })
}
