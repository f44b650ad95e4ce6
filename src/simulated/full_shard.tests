// What a full shard relies on. A simulation can't fill one, which the scripts in test/ do.
import server/scenarios { read_file_bytes, wait }
import ./helpers { send, with_server }

with scenarios

type Few = Int where 1 <= it <= 3
type Step = commit(Few) | abort(Few) | sweep

// Counts the times that a word has been written to the store's journal.
fn times_saved(word: Str) -> Int {
  ["data/state.0", "data/state.1"].sum(
    path => (read_file_bytes(path) else []).utf8_lossy().count(word)
  )
}

// A full shard still commits, aborts and retires its versions, so none of that may copy a value.
test "a value is stored once, whatever then happens to its version" (steps: List<Step>) {
  with_server(() => {
    for number in 1..=3 { expect send("writer", "PREPARE a@{number} vaccine") == "OK" }
    for step in steps.first_items(8) {
      match step {
        :commit(number) => _ = send("writer", "COMMIT a@{number}")
        :abort(number) => _ = send("writer", "ABORT a@{number}")
        :sweep => wait(1s)
      }
    }

    expect times_saved("vaccine") == 3
  })
}
