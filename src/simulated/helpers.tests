// What the simulated tests share. They run the real main on a simulated network, disk and clock.
import server/scenarios { start, wait, write_bytes, write_bytes_until }
import ../main

pub fn with_server(scenario: fn()) {
  scenarios.run(main.main, settings: ["--listen", "127.0.0.1:8090"], scenario)
}

pub fn restart_remembering(count: Int) {
  start(["--listen", "127.0.0.1:8090", "--remember", "{count}"])
}

// Sends a request on the named connection, which stays open. Returns the reply, which is empty if
// there wasn't one.
pub fn send(connection: Str, request: Str) -> Text {
  write_bytes(connection, "{request}\n", 10s).bytes().utf8_lossy().trim_suffix("\n")
}

// Prepares a version and commits it.
pub fn write(id: Str, value: Str) {
  expect send("writer", "PREPARE {id} {value}") == "OK"
  expect send("writer", "COMMIT {id}") == "OK {id}"
}

pub fn prepare_all(ids: [Text]) {
  requests = ids.map(id => "PREPARE {id} x\n").join("")
  confirmed = "OK\n".repeat(ids.size)
  reply = write_bytes_until("writer", requests, 1m, so_far => so_far.bytes() == confirmed)
  expect reply.bytes() == confirmed
}

// Opens a read and gets one record. The read stays open.
pub fn get(connection: Str, key: Str) -> Text {
  expect send(connection, "OPEN") == "OK"
  send(connection, "GET {key}")
}

// Returns a word for each of a record's versions from 1 to `last`.
pub fn statuses(connection: Str, key: Str, last: Int) -> Text {
  replies = send(connection, List.filled_by(last, i => "STATUS {key}@{i + 1}").join("\n"))
  replies.lines().map(reply => reply.trim_prefix("OK ").cut(' ').0).join(" ")
}

// Waits for a sweep, and returns which of the versions 1 to 9 of a record are left.
pub fn versions_left(key: Str) -> List<Int> {
  wait(2s)
  replies = send("inspector", List.filled_by(9, i => "FETCH {key}@{i + 1}").join("\n")).lines()
  List.filled_by(9, i => i + 1).filter(number => replies[number - 1] != "ERR missing")
}
