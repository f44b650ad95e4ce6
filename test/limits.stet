// The limits on requests and connections.
import tasks
import ./helpers/samples { longest_key }
import ./helpers/shards { start_shard }

// A note that names 99 other records, with the longest keys and number.
fn largest_note(n: Int, number: Int) -> Text {
  "{longest_key(n)}@{number}{List.filled_by(99, i => "+{longest_key(n + i + 1)}").join("")}"
}

fn the_largest_requests_work() {
  shard = start_shard()
  var client = shard.connect()
  (key, number) = (longest_key(0), Int.max_value())
  version = "{largest_note(0, number)} {"v".repeat(1 << 20)}"
  client.must_get("PREPARE {version}", "OK")
  client.must_get("FETCH {key}@{number}", "OK {version}")
  client.must_get("STALE 0", "OK {key}@{number}")
  client.must_get("STALE 1000000000 {key}@{number}", "OK")
  client.must_get("COMMIT {key}@{number}", "OK {key}@{number}")
  client.must_get("STATUS {key}@{number}", "OK committed")
  client.must_get("OPEN", "OK")
  client.must_get("GET {key}", "OK {version}")

  for (n, base, reply) in [(1, 0, "OK {longest_key(1)}@{number}"), (2, number - 1, "ERR changed")] {
    client.must_get("PREPARE {largest_note(n, number)} {"v".repeat(1 << 20)}", "OK")
    client.must_get("COMMIT {longest_key(n)}@{number} {base}", reply)
  }

  // Each note is newer than the next, so all but the first are torn.
  gathered = List.filled_by(1_000, n => largest_note(n, number - n))
  to_fetch = List.filled_by(999, n => "{longest_key(n + 1)}@{number - max(n - 98, 0)}")
  client.must_get("CHECK {gathered.join(" ")}", "OK torn {to_fetch.join(" ")}")
  client.must_get("GET {"k".repeat(10 << 20)}", "ERR too_long")
  shard.stop()
}

fn a_request_that_is_cut_off_changes_nothing() {
  shard = start_shard()
  var writer = shard.connect()
  writer.send("PREPARE cut@1 x")
  writer.close_its_side()
  writer.must_be_closed()
  shard.connect().must_get("STATUS cut@1", "OK none")
  shard.stop()
}

fn one_connection_too_many_is_refused_until_another_closes() {
  shard = start_shard(memory: "64M")
  var clients = List.filled_by(42, _ => shard.connect())
  for edit client in clients { client.must_get("PENDING", "OK") }

  var refused = shard.connect()
  if refused.next_reply() != "ERR busy" { panic("the 43rd connection wasn't told ERR busy") }
  refused.must_be_closed()

  _ = clients.pop()
  _ = tasks.sleep(1s)
  shard.connect().must_get("PENDING", "OK")
  shard.stop()
}

fn main() {
  the_largest_requests_work()
  a_request_that_is_cut_off_changes_nothing()
  one_connection_too_many_is_refused_until_another_closes()
}
