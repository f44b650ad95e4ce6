// The limits on requests and connections.
import ./helpers/samples { longest_key }
import ./helpers/shards { start_shard }

// A note that names 99 other records, with the longest keys and number.
fn largest_note(n: Int, number: Int) -> Text {
  "{longest_key(n)}@{number}{List.filled_by(99, i => "+{longest_key(n + i + 1)}").join("")}"
}

fn the_largest_requests_work() {
  shard = start_shard()
  var client = shard.connect()
  (key, number) = (longest_key(0), Int.max_value())
  version = "{largest_note(0, number)} {"v".repeat(1 << 20)}"
  client.must_get("PREPARE {version}", "OK")
  client.must_get("FETCH {key}@{number}", "OK {version}")
  client.must_get("STALE 0", "OK {key}@{number}")
  client.must_get("STALE 1000000000 {key}@{number}", "OK")
  client.must_get("COMMIT {key}@{number}", "OK {key}@{number}")
  client.must_get("STATUS {key}@{number}", "OK committed")
  client.must_get("OPEN", "OK")
  client.must_get("GET {key}", "OK {version}")

  for (n, base, reply) in [(1, 0, "OK {longest_key(1)}@{number}"), (2, number - 1, "ERR changed")] {
    client.must_get("PREPARE {largest_note(n, number)} {"v".repeat(1 << 20)}", "OK")
    client.must_get("COMMIT {longest_key(n)}@{number} {base}", reply)
  }

  // Each note is newer than the next, so all but the first are torn.
  gathered = List.filled_by(1_000, n => largest_note(n, number - n))
  to_fetch = List.filled_by(999, n => "{longest_key(n + 1)}@{number - max(n - 98, 0)}")
  client.must_get("CHECK {gathered.join(" ")}", "OK torn {to_fetch.join(" ")}")
  client.must_get("GET {"k".repeat(10 << 20)}", "ERR too_long")
  shard.stop()
}

fn main() { the_largest_requests_work() }
