// A full shard goes on serving readers, even stalled ones, long values and large requests.
import tasks
import ./helpers/samples { longest_key }
import ./helpers/shards { start_shard }

// Prepares stop before memory is as short as it can get, so this test and the one on long values
// fill a shard and then restart it with less.
fn a_full_shard_still_serves_reads_and_finishes_updates() {
  roomier = start_shard(memory: "272M")
  var filler = roomier.connect()
  value = "v".repeat(1 << 20)
  prepared = filler.fill([value], n => "k{n}@1").size
  roomier.stop()

  shard = start_shard(folder: roomier.folder, memory: "256M")
  var writer = shard.connect()

  var readers = List.filled_by(60, _ => shard.connect())
  for at, edit reader in readers {
    reader.must_open_read(List.filled_by(20, n => longest_key(at * 20 + n)))
    reader.must_get("GET more", "ERR full")
  }

  writer.must_get("FETCH k0@1", "OK k0@1 {value}")
  for n in 0..prepared {
    if n % 2 == 0 { writer.must_get("COMMIT k{n}@1", "OK k{n}@1") }
  }

  for n in 0..prepared {
    if n % 2 == 1 { writer.must_get("ABORT k{n}@1", "OK") }
  }

  writer.must_get("PREPARE more@1 {value}", "OK")
  shard.stop()
}

// Each stalled reader asks for more than its socket can hold, and for a value of its own.
fn stalled_readers_hold_up_nobody_on_a_full_shard() {
  shard = start_shard(memory: "256M")
  var writer = shard.connect(), reader = shard.connect()
  value = "v".repeat(1 << 20)
  _ = writer.fill([value], n => "k{n}@1")

  requests_each = 8
  var stalled = List.filled_by(75, _ => shard.connect())
  for n, edit client in stalled {
    if n % 2 == 0 { writer.must_get("COMMIT k{n}@1", "OK k{n}@1") }
    client.must_get("OPEN", "OK")
    request = if n % 2 == 0 { "GET k{n}\n" } else { "FETCH k{n}@1\n" }
    client.send(request.repeat(requests_each))
  }

  _ = tasks.sleep(500ms)
  reader.must_get("OPEN", "OK")
  writer.must_get("COMMIT k100@1", "OK k100@1")
  reader.must_get("GET k100", "OK k100@1 {value}")
  reader.must_get("FETCH k101@1", "OK k101@1 {value}")
  for n in 101..121 { writer.must_get("ABORT k{n}@1", "OK") }
  writer.must_get("PREPARE k0@2 {value}", "OK")
  writer.must_get("COMMIT k1@1", "OK k1@1")

  // None of them was cut off to make room, and each gets all of its replies once it reads again.
  for n, edit client in stalled {
    for _ in 0..requests_each {
      if client.next_reply() != "OK k{n}@1 {value}" {
        panic("stalled reader {n} got a wrong reply")
      }
    }
  }

  shard.stop()
}

fn a_full_shard_commits_what_stalled_readers_are_fetching() {
  shard = start_shard(memory: "256M")
  var writer = shard.connect()
  value = "v".repeat(1 << 20)
  _ = writer.fill([value], n => "k{n}@1")

  var stalled = List.filled_by(75, _ => shard.connect())
  for n, edit client in stalled { client.send("FETCH k{n}@1\n".repeat(8)) }

  _ = tasks.sleep(500ms)
  for n in 0..stalled.size { writer.must_get("COMMIT k{n}@1", "OK k{n}@1") }
  var reader = shard.connect()
  reader.must_get("FETCH k100@1", "OK k100@1 {value}")
  stalled.clear()
  shard.stop()
}

// This shard is so full that it won't let a new connection copy 1 MiB. So this tries each request
// but PREPARE on a long value at each stage, and none of them may need room for it.
fn a_small_full_shard_serves_long_values() {
  roomier = start_shard(memory: "59M")
  var filler = roomier.connect()
  value = "v".repeat(1 << 20)
  for number in 1..=7 { filler.must_get("PREPARE long@{number} {value}", "OK") }
  _ = filler.fill(["v".repeat(30_000)], n => "k{n}@1")
  roomier.stop()

  shard = start_shard(folder: roomier.folder, memory: "48M")
  var holder = shard.connect()
  holder.must_open_read(["long"])
  for number in [1, 3] { holder.must_get("COMMIT long@{number}", "OK long@{number}") }

  steps: List<(Text, Text)> = [
    ("FETCH long@1", "OK long@1 {value}"),
    ("FETCH long@2", "OK long@2 {value}"),
    ("FETCH long@3", "OK long@3 {value}"),
    ("GET long", "OK long@3 {value}"),
    ("ABORT long@1", "ERR committed"),
    ("ABORT long@3", "ERR committed"),
    ("COMMIT long@1", "OK long@3"),
    ("COMMIT long@2", "OK long@3"),
    ("COMMIT long@4", "OK long@4"),
    ("COMMIT long@6 4", "OK long@6"),
    ("COMMIT long@7 4", "ERR changed"),
    ("ABORT long@5", "OK"),
  ]
  for (request, reply) in steps {
    var client = shard.connect()
    client.must_get("OPEN", "OK")
    client.must_get(request, reply)
  }

  holder.must_get("CLOSE", "OK")
  holder.wait_until_retired(["long@1", "long@2", "long@3"])
  shard.stop()
}

fn a_full_shard_answers_large_requests() {
  shard = start_shard(memory: "128M")
  var filler = shard.connect()
  value = "v".repeat(1 << 20)
  filler.must_get("PREPARE long@1 {value}", "OK")
  _ = filler.fill(["v".repeat(30_000)], n => "k{n}@1")

  // Memory is measured roughly, so there may be room for another.
  var number = 2
  while shard.ask_once("PREPARE long@{number} {value}") == "OK" { number += 1 }

  names = List.filled_by(99, n => "+k{n}").join("")
  steps: List<(Text, Text)> = [
    ("PREPARE long@{number} {value}", "ERR full"),
    ("PREPARE long@1 {value}", "OK"),
    ("CHECK {List.filled_by(1_000, n => "r{n}@1{names}").join(" ")}", "OK whole"),
  ]
  for (request, reply) in steps {
    var client = shard.connect()
    client.must_get(request, reply)
  }

  shard.stop()
}

fn main() {
  a_full_shard_still_serves_reads_and_finishes_updates()
  stalled_readers_hold_up_nobody_on_a_full_shard()
  a_full_shard_commits_what_stalled_readers_are_fetching()
  a_small_full_shard_serves_long_values()
  a_full_shard_answers_large_requests()
}
