// A full shard has room again once memory has really come free, and no sooner.
import tasks
import ./helpers/clients { Client }
import ./helpers/samples { longest_key }
import ./helpers/shards { start_shard }

// The pause is long enough for the runtime to free the buffer that it wrote the last value from.
fn a_full_shard_stays_full_until_a_version_is_removed() {
  shard = start_shard(memory: "256M")
  var client = shard.connect()
  prepared = client.fill(["v".repeat(1 << 20), "x"], n => "k{n}@1").size

  shard.connect(connections: 8).must_abort_unseen_leads()
  _ = tasks.sleep(2s)
  client.must_get("ABORT z@1", "ERR full")
  client.must_get("PREPARE k{prepared}@1 x", "ERR full")

  for id in ["k0@1", "k1@1"] { client.must_get("ABORT {id}", "OK") }
  client.must_get("ABORT z@1", "OK")
  client.must_get("PREPARE k{prepared}@1 x", "OK")
  shard.stop()
}

// Only about half of what the reads took comes free, so they get 20 MiB to fill.
fn a_shard_that_reads_filled_has_room_once_they_close() {
  shard = start_shard(memory: "256M")
  var writer = shard.connect()
  _ = writer.fill(["v".repeat(1 << 20)], n => "k{n}@1")
  for n in 0..20 { writer.must_get("ABORT k{n}@1", "OK") }

  var readers = List<Client>()
  while writer.ask("PREPARE small@{readers.size + 1} x") == "OK" {
    var reader = shard.connect()
    reader.must_open_read(List.filled_by(1_000, n => longest_key(readers.size * 1_000 + n)))
    readers.push(take reader)
  }

  writer.must_get("PREPARE more@1 x", "ERR full")
  for edit reader in readers { reader.must_get("CLOSE", "OK") }
  writer.must_get("PREPARE more@1 x", "OK")
  shard.stop()
}

// The keys of this many reads would fill the shard, if any went on being counted.
fn reads_that_end_give_their_room_back() {
  shard = start_shard(memory: "32M")
  keys = List.filled_by(1_000, n => longest_key(n))
  for round in 0..140 {
    var reader = shard.connect()
    reader.must_open_read(keys)
    if round % 2 == 0 { reader.must_get("CLOSE", "OK") }
  }

  if shard.ask_once("PREPARE z@1 x") != "OK" { panic("reads that have ended keep it full") }
  shard.stop()
}

fn main() {
  a_full_shard_stays_full_until_a_version_is_removed()
  a_shard_that_reads_filled_has_room_once_they_close()
  reads_that_end_give_their_room_back()
}
