// A shard retires and forgets histories that are longer than one batch of its sweep.
import tasks
import ./helpers/shards { Shard, start_shard }

// Leaves 6,000 versions of one record, which is more than one batch of the sweep.
fn write_long_history(shard: Shard, record: Str) {
  _ = tasks.map_index(100, writer => {
    var client = shard.connect()
    for round in 0..60 {
      id = "{record}@{round * 100 + writer + 1}"
      client.must_get("PREPARE {id} x", "OK")
      client.must_confirm(["COMMIT {id}"])
    }
  })
}

fn a_long_pinned_history_does_not_hold_up_other_records() {
  shard = start_shard()
  var reader = shard.connect()
  reader.must_open_read(["a"])
  for record in ["a", "b"] { write_long_history(shard, record) }
  reader.wait_until_retired(["b@5999"])
  for number in 1..=6_000 { reader.must_get("FETCH a@{number}", "OK a@{number} x") }

  reader.must_get("CLOSE", "OK")
  reader.wait_until_retired(["a@1", "a@5999"])
  shard.stop()
}

fn a_long_history_is_forgotten_oldest_first() {
  remembering = start_shard()
  var writer = remembering.connect()
  write_long_history(remembering, "b")
  superseded = List.filled_by(5_999, i => "b@{i + 1}")
  writer.wait_until_retired(superseded)
  for number in [1, 2] {
    writer.must_get("PREPARE a@{number} x", "OK")
    writer.must_get("COMMIT a@{number}", "OK a@{number}")
  }

  writer.wait_until_retired(["a@1"])
  statuses = superseded.map(id => "STATUS {id}")
  writer.must_get_each(statuses, "OK committed")
  remembering.stop()

  shard = start_shard(folder: remembering.folder, options: ["--remember", "1"])
  var client = shard.connect()
  client.wait_for(statuses, "OK forgotten")
  client.must_get("STATUS a@1", "OK committed")
  shard.stop()
}

fn main() {
  a_long_pinned_history_does_not_hold_up_other_records()
  a_long_history_is_forgotten_oldest_first()
}
