// A shard that an open read has filled retires and forgets its old versions once that read ends.
import tasks
import ./helpers/samples { one_of, scattered_key }
import ./helpers/shards { Shard, start_shard }

// Commits versions of these records in turn until memory is full. Returns the superseded ones.
fn fill_with_history(shard: Shard, keys: [Text], value: Str) -> List<Text> {
  var writers = shard.connect(connections: 14), history = List<Text>()
  loop {
    ids = List.filled_by(700, i => {
      number = history.size + i + 1
      "{keys[number % keys.size]}@{number}"
    })

    prepared = writers.prepare_each(ids, value)
    writers.must_confirm(prepared.map(id => "COMMIT {id}"))
    history.extend(prepared)
    if prepared.size < ids.size { break }
  }

  current = Set.of(Map.of(history, id => ("{id.cut('@').0}", "{id}")).values())
  history.filter(id => not current.has(id))
}

fn a_shard_that_a_read_filled_retires_once_it_ends(remember: Int, is_killed: Bool) {
  options: List<Text> = ["--remember", "{remember}"]
  var shard = start_shard(memory: "32M", options: options)
  key = "k".repeat(100)
  var reader = shard.connect()
  reader.must_open_read([key])
  superseded = fill_with_history(shard, [key], "x")
  reader.must_get("FETCH {key}@1", "OK {key}@1 x")
  if is_killed {
    shard.kill()
    shard = start_shard(folder: shard.folder, memory: "32M", options: options)
    reader = shard.connect()
  } else {
    reader.must_get("CLOSE", "OK")
  }

  shard.connect().wait_until_retired(superseded)
  if remember == 0 { reader.must_get("PREPARE z@1 x", "OK") }
  shard.stop()
}

// Most of these shards are restarted with less memory, so that they're fuller than prepares can
// make them. What's remembered may then fill one too, so at the end it has to forget all of that.
fn any_full_shard_retires_and_forgets() {
  memories: List<Setting> = ["32M", "40M", "46M"]
  (memory, remember) = (one_of(memories), one_of([0, 1_000, 1_000_000_000]))
  (record_count, key_size) = (one_of([1, 7, 300]), one_of([36, 60, 100]))
  value = "v".repeat(one_of([1, 1, 200]))
  filled = start_shard(memory: memory)
  Log.line("{filled.folder} drew {(memory, remember, record_count, key_size, value.size)}")

  keys = List.filled_by(record_count, n => scattered_key(n, key_size))
  var reader = filled.connect()
  reader.must_open_read(keys)
  superseded = fill_with_history(filled, keys, value)
  reader.must_get("STATUS {superseded[0]}", "OK committed")
  var rescuers = filled.connect(connections: 4)
  rescuers.must_abort_unseen_leads()
  filled.kill()

  retiring =
    start_shard(folder: filled.folder, memory: "32M", options: ["--remember", "{remember}"])
  retiring.connect().wait_until_retired(superseded)
  retiring.stop()

  forgetting = start_shard(folder: filled.folder, memory: "32M", options: ["--remember", "0"])
  forgetting.connect().wait_for(superseded.map(id => "STATUS {id}"), "OK forgotten")
  if forgetting.ask_once("PREPARE z@1 x") != "OK" { panic("{filled.folder} is still full") }
  forgetting.stop()
}

fn main() {
  _ = tasks.all(
    () => a_shard_that_a_read_filled_retires_once_it_ends(remember: 0, is_killed: false),
    () => a_shard_that_a_read_filled_retires_once_it_ends(remember: 0, is_killed: true),
    () => a_shard_that_a_read_filled_retires_once_it_ends(remember: 100_000, is_killed: false),
  )
  _ = tasks.map_index(3, _ => any_full_shard_retires_and_forgets())
}
