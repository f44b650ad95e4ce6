// Has open reads fill built shards with small versions, which all have to be retired afterward.
import tasks
import ./shards { Client, Shard, one_of, scattered_key, start_shard }

// Commits versions of these records in turn until memory is full. Returns the superseded ones.
fn fill_with_history(shard: Shard, keys: [Text], value: Str) -> List<Text> {
  var crowd = shard.connect_crowd(14), history = List<Text>()
  loop {
    ids = List.filled_by(700, i => {
      number = history.size + i + 1
      "{keys[number % keys.size]}@{number}"
    })

    prepared = crowd.prepare(ids, value)
    crowd.must_get(prepared.map(id => "COMMIT {id}"), "OK ")
    history.extend(prepared)
    if prepared.size < ids.size { break }
  }

  current = Set.of(Map.of(history, id => ("{id.cut('@').0}", "{id}")).values())
  history.filter(id => not current.has(id))
}

fn open_read(shard: Shard, keys: [Text]) -> Client {
  var reader = shard.connect()
  reader.must_get("OPEN", "OK")
  for key in keys { reader.must_get("GET {key}", "OK {key}@0") }
  reader
}

// Within 30 seconds, `command` has to get `wanted` for each id.
fn wait_for_each(shard: Shard, command: Str, ids: [Text], wanted: Str) {
  deadline = Clock.monotonic() + 30s
  var client = shard.connect(), crowd = shard.connect_crowd(1)
  for batch in ids.chunks(1_000) {
    requests = batch.map(id => "{command} {id}")
    while crowd.ask(requests).find_last_where(reply => reply != wanted) is some(at) {
      while client.ask(requests[at]) != wanted {
        if Clock.monotonic() > deadline { panic("{requests[at]} never gave {wanted}") }
        _ = tasks.sleep(200ms)
      }
    }
  }
}

fn a_shard_that_a_read_filled_retires_once_it_ends(index: u8, remember: Int, is_killed: Bool) {
  options: List<Text> = ["--remember", "{remember}"]
  var shard = start_shard(index, memory: "32M", options: options)
  key = "k".repeat(100)
  var reader = open_read(shard, [key])
  superseded = fill_with_history(shard, [key], "x")
  reader.must_get("FETCH {key}@1", "OK {key}@1 x")
  if is_killed {
    shard.kill()
    shard = start_shard(index, memory: "32M", options: options)
    reader = shard.connect()
  } else {
    reader.must_get("CLOSE", "OK")
  }

  wait_for_each(shard, "FETCH", superseded, "ERR missing")
  if remember == 0 { reader.must_get("PREPARE z@1 x", "OK") }
  shard.stop()
}

// Most of these shards are restarted with less memory, so that they're fuller than prepares can
// make them. What's remembered may then fill one too, so at the end it has to forget all of that.
fn any_full_shard_retires_and_forgets(index: u8) {
  memories: List<Setting> = ["32M", "40M", "46M"]
  (memory, remember) = (one_of(memories), one_of([0, 1_000, 1_000_000_000]))
  (record_count, key_size) = (one_of([1, 7, 300]), one_of([36, 60, 100]))
  value = "v".repeat(one_of([1, 1, 200]))
  Log.line("shard {index} drew {(memory, remember, record_count, key_size, value.size)}")

  filled = start_shard(index, memory: memory)
  keys = List.filled_by(record_count, n => scattered_key(n, key_size))
  var reader = open_read(filled, keys)
  superseded = fill_with_history(filled, keys, value)
  reader.must_get("STATUS {superseded[0]}", "OK committed")
  var rescuers = filled.connect_crowd(4)
  rescuers.must_abort_unseen_leads()
  filled.kill()

  retiring = start_shard(index, memory: "32M", options: ["--remember", "{remember}"])
  wait_for_each(retiring, "FETCH", superseded, "ERR missing")
  retiring.stop()

  forgetting = start_shard(index, memory: "32M", options: ["--remember", "0"])
  wait_for_each(forgetting, "STATUS", superseded, "OK forgotten")
  if forgetting.ask_once("PREPARE z@1 x") != "OK" { panic("shard {index} is still full") }
  forgetting.stop()
}

fn main() {
  _ = tasks.all(
    () => a_shard_that_a_read_filled_retires_once_it_ends(0, remember: 0, is_killed: false),
    () => a_shard_that_a_read_filled_retires_once_it_ends(1, remember: 0, is_killed: true),
    () => a_shard_that_a_read_filled_retires_once_it_ends(2, remember: 100_000, is_killed: false),
  )
  _ = tasks.map_index(3, i => any_full_shard_retires_and_forgets(u8(i + 3)))
}
