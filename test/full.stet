// Fills built shards with small versions, which only shows on a real memory limit.
import ./shards { Crowd, Shard, start_shard }

// Prepares these versions, and returns those that there was room for.
fn prepare_all(edit crowd: Crowd, ids: [Text], value: Str) -> List<Text> {
  var prepared = List<Text>()
  for at, reply in crowd.ask(ids.map(id => "PREPARE {id} {value}")) {
    match reply {
      "OK" => prepared.push(ids[at])
      "ERR full" => {}
      else => panic("a prepare gave {reply}")
    }
  }

  prepared
}

// ## Retiring

// Commits versions of a record until memory is full, and returns their ids, oldest first.
fn fill_with_history(shard: Shard, key: Str) -> List<Text> {
  var crowd = shard.connect_crowd(8), history = List<Text>()
  loop {
    ids = List.filled_by(400, i => "{key}@{history.size + i + 1}")
    prepared = prepare_all(edit crowd, ids, "x")
    crowd.must_get(prepared.map(id => "COMMIT {id}"), "OK ")
    history.extend(prepared)
    if prepared.size < ids.size { return history }
  }
}

fn a_shard_that_a_read_filled_retires_once_it_ends(index: u8, remember: Int, is_killed: Bool) {
  options: List<Text> = ["--remember", "{remember}"]
  var shard = start_shard(index, memory: "32M", options: options)
  var reader = shard.connect()
  key = "k".repeat(100)
  reader.must_get("OPEN", "OK")
  reader.must_get("GET {key}", "OK {key}@0")
  history = fill_with_history(shard, key)
  reader.must_get("FETCH {key}@1", "OK {key}@1 x")
  if is_killed {
    shard.kill()
    shard = start_shard(index, memory: "32M", options: options)
    reader = shard.connect()
  } else {
    reader.must_get("CLOSE", "OK")
  }

  old_ids = history[..history.size - 1]
  reader.wait_until_retired(old_ids[old_ids.size - 1])
  var crowd = shard.connect_crowd(1)
  crowd.must_get(old_ids.map(id => "FETCH {id}"), "ERR missing")
  if remember == 0 { reader.must_get("PREPARE z@1 x", "OK") }
  shard.stop()
}

fn main() {
  a_shard_that_a_read_filled_retires_once_it_ends(0, remember: 0, is_killed: false)
  a_shard_that_a_read_filled_retires_once_it_ends(1, remember: 0, is_killed: true)
  a_shard_that_a_read_filled_retires_once_it_ends(2, remember: 100_000, is_killed: false)
}
