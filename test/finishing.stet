// Fills built shards with small prepares, which all have to be finished afterward.
import random
import tasks
import ./shards { Crowd, scattered_key, start_shard }

// Prepares `id_for(0)`, `id_for(1)` and so on until memory is full, and returns those that fitted.
fn fill(edit crowd: Crowd, value: Str, id_for: fn(Int) -> Text) -> List<Text> {
  var prepared = List<Text>()
  loop {
    ids = List.filled_by(1_750, i => id_for(prepared.size + i))
    fitted = crowd.prepare(ids, value)
    prepared.extend(fitted)
    if fitted.size < ids.size { return prepared }
  }
}

fn shuffled(take ids: List<Text>) -> List<Text> {
  var rng = random.new(u32(Random.below(1 << 32)))
  rng.shuffle(edit ids)
  ids
}

pub fn a_full_shard_commits_all_that_it_prepared(index: u8, memory: Setting, at_least: Int) {
  shard = start_shard(index, memory: memory)
  var crowd = shard.connect_crowd(35)
  ids = shuffled(fill(edit crowd, "x", i => "{scattered_key(i / 4, 100)}@{i + 1}"))
  if ids.size < at_least { panic("only {ids.size} versions fitted") }
  for at, reply in crowd.ask(ids.map(id => "COMMIT {id}")) {
    (key, number) = ids[at].cut('@')
    if not (reply.strip_prefix("OK {key}@")?.to_int() is some(current)
        and number?.to_int() is some(committed)
        and current >= committed) {
      panic("a commit of {ids[at]} gave {reply}")
    }
  }

  if crowd.ask(["PENDING"]) != ["OK"] { panic("some versions are still pending") }
  shard.stop()
}

// The gate has no time for 128M, which slow/largest.stet tries.
fn main() { a_full_shard_commits_all_that_it_prepared(0, "64M", at_least: 75_000) }
