// Has rescuers abort leads that never arrived, on built shards whose memory is full.
import tasks
import ./shards { Shard, scattered_key, start_shard }

// Fills a shard with headers whose leads belong on another. Returns their numbers.
fn fill_with_headers(shard: Shard, first_number: Int) -> List<Int> {
  var writer = shard.connect(), numbers = List<Int>()
  for size in [30_000, 1_000, 1] {
    loop {
      n = first_number + 2 * numbers.size
      match writer.ask("PREPARE header/{n}@{n}+boxes/{n} {"v".repeat(size)}") {
        "OK" => numbers.push(n)
        "ERR full" => break
        reply => panic("a prepare gave {reply}")
      }
    }
  }

  numbers
}

fn two_full_shards_free_each_other() {
  pair = [start_shard(0, memory: "64M"), start_shard(1, memory: "64M")]
  numbers = tasks.map_index(2, at => fill_with_headers(pair[at], at + 1))
  var crowds = pair.map(shard => shard.connect_crowd(4))
  for at in 0..2 {
    crowds[1 - at].must_get(numbers[at].first_items(1_000).map(n => "ABORT boxes/{n}@{n}"), "OK")
  }

  for at in 0..2 {
    crowds[at].must_get(numbers[at].first_items(1_000).map(n => "ABORT header/{n}@{n}"), "OK")
    crowds[at].must_get(["PREPARE z@1 x"], "OK")
  }

  for shard in pair { shard.stop() }
}

fn a_full_shard_takes_aborts_with_the_longest_keys() {
  killed = start_shard(2, memory: "32M")
  var writers = killed.connect_crowd(16)
  prepared = writers.fill("x", i => "small/{i}@1")
  leads = List.filled_by(1_000, n => "{scattered_key(n, 100)}@1")
  writers.must_get(leads.map(id => "ABORT {id}"), "OK")
  killed.kill()

  shard = start_shard(2, memory: "32M")
  var crowd = shard.connect_crowd(16)
  crowd.must_get(leads.map(id => "STATUS {id}"), "OK aborted")
  var sent = 0
  loop {
    replies = crowd.ask(List.filled_by(1_000, n => "ABORT {scattered_key(sent + n, 100)}@2"))
    sent += replies.size
    for reply in replies {
      if reply != "OK" and reply != "ERR full" { panic("an abort gave {reply}") }
    }

    if not replies.has("OK") { break }
  }

  crowd.must_get(prepared.map(id => "COMMIT {id}"), "OK small/")
  shard.stop()
}

fn main() {
  _ = tasks.all(
    () => two_full_shards_free_each_other(),
    () => a_full_shard_takes_aborts_with_the_longest_keys(),
  )
}
