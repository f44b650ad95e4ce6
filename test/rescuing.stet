// Has rescuers abort leads that never arrived, on built shards whose memory is full.
import tasks
import ./shards { Shard, scattered_key, start_shard }

// Fills a shard with headers whose leads belong on another. Returns their numbers.
fn fill_with_headers(shard: Shard, first_number: Int) -> List<Int> {
  var writer = shard.connect(), numbers = List<Int>()
  for size in [30_000, 1_000, 1] {
    loop {
      n = first_number + 2 * numbers.size
      match writer.ask("PREPARE header/{n}@{n}+boxes/{n} {"v".repeat(size)}") {
        "OK" => numbers.push(n)
        "ERR full" => break
        reply => panic("a prepare gave {reply}")
      }
    }
  }

  numbers
}

fn two_full_shards_free_each_other() {
  pair = [start_shard(0, memory: "64M"), start_shard(1, memory: "64M")]
  numbers = tasks.map_index(2, at => fill_with_headers(pair[at], at + 1))
  var crowds = pair.map(shard => shard.connect_crowd(4))
  for at in 0..2 {
    crowds[1 - at].must_get(numbers[at].first_items(1_000).map(n => "ABORT boxes/{n}@{n}"), "OK")
  }

  for at in 0..2 {
    crowds[at].must_get(numbers[at].first_items(1_000).map(n => "ABORT header/{n}@{n}"), "OK")
    crowds[at].must_get(["PREPARE z@1 x"], "OK")
  }

  for shard in pair { shard.stop() }
}

fn a_full_shard_takes_aborts_with_the_longest_keys() {
  killed = start_shard(2, memory: "32M")
  var writers = killed.connect_crowd(16)
  prepared = writers.fill("x", i => "small/{i}@1")
  leads = List.filled_by(1_000, n => "{scattered_key(n, 100)}@1")
  writers.must_get(leads.map(id => "ABORT {id}"), "OK")
  killed.kill()

  shard = start_shard(2, memory: "32M")
  var crowd = shard.connect_crowd(16)
  crowd.must_get(leads.map(id => "STATUS {id}"), "OK aborted")
  var sent = 0
  loop {
    replies = crowd.ask(List.filled_by(1_000, n => "ABORT {scattered_key(sent + n, 100)}@2"))
    sent += replies.size
    for reply in replies {
      if reply != "OK" and reply != "ERR full" { panic("an abort gave {reply}") }
    }

    if not replies.has("OK") { break }
  }

  crowd.must_get(prepared.map(id => "COMMIT {id}"), "OK small/")
  shard.stop()
}

// Five rescuers send these at once.
fn must_take_unseen_aborts(shard: Shard, key: Str, sent: Int, taken: Int) {
  var rescuers = shard.connect_crowd(5)
  replies = rescuers.ask(List.filled_by(sent, n => "ABORT {key}@{n + 1}"))
  counts = (replies.count(reply => reply == "OK"), replies.count(reply => reply == "ERR full"))
  if counts != (taken, sent - taken) { panic("the aborts of {key} got OK and ERR full {counts}") }
}

// The shard is restarted with a little less memory after each filling, so that it's sure to be
// full.
fn each_time_that_a_shard_fills_it_takes_just_1000_unseen_aborts() {
  value = "v".repeat(30_000)
  var shard = start_shard(3, memory: "72M")
  var writer = shard.connect_crowd(1)
  held = writer.fill(value, i => "held@{i + 1}")
  shard.kill()

  // These don't count.
  shard = start_shard(3, memory: "68M")
  writer = shard.connect_crowd(1)
  writer.must_get(["PREPARE a@1 x"], "ERR full")
  writer.must_get(["ABORT held@1", "ABORT held@1"], "OK")
  must_take_unseen_aborts(shard, "a", sent: 500, taken: 500)
  shard.kill()

  shard = start_shard(3, memory: "68M")
  writer = shard.connect_crowd(1)
  must_take_unseen_aborts(shard, "b", sent: 550, taken: 500)
  writer.must_get(["ABORT a@1"], "OK")
  writer.must_get(held.first_items(400).map(id => "ABORT {id}"), "OK")
  _ = writer.fill(value, i => "more@{i + 1}")
  shard.kill()

  shard = start_shard(3, memory: "64M")
  must_take_unseen_aborts(shard, "c", sent: 1_050, taken: 1_000)
  shard.stop()
}

fn main() {
  _ = tasks.all(
    () => two_full_shards_free_each_other(),
    () => a_full_shard_takes_aborts_with_the_longest_keys(),
    () => each_time_that_a_shard_fills_it_takes_just_1000_unseen_aborts(),
  )
}
