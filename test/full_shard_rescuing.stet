// A full shard lets rescuers abort leads that never arrived, up to its limit.
import tasks
import ./helpers/samples { scattered_key }
import ./helpers/shards { Shard, start_shard }

// Each shard is filled with headers, whose leads belong on the other and never arrived.
fn two_full_shards_free_each_other() {
  pair = [start_shard(memory: "64M"), start_shard(memory: "64M")]
  headers = tasks.map_index(2, at => {
    var writer = pair[at].connect()
    notes = writer.fill(["v".repeat(30_000), "v".repeat(1_000), "v"], i => {
      n = 2 * i + at + 1
      "header/{n}@{n}+boxes/{n}"
    })

    notes.first_items(1_000).map(note => "{note.cut('+').0}")
  })

  var rescuers = pair.map(shard => shard.connect(connections: 4))
  for at in 0..2 {
    rescuers[1 - at].must_confirm(headers[at].map(id => "ABORT {id.replace("header", "boxes")}"))
  }

  for at in 0..2 {
    rescuers[at].must_confirm(headers[at].map(id => "ABORT {id}"))
    rescuers[at].must_get("PREPARE z@1 x", "OK")
  }

  for shard in pair { shard.stop() }
}

fn a_full_shard_takes_aborts_with_the_longest_keys() {
  killed = start_shard(memory: "32M")
  var writers = killed.connect(connections: 16)
  prepared = writers.fill(["x"], i => "small/{i}@1", at_once: 1_750)
  leads = List.filled_by(1_000, n => "{scattered_key(n, 100)}@1")
  writers.must_confirm(leads.map(id => "ABORT {id}"))
  killed.kill()

  shard = start_shard(folder: killed.folder, memory: "32M")
  var client = shard.connect(connections: 16)
  client.must_get_each(leads.map(id => "STATUS {id}"), "OK aborted")
  var sent = 0
  loop {
    replies = client.ask_each(List.filled_by(1_000, n => "ABORT {scattered_key(sent + n, 100)}@2"))
    sent += replies.size
    for reply in replies {
      if reply != "OK" and reply != "ERR full" { panic("an abort gave {reply}") }
    }

    if not replies.has("OK") { break }
  }

  client.must_confirm(prepared.map(id => "COMMIT {id}"))
  shard.stop()
}

// Five rescuers send these at once.
fn must_take_unseen_aborts(shard: Shard, key: Str, sent: Int, taken: Int) {
  var rescuers = shard.connect(connections: 5)
  replies = rescuers.ask_each(List.filled_by(sent, n => "ABORT {key}@{n + 1}"))
  counts = (replies.count(reply => reply == "OK"), replies.count(reply => reply == "ERR full"))
  if counts != (taken, sent - taken) { panic("the aborts of {key} got OK and ERR full {counts}") }
}

// The shard is restarted with a little less memory after each filling, so that it's sure to be
// full.
fn each_time_that_a_shard_fills_it_takes_just_1000_unseen_aborts() {
  value = "v".repeat(30_000)
  var shard = start_shard(memory: "72M")
  var writer = shard.connect()
  held = writer.fill([value], i => "held@{i + 1}", at_once: 1_750)
  shard.kill()

  // These don't count.
  shard = start_shard(folder: shard.folder, memory: "68M")
  writer = shard.connect()
  writer.must_get("PREPARE a@1 x", "ERR full")
  writer.must_confirm(["ABORT held@1", "ABORT held@1"])
  must_take_unseen_aborts(shard, "a", sent: 500, taken: 500)
  shard.kill()

  shard = start_shard(folder: shard.folder, memory: "68M")
  writer = shard.connect()
  must_take_unseen_aborts(shard, "b", sent: 550, taken: 500)
  writer.must_get("ABORT a@1", "OK")
  writer.must_confirm(held.first_items(400).map(id => "ABORT {id}"))
  _ = writer.fill([value], i => "more@{i + 1}", at_once: 1_750)
  shard.kill()

  shard = start_shard(folder: shard.folder, memory: "64M")
  must_take_unseen_aborts(shard, "c", sent: 1_050, taken: 1_000)
  shard.stop()
}

fn a_full_shard_with_no_spare_aborts_only_aborts_what_it_has_seen() {
  shard = start_shard(memory: "64M")
  var client = shard.connect()
  for id in ["a@1", "b@1"] { client.must_get("PREPARE {id} x", "OK") }
  _ = client.fill(["v".repeat(30_000), "x"], n => "k{n}@1")

  shard.connect(connections: 8).must_abort_unseen_leads()
  client.must_get("ABORT z@1", "ERR full")
  client.must_get("STATUS z@1", "OK none")
  for _ in 0..2 { client.must_get("ABORT a@1", "OK") }
  client.must_get("PREPARE a@1 x", "ERR aborted")
  client.must_get("COMMIT b@1", "OK b@1")
  shard.stop()
}

fn main() {
  _ = tasks.all(
    () => two_full_shards_free_each_other(),
    () => a_full_shard_takes_aborts_with_the_longest_keys(),
    () => each_time_that_a_shard_fills_it_takes_just_1000_unseen_aborts(),
  )
  a_full_shard_with_no_spare_aborts_only_aborts_what_it_has_seen()
}
