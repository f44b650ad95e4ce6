// Fills built shards with small prepares, which all have to be finished afterward.
import random
import tasks
import ./helpers/clients { Client }
import ./helpers/samples { longest_key, one_of, scattered_key }
import ./helpers/shards { Shard, start_shard }

const max_connections_at_32m = 21

fn shuffled(take ids: List<Text>) -> List<Text> {
  var rng = random.new(u32(Random.below(1 << 32)))
  rng.shuffle(edit ids)
  ids
}

pub fn a_full_shard_commits_all_that_it_prepared(memory: Setting, at_least: Int) {
  shard = start_shard(memory: memory)
  var writers = shard.connect(connections: 35)
  ids = writers.fill(["x"], i => "{scattered_key(i / 4, 100)}@{i + 1}", at_once: 1_750)
  if ids.size < at_least { panic("only {ids.size} versions fitted") }
  writers.must_confirm(shuffled(ids).map(id => "COMMIT {id}"))
  writers.must_get("PENDING", "OK")
  shard.stop()
}

// Each read has as many records as the shard lets it, with the longest keys.
fn open_large_reads(shard: Shard, count: Int, share_records: Bool) -> List<Client> {
  var readers = List.filled_by(count, _ => shard.connect())
  for index, edit reader in readers {
    reader.must_get("OPEN", "OK")
    for n in 0..1_000 {
      key = longest_key(if share_records { n } else { index * 1_000 + n })
      reply = reader.ask("GET {key}")
      if reply == "ERR full" { break }
      if reply != "OK {key}@0" { panic("a first read gave {reply}") }
    }
  }

  readers
}

// The keys of this many reads would fill the shard, if any went on being counted.
fn reads_that_end_give_their_room_back() {
  shard = start_shard(memory: "32M")
  keys = List.filled_by(1_000, n => longest_key(n))
  for round in 0..140 {
    var reader = shard.connect()
    reader.must_open_read(keys)
    if round % 2 == 0 { reader.must_get("CLOSE", "OK") }
  }

  if shard.ask_once("PREPARE z@1 x") != "OK" { panic("reads that have ended keep it full") }
  shard.stop()
}

type Reads = none_open | before_filling | after_filling

// Whatever else is using its memory, every request has to get its answer.
fn any_full_shard_finishes_all_that_it_prepared(reads: Reads) {
  (key_size, versions_each) = (one_of([60, 100, 100]), one_of([1, 2, 8, 100]))
  (value_size, remember) = (one_of([1, 1, 200]), one_of([0, 1_000_000_000, 1_000_000_000]))
  (share_records, commits_in_4) = (one_of([true, false]), one_of([0, 3, 4, 4]))
  drawn = (key_size, versions_each, value_size, remember, share_records, commits_in_4)
  shard = start_shard(memory: "32M", options: ["--remember", "{remember}"])
  Log.line("{shard.folder} drew {drawn}")

  writer_count = 8
  reader_count = max_connections_at_32m - writer_count
  var writers = shard.connect(connections: writer_count), readers = List<Client>()
  if reads is :before_filling {
    readers = open_large_reads(shard, reader_count, share_records)
  }

  ids = writers.fill(
    ["v".repeat(value_size)],
    i => "{scattered_key(i / versions_each, key_size)}@{i + 1}",
    at_once: 1_750,
  )
  if reads is :after_filling {
    readers = open_large_reads(shard, reader_count, share_records)
  }

  requests = shuffled(ids).map(id => {
    "{if Random.below(4) < commits_in_4 { "COMMIT" } else { "ABORT" }} {id}"
  })

  finished_first = requests.size * one_of([0, 0, 1, 2]) / 2
  writers.must_confirm(requests[..finished_first])
  writers.must_abort_unseen_leads()
  writers.must_confirm(requests[finished_first..])
  writers.must_get("PENDING", "OK")
  for edit reader in readers { reader.must_get("CLOSE", "OK") }
  shard.stop()
}

fn main() {
  _ = tasks.all(
    // The gate has no time for 128M, which slow/largest.stet tries.
    () => a_full_shard_commits_all_that_it_prepared("64M", at_least: 72_000),
    () => tasks.map(Reads.all, reads => any_full_shard_finishes_all_that_it_prepared(reads)),
  )
  reads_that_end_give_their_room_back()
}
