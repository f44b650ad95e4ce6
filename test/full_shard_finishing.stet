// A full shard can commit or abort all that it has prepared.
import random
import tasks
import ./helpers/clients { Client }
import ./helpers/samples { longest_key, one_of, scattered_key }
import ./helpers/shards { Shard, start_shard }

const max_connections_at_32m = 21

fn shuffled(take ids: List<Text>) -> List<Text> {
  var rng = random.new(u32(Random.below(1 << 32)))
  rng.shuffle(edit ids)
  ids
}

pub fn a_full_shard_commits_all_that_it_prepared(memory: Setting, at_least: Int) {
  shard = start_shard(memory: memory)
  var writers = shard.connect(connections: 35)
  ids = writers.fill(["x"], i => "{scattered_key(i / 4, 100)}@{i + 1}", at_once: 1_750)
  if ids.size < at_least { panic("only {ids.size} versions fitted") }
  writers.must_confirm(shuffled(ids).map(id => "COMMIT {id}"))
  writers.must_get("PENDING", "OK")
  shard.stop()
}

// Each read has as many records as the shard lets it, with the longest keys.
fn open_large_reads(shard: Shard, count: Int, share_records: Bool) -> List<Client> {
  var readers = List.filled_by(count, _ => shard.connect())
  for index, edit reader in readers {
    reader.must_get("OPEN", "OK")
    for n in 0..1_000 {
      key = longest_key(if share_records { n } else { index * 1_000 + n })
      reply = reader.ask("GET {key}")
      if reply == "ERR full" { break }
      if reply != "OK {key}@0" { panic("a first read gave {reply}") }
    }
  }

  readers
}

type Reads = none_open | before_filling | after_filling

// Whatever else is using its memory, every request has to get its answer.
fn any_full_shard_finishes_all_that_it_prepared(reads: Reads) {
  (key_size, versions_each) = (one_of([60, 100, 100]), one_of([1, 2, 8, 100]))
  (value_size, remember) = (one_of([1, 1, 200]), one_of([0, 1_000_000_000, 1_000_000_000]))
  (share_records, commits_in_4) = (one_of([true, false]), one_of([0, 3, 4, 4]))
  drawn = (key_size, versions_each, value_size, remember, share_records, commits_in_4)
  shard = start_shard(memory: "32M", options: ["--remember", "{remember}"])
  Log.line("{shard.folder} drew {drawn}")

  writer_count = 8
  reader_count = max_connections_at_32m - writer_count
  var writers = shard.connect(connections: writer_count), readers = List<Client>()
  if reads is :before_filling {
    readers = open_large_reads(shard, reader_count, share_records)
  }

  ids = writers.fill(
    ["v".repeat(value_size)],
    i => "{scattered_key(i / versions_each, key_size)}@{i + 1}",
    at_once: 1_750,
  )
  if reads is :after_filling {
    readers = open_large_reads(shard, reader_count, share_records)
  }

  requests = shuffled(ids).map(id => {
    "{if Random.below(4) < commits_in_4 { "COMMIT" } else { "ABORT" }} {id}"
  })

  finished_first = requests.size * one_of([0, 0, 1, 2]) / 2
  writers.must_confirm(requests[..finished_first])
  writers.must_abort_unseen_leads()
  writers.must_confirm(requests[finished_first..])
  writers.must_get("PENDING", "OK")
  for edit reader in readers { reader.must_get("CLOSE", "OK") }
  shard.stop()
}

fn a_full_shard_takes_many_commits_at_once() {
  shard = start_shard(memory: "256M")
  var filler = shard.connect()
  prepared = filler.fill(["v".repeat(1 << 20)], n => "k{n}@1").size
  _ = tasks.map_index(75, first => {
    var writer = shard.connect()
    for n in first..prepared by 75 { writer.must_get("COMMIT k{n}@1", "OK k{n}@1") }
  })

  filler.must_get("PENDING", "OK")
  shard.stop()
}

fn a_full_shard_takes_commits_with_a_base() {
  shard = start_shard(memory: "64M")
  var client = shard.connect()
  for id in ["a@1", "a@2"] { client.must_get("PREPARE {id} x", "OK") }
  prepared = client.fill(["v".repeat(30_000), "x"], n => "k{n}@1").size

  client.must_get("PREPARE k{prepared}@1 x", "ERR full")
  client.must_get("COMMIT a@1 0", "OK a@1")
  client.must_get("COMMIT a@2 0", "ERR changed")
  client.must_get("STATUS a@2", "OK aborted")
  shard.stop()
}

fn main() {
  _ = tasks.all(
    // The gate has no time for 128M, which slow/largest.stet tries.
    () => a_full_shard_commits_all_that_it_prepared("64M", at_least: 72_000),
    () => tasks.map(Reads.all, reads => any_full_shard_finishes_all_that_it_prepared(reads)),
  )
  a_full_shard_takes_many_commits_at_once()
  a_full_shard_takes_commits_with_a_base()
}
