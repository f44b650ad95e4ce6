// Readers race writers on three shards, and each update changes all three.
import tasks
import ./helpers/clients { Client }
import ./helpers/shards { Shard, start_shard }
import ./helpers/shipments { read_whole, records }

const writer_count = 4
const reader_count = 4
const updates_per_writer = 100

fn write_updates(shards: [Shard], writer: Int) {
  var clients = shards.map(shard => shard.connect())
  for round in 0..updates_per_writer {
    number = round * writer_count + writer + 1
    for at, record in records {
      others = records.filter(other => other != record).join("+")
      clients[at].must_get("PREPARE {record}@{number}+{others} shipment {number}", "OK")
    }

    for at, record in records { clients[at].must_confirm(["COMMIT {record}@{number}"]) }
  }
}

// Returns the value that all three records agree on.
fn read_shipment(edit clients: List<Client>) -> Text {
  gathered = read_whole(edit clients)
  if gathered.any(found => found.value != gathered[0].value) { panic("{gathered} is torn") }
  gathered[0].value
}

fn readers_never_see_half_an_update() {
  shards = List.filled_by(3, _ => start_shard())
  _ = tasks.all(
    () => tasks.map_index(writer_count, writer => write_updates(shards, writer)),
    () => tasks.map_index(reader_count, _ => {
      var clients = shards.map(shard => shard.connect())
      while read_shipment(edit clients) != "shipment {writer_count * updates_per_writer}" {}
    }),
  )
  for shard in shards { shard.stop() }
}

fn main() { readers_never_see_half_an_update() }
