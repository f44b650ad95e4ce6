// Readers mend what they gather from several shards, even while writers change all of it.
import tasks
import ./helpers/clients { Client }
import ./helpers/shards { Shard, start_shard }
import ./helpers/shipments { read_whole, records }

const writer_count = 4
const reader_count = 4
const updates_per_writer = 100

fn write_updates(shards: [Shard], writer: Int) {
  var clients = shards.map(shard => shard.connect())
  for round in 0..updates_per_writer {
    number = round * writer_count + writer + 1
    for at, record in records {
      others = records.filter(other => other != record).join("+")
      clients[at].must_get("PREPARE {record}@{number}+{others} shipment {number}", "OK")
    }

    for at, record in records { clients[at].must_confirm(["COMMIT {record}@{number}"]) }
  }
}

// Returns the value that all three records agree on.
fn read_shipment(edit clients: List<Client>) -> Text {
  gathered = read_whole(edit clients)
  if gathered.any(found => found.value != gathered[0].value) { panic("{gathered} is torn") }
  gathered[0].value
}

fn readers_never_see_half_an_update() {
  shards = List.filled_by(3, _ => start_shard())
  _ = tasks.all(
    () => tasks.map_index(writer_count, writer => write_updates(shards, writer)),
    () => tasks.map_index(reader_count, _ => {
      var clients = shards.map(shard => shard.connect())
      while read_shipment(edit clients) != "shipment {writer_count * updates_per_writer}" {}
    }),
  )
  for shard in shards { shard.stop() }
}

fn the_example_in_the_readme_mends_a_read() {
  shards = List.filled_by(2, _ => start_shard())
  var a = shards[0].connect(), b = shards[1].connect()
  a.must_get("PREPARE boxes@5+header three boxes", "OK")
  b.must_get("PREPARE header@5+boxes 30 doses", "OK")
  a.must_get("COMMIT boxes@5", "OK boxes@5")

  a.must_get("OPEN", "OK")
  b.must_get("OPEN", "OK")
  a.must_get("GET boxes", "OK boxes@5+header three boxes")
  b.must_get("GET header", "OK header@0")
  a.must_get("CHECK boxes@5+header header@0", "OK torn header@5")

  b.must_get("FETCH header@5", "OK header@5+boxes 30 doses")
  a.must_get("CHECK boxes@5+header header@5+boxes", "OK whole")
  a.must_get("CLOSE", "OK")
  b.must_get("CLOSE", "OK")
  for shard in shards { shard.stop() }
}

fn main() {
  the_example_in_the_readme_mends_a_read()
  readers_never_see_half_an_update()
}
