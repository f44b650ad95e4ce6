// Writers commit with a base, and no change is lost.
import tasks
import ./helpers/clients { Client }
import ./helpers/shards { Shard, start_shard }
import ./helpers/shipments { Found, ask_for_version }

const writer_count = 4

fn a_shipment_with_a_wrong_base_is_given_up_whole() {
  (a, b) = (start_shard(), start_shard())
  var boxes = a.connect(), header = b.connect()
  boxes.must_get("PREPARE boxes@5+header three", "OK")
  header.must_get("PREPARE header@5+boxes sent", "OK")
  boxes.must_get("COMMIT boxes@5 0", "OK boxes@5")
  header.must_get("COMMIT header@5", "OK header@5")

  boxes.must_get("PREPARE boxes@6+header four", "OK")
  header.must_get("PREPARE header@6+boxes delayed", "OK")
  boxes.must_get("COMMIT boxes@6 0", "ERR changed")
  header.must_get("ABORT header@6", "OK")

  boxes.must_get("OPEN", "OK")
  header.must_get("OPEN", "OK")
  boxes.must_get("GET boxes", "OK boxes@5+header three")
  header.must_get("GET header", "OK header@5+boxes sent")
  header.must_get("CHECK boxes@5+header header@5+boxes", "OK whole")
  a.stop()
  b.stop()
}

// Returns the stock's number and its count.
fn read_stock(edit client: Client) -> (Int, Int) {
  client.must_get("OPEN", "OK")
  Found { note, value } = ask_for_version(edit client, "GET stock")
  number = note.trim_prefix("stock@").to_int() else panic("{note} isn't the stock")
  (number, value.to_int() else panic("{value} isn't a count"))
}

// Takes 250 doses, one at a time, and returns how often it had to start one again.
fn take_doses(shard: Shard, writer: Int) -> Int {
  var client = shard.connect(), number = 0, taken = 0, retries = 0
  while taken < 250 {
    (base, count) = read_stock(edit client)
    number = (max(number, base) / writer_count + 1) * writer_count + writer
    client.must_get("PREPARE stock@{number} {count - 1}", "OK")
    reply = client.ask("COMMIT stock@{number} {base}")
    if reply == "OK stock@{number}" {
      taken += 1
    } else if reply == "ERR changed" {
      retries += 1
    } else {
      panic("a commit gave {reply}")
    }
  }

  retries
}

fn writers_that_give_a_base_lose_no_dose() {
  shard = start_shard()
  var client = shard.connect()
  client.must_get("PREPARE stock@1 1000", "OK")
  client.must_get("COMMIT stock@1 0", "OK stock@1")
  retries = tasks.map_index(writer_count, writer => take_doses(shard, writer)).sum()
  if retries == 0 { panic("the writers didn't race") }
  (_, count) = read_stock(edit client)
  if count != 0 { panic("{count} doses are left") }
  client.must_get("PENDING", "OK")
  shard.stop()
}

fn main() {
  a_shipment_with_a_wrong_base_is_given_up_whole()
  writers_that_give_a_base_lose_no_dose()
}
