// Tries the built server, for what a simulation can't show: real sockets, signals and sizes.
//
// It runs in an empty folder.
import tasks
import ./helpers/clients { Client }
import ./helpers/samples { longest_key }
import ./helpers/shards { Shard, start_shard }

// ## A crash

fn confirmed_writes_survive_a_kill() {
  killed = start_shard()
  var writer = killed.connect()
  writer.must_get("PREPARE header@1+boxes 40 doses", "OK")
  writer.must_get("COMMIT header@1", "OK header@1")
  writer.must_get("PREPARE header@2+boxes 50 doses", "OK")
  killed.kill()

  shard = start_shard(folder: killed.folder)
  var reader = shard.connect()
  reader.must_get("OPEN", "OK")
  reader.must_get("GET header", "OK header@1+boxes 40 doses")
  reader.must_get("FETCH header@2", "OK header@2+boxes 50 doses")
  shard.stop()
}

// The boxes are the lead, and their shard has retired them by the time that anyone asks.
fn an_update_is_finished_after_its_writer_dies() {
  (a, b) = (start_shard(), start_shard())
  var boxes = a.connect(), header = b.connect()
  boxes.must_get("PREPARE boxes@5+header three", "OK")
  header.must_get("PREPARE header@5+boxes sent", "OK")
  boxes.must_get("COMMIT boxes@5", "OK boxes@5")
  boxes.must_get("PREPARE boxes@8 four", "OK")
  boxes.must_get("COMMIT boxes@8", "OK boxes@8")
  _ = tasks.sleep(3s)
  boxes.wait_until_retired(["boxes@5"])

  header.must_get("STALE 2", "OK header@5")
  header.must_get("STALE 3600", "OK")
  boxes.must_get("STATUS boxes@5", "OK committed")
  boxes.must_get("ABORT boxes@5", "ERR committed")
  header.must_get("COMMIT header@5", "OK header@5")
  boxes.must_get("PREPARE boxes@5+header three", "OK")
  boxes.must_get("PENDING", "OK")
  a.stop()
  b.stop()
}

// ## Three shards

// Each record is on the shard with the same index, and every update changes all three.
const records: List<Text> = ["header", "boxes", "dest"]
const writer_count = 4
const reader_count = 4
const updates_per_writer = 100

fn write_updates(shards: [Shard], writer: Int) {
  var clients = shards.map(shard => shard.connect())
  for round in 0..updates_per_writer {
    number = round * writer_count + writer + 1
    for at, record in records {
      others = records.filter(other => other != record).join("+")
      clients[at].must_get("PREPARE {record}@{number}+{others} shipment {number}", "OK")
    }

    for at, record in records { clients[at].must_confirm(["COMMIT {record}@{number}"]) }
  }
}

data Found { note: Text, value: Text }

fn ask_for_version(edit client: Client, request: Str) -> Found {
  reply = client.ask(request)
  (note, value) = (reply.strip_prefix("OK ") else panic("{request} gave {reply}")).cut(' ')
  Found { note, value: value else "nothing yet" }
}

fn check(edit client: Client, gathered: [Found]) -> Text {
  client.ask("CHECK {gathered.map(found => found.note).join(" ")}")
}

// Reads all three records as README.md says to.
fn read_whole(edit clients: List<Client>) -> List<Found> {
  var gathered = List<Found>()
  for at, record in records {
    clients[at].must_get("OPEN", "OK")
    gathered.push(ask_for_version(edit clients[at], "GET {record}"))
  }

  if check(edit clients[0], gathered).strip_prefix("OK torn ") is some(ids) {
    for id in ids.split(' ') {
      at = records.find(id.cut('@').0) else panic("{id} wasn't read")
      gathered[at] = ask_for_version(edit clients[at], "FETCH {id}")
    }
  }

  if check(edit clients[1], gathered) != "OK whole" { panic("one round didn't mend {gathered}") }
  for edit client in clients { client.must_get("CLOSE", "OK") }
  gathered
}

// Returns the value that all three records agree on.
fn read_shipment(edit clients: List<Client>) -> Text {
  gathered = read_whole(edit clients)
  if gathered.any(found => found.value != gathered[0].value) { panic("{gathered} is torn") }
  gathered[0].value
}

fn readers_never_see_half_an_update() {
  shards = List.filled_by(3, _ => start_shard())
  _ = tasks.all(
    () => tasks.map_index(writer_count, writer => write_updates(shards, writer)),
    () => tasks.map_index(reader_count, _ => {
      var clients = shards.map(shard => shard.connect())
      while read_shipment(edit clients) != "shipment {writer_count * updates_per_writer}" {}
    }),
  )
  for shard in shards { shard.stop() }
}

// ## Writers that stall or die

// Returns the two or three records that an update changes, with its lead first.
fn parts_of(number: Int) -> List<Text> {
  left_out = records.get(number / writer_count % 5)
  records.filter(record => left_out != record).sorted()
}

fn ask_about(edit clients: List<Client>, record: Str, request: Str) -> Text {
  clients[records.find(record) else panic("{record} is on no shard")].ask(request)
}

// The writer sometimes stalls here, and sometimes dies.
fn lives_on() -> Bool {
  if Random.below(8) == 0 { _ = tasks.sleep(Duration.from_ms(Int(Random.below(60)))) }
  Random.below(15) != 0
}

// Writes as README.md says to. If a rescuer has aborted the update, it leaves the rest to them.
fn write_unreliably(edit clients: List<Client>, number: Int) {
  parts = parts_of(number)

  // The lead isn't always prepared first, so a rescuer may abort it before it has arrived.
  for record in if number % 2 == 0 { copy parts } else { parts.reversed() } {
    if not lives_on() { return }
    others = parts.filter(other => other != record).join("+")
    match ask_about(edit clients, record, "PREPARE {record}@{number}+{others} x") {
      "OK" => {}
      "ERR aborted" => return
      reply => panic("a prepare gave {reply}")
    }
  }

  for record in parts {
    if not lives_on() { return }
    reply = ask_about(edit clients, record, "COMMIT {record}@{number}")
    if reply == "ERR aborted" and record == parts[0] { return }
    if not reply.starts_with("OK ") { panic("a commit of {record}@{number} gave {reply}") }
  }
}

// Finishes the update that a note belongs to, as README.md says to.
fn rescue(edit clients: List<Client>, note: Str) {
  (id, others) = note.cut('+')
  (key, digits) = id.cut('@')
  number = digits else panic("{id} isn't an id")
  parts =
    "{key}+{others else panic("{note} names no others")}".split('+').map(it => "{it}").sorted()
  command = match ask_about(edit clients, parts[0], "ABORT {parts[0]}@{number}") {
    "OK" => "ABORT"
    "ERR committed" => "COMMIT"
    reply => panic("an abort of a lead gave {reply}")
  }

  for record in parts[1..] {
    reply = ask_about(edit clients, record, "{command} {record}@{number}")
    if not reply.starts_with("OK") { panic("{command} {record}@{number} gave {reply}") }
  }
}

fn rescue_all(edit clients: List<Client>) {
  for at in 0..clients.size {
    for id in clients[at].ask("STALE 0").trim_prefix("OK").words() {
      reply = clients[at].ask("FETCH {id}")
      if reply == "ERR missing" { continue }  // Someone else has finished it.
      rescue(edit clients, reply.trim_prefix("OK ").cut(' ').0)
    }
  }
}

// An abort of this id marks that they are.
fn are_writers_done(edit client: Client) -> Bool { client.ask("STATUS done@1") == "OK aborted" }

fn rescuers_finish_each_update_in_all_of_its_records_or_none() {
  shards = List.filled_by(3, _ => start_shard())
  var judge = shards.map(shard => shard.connect())
  _ = tasks.all(
    () => {
      _ = tasks.map_index(writer_count, writer => {
        var clients = shards.map(shard => shard.connect())
        for round in 0..updates_per_writer {
          write_unreliably(edit clients, round * writer_count + writer + 1)
        }
      })

      if shards[0].ask_once("ABORT done@1") != "OK" { panic("the end wasn't marked") }
    },
    () => tasks.map_index(2, _ => {
      var clients = shards.map(shard => shard.connect())
      while not are_writers_done(edit clients[0]) {
        rescue_all(edit clients)
        _ = tasks.sleep(Duration.from_ms(Int(Random.below(50))))
      }

      rescue_all(edit clients)
    }),
    () => tasks.map_index(reader_count, _ => {
      var clients = shards.map(shard => shard.connect())
      while not are_writers_done(edit clients[0]) { _ = read_whole(edit clients) }
    }),
  )

  for edit client in judge { client.must_get("PENDING", "OK") }
  var committed = 0, aborted = 0
  for number in 1..=writer_count * updates_per_writer {
    statuses =
      parts_of(number).map(record => ask_about(edit judge, record, "STATUS {record}@{number}"))
    if statuses.all(status => status == "OK committed") {
      committed += 1
    } else if statuses.all(status => status == "OK aborted") {
      aborted += 1
    } else if not statuses.all(status => status == "OK none") {
      panic("update {number} ended as {statuses}")
    }
  }

  if committed == 0 or aborted == 0 { panic("the writers and the rescuers didn't race") }
  for shard in shards { shard.stop() }
}

// ## Commits with a base

fn a_shipment_with_a_wrong_base_is_given_up_whole() {
  (a, b) = (start_shard(), start_shard())
  var boxes = a.connect(), header = b.connect()
  boxes.must_get("PREPARE boxes@5+header three", "OK")
  header.must_get("PREPARE header@5+boxes sent", "OK")
  boxes.must_get("COMMIT boxes@5 0", "OK boxes@5")
  header.must_get("COMMIT header@5", "OK header@5")

  boxes.must_get("PREPARE boxes@6+header four", "OK")
  header.must_get("PREPARE header@6+boxes delayed", "OK")
  boxes.must_get("COMMIT boxes@6 0", "ERR changed")
  header.must_get("ABORT header@6", "OK")

  boxes.must_get("OPEN", "OK")
  header.must_get("OPEN", "OK")
  boxes.must_get("GET boxes", "OK boxes@5+header three")
  header.must_get("GET header", "OK header@5+boxes sent")
  header.must_get("CHECK boxes@5+header header@5+boxes", "OK whole")
  a.stop()
  b.stop()
}

// Returns the stock's number and its count.
fn read_stock(edit client: Client) -> (Int, Int) {
  client.must_get("OPEN", "OK")
  Found { note, value } = ask_for_version(edit client, "GET stock")
  number = note.trim_prefix("stock@").to_int() else panic("{note} isn't the stock")
  (number, value.to_int() else panic("{value} isn't a count"))
}

// Takes 250 doses, one at a time, and returns how often it had to start one again.
fn take_doses(shard: Shard, writer: Int) -> Int {
  var client = shard.connect(), number = 0, taken = 0, retries = 0
  while taken < 250 {
    (base, count) = read_stock(edit client)
    number = (max(number, base) / writer_count + 1) * writer_count + writer
    client.must_get("PREPARE stock@{number} {count - 1}", "OK")
    reply = client.ask("COMMIT stock@{number} {base}")
    if reply == "OK stock@{number}" {
      taken += 1
    } else if reply == "ERR changed" {
      retries += 1
    } else {
      panic("a commit gave {reply}")
    }
  }

  retries
}

fn writers_that_give_a_base_lose_no_dose() {
  shard = start_shard()
  var client = shard.connect()
  client.must_get("PREPARE stock@1 1000", "OK")
  client.must_get("COMMIT stock@1 0", "OK stock@1")
  retries = tasks.map_index(writer_count, writer => take_doses(shard, writer)).sum()
  if retries == 0 { panic("the writers didn't race") }
  (_, count) = read_stock(edit client)
  if count != 0 { panic("{count} doses are left") }
  client.must_get("PENDING", "OK")
  shard.stop()
}

// ## Sizes

// A note that names 99 other records, with the longest keys and number.
fn largest_note(n: Int, number: Int) -> Text {
  "{longest_key(n)}@{number}{List.filled_by(99, i => "+{longest_key(n + i + 1)}").join("")}"
}

fn the_largest_requests_work() {
  shard = start_shard()
  var client = shard.connect()
  (key, number) = (longest_key(0), Int.max_value())
  version = "{largest_note(0, number)} {"v".repeat(1 << 20)}"
  client.must_get("PREPARE {version}", "OK")
  client.must_get("FETCH {key}@{number}", "OK {version}")
  client.must_get("STALE 0", "OK {key}@{number}")
  client.must_get("STALE 1000000000 {key}@{number}", "OK")
  client.must_get("COMMIT {key}@{number}", "OK {key}@{number}")
  client.must_get("STATUS {key}@{number}", "OK committed")
  client.must_get("OPEN", "OK")
  client.must_get("GET {key}", "OK {version}")

  for (n, base, reply) in [(1, 0, "OK {longest_key(1)}@{number}"), (2, number - 1, "ERR changed")] {
    client.must_get("PREPARE {largest_note(n, number)} {"v".repeat(1 << 20)}", "OK")
    client.must_get("COMMIT {longest_key(n)}@{number} {base}", reply)
  }

  // Each note is newer than the next, so all but the first are torn.
  gathered = List.filled_by(1_000, n => largest_note(n, number - n))
  to_fetch = List.filled_by(999, n => "{longest_key(n + 1)}@{number - max(n - 98, 0)}")
  client.must_get("CHECK {gathered.join(" ")}", "OK torn {to_fetch.join(" ")}")
  client.must_get("GET {"k".repeat(10 << 20)}", "ERR too_long")
  shard.stop()
}

// Leaves 6,000 versions of one record, which is more than one batch of the sweep.
fn write_long_history(shard: Shard, record: Str) {
  _ = tasks.map_index(100, writer => {
    var client = shard.connect()
    for round in 0..60 {
      id = "{record}@{round * 100 + writer + 1}"
      client.must_get("PREPARE {id} x", "OK")
      client.must_confirm(["COMMIT {id}"])
    }
  })
}

fn a_long_pinned_history_does_not_hold_up_other_records() {
  shard = start_shard()
  var reader = shard.connect()
  reader.must_open_read(["a"])
  for record in ["a", "b"] { write_long_history(shard, record) }
  reader.wait_until_retired(["b@5999"])
  for number in 1..=6_000 { reader.must_get("FETCH a@{number}", "OK a@{number} x") }

  reader.must_get("CLOSE", "OK")
  reader.wait_until_retired(["a@1", "a@5999"])
  shard.stop()
}

fn a_long_history_is_forgotten_oldest_first() {
  remembering = start_shard()
  var writer = remembering.connect()
  write_long_history(remembering, "b")
  superseded = List.filled_by(5_999, i => "b@{i + 1}")
  writer.wait_until_retired(superseded)
  for number in [1, 2] {
    writer.must_get("PREPARE a@{number} x", "OK")
    writer.must_get("COMMIT a@{number}", "OK a@{number}")
  }

  writer.wait_until_retired(["a@1"])
  statuses = superseded.map(id => "STATUS {id}")
  writer.must_get_each(statuses, "OK committed")
  remembering.stop()

  shard = start_shard(folder: remembering.folder, options: ["--remember", "1"])
  var client = shard.connect()
  client.wait_for(statuses, "OK forgotten")
  client.must_get("STATUS a@1", "OK committed")
  shard.stop()
}

fn main() {
  confirmed_writes_survive_a_kill()
  an_update_is_finished_after_its_writer_dies()
  readers_never_see_half_an_update()
  rescuers_finish_each_update_in_all_of_its_records_or_none()
  a_shipment_with_a_wrong_base_is_given_up_whole()
  writers_that_give_a_base_lose_no_dose()
  the_largest_requests_work()
  a_long_pinned_history_does_not_hold_up_other_records()
  a_long_history_is_forgotten_oldest_first()
}
