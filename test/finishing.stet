// Rescuers finish the updates of writers that stall or die.
import tasks
import ./helpers/clients { Client }
import ./helpers/shards { start_shard }
import ./helpers/shipments { read_whole, records }

const writer_count = 4
const reader_count = 4
const updates_per_writer = 100

// The boxes are the lead, and their shard has retired them by the time that anyone asks.
fn an_update_is_finished_after_its_writer_dies() {
  (a, b) = (start_shard(), start_shard())
  var boxes = a.connect(), header = b.connect()
  boxes.must_get("PREPARE boxes@5+header three", "OK")
  header.must_get("PREPARE header@5+boxes sent", "OK")
  boxes.must_get("COMMIT boxes@5", "OK boxes@5")
  boxes.must_get("PREPARE boxes@8 four", "OK")
  boxes.must_get("COMMIT boxes@8", "OK boxes@8")
  _ = tasks.sleep(3s)
  boxes.wait_until_retired(["boxes@5"])

  header.must_get("STALE 2", "OK header@5")
  header.must_get("STALE 3600", "OK")
  boxes.must_get("STATUS boxes@5", "OK committed")
  boxes.must_get("ABORT boxes@5", "ERR committed")
  header.must_get("COMMIT header@5", "OK header@5")
  boxes.must_get("PREPARE boxes@5+header three", "OK")
  boxes.must_get("PENDING", "OK")
  a.stop()
  b.stop()
}

// Returns the two or three records that an update changes, with its lead first.
fn parts_of(number: Int) -> List<Text> {
  left_out = records.get(number / writer_count % 5)
  records.filter(record => left_out != record).sorted()
}

fn ask_about(edit clients: List<Client>, record: Str, request: Str) -> Text {
  clients[records.find(record) else panic("{record} is on no shard")].ask(request)
}

// The writer sometimes stalls here, and sometimes dies.
fn lives_on() -> Bool {
  if Random.below(8) == 0 { _ = tasks.sleep(Duration.from_ms(Int(Random.below(60)))) }
  Random.below(15) != 0
}

// Writes as README.md says to. If a rescuer has aborted the update, it leaves the rest to them.
fn write_unreliably(edit clients: List<Client>, number: Int) {
  parts = parts_of(number)

  // The lead isn't always prepared first, so a rescuer may abort it before it has arrived.
  for record in if number % 2 == 0 { copy parts } else { parts.reversed() } {
    if not lives_on() { return }
    others = parts.filter(other => other != record).join("+")
    match ask_about(edit clients, record, "PREPARE {record}@{number}+{others} x") {
      "OK" => {}
      "ERR aborted" => return
      reply => panic("a prepare gave {reply}")
    }
  }

  for record in parts {
    if not lives_on() { return }
    reply = ask_about(edit clients, record, "COMMIT {record}@{number}")
    if reply == "ERR aborted" and record == parts[0] { return }
    if not reply.starts_with("OK ") { panic("a commit of {record}@{number} gave {reply}") }
  }
}

// Finishes the update that a note belongs to, as README.md says to.
fn rescue(edit clients: List<Client>, note: Str) {
  (id, others) = note.cut('+')
  (key, digits) = id.cut('@')
  number = digits else panic("{id} isn't an id")
  parts =
    "{key}+{others else panic("{note} names no others")}".split('+').map(it => "{it}").sorted()
  command = match ask_about(edit clients, parts[0], "ABORT {parts[0]}@{number}") {
    "OK" => "ABORT"
    "ERR committed" => "COMMIT"
    reply => panic("an abort of a lead gave {reply}")
  }

  for record in parts[1..] {
    reply = ask_about(edit clients, record, "{command} {record}@{number}")
    if not reply.starts_with("OK") { panic("{command} {record}@{number} gave {reply}") }
  }
}

fn rescue_all(edit clients: List<Client>) {
  for at in 0..clients.size {
    for id in clients[at].ask("STALE 0").trim_prefix("OK").words() {
      reply = clients[at].ask("FETCH {id}")
      if reply == "ERR missing" { continue }  // Someone else has finished it.
      rescue(edit clients, reply.trim_prefix("OK ").cut(' ').0)
    }
  }
}

// An abort of done@1 marks the end of the writing.
fn are_writers_done(edit client: Client) -> Bool { client.ask("STATUS done@1") == "OK aborted" }

fn rescuers_finish_each_update_in_all_of_its_records_or_none() {
  shards = List.filled_by(3, _ => start_shard())
  var judge = shards.map(shard => shard.connect())
  _ = tasks.all(
    () => {
      _ = tasks.map_index(writer_count, writer => {
        var clients = shards.map(shard => shard.connect())
        for round in 0..updates_per_writer {
          write_unreliably(edit clients, round * writer_count + writer + 1)
        }
      })

      if shards[0].ask_once("ABORT done@1") != "OK" { panic("the end wasn't marked") }
    },
    () => tasks.map_index(2, _ => {
      var clients = shards.map(shard => shard.connect())
      while not are_writers_done(edit clients[0]) {
        rescue_all(edit clients)
        _ = tasks.sleep(Duration.from_ms(Int(Random.below(50))))
      }

      rescue_all(edit clients)
    }),
    () => tasks.map_index(reader_count, _ => {
      var clients = shards.map(shard => shard.connect())
      while not are_writers_done(edit clients[0]) { _ = read_whole(edit clients) }
    }),
  )

  for edit client in judge { client.must_get("PENDING", "OK") }
  var committed = 0, aborted = 0
  for number in 1..=writer_count * updates_per_writer {
    statuses =
      parts_of(number).map(record => ask_about(edit judge, record, "STATUS {record}@{number}"))
    if statuses.all(status => status == "OK committed") {
      committed += 1
    } else if statuses.all(status => status == "OK aborted") {
      aborted += 1
    } else if not statuses.all(status => status == "OK none") {
      panic("update {number} ended as {statuses}")
    }
  }

  if committed == 0 or aborted == 0 { panic("the writers and the rescuers didn't race") }
  for shard in shards { shard.stop() }
}

fn main() {
  an_update_is_finished_after_its_writer_dies()
  rescuers_finish_each_update_in_all_of_its_records_or_none()
}
