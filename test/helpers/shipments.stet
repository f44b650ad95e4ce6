// Reads a shipment, whose three records are on three shards.
import ./clients { Client }

// Each record is on the shard with the same index.
pub const records: List<Text> = ["header", "boxes", "dest"]

pub data Found { note: Text, value: Text }

pub fn ask_for_version(edit client: Client, request: Str) -> Found {
  reply = client.ask(request)
  (note, value) = (reply.strip_prefix("OK ") else panic("{request} gave {reply}")).cut(' ')
  Found { note, value: value else "nothing yet" }
}

fn check(edit client: Client, gathered: [Found]) -> Text {
  client.ask("CHECK {gathered.map(found => found.note).join(" ")}")
}

// Reads all three records as README.md says to.
pub fn read_whole(edit clients: List<Client>) -> List<Found> {
  var gathered = List<Found>()
  for at, record in records {
    clients[at].must_get("OPEN", "OK")
    gathered.push(ask_for_version(edit clients[at], "GET {record}"))
  }

  if check(edit clients[0], gathered).strip_prefix("OK torn ") is some(ids) {
    for id in ids.split(' ') {
      at = records.find(id.cut('@').0) else panic("{id} wasn't read")
      gathered[at] = ask_for_version(edit clients[at], "FETCH {id}")
    }
  }

  if check(edit clients[1], gathered) != "OK whole" { panic("one round didn't mend {gathered}") }
  for edit client in clients { client.must_get("CLOSE", "OK") }
  gathered
}
