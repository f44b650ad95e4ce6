// Interleaves writers, readers and retirement at random on the real main, and compares every reply
// with a model that knows the whole history. Each record is read on a connection of its own, just
// as if it were on a shard of its own.
import sim
import server/scenarios { wait }
import ./helpers { send, with_server }

with scenarios

const records: List<Text> = ["header", "boxes", "dest"]

// Its writer prepares each part in turn, and then commits each in turn, over and over.
data Update { number: Int, parts: List<Text>, steps_done: Int = 0 }

fn Update.is_prepared(self, at: Int) -> Bool { @steps_done > at }
fn Update.is_committed(self, at: Int) -> Bool { @steps_done > @parts.size + at }

data Reader {
  first_reads: Map<Text, Int> = Map(),
  to_fetch: List<(Text, Int)> = [],
  gathered: Map<Text, Int> = Map(),
}

data Model { updates: List<Update> = [], readers: List<Reader> = [Reader {}, Reader {}] }

fn Model.parts_of(self, number: Int) -> List<Text> {
  @updates.first_where(update => update.number == number)?.parts else []
}

fn Model.newest_committed(self, record: Str) -> Int {
  @updates
      .filter(update => update.parts.find(record) is some(at) and update.is_committed(at))
      .map(update => update.number)
      .max()
    else 0
}

fn Model.note(self, record: Str, number: Int) -> Text {
  others = @parts_of(number).filter(part => part != record)
  "{record}@{number}{others.map(other => "+{other}").join("")}"
}

fn Model.version(self, record: Str, number: Int) -> Text {
  if number == 0 { "{record}@0" } else { "{@note(record, number)} {record} of {number}" }
}

// Numbers rise roughly, so that some updates arrive after a newer one.
fn Model.begin_update(edit self) {
  number = (@updates.size + Sim.below(3)) * 100 + @updates.size + 1
  var parts = copy records
  parts.swap(0, Sim.below(3))
  parts.truncate(sim.one_of([1, 2, 3, 3]))
  @updates.push(Update { number, parts })
}

fn Model.step_writer(edit self, index: Int) {
  Update { number, parts, steps_done } = @updates[index]
  record = parts[steps_done % parts.size]
  @updates[index].steps_done += 1
  if steps_done < parts.size {
    expect send("writer", "PREPARE {@version(record, number)}") == "OK"
  } else {
    expect send("writer", "COMMIT {record}@{number}") == "OK {record}@{@newest_committed(record)}"
  }
}

// Returns the versions that the set lacks, which the server has to agree with.
fn Model.check(self, gathered: Map<Text, Int>) -> List<(Text, Int)> {
  lacking = gathered.filter_map((record, seen) => {
    newest = try gathered.values().filter(number => @parts_of(number).has(record)).max()
    if newest > seen { some((record, newest)) } else { none }
  })

  reply = send("checker", "CHECK {gathered.map((record, seen) => @note(record, seen)).join(" ")}")
  ids = lacking.map(((record, number)) => "{record}@{number}").join(" ")
  expect reply == if lacking.is_empty() { "OK whole" } else { "OK torn {ids}" }
  lacking
}

fn Model.step_reader(edit self, index: Int) {
  var reader = copy @readers[index]
  unread = records.filter(record => not reader.first_reads.has(record))
  if not unread.is_empty() {
    record = unread[Sim.below(unread.size)]
    number = @newest_committed(record)
    expect send("{record}-{index}", "OPEN\nGET {record}") == "OK\nOK {@version(record, number)}"
    reader.first_reads[record] = number
    reader.gathered[record] = number
    if unread.size == 1 { reader.to_fetch = @check(reader.gathered) }
  } else if reader.to_fetch.pop() is some((record, number)) {
    expect send("{record}-{index}", "FETCH {record}@{number}") == "OK {@version(record, number)}"
    reader.gathered[record] = number
  } else {
    expect @check(reader.gathered) == []
    for record in records { expect send("{record}-{index}", "CLOSE") == "OK" }
    reader = Reader {}
  }

  @readers[index] = reader
}

// After a sweep, the server holds exactly the versions that someone may still want.
fn Model.expect_retired(self) {
  wait(1100ms)
  var requests = List<Text>(), replies = List<Text>()
  for update in @updates {
    for at, record in update.parts {
      is_old = update.is_committed(at) and update.number < @newest_committed(record)
      is_wanted = @readers.any(
        reader => reader.first_reads.get(record) is some(seen) and seen <= update.number
      )
      is_held = update.is_prepared(at) and (is_wanted or not is_old)
      requests.push("FETCH {record}@{update.number}")
      replies.push(if is_held { "OK {@version(record, update.number)}" } else { "ERR missing" })
    }
  }

  expect send("inspector", requests.join("\n")) == replies.join("\n")
}

fn Model.take_random_step(edit self) {
  unfinished = List
    .filled_by(@updates.size, i => i)
    .filter(i => not @updates[i].is_committed(@updates[i].parts.size - 1))
  if unfinished.size < 2 { return @begin_update() }
  match Sim.below(20) {
    0 => @expect_retired()
    1 => @step_writer(Sim.below(@updates.size))  // This is often a repeated commit.
    2..=6 => @step_reader(0)
    7 => @step_reader(1)  // This reader is slow, so that whole updates pass between its steps.
    else => @step_writer(sim.one_of(unfinished))
  }
}

test "in any interleaving, one round mends a read, and only unneeded versions are retired" {
  set_time_limit(120s)
  with_server(() => {
    simulate(only: [], () => {
      var model = Model {}
      for _ in 0..150 { model.take_random_step() }
      model.expect_retired()
    })
  })
}
