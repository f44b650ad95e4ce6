// Sends random requests to the real main, and compares every reply with a model that keeps each
// id's fate in a plain Map, in the words of README.md.
import random
import server/scenarios { power_loss, wait }
import ../main
import ./helpers { restart_remembering, send, statuses }

with scenarios

const keys: List<Text> = ["a", "b"]
const last_number = 6

type Id = (Text, Int)
type Fate = prepared | held | remembered | aborted | forgotten

type Model {
  rng: random.Rng,
  remember: Int = 0,
  start_count: Int = 0,
  fates: Map<Id, Fate> = Map(),
  current: Map<Text, Int> = Map(),
  retired: List<Id> = [],  // those that are remembered, oldest first
  pinned_from: Map<Text, Int> = Map(),
}

fn every_id() -> List<Id> {
  keys.flat_map(key => List.filled_by(last_number, i => (key, i + 1)))
}

// Half of b's versions belong to an update that a leads.
fn is_lead(id: Id) -> Bool { id.0 == "a" or id.1 % 2 == 0 }
fn note(id: Id) -> Text { "{id.0}@{id.1}{if is_lead(id) { "+c" } else { "+a" }}" }

// A restart ends a connection, so each run has its own.
fn Model.client(self) -> Text { "run{@start_count}" }

fn Model.prepare(edit self, id: Id) -> Text {
  match @fates.get_or_insert(id, :prepared) {
    :prepared | :held | :remembered => "OK"
    :aborted => "ERR aborted"
    :forgotten => "ERR forgotten"
  }
}

fn Model.commit(edit self, id: Id) -> Text {
  (key, number) = id
  fate = @fates.get(id) else return "ERR missing"
  if fate is :aborted { return "ERR aborted" }
  if fate is :prepared {
    @fates[id] = :held
    @current[key] = max(@current.get(key) else 0, number)
  }

  "OK {key}@{@current.get(key) else 0}"
}

fn Model.commit_based(edit self, id: Id, base: Int) -> Text {
  (key, number) = id
  if base >= number { return "ERR bad" }
  if @fates.get(id) == :forgotten { return "ERR forgotten" }
  if @fates.get(id) != :prepared { return @commit(id) }
  if not is_lead(id) { return "ERR bad" }
  if base == (@current.get(key) else 0) { return @commit(id) }
  @fates[id] = :aborted
  "ERR changed"
}

fn Model.abort(edit self, id: Id) -> Text {
  match @fates.get(id) else Fate.prepared {
    :held | :remembered => return "ERR committed"
    :forgotten => return "ERR forgotten"
    :prepared | :aborted => @fates[id] = :aborted
  }

  "OK"
}

fn Model.sweep(edit self) {
  for id in every_id() {
    (key, number) = id
    is_needed = @pinned_from.get(key) is some(seen) and seen <= number
    if @fates.get(id) == :held and number < (@current.get(key) else 0) and not is_needed {
      @fates[id] = :remembered
      @retired.push(id)
    }
  }

  while @retired.size > @remember {
    (key, number) = @retired.remove(0)
    @fates[(key, number)] = :forgotten
    for lower in 1..number { _ = @fates.get_or_insert((key, lower), :forgotten) }
  }
}

fn Model.restart(edit self) {
  if @start_count > 0 { power_loss() }
  @remember = @rng.below(4)
  @start_count += 1
  @pinned_from.clear()
  restart_remembering(@remember)
}

fn Model.take_random_step(edit self) {
  (key, number) = (keys[@rng.below(keys.size)], @rng.below(last_number) + 1)
  id = (key, number)
  match @rng.below(22) {
    0 => @restart()
    1 => {
      expect send(@client(), "OPEN\nGET {key}").starts_with("OK\nOK ")
      @pinned_from = Map.of_pairs([(key, @current.get(key) else 0)])
    }
    2 | 3 => expect send(@client(), "ABORT {key}@{number}") == @abort(id)
    4..=6 => expect send(@client(), "PREPARE {note(id)} x") == @prepare(id)
    7..=9 => expect send(@client(), "COMMIT {key}@{number}") == @commit(id)
    10..=15 => {
      if @rng.below(3) > 0 {
        expect send(@client(), "PREPARE {note(id)} x") == @prepare(id)
      }

      base = if @rng.below(2) == 0 { @current.get(key) else 0 } else { @rng.below(number) }
      expect send(@client(), "COMMIT {key}@{number} {base}") == @commit_based(id, base)
    }
    else => {
      expect send(@client(), "PREPARE {note(id)} x") == @prepare(id)
      expect send(@client(), "COMMIT {key}@{number}") == @commit(id)
    }
  }

  wait(1100ms)
  @sweep()
}

fn Model.expect_statuses(self) {
  for key in keys {
    words = List.filled_by(last_number, i => match @fates.get((key, i + 1)) {
      none => "none"
      some(:held | :remembered) => "committed"
      some(fate) => "{fate.name}"
    })

    expect statuses(@client(), key, last_number) == words.join(" ")
  }

  pending = every_id().filter(id => @fates.get(id) == :prepared)
  expect send(@client(), "STALE 0")
    == "OK{pending.map(((key, number)) => " {key}@{number}").join("")}"
}

test "whatever is sent, each version has the status that a model gives it" (seed: u32) {
  set_time_limit(120s)
  scenarios.run(main.main, autostart: false, () => {
    var model = Model { rng: random.new(seed) }
    model.restart()
    for _ in 0..42 {
      model.take_random_step()
      model.expect_statuses()
    }
  })
}
