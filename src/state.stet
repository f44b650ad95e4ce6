// The versions that this shard stores, and how they're looked up. Its parts change and list them.
//
// A version starts out prepared. A commit makes it current, unless its record is already newer.
// Once a newer one is current, it's superseded, and only then can it be retired. It still counts
// as committed after that, until it's forgotten. An abort is final.
import server/saved_state
import server/store
import ./notes { Based, Key, Number, Version, VersionId }
import ./refusal { Refusal }
import ./status { Status }

part state/layouts, state/rules, state/writes, state/pages, state/retirement

type IdTable<Row: Copy + Owned = ()> = store.Table<VersionId, Row>

// `since` is none if the version was prepared in the second layout.
data Prepared { since: Moment? }

// Any number below `forgotten_below` is forgotten, unless it's held or remembered.
data Record { current: Number, forgotten_below: Number }

// Versions take turns to be retired, and are forgotten in the same order.
type Turn = Int
data ByTurn { turn: store.Index<Turn> }

ByTurn is store.Indexes<VersionId, Turn> {
  fn add_keys(edit self, _id: VersionId, turn: Turn) { @turn.add(turn) }
}

// A full shard may have no room to copy a value. So each version is Frozen, and a lookup shares it.
// The store still copies any row that's put, so it stays where it is while its id changes stage.
pub type State {
  versions: IdTable<Frozen<Version>> = store.Table(),
  prepared_ids: IdTable<Prepared> = store.Table(),
  records: store.Table<Key, Record> = store.Table(),
  superseded_ids: IdTable = store.Table(),
  retired_ids: store.Table<VersionId, Turn, store.InMemory, ByTurn> = store.Table(),
  next_turn: Turn = 0,
  pub first_start: Moment? = none,  // in the third layout or a later one
  aborted_ids: IdTable = store.Table(),
  pub aborts_while_full: Int = 0,  // which room.stet counts

  // These are empty once the shard listens.
  first_layout_prepared: IdTable<Version> = store.Table(),
  first_layout_current: store.Table<Key, Version> = store.Table(),
}

pub const database = saved_state.Database<State>.new()

pub fn State.new() -> State { State {} }

// ## Lookups

fn State.current_number(self, key: Key) -> Number { @records.get(key)?.current else 0 }
fn State.forgotten_below(self, key: Key) -> Number { @records.get(key)?.forgotten_below else 0 }

// Returns the newest version that has been committed.
pub fn State.first_read(self, key: Key) -> Frozen<Version>? {
  claim result
    == if @records.row(key) is some(record) { @versions.row((key, record.current)) } else { none }
  claim if @is_valid() { (result?.number else 0) == @current_number(key) }

  // It's never one that's only prepared.
  claim if @is_valid() and result is some(version) { not @is_pending((key, version.number)) }

  @versions.get((key, try @records.get(key)?.current))
}

// Returns the version with that number, at whatever stage it is.
pub fn State.fetch(self, id: VersionId) -> Frozen<Version>? {
  // It finds every version that the shard holds, and never gives another in its place.
  claim result == @versions.row(id)
  claim if @is_valid() {
    (result is not none)
      == (@is_pending(id) or @is_superseded(id) or @records.row(id.0)?.current == id.1)
  }

  claim if @is_valid() and result is some(version) { version.number == id.1 }

  @versions.get(id)
}

pub fn State.held_count(self) -> Size { @versions.size() }

// Counts the versions that have yet to be committed, aborted or retired.
pub fn State.unsettled_count(self) -> Int { @prepared_ids.size() + @superseded_ids.size() }

pub fn State.status(self, id: VersionId) -> Status {
  // So a claim about statuses also says which versions are pending.
  claim (result == :prepared) == @is_pending(id)

  if @prepared_ids.has(id) { return :prepared }
  if @versions.has(id) { return :committed }
  if @aborted_ids.has(id) { return :aborted }
  if @retired_ids.has(id) { return :committed }
  (key, number) = id
  if number < @forgotten_below(key) { :forgotten } else { :unseen }
}

// Returns the whole seconds since a pending version was first prepared, and none for any other.
pub fn State.age(self, id: VersionId, now: Moment) -> Int? {
  claim (result is not none) == (@status(id) == :prepared)
  claim (result else 0) >= 0

  @age_of(try @prepared_ids.get(id), now)
}

// The clock may have been set back since the prepare.
fn State.age_of(self, prepared: Prepared, now: Moment) -> Int {
  since = prepared.since else @first_start else now
  max((now - since).seconds(), 0)
}

// ## What the claims mean

spec fn State.is_pending(self, id: VersionId) -> Bool { @prepared_ids.row(id) is not none }
pub spec fn State.is_superseded(self, id: VersionId) -> Bool { @superseded_ids.row(id) is not none }

pub spec fn State.differs_only_in_aborts_while_full(self, before: State) -> Bool {
  identical(self, State { ..before, aborts_while_full: @aborts_while_full })
}
