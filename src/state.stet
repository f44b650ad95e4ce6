// The versions that this shard stores, and the rules that every change to them has to follow.
//
// A version starts out prepared. A commit makes it current, unless its record is already newer.
// Once a newer one is current, it's superseded, and only then can it be retired.
import server/saved_state
import server/store
import ./notes { Key, Number, Version, VersionId }
import ./refusal { Refusal }

type Versions = store.Table<(Key, Number), Version>

pub type State {
  prepared: Versions = store.Table(),
  current: store.Table<Key, Version> = store.Table(),
  superseded: Versions = store.Table(),
}

pub State is store.Tables

pub const database = saved_state.Database<State>.new()

pub fn State.new() -> State { State {} }

pub State is saved_state.Stored {
  // This runs after every change, and nothing is saved if a rule is broken.
  fn rules(before: State, after: State, edit tx: saved_state.Tx) {
    is_never_edited =
      after.prepared.all_changes(before.prepared, (_, was, now) => was is none or now is none)
    kept_unedited = tx.keeps_rule("a prepared version is never edited", is_never_edited)
    proved require kept_unedited

    moves_forward = after.current.all_changes(
      before.current,
      (_, was, now) => now is some(newer) and newer.number > (was?.number else 0),
    )
    kept_forward = tx.keeps_rule("a record only moves forward", moves_forward)
    proved require kept_forward

    are_older = after.superseded.all_changes(
      before.superseded,
      ((key, number), _, now) => now is none or number < (after.current.get(key)?.number else 0),
    )
    kept_older = tx.keeps_rule("a superseded version is older than the current one", are_older)
    proved require kept_older

    // So a version that a first read has shown can only leave by being retired.
    is_replaced_kept = after.current.all_changes(
      before.current,
      (key, was, _) => was is none or after.superseded.get((key, was?.number else 0)) == was,
    )
    kept_replaced = tx.keeps_rule("a version that's replaced is superseded", is_replaced_kept)
    proved require kept_replaced

    are_numbered = has_own_numbers(before.prepared, after.prepared)
      and has_own_numbers(before.superseded, after.superseded)
    kept_numbered = tx.keeps_rule("a version is stored under its own number", are_numbered)
    proved require kept_numbered

    have_one_stage = has_one_stage_each(before, after)
    tx.guard_rule("a version is at one stage only", have_one_stage)

    if not tx.skips_proof {
      // That rule depends on rows that the change didn't touch, so its proof goes by `is_valid`.
      proved require if before.is_valid() { have_one_stage and after.is_valid() }
      proved require after.is_as_new_as(before)
    }
  }
}

fn has_own_numbers(before: Versions, after: Versions) -> Bool {
  after.all_changes(before, ((_, number), _, now) => now is none or now?.number == number)
}

fn has_one_stage_each(before: State, after: State) -> Bool {
  after.prepared.all_changes(before.prepared, (place, _, _) => after.stage_count(place) <= 1)
    and after.superseded.all_changes(
      before.superseded,
      (place, _, _) => after.stage_count(place) <= 1,
    )
    and after.current.all_changes(
      before.current,
      (key, _, now) => after.stage_count((key, now?.number else 0)) <= 1,
    )
}

fn State.stage_count(self, place: (Key, Number)) -> Int {
  is_current = @current.read(place.0, version => version.number) == place.1
  [@prepared.has(place), is_current, @superseded.has(place)].count(is_at_stage => is_at_stage)
}

// What the rules add up to for the whole store. It's true of a new one, and after every change.
pub spec fn State.is_valid(self) -> Bool {
  every place: (Key, Number) {
    (key, number) = place
    current_number = @current.row(key)?.number else 0
    prepared = @prepared.row(place)
    superseded = @superseded.row(place)
    (prepared is none or superseded is none)
      and (prepared is none or (prepared?.number == number and number != current_number))
      and (superseded is none or (superseded?.number == number and number < current_number))
  }
}

pub proof fn new_state_is_valid() { claim State {}.is_valid() }

// No record is older than it was in `earlier`. Each change keeps this, and so any run of them does.
pub spec fn State.is_as_new_as(self, earlier: State) -> Bool {
  every key: Key {
    (@current.row(key)?.number else 0) >= (earlier.current.row(key)?.number else 0)
  }
}

// ## Reading

// Returns the newest version that has been committed.
pub fn State.first_read(self, key: Key) -> Version? {
  claim result == @current.row(key)

  // It's never one that's only prepared.
  claim if @is_valid() and result is some(version) {
    not @is_pending(VersionId { key, number: version.number })
  }

  @current.get(key)
}

// Returns the version with that number, at whatever stage it is.
pub fn State.fetch(self, id: VersionId) -> Version? {
  // It finds every version that the shard holds, and never gives another in its place.
  claim (result is not none)
    == (@is_pending(id) or @is_superseded(id) or @first_read(id.key)?.number == id.number)
  claim if @is_valid() and result is some(version) { version.number == id.number }

  if @prepared.get((id.key, id.number)) is some(version) { return version }
  if @current.get(id.key) is some(version) and version.number == id.number { return version }
  @superseded.get((id.key, id.number))
}

// Returns what `fetch` does, but as the store's own row, which takes no more memory to hold on to.
pub fn State.share(self, id: VersionId) -> Frozen<Version>? {
  if shared_row(copy @prepared, (id.key, id.number)) is some(version) { return version }
  if shared_row(copy @current, id.key) is some(version) and version.number == id.number {
    return version
  }

  shared_row(copy @superseded, (id.key, id.number))
}

// A table only gives up a row uncopied when it's removed, so this removes it from a scratch copy of
// the table. That copy is cheap, since the two share their rows.
fn shared_row<K: store.SavedKey>(
  take scratch: store.Table<K, Version>,
  key: K,
) -> Frozen<Version>? {
  // allow(lost-edit): The row has to stay in the real table.
  scratch.remove_range(:exactly(key)).first()?.1
}

// ## Writing

spec fn State.is_pending(self, id: VersionId) -> Bool {
  @prepared.row((id.key, id.number)) is not none
}

// Repeating a prepare changes nothing, even after its commit.
pub fn State.prepare(edit self, key: Key, version: Version) fails Refusal {
  spec id = VersionId { key, number: version.number }

  // A prepared version stays out of first reads, but can be fetched by number.
  claim every any_key: Key { @first_read(any_key) == (old self).first_read(any_key) }
  claim if succeeds { @fetch(id) == version }

  // A new version is pending, and one that has been committed doesn't become so again.
  claim every any_id: VersionId {
    @is_pending(any_id)
      == ((old self).is_pending(any_id) or (any_id == id and (old self).fetch(id) is none))
  }

  // It never replaces another version, and that's the only reason for a refusal.
  claim fails == ((old self).fetch(id) is some(held) and held != version)
  claim every other: VersionId { other == id or @fetch(other) == (old self).fetch(other) }

  match @fetch(VersionId { key, number: version.number }) {
    none => @prepared.insert((key, version.number), version)
    some(held) => if held != version { fail Refusal.conflict }
  }
}

// Returns the number that the record is at afterward. A commit succeeds if the record has already
// reached or passed it, so it's safe to repeat however late.
pub fn State.commit(edit self, id: VersionId) -> Number fails Refusal {
  spec was_at = (old self).first_read(id.key)?.number else 0

  // The record moves to this version if it's newer, and otherwise stays as it was.
  claim succeeds == (id.number <= was_at or (old self).is_pending(id))
  claim if succeeds and id.number > was_at {
    @first_read(id.key) == (old self).fetch(id)
  } else {
    @first_read(id.key) == (old self).first_read(id.key)
  }

  claim every other: Key {
    other == id.key or @first_read(other) == (old self).first_read(other)
  }

  // However late or often it arrives, it's answered with the number that a first read now gets.
  claim if succeeds {
    result == max(was_at, id.number) and result == (@first_read(id.key)?.number else 0)
  } else {
    fails :missing and identical(self, old self)
  }

  // The version is no longer pending, and every other that was still is.
  claim if (old self).is_valid() { not @is_pending(id) }
  claim every other: VersionId {
    other == id or @is_pending(other) == (old self).is_pending(other)
  }

  // A commit never takes away a version that a reader could have fetched.
  claim every other: VersionId { @fetch(other) == (old self).fetch(other) }

  current = @current.get(id.key)
  current_number = current?.number else 0
  if id.number == current_number { return current_number }
  version = @prepared.get((id.key, id.number)) else {
    if id.number > current_number { fail Refusal.missing }
    return current_number
  }

  // The panic is only for damaged data, since no valid state reaches it.
  prove if (old self).is_valid() { version.number == id.number }
  if version.number != id.number { panic("a version is stored under its own number") }
  @prepared.remove((id.key, id.number))
  if id.number < current_number {
    @superseded.put((id.key, id.number), version)
    return current_number
  }

  if current is some(older) { @superseded.put((id.key, older.number), older) }
  @current.put(id.key, version)
  id.number
}

// Drops a prepared version whose update has been given up.
pub fn State.abort(edit self, id: VersionId) fails Refusal {
  // A writer is only told that it's too late if the shard holds the version as committed.
  claim if fails reason {
    reason == if (old self).fetch(id) is none { Refusal.missing } else { Refusal.committed }
  }

  // Only a prepared version can be aborted, so nothing that a first read has shown is lost.
  claim succeeds == (old @prepared).has((id.key, id.number))
  claim identical(@current, old @current) and identical(@superseded, old @superseded)
  claim not @prepared.has((id.key, id.number))
  claim @prepared.differs_only_at(old @prepared, (id.key, id.number))

  if not @prepared.has((id.key, id.number)) {
    fail if @fetch(id) is none { Refusal.missing } else { Refusal.committed }
  }

  @prepared.remove((id.key, id.number))
}

pub fn State.prepared_after(self, last: VersionId?, limit: PageSize) -> List<VersionId> {
  claim is_page(result, @prepared, last, limit)

  ids_after(@prepared, last, limit)
}

// ## Retiring

pub spec fn State.is_superseded(self, id: VersionId) -> Bool {
  @superseded.row((id.key, id.number)) is not none
}

pub fn State.superseded_after(self, last: VersionId?, limit: PageSize) -> List<VersionId> {
  claim is_page(result, @superseded, last, limit)

  ids_after(@superseded, last, limit)
}

pub fn State.retire(edit self, ids: [VersionId]) {
  // Current and prepared versions are never retired, and nor is one that wasn't listed.
  claim identical(@current, old @current) and identical(@prepared, old @prepared)
  claim every other: VersionId { ids.has(other) or @fetch(other) == (old self).fetch(other) }

  // The listed versions go, and nothing is added.
  claim every id in ids { @superseded.row((id.key, id.number)) is none }
  claim every place: (Key, Number) {
    @superseded.row(place) is none
      or identical(@superseded.row(place), (old @superseded).row(place))
  }

  for id in ids { @superseded.remove((id.key, id.number)) }
}

// ## Paging

pub type PageSize = Int where 1 <= it <= 1 << 30

// Ids are in order of key and then number, and every one follows none.
spec fn follows(id: VersionId, last: VersionId?) -> Bool {
  if last is some(earlier) { (earlier.key, earlier.number) < (id.key, id.number) } else { true }
}

// A page has the table's next ids after `last`, in order. It leaves one out only if it's full and
// that one follows all of it, so going on from the end of each page misses nothing.
spec fn is_page(page: [VersionId], versions: Versions, last: VersionId?, limit: Int) -> Bool {
  page.size <= limit
    and (every id in page {
      versions.row((id.key, id.number)) is not none and follows(id, last)
    })
    and (every i in 1..page.size { follows(page[i], page[i - 1]) })
    and every id: VersionId {
      if versions.row((id.key, id.number)) is not none and follows(id, last) {
        page.has(id) or (page.size == limit and follows(id, page.last()))
      } else {
        true
      }
    }
}

fn ids_after(versions: Versions, last: VersionId?, limit: PageSize) -> List<VersionId> {
  claim is_page(result, versions, last, limit)

  var walk = versions.all()
  if last is some(id) { walk = walk.after((id.key, id.number)) }
  walk.limit(limit).keys().map(((key, number)) => VersionId { key, number })
}
