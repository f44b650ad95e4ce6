// A connection's open read. Reads are kept in memory and not in the store, so that a reader never
// waits for the disk or for a writer. A restart ends them all, along with their connections.
import server/saved_state
import ./mending
import ./notes { Key, Note, Number, Version }
import ./pins { Pin, Pins, ReadId }
import ./refusal { Refusal }
import ./room { PinRoom }
import ./state { State, database }

// Without a limit, one forgotten read would keep old versions forever.
const max_read_time = 5m

pub shared port SharedPins = Pins { new_read_id, add, remove, is_needed }

// Dropping it closes the read and removes its pins, however its connection ends.
pub type OpenRead { id: ReadId, expires: MonotonicTime, pinned: Map<Key, HeldPin> = Map() }
  // The pins that it removes are its own.
  claim every key, held in @pinned { held.read_id == @id and held.key == key }

unique type HeldPin { read_id: ReadId, key: Key, room: PinRoom }
  cleanup SharedPins.remove(read_id, key)

pub fn open() -> OpenRead {
  claim SharedPins.new_read_id returned result.id
  claim result.pinned.is_empty()

  OpenRead { id: SharedPins.new_read_id(), expires: Clock.monotonic() + max_read_time }
}

// Makes a first read. If it's repeated, the earlier pin stays, since the reader may use either.
pub fn OpenRead.get(edit self, key: Key) -> Frozen<Version>? fails Refusal {
  // It gets what has been committed, and only while the read's pins still count.
  claim if succeeds {
    any saved_state.Database<State>.state(_) returned state { result == state.first_read(key) }
      and any Clock.monotonic() returned now { now < @expires }
  }

  // The version that it returns is pinned for as long as the read lasts, unless the record already
  // has a pin. No pin is moved or removed.
  claim if succeeds and not (old @pinned).has(key) {
    SharedPins.add(@id, key, pin_for(result, @expires)) called
  } else {
    SharedPins.add never called
  }

  claim SharedPins.add.calls.size <= 1
  claim if succeeds { SharedPins.remove never called }
  claim @id == old @id and @expires == old @expires
  claim every any_key: Key {
    @pinned.has(any_key) == ((old @pinned).has(any_key) or (succeeds and any_key == key))
  }

  if Clock.monotonic() >= @expires { fail Refusal.expired }
  if @pinned.has(key) { return database.state().first_read(key) }
  if @pinned.size == notes.max_records_per_read { fail Refusal.too_many }
  if not room.admits_another_record(@pinned.size) { fail Refusal.full }

  @pinned[key] = HeldPin { read_id: @id, key, room: room.take_for_pin(key) }

  // If anything waited between the read and its pin, a later version could be retired meanwhile.
  without_waiting(() => {
    found = database.state().first_read(key)
    SharedPins.add(@id, key, Pin { seen: found?.number else 0, expires: @expires })
    found
  })
}

// No other task runs during `work`, since code in it that might wait doesn't compile.
pub fn without_waiting(work: nonblocking fn() -> Frozen<Version>?) -> Frozen<Version>? { work() }

// ## What a read's pins keep

pub spec fn pin_for(found: Frozen<Version>?, expires: MonotonicTime) -> Pin {
  Pin { seen: found?.number else 0, expires }
}

// Whatever CHECK sends a read to fetch from this shard is needed, for as long as the read lasts.
// `found` is its first read of the record. It may present a newer version, from a second GET.
pub proof fn fetches_are_needed(
  gathered: [Note],
  key: Key,
  number: Number,
  found: Frozen<Version>?,
  open_read: OpenRead,
  pins: Pins,
  now: MonotonicTime,
) {
  require notes.has_one_note_each(gathered)
  require pins.pin_of(open_read.id, key) == pin_for(found, open_read.expires)
  require any seen in gathered { seen.key == key and seen.number >= (found?.number else 0) }
  require now < open_read.expires

  claim if mending.versions_to_fetch(gathered).has((key, number)) {
    pins.is_needed((key, number), now)
  }
}
