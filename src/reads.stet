// A connection's open read. Reads are kept in memory and not in the store, so that a reader never
// waits for the disk or for a writer. A restart ends them all, along with their connections.
import server/config
import ./notes { Key, Version }
import ./pins { Pin, Pins, ReadId }
import ./refusal { Refusal }
import ./state { database }

// Without a limit, one forgotten read would keep old versions forever.
const max_read_time = 5m

// Small reads go on when memory is short. Large ones would use up what's left, and then no request
// could be served, not even one that would make room.
const max_records_when_full = 20

pub shared port SharedPins = Pins { new_read_id, add, remove, is_needed }

// Dropping it closes the read and removes its pins, however its connection ends.
pub type OpenRead { id: ReadId, expires: MonotonicTime, pinned: Map<Key, HeldPin> = Map() }

unique type HeldPin { read_id: ReadId, key: Key } cleanup SharedPins.remove(read_id, key)

pub fn open() -> OpenRead {
  OpenRead { id: SharedPins.new_read_id(), expires: Clock.monotonic() + max_read_time }
}

// Makes a first read. If it's repeated, the earlier pin stays, since the reader may use either.
pub fn OpenRead.get(edit self, key: Key) -> Version? fails Refusal {
  if Clock.monotonic() >= @expires { fail Refusal.expired }
  if @pinned.has(key) { return database.state().first_read(key) }
  if @pinned.size == notes.max_records_per_read { fail Refusal.too_many }
  if @pinned.size >= max_records_when_full and not config.has_memory_for_growth() {
    fail Refusal.full
  }

  @pinned[key] = HeldPin { read_id: @id, key }

  // Nothing may wait between the read and its pin, or a later version could be retired meanwhile.
  found = database.state().first_read(key)
  SharedPins.add(@id, key, Pin { seen: found?.number else 0, expires: @expires })
  found
}
