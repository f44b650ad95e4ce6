// What the open reads have seen, which decides what they may still need.
//
// A read is only ever sent back for a newer version of a record that it has already read. So each
// first read pins the version that it saw and all later ones, and nothing else has to be kept.
must only panic explicitly

import ./notes { Key, Number, VersionId }

pub type ReadId = distinct Int

pub data Pin { seen: Number, expires: MonotonicTime }

pub type Pins { by_record: Map<Key, Map<ReadId, Pin>> = Map(), read_count: Int = 0 }
  claim every method { @read_count >= old @read_count }

pub fn Pins.new() -> Pins { Pins {} }

pub fn Pins.new_read_id(edit self) -> ReadId {
  // No id is given twice, so one read can't replace or remove another's pins.
  claim old @read_count < Int(result) <= @read_count
  claim identical(@by_record, old @by_record)

  @read_count = @read_count.checked_add(1) else panic("a process opens fewer than 2^63 reads")
  ReadId(@read_count)
}

pub spec fn Pins.pin_of(self, read_id: ReadId, key: Key) -> Pin? {
  if @by_record.get(key) is some(pins) { pins.get(read_id) } else { none }
}

pub fn Pins.add(edit self, read_id: ReadId, key: Key, pin: Pin) {
  claim @pin_of(read_id, key) == pin
  claim @has_same_pins_except(old self, read_id, key)

  @by_record.get_or_insert(key, Map()).put(read_id, pin)
}

pub fn Pins.remove(edit self, read_id: ReadId, key: Key) {
  claim @pin_of(read_id, key) is none
  claim @has_same_pins_except(old self, read_id, key)

  edit pins = @by_record.get(key) else return
  pins.swap_remove(read_id)
  if pins.is_empty() { @by_record.swap_remove(key) }
}

// One read never disturbs another's pins, or its own on another record.
spec fn Pins.has_same_pins_except(self, before: Pins, read_id: ReadId, key: Key) -> Bool {
  every any_read: ReadId {
    every any_key: Key {
      (any_read == read_id and any_key == key)
        or @pin_of(any_read, any_key) == before.pin_of(any_read, any_key)
    }
  }
}

pub fn Pins.is_needed(self, id: VersionId, now: MonotonicTime) -> Bool {
  // It's needed exactly when a read that's still open saw this version or an older one.
  claim result == any read_id: ReadId {
    @pin_of(read_id, id.0) is some(pin) and now < pin.expires and pin.seen <= id.1
  }

  (key, number) = id
  pins = @by_record.get(key) else return false
  pins.any((_, pin) => now < pin.expires and pin.seen <= number)
}
