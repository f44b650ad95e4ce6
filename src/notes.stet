// Versions, and the notes that tie them to the rest of their update. Each limit is part of a type,
// so it's checked once, where a value is read from a request or from the disk.

// The spec gives no sizes, so these are our own.
pub const max_key_size = 100
pub const max_records_per_update = 100
pub const max_records_per_read = 1_000
pub const max_value_size = 1 << 20

// The name of a record, on this shard or on another.
pub type Key = Text where is_key(it)

// All the versions of one update share a number, and the higher number is the newer update. A
// record that has never been committed reads as version 0.
pub type Number = Int where 0 <= it

pub type Others = List<Key> where it.size < max_records_per_update
pub type Value = Text where is_value(it)

// This is the key of the store's tables. Making it a record would mean upgrading every folder.
pub type VersionId = (Key, Number)

// A version, and the number of the one that its writer read.
pub data Based { id: VersionId, base: Number } where base < id.1

// Says which version of a record this is, and which other records its update changed.
pub data Note { key: Key, number: Number, others: Others }

pub data Version { number: Number, others: Others, value: Value } where number > 0

pub spec fn has_one_note_each(gathered: [Note]) -> Bool {
  every j in 0..gathered.size {
    every i in 0..j { gathered[i].key != gathered[j].key }
  }
}

fn is_key(text: Str) -> Bool {
  1 <= text.size <= max_key_size
    and text.bytes.all(c => c is 'a'..='z' | 'A'..='Z' | '0'..='9' | '-' | '_' | '.' | '/' | ':')
}

fn is_value(text: Str) -> Bool {
  1 <= text.size <= max_value_size and not text.has('\n') and not text.has('\r')
}
