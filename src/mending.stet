// Spots torn updates in what a reader has gathered, and works out how to mend them. It goes by the
// notes alone, so any shard can check any set.
must not panic

import ./notes { Key, Note, Number, VersionId }

// Returns nothing if the set is whole. Records that the reader didn't gather are never asked for.
pub fn versions_to_fetch(gathered: [Note]) -> List<VersionId> {
  // With two versions of one record, a round of fetches might not mend the set.
  proved require notes.has_one_note_each(gathered)

  // A torn set is never approved, and a whole one always is.
  claim result.is_empty() == is_whole(gathered)

  // The reader is sent for all that it needs, and for nothing else.
  claim every seen in gathered { is_covered(gathered, seen, result) }
  claim every id in result {
    is_missing_part(gathered, id) and is_newest_named(gathered, id)
  }

  newest = newest_named(gathered)
  var wanted = List<VersionId>()
  for at, note in gathered {
    invariant every i in 0..at { is_covered(gathered, gathered[i], wanted) }

    if newest.get(note.key) is some(number) and number > note.number {
      wanted.push((note.key, number))
    }
  }

  wanted
}

// For each record that a note names, returns the number of the newest update that names it.
fn newest_named(gathered: [Note]) -> Map<Key, Number> {
  claim every note in gathered {
    every key in note.others { result.get(key) is some(number) and number >= note.number }
  }

  claim every key, number in result {
    any note in gathered { note.number == number and note.others.has(key) }
  }

  var newest = Map<Key, Number>()
  for note in gathered {
    for key in note.others { newest[key] = max(newest.get(key) else 0, note.number) }
  }

  newest
}

// ## What the claims mean

// `part` is part of an update, and `other` is an older version of another of its parts.
spec fn tears(part: Note, other: Note) -> Bool {
  part.others.has(other.key) and other.number < part.number
}

spec fn is_whole(gathered: [Note]) -> Bool {
  every part in gathered {
    every other in gathered { not tears(part, other) }
  }
}

// If `seen` is too old to go with the rest, then its record is among those to be fetched.
spec fn is_covered(gathered: [Note], seen: Note, wanted: [VersionId]) -> Bool {
  if any part in gathered { tears(part, seen) } {
    any (key, _) in wanted { key == seen.key }
  } else {
    true
  }
}

// The reader saw part of this update, and an older version of this record.
spec fn is_missing_part(gathered: [Note], id: VersionId) -> Bool {
  (key, number) = id
  any part in gathered {
    part.number == number and any other in gathered { other.key == key and tears(part, other) }
  }
}

spec fn is_newest_named(gathered: [Note], id: VersionId) -> Bool {
  (key, number) = id
  every part in gathered { not part.others.has(key) or part.number <= number }
}

// `fetched` belongs to the same update as `seen`, and so names no record that `seen` doesn't.
spec fn is_same_update(seen: Note, fetched: Note) -> Bool {
  fetched.number == seen.number
    and every key in fetched.others { key == seen.key or seen.others.has(key) }
}

// Each note of `mended` is a version that was listed, as its writer prepared it, or else one that
// the reader already had of a record that wasn't listed.
spec fn is_after_fetching(gathered: [Note], wanted: [VersionId], mended: [Note]) -> Bool {
  every note in mended {
    (gathered.has(note) and every (key, _) in wanted { key != note.key })
      or (wanted.has((note.key, note.number))
        and any seen in gathered { is_same_update(seen, note) })
  }
}

// One round of fetches is enough.
pub proof fn one_round_mends(gathered: [Note], mended: [Note]) {
  require notes.has_one_note_each(gathered)

  claim if is_after_fetching(gathered, versions_to_fetch(gathered), mended) { is_whole(mended) }
}
