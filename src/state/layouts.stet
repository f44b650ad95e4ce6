// Opens the folders that were saved in each layout. State is the fourth, and README.md's
// "Folders and their layouts" says what opening each one does.
part of state

pub State is store.Tables {
  records as "current_numbers"
  first_layout_prepared as "prepared"
  first_layout_current as "current"
  removed = ["superseded"]  // No read is open at startup, so none of those versions is needed.
}

// ## The second layout's rows
//
// These are upgraded as they're read, so a full shard needs no room for it.

// It had no time for a prepared version.
Prepared is store.Row {
  version = 2
  fn upgrade(take _old: ()) -> Prepared { Prepared { since: none } }
}

// It had just a record's current number, and no trace of what had been retired.
Record is store.Row {
  version = 2
  fn upgrade(take old: Number) -> Record { Record { current: old, forgotten_below: old } }
}

// ## The first layout's tables
//
// It had each version in its stage's table. upgrading.stet empties those before the shard listens.

pub fn State.first_layout_count(self) -> Int {
  @first_layout_prepared.size() + @first_layout_current.size()
}

// Moves up to `count` of them, but stops once it has moved `max_bytes` of values and notes.
pub fn State.move_first_layout_versions(edit self, count: Size, max_bytes: Int, first_start: Moment)
    fails Refusal {
  claim if succeeds { @has_only_gained(old self) }

  var bytes = 0
  for _ in 0..count {
    version = @move_first_layout_version(first_start) else return
    bytes += version.value.size + version.others.sum(key => key.size)
    if bytes >= max_bytes { return }
  }
}

fn State.move_first_layout_version(edit self, first_start: Moment) -> Version? fails Refusal {
  claim if succeeds { @has_only_gained(old self) }

  if @first_layout_prepared.all().limit(1).to_list().first() is some((id, version)) {
    @first_layout_prepared.remove(id)
    @prepare(id.0, version, first_start)
    return version
  }

  (key, version) = try @first_layout_current.all().limit(1).to_list().first()
  @first_layout_current.remove(key)
  @prepare(key, version, first_start)
  @forget_below(key, @commit((key, version.number)))
  version
}

// What any run of moves keeps to, which is enough for the store's rules.
spec fn State.has_only_gained(self, before: State) -> Bool {
  identical(@aborted_ids, before.aborted_ids)
    and (every id: VersionId {
      identical(@versions.row(id), before.versions.row(id))
        or (before.versions.row(id) is none and @versions.row(id)?.number == id.1)
    })
    and (every id: VersionId {
      (key, number) = id
      if before.superseded_ids.row(id) is none {
        @superseded_ids.row(id) is none or number < @current_number(key)
      } else {
        @superseded_ids.row(id) is not none
      }
    })
    and (every key: Key {
      if before.records.row(key) is some(was) {
        @records.row(key) is some(now)
          and now.current >= was.current
          and now.forgotten_below >= was.forgotten_below
          and (now.current == was.current or @superseded_ids.row((key, was.current)) is not none)
      } else {
        @records.row(key)?.current != 0
      }
    })
    and (not before.is_valid() or (@is_valid() and @keeps_word_of(before)))
}
