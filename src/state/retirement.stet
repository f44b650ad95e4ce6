// Retires superseded versions, and later forgets them. retiring.stet decides which, and when.
part of state

// ## Retiring

pub fn State.retire(edit self, ids: [VersionId]) {
  // Current and prepared versions are never retired, and nor is one that wasn't listed.
  claim identical(@records, old @records) and identical(@prepared_ids, old @prepared_ids)
  claim @has_retired(ids, old self)

  // What's retired still counts as committed.
  claim if (old self).is_valid() {
    every id: VersionId { @status(id) == (old self).status(id) }
  }

  for id in ids {
    if @superseded_ids.has(id) {
      @superseded_ids.remove(id)
      @versions.remove(id)
      @retired_ids.put(id, @next_turn)
      @next_turn += 1
    }
  }
}

// The listed versions that were superseded are gone, and the rest are as they were.
spec fn State.has_retired(self, ids: [VersionId], before: State) -> Bool {
  every id: VersionId {
    if ids.has(id) and before.is_superseded(id) {
      @superseded_ids.row(id) is none and @versions.row(id) is none
    } else {
      identical(@superseded_ids.row(id), before.superseded_ids.row(id))
        and identical(@versions.row(id), before.versions.row(id))
    }
  }
}

// ## Forgetting

pub fn State.remembered_count(self) -> Size { @retired_ids.size() }

// Forgets the `count` versions that were retired first.
pub fn State.forget_oldest(edit self, count: Size) {
  claim @has_forgotten((old self).retired_first(count), old self)

  ids = @retired_first(count)
  for at, (key, number) in ids {
    invariant @has_forgotten(ids[..at], old self)

    @retired_ids.remove((key, number))
    @forget_below(key, number + 1)
  }
}

fn State.retired_first(self, count: Size) -> List<VersionId> {
  claim result.size <= count
  claim every id in result { @retired_ids.row(id) is not none }
  claim every id: VersionId {
    if @retired_ids.row(id) is some(turn) and not result.has(id) {
      result.size == count and every first in result { (@retired_ids.row(first) else turn) <= turn }
    }
  }

  @retired_ids.all_by(it => it.turn).limit(count).keys()
}

fn State.forget_below(edit self, key: Key, number: Number) {
  record = @records.get(key) else panic("only a record that has been committed forgets anything")
  @records.put(key, Record { ..record, forgotten_below: max(record.forgotten_below, number) })
}

// Just these versions are no longer remembered. Each record has forgotten the numbers up to the
// highest of them, and no more than that or what it had already. Nothing else has changed.
spec fn State.has_forgotten(self, ids: [VersionId], before: State) -> Bool {
  identical(self, State { ..before, records: @records, retired_ids: @retired_ids })
    and (every id: VersionId {
      @retired_ids.row(id) == if ids.has(id) { none } else { before.retired_ids.row(id) }
    })
    and (every (key, number) in ids { number < @forgotten_below(key) })
    and every key: Key {
      (now, was) = (@forgotten_below(key), before.forgotten_below(key))
      @records.row(key)?.current == before.records.row(key)?.current
        and (now == was or (now > was and ids.has((key, now - 1))))
    }
}
