// Prepares, commits and aborts versions.
part of state

// Repeating a prepare changes nothing, even after its version has been committed or retired.
pub fn State.prepare(edit self, key: Key, version: Version, now: Moment) fails Refusal {
  spec id = (key, version.number)
  spec was = (old self).status(id)

  // A prepared version stays out of first reads, but can be fetched by number.
  claim if (old self).is_valid() {
    every any_key: Key { @first_read(any_key) == (old self).first_read(any_key) }
  }

  claim if succeeds and (was == :unseen or (old self).fetch(id) is not none) {
    @fetch(id) == Frozen.of(version)
  }

  // Only a version that was never seen is stored, so a repeat doesn't reset an age.
  claim if was == :unseen {
    @prepared_ids.row(id) == Prepared { since: now }
  } else {
    identical(self, old self)
  }

  claim @differs_only_in(old self, id)

  // It never replaces another version, or brings back one that was aborted or may have been
  // retired. It's refused for no other reason.
  claim if was == :aborted {
    fails :aborted
  } else if was == :forgotten {
    fails :forgotten
  } else if (old self).fetch(id) is some(held) and held != Frozen.of(version) {
    fails :conflict
  } else {
    succeeds
  }

  claim every other: VersionId { other == id or @fetch(other) == (old self).fetch(other) }

  id = (key, version.number)
  match @status(id) {
    :unseen => {
      @versions.insert(id, Frozen.of(version))
      @prepared_ids.put(id, Prepared { since: now })
    }
    :prepared | :committed => if @versions.get(id) is some(held)
        and held.read(it => it != version) {
      fail Refusal.conflict
    }
    :aborted => fail Refusal.aborted
    :forgotten => fail Refusal.forgotten
  }
}

// Returns the number that the record is at afterward. A commit that has succeeded is safe to repeat
// however late, even once its version is forgotten.
pub fn State.commit(edit self, id: VersionId) -> Number fails Refusal {
  spec key = id.0
  spec number = id.1
  spec was_at = (old self).current_number(key)
  spec was = (old self).status(id)

  // The record moves to this version if it's newer, and otherwise stays as it was.
  claim succeeds == (was is :prepared | :committed | :forgotten)
  claim if was == :prepared and number > was_at {
    @first_read(key) == (old self).fetch(id)
  } else {
    @first_read(key) == (old self).first_read(key)
  }

  claim every other: Key {
    other == key or @first_read(other) == (old self).first_read(other)
  }

  // However late or often it arrives, it's answered with the number that a first read now gets.
  claim if succeeds {
    result == @current_number(key) and (not (old self).is_valid() or result == max(was_at, number))
  } else {
    (if was == :aborted { fails :aborted } else { fails :missing }) and identical(self, old self)
  }

  // A prepared version becomes committed, and no other status changes.
  claim if (old self).is_valid() {
    @status(id) == (if was == :prepared { Status.committed } else { was })
      and @differs_only_in(old self, id)
  }

  // Unlike that claim, this one holds even if the state isn't valid.
  claim every other: VersionId {
    other == id or @is_pending(other) == (old self).is_pending(other)
  }

  // A commit neither stores a version nor takes one away.
  claim identical(@versions, old @versions)

  match @status(id) {
    :prepared => @commit_prepared(id)
    :committed | :forgotten => @current_number(id.0)
    :aborted => fail Refusal.aborted
    :unseen => fail Refusal.missing
  }
}

fn State.commit_prepared(edit self, id: VersionId) -> Number {
  (key, number) = id
  current_number = @current_number(key)
  if number == current_number { return current_number }
  @prepared_ids.remove(id)
  if number < current_number {
    @superseded_ids.put(id, ())
    return current_number
  }

  if @records.has(key) { @superseded_ids.put((key, current_number), ()) }
  @records.put(key, Record { current: number, forgotten_below: @forgotten_below(key) })
  number
}

// `changed` isn't a failure, or the store wouldn't save its abort.
pub type Outcome = committed(current: Number) | changed

// Commits a prepared lead if its record is still at the base, and otherwise aborts it. A version
// that's already committed stays so, which makes this safe to repeat.
pub fn State.commit_based(edit self, based: Based) -> Outcome fails Refusal {
  spec key = based.id.0
  spec number = based.id.1
  spec was = (old self).status(based.id)
  spec was_at = (old self).current_number(key)

  claim match was {
    :prepared if not (old self).leads_its_update(based.id) => fails :bad
    :prepared if was_at == based.base => succeeds and result == :committed(number)
    :prepared => succeeds and result == :changed
    :committed => succeeds and result == :committed(was_at)
    :aborted => fails :aborted
    :forgotten => fails :forgotten
    :unseen => fails :missing
  }

  claim if fails or was != :prepared { identical(self, old self) }
  claim if (old self).is_valid() and succeeds {
    @status(based.id) == (if result is :changed { Status.aborted } else { Status.committed })
      and @differs_only_in(old self, based.id)
  }

  // No write is lost: the only version that it can replace is the one that its writer read.
  claim if (old self).is_valid() {
    every any_key: Key {
      if succeeds and any_key == key and was == :prepared and was_at == based.base {
        @first_read(key) == (old self).fetch(based.id) and @current_number(key) == number
      } else {
        @first_read(any_key) == (old self).first_read(any_key)
      }
    }
  }

  // It never decides a version that has to follow its lead, or takes it away from a reader.
  claim if not (old self).leads_its_update(based.id) { identical(self, old self) }
  claim every other: VersionId {
    @fetch(other) == (old self).fetch(other)
      or (other == based.id and was == :prepared and (old self).leads_its_update(other))
  }

  Based { id, base } = based
  match @status(id) {
    :prepared if not @is_lead(id) => fail Refusal.bad  // Its lead may go either way.
    :prepared if @current_number(id.0) == base => :committed(@commit_prepared(id))
    :prepared => {
      @abort_prepared(id)
      :changed
    }
    :committed => :committed(@current_number(id.0))
    :aborted => fail Refusal.aborted
    :forgotten => fail Refusal.forgotten  // It may never have arrived, and a rival had this base.
    :unseen => fail Refusal.missing
  }
}

// An update's lead is its record whose key is first in byte order.
fn State.is_lead(self, id: VersionId) -> Bool {
  (key, _) = id
  @fetch(id) is some(held) and held.read(version => version.others.all(other => key <= other))
}

// Gives a version up for good, even if its prepare hasn't arrived yet.
pub fn State.abort(edit self, id: VersionId) fails Refusal {
  // It's only too late if the version has been committed, or may have been.
  claim match (old self).status(id) {
    :unseen | :prepared | :aborted => succeeds and @status(id) == :aborted
    :committed => fails :committed
    :forgotten => fails :forgotten
  }

  claim if fails { identical(self, old self) }
  claim @differs_only_in(old self, id)

  // Only a prepared version is dropped, so nothing that a first read has shown is lost.
  claim identical(@records, old @records) and identical(@superseded_ids, old @superseded_ids)
  claim @prepared_ids.differs_only_at(old @prepared_ids, id)
  claim @versions.differs_only_at(old @versions, id)
  claim @fetch(id) == if succeeds { none } else { (old self).fetch(id) }

  match @status(id) {
    :unseen => @aborted_ids.put(id, ())
    :prepared => @abort_prepared(id)
    :aborted => {}
    :committed => fail Refusal.committed
    :forgotten => fail Refusal.forgotten
  }
}

fn State.abort_prepared(edit self, id: VersionId) {
  @prepared_ids.remove(id)
  @versions.remove(id)
  @aborted_ids.put(id, ())
}

// ## What the claims mean, and what follows from them

// No other version's status has changed.
spec fn State.differs_only_in(self, before: State, id: VersionId) -> Bool {
  every other: VersionId { other == id or @status(other) == before.status(other) }
}

spec fn State.leads_its_update(self, id: VersionId) -> Bool {
  (key, _) = id
  @versions.row(id) is some(version) and not any other in version.others { other < key }
}

// Once one prepared version has been committed with a base, no other can be, in any later state.
pub fn a_base_has_one_winner(
  edit state: State,
  first: Based,
  edit later: State,
  second: Based,
) -> ProofOnly<Bool> fails Refusal {
  claim if succeeds { result }

  spec are_rivals = state.is_valid()
    and (first.id.0, first.base) == (second.id.0, second.base)
    and state.status(first.id) is :prepared
    and later.status(second.id) is :prepared
  first_outcome = state.commit_based(first)
  spec is_later = later.is_as_new_as(state)
  second_outcome = later.commit_based(second)
  proof_only(
    not (are_rivals and is_later) or first_outcome is :changed or second_outcome is :changed
  )
}

// A version that's been aborted, as by `ERR changed`, is out of first reads in any later state.
pub proof fn an_aborted_version_is_never_read(id: VersionId, state: State, later: State) {
  require state.status(id) is :aborted and later.is_valid() and later.keeps_word_of(state)

  claim later.first_read(id.0)?.number != id.1
}
