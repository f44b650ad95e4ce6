// The rules that every change to the store has to follow, and what they add up to.
part of state

pub State is saved_state.Stored {
  // This runs after every change, and nothing is saved if a rule is broken.
  fn rules(before: State, after: State, edit tx: saved_state.Tx) {
    is_never_edited =
      after.versions.all_changes(before.versions, (_, was, now) => was is none or now is none)
    kept_unedited = tx.keeps_rule("a version is never edited", is_never_edited)
    proved require kept_unedited

    moves_forward = after.records.all_changes(
      before.records,
      (_, was, now) => now is some(record) and record.current >= (was?.current else 1),
    )
    kept_forward = tx.keeps_rule("a record only moves forward", moves_forward)
    proved require kept_forward

    are_older = after.superseded_ids.all_changes(
      before.superseded_ids,
      ((key, number), _, now) => now is none or number < after.current_number(key),
    )
    kept_older = tx.keeps_rule("a superseded version is older than the current one", are_older)
    proved require kept_older

    // So a version that a first read has shown can only leave by being retired.
    is_replaced_kept = after.records.all_changes(before.records, (key, was, now) => {
      replaced = was?.current else return true
      now?.current == replaced or after.superseded_ids.has((key, replaced))
    })

    kept_replaced = tx.keeps_rule("a version that's replaced is superseded", is_replaced_kept)
    proved require kept_replaced

    are_numbered = after.versions.all_changes(
      before.versions,
      ((_, number), _, now) => now is none or now?.number == number,
    )
    kept_numbered = tx.keeps_rule("a version is stored under its own number", are_numbered)
    proved require kept_numbered

    stay_aborted = after.aborted_ids.all_old_rows(before.aborted_ids, _ => false)
    kept_aborted = tx.keeps_rule("an abort is remembered for good", stay_aborted)
    proved require kept_aborted

    stay_forgotten = after.records.all_changes(
      before.records,
      (key, _, _) => after.forgotten_below(key) >= before.forgotten_below(key),
    )
    kept_forgotten = tx.keeps_rule("what's forgotten stays forgotten", stay_forgotten)
    proved require kept_forgotten

    have_one_stage = has_one_stage_each(before, after)
    tx.guard_rule("a version has one stage for as long as it's held", have_one_stage)

    if not tx.skips_proof {
      // That rule depends on rows that the change didn't touch, so its proof goes by `is_valid`.
      proved require if before.is_valid() { have_one_stage and after.is_valid() }
      proved require after.is_as_new_as(before)
      proved require if before.is_valid() { after.keeps_word_of(before) }
    }
  }
}

fn has_one_stage_each(before: State, after: State) -> Bool {
  after.versions.all_changes(before.versions, (id, _, _) => after.is_staged(id))
    and after.prepared_ids.all_changes(before.prepared_ids, (id, _, _) => after.is_staged(id))
    and after.superseded_ids.all_changes(before.superseded_ids, (id, _, _) => after.is_staged(id))
    and after.aborted_ids.all_changes(before.aborted_ids, (id, _, _) => after.is_staged(id))
    and after.retired_ids.all_changes(before.retired_ids, (id, _, _) => after.is_staged(id))
    and after.records.all_changes(
      before.records,
      (key, _, now) => after.is_staged((key, now?.current else 0)),
    )
}

// A version that's held is at one stage, and any other is at none. No version is more than one of
// held, retired and aborted.
fn State.is_staged(self, id: VersionId) -> Bool {
  (key, number) = id
  stages = [@prepared_ids.has(id), @records.get(key)?.current == number, @superseded_ids.has(id)]
  is_held = @versions.has(id)
  stages.count(is_at_stage => is_at_stage) == (if is_held { 1 } else { 0 })
    and [is_held, @retired_ids.has(id), @aborted_ids.has(id)].count(is_so => is_so) <= 1
}

// What the rules add up to for the whole store. It's true of a new one, and after every change.
pub spec fn State.is_valid(self) -> Bool {
  every id: VersionId {
    (key, number) = id
    is_prepared = @prepared_ids.row(id) is not none
    is_current = @records.row(key)?.current == number
    is_superseded = @superseded_ids.row(id) is not none
    is_retired = @retired_ids.row(id) is not none
    is_aborted = @aborted_ids.row(id) is not none
    current = @records.row(key)?.current else 0
    (if @versions.row(id) is some(version) {
      version.number == number
        and (is_prepared or is_current or is_superseded)
        and not (is_retired or is_aborted)
    } else {
      not (is_prepared or is_current or is_superseded)
    })
      and not (is_prepared and (is_current or is_superseded))
      and not (is_retired and is_aborted)
      and (not (is_superseded or is_retired) or number < current)
      and (@records.row(key)?.forgotten_below else 0) <= current
  }
}

pub proof fn new_state_is_valid() { claim State {}.is_valid() }

// No record is older than it was in `earlier`. Each change keeps this, and so any run of them does.
pub spec fn State.is_as_new_as(self, earlier: State) -> Bool {
  every key: Key { @current_number(key) >= earlier.current_number(key) }
}

// Nothing that `earlier` knew of a version has been taken back. Each change keeps this too.
spec fn State.keeps_word_of(self, earlier: State) -> Bool {
  every id: VersionId { status.may_become(earlier.status(id), @status(id)) }
}

// A lead decides its update just once. If anyone's COMMIT of it succeeds, or their ABORT is too
// late, then nobody's ABORT succeeds, either before or afterward. These are the states that those
// two requests leave behind.
pub proof fn a_lead_has_one_outcome(lead: VersionId, on_commit: State, on_abort: State) {
  require on_commit.keeps_word_of(on_abort) or on_abort.keeps_word_of(on_commit)

  claim not (on_commit.status(lead) is :committed | :forgotten
    and on_abort.status(lead) is :aborted)
}
