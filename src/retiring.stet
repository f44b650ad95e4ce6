// Retires superseded versions in the background, once no open read can need them, and then
// forgets all but the last of them.
//
// Reads go on while a removal is being saved, and `stays_unneeded` proves that that's safe.
import tasks
import server/rules
import server/saved_state
import ./notes { VersionId }
import ./pins { Pins, ReadId }
import ./reads { SharedPins }
import ./room
import ./state { PageSize, State, database }

const sweep_interval = 1s

// How many retired versions a shard remembers.
pub type Remember = Int where 0 <= it <= 1_000_000_000

pub fn run(remember: Remember) {
  while tasks.sleep(sweep_interval) is :woke {
    sweep(remember) catch e { Log.line("can't retire old versions yet: {e}") }
  }
}

fn sweep(remember: Remember) {
  var last: VersionId? = none
  loop {
    batch_size = room.batch_size()
    batch = sweep_batch(last, batch_size)
    forget_all_but(remember)  // This can't wait for the end, as a busy record may put that off.
    if batch.size < batch_size or tasks.sleep(0s) is not :woke { return }
    last = batch.last()
  }
}

// Looks at the next superseded versions after `last`, and returns them.
pub fn sweep_batch(last: VersionId?, batch_size: PageSize) -> List<VersionId> {
  // A version is only retired if it was superseded on disk, and then no read needed it.
  claim before SharedPins.is_needed(id, now) {
    Clock.monotonic() returned now
      and any saved_state.Database<State>.state(_) returned state { state.is_superseded(id) }
  }

  claim before State.retire(_, ids) {
    every id in ids { SharedPins.is_needed(id, _) returned false }
  }

  // It passes over none, and each one that no read needed is retired.
  claim if succeeds {
    any saved_state.Database<State>.state(_) returned state {
      result == state.superseded_after(last, batch_size)
    }
  }

  claim if succeeds {
    every id in result {
      SharedPins.is_needed(id, _) returned true or any save_removal(ids) returned _ { ids.has(id) }
    }
  }

  batch = database.state().superseded_after(last, batch_size)
  now = Clock.monotonic()
  var unneeded = List<VersionId>()
  for at, id in batch {
    invariant every i in 0..at {
      SharedPins.is_needed(batch[i], _) returned true or unneeded.has(batch[i])
    }

    if not SharedPins.is_needed(id, now) { unneeded.push(id) }
  }

  if not unneeded.is_empty() { save_removal(unneeded) }
  batch
}

fn save_removal(ids: [VersionId]) {
  claim if succeeds { saved_state.Database.change returned _ }

  database.change(rules.no_caller(), (state, tx) => {
    claim every id in ids { not state.is_superseded(id) }

    tx.allow_when_full()
    state.retire(ids)
  })
}

fn forget_all_but(remember: Remember) {
  while database.state().remembered_count() > remember {
    batch_size = room.batch_size()
    database.change(rules.no_caller(), (state, tx) => {
      tx.allow_when_full()
      excess = state.remembered_count() - remember
      if excess > 0 { state.forget_oldest(min(excess, batch_size)) }
    })
  }
}

// A version that a sweep has chosen is still unneeded when its removal is saved, however late. By
// then, each pin on its record is one that the sweep saw, or comes from a later first read.
pub proof fn stays_unneeded(
  id: VersionId,
  state: State,
  pins: Pins,
  now: MonotonicTime,
  later_pins: Pins,
  later: MonotonicTime,
) {
  require state.is_valid() and state.is_superseded(id) and not pins.is_needed(id, now)
  require now <= later
  require every read_id: ReadId {
    if later_pins.pin_of(read_id, id.0) is some(pin) {
      pins.pin_of(read_id, id.0) == pin or any later_state: State {
        later_state.is_valid()
          and later_state.is_as_new_as(state)
          and pin == reads.pin_for(later_state.first_read(id.0), pin.expires)
      }
    } else {
      true
    }
  }

  claim not later_pins.is_needed(id, later)
}
