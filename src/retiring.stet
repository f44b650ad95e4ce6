// Retires superseded versions in the background, once no open read can need them.
//
// Reads go on while a removal is being saved. That's safe, because only versions that are already
// superseded on disk are chosen, and any later first read sees something newer than those.
import tasks
import server/rules
import ./notes { VersionId }
import ./reads { SharedPins }
import ./state { database }

const sweep_interval = 1s
const batch_size = 5_000  // Clients are served between batches.

pub fn run() {
  while tasks.sleep(sweep_interval) is :woke {
    sweep() catch e { Log.line("can't retire old versions yet: {e}") }
  }
}

fn sweep() {
  var last: VersionId? = none
  loop {
    batch = database.state().superseded_after(last, batch_size)
    now = Clock.monotonic()
    unneeded = batch.filter(id => not SharedPins.is_needed(id, now))
    if not unneeded.is_empty() {
      database.change(rules.no_caller(), (state, tx) => {
        tx.allow_when_full()
        state.retire(unneeded)
      })
    }

    if batch.size < batch_size or tasks.sleep(0s) is not :woke { return }
    last = batch.last()
  }
}
