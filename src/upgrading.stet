// Brings a folder in the first or the second layout up to date, before the shard listens.
import tasks
import server/rules
import ./room
import ./state { database }

const report_interval = 2s
const max_moved_at_once = 2_000  // The store logs a warning for each change that's much larger.
const bytes_per_batched_version = 256  // A batch has fewer versions if they're larger than this.

pub fn run() {
  total = database.state().first_layout_count()
  if total == 0 {
    _ = save_first_start()
    return
  }

  Log.line("upgrading {total} versions from the first layout")
  tasks.cancel_when(
    () => move_first_layout_versions(save_first_start()),
    () => report_progress(total),
  )
}

// Versions that were prepared in those layouts are aged from this moment, which is only saved once.
fn save_first_start() -> Moment {
  if database.state().first_start is some(first_start) { return first_start }
  now = Clock.now()
  database.change(rules.no_caller(), (state, tx) => {
    tx.allow_when_full()
    state.first_start = now
  })

  now
}

// Each batch is a change of its own, so after a crash the next start moves the rest.
fn move_first_layout_versions(first_start: Moment) {
  while database.state().first_layout_count() > 0 {
    count = min(room.batch_size(), max_moved_at_once)
    database.change(rules.no_caller(), (state, tx) => {
      tx.allow_when_full()
      state.move_first_layout_versions(
        count,
        count * bytes_per_batched_version,
        first_start,
      ) catch _ {
        panic("a version from the first layout isn't in the other tables yet")
      }
    })
  }
}

fn report_progress(total: Int) {
  while tasks.sleep(report_interval) is :woke {
    Log.line("upgrading: {total - database.state().first_layout_count()} of {total} versions done")
  }
}
