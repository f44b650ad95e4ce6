// Decides what the shard has room for in memory.
//
// The memory in use includes buffers that come and go. So a shard that's found to be full stays
// full until a version is removed, or until more is free than those buffers can explain.
import runtime
import server/config
import ./notes
import ./state { PageSize, database }

// The store's own limit is too late, since by then the runtime stops any large request.
const reserve = 3 * notes.max_value_size
const max_buffer_size = 2 * notes.max_value_size

pub shared port SharedRoom = Room { has_room }

pub type Room { held_when_full: Size? = none }

type FreeMemory = too_little | barely_enough | plenty

pub fn Room.new() -> Room { Room {} }

// `held` is how many versions the shard holds.
fn Room.has_room(edit self, free: FreeMemory, held: Size) -> Bool {
  is_full = match free {
    :too_little => true
    :barely_enough => @held_when_full is some(before) and held >= before
    :plenty => false
  }

  @held_when_full = if is_full { held } else { none }
  not is_full
}

pub fn has_room_for_new_id() -> Bool {
  SharedRoom.has_room(free_memory(), database.state().held_count())
}

fn free_memory() -> FreeMemory {
  if config.has_memory_for_growth(reserve + max_buffer_size) { return :plenty }
  if config.has_memory_for_growth(reserve) { :barely_enough } else { :too_little }
}

// ## Batches

const max_batch_size = 5_000  // Clients are served between batches.
const min_batch_size = 32     // The store saves a change this small however full memory is.

// Each version in a batch may have the store copy a page of several tables, and near the limit a
// change may only use an eighth of what's free.
const free_bytes_per_batched_version = 64 << 10

// Returns how many versions one change may work on now.
pub fn batch_size() -> PageSize {
  limit = runtime.read(:memory_limit) else return max_batch_size
  used = runtime.read(:memory) else return max_batch_size
  free = limit / 8 * 7 - used  // The runtime stops tasks from there.
  (free / free_bytes_per_batched_version).clamp(min_batch_size, max_batch_size)
}
