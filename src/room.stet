// Decides whether the shard's memory is full, and which requests a full shard still accepts.
//
// Finishing a prepared version and retiring an old one have to go on, yet they can take more memory
// than they free. So room for that is set aside first, and what can be refused has to fit in the
// rest.
import runtime
import server/config
import server/rules
import server/saved_state
import ./notes { Key, VersionId }
import ./protocol { Write }
import ./refusal { Refusal }
import ./state { PageSize, State, database }

// ## What a full shard accepts

// Full shards can only free each other if each will abort the leads that never reached it. Those
// aborts take memory for good, so the count is saved, or each restart would allow as many again.
const max_aborts_while_full = 1_000

// Small reads go on when memory is short. Large ones would use up what's left, and then no request
// could be served, not even one that would make room.
const max_records_when_full = 20

type Admission =
  | finishes     // An update that has been prepared must be able to end, however full the shard is.
  | repeats      // It stores nothing.
  | fits         // It adds an id while there's room.
  | spare_abort  // It adds an id though there's no room, as `max_aborts_while_full` of them may.
  | refused

// `is_new` says that the write would add an id that the shard has never seen.
table admission(request: Write, is_new: Bool, has_room: Bool) -> Admission {
  :commit(_) or :commit_based(_) | _     | _     => :finishes
  :abort(_)                      | false | _     => :finishes
  :abort(_)                      | true  | true  => :fits
  :abort(_)                      | true  | false => :spare_abort
  :prepare(_, _)                 | false | _     => :repeats
  :prepare(_, _)                 | true  | true  => :fits
  :prepare(_, _)                 | true  | false => :refused
}

// Makes a write's change and saves it, unless the shard is too full for that write.
pub inline fn save_if_admitted<R: Copy + Owned>(
  request: Write,
  make_change: fn(edit State) -> R fails Refusal,
) -> R {
  has_room = id_it_may_add(request) is not none and has_room_for_new_id()
  database.change(rules.no_caller(), (state, tx) => {
    admit(request, has_room, edit state, edit tx)
    make_change(edit state)
  })
}

// The store keeps a reserve of its own, in memory and on disk, which `allow_when_full` may use. A
// write that `fits` mustn't, or aborts of new ids could use up what commits need on a full disk.
fn admit(request: Write, has_room: Bool, edit state: State, edit tx: saved_state.Tx) fails Refusal {
  claim state.differs_only_in_aborts_while_full(old state)

  is_new = id_it_may_add(request) is some(id) and state.status(id) is :unseen
  match admission(request, is_new, has_room) {
    :finishes => tx.allow_when_full()
    :repeats => {}
    :fits => state.aborts_while_full = 0
    :spare_abort if state.aborts_while_full < max_aborts_while_full => {
      state.aborts_while_full += 1
      tx.allow_when_full()
    }
    :spare_abort | :refused => fail Refusal.full
  }
}

fn id_it_may_add(request: Write) -> VersionId? {
  match request {
    :prepare(key, version) => (key, version.number)
    :abort(id) => id
    :commit(_) | :commit_based(_) => none
  }
}

pub fn admits_another_record(records_in_read: Size) -> Bool {
  records_in_read < max_records_when_full or has_room_for_large_read()
}

// ## Whether it's full

// The store's own limit is too late, since by then the runtime stops any large request.
const reserve = 3 * notes.max_value_size
const max_buffer_size = 2 * notes.max_value_size

// A version's id moves from table to table until it's settled, and the gaps that it leaves are only
// reused slowly. With the longest keys, that was measured at up to 110 bytes a version, and at up
// to a third of what the versions took to begin with. So with this much of the limit set aside, a
// shard stays below 77%, where the store begins to refuse even the changes that are allowed when
// full.
const growth_per_unsettled_version = 160
const max_growth_percent = 14

// A read keeps two copies of each key in its connection's own memory, which the runtime leaves out
// when it measures what's lasting.
const bytes_per_pin_besides_keys = 150

pub shared port SharedRoom = Room { has_room, pin_bytes, add_pin_bytes }

pub type Room { held_when_full: Size? = none, bytes_in_pins: Int = 0 }

// Counts one pin's memory as in use, until it's dropped.
pub unique type PinRoom { bytes: Int } cleanup SharedRoom.add_pin_bytes(-bytes)

type FreeMemory = too_little | barely_enough | plenty

pub fn Room.new() -> Room { Room {} }

// The memory in use includes buffers that come and go. So a shard that's found to be full stays
// full until it has fewer versions `held`, or until more is free than those buffers can explain.
fn Room.has_room(edit self, free: FreeMemory, held: Size) -> Bool {
  is_full = match free {
    :too_little => true
    :barely_enough => @held_when_full is some(before) and held >= before
    :plenty => false
  }

  @held_when_full = if is_full { held } else { none }
  not is_full
}

fn Room.pin_bytes(self) -> Int { @bytes_in_pins }
fn Room.add_pin_bytes(edit self, bytes: Int) { @bytes_in_pins += bytes }

pub fn take_for_pin(key: Key) -> PinRoom {
  bytes = 2 * key.size + bytes_per_pin_besides_keys
  SharedRoom.add_pin_bytes(bytes)
  PinRoom { bytes }
}

pub fn has_room_for_new_id() -> Bool {
  SharedRoom.has_room(free_memory(), database.state().held_count())
}

// On a small shard the program's code counts too, and the runtime would stop the reader first.
pub fn has_room_for_large_read() -> Bool {
  config.has_memory_for_growth(set_aside() + (runtime.read(:code_memory) else 0))
}

fn free_memory() -> FreeMemory {
  needed = set_aside() + reserve
  if config.has_memory_for_growth(needed + max_buffer_size) { return :plenty }
  if config.has_memory_for_growth(needed) { :barely_enough } else { :too_little }
}

fn set_aside() -> Int {
  limit = runtime.read(:memory_limit) else return 0
  growth = database.state().unsettled_count() * growth_per_unsettled_version
  min(growth, limit / 100 * max_growth_percent) + SharedRoom.pin_bytes()
}

// ## Batches

const max_batch_size = 5_000  // Clients are served between batches.
const min_batch_size = 32     // The store saves a change this small however full memory is.

// Each version in a batch may have the store copy a page of several tables, and near the limit a
// change may only use an eighth of what's free.
const free_bytes_per_batched_version = 64 << 10

// Returns how many versions one change may work on now.
pub fn batch_size() -> PageSize {
  limit = runtime.read(:memory_limit) else return max_batch_size
  used = runtime.read(:memory) else return max_batch_size
  free = limit / 8 * 7 - used  // The runtime stops tasks from there.
  (free / free_bytes_per_batched_version).clamp(min_batch_size, max_batch_size)
}
