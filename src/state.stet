// The versions that this shard stores, and the rules that every change to them has to follow.
import server/saved_state
import server/store
import ./notes { Key, Number, Version, VersionId }
import ./refusal { Refusal }

pub type State { prepared: store.Table<(Key, Number), Version> = store.Table() }

pub State is store.Tables

pub const database = saved_state.Database<State>.new()

pub fn State.new() -> State { State {} }

pub State is saved_state.Stored {
  // This runs after every change, and nothing is saved if a rule is broken.
  fn rules(before: State, after: State, edit tx: saved_state.Tx) {
    is_never_edited =
      after.prepared.all_changes(before.prepared, (_, was, now) => was is none or now is none)
    tx.guard_rule("a prepared version is never edited", is_never_edited)
  }
}

pub fn State.fetch(self, id: VersionId) -> Version? { @prepared.get((id.key, id.number)) }

// Repeating a prepare changes nothing.
pub fn State.prepare(edit self, key: Key, version: Version) fails Refusal {
  match @fetch(VersionId { key, number: version.number }) {
    none => @prepared.insert((key, version.number), version)
    some(held) => if held != version { fail Refusal.conflict }
  }
}
