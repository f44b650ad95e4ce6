// These tests break each rule in `State.rules` on purpose, which the commands never do.

fn record_at(current: Number) -> Record { Record { current, forgotten_below: 2 } }

// Returns the first rule that this edit breaks, in a State with a@1 forgotten, a@2 current, a@3
// prepared and a@9 aborted.
fn rule_broken_by(make_edit: fn(edit State) fails Refusal) -> Text? {
  var before = State.new()
  for number in [2, 3] { before.prepare("a", version(number), Moment.epoch()) }
  _ = before.commit(("a", 2))
  before.abort(("a", 9))
  before.records.put("a", Record { current: 2, forgotten_below: 2 })

  var after = copy before, tx = saved_state.fake_tx("", Moment.epoch())
  make_edit(edit after)
  saved_state.run_rules(before, after, edit tx)
  tx.broken_rule.map(broken => "{broken.text()}")
}

test "a record can only move forward" {
  rule = "a record only moves forward"
  expect rule_broken_by(state => { _ = state.commit(("a", 3)) }) is none
  expect rule_broken_by(state => state.records.put("a", record_at(1))) == rule
  expect rule_broken_by(state => state.records.remove("a")) == rule
}

test "a version can't be edited" {
  expect rule_broken_by(state => state.prepare("a", version(4), Moment.epoch())) is none
  number = each(2, 3)
  edited = Version { ..version(number), value: "other" }
  expect rule_broken_by(state => state.versions.put(("a", number), Frozen.of(edited)))
    == "a version is never edited"
}

test "only an older version can be put up for retirement" {
  expect rule_broken_by(state => {
    state.versions.put(("a", 1), Frozen.of(version(1)))
    state.superseded_ids.put(("a", 1), ())
  }) is none

  expect rule_broken_by(state => state.superseded_ids.put(("a", 2), ()))
    == "a superseded version is older than the current one"
}

test "a version that's replaced has to be kept for readers" {
  expect rule_broken_by(state => state.records.put("a", record_at(4)))
    == "a version that's replaced is superseded"
}

test "a version can only be stored under its own number" {
  expect rule_broken_by(state => state.versions.put(("a", each(1, 4)), Frozen.of(version(5))))
    == "a version is stored under its own number"
}

const stage_rule = "a version has one stage for as long as it's held"

test "a version can't be at two stages" {
  expect rule_broken_by(state => state.prepared_ids.put(("a", 2), Prepared { since: none }))
    == stage_rule

  // These are commits, one late and one on time, that leave their versions pending.
  expect rule_broken_by(state => {
    state.versions.put(("a", 1), Frozen.of(version(1)))
    state.prepared_ids.put(("a", 1), Prepared { since: none })
    state.superseded_ids.put(("a", 1), ())
  }) == stage_rule

  expect rule_broken_by(state => {
    state.superseded_ids.put(("a", 2), ())
    state.records.put("a", record_at(3))
  }) == stage_rule
}

test "a version and its stage can't outlast each other" {
  expect rule_broken_by(state => state.versions.remove(("a", each(2, 3)))) == stage_rule
  expect rule_broken_by(state => state.prepared_ids.remove(("a", 3))) == stage_rule
  expect rule_broken_by(state => state.records.put("b", record_at(1))) == stage_rule
}

test "an abort can't be undone, and its version can't be held" {
  expect rule_broken_by(state => state.abort(("a", each(3, 4)))) is none
  expect rule_broken_by(state => state.aborted_ids.remove(("a", 9)))
    == "an abort is remembered for good"
  expect rule_broken_by(state => state.aborted_ids.put(("a", each(2, 3)), ())) == stage_rule
}

test "a version that's remembered as retired can't be held or aborted" {
  expect rule_broken_by(state => state.retired_ids.put(("a", each(2, 3, 9)), 0)) == stage_rule
}

test "what's forgotten can't be brought back" {
  expect rule_broken_by(state => state.records.put("a", Record { current: 2, forgotten_below: 1 }))
    == "what's forgotten stays forgotten"
}
