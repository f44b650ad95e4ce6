// These tests break each rule in `State.rules` on purpose, which the commands never do.

fn version(number: Number) -> Version { Version { number, others: [], value: "v{number}" } }
fn record_at(current: Number) -> Record { Record { current, forgotten_below: 2 } }

// Returns the first rule that this edit breaks, in a State with a@1 forgotten, a@2 current, a@3
// prepared and a@9 aborted.
fn rule_broken_by(make_edit: fn(edit State) fails Refusal) -> Text? {
  var before = State.new()
  for number in [2, 3] { before.prepare("a", version(number), Moment.epoch()) }
  _ = before.commit(("a", 2))
  before.abort(("a", 9))
  before.records.put("a", Record { current: 2, forgotten_below: 2 })

  var after = copy before, tx = saved_state.fake_tx("", Moment.epoch())
  make_edit(edit after)
  saved_state.run_rules(before, after, edit tx)
  tx.broken_rule.map(broken => "{broken.text()}")
}

test "a record can only move forward" {
  rule = "a record only moves forward"
  expect rule_broken_by(state => { _ = state.commit(("a", 3)) }) is none
  expect rule_broken_by(state => state.records.put("a", record_at(1))) == rule
  expect rule_broken_by(state => state.records.remove("a")) == rule
}

test "a version can't be edited" {
  expect rule_broken_by(state => state.prepare("a", version(4), Moment.epoch())) is none
  number = each(2, 3)
  edited = Version { ..version(number), value: "other" }
  expect rule_broken_by(state => state.versions.put(("a", number), Frozen.of(edited)))
    == "a version is never edited"
}

test "only an older version can be put up for retirement" {
  expect rule_broken_by(state => {
    state.versions.put(("a", 1), Frozen.of(version(1)))
    state.superseded_ids.put(("a", 1), ())
  }) is none

  expect rule_broken_by(state => state.superseded_ids.put(("a", 2), ()))
    == "a superseded version is older than the current one"
}

test "a version that's replaced has to be kept for readers" {
  expect rule_broken_by(state => state.records.put("a", record_at(4)))
    == "a version that's replaced is superseded"
}

test "a version can only be stored under its own number" {
  expect rule_broken_by(state => state.versions.put(("a", each(1, 4)), Frozen.of(version(5))))
    == "a version is stored under its own number"
}

const stage_rule = "a version has one stage for as long as it's held"

test "a version can't be at two stages" {
  expect rule_broken_by(state => state.prepared_ids.put(("a", 2), Prepared { since: none }))
    == stage_rule

  // These are commits, one late and one on time, that leave their versions pending.
  expect rule_broken_by(state => {
    state.versions.put(("a", 1), Frozen.of(version(1)))
    state.prepared_ids.put(("a", 1), Prepared { since: none })
    state.superseded_ids.put(("a", 1), ())
  }) == stage_rule

  expect rule_broken_by(state => {
    state.superseded_ids.put(("a", 2), ())
    state.records.put("a", record_at(3))
  }) == stage_rule
}

test "a version and its stage can't outlast each other" {
  expect rule_broken_by(state => state.versions.remove(("a", each(2, 3)))) == stage_rule
  expect rule_broken_by(state => state.prepared_ids.remove(("a", 3))) == stage_rule
  expect rule_broken_by(state => state.records.put("b", record_at(1))) == stage_rule
}

test "an abort can't be undone, and its version can't be held" {
  expect rule_broken_by(state => state.abort(("a", each(3, 4)))) is none
  expect rule_broken_by(state => state.aborted_ids.remove(("a", 9)))
    == "an abort is remembered for good"
  expect rule_broken_by(state => state.aborted_ids.put(("a", each(2, 3)), ())) == stage_rule
}

test "a version that's remembered as retired can't be held or aborted" {
  expect rule_broken_by(state => state.retired_ids.put(("a", each(2, 3, 9)), 0)) == stage_rule
}

test "what's forgotten can't be brought back" {
  expect rule_broken_by(state => state.records.put("a", Record { current: 2, forgotten_below: 1 }))
    == "what's forgotten stays forgotten"
}

test "superseded versions are listed a page at a time" {
  var state = State.new()
  for key in ["b", "a"] {
    for number in [9, 10, 11] {
      state.prepare(key, version(number), Moment.epoch())
      _ = state.commit((key, number))
    }
  }

  page = state.superseded_after(none, 3)
  expect page == [("a", 9), ("a", 10), ("b", 9)]
  expect state.superseded_after(page.last(), 3) == [("b", 10)]
}

test "a fetch gets the version with that number, at any stage" {
  var state = State.new()
  for number in [1, 3, 2, 5] { state.prepare("a", version(number), Moment.epoch()) }
  for number in [1, 3] { _ = state.commit(("a", number)) }

  key: Key = each("a", "b")
  asked = each(0..7)
  held = if key == "a" and [1, 2, 3, 5].has(asked) { some(version(asked)) } else { none }
  expect state.fetch((key, asked))?.into_owned() == held
}

type TinyPage = Int where 1 <= it <= 3

// The proof of paging trusts the table's order, so this tries it. Some keys begin with others.
test "pages list each pending version once, even if it's aborted before the next page" (
  numbers: List<u16>,
  limit: TinyPage,
) {
  keys: List<Key> = ["a", "a-", "a/1", "B"]
  var state = State.new(), pending = Set<VersionId>()
  for at, n in numbers {
    (key, number) = (keys[at % keys.size], Int(n) + 1)
    state.prepare(key, version(number), Moment.epoch())
    pending.add((key, number))
  }

  var listed = List<VersionId>()
  for _ in 0..=pending.size {
    page = state.prepared_after(listed.last(), limit)
    if page.first() is some(id) { state.abort(id) }
    listed.append(page)
  }

  expect listed == pending.keys().sorted()
}

test "old versions are all moved, in batches that keep to their limits" {
  (count, max_bytes, batch_size) = each((1, 99, 1), (3, 99, 3), (99, 99, 5), (99, 4, 2), (99, 1, 1))
  var state = State.new()
  for number in [2, 4] { state.old_prepared.put(("a", number), version(number)) }
  for key in ["a", "b", "c"] { state.old_current.put(key, version(3)) }
  while state.old_version_count() > 0 {
    left = state.old_version_count()
    state.move_old_versions(count, max_bytes, Moment.epoch())
    expect state.old_version_count() == max(left - batch_size, 0)
  }

  expect List.filled_by(4, i => state.status(("a", i + 1)))
    == [:forgotten, :prepared, :committed, :prepared]
  for key in ["a", "b", "c"] { expect state.first_read(key)?.into_owned() == version(3) }
}
