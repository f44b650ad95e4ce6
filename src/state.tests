fn version(number: Number) -> Version { Version { number, others: [], value: "v{number}" } }

test "a fetch gets the version with that number, at any stage" {
  var state = State.new()
  for number in [1, 3, 2, 5] { state.prepare("a", version(number), Moment.epoch()) }
  for number in [1, 3] { _ = state.commit(("a", number)) }

  key: Key = each("a", "b")
  asked = each(0..7)
  held = if key == "a" and [1, 2, 3, 5].has(asked) { some(version(asked)) } else { none }
  expect state.fetch((key, asked))?.into_owned() == held
}

test "old versions are all moved, in batches that keep to their limits" {
  (count, max_bytes, batch_size) = each((1, 99, 1), (3, 99, 3), (99, 99, 5), (99, 4, 2), (99, 1, 1))
  var state = State.new()
  for number in [2, 4] { state.old_prepared.put(("a", number), version(number)) }
  for key in ["a", "b", "c"] { state.old_current.put(key, version(3)) }
  while state.old_version_count() > 0 {
    left = state.old_version_count()
    state.move_old_versions(count, max_bytes, Moment.epoch())
    expect state.old_version_count() == max(left - batch_size, 0)
  }

  expect List.filled_by(4, i => state.status(("a", i + 1)))
    == [:forgotten, :prepared, :committed, :prepared]
  for key in ["a", "b", "c"] { expect state.first_read(key)?.into_owned() == version(3) }
}
