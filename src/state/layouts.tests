test "the first layout's versions are all moved, in batches that keep to their limits" {
  (count, max_bytes, batch_size) = each((1, 99, 1), (3, 99, 3), (99, 99, 5), (99, 4, 2), (99, 1, 1))
  var state = State.new()
  for number in [2, 4] {
    state.first_layout_prepared.put(("a", number), version(number))
  }

  for key in ["a", "b", "c"] { state.first_layout_current.put(key, version(3)) }
  while state.first_layout_count() > 0 {
    left = state.first_layout_count()
    state.move_first_layout_versions(count, max_bytes, Moment.epoch())
    expect state.first_layout_count() == max(left - batch_size, 0)
  }

  expect List.filled_by(4, i => state.status(("a", i + 1)))
    == [:forgotten, :prepared, :committed, :prepared]
  for key in ["a", "b", "c"] { expect state.first_read(key)?.into_owned() == version(3) }
}
