fn version(number: Number) -> Version { Version { number, others: [], value: "v{number}" } }

test "superseded versions are listed a page at a time" {
  var state = State.new()
  for key in ["b", "a"] {
    for number in [9, 10, 11] {
      state.prepare(key, version(number), Moment.epoch())
      _ = state.commit((key, number))
    }
  }

  page = state.superseded_after(none, 3)
  expect page == [("a", 9), ("a", 10), ("b", 9)]
  expect state.superseded_after(page.last(), 3) == [("b", 10)]
}

test "a fetch gets the version with that number, at any stage" {
  var state = State.new()
  for number in [1, 3, 2, 5] { state.prepare("a", version(number), Moment.epoch()) }
  for number in [1, 3] { _ = state.commit(("a", number)) }

  key: Key = each("a", "b")
  asked = each(0..7)
  held = if key == "a" and [1, 2, 3, 5].has(asked) { some(version(asked)) } else { none }
  expect state.fetch((key, asked))?.into_owned() == held
}

type TinyPage = Int where 1 <= it <= 3

// The proof of paging trusts the table's order, so this tries it. Some keys begin with others.
test "pages list each pending version once, even if it's aborted before the next page" (
  numbers: List<u16>,
  limit: TinyPage,
) {
  keys: List<Key> = ["a", "a-", "a/1", "B"]
  var state = State.new(), pending = Set<VersionId>()
  for at, n in numbers {
    (key, number) = (keys[at % keys.size], Int(n) + 1)
    state.prepare(key, version(number), Moment.epoch())
    pending.add((key, number))
  }

  var listed = List<VersionId>()
  for _ in 0..=pending.size {
    page = state.prepared_after(listed.last(), limit)
    if page.first() is some(id) { state.abort(id) }
    listed.append(page)
  }

  expect listed == pending.keys().sorted()
}

test "old versions are all moved, in batches that keep to their limits" {
  (count, max_bytes, batch_size) = each((1, 99, 1), (3, 99, 3), (99, 99, 5), (99, 4, 2), (99, 1, 1))
  var state = State.new()
  for number in [2, 4] { state.old_prepared.put(("a", number), version(number)) }
  for key in ["a", "b", "c"] { state.old_current.put(key, version(3)) }
  while state.old_version_count() > 0 {
    left = state.old_version_count()
    state.move_old_versions(count, max_bytes, Moment.epoch())
    expect state.old_version_count() == max(left - batch_size, 0)
  }

  expect List.filled_by(4, i => state.status(("a", i + 1)))
    == [:forgotten, :prepared, :committed, :prepared]
  for key in ["a", "b", "c"] { expect state.first_read(key)?.into_owned() == version(3) }
}
