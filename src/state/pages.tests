test "superseded versions are listed a page at a time" {
  var state = State.new()
  for key in ["b", "a"] {
    for number in [9, 10, 11] {
      state.prepare(key, version(number), Moment.epoch())
      _ = state.commit((key, number))
    }
  }

  page = state.superseded_after(none, 3)
  expect page == [("a", 9), ("a", 10), ("b", 9)]
  expect state.superseded_after(page.last(), 3) == [("b", 10)]
}

type TinyPage = Int where 1 <= it <= 3

// The proof of paging trusts the table's order, so this tries it. Some keys begin with others.
test "pages list each pending version once, even if it's aborted before the next page" (
  numbers: List<u16>,
  limit: TinyPage,
) {
  keys: List<Key> = ["a", "a-", "a/1", "B"]
  var state = State.new(), pending = Set<VersionId>()
  for at, n in numbers {
    (key, number) = (keys[at % keys.size], Int(n) + 1)
    state.prepare(key, version(number), Moment.epoch())
    pending.add((key, number))
  }

  var listed = List<VersionId>()
  for _ in 0..=pending.size {
    page = state.prepared_after(listed.last(), limit)
    if page.first() is some(id) { state.abort(id) }
    listed.append(page)
  }

  expect listed == pending.keys().sorted()
}
