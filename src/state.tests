fn version(number: Number) -> Version { Version { number, others: [], value: "v{number}" } }

test "a fetch gets the version with that number, at any stage" {
  var state = State.new()
  for number in [1, 3, 2, 5] { state.prepare("a", version(number), Moment.epoch()) }
  for number in [1, 3] { _ = state.commit(("a", number)) }

  key: Key = each("a", "b")
  asked = each(0..7)
  held = if key == "a" and [1, 2, 3, 5].has(asked) { some(version(asked)) } else { none }
  expect state.fetch((key, asked))?.into_owned() == held
}
