fn note(key: Key, number: Number, others: notes.Others = []) -> Note {
  Note { key, number, others }
}

fn to_fetch(gathered: [Note]) -> List<Text> {
  versions_to_fetch(gathered).map(((key, number)) => "{key}@{number}")
}

test "all of an update is whole, and so is none of it" {
  expect to_fetch([]) == []
  expect to_fetch([note("a", 5, ["b"]), note("b", 5, ["a"])]) == []
  expect to_fetch([note("a", 0), note("b", 0)]) == []
}

test "a part may be newer than the update, or not be read at all" {
  expect to_fetch([note("a", 5, ["b", "c"]), note("b", 6)]) == []
}

test "the older parts are fetched, in the order that they were presented" {
  expect to_fetch([note("c", 0), note("a", 5, ["b", "c"]), note("b", 4)]) == ["c@5", "b@5"]
}

test "when several updates name a record, only the newest is fetched" {
  (older, newer) = (note("a", 5, ["c"]), note("b", 9, ["c"]))
  expect to_fetch([older, newer, note("c", 1)]) == ["c@9"]
  expect to_fetch([note("c", 1), newer, older]) == ["c@9"]
}

test "an update still counts when the part that showed it is replaced" {
  expect to_fetch([note("a", 9, ["b"]), note("b", 5, ["c"]), note("c", 1)]) == ["b@9", "c@5"]
}
