test "a malformed request is refused" {
  line = each(
    "PREPARE",
    "PREPARE a@1",
    "PREPARE a@1 ",
    "PREPARE a@0 x",
    "PREPARE a@1+ x",
    "PREPARE a@1+b@1 x",
    "PREPARE a@1 x\ry",
    "COMMIT a@0",
    "COMMIT a@0 0",
    "COMMIT a@2 ",
    "COMMIT a@2  1",
    "COMMIT a@2 1 ",
    "COMMIT a@2 +1",
    "COMMIT a@2 -0",
    "COMMIT a@2 1.0",
    "COMMIT a@2+b 1",
    "COMMIT a@9223372036854775807 9223372036854775808",
    "ABORT a@2 1",
    "ABORT a",
    "PENDING a",
    "STALE",
    "STALE ",
    "STALE -1",
    "STALE +1",
    "STALE 1.5",
    "STALE 1000000001",
    "STALE 9223372036854775808",
    "STALE a@1",
    "STALE 0 ",
    "STALE 0 a",
    "STALE 0 a@1 b@1",
    "STATUS",
    "STATUS a",
    "STATUS a@0",
    "STATUS a@1 b@1",
    "OPEN a",
    "CLOSE a",
    "GET",
    "GET a@1",
    "CHECK",
    "CHECK a@1  b@1",
    "CHECK a@1 a@2",
    "CHECK a@0+b",
    "FETCH a",
    "FETCH a@0",
    "FETCH a@",
    "FETCH @1",
    "FETCH é@1",
    "FETCH a@-1",
    "FETCH a@1+b",
    "FETCH a@1 b@1",
    "FETCH a@9223372036854775808",
  )
  expect parse(line) fails :bad
}

expect parse("STALE 1000000000") == :query(:stale(1_000_000_000, none))
expect parse("") fails :unknown
expect parse("fetch a@1") fails :unknown
expect parse(concat(["PREPARE a@1 ", [0xff]])) fails :bad

test "keys, notes and values may reach their limits, and no further" {
  expect parse("FETCH {"k".repeat(100)}@9223372036854775807") is :query(:fetch(_))
  expect parse("FETCH {"k".repeat(101)}@1") fails :bad
  expect parse("PREPARE a@1{"+b".repeat(99)} x") is :write(:prepare(_, _))
  expect parse("PREPARE a@1{"+b".repeat(100)} x") fails :bad
  expect parse("PREPARE a@1 {"x".repeat(1_048_576)}") is :write(:prepare(_, _))
  expect parse("PREPARE a@1 {"x".repeat(1_048_577)}") fails :bad
}

test "a set may have 1,000 records" {
  line = "CHECK {List.filled_by(1_000, i => "k{i}@1").join(" ")}"
  expect parse(line) is :query(:check(gathered)) and gathered.size == 1_000
  expect parse("{line} more@1") fails :bad
}

test "a version is sent in the form that it's prepared in" (key: Key, version: Version) {
  sent = version_reply(key, version).trim_prefix("OK ")
  expect parse("PREPARE {sent}") == :write(:prepare(key, version))
}

test "a base is read as it was sent, if it's below its version" (id: VersionId, base: Number) {
  (key, number) = id
  line = "COMMIT {key}@{number} {base}"
  if base < number {
    expect parse(line) == :write(:commit_based(Based { id, base }))
  } else {
    expect parse(line) fails :bad
  }
}

test "no arguments make the parser panic" (arguments: List<u8>) {
  command =
    each("PREPARE ", "PREPARE a@1", "CHECK a@1+", "FETCH ", "STALE ", "STALE 1 ", "COMMIT a@9 ")
  _ = parse(concat([command, arguments])) catch _ { return }
}

// A note or a name that was dropped here could get a torn set approved.
test "a set is checked just as it was presented" (first: Note, rest: List<Note>) {
  gathered = ([first] + rest).first_items(1_000)
  words =
    gathered.map(note => "{note.key}@{note.number}{note.others.map(key => "+{key}").join("")}")
  line = "CHECK {words.join(" ")}"
  has_repeat = Set.of(gathered.map(note => note.key)).size < gathered.size
  if has_repeat or gathered.any(note => note.number == 0 and not note.others.is_empty()) {
    expect parse(line) fails :bad
  } else {
    expect parse(line) == :query(:check(gathered))
  }
}
