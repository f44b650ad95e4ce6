test "a read needs the version that it saw and later ones, until it expires" {
  var pins = Pins.new()
  now = Clock.monotonic()
  pins.add(pins.new_read_id(), "a", Pin { seen: 5, expires: now + 1s })
  expect [4, 5, 6].map(number => pins.is_needed(("a", number), now)) == [false, true, true]
  expect not pins.is_needed(("b", 5), now)
  expect not pins.is_needed(("a", 5), now + 1s)
}

test "a version is needed until the last read lets go, and then nothing is left" {
  var pins = Pins.new()
  now = Clock.monotonic()
  reads = [pins.new_read_id(), pins.new_read_id()]
  for read_id in reads { pins.add(read_id, "a", Pin { seen: 0, expires: now + 1s }) }
  for read_id in reads {
    expect pins.is_needed(("a", 1), now)
    pins.remove(read_id, "a")
  }

  expect not pins.is_needed(("a", 1), now)
  expect pins.by_record.is_empty()
}
