test "a full shard stays full when a little memory comes free by itself" {
  var room = Room.new()
  expect room.has_room(:barely_enough, 9)
  expect not room.has_room(:too_little, 10)
  expect not room.has_room(:barely_enough, 10)
  expect not room.has_room(:barely_enough, 11)  // A prepare was still being saved.
}

test "a full shard has room again once a version is removed, if that freed enough" {
  var room = Room.new()
  expect not room.has_room(:too_little, 10)
  expect not room.has_room(:too_little, 9)
  expect not room.has_room(:barely_enough, 9)
  expect room.has_room(:barely_enough, 8)
  expect room.has_room(:barely_enough, 10)
}

test "a full shard has room again once plenty is free, with no version removed" {
  var room = Room.new()
  expect not room.has_room(:too_little, 10)
  expect room.has_room(:plenty, 10)
  expect room.has_room(:barely_enough, 11)
}
