test "a lane is led by its oldest position" {
  var lanes = Lanes<Text>.new()
  lanes.join("a", 1)
  lanes.join("a", 2)
  lanes.join("b", 2)
  expect lanes.leader("a") == 1 and lanes.leader("b") == 2 and lanes.leader("c") is none

  lanes.leave("a", 1)
  expect lanes.leader("a") == 2
}

test "joining or leaving twice is the same as doing it once" {
  var lanes = Lanes<Text>.new()
  for position in [1, 1, 2] { lanes.join("a", position) }
  for _ in 0..2 {
    lanes.leave("a", 1)
    expect lanes.leader("a") == 2
  }
}

test "an empty lane takes no memory" {
  var lanes = Lanes<Int>.new()
  for key in 0..100 {
    lanes.join(key, key)
    lanes.leave(key, key)
  }

  expect lanes.by_key.is_empty()
}
