test "a message is clear once every earlier one that shares a key has left" {
  var order = Order<Text>.new()
  expect order.add(1, ["a"])
  expect order.add(2, ["b"])
  expect not order.add(3, ["a", "b"])
  expect order.remove(2) == []
  expect order.remove(1) == [3]
}

test "a message that's waiting holds back the later ones on its other keys" {
  var order = Order<Text>.new()
  expect order.add(1, ["a"])
  expect not order.add(2, ["a", "b"])
  expect not order.add(3, ["b"])
  expect not order.add(4, ["a"])
  expect order.remove(1) == [2]
  expect order.remove(2) == [4, 3]
}

test "a message is cleared once, however many keys it shares or repeats" {
  var order = Order<Text>.new()
  expect order.add(1, ["a", "b", "a"])
  expect not order.add(2, ["b", "b", "a"])
  expect order.remove(1) == [2]
  expect order.remove(2) == []
}

test "a message with no keys waits for nothing" {
  var order = Order<Text>.new()
  expect order.add(1, [])
  expect order.add(2, [])
  expect order.remove(1) == []
}
