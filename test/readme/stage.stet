// What test/readme.sh puts in place of an example's messages, keys and work, so that the tests in
// this folder can choose them.

pub port Stage {
  size() -> Size
  keys(position: Int) -> List<Text>
  try_work(position: Int) -> Bool
}

// Each message is its position, as a text.
pub fn is_done(message: Str) -> Bool {
  Stage.try_work(message.to_int() else panic("a message is its position"))
}

// With only a few keys, generated messages often share one.
pub type Label = a | b | c | d
