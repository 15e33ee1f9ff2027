// What a queue needs in order to carry on after a restart.

import ./seals { is_sealed, seal, unseal }
import ./tally { Tally }

// A checkpoint's text begins with the name and version of its format.
const heading = "keylanes1 "

pub type BadCheckpoint = damaged | unknown_format

BadCheckpoint is Shown {
  fn text(self) -> Text {
    match self {
      :damaged => "the checkpoint's text has been cut short or changed"
      :unknown_format => "the text isn't a checkpoint that this version of keylanes can read"
    }
  }
}

// Every message before the end has finished, except for those that are listed.
pub type Checkpoint {
  pub readonly end: Int,  // How far the source has been read.
  unfinished: Tally,
}
  claim @unfinished.fits_before(@end)

// This isn't a method, so that the package's users can't make up a checkpoint.
pub fn make(end: Int, take unfinished: Tally) -> Checkpoint {
  proved require unfinished.fits_before(end)

  Checkpoint { end, unfinished }
}

pub fn unfinished_in(checkpoint: Checkpoint) -> Tally { checkpoint.unfinished }

// Returns the positions of the unfinished messages, oldest first.
pub fn Checkpoint.positions(self) -> List<Int> {
  claim every position: Int { result.has(position) == (@attempts(position) is not none) }
  claim every i in 1..result.size { result[i - 1] < result[i] }

  @unfinished.positions()
}

// Returns the attempts that a message had used, or none if it wasn't unfinished.
pub fn Checkpoint.attempts(self, position: Int) -> Int? { @unfinished.attempts(position) }

// Returns the position from which to read the source again.
pub fn Checkpoint.resume_position(self) -> Int { @unfinished.oldest() else @end }

// Returns one line of printable ASCII, with no line ending. It has the end, then each position with
// its attempts, and then a checksum, as in "keylanes1 5 0:2 2:0 4:1#2407468273".
pub fn Checkpoint.to_text(self) -> Text {
  var body = "{heading}{@end}"
  for position in @positions() {
    prove @attempts(position) is not none  // This rules out the panic.
    attempts = @attempts(position) else panic("a position that's listed has attempts")
    body.add(" {position}:{attempts}")
  }

  seal(body)
}

// Reads back exactly what `to_text` returned, from a text or a file's bytes.
pub fn Checkpoint.from_text(text: [u8]) -> Checkpoint fails BadCheckpoint {
  claim (fails :damaged) == not is_sealed(text)

  body = unseal(text) else fail :damaged
  parse(body) else fail :unknown_format
}

fn parse(body: [u8]) -> Checkpoint? {
  (first, rest) = (try body.strip_prefix(heading)).cut(' ')
  end = try first.to_int()
  var unfinished = Tally.new()
  if rest is some(pairs) {
    for pair in pairs.split(' ') {
      (position, attempts) = try parse_pair(pair)
      if position >= end or attempts < 0 or unfinished.has(position) { return none }
      unfinished.put(position, attempts)
    }
  }

  Checkpoint { end, unfinished }
}

fn parse_pair(pair: [u8]) -> (Int, Int)? {
  (position, attempts) = pair.cut(':')
  (try position.to_int(), try attempts?.to_int())
}
