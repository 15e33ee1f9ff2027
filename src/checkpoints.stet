// What a queue needs in order to carry on after a restart.

import ./tally { Tally }

// Every message before the end has finished, except for those that are listed.
pub type Checkpoint {
  pub readonly end: Int,  // How far the source has been read.
  unfinished: Tally,
}
  claim @unfinished.fits_before(@end)

// This isn't a method, so that the package's users can't make up a checkpoint.
pub fn make(end: Int, take unfinished: Tally) -> Checkpoint {
  proved require unfinished.fits_before(end)

  Checkpoint { end, unfinished }
}

// Returns the positions of the unfinished messages, oldest first.
pub fn Checkpoint.positions(self) -> List<Int> { @unfinished.positions() }

// Returns the attempts that a message had used, or none if it wasn't unfinished.
pub fn Checkpoint.attempts(self, position: Int) -> Int? { @unfinished.attempts(position) }

// Returns the position from which to read the source again.
pub fn Checkpoint.resume_position(self) -> Int { @unfinished.oldest() else @end }
