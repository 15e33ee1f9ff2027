// A work queue that lends unrelated messages in parallel, and keeps those that share a key in
// order.
//
// Add each message with its position in the source, lend messages to workers, and answer each loan
// with its receipt. Once it's made, the queue does no input or output and never waits, so the
// caller passes it the time.

pub module

// A panic in a queue that tasks share would end the whole program.
must only panic explicitly

import clock { random_id }
import ./src/checkpoints
import ./src/loans { Loans }
import ./src/order { Order }
import ./src/positions { Positions }
import ./src/ready { Ready }
import ./src/tally { Tally }

part queue/state      // The Queue type, and the claims that every call keeps.
part queue/adding     // new, with_id, add
part queue/lending    // lend, finish, give_back, set_deadline, reclaim, and questions about loans
part queue/set_aside  // set_aside, is_frozen, retry, discard
part queue/urgency    // hurry, is_urgent
part queue/restarts   // resume_position, checkpoint, restore, restore_with_id, awaited, write_off
part queue/lookups    // size, has, status, message, keys, attempts
part queue/failures   // What a refused call fails with.
part queue/helpers    // The private functions.
part queue/specs      // The spec functions that the claims are written in.

pub type BadCheckpoint = checkpoints.BadCheckpoint
pub type Checkpoint = checkpoints.Checkpoint
pub type Receipt = loans.Receipt

pub type Timeout = Duration where it > 0s
pub type AttemptLimit = Int where it >= 1

pub data Options {
  timeout: Timeout = 30s,          // How long a worker has to answer a loan.
  max_attempts: AttemptLimit = 5,  // How many loans of a message may fail before it's set aside.
}

// Where a message in the queue stands. It's waiting while an earlier one shares a key with it.
pub type Status = waiting | ready | on_loan | set_aside

pub data Loan<T: Owned> {
  receipt: Receipt,
  position: Int,
  message: T,
  attempt: Int,  // This is 1 the first time that the message is lent.
  deadline: MonotonicTime,
}

// A message is passed over if it had finished by the checkpoint that the queue was restored from.
pub type Added = queued | passed_over
