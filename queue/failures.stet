// What a call fails with when it's refused.

part of keylanes

// `beyond_awaited` has the oldest awaited position.
pub type BadPosition = out_of_order | too_large | beyond_awaited(Int)

BadPosition is Shown {
  fn text(self) -> Text {
    match self {
      :out_of_order => "the position is before the queue's start, or isn't after the last one added"
      :too_large => "the position is the largest Int, so there's none after it to resume from"
      :beyond_awaited(oldest) => "the message at {oldest} has to be added or written off first"
    }
  }
}

// The receipt isn't for any of this queue's open loans. It's foreign if it has another queue's id,
// and then its loan may still be open there.
pub data LoanEnded { position: Int, is_foreign: Bool = false }

LoanEnded is Shown {
  fn text(self) -> Text {
    if @is_foreign {
      "this receipt for the message at {@position} is from another queue"
    } else {
      "this loan of the message at {@position} has already ended"
    }
  }
}

pub data NotSetAside { position: Int }

NotSetAside is Shown {
  fn text(self) -> Text { "there's no message set aside at {@position}" }
}

pub data NotAwaited { position: Int }

NotAwaited is Shown {
  fn text(self) -> Text { "there's no message awaited at {@position}" }
}

pub data NotInQueue { position: Int }

NotInQueue is Shown {
  fn text(self) -> Text { "there's no message in the queue at {@position}" }
}
