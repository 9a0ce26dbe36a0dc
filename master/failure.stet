// Why a transaction failed, and how far it got.

pub table Reason   | description: Str {
  no_answer        | "no device acknowledged the address"
  refused          | "the device refused a byte"
  clock_held       | "the clock was held low for too long"
  data_stuck       | "the data line is stuck low"
  bus_busy         | "the bus was never free"
  lost_arbitration | "another master won the bus"
  glitch           | "the data line moved in the middle of a bit"
}

pub data Failure {
  reason: Reason,
  // The position in the list of the message that was under way. All before it were completed.
  message: Size,
  // How many of that message's bytes were acknowledged, or for a read, received.
  bytes: Size,
  // All that was read before the failure, since a device may not give it twice.
  received: List<u8> = [],
}

Failure is Shown {
  fn text(self) -> Text {
    "{@reason.description} (message {@message}, after {@bytes.with_noun("byte", "bytes")})"
  }
}
