// Why a transaction failed, and how far it got.

pub table Reason   | description: Str {
  no_answer        | "no device acknowledged the address"
  refused          | "the device refused a byte"
  clock_held       | "the clock was held low for too long"
  data_stuck       | "the data line is stuck low"
  bus_busy         | "the bus was never free"
  lost_arbitration | "another master won the bus"
  glitch           | "the data line moved in the middle of a bit"
  canceled         | "it was canceled"
}

pub data Failure {
  reason: Reason,
  // The position in the list of the message that was under way. All before it were completed.
  message: Size,
  // How many of that message's bytes were acknowledged, or for a read, received.
  bytes: Size,
  // All that was read before the failure, since a device may not give it twice.
  received: List<u8> = [],
}

Failure is Shown {
  fn text(self) -> Text {
    "{@reason.description} (message {@message}, after {@bytes.with_noun("byte", "bytes")})"
  }
}

// Why a request to a memory chip failed, and how far it got.
pub data RequestFailure {
  reason: Reason,
  // How many of a write's bytes the chip acknowledged in all, not counting offsets. If the reason
  // is :canceled, the chip saves all of those, so the write can go on from here.
  acknowledged: Size = 0,
  // How many of those are in pages whose stop reached the wires before the chip last answered.
  saved: Size = 0,
  // Every whole byte that a read had read.
  received: List<u8> = [],
}

RequestFailure is Shown {
  fn text(self) -> Text {
    "{@reason.description} ({@acknowledged} acknowledged, {@saved} saved, {@received.size} read)"
  }
}
