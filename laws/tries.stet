// That each try of a request is an ordinary transaction, so that the other laws hold throughout it.

part of proved

// For any calls, with or without requests, and any levels on the wires, the master's pins are at
// all times those of a twin that's given each try as a plain transaction. Its own plain
// transactions are accepted and end just as the twin's are.
pub fn tries_are_ordinary(timing: Timing, calls: [AnyCall]) -> Bool {
  claim result

  var pair = Pair { master: Master(timing), twin: Master(timing) }
  for call in calls {
    // Their links are the same, and so their pins are.
    invariant pair.is_alike()

    if not pair.make(call) or pair.master.pins() != pair.twin.pins() { return false }
  }

  true
}
