// That what the master returns is what the devices sent.

part of proved

// Whatever came before it, and whatever the wires do during it, a transaction gives back just the
// bytes that were on the data line in its reads, in order. So does one that fails, up to the last
// that had all eight of its bits.
pub fn returns_what_it_saw(
  timing: Timing,
  earlier: [Call],
  take messages: List<Message>,
  instants: [Instant],
) -> Bool {
  claim result

  var master = master_after(timing, earlier), observer = Observer {}
  master.begin(messages) catch Unfinished(_) { return true }
  for instant in instants {
    // The master has every byte that the observer has, so it can fail at any tick and lose none.
    invariant has_read_alike(observer, master.transfer)

    if instant.cancels { master.cancel() }
    listening_tick(edit master, edit observer, instant.seen)
  }

  received = master.finish() catch failure { return failure.received == observer.received }
  received is not some(bytes) or bytes == observer.received
}

fn listening_tick(edit master: Master, edit observer: Observer, seen: Lines) {
  proved require is_consistent(master) and agrees(observer, master)
  proved require has_read_alike(observer, master.transfer)
  claim is_consistent(master) and agrees(observer, master)
  claim has_read_alike(observer, master.transfer)

  _ = observed_tick(edit master, edit observer, seen)
}

// They have the same whole bytes, and the same bits of the one that's being read.
spec fn has_read_alike(observer: Observer, transfer: Transfer) -> Bool {
  observer.received == transfer.read_so_far()
    and (observer.pulse > 0 or observer.bits == 0)
    and (not transfer.is_reading() or observer.bits == transfer.bits_so_far())
}
