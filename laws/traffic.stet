// What the master puts on the wires, and what it reports of them.

part of proved

// Whatever came before it, and whatever the wires do during it:
// - Once the master has sent a one and seen a zero, it pulls neither line, from that very tick on,
//   and it reports that it lost. It pulls neither after it has let go for its stop, either.
// - It only reports a loss for that, or as someone else ends a high pulse. So a device that holds
//   the clock, acknowledges or sends a zero is never taken for a rival.
// - A failure reports the bytes that the observer counted. It only names a message that never
//   started, with no bytes, if the one before was carried in full.
// - A refusal is reported exactly when there was one, and says whether it was of the address.
// - It succeeds exactly when its stop was seen on the wires, and nothing was refused, unless it
//   was canceled and says so. `carries_the_messages` shows when it does that after a stop.
// - It never follows a start with a stop before it has sent a whole address.
// - It only says that it was canceled if it made no start, or its stop was seen on the wires.
pub fn yields_and_counts(
  timing: Timing,
  earlier: [Call],
  take messages: List<Message>,
  instants: [Instant],
) -> Bool {
  claim result

  var master = master_after(timing, earlier), observer = Observer {}, was_canceled = false
  is_empty = messages.is_empty()
  master.begin(messages) catch Unfinished(_) { return true }
  for instant in instants {
    // Everything that's checked below follows from this.
    invariant is_consistent(master) and agrees(observer, master)
    invariant was_canceled or not master.is_canceled

    if instant.cancels {
      master.cancel()
      was_canceled = true
    }

    _ = observed_tick(edit master, edit observer, instant.seen)
    if observer.is_stopping and observer.is_address { return false }
    if (observer.was_outvoted or observer.is_stopping) and master.pins() != released {
      return false
    }
  }

  is_success = is_empty or (observer.has_stopped and observer.refusal is none)
  carried = copy master.transfer.messages
  received = master.finish() catch failure {
    is_clean = observer.starts == 0 or observer.has_stopped
    may_fail = if failure.reason == :canceled { was_canceled and is_clean } else { not is_success }
    if not may_fail { return false }
    if refusal_in(failure.reason) != observer.refusal { return false }
    if observer.was_outvoted and failure.reason != :lost_arbitration { return false }
    if failure.reason == :lost_arbitration and not observer.saw_a_rival() { return false }
    if observer.starts == failure.message + 1 { return failure.bytes == observer.bytes }
    return observer.starts == failure.message
      and failure.bytes == 0
      and (failure.message == 0 or carried.get(failure.message - 1)?.bytes.size == observer.bytes)
  }

  not observer.was_outvoted and if received is none { not observer.has_stopped } else { is_success }
}
