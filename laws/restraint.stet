// That retries don't clock zeros into a device whose transaction was cut off.

part of proved

// Follows the pins from one transaction to the next, as a device that's being written to does. It
// knows nothing of the master's state.
data Receiver {
  observer: Observer = Observer {},
  // All eight bits of a read's address have gone out since the latest start.
  is_in_read: Bool = false,
  // What it was left in the middle of, until it sees both lines high.
  cut: Cut? = none,
}

// The pulse of a byte, from 0 to 8, in which a transaction was cut off, and the pulses made since.
data Cut { pulse: Int, pulses_since: Int = 0 }

fn Cut.pulses_left(self) -> Int {
  (if @pulse == 7 { 2 } else { 1 }) - @pulses_since
}

// A device has been sent at most one bit beyond the byte that was under way, and if it's
// acknowledging that byte, there's a pulse left to end that.
fn Cut.is_harmless(self) -> Bool {
  reached = @pulse + @pulses_since
  reached <= 9 and (reached != 8 or @pulses_left() > 0)
}

// Follows a tick of a transaction.
fn Receiver.watch(edit self, before: Lines, seen: Lines, after: Lines, is_last: Bool) {
  if edit @cut is some(cut) and before.clock and not after.clock { cut.pulses_since += 1 }
  if @observer.watch(before, seen, after) == :start { @is_in_read = false }
  if @observer.is_read { @is_in_read = true }
  if is_last and @observer.starts > 0 and not @observer.has_stopped and not @is_in_read {
    @cut = Cut { pulse: max(@observer.pulse, 0) }
  }
}

// For any calls, and any levels on the wires: from when a transaction is cut off, other than in a
// read, until both lines are seen high, the master leaves the data line alone and makes one pulse
// at most, or two if it was cut off in an eighth bit.
pub fn holds_back(timing: Timing, calls: [Call]) -> Bool {
  claim result

  var master = Master(timing), receiver = Receiver {}
  for call in calls {
    invariant is_consistent(master)

    match call {
      :begin(messages) => {
        master.begin(messages) catch Unfinished(_) { continue }
        receiver = Receiver { cut: receiver.cut }
      }
      :finish => _ = master.finish() catch _ { none }
      :tick(seen) => received_tick(edit master, edit receiver, seen)
    }

    cut = receiver.cut else continue
    if cut.pulses_left() < 0 or not cut.is_harmless() or not master.pins().data { return false }
  }

  true
}

fn received_tick(edit master: Master, edit receiver: Receiver, seen: Lines) {
  proved require is_consistent(master)
  claim is_consistent(master)

  (is_running, before) = (master.is_running(), master.pins())
  after = tick(edit master, seen)
  if is_running { receiver.watch(before, seen, after, not master.is_running()) }
  if seen == released { receiver.cut = none }
}
