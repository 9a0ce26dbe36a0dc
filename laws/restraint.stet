// That retries don't clock zeros into a device whose transaction was cut off.

part of proved

// For any calls, and any levels on the wires:
// - From when a transaction is cut off, other than in a read, until both lines are seen high, the
//   master leaves the data line alone. It has a restraint at just those times.
// - Until someone else pulses the clock, it makes one pulse at most, or two after an eighth bit,
//   and its restraint has just those that are left. `allows_for_strays` covers what comes after.
//
// The laws that excuse it from nine pulses go by that restraint.
pub fn holds_back(timing: Timing, calls: [Call]) -> Bool {
  claim result

  var master = Master(timing), receiver = Receiver {}
  for call in calls {
    // A cut-off outlasts its transaction, so this has to hold between transactions too.
    invariant is_consistent(master) and keeps_track(receiver, master)

    match call {
      :begin(messages) => {
        master.begin(messages) catch Unfinished(_) { continue }
        receiver.begin()
      }
      :cancel => master.cancel()
      :finish => _ = master.finish() catch _ { none }
      :tick(seen) => received_tick(edit master, edit receiver, seen)
    }

    if (master.restraint is none) != (receiver.cut_off is none) { return false }
    cut_off = receiver.cut_off else continue
    if not master.pins().data { return false }
    if cut_off.has_strays { continue }
    if master.restraint?.safe_pulses != cut_off.pulses_left() { return false }
    if cut_off.pulses_left() < 0 or not cut_off.is_harmless() { return false }
  }

  true
}
