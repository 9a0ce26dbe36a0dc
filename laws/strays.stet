// That a restraint does no harm when others pulse the clock too.

part of proved

// Counts every fall of the clock since the latest start, as a device does, whoever made them.
data Bystander { receiver: Receiver = Receiver {}, falls: Int? = none }

// The first fall begins a byte's first bit, and the ninth its acknowledgment.
fn Bystander.has_pulse_for(self, cut: Cut) -> Bool {
  match @falls {
    some(falls) if falls > 0 and falls % 9 == 0 => true
    some(falls) if falls % 9 == 8 => cut == Cut { pulse: 7 }
    else => cut.pulses_left() > 0
  }
}

// For any calls, and whatever others do to the wires, a master that's under a restraint:
// - Always has a pulse to end an acknowledgment, so no device that's being written to stays stuck.
// - Never ends an eighth bit, which would store a byte, other than the one that it was cut off in.
// - Anywhere else, has a pulse just if it hasn't yet made the one or two that its cut allows.
//
// As in `edges_are_spaced`, a tick gives what the others do, and the master sees its own pull too.
pub fn allows_for_strays(timing: Timing, calls: [Call]) -> Bool {
  claim result

  var master = Master(timing), bystander = Bystander {}
  for call in calls {
    invariant is_consistent(master) and keeps_track(bystander.receiver, master)

    match call {
      :begin(messages) => {
        master.begin(messages) catch Unfinished(_) { continue }
        bystander.receiver.begin()
      }
      :cancel => master.cancel()
      :finish => _ = master.finish() catch _ { none }
      :tick(others) => if not bystanders_tick(edit master, edit bystander, others) { return false }
    }
  }

  true
}

fn bystanders_tick(edit master: Master, edit bystander: Bystander, others: Lines) -> Bool {
  proved require is_consistent(master) and keeps_track(bystander.receiver, master)
  claim result
  claim is_consistent(master) and keeps_track(bystander.receiver, master)

  (before, earlier) = (master.pins(), bystander.receiver.last_seen)
  seen = Lines { clock: before.clock and others.clock, data: before.data and others.data }
  may_pulse = bystander.receiver.cut is not some(cut) or bystander.has_pulse_for(cut)
  received_tick(edit master, edit bystander.receiver, seen)
  if earlier.clock and not seen.clock and bystander.falls is some(falls) {
    bystander.falls = falls + 1
  } else if earlier.clock and seen.clock and seen.data != earlier.data {
    bystander.falls = if seen.data { none } else { 0 }
  }

  if not master.pins().clock { return may_pulse or not before.clock }
  bystander.receiver.cut is not some(cut) or (master.restraint != 0) == bystander.has_pulse_for(cut)
}
