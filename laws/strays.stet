// That a restraint does no harm when others pulse the clock too.

part of proved

// Counts every fall of the clock since the latest start, as a device does, whoever made them.
data Bystander { receiver: Receiver = Receiver {}, falls: Int? = none }

// The first fall begins a byte's first bit, and the ninth its acknowledgment.
fn Bystander.has_pulse_for(self, cut_off: CutOff) -> Bool {
  match @falls {
    some(falls) if falls > 0 and falls % 9 == 0 => true
    some(falls) if falls % 9 == 8 => cut_off == CutOff { pulse: 7 }
    else => cut_off.pulses_left() > 0
  }
}

// For any calls, and whatever others do to the wires, a master that's under a restraint:
// - Always has a pulse to end an acknowledgment, so no device that's being written to stays stuck.
// - Never ends an eighth bit, which would store a byte, other than the one that it was cut off in.
// - Anywhere else, has a pulse just if it hasn't yet made the one or two that its cut-off allows.
//
// As in `edges_are_spaced`, a tick gives what the others do, and the master sees its own pull too.
pub fn allows_for_strays(timing: Timing, calls: [Call]) -> Bool {
  claim result

  var master = Master(timing), bystander = Bystander {}
  for call in calls {
    // The cut-off that `holds_back` follows is the one that's judged here.
    invariant is_consistent(master) and keeps_track(bystander.receiver, master)

    // The master counts the pulses as the bystander does, which is how it knows when one is safe.
    invariant counts_alike(bystander, master)

    match call {
      :begin(messages) => {
        master.begin(messages) catch Unfinished(_) { continue }
        bystander.receiver.begin()
      }
      :cancel => master.cancel()
      :finish => _ = master.finish() catch _ { none }
      :tick(others) => if not bystanders_tick(edit master, edit bystander, others) { return false }
    }
  }

  true
}

fn bystanders_tick(edit master: Master, edit bystander: Bystander, others: Lines) -> Bool {
  proved require is_consistent(master) and keeps_track(bystander.receiver, master)
  proved require counts_alike(bystander, master)
  claim result
  claim is_consistent(master) and keeps_track(bystander.receiver, master)
  claim counts_alike(bystander, master)

  (before, earlier) = (master.pins(), bystander.receiver.last_seen)
  seen = Lines { clock: before.clock and others.clock, data: before.data and others.data }
  may_pulse = bystander.receiver.cut_off is not some(cut_off) or bystander.has_pulse_for(cut_off)
  received_tick(edit master, edit bystander.receiver, seen)
  if earlier.clock and not seen.clock and bystander.falls is some(falls) {
    bystander.falls = falls + 1
  } else if earlier.clock and seen.clock and seen.data != earlier.data {
    bystander.falls = if seen.data { none } else { 0 }
  }

  if not master.pins().clock { return may_pulse or not before.clock }
  bystander.receiver.cut_off is not some(cut_off)
    or (master.restraint?.safe_pulses != 0) == bystander.has_pulse_for(cut_off)
}

// The watch is at the bystander's pulse, and so is the transfer, or the restraint that it left.
spec fn counts_alike(bystander: Bystander, master: Master) -> Bool {
  (link, watch) = (master.link, master.watch)
  has_started = master.stage == :transferring and (link.symbol != :start or link.phase == :high)
  if not has_seen_its_phase(master) { return false }
  falls = bystander.falls
    else return watch.pulse is none
      and not has_started
      and master.restraint?.safe_pulses == master.restraint?.allowance

  // The master only sees its own pull at the next tick.
  made = falls + if link.phase == :low and watch.last_seen.clock { 1 } else { 0 }
  pulse = (made + 8) % 9
  is_transfer_right = if link.symbol == :start {
    made == 0
  } else {
    made > 0 and pulse == master.transfer.pulse
  }

  is_restraint_right = match bystander.receiver.cut_off {
    none => true
    some(cut_off) if cut_off.has_strays => {
      allowance = max(cut_off.pulses_left(), 0)
      safe_pulses = if pulse == 8 { max(allowance, 1) } else { min(allowance, 7 - pulse) }
      made > 0 and master.restraint?.safe_pulses == safe_pulses
    }
    // A fault that begins under a high clock is itself a start.
    some(cut_off) => made == cut_off.pulses_since
      or (made > 0 and pulse == (cut_off.pulse + cut_off.pulses_since) % 9)
  }

  falls >= 0
    and watch.pulse == (falls + 8) % 9
    and (not has_started or is_transfer_right)
    and is_restraint_right
}

// The latest levels are ones that leave the link in its phase, and any restraint in force.
spec fn has_seen_its_phase(master: Master) -> Bool {
  (link, seen) = (master.link, master.watch.last_seen)
  (master.restraint is none or seen != released) and match link.phase {
    :idle | :low => true
    :rising => if link.symbol == :start { seen == released } else { not seen.clock }
    :high => seen == Lines { clock: true, data: link.sampled }
      and (link.symbol == :listen or link.sampled == link.data_pin)
    :stopping => seen == stuck
  }
}
