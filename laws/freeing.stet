// That a stuck data line is freed.

part of proved

pub type Zeros = Int where 1 <= it <= longest_stuck

// A device that keeps the data low under a high clock until the clock has fallen `zeros` times.
data StuckDevice { zeros: Zeros, lines: Lines = stuck, pulses: Int = 0, held_for: Int = 0 }

// While the clock is low, the device does as it wishes with both lines, but it lets go of the clock
// before `stretch` is over.
fn StuckDevice.react(edit self, pins: Lines, wish: Lines, stretch: Size) {
  if @lines.clock and not pins.clock { @pulses += 1 }
  is_holding = pins.clock and not @lines.clock and not wish.clock and @held_for + 1 < stretch
  @held_for = if is_holding { @held_for + 1 } else { 0 }
  clock = pins.clock and not is_holding
  @lines = Lines { clock, data: if clock { @pulses >= @zeros } else { wish.data } }
}

// Whatever came before it, a transaction that finds such a device doesn't give up by itself. It
// makes just the pulses that are needed, and the first time that it pulls the data is its start, on
// a free bus. So the device sees neither a further bit nor a stop. `ends_in_time` shows that it
// gets there. The exception is a device that needs more than a restraint has left, and `holds_back`
// and `allows_for_strays` show just when that is.
pub fn frees_a_stuck_line(
  timing: Timing,
  earlier: [Call],
  take messages: List<Message>,
  zeros: Zeros,
  wishes: [Lines],
) -> Bool {
  claim result

  if messages.is_empty() { return true }
  var master = master_after(timing, earlier), device = StuckDevice { zeros }
  if master.restraint?.safe_pulses is some(pulses) and pulses < zeros { return true }
  master.begin(messages) catch Unfinished(_) { return true }
  for wish in wishes {
    invariant is_consistent(master) and master.timing == timing
    invariant device.zeros == zeros and is_being_freed(device, master)

    pins = tick(edit master, device.lines)
    if not master.is_running() { return false }
    if not pins.data {
      return pins.clock and device.lines == released and device.pulses == zeros
    }

    device.react(pins, wish, timing.stretch)
    if device.pulses > zeros { return false }
  }

  true
}

spec fn is_being_freed(device: StuckDevice, master: Master) -> Bool {
  (link, lines) = (master.link, device.lines)
  is_noticed = master.watch.last_seen == lines
  0 <= device.pulses <= device.zeros
    and device.pulses + master.freeing_pulses_left == longest_stuck
    and (master.restraint?.safe_pulses is not some(left) or device.pulses + left >= device.zeros)
    and (not lines.clock or lines.data == (device.pulses == device.zeros))
    and master.stage is :waiting | :freeing
    and not master.is_canceled
    and match link.phase {
      :idle => lines.clock and (is_noticed or master.turn_left >= 1)
      :low => not lines.clock and device.held_for == 0
      :rising => lines.clock
        or (not master.watch.last_seen.clock
          and device.held_for < master.timing.stretch
          and device.held_for + link.ticks_left > master.timing.stretch)
      :high => lines.clock and is_noticed and link.sampled == lines.data
      :stopping => false
    }
}
