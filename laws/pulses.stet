// When the master moves its pins.

part of proved

// A master with no transaction under way leaves the wires alone, and none moves both pins at once,
// which a device could take for a start or a stop.
pub fn pins_are_orderly(timing: Timing, calls: [Call]) -> Bool {
  claim result

  var master = Master(timing)
  for call in calls {
    invariant is_consistent(master)

    before = master.pins()
    var after = before
    match call {
      :begin(messages) => master.begin(messages) catch _ {}
      :cancel => master.cancel()
      :finish => _ = master.finish() catch _ { none }
      :tick(seen) => after = tick(edit master, seen)
    }

    if not master.is_running() and after != released { return false }
    if after.clock != before.clock and after.data != before.data { return false }
  }

  true
}

// No pulse that the master ends is too short for any device. A high pulse is measured from the
// first tick that saw it, since it may have begun only just before.
pub fn no_pulse_is_short(
  tick_ns: TickNs,
  devices: [Speed],
  patience: Patience,
  calls: [Call],
) -> Bool {
  claim result

  var master = Master(Timing(tick_ns, devices, patience))
  var is_pulling = false, ticks_pulled = 0, ticks_seen_high = 0
  for call in calls {
    invariant is_consistent(master) and is_pulling == not master.pins().clock
    invariant is_on_time(master, ticks_pulled, ticks_seen_high)

    match call {
      :begin(messages) => master.begin(messages) catch _ {}
      :cancel => master.cancel()
      :finish => _ = master.finish() catch _ { none }
      :tick(seen) => {
        was_pulling = is_pulling
        is_pulling = not tick(edit master, seen).clock
        if was_pulling and not is_pulling {
          if devices.any(device => ticks_pulled * tick_ns < device.low_ns) { return false }
        } else if is_pulling and not was_pulling and seen.clock {
          if devices.any(device => ticks_seen_high * tick_ns < device.high_ns) { return false }
        }

        ticks_pulled = if is_pulling { ticks_pulled + 1 } else { 0 }
        ticks_seen_high = if seen.clock { ticks_seen_high + 1 } else { 0 }
      }
    }
  }

  true
}

// What's been counted, and what's left to count, add up to a whole pulse.
spec fn is_on_time(master: Master, ticks_pulled: Int, ticks_seen_high: Int) -> Bool {
  link = master.link
  watch = master.watch
  ticks_pulled >= 0
    and ticks_seen_high >= 0
    and (link.phase != :low
      or (ticks_pulled >= 1 and ticks_pulled + max(link.ticks_left, 1) > master.timing.low))
    and (link.phase != :high or ticks_seen_high + max(link.ticks_left, 1) > master.timing.high)
    and (not watch.last_seen.clock
      or ticks_seen_high + max(watch.ticks_left, 1) > master.timing.high)
}
