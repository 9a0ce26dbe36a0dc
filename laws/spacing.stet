// The other times in a data sheet: the clock's period, and the gaps around starts, stops and bits.

part of proved

// Each of these counts the ticks since something happened. A level counts from the first tick that
// saw it, since it may have begun only just before.
data Stopwatch {
  clock_high: Int = 0,
  both_high: Int = 0,
  data_pin_moved: Int = 0,
  clock_pulled: Int? = none,
  // Since the rise of the latest high pulse that has ended, unless it was a rival who ended it.
  ended_pulse_rose: Int? = none,
}

// The times that led up to a move of a pin, by the limit that each has to meet.
data Gaps { low: Int? = none, high: Int? = none, period: Int? = none }

fn Stopwatch.gaps(self, before: Lines, seen: Lines, after: Lines) -> Gaps {
  if before.clock and not after.clock {
    // If a rival has pulled the clock already, the master only joins in.
    if not seen.clock { return Gaps {} }

    // A start is held for as long as a high pulse.
    high = if before.data { @clock_high } else { min(@clock_high, @data_pin_moved) }
    return Gaps { high, period: @clock_pulled }
  }

  // A bit is in place for at least half of a low pulse before the clock rises.
  if after.clock and not before.clock {
    return Gaps { low: 2 * @data_pin_moved, period: @ended_pulse_rose }
  }

  // Before a start, both lines are high for as long as a low pulse, and as a high one.
  if after.clock and before.data and not after.data {
    both_high = if seen == released { @both_high } else { 0 }
    return Gaps { low: both_high, high: both_high }
  }

  // Before a stop, the clock is high for a whole pulse.
  if seen.clock and after.data and not before.data { return Gaps { high: @clock_high } }
  Gaps {}
}

fn Stopwatch.advance(edit self, before: Lines, seen: Lines, after: Lines) {
  if before.clock and not after.clock {
    @clock_pulled = 0
    @ended_pulse_rose = if seen.clock { @clock_high } else { none }
  }

  @clock_high = if seen.clock { @clock_high + 1 } else { 0 }
  @both_high = if seen == released { @both_high + 1 } else { 0 }
  @data_pin_moved = if after.data == before.data { @data_pin_moved + 1 } else { 1 }
  if @clock_pulled is some(ticks) { @clock_pulled = ticks + 1 }
  if @ended_pulse_rose is some(ticks) { @ended_pulse_rose = ticks + 1 }
}

fn Gaps.suit(self, device: Speed, tick_ns: TickNs) -> Bool {
  (@low is not some(low) or low * tick_ns >= device.low_ns)
    and (@high is not some(high) or high * tick_ns >= device.high_ns)
    and (@period is not some(period) or period * tick_ns >= device.period_ns)
}

// Every gap is long enough for every device. Here a tick gives what the others do to the wires,
// which is anything at all, and the master sees its own pull as well.
pub fn edges_are_spaced(
  tick_ns: TickNs,
  devices: [Speed],
  patience: Patience,
  calls: [Call],
) -> Bool {
  claim result

  var master = Master(Timing(tick_ns, devices, patience)), stopwatch = Stopwatch {}
  for call in calls {
    invariant is_consistent(master) and is_in_step(stopwatch, master)

    match call {
      :begin(messages) => master.begin(messages) catch _ {}
      :cancel => master.cancel()
      :finish => _ = master.finish() catch _ { none }
      :tick(others) => {
        gaps = timed_tick(edit master, edit stopwatch, others)
        if not devices.all(device => gaps.suit(device, tick_ns)) { return false }
      }
    }
  }

  true
}

fn timed_tick(edit master: Master, edit stopwatch: Stopwatch, others: Lines) -> Gaps {
  proved require is_consistent(master) and is_in_step(stopwatch, master)
  claim is_consistent(master) and master.timing == old master.timing
  claim is_in_step(stopwatch, master)
  claim if result.low is some(ticks) { ticks >= master.timing.low }
  claim if result.high is some(ticks) { ticks >= master.timing.high }
  claim if result.period is some(ticks) { ticks >= master.timing.low + master.timing.high }

  before = master.pins()
  seen = Lines { clock: before.clock and others.clock, data: before.data and others.data }
  after = tick(edit master, seen)
  gaps = stopwatch.gaps(before, seen, after)
  stopwatch.advance(before, seen, after)
  gaps
}

// What the stopwatch has counted, and what the master has left to count, add up to each gap.
spec fn is_in_step(stopwatch: Stopwatch, master: Master) -> Bool {
  Stopwatch { clock_high, both_high, data_pin_moved, clock_pulled, ended_pulse_rose } = stopwatch
  link = master.link
  watch = master.watch
  (low, high) = (master.timing.low, master.timing.high)
  left = max(link.ticks_left, 1)
  watch_left = max(watch.ticks_left, 1)
  min(clock_high, min(both_high, data_pin_moved)) >= 0
    and (not watch.last_seen.clock or clock_high + watch_left > high)
    and (watch.last_seen != released or both_high + watch_left > max(low, high))
    and if link.phase == :low {
      clock_pulled is some(pulled)
        and pulled + left > low
        and (ended_pulse_rose is not some(rose) or rose + left > low + high)
        and (left == low
          or (link.data_pin == data_for(link.symbol) and data_pin_moved + left >= low))
    } else {
      (clock_pulled is not some(pulled) or pulled > low + clock_high)
        and (link.phase != :rising or link.data_pin or data_pin_moved >= 1)
        and (link.phase != :high
          or (clock_high + left > high
            and (link.data_pin or data_pin_moved + left > high)
            and (link.symbol != :restart or both_high + left > max(low, high))))
    }
}
