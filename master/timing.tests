fn pulses(tick_ns: TickNs, devices: [Speed]) -> (Int, Int) {
  timing = Timing(tick_ns, devices)
  (timing.low, timing.high)
}

test "pulses are rounded up to whole ticks, and the low one fills out the period" {
  expect pulses(1000, [standard]) == (6, 4)
  expect pulses(250, [fast]) == (7, 3)
  expect pulses(3000, [standard]) == (2, 2)
}

test "the slowest device sets the pace, wherever it is in the list" {
  expect pulses(1000, [fast_plus, standard, fast]) == pulses(1000, [standard])
}

test "each limit can come from a different device" {
  long_low = Speed { low_ns: 9000, high_ns: 1000, period_ns: 0 }
  long_high = Speed { low_ns: 1000, high_ns: 7000, period_ns: 0 }
  expect pulses(1000, [long_low, long_high]) == (9, 7)
}

test "a bus whose devices aren't known runs at the standard speed" {
  expect pulses(1000, []) == pulses(1000, [standard])
}

test "a slow timer still leaves a tick for the data to change" {
  expect pulses(u32.max_value(), [fast]) == (2, 1)
}

test "no tick could be saved" (tick_ns: TickNs, first: Speed, second: Speed) {
  (low, high) = pulses(tick_ns, [first, second])
  expect high == 1 or (high - 1) * tick_ns < max(first.high_ns, second.high_ns)
  expect low == 2
    or (low - 1) * tick_ns < max(first.low_ns, second.low_ns)
    or (low - 1 + high) * tick_ns < max(first.period_ns, second.period_ns)
}

test "patience is never less than was asked for, or than two periods" {
  expect Timing(1000, [standard], Patience { stretch: 35ms }).stretch == 35_001
  expect Timing(1000, [standard], Patience { stretch: 0s }).stretch == 20
  expect Timing(1, [standard], Patience { stretch: 24h * 10_000_000 }).stretch == 1 << 56
}

test "the default patience is what the README says" {
  expect Patience {} == Patience { stretch: 100ms, quiet: 1ms, turn: 1s }
  timing = Timing(1000, [standard])
  expect (timing.stretch, timing.quiet, timing.turn) == (100_001, 1001, 1_000_001)
}

test "with no patience at all, it still waits two periods for a clock or a still bus" {
  timing = Timing(1000, [standard], Patience { stretch: 0s, quiet: 0s, turn: 0s })
  expect (timing.stretch, timing.quiet, timing.turn) == (20, 20, 1)
}
