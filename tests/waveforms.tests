import ../simulator { Device, Holds }
import ../twowire { Speed, fast, fast_plus, standard }
import ./helpers { bus_with, data_sheet, default_waits, expect_legal_timing, read_from, us, write }

test "the wires carry just what was asked for" {
  var bus = bus_with([Device(0x50, [0, 0x12, 0x34])])
  _ = bus.run(us, read_from(0x50, 1, 2))
  expect bus.trace.decode() == "S a0+ 01+ S a1+ 12+ 34- P"
}

test "a refusal is followed by a stop, and nothing else" {
  var bus = bus_with([Device(0x50, [0])])
  expect bus.run(us, write(0x50, [0, 1, 2, 3])) fails _
  expect bus.trace.decode() == "S a0+ 00+ 01+ 02- P"
}

test "a slow device that's never addressed still sets the pace" {
  var bus = bus_with([Device(0x50, [0], fast_plus), Device(0x51, [], standard)])
  _ = bus.run(us, read_from(0x50, 0, 1))
  expect bus.trace.shortest(:clock_fell, :clock_rose) == 6
  expect bus.trace.shortest(:clock_rose, :clock_fell) == 5
}

test "no pulse is too short, wherever in it a device lets go of the clock" {
  speed = each(standard, fast, fast_plus, Speed { low_ns: 100, high_ns: 7000, period_ns: 0 })
  tick_ns = each(u32(130), 500, 1000, 3000)
  var bus = bus_with([Device(0x50, [1, 2], speed)], default_waits, tick_ns: tick_ns)
  bus.devices[0].stretch_ticks = each(0, 1, 2, 5, 6, 7, 50)
  bus.devices[0].holds = each(Holds.all)
  expect bus.run(us, read_from(0x50, 0, 2)) == [1, 2]
  expect_legal_timing(bus)
}

test "the named speeds are those of the I²C specification" {
  speed = each(standard, fast, fast_plus)
  expect speed == data_sheet(speed)
}

// A coarse tick rounds every pulse up, which hides one that's a little short.
test "no pulse is too short when the tick is fine" {
  speed = each(standard, fast, fast_plus)
  var bus = bus_with([Device(0x50, [1, 2], speed)], tick_ns: each(u32(10), 100))
  for _ in 0..2 { expect bus.run(us, read_from(0x50, 0, 2)) == [1, 2] }
  expect_legal_timing(bus)
}
