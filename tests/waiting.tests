import ../simulator { Bus, Device }
import ../twowire { Failure, Patience, released }
import ./controller { Controller, Pace }
import ./helpers {
  bus_with, clock_low, expect_legal_timing, read_from, rival, tick_until, transaction_failure, us,
  write,
}

test "a master waits for a rival's stop, and then only briefly" {
  var bus = bus_with([Device(0x50, [1, 2], stretch_ticks: 300)], masters: 2)
  bus.masters[rival].begin(read_from(0x50, 0, 1))
  tick_until(edit bus, "S")
  expect bus.run(us, read_from(0x50, 1, 1)) == [2]
  expect bus.trace.decode() == "S a0+ 00+ S a1+ 01- P S a0+ 01+ S a1+ 02- P"
  expect bus.trace.shortest(:stop, :start) == 7
  expect_legal_timing(bus)
}

test "a master that wakes during a rival's run of ones doesn't take it for a free bus" {
  var bus = bus_with([Device(0x50, [0, 0])], masters: 2)
  bus.masters[rival].begin(write(0x50, [0, 0xff, 0xff]))
  tick_until(edit bus, "S a0+ 00+")
  for _ in 0..each(0..12) { bus.tick() }
  bus.reset_master(us)
  expect bus.run(us, read_from(0x50, 0, 2)) == [0xff, 0xff]
  expect bus.trace.decode().starts_with("S a0+ 00+ ff+ ff+ P S")
}

test "a rival whose high pulses are nearly as long as the default quiet isn't broken in on" {
  var bus = Bus(1000, [Device(0x50, [0])])
  var controller = Controller(Pace { low: 5, high: 999, hold: 0 })
  _ = bus.add_master(tick_ns: each(u32(1000), 3000))
  bus.start_recording()
  controller.begin(write(0x50, [0, 0xf0]))

  // The master is reset before the rival's start, within it, or as a one or a zero begins.
  for _ in 0..each(0, 10, 1011, 2015) { bus.tick(controller.tick(bus.lines)) }
  bus.reset_master(us)
  bus.masters[us].begin(read_from(0x50, 0, 1))
  while bus.masters[us].is_running() { bus.tick(controller.tick(bus.lines)) }
  expect bus.finish(us) is some(bytes) and bytes == [0xf0]
  expect bus.trace.decode() == "S a0+ 00+ f0+ P S a0+ 00+ S a1+ f0- P"
}

test "a rival that vanishes without a stop doesn't keep the bus" {
  var bus = bus_with([Device(0x50, [1])], masters: 2)
  bus.masters[rival].begin(write(0x50, [0, 0xff]))
  tick_until(edit bus, "S a0+ 00+ (3)")
  bus.reset_master(rival)
  expect bus.run(us, read_from(0x50, 0, 1)) == [1]
}

test "a master gives up when its turn never comes, without disturbing the rival" {
  var bus = bus_with([Device(0x50, List.filled(300, u8(5)))], masters: 2)
  bus.masters[rival].begin(read_from(0x50, 0, 300))
  tick_until(edit bus, "S")
  expect bus.run(us, write(0x50, [0, 1])) fails Failure { reason: :bus_busy, bytes: 0, .. }
  expect bus.finish(rival) is some(bytes) and bytes == List.filled(300, u8(5))
}

test "a master with no patience for its turn can still use a free bus" {
  var bus = bus_with([Device(0x50, [1])])
  hasty = bus.add_master(Patience { turn: 0s })
  expect bus.run(hasty, read_from(0x50, 0, 1)) == [1]
  expect bus.run(hasty, read_from(0x50, 0, 1)) == [1]
}

test "a clock that's low from the beginning is reported as held" {
  var bus = bus_with([Device(0x50, [1])])
  bus.masters[us].begin(write(0x50, []))
  expect transaction_failure(edit bus, clock_low)?.reason == :clock_held
  expect bus.trace.decode() == "" and bus.masters[us].pins() == released
}
