// Harm that the master can't prevent. The README warns of each, and these keep its words true.

import ../simulator { Bus, Device }
import ../twowire { Failure, Message, Patience }
import ./controller { Controller, Pace }
import ./helpers {
  bus_with, data_low, finish_under, patience, rival, shared_bus_with, tick_until, us, write,
}

test "if a fault holds the data low in a write, a reset master's or a rival's pulses write zeros" {
  var bus = shared_bus_with([Device(0x50, [1, 2, 3, 4])])
  master = each(us, rival)
  bus.masters[us].begin(write(0x50, [0, 7]))
  tick_until(edit bus, "S a0+ 00+ 07+")
  expect finish_under(edit bus, data_low) fails Failure { reason: :data_stuck, bytes: 2, .. }
  for _ in 0..2 {
    if master == us { bus.reset_master(us) }
    bus.masters[master].begin(write(0x50, [0, 7]))
    while bus.masters[master].is_running() { bus.tick(data_low) }
    expect bus.finish(master) fails Failure { reason: :data_stuck, bytes: 0, .. }
  }

  expect bus.devices[0].registers == [7, 0, 0, 4]
}

test "another device that sticks during the restraint has to wait for a reset" {
  var bus = bus_with([Device(0x50, [1])]), elsewhere = bus_with([Device(0x51, [0])])
  elsewhere.masters[us].begin([Message.reading(0x51, 1)])
  tick_until(edit elsewhere, "S a3+ (1)")
  bus.masters[us].begin(write(0x50, [0]))
  tick_until(edit bus, "S a0+ 00+")

  // It's plugged in while it still has zeros to send.
  bus.devices.push(elsewhere.devices[0])
  expect bus.finish(us) fails Failure { reason: :data_stuck, bytes: 1, .. }
  for _ in 0..9 {
    expect bus.run(us, write(0x50, [])) fails Failure { reason: :data_stuck, .. }
  }

  bus.reset_master(us)
  expect bus.run(us, [Message.reading(0x50, 1)]) == [1]
}

test "a rival in step that's reset between two ticks can make a pulse that spoils a read" {
  var bus = Bus(1000, [Device(0x50, [0x12, 0x34])])
  _ = bus.add_master(patience, 4000)
  _ = bus.add_master(patience)
  for _ in 0..300 { bus.tick() }
  bus.start_recording()
  for master in [us, rival] { bus.masters[master].begin([Message.reading(0x50, 2)]) }
  tick_until(edit bus, "S a1+ 12+ (1)")
  bus.reset_master(rival)
  expect bus.finish(us) is some(bytes) and bytes == [0x12, 0x69]
  expect bus.trace.shortest(:clock_fell, :clock_rose) == 1
}

// This rival's pulses are 50 µs, but it starts 5 µs after a stop.
test "a stop is missed if a rival starts before the next tick, however long its pulses are" {
  tick_ns = each(u32(4000), 20_000)
  var bus = Bus(1000, [Device(0x50, [0])])
  var controller = Controller(Pace { low: 50, high: 50, hold: 0 })
  _ = bus.add_master(tick_ns: tick_ns)
  bus.masters[us].begin(write(0x50, [0, 7]))
  while bus.lines.clock { bus.tick(controller.tick(bus.lines)) }
  controller.begin(write(0x50, []))
  while bus.masters[us].is_running() { bus.tick(controller.tick(bus.lines)) }
  expect bus.devices[0].registers == [7]
  if tick_ns == 4000 {
    expect bus.finish(us) is not none
  } else {
    expect bus.finish(us) fails Failure { reason: :lost_arbitration, bytes: 2, .. }
  }
}

test "a device that's holding the clock when a transaction begins uses up its turn" {
  var bus = Bus(1000, [Device(0x50, [1, 2], stretch_ticks: 500)])
  _ = bus.add_master(Patience { turn: 100us })
  bus.start_recording()
  bus.masters[us].begin([Message.reading(0x50, 1)])
  tick_until(edit bus, "S a1+")
  bus.reset_master(us)
  expect bus.run(us, [Message.reading(0x50, 1)]) fails Failure { reason: :bus_busy, .. }
  expect bus.run(us, [Message.reading(0x50, 1)]) == [2]
}
