// Harm that the master can't prevent. The README warns of each, and these keep its words true.

import ../simulator { Bus, Device }
import ../twowire { Failure, Message, Patience, RequestFailure }
import ./controller { Controller, Pace }
import ./helpers {
  blank, bus_with, clock_low, data_low, default_waits, read_from, readings, request_failure, rival,
  sensor, short_waits, small_chip, tick_until, transaction_failure, us, write,
}

test "if a fault holds the data low in a write, a reset master's or a rival's pulses write zeros" {
  var bus = bus_with([Device(0x50, [1, 2, 3, 4])], masters: 2)
  master = each(us, rival)
  bus.masters[us].begin(write(0x50, [0, 7]))
  tick_until(edit bus, "S a0+ 00+ 07+")
  expect transaction_failure(edit bus, data_low)
    == Failure { reason: :data_stuck, message: 0, bytes: 2 }
  for _ in 0..2 {
    if master == us { bus.reset_master(us) }
    bus.masters[master].begin(write(0x50, [0, 7]))
    while bus.masters[master].is_running() { bus.tick(data_low) }
    expect bus.finish(master) fails Failure { reason: :data_stuck, bytes: 0, .. }
  }

  expect bus.devices[0].registers == [7, 0, 0, 4]
}

test "another device that sticks during the restraint has to wait for a reset" {
  var bus = bus_with([Device(0x50, [1])]), elsewhere = bus_with([Device(0x51, [0])])
  elsewhere.masters[us].begin([Message.reading(0x51, 1)])
  tick_until(edit elsewhere, "S a3+ (1)")
  bus.masters[us].begin(write(0x50, [0]))
  tick_until(edit bus, "S a0+ 00+")

  // It's plugged in while it still has zeros to send.
  bus.devices.push(elsewhere.devices[0])
  expect bus.finish(us) fails Failure { reason: :data_stuck, bytes: 1, .. }
  for _ in 0..9 {
    expect bus.run(us, write(0x50, [])) fails Failure { reason: :data_stuck, .. }
  }

  bus.reset_master(us)
  expect bus.run(us, [Message.reading(0x50, 1)]) == [1]
}

test "a rival in step that's reset between two ticks can make a pulse that spoils a read" {
  var bus = Bus(1000, [Device(0x50, [0x12, 0x34])])
  _ = bus.add_master(short_waits, 4000)
  _ = bus.add_master(short_waits)
  for _ in 0..300 { bus.tick() }
  bus.start_recording()
  for master in [us, rival] { bus.masters[master].begin([Message.reading(0x50, 2)]) }
  tick_until(edit bus, "S a1+ 12+ (1)")
  bus.reset_master(rival)
  expect bus.finish(us) is some(bytes) and bytes == [0x12, 0x69]
  expect bus.trace.shortest(:clock_fell, :clock_rose) == 1
}

// This rival's pulses are 50 µs, but it starts 5 µs after a stop.
test "a stop is missed if a rival starts before the next tick, however long its pulses are" {
  tick_ns = each(u32(4000), 20_000)
  var bus = Bus(1000, [Device(0x50, [0])])
  var controller = Controller(Pace { low: 50, high: 50, hold: 0 })
  _ = bus.add_master(tick_ns: tick_ns)
  bus.masters[us].begin(write(0x50, [0, 7]))
  while bus.lines.clock { bus.tick(controller.tick(bus.lines)) }
  controller.begin(write(0x50, []))
  while bus.masters[us].is_running() { bus.tick(controller.tick(bus.lines)) }
  expect bus.devices[0].registers == [7]
  if tick_ns == 4000 {
    expect bus.finish(us) is not none
  } else {
    expect bus.finish(us) fails Failure { reason: :lost_arbitration, bytes: 2, .. }
  }
}

test "a device that's holding the clock when a transaction begins uses up its turn" {
  var bus = bus_with([Device(0x50, [1, 2], stretch_ticks: 500)], Patience { turn: 100us })
  bus.masters[us].begin([Message.reading(0x50, 1)])
  tick_until(edit bus, "S a1+")
  bus.reset_master(us)
  expect bus.run(us, [Message.reading(0x50, 1)]) fails Failure { reason: :bus_busy, .. }
  expect bus.run(us, [Message.reading(0x50, 1)]) == [2]
}

test "a brief fault can forge an acknowledgment, so that a refused write succeeds" {
  var bus = bus_with([Device.memory(small_chip, 3ms)], default_waits)
  bus.devices[0].protected_from = 1
  bus.masters[us].begin_write(small_chip, 0, [1, 2])
  tick_until(edit bus, "S a0+ 00+ 01+ (8)")
  for _ in 0..12 { bus.tick(data_low) }
  expect request_failure(edit bus) is none
  expect bus.devices[0].registers == [1] + blank(255)
}

test "a brief fault can forge a bit of a read that succeeds" {
  var bus = bus_with([Device.memory(small_chip, 3ms)], default_waits)
  bus.masters[us].begin_read(small_chip, 0, 2)
  tick_until(edit bus, "S a0+ 00+ S a1+")
  for _ in 0..12 { bus.tick(data_low) }
  expect bus.finish_request(us) is some(bytes) and bytes == [0x7f, 0xff]
}

test "pulses that are forced under a fault write outside a request's range" {
  var bus = bus_with([Device.memory(small_chip, 3ms)], default_waits)
  bus.masters[us].begin_write(small_chip, 6, [1, 2])
  tick_until(edit bus, "S a0+ 06+ 01+ 02+")
  expect request_failure(edit bus, data_low)
    == RequestFailure { reason: :data_stuck, acknowledged: 2, saved: 0 }
  for _ in 0..3 {
    bus.reset_master(us)
    bus.masters[us].begin_read(small_chip, 0, 1)
    expect request_failure(edit bus, data_low) == RequestFailure { reason: :data_stuck }
  }

  for _ in 0..10 { bus.tick() }
  expect bus.devices[0].registers == [0, 0, 0, 0xff, 0xff, 0xff, 1, 2] + blank(248)
}

test "a clock that bounces after it has cut off a write makes the device store ones" {
  var bus = bus_with([Device(sensor, readings)], default_waits)
  bus.masters[us].begin(write(sensor, [0, 7]))
  tick_until(edit bus, "S 90+ 00+ 07+")
  expect transaction_failure(edit bus, clock_low)
    == Failure { reason: :clock_held, message: 0, bytes: 2 }

  for _ in 0..20 {
    for _ in 0..5 { bus.tick() }
    for _ in 0..5 { bus.tick(clock_low) }
  }

  expect bus.devices[0].registers == [7, 0xff, 0xff, 0x28]
}

test "freeing pulses under a fault that began on an idle bus are a general call" {
  var bus = bus_with([Device(sensor, readings), Device(0, [1, 2, 3, 4])], default_waits)
  for _ in 0..5 { bus.tick() }
  for _ in 0..6 {
    bus.masters[us].begin([Message.reading(sensor, 1)])
    expect transaction_failure(edit bus, data_low)
      == Failure { reason: :data_stuck, message: 0, bytes: 0 }
  }

  expect bus.devices[0].registers == readings and bus.devices[1].registers == [0, 0, 0, 0]
}

test "a long write shuts out a rival's request to the same chip" {
  var bus = bus_with([Device.memory(small_chip, 3ms)], default_waits, masters: 2)
  bus.masters[us].begin_write(small_chip, 0, List.filled(256, u8(1)))
  tick_until(edit bus, "S a0+")
  expect bus.read_chip(rival, small_chip, 0, 2) fails RequestFailure { reason: :no_answer, .. }
  expect request_failure(edit bus) is none
  expect bus.read_chip(rival, small_chip, 0, 2) == [1, 1]
}

test "a cancel's stop saves a write that a repeated start would have dropped" {
  var bus = bus_with([Device.memory(small_chip, 3ms)], default_waits)
  bus.masters[us].begin(write(0x50, [0, 7]) + [Message.reading(0x50, 1)])
  tick_until(edit bus, "S a0+ 00+ (3)")
  var uncanceled = copy bus
  expect uncanceled.finish(us) is not none and uncanceled.devices[0].registers == blank(256)
  bus.masters[us].cancel()
  expect bus.finish(us) fails Failure { reason: :canceled, .. }
  expect bus.devices[0].registers == [7] + blank(255)
}

test "a spike between two ticks can lose a write that succeeds" {
  var bus = Bus(1000, [Device.memory(small_chip, 3ms)])
  _ = bus.add_master(tick_ns: 5000)
  for _ in 0..2000 { bus.tick() }
  bus.start_recording()
  bus.masters[us].begin_write(small_chip, 0, [1, 2])

  // That's just as the master lets go of the data for its stop.
  for _ in 0..750 { bus.tick() }
  bus.tick(clock_low)
  expect request_failure(edit bus) is none
  expect bus.trace.decode() == "S a0+ 00+ 01+ 02+ (1) S a0+ P"
  expect bus.devices[0].registers == blank(256)
}

test "a start that's lost to a clock fault after a reset leaves the bus stuck until the next" {
  var bus = bus_with([Device(sensor, readings)], default_waits)
  bus.masters[us].begin([Message.reading(sensor, 1)])
  tick_until(edit bus, "S (7)")
  bus.reset_master(us)
  bus.masters[us].begin(write(sensor, []))
  var ahead = copy bus
  while ahead.masters[us].pins().data { ahead.tick() }
  while bus.ticks + 1 < ahead.ticks { bus.tick() }
  for _ in 0..10 { bus.tick(clock_low) }
  expect bus.finish(us) fails Failure { reason: :lost_arbitration, .. }
  for _ in 0..9 {
    expect bus.run(us, write(sensor, [])) fails Failure { reason: :data_stuck, .. }
  }

  bus.reset_master(us)
  expect bus.run(us, read_from(sensor, 0, 4)) == readings
}
