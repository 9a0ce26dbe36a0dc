import ../simulator { Bus, Device, Holds }
import ../twowire { Failure, Message, released }
import ./helpers { bus_with, clock_low, read_from, tick_until, transaction_failure, us, write }

test "the limit is on each hold of the clock, and not on their total" {
  var bus = bus_with([Device(0x50, [1, 2, 3], stretch_ticks: 1000)])
  expect bus.run(us, read_from(0x50, 0, 3)) == [1, 2, 3]
}

test "by default, a device may hold the clock for 100 ms at a time" {
  var bus = Bus(10_000, [Device(0x50, [1], stretch_ticks: 10_000, holds: each(Holds.all))])
  _ = bus.add_master()
  expect bus.run(us, read_from(0x50, 0, 1)) == [1]
}

test "a device that holds the clock too long is given up on, and the next transaction works" {
  var bus = bus_with([Device(0x50, [1], stretch_ticks: 1010)])
  expect bus.run(us, write(0x50, [0, 9])) fails Failure { reason: :clock_held, bytes: 0, .. }
  expect bus.masters[us].pins() == released
  bus.devices[0].stretch_ticks = 0
  expect bus.run(us, read_from(0x50, 0, 1)) == [1]
}

test "a write that's cut off by a held clock reports the bytes that were acknowledged" {
  var bus = bus_with([Device(0x50, [0, 0, 0])])
  bus.masters[us].begin(write(0x50, [0, 7, 8, 9]))
  tick_until(edit bus, "S a0+ 00+ 07+ (5)")
  expect transaction_failure(edit bus, clock_low)
    == Failure { reason: :clock_held, message: 0, bytes: 2 }
  expect bus.devices[0].registers == [7, 0, 0]
}

test "a write isn't a success until its stop is on the wires" {
  var bus = bus_with([Device(0x50, [0])])
  bus.masters[us].begin(write(0x50, [0, 7]))
  tick_until(edit bus, "S a0+ 00+ 07+")
  expect transaction_failure(edit bus, clock_low)
    == Failure { reason: :clock_held, message: 0, bytes: 2 }
}

test "a refusal stays the reason when the stop after it fails too" {
  var bus = bus_with([Device(0x50, [0])])
  bus.masters[us].begin(write(0x50, [0, 7, 8]))
  tick_until(edit bus, "S a0+ 00+ 07+ 08-")
  expect transaction_failure(edit bus, clock_low)
    == Failure { reason: :refused, message: 0, bytes: 2 }
}

test "a device is waited for wherever it holds the clock" {
  (holds, count) = each((Holds.after_byte, 4), (:before_acknowledgment, 5), (:every_bit, 46))
  var bus = bus_with([Device(0x50, [0x5a, 0x81], stretch_ticks: 300, holds: holds)])
  expect bus.run(us, read_from(0x50, 0, 2)) == [0x5a, 0x81]
  expect bus.trace.decode() == "S a0+ 00+ S a1+ 5a+ 81- P"
  edges = bus.trace.changes.chunks_by(change => change.lines.clock).map(pulse => pulse[0].tick)
  lengths = List.filled_by(edges.size - 1, at => edges[at + 1] - edges[at])
  expect lengths.count(ticks => ticks >= 300) == count
}

test "a byte whose acknowledgment comes too late isn't counted, though the device took it" {
  var bus = bus_with([Device(0x50, [0, 0, 0], holds: :before_acknowledgment)])
  bus.masters[us].begin(write(0x50, [0, 7, 8, 9]))
  tick_until(edit bus, "S a0+ 00+ 07+")
  bus.devices[0].stretch_ticks = 1010
  expect bus.finish(us) fails Failure { reason: :clock_held, bytes: 2, .. }

  // The acknowledgment is still on the data line, and has to be pulsed away.
  bus.devices[0].stretch_ticks = 0
  expect bus.run(us, read_from(0x50, 0, 3)) == [7, 8, 0]
}

test "a byte that was read is kept, though the clock is held before its acknowledgment" {
  var bus = bus_with([Device(0x50, [10, 20, 30], holds: :before_acknowledgment)])
  bus.masters[us].begin([Message.reading(0x50, 3)])
  tick_until(edit bus, "S a1+ 0a+")
  bus.devices[0].stretch_ticks = 1010
  expect bus.finish(us) fails Failure { reason: :clock_held, bytes: 2, received: [10, 20], .. }

  // The device won't give it again.
  bus.devices[0].stretch_ticks = 0
  expect bus.run(us, [Message.reading(0x50, 1)]) == [30]
}

// Letting go of the data turns the bit that the device was waiting for into a one.
test "a byte that's given up on before its last bit is never stored" {
  var bus = bus_with([Device(0x50, [5], holds: :every_bit)])
  bus.masters[us].begin(write(0x50, [0, 0]))
  tick_until(edit bus, "S a0+ 00+ ({each(1..8)})")
  bus.devices[0].stretch_ticks = 1010
  expect bus.finish(us) fails Failure { reason: :clock_held, bytes: 1, .. }
  bus.devices[0].stretch_ticks = 0
  expect bus.run(us, read_from(0x50, 0, 1)) == [5]
}
