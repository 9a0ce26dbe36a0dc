import ../simulator { Device }
import ../twowire { Failure, released }
import ./helpers { bus_with, clock_low, finish_under, read_from, tick_until, us, write }

test "the limit is on each hold of the clock, and not on their total" {
  var bus = bus_with([Device(0x50, [1, 2, 3], stretch_ticks: 1000)])
  expect bus.run(us, read_from(0x50, 0, 3)) == [1, 2, 3]
}

test "a device that holds the clock too long is given up on, and the next transaction works" {
  var bus = bus_with([Device(0x50, [1], stretch_ticks: 1010)])
  expect bus.run(us, write(0x50, [0, 9])) fails Failure { reason: :clock_held, bytes: 0, .. }
  expect bus.masters[us].pins() == released
  bus.devices[0].stretch_ticks = 0
  expect bus.run(us, read_from(0x50, 0, 1)) == [1]
}

test "a write that's cut off by a held clock reports the bytes that were acknowledged" {
  var bus = bus_with([Device(0x50, [0, 0, 0])])
  bus.masters[us].begin(write(0x50, [0, 7, 8, 9]))
  tick_until(edit bus, "S a0+ 00+ 07+ (5)")
  expect finish_under(edit bus, clock_low) fails Failure { reason: :clock_held, bytes: 2, .. }
  expect bus.devices[0].registers == [7, 0, 0]
}

test "a write isn't a success until its stop is on the wires" {
  var bus = bus_with([Device(0x50, [0])])
  bus.masters[us].begin(write(0x50, [0, 7]))
  tick_until(edit bus, "S a0+ 00+ 07+")
  expect finish_under(edit bus, clock_low) fails Failure { reason: :clock_held, bytes: 2, .. }
}

test "a refusal stays the reason when the stop after it fails too" {
  var bus = bus_with([Device(0x50, [0])])
  bus.masters[us].begin(write(0x50, [0, 7, 8]))
  tick_until(edit bus, "S a0+ 00+ 07+ 08-")
  expect finish_under(edit bus, clock_low) fails Failure { reason: :refused, bytes: 2, .. }
}
