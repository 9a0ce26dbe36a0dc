// Requests to read from a memory chip that has the bus to itself.

import ../simulator { Bus, Device }
import ../twowire { PastTheEnd, RequestFailure, Unfinished }
import ./helpers {
  answered, blocked_chip, bus_with, clock_low, default_waits, request_failure, small_chip,
  tick_until, twelve, us, wide_chip,
}

test "a read takes no notice of pages" {
  var bus = bus_with([Device.memory(small_chip, 3ms)], default_waits)
  bus.write_chip(us, small_chip, 6, twelve)
  bus.start_recording()
  expect bus.read_chip(us, small_chip, 5, 14) == [0xff] + twelve + [0xff]
  expect answered(bus).size == 1
}

// Returns a bus whose chip has four bytes around the end of its second block.
fn blocked_bus() -> Bus {
  var bus = bus_with([Device.memory(blocked_chip, 3ms)], default_waits)
  bus.write_chip(us, blocked_chip, 0x1fe, [0xaa, 0xbb, 0xcc, 0xdd])
  bus.start_recording()
  bus
}

test "a read is split at each block" {
  var bus = blocked_bus()
  expect bus.read_chip(us, blocked_chip, 0x1fe, 4) == [0xaa, 0xbb, 0xcc, 0xdd]
  expect bus.trace.decode() == "S a2+ fe+ S a3+ aa+ bb- P S a4+ 00+ S a5+ cc+ dd- P"
}

test "a read past the end is refused and an empty one succeeds, with no pin moved" {
  var bus = bus_with([Device.memory(wide_chip, 3ms)], default_waits)
  expect bus.read_chip(us, wide_chip, 0x7fff, each(2, 1 << 56)) fails PastTheEnd {}
  expect bus.read_chip(us, wide_chip, 0x8001, 0) fails PastTheEnd {}
  expect bus.read_chip(us, wide_chip, 0x7fff, 0).is_empty() and bus.ticks == 0
  for _ in 0..2000 { bus.tick() }
  expect bus.trace.changes.is_empty()
  expect bus.read_chip(us, wide_chip, 0x7fff, 1) == [0xff]
}

test "a read waits for the chip to save what a refused write left" {
  var bus = bus_with([Device.memory(small_chip, 3ms)], default_waits)
  bus.devices[0].protected_from = 0x0c
  expect bus.write_chip(us, small_chip, 6, twelve) fails RequestFailure { reason: :refused, .. }
  bus.start_recording()
  expect bus.read_chip(us, small_chip, 6, 7) == [1, 2, 3, 4, 5, 6, 0xff]
  expect bus.trace.decode().starts_with("S a0- P")
}

test "a failed read gives every whole byte that it read, from all its blocks" {
  (traffic, received) = each(
    ("S a2+ fe+ S a3+ (7)", List<u8>()),
    ("S a2+ fe+ S a3+ aa+ bb- P S a4+ (3)", [0xaa, 0xbb]),
    ("S a2+ fe+ S a3+ aa+ bb- P S a4+ 00+ S a5+ cc+ (7)", [0xaa, 0xbb, 0xcc]),
    ("S a2+ fe+ S a3+ aa+ bb- P S a4+ 00+ S a5+ cc+ (8)", [0xaa, 0xbb, 0xcc, 0xdd]),
  )

  var bus = blocked_bus()
  bus.masters[us].begin_read(blocked_chip, 0x1fe, 4)
  expect bus.masters[us].begin_read(blocked_chip, 0, 1) fails Unfinished {}
  tick_until(edit bus, traffic)
  expect request_failure(edit bus, clock_low) == RequestFailure { reason: :clock_held, received }
}

test "a read isn't tried again if its second address goes unanswered" {
  var bus = bus_with([Device.memory(small_chip, 3ms)], default_waits)
  bus.masters[us].begin_read(small_chip, 0, 1)
  tick_until(edit bus, "S a0+ 00+")
  bus.devices.clear()
  expect request_failure(edit bus) == RequestFailure { reason: :no_answer }
  expect bus.trace.decode() == "S a0+ 00+ S a1- P"
}
