// Requests to write to a memory chip that has the bus to itself.

import ../simulator { Device }
import ../twowire { Chip, PastTheEnd, Patience, RequestFailure, Unfinished }
import ./helpers {
  answered, blank, blocked_chip, bus_with, default_waits, expect_legal_timing, request_failure,
  small_chip, times_of, twelve, us, wide_chip, write,
}

test "a write is split at each page, and ends once the last is saved" {
  var bus = bus_with([Device.memory(small_chip, 3ms)], default_waits)
  bus.write_chip(us, small_chip, 6, twelve)
  expect answered(bus) == [
    "S a0+ 06+ 01+ 02+ P",
    "S a0+ 08+ 03+ 04+ 05+ 06+ 07+ 08+ 09+ 0a+ P",
    "S a0+ 10+ 0b+ 0c+ P",
    "S a0+ P",
  ]

  expect bus.ticks <= 14_000 and bus.devices[0].save_count == 3
  expect bus.devices[0].registers == blank(6) + twelve + blank(238)
  expect_legal_timing(bus)
}

test "each page goes to its block's address, and the empty write to the last page's" {
  var bus = bus_with([Device.memory(blocked_chip, 3ms)], default_waits)
  bus.write_chip(us, blocked_chip, 0x1fe, [0xaa, 0xbb, 0xcc, 0xdd])
  expect answered(bus) == ["S a2+ fe+ aa+ bb+ P", "S a4+ 00+ cc+ dd+ P", "S a4+ P"]
  bus.start_recording()
  bus.write_chip(us, blocked_chip, 0x1ff, [0xee])
  expect answered(bus) == ["S a2+ ff+ ee+ P", "S a2+ P"]
}

test "a two-byte offset goes high byte first" {
  var bus = bus_with([Device.memory(wide_chip, 3ms)], default_waits)
  bus.write_chip(us, wide_chip, 0x13f, [0xaa, 0xbb])
  expect answered(bus) == ["S a0+ 01+ 3f+ aa+ P", "S a0+ 01+ 40+ bb+ P", "S a0+ P"]
}

test "a write past the end is refused and an empty one succeeds, with no pin moved" {
  var bus = bus_with([Device.memory(wide_chip, 3ms)], default_waits)
  expect bus.write_chip(us, wide_chip, 0x7fff, [1, 2]) fails PastTheEnd {}
  expect bus.write_chip(us, wide_chip, each(0x8001, 1 << 56), []) fails PastTheEnd {}
  bus.write_chip(us, wide_chip, each(0x7fff, 0x8000), [])
  expect bus.ticks == 0
  for _ in 0..2000 { bus.tick() }
  expect bus.trace.changes.is_empty()
}

test "a refusal ends the request, which counts no offset among its bytes" {
  chip = Chip(0x50, 256, 8, each(:one_byte, :two_bytes), 5ms)
  (first, acknowledged, saved) = each((0x0c, 6, 2), (0, 0, 0), (7, 1, 0), (0x10, 10, 10))
  var bus = bus_with([Device.memory(chip, 3ms)], default_waits)
  bus.devices[0].protected_from = first
  bus.masters[us].begin_write(chip, 6, twelve)
  expect request_failure(edit bus) == RequestFailure { reason: :refused, acknowledged, saved }
}

test "a chip that's slower than its write time is given up on just after it" {
  var bus = bus_with([Device.memory(small_chip, 8ms)], default_waits)
  expect bus.write_chip(us, small_chip, 6, twelve) fails RequestFailure {
    reason: :no_answer,
    acknowledged: 2,
    saved: 0,
    ..,
  }

  expect 5000 <= bus.ticks - times_of(bus, :stop)[0] <= 5500
}

test "a missing chip is given up on just after the write time" {
  var bus = bus_with([], default_waits)
  expect bus.write_chip(us, small_chip, 6, twelve) fails RequestFailure {
    reason: :no_answer,
    acknowledged: 0,
    saved: 0,
    ..,
  }

  expect 5000 <= bus.ticks - times_of(bus, :start)[0] <= 5500

  bus = bus_with([], default_waits)
  expect bus.read_chip(us, small_chip, 0, 2) fails RequestFailure { reason: :no_answer, .. }
  expect 5000 <= bus.ticks - times_of(bus, :start)[0] <= 5500
}

test "a chip that takes exactly its write time is waited for" {
  var bus = bus_with([Device.memory(small_chip, 5ms)], default_waits)
  bus.write_chip(us, small_chip, 6, twelve)
  expect bus.devices[0].save_count == 3
}

// A try and its pause take a little over 200 µs, so this puts a start at every tick near the limit.
test "the last try is the first that starts after the write time" {
  for micros in 300..530 {
    chip = Chip(0x50, 256, 8, :one_byte, 1us * micros)
    var bus = bus_with([Device.memory(chip, 1s)], default_waits)
    expect bus.write_chip(us, chip, 0, [1]) fails RequestFailure { reason: :no_answer, .. }

    // The first start is the page's, and the rest are tries of the closing empty write.
    starts = times_of(bus, :start)
    expect starts.count(start => start - starts[1] > micros) == 1
  }
}

test "there's a pause between transactions, which can be changed" {
  (patience, gap) = each((default_waits, 103), (Patience { pause: 2ms }, 2003))
  var bus = bus_with([Device.memory(small_chip, 3ms)], patience)
  bus.write_chip(us, small_chip, 6, twelve)
  stops = times_of(bus, :stop)
  for at, start in times_of(bus, :start)[1..] { expect start - stops[at] == gap }
}

test "a master has one request or transaction at a time, and each gives one outcome" {
  var bus = bus_with([Device.memory(small_chip, 0s)], default_waits)
  bus.masters[us].begin(write(0x50, []))
  expect bus.masters[us].begin_write(small_chip, 0, []) fails Unfinished {}
  expect bus.finish_request(us) is none and bus.finish(us) is not none
  bus.masters[us].begin_write(small_chip, 6, twelve)
  while bus.masters[us].is_running() {
    expect bus.masters[us].finish() is none and bus.masters[us].finish_request() is none
    bus.tick()
    expect bus.masters[us].begin([]) fails Unfinished {}
    expect bus.masters[us].begin_write(small_chip, 0, []) fails Unfinished {}
  }

  expect bus.finish(us) is none
  expect bus.finish_request(us) is not none and bus.finish_request(us) is none
  expect bus.run(us, write(0x50, [])).is_empty()
}
