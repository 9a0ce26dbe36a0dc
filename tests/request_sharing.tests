// Requests to a memory chip, on a bus that has a rival master.

import ../simulator { Bus, Device }
import ../twowire { Chip, Message, Patience, RequestFailure, Speed }
import ./helpers {
  answered, blank, bus_with, default_waits, expect_legal_timing, readings, request_failure, rival,
  sensor, small_chip, tick_until, times_of, twelve, us, write, writing_bus,
}

test "a waiting rival gets in after the first page, and may keep the bus beyond the write time" {
  var bus = writing_bus(each(3ms, 5ms))
  tick_until(edit bus, "S a0+")
  bus.masters[rival].begin(write(0x68, List.filled(100, u8(0))))
  expect request_failure(edit bus) is none and bus.finish(rival) is not none
  expect bus.trace.decode().starts_with("S a0+ 06+ 01+ 02+ P S d0+ 00+")
  expect bus.devices[0].registers == blank(6) + twelve + blank(238)
  expect_legal_timing(bus)
}

test "a rival gets in on a bus that's too slow for the pause" {
  slow = Speed { low_ns: 300_000, high_ns: 200_000, period_ns: 500_000 }
  var bus =
    bus_with([Device.memory(small_chip, 3ms, slow), Device(0x68, [0])], default_waits, masters: 2)
  bus.masters[us].begin_write(small_chip, 0, [1])
  while bus.lines.clock { bus.tick() }
  bus.masters[rival].begin(write(0x68, []))
  expect request_failure(edit bus) is none
  expect bus.trace.decode() == "S a0+ 00+ 01+ P S d0+ P S a0+ P"
}

test "a try that loses before it's answered is made again" {
  var bus = writing_bus()
  bus.masters[rival].begin(write(0x20, [0, 0x55]))
  expect request_failure(edit bus) is none and bus.finish(rival) is not none
  expect answered(bus)[..2] == ["S 40+ 00+ 55+ P", "S a0+ 06+ 01+ 02+ P"]
  expect bus.devices[0].save_count == 3 and bus.devices[1].registers == [0x55]
}

test "a request that has waited behind a rival for longer than the write time is tried again" {
  var bus =
    bus_with([Device.memory(small_chip, 3ms), Device(sensor, readings)], default_waits, masters: 2)
  bus.masters[rival].begin([Message.reading(sensor, 60)])
  tick_until(edit bus, "S 91+")
  bus.masters[us].begin_read(small_chip, 0, 2)
  expect bus.finish(rival) is some(bytes) and bytes == readings + blank(56)
  expect bus.run(rival, [Message.reading(sensor, 1)]) == [0xff]
  expect bus.finish_request(us) is some(bytes) and bytes == [0xff, 0xff]
  expect answered(bus)[1..] == ["S 91+ ff- P", "S a0+ 00+ S a1+ ff+ ff- P"]
}

test "a loss in the offset ends the request" {
  var bus = writing_bus()
  bus.masters[rival].begin(write(0x50, [0, 0x55]))
  expect request_failure(edit bus) == RequestFailure { reason: :lost_arbitration }
  expect bus.finish(rival) is not none and bus.devices[0].registers == [0x55] + blank(255)
}

test "a last try that loses gives its reason" {
  var bus = writing_bus(0s, Chip(0x50, 256, 8, :one_byte, 500us))

  // The rival beats the first try, outlasts the write time, and beats the second too.
  _ = bus.run(rival, [Message.reading(0x20, 6)])
  bus.masters[rival].begin(write(0x20, []))
  expect request_failure(edit bus) == RequestFailure { reason: :lost_arbitration }
}

test "a try that starts in time isn't the last, however long the rival that beats it goes on" {
  var bus = writing_bus()
  bus.masters[rival].begin([Message.reading(0x20, 100)])
  expect request_failure(edit bus) is none and bus.finish(rival) is not none
}

test "an empty write that's answered and then loses its stop has saved everything" {
  var bus = bus_with([Device.memory(small_chip, 0s)], default_waits, masters: 2)
  bus.masters[us].begin_write(small_chip, 0, [1])
  tick_until(edit bus, "S a0+ 00+ 01+ P")
  for _ in 0..102 { bus.tick() }
  bus.masters[rival].begin(write(0x50, [0]))
  expect request_failure(edit bus)
    == RequestFailure { reason: :lost_arbitration, acknowledged: 1, saved: 1 }
}

test "each try has all of its turn, and one that never gets it ends the request" {
  var bus = Bus(1000, [Device.memory(small_chip, 3ms), Device(0x68, [0])])
  for _ in [us, rival] { _ = bus.add_master(Patience { quiet: 100us, turn: 2ms }) }
  size = each(15, 30)
  bus.masters[us].begin_write(small_chip, 6, twelve)
  while bus.masters[us].is_running() {
    // The rival gets ready again whenever we have the bus.
    if not bus.masters[us].pins().clock and not bus.masters[rival].is_running() {
      _ = bus.masters[rival].finish()
      bus.masters[rival].begin([Message.reading(0x68, size)])
    }

    bus.tick()
  }

  expect request_failure(edit bus)
    == if size == 15 { none } else { RequestFailure { reason: :bus_busy, acknowledged: 2 } }
}

test "whenever a rival comes, a chip that takes all of its write time is waited for" {
  chip = Chip(0x50, 16, 8, :one_byte, 400us)
  var alone = Bus(2500, [Device.memory(chip, 400us), Device(0x20, [0])])
  for _ in [us, rival] { _ = alone.add_master(Patience { quiet: 50us }) }
  size = each(1, 6)
  alone.masters[us].begin_write(chip, 7, [1, 2])
  while alone.masters[us].is_running() {
    var bus = copy alone
    alone.tick()
    bus.masters[rival].begin([Message.reading(0x20, size)])
    failure = request_failure(edit bus)
    expect bus.finish(rival) is not none

    // The rival wins if it starts together with a try, and that may be a last one.
    expect failure is none or failure?.reason == :lost_arbitration
    written = failure?.acknowledged else 2
    expect bus.devices[0].registers == blank(7) + twelve[..written] + blank(9 - written)
  }
}

test "however long a request waits for a rival, its tries go on for just the write time" {
  var bus = bus_with([Device(sensor, readings)], default_waits, masters: 2)
  bus.masters[rival].begin([Message.reading(sensor, each(1..=12))])
  tick_until(edit bus, "S")
  bus.start_recording()
  write_us = each(0, 300, 1000)
  chip = Chip(0x50, 256, 8, :one_byte, 1us * write_us)
  expect bus.read_chip(us, chip, 0, 1) fails RequestFailure { reason: :no_answer, .. }
  starts = times_of(bus, :start)
  expect starts.count(start => start - starts[0] > write_us) == 1
}

test "two masters can fill two chips at once" {
  other = Chip(0x51, 256, 8, :one_byte, 5ms)
  var bus =
    bus_with([Device.memory(small_chip, 3ms), Device.memory(other, 2ms)], default_waits, masters: 2)
  bus.masters[us].begin_write(small_chip, 6, twelve)
  for _ in 0..each(0, 1500, 4000) { bus.tick() }
  bus.masters[rival].begin_write(other, 3, twelve)
  expect request_failure(edit bus) is none and bus.finish_request(rival) is not none
  expect bus.read_chip(us, other, 3, 12) == twelve
  expect bus.read_chip(rival, small_chip, 6, 12) == twelve
  expect_legal_timing(bus)
}
