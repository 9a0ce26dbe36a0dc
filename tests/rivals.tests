import ../simulator { Bus, Device }
import ../twowire { Failure, Message, released }
import ./helpers {
  bus_with, data_low, expect_legal_timing, read_from, rival, short_waits, tick_until,
  transaction_failure, us, write,
}

// Two masters that start in the same tick. Each test runs with equal and with unequal timers.
fn race(take ours: List<Message>, take theirs: List<Message>) -> Bus {
  var bus = Bus(1000, [Device(0x50, [1, 2, 3]), Device(0x51, [4])])
  (our_tick, their_tick) = each((u32(1000), u32(1000)), (1000, 3000), (3000, 1000))
  _ = bus.add_master(short_waits, our_tick)
  _ = bus.add_master(short_waits, their_tick)
  bus.start_recording()
  for _ in 0..300 { bus.tick() }
  bus.masters[us].begin(ours)
  bus.masters[rival].begin(theirs)
  bus
}

test "the lower address wins, and the loser can try again" {
  var bus = race(write(0x51, [0, 8]), write(0x50, [0, 9]))
  expect bus.finish(us) fails Failure { reason: :lost_arbitration, message: 0, bytes: 0, .. }
  expect bus.trace.decode() == "S (6)"
  _ = bus.run(us, write(0x51, [0, 8]))
  expect bus.finish(rival) is not none
  expect bus.trace.decode() == "S a0+ 00+ 09+ P S a2+ 00+ 08+ P"
  expect_legal_timing(bus)
}

test "the loser is off the wires before the next bit, and counts the bytes that it shared" {
  bit = each(0..8)
  var bus = race(write(0x50, [0, 7, u8(1) << bit]), write(0x50, [0, 7, 0, 0xff]))
  tick_until(edit bus, "S a0+ 00+ 07+ ({8 - bit})")
  expect bus.masters[us].finish() fails Failure { reason: :lost_arbitration, bytes: 2, .. }
  while bus.masters[rival].is_running() {
    expect bus.masters[us].pins() == released
    bus.tick()
  }

  expect bus.finish(rival) is not none and bus.devices[0].registers == [7, 0, 0xff]
}

test "masters that send the same write both succeed" {
  var bus = race(write(0x50, [1, 9]), write(0x50, [1, 9]))
  expect bus.finish(us) is not none and bus.finish(rival) is not none
  expect bus.trace.decode() == "S a0+ 01+ 09+ P"
  expect_legal_timing(bus)
}

test "the shorter of two reads loses when it doesn't acknowledge, and keeps both its bytes" {
  var bus = race([Message.reading(0x50, 2)], [Message.reading(0x50, 3)])
  expect bus.finish(us) fails Failure { reason: :lost_arbitration, bytes: 2, received: [1, 2], .. }
  expect bus.finish(rival) is some(bytes) and bytes == [1, 2, 3]
}

test "a stop loses to a rival that goes on with a zero" {
  var bus = race(write(0x50, [0]), write(0x50, [0, 0x7f]))
  expect bus.finish(us) fails Failure { reason: :lost_arbitration, bytes: 1, .. }
  expect bus.finish(rival) is not none and bus.trace.decode() == "S a0+ 00+ 7f+ P"
}

test "a stop beats a rival that goes on with a one" {
  var bus = race(write(0x50, [0]), write(0x50, [0, 0x80]))
  expect bus.finish(rival) fails Failure { reason: :lost_arbitration, bytes: 1, .. }
  expect bus.finish(us) is not none and bus.trace.decode() == "S a0+ 00+ P"
}

test "a repeated start loses to a zero" {
  var bus = race(read_from(0x50, 0, 1), write(0x50, [0, 0x7f]))
  expect bus.finish(us) fails Failure { reason: :lost_arbitration, message: 1, bytes: 0, .. }
  expect bus.finish(rival) is not none and bus.trace.decode() == "S a0+ 00+ 7f+ P"
}

test "an acknowledgment that doesn't last its pulse isn't counted" {
  var bus = bus_with([Device(0x50, [0])])
  bus.masters[us].begin(write(0x50, [0, 7]))
  tick_until(edit bus, "S a0+ 00+ (8)")
  while not bus.lines.clock { bus.tick() }
  bus.devices[0] = Device(0x50, [0])
  expect bus.finish(us) fails Failure { reason: :glitch, bytes: 1, .. }
}

test "a data line that sticks low can't pass for a successful read of zeros" {
  var bus = bus_with([Device(0x50, [0xff])])
  bus.masters[us].begin([Message.reading(0x50, 1)])
  tick_until(edit bus, "S a1+")
  expect transaction_failure(edit bus, data_low)
    == Failure { reason: :lost_arbitration, message: 0, bytes: 1, received: [0] }
}

test "a data line that stays low at the stop is reported as stuck" {
  var bus = bus_with([Device(0x50, [0])])
  bus.masters[us].begin(write(0x50, [0]))
  tick_until(edit bus, "S a0+ 00+")
  expect transaction_failure(edit bus, data_low)
    == Failure { reason: :data_stuck, message: 0, bytes: 1 }
}
