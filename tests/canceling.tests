// Canceling a plain transaction.

import ../simulator { Bus, Device }
import ../twowire { Failure, Message, Unfinished, released }
import ./helpers {
  blank, chip_bus, expect_to_end_quietly, read_from, rival, tick_until, tick_until_just_before, us,
  write,
}

const sensor = 0x48
const readings: List<u8> = [0x0a, 0x14, 0x1e, 0x28]

fn sensor_bus() -> Bus { chip_bus([Device(sensor, readings)]) }

// Returns a bus on which our transaction was canceled just before the tick that ends this traffic.
fn canceled_before(traffic: Str, take messages: List<Message>) -> Bus {
  var bus = sensor_bus()
  bus.masters[us].begin(messages)
  tick_until_just_before(edit bus, traffic)
  bus.masters[us].cancel()
  bus
}

fn canceled_at(message: Size, bytes: Size, take received: List<u8> = []) -> Failure {
  Failure { reason: :canceled, message, bytes, received }
}

// Ticks until our transaction ends, which it has to do by failing.
fn failure_on(edit bus: Bus) -> Failure {
  _ = bus.finish(us) catch failure { return failure }
  panic("the transaction didn't fail")
}

test "a write that's canceled before its first tick moves no pin, and can be begun again" {
  var bus = sensor_bus()
  for _ in 0..each(0, 2000) { bus.tick() }
  bus.masters[us].begin(write(sensor, [0, 1, 2, 3]))
  bus.masters[us].cancel()
  bus.masters[us].cancel()
  expect_to_end_quietly(edit bus)
  expect failure_on(edit bus) == canceled_at(0, 0)
  expect bus.finish(us) is none
  _ = bus.run(us, write(sensor, [0, 1, 2, 3]))
  expect bus.trace.decode() == "S 90+ 00+ 01+ 02+ 03+ P"
}

test "a canceled write stops after the byte that it has begun" {
  var bus = canceled_before(each("S 90+ 00+ (1)", "S 90+ 00+ 01+"), write(sensor, [0, 1, 2, 3]))
  expect bus.masters[us].begin([]) fails Unfinished {}
  expect failure_on(edit bus) == canceled_at(0, 2)
  expect bus.trace.decode() == "S 90+ 00+ 01+ P"
  expect bus.devices[0].registers == [0x01, 0x14, 0x1e, 0x28]
}

test "a write that's canceled in its last byte succeeds" {
  var bus = canceled_before("S 90+ 00+ 01+ 02+ 03+", write(sensor, [0, 1, 2, 3]))
  expect bus.finish(us) is not none
  expect bus.trace.decode() == "S 90+ 00+ 01+ 02+ 03+ P"
}

test "a write that's canceled as it's turned down keeps that reason" {
  var bus = canceled_before("S 92-", write(0x49, [0, 1, 2, 3]))
  expect failure_on(edit bus) == Failure { reason: :no_answer, message: 0, bytes: 0 }
  expect bus.trace.decode() == "S 92- P"

  bus = canceled_before("S 90+ 04-", write(sensor, [4, 1]))
  expect failure_on(edit bus) == Failure { reason: :refused, message: 0, bytes: 0 }
}

test "a cancel with nothing running does nothing" {
  var bus = sensor_bus()
  bus.masters[us].cancel()
  expect bus.finish(us) is none
  bus.masters[us].begin(read_from(sensor, 1, 2))
  while bus.masters[us].is_running() { bus.tick() }
  bus.masters[us].cancel()
  expect bus.finish(us) is some(bytes) and bytes == [0x14, 0x1e]

  bus.masters[us].begin([])
  bus.masters[us].cancel()
  expect bus.finish(us) is not none
  expect bus.run(us, read_from(sensor, 0, 4)) == readings
}

test "a write that's canceled while it waits for a rival moves no pin" {
  var bus = chip_bus([Device(sensor, readings), Device(0x68, blank(99))])
  bus.masters[rival].begin(write(0x68, List.filled(100, u8(0))))
  tick_until(edit bus, "S d0+")
  bus.masters[us].begin(write(sensor, [0, 1, 2, 3]))
  for _ in 0..1000 { bus.tick() }
  bus.masters[us].cancel()
  expect_to_end_quietly(edit bus)
  expect failure_on(edit bus) == canceled_at(0, 0)
  expect bus.finish(rival) is not none and bus.devices[1].registers == List.filled(99, u8(0))
}

test "a cancel during the start is followed by the stop" {
  var bus = canceled_before("S", each(write(sensor, []), [Message.reading(sensor, 1)]))
  expect failure_on(edit bus) == canceled_at(0, 0)
  expect bus.trace.decode() == "S P" and bus.lines == released
}

test "a cancel between two messages fails at the second" {
  (traffic, ending) = each(("S 90+ 01+", "S 90+ 01+ P"), ("S 90+ 01+ S", "S 90+ 01+ S P"))
  var bus = canceled_before(traffic, read_from(sensor, 1, 2))
  expect failure_on(edit bus) == canceled_at(1, 0)
  expect bus.trace.decode() == ending
}

test "a canceled read leaves the first byte that it can unacknowledged, and keeps it" {
  var bus = canceled_before(each("S (1)", "S 91+", "S 91+ (8)"), [Message.reading(sensor, 3)])
  expect failure_on(edit bus) == canceled_at(0, 1, [0x0a])
  expect bus.trace.decode() == "S 91+ 0a- P"

  bus = canceled_before("S 91+ 0a+", [Message.reading(sensor, 3)])
  expect failure_on(edit bus) == canceled_at(0, 2, [0x0a, 0x14])
  expect bus.trace.decode() == "S 91+ 0a+ 14- P"
}

test "a read that's canceled once its last byte has to come succeeds" {
  var bus = canceled_before("S 91+ 0a+", [Message.reading(sensor, 2)])
  expect bus.finish(us) is some(bytes) and bytes == [0x0a, 0x14]
}
