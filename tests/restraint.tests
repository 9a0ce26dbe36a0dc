// The freeing pulses that follow a transaction that was cut off.

import ../simulator { Bus, Device, Holds, Saves }
import ../twowire { Failure, Message, released, standard }
import ./helpers {
  bus_with, clock_low, count_pulses, data_low, read_from, retry_while_stuck, rival, tick_until,
  transaction_failure, us, write,
}
import ./scripts { messages }

const contents: List<u8> = [0x11, 0x22, 0x33, 0x44, 0x55, 0x66, 0x77, 0x88]

// Returns a bus on which our transaction has got this far, and the clock has just fallen.
fn bus_at(traffic: Str, take messages: List<Message>, saves: Saves = :each_byte) -> Bus {
  var bus = bus_with([Device(0x50, contents, saves: saves)])
  bus.masters[us].begin(messages)
  tick_until(edit bus, traffic)
  bus
}

// Tries three more times while the data is held low, and returns the pulses that each try made.
fn retries(edit bus: Bus) -> List<Int> {
  var pulses = List<Int>()
  for _ in 0..3 {
    pulses.push(retry_while_stuck(edit bus, us, write(0x50, [0, 7])))
  }

  pulses
}

fn read_back(edit bus: Bus) -> List<u8> { bus.run(us, read_from(0x50, 0, 8)) }

test "retries after a fault at the stop store nothing" {
  var bus = bus_at("S a0+ 00+ 07+", write(0x50, [0, 7]), each(Saves.all))
  expect transaction_failure(edit bus, data_low)
    == Failure { reason: :data_stuck, message: 0, bytes: 2 }
  pulses = retries(edit bus)
  expect read_back(edit bus) == [7] + contents[1..]
  expect pulses == [1, 0, 0]
}

test "retries after a fault at a read's repeated start store nothing" {
  var bus = bus_at("S a0+ 02+", read_from(0x50, 2, 2))
  expect transaction_failure(edit bus, data_low)
    == Failure { reason: :lost_arbitration, message: 1, bytes: 0 }

  pulses = retries(edit bus)
  expect read_back(edit bus) == contents
  expect pulses == [1, 0, 0]
}

test "retries after a fault in a byte's seventh bit don't complete the byte" {
  var bus = bus_at("S a0+ 00+ (6)", write(0x50, [0, 7]))
  expect transaction_failure(edit bus, data_low)
    == Failure { reason: :lost_arbitration, message: 0, bytes: 1 }
  expect retries(edit bus) == [1, 0, 0]
  expect read_back(edit bus) == contents
}

test "retries after a fault in a byte's eighth bit store just that byte, as the wires had it" {
  var bus = bus_at("S a0+ 00+ (7)", write(0x50, [0, 7]))
  expect transaction_failure(edit bus, data_low)
    == Failure { reason: :lost_arbitration, message: 0, bytes: 1 }
  expect retries(edit bus) == [2, 0, 0]
  expect read_back(edit bus) == [6] + contents[1..]
}

test "retries after a fault that turns a read's address into a write's store nothing" {
  var bus = bus_at("S (7)", [Message.reading(0x50, 2)])
  expect transaction_failure(edit bus, data_low)
    == Failure { reason: :lost_arbitration, message: 0, bytes: 0 }
  expect retries(edit bus) == [2, 0, 0]
  expect read_back(edit bus) == contents
}

test "a read that times out before its address is acknowledged is freed by nine pulses" {
  var bus = bus_with([Device(0x50, [0, 0x22], stretch_ticks: 1010, holds: :before_acknowledgment)])
  expect bus.run(us, [Message.reading(0x50, 1)]) fails Failure { reason: :clock_held, .. }
  bus.devices[0].stretch_ticks = 0
  bus.masters[us].begin(read_from(0x50, 0, 2))
  expect count_pulses(edit bus, :start) == 9
  expect bus.finish(us) is some(bytes) and bytes == [0, 0x22]
}

test "a write that times out before a byte is acknowledged is freed by one pulse" {
  var bus = bus_with([Device(0x50, [0, 0x22], holds: :before_acknowledgment)])
  bus.masters[us].begin(write(0x50, [1, 7]))
  tick_until(edit bus, "S a0+ 01+")
  bus.devices[0].stretch_ticks = 1010
  expect bus.finish(us) fails Failure { reason: :clock_held, bytes: 1, .. }
  bus.devices[0].stretch_ticks = 0
  bus.masters[us].begin(read_from(0x50, 0, 2))
  expect count_pulses(edit bus, :start) == 1
  expect bus.finish(us) is some(bytes) and bytes == [0, 7]
}

test "one idle tick with both lines high ends the restraint" {
  var bus = bus_at("S a0+ 00+ 07+", write(0x50, [0, 7]))
  expect transaction_failure(edit bus, data_low)
    == Failure { reason: :data_stuck, message: 0, bytes: 2 }
  expect retries(edit bus) == [1, 0, 0]
  bus.tick()
  expect bus.lines == released
  bus.tick(data_low)
  expect retries(edit bus) == [9, 9, 9]
}

test "a transaction that sees the restraint end has nine pulses, counting those that it made" {
  var bus = bus_at("S a0+ 00+ 07+", write(0x50, [0, 7]))
  expect transaction_failure(edit bus, data_low)
    == Failure { reason: :data_stuck, message: 0, bytes: 2 }
  bus.masters[us].begin(write(0x50, []))
  while bus.lines.clock { bus.tick(data_low) }
  while bus.lines != released { bus.tick() }
  expect count_pulses(edit bus, :start, data_low) == 8
}

test "data that's high under a low clock doesn't end the restraint" {
  var bus = bus_at("S a0+ 00+ 07+", write(0x50, [0, 7]))
  expect transaction_failure(edit bus, clock_low)?.reason == :clock_held
  for _ in 0..3 { bus.tick(clock_low) }
  expect retries(edit bus) == [1, 0, 0]
}

test "a read has no restraint from its address's eighth bit up to the next start" {
  (traffic, pulses) = each(
    ("S (7)", [2, 0, 0]),
    ("S (8)", [9, 9, 9]),
    ("S a1+ (7)", [9, 9, 9]),
    ("S a1+ 11-", [9, 9, 9]),
    ("S a1+ 11- S", [1, 0, 0]),
    ("S a1+ 11- S a1+ 22-", [9, 9, 9]),
  )

  var bus = bus_at(traffic, [Message.reading(0x50, 1), Message.reading(0x50, 1)])
  expect transaction_failure(edit bus, data_low) is not none
  expect retries(edit bus) == pulses
}

test "a refused write whose stop fails is cut off too" {
  var bus = bus_at("S a0+ 08-", write(0x50, [8]))
  expect transaction_failure(edit bus, data_low)?.reason == :refused
  expect retries(edit bus) == [1, 0, 0]
}

test "a start counts from when the master pulls the data, even if it meets a falling clock" {
  var bus = bus_at(each("", "S a1+ 11-"), [Message.reading(0x50, 1), Message.reading(0x50, 1)])
  while bus.masters[us].pins().data { bus.tick() }
  _ = bus.masters[us].tick(clock_low.joined(data_low))
  expect bus.masters[us].finish() fails Failure { reason: :lost_arbitration, .. }
  expect retries(edit bus) == [1, 0, 0]
}

// Returns a bus with each kind of device, and a transaction that has every kind of pulse. Its first
// write stores two bytes, from register 1 on.
fn each_busy_bus() -> Bus {
  pattern = each(u8(0), 0x55, 0xfe)
  (stretch_ticks, holds) =
    each((0, Holds.after_byte), (20, :after_byte), (20, :before_acknowledgment), (9, :every_bit))
  registers = contents[..3] + [pattern, pattern] + contents[5..]
  var bus = bus_with([Device(0x50, registers, standard, stretch_ticks, holds, each(Saves.all))])
  last = each(Message.writing(0x50, [0]), Message.reading(0x50, 1))
  bus.masters[us].begin(write(0x50, [1, pattern, pattern]) + [Message.reading(0x50, 2), last])
  bus
}

test "whenever the data sticks low, retries store only the byte under way, and then the bus works" {
  var healthy = each_busy_bus()
  while healthy.masters[us].pins().data { healthy.tick() }
  while healthy.masters[us].is_running() {
    var bus = copy healthy
    healthy.tick()
    failure = transaction_failure(edit bus, data_low) else continue
    before = copy bus.devices[0].registers
    under_way = if failure.message == 0 and failure.bytes is 1..=2 { failure.bytes } else { -1 }
    for _ in 0..3 {
      var mended = copy bus
      expect read_back(edit mended) == mended.devices[0].registers
      for at, byte in mended.devices[0].registers {
        // The fault's end is a stop, at which a memory chip saves the bytes that it acknowledged.
        is_sent = at is 1..=2 and (failure.message > 0 or at < failure.bytes) and byte == before[3]
        expect byte == before[at] or is_sent or at == under_way
      }

      _ = retry_while_stuck(edit bus, us, write(0x50, [0, 7]))
    }
  }
}

test "at whichever tick of a retry the fault goes, the next transaction works" {
  traffic = each("S (7)", "S a0+ 00+ (6)", "S a0+ 00+ (7)", "S a0+ 00+ 07+", "S a0+ 00+ 07+ S (7)")
  var bus = bus_at(traffic, write(0x50, [0, 7]) + [Message.reading(0x50, 1)])
  expect transaction_failure(edit bus, data_low) is not none
  for _ in 0..2 {
    bus.masters[us].begin(write(0x50, []))
    while bus.masters[us].is_running() {
      bus.tick(data_low)
      var mended = copy bus
      _ = transaction_failure(edit mended)
      expect read_back(edit mended)[1..] == contents[1..]
    }

    expect bus.masters[us].finish() fails Failure { reason: :data_stuck, .. }
  }
}

test "whenever the clock is held for too long, the next transaction frees the line" {
  var healthy = each_busy_bus()
  while healthy.masters[us].is_running() {
    var bus = copy healthy
    healthy.tick()
    _ = transaction_failure(edit bus, clock_low)

    // A device sees the last of that transaction a tick later.
    bus.tick(clock_low)
    before = copy bus.devices[0].registers
    expect read_back(edit bus) == before
  }
}

test "after a loss, whenever the winner is reset, the next transaction frees the line" {
  var bus = bus_with([Device(0x50, [0, 0, 0x33])], masters: 2)
  bus.masters[us].begin(each(write(0x51, []), write(0x50, [1]), write(0x50, [0, 0x80])))
  bus.masters[rival].begin(write(0x50, [0, 0]) + [Message.reading(0x50, 1)])
  expect bus.finish(us) fails Failure { reason: :lost_arbitration, .. }
  while bus.masters[rival].is_running() {
    var after_reset = copy bus
    after_reset.reset_master(rival)
    expect after_reset.run(us, read_from(0x50, 0, 3)) == [0, 0, 0x33]
    bus.tick()
  }
}
