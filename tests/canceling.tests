// Canceling a plain transaction.

import ../simulator { Bus, Device, Holds }
import ../twowire {
  Failure, Lines, Master, Message, Patience, Reason, Timing, Unfinished, released, standard,
}
import ./helpers {
  blank, bus_with, clock_low, data_low, default_waits, expect_legal_timing, expect_to_end_quietly,
  read_from, readings, rival, sensor, short_waits, small_chip, tick_to_end, tick_until,
  tick_until_just_before, times_of, transaction_failure, us, write,
}
import ./scripts { messages }

fn sensor_bus() -> Bus { bus_with([Device(sensor, readings)], default_waits) }

// Returns a bus on which our transaction was canceled just before the tick that ends this traffic.
fn canceled_before(traffic: Str, take messages: List<Message>) -> Bus {
  var bus = sensor_bus()
  bus.masters[us].begin(messages)
  tick_until_just_before(edit bus, traffic)
  bus.masters[us].cancel()
  bus
}

fn canceled_at(message: Size, bytes: Size, take received: List<u8> = []) -> Failure {
  Failure { reason: :canceled, message, bytes, received }
}

test "a write that's canceled before its first tick moves no pin, and can be begun again" {
  var bus = sensor_bus()
  for _ in 0..each(0, 2000) { bus.tick() }
  bus.masters[us].begin(write(sensor, [0, 1, 2, 3]))
  bus.masters[us].cancel()
  bus.masters[us].cancel()
  expect_to_end_quietly(edit bus)
  expect transaction_failure(edit bus) == canceled_at(0, 0)
  expect bus.finish(us) is none
  _ = bus.run(us, write(sensor, [0, 1, 2, 3]))
  expect bus.trace.decode() == "S 90+ 00+ 01+ 02+ 03+ P"
}

test "a canceled write stops after the byte that it has begun" {
  var bus = canceled_before(each("S 90+ 00+ (1)", "S 90+ 00+ 01+"), write(sensor, [0, 1, 2, 3]))
  expect bus.masters[us].begin([]) fails Unfinished {}
  expect transaction_failure(edit bus) == canceled_at(0, 2)
  expect bus.trace.decode() == "S 90+ 00+ 01+ P"
  expect bus.devices[0].registers == [0x01, 0x14, 0x1e, 0x28]
}

test "a write that's canceled in its last byte succeeds" {
  var bus = canceled_before("S 90+ 00+ 01+ 02+ 03+", write(sensor, [0, 1, 2, 3]))
  expect bus.finish(us) is not none
  expect bus.trace.decode() == "S 90+ 00+ 01+ 02+ 03+ P"
}

test "a write that's canceled as it's turned down keeps that reason" {
  var bus = canceled_before("S 92-", write(0x49, [0, 1, 2, 3]))
  expect transaction_failure(edit bus) == Failure { reason: :no_answer, message: 0, bytes: 0 }
  expect bus.trace.decode() == "S 92- P"

  bus = canceled_before("S 90+ 04-", write(sensor, [4, 1]))
  expect transaction_failure(edit bus) == Failure { reason: :refused, message: 0, bytes: 0 }
}

test "a cancel with nothing running does nothing" {
  var bus = sensor_bus()
  bus.masters[us].cancel()
  expect bus.finish(us) is none
  bus.masters[us].begin(read_from(sensor, 1, 2))
  tick_to_end(edit bus)
  bus.masters[us].cancel()
  expect bus.finish(us) is some(bytes) and bytes == [0x14, 0x1e]

  bus.masters[us].begin([])
  bus.masters[us].cancel()
  expect bus.finish(us) is not none
  expect bus.run(us, read_from(sensor, 0, 4)) == readings
}

test "a write that's canceled while it waits for a rival moves no pin" {
  var bus = bus_with([Device(sensor, readings), Device(0x68, blank(99))], default_waits, masters: 2)
  bus.masters[rival].begin(write(0x68, List.filled(100, u8(0))))
  tick_until(edit bus, "S d0+")
  bus.masters[us].begin(write(sensor, [0, 1, 2, 3]))
  for _ in 0..1000 { bus.tick() }
  bus.masters[us].cancel()
  expect_to_end_quietly(edit bus)
  expect transaction_failure(edit bus) == canceled_at(0, 0)
  expect bus.finish(rival) is not none and bus.devices[1].registers == List.filled(99, u8(0))
}

// Cancels our transaction just after the tick that next pulls the data, which is for a start.
fn cancel_in_start(edit bus: Bus) {
  while bus.masters[us].pins().data { bus.tick() }
  bus.masters[us].cancel()
}

test "a start that's canceled is followed by its address" {
  var bus = sensor_bus()
  (address, traffic, reason) =
    each((u8(sensor), "S 90+ P", Reason.canceled), (0x49, "S 92- P", :no_answer))
  bus.masters[us].begin(write(address, [0, 7]))
  cancel_in_start(edit bus)
  expect transaction_failure(edit bus) == Failure { reason, message: 0, bytes: 0 }
  expect bus.trace.decode() == traffic and bus.lines == released
}

test "an empty write that's canceled in its start succeeds" {
  var bus = canceled_before("S", write(sensor, []))
  expect bus.finish(us) is not none and bus.trace.decode() == "S 90+ P"
}

test "a read that's canceled in its repeated start gives back one byte, within 300 µs" {
  var bus = sensor_bus()
  size = each(1, 2)
  bus.masters[us].begin(read_from(sensor, 1, size))
  tick_until(edit bus, "S 90+ 01+")
  cancel_in_start(edit bus)
  began = bus.ticks
  if size == 1 {
    expect bus.finish(us) is some(bytes) and bytes == [0x14]
  } else {
    expect transaction_failure(edit bus) == canceled_at(1, 1, [0x14])
  }

  expect bus.trace.decode() == "S 90+ 01+ S 91+ 14- P" and bus.ticks - began <= 300
}

test "a start that's canceled doesn't beat a rival that wins on its address" {
  var bus =
    bus_with([Device(sensor, readings), Device.memory(small_chip, 3ms)], default_waits, masters: 2)
  bus.masters[us].begin(write(0x50, [0, 7]))
  bus.masters[rival].begin(write(sensor, [0, 9]))
  cancel_in_start(edit bus)
  expect transaction_failure(edit bus)
    == Failure { reason: :lost_arbitration, message: 0, bytes: 0 }
  expect bus.finish(rival) is not none and bus.trace.decode() == "S 90+ 00+ 09+ P"
}

test "a cancel between two messages fails at the second" {
  var bus = canceled_before("S 90+ 01+", read_from(sensor, 1, 2))
  expect transaction_failure(edit bus) == canceled_at(1, 0)
  expect bus.trace.decode() == "S 90+ 01+ P"
}

test "a canceled read leaves the first byte that it can unacknowledged, and keeps it" {
  var bus = canceled_before(each("S (1)", "S 91+", "S 91+ (8)"), [Message.reading(sensor, 3)])
  expect transaction_failure(edit bus) == canceled_at(0, 1, [0x0a])
  expect bus.trace.decode() == "S 91+ 0a- P"

  bus = canceled_before("S 91+ 0a+", [Message.reading(sensor, 3)])
  expect transaction_failure(edit bus) == canceled_at(0, 2, [0x0a, 0x14])
  expect bus.trace.decode() == "S 91+ 0a+ 14- P"
}

test "a read that's canceled once its last byte has to come succeeds" {
  var bus = canceled_before("S 91+ 0a+", [Message.reading(sensor, 2)])
  expect bus.finish(us) is some(bytes) and bytes == [0x0a, 0x14]
}

test "a canceled transaction waits for a held clock, and then stops" {
  var bus = bus_with([Device(sensor, readings, standard, 5000, each(Holds.all))], default_waits)
  bus.masters[us].begin(write(sensor, [0, 1, 2, 3]))
  tick_until(edit bus, "S 90+ 00+ (3)")
  bus.masters[us].cancel()
  expect transaction_failure(edit bus) == canceled_at(0, 2)
  expect bus.trace.decode() == "S 90+ 00+ 01+ P"
  expect_legal_timing(bus)
}

test "a clock that's held for too long ends it just as it would have anyway" {
  var plain = bus_with([Device(sensor, readings)])
  plain.masters[us].begin(read_from(sensor, 1, 2))
  tick_until_just_before(edit plain, each("S", "S 90+", "S 90+ 01+", "S 90+ 01+ S 91+ (8)"))
  var bus = copy plain
  bus.masters[us].cancel()
  while plain.masters[us].is_running() {
    expect bus.masters[us].is_running()
    plain.tick(clock_low)
    bus.tick(clock_low)
  }

  failure = transaction_failure(edit bus)
  expect failure == transaction_failure(edit plain) and failure?.reason == :clock_held
  expect bus.ticks == plain.ticks
}

test "a wait that's canceled just before it would have failed keeps that reason" {
  (fault, reason) = each((clock_low, Reason.clock_held), (data_low, Reason.data_stuck))
  var running = bus_with([]), reasons = List<Reason>()
  running.masters[us].begin(write(sensor, []))
  while running.masters[us].is_running() {
    var bus = copy running
    running.tick(fault)
    bus.masters[us].cancel()
    failure = transaction_failure(edit bus, fault) else panic("the transaction didn't fail")
    reasons.push(failure.reason)
    expect reasons.last() == reason or reasons.last() == :canceled
  }

  reasons.dedup()
  expect reasons == [:canceled, reason]
}

// Begins a write on wires whose clock changes at every tick, and cancels it after this many ticks.
// Returns how it failed, and how many ticks it took.
fn canceled_on_a_busy_bus(canceled_after: Int?) -> (Failure, Int) {
  var master = Master(Timing(1000, [standard], Patience { turn: 2ms })), ticks = 0
  master.begin(write(sensor, [0, 7]))
  while master.is_running() {
    if ticks == canceled_after { master.cancel() }
    expect master.tick(Lines { clock: ticks % 2 == 1, data: true }) == released
    ticks += 1
  }

  _ = master.finish() catch failure { return (failure, ticks) }
  panic("the write didn't fail")
}

test "a wait for a busy bus that's canceled just before it would have failed keeps that reason" {
  (failure, ticks) = canceled_on_a_busy_bus(none)
  expect failure == Failure { reason: :bus_busy, message: 0, bytes: 0 }
  expect canceled_on_a_busy_bus(ticks - 1) == (failure, ticks)
  expect canceled_on_a_busy_bus(ticks - 2) == (canceled_at(0, 0), ticks - 1)
}

test "whenever freeing a line is canceled, no more pulses begin, and the next one frees it" {
  var running = bus_with([Device(sensor, [0, 0x14])])
  running.masters[us].begin([Message.reading(sensor, 1)])
  tick_until(edit running, "S (8)")
  for _ in 0..8 { running.tick() }
  running.reset_master(us)
  running.start_recording()
  running.masters[us].begin(write(sensor, [0, 7]))
  while running.masters[us].pins().data {
    var bus = copy running
    pulses = times_of(bus, :clock_fell)
    running.tick()
    bus.masters[us].cancel()
    expect transaction_failure(edit bus) == canceled_at(0, 0)
    expect times_of(bus, :clock_fell) == pulses and times_of(bus, :start).is_empty()
    expect bus.run(us, read_from(sensor, 0, 2)) == [0, 0x14]
    expect_legal_timing(bus)
  }

  expect times_of(running, :clock_fell).size == 9
}

test "a canceled write whose stop is stuck says so" {
  var bus = sensor_bus()
  bus.masters[us].begin(write(sensor, [0, 0, 0, 0]))
  tick_until(edit bus, "S 90+")
  for _ in 0..150 { bus.tick(data_low) }
  bus.masters[us].cancel()
  expect transaction_failure(edit bus, data_low)
    == Failure { reason: :data_stuck, message: 0, bytes: 2 }
}

test "a cancel's ending that's stuck leaves a restraint, unless a device may be sending" {
  (traffic, pulses) = each(
    ("S", 1),
    ("S 90+", 1),
    ("S 90+ 01+", 1),
    ("S 90+ 01+ S", 1),
    ("S 90+ 01+ S 91+ 14-", 9),
    ("S 90+ 01+ S 91+ 14- S", 1),
  )

  var bus = canceled_before(traffic, read_from(sensor, 1, 1) + write(sensor, [0]))

  // After a start, it's the address's first bit that meets the fault.
  expected: Reason = if traffic.ends_with("S") { :lost_arbitration } else { :data_stuck }
  expect transaction_failure(edit bus, data_low)?.reason == expected
  bus.start_recording()
  bus.masters[us].begin(write(sensor, [0]))
  expect transaction_failure(edit bus, data_low)?.reason == :data_stuck
  expect times_of(bus, :clock_fell).size == pulses
  expect bus.run(us, read_from(sensor, 0, 4)) == readings
}

test "whenever it's canceled in step with a rival, the rival is unharmed or knows that it lost" {
  var running = Bus(1000, [Device(sensor, readings)])
  (our_tick, their_tick) = each((u32(1000), u32(1000)), (1000, 3000), (3000, 1000))
  _ = running.add_master(short_waits, our_tick)
  _ = running.add_master(short_waits, their_tick)
  for _ in 0..300 { running.tick() }
  running.start_recording()

  // On unequal timers, the slower would lose at a repeated start even with no cancel.
  (message, whole) = each(
    (Message.writing(sensor, [0, 0x81]), "S 90+ 00+ 81+ P"),
    (Message.reading(sensor, 3), "S 91+ 0a+ 14+ 1e- P"),
  )

  for master in [us, rival] { running.masters[master].begin([message]) }
  while running.masters[us].is_running() {
    var bus = copy running
    running.tick()
    has_started = not times_of(bus, :start).is_empty()
    bus.masters[us].cancel()
    theirs = bus.finish(rival) catch Failure { reason: :lost_arbitration, .. } { none }
    ours = bus.finish(us) catch failure {
      is_beaten = has_started and theirs is not none
      expect failure.reason == if is_beaten { :lost_arbitration } else { :canceled }
      none
    }

    for received in [ours, theirs] {
      expect received is not some(bytes) or bytes == readings[..if message.is_read { 3 } else { 0 }]
    }

    // The rival only loses to our stop, and then the device has taken nothing but whole bytes.
    traffic = bus.trace.decode()
    expect (theirs is none) == (traffic != whole)
    expect traffic.ends_with(" P") and whole.starts_with(traffic.trim_suffix("P"))
    first = if traffic.contains("81+") { u8(0x81) } else { 0x0a }
    expect bus.run(us, read_from(sensor, 0, 4)) == [first] + readings[1..]
    expect_legal_timing(bus)
  }
}
