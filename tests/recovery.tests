import ../simulator { Bus, Device, Holds, Saves }
import ../twowire { Failure, Message, TickNs, released, standard }
import ./helpers {
  bus_with, clock_low, data_low, expect_legal_timing, read_from, rival, short_waits, tick_until,
  transaction_failure, us, write,
}

// The worst case: the device has yet to acknowledge its address and send eight zeros.
fn stuck_bus(tick_ns: TickNs = 1000) -> Bus {
  var bus = bus_with([Device(0x50, [0, 0x42])], tick_ns: tick_ns)
  bus.masters[us].begin([Message.reading(0x50, 1)])
  tick_until(edit bus, "S (8)")
  bus.reset_master(us)
  for _ in 0..5 { bus.tick() }
  expect bus.lines == data_low
  bus.start_recording()
  bus
}

test "a device that a reset left sending zeros is pulsed free" {
  var bus = stuck_bus()
  expect bus.run(us, read_from(0x50, 1, 1)) == [0x42]
  expect bus.trace.decode() == "(8) S a0+ 01+ S a1+ 42- P"
  expect_legal_timing(bus)
}

// A coarse tick rounds a high pulse up to all that a start needs before it.
test "the start after a freeing pulse keeps its distance, even when the tick is fine" {
  var bus = stuck_bus(100)
  expect bus.run(us, read_from(0x50, 1, 1)) == [0x42]
  expect_legal_timing(bus)
}

test "a transaction has all nine pulses, even if the one before it used some" {
  var bus = bus_with([Device(0x50, [1])])
  bus.masters[us].begin(write(0x50, []))
  while bus.lines.clock { bus.tick(data_low) }
  expect bus.finish(us) is not none
  bus.start_recording()
  bus.masters[us].begin(write(0x50, []))
  expect transaction_failure(edit bus, data_low)?.reason == :data_stuck
  expect bus.trace.changes.count(change => not change.lines.clock) == 9
}

test "two masters can free the line together" {
  var bus = stuck_bus()
  _ = bus.add_master(short_waits)
  for _ in 0..200 { bus.tick() }
  for master in [us, rival] { bus.masters[master].begin(write(0x50, [1, 7])) }
  expect bus.finish(us) is not none and bus.finish(rival) is not none
  expect bus.devices[0].registers == [0, 7]
  expect_legal_timing(bus)
}

test "after a reset at any tick, the next transaction works, and nothing stray was written" {
  pattern = each(u8(0), 0x55, 0xaa, 0xfe)
  (stretch_ticks, holds) =
    each((0, Holds.after_byte), (20, :after_byte), (20, :before_acknowledgment), (9, :every_bit))
  var bus = bus_with([
    Device(0x50, [pattern, pattern, 1, 1], standard, stretch_ticks, holds, each(Saves.all)),
  ])
  bus.masters[us].begin(read_from(0x50, 0, 2) + write(0x50, [2, pattern, pattern]))
  while bus.masters[us].is_running() {
    bus.tick()
    var after_reset = copy bus
    after_reset.reset_master(us)

    // A device that's acknowledging the next tick has already been sent its whole byte.
    after_reset.tick()

    // If the floating pins made a stop, the device sees it a tick later, and saves what it has.
    if after_reset.devices[0].saves == :at_stop { after_reset.tick() }
    registers = copy after_reset.devices[0].registers
    expect registers.all(byte => byte == pattern or byte == 1)
    expect after_reset.run(us, read_from(0x50, 0, 4)) == registers
  }
}

test "a write that a reset cut off isn't saved by freeing the line" {
  var bus = bus_with([Device(0x50, [1, 2], saves: :at_stop)])
  bus.masters[us].begin(write(0x50, [0, 7, 8]))
  tick_until(edit bus, "S a0+ 00+ 07+ (8)")
  bus.reset_master(us)
  expect bus.run(us, read_from(0x50, 0, 2)) == [1, 2]
  expect bus.trace.decode() == "S a0+ 00+ 07+ 08+ S a0+ 00+ S a1+ 01+ 02- P"
}

test "a reset that lets go of a zero under a high clock is itself a stop" {
  var bus = bus_with([Device(0x50, [1, 2], saves: :at_stop)])
  bus.masters[us].begin(write(0x50, [0, 7, 8]))
  tick_until(edit bus, "S a0+ 00+ 07+")
  while not bus.lines.clock { bus.tick() }
  bus.reset_master(us)
  expect bus.run(us, read_from(0x50, 0, 2)) == [7, 2]
  expect bus.trace.decode().starts_with("S a0+ 00+ 07+ P S")
}

test "a line that never comes free gets nine pulses for each transaction, and no more" {
  var bus = bus_with([Device(0x50, [1])])
  for attempt in 1..=2 {
    bus.masters[us].begin(write(0x50, [0, 2]))
    expect transaction_failure(edit bus, data_low)
      == Failure { reason: :data_stuck, message: 0, bytes: 0 }
    expect bus.trace.changes.count(change => not change.lines.clock) == 9 * attempt
    expect bus.masters[us].pins() == released
  }

  expect_legal_timing(bus)
  expect bus.run(us, read_from(0x50, 0, 1)) == [1]
}

test "a line that comes free under a high clock isn't a failure" {
  var bus = bus_with([Device(0x50, [1])])
  bus.masters[us].begin(read_from(0x50, 0, 1))
  while bus.lines.clock { bus.tick(data_low) }
  while not bus.lines.clock { bus.tick(data_low) }
  expect bus.finish(us) is some(bytes) and bytes == [1]
}

test "a clock that's held while the line is being freed is reported as held" {
  var bus = stuck_bus()
  bus.masters[us].begin(write(0x50, []))
  while bus.lines.clock { bus.tick() }
  expect transaction_failure(edit bus, clock_low)?.reason == :clock_held
}
