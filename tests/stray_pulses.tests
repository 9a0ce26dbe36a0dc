// A restraint during which a rival or a fault pulses the clock.

import ../simulator { Bus, Device }
import ../twowire { Failure, Message }
import ./helpers {
  bus_with, clock_low, data_low, default_waits, read_from, readings, retry_while_stuck, rival,
  sensor, tick_until, transaction_failure, us, write,
}

test "the bus works once a fault has gone, after retries by us and by a rival that had lost" {
  (ours, theirs) = (write(sensor, [2, 7]), write(0x49, [0, 9]))
  var bus = bus_with([Device(sensor, readings), Device(0x49, [0])], default_waits, masters: 2)
  bus.masters[us].begin(ours)
  bus.masters[rival].begin(theirs)
  tick_until(edit bus, "S 90+")
  expect transaction_failure(edit bus, data_low)?.reason == :lost_arbitration
  expect bus.finish(rival) fails Failure { reason: :lost_arbitration, .. }
  for _ in 0..each(1, 50) {
    _ = retry_while_stuck(edit bus, us, ours)
    _ = retry_while_stuck(edit bus, rival, theirs)
  }

  expect bus.devices[0].registers == readings
  _ = bus.run(us, ours)
  _ = bus.run(rival, theirs)
  expect bus.devices[0].registers == [0x0a, 0x14, 0x07, 0x28] and bus.devices[1].registers == [9]
}

test "the bus works once a fault has gone that pulled the clock after our retry" {
  ours = write(sensor, [2, 7])
  var bus = bus_with([Device(sensor, readings)], default_waits)
  bus.masters[us].begin(ours)
  tick_until(edit bus, "S 90+")
  expect transaction_failure(edit bus, data_low)?.reason == :lost_arbitration
  expect retry_while_stuck(edit bus, us, ours) == 1
  for _ in 0..10 { bus.tick(data_low.joined(clock_low)) }
  _ = bus.run(us, ours)
  expect bus.devices[0].registers == [0x0a, 0x14, 0x07, 0x28]
}

// The fault, which is holding the data low, pulls the clock too.
fn stray_pulse(edit bus: Bus, ticks: Size = 6) {
  for _ in 0..ticks { bus.tick(data_low.joined(clock_low)) }
  bus.tick(data_low)
}

type Zeros = Int where 0 <= it <= 8

// Returns a bus on which a fault has cut off our write to register 0, after this many of its bits,
// or at the stop. The rival either was in step with us, or had lost in its address.
fn cut_off_after(zeros: Zeros, is_in_step: Bool) -> Bus {
  var bus = bus_with([Device(sensor, readings)], masters: 2)
  ours = write(sensor, [0, u8(0x80 >> zeros)])
  bus.masters[us].begin(ours)
  bus.masters[rival].begin(if is_in_step { ours } else { [Message.reading(sensor, 1)] })
  tick_until(edit bus, "S 90+")
  expect transaction_failure(edit bus, data_low) is not none
  expect bus.masters[rival].finish() fails Failure { .. }
  bus
}

// If the fault went now, either master's next transaction would have to work.
fn expect_to_recover(bus: Bus) {
  for master in [us, rival] {
    var mended = copy bus
    expect mended.run(master, read_from(sensor, 0, 4)) == mended.devices[0].registers
  }
}

test "after any stray pulses, two masters' retries store no further byte, and then the bus works" {
  var bus = cut_off_after(each(0..=8), each(false, true))
  for strays in [each(0..=10), each(0..=9)] {
    for _ in 0..strays { stray_pulse(edit bus) }
    before = copy bus.devices[0].registers
    for master in [us, rival, us] { _ = retry_while_stuck(edit bus, master, write(sensor, [])) }
    expect bus.devices[0].registers[1..] == before[1..]
  }

  expect_to_recover(bus)
}

test "once its own pulses are spent, a master only makes another to end an acknowledgment" {
  var bus = cut_off_after(0, false)
  expect retry_while_stuck(edit bus, us, write(sensor, [])) == 1
  for _ in 0..each(1..=20) { stray_pulse(edit bus) }
  is_acknowledging = bus.trace.decode().ends_with("(8)")
  expect retry_while_stuck(edit bus, us, write(sensor, [])) == if is_acknowledging { 1 } else { 0 }
  expect retry_while_stuck(edit bus, us, write(sensor, [])) == 0
}

test "stray pulses leave a master its own, unless that would complete a byte" {
  var bus = cut_off_after(0, false)
  for _ in 0..each(1..=20) { stray_pulse(edit bus) }
  is_in_eighth_bit = bus.trace.decode().ends_with("(7)")
  expect retry_while_stuck(edit bus, us, write(sensor, [])) == if is_in_eighth_bit { 0 } else { 1 }
  expect retry_while_stuck(edit bus, us, write(sensor, [])) == 0
}

test "a fault that begins under a high clock is a start, and a general call after it is ended" {
  var bus = bus_with([Device(sensor, readings), Device(0, [1])], masters: 2)
  bus.masters[us].begin(write(sensor, [0, 0xff]))
  tick_until(edit bus, "S 90+ 00+ (3)")
  while not bus.lines.clock { bus.tick() }
  expect transaction_failure(edit bus, data_low)?.reason == :lost_arbitration
  expect retry_while_stuck(edit bus, us, write(sensor, [])) == 1
  for _ in 0..each(1..=20) { stray_pulse(edit bus) }
  expect_to_recover(bus)
}

type Ticks = Int where 1 <= it <= 12

// These can overlap, so that a stray pulse ends a freeing pulse early.
type Event = pulse(Ticks) | wait(Ticks) | our_retry | their_retry | until_a_pulse

test "however stray pulses and retries overlap, the bus works once the fault has gone" (
  zeros: Zeros,
  is_in_step: Bool,
  events: List<Event>,
) {
  var bus = cut_off_after(zeros, is_in_step)
  for event in events {
    match event {
      :pulse(ticks) => stray_pulse(edit bus, ticks)
      :wait(ticks) => for _ in 0..ticks { bus.tick(data_low) }
      :our_retry | :their_retry => {
        edit master = bus.masters[if event == :our_retry { us } else { rival }]
        _ = master.finish() catch Failure { reason: :data_stuck, .. } { none }
        if not master.is_running() { master.begin(write(sensor, [])) }
      }
      :until_a_pulse => while bus.lines.clock and is_busy(bus) { bus.tick(data_low) }
    }
  }

  while is_busy(bus) { bus.tick(data_low) }
  for edit master in bus.masters {
    _ = master.finish() catch Failure { reason: :data_stuck, .. } { none }
  }

  expect_to_recover(bus)
}

fn is_busy(bus: Bus) -> Bool { bus.masters.any(master => master.is_running()) }
