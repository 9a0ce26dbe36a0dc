// Requests to a memory chip, while a fault pulls a line low or the master is reset.

import ../simulator { Bus, Device, Holds }
import ../twowire { Chip, Patience, RequestFailure, released, standard }
import ./helpers {
  answered, blank, bus_with, clock_low, count_pulses, data_low, default_waits, request_failure,
  rival, small_chip, tick_until, twelve, us,
}

// Returns a bus on which our write has got this far into its second page.
fn bus_in_second_page(traffic: Str, save_time: Duration) -> Bus {
  var bus = bus_with([Device.memory(small_chip, save_time)], default_waits)
  bus.masters[us].begin_write(small_chip, 6, twelve)
  while not bus.trace.decode().ends_with(traffic) {
    before = bus.lines
    while bus.lines == before {
      expect bus.masters[us].is_running()
      bus.tick()
    }
  }

  bus
}

test "a page whose stop is stuck isn't saved, and later requests share one freeing pulse" {
  var bus = bus_in_second_page("09+ 0a+", 3ms)
  expect request_failure(edit bus, data_low)
    == RequestFailure { reason: :data_stuck, acknowledged: 10, saved: 2 }
  for pulses in [1, 0, 0] {
    bus.masters[us].begin_write(small_chip, 6, twelve)
    expect count_pulses(edit bus, :end, data_low) == pulses
    expect request_failure(edit bus) == RequestFailure { reason: :data_stuck }
  }

  bus.write_chip(us, small_chip, 6, twelve)
  expect bus.devices[0].registers == blank(6) + twelve + blank(238)
}

test "a try has its own nine pulses, and stuck data isn't tried again" {
  var bus = bus_with([Device.memory(small_chip, 3ms)], default_waits)
  bus.masters[us].begin_write(small_chip, 6, twelve)
  while answered(bus).is_empty() or bus.devices[0].save_count == 0 { bus.tick() }
  expect count_pulses(edit bus, :end, data_low) == 9
  expect request_failure(edit bus) == RequestFailure { reason: :data_stuck, acknowledged: 2 }
}

test "a try that a fault cuts off in its address is made again, under the restraint" {
  var bus = bus_with([Device.memory(small_chip, 3ms)], default_waits)
  bus.masters[us].begin_write(small_chip, 6, twelve)
  while bus.lines.clock { bus.tick() }
  expect count_pulses(edit bus, :end, data_low) == 1
  expect request_failure(edit bus) == RequestFailure { reason: :data_stuck }
}

test "a chip that begins to save as a fault goes, during the next request, is waited for" {
  var bus = bus_in_second_page("08+ 03+ 04+", 5ms)
  expect request_failure(edit bus, data_low)
    == RequestFailure { reason: :lost_arbitration, acknowledged: 4, saved: 2 }
  bus.masters[us].begin_read(small_chip, 6, 5)
  for _ in 0..each(0, 1, 500, 990) { bus.tick(data_low) }
  expect bus.finish_request(us) is some(bytes) and bytes == [1, 2, 3, 4, 0xff]
}

test "a chip that begins to save as a fault goes is waited for by a master that was reset" {
  var bus = bus_with([Device.memory(small_chip, 5ms)], default_waits)
  bus.masters[us].begin_write(small_chip, 0, [1, 2])
  tick_until(edit bus, "S a0+ 00+ 01+ 02+")
  expect request_failure(edit bus, data_low)?.reason == :data_stuck
  bus.reset_master(us)
  bus.masters[us].begin_read(small_chip, 0, 2)
  for _ in 0..500 { bus.tick(data_low) }
  expect bus.finish_request(us) is some(bytes) and bytes == [1, 2]
}

const tiny_chip = Chip(0x50, 8, 2, :one_byte, 200us)

// Returns a bus on which we've begun to write each kind of bytes at offset 3, and those bytes. The
// chip takes all of its write time.
fn each_writing_bus() -> (Bus, [u8; 3]) {
  bytes = each([u8(0), 0, 0], [0x55, 0xfe, 0x81])
  (stretch_ticks, holds) = each((0, Holds.after_byte), (5, :before_acknowledgment))
  var bus = Bus(2500, [Device.memory(tiny_chip, 200us, standard, stretch_ticks, holds)])
  _ = bus.add_master(Patience { stretch: 100us, quiet: 50us })
  bus.masters[us].begin_write(tiny_chip, 3, bytes)
  (bus, bytes)
}

test "whenever a line sticks low, the write ends, what's saved is in the chip, and a retry works" {
  fault = each(data_low, clock_low)
  (begun, bytes) = each_writing_bus()
  var healthy = copy begun
  while healthy.masters[us].is_running() {
    var bus = copy healthy
    healthy.tick()
    saved = request_failure(edit bus, fault)?.saved else bytes.size
    expect bus.masters[us].pins() == released
    expect bus.devices[0].registers[3..3 + saved] == bytes[..saved]
    for _ in 0..2 {
      bus.masters[us].begin_write(tiny_chip, 3, bytes)
      expect request_failure(edit bus, fault)?.saved == 0
    }

    bus.write_chip(us, tiny_chip, 3, bytes)
    expect bus.devices[0].registers == blank(3) + bytes + blank(2)
  }
}

test "whenever a line is pulled low for a moment, what's saved is in the chip" {
  (fault, ticks) = (each(data_low, clock_low), each(1, 7))
  (begun, bytes) = each_writing_bus()
  var healthy = copy begun
  while healthy.masters[us].is_running() {
    var bus = copy healthy
    healthy.tick()
    for _ in 0..ticks { bus.tick(fault) }
    saved = request_failure(edit bus)?.saved else bytes.size
    expect bus.devices[0].registers[3..3 + saved] == bytes[..saved]
  }
}

test "whenever a line sticks as a write is canceled, :canceled means that the chip has its bytes" {
  (fault, delay) = (each(data_low, clock_low), each(0, 5, 40))
  (begun, bytes) = each_writing_bus()
  var healthy = copy begun
  while healthy.masters[us].is_running() {
    var bus = copy healthy
    healthy.tick()
    bus.masters[us].cancel()
    for _ in 0..delay { bus.tick() }
    failure = request_failure(edit bus, fault) else continue
    if failure.reason != :canceled { continue }
    kept = bytes[..failure.acknowledged]
    expect bus.devices[0].registers == blank(3) + kept + blank(5 - kept.size)
  }
}

test "whenever the data sticks in a read that's then canceled, :canceled comes with no wrong byte" {
  delay = each(0, 20, 60, 120)
  var healthy = Bus(2500, [Device.memory(tiny_chip, 200us)])
  _ = healthy.add_master(Patience { quiet: 50us })
  healthy.masters[us].begin_read(tiny_chip, 0, 5)
  while healthy.masters[us].is_running() {
    var bus = copy healthy
    healthy.tick()
    for _ in 0..delay { bus.tick(data_low) }
    bus.masters[us].cancel()
    failure = request_failure(edit bus, data_low) else continue
    expect failure.reason != :canceled or failure.received == blank(failure.received.size)
  }
}

test "whenever a fault that held back a write's stop goes, any master waits for the chip" {
  chip = Chip(0x50, 8, 2, :one_byte, 500us)
  var faulty = bus_with([Device.memory(chip, 500us)], default_waits, masters: 2, tick_ns: 2500)
  (writer, is_reset) = each((us, false), (us, true), (rival, false))
  faulty.masters[writer].begin_write(chip, 0, [1, 2])
  tick_until(edit faulty, "S a0+ 00+ 01+ 02+")
  while faulty.masters[writer].is_running() { faulty.tick(data_low) }
  expect faulty.finish_request(writer) fails RequestFailure { reason: :data_stuck, .. }
  if is_reset { faulty.reset_master(us) }
  faulty.masters[us].begin_read(chip, 0, 2)
  while faulty.masters[us].is_running() {
    var bus = copy faulty
    faulty.tick(data_low)
    bus.tick()

    // The fault may have outlasted the freeing pulses.
    if not bus.masters[us].is_running() { continue }
    expect bus.finish_request(us) is some(bytes) and bytes == bus.devices[0].registers[..2]
  }
}

test "whenever the master is reset in a write, its next requests free the line and succeed" {
  (begun, bytes) = each_writing_bus()
  var healthy = copy begun
  while healthy.masters[us].is_running() {
    var bus = copy healthy
    healthy.tick()
    bus.reset_master(us)
    bus.write_chip(us, tiny_chip, 3, bytes)
    expect bus.read_chip(us, tiny_chip, 0, 8) == blank(3) + bytes + blank(2)
  }
}
