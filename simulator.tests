import ./twowire { Edge }

// A bus whose master is about to write 0x11 and 0x22, with the start still to come.
fn bus_about_to_write() -> Bus {
  var bus = Bus(1000, [Device(0x50, [0, 0])])
  _ = bus.add_master(Patience { quiet: 100us })
  bus.masters[0].begin([Message.writing(0x50, [0, 0x11, 0x22])])
  bus
}

// Ticks until the wires have newly come to these levels this many times.
fn tick_to(edit bus: Bus, lines: Lines, times: Int) {
  for _ in 0..times {
    while bus.lines == lines { bus.tick() }
    while bus.lines != lines { bus.tick() }
  }
}

const zero_bit = Lines { clock: true, data: false }

test "a recording that begins under a zero shows no start, and no bytes that weren't sent" {
  var bus = bus_about_to_write()
  tick_to(edit bus, zero_bit, 2)
  bus.start_recording()
  _ = bus.finish(0)
  expect bus.trace.decode() == "(34) P"
}

test "a recording that begins late in a low pulse doesn't measure it as a short one" {
  var bus = bus_about_to_write()
  tick_to(edit bus, Lines { clock: false, data: true }, 1)
  for _ in 0..3 { bus.tick() }
  bus.start_recording()
  _ = bus.finish(0)
  expect bus.trace.shortest(:clock_fell, :clock_rose) == 6
}

test "a device that's plugged in under a zero doesn't take the next byte for its address" {
  var bus = Bus(1000, [Device(0x50, [0, 0, 0])])
  _ = bus.add_master()
  bus.masters[0].begin([Message.writing(0x50, [0, 0xa2, 0, 0x77])])

  // That's the start, then seven zeros with the address, and nine up to 0xa2.
  tick_to(edit bus, zero_bit, 17)
  bus.devices.push(Device(0x51, [1]))
  _ = bus.finish(0)
  expect bus.devices.map(each => each.registers) == [[0xa2, 0, 0x77], [1]]
}

// Takes a copy of the bus before each tick of a transaction. The write has bytes that would address
// a device at 0x51, and the read follows a repeated start.
fn moments(first: u8, second: u8) -> List<Bus> {
  var bus = Bus(2500, [Device(0x50, [0, 0, 0, 0])]), copies = List<Bus>()
  _ = bus.add_master(Patience { quiet: 0s })
  bus.start_recording()
  bus.masters[0].begin([
    Message.writing(0x50, [0, first, 0xa2, 0, second]),
    Message.reading(0x50, 1),
  ])
  while bus.masters[0].is_running() {
    copies.push(copy bus)
    bus.tick()
  }

  copies
}

fn finished(take bus: Bus) -> Bus {
  var rest = bus
  _ = rest.finish(0)
  rest
}

test "a recording shows only what happened, whenever it begins" {
  buses = moments(each(u8(0), 0x55), 0xff)
  whole = finished(buses[0]).trace
  for at in 0..buses.size {
    var bus = buses[at]
    bus.start_recording()
    late = finished(bus).trace

    // It can only count the pulses before its first start or stop.
    traffic = late.decode()
    decoded = if traffic.starts_with("(") { traffic.cut(' ').1 else "" } else { traffic[..] }
    expect decoded.is_empty() or decoded.starts_with("S") or decoded == "P"
    expect whole.decode().ends_with(decoded)
    expect late.draw(0, late.ticks) == whole.draw(at, whole.ticks)
    for from in Edge.all {
      for to in Edge.all {
        if late.shortest(from, to) is some(gap) {
          expect whole.shortest(from, to) is some(least) and gap >= least
        }
      }
    }
  }
}

test "a device that isn't addressed changes nothing, whenever it's plugged in" {
  buses = moments(each(u8(0), 0xa3, 0xd1), 0x77)
  traffic = finished(buses[0]).trace.decode()
  for at in 0..buses.size {
    var bus = buses[at]
    bus.devices.push(Device(0x51, [1]))
    plugged = finished(bus)
    expect plugged.trace.decode() == traffic and plugged.devices[1].registers == [1]
  }
}
