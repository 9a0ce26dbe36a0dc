// A bus whose master is about to write 0x11 and 0x22, with the start still to come.
fn bus_about_to_write() -> Bus {
  var bus = Bus(1000, [Device(0x50, [0, 0])])
  _ = bus.add_master(Patience { quiet: 100us })
  bus.masters[0].begin([Message.writing(0x50, [0, 0x11, 0x22])])
  bus
}

// Ticks until the wires have newly come to these levels this many times.
fn tick_to(edit bus: Bus, lines: Lines, times: Int) {
  for _ in 0..times {
    while bus.lines == lines { bus.tick() }
    while bus.lines != lines { bus.tick() }
  }
}

const zero_bit = Lines { clock: true, data: false }

test "a recording that begins under a zero shows no start, and no bytes that weren't sent" {
  var bus = bus_about_to_write()
  tick_to(edit bus, zero_bit, 2)
  bus.start_recording()
  _ = bus.finish(0)
  expect bus.trace.decode() == "(34) P"
}

test "a recording that begins late in a low pulse doesn't measure it as a short one" {
  var bus = bus_about_to_write()
  tick_to(edit bus, Lines { clock: false, data: true }, 1)
  for _ in 0..3 { bus.tick() }
  bus.start_recording()
  _ = bus.finish(0)
  expect bus.trace.shortest(:clock_fell, :clock_rose) == 6
}

test "a device that's plugged in under a zero doesn't take the next byte for its address" {
  var bus = Bus(1000, [Device(0x50, [0, 0, 0])])
  _ = bus.add_master()
  bus.masters[0].begin([Message.writing(0x50, [0, 0xa2, 0, 0x77])])

  // That's the start, then seven zeros with the address, and nine up to 0xa2.
  tick_to(edit bus, zero_bit, 17)
  bus.devices.push(Device(0x51, [1]))
  _ = bus.finish(0)
  expect bus.devices.map(each => each.registers) == [[0xa2, 0, 0x77], [1]]
}
