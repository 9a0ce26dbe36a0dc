// A tour of the package, on simulated wires that tick every microsecond.

import twowire { Message, fast, standard }
import twowire/simulator { Bus, Device }

const memory = 0x50
const sensor = 0x48

// The sensor is the slower of the two, and also holds the clock after each byte.
fn board() -> Bus {
  Bus(1000, [
    Device(memory, [0, 0, 0], fast),
    Device(sensor, [0x15, 0x80], standard, stretch_ticks: 25),
  ])
}

fn read_sensor() -> List<Message> { [Message.writing(sensor, [0]), Message.reading(sensor, 2)] }

fn print_outcome(edit bus: Bus, master: Size) {
  received = bus.finish(master) catch failure {
    Console.print("  master {master} failed: {failure}")
    return
  }

  bytes = received else panic("the master had a transaction")
  Console.print("  master {master} succeeded, and read {bytes.map(byte => Int(byte))}")
}

fn begin_scene(edit bus: Bus, title: Str) {
  Console.print(title)
  bus.start_recording()
}

fn print_traffic(bus: Bus) { Console.print("  on the wires: {bus.trace.decode()}\n") }

fn main() {
  var bus = board()
  first = bus.add_master()
  second = bus.add_master()

  begin_scene(edit bus, "A write that only partly fits")
  bus.masters[first].begin([Message.writing(memory, [1, 0xaa, 0xbb, 0xcc])])
  print_outcome(edit bus, first)
  print_traffic(bus)

  begin_scene(edit bus, "A sensor that holds the clock")
  bus.masters[first].begin(read_sensor())
  print_outcome(edit bus, first)
  Console.print(bus.trace.draw(40, 136))
  print_traffic(bus)

  begin_scene(edit bus, "Two masters that start together")
  bus.masters[first].begin([Message.writing(memory, [0, 1])])
  bus.masters[second].begin(read_sensor())
  print_outcome(edit bus, first)
  print_outcome(edit bus, second)
  print_traffic(bus)

  begin_scene(edit bus, "A reset in the middle of a read leaves the data line stuck")
  bus.masters[first].begin([Message.writing(memory, [0]), Message.reading(memory, 1)])
  for _ in 0..360 { bus.tick() }
  bus.reset_master(first)
  bus.masters[first].begin(read_sensor())
  print_outcome(edit bus, first)
  Console.print(bus.trace.draw(1350, 1440))
  print_traffic(bus)
}
