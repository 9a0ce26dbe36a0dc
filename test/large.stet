// Overfills a 1 MiB memory, which is four times the largest common chip, and reads it all back.

import twowire { Failure, Message, fast_plus }
import twowire/simulator { Bus, Device }

const size = 1 << 20

fn main() {
  var bus = Bus(500, [Device(0x50, List.filled(size, u8(0)), fast_plus)])
  master = bus.add_master()
  contents = List.filled_by(size, at => u8(at % 251))
  began = Clock.monotonic()

  var acknowledged = 0
  _ = bus.run(master, [
    Message.writing(0x50, concat([[u8(0)], contents, "too much"])),
  ]) catch Failure { reason: :refused, bytes, .. } {
    acknowledged = bytes
    []
  }

  if acknowledged != 1 + size { panic("the write reported {acknowledged} bytes") }
  received = bus.run(master, [Message.writing(0x50, [0]), Message.reading(0x50, size)])
  if received != contents {
    panic("the bytes that were read aren't those that were written")
  }

  Console.print("{bus.ticks.with_commas()} ticks took {Clock.monotonic() - began}")
}
