// Fills memory chips with one request each, and reads each back with another. Also cancels one.

import twowire { Chip, RequestFailure, Speed, fast_plus, standard }
import twowire/simulator { Bus, Device }

fn fill(chip: Chip, save_time: Duration, speed: Speed, saves: Size) {
  var bus = Bus(1000, [Device.memory(chip, save_time, speed)])
  master = bus.add_master()
  contents = List.filled_by(chip.size, at => u8(at % 251))
  began = Clock.monotonic()

  bus.write_chip(master, chip, 0, contents)
  if bus.devices[0].save_count != saves { panic("it took {bus.devices[0].save_count} saves") }
  if bus.devices[0].registers != contents { panic("the chip doesn't hold what was written") }
  if bus.read_chip(master, chip, 0, chip.size) != contents {
    panic("the bytes that were read aren't those that were written")
  }

  Console.print(
    "{chip.size.with_commas()} bytes, {bus.ticks.with_commas()} ticks, {Clock.monotonic() - began}"
  )
}

// Cancels a write of the whole chip after two seconds, and then goes on from what was acknowledged.
fn fill_in_two_goes(chip: Chip) {
  var bus = Bus(1000, [Device.memory(chip, 3ms)]), from = 0
  master = bus.add_master()
  contents = List.filled_by(chip.size, at => u8(at % 251))

  bus.masters[master].begin_write(chip, 0, contents)
  while bus.ticks < 2_000_000 { bus.tick() }
  bus.masters[master].cancel()
  _ = bus.finish_request(master) catch RequestFailure { reason: :canceled, acknowledged, .. } {
    from = acknowledged
    none
  }

  if from == 0 or bus.ticks > 2_000_300 { panic("it ended at {bus.ticks}, with {from} written") }
  bus.write_chip(master, chip, from, contents[from..])
  if bus.devices[0].registers != contents { panic("the chip doesn't hold what was written") }
}

fn main() {
  fill(Chip(0x50, 32_768, 64, :two_bytes, 5ms), 3ms, standard, 512)
  fill_in_two_goes(Chip(0x50, 32_768, 64, :two_bytes, 5ms))

  // These have a block at every address, so no chip is larger.
  fill(Chip(0, 32_768, 1, :one_byte, 5ms), 0s, fast_plus, 32_768)
  fill(Chip(0, 1 << 23, 65_536, :two_bytes, 5ms), 3ms, fast_plus, 128)
}
