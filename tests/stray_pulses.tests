// A restraint during which a rival or a fault pulses the clock.

import ../simulator { Bus, Device }
import ../twowire { Failure, Message }
import ./helpers {
  chip_bus, clock_low, data_low, finish_under, readings, rival, sensor, tick_until, us, write,
}

// Has a master try while the data is held low, and returns how many pulses it made.
fn retry(edit bus: Bus, master: Size, take messages: List<Message>) -> Int {
  var pulses = 0
  bus.masters[master].begin(messages)
  while bus.masters[master].is_running() {
    before = bus.masters[master].pins()
    bus.tick(data_low)
    if before.clock and not bus.masters[master].pins().clock { pulses += 1 }
  }

  expect bus.finish(master) fails Failure { reason: :data_stuck, message: 0, bytes: 0, .. }
  pulses
}

test "the bus works once a fault has gone, after retries by us and by a rival that had lost" {
  (ours, theirs) = (write(sensor, [2, 7]), write(0x49, [0, 9]))
  var bus = chip_bus([Device(sensor, readings), Device(0x49, [0])])
  bus.masters[us].begin(ours)
  bus.masters[rival].begin(theirs)
  tick_until(edit bus, "S 90+")
  expect finish_under(edit bus, data_low) fails Failure { reason: :lost_arbitration, .. }
  expect bus.finish(rival) fails Failure { reason: :lost_arbitration, .. }
  for _ in 0..each(1, 50) {
    _ = retry(edit bus, us, ours)
    _ = retry(edit bus, rival, theirs)
  }

  expect bus.devices[0].registers == readings
  _ = bus.run(us, ours)
  _ = bus.run(rival, theirs)
  expect bus.devices[0].registers == [0x0a, 0x14, 0x07, 0x28] and bus.devices[1].registers == [9]
}

test "the bus works once a fault has gone that pulled the clock after our retry" {
  ours = write(sensor, [2, 7])
  var bus = chip_bus([Device(sensor, readings)])
  bus.masters[us].begin(ours)
  tick_until(edit bus, "S 90+")
  expect finish_under(edit bus, data_low) fails Failure { reason: :lost_arbitration, .. }
  expect retry(edit bus, us, ours) == 1
  for _ in 0..10 { bus.tick(data_low.joined(clock_low)) }
  _ = bus.run(us, ours)
  expect bus.devices[0].registers == [0x0a, 0x14, 0x07, 0x28]
}
