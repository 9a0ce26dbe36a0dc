// The simulated memory chip, as plain transactions find it.

import ../simulator { Device, Holds }
import ../twowire { Chip, Failure, Message, Speed }
import ./helpers {
  blank, blocked_chip, bus_with, default_waits, expect_legal_timing, read_from, small_chip, twelve,
  us, wide_chip, write,
}

test "a write wraps within its page" {
  var bus = bus_with([Device.memory(small_chip, 3ms)])
  _ = bus.run(us, write(0x50, [6] + twelve))
  expect bus.devices[0].registers == [0x0b, 0x0c, 5, 6, 7, 8, 9, 0x0a] + blank(248)
  expect bus.devices[0].save_count == 1
}

test "each block has its own address, and a read wraps within it" {
  var bus = bus_with([Device.memory(blocked_chip, 0s)])
  _ = bus.run(us, write(0x57, [0xff, 1]))
  _ = bus.run(us, write(0x57, [0, 2]))
  expect bus.devices[0].registers == blank(0x700) + [2] + blank(254) + [1]
  expect bus.run(us, read_from(0x57, 0xfe, 4)) == [0xff, 1, 2, 0xff]
  expect bus.run(us, read_from(0x56, 0xff, 2)) == [0xff, 0xff]
  expect bus.run(us, write(each(u8(0x4f), 0x58), [])) fails Failure { reason: :no_answer, .. }
}

test "a short block wraps within the bytes that it has" {
  var bus = bus_with([Device.memory(Chip(0x50, 280, 8, :one_byte, 5ms), 0s)])
  _ = bus.run(us, write(0x51, [24, 7]))
  expect bus.devices[0].registers == blank(256) + [7] + blank(23)
  expect bus.run(us, read_from(0x51, 23, 2)) == [0xff, 7]
}

test "a two-byte offset goes high byte first, and a read goes on from the last" {
  var bus = bus_with([Device.memory(wide_chip, 0s)])
  _ = bus.run(us, write(0x50, [1, 0x3e, 0xaa, 0xbb]))
  expect bus.devices[0].registers[0x13e..0x140] == [0xaa, 0xbb]
  expect bus.run(us, write(0x50, [1, 0x3e]) + [Message.reading(0x50, 1)]) == [0xaa]
  expect bus.run(us, [Message.reading(0x50, 1)]) == [0xbb]
}

test "a write that has no data, or meets a start, saves nothing" {
  var bus = bus_with([Device.memory(small_chip, 3ms)])
  _ = bus.run(us, each(write(0x50, []), write(0x50, [6]), write(0x50, [6, 1]) + write(0x50, [])))
  expect bus.run(us, read_from(0x50, 0, 8)) == blank(8) and bus.devices[0].save_count == 0
}

test "a transaction that starts during a save is ignored, though its address comes after it" {
  tick_ns = each(u32(1000), 2500)
  var bus = bus_with([Device.memory(small_chip, 3ms)], default_waits, tick_ns: tick_ns)
  _ = bus.run(us, write(0x50, [0, 1]))
  (gap, is_answered) = each((3_000_000 / tick_ns - 1, false), (3_000_000 / tick_ns, true))

  // The master took a tick to see its stop, and takes one to start.
  for _ in 2..gap { bus.tick() }
  _ = bus.run(us, write(0x50, [])) catch _ { [] }
  expect bus.trace.shortest(:stop, :start) == Int(gap)
  expect bus.trace.decode() == "S a0+ 00+ 01+ P S a0{if is_answered { "+" } else { "-" }} P"
}

test "a protected chip refuses data, saves what it took before, and can still be read" {
  var bus = bus_with([Device.memory(small_chip, 0s)])
  bus.devices[0].protected_from = 4
  expect bus.run(us, write(0x50, [2, 1, 2, 3])) fails Failure { reason: :refused, bytes: 3, .. }
  expect bus.run(us, write(0x50, [9, 1])) fails Failure { reason: :refused, bytes: 1, .. }
  expect bus.run(us, read_from(0x50, 2, 3)) == [1, 2, 0xff] and bus.devices[0].save_count == 1
}

test "a chip has a speed that masters are timed for, and can hold the clock" {
  slow = Speed { low_ns: 20_000, high_ns: 15_000, period_ns: 40_000 }
  var bus = bus_with([Device.memory(small_chip, 0s, slow, 500, each(Holds.all))])
  _ = bus.run(us, write(0x50, [0, 1]))
  expect bus.run(us, read_from(0x50, 0, 1)) == [1] and bus.ticks > 5000
  expect_legal_timing(bus)
}
