// Canceling a request to a memory chip.

import ../simulator { Bus, Device }
import ../twowire { Chip, Failure, RequestFailure }
import ./helpers {
  answered, blank, blocked_chip, bus_with, data_low, default_waits, expect_to_end_quietly,
  request_failure, rival, small_chip, tick_to_end, tick_until, tick_until_just_before, twelve, us,
  wide_chip, write, writing_bus,
}

fn cancel_after(edit bus: Bus, ticks: Size) {
  for _ in 0..ticks { bus.tick() }
  bus.masters[us].cancel()
}

test "a write that's canceled after a page makes no more tries, and a read waits for the save" {
  var bus = writing_bus()
  tick_until(edit bus, "S a0+ 06+ 01+ 02+ P")
  cancel_after(edit bus, 50)
  expect_to_end_quietly(edit bus)
  expect request_failure(edit bus)
    == RequestFailure { reason: :canceled, acknowledged: 2, saved: 0 }
  expect bus.finish_request(us) is none
  expect bus.trace.decode() == "S a0+ 06+ 01+ 02+ P"
  expect bus.read_chip(us, small_chip, 6, 3) == [1, 2, 0xff]
}

test "a canceled write can be taken up again from what was saved" {
  var bus = writing_bus()
  while bus.devices[0].save_count < 2 { bus.tick() }
  cancel_after(edit bus, 49)  // The chip saw the stop a tick after it.
  expect_to_end_quietly(edit bus)
  expect request_failure(edit bus)
    == RequestFailure { reason: :canceled, acknowledged: 10, saved: 2 }
  bus.write_chip(us, small_chip, 8, twelve[2..])
  expect bus.devices[0].registers == blank(6) + twelve + blank(238)
}

test "a write that's canceled every 5 ms gets done, if it goes on from what was acknowledged" {
  bytes = List.filled_by(256, at => u8(at))
  var bus = bus_with([Device.memory(wide_chip, 3ms)], default_waits), done = 0, rounds = 0
  while done < bytes.size {
    rounds += 1
    expect rounds <= 20
    bus.masters[us].begin_write(wide_chip, done, bytes[done..])
    cancel_after(edit bus, 5000)
    failure = request_failure(edit bus) else break
    expect failure.reason == :canceled
    done += failure.acknowledged
  }

  expect bus.read_chip(us, wide_chip, 0, 256) == bytes and bus.devices[0].save_count <= 20
}

test "a chip can still be saving when a canceled write has nothing left, and a read waits for it" {
  var bus = bus_with([Device.memory(small_chip, 3ms)], default_waits)
  bus.masters[us].begin_write(small_chip, 0, [1])
  tick_until(edit bus, "S a0+ 00+ (3)")
  bus.masters[us].cancel()
  expect request_failure(edit bus) == RequestFailure { reason: :canceled, acknowledged: 1 }
  bus.write_chip(us, small_chip, 1, [])
  expect bus.run(us, write(0x50, [])) fails Failure { reason: :no_answer, .. }
  expect bus.read_chip(us, small_chip, 0, 1) == [1]
}

test "a canceled page whose stop is lost to a rival doesn't pass for one that the chip saves" {
  var bus = writing_bus()

  // The rival is in step up to our stop, and its repeated start has the chip drop the page.
  bus.masters[rival].begin(write(0x50, [6, 1, 2]) + write(0x20, []))
  tick_until(edit bus, "S a0+ 06+ (3)")
  bus.masters[us].cancel()
  failure = request_failure(edit bus)
  expect bus.finish(rival) is not none and bus.devices[0].registers == blank(256)
  expect failure == RequestFailure { reason: :lost_arbitration, acknowledged: 1 }
}

test "a request that's canceled in or after an unanswered try doesn't give that try's reason" {
  var bus = bus_with([], default_waits)
  bus.masters[us].begin_write(small_chip, 6, twelve)
  (traffic, ticks) = each(("S a0- P", 50), ("S (1)", 0))
  tick_until(edit bus, traffic)
  cancel_after(edit bus, ticks)
  expect request_failure(edit bus)
    == RequestFailure { reason: :canceled, acknowledged: 0, saved: 0 }
  expect bus.trace.decode() == "S a0- P"
}

test "a request that's canceled in its last try gives that try's reason" {
  var bus = bus_with([], default_waits)
  bus.masters[us].begin_read(Chip(0x50, 256, 8, :one_byte, 0s), 0, 1)
  tick_until_just_before(edit bus, "S a0- P S a0-")
  bus.masters[us].cancel()
  expect request_failure(edit bus) == RequestFailure { reason: :no_answer }
}

test "a canceled try that loses before it's answered isn't made again" {
  var bus = writing_bus()
  bus.masters[rival].begin(write(0x20, [0, 0x55]))
  tick_until_just_before(edit bus, "S")
  cancel_after(edit bus, 1)
  expect request_failure(edit bus) == RequestFailure { reason: :canceled }
  expect bus.finish(rival) is not none and bus.trace.decode() == "S 40+ 00+ 55+ P"
}

test "a write that's canceled within a page has the chip save what it acknowledged" {
  var bus = writing_bus(0s)
  tick_until(edit bus, "S a0+ 06+ 01+ 02+ P S a0+ 08+ 03+ (3)")
  bus.masters[us].cancel()
  expect request_failure(edit bus)
    == RequestFailure { reason: :canceled, acknowledged: 4, saved: 2 }
  expect bus.read_chip(us, small_chip, 6, 5) == [1, 2, 3, 4, 0xff]
}

test "a canceled write only succeeds if its closing empty write was under way" {
  var bus = bus_with([Device.memory(small_chip, 0s)], default_waits)
  bus.masters[us].begin_write(small_chip, 0, [1])
  is_closing = each(false, true)
  tick_until(edit bus, if is_closing { "S a0+ 00+ 01+ P S (1)" } else { "S a0+ 00+ 01+" })
  bus.masters[us].cancel()
  expect request_failure(edit bus)
    == if is_closing { none } else { RequestFailure { reason: :canceled, acknowledged: 1 } }
}

test "a canceled read keeps the blocks and the bytes that it has read" {
  var bus = bus_with([Device.memory(blocked_chip, 3ms)], default_waits)
  bus.devices[0].registers = blank(0xfe) + twelve + blank(0x6f6)
  bus.masters[us].begin_read(blocked_chip, 0xfe, 12)
  first = "S a0+ fe+ S a1+ 01+ 02- P"
  (traffic, size) = each((first, 2), ("{first} S a2+ 00+ S a3+ 03+ (2)", 4))
  tick_until(edit bus, traffic)
  bus.masters[us].cancel()
  expect request_failure(edit bus)
    == RequestFailure { reason: :canceled, received: copy twelve[..size] }
  expect answered(bus).size == size / 2
}

test "a cancel doesn't hide that a read's bytes came from a stuck line" {
  var bus = bus_with([Device.memory(small_chip, 3ms)], default_waits)
  bus.masters[us].begin_read(small_chip, 0, 16)
  tick_until(edit bus, "S a0+ 00+ S a1+ ff+")
  for _ in 0..350 { bus.tick(data_low) }
  bus.masters[us].cancel()
  expect request_failure(edit bus, data_low)
    == RequestFailure { reason: :lost_arbitration, received: [0xff, 0, 0, 0, 0] }
}

test "a cancel leaves a request that has ended alone, and the next one too" {
  var bus = writing_bus()
  tick_to_end(edit bus)
  cancel_after(edit bus, 0)
  bus.tick()
  expect request_failure(edit bus) is none

  bus.masters[us].begin_write(small_chip, 0, [])
  bus.masters[us].cancel()
  bus.tick()
  expect request_failure(edit bus) is none
  expect bus.read_chip(us, small_chip, 6, 12) == twelve
}
