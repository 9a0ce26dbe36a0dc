import ../simulator { Device }
import ../twowire { Failure, Message, released }
import ./helpers { bus_with, read_from, us, write }
import ./scripts { messages }

test "what's written can be read back, and other devices aren't touched" {
  var bus = bus_with([Device(0x50, [0, 0, 0, 0]), Device(0x51, [9, 9])])
  expect bus.run(us, write(0x50, [1, 0xa5, 0x3c])) == []
  expect bus.run(us, read_from(0x50, 0, 4)) == [0, 0xa5, 0x3c, 0]
  expect bus.devices[1].registers == [9, 9] and bus.lines == released
}

test "one transaction can read from several devices" {
  var bus = bus_with([Device(0x50, [1, 2]), Device(0x51, [3])])
  expect bus.run(us, [Message.reading(0x51, 1), Message.reading(0x50, 2)]) == [3, 1, 2]
}

test "empty writes find just the devices that are there" {
  var bus = bus_with([Device(0, []), Device(0x48, []), Device(0x7f, [])]), found = List<Int>()
  for address in 0..=0x7f {
    _ = bus.run(us, write(u8(address), [])) catch Failure { reason: :no_answer, .. } { continue }
    found.push(address)
  }

  expect found == [0, 0x48, 0x7f]
}

test "a partly accepted write reports how many bytes were acknowledged" {
  room = each(1..5)
  var bus = bus_with([Device(0x50, List.filled(room, u8(0)))])
  expect bus.run(us, write(0x50, [0, 7, 7, 7, 7, 7])) fails Failure {
    reason: :refused,
    message: 0,
    bytes,
    ..,
  } and bytes == room + 1

  expect bus.devices[0].registers == List.filled(room, u8(7)) and bus.lines == released
}

test "a write whose first byte is refused is told apart from a missing device" {
  var bus = bus_with([Device(0x50, [0])])
  expect bus.run(us, write(0x50, [1, 7])) fails Failure { reason: :refused, bytes: 0, .. }
  expect bus.run(us, write(0x51, [1, 7])) fails Failure { reason: :no_answer, bytes: 0, .. }
}

test "nothing is sent after the message that failed" {
  var bus = bus_with([Device(0x50, [5])])
  messages = read_from(0x50, 0, 1) + write(0x51, []) + write(0x50, [0, 6])
  expect bus.run(us, messages) fails Failure {
    reason: :no_answer,
    message: 2,
    bytes: 0,
    received: [5],
  }

  expect bus.devices[0].registers == [5]
}

test "a slow device is waited for" {
  var bus = bus_with([Device(0x50, [0, 0], stretch_ticks: 500)])
  _ = bus.run(us, write(0x50, [0, 0x81, 0x7e]))
  expect bus.ticks > 4 * 500
  expect bus.run(us, read_from(0x50, 0, 2)) == [0x81, 0x7e]
}

test "a chip that saves at the stop has saved by the time that the write succeeds" {
  var bus = bus_with([Device(0x50, [0, 0], saves: :at_stop)])
  _ = bus.run(us, write(0x50, [0, 7]))
  expect bus.devices[0].registers == [7, 0]
}

test "a chip that saves at the stop keeps the part of a write that it acknowledged" {
  var bus = bus_with([Device(0x50, [0, 0], saves: :at_stop)])
  expect bus.run(us, write(0x50, [1, 7, 8])) fails Failure { reason: :refused, bytes: 2, .. }
  expect bus.devices[0].registers == [0, 7]
}

test "a chip that saves at the stop drops a write that another message follows" {
  var bus = bus_with([Device(0x50, [0], saves: :at_stop)])
  expect bus.run(us, write(0x50, [0, 7]) + read_from(0x50, 0, 1)) == [0]
  expect bus.devices[0].registers == [0]
}
