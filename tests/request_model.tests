// Compares requests, on any chip, with a plain model that goes a byte at a time.

import ../simulator { Bus, Device, Holds }
import ../twowire { Chip, OffsetWidth, PastTheEnd, Patience, RequestFailure, fast }
import ./helpers {
  answered, blank, bus_with, expect_legal_timing, expect_to_end_quietly, request_failure, times_of,
  twelve, us,
}

type PageBits = Int where 0 <= it <= 8
type Length = Int where 0 <= it <= 20

// A chip whose end, and whose request, are near the end of its first block.
data Setup {
  width: OffsetWidth,
  page_bits: PageBits,
  more_pages: Length,
  before_block_end: Length,
  stretch_ticks: Length,
  holds: Holds,
  is_timer_slow: Bool,
}

fn Setup.block_size(self) -> Int {
  if @width == :one_byte { 0x100 } else { 0x10000 }
}

fn Setup.offset(self) -> Int { @block_size() - @before_block_end }

fn Setup.chip(self) -> Chip {
  Chip(0x50, @block_size() + (@more_pages << @page_bits), 1 << @page_bits, @width, 300us)
}

fn Setup.bus(self) -> Bus {
  var bus = Bus(1000, [Device.memory(@chip(), 300us, fast, @stretch_ticks, @holds)])
  _ = bus.add_master(Patience { quiet: 50us }, if @is_timer_slow { 2500 } else { 1000 })
  bus.start_recording()
  bus
}

// Returns how a transaction addresses the block that this byte is in.
fn Setup.header(self, at: Int, direction: Int) -> Text {
  "S {(2 * (0x50 + at / @block_size()) + direction).hex(2)}+"
}

fn Setup.selection(self, at: Int) -> Text {
  high = if @width == :one_byte { "" } else { " {((at >> 8) & 0xff).hex(2)}+" }
  "{@header(at, 0)}{high} {(at & 0xff).hex(2)}+"
}

fn contents(length: Length) -> List<u8> { List.filled_by(length, at => u8(12 * at)) }

test "a write and a read make the model's traffic, and change nothing else" (
  setup: Setup,
  length: Length,
) {
  (chip, offset, bytes) = (setup.chip(), setup.offset(), contents(length))
  var bus = setup.bus()
  if offset + length > chip.size {
    expect bus.write_chip(us, chip, offset, bytes) fails PastTheEnd {}
    expect bus.read_chip(us, chip, offset, length) fails PastTheEnd {}
    return
  }

  var writes = List<Text>(), reads = List<Text>(), page = "", block = ""
  for index, byte in bytes {
    (at, is_last) = (offset + index, index + 1 == length)
    if page.is_empty() { page = setup.selection(at) }
    page.add(" {Int(byte).hex(2)}+")
    if is_last or (at + 1) % chip.page_size == 0 { writes.push(replace(edit page, "") + " P") }
    if is_last { writes.push("{setup.header(at, 0)} P") }
    if block.is_empty() { block = "{setup.selection(at)} {setup.header(at, 1)}" }
    block.add(" {Int(byte).hex(2)}")
    if is_last or at + 1 == setup.block_size() {
      reads.push(replace(edit block, "") + "- P")
    } else {
      block.add("+")
    }
  }

  bus.write_chip(us, chip, offset, bytes)
  expect bus.devices[0].registers == blank(offset) + bytes + blank(chip.size - offset - length)
  expect bus.read_chip(us, chip, offset, length) == bytes
  expect answered(bus) == writes + reads
  expect_legal_timing(bus)
}

// Cancels a request on a copy of a bus, and returns that copy once it has ended, with any failure.
fn canceled(running: Bus) -> (Bus, RequestFailure?) {
  var bus = copy running
  bus.masters[us].cancel()
  is_between_tries = (times_of(bus, :stop).last() else 0) >= (times_of(bus, :start).last() else 0)
  if is_between_tries { expect_to_end_quietly(edit bus) }
  failure = request_failure(edit bus)
  expect failure is none or failure?.reason == :canceled
  expect bus.ticks - running.ticks <= 300
  expect times_of(bus, :stop).size
    == times_of(running, :stop).size + if is_between_tries { 0 } else { 1 }
  (bus, failure)
}

test "whenever a write is canceled, its counts are exact, and it can go on from either" {
  (chip, bytes) = (Chip(0x50, 8, 2, each(OffsetWidth.all), 200us), twelve[..3])
  var running = bus_with([Device.memory(chip, 200us)])
  running.masters[us].begin_write(chip, 3, bytes)
  while running.masters[us].is_running() {
    (ended, failure) = canceled(running)
    running.tick()
    (acknowledged, saved) = (failure?.acknowledged else 3, failure?.saved else 3)
    expect ended.devices[0].registers == blank(3) + bytes[..acknowledged] + blank(5 - acknowledged)

    // Each answer but the first shows that a page is saved.
    expect saved == [0, 0, 1, 3][answered(ended).size]
    for from in [saved, acknowledged] {
      var bus = copy ended
      bus.write_chip(us, chip, 3 + from, bytes[from..])
      expect bus.read_chip(us, chip, 2, 5) == blank(1) + bytes + blank(1)
      expect_legal_timing(bus)
    }
  }
}

test "whenever a read is canceled, it gives back what the chip has sent, and the next one works" {
  chip = Chip(0x50, 512, 8, :one_byte, 200us)
  var running = bus_with([Device.memory(chip, 200us)])
  running.devices[0].registers = blank(254) + twelve + blank(246)
  running.masters[us].begin_read(chip, 254, 4)
  while running.masters[us].is_running() {
    (ended, failure) = canceled(running)
    running.tick()
    var bus = ended
    sent = ["01", "02", "03", "04"].count(byte => bus.trace.decode().contains(byte))
    expect if failure is some(cut) {
      cut.received == twelve[..sent] and sent < 4
    } else {
      sent == 4
    }

    expect bus.read_chip(us, chip, 254, 4) == twelve[..4]
  }
}

test "a refused write counts the bytes before the refusal, and the pages before its own" (
  setup: Setup,
  accepted: Length,
) {
  (chip, offset) = (setup.chip(), setup.offset())
  bytes = contents(min(20, chip.size - offset))
  var bus = setup.bus()
  bus.devices[0].protected_from = offset + accepted
  bus.masters[us].begin_write(chip, offset, bytes)
  saved = max(accepted - (offset + accepted) % chip.page_size, 0)
  expect request_failure(edit bus)
    == if accepted < bytes.size {
      RequestFailure { reason: :refused, acknowledged: accepted, saved }
    } else {
      none
    }

  kept = bytes.first_items(accepted)
  expect bus.devices[0].registers == blank(offset) + kept + blank(chip.size - offset - kept.size)
}
