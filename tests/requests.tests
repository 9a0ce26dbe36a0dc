// Compares requests, on any chip, with a plain model that goes a byte at a time.

import ../simulator { Bus, Device, Holds }
import ../twowire { Chip, OffsetWidth, PastTheEnd, Patience, RequestFailure, fast }
import ./helpers { answered, blank, expect_legal_timing, failure_of, us }

type PageBits = Int where 0 <= it <= 8
type Length = Int where 0 <= it <= 20

// A chip whose end, and whose request, are near the end of its first block.
data Setup {
  width: OffsetWidth,
  page_bits: PageBits,
  more_pages: Length,
  before_block_end: Length,
  stretch_ticks: Length,
  holds: Holds,
  is_timer_slow: Bool,
}

fn Setup.block_size(self) -> Int {
  if @width == :one_byte { 0x100 } else { 0x10000 }
}

fn Setup.offset(self) -> Int { @block_size() - @before_block_end }

fn Setup.chip(self) -> Chip {
  Chip(0x50, @block_size() + (@more_pages << @page_bits), 1 << @page_bits, @width, 300us)
}

fn Setup.bus(self) -> Bus {
  var bus = Bus(1000, [Device.memory(@chip(), 300us, fast, @stretch_ticks, @holds)])
  _ = bus.add_master(Patience { quiet: 50us }, if @is_timer_slow { 2500 } else { 1000 })
  bus.start_recording()
  bus
}

// Returns how a transaction addresses the block that this byte is in.
fn Setup.header(self, at: Int, direction: Int) -> Text {
  "S {(2 * (0x50 + at / @block_size()) + direction).hex(2)}+"
}

fn Setup.selection(self, at: Int) -> Text {
  high = if @width == :one_byte { "" } else { " {((at >> 8) & 0xff).hex(2)}+" }
  "{@header(at, 0)}{high} {(at & 0xff).hex(2)}+"
}

fn contents(length: Length) -> List<u8> { List.filled_by(length, at => u8(12 * at)) }

test "a write and a read make the model's traffic, and change nothing else" (
  setup: Setup,
  length: Length,
) {
  (chip, offset, bytes) = (setup.chip(), setup.offset(), contents(length))
  var bus = setup.bus()
  if offset + length > chip.size {
    expect bus.write_chip(us, chip, offset, bytes) fails PastTheEnd {}
    expect bus.read_chip(us, chip, offset, length) fails PastTheEnd {}
    return
  }

  var writes = List<Text>(), reads = List<Text>(), page = "", block = ""
  for index, byte in bytes {
    (at, is_last) = (offset + index, index + 1 == length)
    if page.is_empty() { page = setup.selection(at) }
    page.add(" {Int(byte).hex(2)}+")
    if is_last or (at + 1) % chip.page_size == 0 { writes.push(replace(edit page, "") + " P") }
    if is_last { writes.push("{setup.header(at, 0)} P") }
    if block.is_empty() { block = "{setup.selection(at)} {setup.header(at, 1)}" }
    block.add(" {Int(byte).hex(2)}")
    if is_last or at + 1 == setup.block_size() {
      reads.push(replace(edit block, "") + "- P")
    } else {
      block.add("+")
    }
  }

  bus.write_chip(us, chip, offset, bytes)
  expect bus.devices[0].registers == blank(offset) + bytes + blank(chip.size - offset - length)
  expect bus.read_chip(us, chip, offset, length) == bytes
  expect answered(bus) == writes + reads
  expect_legal_timing(bus)
}

test "a refused write counts the bytes before the refusal, and the pages before its own" (
  setup: Setup,
  accepted: Length,
) {
  (chip, offset) = (setup.chip(), setup.offset())
  bytes = contents(min(20, chip.size - offset))
  var bus = setup.bus()
  bus.devices[0].protected_from = offset + accepted
  bus.masters[us].begin_write(chip, offset, bytes)
  saved = max(accepted - (offset + accepted) % chip.page_size, 0)
  expect failure_of(edit bus)
    == if accepted < bytes.size {
      RequestFailure { reason: :refused, acknowledged: accepted, saved }
    } else {
      none
    }

  kept = bytes.first_items(accepted)
  expect bus.devices[0].registers == blank(offset) + kept + blank(chip.size - offset - kept.size)
}
