// What makes a simulated device a memory chip: how its bytes are selected, and its time to save.
//
// An address picks a block, and an offset picks a byte in that. Writes wrap within their page, and
// reads within their block.

import ../twowire { Chip, TickNs, Wait }

pub type MemoryChip {
  chip: Chip,
  save_time: Wait,
  saving_left: Size = 0,
  // The block that it was last addressed in.
  block: Size = 0,
  // The high byte of a two-byte offset, once that has come.
  offset_high: u8? = none,
}

pub fn MemoryChip.new(chip: Chip, save_time: Wait) -> MemoryChip { MemoryChip { chip, save_time } }

pub fn MemoryChip.begin_saving(edit self, tick_ns: TickNs) {
  // No Size is large enough for the longest times, but no simulation lasts for the largest.
  @saving_left =
    Size(min((i128(@save_time.micros()) * 1000 + i128(tick_ns) - 1) / i128(tick_ns), 1 << 56))
}

pub fn MemoryChip.count_tick(edit self) {
  if @saving_left > 0 { @saving_left -= 1 }
}

pub fn MemoryChip.is_saving(self) -> Bool { @saving_left > 0 }

// Returns the register that's selected once it has been addressed, which keeps its offset in the
// new block, or none if the address isn't one of its own.
pub fn MemoryChip.take_address(edit self, address: u8, selected: Size) -> Size? {
  block = Int(address) - @chip.address
  if block < 0 or block * @chip.block_size() >= @chip.size { return none }
  @block = block
  @offset_high = none
  @register_at(selected % @chip.block_size())
}

// Returns the register that an offset selects, or none if its low byte is still to come.
pub fn MemoryChip.take_offset(edit self, byte: u8) -> Size? {
  if @chip.offset_width == :one_byte { return @register_at(byte) }
  if @offset_high is some(high) { return @register_at(256 * Int(high) + byte) }
  @offset_high = byte
  none
}

// A real chip gathers a write in a buffer of one page, and only counts within that. So the byte
// after a page's last goes to the first of the same page.
pub fn MemoryChip.next_to_write(self, register: Size) -> Size {
  in_page = register % @chip.page_size
  if in_page + 1 < @chip.page_size { register + 1 } else { register - in_page }
}

pub fn MemoryChip.next_to_read(self, register: Size) -> Size {
  @register_at(register % @chip.block_size() + 1)
}

// Returns the register at an offset in the current block. The last block may be a short one.
fn MemoryChip.register_at(self, offset: Size) -> Size {
  first = @block * @chip.block_size()
  first + offset % min(@chip.block_size(), @chip.size - first)
}
