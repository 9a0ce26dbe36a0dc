// Describes a memory chip, and says where on the bus each of its bytes is found.

import ./timing { Wait }
import ./transfer { Address }

// An offset goes high byte first, and reaches one block.
pub table OffsetWidth | bytes: Size | block_size: Size {
  one_byte            | 1           | 256
  two_bytes           | 2           | 65_536
}

pub table BadChip | description: Str {
  page_size       | "the page size has to be a power of two, and no larger than a block"
  size            | "the size has to be one or more whole pages"
  address         | "every block's address has to fit seven bits"
}

BadChip is Shown {
  fn text(self) -> Text { @description }
}

pub type Chip {
  // Block n answers at this address plus n.
  pub readonly address: Address,
  pub readonly size: Size,
  pub readonly page_size: Size,
  pub readonly offset_width: OffsetWidth,
  // The longest that it takes to save a page, during which it doesn't answer.
  pub readonly write_time: Wait,
}
  claim 1 <= @page_size <= @size <= (0x80 - @address) * @offset_width.block_size

pub fn Chip.new(
  address: u8,
  size: Size,
  page_size: Size,
  offset_width: OffsetWidth,
  write_time: Wait,
) -> Chip fails BadChip {
  block_size = offset_width.block_size
  if not page_size.is_power_of_two() or page_size > block_size { fail :page_size }
  if size == 0 or size % page_size != 0 { fail :size }
  if Int(address) + size.ceil_div(block_size) > 0x80 { fail :address }
  Chip { address, size, page_size, offset_width, write_time }
}

pub fn Chip.block_size(self) -> Size { @offset_width.block_size }

// Returns the address of the block that a byte is in.
pub fn Chip.address_of(self, at: Size) -> Address {
  require at < @size

  u8(@address + at / @block_size())
}

// Returns the offset that selects a byte within its block.
pub fn Chip.offset_of(self, at: Size) -> List<u8> {
  match @offset_width {
    :one_byte => [u8(at % 256)]
    :two_bytes => [u8(at / 256 % 256), u8(at % 256)]
  }
}
