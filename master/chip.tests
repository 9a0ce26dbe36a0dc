test "the page size is a power of two, and no larger than a block" {
  width = each(OffsetWidth.all)
  for page_size in List.filled_by(600, n => n) + [32_768, 65_535, 65_536, 131_072] {
    is_fit = any bits in 0..=8 * width.bytes { page_size == 1 << bits }
    if is_fit {
      expect Chip(0x50, page_size, page_size, width, 5ms).page_size == page_size
    } else {
      expect Chip(0x50, page_size, page_size, width, 5ms) fails :page_size
    }
  }

  expect Chip(0x50, 2048, 12, width, 5ms) fails :page_size
}

test "the size is one or more whole pages" {
  expect Chip(0x50, each(0, 4, 260), 8, :one_byte, 5ms) fails :size
  expect Chip(0x50, 264, 8, :one_byte, 5ms).size == 264
}

test "every block's address fits seven bits" {
  expect Chip(0x78, 2048, 16, :one_byte, 5ms).address == 0x78
  expect Chip(0x79, 2048, 16, :one_byte, 5ms) fails :address
  expect Chip(0x78, 2064, 16, :one_byte, 5ms) fails :address
  expect Chip(0x80, 16, 16, :one_byte, 5ms) fails :address
  expect Chip(0, 1 << 23, 64, :two_bytes, 5ms).size == 1 << 23
  expect Chip(0, each((1 << 23) + 64, 1 << 56), 64, :two_bytes, 5ms) fails :address
}
