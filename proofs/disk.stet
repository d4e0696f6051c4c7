// Lemmas about where a block's bytes lie, and about the numbers that they spell.

part of disk

pub proof fn same_pages(before: Disk, after: Disk, blocks: [Block]) {
  require every block in blocks { after.page(block) == before.page(block) }
  claim after.contents(blocks) == before.contents(blocks)

  if blocks.size > 0 { same_pages(before, after, blocks[..blocks.size - 1]) }
}

// Where the disk has `count` bytes that start `offset` bytes into one of these blocks.
proof fn locate(disk: Disk, blocks: [Block], number: Int, offset: Int, count: Int) {
  spec size = disk.block_size
  spec at = number * size + offset

  require 0 <= number and 0 <= offset and 0 <= count and offset + count <= size
  require disk.can_read(blocks, at + 1)

  claim number < blocks.size and 0 <= at and at + count <= blocks.size * size
  claim 0 <= blocks[number] * size and blocks[number] * size + size <= disk.bytes.size
  claim disk.contents(blocks)[at..at + count]
    == disk.bytes[blocks[number] * size + offset..blocks[number] * size + offset + count]
}

// Masking a word leaves the number that its first bytes spell.
pub proof fn low_bytes(word: u64, bytes: [u8], width: Width) {
  require bytes.size == 8 and word == little_endian(bytes)
  claim word % pow256(width) == little_endian(bytes[..width])
  claim word & (u64.max_value() >> (64 - 8 * width)) == little_endian(bytes[..width])

  division_is_unique(
    word,
    pow256(width),
    little_endian(bytes[width..]),
    little_endian(bytes[..width]),
  )
}

pub proof fn powers_of_256(count: Int) {
  require 0 <= count <= 8
  claim pow256(count) == 1 << (8 * count)

  if count > 0 { powers_of_256(count - 1) }
}

proof fn shift_in(number: u64, byte: u8, bytes: [u8]) {
  require 1 <= bytes.size <= 8 and bytes[0] == byte and number == little_endian(bytes[1..])
  claim number < 1 << 56 and u64(number << 8) | u64(byte) == little_endian(bytes)
}
