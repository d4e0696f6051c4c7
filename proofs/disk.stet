// Lemmas about where a block's bytes lie. They keep the multiplications out of the other proofs.

part of disk

proof fn one_page_changed(before: Disk, after: Disk, block: Int) {
  spec size = before.block_size

  require after.block_size == size and before.bytes.size <= after.bytes.size
  require every i in 0..before.bytes.size {
    block * size <= i < block * size + size or after.bytes[i] == before.bytes[i]
  }

  claim every other in 0..before.written() {
    other == block or after.page(other) == before.page(other)
  }

  prove every other in 0..before.written() {
    other == block or after.page(other) == before.page(other)
  } by {
    prove 0 <= other * size and other * size + size <= before.bytes.size
    prove other == block
      or other * size + size <= block * size
      or block * size + size <= other * size
    unfold after.page(other)
    unfold before.page(other)
  }
}

pub proof fn same_pages(before: Disk, after: Disk, blocks: [Block]) {
  require every block in blocks { after.page(block) == before.page(block) }
  claim after.contents(blocks) == before.contents(blocks)

  if blocks.size > 0 { same_pages(before, after, blocks[..blocks.size - 1]) }
}

proof fn page_in_contents(disk: Disk, blocks: [Block], number: Int) {
  spec size = disk.block_size

  require 0 <= number < blocks.size

  claim 0 <= number * size and number * size + size <= blocks.size * size
  claim disk.contents(blocks)[number * size..number * size + size] == disk.page(blocks[number])

  if number < blocks.size - 1 { page_in_contents(disk, blocks[..blocks.size - 1], number) }
}

// Where the disk has `count` bytes that start `offset` bytes into one of these blocks.
proof fn locate(disk: Disk, blocks: [Block], number: Int, offset: Int, count: Int) {
  spec size = disk.block_size
  spec at = number * size + offset

  require 0 <= number and 0 <= offset and 0 <= count and offset + count <= size
  require disk.can_read(blocks, at + 1)

  claim number < blocks.size and 0 <= at and at + count <= blocks.size * size
  claim 0 <= blocks[number] * size and blocks[number] * size + size <= disk.bytes.size
  claim disk.contents(blocks)[at..at + count]
    == disk.bytes[blocks[number] * size + offset..blocks[number] * size + offset + count]

  prove number < blocks.size
  prove blocks[number] < disk.written()
  prove 0 <= blocks[number] * size and blocks[number] * size + size <= disk.bytes.size
  page_in_contents(disk, blocks, number)
  unfold disk.page(blocks[number])
}

// Masking a word leaves the number that its first bytes spell.
pub proof fn low_bytes(word: u64, bytes: [u8], width: Width) {
  require bytes.size == 8 and word == little_endian(bytes)
  claim word % pow256(width) == little_endian(bytes[..width])
  claim word & (u64.max_value() >> (64 - 8 * width)) == little_endian(bytes[..width])

  split_number(bytes, width)
  division_is_unique(
    word,
    pow256(width),
    little_endian(bytes[width..]),
    little_endian(bytes[..width]),
  )
  powers_of_256(width)
  prove word & (u64.max_value() >> (64 - 8 * width)) == word % pow256(width) by { cases width }
}

proof fn split_number(bytes: [u8], at: Int) {
  require 0 <= at <= bytes.size
  claim little_endian(bytes) == little_endian(bytes[at..]) * pow256(at) + little_endian(bytes[..at])

  if at > 0 {
    split_number(bytes[1..], at - 1)
    prove bytes[1..][at - 1..] == bytes[at..] and bytes[1..][..at - 1] == bytes[..at][1..]
  }
}

pub proof fn powers_of_256(count: Int) {
  require 0 <= count <= 8
  claim pow256(count) == 1 << (8 * count)

  if count > 0 { powers_of_256(count - 1) }
  cases count
}

proof fn shift_in(number: u64, byte: u8, bytes: [u8]) {
  require 1 <= bytes.size <= 8 and bytes[0] == byte and number == little_endian(bytes[1..])
  claim number < 1 << 56 and u64(number << 8) | u64(byte) == little_endian(bytes)

  powers_of_256(bytes.size - 1)
  prove number < 1 << 56
  prove u64(number << 8) | u64(byte) == 256 * number + byte
}
