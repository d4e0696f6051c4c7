// Lemmas about where a block's bytes lie. They keep the multiplications out of the other proofs.

part of disk

proof fn one_page_changed(before: Disk, after: Disk, block: Int) {
  spec size = before.block_size

  require after.block_size == size and before.bytes.size <= after.bytes.size
  require every i in 0..before.bytes.size {
    block * size <= i < block * size + size or after.bytes[i] == before.bytes[i]
  }

  claim every other in 0..before.written() {
    other == block or after.page(other) == before.page(other)
  }

  prove every other in 0..before.written() {
    other == block or after.page(other) == before.page(other)
  } by {
    prove 0 <= other * size and other * size + size <= before.bytes.size
    prove other == block
      or other * size + size <= block * size
      or block * size + size <= other * size
    unfold after.page(other)
    unfold before.page(other)
  }
}

pub proof fn same_pages(before: Disk, after: Disk, blocks: [Block]) {
  require every block in blocks { after.page(block) == before.page(block) }
  claim after.contents(blocks) == before.contents(blocks)

  if blocks.size > 0 { same_pages(before, after, blocks[..blocks.size - 1]) }
}

// Masking a word leaves the number that its first bytes spell.
pub proof fn low_bytes(word: u64, bytes: [u8], width: Width) {
  require bytes.size == 8 and word == little_endian(bytes)
  claim word % pow256(width) == little_endian(bytes[..width])
  claim word & (u64.max_value() >> (64 - 8 * width)) == little_endian(bytes[..width])

  split_number(bytes, width)
  division_is_unique(
    word,
    pow256(width),
    little_endian(bytes[width..]),
    little_endian(bytes[..width]),
  )
  powers_of_256(width)
  prove word & (u64.max_value() >> (64 - 8 * width)) == word % pow256(width) by { cases width }
}

proof fn split_number(bytes: [u8], at: Int) {
  require 0 <= at <= bytes.size
  claim little_endian(bytes) == little_endian(bytes[at..]) * pow256(at) + little_endian(bytes[..at])

  if at > 0 {
    split_number(bytes[1..], at - 1)
    prove bytes[1..][at - 1..] == bytes[at..] and bytes[1..][..at - 1] == bytes[..at][1..]
  }
}

pub proof fn powers_of_256(count: Int) {
  require 0 <= count <= 8
  claim pow256(count) == 1 << (8 * count)

  if count > 0 { powers_of_256(count - 1) }
  cases count
}
