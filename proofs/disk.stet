// Lemmas about where a block's bytes lie. They keep the multiplications out of the other proofs.

part of disk

proof fn one_page_changed(before: Disk, after: Disk, block: Int) {
  spec size = before.block_size

  require after.block_size == size and before.bytes.size <= after.bytes.size
  require every i in 0..before.bytes.size {
    block * size <= i < block * size + size or after.bytes[i] == before.bytes[i]
  }

  claim every other in 0..before.written() {
    other == block or after.page(other) == before.page(other)
  }

  prove every other in 0..before.written() {
    other == block or after.page(other) == before.page(other)
  } by {
    prove 0 <= other * size and other * size + size <= before.bytes.size
    prove other == block
      or other * size + size <= block * size
      or block * size + size <= other * size
    unfold after.page(other)
    unfold before.page(other)
  }
}

pub proof fn same_pages(before: Disk, after: Disk, blocks: [Block]) {
  require every block in blocks { after.page(block) == before.page(block) }
  claim after.contents(blocks) == before.contents(blocks)

  if blocks.size > 0 { same_pages(before, after, blocks[..blocks.size - 1]) }
}
