// A simulated disk of equal blocks. It only takes memory for the blocks that have been written.

part proofs/disk

pub type BlockSize = Size where it >= 1

// A block's position on the disk.
pub type Block = Size

// How many bytes a stored number takes.
pub type Width = Int where 1 <= it <= 8

pub type Disk {
  pub readonly block_size: BlockSize,
  pub readonly block_count: Size,
  pub readonly used: Size = 0,
  bytes: List<u8> = [],
  // The blocks within `bytes` that have been released. All those past its end are free too.
  released: List<Block> = [],
}
  // Every block that has been written is counted as used or as released.
  claim @bytes.size == (@used + @released.size) * @block_size
  claim @used <= @block_count
  // No block is waiting to be handed out twice.
  claim @released.all_distinct(block => block)
  claim every block in @released { block < @written() }

spec fn Disk.written(self) -> Int { @used + @released.size }

pub spec fn Disk.is_used(self, block: Int) -> Bool {
  0 <= block < @written() and not @released.has(block)
}

// What's in a block. One that has never been written counts as zeros.
pub spec fn Disk.page(self, block: Int) -> [u8] {
  opaque

  claim result.size == @block_size

  start = block * @block_size
  if 0 <= start and start + @block_size <= @bytes.size {
    @bytes[start..start + @block_size]
  } else {
    repeated_byte(0, @block_size)
  }
}

// What's in these blocks, one after another.
pub spec fn Disk.contents(self, blocks: [Block]) -> [u8] {
  claim result.size == blocks.size * @block_size

  last = blocks.last() else return []
  @contents(blocks[..blocks.size - 1]) + @page(last)
}

// These blocks are in use, and have room for this many bytes.
pub spec fn Disk.can_read(self, blocks: [Block], size: Int) -> Bool {
  size <= blocks.size * @block_size and every block in blocks { @is_used(block) }
}

// Every block that was in use still is, with the same bytes.
pub spec fn Disk.keeps_blocks_of(self, before: Disk) -> Bool {
  every block: Block {
    if before.is_used(block) { @is_used(block) and @page(block) == before.page(block) }
  }
}

// Notes which blocks a read touches. An ordinary read uses one that's off.
pub type Meter { is_on: Bool, touched: Set<Block> }

pub fn Meter.on() -> Meter { Meter { is_on: true, touched: Set() } }
pub fn Meter.off() -> Meter { Meter { is_on: false, touched: Set() } }
pub fn Meter.block_count(self) -> Size { @touched.size }

// How many blocks it takes to hold this many bytes.
pub fn blocks_for(size: Size, block_size: BlockSize) -> Size {
  claim (result - 1) * block_size < size <= result * block_size

  size.ceil_div(block_size)
}

pub fn Disk.new(block_size: BlockSize, block_count: Size) -> Disk {
  claim every block: Block { not result.is_used(block) }

  Disk { block_size, block_count }
}

// Writes the bytes to free blocks, and returns those in order.
pub fn Disk.store(edit self, bytes: [u8]) -> List<Block> {
  require blocks_for(bytes.size, @block_size) <= @block_count - @used
  claim never panics
  claim result.size == blocks_for(bytes.size, @block_size) and @used == old @used + result.size
  claim bytes.is_prefix_of(@contents(result))

  // It takes only blocks that were free, and each of them once.
  claim result.all_distinct(block => block) and @keeps_blocks_of(old self)
  claim every block in result { not (old self).is_used(block) }
  claim every block: Block {
    @is_used(block) == ((old self).is_used(block) or result.has(block))
  }

  count = blocks_for(bytes.size, @block_size)
  var blocks = List<Block>()
  blocks.reserve_exact(count)
  for number in 0..count {
    // The blocks so far hold the start of the bytes.
    invariant bytes[..min(number * @block_size, bytes.size)].is_prefix_of(@contents(blocks))
    invariant every block: Block {
      @is_used(block) == ((old self).is_used(block) or blocks.has(block))
    }

    spec before = self
    block = @write_block(bytes.chunk_up_to(number, @block_size))
    proof same_pages(before, self, blocks)
    blocks.push(block)
  }

  blocks
}

fn Disk.write_block(edit self, bytes: [u8]) -> Block {
  require bytes.size <= @block_size
  proved require @used < @block_count
  claim never panics
  claim @used == old @used + 1 and bytes.is_prefix_of(@page(result))
  claim not (old self).is_used(result) and @keeps_blocks_of(old self)
  claim every block: Block {
    @is_used(block) == ((old self).is_used(block) or block == result)
  }

  @used += 1
  if @released.pop() is some(block) {
    @bytes.chunk(block, @block_size)[..bytes.size].copy_from(bytes)
    return block
  }

  block = @bytes.size / @block_size
  @bytes.extend(bytes)
  @bytes.grow_by(@block_size - bytes.size, 0)
  block
}

pub fn Disk.release(edit self, blocks: [Block]) {
  proved require blocks.all_distinct(block => block) and every block in blocks { @is_used(block) }
  claim never panics
  claim @used == old @used - blocks.size
  claim every block: Block {
    @is_used(block) == ((old self).is_used(block) and not blocks.has(block))
  }

  claim every block: Block { @page(block) == (old self).page(block) }

  // They're reused from the end of the list, so this keeps neighbors in order.
  for block in reverse blocks { @released.push(block) }

  proof pigeonhole_in_range(@released, block => block, 0, (old self).written())
  @used -= blocks.size
}

// Appends the range `from..to` of what was stored in these blocks.
pub fn Disk.read(
  self,
  blocks: [Block],
  from: Size,
  to: Size,
  edit out: List<u8>,
  edit meter: Meter,
) {
  proved require from <= to and @can_read(blocks, to)
  claim never panics
  claim terminates
  claim out == old out + @contents(blocks)[from..to]

  var number = from / @block_size, offset = from % @block_size, left = to - from
  while left > 0 {
    invariant left == 0 or number * @block_size + offset == to - left
    invariant out == old out + @contents(blocks)[from..to - left]
    decreases left

    proof locate(self, blocks, number, offset, min(left, @block_size - offset))
    start = @address(blocks[number], edit meter) + offset
    count = min(left, @block_size - offset)
    out.extend(@bytes[start..start + count])
    left -= count
    number += 1
    offset = 0
  }
}

// Reads a little-endian number from what was stored in these blocks.
pub fn Disk.number(self, blocks: [Block], at: Size, width: Width, edit meter: Meter) -> u64 {
  spec all = @contents(blocks)

  proved require @can_read(blocks, at + width)
  claim never panics
  claim result == little_endian(all[at..at + width])

  offset = at % @block_size
  if offset + 8 <= @block_size {
    proof locate(self, blocks, at / @block_size, offset, 8)
    start = @address(blocks[at / @block_size], edit meter) + offset
    word = @bytes.load_le64(start)
    proof low_bytes(word, all[at..at + 8], width)
    return word & (u64.max_value() >> (64 - 8 * width))
  }

  // Near the end of a block, the number may go on in the next.
  var number: u64 = 0
  for i in reverse at..at + width {
    proof locate(self, blocks, i / @block_size, i % @block_size, 1)
    byte = @bytes[@address(blocks[i / @block_size], edit meter) + i % @block_size]
    proof shift_in(number, byte, all[i..at + width])
    number = (number << 8) | u64(byte)
  }

  number
}

// Where a block starts in `bytes`. Every read comes through here.
inline fn Disk.address(self, block: Block, edit meter: Meter) -> Int {
  if meter.is_on { meter.touched.add(block) }
  block * @block_size
}
