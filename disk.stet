// A simulated disk of equal blocks. It only takes memory for the blocks that have been written.

pub type BlockSize = Size where it >= 1

// A block's position on the disk.
pub type Block = Size

// How many bytes a stored number takes.
pub type Width = Int where 1 <= it <= 8

pub type Disk {
  pub readonly block_size: BlockSize,
  pub readonly block_count: Size,
  pub readonly used: Size = 0,
  bytes: List<u8> = [],
  // The blocks within `bytes` that have been released. All those past its end are free too.
  released: List<Block> = [],
}
  // Every block that has been written is counted as used or as released.
  claim @bytes.size == (@used + @released.size) * @block_size

// Notes which blocks a read touches. An ordinary read uses one that's off.
pub type Meter { is_on: Bool, touched: Set<Block> }

pub fn Meter.on() -> Meter { Meter { is_on: true, touched: Set() } }
pub fn Meter.off() -> Meter { Meter { is_on: false, touched: Set() } }
pub fn Meter.block_count(self) -> Size { @touched.size }

// How many blocks it takes to hold this many bytes.
pub fn blocks_for(size: Size, block_size: BlockSize) -> Size {
  claim (result - 1) * block_size < size <= result * block_size

  size.ceil_div(block_size)
}

pub fn Disk.new(block_size: BlockSize, block_count: Size) -> Disk {
  Disk { block_size, block_count }
}

// Writes the bytes to free blocks, and returns those in order.
pub fn Disk.store(edit self, bytes: [u8]) -> List<Block> {
  require blocks_for(bytes.size, @block_size) <= @block_count - @used
  claim result.size == blocks_for(bytes.size, @block_size)

  count = blocks_for(bytes.size, @block_size)
  List.filled_by(count, number => @write_block(bytes.chunk_up_to(number, @block_size)))
}

fn Disk.write_block(edit self, bytes: [u8]) -> Block {
  require bytes.size <= @block_size

  @used += 1
  if @released.pop() is some(block) {
    @bytes.chunk(block, @block_size)[..bytes.size].copy_from(bytes)
    return block
  }

  block = @bytes.size / @block_size
  @bytes.extend(bytes)
  @bytes.grow_by(@block_size - bytes.size, 0)
  block
}

pub fn Disk.release(edit self, blocks: [Block]) {
  // They're reused from the end of the list, so this keeps neighbors in order.
  for block in reverse blocks { @released.push(block) }
  @used -= blocks.size
}

// Appends the range `from..to` of what was stored in these blocks.
pub fn Disk.read(
  self,
  blocks: [Block],
  from: Size,
  to: Size,
  edit out: List<u8>,
  edit meter: Meter,
) {
  var number = from / @block_size, offset = from % @block_size, left = to - from
  while left > 0 {
    start = @address(blocks[number], edit meter) + offset
    count = min(left, @block_size - offset)
    out.extend(@bytes[start..start + count])
    left -= count
    number += 1
    offset = 0
  }
}

// Reads a little-endian number from what was stored in these blocks.
pub fn Disk.number(self, blocks: [Block], at: Size, width: Width, edit meter: Meter) -> u64 {
  offset = at % @block_size
  if offset + 8 <= @block_size {
    word = @bytes.load_le64(@address(blocks[at / @block_size], edit meter) + offset)
    return word & (u64.max_value() >> (64 - 8 * width))
  }

  // Near the end of a block, the number may go on in the next.
  var number: u64 = 0
  for i in reverse at..at + width {
    byte = @bytes[@address(blocks[i / @block_size], edit meter) + i % @block_size]
    number = (number << 8) | u64(byte)
  }

  number
}

// Where a block starts in `bytes`. Every read comes through here.
inline fn Disk.address(self, block: Block, edit meter: Meter) -> Int {
  if meter.is_on { meter.touched.add(block) }
  block * @block_size
}
