type SmallBlock = Int where 1 <= it <= 9

test blocks_for {
  0, 4 => 0
  1, 4 => 1
  4, 4 => 1
  5, 4 => 2
}

test "every range reads back from scattered blocks" (bytes: List<u8>, block_size: SmallBlock) {
  var disk = Disk.new(block_size, bytes.size + 100), meter = Meter.off()
  first = disk.store("first")
  kept = disk.store("kept")
  disk.release(first)
  blocks = disk.store(bytes)
  for from in 0..=bytes.size {
    for to in from..=min(bytes.size, from + 20) {
      var out = List<u8>()
      disk.read(blocks, from, to, edit out, edit meter)
      expect out == bytes[from..to]
    }
  }

  var out = List<u8>()
  disk.read(kept, 0, 4, edit out, edit meter)
  expect out == "kept".bytes
}

test "released blocks are used again before the disk takes more memory" {
  var disk = Disk.new(4, 3)
  for _ in 0..10 {
    blocks = disk.store("0123456789")
    expect blocks == [0, 1, 2] and disk.used == 3
    disk.release(blocks)
  }

  expect disk.used == 0 and disk.bytes.size == 12
}

test "a number reads back wherever the blocks cut it" (bytes: [u8; 24], width: Width) {
  for block_size in [1, 3, 8, 11, 64] {
    var disk = Disk.new(block_size, 24), meter = Meter.off()
    blocks = disk.store(bytes)
    for at in 0..=24 - width {
      expect disk.number(blocks, at, width, edit meter) == bytes[at..at + width].load_le64_padded()
    }
  }
}
