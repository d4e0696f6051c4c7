import nearcopy { FileSystem, Options, ReadCost }
import random
import /demo/prose

test "a read touches only the blocks that its range needs" {
  var rng = random.new(1), fs = FileSystem.new(Options { block_size: 100 })
  base = prose.chapter(edit rng, 1000)
  fs.write("base", base)
  fs.write("longer", concat(["A new title\n", base]))
  expect fs.read_cost("base", 150, 100) == ReadCost { links: 0, blocks: 2 }
  expect fs.read_cost("longer", 0, 12) == ReadCost { links: 0, blocks: 1 }
  expect fs.read_cost("longer", 512, 100) == ReadCost { links: 1, blocks: 2 }
  expect fs.read_cost("longer", 0, 5000) == ReadCost { links: 1, blocks: 11 }
}

test "a short read is short even at the end of a chain of long tables" {
  var rng = random.new(2), fs = FileSystem.new(Options { block_size: 512, max_depth: 3 })
  var text = prose.chapter(edit rng, 300_000)
  fs.write("0", text)
  for version in 1..=3 {
    text = prose.revised(edit rng, text, 500)
    fs.write("{version}", text)
  }

  // Each table has about 9 blocks, and the whole chain has over 600.
  expect fs.info("3").depth == 3 and fs.read_cost("3", 0, text.size).blocks > 600
  for at in 0..text.size by 997 {
    expect fs.read_range("3", at, 20) == text[at..].first_items(20)
    expect fs.read_cost("3", at, 20).blocks <= 20
  }
}

test "the deepest chain that's allowed reads back, even after a file in its middle is deleted" {
  var rng = random.new(3), fs = FileSystem.new(Options { block_size: 64, max_depth: 255 })
  scroll = rng.bytes(100_000)
  for n in 0..260 { fs.write("{n}", scroll[n * 300..n * 300 + 600]) }
  expect fs.info("255").depth == 255 and fs.info("256").depth == 0

  fs.delete("100")
  for n in 0..260 {
    if n != 100 { expect fs.read("{n}") == scroll[n * 300..n * 300 + 600] }
  }
}
