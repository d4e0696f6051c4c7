test "a file reads back until it's replaced or deleted" {
  var fs = FileSystem.new(Options { block_size: 4 })
  fs.write("b", "the first draft")
  fs.write("a", "")
  expect fs.read("b") == "the first draft".bytes and fs.read("a").is_empty()
  expect fs.names() == ["a", "b"] and fs.used_blocks() == 4

  fs.write("b", "short")
  expect fs.read("b") == "short".bytes and fs.used_blocks() == 2

  fs.delete("b")
  expect not fs.has("b") and fs.used_blocks() == 0
  expect fs.read("b") fails :missing("b")
  expect fs.delete("b") fails :missing("b")
}

test "a range stops at the end of the file" {
  var fs = FileSystem.new(Options { block_size: 4 })
  fs.write("a", "0123456789")
  expect fs.read_range("a", 3, 6) == "345678".bytes
  expect fs.read_range("a", 8, 1 << 56) == "89".bytes
  expect fs.read_range("a", each(10, 11, 1 << 56), 5).is_empty()
}

test "a full disk refuses a write, but counts the blocks that the write frees" {
  var fs = FileSystem.new(Options { block_size: 4, block_count: 2 })
  fs.write("a", "12345678")
  expect fs.write("b", "x") fails :disk_full(Shortage { needed: 3, block_count: 2 })
  expect fs.write("a", "123456789") fails :disk_full(_)
  expect fs.names() == ["a"] and fs.read("a") == "12345678".bytes

  fs.write("a", "abcdefgh")
  expect fs.read("a") == "abcdefgh".bytes
}
