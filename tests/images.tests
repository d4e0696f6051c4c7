// Making an image of a disk, and loading it again.

import codec
import nearcopy { FileSystem, Options }
import random
import /demo/prose

fn chapter() -> List<u8> {
  var rng = random.new(1)
  prose.chapter(edit rng, 40_000)
}

fn three_files() -> FileSystem {
  var fs = FileSystem.new()
  fs.write("base", chapter())
  fs.write("copy", concat([chapter(), "!"]))
  fs.write("empty", "")
  fs
}

const sentence = "The quick brown fox jumps over the lazy dog."

// FORMAT.md's example, which was written by another program. Never change it, since every later
// version has to load it.
const version_1_example = [
  "6e656172636f70790100000000000000dd0000000000000010000000000000006400000000000000",
  "03000000000000000200000000000000020000000000000001000000000000006101000000000000",
  "002c0000000000000000000000000000002c0000000000000054686520717569636b2062726f776e",
  "20666f78206a756d7073206f76657220746865206c617a7920646f672e0100000000000000620200",
  "00000000000030000000000000000100000000000000010000000000000000000000000000000700",
  "0000000000003004004f682120f4691aaaaf43b141",
]

fn example() -> List<u8> {
  codec.from_hex(version_1_example.join("")) else panic("it's hex")
}

test "an image is in the documented format" {
  var fs = FileSystem.new(Options { block_size: 16, block_count: 100 })
  fs.write("a", sentence)
  fs.write("b", "Oh! {sentence}")
  expect fs.image() == example()
}

test "an image is about as small as the blocks in use" {
  fs = three_files()
  expect fs.image().size <= 45_569 and fs.image() == fs.image()
  expect FileSystem.new(Options { block_size: 16, block_count: 7, max_depth: 0 }).image().size
    <= 200
}

fn image_after(diary: [u8], memo: [u8]) -> List<u8> {
  var fs = FileSystem.new()
  fs.write("diary", diary)
  fs.write("memo", memo)
  fs.delete("diary")
  fs.write("memo", "hi")
  fs.write("note", "ho")
  fs.image()
}

test "an image has nothing of what was deleted or replaced" {
  image = image_after("SECRET ".repeat(1000), "PRIVATE ".repeat(100))
  expect not image.contains(each("SECRET", "PRIVATE", "diary"))
  expect image == image_after(List.filled(7000, u8(0)), List.filled(800, u8(0)))
}

test "a copy that outlives its base keeps none of the text that it left out" {
  var fs = FileSystem.new()
  fs.write("diary", concat(["SECRET ".repeat(1000), chapter()]))
  fs.write("chapter", chapter())
  fs.write("copy", concat([chapter(), "!"]))
  expect fs.info("chapter").base == "diary"

  if each(true, false) { fs.delete("diary") } else { fs.write("diary", chapter()) }
  expect not fs.image().contains("SECRET")
}

test "drafts aren't in an image" {
  fs = three_files()
  var draft = fs.open("base")
  draft.append("unsaved")
  expect fs.image() == three_files().image()
}
