// Making an image of a disk, and loading it again.

import codec
import nearcopy { FileSystem, Info, Options, Shortage }
import ./helpers { chapter }

fn three_files() -> FileSystem {
  var fs = FileSystem.new()
  fs.write("base", chapter())
  fs.write("copy", concat([chapter(), "!"]))
  fs.write("empty", "")
  fs
}

const sentence = "The quick brown fox jumps over the lazy dog."

// FORMAT.md's example, which was written by another program. Never change it, since every later
// version has to load it.
const version_1_example = [
  "6e656172636f70790100000000000000d90000000000000010000000000000006400000000000000",
  "03000000000000000200000000000000020000000000000001000000000000006101000000000000",
  "002c0000000000000000000000000000002c0000000000000054686520717569636b2062726f776e",
  "20666f78206a756d7073206f76657220746865206c617a7920646f672e0100000000000000620200",
  "00000000000030000000000000000100000000000000010000000000000000000000000000000700",
  "0000000000003004004f6821201b806190",
]

fn example() -> List<u8> {
  codec.from_hex(version_1_example.join("")) else panic("it's hex")
}

test "an image is in the documented format" {
  var fs = FileSystem.new(Options { block_size: 16, block_count: 100 })
  fs.write("a", sentence)
  fs.write("b", "Oh! {sentence}")
  expect fs.image() == example()
}

test "an image is about as small as the blocks in use" {
  fs = three_files()
  expect fs.image().size <= 45_569 and fs.image() == fs.image()
  expect FileSystem.new().image().size <= 200
}

fn image_after(diary: [u8], memo: [u8]) -> List<u8> {
  var fs = FileSystem.new()
  fs.write("diary", diary)
  fs.write("memo", memo)
  fs.delete("diary")
  fs.write("memo", "hi")
  fs.write("note", "ho")
  fs.image()
}

test "an image has nothing of what was deleted or replaced" {
  image = image_after("SECRET ".repeat(1000), "PRIVATE ".repeat(100))
  expect not image.contains(each("SECRET", "PRIVATE", "diary"))
  expect image == image_after(List.filled(7000, u8(0)), List.filled(800, u8(0)))
}

test "a copy that outlives its base keeps none of the text that it left out" {
  var fs = FileSystem.new()
  fs.write("diary", concat(["SECRET ".repeat(1000), chapter()]))
  fs.write("chapter", chapter())
  fs.write("copy", concat([chapter(), "!"]))
  expect fs.info("chapter").base == "diary"

  if each(true, false) { fs.delete("diary") } else { fs.write("diary", chapter()) }
  expect not fs.image().contains("SECRET")
}

test "drafts aren't in an image" {
  fs = three_files()
  var draft = fs.open("base")
  draft.append("unsaved")
  expect fs.image() == three_files().image()
}

test "an image of version 1 loads" {
  fs = FileSystem.load(example())
  expect fs.names() == ["a", "b"] and fs.block_size() == 16 and fs.max_depth() == 3
  expect fs.read("a") == sentence.bytes and fs.read("b") == "Oh! {sentence}".bytes
  expect fs.info("b") == Info { size: 48, blocks: 1, base: "a", depth: 1 }
}

test "a loaded disk has the same files, stored as they were" {
  image = three_files().image()
  fs = FileSystem.load(image)
  expect fs.names() == ["base", "copy", "empty"] and fs.used_blocks() == 11
  expect fs.read("base") == chapter() and fs.read("copy") == concat([chapter(), "!"])
  expect fs.read("empty").is_empty()
  expect fs.info("copy") == Info { size: 40_001, blocks: 1, base: "base", depth: 1 }
  expect fs.image() == image
}

test "a loaded disk goes on working, apart from its original" {
  original = three_files()
  var fs = FileSystem.load(original.image())
  fs.write("new", concat([chapter(), "?"]))
  expect fs.info("new").blocks == 1 and fs.info("new").base == "base"

  fs.delete("base")
  expect fs.read("copy") == concat([chapter(), "!"]) and fs.read("new") == concat([chapter(), "?"])
  expect fs.used_blocks() == 11
  expect original.read("base") == chapter() and not original.has("new")
}

test "a full disk loads, and can be given more room but not less" {
  var fs = FileSystem.new(Options { block_count: 10 })
  fs.write("base", chapter())
  image = fs.image()

  var same = FileSystem.load(image), larger = FileSystem.load(image, 11)
  expect same.write("note", "x") fails :disk_full(Shortage { needed: 11, block_count: 10 })
  larger.write("note", "x")
  expect FileSystem.load(image, 9) fails :disk_full(Shortage { needed: 10, block_count: 9 })
}

test "a disk can move to a smaller one that its blocks just fit" {
  var fs = FileSystem.load(FileSystem.load(three_files().image(), 11).image())
  expect fs.write("note", "x") fails :disk_full(Shortage { needed: 12, block_count: 11 })
}

const tiny = Options { block_size: 16, block_count: 7, max_depth: 0 }
const odd_name = "line\nbr\u{e9}ak"

test "an empty disk keeps its options" {
  image = FileSystem.new(tiny).image()
  var fs = FileSystem.load(image)
  expect image.size <= 200 and fs.names().is_empty()
  expect fs.block_size() == 16 and fs.max_depth() == 0
  expect fs.write("a", "x".repeat(113)) fails :disk_full(Shortage { needed: 8, block_count: 7 })
}

fn odd_names() -> List<u8> {
  var fs = FileSystem.new(tiny)
  fs.write("", "one")
  fs.write(odd_name, "two")
  fs.image()
}

test "any name loads back" {
  fs = FileSystem.load(odd_names())
  expect fs.names() == ["", odd_name]
  expect fs.read("") == "one".bytes and fs.read(odd_name) == "two".bytes
}

test "an image that's cut short, changed or added to is bad, whatever the capacity" {
  image = odd_names()
  capacity: Size? = each(none, 0)
  expect FileSystem.load(concat([image, "\0"]), capacity) fails :bad_image(_)
  for at in 0..image.size {
    expect FileSystem.load(image[..at], capacity) fails :bad_image(_)
    var changed = copy image
    for flipped in 1..=255 {
      changed[at] = image[at] ^ u8(flipped)
      expect FileSystem.load(changed, capacity) fails :bad_image(_)
    }
  }
}
