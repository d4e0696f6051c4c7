// Changing a disk's greatest depth.

import nearcopy { FileSystem, Info, MaxDepth, Options, Shortage }
import random
import /demo/prose
import ./helpers { Likeness, chapter }

fn base_and_copy(options: Options) -> FileSystem {
  var fs = FileSystem.new(options)
  fs.write("base", chapter())
  fs.write("copy", concat([chapter(), "!"]))
  fs
}

test "files that were saved with borrowing off stay whole, and can be bases" {
  var fs = base_and_copy(Options { max_depth: 0 })
  if each(false, true) { fs = FileSystem.load(fs.image()) }
  fs.set_max_depth(3)
  expect fs.max_depth() == 3 and fs.used_blocks() == 20
  expect fs.info("base").base is none and fs.info("copy").base is none

  fs.write("new", concat([chapter(), "?"]))
  expect fs.info("new").blocks == 1 and fs.info("new").depth == 1
}

test "a depth of 0 turns borrowing off" {
  var fs = FileSystem.new()
  fs.write("base", chapter())
  fs.set_max_depth(0)
  fs.write("copy", concat([chapter(), "!"]))
  expect fs.info("copy").base is none and fs.used_blocks() == 20
}

test "copies that a depth of 0 made whole stay whole, even if they're saved again" {
  var fs = FileSystem.new()
  for n in 0..10 { fs.write("{n}", chapter()) }
  expect fs.used_blocks() == 19
  fs.set_max_depth(0)
  expect fs.used_blocks() == 100

  fs.set_max_depth(3)
  for n in 0..10 { fs.write("{n}", chapter()) }
  expect fs.used_blocks() == 100
  fs.write("new", chapter())
  expect fs.used_blocks() == 101
}

test "a file at the old greatest depth can be a base under a larger one" {
  var fs = FileSystem.new(Options { max_depth: 1 })
  fs.write("a", chapter())
  fs.write("b", chapter() + chapter(2))
  expect fs.info("b").blocks == 10 and fs.info("b").base == "a"

  fs.set_max_depth(2)
  fs.write("c", concat([chapter(), chapter(2), "!"]))
  expect fs.info("c") == Info { size: 80_001, blocks: 1, base: "b", depth: 2 }
}

test "a full disk takes a larger depth, and only its later images have it" {
  var fs = base_and_copy(Options { block_count: 11 })
  first = fs.image()
  fs.set_max_depth(3)
  expect fs.image() == first

  fs.set_max_depth(255)
  var loaded = FileSystem.load(fs.image())
  expect loaded.max_depth() == 255 and FileSystem.load(first).max_depth() == 3
  expect loaded.info("copy").blocks == 1 and loaded.info("copy").base == "base"
  expect loaded.write("note", "x") fails :disk_full(Shortage { needed: 12, block_count: 11 })
}

test "open drafts carry on as before" {
  var fs = FileSystem.new()
  fs.write("a", "one")
  fs.write("b", "one")
  var a = fs.open("a"), b = fs.open("b")
  a.append("!")
  b.append("!")
  fs.write("b", "two")
  fs.set_max_depth(5)

  fs.close(edit a)
  expect fs.read("a") == "one!".bytes
  expect fs.close(edit b) fails :conflict("b")
  expect fs.read("b") == "two".bytes
}

test "a file that's too deep is stored again, which isn't a save" {
  var fs = base_and_copy(Options {})
  var draft = fs.open("copy")
  draft.append("?")
  fs.set_max_depth(0)
  expect fs.info("copy") == Info { size: 40_001, blocks: 10, base: none, depth: 0 }
  expect fs.image() == base_and_copy(Options { max_depth: 0 }).image()

  fs.close(edit draft)
  expect fs.read("copy") == concat([chapter(), "!?"])
}

test "a smaller depth is refused if the files that it moves don't fit, and nothing changes" {
  var tight = base_and_copy(Options { block_count: 19 })
  before = tight.image()
  expect tight.set_max_depth(0) fails :disk_full(Shortage { needed: 20, block_count: 19 })
  expect tight.max_depth() == 3 and tight.image() == before

  // The block that "copy" frees counts as room.
  var roomy = FileSystem.load(before, 20)
  roomy.set_max_depth(0)
  expect roomy.used_blocks() == 20
}

test "a refusal counts every file that would move" {
  var fs = base_and_copy(Options { block_count: 15 })
  for n in 0..4 { fs.write("{n}", chapter()) }
  expect fs.set_max_depth(0) fails :disk_full(Shortage { needed: 60, block_count: 15 })
}

test "a full disk takes a smaller depth that no file is deeper than" {
  var fs = base_and_copy(Options { block_count: 11 })
  fs.set_max_depth(1)
  expect fs.image() == base_and_copy(Options { block_count: 11, max_depth: 1 }).image()
}

test "a delete goes by the new depth" {
  var fs = FileSystem.new(Options { max_depth: 0 })
  for name in ["a", "b"] { fs.write(name, chapter()) }
  fs.set_max_depth(1)
  fs.write("c", each(Likeness.all).copy_of(chapter()))
  fs.delete(fs.info("c").base else panic("it's a copy"))
  expect fs.info("c").depth == 1 and fs.used_blocks() == 11
}

// "b" adds eight blocks to "a". Its copies can't go on borrowing from it at a depth of 1. So
// the first takes those eight again, the second all 18 if it can, and any others then one each.
fn copies_of_a_sequel(likeness: Likeness, count: Size, block_count: Size) -> FileSystem {
  var fs = FileSystem.new(Options { block_count })
  fs.write("a", chapter())
  for n in 0..=count {
    fs.write(
      if n == 0 { "b" } else { "{n}" },
      likeness.copy_of(chapter() + chapter(2)[..30_000], n),
    )
  }

  fs
}

test "files that move only take extra blocks for the sake of later copies if they fit" {
  likeness = each(Likeness.all)
  var roomy = copies_of_a_sequel(likeness, 2, 100), tight = copies_of_a_sequel(likeness, 2, 34)
  roomy.set_max_depth(1)
  tight.set_max_depth(1)
  expect roomy.used_blocks() == 44 and tight.used_blocks() == 34
}

test "a refusal has the fewest blocks that would do" {
  (count, needed) = each((2, 34), (10, 52))
  likeness = each(Likeness.all)
  var tight = copies_of_a_sequel(likeness, count, needed - 1)
  var enough = copies_of_a_sequel(likeness, count, needed)
  expect tight.set_max_depth(1) fails :disk_full(shortage) and shortage.needed == needed
  enough.set_max_depth(1)
  expect enough.used_blocks() == needed
}

// A lookup only sees the newest few files that are listed under a passage.
test "files that are waiting to move don't hide an older base from one another" {
  var rng = random.new(3), fs = FileSystem.new(Options { block_size: 1000 })
  quote = prose.chapter(edit rng, 12_000)
  fs.write("quote", quote)
  for n in 0..20 {
    essay = prose.chapter(edit rng, 18_000)
    fs.write("start {n}", essay[..4000])
    fs.write("essay {n}", essay)
    fs.write("quoting {n}", essay + quote + prose.chapter(edit rng, 25_000))
  }

  expect fs.info("quoting 0").depth == 2
  fs.set_max_depth(1)
  expect fs.info("quoting 0").base == "quote"
}
