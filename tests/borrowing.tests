import nearcopy { FileSystem, Info, Options }
import random
import /demo/prose
import ./helpers { Likeness, sittings, write_in_sittings }

test "a near copy under an unrelated name takes one block" {
  var rng = random.new(1), fs = FileSystem.new()
  chapter = prose.chapter(edit rng, 40_000)
  fs.write("other", prose.chapter(edit rng, 40_000))
  fs.write("chapter 1", chapter)
  revision = prose.revised(edit rng, chapter, 25)
  fs.write("zzz", revision)
  expect fs.info("chapter 1") == Info { size: 40_000, blocks: 10, base: none, depth: 0 }
  expect fs.info("zzz") == Info { size: revision.size, blocks: 1, base: "chapter 1", depth: 1 }
  expect fs.read("zzz") == revision and fs.used_blocks() == 21
}

test "differences are used if they save exactly one block, and not if they save a byte less" {
  var rng = random.new(2), fs = FileSystem.new(Options { block_size: 100 })
  base = prose.chapter(edit rng, 200)
  fs.write("base", base)

  // A table of one piece takes 6 bytes.
  fs.write("fits", concat(["#".repeat(194), base[..100]]))
  expect fs.info("fits") == Info { size: 294, blocks: 2, base: "base", depth: 1 }
  fs.delete("fits")
  fs.write("spills", concat(["#".repeat(195), base[..100]]))
  expect fs.info("spills") == Info { size: 295, blocks: 3, base: none, depth: 0 }
}

test "a copy of one block is stored whole, and a copy of one byte more isn't" {
  var rng = random.new(3), fs = FileSystem.new()
  var text = prose.chapter(edit rng, each(4096, 4097))
  fs.write("a", text)
  if each(Likeness.all) is :near { text[0] = '#' }
  fs.write("b", text)
  expect fs.info("b").blocks == 1 and (fs.info("b").base is none) == (text.size == 4096)
}

test "a growing chapter's chain reaches the chosen depth and stops" {
  max_depth = each(0, 1, 2, 5)
  var rng = random.new(4), fs = FileSystem.new(Options { block_size: 256, max_depth })
  sizes = List<Size>.filled_by(9, n => if n == 0 { 4000 } else { 1500 })
  text = write_in_sittings(edit fs, sizes, edit rng)
  for n, name in sittings {
    depth = fs.info(name).depth
    expect if n <= max_depth { depth == n } else { depth <= max_depth }
    expect fs.read(name) == text[..4000 + n * 1500]
  }
}

fn with_three_copies(chapter: [u8], options: Options) -> FileSystem {
  var rng = random.new(5), fs = FileSystem.new(options)
  fs.write("base", chapter)
  for name in ["a", "b", "c"] { fs.write(name, prose.revised(edit rng, chapter, 5)) }
  fs
}

test "the copies of a deleted or rewritten file find a base among themselves" {
  var rng = random.new(6)
  var fs = with_three_copies(prose.chapter(edit rng, 30_000), Options { max_depth: each(1, 3) })
  before = ["a", "b", "c"].map(name => fs.read(name))
  if each(true, false) { fs.delete("base") } else { fs.write("base", rng.bytes(30_000)) }
  expect ["a", "b", "c"].map(name => fs.read(name)) == before
  whole = ["a", "b", "c"].filter(name => fs.info(name).base is none)
  expect whole.size == 1 and ["a", "b", "c"].count(name => fs.info(name).base == whole[0]) == 2
}

test "deleting a family of copies in order seldom deletes their base" {
  var rng = random.new(10), fs = FileSystem.new(Options { block_size: 256 })
  chapter = prose.chapter(edit rng, 1000)
  likeness = each(Likeness.all)
  for n in 0..=200 { fs.write("{n}", likeness.copy_of(chapter, n)) }
  fs.delete("0")

  is_oldest_first = each(true, false)
  var bases_deleted = 0
  for n in 1..=200 {
    name = "{if is_oldest_first { n } else { 201 - n }}"
    bases_deleted += Int(fs.info(name).base is none)
    fs.delete(name)
  }

  expect bases_deleted <= 15
}

test "the copies of a lightly edited file borrow from its new text" {
  var rng = random.new(7)
  var fs = with_three_copies(prose.chapter(edit rng, 30_000), Options {})
  before = ["a", "b", "c"].map(name => fs.read(name))
  var draft = fs.open("base")
  draft.splice(0, 0, "A new first line, which moves everything else.\n")
  fs.close(edit draft)
  expect ["a", "b", "c"].map(name => fs.read(name)) == before
  expect ["a", "b", "c"].all(name => fs.info(name).base == "base") and fs.used_blocks() == 11
}

test "a base can be deleted from a full disk if its own blocks make enough room" {
  var rng = random.new(8)
  var fs = with_three_copies(prose.chapter(edit rng, 30_000), Options { block_count: 11 })
  expect fs.used_blocks() == 11
  fs.delete("base")
  expect fs.used_blocks() == 10
}

test "a delete that needs more room than there is changes nothing" {
  var rng = random.new(9), fs = FileSystem.new(Options { block_size: 1000, block_count: 6 })
  verse = prose.chapter(edit rng, 5000)
  fs.write("verse", verse)
  fs.write("song", verse.repeat(3))
  expect fs.delete("verse") fails :disk_full(nearcopy.Shortage { needed: 15, block_count: 6 })
  expect fs.read("verse") == verse and fs.read("song") == verse.repeat(3)

  fs.delete("song")
  fs.delete("verse")
  expect fs.used_blocks() == 0
}

test "a letterhead that's in every file doesn't hide the real original" {
  var rng = random.new(11), fs = FileSystem.new(Options { block_size: 512, max_depth: 1 })
  letterhead = prose.chapter(edit rng, 400)
  letters = List.filled_by(100, _ => letterhead + prose.chapter(edit rng, 1100))
  for n, letter in letters { fs.write("{n}", letter) }
  fs.write("copy", prose.revised(edit rng, letters[3], 2))
  expect fs.info("copy").base == "3" and fs.info("copy").blocks == 1
}

test "copies of a chapter that's at the end of the longest chain are still stored small" {
  var rng = random.new(12), fs = FileSystem.new(Options { block_count: 200 })
  text = write_in_sittings(edit fs, [8000, 8000, 8000, 60_000], edit rng)
  expect fs.info("fourth").depth == fs.max_depth()
  likeness = each(Likeness.all)
  for n in 0..100 { fs.write("copy {n}", likeness.copy_of(text, n)) }
  expect fs.info("copy 99").blocks == 1
}

// "second" has 4 blocks of its own, and is at max_depth.
fn with_a_dead_end(block_count: Size) -> FileSystem {
  var rng = random.new(13)
  var fs = FileSystem.new(Options { block_size: 1000, block_count, max_depth: 1 })
  _ = write_in_sittings(edit fs, [2000, 3900], edit rng)
  fs
}

test "a copy only takes extra blocks for the sake of later copies if they fit" {
  block_count = each(10, 11, 12)
  var fs = with_a_dead_end(block_count)
  fs.write("copy", each(Likeness.all).copy_of(fs.read("second")))
  expect fs.info("copy").blocks == if block_count == 12 { 6 } else { 4 }
}

test "a file at max_depth can be a base as soon as its chain has got shorter" {
  var rng = random.new(14), fs = FileSystem.new(Options { block_size: 1000, max_depth: 2 })
  text = write_in_sittings(edit fs, [5000, 5000, 5000], edit rng)
  expect fs.info("third").depth == 2
  fs.delete("first")
  fs.write("copy", each(Likeness.all).copy_of(text))
  expect fs.info("copy").base == "third" and fs.info("copy").blocks == 1
}

test "a copy of a manuscript finds it, and not a chapter that only quotes the same base" {
  var rng = random.new(15), fs = FileSystem.new(Options { block_size: 1000 })
  first = prose.chapter(edit rng, 30_000)
  second = prose.chapter(edit rng, 20_000)
  fs.write("first", first)
  fs.write("second, with a recap", first.last_items(3000) + second)
  fs.write("manuscript", first + second)
  fs.write("copy", each(Likeness.all).copy_of(first + second))
  expect fs.info("copy").base == "manuscript" and fs.info("copy").blocks == 1
}

test "reviews that share only a heading and a quote from a long book all borrow the quote" {
  var rng = random.new(16), fs = FileSystem.new(Options { block_size: 200, max_depth: 1 })
  book = prose.chapter(edit rng, 100_000)
  heading = prose.chapter(edit rng, 500)
  fs.write("book", book)
  for n in 0..20 {
    fs.write("{n}", concat([heading, book[..10_000], prose.chapter(edit rng, 3000)]))
  }

  expect fs.names().filter(name => fs.info(name).base is none) == ["book"]
}

test "if two bases take the same blocks, the one with the shorter chain is chosen" {
  var rng = random.new(17), fs = FileSystem.new()
  _ = write_in_sittings(edit fs, [40_000, 3000, 4500], edit rng)
  expect fs.info("second").base == "first"
  expect fs.info("third") == Info { size: 47_500, blocks: 2, base: "first", depth: 1 }
}

// Each version is the last one and some new text. "short" adds 3,000 bytes, and "last" then adds
// either just few enough for those to fit in its blocks too, or enough that they'd take one more.
test "a longer chain is chosen exactly when it saves a block, at any depth" {
  depth = each(0, 1, 2)
  blocks = each(1, 2, 3)
  is_tie = each(true, false)
  var rng = random.new(18), fs = FileSystem.new(Options { max_depth: depth + each(2, 3) })
  var text = write_in_sittings(edit fs, List.filled(depth + 1, 20_000), edit rng)
  text.append(prose.chapter(edit rng, 3000))
  fs.write("short", text)
  expect fs.info("short").depth == depth + 1

  text.append(prose.chapter(edit rng, blocks * fs.block_size() - if is_tie { 3100 } else { 2900 }))
  fs.write("last", text)
  expect fs.info("last").blocks == blocks
  expect fs.info("last").base == if is_tie { sittings[depth] } else { "short" }
}
