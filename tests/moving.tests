// What becomes of a file's dependents when it changes. A slip here costs only space or longer
// reads, so no claim would catch it.

import nearcopy { FileSystem, Options }
import random
import /demo/prose
import ./helpers { Likeness }

test "a new near copy finds the file that took its base's place" {
  var rng = random.new(1), fs = FileSystem.new()
  chapter = prose.chapter(edit rng, 30_000)
  fs.write("base", chapter)

  // An exact copy has no text of its own, so it's only in the catalog once it has moved.
  fs.write("heir", chapter)
  if each(true, false) { fs.delete("base") } else { fs.write("base", rng.bytes(30_000)) }
  fs.write("new", prose.revised(edit rng, chapter, 5))
  expect fs.info("new").base == "heir" and fs.info("new").blocks == 1
}

const short_names = ["a", "b", "c", "d"]

// Five files borrow from "base", and only "tall" has a dependent of its own. It's written after
// `earlier_count` of the others, so that it can't come first by the luck of its id.
fn family(chapter: [u8], likeness: Likeness, earlier_count: Size) -> FileSystem {
  var rng = random.new(2), fs = FileSystem.new(Options { block_size: 512, max_depth: 2 })
  longer = chapter + prose.chapter(edit rng, 3000)
  fs.write("base", chapter)
  for n in 0..earlier_count { fs.write(short_names[n], likeness.copy_of(chapter, n)) }
  fs.write("tall", longer)
  for n in earlier_count..short_names.size {
    fs.write(short_names[n], likeness.copy_of(chapter, n))
  }

  fs.write("leaf", likeness.copy_of(longer))
  fs
}

test "the tallest dependent takes a deleted base's place, which keeps the chains short" {
  var rng = random.new(3)
  var fs = family(prose.chapter(edit rng, 10_000), each(Likeness.all), each(0..=4))
  expect fs.info("leaf").base == "tall" and fs.info("tall").base == "base"

  fs.delete("base")
  expect fs.info("tall").depth == 0 and fs.info("leaf").depth == 1
  expect short_names.all(name => fs.info(name).base == "tall")
}

test "a dependent that's too tall to borrow is placed in time for the others to borrow from it" {
  var rng = random.new(4)
  chapter = prose.chapter(edit rng, 10_000)
  other = prose.chapter(edit rng, 10_000)
  var fs = family(chapter, each(Likeness.all), each(0..=4))
  fs.write("other", other)

  // This keeps half of the chapter, but one link further down than "tall" can reach.
  fs.write("base", chapter[..5000] + other)
  expect fs.info("base").base == "other" and fs.info("tall").base is none
  expect short_names.all(name => fs.info(name).base == "tall" and fs.info(name).blocks == 1)
}

test "an anthology can be renamed on a full disk, though its chapters borrow from it" {
  var rng = random.new(5), fs = FileSystem.new(Options { block_size: 1000, block_count: 221 })
  anthology = prose.chapter(edit rng, 200_000)
  fs.write("old name", anthology)
  for n in 0..20 { fs.write("chapter {n}", anthology.chunk(n, 10_000)) }
  fs.write("new name", anthology)
  expect fs.used_blocks() == 221

  fs.delete("old name")
  expect fs.used_blocks() == 220
}

// The blurb is too short to borrow, so it's a base that could save the book one block.
fn book_and_parts(book: [u8], sequel_count: Size, options: Options) -> FileSystem {
  var rng = random.new(6), fs = FileSystem.new(options)
  fs.write("book", book)
  for n in 0..25 {
    var text = copy book.chunk(n, 40_000)
    if sequel_count == 0 { fs.write("part {n}", text) }
    for sequel in 0..sequel_count {
      text.append(prose.chapter(edit rng, 10_000))
      fs.write("part {n}, {sequel}", text)
    }
  }

  fs.write("blurb", book[..4000])
  fs
}

test "fixing one letter of a book takes no more blocks, though it could borrow from its blurb" {
  (sequel_count, options, blocks) = each(
    (0, Options { max_depth: 1, block_count: 400 }, 271),
    (0, Options { max_depth: 1 }, 271),
    (3, Options {}, 471),
  )

  var rng = random.new(7)
  var book = prose.chapter(edit rng, 1_000_000)
  var fs = book_and_parts(book, sequel_count, options)
  expect fs.used_blocks() == blocks

  book[500_000] = '#'
  fs.write("book", book)
  expect fs.used_blocks() <= blocks and fs.read("book") == book
}
