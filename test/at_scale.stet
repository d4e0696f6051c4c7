// Times a busy shared disk and a few awkward ones, and checks that every file reads back and that
// the disk stays small.

import nearcopy { Draft, FileSystem }
import random
import /demo/prose
import ./helpers { Damaged, time_of, verify, versions }

data Overwritten { name: Text }
data TooLarge { blocks: Int }

fn timed<E>(title: Str, work: fn() fails E) fails E {
  Console.print("  {title.pad_end(40)}{time_of(work).ms()} ms")
}

// Saves the texts, reads them, saves them again, has two writers edit the first, and then deletes
// them all, oldest first.
fn exercise(title: Str, most_blocks: Int, texts: [List<u8>]) {
  var fs = FileSystem.new(), rng = random.new(1)
  names = List.filled_by(texts.size, i => "file {i}")
  Console.print("{title}: {texts.sum(text => text.size) / 1_000_000} MB")
  timed("save", () => for i, text in texts { fs.write(names[i], text) })
  whole = texts.sum(text => text.size.ceil_div(fs.block_size()))
  Console.print("  {fs.used_blocks()} blocks, where whole files would take {whole}")
  if fs.used_blocks() > most_blocks { fail TooLarge { blocks: fs.used_blocks() } }

  timed("read and compare", () => for i, text in texts { verify(fs, names[i], text) })
  timed(
    "read 100,000 ranges of 200 bytes",
    () => for _ in 0..100_000 {
      i = rng.below(texts.size)
      at = rng.below(texts[i].size)
      if fs.read_range(names[i], at, 200) != texts[i][at..].first_items(200) {
        fail Damaged { name: names[i] }
      }
    },
  )

  used = fs.used_blocks()
  timed("save the same texts again", () => for i, text in texts { fs.write(names[i], text) })
  if fs.used_blocks() != used { fail TooLarge { blocks: fs.used_blocks() } }

  var early = fs.open(names[0]), late = fs.open(names[0])
  early.splice(0, 0, "A new title\n")
  late.append("The end\n")
  timed("edit the first file", () => fs.close(edit early))
  timed("refuse a late draft of it", () => expect_conflict(edit fs, edit late))
  verify(fs, names[0], concat(["A new title\n", texts[0]]))
  timed("delete the first file", () => fs.delete(names[0]))
  for i in 1..texts.size { verify(fs, names[i], texts[i]) }
  timed("delete the rest, oldest first", () => for name in names[1..] { fs.delete(name) })
}

fn expect_conflict(edit fs: FileSystem, edit draft: Draft) {
  fs.close(edit draft) catch :conflict(_) { return }
  fail Overwritten { name: draft.name }
}

fn main() {
  var rng = random.new(1)
  circle = helpers.circle(edit rng)
  exercise("10,000 versions of 200 chapters", 11_500, circle)
  exercise(
    "2,000 revisions of one chapter",
    2010,
    List.filled_by(2000, _ => prose.revised(edit rng, circle[0], 30)),
  )
  exercise("1,000 versions, each made from the last", 1200, versions(edit rng, circle[0], 1000))
  exercise(
    "2,000 unrelated chapters",
    16_000,
    List.filled_by(2000, _ => prose.chapter(edit rng, 32_000)),
  )

  book = prose.chapter(edit rng, 100_000_000)
  exercise("A huge file and two revisions", 26_000, [
    copy book,
    prose.revised(edit rng, book, 10_000),
    prose.revised(edit rng, book, 200_000),
  ])
  exercise(
    "A book and 300 excerpts",
    2742,
    [copy book[..10_000_000]].list() + List.filled_by(300, i => copy book.chunk(i, 32_000)),
  )
  exercise("Two files of zeros", 12_209, List.filled(2, List.filled(50_000_000, u8(0))))
  exercise(
    "Zeros, and one more",
    12_209,
    List.filled_by(2, n => List.filled(50_000_000 + n, u8(0))),
  )
}
