// Changes the depth of large disks. Checks that every file reads back, and that it takes about as
// little time and space as copying the files to a new disk would.

import nearcopy { FileSystem, MaxDepth, Options }
import random
import /demo/prose
import ./helpers { Damaged, best_of, circle, time_of, verify, versions }

data TooSlow { copy_by_hand: Duration, change: Duration }
data TooLarge { blocks: Size, by_hand: Size }
data WrongShortage { needed: Int? }

fn disk_of(texts: [List<u8>], options: Options) -> FileSystem {
  var fs = FileSystem.new(options)
  for i, text in texts { fs.write("{i}", text) }
  fs
}

// Returns the better of two times.
fn change(edit fs: FileSystem, max_depth: MaxDepth) -> Duration {
  before = copy fs
  best_of(2, () => {
    fs = before
    time_of(() => fs.set_max_depth(max_depth))
  })
}

fn exercise(title: Str, texts: [List<u8>], options: Options, depths: [MaxDepth]) {
  Console.print("{title}: {texts.sum(text => text.size) / 1_000_000} MB")
  var fs = disk_of(texts, options)
  for max_depth in depths {
    start = Clock.monotonic()
    var by_hand = FileSystem.new(Options { ..options, max_depth })
    for i in 0..texts.size { by_hand.write("{i}", fs.read("{i}")) }
    copy_by_hand = Clock.monotonic() - start

    from = fs.max_depth()
    taken = change(edit fs, max_depth)
    Console.print("  {from} to {max_depth}: {taken.ms()} ms and {fs.used_blocks()} blocks")
    Console.print("    by hand: {copy_by_hand.ms()} ms and {by_hand.used_blocks()} blocks")
    for i, text in texts {
      verify(fs, "{i}", text)
      if fs.info("{i}").depth > max_depth { fail Damaged { name: "{i}" } }
    }

    // Bases are read through their old chains, which about doubles the time for a very long one.
    // The other scripts run at the same time, so this leaves room for noise too.
    if taken > copy_by_hand * 5 + 20ms { fail TooSlow { copy_by_hand, change: taken } }
    if max_depth < from and fs.used_blocks() * 100 > by_hand.used_blocks() * 125 {
      fail TooLarge { blocks: fs.used_blocks(), by_hand: by_hand.used_blocks() }
    }
  }
}

// Stored whole, these files would take 1 GB, and the disk has 2 MB.
fn refuse_many_copies(text: [u8]) {
  var fs = FileSystem.new(Options { block_size: 1000, block_count: 2000 })
  for n in 0..1000 { fs.write("{n}", text) }
  fs.set_max_depth(0) catch :disk_full(shortage) {
    if shortage.needed == 1_000_000 { return }
    fail WrongShortage { needed: shortage.needed }
  }

  fail WrongShortage { needed: none }
}

fn main() {
  var rng = random.new(1)
  texts = circle(edit rng)
  exercise("10,000 versions of 200 chapters", texts, Options { max_depth: 8 }, [255, 2, 1, 0, 3])

  first = prose.chapter(edit rng, 32_000)
  exercise(
    "1,000 versions, each made from the last",
    versions(edit rng, first, 1000),
    Options { max_depth: 8 },
    [3, 1],
  )

  root = prose.chapter(edit rng, 30_000)
  exercise(
    "A long chain",
    versions(edit rng, root, 150),
    Options { block_size: 128, max_depth: 255 },
    [100, 3],
  )

  book = prose.chapter(edit rng, 50_000_000)
  exercise(
    "A huge file and a revision",
    [copy book, prose.revised(edit rng, book, 10_000)],
    Options {},
    [0],
  )
  refuse_many_copies(book[..1_000_000])
}
