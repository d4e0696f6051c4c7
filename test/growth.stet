// Checks that a change takes time in proportion to the text that it touches. Each is timed on a
// small disk and on a larger one, so the machine's speed cancels out.

import nearcopy { FileSystem, Options }
import random
import /demo/prose
import ./helpers { best_of, time_of }

// The larger disk has this many times the text, so quadratic work would take 256 times as long.
const scale = 16
const most_slowdown = 90

data TooSlow { cases: List<Text> }

type Shape = anthology | sequels | copies | versions | letters

type Change =
  | edit_first
  | delete_first
  | edit_all
  | save_all_again
  | delete_oldest_first
  | delete_newest_first
  | lower_depth
  | raise_depth

// Each disk's files are numbered in the order that they were written.
fn anthology(count: Size) -> FileSystem {
  var rng = random.new(1), fs = FileSystem.new()
  book = prose.chapter(edit rng, count * 16_000)
  fs.write("0", book)
  for n in 1..=count { fs.write("{n}", book.chunk(n - 1, 16_000)) }
  fs
}

// Each excerpt has been added to, and then copied. At a depth of 1, the copy has to use the book.
fn sequels(count: Size) -> FileSystem {
  var rng = random.new(5), fs = FileSystem.new(Options { block_size: 256 })
  book = prose.chapter(edit rng, count * 16_000)
  fs.write("0", book)
  for n in 0..count {
    text = book.chunk(n, 16_000) + prose.chapter(edit rng, 1000)
    for k in 1..=2 { fs.write("{2 * n + k}", text) }
  }

  fs
}

// The last copy has grown, and has a dependent of its own.
fn copies(count: Size) -> FileSystem {
  var rng = random.new(2), fs = FileSystem.new(Options { block_size: 128 })
  text = prose.chapter(edit rng, 500)
  longer = text + prose.chapter(edit rng, 500)
  for n in 0..count + 2 {
    fs.write("{n}", if n < count { text } else { longer })
  }

  fs
}

fn versions(count: Size) -> FileSystem {
  var rng = random.new(3), fs = FileSystem.new(Options { block_size: 256 })
  var text = prose.chapter(edit rng, 4000)
  for n in 0..count {
    fs.write("{n}", text)
    text = prose.revised(edit rng, text, 3)
  }

  fs
}

fn letters(count: Size) -> FileSystem {
  var rng = random.new(4), fs = FileSystem.new(Options { block_size: 256 })
  letterhead = prose.chapter(edit rng, 1000)
  for n in 0..count {
    fs.write("{n}", concat([letterhead, prose.chapter(edit rng, 1000)]))
  }

  fs
}

fn Shape.disk(self, times: Size) -> FileSystem {
  match self {
    :anthology => anthology(30 * times)
    :sequels => sequels(60 * times)
    :copies => copies(3000 * times)
    :versions => versions(200 * times)
    :letters => letters(200 * times)
  }
}

fn Change.apply(self, edit fs: FileSystem, count: Size) {
  match self {
    :edit_first => fs.write("0", concat(["A new title\n", fs.read("0")]))
    :delete_first => fs.delete("0")
    :edit_all => for n in 0..count { fs.write("{n}", concat([fs.read("{n}"), "!"])) }
    :save_all_again => for n in 0..count { fs.write("{n}", fs.read("{n}")) }
    :delete_oldest_first => for n in 0..count { fs.delete("{n}") }
    // The last two stay, so that a base keeps its tallest dependent while the others go.
    :delete_newest_first => for n in reverse 0..count - 2 { fs.delete("{n}") }
    :lower_depth => fs.set_max_depth(1)
    :raise_depth => fs.set_max_depth(255)
  }
}

fn Change.best_time(self, before: FileSystem) -> Duration {
  count = before.names().size
  best_of(3, () => {
    var fs = copy before
    time_of(() => @apply(edit fs, count))
  })
}

fn main() {
  var too_slow = List<Text>()
  for shape in Shape.all {
    small = shape.disk(1)
    large = shape.disk(scale)
    for change in Change.all {
      // Each save of an excerpt is compared with all of its book, as README.md says.
      if shape is :anthology and change is :edit_all { continue }
      if shape is :sequels and change is not :lower_depth { continue }

      // Anything quicker is too short to time.
      short = max(change.best_time(small), 1ms)
      long = change.best_time(large)
      title = "{shape.name}, {change.name}"
      Console.print("{title.pad_end(32)}{short.ms()} ms, then {long.ms()} ms")
      if long > short * most_slowdown { too_slow.push(title) }
    }
  }

  if not too_slow.is_empty() { fail TooSlow { cases: too_slow } }
}
