// Checks that a change takes time in proportion to the text that it touches. Each is timed on a
// small disk and on a larger one, so the machine's speed cancels out.

import nearcopy { FileSystem, Options, Problem }
import random
import /demo/prose

// The larger disk has this many times the text, so quadratic work would take 256 times as long.
const scale = 16
const most_slowdown = 90

data TooSlow { count: Int }

fn best_time(before: FileSystem, change: fn(edit FileSystem) fails Problem) -> Duration {
  var best = 1h
  for _ in 0..3 {
    var fs = copy before
    start = Clock.monotonic()
    change(edit fs)
    best = min(best, Clock.monotonic() - start)
  }

  best
}

fn keeps_up(
  title: Str,
  small: FileSystem,
  large: FileSystem,
  change: fn(edit FileSystem) fails Problem,
) -> Bool {
  // Anything quicker is too short to time.
  short = max(best_time(small, change), 1ms)
  long = best_time(large, change)
  is_quick = long <= short * most_slowdown
  Console.print(
    "{title}: {short.ms()} ms, then {long.ms()} ms{if is_quick { "" } else { ", TOO SLOW" }}"
  )
  is_quick
}

// Each disk's files are numbered in the order that they were written.
fn anthology(count: Size) -> FileSystem {
  var rng = random.new(1), fs = FileSystem.new()
  book = prose.chapter(edit rng, count * 16_000)
  fs.write("0", book)
  for n in 1..=count { fs.write("{n}", book.chunk(n - 1, 16_000)) }
  fs
}

// The last copy has grown, and has a dependent of its own.
fn copies(count: Size) -> FileSystem {
  var rng = random.new(2), fs = FileSystem.new(Options { block_size: 128 })
  text = prose.chapter(edit rng, 500)
  longer = text + prose.chapter(edit rng, 500)
  for n in 0..count + 2 {
    fs.write("{n}", if n < count { text } else { longer })
  }

  fs
}

fn edit_first(edit fs: FileSystem) fails Problem {
  fs.write("0", concat(["A new title\n", fs.read("0")]))
}

fn delete_copies(edit fs: FileSystem) fails Problem {
  for n in reverse 1..fs.names().size - 2 { fs.delete("{n}") }
}

fn main() {
  results = [
    keeps_up(
      "edit an anthology",
      anthology(30),
      anthology(30 * scale),
      (edit fs) => edit_first(edit fs),
    ),
    keeps_up(
      "delete copies",
      copies(3000),
      copies(3000 * scale),
      (edit fs) => delete_copies(edit fs),
    ),
  ]

  if results.has(false) {
    fail TooSlow { count: results.count(is_quick => not is_quick) }
  }
}
