// Checks that saving at the end of a very long chain costs no more than a few reads through it.

import nearcopy { FileSystem, Options }
import random
import /demo/prose

const most_reads = 15

data TooSlow { save: Duration, read: Duration }

fn main() {
  var rng = random.new(1), fs = FileSystem.new(Options { block_size: 128, max_depth: 255 })
  var text = prose.chapter(edit rng, 100_000)
  var save = 1h, read = 1h
  for n in 0..150 {
    start = Clock.monotonic()
    fs.write("{n}", text)
    saved = Clock.monotonic()
    text = fs.read("{n}")
    if n >= 140 {
      save = min(save, saved - start)
      read = min(read, Clock.monotonic() - saved)
    }

    text = prose.revised(edit rng, text, 30)
  }

  Console.print("At depth {fs.info("149").depth}, a save takes {save} and a read takes {read}.")
  if save > read * most_reads { fail TooSlow { save, read } }
}
