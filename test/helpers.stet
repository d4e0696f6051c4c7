// The texts, the clock and the check that the scripts here and in slow/ share.

import nearcopy { FileSystem }
import random { Rng }
import /demo/prose

pub data Damaged { name: Text }

pub fn verify(fs: FileSystem, name: Str, text: [u8]) {
  if fs.read(name) != text { fail Damaged { name } }
}

pub fn time_of<E>(work: fn() fails E) -> Duration fails E {
  start = Clock.monotonic()
  work()
  Clock.monotonic() - start
}

// The scripts run side by side, so any one run may be held up. Each returns its own time, which can
// leave out its setting up.
pub fn best_of<E>(run_count: Size, run: fn() -> Duration fails E) -> Duration fails E {
  var best = 1h
  for _ in 0..run_count { best = min(best, run()) }
  best
}

// A writing circle's 10,000 versions of 200 chapters. Each is made from any earlier one.
pub fn circle(edit rng: Rng) -> List<List<u8>> {
  var texts = List.filled_by(200, _ => prose.chapter(edit rng, 32_000))
  while texts.size < 10_000 {
    texts.push(prose.revised(edit rng, texts[rng.below(texts.size)], 30))
  }

  texts
}

// Each version after the first is made from the last, by ten edits.
pub fn versions(edit rng: Rng, first: [u8], count: Size) -> List<List<u8>> {
  var texts = [copy first].list()
  while texts.size < count {
    texts.push(prose.revised(edit rng, texts[texts.size - 1], 10))
  }

  texts
}
