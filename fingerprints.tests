import random
import ./demo/prose

fn shared_count(a: [u8], b: [u8]) -> Int {
  known = Set.of(sample(a).map(found => found.fingerprint))
  sample(b).count(found => known.has(found.fingerprint))
}

test "a fingerprint depends only on its window" (seed: u32) {
  var rng = random.new(seed)
  text = prose.chapter(edit rng, 2000)
  for found in sample(text) {
    window = text[found.end - window_size..found.end]
    expect sample(window) == [Sample { fingerprint: found.fingerprint, end: window_size }]
  }
}

test "a revision shares most of its fingerprints, and another chapter shares none" {
  var rng = random.new(each(0..10))
  text = prose.chapter(edit rng, 32_768)
  count = sample(text).size
  expect 40 <= count <= 90
  expect shared_count(text, prose.revised(edit rng, text, 30)) >= count * 3 / 4
  expect shared_count(text, prose.chapter(edit rng, 32_768)) == 0
}

test "an excerpt shares fingerprints with its book" {
  var rng = random.new(1)
  book = prose.chapter(edit rng, 400_000)
  for at in 0..book.size by 10_000 { expect shared_count(book, book[at..at + 10_000]) > 0 }
}

test "a repetitive text still has fingerprints" {
  line = each("x", "ab", "All work and no play makes Jack a dull boy.\n")
  expect shared_count(line.repeat(2000), line.repeat(1500)) > 0
}

test "a text that's shorter than a window has none" {
  expect sample("x".repeat(each(0, 1, 31))).is_empty()
}

test "a window is borrowed only if one range has all of it" {
  samples = [41, 42, 60, 61, 92, 93].map(end => Sample { fingerprint: u64(end), end })
  ranges = [Borrowed { at: 10, size: 50, from: 0 }, Borrowed { at: 60, size: 32, from: 99 }]
  expect not_borrowed(samples, ranges) == [41, 61, 93]
}

fn sketch_of(text: [u8]) -> Sketch { Sketch.of(sample(text).map(found => found.fingerprint)) }

test "sketches count the fingerprints that two texts share" {
  var rng = random.new(2)
  book = prose.chapter(edit rng, 40_000)
  a = book[..each(0, 5000, 40_000)]
  b = book[each(0, 3000, 39_000)..]
  expect sketch_of(a).count_shared(sketch_of(b)) == shared_count(a, b)
}
