import random
import ./demo/prose

fn ranges_of(text: [u8], base: [u8]) -> List<Borrowed> { borrowed_ranges(text, Base.of(copy base)) }

fn rebuilt(text: [u8], base: [u8], ranges: [Borrowed]) -> List<u8> {
  var out = List<u8>()
  for range in ranges {
    out.extend(text[out.size..range.at])
    out.extend(base[range.from..range.from + range.size])
  }

  out + text[out.size..]
}

fn new_bytes(text: [u8], base: [u8]) -> Int {
  text.size - ranges_of(text, base).sum(range => range.size)
}

test "an exact copy is one range" {
  var rng = random.new(1)
  text = each(prose.chapter(edit rng, 5000), List.filled(5000, u8(0)), "abc".bytes.repeat(999))
  expect ranges_of(text, text) == [Borrowed { at: 0, size: text.size, from: 0 }]
}

test "text that has moved is still borrowed" {
  var rng = random.new(2)
  base = prose.chapter(edit rng, 1000)
  expect ranges_of(concat([base[601..], "#", base[..601]]), base)
    == [Borrowed { at: 0, size: 399, from: 601 }, Borrowed { at: 400, size: 601, from: 0 }]
}

test "a light revision costs little more than its edits" (seed: u32) {
  var rng = random.new(seed)
  base = prose.chapter(edit rng, 8000)
  text = prose.revised(edit rng, base, 10)
  expect rebuilt(text, base, ranges_of(text, base)) == text
  expect new_bytes(text, base) <= 10 * 20 + 300
}

test "unrelated and tiny texts borrow nothing" {
  var rng = random.new(3)
  expect ranges_of(rng.bytes(2000), rng.bytes(2000)).is_empty()
  expect ranges_of("", "some text that's long enough").is_empty()
  expect ranges_of("some text that's long enough", each("", "some text")).is_empty()
}

test "a long run isn't chopped up by a short one that looks the same" {
  base = concat(["-".repeat(20), "title", "-".repeat(5000)])
  var text = copy base
  text[1000] = '+'
  expect ranges_of(text, base).size == 2
}

test "repetitive texts are rebuilt exactly" (text_runs: List<u8>, base_runs: List<u8>) {
  text = text_runs.flat_map(run => List.filled(Int(run) / 4, run % 2))
  base = base_runs.flat_map(run => List.filled(Int(run) / 4, run % 2))
  expect rebuilt(text, base, ranges_of(text, base)) == text
}

test "composed ranges rebuild a text from its base's base" (seed: u32) {
  var rng = random.new(seed)
  base = prose.chapter(edit rng, 3000)
  middle = prose.revised(edit rng, base[1000..] + base[..1000], 5)
  text = prose.revised(edit rng, middle[500..] + middle[..2000], 5)
  ranges = composed(ranges_of(text, middle), ranges_of(middle, base))
  expect rebuilt(text, base, ranges) == text

  // It can have each of the middle text's edits twice.
  expect text.size - ranges.sum(range => range.size)
    <= new_bytes(text, middle) + 2 * new_bytes(middle, base)
}
