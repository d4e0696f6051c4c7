import random
import ./demo/prose
import ./matching

fn borrowing(id: FileId, text: [u8], base: FileId, base_text: [u8]) -> Placement {
  Placement.borrowing(
    id,
    text,
    base,
    matching.borrowed_ranges(text, matching.Base.of(copy base_text)),
  )
}

test "every range reads back through a chain" {
  var rng = random.new(1), stored = Volume.new(each(1, 7, 32), 1000, 3)
  var text = prose.chapter(edit rng, 300)
  stored.place_all([Placement.whole(stored.add_empty_file(), text)])
  for base in 0..3 {
    next = prose.revised(edit rng, text[100..] + text[..100], 2)
    stored.place_all([borrowing(stored.add_empty_file(), next, base, text)])
    text = next
  }

  expect stored.chains.depth(3) == 3
  for from in 0..=text.size {
    for to in from..=text.size { expect stored.read(3, from, to) == text[from..to] }
  }
}

test "a base and its dependent can trade places on a full disk" {
  var rng = random.new(2), stored = Volume.new(64, 5, 1)
  text = prose.chapter(edit rng, 256)
  a = stored.add_empty_file()
  b = stored.add_empty_file()
  stored.place_all([Placement.whole(a, text), borrowing(b, text, a, text)])
  expect stored.place_all([Placement.whole(b, text)]) fails Shortage { needed: 8, block_count: 5 }

  stored.place_all([Placement.whole(b, text), borrowing(a, text, b, text)])
  expect stored.chains.base(a) == b and stored.read_all(a) == text and stored.disk.used == 5
}
