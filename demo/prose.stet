// Made-up chapters, and light edits of them, for the examples and the tests.

import random { Rng }

const syllables = [
  "an", "be", "cor", "da", "el", "fin", "go", "ha", "is", "ka", "lo", "mer", "ne", "or", "pi", "ra",
  "st", "the", "un", "wi",
]

pub fn chapter(edit rng: Rng, size: Size) -> List<u8> {
  var text = List<u8>()
  while text.size < size {
    for _ in 0..=rng.below(3) { text.extend(syllables[rng.below(syllables.size)]) }
    text.extend(if rng.below(12) == 0 { ".\n" } else { " " })
  }

  text.truncate(size)
  text
}

// Replaces up to 20 bytes with up to 20 others, in each of `edit_count` places.
pub fn revised(edit rng: Rng, original: [u8], edit_count: Size) -> List<u8> {
  places = List.filled_by(edit_count, _ => rng.below(original.size + 1)).sorted()
  var text = List<u8>(), kept_from = 0
  for place in places {
    if place < kept_from { continue }
    text.extend(original[kept_from..place])
    size = rng.below(21)
    text.append(chapter(edit rng, size))
    kept_from = min(place + rng.below(21), original.size)
  }

  text.extend(original[kept_from..])
  text
}
