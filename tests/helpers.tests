// Texts and disks that several of these files use.

import nearcopy { FileSystem }
import random { Rng }
import /demo/prose

// Ten blocks of the default size. Those of different seeds are unrelated.
pub fn chapter(seed: Int = 1) -> List<u8> {
  var rng = random.new(seed)
  prose.chapter(edit rng, 40_000)
}

pub const sittings = [
  "first", "second", "third", "fourth", "fifth", "sixth", "seventh", "eighth", "ninth",
]

// Each sitting adds to the last one's text, and saves it under its name in `sittings`. Returns the
// whole text.
pub fn write_in_sittings(edit fs: FileSystem, sizes: [Size], edit rng: Rng) -> List<u8> {
  var text = List<u8>()
  for n, size in sizes {
    text.append(prose.chapter(edit rng, size))
    fs.write(sittings[n], text)
  }

  text
}

// An exact copy is found by its checksum, and a near one only by its samples. So a test of the
// search needs both, or it can pass with no samples at all.
pub type Likeness = exact | near

// Near copies have one more byte, which is different for each number up to 255.
pub fn Likeness.copy_of(self, text: [u8], number: Int = 0) -> List<u8> {
  match self {
    :exact => copy text
    :near => text + [u8(number)]
  }
}
