// Texts and disks that several of these files use.

import nearcopy { FileSystem }
import random { Rng }
import /demo/prose

// Ten blocks of the default size. Those of different seeds are unrelated.
pub fn chapter(seed: Int = 1) -> List<u8> {
  var rng = random.new(seed)
  prose.chapter(edit rng, 40_000)
}

pub const sittings = [
  "first", "second", "third", "fourth", "fifth", "sixth", "seventh", "eighth", "ninth",
]

// Each sitting adds to the last one's text, and saves it under its name in `sittings`. Returns the
// whole text.
pub fn write_in_sittings(edit fs: FileSystem, sizes: [Size], edit rng: Rng) -> List<u8> {
  var text = List<u8>()
  for n, size in sizes {
    text.append(prose.chapter(edit rng, size))
    fs.write(sittings[n], text)
  }

  text
}
