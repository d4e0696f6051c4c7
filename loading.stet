// Puts an image's files on a new disk, just as they were stored, and lists them in a new catalog.

import xxh
import ./catalog { Catalog }
import ./chains { Depths, FileId }
import ./differences
import ./fingerprints { Sketch }
import ./images { Entry, Image }
import ./matching { Borrowed }
import ./planning { Listing }
import ./volume { Meaning, Placement, Volume }

// A file's id is its position in the image, and so is that of its text's checksum.
pub data Loaded { stored: Volume, listed: Catalog, checksums: List<u64> }

// The image has to have passed its check, and to fit in `block_count` blocks.
pub fn restore(image: Image, block_count: Size) -> Loaded {
  count = image.entries.size
  depths = List.filled_by(count, id => image.depth(id) else panic("the chains were checked"))
  var stored = Volume.new(image.block_size, block_count, image.max_depth)
  for _ in 0..count { _ = stored.add_empty_file() }

  // A base goes before its dependents, and those go together, so that it's only read once.
  var order = List<FileId>.filled_by(count, id => id)
  order.sort_by(id => (depths[id], image.entries[id].base() else 0))

  var checksums = List.filled(count, u64(0)), listings = List<Listing>()
  var last_base: FileId? = none, base_text = List<u8>()
  for id in order {
    entry = image.entries[id]
    if entry.base() is some(base) and last_base != base {
      base_text = stored.read_all(base)
      last_base = base
    }

    (text, ranges) = match entry.form {
      :whole => (copy entry.bytes, List<Borrowed>())
      :differences(_, layout) => differences.decode(layout, entry.bytes, entry.size, base_text)
    }

    meaning: ProofOnly<Meaning> = proof_only(Meaning { text, ranges })
    stored.place(
      Placement { id, size: entry.size, form: entry.form, bytes: entry.bytes, meaning },
      proof_only(Depths { of: depths.map(depth => Int(depth)) }),
    )

    checksums[id] = xxh.xxh64(text)
    samples = fingerprints.sample(text)
    sketch = Sketch.of(samples.map(found => found.fingerprint))
    held = planning.keys_for(samples, ranges, depths[id] == image.max_depth)
    listings.push(Listing { id, held, sketch })
  }

  // A lookup only sees a fingerprint's newest holders, so they're listed as they were saved.
  var listed = Catalog.new()
  listings.sort_by(listing => image.entries[listing.id].number)
  for listing in listings { listed.set(listing.id, listing.held, listing.sketch) }
  Loaded { stored, listed, checksums }
}
