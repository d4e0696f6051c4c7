// Puts an image's files on a new disk, just as they were stored, and lists them in a new catalog.

import xxh
import ./catalog { Catalog }
import ./chains { Depths, FileId }
import ./differences
import ./fingerprints { Sketch }
import ./images { Entry, Image }
import ./matching { Borrowed }
import ./planning { Listing }
import ./volume { Meaning, Placement, Volume }

// A file's id is its position in the image, and so is that of its text's checksum.
pub data Loaded { stored: Volume, listed: Catalog, checksums: List<u64> }

// The image has to have passed its check, and to fit in `block_count` blocks.
pub fn restore(image: Image, block_count: Size) -> Loaded {
  count = image.entries.size
  depths = List.filled_by(count, id => image.depth(id) else panic("the chains were checked"))
  evidence: ProofOnly<Depths> = proof_only(Depths { of: depths.map(depth => Int(depth)) })
  var stored = Volume.new(image.block_size, block_count, image.max_depth)
  for _ in 0..count { _ = stored.add_empty_file() }

  // A base goes before its dependents, and those go together, so that it's only read once.
  var order = List<FileId>.filled_by(count, id => id)
  order.sort_by(id => (depths[id], image.entries[id].base() else 0))

  var checksums = List.filled(count, u64(0)), listings = List<Listing>()
  var last_base: FileId? = none, base_text = List<u8>()
  for id in order {
    entry = image.entries[id]
    is_dead_end = depths[id] == image.max_depth
    (checksum, listing) = match entry.form {
      :whole => put(edit stored, id, entry, entry.bytes, [], is_dead_end, evidence)
      :differences(base, layout) => {
        if last_base != base {
          base_text = stored.read_all(base)
          last_base = base
        }

        (text, ranges) = differences.decode(layout, entry.bytes, entry.size, base_text)
        put(edit stored, id, entry, text, ranges, is_dead_end, evidence)
      }
    }

    checksums[id] = checksum
    listings.push(listing)
  }

  // A lookup only sees a fingerprint's newest holders, so they're listed as they were saved.
  var listed = Catalog.new()
  listings.sort_by(listing => image.entries[listing.id].number)
  for listing in listings { listed.set(listing.id, listing.held, listing.sketch) }
  Loaded { stored, listed, checksums }
}

// Stores a file that has this text. Returns the text's checksum, and what the catalog should have.
fn put(
  edit stored: Volume,
  id: FileId,
  entry: Entry,
  text: [u8],
  ranges: [Borrowed],
  is_dead_end: Bool,
  depths: ProofOnly<Depths>,
) -> (u64, Listing) {
  meaning: ProofOnly<Meaning> = proof_only(Meaning { text, ranges })
  stored.place(
    Placement { id, size: entry.size, form: entry.form, bytes: entry.bytes, meaning },
    depths,
  )

  samples = fingerprints.sample(text)
  sketch = Sketch.of(samples.map(found => found.fingerprint))
  (xxh.xxh64(text), Listing { id, held: planning.keys_for(samples, ranges, is_dead_end), sketch })
}
