// What the catalog has for a file, so that later texts can find it as a base.
//
// Nothing can borrow from a file at max_depth, so it's a *dead end*. Dead ends are listed under
// keys of their own, so that they can't crowd the files that could be bases out of a lookup.

import xxh
import ./chains { FileId }
import ./disk { BlockSize }
import ./fingerprints { Fingerprint, Sample, Sketch }
import ./matching { Borrowed }
import ./twins { Tag }
import ./volume { Placement }

// What a text is looked up by, and then listed by, however it's stored.
pub data Profile { samples: List<Sample>, sketch: Sketch, checksum: u64 }

pub fn Profile.of(text: [u8]) -> Profile {
  claim never panics
  claim result.checksum == xxh.xxh64_spec(text, 0)

  samples = fingerprints.sample(text)
  sketch = Sketch.of(samples.map(found => found.fingerprint))
  Profile { samples, sketch, checksum: xxh.xxh64(text) }
}

pub data Listing {
  id: FileId,
  // The fingerprints of the text that it doesn't borrow. The rest is already listed further up the
  // chain, so a thousand copies of a chapter don't crowd its fingerprints.
  own: List<Fingerprint>,
  is_dead_end: Bool,
  // This is of its whole text.
  sketch: Sketch,
  // A text of one block has none, since its copies are whole anyway.
  tag: Tag?,
}

// Lists a file whose text has this profile, and whose placement borrows these ranges.
pub fn Listing.of(
  placement: Placement,
  take profile: Profile,
  ranges: [Borrowed],
  is_dead_end: Bool,
  block_size: BlockSize,
) -> Listing {
  claim never panics
  claim result.id == placement.id

  Profile { samples, sketch, checksum } = take profile
  Listing {
    id: placement.id,
    own: fingerprints.not_borrowed(samples, ranges),
    is_dead_end,
    sketch,
    tag: if placement.size > block_size { Tag { checksum, base: placement.base() } } else { none },
  }
}

// The file has moved to another base, and borrows the same text from that.
pub fn Listing.move_to(edit self, base: FileId, is_dead_end: Bool) {
  @is_dead_end = is_dead_end
  @tag = @tag.map(tag => Tag { ..tag, base })
}

// A fingerprint as the catalog has it, for a dead end or for another file.
pub type Key = u64

// Doing this twice gives the fingerprint back.
fn flipped(fingerprint: Fingerprint) -> Key { ~fingerprint }

// The key for one of its own fingerprints.
pub fn Listing.key(self, fingerprint: Fingerprint) -> Key {
  if @is_dead_end { flipped(fingerprint) } else { fingerprint }
}

// The listing of a file that's under these keys. Its depth may have changed since it was listed, so
// only its sketch can tell whether that was as a dead end.
pub fn Listing.from_keys(
  id: FileId,
  take keys: List<Key>,
  take sketch: Sketch,
  tag: Tag?,
) -> Listing {
  var is_dead_end = false
  for edit key in keys {
    if sketch.has(key) { continue }
    key = flipped(key)
    is_dead_end = true
  }

  Listing { id, own: keys, is_dead_end, sketch, tag }
}

// The keys that a file like this one could be listed under. A dead end's are among them, since it
// may have risen up its chain, and since a text that dead ends keep storing should be kept out of
// one.
pub fn keys_to_search(sketch: Sketch) -> List<Key> {
  sketch.fingerprints + sketch.fingerprints.map(flipped)
}
