// Puts an image's files on a new disk, just as they were stored, and lists them in a new catalog.

part proofs/loading

import xxh
import ./catalog { Catalog }
import ./chains { Depths, FileId }
import ./differences
import ./disk
import ./images { Entry, Image }
import ./listings { Listing, Profile }
import ./matching { Borrowed }
import ./volume { Meaning, Placement, Volume }

// A file's id is its position in the image. `checksums` are those of the texts.
pub data Loaded { stored: Volume, listed: Catalog, checksums: Map<FileId, u64> }

// The files that have been stored so far are those with a checksum.
type Loader {
  image: read Image,
  stored: Volume,
  checksums: Map<FileId, u64> = Map(),
  listings: List<Listing> = [],
}
  claim @image.is_valid() and @image.blocks() <= @stored.disk.block_count
  claim has_shape_of(@stored, @image)
    and @stored.is_sound()
    and @stored.chains.fits(depths_in(@image))
  claim every id in 0..@image.entries.size { @checksums.has(id) or @stored.is_blank(id) }
  claim every id, checksum in @checksums { is_restored(@stored, @image, id, checksum) }
  claim every id, _ in @checksums {
    if @image.entries[id].base() is some(base) { @checksums.has(base) }
  }
  claim every listing in @listings { listing.id < @image.entries.size }

pub spec fn has_shape_of(stored: Volume, image: Image) -> Bool {
  stored.files.size == image.entries.size
    and stored.disk.block_size == image.block_size
    and stored.chains.max_depth == image.max_depth
}

// The file has been stored as its entry says, and `checksum` is that of its text.
pub spec fn is_restored(stored: Volume, image: Image, id: FileId, checksum: u64) -> Bool {
  id < image.entries.size
    and id < stored.files.size
    and stored.files[id].size == image.entries[id].size
    and stored.files[id].meaning.bytes == image.entries[id].bytes
    and stored.files[id].layout == image.entries[id].layout()
    and stored.chains.base(id) == image.entries[id].base()
    and checksum == xxh.xxh64_spec(stored.text(id), 0)
}

pub fn restore(image: Image, block_count: Size) -> Loaded {
  proved require image.is_valid() and image.blocks() <= block_count
  claim never panics except ["deep recursion"]
  claim has_shape_of(result.stored, image) and result.stored.disk.block_count == block_count
  claim result.stored.is_sound() and result.listed.lists_below(image.entries.size)
  claim every id in 0..image.entries.size {
    result.checksums.get(id) is some(checksum) and is_restored(result.stored, image, id, checksum)
  }

  var loader = Loader { image, stored: blank_files(image, block_count) }
  var last_base: FileId? = none, base_text = List<u8>()
  order = loading_order(image)
  for done, id in order {
    invariant identical(loader.image, image) and loader.stored.disk.block_count == block_count
    invariant every i in 0..order.size { loader.checksums.has(order[i]) == (i < done) }
    invariant if last_base is some(base) {
      loader.checksums.has(base) and base_text == loader.stored.text(base)
    }

    entry = image.entries[id]
    prove image.is_valid_at(id)
    match entry.form {
      :whole => loader.add(id, entry.bytes, [])
      :differences(base, layout) => {
        prove loader.checksums.has(base)
        if last_base != base {
          base_text = loader.stored.read_all(base)
          last_base = base
        }

        (text, ranges) = differences.decode(layout, entry.bytes, entry.size, base_text)
        loader.add(id, text, ranges)
      }
    }
  }

  Loader { stored, checksums, listings, .. } = take loader
  Loaded { stored, listed: catalog_of(image, listings), checksums }
}

fn blank_files(image: Image, block_count: Size) -> Volume {
  proved require image.is_valid()
  claim never panics
  claim has_shape_of(result, image) and result.disk.block_count == block_count
  claim result.is_sound() and result.chains.fits(depths_in(image))
  claim every id in 0..image.entries.size { result.is_blank(id) }

  var stored = Volume.new(image.block_size, block_count, image.max_depth)
  for id in 0..image.entries.size {
    invariant stored.files.size == id and every done in 0..id { stored.is_blank(done) }

    _ = stored.add_empty_file()
  }

  prove every id in 0..image.entries.size {
    stored.chains.height(id) == 0 and image.is_valid_at(id)
  } by {
    chains.leaf_is_flat(stored.chains, id)
  }

  stored
}

// A base goes before its dependents, and those go together, so that it's only read once.
fn loading_order(image: Image) -> List<FileId> {
  proved require image.is_valid()
  claim never panics
  claim result.all_distinct(id => id) and every id in result { id < image.entries.size }
  claim every id in 0..image.entries.size { result.has(id) }
  claim every at, id in result {
    if image.entries[id].base() is some(base) { result[..at].has(base) }
  }

  prove every id in 0..image.entries.size { image.is_valid_at(id) }
  depths = List.filled_by(image.entries.size, id => depth_of(image, id))
  var order = List<FileId>.filled_by(image.entries.size, id => id)
  prove every id in 0..image.entries.size { order[id] == id and order.has(id) }
  order.sort_by(id => (depths[id], image.entries[id].base() else 0))
  prove every id in 0..image.entries.size {
    if image.entries[id].base() is some(base) { order.has(base) and depths[base] < depths[id] }
  } by {
    images.base_is_shallower(image, id)
  }

  prove every at in 0..order.size {
    every earlier in 0..at { depths[order[earlier]] <= depths[order[at]] }
  }

  order
}

fn depth_of(image: Image, id: FileId) -> Size {
  proved require image.is_valid_at(id)
  claim never panics
  claim result == image.links(id, image.max_depth)

  image.depth(id) else panic("the chains have been checked")
}

// Stores a file whose entry stands for this text, and which borrows these ranges.
fn Loader.add(edit self, id: FileId, text: [u8], ranges: [Borrowed]) {
  proved require id < @image.entries.size and not @checksums.has(id)
  proved require @image.entries[id].size == text.size
  proved require match @image.entries[id].form {
    :whole => text == @image.entries[id].bytes
    :differences(base, layout) => @checksums.has(base)
      and layout.spells(@image.entries[id].bytes, text, ranges)
      and layout.is_tight(@image.entries[id].bytes)
      and Meaning { text, ranges }.borrows_from(@stored.text(base))
  }

  claim never panics except ["deep recursion"]
  claim identical(@image, old @image) and @stored.disk.block_count == old @stored.disk.block_count
  claim every other: FileId {
    @checksums.has(other) == (other == id or (old @checksums).has(other))
  }

  claim every other, _ in old @checksums { @stored.text(other) == (old @stored).text(other) }

  entry = @image.entries[id]
  prove @image.is_valid_at(id)
  proof images.base_is_shallower(@image, id)
  proof blank_file_has_room(@stored, @image, id)
  meaning: ProofOnly<Meaning> = proof_only(Meaning { bytes: entry.bytes, text, ranges })
  placement = Placement { id, size: entry.size, form: entry.form, bytes: entry.bytes, meaning }
  @stored.place(placement, proof_only(depths_in(@image)))

  profile = Profile.of(text)
  @checksums[id] = profile.checksum
  is_dead_end = depth_of(@image, id) == @image.max_depth
  @listings.push(Listing.of(placement, profile, ranges, is_dead_end, @image.block_size))
}

// A lookup only sees a fingerprint's newest holders, so they're listed as they were saved.
fn catalog_of(image: Image, take listings: List<Listing>) -> Catalog {
  proved require every listing in listings { listing.id < image.entries.size }
  claim never panics
  claim result.lists_below(image.entries.size)

  var listed = Catalog.new()
  listings.sort_by(listing => image.entries[listing.id].number)
  for listing in listings { listed.enter(listing) }

  listed
}
