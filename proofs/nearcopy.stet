// Lemmas about the image that describes a disk.

part of nearcopy

spec fn has_sorted_names(image: Image) -> Bool {
  every at in 0..image.entries.size {
    every earlier in 0..at { image.entries[earlier].name < image.entries[at].name }
  }
}

spec fn FileSystem.id_at(self, image: Image, at: Int) -> FileId {
  @ids.get(image.entries.get(at)?.name else "") else 0
}

proof fn description_is_valid(fs: FileSystem, image: Image) {
  require fs.is_described_by(image) and has_sorted_names(image)
  require image.block_count == fs.block_count()
  claim image.is_valid() and image.blocks() == fs.volume.disk.used

  blocks_add_up(fs, image)
  prove every at in 0..image.entries.size { image.is_valid_at(at) } by {
    volume.stored_bytes_make_text(fs.volume, fs.id_at(image, at))
    chain_is_short(fs, image, at, image.max_depth)
  }
}

proof fn chain_is_short(fs: FileSystem, image: Image, at: Size, most: Int) {
  spec room = image.max_depth - fs.volume.chains.height(fs.id_at(image, at))

  require fs.is_described_by(image) and at < image.entries.size

  claim image.links(at, most) <= room

  decreases max(most, 0)

  if most > 0 and image.entries[at].base() is some(base) {
    chain_is_short(fs, image, base, most - 1)
  }
}

proof fn blocks_add_up(fs: FileSystem, image: Image) {
  spec ids = image.entries.map(entry => fs.ids.get(entry.name) else 0)
  spec counts = fs.volume.files.map(file => Int(file.blocks.size))

  require fs.is_described_by(image) and has_sorted_names(image)

  claim image.blocks() == fs.volume.disk.used

  sum_by_ids(image.entries, image.block_size, ids, counts)
}

proof fn sum_by_ids(entries: [Entry], block_size: BlockSize, ids: [FileId], counts: [Int]) {
  require ids.size == entries.size and ids.all_distinct(id => id)
  require every at, id in ids {
    id < counts.size and counts[id] == entries[at].blocks(block_size)
  }

  require every id in 0..counts.size { ids.has(id) or counts[id] == 0 }
  claim entries.sum(entry => entry.blocks(block_size)) == counts.sum()

  if ids.last() is some(last) {
    sum_by_ids(
      entries[..ids.size - 1],
      block_size,
      ids[..ids.size - 1],
      counts.with_item_at(last, 0),
    )
  }
}

proof fn one_image_means_one_disk(loaded: FileSystem, original: FileSystem, image: Image) {
  require loaded.is_described_by(image) and original.is_described_by(image)
  require loaded.last_number == image.last_number
  claim loaded.is_copy_of(original)

  prove every at, entry in image.entries {
    loaded.saved(entry.name) == original.saved(entry.name)
      and loaded.stores_like(original, entry.name)
      and if original.last_number <= Size.largest() {
        loaded.revisions.get(entry.name) == original.revisions.get(entry.name)
      }
  } by {
    texts_agree(loaded, original, image, at)
  }
}

proof fn texts_agree(one: FileSystem, other: FileSystem, image: Image, at: Size) {
  spec id = one.id_at(image, at)
  spec other_id = other.id_at(image, at)

  require one.is_described_by(image) and other.is_described_by(image) and at < image.entries.size

  claim one.volume.text(id) == other.volume.text(other_id)

  decreases if id < one.volume.files.size {
    one.max_depth() - one.volume.chains.height(id)
  } else {
    0
  }

  entry = image.entries[at]
  prove one.has_entry(entry, image.entries) and other.has_entry(entry, image.entries)
  volume.stored_bytes_make_text(one.volume, id)
  volume.stored_bytes_make_text(other.volume, other_id)
  if entry.form is :differences(base, layout) {
    texts_agree(one, other, image, base)
    differences.differences_make_one_text(
      layout,
      entry.bytes,
      one.volume.text(one.id_at(image, base)),
      one.volume.text(id),
      other.volume.text(other_id),
    )
  }
}
