// Lemmas about what a file's table leads to, and about what a change leaves of the other files.

part of volume

proof fn table_is_readable(pieces: Table, meaning: Meaning) {
  spec bytes = pieces.device.contents(pieces.blocks)

  require pieces.layout.spells(bytes, meaning.text, meaning.ranges)
  require bytes.size < meaning.text.size <= 1 << 56 and pieces.device.can_read(pieces.blocks, 0)

  claim pieces.is_readable() and pieces.row(pieces.layout.piece_count - 1).end == meaning.text.size
}

proof fn row_is_true(pieces: Table, row: Int, meaning: Meaning, base: [u8]) {
  spec bytes = pieces.device.contents(pieces.blocks)
  spec piece = pieces.row(row)

  require pieces.layout.spells(bytes, meaning.text, meaning.ranges) and meaning.borrows_from(base)
  require 0 <= row < pieces.layout.piece_count

  claim piece.start <= piece.middle <= piece.end <= meaning.text.size
  claim appears_at(bytes, meaning.text[piece.start..piece.middle], piece.stored_at)
  claim appears_at(base, meaning.text[piece.middle..piece.end], piece.from)

  unfold pieces.layout.row_spells(bytes, row, meaning.text, meaning.ranges)
}

proof fn cleared_chains_fit(
  before: Volume,
  after: Volume,
  placements: [Placement],
  depths: Depths,
) {
  require before.can_link(placements, depths) and chains.none_rose(before.chains, after.chains)
  require after.chains.max_depth == before.chains.max_depth
  require every placement in placements { after.is_blank(placement.id) }
  require every id in 0..after.files.size { includes(placements, id) or after.keeps(before, id) }
  claim after.chains.fits(depths)

  prove every id in 0..after.files.size {
    if before.moves_dependents(placements, id) { after.chains.height(id) == 0 }
  } by {
    chains.leaf_is_flat(after.chains, id)
  }
}

// What a file was stored as gives its text, and would pass the checks on an image.
pub proof fn stored_bytes_make_text(stored: Volume, id: FileId) {
  spec file = stored.files[id]
  spec bytes = file.meaning.bytes

  require stored.is_sound() and id < stored.files.size

  claim if file.layout is some(layout) {
    stored.chains.base(id) is some(base)
      and stored.files[base].size > 0
      and layout.is_flawless(bytes, file.size, stored.files[base].size)
      and layout.makes(bytes, stored.text(base), stored.text(id))
  } else {
    bytes == stored.text(id)
  }

  if file.layout is some(layout) and stored.chains.base(id) is some(base) {
    differences.true_differences_are_flawless(
      layout,
      bytes,
      stored.text(base),
      stored.text(id),
      file.meaning.ranges,
    )
  }
}

// `ids` are the files that are deeper than `max_depth`.
pub proof fn blocks_of_some(stored: Volume, ids: [FileId], max_depth: MaxDepth) {
  spec counts = stored.files.map(file => Int(file.blocks.size))
  spec wanted = range_list(0, stored.files.size).map(id => stored.blocks_within(id, max_depth))

  require ids.all_distinct(id => id)
  require every id in ids {
    id < stored.files.size and stored.chains.links_above(id) > max_depth
  }

  require every id in 0..stored.files.size {
    if stored.chains.links_above(id) > max_depth { ids.has(id) }
  }

  claim ids.sum(id => stored.files[id].blocks.size) <= stored.disk.used
  claim stored.has_room_within(max_depth)
    == (stored.disk.used
        - ids.sum(id => stored.files[id].blocks.size)
        + ids.sum(id => stored.whole_blocks(id))
      <= stored.disk.block_count)

  sums_differ_at(ids, counts, wanted)
}

// Two lists that only differ at these places.
proof fn sums_differ_at(ids: [FileId], one: [Int], other: [Int]) {
  require one.size == other.size
    and ids.all_distinct(id => id)
    and every id in ids { id < one.size }
  require every id in 0..one.size { one[id] >= 0 and (ids.has(id) or one[id] == other[id]) }
  claim 0 <= one.sum() - ids.sum(id => one[id]) == other.sum() - ids.sum(id => other[id])

  if ids.last() is some(last) {
    sums_differ_at(ids[..ids.size - 1], one.with_item_at(last, 0), other.with_item_at(last, 0))
  }
}

pub proof fn blocks_freed_by_id(stored: Volume, placements: [Placement], ids: [FileId]) {
  require placements.size == ids.size
  require every at, id in ids { id < stored.files.size and placements[at].id == id }
  claim blocks_freed(placements, stored.files) == ids.sum(id => stored.files[id].blocks.size)

  if not ids.is_empty() {
    blocks_freed_by_id(stored, placements[..ids.size - 1], ids[..ids.size - 1])
  }
}
