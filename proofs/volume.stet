// Lemmas about what a file's table leads to, and about what a change leaves of the other files.

part of volume

proof fn table_is_readable(pieces: Table, meaning: Meaning) {
  spec bytes = pieces.device.contents(pieces.blocks)

  require pieces.layout.spells(bytes, meaning.text, meaning.ranges)
  require bytes.size < meaning.text.size <= 1 << 56 and pieces.device.can_read(pieces.blocks, 0)

  claim pieces.is_readable() and pieces.row(pieces.layout.piece_count - 1).end == meaning.text.size
}

proof fn row_is_true(pieces: Table, row: Int, meaning: Meaning, base: [u8]) {
  spec bytes = pieces.device.contents(pieces.blocks)
  spec piece = pieces.row(row)

  require pieces.layout.spells(bytes, meaning.text, meaning.ranges) and meaning.borrows_from(base)
  require 0 <= row < pieces.layout.piece_count

  claim piece.start <= piece.middle <= piece.end <= meaning.text.size
  claim appears_at(bytes, meaning.text[piece.start..piece.middle], piece.stored_at)
  claim appears_at(base, meaning.text[piece.middle..piece.end], piece.from)

  unfold pieces.layout.row_spells(bytes, row, meaning.text, meaning.ranges)
}

proof fn cleared_chains_fit(
  before: Volume,
  after: Volume,
  placements: [Placement],
  depths: Depths,
) {
  require before.can_link(placements, depths) and chains.none_rose(before.chains, after.chains)
  require after.chains.max_depth == before.chains.max_depth
  require every placement in placements { after.is_blank(placement.id) }
  require every id in 0..after.files.size { includes(placements, id) or after.keeps(before, id) }
  claim after.chains.fits(depths)

  prove every id in 0..after.files.size {
    if before.moves_dependents(placements, id) { after.chains.height(id) == 0 }
  } by {
    chains.leaf_is_flat(after.chains, id)
  }
}
