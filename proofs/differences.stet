// Lemmas about a table's numbers, and about which changes to the bytes leave its rows alone.

part of differences

spec fn is_earlier(row: Int, column: Column, later_row: Int, later_column: Column) -> Bool {
  3 * row + Int(column) < 3 * later_row + Int(later_column)
}

// `after` has the same cells as `before` up to this one, and all of its new bytes.
spec fn Layout.agree_before(self, before: [u8], after: [u8], row: Int, column: Column) -> Bool {
  before.size <= after.size
    and (every i in max(@table_end(), 0)..before.size { after[i] == before[i] })
    and every r in 0..row + 1 {
      every c: Column {
        if is_earlier(r, c, row, column) { @cell(after, r, c) == @cell(before, r, c) }
      }
    }
}

proof fn earlier_cells_stay(layout: Layout, before: [u8], after: [u8], row: Int, column: Column) {
  spec end = layout.offset(row, column)

  require 0 <= end <= before.size <= after.size and every i in 0..end { after[i] == before[i] }

  claim every r in 0..row + 1 {
    every c: Column {
      if is_earlier(r, c, row, column) { layout.cell(after, r, c) == layout.cell(before, r, c) }
    }
  }
}

proof fn rows_stay(
  layout: Layout,
  before: [u8],
  after: [u8],
  count: Int,
  text: [u8],
  ranges: [Borrowed],
) {
  require layout.agree_before(before, after, count, :end)
  require every row in 0..count { layout.row_spells(before, row, text, ranges) }
  claim every row in 0..count { layout.row_spells(after, row, text, ranges) }
}

// The rest of a file's last block makes no difference.
pub proof fn spells_with_padding(
  layout: Layout,
  bytes: [u8],
  padded: [u8],
  text: [u8],
  ranges: [Borrowed],
) {
  require layout.spells(bytes, text, ranges) and bytes.is_prefix_of(padded)
  claim layout.spells(padded, text, ranges)

  earlier_cells_stay(layout, bytes, padded, layout.piece_count, :end)
}

// The bytes are these differences from this base, and make this text.
pub spec fn Layout.makes(self, bytes: [u8], base: [u8], text: [u8]) -> Bool {
  opaque

  text.size == @row_in(bytes, @piece_count).start
    and every row in 0..@piece_count { @row_makes(bytes, row, base, text) }
}

spec fn Layout.row_makes(self, bytes: [u8], row: Int, base: [u8], text: [u8]) -> Bool {
  piece = @row_in(bytes, row)
  piece.start <= piece.middle <= piece.end <= text.size
    and appears_at(bytes, text[piece.start..piece.middle], piece.stored_at)
    and appears_at(base, text[piece.middle..piece.end], piece.from)
}

pub proof fn true_differences_are_flawless(
  layout: Layout,
  bytes: [u8],
  base: [u8],
  text: [u8],
  ranges: [Borrowed],
) {
  require layout.spells(bytes, text, ranges) and layout.is_tight(bytes)
  require every range in ranges { matching.is_true_copy(range, text, base) }
  claim layout.is_flawless(bytes, text.size, base.size) and layout.makes(bytes, base, text)

  prove every row in 0..layout.piece_count {
    layout.row_makes(bytes, row, base, text) and layout.row_fits(bytes, row, text.size, base.size)
  }
}

pub proof fn differences_make_one_text(
  layout: Layout,
  bytes: [u8],
  base: [u8],
  one: [u8],
  other: [u8],
) {
  require layout.makes(bytes, base, one) and layout.makes(bytes, base, other)
  claim one == other

  first_pieces_agree(layout, bytes, base, one, other, layout.piece_count)
}

proof fn first_pieces_agree(
  layout: Layout,
  bytes: [u8],
  base: [u8],
  one: [u8],
  other: [u8],
  count: Size,
) {
  spec end = layout.row_in(bytes, count).start

  require every row in 0..count {
    layout.row_makes(bytes, row, base, one) and layout.row_makes(bytes, row, base, other)
  }

  claim end <= one.size and end <= other.size and every at in 0..end { one[at] == other[at] }

  if count > 0 {
    first_pieces_agree(layout, bytes, base, one, other, count - 1)
  }
}
