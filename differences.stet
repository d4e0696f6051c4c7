// How a file's differences are laid out in its blocks: a table of pieces, and then its new bytes.
//
// A piece is a run of new bytes followed by a borrowed range, and either may be empty. Its row has
// three little-endian numbers:
//
//   1. where the piece ends in the file
//   2. where its new bytes end, among all of the file's new bytes
//   3. where its borrowed range starts in the base
//
// The numbers are as narrow as the file allows, but all of one width, so that a read can find its
// first piece by binary search.

import ./disk { Block, Disk, Meter, Width }
import ./matching { Borrowed }

type Column = end | new_end | from

// What has to be known about a table before it can be read.
pub type Layout { pub readonly piece_count: Size, width: Width }

pub data Differences { layout: Layout, bytes: List<u8> }

// The file's range `start..middle` is in its own blocks at `stored_at`, and `middle..end` is in its
// base at `from`.
pub data Piece { start: Size, middle: Size, end: Size, stored_at: Size, from: Size }

pub fn encode(text: [u8], ranges: [Borrowed]) -> Differences {
  require every i, range in ranges {
    range.end() <= text.size and (i == 0 or ranges[i - 1].end() <= range.at)
  }

  var largest = text.size, covered = 0
  for range in ranges {
    largest = max(largest, range.from)
    covered = range.end()
  }

  layout = Layout {
    piece_count: ranges.size + Int(covered < text.size),
    width: max(u64(largest).bit_width().ceil_div(8), 1),
  }

  var bytes = List.filled(layout.table_size(), u8(0)), start = 0
  for row in 0..layout.piece_count {
    // The last piece may borrow nothing.
    range = if row < ranges.size {
      ranges[row]
    } else {
      Borrowed { at: text.size, size: 0, from: 0 }
    }

    bytes.extend(text[start..range.at])
    start = range.end()
    layout.set(edit bytes, row, :end, range.end())
    layout.set(edit bytes, row, :new_end, bytes.size - layout.table_size())
    layout.set(edit bytes, row, :from, range.from)
  }

  Differences { layout, bytes }
}

// A table as it lies on the disk.
pub data Table { device: read Disk, blocks: [Block], layout: Layout }

// The row of the piece that has the file's byte `at`.
pub fn Table.find_row(self, at: Size, edit meter: Meter) -> Size {
  var low = 0, high = @layout.piece_count - 1
  while low < high {
    middle = (low + high) / 2
    if @get(middle, :end, edit meter) <= at { low = middle + 1 } else { high = middle }
  }

  low
}

pub fn Table.piece(self, row: Size, edit meter: Meter) -> Piece {
  start = if row == 0 { 0 } else { @get(row - 1, :end, edit meter) }
  new_start = if row == 0 { 0 } else { @get(row - 1, :new_end, edit meter) }
  Piece {
    start,
    middle: start + @get(row, :new_end, edit meter) - new_start,
    end: @get(row, :end, edit meter),
    stored_at: @layout.table_size() + new_start,
    from: @get(row, :from, edit meter),
  }
}

fn Table.get(self, row: Size, column: Column, edit meter: Meter) -> Size {
  Int(@device.number(@blocks, @layout.position(row, column), @layout.width, edit meter))
}

fn Layout.table_size(self) -> Int { @piece_count * Column.all.size * @width }

fn Layout.position(self, row: Size, column: Column) -> Int {
  (row * Column.all.size + Int(column)) * @width
}

fn Layout.set(self, edit bytes: [u8], row: Size, column: Column, number: Size) {
  at = @position(row, column)
  bytes[at..at + @width].copy_from(u64(number).le_bytes()[..@width])
}
