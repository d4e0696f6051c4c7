// How a file's differences are laid out in its blocks: a table of pieces, and then its new bytes.
//
// A piece is a run of new bytes followed by a borrowed range, and either may be empty. Its row has
// three little-endian numbers:
//
//   1. where the piece ends in the file
//   2. where its new bytes end, among all of the file's new bytes
//   3. where its borrowed range starts in the base
//
// The numbers are as narrow as the file allows, but all of one width, so that a read can find its
// first piece by binary search.

part proofs/differences

import ./disk { Block, Disk, Meter, Width }
import ./matching { Borrowed }

type Column = end | new_end | from

// What has to be known about a table before it can be read.
pub data Layout { piece_count: Size, width: Width }

pub data Differences { layout: Layout, bytes: List<u8> }

// The file's range `start..middle` is in its own blocks at `stored_at`, and `middle..end` is in its
// base at `from`.
pub data Piece { start: Size, middle: Size, end: Size, stored_at: Size, from: Size }

// A Piece as the claims see it, before its numbers are known to be in range.
pub spec data Row { start: Int, middle: Int, end: Int, stored_at: Int, from: Int }

spec fn Layout.offset(self, row: Int, column: Column) -> Int { (3 * row + Int(column)) * @width }

pub spec fn Layout.table_end(self) -> Int { @offset(@piece_count, :end) }

spec fn Layout.cell(self, bytes: [u8], row: Int, column: Column) -> Int {
  opaque

  claim result >= 0

  at = @offset(row, column)
  if 0 <= at and at + @width <= bytes.size { little_endian(bytes[at..at + @width]) } else { 0 }
}

pub spec fn Layout.row_in(self, bytes: [u8], row: Int) -> Row {
  start = if row == 0 { 0 } else { @cell(bytes, row - 1, :end) }
  new_start = if row == 0 { 0 } else { @cell(bytes, row - 1, :new_end) }
  Row {
    start,
    middle: start + @cell(bytes, row, :new_end) - new_start,
    end: @cell(bytes, row, :end),
    stored_at: @table_end() + new_start,
    from: @cell(bytes, row, :from),
  }
}

// This row leads to the text's own bytes, and then to one of the ranges that it borrows.
pub spec fn Layout.row_spells(self, bytes: [u8], row: Int, text: [u8], ranges: [Borrowed]) -> Bool {
  opaque

  piece = @row_in(bytes, row)
  0 <= row
    and piece.start <= piece.middle <= piece.end <= text.size
    and appears_at(bytes, text[piece.start..piece.middle], piece.stored_at)
    and if row < ranges.size {
      range = ranges[row]
      range.at == piece.middle
        and range.size == piece.end - piece.middle
        and range.from == piece.from
    } else {
      piece.middle == piece.end and piece.from == 0
    }
}

// The bytes have a table whose pieces make up the whole text. Anything may come after them.
pub spec fn Layout.spells(self, bytes: [u8], text: [u8], ranges: [Borrowed]) -> Bool {
  opaque

  @table_end() <= bytes.size
    and text.size == @row_in(bytes, @piece_count).start
    and every row in 0..@piece_count { @row_spells(bytes, row, text, ranges) }
}

// Only the last piece may borrow nothing.
spec fn Layout.row_borrows(self, bytes: [u8], row: Int) -> Bool {
  piece = @row_in(bytes, row)
  piece.middle < piece.end or (row == @piece_count - 1 and piece.from == 0)
}

// The bytes have no needless row, and nothing after the last piece's new bytes.
pub spec fn Layout.is_tight(self, bytes: [u8]) -> Bool {
  opaque

  @row_in(bytes, @piece_count).stored_at == bytes.size
    and every row in 0..@piece_count { @row_borrows(bytes, row) }
}

// This row is a piece of a text of `size` bytes, and stays within `bytes` and the base.
spec fn Layout.row_fits(self, bytes: [u8], row: Int, size: Int, base_size: Int) -> Bool {
  piece = @row_in(bytes, row)
  piece.start <= piece.middle <= piece.end <= size
    and piece.stored_at + piece.middle - piece.start <= bytes.size
    and piece.from + piece.end - piece.middle <= base_size
    and @row_borrows(bytes, row)
}

// These are FORMAT.md's rules for differences.
pub spec fn Layout.is_flawless(self, bytes: [u8], size: Int, base_size: Int) -> Bool {
  opaque

  @table_end() <= bytes.size
    and @row_in(bytes, @piece_count).start == size
    and @row_in(bytes, @piece_count).stored_at == bytes.size
    and every row in 0..@piece_count { @row_fits(bytes, row, size, base_size) }
}

pub fn encode(text: [u8], ranges: [Borrowed]) -> Differences {
  require matching.can_borrow(ranges, text.size)
  claim never panics
  claim result.layout.spells(result.bytes, text, ranges)
  claim if every range in ranges { range.size > 0 } { result.layout.is_tight(result.bytes) }
  claim if ranges.is_empty() { result.bytes.size >= text.size }

  runs =
    List.filled_by(ranges.size + 1, n => text[run_start(ranges, n)..run_end(ranges, n, text.size)])
  encode_runs(text.size, ranges, runs, proof_only(text))
}

// A text has a run of new bytes before each of its borrowed ranges, and one after the last.
pub fn run_start(ranges: [Borrowed], n: Size) -> Int {
  if n == 0 { 0 } else { ranges[n - 1].end() }
}

pub fn run_end(ranges: [Borrowed], n: Size, size: Size) -> Size {
  if n < ranges.size { ranges[n].at } else { size }
}

// Encodes a text from just its runs of new bytes.
pub fn encode_runs(
  size: Size,
  ranges: [Borrowed],
  runs: [[u8]],
  text: ProofOnly<List<u8>>,
) -> Differences {
  proved require text.size == size and matching.are_ranges_of(ranges, size)
  proved require runs.size == ranges.size + 1
    and every n, run in runs { run == text[run_start(ranges, n)..run_end(ranges, n, size)] }

  claim never panics
  claim result.layout.spells(result.bytes, text, ranges)
  claim if every range in ranges { range.size > 0 } { result.layout.is_tight(result.bytes) }
  claim if ranges.is_empty() { result.bytes.size >= size }

  var largest = size, covered = 0
  for done, range in ranges {
    invariant size <= largest <= 1 << 56 and every i in 0..done { ranges[i].from <= largest }
    invariant covered == if done == 0 { 0 } else { ranges[done - 1].end() }

    largest = max(largest, range.from)
    covered = range.end()
  }

  layout = Layout {
    piece_count: ranges.size + Int(covered < size),
    width: max(u64(largest).bit_width().ceil_div(8), 1),
  }

  var bytes = List.filled(layout.table_size(), u8(0)), start = 0
  for row in 0..layout.piece_count {
    invariant start == layout.row_in(bytes, row).start and start <= size
    invariant start
      == if row == 0 { 0 } else if row <= ranges.size { ranges[row - 1].end() } else { size }
    invariant bytes.size == layout.row_in(bytes, row).stored_at
      and bytes.size <= layout.table_end() + start

    // Each row is right once it's written, and the later ones don't disturb it.
    invariant every done in 0..row { layout.row_spells(bytes, done, text, ranges) }

    spec before = bytes

    // The last piece may borrow nothing.
    range = if row < ranges.size { ranges[row] } else { Borrowed { at: size, size: 0, from: 0 } }

    bytes.extend(runs[row])
    start = range.end()
    layout.set(edit bytes, row, :end, range.end())
    layout.set(edit bytes, row, :new_end, bytes.size - layout.table_size())
    layout.set(edit bytes, row, :from, range.from)
    proof rows_stay(layout, before, bytes, row, text, ranges)
    prove layout.row_spells(bytes, row, text, ranges)
  }

  Differences { layout, bytes }
}

// What's wrong with differences that came from outside, if they don't make a text of `size` bytes
// from a base of `base_size`. This takes no time or memory for the text itself.
pub fn Layout.flaw(self, bytes: [u8], size: Size, base_size: Size) -> Str? {
  claim never panics
  claim (result is none) == @is_flawless(bytes, size, base_size)

  if @table_size() > bytes.size { return "a table is longer than its file's stored bytes" }
  var end = 0, stored_end = @table_size()
  for row in 0..@piece_count {
    // The rows so far make the start of the text, from the start of the new bytes.
    invariant end == @row_in(bytes, row).start and stored_end == @row_in(bytes, row).stored_at

    piece = @piece_in(bytes, row) else return "a table's numbers are out of order"
    end = piece.end
    stored_end = piece.stored_at + piece.middle - piece.start
    if end > size or stored_end > bytes.size { return "a piece runs past its file's end" }
    if piece.from + piece.end - piece.middle > base_size {
      return "a borrowed range runs past its base's end"
    }

    // A table of empty pieces could make even a short read slow.
    is_ending = row == @piece_count - 1 and piece.from == 0
    if piece.middle == piece.end and not is_ending { return "a borrowed range is empty" }
  }

  if end < size or stored_end < bytes.size { "a table leaves out part of its file" } else { none }
}

// Undoes `encode`, for differences that have no flaw. Returns the text and the ranges.
pub fn decode(layout: Layout, bytes: [u8], size: Size, base: [u8]) -> (List<u8>, List<Borrowed>) {
  proved require layout.is_flawless(bytes, size, base.size)
  claim never panics
  claim result.0.size == size
    and layout.spells(bytes, result.0, result.1)
    and layout.is_tight(bytes)
  claim every range in result.1 { matching.is_true_copy(range, result.0, base) }

  var text = List<u8>(), ranges = List<Borrowed>()
  text.reserve_exact(size)
  for row in 0..layout.piece_count {
    invariant text.size == layout.row_in(bytes, row).start
    invariant ranges.size == row or (row == layout.piece_count and ranges.size == row - 1)

    Piece { start, middle, end, stored_at, from } =
      layout.piece_in(bytes, row) else panic("the table has no flaw")
    text.extend(bytes[stored_at..stored_at + middle - start])
    text.extend(base[from..from + end - middle])
    if middle < end {
      ranges.push(Borrowed { at: middle, size: end - middle, from })
    }
  }

  (text, ranges)
}

// A row of a table that isn't on the disk yet, or none if its numbers couldn't be a piece's.
fn Layout.piece_in(self, bytes: [u8], row: Size) -> Piece? {
  spec stored = @row_in(bytes, row)

  proved require row < @piece_count and @table_end() <= bytes.size
  claim never panics
  claim if result is some(piece) {
    piece.start == stored.start
      and piece.middle == stored.middle
      and piece.end == stored.end
      and piece.stored_at == stored.stored_at
      and piece.from == stored.from
      and piece.start <= piece.middle <= piece.end
  } else {
    not stored.is_in_range()
  }

  start = if row == 0 { 0 } else { try @get(bytes, row - 1, :end) }
  new_start = if row == 0 { 0 } else { try @get(bytes, row - 1, :new_end) }
  middle = start + (try @get(bytes, row, :new_end)) - new_start
  end = try @get(bytes, row, :end)
  if not (start <= middle <= end) { return none }
  stored_at = try Size.of(@table_size() + new_start)
  Piece { start, middle, end, stored_at, from: try @get(bytes, row, :from) }
}

fn Layout.get(self, bytes: [u8], row: Size, column: Column) -> Size? {
  spec number = @cell(bytes, row, column)

  proved require row < @piece_count and @table_end() <= bytes.size
  claim never panics
  claim if result is some(size) { size == number } else { number > Size.largest() }

  at = @position(row, column)
  Size.of(bytes[at..at + @width].load_le64_padded())
}

// A table as it lies on the disk.
pub data Table { device: read Disk, blocks: [Block], layout: Layout }

pub spec fn Table.row(self, row: Int) -> Row { @layout.row_in(@device.contents(@blocks), row) }

// Reading any of its rows stays within its blocks, and gives numbers that are in range.
pub spec fn Table.is_readable(self) -> Bool {
  @layout.piece_count > 0
    and @layout.table_end() <= 1 << 56
    and @device.can_read(@blocks, @layout.table_end())
    and every row in 0..@layout.piece_count { @row(row).is_in_range() }
}

pub spec fn Row.is_in_range(self) -> Bool {
  @start <= @middle <= @end <= 1 << 56
    and @stored_at + @middle - @start <= 1 << 56
    and @from <= 1 << 56
}

// The row of the piece that has the file's byte `at`.
pub fn Table.find_row(self, at: Size, edit meter: Meter) -> Size {
  proved require @is_readable()
  claim never panics
  claim terminates
  claim result < @layout.piece_count and @row(result).start <= at
  claim result == @layout.piece_count - 1 or at < @row(result).end

  var low = 0, high = @layout.piece_count - 1
  while low < high {
    invariant 0 <= low <= high < @layout.piece_count and @row(low).start <= at

    // The search only needs these two bounds, and not that the whole table is in order.
    invariant high == @layout.piece_count - 1 or at < @row(high).end

    middle = (low + high) / 2
    if @get(middle, :end, edit meter) <= at { low = middle + 1 } else { high = middle }
  }

  low
}

pub fn Table.piece(self, row: Size, edit meter: Meter) -> Piece {
  spec stored = @row(row)

  proved require @is_readable() and row < @layout.piece_count
  claim never panics
  claim result.start == stored.start and result.middle == stored.middle and result.end == stored.end
  claim result.stored_at == stored.stored_at and result.from == stored.from

  start = if row == 0 { 0 } else { @get(row - 1, :end, edit meter) }
  new_start = if row == 0 { 0 } else { @get(row - 1, :new_end, edit meter) }
  Piece {
    start,
    middle: start + @get(row, :new_end, edit meter) - new_start,
    end: @get(row, :end, edit meter),
    stored_at: @layout.table_size() + new_start,
    from: @get(row, :from, edit meter),
  }
}

fn Table.get(self, row: Size, column: Column, edit meter: Meter) -> Size {
  spec bytes = @device.contents(@blocks)

  proved require @is_readable() and row < @layout.piece_count
  claim never panics
  claim result == @layout.cell(bytes, row, column)

  proof unfold @layout.cell(bytes, row, column)
  Int(@device.number(@blocks, @layout.position(row, column), @layout.width, edit meter))
}

fn Layout.table_size(self) -> Int { @piece_count * Column.all.size * @width }

fn Layout.position(self, row: Size, column: Column) -> Int {
  (row * Column.all.size + Int(column)) * @width
}

fn Layout.set(self, edit bytes: [u8], row: Size, column: Column, number: Size) {
  proved require row < @piece_count and @table_end() <= bytes.size and number < pow256(@width)
  claim never panics
  claim @cell(bytes, row, column) == number and @agree_before(old bytes, bytes, row, column)

  at = @position(row, column)
  bytes[at..at + @width].copy_from(u64(number).le_bytes()[..@width])
}
