test "the table comes first, and then the new bytes" {
  encoded = encode("ab......c", [Borrowed { at: 2, size: 6, from: 70 }])
  expect encoded.layout == Layout { piece_count: 2, width: 1 }
  expect encoded.bytes == [8, 2, 70, 9, 3, 0, 'a', 'b', 'c']
}

test "the numbers widen for a long file, or for a range that's far into its base" {
  (size, from, width) =
    each((255, 255, 1), (256, 0, 2), (9, 256, 2), (65_536, 0, 3), (9, 1 << 32, 5))
  encoded = encode(List.filled(size, u8(0)), [Borrowed { at: 0, size, from }])
  expect encoded.bytes.size == 3 * width

  var device = Disk.new(4, 9), meter = Meter.off()
  blocks = device.store(encoded.bytes)
  piece = Table { device, blocks, layout: encoded.layout }.piece(0, edit meter)
  expect piece == Piece { start: 0, middle: 0, end: size, stored_at: 3 * width, from }
}

data Run { new_size: u8, borrowed_size: u8, from: u32 }

test "each byte is traced to where it came from" (runs: List<Run>, tail: u8, block_size: u8) {
  // A byte's source is its position in the base, or none if it's new.
  var sources = List<Int?>(), ranges = List<Borrowed>()
  for run in runs.first_items(8) {
    sources.grow_by(run.new_size, none)
    ranges.push(Borrowed { at: sources.size, size: run.borrowed_size, from: run.from })
    for i in 0..Int(run.borrowed_size) { sources.push(Int(run.from) + i) }
  }

  sources.grow_by(tail, none)
  text = List.filled_by(sources.size, i => u8(i % 251))
  encoded = encode(text, ranges)
  var device = Disk.new(Int(block_size) + 1, 1 << 20), meter = Meter.off()
  blocks = device.store(encoded.bytes)
  pieces = Table { device, blocks, layout: encoded.layout }
  for at, source in sources {
    piece = pieces.piece(pieces.find_row(at, edit meter), edit meter)
    expect piece.start <= at < piece.end
    if at < piece.middle {
      expect source is none and encoded.bytes[piece.stored_at + at - piece.start] == text[at]
    } else {
      expect source == piece.from + at - piece.middle
    }
  }
}

test "decoding undoes encoding" (runs: List<Run>, tail: u8) {
  base = List.filled_by(70_300, i => u8(i % 241))
  var text = List<u8>(), ranges = List<Borrowed>()
  for run in runs.first_items(8) {
    text.grow_by(run.new_size, 250)
    range = Borrowed { at: text.size, size: Int(run.borrowed_size) + 1, from: run.from % 70_000 }
    text.extend(base[range.from..][..range.size])
    ranges.push(range)
  }

  text.grow_by(tail, 251)
  Differences { layout, bytes } = encode(text, ranges)
  expect layout.flaw(bytes, text.size, base.size) is none
  expect decode(layout, bytes, text.size, base) == (text, ranges)
}

// Two pieces make a text of 9 bytes from a base of 10.
fn flaw_of(bytes: [u8]) -> Text? { Layout { piece_count: 2, width: 1 }.flaw(bytes, 9, 10) }

test flaw_of {
  [8, 2, 4, 9, 3, 0, 'a', 'b', 'c']      => none
  [8, 2, 4, 9, 2, 9, 'a', 'b']           => none
  [8, 2, 4, 9, 3]                        => "a table is longer than its file's stored bytes"
  [8, 2, 4, 7, 2, 0, 'a', 'b']           => "a table's numbers are out of order"
  [8, 2, 4, 9, 1, 0, 'a', 'b']           => "a table's numbers are out of order"
  [8, 2, 4, 9, 4, 0, 'a', 'b', 'c', 'd'] => "a table's numbers are out of order"
  [8, 2, 4, 10, 3, 0, 'a', 'b', 'c']     => "a piece runs past its file's end"
  [8, 2, 4, 9, 3, 0, 'a', 'b']           => "a piece runs past its file's end"
  [8, 2, 5, 9, 3, 0, 'a', 'b', 'c']      => "a borrowed range runs past its base's end"
  [2, 2, 0, 9, 3, 0, 'a', 'b', 'c']      => "a borrowed range is empty"
  [8, 2, 4, 9, 3, 1, 'a', 'b', 'c']      => "a borrowed range is empty"
  [7, 2, 4, 8, 3, 0, 'a', 'b', 'c']      => "a table leaves out part of its file"
  [8, 2, 4, 9, 3, 0, 'a', 'b', 'c', 'd'] => "a table leaves out part of its file"
}

test "a cell that's too large for any file is a flaw" {
  var bytes = List.filled(24, u8(0))
  bytes.store_le64(0, 100)
  layout = Layout { piece_count: 1, width: 8 }
  expect layout.flaw(bytes, 100, 100) is none

  bytes.store_le64(each(0, 8, 16), each(1 << 56, (1 << 56) + 1, 1 << 63, u64.max_value()))
  expect layout.flaw(bytes, 100, 100) is not none
}
