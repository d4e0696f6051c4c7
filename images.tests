fn sample() -> Image {
  form: Form = :differences(0, Layout { piece_count: 1, width: 1 })
  entries: List<Entry> = [
    Entry { name: "a", number: 1, size: 9, form: :whole, bytes: "some text" },
    Entry { name: "b", number: 2, size: 9, form, bytes: [9, 0, 0] },
  ]

  Image { block_size: 4, block_count: 4, max_depth: 1, last_number: 2, entries }
}

test "decoding undoes encoding" (image: Image) { expect decode(encode(image)) == image }

fn reason(bytes: [u8]) -> Text {
  _ = decode(bytes) catch e { return e.reason }
  "none"
}

fn with_byte(at: Size, byte: u8) -> List<u8> {
  var bytes = encode(sample())
  bytes[at] = byte
  bytes
}

test "a refusal says what's wrong with the bytes" {
  expect reason([]) == "it's too short"
  expect reason(with_byte(0, 'N')) == "it doesn't start with \"nearcopy\""
  expect reason(with_byte(8, 2)) == "its format is version 2, and only 1 is known"
  expect reason(encode(sample())[..100]) == "it has 100 bytes, and should have 178"
  expect reason(concat([encode(sample()), "!"])) == "it has 179 bytes, and should have 178"
  expect reason(with_byte(72, 'A')) == "its checksum is wrong"
}

// Changes a byte, and makes the checksum match.
fn reason_if_forged(at: Size, byte: u8) -> Text {
  var bytes = with_byte(at, byte)
  end = bytes.size - checksum_size
  bytes.store_le32(end, crc.crc32c(0, bytes[..end]))
  reason(bytes)
}

test reason_if_forged {
  8, 0    => "its format is version 0, and only 1 is known"
  24, 0   => "its blocks have no bytes"
  39, 1   => "a number is over 2^56"
  41, 1   => "its greatest depth is too great"
  56, 1   => "it has bytes after its last file"
  62, 255 => "a field runs past its end"
  70, 255 => "a field runs past its end"
  72, 255 => "a name isn't UTF-8"
  89, 9   => "a table's cells are too wide"
}

fn borrowing(name: Str, base: FileId) -> Entry {
  Entry {
    ..sample().entries[1],
    name,
    form: :differences(base, Layout { piece_count: 1, width: 1 }),
  }
}

fn broken_rule(change: fn(edit Image)) -> Text {
  var image = sample()
  change(edit image)
  _ = image.check() catch e { return e.reason }
  "none"
}

test "a check counts the blocks, or says which rule is broken" {
  expect sample().check() == 4
  expect broken_rule((edit image) => image.entries[1].name = each("a", "", "B"))
    == "a name is repeated or out of order"
  expect broken_rule((edit image) => image.last_number = 1)
    == "a file's revision is later than the last one"
  expect broken_rule((edit image) => image.entries[0].size = each(8, 10))
    == "a whole file has the wrong size"
  expect broken_rule((edit image) => image.entries[1] = borrowing("b", 2))
    == "a base isn't one of its files"
  expect broken_rule((edit image) => image.entries[1].bytes = [9, 0, 1])
    == "a borrowed range runs past its base's end"
  expect broken_rule((edit image) => image.block_size = 9) == "a file's differences save no block"
  expect broken_rule((edit image) => image.block_count = 3)
    == "its files take more blocks than its capacity"
  expect broken_rule((edit image) => {
    image.entries[0] = Entry { name: "a", number: 1, size: 0, form: :whole, bytes: [] }
  }) == "a base is empty"
}

test "a chain may be as long as the greatest depth, but no longer, and can't be a loop" {
  var image = Image { ..sample(), block_count: 9, max_depth: 2 }
  image.entries.push(borrowing("c", 1))
  expect image.check() == 5 and List.filled_by(3, at => image.depth(at)) == [0, 1, 2]

  match each(0..3) {
    0 => image.max_depth = 1
    1 => image.entries[2] = borrowing("c", 2)
    else => image.entries[0] = borrowing("a", 2)
  }

  expect image.check() fails BadImage {
    reason: "a chain is a loop, or is longer than the greatest depth",
  }
}
