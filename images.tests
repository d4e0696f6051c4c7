fn sample() -> Image {
  form: Form = :differences(0, Layout { piece_count: 1, width: 1 })
  entries: List<Entry> = [
    Entry { name: "a", number: 1, size: 9, form: :whole, bytes: copy "some text".bytes },
    Entry { name: "b", number: 2, size: 9, form, bytes: [9, 0, 0] },
  ]

  Image { block_size: 4, block_count: 4, max_depth: 1, last_number: 2, entries }
}

test "decoding undoes encoding" (image: Image) { expect decode(encode(image)) == image }

fn reason(bytes: [u8]) -> Text {
  _ = decode(bytes) catch e { return e.reason }
  "none"
}

fn with_byte(at: Size, byte: u8) -> List<u8> {
  var bytes = encode(sample())
  bytes[at] = byte
  bytes
}

test "a refusal says what's wrong with the bytes" {
  expect reason([]) == "it's too short"
  expect reason(with_byte(0, 'N')) == "it doesn't start with \"nearcopy\""
  expect reason(with_byte(8, 2)) == "its format is version 2, and only 1 is known"
  expect reason(encode(sample())[..100]) == "it has 100 bytes, and should have 182"
  expect reason(concat([encode(sample()), "!"])) == "it has 183 bytes, and should have 182"
  expect reason(with_byte(72, 'A')) == "its checksum is wrong"
}

// Changes a byte, and makes the checksum match.
fn reason_if_forged(at: Size, byte: u8) -> Text {
  var bytes = with_byte(at, byte)
  end = bytes.size - checksum_size
  bytes.store_le64(end, crc.crc64(0, bytes[..end]))
  reason(bytes)
}

test reason_if_forged {
  8, 0    => "its format is version 0, and only 1 is known"
  24, 0   => "its blocks have no bytes"
  39, 1   => "a number is over 2^56"
  41, 1   => "its greatest depth is too great"
  56, 1   => "it has bytes after its last file"
  62, 255 => "a field runs past its end"
  70, 255 => "a field runs past its end"
  72, 255 => "a name isn't UTF-8"
  89, 9   => "a table's cells are too wide"
}
