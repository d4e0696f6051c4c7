// A disk's image: what it says about the files, and its bytes. FORMAT.md describes those.

import crc
import ./chains { MaxDepth }
import ./disk { BlockSize }
import ./volume { Form }

const signature = "nearcopy"
const version = 1

// The signature, the version and the image's length come first, and its checksum comes last.
const length_at = 16
const checksum_size = 8

pub data Image {
  block_size: BlockSize,
  block_count: Size,
  max_depth: MaxDepth,
  last_number: Size,
  entries: List<Entry>,
}

// One file. `number` is that of its revision, a base is a position among the entries, and `bytes`
// is what the file has in its blocks, without the rest of the last one.
pub data Entry { name: Text, number: Size, size: Size, form: Form, bytes: List<u8> }

pub fn encode(image: Image) -> List<u8> {
  var out = copy signature.bytes
  put_number(edit out, version)

  // This makes room for the length, which isn't known yet.
  put_number(edit out, 0)
  put_contents(edit out, image)
  out.store_le64(length_at, u64(out.size + checksum_size))
  out.put_le64(crc.crc64(0, out))
  out
}

fn put_contents(edit out: List<u8>, image: Image) {
  put_number(edit out, image.block_size)
  put_number(edit out, image.block_count)
  put_number(edit out, image.max_depth)
  put_number(edit out, image.last_number)
  put_number(edit out, image.entries.size)
  for entry in image.entries { put_entry(edit out, entry) }
}

fn put_entry(edit out: List<u8>, entry: Entry) {
  put_bytes(edit out, entry.name)
  put_number(edit out, entry.number)
  put_number(edit out, entry.size)
  put_form(edit out, entry.form)
  put_bytes(edit out, entry.bytes)
}

fn put_form(edit out: List<u8>, form: Form) {
  match form {
    :whole => put_number(edit out, 0)
    :differences(base, layout) => {
      put_number(edit out, layout.width)
      put_number(edit out, layout.piece_count)
      put_number(edit out, base)
    }
  }
}

fn put_bytes(edit out: List<u8>, bytes: [u8]) {
  put_number(edit out, bytes.size)
  out.extend(bytes)
}

fn put_number(edit out: List<u8>, number: Size) { out.put_le64(u64(number)) }
