// A disk's image: what it says about the files, and its bytes. FORMAT.md describes those.

part proofs/images

import crc
import cursor { Cursor }
import ./chains { FileId, MaxDepth }
import ./differences { Layout }
import ./disk { BlockSize, Width, blocks_for }
import ./volume { Form }

const signature = "nearcopy"
const version = 1

// The signature, the version and the image's length come first, and its checksum comes last.
const length_at = 16
const header_size = 24
const checksum_size = 4

pub data Image {
  block_size: BlockSize,
  block_count: Size,
  max_depth: MaxDepth,
  last_number: Size,
  entries: List<Entry>,
}

// One file. `number` is that of its revision, a base is a position among the entries, and `bytes`
// is what the file has in its blocks, without the rest of the last one.
pub data Entry { name: Str, number: Size, size: Size, form: Form, bytes: [u8] }

pub data BadImage { reason: Text }

pub fn Entry.base(self) -> FileId? {
  if @form is :differences(base, _) { base } else { none }
}

pub spec fn Entry.layout(self) -> Layout? {
  if @form is :differences(_, layout) { layout } else { none }
}

// These are FORMAT.md's rules.
pub spec fn Image.is_valid(self) -> Bool {
  @blocks() <= @block_count and every at in 0..@entries.size { @is_valid_at(at) }
}

pub spec fn Image.is_valid_at(self, at: Int) -> Bool {
  0 <= at < @entries.size
    and (at == 0 or @entries[at - 1].name < @entries[at].name)
    and @allows(@entries[at])
    and @links(at, @max_depth) <= @max_depth
}

pub spec fn Image.allows(self, entry: Entry) -> Bool {
  entry.number <= @last_number and match entry.form {
    :whole => entry.bytes.size == entry.size
    :differences(base, layout) => base < @entries.size
      and @entries[base].size > 0
      and layout.is_flawless(entry.bytes, entry.size, @entries[base].size)
      and entry.blocks(@block_size) * @block_size < entry.size
  }
}

pub spec fn Entry.blocks(self, block_size: BlockSize) -> Int { @bytes.size.ceil_div(block_size) }

pub spec fn Image.blocks(self) -> Int { @entries.sum(entry => entry.blocks(@block_size)) }

// How many links the chain from this file has, or `most + 1` if it has more than `most`.
pub spec fn Image.links(self, at: Int, most: Int) -> Int {
  decreases max(most, 0)
  claim result >= 0

  base = @entries.get(at)?.base() else return 0
  if most <= 0 { 1 } else { 1 + @links(base, most - 1) }
}

// Refuses an image that describes a disk which breaks a rule, and otherwise returns how many blocks
// its files take. This builds no text, so a forged size costs neither time nor memory.
pub fn Image.check(self) -> Size fails BadImage {
  claim never panics
  claim succeeds == @is_valid()
  claim if succeeds { result == @blocks() }

  var used = 0
  for at, entry in @entries {
    invariant used == @entries[..at].sum(done => done.blocks(@block_size)) and used <= @block_count

    if at > 0 and entry.name <= @entries[at - 1].name {
      refuse("a name is repeated or out of order")
    }

    @check_entry(entry)
    if @depth(at) is none {
      refuse("a chain is a loop, or is longer than the greatest depth")
    }

    used += blocks_for(entry.bytes.size, @block_size)
    if used > @block_count { refuse("its files take more blocks than its capacity") }
  }

  used
}

fn Image.check_entry(self, entry: Entry) fails BadImage {
  claim never panics
  claim succeeds == @allows(entry)

  if entry.number > @last_number { refuse("a file's revision is later than the last one") }
  match entry.form {
    :whole => if entry.bytes.size != entry.size { refuse("a whole file has the wrong size") }
    :differences(base, layout) => {
      base_size = @entries.get(base)?.size else refuse("a base isn't one of its files")
      if base_size == 0 { refuse("a base is empty") }
      if layout.flaw(entry.bytes, entry.size, base_size) is some(flaw) { refuse(flaw) }
      if blocks_for(entry.bytes.size, @block_size) >= blocks_for(entry.size, @block_size) {
        refuse("a file's differences save no block")
      }
    }
  }
}

// How many links there are from this file to the end of its chain, or none if that's too many.
pub fn Image.depth(self, position: FileId) -> Size? {
  spec links = @links(position, @max_depth)

  claim never panics
  claim if result is some(depth) { depth == links <= @max_depth } else { links > @max_depth }

  var depth = 0, at = position
  while @entries.get(at)?.base() is some(base) {
    invariant 0 <= depth <= @max_depth and links == depth + @links(at, @max_depth - depth)
    decreases @max_depth - depth

    if depth == @max_depth { return none }
    depth += 1
    at = base
  }

  depth
}

// The bytes have the right header and checksum.
pub spec fn is_intact(bytes: [u8]) -> Bool {
  end = bytes.size - checksum_size
  header_size <= end
    and bytes[..signature.size] == signature.bytes
    and little_endian(bytes[signature.size..length_at]) == version
    and little_endian(bytes[length_at..header_size]) == bytes.size
    and little_endian(bytes[end..]) == crc.crc32c_of(0, bytes[..end])
}

pub spec fn is_encoding(bytes: [u8], image: Image) -> Bool {
  is_intact(bytes) and bytes[header_size..bytes.size - checksum_size] == contents_bytes(image)
}

pub fn encode(image: Image) -> List<u8> {
  claim never panics
  claim is_encoding(result, image)
  claim result.size == 68 + entries_size(image.entries)

  var out = copy signature.bytes
  put_number(edit out, version)

  // This makes room for the length, which isn't known yet.
  put_number(edit out, 0)
  put_contents(edit out, image)
  out.store_le64(length_at, u64(out.size + checksum_size))
  spec sealed = out
  prove sealed[header_size..] == contents_bytes(image)
  out.put_le32(crc.crc32c(0, out))
  prove out[..sealed.size] == sealed
  proof loads_64(out, signature.size)
  proof loads_64(out, length_at)
  proof loads_32(out, sealed.size)
  out
}

fn put_contents(edit out: List<u8>, image: Image) {
  claim never panics
  claim out == old out + contents_bytes(image)

  put_number(edit out, image.block_size)
  put_number(edit out, image.block_count)
  put_number(edit out, image.max_depth)
  put_number(edit out, image.last_number)
  put_entries(edit out, image.entries)
}

fn put_entries(edit out: List<u8>, entries: [Entry]) {
  claim never panics
  claim out == old out + entries_bytes(entries)

  put_number(edit out, entries.size)
  for done, entry in entries {
    invariant out == old out + number_bytes(entries.size) + entries[..done].flat_map(entry_bytes)

    put_entry(edit out, entry)
  }
}

fn put_entry(edit out: List<u8>, entry: Entry) {
  claim out == old out + entry_bytes(entry)

  put_bytes(edit out, entry.name)
  put_number(edit out, entry.number)
  put_number(edit out, entry.size)
  put_form(edit out, entry.form)
  put_bytes(edit out, entry.bytes)
}

fn put_form(edit out: List<u8>, form: Form) {
  claim out == old out + form_bytes(form)

  match form {
    :whole => put_number(edit out, 0)
    :differences(base, layout) => {
      put_number(edit out, layout.width)
      put_number(edit out, layout.piece_count)
      put_number(edit out, base)
    }
  }
}

fn put_bytes(edit out: List<u8>, bytes: [u8]) {
  claim out == old out + string_bytes(bytes)

  put_number(edit out, bytes.size)
  out.extend(bytes)
}

fn put_number(edit out: List<u8>, number: Size) {
  claim out == old out + number_bytes(number)

  out.put_le64(u64(number))
}

// Undoes `encode`. What it returns may still be forged, and describe no real disk.
pub fn decode(bytes: [u8]) -> Image fails BadImage {
  claim never panics
  claim if succeeds { is_intact(bytes) }
  claim every image: Image {
    if is_encoding(bytes, image) { succeeds and result == image }
  }

  var input = cursor.new(unwrap(bytes))
  image = read_contents(edit input)
  if not input.is_at_end() { refuse("it has bytes after its last file") }
  image
}

// Returns what's between the header and the checksum, if those two are right.
fn unwrap(bytes: [u8]) -> [u8] fails BadImage {
  claim never panics
  claim succeeds == is_intact(bytes)
  claim if succeeds { result == bytes[header_size..bytes.size - checksum_size] }

  if bytes.size < header_size + checksum_size { refuse("it's too short") }
  if not bytes.starts_with(signature) { refuse("it doesn't start with \"{signature}\"") }
  found = bytes.load_le64(signature.size)
  if found != version {
    refuse("its format is version {found}, and only {version} is known")
  }

  length = bytes.load_le64(length_at)
  if length != u64(bytes.size) {
    refuse("it has {bytes.size} bytes, and should have {length}")
  }

  end = bytes.size - checksum_size
  if bytes.load_le32(end) != crc.crc32c(0, bytes[..end]) { refuse("its checksum is wrong") }
  bytes[header_size..end]
}

fn read_contents(edit input: Cursor) -> Image fails BadImage {
  claim never panics
  claim every image: Image {
    if (old input.rest).starts_with(contents_bytes(image)) {
      succeeds and result == image and old input.rest == contents_bytes(image) + input.rest
    }
  }

  block_size = BlockSize.of(read_number(edit input)) else refuse("its blocks have no bytes")
  block_count = read_number(edit input)
  max_depth = MaxDepth.of(read_number(edit input)) else refuse("its greatest depth is too great")
  last_number = read_number(edit input)
  Image { block_size, block_count, max_depth, last_number, entries: read_entries(edit input) }
}

// The count may be forged, so no room is reserved for it.
fn read_entries(edit input: Cursor) -> List<Entry> fails BadImage {
  claim never panics
  claim every written: List<Entry> {
    if (old input.rest).starts_with(entries_bytes(written)) {
      succeeds and result == written and old input.rest == entries_bytes(written) + input.rest
    }
  }

  count = read_number(edit input)
  var entries = List<Entry>()
  for done in 0..count {
    invariant every written: List<Entry> {
      if (old input.rest).starts_with(entries_bytes(written)) {
        count == written.size
          and entries == written[..done]
          and old input.rest
            == number_bytes(count) + written[..done].flat_map(entry_bytes) + input.rest
      }
    }

    entries.push(read_entry(edit input))
  }

  entries
}

fn read_entry(edit input: Cursor) -> Entry fails BadImage {
  claim never panics
  claim every entry: Entry {
    if (old input.rest).starts_with(entry_bytes(entry)) {
      succeeds and result == entry and old input.rest == entry_bytes(entry) + input.rest
    }
  }

  name = read_bytes(edit input).utf8() else refuse("a name isn't UTF-8")
  number = read_number(edit input)
  size = read_number(edit input)
  form = read_form(edit input)
  Entry { name, number, size, form, bytes: read_bytes(edit input) }
}

fn read_form(edit input: Cursor) -> Form fails BadImage {
  claim never panics
  claim every form: Form {
    if (old input.rest).starts_with(form_bytes(form)) {
      succeeds and result == form and old input.rest == form_bytes(form) + input.rest
    }
  }

  number = read_number(edit input)
  if number == 0 { return :whole }
  width = Width.of(number) else refuse("a table's cells are too wide")
  piece_count = read_number(edit input)
  :differences(read_number(edit input), Layout { piece_count, width })
}

fn read_bytes(edit input: Cursor) -> [u8] fails BadImage {
  claim never panics
  claim every bytes: List<u8> {
    if (old input.rest).starts_with(string_bytes(bytes)) {
      succeeds and result == bytes and old input.rest == string_bytes(bytes) + input.rest
    }
  }

  size = read_number(edit input)
  input.bytes(size) catch _ { refuse("a field runs past its end") }
}

fn read_number(edit input: Cursor) -> Size fails BadImage {
  claim never panics
  claim every written: Size {
    if (old input.rest).starts_with(number_bytes(written)) {
      succeeds and result == written and old input.rest == number_bytes(written) + input.rest
    }
  }

  number = input.le64() catch _ { refuse("a field runs past its end") }
  Size.of(number) else refuse("a number is over 2^56")
}

fn refuse(reason: Str) -> never fails BadImage { fail BadImage { reason } }
