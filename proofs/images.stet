// The bytes of each part of an image, and lemmas about damage to them and about chains and names.

part of images

spec fn number_bytes(number: Int) -> List<u8> {
  opaque

  claim result.size == 8

  u64.wrap(number).le_bytes().list()
}

spec fn string_bytes(bytes: [u8]) -> List<u8> { number_bytes(bytes.size) + bytes }

spec fn form_bytes(form: Form) -> List<u8> {
  match form {
    :whole => number_bytes(0)
    :differences(base, layout) =>
      number_bytes(layout.width) + number_bytes(layout.piece_count) + number_bytes(base)
  }
}

spec fn entry_bytes(entry: Entry) -> List<u8> {
  string_bytes(entry.name.bytes)
    + number_bytes(entry.number)
    + number_bytes(entry.size)
    + form_bytes(entry.form)
    + string_bytes(entry.bytes)
}

spec fn entries_bytes(entries: [Entry]) -> List<u8> {
  number_bytes(entries.size) + entries.flat_map(entry_bytes)
}

spec fn contents_bytes(image: Image) -> List<u8> {
  number_bytes(image.block_size)
    + number_bytes(image.block_count)
    + number_bytes(image.max_depth)
    + number_bytes(image.last_number)
    + entries_bytes(image.entries)
}

pub proof fn a_changed_byte_shows(bytes: [u8], at: Size, byte: u8) {
  spec end = bytes.size - checksum_size
  spec changed = bytes.with_item_at(at, byte)

  require is_intact(bytes) and at < bytes.size and bytes[at] != byte

  claim not is_intact(changed)

  if at < end { crc.crc32c_shows_change(0, bytes[..end], at, byte) }
}

// So neither can an image's end go missing, nor anything be added to it.
pub proof fn no_image_starts_another(shorter: [u8], longer: [u8]) {
  require shorter.is_prefix_of(longer) and shorter.size < longer.size
  claim not (is_intact(shorter) and is_intact(longer))
}

pub proof fn base_is_shallower(image: Image, at: Int) {
  spec links = image.links(at, image.max_depth)

  require image.is_valid_at(at)

  claim if image.entries[at].base() is some(base) { image.links(base, image.max_depth) < links }

  if image.entries[at].base() is some(base) { more_links_allowed(image, base, image.max_depth - 1) }
}

proof fn more_links_allowed(image: Image, at: Int, most: Int) {
  claim if image.links(at, most) <= most { image.links(at, most + 1) == image.links(at, most) }
  decreases max(most, 0)

  if most > 0 and image.entries.get(at)?.base() is some(base) {
    more_links_allowed(image, base, most - 1)
  }
}

pub proof fn names_rise(image: Image, count: Int) {
  require image.is_valid() and 0 <= count <= image.entries.size
  claim every at in 0..count {
    every earlier in 0..at { image.entries[earlier].name < image.entries[at].name }
  }

  if count > 0 { names_rise(image, count - 1) }
}

pub spec fn entries_size(entries: [Entry]) -> Int { entries.flat_map(entry_bytes).size }

pub proof fn size_is_bounded(entries: [Entry], names: [Text], block_size: BlockSize) {
  require names.size == entries.size and every at, name in names { entries[at].name == name }
  claim entries_size(entries)
    <= entries.sum(entry => entry.blocks(block_size)) * block_size
      + names.sum(name => name.size + 56)

  if entries.last() is some(last) {
    size_is_bounded(entries[..entries.size - 1], names[..names.size - 1], block_size)
  }
}
