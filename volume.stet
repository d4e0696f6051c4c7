// The files as they lie on the disk, by id. Each is stored whole, or as differences from its base.

part proofs/volume

import ./chains { Chains, Depths, FileId, MaxDepth }
import ./differences { Layout, Table }
import ./disk { Block, BlockSize, Disk, Meter, blocks_for }
import ./matching { Borrowed }

// The bytes that a file was stored as, and what they stand for: its text, and the ranges of it that
// are left to its base. Only the proofs have this, so it takes no memory.
pub spec data Meaning { bytes: List<u8> = [], text: List<u8> = [], ranges: List<Borrowed> = [] }

// A file has a layout exactly if it has a base. Its blocks hold `stored_size` bytes, and the rest
// of the last one may be left over from any other file.
pub data File {
  size: Size = 0,
  stored_size: Size = 0,
  blocks: List<Block> = [],
  layout: Layout? = none,
  meaning: ProofOnly<Meaning> = proof_only(Meaning {}),
}

pub type Volume {
  pub readonly disk: Disk,
  pub readonly chains: Chains,
  pub readonly files: List<File>,
}
  claim @files.size == @chains.size()
    and every id, file in @files { (file.layout is none) == (@chains.base(id) is none) }

  // The planner counts on this, when it treats a file whose dependents are leaving as having no
  // height.
  claim @chains.leaves_are_flat(none)

  // A file with a base has too few blocks to hold its text, so it saves at least a whole one.
  claim every file in @files {
    if file.layout is not none { file.blocks.size * @disk.block_size < file.size }
  }

  // No file has more blocks than its whole text needs, so an empty one has none.
  claim every file in @files { (file.blocks.size - 1) * @disk.block_size < file.size }

  claim every file in @files {
    file.blocks.size == file.stored_size.ceil_div(@disk.block_size)
  }

  // No block is lost, given to two files or twice to one, or free while a file has it.
  claim @disk.used == @files.sum(file => file.blocks.size)
  claim every file in @files {
    file.blocks.all_distinct(block => block) and every block in file.blocks { @disk.is_used(block) }
  }
  claim every id, file in @files {
    every other_id, other in @files { id == other_id or are_apart(file.blocks, other.blocks) }
  }

  // Each file's blocks have its text, or a table and the bytes that it doesn't borrow.
  claim every file in @files {
    file.size == file.meaning.text.size
      and spells(file.layout, @disk.contents(file.blocks), file.meaning)
  }

  // Its first `stored_size` bytes are all of that, and nothing else.
  claim every file in @files {
    file.stored_size == file.meaning.bytes.size
      and file.meaning.bytes.is_prefix_of(@disk.contents(file.blocks))
      and file.meaning.is_exact(file.layout)
  }

pub spec fn Meaning.is_exact(self, layout: Layout?) -> Bool {
  opaque

  if layout is some(shape) {
    shape.spells(@bytes, @text, @ranges) and shape.is_tight(@bytes)
  } else {
    @bytes == @text
  }
}

spec fn spells(layout: Layout?, bytes: [u8], meaning: Meaning) -> Bool {
  if layout is some(shape) {
    shape.spells(bytes, meaning.text, meaning.ranges)
  } else {
    meaning.text.is_prefix_of(bytes)
  }
}

spec fn are_apart(some_blocks: [Block], others: [Block]) -> Bool {
  every block in some_blocks { not others.has(block) }
}

pub spec fn Volume.text(self, id: FileId) -> [u8] {
  if id < @files.size { @files[id].meaning.text } else { [] }
}

pub spec fn Meaning.borrows_from(self, base: [u8]) -> Bool {
  opaque

  base.size > 0 and every range in @ranges { matching.is_true_copy(range, @text, base) }
}

// Every borrowed range is in its base's present text. This isn't one of the type's claims, since
// it's false while a base has been replaced and its dependents haven't.
pub spec fn Volume.is_sound(self) -> Bool {
  every id, file in @files {
    if @chains.base(id) is some(base) { file.meaning.borrows_from(@text(base)) }
  }
}

// How a file of `size` bytes is going to be stored, and the bytes for its blocks.
pub data Placement {
  id: FileId,
  size: Size,
  form: Form,
  bytes: List<u8>,
  meaning: ProofOnly<Meaning>,
}

pub type Form = whole | differences(FileId, Layout)

// The change would have left `needed` blocks in use, on a disk of `block_count`.
pub data Shortage { needed: Int, block_count: Size }

// What a read took: the most links that it followed for any byte, and how many different blocks it
// touched, including those of the tables.
pub data ReadCost { links: Size, blocks: Size }

pub fn Placement.whole(id: FileId, text: [u8]) -> Placement {
  meaning: ProofOnly<Meaning> = proof_only(Meaning { bytes: text, text })
  Placement { id, size: text.size, form: :whole, bytes: copy text, meaning }
}

pub fn Placement.borrowing(id: FileId, text: [u8], base: FileId, ranges: [Borrowed]) -> Placement {
  require matching.can_borrow(ranges, text.size)

  differences.Differences { layout, bytes } = differences.encode(text, ranges)
  meaning: ProofOnly<Meaning> = proof_only(Meaning { bytes, text, ranges })
  Placement { id, size: text.size, form: :differences(base, layout), bytes, meaning }
}

pub spec fn Placement.layout(self) -> Layout? {
  if @form is :differences(_, layout) { layout } else { none }
}

pub fn Placement.base(self) -> FileId? {
  if @form is :differences(base, _) { base } else { none }
}

pub spec fn Placement.is_faithful(self) -> Bool {
  @size == @meaning.text.size
    and spells(@layout(), @bytes, @meaning)
    and @bytes == @meaning.bytes
    and @meaning.is_exact(@layout())
}

pub spec fn Placement.is_worthwhile(self, block_size: BlockSize) -> Bool {
  if @form is :whole {
    @bytes.size == @size
  } else {
    blocks_for(@bytes.size, block_size) * block_size < @size
  }
}

pub spec fn includes(placements: [Placement], id: FileId) -> Bool {
  any placement in placements { placement.id == id }
}

// With these placements, every link leads to a shallower file, and no chain is too long. A file's
// present height only counts if some of its dependents are staying.
pub spec fn Volume.can_link(self, placements: [Placement], depths: Depths) -> Bool {
  depths.of.size == @files.size
    and (every placement in placements {
      placement.id < @files.size
        and if placement.base() is some(base) {
          base < @files.size and depths.of[base] < depths.of[placement.id]
        }
    })
    and every id, depth in depths.of {
      0 <= depth <= @chains.max_depth
        and (depth + @chains.height(id) <= @chains.max_depth or @moves_dependents(placements, id))
        and if @chains.base(id) is some(base) {
          depths.of[base] < depth or includes(placements, id)
        }
    }
}

pub spec fn Volume.is_a_base(self, id: FileId) -> Bool {
  any other in 0..@files.size { @chains.base(other) == id }
}

// The disk could hold this file whole at this size, counting the blocks that it has now as room.
pub spec fn Volume.has_room(self, id: FileId, size: Int) -> Bool {
  id < @files.size
    and @disk.used - @files[id].blocks.size + size.ceil_div(@disk.block_size) <= @disk.block_count
}

// No file is deeper than this.
pub spec fn Volume.is_within(self, max_depth: MaxDepth) -> Bool {
  every id in 0..@files.size { @chains.links_above(id) <= max_depth }
}

pub spec fn Volume.whole_blocks(self, id: Int) -> Int {
  if 0 <= id < @files.size { @files[id].size.ceil_div(@disk.block_size) } else { 0 }
}

// The most blocks that a file could need under this limit.
spec fn Volume.blocks_within(self, id: Int, max_depth: MaxDepth) -> Int {
  if id < 0 or id >= @files.size { return 0 }
  if @chains.links_above(id) > max_depth { @whole_blocks(id) } else { @files[id].blocks.size }
}

// The disk could hold every file that's deeper than this whole, beside the others as they are.
pub spec fn Volume.has_room_within(self, max_depth: MaxDepth) -> Bool {
  range_list(0, @files.size).sum(id => @blocks_within(id, max_depth)) <= @disk.block_count
}

pub spec fn Volume.moves_dependents(self, placements: [Placement], id: FileId) -> Bool {
  every other in 0..@files.size {
    if @chains.base(other) == id { includes(placements, other) }
  }
}

pub spec fn Volume.has_placed(self, placement: Placement) -> Bool {
  placement.id < @files.size
    and @files[placement.id].meaning == placement.meaning
    and @files[placement.id].layout == placement.layout()
    and @chains.base(placement.id) == placement.base()
}

// This file is stored just as it was before.
pub spec fn Volume.keeps(self, before: Volume, id: FileId) -> Bool {
  id < @files.size
    and id < before.files.size
    and identical(@files[id], before.files[id])
    and @chains.base(id) == before.chains.base(id)
}

pub fn Volume.new(block_size: BlockSize, block_count: Size, max_depth: MaxDepth) -> Volume {
  Volume { disk: Disk.new(block_size, block_count), chains: Chains.new(max_depth), files: [] }
}

pub fn Volume.add_empty_file(edit self) -> FileId {
  claim never panics
  claim result == old @files.size
    and @files.size == result + 1
    and @is_blank(result)
    and @text(result).is_empty()
  claim every id in 0..result { @keeps(old self, id) }

  @chains.add()
  @files.push(File {})
  @files.size - 1
}

pub spec fn blocks_taken(placements: [Placement], block_size: BlockSize) -> Int {
  placements.sum(placement => placement.bytes.size.ceil_div(block_size))
}

pub spec fn blocks_freed(placements: [Placement], files: [File]) -> Int {
  placements.sum(placement => if placement.id < files.size {
    files[placement.id].blocks.size
  } else {
    0
  })
}

pub spec fn Volume.used_after(self, placements: [Placement]) -> Int {
  @disk.used - blocks_freed(placements, @files) + blocks_taken(placements, @disk.block_size)
}

// How many blocks would be in use after these placements.
pub fn Volume.blocks_needed(self, placements: [Placement]) -> Int {
  claim result == @used_after(placements)

  var needed: Int = @disk.used
  for done, placement in placements {
    invariant needed == @used_after(placements[..done])

    needed += blocks_for(placement.bytes.size, @disk.block_size) - @files[placement.id].blocks.size
  }

  needed
}

// Stores several different files anew, or none of them if the result wouldn't fit. If one's text
// changes, all of its dependents have to be among them.
pub fn Volume.place_all(
  edit self,
  placements: [Placement],
  depths: ProofOnly<Depths> = chains.unknown_depths(),
) fails Shortage {
  proved require every placement in placements { placement.is_worthwhile(@disk.block_size) }
  proved require every placement in placements { placement.is_faithful() }
  proved require placements.all_distinct(placement => placement.id)
    and @can_link(placements, depths)

  // Once it has started to free blocks, it finishes.
  claim never panics except [Volume.blocks_needed, "deep recursion"]
  claim fails == ((old self).used_after(placements) > @disk.block_count)
  claim if fails { identical(self, old self) }
  claim @files.size == old @files.size
  claim if succeeds {
    every placement in placements { @has_placed(placement) }
  }

  claim every id in 0..@files.size { includes(placements, id) or @keeps(old self, id) }

  needed = @blocks_needed(placements)
  if needed > @disk.block_count { fail Shortage { needed, block_count: @disk.block_count } }

  // The old blocks and links all go first, since the new ones may only fit without them.
  for done, placement in placements {
    invariant every i in 0..done { @is_blank(placements[i].id) }
    invariant every i in done..placements.size { @keeps(old self, placements[i].id) }
    invariant @disk.used == old @disk.used - blocks_freed(placements[..done], old @files)

    @clear(placement.id)
  }

  proof cleared_chains_fit(old self, self, placements, depths)

  for done, placement in placements {
    invariant every i in done..placements.size { @is_blank(placements[i].id) }
    invariant every i in 0..done { @has_placed(placements[i]) }

    // No other file is touched.
    invariant every id in 0..@files.size { includes(placements, id) or @keeps(old self, id) }
    invariant @chains.fits(depths)
    invariant @disk.used + blocks_taken(placements[done..], @disk.block_size) == needed

    @place(placement, depths)
  }
}

// No file may be deeper than the new limit.
pub fn Volume.set_max_depth(edit self, max_depth: MaxDepth, depths: ProofOnly<Depths>) {
  proved require @chains.are_within(max_depth, depths)
  claim never panics except ["deep recursion"]
  claim @chains.max_depth == max_depth
  claim identical(@disk, old @disk) and identical(@files, old @files)
  claim every id in 0..@files.size { @chains.base(id) == (old @chains).base(id) }

  @chains = @chains.with_max_depth(max_depth, depths)
}

pub spec fn Volume.is_blank(self, id: FileId) -> Bool {
  id < @files.size and @files[id].blocks.is_empty() and @files[id].layout is none
}

pub spec fn Volume.has_files_of(self, before: Volume, except_for: FileId) -> Bool {
  @files.size == before.files.size
    and every id in 0..@files.size { id == except_for or @keeps(before, id) }
}

fn Volume.clear(edit self, id: FileId) {
  proved require id < @files.size
  claim never panics
  claim @disk.used == old @disk.used - (old @files)[id].blocks.size
  claim @is_blank(id) and @has_files_of(old self, id) and chains.none_rose(old @chains, @chains)

  @chains.unlink(id)
  @disk.release(@files[id].blocks)
  @files[id] = File {}
  prove every file in @files {
    @disk.contents(file.blocks) == (old @disk).contents(file.blocks)
  } by {
    disk.same_pages(old @disk, @disk, file.blocks)
  }
}

// Stores a file that has no blocks and no base yet.
pub fn Volume.place(edit self, placement: Placement, depths: ProofOnly<Depths>) {
  require @files[placement.id].layout is none
  proved require @is_blank(placement.id) and placement.is_worthwhile(@disk.block_size)
  proved require placement.is_faithful() and @chains.fits(depths)
  proved require if placement.base() is some(base) {
    base < @files.size and depths.of[base] < depths.of[placement.id]
  }

  proved require @disk.used + blocks_for(placement.bytes.size, @disk.block_size)
    <= @disk.block_count
  claim never panics except ["deep recursion"]
  claim @disk.used == old @disk.used + blocks_for(placement.bytes.size, @disk.block_size)
  claim @chains.fits(depths)
  claim @has_placed(placement) and @has_files_of(old self, placement.id)

  var file = File {
    size: placement.size,
    stored_size: placement.bytes.size,
    blocks: @disk.store(placement.bytes),
    meaning: placement.meaning,
  }

  prove every other in @files {
    @disk.contents(other.blocks) == (old @disk).contents(other.blocks)
  } by {
    disk.same_pages(old @disk, @disk, other.blocks)
  }

  if placement.form is :differences(base, layout) {
    @chains.link(placement.id, base, depths)
    file.layout = layout
    proof differences.spells_with_padding(
      layout,
      placement.bytes,
      @disk.contents(file.blocks),
      file.meaning.text,
      file.meaning.ranges,
    )
  }

  @files[placement.id] = file
}

// Returns a file's range `from..to`.
pub fn Volume.read(self, id: FileId, from: Size, to: Size) -> List<u8> {
  require from <= to <= @files[id].size
  proved require @is_sound()
  claim never panics except ["deep recursion"]
  claim result == @text(id)[from..to]

  var out = List<u8>(), meter = Meter.off()
  out.reserve_exact(to - from)
  _ = @gather(id, from, to, edit out, edit meter)
  out
}

pub fn Volume.read_all(self, id: FileId) -> List<u8> {
  proved require @is_sound() and id < @files.size
  claim never panics except ["deep recursion"]
  claim result == @text(id)

  @read(id, 0, @files[id].size)
}

// What a file has in its own blocks: its text if it's whole, and otherwise its differences.
pub fn Volume.stored_bytes(self, id: FileId) -> List<u8> {
  require id < @files.size
  claim never panics
  claim result == @files[id].meaning.bytes

  file = @files[id]
  var out = List<u8>(), meter = Meter.off()
  out.reserve_exact(file.stored_size)
  @disk.read(file.blocks, 0, file.stored_size, edit out, edit meter)
  out
}

// The ranges that a file has from its base.
pub fn Volume.borrowed(self, id: FileId) -> List<Borrowed> {
  proved require @is_sound() and id < @files.size
  claim never panics
  claim matching.are_in_order(result)
  claim every range in result {
    @chains.base(id) is some(base) and matching.is_true_copy(range, @text(id), @text(base))
  }

  file = @files[id]
  layout = file.layout else return []
  pieces = Table { device: @disk, blocks: file.blocks, layout }
  proof table_is_readable(pieces, file.meaning)
  var ranges = List<Borrowed>(), meter = Meter.off()
  for row in 0..layout.piece_count {
    proof row_is_true(pieces, row, file.meaning, @text(@chains.base(id) else 0))
    piece = pieces.piece(row, edit meter)
    if piece.middle < piece.end {
      ranges.push(Borrowed { at: piece.middle, size: piece.end - piece.middle, from: piece.from })
    }
  }

  ranges
}

// A file's present text as differences from another base. It only reads what isn't in the ranges.
pub fn Volume.rebased(self, id: FileId, base: FileId, ranges: [Borrowed]) -> Placement {
  proved require @is_sound() and id < @files.size
  proved require matching.are_ranges_of(ranges, @files[id].size)
    and every range in ranges { range.size > 0 }
  claim never panics except ["deep recursion"]
  claim result.id == id and result.base() == base and result.is_faithful()
  claim result.meaning.text == @text(id) and result.meaning.ranges == ranges

  size = @files[id].size
  runs = List.filled_by(ranges.size + 1, n => {
    from = differences.run_start(ranges, n)
    to = differences.run_end(ranges, n, size)
    if from == to { List<u8>() } else { @read(id, from, to) }
  })

  differences.Differences { layout, bytes } =
    differences.encode_runs(size, ranges, runs.map(run => run[..]), proof_only(@text(id)))
  meaning: ProofOnly<Meaning> = proof_only(Meaning { bytes, text: @text(id), ranges })
  Placement { id, size, form: :differences(base, layout), bytes, meaning }
}

pub fn Volume.form(self, id: FileId) -> Form {
  layout = @files[id].layout else return :whole
  :differences(@chains.base(id) else panic("a file with a layout has a base"), layout)
}

pub fn Volume.read_cost(self, id: FileId, from: Size, to: Size) -> ReadCost {
  require from <= to <= @files[id].size
  proved require @is_sound()
  claim never panics except ["deep recursion"]
  claim result.links <= @chains.max_depth

  var out = List<u8>(), meter = Meter.on()
  links = @gather(id, from, to, edit out, edit meter)
  ReadCost { links, blocks: meter.block_count() }
}

// Appends a file's range, and returns the most links that it followed for any byte.
fn Volume.gather(
  self,
  id: FileId,
  from: Size,
  to: Size,
  edit out: List<u8>,
  edit meter: Meter,
) -> Size {
  require id < @files.size
  proved require @is_sound() and from <= to <= @files[id].size
  claim never panics except ["deep recursion"]
  claim out == old out + @text(id)[from..to]
  claim result <= @chains.max_depth - @chains.height(id)
  claim terminates
  decreases @chains.max_depth - @chains.height(id)

  file = @files[id]
  layout = file.layout else {
    @disk.read(file.blocks, from, to, edit out, edit meter)
    return 0
  }

  base = @chains.base(id) else panic("a file with a layout has a base")
  pieces = Table { device: @disk, blocks: file.blocks, layout }
  spec text = @text(id)
  proof table_is_readable(pieces, file.meaning)
  var links = 0
  first = pieces.find_row(from, edit meter)
  for row in first..layout.piece_count {
    invariant row < layout.piece_count
      and pieces.row(row).start <= to
      and from <= pieces.row(row).end
    invariant out == old out + text[from..max(pieces.row(row).start, from)]
    decreases layout.piece_count - row

    proof row_is_true(pieces, row, file.meaning, @text(base))
    piece = pieces.piece(row, edit meter)
    start = max(piece.start, from)
    end = min(piece.end, to)
    middle = piece.middle.clamp(start, end)
    if start < middle {
      shift = piece.stored_at - piece.start
      @disk.read(file.blocks, start + shift, middle + shift, edit out, edit meter)
    }

    if middle < end {
      shift = piece.from - piece.middle

      // allow(deep-input): it goes one level deeper for each link, and max_depth limits those.
      links = max(links, 1 + @gather(base, middle + shift, end + shift, edit out, edit meter))
    }

    if end == to { return links }
  }

  panic("a file's pieces reach its end")
}
