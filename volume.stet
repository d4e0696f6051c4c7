// The files as they lie on the disk, by id. Each is stored whole, or as differences from its base.

import ./chains { Chains, FileId, MaxDepth }
import ./differences { Layout }
import ./disk { Block, BlockSize, Disk, blocks_for }

// A file has a layout exactly if it has a base.
pub data File { size: Size = 0, blocks: List<Block> = [], layout: Layout? = none }

pub type Volume {
  pub readonly disk: Disk,
  pub readonly chains: Chains,
  pub readonly files: List<File>,
}
  claim @files.size == @chains.size()
    and every id, file in @files { (file.layout is none) == (@chains.base(id) is none) }

  // A file with a base has too few blocks to hold its text, so it saves at least a whole one.
  claim every file in @files {
    if file.layout is not none { file.blocks.size * @disk.block_size < file.size }
  }

// How a file of `size` bytes is going to be stored, and the bytes for its blocks.
pub data Placement { id: FileId, size: Size, form: Form, bytes: List<u8> }
pub type Form = whole | differences(FileId, Layout)

// The change would have left `needed` blocks in use, on a disk of `block_count`.
pub data Shortage { needed: Int, block_count: Size }

pub fn Placement.whole(id: FileId, text: [u8]) -> Placement {
  Placement { id, size: text.size, form: :whole, bytes: copy text }
}

pub spec fn Placement.is_worthwhile(self, block_size: BlockSize) -> Bool {
  @form is :whole or blocks_for(@bytes.size, block_size) * block_size < @size
}

pub fn Volume.new(block_size: BlockSize, block_count: Size, max_depth: MaxDepth) -> Volume {
  Volume { disk: Disk.new(block_size, block_count), chains: Chains.new(max_depth), files: [] }
}

pub fn Volume.add_empty_file(edit self) -> FileId {
  @chains.add()
  @files.push(File {})
  @files.size - 1
}

// Stores several different files anew, or none of them if the result wouldn't fit. If one's text
// changes, all of its dependents have to be among them.
pub fn Volume.place_all(edit self, placements: [Placement]) fails Shortage {
  proved require every placement in placements { placement.is_worthwhile(@disk.block_size) }
  claim if fails { identical(self, old self) }

  var needed: Int = @disk.used
  for placement in placements {
    needed += blocks_for(placement.bytes.size, @disk.block_size) - @files[placement.id].blocks.size
  }

  if needed > @disk.block_count { fail Shortage { needed, block_count: @disk.block_count } }

  // The old blocks and links all go first, since the new ones may only fit without them.
  for placement in placements { @clear(placement.id) }
  for placement in placements { @place(placement) }
}

fn Volume.clear(edit self, id: FileId) {
  @chains.unlink(id)
  @disk.release(@files[id].blocks)
  @files[id] = File {}
}

fn Volume.place(edit self, placement: Placement) {
  require @files[placement.id].layout is none
  proved require placement.is_worthwhile(@disk.block_size)

  var file = File { size: placement.size, blocks: @disk.store(placement.bytes) }
  if placement.form is :differences(base, layout) {
    @chains.link(placement.id, base)
    file.layout = layout
  }

  @files[placement.id] = file
}

// Returns a file's range `from..to`.
pub fn Volume.read(self, id: FileId, from: Size, to: Size) -> List<u8> {
  require from <= to <= @files[id].size

  var out = List<u8>()
  out.reserve_exact(to - from)
  @gather(id, from, to, edit out)
  out
}

pub fn Volume.read_all(self, id: FileId) -> List<u8> { @read(id, 0, @files[id].size) }

fn Volume.gather(self, id: FileId, from: Size, to: Size, edit out: List<u8>) {
  require id < @files.size
  claim terminates
  decreases @chains.max_depth - @chains.height(id)

  file = @files[id]
  layout = file.layout else return @disk.read(file.blocks, from, to, edit out)
  base = @chains.base(id) else panic("a file with a layout has a base")
  for row in layout.find_row(@disk, file.blocks, from)..layout.piece_count {
    piece = layout.piece(@disk, file.blocks, row)
    start = max(piece.start, from)
    end = min(piece.end, to)
    middle = piece.middle.clamp(start, end)
    if start < middle {
      shift = piece.stored_at - piece.start
      @disk.read(file.blocks, start + shift, middle + shift, edit out)
    }

    if middle < end {
      shift = piece.from - piece.middle

      // allow(deep-input): it goes one level deeper for each link, and max_depth limits those.
      @gather(base, middle + shift, end + shift, edit out)
    }

    if end == to { return }
  }

  panic("a file's pieces reach its end")
}
