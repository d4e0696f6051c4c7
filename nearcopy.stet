// A file system on simulated blocks, which stores a file that resembles another as its differences.

pub module

import ./disk { Block, Disk, blocks_for }
import ./drafts

pub type BlockSize = disk.BlockSize
pub type Draft = drafts.Draft
pub type PastEnd = drafts.PastEnd

pub data Options {
  block_size: BlockSize = 4096,
  // The disk's capacity. By default, only memory limits it.
  block_count: Size = 1 << 56,
}

pub type Problem = missing(Text) | disk_full(Shortage)

// The change would have left `needed` blocks in use, on a disk of `block_count`.
pub data Shortage { needed: Int, block_count: Size }

Problem is Shown {
  fn text(self) -> Text {
    match self {
      :missing(name) => "there's no file named {name}"
      :disk_full(shortage) =>
        "the files would need {shortage.needed} blocks, and block_count is {shortage.block_count}"
    }
  }
}

type File { size: Size, blocks: List<Block> }

pub type FileSystem { disk: Disk, files: Map<Text, File> }

pub fn FileSystem.new(options: Options = Options {}) -> FileSystem {
  FileSystem { disk: Disk.new(options.block_size, options.block_count), files: Map() }
}

// Starts an empty draft. Closing it creates the file, or replaces one that has this name.
pub fn FileSystem.create(self, name: Str) -> Draft { drafts.blank(name) }

// Starts a draft from a file's contents.
pub fn FileSystem.open(self, name: Str) -> Draft fails Problem { drafts.of_file(name, @read(name)) }

// Saves a draft under its name, unless it was only opened and never edited. If this fails, the
// draft still has its contents, so you can make room and close it again.
pub fn FileSystem.close(edit self, draft: Draft) fails Problem {
  if draft.needs_saving { @write(draft.name, draft.contents) }
}

// Creates a file, or replaces all of its contents.
pub fn FileSystem.write(edit self, name: Str, contents: [u8]) fails Problem {
  freed = @files.get(name)?.blocks.size else 0
  needed = @disk.used - freed + blocks_for(contents.size, @disk.block_size)
  if needed > @disk.block_count {
    fail :disk_full(Shortage { needed, block_count: @disk.block_count })
  }

  if @files.get(name) is some(file) { @disk.release(file.blocks) }
  @files[name] = File { size: contents.size, blocks: @disk.store(contents) }
}

pub fn FileSystem.delete(edit self, name: Str) fails Problem {
  file = @files.swap_remove(name) else fail :missing(name)
  @disk.release(file.blocks)
}

pub fn FileSystem.read(self, name: Str) -> List<u8> fails Problem { @read_range(name, 0, 1 << 56) }

// Reads `size` bytes starting at `at`, or fewer if the file ends first.
pub fn FileSystem.read_range(self, name: Str, at: Size, size: Size) -> List<u8> fails Problem {
  file = @files.get(name) else fail :missing(name)
  var out = List<u8>()
  @disk.read(file.blocks, min(at, file.size), min(at + size, file.size), edit out)
  out
}

pub fn FileSystem.has(self, name: Str) -> Bool { @files.has(name) }

// Every file's name, sorted by its bytes.
pub fn FileSystem.names(self) -> List<Text> { @files.keys().sorted() }

pub fn FileSystem.used_blocks(self) -> Size { @disk.used }
