// A file system on simulated blocks, which stores a file that resembles another as its differences.

pub module

import ./catalog { Catalog }
import ./chains { FileId }
import ./disk
import ./drafts
import ./planning
import ./volume { Volume }

pub type BlockSize = disk.BlockSize
pub type Draft = drafts.Draft
pub type MaxDepth = chains.MaxDepth
pub type PastEnd = drafts.PastEnd
pub type ReadCost = volume.ReadCost
pub type Shortage = volume.Shortage

pub data Options {
  block_size: BlockSize = 4096,
  // The disk's capacity. By default, only memory limits it.
  block_count: Size = 1 << 56,
  // The most links that a read may have to follow. With 0, every file is stored whole.
  max_depth: MaxDepth = 3,
}

pub type Problem = missing(Text) | disk_full(Shortage)

Problem is Shown {
  fn text(self) -> Text {
    match self {
      :missing(name) => "there's no file named {name}"
      :disk_full(shortage) =>
        "the files would need {shortage.needed} blocks, and block_count is {shortage.block_count}"
    }
  }
}

// How a file is stored. `depth` counts the links from it to a file that's stored whole.
pub data Info { size: Size, blocks: Size, base: Text?, depth: Size }

pub type FileSystem {
  volume: Volume,
  catalog: Catalog,
  ids: Map<Text, FileId>,
  name_of: Map<FileId, Text>,
  // Empty files with no name. There's always one, so that a new file is just an edit of it.
  spare: List<FileId>,
}
  claim @volume.is_sound()
  claim every method {
    @block_size() == (old self).block_size() and @max_depth() == (old self).max_depth()
  }

pub fn FileSystem.new(options: Options = Options {}) -> FileSystem {
  claim result.block_size() == options.block_size and result.max_depth() == options.max_depth

  var empty = Volume.new(options.block_size, options.block_count, options.max_depth)
  first = empty.add_empty_file()
  FileSystem { volume: empty, catalog: Catalog.new(), ids: Map(), name_of: Map(), spare: [first] }
}

// Starts an empty draft. Closing it creates the file, or replaces one that has this name.
pub fn FileSystem.create(self, name: Str) -> Draft { drafts.blank(name) }

// Starts a draft from a file's contents.
pub fn FileSystem.open(self, name: Str) -> Draft fails Problem { drafts.of_file(name, @read(name)) }

// Saves a draft under its name, unless it was only opened and never edited. If this fails, the
// draft still has its contents, so you can make room and close it again.
pub fn FileSystem.close(edit self, draft: Draft) fails Problem {
  claim if fails { identical(self, old self) }

  if draft.needs_saving { @write(draft.name, draft.contents) }
}

// Creates a file, or replaces all of its contents. Any files that borrowed from it choose new
// bases.
pub fn FileSystem.write(edit self, name: Str, contents: [u8]) fails Problem {
  claim if fails { identical(self, old self) }

  if @ids.get(name) is some(id) { return @change(id, contents) }

  id = @spare.last() else panic("there's always a spare file")
  @change(id, contents)
  @ids[name] = id
  @name_of[id] = name
  @spare.pop()
  if @spare.is_empty() { @spare.push(@volume.add_empty_file()) }
}

// Removes a file. Any files that borrowed from it choose new bases. They may then need more blocks
// than it frees, so this can fail with `disk_full`, though never for a file with no dependents.
pub fn FileSystem.delete(edit self, name: Str) fails Problem {
  claim if fails { identical(self, old self) }

  id = @id_of(name)
  @change(id, [])
  @ids.swap_remove(name)
  @name_of.swap_remove(id)
  @spare.push(id)
}

fn FileSystem.change(edit self, id: FileId, contents: [u8]) fails Problem {
  require id < @volume.files.size
  claim if fails { identical(self, old self) }
  claim if succeeds {
    every other in 0..@volume.files.size {
      @volume.text(other) == planning.text_after(old @volume, id, contents, other)
    }
  }

  plan = planning.plan_change(@volume, @catalog, id, contents)
  @volume.place_all(plan.placements) catch shortage { fail :disk_full(shortage) }
  for (placed, held) in plan.listings { @catalog.set(placed, held) }
}

pub fn FileSystem.read(self, name: Str) -> List<u8> fails Problem { @volume.read_all(@id_of(name)) }

// Reads `size` bytes starting at `at`, or fewer if the file ends first.
pub fn FileSystem.read_range(self, name: Str, at: Size, size: Size) -> List<u8> fails Problem {
  id = @id_of(name)
  end = @volume.files[id].size
  @volume.read(id, min(at, end), min(at + size, end))
}

// Makes the same read as `read_range`, and reports what it took.
pub fn FileSystem.read_cost(self, name: Str, at: Size, size: Size) -> ReadCost fails Problem {
  claim if succeeds { result.links <= @max_depth() }

  id = @id_of(name)
  end = @volume.files[id].size
  @volume.read_cost(id, min(at, end), min(at + size, end))
}

pub fn FileSystem.info(self, name: Str) -> Info fails Problem {
  claim if succeeds { result.depth <= @max_depth() }
  claim if succeeds and result.base is not none {
    result.blocks <= result.size.ceil_div(@block_size()) - 1
  }

  id = @id_of(name)
  Info {
    size: @volume.files[id].size,
    blocks: @volume.files[id].blocks.size,
    base: @volume.chains.base(id).map(base => copy @name_of[base]),
    depth: @volume.chains.depth(id),
  }
}

pub fn FileSystem.has(self, name: Str) -> Bool { @ids.has(name) }

// Every file's name, sorted by its bytes.
pub fn FileSystem.names(self) -> List<Text> { @ids.keys().sorted() }

pub fn FileSystem.block_size(self) -> BlockSize { @volume.disk.block_size }

pub fn FileSystem.max_depth(self) -> MaxDepth { @volume.chains.max_depth }

pub fn FileSystem.used_blocks(self) -> Size { @volume.disk.used }

fn FileSystem.id_of(self, name: Str) -> FileId fails Problem {
  @ids.get(name) else fail :missing(name)
}
