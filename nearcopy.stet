// A file system on simulated blocks, which stores a file that resembles another as its differences.

pub module

import xxh
import ./catalog { Catalog }
import ./chains { FileId }
import ./disk
import ./drafts
import ./planning
import ./volume { Volume }

pub type BlockSize = disk.BlockSize
pub type Draft = drafts.Draft
pub type MaxDepth = chains.MaxDepth
pub type PastEnd = drafts.PastEnd
pub type ReadCost = volume.ReadCost
pub type Shortage = volume.Shortage

pub data Options {
  block_size: BlockSize = 4096,
  // The disk's capacity. By default, only memory limits it.
  block_count: Size = 1 << 56,
  // The most links that a read may have to follow. With 0, every file is stored whole.
  max_depth: MaxDepth = 3,
}

pub type Problem = missing(Text) | disk_full(Shortage)

Problem is Shown {
  fn text(self) -> Text {
    match self {
      :missing(name) => "there's no file named {name}"
      :disk_full(shortage) =>
        "the files would need {shortage.needed} blocks, and block_count is {shortage.block_count}"
    }
  }
}

// How a file is stored. `depth` counts the links from it to a file that's stored whole.
pub data Info { size: Size, blocks: Size, base: Text?, depth: Size }

pub type FileSystem {
  volume: Volume,
  catalog: Catalog,
  ids: Map<Text, FileId>,
  name_of: Map<FileId, Text>,
  // These let a save see that its text is new without reading the old text through its chain.
  checksums: Map<Text, u64> = Map(),
  // Empty files with no name. There's always one, so that a new file is just an edit of it.
  spare: List<FileId>,
}
  claim @volume.is_sound() and @catalog.lists_below(@volume.files.size)
  // Names and ids agree, and each file is either named or spare.
  claim every name, id in @ids { id < @volume.files.size and @name_of.get(id) == name }
  claim every id, name in @name_of { @ids.get(name) == id }
  claim every id in 0..@volume.files.size { @name_of.has(id) != @spare.has(id) }
  claim not @spare.is_empty() and @spare.all_distinct(id => id)
  claim every id in @spare { id < @volume.files.size and @volume.text(id).is_empty() }
  claim every name, id in @ids { @checksums.get(name) == xxh.xxh64_spec(@volume.text(id), 0) }
  claim every method {
    @block_size() == (old self).block_size()
      and @max_depth() == (old self).max_depth()
      and @block_count() == (old self).block_count()
  }

// What was last saved under a name, or none if there's no such file. The claims on `write` and
// `delete` say how that changes, and those on the reads say that they return it.
pub spec fn FileSystem.saved(self, name: Str) -> [u8]? { @volume.text(try @ids.get(name)) }

pub spec fn FileSystem.keeps_others(self, before: FileSystem, name: Str) -> Bool {
  every other: Text { other == name or @saved(other) == before.saved(other) }
}

pub spec fn FileSystem.block_count(self) -> Size { @volume.disk.block_count }

// Some file borrows from this one.
pub spec fn FileSystem.is_a_base(self, name: Str) -> Bool {
  @ids.get(name) is some(id) and @volume.is_a_base(id)
}

// The free blocks, with any that this name has now, could hold a whole file of this size.
pub spec fn FileSystem.has_room(self, name: Str, size: Int) -> Bool {
  own = if @ids.get(name) is some(id) { @volume.files[id].blocks.size } else { 0 }
  size.ceil_div(@block_size()) <= @block_count() - @volume.disk.used + own
}

pub fn FileSystem.new(options: Options = Options {}) -> FileSystem {
  claim result.block_size() == options.block_size and result.max_depth() == options.max_depth
  claim result.block_count() == options.block_count
  claim every name: Text { result.saved(name) is none }

  var empty = Volume.new(options.block_size, options.block_count, options.max_depth)
  first = empty.add_empty_file()
  FileSystem { volume: empty, catalog: Catalog.new(), ids: Map(), name_of: Map(), spare: [first] }
}

// Starts an empty draft. Closing it creates the file, or replaces one that has this name.
pub fn FileSystem.create(self, name: Str) -> Draft {
  claim result.name == name and result.contents.is_empty() and result.needs_saving

  drafts.blank(name)
}

// Starts a draft from a file's contents.
pub fn FileSystem.open(self, name: Str) -> Draft fails Problem {
  claim never panics except ["deep recursion"]
  claim terminates
  claim fails == (@saved(name) is none)
  claim if succeeds {
    result.name == name and @saved(name) == result.contents and not result.needs_saving
  }

  drafts.of_file(name, @read(name))
}

// Saves a draft under its name, unless it was only opened and never edited. If this fails, the
// draft still has its contents, so you can make room and close it again.
pub fn FileSystem.close(edit self, draft: Draft) fails Problem {
  claim never panics except [Volume.blocks_needed, "deep recursion"]
  claim terminates
  claim never fails :missing(_)
  claim if fails { identical(self, old self) }
  claim if not draft.needs_saving { succeeds and identical(self, old self) }
  claim if (old self).saved(draft.name) == draft.contents { succeeds and identical(self, old self) }
  claim if succeeds and draft.needs_saving { @saved(draft.name) == draft.contents }
  claim @keeps_others(old self, draft.name)
  claim if not (old self).is_a_base(draft.name)
      and (old self).has_room(draft.name, draft.contents.size) {
    succeeds
  }

  if draft.needs_saving { @write(draft.name, draft.contents) }
}

// Creates a file, or replaces all of its contents. Any files that borrowed from it choose new
// bases. If it already has this text, nothing changes.
pub fn FileSystem.write(edit self, name: Str, contents: [u8]) fails Problem {
  claim never panics except [Volume.blocks_needed, "deep recursion"]
  claim terminates
  claim never fails :missing(_)
  claim if fails { identical(self, old self) }
  claim if succeeds { @saved(name) == contents }
  claim if (old self).saved(name) == contents { succeeds and identical(self, old self) }
  claim if not (old self).is_a_base(name) and (old self).has_room(name, contents.size) { succeeds }
  claim @keeps_others(old self, name)

  checksum = xxh.xxh64(contents)
  if @ids.get(name) is some(id) {
    if @checksums.get(name) == checksum and @volume.read_all(id) == contents { return }
    change(edit @volume, edit @catalog, id, contents)
    @checksums[name] = checksum
    return
  }

  id = @spare.last() else panic("there's always a spare file")
  change(edit @volume, edit @catalog, id, contents)
  @checksums[name] = checksum
  @ids[name] = id
  @name_of[id] = name
  @spare.pop()
  if @spare.is_empty() { @spare.push(@volume.add_empty_file()) }
  prove every other in 0..(old self).volume.files.size {
    @volume.text(other) == if other == id { contents } else { (old self).volume.text(other) }
  }
}

// Removes a file. Any files that borrowed from it choose new bases. They may then need more blocks
// than it frees, so this can fail with `disk_full`, though never for a file with no dependents.
pub fn FileSystem.delete(edit self, name: Str) fails Problem {
  claim never panics except [Volume.blocks_needed, "deep recursion"]
  claim terminates
  claim if fails { identical(self, old self) }
  claim if succeeds { @saved(name) is none }
  claim if not (old self).has(name) {
    fails :missing(_)
  } else {
    succeeds or ((old self).is_a_base(name) and fails :disk_full(_))
  }

  claim @keeps_others(old self, name)

  id = @id_of(name)
  change(edit @volume, edit @catalog, id, [])
  @ids.swap_remove(name)
  @checksums.swap_remove(name)
  @name_of.swap_remove(id)
  @spare.push(id)
}

// This isn't a method, since the names don't agree with the files until its caller has finished.
fn change(edit stored: Volume, edit listed: Catalog, id: FileId, contents: [u8]) fails Problem {
  proved require stored.is_sound()
    and id < stored.files.size
    and listed.lists_below(stored.files.size)
  claim never panics except [Volume.blocks_needed, "deep recursion"]
  claim terminates
  claim if fails {
    identical(stored, old stored) and identical(listed, old listed)
  }

  claim if not (old stored).is_a_base(id) and (old stored).has_room(id, contents.size) { succeeds }
  claim never fails :missing(_)
  claim listed.lists_below(stored.files.size)
  claim stored.is_sound() and stored.files.size == (old stored).files.size
  claim if succeeds {
    every other in 0..stored.files.size {
      stored.text(other) == planning.text_after(old stored, id, contents, other)
    }
  }

  // Making later copies cheap is never a reason to refuse this change.
  var plan = planning.plan_change(stored, listed, id, contents, :cheap_copies)
  if stored.blocks_needed(plan.placements) > stored.disk.block_count {
    plan = planning.plan_change(stored, listed, id, contents, :fewest_blocks)
  }

  stored.place_all(plan.placements, plan.depths) catch shortage { fail :disk_full(shortage) }
  for listing in plan.listings { listed.set(listing.id, listing.held, listing.sketch) }
}

pub fn FileSystem.read(self, name: Str) -> List<u8> fails Problem {
  claim never panics except ["deep recursion"]
  claim terminates
  claim if @saved(name) is some(text) { succeeds and result == text } else { fails :missing(_) }

  @volume.read_all(@id_of(name))
}

// Reads `size` bytes starting at `at`, or fewer if the file ends first.
pub fn FileSystem.read_range(self, name: Str, at: Size, size: Size) -> List<u8> fails Problem {
  claim never panics except ["deep recursion"]
  claim terminates
  claim if @saved(name) is some(text) {
    succeeds and result == text[min(at, text.size)..min(at + size, text.size)]
  } else {
    fails :missing(_)
  }

  id = @id_of(name)
  end = @volume.files[id].size
  @volume.read(id, min(at, end), min(at + size, end))
}

// Makes the same read as `read_range`, and reports what it took.
pub fn FileSystem.read_cost(self, name: Str, at: Size, size: Size) -> ReadCost fails Problem {
  claim never panics except ["deep recursion"]
  claim terminates
  claim if @has(name) { succeeds and result.links <= @max_depth() } else { fails :missing(_) }

  id = @id_of(name)
  end = @volume.files[id].size
  @volume.read_cost(id, min(at, end), min(at + size, end))
}

pub fn FileSystem.info(self, name: Str) -> Info fails Problem {
  claim never panics
  claim if @saved(name) is some(text) {
    succeeds and result.size == text.size
  } else {
    fails :missing(_)
  }

  claim if succeeds { result.depth <= @max_depth() }
  claim if succeeds and result.base is not none {
    result.blocks <= result.size.ceil_div(@block_size()) - 1
  }

  id = @id_of(name)
  Info {
    size: @volume.files[id].size,
    blocks: @volume.files[id].blocks.size,
    base: @volume.chains.base(id).map(base => copy @name_of[base]),
    depth: @volume.chains.depth(id),
  }
}

pub fn FileSystem.has(self, name: Str) -> Bool {
  claim result == (@saved(name) is not none)

  @ids.has(name)
}

// Every file's name, sorted by its bytes.
pub fn FileSystem.names(self) -> List<Text> {
  claim every name: Text { result.has(name) == (@saved(name) is not none) }

  @ids.keys().sorted()
}

pub fn FileSystem.block_size(self) -> BlockSize { @volume.disk.block_size }

pub fn FileSystem.max_depth(self) -> MaxDepth { @volume.chains.max_depth }

pub fn FileSystem.used_blocks(self) -> Size {
  claim result == @volume.files.sum(file => file.blocks.size) and result <= @block_count()
  claim if @names().is_empty() { result == 0 }

  @volume.disk.used
}

fn FileSystem.id_of(self, name: Str) -> FileId fails Problem {
  @ids.get(name) else fail :missing(name)
}
