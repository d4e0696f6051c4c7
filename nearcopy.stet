// A file system on simulated blocks, which stores a file that resembles another as its differences.

pub module

part proofs/nearcopy

import xxh
import ./catalog { Catalog }
import ./chains { FileId }
import ./differences
import ./disk
import ./drafts { Revision }
import ./images { Entry, Image }
import ./loading
import ./planning
import ./volume { Volume }

pub type BlockSize = disk.BlockSize
pub type Draft = drafts.Draft
pub type MaxDepth = chains.MaxDepth
pub type PastEnd = drafts.PastEnd
pub type ReadCost = volume.ReadCost
pub type Shortage = volume.Shortage

pub data Options {
  block_size: BlockSize = 4096,
  // The disk's capacity. By default, only memory limits it.
  block_count: Size = 1 << 56,
  // The most links that a read may have to follow. With 0, every file is stored whole.
  max_depth: MaxDepth = 3,
}

pub type Problem = missing(Text) | conflict(Text) | disk_full(Shortage) | bad_image(Text)

Problem is Shown {
  fn text(self) -> Text {
    match self {
      :missing(name) => "there's no file named {name}"
      :conflict(name) => "{name} has changed since this draft was opened or last saved"
      :disk_full(shortage) =>
        "the files would need {shortage.needed} blocks, and block_count is {shortage.block_count}"
      :bad_image(reason) => "the image can't be loaded: {reason}"
    }
  }
}

// How a file is stored. `depth` counts the links from it to a file that's stored whole.
pub data Info { size: Size, blocks: Size, base: Text?, depth: Size }

pub type FileSystem {
  volume: Volume,
  catalog: Catalog,
  ids: Map<Text, FileId>,
  name_of: Map<FileId, Text>,
  revisions: Map<Text, Revision> = Map(),
  // The number of the latest revision of any file, even one that has been deleted.
  last_number: Int = 0,
  // Empty files with no name. There's always one, so that a new file is just an edit of it.
  spare: List<FileId>,
}
  claim @volume.is_sound() and @catalog.lists_below(@volume.files.size)
  // Names and ids agree, and each file is either named or spare.
  claim every name, id in @ids { id < @volume.files.size and @name_of.get(id) == name }
  claim every id, name in @name_of { @ids.get(name) == id }
  claim every id in 0..@volume.files.size { @name_of.has(id) != @spare.has(id) }
  claim not @spare.is_empty() and @spare.all_distinct(id => id)
  claim every id in @spare { id < @volume.files.size and @volume.text(id).is_empty() }
  // Each file has a revision, with the checksum of its present text.
  claim every name, revision in @revisions { @ids.has(name) and revision.number <= @last_number }
  claim every name, id in @ids {
    @revisions.get(name) is some(revision)
      and revision.checksum == xxh.xxh64_spec(@volume.text(id), 0)
  }
  claim @last_number >= 0 and every _, revision in @revisions { revision.number >= 0 }
  claim every method { @follows(old self) }
  claim every method {
    @block_size() == (old self).block_size() and @block_count() == (old self).block_count()
  }
  claim every method except [set_max_depth] { @max_depth() == (old self).max_depth() }

// What was last saved under a name, or none if there's no such file. The claims on `write` and
// `delete` say how that changes, and those on the reads say that they return it.
pub spec fn FileSystem.saved(self, name: Str) -> [u8]? { @volume.text(try @ids.get(name)) }

pub spec fn FileSystem.keeps_others(self, before: FileSystem, name: Str) -> Bool {
  every other: Text {
    other == name
      or (@saved(other) == before.saved(other)
        and @revisions.get(other) == before.revisions.get(other))
  }
}

// This could be a later state of that disk: each file is either as it was, or has a newer revision
// than any that the disk had then.
pub spec fn FileSystem.follows(self, earlier: FileSystem) -> Bool {
  earlier.last_number <= @last_number and every name, revision in @revisions {
    revision.number > earlier.last_number
      or (earlier.revisions.get(name) == revision and earlier.saved(name) == @saved(name))
  }
}

// The draft has seen its file as it is now, or has seen that there's none.
pub spec fn FileSystem.is_seen_by(self, draft: Draft) -> Bool {
  draft.seen == @revisions.get(draft.name)
}

// Saving the draft would replace a different text, which it hasn't seen.
pub spec fn FileSystem.conflicts_with(self, draft: Draft) -> Bool {
  @saved(draft.name) is some(text) and text != draft.contents and not @is_seen_by(draft)
}

pub spec fn FileSystem.block_count(self) -> Size { @volume.disk.block_count }

// Some file borrows from this one.
pub spec fn FileSystem.is_a_base(self, name: Str) -> Bool {
  @ids.get(name) is some(id) and @volume.is_a_base(id)
}

// The free blocks, with any that this name has now, could hold a whole file of this size.
pub spec fn FileSystem.has_room(self, name: Str, size: Int) -> Bool {
  own = if @ids.get(name) is some(id) { @volume.files[id].blocks.size } else { 0 }
  size.ceil_div(@block_size()) <= @block_count() - @volume.disk.used + own
}

// The disk could hold every file that's deeper than this whole, beside the others as they are.
pub spec fn FileSystem.has_room_within(self, max_depth: MaxDepth) -> Bool {
  @volume.has_room_within(max_depth)
}

pub spec fn FileSystem.depth(self, name: Str) -> Int {
  if @ids.get(name) is some(id) { @volume.chains.links_above(id) } else { 0 }
}

// These bytes are an image of this disk: they have its options and its files, and nothing else.
pub spec fn FileSystem.has_image(self, bytes: [u8]) -> Bool {
  any image: Image {
    images.is_encoding(bytes, image)
      and image.is_valid()
      and image.block_count == @block_count()
      and @is_described_by(image)
  }
}

spec fn FileSystem.is_described_by(self, image: Image) -> Bool {
  image.block_size == @block_size()
    and image.max_depth == @max_depth()
    and image.last_number == @number_in_image(@last_number)
    and (every name, _ in @ids {
      any entry in image.entries { entry.name == name }
    })
    and every entry in image.entries { @has_entry(entry, image.entries) }
}

spec fn FileSystem.has_entry(self, entry: Entry, entries: [Entry]) -> Bool {
  id = @ids.get(entry.name) else return false
  revision = @revisions.get(entry.name) else return false
  file = @volume.files[id]
  entry.number == @number_in_image(revision.number)
    and entry.size == file.size
    and entry.bytes == file.meaning.bytes
    and entry.layout() == file.layout
    and if entry.base() is some(base) {
      base < entries.size and @ids.get(entries[base].name) == @volume.chains.base(id)
    }
}

// The two disks have the same files, each with the same text, base, stored bytes and number of
// blocks. Drafts can't tell them apart, unless the original has counted more than 2^56 saves.
pub spec fn FileSystem.is_copy_of(self, original: FileSystem) -> Bool {
  @block_size() == original.block_size()
    and @max_depth() == original.max_depth()
    and (every name: Text {
      @saved(name) == original.saved(name) and @stores_like(original, name)
    })
    and if original.last_number <= Size.largest() {
      @last_number == original.last_number
        and every name: Text { @revisions.get(name) == original.revisions.get(name) }
    }
}

spec fn FileSystem.stores_like(self, other: FileSystem, name: Str) -> Bool {
  id = @ids.get(name) else return not other.ids.has(name)
  other_id = other.ids.get(name) else return false
  file = @volume.files[id]
  other_file = other.volume.files[other_id]
  file.meaning.bytes == other_file.meaning.bytes
    and file.layout == other_file.layout
    and file.blocks.size == other_file.blocks.size
    and @base_name(id) == other.base_name(other_id)
}

spec fn FileSystem.base_name(self, id: FileId) -> Text? {
  if id < @volume.files.size { @name_of.get(try @volume.chains.base(id)) } else { none }
}

pub fn FileSystem.new(options: Options = Options {}) -> FileSystem {
  claim result.block_size() == options.block_size and result.max_depth() == options.max_depth
  claim result.block_count() == options.block_count
  claim every name: Text { result.saved(name) is none }

  var empty = Volume.new(options.block_size, options.block_count, options.max_depth)
  first = empty.add_empty_file()
  FileSystem { volume: empty, catalog: Catalog.new(), ids: Map(), name_of: Map(), spare: [first] }
}

// Starts an empty draft. Closing it creates the file, or replaces the one that has this name now.
pub fn FileSystem.create(self, name: Str) -> Draft {
  claim result.name == name and result.contents.is_empty() and result.needs_saving
  claim @is_seen_by(result)

  drafts.blank(name, @revisions.get(name))
}

// Starts a draft from a file's contents.
pub fn FileSystem.open(self, name: Str) -> Draft fails Problem {
  claim never panics except ["deep recursion"]
  claim terminates
  claim fails == (@saved(name) is none)
  claim if succeeds {
    result.name == name and @saved(name) == result.contents and not result.needs_saving
  }

  claim if succeeds { @is_seen_by(result) }

  drafts.of_file(name, @read(name), @revisions[name])
}

// Saves a draft under its name, if it has been edited since it was opened or last saved. This fails
// with `conflict` rather than replace a different text that the draft hasn't seen. A draft that's
// refused keeps its contents, so you can `write` them, or make room and close it again.
pub fn FileSystem.close(edit self, edit draft: Draft) fails Problem {
  spec name = (old draft).name
  spec contents = (old draft).contents
  spec is_edited = (old draft).needs_saving
  spec is_late = is_edited and (old self).conflicts_with(old draft)

  claim never panics except [Volume.blocks_needed, out_of_numbers, "deep recursion"]
  claim terminates
  claim draft.name == name and draft.contents == contents
  claim if is_late {
    fails :conflict(file) and file == name
  } else {
    succeeds or fails :disk_full(_)
  }

  claim if fails or not is_edited { identical(self, old self) and identical(draft, old draft) }
  claim if not is_edited { succeeds }
  claim if (old self).saved(name) == contents { succeeds and identical(self, old self) }
  claim if succeeds and is_edited {
    @saved(name) == contents and @is_seen_by(draft) and not draft.needs_saving
  }

  claim @keeps_others(old self, name)
  claim if not is_late
      and not (old self).is_a_base(name)
      and (old self).has_room(name, contents.size) {
    succeeds
  }

  if not draft.needs_saving { return }
  is_behind = @revisions.get(draft.name) is some(latest) and draft.seen != latest
  if is_behind and @read(draft.name) != draft.contents { fail :conflict(draft.name) }
  @write(draft.name, draft.contents)
  drafts.mark_saved(edit draft, @revisions[draft.name])
}

// Creates a file, or replaces all of its contents, whoever wrote them. Any files that borrowed from
// it choose new bases. If it already has this text, nothing changes.
pub fn FileSystem.write(edit self, name: Str, contents: [u8]) fails Problem {
  claim never panics except [Volume.blocks_needed, out_of_numbers, "deep recursion"]
  claim terminates
  claim succeeds or fails :disk_full(_)
  claim if fails { identical(self, old self) }
  claim if succeeds { @saved(name) == contents }
  claim if (old self).saved(name) == contents { succeeds and identical(self, old self) }
  claim if not (old self).is_a_base(name) and (old self).has_room(name, contents.size) { succeeds }
  claim @keeps_others(old self, name)

  // The checksum spares an ordinary save from reading the old text through its chain.
  checksum = xxh.xxh64(contents)
  if @revisions.get(name)?.checksum == checksum and @read(name) == contents { return }

  number = @last_number.checked_add(1) else out_of_numbers()
  if @ids.get(name) is some(id) {
    change(edit @volume, edit @catalog, id, contents)
  } else {
    id = @spare.last() else panic("there's always a spare file")
    change(edit @volume, edit @catalog, id, contents)
    @ids[name] = id
    @name_of[id] = name
    @spare.pop()
    if @spare.is_empty() { @spare.push(@volume.add_empty_file()) }
    prove every other in 0..(old self).volume.files.size {
      @volume.text(other) == if other == id { contents } else { (old self).volume.text(other) }
    }
  }

  @revisions[name] = Revision { number, checksum }
  @last_number = number
}

// At a billion saves a second, it would take 292 years to get here.
fn out_of_numbers() -> never { panic("the disk has run out of revision numbers") }

// Removes a file. Any files that borrowed from it choose new bases. They may then need more blocks
// than it frees, so this can fail with `disk_full`, though never for a file with no dependents.
pub fn FileSystem.delete(edit self, name: Str) fails Problem {
  claim never panics except [Volume.blocks_needed, "deep recursion"]
  claim terminates
  claim if fails { identical(self, old self) }
  claim if succeeds { @saved(name) is none }
  claim if not (old self).has(name) {
    fails :missing(_)
  } else {
    succeeds or ((old self).is_a_base(name) and fails :disk_full(_))
  }

  claim @keeps_others(old self, name)

  id = @id_of(name)
  change(edit @volume, edit @catalog, id, [])
  @ids.swap_remove(name)
  @revisions.swap_remove(name)
  @name_of.swap_remove(id)
  @spare.push(id)
}

// This isn't a method, since the names don't agree with the files until its caller has finished.
fn change(edit stored: Volume, edit listed: Catalog, id: FileId, contents: [u8]) fails Problem {
  proved require stored.is_sound()
    and id < stored.files.size
    and listed.lists_below(stored.files.size)
  claim never panics except [Volume.blocks_needed, "deep recursion"]
  claim terminates
  claim if fails {
    identical(stored, old stored) and identical(listed, old listed)
  }

  claim if not (old stored).is_a_base(id) and (old stored).has_room(id, contents.size) { succeeds }
  claim succeeds or fails :disk_full(_)
  claim listed.lists_below(stored.files.size)
  claim stored.is_sound() and stored.files.size == (old stored).files.size
  claim if succeeds {
    every other in 0..stored.files.size {
      stored.text(other) == planning.text_after(old stored, id, contents, other)
    }
  }

  // Making later copies cheap is never a reason to refuse this change.
  var plan = planning.plan_change(stored, listed, id, contents, :cheap_copies)
  if stored.blocks_needed(plan.placements) > stored.disk.block_count {
    plan = planning.plan_change(stored, listed, id, contents, :fewest_blocks)
  }

  stored.place_all(plan.placements, plan.depths) catch shortage { fail :disk_full(shortage) }
  proof planning.applied_plan_is_sound(old stored, stored, plan, id, contents)
  for listing in plan.listings { listed.enter(listing) }
}

// Gives the disk a new greatest depth. Any files that are deeper choose new bases, and the rest
// stay stored as they are. Those that move may need more blocks, so this can fail with `disk_full`.
pub fn FileSystem.set_max_depth(edit self, max_depth: MaxDepth) fails Problem {
  claim never panics except [Volume.blocks_needed, planning.add_blocks, "deep recursion"]
  claim terminates
  claim if succeeds { @max_depth() == max_depth } else { fails :disk_full(_) }
  claim if fails or max_depth == (old self).max_depth() { identical(self, old self) }
  claim if max_depth >= (old self).max_depth() or (old self).has_room_within(max_depth) { succeeds }
  claim every name: Text { @saved(name) == (old self).saved(name) }

  // It isn't a save, so no draft can tell that it happened.
  claim identical(@revisions, old @revisions) and @last_number == old @last_number
  claim every draft: Draft { @conflicts_with(draft) == (old self).conflicts_with(draft) }

  claim every name: Text {
    if max_depth >= (old self).max_depth() or (old self).depth(name) <= max_depth {
      @stores_like(old self, name)
    }
  }

  if max_depth == @max_depth() { return }
  oldest_first = @oldest_first()
  change_depth(edit @volume, edit @catalog, oldest_first, max_depth)
}

// Every id, in the order that the texts were saved. The spare ones are at the start.
fn FileSystem.oldest_first(self) -> List<FileId> {
  claim never panics
  claim planning.has_each_file(result, @volume)

  var numbers = List.filled(@volume.files.size, 0)
  for name, id in @ids { numbers[id] = @revisions[name].number }
  List<FileId>.filled_by(numbers.size, id => id).sorted_by(id => numbers[id])
}

fn change_depth(
  edit stored: Volume,
  edit listed: Catalog,
  oldest_first: [FileId],
  max_depth: MaxDepth,
) fails Problem {
  proved require stored.is_sound() and planning.has_each_file(oldest_first, stored)
  claim never panics except [Volume.blocks_needed, planning.add_blocks, "deep recursion"]
  claim terminates
  claim if fails {
    identical(stored, old stored) and identical(listed, old listed)
  }

  claim if succeeds {
    stored.chains.max_depth == max_depth and listed.lists_below(stored.files.size)
  } else {
    fails :disk_full(_)
  }

  claim if (old stored).is_within(max_depth) or (old stored).has_room_within(max_depth) { succeeds }
  claim stored.is_sound() and stored.files.size == (old stored).files.size
  claim every id in 0..stored.files.size { stored.text(id) == (old stored).text(id) }
  claim every id in 0..stored.files.size {
    if (old stored).chains.links_above(id) <= max_depth { stored.keeps(old stored, id) }
  }

  var kept = listed.for_max_depth(stored.chains, oldest_first, max_depth)

  // Either aim can take fewer blocks in all, so a refusal has the smaller of their two numbers.
  plan = planning.plan_max_depth(stored, kept, oldest_first, max_depth, :cheap_copies) catch first {
    planning.plan_max_depth(stored, kept, oldest_first, max_depth, :fewest_blocks) catch second {
      fail :disk_full(if first.needed < second.needed { first } else { second })
    }
  }

  stored.place_all(plan.placements, plan.depths) catch shortage { fail :disk_full(shortage) }
  proof planning.applied_plan_is_sound(old stored, stored, plan, none, [])
  stored.set_max_depth(max_depth, plan.depths)
  for listing in plan.listings { kept.enter(listing) }
  listed = kept
}

pub fn FileSystem.read(self, name: Str) -> List<u8> fails Problem {
  claim never panics except ["deep recursion"]
  claim terminates
  claim if @saved(name) is some(text) { succeeds and result == text } else { fails :missing(_) }

  @volume.read_all(@id_of(name))
}

// Reads `size` bytes starting at `at`, or fewer if the file ends first.
pub fn FileSystem.read_range(self, name: Str, at: Size, size: Size) -> List<u8> fails Problem {
  claim never panics except ["deep recursion"]
  claim terminates
  claim if @saved(name) is some(text) {
    succeeds and result == text[min(at, text.size)..min(at + size, text.size)]
  } else {
    fails :missing(_)
  }

  id = @id_of(name)
  end = @volume.files[id].size
  @volume.read(id, min(at, end), min(at + size, end))
}

// Makes the same read as `read_range`, and reports what it took.
pub fn FileSystem.read_cost(self, name: Str, at: Size, size: Size) -> ReadCost fails Problem {
  claim never panics except ["deep recursion"]
  claim terminates
  claim if @has(name) { succeeds and result.links <= @max_depth() } else { fails :missing(_) }

  id = @id_of(name)
  end = @volume.files[id].size
  @volume.read_cost(id, min(at, end), min(at + size, end))
}

pub fn FileSystem.info(self, name: Str) -> Info fails Problem {
  claim never panics
  claim if @saved(name) is some(text) {
    succeeds and result.size == text.size
  } else {
    fails :missing(_)
  }

  claim if succeeds { result.depth <= @max_depth() }
  claim if succeeds and result.base is not none {
    result.blocks <= result.size.ceil_div(@block_size()) - 1
  }

  id = @id_of(name)
  Info {
    size: @volume.files[id].size,
    blocks: @volume.files[id].blocks.size,
    base: @volume.chains.base(id).map(base => copy @name_of[base]),
    depth: @volume.chains.depth(id),
  }
}

pub fn FileSystem.has(self, name: Str) -> Bool {
  claim result == (@saved(name) is not none)

  @ids.has(name)
}

// Every file's name, sorted by its bytes.
pub fn FileSystem.names(self) -> List<Text> {
  claim every name: Text { result.has(name) == (@saved(name) is not none) }

  @ids.keys().sorted()
}

pub fn FileSystem.block_size(self) -> BlockSize { @volume.disk.block_size }

pub fn FileSystem.max_depth(self) -> MaxDepth { @volume.chains.max_depth }

pub fn FileSystem.used_blocks(self) -> Size {
  claim result == @volume.files.sum(file => file.blocks.size) and result <= @block_count()
  claim if @names().is_empty() { result == 0 }

  @volume.disk.used
}

// Turns the disk into bytes, from which `load` makes another like it. They have nothing of any
// draft, or of what was deleted or replaced. FORMAT.md describes them.
pub fn FileSystem.image(self) -> List<u8> {
  claim never panics
  claim terminates
  claim @has_image(result)
  claim result.size <= @used_blocks() * @block_size() + 68 + @names().sum(name => name.size + 56)

  // The files go in the order of their names, since their ids would show where others were deleted.
  names = @names()
  stored = names.map(name => @volume.stored_bytes(@ids[name]))
  image = @describe(names, stored)
  proof description_is_valid(self, image)
  proof images.size_is_bounded(image.entries, names, image.block_size)
  images.encode(image)
}

// Makes a separate disk from an image, with each file stored as it was. It has the image's
// capacity, unless you give another. Any bytes are safe to load, if their files fit in memory.
pub fn FileSystem.load(image: [u8], block_count: Size? = none) -> FileSystem fails Problem {
  claim never panics except ["deep recursion"]
  claim terminates
  claim succeeds or fails :bad_image(_) or fails :disk_full(_)
  claim if succeeds { result.last_number <= Size.largest() }
  claim if not images.is_intact(image) { fails :bad_image(_) }
  claim every original: FileSystem {
    if original.has_image(image) {
      capacity = block_count else original.block_count()
      if original.volume.disk.used <= capacity {
        succeeds and result.is_copy_of(original) and result.block_count() == capacity
      } else {
        fails :disk_full(shortage)
          and shortage.needed == original.volume.disk.used
          and shortage.block_count == capacity
      }
    }
  }

  described = images.decode(image) catch e { fail :bad_image(e.reason) }
  needed = described.check() catch e { fail :bad_image(e.reason) }
  prove every original: FileSystem {
    if original.is_described_by(described) { original.volume.disk.used == needed }
  } by {
    blocks_add_up(original, described)
  }

  capacity = block_count else described.block_count
  if needed > capacity { fail :disk_full(Shortage { needed, block_count: capacity }) }
  loaded = from_image(described, capacity)
  prove every original: FileSystem {
    if original.is_described_by(described) { loaded.is_copy_of(original) }
  } by {
    one_image_means_one_disk(loaded, original, described)
  }

  loaded
}

fn from_image(image: Image, block_count: Size) -> FileSystem {
  proved require image.is_valid() and image.blocks() <= block_count
  claim never panics except ["deep recursion"]
  claim result.is_described_by(image) and result.block_count() == block_count
  claim result.last_number == image.last_number

  proof images.names_rise(image, image.entries.size)
  var loaded = loading.restore(image, block_count)
  var ids = Map<Text, FileId>(), name_of = Map<FileId, Text>(), revisions = Map<Text, Revision>()
  for id, entry in image.entries {
    invariant every name, done in ids { done < id and image.entries[done].name == name }
    invariant every done, name in name_of { done < id and image.entries[done].name == name }
    invariant every name, _ in revisions { ids.has(name) }
    invariant every done in 0..id {
      ids.get(image.entries[done].name) == done
        and name_of.has(done)
        and revisions.get(image.entries[done].name) is some(revision)
        and revision.number == image.entries[done].number
        and revision.checksum == loaded.checksums[done]
    }

    ids[entry.name] = id
    name_of[id] = entry.name
    revisions[entry.name] = Revision { number: entry.number, checksum: loaded.checksums[id] }
  }

  spare = loaded.stored.add_empty_file()
  FileSystem {
    volume: loaded.stored,
    catalog: loaded.listed,
    ids,
    name_of,
    revisions,
    last_number: image.last_number,
    spare: [spare],
  }
}

fn FileSystem.describe(self, names: [Text], stored: [List<u8>]) -> Image {
  proved require names.size == stored.size and names.all_distinct(name => name)
  proved require every name, _ in @ids { names.has(name) }
  proved require every at, name in names {
    @ids.get(name) is some(id) and stored[at] == @volume.files[id].meaning.bytes
  }

  claim never panics
  claim @is_described_by(result) and result.block_count == @block_count()
  claim result.entries.size == names.size
    and every at, name in names { result.entries[at].name == name }

  var positions = List<Size>.filled(@volume.files.size, 0)
  for position, name in names {
    invariant positions.size == @volume.files.size
    invariant every done in 0..position { positions[@ids[names[done]]] == done }

    positions[@ids[name]] = position
  }

  prove every id in 0..@volume.files.size {
    if @volume.chains.base(id) is some(base) { @name_of.has(base) }
  } by {
    volume.stored_bytes_make_text(@volume, id)
  }

  prove every id, name in @name_of { positions[id] < names.size and names[positions[id]] == name }

  Image {
    block_size: @block_size(),
    block_count: @volume.disk.block_count,
    max_depth: @max_depth(),
    last_number: @number_in_image(@last_number),
    entries: List.filled_by(names.size, at => @entry(names[at], stored[at], positions)),
  }
}

fn FileSystem.entry(self, name: Str, bytes: [u8], positions: [Size]) -> Entry {
  proved require @ids.has(name) and positions.size == @volume.files.size
  claim never panics
  claim result.name == name and result.bytes == bytes
  claim result.number == @number_in_image(@revisions[name].number)
  claim result.size == @volume.files[@ids[name]].size
    and result.layout() == @volume.files[@ids[name]].layout
  claim result.base() == @volume.chains.base(@ids[name]).map(base => positions[base])

  id = @ids[name]
  Entry {
    name,
    number: @number_in_image(@revisions[name].number),
    size: @volume.files[id].size,
    form: match @volume.form(id) {
      :whole => :whole
      :differences(base, layout) => :differences(positions[base], layout)
    },
    bytes,
  }
}

// An image's numbers stop at 2^56, so that a forged one can't leave its disk about to run out. But
// that disk can then pass 2^56, and its own image has to load, so there the count starts again.
fn FileSystem.number_in_image(self, number: Int) -> Size {
  if @last_number <= Size.largest() { number } else { 0 }
}

fn FileSystem.id_of(self, name: Str) -> FileId fails Problem {
  @ids.get(name) else fail :missing(name)
}

// The disk after each call follows the one before it, and so it follows all the earlier ones.
pub proof fn follows_all_earlier(first: FileSystem, second: FileSystem, third: FileSystem) {
  require second.follows(first) and third.follows(second)
  claim third.follows(first)
}

// The rule itself, with no word of revisions: if a close may replace a file's text, then the file
// has had the text that the draft saw at every moment since.
pub proof fn only_seen_text_is_replaced(
  draft: Draft,
  at_first: FileSystem,
  meanwhile: FileSystem,
  at_close: FileSystem,
) {
  spec replaced = at_close.saved(draft.name)

  require at_first.is_seen_by(draft) and meanwhile.follows(at_first) and at_close.follows(meanwhile)
  require replaced is not none and replaced != draft.contents and not at_close.conflicts_with(draft)

  claim at_first.saved(draft.name) == replaced and meanwhile.saved(draft.name) == replaced
}

// The rule itself: a disk's image always loads, and gives back its files as they were stored.
pub proof fn every_image_loads(original: FileSystem) {
  claim FileSystem.load(original.image()) returns loaded
    and loaded.is_copy_of(original)
    and loaded.block_count() == original.block_count()
}

// To a draft, the loaded disk is a later state of the original, with the same conflicts. So
// `only_seen_text_is_replaced` holds across an image too.
pub proof fn drafts_carry_on(original: FileSystem, loaded: FileSystem, draft: Draft) {
  require loaded.is_copy_of(original) and original.last_number <= Size.largest()
  claim loaded.follows(original) and loaded.conflicts_with(draft) == original.conflicts_with(draft)
}
