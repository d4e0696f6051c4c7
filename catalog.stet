// Keeps the files' listings, and looks files up by a key or by a checksum. Each key has a doubly
// linked ring of the files that hold it, so that adding or removing one costs the same however many
// others share its text.

import ./chains { Chains, FileId, MaxDepth }
import ./fingerprints { Sketch }
import ./listings { Key, Listing }
import ./twins { Group, Twins }

// A lookup stops after this many holders, or a letterhead that's in every file would make each save
// visit the whole disk.
const holders_per_lookup = 16

// `newer` and `older` are positions in `Catalog.entries`. The oldest entry comes after the newest.
type Entry { key: Key, file: FileId, newer: Size, older: Size }

pub type Catalog {
  entries: List<Entry>,
  vacant: List<Size>,
  newest: Map<Key, Size>,
  entries_of: Map<FileId, List<Size>>,
  sketches: Map<FileId, Sketch>,
  twins: Twins = Twins.new(),
}
  // Every stored position is in range. That the lists are in order is only tested.
  claim every entry in @entries { entry.newer < @entries.size and entry.older < @entries.size }
  claim every position in @vacant { position < @entries.size }
  claim every _, position in @newest { position < @entries.size }
  claim every _, positions in @entries_of {
    every position in positions { position < @entries.size }
  }

// It has never listed a file whose id is `count` or more.
pub spec fn Catalog.lists_below(self, count: Int) -> Bool {
  @twins.lists_below(count) and every entry in @entries { entry.file < count }
}

pub fn Catalog.new() -> Catalog {
  Catalog { entries: [], vacant: [], newest: Map(), entries_of: Map(), sketches: Map() }
}

// Replaces all that the catalog has for a file.
pub fn Catalog.enter(edit self, listing: Listing) {
  claim never panics
  claim every count: Size {
    if listing.id < count and (old self).lists_below(count) { @lists_below(count) }
  }

  file = listing.id
  @twins.set(file, listing.tag)
  if @entries_of.swap_remove(file) is some(positions) {
    for position in positions { @remove(position) }
  }

  @sketches.swap_remove(file)
  if listing.own.is_empty() { return }
  @sketches[file] = listing.sketch
  positions = @add_keys(listing)
  @entries_of[file] = positions
}

// What was last entered for a file. One with no fingerprints of its own has lost its sketch.
pub fn Catalog.listing(self, file: FileId) -> Listing {
  claim never panics
  claim result.id == file

  positions: [Size] = @entries_of.get(file) else []
  keys = positions.map(position => @entries[position].key)
  Listing.from_keys(file, keys, @sketches.get(file) else Sketch.of([]), @twins.tag(file))
}

// The catalog for another max_depth, which changes which files are dead ends. It leaves out those
// that are too deep, since they'll be listed as they're placed.
pub fn Catalog.for_max_depth(
  self,
  links: Chains,
  oldest_first: [FileId],
  max_depth: MaxDepth,
) -> Catalog {
  proved require every id in oldest_first { id < links.size() }
  claim never panics
  claim result.lists_below(links.size())

  var kept = Catalog.new()
  for id in oldest_first {
    depth = links.depth(id)
    if depth <= max_depth {
      kept.enter(Listing { ..@listing(id), is_dead_end: depth == max_depth })
    }
  }

  kept
}

// The groups of files that have this checksum, without the file `left_out`.
pub fn Catalog.twin_groups(self, checksum: u64, left_out: FileId?) -> List<Group> {
  @twins.groups(checksum, left_out)
}

// Visits the files that were most recently listed under a key, newest first. But files tend to be
// changed in order, so if `changed` is one of those, its neighbors may be next, and this visits the
// oldest holders instead.
pub fn Catalog.each_holder(self, key: Key, changed: FileId?, visit: fn(FileId)) {
  newest = @newest.get(key) else return
  var is_near = false
  if changed is not none {
    @walk(newest, false, file => if changed == file { is_near = true })
  }

  @walk(if is_near { @entries[newest].newer } else { newest }, is_near, visit)
}

fn Catalog.walk(self, start: Size, is_oldest_first: Bool, visit: fn(FileId)) {
  var position = start
  for _ in 0..holders_per_lookup {
    entry = @entries[position]
    visit(entry.file)
    position = if is_oldest_first { entry.newer } else { entry.older }
    if position == start { return }
  }
}

// How many fingerprints a file has in common with this sketch. One that isn't listed has none.
pub fn Catalog.count_shared(self, file: FileId, sketch: Sketch) -> Size {
  if @sketches.get(file) is some(listed) { listed.count_shared(sketch) } else { 0 }
}

fn Catalog.add_keys(edit self, listing: Listing) -> List<Size> {
  claim never panics
  claim every position in result { position < @entries.size }
  claim every count: Size {
    if listing.id < count and (old self).lists_below(count) { @lists_below(count) }
  }

  var positions = List<Size>()
  positions.reserve_exact(listing.own.size)
  for fingerprint in listing.own { positions.push(@add(listing.key(fingerprint), listing.id)) }

  positions
}

fn Catalog.add(edit self, key: Key, file: FileId) -> Size {
  claim never panics
  claim result < @entries.size and old @entries.size <= @entries.size
  claim every count: Size {
    if file < count and (old self).lists_below(count) { @lists_below(count) }
  }

  position = @vacant.pop() else @entries.size
  var entry = Entry { key, file, newer: position, older: position }
  if @newest.put(key, position) is some(older) {
    entry.older = older
    entry.newer = replace(edit @entries[older].newer, position)
    @entries[entry.newer].older = position
  }

  if position == @entries.size { @entries.push(entry) } else { @entries[position] = entry }
  position
}

fn Catalog.remove(edit self, position: Size) {
  proved require position < @entries.size
  claim never panics
  claim @entries.size == old @entries.size
  claim every count: Size {
    if (old self).lists_below(count) { @lists_below(count) }
  }

  entry = @entries[position]
  @entries[entry.older].newer = entry.newer
  @entries[entry.newer].older = entry.older
  if entry.older == position {
    @newest.swap_remove(entry.key)
  } else if @newest.get(entry.key) == position {
    @newest[entry.key] = entry.older
  }

  @vacant.push(position)
}
