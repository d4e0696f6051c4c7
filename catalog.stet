// Looks up the files that hold a fingerprint. Each fingerprint has a doubly linked ring of them, so
// that adding or removing a file costs the same however many others share its text.

import ./chains { FileId }
import ./fingerprints { Fingerprint, Sketch }
import ./twins { Twins }

// A lookup stops after this many holders, or a letterhead that's in every file would make each save
// visit the whole disk.
const holders_per_lookup = 16

// `newer` and `older` are positions in `Catalog.entries`. The oldest entry comes after the newest.
type Entry { fingerprint: Fingerprint, file: FileId, newer: Size, older: Size }

pub type Catalog {
  entries: List<Entry>,
  vacant: List<Size>,
  newest: Map<Fingerprint, Size>,
  entries_of: Map<FileId, List<Size>>,
  sketches: Map<FileId, Sketch>,
  pub twins: Twins = Twins.new(),
}
  // Every stored position is in range. That the lists are in order is only tested.
  claim every entry in @entries { entry.newer < @entries.size and entry.older < @entries.size }
  claim every position in @vacant { position < @entries.size }
  claim every _, position in @newest { position < @entries.size }
  claim every _, positions in @entries_of {
    every position in positions { position < @entries.size }
  }

// It has never listed a file whose id is `count` or more.
pub spec fn Catalog.lists_below(self, count: Int) -> Bool {
  @twins.lists_below(count) and every entry in @entries { entry.file < count }
}

pub fn Catalog.new() -> Catalog {
  Catalog { entries: [], vacant: [], newest: Map(), entries_of: Map(), sketches: Map() }
}

// Replaces the fingerprints that a file is listed under, and the sketch of its whole text.
pub fn Catalog.set(edit self, file: FileId, held: [Fingerprint], sketch: Sketch) {
  claim never panics
  claim every count: Size {
    if file < count and (old self).lists_below(count) { @lists_below(count) }
  }

  if @entries_of.swap_remove(file) is some(positions) {
    for position in positions { @remove(position) }
  }

  @sketches.swap_remove(file)
  if held.is_empty() { return }
  @sketches[file] = sketch
  positions = held.map(fingerprint => @add(fingerprint, file))
  @entries_of[file] = positions
}

// Visits the files that were most recently listed under a fingerprint, newest first.
pub fn Catalog.each_holder(self, fingerprint: Fingerprint, visit: fn(FileId)) {
  newest = @newest.get(fingerprint) else return
  @walk(newest, false, visit)
}

// The same, unless that would visit `changed`. Files tend to be changed in order, so its neighbors
// may be next, and this visits the oldest holders instead.
pub fn Catalog.each_holder_far_from(
  self,
  changed: FileId?,
  fingerprint: Fingerprint,
  visit: fn(FileId),
) {
  newest = @newest.get(fingerprint) else return
  var is_near = false
  @walk(newest, false, file => if changed == file { is_near = true })
  @walk(if is_near { @entries[newest].newer } else { newest }, is_near, visit)
}

fn Catalog.walk(self, start: Size, is_oldest_first: Bool, visit: fn(FileId)) {
  var position = start
  for _ in 0..holders_per_lookup {
    entry = @entries[position]
    visit(entry.file)
    position = if is_oldest_first { entry.newer } else { entry.older }
    if position == start { return }
  }
}

// The fingerprints that a file is listed under.
pub fn Catalog.held(self, file: FileId) -> List<Fingerprint> {
  positions = @entries_of.get(file) else return []
  positions.map(position => @entries[position].fingerprint)
}

// This is none for a file that isn't listed.
pub fn Catalog.sketch(self, file: FileId) -> read Sketch? { @sketches.get(file) }

// How many fingerprints a file has in common with this sketch. One that isn't listed has none.
pub fn Catalog.count_shared(self, file: FileId, sketch: Sketch) -> Size {
  if @sketches.get(file) is some(listed) { listed.count_shared(sketch) } else { 0 }
}

fn Catalog.add(edit self, fingerprint: Fingerprint, file: FileId) -> Size {
  claim never panics
  claim result < @entries.size and old @entries.size <= @entries.size
  claim every count: Size {
    if file < count and (old self).lists_below(count) { @lists_below(count) }
  }

  position = @vacant.pop() else @entries.size
  var entry = Entry { fingerprint, file, newer: position, older: position }
  if @newest.put(fingerprint, position) is some(older) {
    entry.older = older
    entry.newer = replace(edit @entries[older].newer, position)
    @entries[entry.newer].older = position
  }

  if position == @entries.size { @entries.push(entry) } else { @entries[position] = entry }
  position
}

fn Catalog.remove(edit self, position: Size) {
  proved require position < @entries.size
  claim never panics
  claim @entries.size == old @entries.size
  claim every count: Size {
    if (old self).lists_below(count) { @lists_below(count) }
  }

  entry = @entries[position]
  @entries[entry.older].newer = entry.newer
  @entries[entry.newer].older = entry.older
  if entry.older == position {
    @newest.swap_remove(entry.fingerprint)
  } else if @newest.get(entry.fingerprint) == position {
    @newest[entry.fingerprint] = entry.older
  }

  @vacant.push(position)
}
