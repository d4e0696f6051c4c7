// Looks up the files that hold a fingerprint. Each fingerprint has a doubly linked list of them, so
// that adding or removing a file costs the same however many others share its text.

import ./chains { FileId }
import ./fingerprints { Fingerprint, Sketch }
import ./twins { Twins }

// A lookup stops after this many holders, or a letterhead that's in every file would make each save
// visit the whole disk.
const holders_per_lookup = 16

// `newer` and `older` are positions in `Catalog.entries`.
type Entry { fingerprint: Fingerprint, file: FileId, newer: Size?, older: Size? }

pub type Catalog {
  entries: List<Entry>,
  vacant: List<Size>,
  newest: Map<Fingerprint, Size>,
  entries_of: Map<FileId, List<Size>>,
  sketches: Map<FileId, Sketch>,
  pub twins: Twins = Twins.new(),
}
  // Every stored position is in range. That the lists are in order is only tested.
  claim every entry in @entries {
    is_within(entry.newer, @entries.size) and is_within(entry.older, @entries.size)
  }
  claim every position in @vacant { position < @entries.size }
  claim every _, position in @newest { position < @entries.size }
  claim every _, positions in @entries_of {
    every position in positions { position < @entries.size }
  }

spec fn is_within(position: Size?, count: Int) -> Bool { position is not some(at) or at < count }

// It has never listed a file whose id is `count` or more.
pub spec fn Catalog.lists_below(self, count: Int) -> Bool {
  @twins.lists_below(count) and every entry in @entries { entry.file < count }
}

pub fn Catalog.new() -> Catalog {
  Catalog { entries: [], vacant: [], newest: Map(), entries_of: Map(), sketches: Map() }
}

// Replaces the fingerprints that a file is listed under, and the sketch of its whole text.
pub fn Catalog.set(edit self, file: FileId, held: [Fingerprint], sketch: Sketch) {
  claim never panics
  claim every count: Size {
    if file < count and (old self).lists_below(count) { @lists_below(count) }
  }

  if @entries_of.swap_remove(file) is some(positions) {
    for position in positions { @remove(position) }
  }

  @sketches.swap_remove(file)
  if held.is_empty() { return }
  @sketches[file] = sketch
  positions = held.map(fingerprint => @add(fingerprint, file))
  @entries_of[file] = positions
}

// Visits the files that were most recently listed under a fingerprint, newest first.
pub fn Catalog.each_holder(self, fingerprint: Fingerprint, visit: fn(FileId)) {
  var position = @newest.get(fingerprint) else return
  for _ in 0..holders_per_lookup {
    visit(@entries[position].file)
    position = @entries[position].older else return
  }
}

// The fingerprints that a file is listed under.
pub fn Catalog.held(self, file: FileId) -> List<Fingerprint> {
  positions = @entries_of.get(file) else return []
  positions.map(position => @entries[position].fingerprint)
}

// This is none for a file that isn't listed.
pub fn Catalog.sketch(self, file: FileId) -> read Sketch? { @sketches.get(file) }

// How many fingerprints a file has in common with this sketch. One that isn't listed has none.
pub fn Catalog.count_shared(self, file: FileId, sketch: Sketch) -> Size {
  if @sketches.get(file) is some(listed) { listed.count_shared(sketch) } else { 0 }
}

fn Catalog.add(edit self, fingerprint: Fingerprint, file: FileId) -> Size {
  claim never panics
  claim result < @entries.size and old @entries.size <= @entries.size
  claim every count: Size {
    if file < count and (old self).lists_below(count) { @lists_below(count) }
  }

  position = @vacant.pop() else @entries.size
  older = @newest.put(fingerprint, position)
  if older is some(next) { @entries[next].newer = position }

  entry = Entry { fingerprint, file, newer: none, older }
  if position == @entries.size { @entries.push(entry) } else { @entries[position] = entry }
  position
}

fn Catalog.remove(edit self, position: Size) {
  proved require position < @entries.size
  claim never panics
  claim @entries.size == old @entries.size
  claim every count: Size {
    if (old self).lists_below(count) { @lists_below(count) }
  }

  entry = @entries[position]
  if entry.older is some(older) { @entries[older].newer = entry.newer }
  if entry.newer is some(newer) {
    @entries[newer].older = entry.older
  } else if entry.older is some(older) {
    @newest[entry.fingerprint] = older
  } else {
    @newest.swap_remove(entry.fingerprint)
  }

  @vacant.push(position)
}
