// Decides how files are going to be stored. This file has what every plan needs, which is a record
// of the places that it has given so far. The two kinds of plan, and the choice of a base, are in
// planning/.
//
// Planning changes nothing. So every file can still be read through its old chain while it's being
// planned, and a plan that doesn't fit on the disk is simply dropped.

part planning/changing
part planning/choosing
part planning/crowds
part planning/leaders
part planning/lowering
part proofs/planning

import splitmix
import ./catalog { Catalog }
import ./chains { Chains, Depths, FileId, MaxDepth }
import ./disk { BlockSize, blocks_for }
import ./fingerprints { Sketch }
import ./listings { Listing, Profile }
import ./matching { Base, Borrowed }
import ./volume { Placement, Shortage, Volume }

pub data Plan {
  placements: List<Placement> = [],
  listings: List<Listing> = [],
  depths: ProofOnly<Depths> = chains.unknown_depths(),
}

// With `cheap_copies`, a file may stay higher up than is cheapest for itself, for the sake of those
// that would borrow from it: later copies of its text, its crowd, or its dependents under a smaller
// depth. `fewest_blocks` makes none of those allowances, and is for when that plan doesn't fit.
// Both place one file at a time, so either may take fewer blocks in all.
pub type Aim = cheap_copies | fewest_blocks

type Planner {
  stored: read Volume,
  listed: read Catalog,
  aim: Aim,
  // The limit that the plan keeps to.
  max_depth: MaxDepth,
  // Each of these is placed anew, and so are all of its dependents.
  uprooted: Set<FileId>,
  // The file that gets `new_text`, if any does. Every other file keeps its text.
  changed: FileId? = none,
  new_text: [u8] = [],
  // The files that the others are likeliest to borrow from, as planning/leaders.stet explains.
  leaders: [FileId] = [],
  // These two describe the files that have been placed so far, and override `stored` and `listed`.
  new_bases: Map<FileId, FileId?> = Map(),
  newly_listed: Catalog = Catalog.new(),
  new_depths: ProofOnly<NewDepths> = proof_only(SpecMap<FileId, Size>()),
}
  claim @stored.is_sound()
  claim @listed.lists_below(@stored.files.size) and @newly_listed.lists_below(@stored.files.size)
  claim is_settled(@stored.chains, @uprooted, @new_bases, @new_depths)
  claim every _, depth in @new_depths { depth <= @max_depth }

// The long bases that a plan has compared with shorter texts. They're kept until it's finished, or
// changing a book would read and index all of it again for each of its excerpts.
type LongBases = Map<FileId, Base>

spec fn Planner.agrees_with(self, long_bases: LongBases) -> Bool {
  every id, base in long_bases { base.text == text_after(@stored, @changed, @new_text, id) }
}

type NewDepths = SpecMap<FileId, Size>

spec fn is_moving(links: Chains, uprooted: Set<FileId>, id: FileId) -> Bool {
  id < links.size() and (uprooted.has(id) or (links.base(id) is some(base) and uprooted.has(base)))
}

// A file's depth in the plan so far, or -1 if its chain has a file that's waiting for its place.
spec fn planned_depth(links: Chains, uprooted: Set<FileId>, placed: NewDepths, id: FileId) -> Int {
  decreases if id < links.size() { links.max_depth - links.height(id) } else { 0 }
  claim result >= -1

  if placed.get(id) is some(depth) { return depth }
  if id >= links.size() or is_moving(links, uprooted, id) { return -1 }
  base = links.base(id) else return 0
  above = planned_depth(links, uprooted, placed, base)
  if above < 0 { -1 } else { above + 1 }
}

// The tallest chain that will end at a file, before any others are linked to it.
spec fn kept_height(links: Chains, uprooted: Set<FileId>, id: FileId) -> Int {
  if uprooted.has(id) or id >= links.size() { 0 } else { links.height(id) }
}

// Each file that has been placed is one link below its new base, and high enough for what's below
// it.
spec fn is_settled(
  links: Chains,
  uprooted: Set<FileId>,
  bases: Map<FileId, FileId?>,
  placed: NewDepths,
) -> Bool {
  (every id: FileId { bases.has(id) == placed.has(id) }) and every id, depth in placed {
    is_moving(links, uprooted, id)
      and depth + kept_height(links, uprooted, id) <= links.max_depth
      and is_below(links, uprooted, placed, bases.get(id) else none, depth)
  }
}

spec fn is_below(
  links: Chains,
  uprooted: Set<FileId>,
  placed: NewDepths,
  base: FileId?,
  depth: Int,
) -> Bool {
  if base is some(id) {
    depth >= 1 and planned_depth(links, uprooted, placed, id) == depth - 1
  } else {
    depth == 0
  }
}

spec fn Planner.depth_of(self, id: FileId) -> Int {
  planned_depth(@stored.chains, @uprooted, @new_depths, id)
}

// A file's text once the change has been made.
pub spec fn text_after(stored: Volume, changed: FileId?, new_text: [u8], id: FileId) -> [u8] {
  if changed == id { new_text } else { stored.text(id) }
}

// The placement has its file's text, and borrows only what its base is going to have.
pub spec fn is_true(
  placement: Placement,
  stored: Volume,
  changed: FileId?,
  new_text: [u8],
) -> Bool {
  placement.is_faithful()
    and placement.meaning.text == text_after(stored, changed, new_text, placement.id)
    and if placement.base() is some(base) {
      placement.meaning.borrows_from(text_after(stored, changed, new_text, base))
    }
}

// A place that a file could be given.
data Spot { placement: Placement, depth: Size, listing: Listing }

// Where a plan puts a file, and how many more blocks it takes there than it has now.
data Move { id: FileId, base: FileId?, depth: Size, height: Size, growth: Int }

// Each file that the plan moves gets the right text, and only borrows if that saves a block.
pub spec fn Plan.has_sound_places(self, stored: Volume, changed: FileId?, new_text: [u8]) -> Bool {
  (every listing in @listings { listing.id < stored.files.size })
    and (every placement in @placements { placement.is_worthwhile(stored.disk.block_size) })
    and every placement in @placements { is_true(placement, stored, changed, new_text) }
}

// The plan can be applied, if it fits.
pub spec fn Plan.is_valid(self, stored: Volume, changed: FileId?, new_text: [u8]) -> Bool {
  @has_sound_places(stored, changed, new_text)
    and @placements.all_distinct(placement => placement.id)
    // No link that it proposes would make a loop or too long a chain.
    and stored.can_link(@placements, @depths)
}

pub spec fn Plan.fits(self, stored: Volume) -> Bool {
  stored.used_after(@placements) <= stored.disk.block_count
}

// The plan has places for the first few of these files, in order.
spec fn Plan.places_first_of(self, ids: [FileId]) -> Bool {
  @placements.size <= ids.size and every i in 0..@placements.size { @placements[i].id == ids[i] }
}

// Each of the plan's places is sound, and the planner knows of it.
spec fn Planner.has_recorded(self, plan: Plan) -> Bool {
  plan.has_sound_places(@stored, @changed, @new_text) and every placement in plan.placements {
    @new_bases.get(placement.id) == some(placement.base())
  }
}

// The file can be placed here, with `reserved` links left below it.
spec fn Planner.can_take(self, spot: Spot, id: FileId, reserved: Int) -> Bool {
  spot.placement.id == id
    and spot.listing.id == id
    and spot.depth + reserved <= @max_depth
    and is_below(@stored.chains, @uprooted, @new_depths, spot.placement.base(), spot.depth)
    and spot.placement.is_worthwhile(@stored.disk.block_size)
    and is_true(spot.placement, @stored, @changed, @new_text)
}

// Adds a file's place to the plan.
fn Planner.settle(edit self, edit plan: Plan, take spot: Spot) -> Move {
  proved require is_moving(@stored.chains, @uprooted, spot.listing.id)
    and not @new_bases.has(spot.listing.id)
  proved require @can_take(
    spot,
    spot.listing.id,
    kept_height(@stored.chains, @uprooted, spot.listing.id),
  )
  proved require @max_depth <= @stored.chains.max_depth

  Spot { placement, depth, listing } = take spot
  id = placement.id
  @newly_listed.enter(listing)
  base = placement.base()
  @new_bases[id] = base
  @new_depths = proof_only(@new_depths.with_entry(id, depth))
  proof depths_stay(@stored.chains, @uprooted, old @new_depths, id, depth)
  growth = blocks_for(placement.bytes.size, @stored.disk.block_size) - @stored.files[id].blocks.size
  plan.placements.push(placement)
  plan.listings.push(listing)
  Move { id, base, depth, height: @stored.chains.height(id), growth }
}

// Walks a file's chain as the plan has it so far. Returns none if that passes through a file that's
// still waiting for its place. The file that's being placed is one, which rules out a loop.
fn Planner.depth(self, id: FileId) -> Size? {
  proved require id < @stored.files.size
  claim never panics
  claim if result is some(depth) { depth == @depth_of(id) }

  proof depth_is_within_limit(self, id)
  var at = id
  for depth in 0..@stored.chains.max_depth + 1 {
    invariant at < @stored.files.size
    invariant @depth_of(at) >= 0 or depth <= @stored.chains.height(at) <= @stored.chains.max_depth
    invariant @depth_of(id) == if @depth_of(at) < 0 { -1 } else { @depth_of(at) + depth }

    base = @new_bases.get(at) else {
      // A dependent of an uprooted file is waiting even if that has been placed.
      kept = @stored.chains.base(at)
      if @uprooted.has(at) or (kept is some(above) and @uprooted.has(above)) { return none }
      kept
    }

    at = base else return depth
  }

  panic("a planned chain is within max_depth")
}
