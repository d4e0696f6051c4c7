// Decides how to store a file's new text, and where the files that borrowed from it should go. It
// also finds places for the files that a new max_depth would leave too deep.
//
// Planning changes nothing. So every file can still be read through its old chain while it's being
// planned, and a plan that doesn't fit on the disk is simply dropped.

part crowds, proofs/planning

import splitmix
import ./catalog { Catalog }
import ./chains { Chains, Depths, FileId, MaxDepth }
import ./disk { BlockSize, blocks_for }
import ./fingerprints { Sketch }
import ./listings { Listing, Profile }
import ./matching { Base, Borrowed }
import ./volume { Placement, Shortage, Volume }

// Comparing a text with a base reads that through its whole chain, so only this many similar
// files are tried.
const most_compared = 4

pub data Plan {
  placements: List<Placement>,
  listings: List<Listing>,
  depths: ProofOnly<Depths> = chains.unknown_depths(),
}

// Nothing can borrow from a file at max_depth, so it's a *dead end*. A plan can spend blocks on
// keeping a much copied text out of one, or take as few as it can for each file.
pub type Aim = cheap_copies | fewest_blocks

type Planner {
  stored: read Volume,
  listed: read Catalog,
  aim: Aim,
  // The limit that the plan keeps to.
  max_depth: MaxDepth,
  // Each of these is placed anew, and so are all of its dependents.
  uprooted: Set<FileId>,
  changed: FileId? = none,
  new_text: [u8] = [],
  // The changed file and its first dependent, which the other dependents are likeliest to need.
  leaders: List<FileId> = [],
  // These two describe the files that have been placed so far, and override `stored` and `listed`.
  new_bases: Map<FileId, FileId?> = Map(),
  newly_listed: Catalog = Catalog.new(),
  new_depths: ProofOnly<NewDepths> = proof_only(SpecMap<FileId, Size>()),
}
  claim @stored.is_sound()
  claim @listed.lists_below(@stored.files.size) and @newly_listed.lists_below(@stored.files.size)
  claim is_settled(@stored.chains, @uprooted, @new_bases, @new_depths)
  claim every _, depth in @new_depths { depth <= @max_depth }

// The long bases that a plan has compared with shorter texts. They're kept until it's finished, or
// changing a book would read and index all of it again for each of its excerpts.
type LongBases = Map<FileId, Base>

// A plan for a new max_depth may meet every book on the disk, so it only keeps about this many.
const most_long_bases = 16

spec fn Planner.agrees_with(self, long_bases: LongBases) -> Bool {
  every id, base in long_bases { base.text == text_after(@stored, @changed, @new_text, id) }
}

type NewDepths = SpecMap<FileId, Size>

spec fn is_moving(links: Chains, uprooted: Set<FileId>, id: FileId) -> Bool {
  id < links.size() and (uprooted.has(id) or (links.base(id) is some(base) and uprooted.has(base)))
}

// A file's depth in the plan so far, or -1 if its chain has a file that's waiting for its place.
spec fn planned_depth(links: Chains, uprooted: Set<FileId>, placed: NewDepths, id: FileId) -> Int {
  decreases if id < links.size() { links.max_depth - links.height(id) } else { 0 }
  claim result >= -1

  if placed.get(id) is some(depth) { return depth }
  if id >= links.size() or is_moving(links, uprooted, id) { return -1 }
  base = links.base(id) else return 0
  above = planned_depth(links, uprooted, placed, base)
  if above < 0 { -1 } else { above + 1 }
}

// The tallest chain that will end at a file, before any others are linked to it.
spec fn kept_height(links: Chains, uprooted: Set<FileId>, id: FileId) -> Int {
  if uprooted.has(id) or id >= links.size() { 0 } else { links.height(id) }
}

// Each file that has been placed is one link below its new base, with room for what's below it.
spec fn is_settled(
  links: Chains,
  uprooted: Set<FileId>,
  bases: Map<FileId, FileId?>,
  placed: NewDepths,
) -> Bool {
  (every id: FileId { bases.has(id) == placed.has(id) }) and every id, depth in placed {
    is_moving(links, uprooted, id)
      and depth + kept_height(links, uprooted, id) <= links.max_depth
      and is_below(links, uprooted, placed, bases.get(id) else none, depth)
  }
}

spec fn is_below(
  links: Chains,
  uprooted: Set<FileId>,
  placed: NewDepths,
  base: FileId?,
  depth: Int,
) -> Bool {
  if base is some(id) {
    depth >= 1 and planned_depth(links, uprooted, placed, id) == depth - 1
  } else {
    depth == 0
  }
}

spec fn Planner.depth_of(self, id: FileId) -> Int {
  planned_depth(@stored.chains, @uprooted, @new_depths, id)
}

// A file's text once the change has been made.
pub spec fn text_after(stored: Volume, changed: FileId?, new_text: [u8], id: FileId) -> [u8] {
  if changed == id { new_text } else { stored.text(id) }
}

// The placement has its file's text, and borrows only what its base is going to have.
pub spec fn is_true(
  placement: Placement,
  stored: Volume,
  changed: FileId?,
  new_text: [u8],
) -> Bool {
  placement.is_faithful()
    and placement.meaning.text == text_after(stored, changed, new_text, placement.id)
    and if placement.base() is some(base) {
      placement.meaning.borrows_from(text_after(stored, changed, new_text, base))
    }
}

// `shared` counts the fingerprints that a text has in common with this file.
data Candidate { id: FileId, depth: Size, shared: Size }

// `count` files at this depth have the same checksum as a text, and this is one of them.
data Twin { id: FileId, depth: Size, count: Size }

data Choice { placement: Placement, depth: Size, ranges: List<Borrowed> }

// A place that a file could be given.
data Spot { placement: Placement, depth: Size, listing: Listing }

// Where a plan puts a file, and how many more blocks it takes there than it has now.
data Move { id: FileId, base: FileId?, depth: Size, height: Size, growth: Int }

// One way to make a change, and how many more blocks it takes than are in use now.
data Attempt { plan: Plan, growth: i128 }

// How many links the two leaders have to leave free below them, for files that are placed later.
data Rooms { changed: MaxDepth = 0, first: MaxDepth = 0 }

// The depths of the leaders that may yet be tried higher up.
data LeaderDepths { changed: Size?, first: Size? = none }

// The plan can be applied, if it fits: each file that it moves gets the right text, just once.
pub spec fn Plan.is_valid(self, stored: Volume, changed: FileId?, new_text: [u8]) -> Bool {
  (every listing in @listings { listing.id < stored.files.size })
    and (every placement in @placements { placement.is_worthwhile(stored.disk.block_size) })
    and (every placement in @placements { is_true(placement, stored, changed, new_text) })
    and @placements.all_distinct(placement => placement.id)
    // No link that it proposes would make a loop or too long a chain.
    and stored.can_link(@placements, @depths)
}

pub spec fn Plan.fits(self, stored: Volume) -> Bool {
  stored.used_after(@placements) <= stored.disk.block_count
}

// The plan gives a file its new text, and moves just that file and its dependents.
pub spec fn Plan.makes_change(self, stored: Volume, changed: FileId, new_text: [u8]) -> Bool {
  @is_valid(stored, changed, new_text)
    and (every id in 0..stored.files.size {
      volume.includes(@placements, id) == (id == changed or stored.chains.base(id) == changed)
    })
    and if not stored.is_a_base(changed) and stored.has_room(changed, new_text.size) {
      @fits(stored)
    }
}

// The plan changes no text, moves just the files that are deeper than this, and leaves none deeper.
pub spec fn Plan.meets_depth(self, stored: Volume, max_depth: MaxDepth) -> Bool {
  @is_valid(stored, none, [])
    and (every id in 0..stored.files.size {
      volume.includes(@placements, id) == (stored.chains.links_above(id) > max_depth)
    })
    and every depth in @depths.of { depth <= max_depth }
}

pub fn plan_change(
  stored: Volume,
  listed: Catalog,
  changed: FileId,
  new_text: [u8],
  aim: Aim,
) -> Plan {
  proved require stored.is_sound()
    and changed < stored.files.size
    and listed.lists_below(stored.files.size)
  claim never panics except ["deep recursion"]
  claim result.makes_change(stored, changed, new_text)

  attempt_change(stored, listed, changed, new_text, aim, Rooms {}).plan
}

// A leader may go so deep that a later file can't borrow from it. If that file grows, a rival plan
// is made with the leader higher up, and this one is dropped as soon as it takes as many blocks.
fn attempt_change(
  stored: Volume,
  listed: Catalog,
  changed: FileId,
  new_text: [u8],
  aim: Aim,
  rooms: Rooms,
) -> Attempt {
  proved require stored.is_sound()
    and changed < stored.files.size
    and listed.lists_below(stored.files.size)
  proved require rooms.changed <= stored.chains.max_depth and rooms.first <= stored.chains.max_depth
  claim never panics except ["deep recursion"]
  claim result.plan.makes_change(stored, changed, new_text)
  claim terminates
  decreases 512 - rooms.changed - rooms.first

  dependents = moving_order(stored, changed)
  var planner = Planner {
    stored,
    listed,
    aim,
    max_depth: stored.chains.max_depth,
    uprooted: Set.of([changed]),
    changed,
    new_text,
    leaders: [changed].list() + dependents.first_items(1),
  }

  var plan = Plan { placements: [], listings: [] }, long_bases = LongBases()

  var crowd = planner.crowd(edit long_bases, changed, dependents)

  // Its dependents are about to leave, so no chain has to end at the changed file. But it keeps
  // room for a crowd, since finding out at every save what they'd take elsewhere would be too slow.
  keeps_crowd = crowd?.is_staying == true and aim is :cheap_copies
  own_room = max(rooms.changed, if keeps_crowd { stored.chains.height(changed) } else { 0 })
  own_spot = planner.search(edit long_bases, changed, new_text, own_room)
  own = planner.settle(edit plan, own_spot)
  var growth = i128(own.growth), rival: Attempt? = none
  var leaders = LeaderDepths { changed: if rooms.first == 0 { own.depth } else { none } }
  prove dependents.all_distinct(id => id) and not dependents.has(changed)
  for done, id in dependents {
    invariant plan.placements.size == done + 1 and plan.placements[0].id == changed
    invariant every i in 1..done + 1 { plan.placements[i].id == dependents[i - 1] }
    invariant every i in 0..done { plan.placements[i + 1].id == dependents[i] }
    invariant every placement in plan.placements { is_true(placement, stored, changed, new_text) }
    invariant every placement in plan.placements {
      planner.new_bases.get(placement.id) == some(placement.base())
    }

    invariant planner.agrees_with(long_bases)
    invariant every listing in plan.listings { listing.id < stored.files.size }
    invariant every i in done..dependents.size { not planner.new_bases.has(dependents[i]) }
    invariant not plan.listings.is_empty() and if crowd is some(many) { planner.can_move(many) }
    invariant if done == 0 and stored.has_room(changed, new_text.size) {
      stored.used_after(plan.placements) <= stored.disk.block_count
    }

    invariant if rival is some(best) { best.plan.makes_change(stored, changed, new_text) }
    invariant -(done + 1) * (1 << 56) <= growth <= (done + 1) * (1 << 56)

    // So each rival leaves more room than this plan does.
    invariant if leaders.changed is some(depth) {
      rooms.first == 0 and depth + rooms.changed <= planner.max_depth
    }

    invariant if leaders.first is some(depth) { depth + rooms.first <= planner.max_depth }

    height = stored.chains.height(id)
    room = if done == 0 { max(height, rooms.first) } else { height }
    carried = if crowd is some(many) {
      planner.carry_over(many.routes, plan.listings[0].sketch, id, room)
    } else {
      none
    }

    has_searched = carried is none
    spot = carried else planner.search(edit long_bases, id, stored.read_all(id), room)
    move = planner.settle(edit plan, spot)
    if edit crowd is some(many) {
      planner.open_routes(edit many, edit long_bases, move, has_searched, done)
    }

    growth += move.growth
    if leaders.raise_for(move, rooms, planner.max_depth) is some(higher) {
      // allow(deep-input): each rival raises one of two leaders, and max_depth limits that.
      other = attempt_change(stored, listed, changed, new_text, aim, higher)
      if rival is not some(best) or other.growth < best.growth { rival = other }
    }

    if rival is some(best) and best.growth <= growth { return best }

    // The first dependent only leads if it grew, by taking over some of the text.
    if done == 0 and move.growth > 0 { leaders.first = move.depth }
  }

  prove if not dependents.is_empty() { stored.chains.base(dependents[0]) == changed }
  prove every id in dependents { volume.includes(plan.placements, id) }
  prove every id in 0..stored.files.size {
    if stored.chains.base(id) == changed { dependents.has(id) }
  }

  proof finished_plan_can_link(planner, plan.placements)
  plan.depths = proof_only(planner.all_depths())
  Attempt { plan, growth }
}

// The rooms for a rival plan, if this dependent has grown and a leader was too deep for it. Each
// leader is only tried once, since the rival makes rivals of its own.
fn LeaderDepths.raise_for(edit self, move: Move, rooms: Rooms, max_depth: MaxDepth) -> Rooms? {
  room = move.height + 1
  if move.growth <= 0 { return none }
  if @changed is some(depth) and depth + room > max_depth {
    @changed = none
    return Rooms { changed: room }
  }

  if @first is some(depth) and depth + room > max_depth {
    @first = none
    return Rooms { ..rooms, first: room }
  }

  none
}

// A file can only borrow from those that were placed before it. So the largest dependents go first,
// since a book can be a base for all of its chapters, and then the tallest, which have the least
// choice. Sizes are only compared roughly and ties are scrambled, or deleting a family of copies in
// order would move all of them at every step.
fn moving_order(stored: Volume, changed: FileId) -> List<FileId> {
  proved require changed < stored.files.size
  claim never panics
  claim every id in result { id < stored.files.size and stored.chains.base(id) == changed }
  claim every id in 0..stored.files.size {
    if stored.chains.base(id) == changed { result.has(id) }
  }

  claim result.all_distinct(id => id)

  var dependents = stored.chains.dependents(changed)
  largest = dependents.map(id => stored.files[id].size).max() else 0
  dependents.sort_by(id => {
    halvings = u64(largest / max(stored.files[id].size, 1)).bit_width()
    (halvings, -stored.chains.height(id), splitmix.mix(u64(id)))
  })

  dependents
}

pub spec fn has_each_file(ids: [FileId], stored: Volume) -> Bool {
  ids.all_distinct(id => id)
    and (every id in ids { id < stored.files.size })
    and every id in 0..stored.files.size { ids.has(id) }
}

// Places the files that are deeper than `max_depth`, and no others, or fails if they wouldn't fit.
// `oldest_first` has every file, in the order that their texts were saved.
pub fn plan_max_depth(
  stored: Volume,
  listed: Catalog,
  oldest_first: [FileId],
  max_depth: MaxDepth,
  aim: Aim,
) -> Plan fails Shortage {
  proved require stored.is_sound() and listed.lists_below(stored.files.size)
  proved require has_each_file(oldest_first, stored)
  claim never panics except [add_blocks, "deep recursion"]
  claim if stored.is_within(max_depth) or stored.has_room_within(max_depth) { succeeds }
  claim if succeeds {
    result.meets_depth(stored, max_depth) and result.fits(stored)
  }

  too_deep = deeper_than(stored, oldest_first, max_depth)
  prove if not too_deep.is_empty() { max_depth < stored.chains.links_above(too_deep[0]) }
  var planner = Planner { stored, listed, aim, max_depth, uprooted: Set.of(too_deep) }
  var plan = Plan { placements: [], listings: [] }, long_bases = LongBases()
  block_count = stored.disk.block_count
  proof volume.blocks_of_some(stored, too_deep, max_depth)
  var needed: Int = stored.disk.used - too_deep.sum(id => stored.files[id].blocks.size)
  spec staying = needed
  for done, id in too_deep {
    invariant staying <= needed <= staying + too_deep[..done].sum(id => stored.whole_blocks(id))
    invariant if needed <= block_count {
      plan.placements.size == done
        and (every i in 0..done { plan.placements[i].id == too_deep[i] })
        and needed == staying + volume.blocks_taken(plan.placements, stored.disk.block_size)
    }

    invariant every placement in plan.placements { is_true(placement, stored, none, []) }
    invariant every placement in plan.placements { placement.is_worthwhile(stored.disk.block_size) }
    invariant every placement in plan.placements {
      planner.new_bases.get(placement.id) == some(placement.base())
    }

    invariant planner.agrees_with(long_bases)
    invariant every listing in plan.listings { listing.id < stored.files.size }
    invariant every i in done..too_deep.size { not planner.new_bases.has(too_deep[i]) }

    // Its dependents are too deep as well, so no chain ends at it yet.
    spot = planner.search(edit long_bases, id, stored.read_all(id), 0)
    _ = planner.settle(edit plan, spot)
    needed = add_blocks(needed, plan.placements[plan.placements.size - 1], stored.disk.block_size)

    // A disk's texts can be far larger than memory. So once the plan doesn't fit, it only counts.
    if needed > block_count { plan.placements.clear() }
    if long_bases.size > most_long_bases { long_bases.clear() }
  }

  if needed > block_count { fail Shortage { needed, block_count } }
  proof volume.blocks_freed_by_id(stored, plan.placements, too_deep)
  prove every id in too_deep { volume.includes(plan.placements, id) }
  proof finished_plan_can_link(planner, plan.placements)
  prove every id in 0..stored.files.size { planner.depth_of(id) <= max_depth } by {
    shallow_file_keeps_depth(planner, id)
  }

  plan.depths = proof_only(planner.all_depths())
  plan
}

// The largest go first, as in `moving_order`. Those of roughly one size keep their order, since a
// version is most like the ones that were saved just before it.
fn deeper_than(stored: Volume, oldest_first: [FileId], max_depth: MaxDepth) -> List<FileId> {
  proved require has_each_file(oldest_first, stored)
  claim never panics
  claim result.all_distinct(id => id)
  claim every id in result {
    id < stored.files.size and stored.chains.links_above(id) > max_depth
  }

  claim every id in 0..stored.files.size {
    if stored.chains.links_above(id) > max_depth { result.has(id) }
  }

  var ids = oldest_first.filter(id => stored.chains.depth(id) > max_depth)
  ids.sort_by(id => -u64(stored.files[id].size).bit_width())
  ids
}

// This only overflows after 2^63 blocks have been planned.
pub fn add_blocks(total: Int, placement: Placement, block_size: BlockSize) -> Int {
  total + blocks_for(placement.bytes.size, block_size)
}

// The file can be placed here, with `room` links left below it.
spec fn Planner.can_take(self, spot: Spot, id: FileId, room: Int) -> Bool {
  spot.placement.id == id
    and spot.listing.id == id
    and spot.depth + room <= @max_depth
    and is_below(@stored.chains, @uprooted, @new_depths, spot.placement.base(), spot.depth)
    and spot.placement.is_worthwhile(@stored.disk.block_size)
    and is_true(spot.placement, @stored, @changed, @new_text)
}

// Finds a file's best spot that leaves `room` links below it, for the chains that will end at it.
fn Planner.search(self, edit long_bases: LongBases, id: FileId, text: [u8], room: Size) -> Spot {
  proved require id < @stored.files.size and @agrees_with(long_bases) and room <= @max_depth
  proved require text == text_after(@stored, @changed, @new_text, id)
  claim never panics except ["deep recursion"]
  claim @agrees_with(long_bases) and @can_take(result, id, room)

  profile = Profile.of(text)
  Choice { placement, depth, ranges } =
    @choose(edit long_bases, id, text, profile, @max_depth - room)
  listing = Listing.of(placement, profile, ranges, depth == @max_depth, @stored.disk.block_size)
  Spot { placement, depth, listing }
}

// Adds a file's place to the plan.
fn Planner.settle(edit self, edit plan: Plan, take spot: Spot) -> Move {
  proved require is_moving(@stored.chains, @uprooted, spot.listing.id)
    and not @new_bases.has(spot.listing.id)
  proved require @can_take(
    spot,
    spot.listing.id,
    kept_height(@stored.chains, @uprooted, spot.listing.id),
  )
  proved require @max_depth <= @stored.chains.max_depth

  Spot { placement, depth, listing } = take spot
  id = placement.id
  @newly_listed.enter(listing)
  base = placement.base()
  @new_bases[id] = base
  @new_depths = proof_only(@new_depths.with_entry(id, depth))
  proof depths_stay(@stored.chains, @uprooted, old @new_depths, id, depth)
  growth = blocks_for(placement.bytes.size, @stored.disk.block_size) - @stored.files[id].blocks.size
  plan.placements.push(placement)
  plan.listings.push(listing)
  Move { id, base, depth, height: @stored.chains.height(id), growth }
}

// Returns the form that costs the fewest blocks, and of those the one with the shortest chain.
fn Planner.choose(
  self,
  edit long_bases: LongBases,
  id: FileId,
  text: [u8],
  profile: Profile,
  deepest: Size,
) -> Choice {
  proved require text == text_after(@stored, @changed, @new_text, id)
  proved require id < @stored.files.size and @agrees_with(long_bases)
  claim never panics except ["deep recursion"]
  claim @agrees_with(long_bases)
  claim result.depth <= deepest
    and is_below(@stored.chains, @uprooted, @new_depths, result.placement.base(), result.depth)
  claim result.placement.id == id and result.placement.size == text.size
  claim result.placement.is_worthwhile(@stored.disk.block_size)
  claim is_true(result.placement, @stored, @changed, @new_text)

  block_size = @stored.disk.block_size
  var best: Choice? = none, fewest_blocks = blocks_for(text.size, block_size)
  similar = @similar_files(profile.sketch)
  twins = @twins_of(profile.checksum)
  for candidate in @bases_to_try(similar, twins, deepest) {
    invariant @agrees_with(long_bases) and fewest_blocks <= blocks_for(text.size, block_size)
    invariant if best is some(choice) {
      choice.placement.is_worthwhile(block_size)
        and is_true(choice.placement, @stored, @changed, @new_text)
    }

    // Even an exact copy needs a block for its table.
    if fewest_blocks <= 1 { break }

    ranges = @compare(edit long_bases, text, candidate.id)
    placement = Placement.borrowing(id, text, candidate.id, ranges)
    blocks = blocks_for(placement.bytes.size, block_size)

    depth = candidate.depth + 1
    if blocks >= fewest_blocks { continue }

    // A file that's as deep as it can be is charged for the blocks that others will need because
    // they can't borrow from it.
    var charge: i128 = 0
    if depth == deepest and blocks > 1 and @aim is :cheap_copies {
      own = Sketch.of(fingerprints.not_borrowed(profile.samples, ranges))
      near_twins = if depth == @max_depth {
        @count_near_twins(similar, profile.sketch, own)
      } else {
        0
      }

      // It expects as many more copies as there are at that depth already, and each would need its
      // blocks again. So they never waste more in all than the text takes whole.
      exact_twins = twins.sum(twin => if twin.depth == depth { i128(twin.count) } else { 0 })

      // More copies than blocks can't change the answer, but could overflow the product.
      copies = min(max(exact_twins, near_twins), fewest_blocks)
      charge = max(copies * i128(blocks - 1), min(@owed_to_dependents(id), i128(blocks - 1)))
    }

    if i128(blocks) + charge < fewest_blocks {
      fewest_blocks = blocks
      best = Choice { placement, depth, ranges }
    }
  }

  best else Choice { placement: Placement.whole(id, text), depth: 0, ranges: [] }
}

// The ranges that a text can borrow from a file, once the change has been made.
fn Planner.compare(self, edit long_bases: LongBases, text: [u8], id: FileId) -> List<Borrowed> {
  spec base_text = text_after(@stored, @changed, @new_text, id)

  proved require id < @stored.files.size and @agrees_with(long_bases)
  claim never panics except ["deep recursion"]
  claim @agrees_with(long_bases)
  claim matching.are_true_copies(result, text, base_text)
    and every range in result { range.size > 0 }
  claim if base_text.is_empty() { result.is_empty() }

  base = long_bases.swap_remove(id) else {
    Base.of(if @changed == id { copy @new_text } else { @stored.read_all(id) })
  }

  ranges = matching.borrowed_ranges(text, base)
  if base.text.size > 2 * text.size { long_bases[id] = base }
  ranges
}

// The blocks that a file's dependents save by borrowing from it, if it's too deep and so are they.
// In a change of text, they either stay below it or have a rival plan.
fn Planner.owed_to_dependents(self, id: FileId) -> i128 {
  if @changed is not none { return 0 }
  @stored.chains.dependents(id).sum(other => {
    file = @stored.files[other]
    i128(blocks_for(file.size, @stored.disk.block_size) - file.blocks.size)
  })
}

// Counts the dead ends that have most of a text, and most of the part that it can't borrow. That
// part may have very few samples, so a majority of only one or two doesn't count.
fn Planner.count_near_twins(self, similar: [Candidate], all: Sketch, own: Sketch) -> Size {
  similar.count(other => {
    other.depth == @max_depth
      and 2 * other.shared > all.fingerprints.size
      and 2 * @count_shared(other.id, own) > own.fingerprints.size + 2
  })
}

spec fn Planner.are_stored(self, ids: Set<FileId>) -> Bool {
  every id in ids { id < @stored.files.size }
}

spec fn Planner.is_assessed(self, candidate: Candidate) -> Bool {
  candidate.id < @stored.files.size and candidate.depth == @depth_of(candidate.id)
}

// The files that are listed under any of these fingerprints, shallowest first and then most
// similar.
fn Planner.similar_files(self, sketch: Sketch) -> List<Candidate> {
  claim never panics
  claim every candidate in result { @is_assessed(candidate) }

  var holders = Set<FileId>()
  for key in listings.keys_to_search(sketch) {
    invariant @are_stored(holders)

    @newly_listed.each_holder(key, none, id => {
      invariant @are_stored(holders)

      holders.add(id)
    })

    @listed.each_holder(key, @changed, id => {
      invariant @are_stored(holders)

      if not @new_bases.has(id) { holders.add(id) }
    })
  }

  var candidates = holders.filter_map(id => @assess(id, sketch))
  prove every candidate in candidates { @is_assessed(candidate) }
  candidates.sort_by(candidate => (candidate.depth, -candidate.shared, candidate.id))
  candidates
}

// The bases that are worth comparing in full, shallowest first: the most similar at each depth
// under `deepest`, if it's more similar than all the shallower ones. If that's too many, it keeps
// an even spread of them, from the shallowest to the most similar.
fn Planner.shortlist(self, similar: [Candidate], deepest: Size) -> List<Candidate> {
  proved require every candidate in similar { @is_assessed(candidate) }
  claim never panics
  claim every candidate in result { @is_assessed(candidate) and candidate.depth < deepest }
  claim result.size <= most_compared

  var chosen = List<Candidate>()
  for candidate in similar {
    is_better = chosen.last() is not some(last) or candidate.shared > last.shared
    if candidate.depth < deepest and is_better { chosen.push(candidate) }
  }

  if chosen.size <= most_compared { return chosen }
  List.filled_by(most_compared, i => chosen[i * (chosen.size - 1) / (most_compared - 1)])
}

// The files that have their places and a text with this checksum, by depth.
fn Planner.twins_of(self, checksum: u64) -> List<Twin> {
  claim never panics
  claim every twin in result {
    twin.id < @stored.files.size and twin.depth == @depth_of(twin.id)
  }

  // Apart from the changed file, a group either stays where it is or moves as a whole.
  staying =
    @listed.twin_groups(checksum, @changed).filter(group => not @new_bases.has(group.member))
  groups = staying + @newly_listed.twin_groups(checksum, none)
  groups.filter_map(group => Twin {
    id: group.member,
    depth: try @depth(group.member),
    count: group.count,
  })
}

// The shortlist, and two files that the samples may have undersold: the shallowest twin, and the
// first leader that's similar at all. A book is sampled more thinly than another of its excerpts.
fn Planner.bases_to_try(
  self,
  similar: [Candidate],
  twins: [Twin],
  deepest: Size,
) -> List<Candidate> {
  proved require every candidate in similar { @is_assessed(candidate) }
  proved require every twin in twins {
    twin.id < @stored.files.size and twin.depth == @depth_of(twin.id)
  }

  claim never panics
  claim every candidate in result { @is_assessed(candidate) and candidate.depth < deepest }

  var chosen = @shortlist(similar, deepest)
  if twins.min_by(twin => twin.depth) is some(twin) {
    add_candidate(edit chosen, Candidate { id: twin.id, depth: twin.depth, shared: 0 }, deepest)
  }

  for leader in @leaders {
    candidate = similar.first_where(other => other.id == leader) else continue
    add_candidate(edit chosen, candidate, deepest)
    break
  }

  chosen.sort_by(candidate => candidate.depth)
  chosen
}

fn add_candidate(edit chosen: List<Candidate>, candidate: Candidate, deepest: Size) {
  if candidate.depth < deepest and not chosen.any(other => other.id == candidate.id) {
    chosen.push(candidate)
  }
}

fn Planner.assess(self, id: FileId, sketch: Sketch) -> Candidate? {
  proved require id < @stored.files.size

  Candidate { id, depth: try @depth(id), shared: @count_shared(id, sketch) }
}

// Walks a file's chain as the plan has it so far. Returns none if that passes through a file that's
// still waiting for its place. The file that's being placed is one, which rules out a loop.
fn Planner.depth(self, id: FileId) -> Size? {
  proved require id < @stored.files.size
  claim never panics
  claim if result is some(depth) { depth == @depth_of(id) }

  proof depth_leaves_room(self, id)
  var at = id
  for depth in 0..@stored.chains.max_depth + 1 {
    invariant at < @stored.files.size
    invariant @depth_of(at) >= 0 or depth <= @stored.chains.height(at) <= @stored.chains.max_depth
    invariant @depth_of(id) == if @depth_of(at) < 0 { -1 } else { @depth_of(at) + depth }

    base = @new_bases.get(at) else {
      // A dependent of an uprooted file is waiting even if that has been placed.
      kept = @stored.chains.base(at)
      if @uprooted.has(at) or (kept is some(above) and @uprooted.has(above)) { return none }
      kept
    }

    at = base else return depth
  }

  panic("a planned chain is within max_depth")
}

fn Planner.count_shared(self, id: FileId, sketch: Sketch) -> Size {
  (if @new_bases.has(id) { @newly_listed } else { @listed }).count_shared(id, sketch)
}
