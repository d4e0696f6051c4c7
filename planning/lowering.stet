// Plans a new max_depth: where the files go that it would leave too deep.

part of planning

// A plan for a new max_depth may meet every book on the disk, so it only keeps about this many.
const most_long_bases = 16

// The plan changes no text, moves just the files that are deeper than this, and leaves none deeper.
pub spec fn Plan.meets_depth(self, stored: Volume, max_depth: MaxDepth) -> Bool {
  @is_valid(stored, none, [])
    and (every id in 0..stored.files.size {
      volume.includes(@placements, id) == (stored.chains.links_above(id) > max_depth)
    })
    and every depth in @depths.of { depth <= max_depth }
}

pub spec fn has_each_file(ids: [FileId], stored: Volume) -> Bool {
  ids.all_distinct(id => id)
    and (every id in ids { id < stored.files.size })
    and every id in 0..stored.files.size { ids.has(id) }
}

// Places the files that are deeper than `max_depth`, and no others, or fails if they wouldn't fit.
// `oldest_first` has every file, in the order that their texts were saved.
pub fn plan_max_depth(
  stored: Volume,
  listed: Catalog,
  oldest_first: [FileId],
  max_depth: MaxDepth,
  aim: Aim,
) -> Plan fails Shortage {
  proved require stored.is_sound() and listed.lists_below(stored.files.size)
  proved require has_each_file(oldest_first, stored)
  claim never panics except [add_blocks, "deep recursion"]
  claim if stored.is_within(max_depth) or stored.has_room_within(max_depth) { succeeds }
  claim if succeeds {
    result.meets_depth(stored, max_depth) and result.fits(stored)
  }

  too_deep = deeper_than(stored, oldest_first, max_depth)
  prove if not too_deep.is_empty() { max_depth < stored.chains.links_above(too_deep[0]) }
  var planner = Planner { stored, listed, aim, max_depth, uprooted: Set.of(too_deep) }
  var plan = Plan {}, long_bases = LongBases()
  block_count = stored.disk.block_count
  proof volume.blocks_of_some(stored, too_deep, max_depth)
  var needed: Int = stored.disk.used - too_deep.sum(id => stored.files[id].blocks.size)
  spec staying = needed
  for done, id in too_deep {
    invariant staying <= needed <= staying + too_deep[..done].sum(id => stored.whole_blocks(id))
    invariant if needed <= block_count {
      plan.placements.size == done
        and plan.places_first_of(too_deep)
        and needed == staying + volume.blocks_taken(plan.placements, stored.disk.block_size)
    }

    invariant planner.has_recorded(plan) and planner.agrees_with(long_bases)
    invariant every i in done..too_deep.size { not planner.new_bases.has(too_deep[i]) }

    // Its dependents are too deep as well, so no chain ends at it yet.
    text = stored.read_all(id)
    spot = planner.search(edit long_bases, Request.of(id, text, owed_to_dependents(stored, id)), 0)
    prove blocks_for(spot.placement.bytes.size, stored.disk.block_size) <= stored.whole_blocks(id)
    _ = planner.settle(edit plan, spot)
    needed = add_blocks(needed, plan.placements[plan.placements.size - 1], stored.disk.block_size)

    // A disk's texts can be far larger than memory. So once the plan doesn't fit, it only counts.
    if needed > block_count { plan.placements.clear() }
    if long_bases.size > most_long_bases { long_bases.clear() }
  }

  if needed > block_count { fail Shortage { needed, block_count } }
  proof volume.blocks_freed_by_id(stored, plan.placements, too_deep)
  prove every id in too_deep { volume.includes(plan.placements, id) }
  proof finished_plan_can_link(planner, plan.placements)
  prove every id in 0..stored.files.size { planner.depth_of(id) <= max_depth } by {
    shallow_file_keeps_depth(planner, id)
  }

  plan.depths = proof_only(planner.all_depths())
  plan
}

// The largest go first, as in `moving_order`. Those of roughly one size keep their order, since a
// version is most like the ones that were saved just before it.
fn deeper_than(stored: Volume, oldest_first: [FileId], max_depth: MaxDepth) -> List<FileId> {
  proved require has_each_file(oldest_first, stored)
  claim never panics
  claim result.all_distinct(id => id)
  claim every id in result {
    id < stored.files.size and stored.chains.links_above(id) > max_depth
  }

  claim every id in 0..stored.files.size {
    if stored.chains.links_above(id) > max_depth { result.has(id) }
  }

  var ids = oldest_first.filter(id => stored.chains.depth(id) > max_depth)
  ids.sort_by(id => -u64(stored.files[id].size).bit_width())
  ids
}

// The blocks that a file's dependents save by borrowing from it. They're too deep if it is, and may
// find no other base. A change of text needs no such guess, since it makes a rival plan when they
// grow.
fn owed_to_dependents(stored: Volume, id: FileId) -> i128 {
  proved require id < stored.files.size
  claim never panics

  stored.chains.dependents(id).sum(other => {
    file = stored.files[other]
    i128(blocks_for(file.size, stored.disk.block_size) - file.blocks.size)
  })
}

// This only overflows after 2^63 blocks have been planned.
pub fn add_blocks(total: Int, placement: Placement, block_size: BlockSize) -> Int {
  total + blocks_for(placement.bytes.size, block_size)
}
