// Plans a change: how to store a file's new text, and where the files that borrowed from it go.

part of planning

// One way to make a change, and how many more blocks it takes than are in use now.
data Attempt { plan: Plan, growth: i128 }

// How many links the two leaders have to leave free below them, for files that are placed later.
data Rooms { changed: MaxDepth = 0, first: MaxDepth = 0 }

// The depths of the leaders that may yet be tried higher up.
data LeaderDepths { changed: Size?, first: Size? = none }

// The plan gives a file its new text, and moves just that file and its dependents.
pub spec fn Plan.makes_change(self, stored: Volume, changed: FileId, new_text: [u8]) -> Bool {
  @is_valid(stored, changed, new_text)
    and (every id in 0..stored.files.size {
      volume.includes(@placements, id) == (id == changed or stored.chains.base(id) == changed)
    })
    and if not stored.is_a_base(changed) and stored.has_room(changed, new_text.size) {
      @fits(stored)
    }
}

pub fn plan_change(
  stored: Volume,
  listed: Catalog,
  changed: FileId,
  new_text: [u8],
  aim: Aim,
) -> Plan {
  proved require stored.is_sound()
    and changed < stored.files.size
    and listed.lists_below(stored.files.size)
  claim never panics except ["deep recursion"]
  claim result.makes_change(stored, changed, new_text)

  attempt_change(stored, listed, changed, new_text, aim, Rooms {}).plan
}

// A leader may go so deep that a later file can't borrow from it. If that file grows, a rival plan
// is made with the leader higher up, and this one is dropped as soon as it takes as many blocks.
fn attempt_change(
  stored: Volume,
  listed: Catalog,
  changed: FileId,
  new_text: [u8],
  aim: Aim,
  rooms: Rooms,
) -> Attempt {
  proved require stored.is_sound()
    and changed < stored.files.size
    and listed.lists_below(stored.files.size)
  proved require rooms.changed <= stored.chains.max_depth and rooms.first <= stored.chains.max_depth
  claim never panics except ["deep recursion"]
  claim result.plan.makes_change(stored, changed, new_text)
  claim terminates
  decreases 512 - rooms.changed - rooms.first

  dependents = moving_order(stored, changed)
  var planner = Planner {
    stored,
    listed,
    aim,
    max_depth: stored.chains.max_depth,
    uprooted: Set.of([changed]),
    changed,
    new_text,
    leaders: [changed].list() + dependents.first_items(1),
  }

  var plan = Plan { placements: [], listings: [] }, long_bases = LongBases()

  var crowd = planner.crowd(edit long_bases, changed, dependents)

  // Its dependents are about to leave, so no chain has to end at the changed file. But it keeps
  // room for a crowd, since finding out at every save what they'd take elsewhere would be too slow.
  keeps_crowd = crowd?.is_staying == true and aim is :cheap_copies
  own_room = max(rooms.changed, if keeps_crowd { stored.chains.height(changed) } else { 0 })
  own_spot = planner.search(edit long_bases, Request.of(changed, new_text), own_room)
  own = planner.settle(edit plan, own_spot)
  var growth = i128(own.growth), rival: Attempt? = none
  var leaders = LeaderDepths { changed: if rooms.first == 0 { own.depth } else { none } }
  prove dependents.all_distinct(id => id) and not dependents.has(changed)
  for done, id in dependents {
    invariant plan.placements.size == done + 1 and plan.placements[0].id == changed
    invariant every i in 1..done + 1 { plan.placements[i].id == dependents[i - 1] }
    invariant every i in 0..done { plan.placements[i + 1].id == dependents[i] }
    invariant every placement in plan.placements { is_true(placement, stored, changed, new_text) }
    invariant every placement in plan.placements {
      planner.new_bases.get(placement.id) == some(placement.base())
    }

    invariant planner.agrees_with(long_bases)
    invariant every listing in plan.listings { listing.id < stored.files.size }
    invariant every i in done..dependents.size { not planner.new_bases.has(dependents[i]) }
    invariant not plan.listings.is_empty() and if crowd is some(many) { planner.can_move(many) }
    invariant if done == 0 and stored.has_room(changed, new_text.size) {
      stored.used_after(plan.placements) <= stored.disk.block_count
    }

    invariant if rival is some(best) { best.plan.makes_change(stored, changed, new_text) }
    invariant -(done + 1) * (1 << 56) <= growth <= (done + 1) * (1 << 56)

    // So each rival leaves more room than this plan does.
    invariant if leaders.changed is some(depth) {
      rooms.first == 0 and depth + rooms.changed <= planner.max_depth
    }

    invariant if leaders.first is some(depth) { depth + rooms.first <= planner.max_depth }

    height = stored.chains.height(id)
    room = if done == 0 { max(height, rooms.first) } else { height }
    carried = if crowd is some(many) {
      planner.carry_over(many.routes, plan.listings[0].sketch, id, room)
    } else {
      none
    }

    has_searched = carried is none
    spot = carried else planner.search(edit long_bases, Request.of(id, stored.read_all(id)), room)
    move = planner.settle(edit plan, spot)
    if edit crowd is some(many) {
      planner.open_routes(edit many, edit long_bases, move, has_searched, done)
    }

    growth += move.growth
    if leaders.raise_for(move, rooms, planner.max_depth) is some(higher) {
      // allow(deep-input): each rival raises one of two leaders, and max_depth limits that.
      other = attempt_change(stored, listed, changed, new_text, aim, higher)
      if rival is not some(best) or other.growth < best.growth { rival = other }
    }

    if rival is some(best) and best.growth <= growth { return best }

    // The first dependent only leads if it grew, by taking over some of the text.
    if done == 0 and move.growth > 0 { leaders.first = move.depth }
  }

  prove if not dependents.is_empty() { stored.chains.base(dependents[0]) == changed }
  prove every id in dependents { volume.includes(plan.placements, id) }
  prove every id in 0..stored.files.size {
    if stored.chains.base(id) == changed { dependents.has(id) }
  }

  proof finished_plan_can_link(planner, plan.placements)
  plan.depths = proof_only(planner.all_depths())
  Attempt { plan, growth }
}

// The rooms for a rival plan, if this dependent has grown and a leader was too deep for it. Each
// leader is only tried once, since the rival makes rivals of its own.
fn LeaderDepths.raise_for(edit self, move: Move, rooms: Rooms, max_depth: MaxDepth) -> Rooms? {
  room = move.height + 1
  if move.growth <= 0 { return none }
  if @changed is some(depth) and depth + room > max_depth {
    @changed = none
    return Rooms { changed: room }
  }

  if @first is some(depth) and depth + room > max_depth {
    @first = none
    return Rooms { ..rooms, first: room }
  }

  none
}

// A file can only borrow from those that were placed before it. So the largest dependents go first,
// since a book can be a base for all of its chapters, and then the tallest, which have the least
// choice. Sizes are only compared roughly and ties are scrambled, or deleting a family of copies in
// order would move all of them at every step.
fn moving_order(stored: Volume, changed: FileId) -> List<FileId> {
  proved require changed < stored.files.size
  claim never panics
  claim every id in result { id < stored.files.size and stored.chains.base(id) == changed }
  claim every id in 0..stored.files.size {
    if stored.chains.base(id) == changed { result.has(id) }
  }

  claim result.all_distinct(id => id)

  var dependents = stored.chains.dependents(changed)
  largest = dependents.map(id => stored.files[id].size).max() else 0
  dependents.sort_by(id => {
    halvings = u64(largest / max(stored.files[id].size, 1)).bit_width()
    (halvings, -stored.chains.height(id), splitmix.mix(u64(id)))
  })

  dependents
}
