// Plans a change: how to store a file's new text, and where the files that borrowed from it go.

part of planning

// `moving` has the file that gets `new_text`, and then its dependents, in the order that they're
// placed.
type Change {
  stored: read Volume,
  listed: read Catalog,
  aim: Aim,
  new_text: [u8],
  moving: List<FileId>,
}
  claim @stored.is_sound() and @listed.lists_below(@stored.files.size)
  claim is_family(@moving, @stored.chains)

// These are a file and then all of its dependents, once each.
spec fn is_family(ids: [FileId], links: Chains) -> Bool {
  not ids.is_empty()
    and ids.all_distinct(id => id)
    and (every id in ids { id < links.size() })
    and (every i in 1..ids.size { links.base(ids[i]) == ids[0] })
    and every id in 0..links.size() {
      if links.base(id) == ids[0] { ids.has(id) }
    }
}

// One way to make a change, as far as it has got. `growth` is how many more blocks the files that
// it has placed take than they have now.
type Attempt {
  planner: Planner,
  moving: [FileId],
  plan: Plan = Plan {},
  long_bases: LongBases = LongBases(),
  crowd: Crowd? = none,
  growth: i128 = 0,
}
  claim is_family(@moving, @planner.stored.chains) and @planner.changed == @moving[0]
  claim @planner.max_depth == @planner.stored.chains.max_depth
  claim every id: FileId { @planner.uprooted.has(id) == (id == @moving[0]) }
  claim @planner.has_recorded(@plan) and @planner.agrees_with(@long_bases)
  claim if @crowd is some(crowd) { @planner.can_move(crowd) }

  // The first few files have their places, and the rest are waiting.
  claim @plan.places_first_of(@moving)
  claim every i in @placed()..@moving.size { not @planner.new_bases.has(@moving[i]) }
  claim -@placed() * (1 << 56) <= @growth <= @placed() * (1 << 56)

  // The changed file takes no more blocks than it would whole.
  claim if @placed() == 1 and @planner.stored.has_room(@moving[0], @planner.new_text.size) {
    @plan.fits(@planner.stored)
  }

spec fn Attempt.is_for(self, change: Change) -> Bool {
  identical(@planner.stored, change.stored)
    and @planner.new_text == change.new_text
    and @moving == change.moving
}

// An attempt that has placed every file.
data Outcome { plan: Plan, growth: i128 }

// The plan gives a file its new text, and moves just that file and its dependents.
pub spec fn Plan.makes_change(self, stored: Volume, changed: FileId, new_text: [u8]) -> Bool {
  @is_valid(stored, changed, new_text)
    and (every id in 0..stored.files.size {
      volume.includes(@placements, id) == (id == changed or stored.chains.base(id) == changed)
    })
    and if not stored.is_a_base(changed) and stored.has_room(changed, new_text.size) {
      @fits(stored)
    }
}

pub fn plan_change(
  stored: Volume,
  listed: Catalog,
  changed: FileId,
  new_text: [u8],
  aim: Aim,
) -> Plan {
  proved require stored.is_sound()
    and changed < stored.files.size
    and listed.lists_below(stored.files.size)
  claim never panics except ["deep recursion"]
  claim result.makes_change(stored, changed, new_text)

  moving = [changed].list() + moving_order(stored, changed)
  leaders = Leaders.of(moving, stored.chains.max_depth)
  attempt_change(Change { stored, listed, aim, new_text, moving }, leaders).plan
}

// Places the files one at a time, and races any rival plans that their moves call for. It gives way
// to the best of those as soon as it has taken as many blocks.
fn attempt_change(change: Change, at_start: Leaders) -> Outcome {
  proved require at_start.max_depth == change.stored.chains.max_depth
    and at_start.changed.id == change.moving[0]
  claim never panics except ["deep recursion"]
  claim result.plan.makes_change(change.stored, change.moving[0], change.new_text)
  claim terminates
  decreases at_start.unreserved_links()

  var attempt = Attempt.new(change), leaders = at_start, best_rival: Outcome? = none
  leaders.record(attempt.place_changed(leaders.changed.reserved))
  for done, id in change.moving[1..] {
    invariant attempt.is_for(change) and attempt.placed() == done + 1
    invariant if best_rival is some(best) {
      best.plan.makes_change(change.stored, change.moving[0], change.new_text)
    }

    move = attempt.place_dependent(id, leaders.reserved_below(id))
    if leaders.raise_for(move) is some(raised) {
      // allow(deep-input): each rival raises one of two leaders, and max_depth limits that.
      rival = attempt_change(change, raised)
      if best_rival is not some(best) or rival.growth < best.growth { best_rival = rival }
    }

    if best_rival is some(best) and best.growth <= attempt.growth { return best }
    leaders.record(move)
  }

  attempt.finish()
}

fn Attempt.new(change: Change) -> Attempt {
  claim never panics
  claim result.is_for(change) and result.placed() == 0

  changed = change.moving[0]
  planner = Planner {
    stored: change.stored,
    listed: change.listed,
    aim: change.aim,
    max_depth: change.stored.chains.max_depth,
    uprooted: Set.of([changed]),
    changed,
    new_text: change.new_text,
    leaders: change.moving.first_items(2),
  }

  Attempt { planner, moving: change.moving }
}

// How many files have their places.
fn Attempt.placed(self) -> Size { @plan.placements.size }

// Places the changed file, with at least `reserved` links free below it.
fn Attempt.place_changed(edit self, reserved: MaxDepth) -> Move {
  proved require @placed() == 0 and reserved <= @planner.max_depth
  claim never panics except ["deep recursion"]
  claim @is_next_after(old self, result) and result.depth + reserved <= @planner.max_depth

  request = Request.of(@moving[0], @planner.new_text)
  @crowd = @planner.crowd(edit @long_bases, request, @moving[1..])

  // Its dependents are about to leave, so no chain has to end at it. But it stays high enough for a
  // crowd, since finding out at every save what they'd take elsewhere would be too slow.
  keeps_crowd = @crowd?.is_staying == true and @planner.aim is :cheap_copies
  links = max(reserved, if keeps_crowd { @planner.stored.chains.height(request.id) } else { 0 })
  spot = @planner.search(edit @long_bases, request, links)
  @settle(spot)
}

// Places the next dependent, with at least `reserved` links free below it.
fn Attempt.place_dependent(edit self, id: FileId, reserved: MaxDepth) -> Move {
  proved require 0 < @placed() < @moving.size
    and id == @moving[@placed()]
    and reserved <= @planner.max_depth
  claim never panics except ["deep recursion"]
  claim @is_next_after(old self, result) and result.depth + reserved <= @planner.max_depth
  claim result.height < @planner.max_depth

  links = max(reserved, @planner.stored.chains.height(id))
  carried = if @crowd is some(crowd) { @planner.carry_over(crowd, id, links) } else { none }
  has_searched = carried is none
  spot = carried
    else @planner.search(edit @long_bases, Request.of(id, @planner.stored.read_all(id)), links)

  // The changed file doesn't count.
  moved_before = @placed() - 1
  move = @settle(spot)
  if edit @crowd is some(crowd) {
    @planner.open_routes(edit crowd, edit @long_bases, move, has_searched, moved_before)
  }

  move
}

fn Attempt.settle(edit self, take spot: Spot) -> Move {
  spec id = (old spot).listing.id

  proved require @moving.get(@placed()) == spot.listing.id
  proved require @planner.can_take(
    spot,
    spot.listing.id,
    kept_height(@planner.stored.chains, @planner.uprooted, spot.listing.id),
  )
  claim never panics
  claim @is_next_after(old self, result) and result.depth == (old spot).depth
  claim result.height == @planner.stored.chains.height(id)
  claim if result.base is some(base) { base < @planner.stored.files.size }

  move = @planner.settle(edit @plan, spot)
  @growth += move.growth
  move
}

// It has placed one more file than before, by this move.
spec fn Attempt.is_next_after(self, before: Attempt, move: Move) -> Bool {
  identical(@planner.stored, before.planner.stored)
    and @planner.new_text == before.planner.new_text
    and @moving == before.moving
    and @placed() == before.placed() + 1
    and @moving.get(before.placed()) == move.id
}

fn Attempt.finish(take self) -> Outcome {
  spec stored = (old self).planner.stored

  proved require @placed() == @moving.size
  claim never panics
  claim result.plan.makes_change(stored, (old self).moving[0], (old self).planner.new_text)

  prove every id in @moving { volume.includes(@plan.placements, id) }
  Attempt { planner, plan, growth, .. } = take self
  proof finished_plan_can_link(planner, plan.placements)
  Outcome { plan: Plan { ..plan, depths: proof_only(planner.all_depths()) }, growth }
}

// A file can only borrow from those that were placed before it. So the largest dependents go first,
// since a book can be a base for all of its chapters, and then the tallest, which have the least
// choice. Sizes are only compared roughly and ties are scrambled, or deleting a family of copies in
// order would move all of them at every step.
fn moving_order(stored: Volume, changed: FileId) -> List<FileId> {
  proved require changed < stored.files.size
  claim never panics
  claim every id in result { id < stored.files.size and stored.chains.base(id) == changed }
  claim every id in 0..stored.files.size {
    if stored.chains.base(id) == changed { result.has(id) }
  }

  claim result.all_distinct(id => id)

  var dependents = stored.chains.dependents(changed)
  largest = dependents.map(id => stored.files[id].size).max() else 0
  dependents.sort_by(id => {
    halvings = u64(largest / max(stored.files[id].size, 1)).bit_width()
    (halvings, -stored.chains.height(id), splitmix.mix(u64(id)))
  })

  dependents
}
