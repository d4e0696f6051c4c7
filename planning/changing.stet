// Plans a change: how to store a file's new text, and where the files that borrowed from it go.

part of planning

// `moving` has the file that gets `new_text`, and then its dependents, in the order that they're
// placed.
data Change {
  stored: read Volume,
  listed: read Catalog,
  aim: Aim,
  new_text: [u8],
  moving: List<FileId>,
}

// One way to make a change, as far as it has got. `growth` is how many more blocks the files that
// it has placed take than they have now.
type Attempt {
  planner: Planner,
  plan: Plan = Plan {},
  long_bases: LongBases = LongBases(),
  crowd: Crowd? = none,
  growth: i128 = 0,
}

// An attempt that has placed every file.
data Outcome { plan: Plan, growth: i128 }

// The plan gives a file its new text, and moves just that file and its dependents.
pub spec fn Plan.makes_change(self, stored: Volume, changed: FileId, new_text: [u8]) -> Bool {
  @is_valid(stored, changed, new_text)
    and (every id in 0..stored.files.size {
      volume.includes(@placements, id) == (id == changed or stored.chains.base(id) == changed)
    })
    and if not stored.is_a_base(changed) and stored.has_room(changed, new_text.size) {
      @fits(stored)
    }
}

pub fn plan_change(
  stored: Volume,
  listed: Catalog,
  changed: FileId,
  new_text: [u8],
  aim: Aim,
) -> Plan {
  proved require stored.is_sound()
    and changed < stored.files.size
    and listed.lists_below(stored.files.size)
  claim never panics except ["deep recursion"]
  claim result.makes_change(stored, changed, new_text)

  moving = [changed].list() + moving_order(stored, changed)
  leaders = Leaders.of(moving, stored.chains.max_depth)
  attempt_change(Change { stored, listed, aim, new_text, moving }, leaders).plan
}

// Places the files one at a time, and races any rival plans that their moves call for. It gives way
// to the best of those as soon as it has taken as many blocks.
fn attempt_change(change: Change, take leaders: Leaders) -> Outcome {
  claim never panics except ["deep recursion"]
  claim result.plan.makes_change(change.stored, change.moving[0], change.new_text)
  claim terminates
  decreases leaders.unreserved_links()

  var attempt = Attempt.new(change), best_rival: Outcome? = none
  leaders.record(attempt.place_changed(change, leaders.changed.reserved))
  for id in change.moving[1..] {
    move = attempt.place_dependent(id, leaders.reserved_below(id))
    if leaders.raise_for(move) is some(raised) {
      // allow(deep-input): each rival raises one of two leaders, and max_depth limits that.
      rival = attempt_change(change, raised)
      if best_rival is not some(best) or rival.growth < best.growth { best_rival = rival }
    }

    if best_rival is some(best) and best.growth <= attempt.growth { return best }
    leaders.record(move)
  }

  attempt.finish()
}

fn Attempt.new(change: Change) -> Attempt {
  changed = change.moving[0]
  planner = Planner {
    stored: change.stored,
    listed: change.listed,
    aim: change.aim,
    max_depth: change.stored.chains.max_depth,
    uprooted: Set.of([changed]),
    changed,
    new_text: change.new_text,
    leaders: change.moving.first_items(2),
  }

  Attempt { planner }
}

// Places the changed file, with at least `reserved` links free below it.
fn Attempt.place_changed(edit self, change: Change, reserved: MaxDepth) -> Move {
  request = Request.of(change.moving[0], change.new_text)
  @crowd = @planner.crowd(edit @long_bases, request, change.moving[1..])

  // Its dependents are about to leave, so no chain has to end at it. But it stays high enough for a
  // crowd, since finding out at every save what they'd take elsewhere would be too slow.
  keeps_crowd = @crowd?.is_staying == true and change.aim is :cheap_copies
  links = max(reserved, if keeps_crowd { change.stored.chains.height(request.id) } else { 0 })
  spot = @planner.search(edit @long_bases, request, links)
  @settle(spot)
}

// Places the next dependent, with at least `reserved` links free below it.
fn Attempt.place_dependent(edit self, id: FileId, reserved: MaxDepth) -> Move {
  links = max(reserved, @planner.stored.chains.height(id))
  carried = if @crowd is some(crowd) { @planner.carry_over(crowd, id, links) } else { none }
  has_searched = carried is none
  spot = carried
    else @planner.search(edit @long_bases, Request.of(id, @planner.stored.read_all(id)), links)

  // The plan also has the changed file.
  moved_before = @plan.placements.size - 1
  move = @settle(spot)
  if edit @crowd is some(crowd) {
    @planner.open_routes(edit crowd, edit @long_bases, move, has_searched, moved_before)
  }

  move
}

fn Attempt.settle(edit self, take spot: Spot) -> Move {
  move = @planner.settle(edit @plan, spot)
  @growth += move.growth
  move
}

fn Attempt.finish(take self) -> Outcome {
  Attempt { planner, plan, growth, .. } = take self
  proof finished_plan_can_link(planner, plan.placements)
  Outcome { plan: Plan { ..plan, depths: proof_only(planner.all_depths()) }, growth }
}

// A file can only borrow from those that were placed before it. So the largest dependents go first,
// since a book can be a base for all of its chapters, and then the tallest, which have the least
// choice. Sizes are only compared roughly and ties are scrambled, or deleting a family of copies in
// order would move all of them at every step.
fn moving_order(stored: Volume, changed: FileId) -> List<FileId> {
  proved require changed < stored.files.size
  claim never panics
  claim every id in result { id < stored.files.size and stored.chains.base(id) == changed }
  claim every id in 0..stored.files.size {
    if stored.chains.base(id) == changed { result.has(id) }
  }

  claim result.all_distinct(id => id)

  var dependents = stored.chains.dependents(changed)
  largest = dependents.map(id => stored.files[id].size).max() else 0
  dependents.sort_by(id => {
    halvings = u64(largest / max(stored.files[id].size, 1)).bit_width()
    (halvings, -stored.chains.height(id), splitmix.mix(u64(id)))
  })

  dependents
}
