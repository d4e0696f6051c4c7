// Lemmas about the depths and the texts that a plan gives the files. Most are inductions up an old
// chain.

part of planning

spec fn most_links_above(links: Chains, id: FileId) -> Int {
  if id < links.size() { links.max_depth - links.height(id) } else { 0 }
}

// Placing a file changes no depth that was already known.
proof fn depths_stay(
  links: Chains,
  uprooted: Set<FileId>,
  placed: NewDepths,
  new: FileId,
  depth: Size,
) {
  require is_moving(links, uprooted, new) and not placed.has(new)
  claim every id: FileId {
    if planned_depth(links, uprooted, placed, id) >= 0 {
      planned_depth(links, uprooted, placed.with_entry(new, depth), id)
        == planned_depth(links, uprooted, placed, id)
    }
  } by {
    depth_stays(links, uprooted, placed, new, depth, id)
  }
}

proof fn depth_stays(
  links: Chains,
  uprooted: Set<FileId>,
  placed: NewDepths,
  new: FileId,
  depth: Size,
  id: FileId,
) {
  spec known = planned_depth(links, uprooted, placed, id)

  require is_moving(links, uprooted, new) and not placed.has(new)

  claim if known >= 0 {
    planned_depth(links, uprooted, placed.with_entry(new, depth), id) == known
  }

  decreases most_links_above(links, id)

  if id < links.size() and links.base(id) is some(base) {
    depth_stays(links, uprooted, placed, new, depth, base)
  }
}

proof fn depth_is_within_limit(planner: Planner, id: FileId) {
  spec links = planner.stored.chains

  claim planner.depth_of(id) + kept_height(links, planner.uprooted, id) <= links.max_depth
  claim if planner.depth_of(id) >= 0 { id < links.size() }

  decreases most_links_above(planner.stored.chains, id)

  if id < links.size() and links.base(id) is some(base) { depth_is_within_limit(planner, base) }
}

spec fn Planner.is_finished(self) -> Bool {
  every id in 0..@stored.files.size {
    if is_moving(@stored.chains, @uprooted, id) { @new_bases.has(id) }
  }
}

proof fn depth_is_known(planner: Planner, id: FileId) {
  require planner.is_finished() and id < planner.stored.files.size
  claim planner.depth_of(id) >= 0
  decreases most_links_above(planner.stored.chains, id)

  if planner.stored.chains.base(id) is some(base) { depth_is_known(planner, base) }
}

spec fn Planner.all_depths(self) -> Depths {
  Depths {
    of: range_list(0, @stored.files.size)
      .map(id => if 0 <= id < @stored.files.size { @depth_of(id) } else { 0 }),
  }
}

proof fn finished_plan_can_link(planner: Planner, placements: [Placement]) {
  spec stored = planner.stored
  spec depths = planner.all_depths()

  require every placement in placements {
    planner.new_bases.get(placement.id) == some(placement.base())
  }

  require every id in 0..stored.files.size {
    if is_moving(stored.chains, planner.uprooted, id) { volume.includes(placements, id) }
  }

  claim stored.can_link(placements, depths)

  prove planner.is_finished()
    and (every id in planner.uprooted { stored.moves_dependents(placements, id) })
  prove every id in 0..stored.files.size {
    depths.of[id] == planner.depth_of(id)
      and 0 <= depths.of[id]
      and depths.of[id] + kept_height(stored.chains, planner.uprooted, id)
        <= stored.chains.max_depth
  } by {
    depth_is_known(planner, id)
    depth_is_within_limit(planner, id)
  }
}

// When just the files that are too deep move, the others stay as deep as they were.
proof fn shallow_file_keeps_depth(planner: Planner, id: FileId) {
  spec links = planner.stored.chains

  require every other in planner.uprooted { links.links_above(other) > planner.max_depth }

  claim if id < links.size() and links.links_above(id) <= planner.max_depth {
    planner.depth_of(id) == links.links_above(id)
  }

  decreases most_links_above(planner.stored.chains, id)

  if id < links.size() and links.base(id) is some(base) { shallow_file_keeps_depth(planner, base) }
}

// Once a plan has been applied, each file borrows only what its base has.
pub proof fn applied_plan_is_sound(
  before: Volume,
  after: Volume,
  plan: Plan,
  changed: FileId?,
  new_text: [u8],
) {
  require before.is_sound() and plan.has_sound_places(before, changed, new_text)
  require if changed is some(id) {
    volume.includes(plan.placements, id) and before.moves_dependents(plan.placements, id)
  }

  require after.files.size == before.files.size
    and every placement in plan.placements { after.has_placed(placement) }
  require every id in 0..after.files.size {
    volume.includes(plan.placements, id) or after.keeps(before, id)
  }

  claim every id in 0..after.files.size {
    after.text(id) == text_after(before, changed, new_text, id)
  }

  claim after.is_sound()

  prove every id in 0..after.files.size {
    after.text(id) == text_after(before, changed, new_text, id)
  }

  prove every placement in plan.placements {
    if after.chains.base(placement.id) is some(base) {
      after.files[placement.id].meaning.borrows_from(after.text(base))
    }
  }

  prove every id in 0..after.files.size {
    if not volume.includes(plan.placements, id) and after.chains.base(id) is some(base) {
      after.text(base) == before.text(base)
    }
  }
}
