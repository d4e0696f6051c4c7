// Moves a *crowd*: dependents that have far more text in all than the changed file had.
//
// Reading and matching each of them would make a save take longer with every copy. So the file's
// old text is matched with a new base just once, and each dependent's table is *carried over* to
// that.

part of planning

// A crowd has more than this many times the text of its base.
const crowd_size = 8

// The ranges that the changed file's old text can borrow from a new base.
data Route { base: FileId, ranges: List<Borrowed> }

// `old_text` is none if the dependents aren't a crowd, and then there are no routes.
data Crowd {
  old_text: List<u8>? = none,
  routes: List<Route> = [],
  has_successor: Bool = false,
  // The file has kept most of its old text, so the crowd is likely to stay with it.
  is_staying: Bool = false,
}

// The first route leads to the file's new text.
fn Planner.crowd(self, edit long_bases: LongBases, changed: FileId, dependents: [FileId]) -> Crowd {
  size = @stored.files[changed].size
  if dependents.sum(id => i128(@stored.files[id].size)) <= crowd_size * i128(size) {
    return Crowd {}
  }

  var crowd = Crowd { old_text: @stored.read_all(changed) }
  if not @new_text.is_empty() { @add_route(edit crowd, edit long_bases, changed) }
  crowd.is_staying = crowd.routes.any(route => 2 * borrowed_size(route.ranges) > size)
  crowd
}

// The first dependent that has to search, and ends up elsewhere, shows the others where to go.
fn Planner.follow(self, edit crowd: Crowd, edit long_bases: LongBases, move: Move) {
  // If it grew, it has taken over some of the text that they need.
  successor = if move.growth <= 0 and move.base is some(base) { base } else { move.id }
  if crowd.has_successor or @changed == successor { return }
  @add_route(edit crowd, edit long_bases, successor)
  crowd.has_successor = true
}

fn Planner.add_route(self, edit crowd: Crowd, edit long_bases: LongBases, base: FileId) {
  old_text = crowd.old_text else return
  ranges = @compare(edit long_bases, old_text, base)
  crowd.routes.push(Route { base, ranges })
}

// Moves a dependent along the first route on which it takes no more blocks than it does now.
fn Planner.carry_over(edit self, edit plan: Plan, crowd: Crowd, id: FileId, room: Size) -> Move? {
  if crowd.routes.is_empty() { return none }

  // It keeps its listing. That leaves out any text that it can no longer borrow, but only until
  // there's enough of that to need another block.
  var listing = listing_again(@listed, id, false)

  // A search could make it smaller, if the changed file has taken in some of its own text.
  new_sketch = plan.listings[0].sketch
  is_taken_in = listing.held.any(key => new_sketch.has(key))
  if is_taken_in and @stored.files[id].blocks.size > 1 { return none }

  borrowed = @stored.borrowed(id)
  for route in crowd.routes {
    depth = 1 + (@depth(route.base) else continue)
    if depth + room > @max_depth { continue }
    placement = along(@stored, id, borrowed, route) else continue
    if depth == @max_depth { listing.held = listing.held.map(for_dead_end) }
    listing.tag = listing.tag.map(tag => Tag { ..tag, base: route.base })
    return @settle(edit plan, placement, depth, listing)
  }

  none
}

// A dependent's differences from a route's base, if they'd fit in the blocks that it has now.
fn along(stored: Volume, id: FileId, borrowed: [Borrowed], route: Route) -> Placement? {
  file = stored.files[id]
  capacity = file.blocks.size * stored.disk.block_size
  ranges = matching.composed(borrowed, route.ranges)

  // This spares reading a text that the base has little of.
  if file.size - borrowed_size(ranges) > capacity { return none }
  placement = stored.rebased(id, route.base, ranges)
  if placement.bytes.size <= capacity { placement } else { none }
}

fn borrowed_size(ranges: [Borrowed]) -> i128 { ranges.sum(range => i128(range.size)) }
