// Moves a *crowd*: dependents that have far more text in all than the changed file had.
//
// Reading and matching each of them would make a save take longer with every copy. So the file's
// old text is matched with a new base just once, and each dependent's table is *carried over* to
// that.

part of planning

// A crowd has more than this many times the text of its base.
const crowd_size = 8

// Dependents of one height are *gathered* under one of their own, their *hub*, once they outnumber
// the ones that move before them by this many. The next change then moves the hub alone. Hubs are
// gathered in turn, so a file that's saved again and again keeps few dependents.
const most_ungathered = 64

// The ranges that the changed file's old text can borrow from a new base.
data Route { base: FileId, ranges: List<Borrowed> }

// The routes are tried in order.
data Crowd {
  old_text: List<u8>,
  // This is of the changed file's new text.
  new_sketch: Sketch,
  routes: List<Route>,
  // The file has kept most of its old text, so the crowd is likely to stay with it.
  is_staying: Bool,
  count_by_height: Map<Size, Int>,
  // Whether there's a route yet for those that can't follow the new text, and one to a hub.
  has_fallback: Bool = false,
  has_hub: Bool = false,
}

// The route's ranges are true of the changed file's old text, and of what its base is going to
// have.
spec fn Planner.is_open(self, route: Route, old_text: [u8]) -> Bool {
  route.base < @stored.files.size
    and matching.are_true_copies(
      route.ranges,
      old_text,
      text_after(@stored, @changed, @new_text, route.base),
    )
}

spec fn Planner.can_move(self, crowd: Crowd) -> Bool {
  @changed is some(changed)
    and crowd.old_text == @stored.text(changed)
    and every route in crowd.routes { @is_open(route, crowd.old_text) }
}

// Returns none if the changed file's dependents aren't a crowd. The first route leads to its new
// text, which is in the request.
fn Planner.crowd(
  self,
  edit long_bases: LongBases,
  request: Request,
  dependents: [FileId],
) -> Crowd? {
  proved require @agrees_with(long_bases) and @changed == request.id and @is_asked_for(request)
  proved require every id in dependents { id < @stored.files.size }
  claim never panics except ["deep recursion"]
  claim @agrees_with(long_bases) and if result is some(crowd) { @can_move(crowd) }

  changed = request.id
  size = @stored.files[changed].size
  if dependents.sum(id => i128(@stored.files[id].size)) <= crowd_size * i128(size) { return none }

  old_text = @stored.read_all(changed)
  var routes = List<Route>(), count_by_height = Map<Size, Int>()
  if not @new_text.is_empty() { routes.push(@route(edit long_bases, old_text, changed)) }
  is_staying = routes.any(route => 2 * borrowed_size(route.ranges) > size)
  for id in dependents { count_by_height.increment(@stored.chains.height(id)) }
  Crowd { old_text, new_sketch: request.profile.sketch, routes, is_staying, count_by_height }
}

// Adds any routes that a dependent's move opens for the rest. `moved_before` counts the others so
// far.
fn Planner.open_routes(
  self,
  edit crowd: Crowd,
  edit long_bases: LongBases,
  move: Move,
  has_searched: Bool,
  moved_before: Size,
) {
  proved require @agrees_with(long_bases) and @can_move(crowd)
  proved require move.id < @stored.files.size
    and if move.base is some(base) { base < @stored.files.size }
  claim never panics except ["deep recursion"]
  claim @agrees_with(long_bases) and @can_move(crowd)

  // The first that has to search, and ends up elsewhere, shows the rest where to go. If it grew, it
  // has taken over some of the text that they need.
  fallback = if move.growth <= 0 and move.base is some(base) { base } else { move.id }
  if has_searched and not crowd.has_fallback and @changed != fallback {
    crowd.routes.push(@route(edit long_bases, crowd.old_text, fallback))
    crowd.has_fallback = true
  }

  is_due =
    crowd.count_by_height.get(move.height) is some(count) and count > moved_before + most_ungathered
  if is_due and not crowd.has_hub and move.depth + move.height < @max_depth {
    crowd.routes.insert(0, @route(edit long_bases, crowd.old_text, move.id))
    crowd.has_hub = true
  }
}

fn Planner.route(self, edit long_bases: LongBases, old_text: [u8], base: FileId) -> Route {
  proved require base < @stored.files.size and @agrees_with(long_bases)
  claim never panics except ["deep recursion"]
  claim @agrees_with(long_bases) and @is_open(result, old_text)

  Route { base, ranges: @compare(edit long_bases, old_text, base) }
}

// A dependent's spot along the first route that leaves `reserved` links below it, and on which it
// takes no more blocks than it does now.
fn Planner.carry_over(self, crowd: Crowd, id: FileId, reserved: Size) -> Spot? {
  proved require id < @stored.files.size
    and @stored.chains.base(id) == @changed
    and @can_move(crowd)
  claim never panics except ["deep recursion"]
  claim if result is some(spot) { @can_take(spot, id, reserved) }

  // It keeps its listing. That leaves out any text that it can no longer borrow, but only until
  // there's enough of that to need another block.
  var listing = @listed.listing(id)

  // A search could make it smaller, if the changed file has taken in some of its own text.
  is_taken_in = listing.own.any(fingerprint => crowd.new_sketch.has(fingerprint))
  if is_taken_in and @stored.files[id].blocks.size > 1 { return none }

  borrowed = @stored.borrowed(id)
  for route in crowd.routes {
    depth = 1 + (@depth(route.base) else continue)
    if depth + reserved > @max_depth { continue }
    placement = @along(route, id, borrowed) else continue
    listing.move_to(route.base, depth == @max_depth)
    return Spot { placement, depth, listing }
  }

  none
}

// A dependent's differences from a route's base, if they'd fit in the blocks that it has now.
fn Planner.along(self, route: Route, id: FileId, borrowed: [Borrowed]) -> Placement? {
  proved require id < @stored.files.size and @changed != id
  proved require @stored.chains.base(id) is some(base)
    and @is_open(route, @stored.text(base))
    and matching.are_true_copies(borrowed, @stored.text(id), @stored.text(base))
  claim never panics except ["deep recursion"]
  claim if result is some(placement) {
    placement.id == id
      and placement.base() == route.base
      and placement.is_worthwhile(@stored.disk.block_size)
      and is_true(placement, @stored, @changed, @new_text)
  }

  file = @stored.files[id]
  capacity = file.blocks.size * @stored.disk.block_size
  ranges = matching.composed(borrowed, route.ranges)
  proof matching.composed_is_true(
    borrowed,
    route.ranges,
    ranges,
    @stored.text(id),
    @stored.text(@stored.chains.base(id) else 0),
    text_after(@stored, @changed, @new_text, route.base),
  )

  // This spares reading a text that the base has little of.
  if file.size - borrowed_size(ranges) > capacity { return none }
  placement = @stored.rebased(id, route.base, ranges)
  if placement.bytes.size <= capacity { placement } else { none }
}

fn borrowed_size(ranges: [Borrowed]) -> i128 { ranges.sum(range => i128(range.size)) }
