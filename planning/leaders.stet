// A change has two *leaders*, which the other files that move are likeliest to borrow from. One is
// the changed file. The other is its *main dependent*, which moves before the rest.
//
// A leader may go so deep that a later file can't borrow from it. If that file grows, a *rival*
// plan is made, which reserves more links below the leader and so puts it higher up.

part of planning

data Leader {
  // This is none for the main dependent of a file that has no dependents.
  id: FileId?,
  // The links that the plan has to leave free below it.
  reserved: MaxDepth = 0,
  // Where the plan has put it, for as long as a rival may try it higher up.
  depth: Size? = none,
}

type Leaders { changed: Leader, main_dependent: Leader, max_depth: MaxDepth }
  claim @changed.is_within(@max_depth) and @main_dependent.is_within(@max_depth)
  claim @changed.depth is none or @main_dependent.reserved == 0

spec fn Leader.is_within(self, max_depth: MaxDepth) -> Bool {
  (@depth else 0) + @reserved <= max_depth
}

// Each rival has fewer of these than the plan that made it, so rivals can't go on forever.
spec fn Leaders.unreserved_links(self) -> Int {
  (@max_depth - @changed.reserved) + (@max_depth - @main_dependent.reserved)
}

// `moving` has the changed file, and then its dependents.
fn Leaders.of(moving: [FileId], max_depth: MaxDepth) -> Leaders {
  Leaders {
    changed: Leader { id: moving.get(0) },
    main_dependent: Leader { id: moving.get(1) },
    max_depth,
  }
}

fn Leaders.reserved_below(self, id: FileId) -> MaxDepth {
  if @changed.id == id { return @changed.reserved }
  if @main_dependent.id == id { @main_dependent.reserved } else { 0 }
}

// Notes where a file has gone, if it's a leader that a rival may try higher up.
fn Leaders.record(edit self, move: Move) {
  proved require move.depth + @reserved_below(move.id) <= @max_depth

  if @changed.id == move.id {
    // A rival that raises the main dependent leaves the changed file to the plan that made it.
    if @main_dependent.reserved == 0 { @changed.depth = move.depth }
  } else if @main_dependent.id == move.id {
    // It's only worth raising if it grew, by taking over some of the text.
    if move.growth > 0 { @main_dependent.depth = move.depth }
  }
}

// The leaders of a rival plan, if this dependent has grown and one of these was too deep for it.
// Each is only raised once, since the rival makes rivals of its own.
fn Leaders.raise_for(edit self, move: Move) -> Leaders? {
  proved require move.height < @max_depth
  claim if result is some(raised) {
    raised.max_depth == @max_depth and raised.unreserved_links() < @unreserved_links()
  }

  if move.growth <= 0 { return none }
  links = move.height + 1
  var raised = Leaders {
    changed: Leader { ..@changed, depth: none },
    main_dependent: Leader { ..@main_dependent, depth: none },
    max_depth: @max_depth,
  }

  if @changed.is_too_deep_for(links, @max_depth) {
    @changed.depth = none
    raised.changed.reserved = links
  } else if @main_dependent.is_too_deep_for(links, @max_depth) {
    @main_dependent.depth = none
    raised.main_dependent.reserved = links
  } else {
    return none
  }

  raised
}

fn Leader.is_too_deep_for(self, links: Size, max_depth: MaxDepth) -> Bool {
  @depth is some(depth) and depth + links > max_depth
}
