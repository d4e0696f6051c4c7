// Chooses one file's base: finds the files that are like it, and compares it with the likeliest.

part of planning

// Comparing a text with a base reads that through its whole chain, so the shortlist only has this
// many. `bases_to_try` may add a twin and a leader.
const most_shortlisted = 4

// A text that needs a place. `owed` is the blocks that its file's dependents stand to lose, if it
// goes too deep for them to borrow from.
data Request { id: FileId, text: [u8], profile: Profile, owed: i128 }

fn Request.of(id: FileId, text: [u8], owed: i128 = 0) -> Request {
  Request { id, text, profile: Profile.of(text), owed }
}

// A file that has its place, and so could be a base.
data Candidate { id: FileId, depth: Size }

// The file has `shared` fingerprints in common with a text.
data Similar { file: Candidate, shared: Size }

// `count` files at one depth have the same checksum as a text, and this is one of them.
data Twin { file: Candidate, count: Size }

// What the catalogs have that's like a text, by its samples and by its checksum.
data Lookalikes { similar: List<Similar>, twins: List<Twin> }

data Choice { placement: Placement, depth: Size, ranges: List<Borrowed> }

// Finds a text's best spot that leaves `reserved` links below it, for the chains that will end at
// it.
fn Planner.search(self, edit long_bases: LongBases, take request: Request, reserved: Size) -> Spot {
  proved require @is_asked_for(request) and @agrees_with(long_bases) and reserved <= @max_depth
  claim never panics except ["deep recursion"]
  claim @agrees_with(long_bases) and @can_take(result, (old request).id, reserved)

  Choice { placement, depth, ranges } = @choose(edit long_bases, request, @max_depth - reserved)
  is_dead_end = depth == @max_depth
  listing =
    Listing.of(placement, take request.profile, ranges, is_dead_end, @stored.disk.block_size)
  Spot { placement, depth, listing }
}

// The request has the text that its file is going to have.
spec fn Planner.is_asked_for(self, request: Request) -> Bool {
  request.id < @stored.files.size
    and request.text == text_after(@stored, @changed, @new_text, request.id)
}

// Tries a few bases, shallowest first. Each replaces the best form so far if it takes fewer blocks,
// so a tie goes to the shorter chain. But one that would put the text at `deepest` also has to make
// up for its charge.
fn Planner.choose(self, edit long_bases: LongBases, request: Request, deepest: Size) -> Choice {
  proved require @is_asked_for(request) and @agrees_with(long_bases)
  claim never panics except ["deep recursion"]
  claim @agrees_with(long_bases)
  claim result.depth <= deepest
    and is_below(@stored.chains, @uprooted, @new_depths, result.placement.base(), result.depth)
  claim result.placement.id == request.id and result.placement.size == request.text.size
  claim result.placement.is_worthwhile(@stored.disk.block_size)
  claim is_true(result.placement, @stored, @changed, @new_text)

  Request { id, text, profile, .. } = request
  block_size = @stored.disk.block_size
  var best: Choice? = none, fewest_blocks = blocks_for(text.size, block_size)
  found = Lookalikes { similar: @similar_files(profile.sketch), twins: @twins_of(profile.checksum) }
  for base in @bases_to_try(found, deepest) {
    invariant @agrees_with(long_bases) and fewest_blocks <= blocks_for(text.size, block_size)
    invariant if best is some(choice) {
      choice.placement.is_worthwhile(block_size)
        and is_true(choice.placement, @stored, @changed, @new_text)
    }

    // Even an exact copy needs a block for its table.
    if fewest_blocks <= 1 { break }

    ranges = @compare(edit long_bases, text, base.id)
    placement = Placement.borrowing(id, text, base.id, ranges)
    blocks = blocks_for(placement.bytes.size, block_size)
    if blocks >= fewest_blocks { continue }

    choice = Choice { placement, depth: base.depth + 1, ranges }
    if choice.depth == deepest and @charge(request, found, choice) >= fewest_blocks - blocks {
      continue
    }

    fewest_blocks = blocks
    best = choice
  }

  best else Choice { placement: Placement.whole(id, text), depth: 0, ranges: [] }
}

// The blocks that other files are likely to need, if a text goes so deep that they can't borrow
// from it. A copy would take all of the text's blocks again, where one block would have done.
fn Planner.charge(self, request: Request, found: Lookalikes, choice: Choice) -> i128 {
  claim never panics

  extra = blocks_for(choice.placement.bytes.size, @stored.disk.block_size) - 1
  if extra <= 0 or @aim is :fewest_blocks { return 0 }

  // It expects as many more copies as there are at that depth already. So they never waste more in
  // all than the text takes whole.
  exact =
    found.twins.sum(twin => if twin.file.depth == choice.depth { i128(twin.count) } else { 0 })
  near = if choice.depth == @max_depth {
    @count_near_twins(found.similar, request.profile, choice.ranges)
  } else {
    0
  }

  // More copies than bytes can't change the choice, but could overflow the product.
  copies = min(max(exact, near), request.text.size)

  // Its dependents lose what they're owed, but are charged as one more copy at most.
  max(copies * i128(extra), min(request.owed, i128(extra)))
}

// Counts the dead ends that have most of a text, and most of the part that's outside these ranges.
// That part may have very few samples, so a majority of only one or two doesn't count.
fn Planner.count_near_twins(
  self,
  similar: [Similar],
  profile: Profile,
  ranges: [Borrowed],
) -> Size {
  own = Sketch.of(fingerprints.not_borrowed(profile.samples, ranges))
  similar.count(other => {
    other.file.depth == @max_depth
      and 2 * other.shared > profile.sketch.fingerprints.size
      and 2 * @count_shared(other.file.id, own) > own.fingerprints.size + 2
  })
}

// The ranges that a text can borrow from a file, once the change has been made.
fn Planner.compare(self, edit long_bases: LongBases, text: [u8], id: FileId) -> List<Borrowed> {
  spec base_text = text_after(@stored, @changed, @new_text, id)

  proved require id < @stored.files.size and @agrees_with(long_bases)
  claim never panics except ["deep recursion"]
  claim @agrees_with(long_bases)
  claim matching.are_true_copies(result, text, base_text)
    and every range in result { range.size > 0 }
  claim if base_text.is_empty() { result.is_empty() }

  base = long_bases.swap_remove(id) else {
    Base.of(if @changed == id { copy @new_text } else { @stored.read_all(id) })
  }

  ranges = matching.borrowed_ranges(text, base)
  if base.text.size > 2 * text.size { long_bases[id] = base }
  ranges
}

spec fn Planner.are_stored(self, ids: Set<FileId>) -> Bool {
  every id in ids { id < @stored.files.size }
}

spec fn Planner.is_assessed(self, candidate: Candidate) -> Bool {
  candidate.id < @stored.files.size and candidate.depth == @depth_of(candidate.id)
}

// The files that are listed under any of these fingerprints, shallowest first and then most
// similar.
fn Planner.similar_files(self, sketch: Sketch) -> List<Similar> {
  claim never panics
  claim every other in result { @is_assessed(other.file) }

  var holders = Set<FileId>()
  for key in listings.keys_to_search(sketch) {
    invariant @are_stored(holders)

    @newly_listed.each_holder(key, none, id => {
      invariant @are_stored(holders)

      holders.add(id)
    })

    @listed.each_holder(key, @changed, id => {
      invariant @are_stored(holders)

      if not @new_bases.has(id) { holders.add(id) }
    })
  }

  var similar =
    holders.filter_map(id => Similar { file: try @assess(id), shared: @count_shared(id, sketch) })
  prove every other in similar { @is_assessed(other.file) }
  similar.sort_by(other => (other.file.depth, -other.shared, other.file.id))
  similar
}

// The files that have their places and a text with this checksum, by depth.
fn Planner.twins_of(self, checksum: u64) -> List<Twin> {
  claim never panics
  claim every twin in result { @is_assessed(twin.file) }

  // Apart from the changed file, a group either stays where it is or moves as a whole.
  staying =
    @listed.twin_groups(checksum, @changed).filter(group => not @new_bases.has(group.member))
  groups = staying + @newly_listed.twin_groups(checksum, none)
  groups.filter_map(group => Twin { file: try @assess(group.member), count: group.count })
}

// The shortlist, and two files that the samples may have undersold: the shallowest twin, and the
// first leader that's similar at all. A book is sampled more thinly than another of its excerpts.
fn Planner.bases_to_try(self, found: Lookalikes, deepest: Size) -> List<Candidate> {
  proved require every other in found.similar { @is_assessed(other.file) }
  proved require every twin in found.twins { @is_assessed(twin.file) }
  claim never panics
  claim every candidate in result { @is_assessed(candidate) and candidate.depth < deepest }

  var chosen = @shortlist(found.similar, deepest)
  if found.twins.min_by(twin => twin.file.depth) is some(twin) {
    add_candidate(edit chosen, twin.file, deepest)
  }

  for leader in @leaders {
    similar = found.similar.first_where(other => other.file.id == leader) else continue
    add_candidate(edit chosen, similar.file, deepest)
    break
  }

  chosen.sort_by(candidate => candidate.depth)
  chosen
}

// The similar files that are worth comparing in full, shallowest first: the most similar at each
// depth under `deepest`, if it's more similar than all the shallower ones. If that's too many, it
// keeps an even spread of them, from the shallowest to the most similar.
fn Planner.shortlist(self, similar: [Similar], deepest: Size) -> List<Candidate> {
  proved require every other in similar { @is_assessed(other.file) }
  claim never panics
  claim every candidate in result { @is_assessed(candidate) and candidate.depth < deepest }
  claim result.size <= most_shortlisted

  var chosen = List<Candidate>(), most_shared: Size? = none
  for other in similar {
    is_better = most_shared is not some(most) or other.shared > most
    if other.file.depth < deepest and is_better {
      chosen.push(other.file)
      most_shared = other.shared
    }
  }

  if chosen.size <= most_shortlisted { return chosen }
  List.filled_by(most_shortlisted, i => chosen[i * (chosen.size - 1) / (most_shortlisted - 1)])
}

fn add_candidate(edit chosen: List<Candidate>, candidate: Candidate, deepest: Size) {
  if candidate.depth < deepest and not chosen.any(other => other.id == candidate.id) {
    chosen.push(candidate)
  }
}

// Returns none if the file's chain is still waiting for its place.
fn Planner.assess(self, id: FileId) -> Candidate? {
  proved require id < @stored.files.size

  Candidate { id, depth: try @depth(id) }
}

fn Planner.count_shared(self, id: FileId, sketch: Sketch) -> Size {
  (if @new_bases.has(id) { @newly_listed } else { @listed }).count_shared(id, sketch)
}
