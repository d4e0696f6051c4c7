// Chooses one file's base: finds the files that are like it, and compares it with the likeliest.

part of planning

// Comparing a text with a base reads that through its whole chain, so only this many similar
// files are tried.
const most_compared = 4

// `shared` counts the fingerprints that a text has in common with this file.
data Candidate { id: FileId, depth: Size, shared: Size }

// `count` files at this depth have the same checksum as a text, and this is one of them.
data Twin { id: FileId, depth: Size, count: Size }

data Choice { placement: Placement, depth: Size, ranges: List<Borrowed> }

// Finds a file's best spot that leaves `room` links below it, for the chains that will end at it.
fn Planner.search(self, edit long_bases: LongBases, id: FileId, text: [u8], room: Size) -> Spot {
  proved require id < @stored.files.size and @agrees_with(long_bases) and room <= @max_depth
  proved require text == text_after(@stored, @changed, @new_text, id)
  claim never panics except ["deep recursion"]
  claim @agrees_with(long_bases) and @can_take(result, id, room)

  profile = Profile.of(text)
  Choice { placement, depth, ranges } =
    @choose(edit long_bases, id, text, profile, @max_depth - room)
  listing = Listing.of(placement, profile, ranges, depth == @max_depth, @stored.disk.block_size)
  Spot { placement, depth, listing }
}

// Returns the form that costs the fewest blocks, and of those the one with the shortest chain.
fn Planner.choose(
  self,
  edit long_bases: LongBases,
  id: FileId,
  text: [u8],
  profile: Profile,
  deepest: Size,
) -> Choice {
  proved require text == text_after(@stored, @changed, @new_text, id)
  proved require id < @stored.files.size and @agrees_with(long_bases)
  claim never panics except ["deep recursion"]
  claim @agrees_with(long_bases)
  claim result.depth <= deepest
    and is_below(@stored.chains, @uprooted, @new_depths, result.placement.base(), result.depth)
  claim result.placement.id == id and result.placement.size == text.size
  claim result.placement.is_worthwhile(@stored.disk.block_size)
  claim is_true(result.placement, @stored, @changed, @new_text)

  block_size = @stored.disk.block_size
  var best: Choice? = none, fewest_blocks = blocks_for(text.size, block_size)
  similar = @similar_files(profile.sketch)
  twins = @twins_of(profile.checksum)
  for candidate in @bases_to_try(similar, twins, deepest) {
    invariant @agrees_with(long_bases) and fewest_blocks <= blocks_for(text.size, block_size)
    invariant if best is some(choice) {
      choice.placement.is_worthwhile(block_size)
        and is_true(choice.placement, @stored, @changed, @new_text)
    }

    // Even an exact copy needs a block for its table.
    if fewest_blocks <= 1 { break }

    ranges = @compare(edit long_bases, text, candidate.id)
    placement = Placement.borrowing(id, text, candidate.id, ranges)
    blocks = blocks_for(placement.bytes.size, block_size)

    depth = candidate.depth + 1
    if blocks >= fewest_blocks { continue }

    // A file that's as deep as it can be is charged for the blocks that others will need because
    // they can't borrow from it.
    var charge: i128 = 0
    if depth == deepest and blocks > 1 and @aim is :cheap_copies {
      own = Sketch.of(fingerprints.not_borrowed(profile.samples, ranges))
      near_twins = if depth == @max_depth {
        @count_near_twins(similar, profile.sketch, own)
      } else {
        0
      }

      // It expects as many more copies as there are at that depth already, and each would need its
      // blocks again. So they never waste more in all than the text takes whole.
      exact_twins = twins.sum(twin => if twin.depth == depth { i128(twin.count) } else { 0 })

      // More copies than blocks can't change the answer, but could overflow the product.
      copies = min(max(exact_twins, near_twins), fewest_blocks)
      charge = max(copies * i128(blocks - 1), min(@owed_to_dependents(id), i128(blocks - 1)))
    }

    if i128(blocks) + charge < fewest_blocks {
      fewest_blocks = blocks
      best = Choice { placement, depth, ranges }
    }
  }

  best else Choice { placement: Placement.whole(id, text), depth: 0, ranges: [] }
}

// The ranges that a text can borrow from a file, once the change has been made.
fn Planner.compare(self, edit long_bases: LongBases, text: [u8], id: FileId) -> List<Borrowed> {
  spec base_text = text_after(@stored, @changed, @new_text, id)

  proved require id < @stored.files.size and @agrees_with(long_bases)
  claim never panics except ["deep recursion"]
  claim @agrees_with(long_bases)
  claim matching.are_true_copies(result, text, base_text)
    and every range in result { range.size > 0 }
  claim if base_text.is_empty() { result.is_empty() }

  base = long_bases.swap_remove(id) else {
    Base.of(if @changed == id { copy @new_text } else { @stored.read_all(id) })
  }

  ranges = matching.borrowed_ranges(text, base)
  if base.text.size > 2 * text.size { long_bases[id] = base }
  ranges
}

// The blocks that a file's dependents save by borrowing from it, if it's too deep and so are they.
// In a change of text, they either stay below it or have a rival plan.
fn Planner.owed_to_dependents(self, id: FileId) -> i128 {
  if @changed is not none { return 0 }
  @stored.chains.dependents(id).sum(other => {
    file = @stored.files[other]
    i128(blocks_for(file.size, @stored.disk.block_size) - file.blocks.size)
  })
}

// Counts the dead ends that have most of a text, and most of the part that it can't borrow. That
// part may have very few samples, so a majority of only one or two doesn't count.
fn Planner.count_near_twins(self, similar: [Candidate], all: Sketch, own: Sketch) -> Size {
  similar.count(other => {
    other.depth == @max_depth
      and 2 * other.shared > all.fingerprints.size
      and 2 * @count_shared(other.id, own) > own.fingerprints.size + 2
  })
}

spec fn Planner.are_stored(self, ids: Set<FileId>) -> Bool {
  every id in ids { id < @stored.files.size }
}

spec fn Planner.is_assessed(self, candidate: Candidate) -> Bool {
  candidate.id < @stored.files.size and candidate.depth == @depth_of(candidate.id)
}

// The files that are listed under any of these fingerprints, shallowest first and then most
// similar.
fn Planner.similar_files(self, sketch: Sketch) -> List<Candidate> {
  claim never panics
  claim every candidate in result { @is_assessed(candidate) }

  var holders = Set<FileId>()
  for key in listings.keys_to_search(sketch) {
    invariant @are_stored(holders)

    @newly_listed.each_holder(key, none, id => {
      invariant @are_stored(holders)

      holders.add(id)
    })

    @listed.each_holder(key, @changed, id => {
      invariant @are_stored(holders)

      if not @new_bases.has(id) { holders.add(id) }
    })
  }

  var candidates = holders.filter_map(id => @assess(id, sketch))
  prove every candidate in candidates { @is_assessed(candidate) }
  candidates.sort_by(candidate => (candidate.depth, -candidate.shared, candidate.id))
  candidates
}

// The bases that are worth comparing in full, shallowest first: the most similar at each depth
// under `deepest`, if it's more similar than all the shallower ones. If that's too many, it keeps
// an even spread of them, from the shallowest to the most similar.
fn Planner.shortlist(self, similar: [Candidate], deepest: Size) -> List<Candidate> {
  proved require every candidate in similar { @is_assessed(candidate) }
  claim never panics
  claim every candidate in result { @is_assessed(candidate) and candidate.depth < deepest }
  claim result.size <= most_compared

  var chosen = List<Candidate>()
  for candidate in similar {
    is_better = chosen.last() is not some(last) or candidate.shared > last.shared
    if candidate.depth < deepest and is_better { chosen.push(candidate) }
  }

  if chosen.size <= most_compared { return chosen }
  List.filled_by(most_compared, i => chosen[i * (chosen.size - 1) / (most_compared - 1)])
}

// The files that have their places and a text with this checksum, by depth.
fn Planner.twins_of(self, checksum: u64) -> List<Twin> {
  claim never panics
  claim every twin in result {
    twin.id < @stored.files.size and twin.depth == @depth_of(twin.id)
  }

  // Apart from the changed file, a group either stays where it is or moves as a whole.
  staying =
    @listed.twin_groups(checksum, @changed).filter(group => not @new_bases.has(group.member))
  groups = staying + @newly_listed.twin_groups(checksum, none)
  groups.filter_map(group => Twin {
    id: group.member,
    depth: try @depth(group.member),
    count: group.count,
  })
}

// The shortlist, and two files that the samples may have undersold: the shallowest twin, and the
// first leader that's similar at all. A book is sampled more thinly than another of its excerpts.
fn Planner.bases_to_try(
  self,
  similar: [Candidate],
  twins: [Twin],
  deepest: Size,
) -> List<Candidate> {
  proved require every candidate in similar { @is_assessed(candidate) }
  proved require every twin in twins {
    twin.id < @stored.files.size and twin.depth == @depth_of(twin.id)
  }

  claim never panics
  claim every candidate in result { @is_assessed(candidate) and candidate.depth < deepest }

  var chosen = @shortlist(similar, deepest)
  if twins.min_by(twin => twin.depth) is some(twin) {
    add_candidate(edit chosen, Candidate { id: twin.id, depth: twin.depth, shared: 0 }, deepest)
  }

  for leader in @leaders {
    candidate = similar.first_where(other => other.id == leader) else continue
    add_candidate(edit chosen, candidate, deepest)
    break
  }

  chosen.sort_by(candidate => candidate.depth)
  chosen
}

fn add_candidate(edit chosen: List<Candidate>, candidate: Candidate, deepest: Size) {
  if candidate.depth < deepest and not chosen.any(other => other.id == candidate.id) {
    chosen.push(candidate)
  }
}

fn Planner.assess(self, id: FileId, sketch: Sketch) -> Candidate? {
  proved require id < @stored.files.size

  Candidate { id, depth: try @depth(id), shared: @count_shared(id, sketch) }
}

fn Planner.count_shared(self, id: FileId, sketch: Sketch) -> Size {
  (if @new_bases.has(id) { @newly_listed } else { @listed }).count_shared(id, sketch)
}
