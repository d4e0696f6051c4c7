// Which file borrows from which. Only this module can change that, and it refuses a link that would
// make a loop or too long a chain.
//
// Each file has a height: the length of the longest chain that ends at it. Heights rise along every
// chain and stop at max_depth, which is all that it takes to rule out both faults.

pub type FileId = Size

// A read recurses once for each link, so this keeps it well within any stack.
pub type MaxDepth = Int where 0 <= it <= 255

type Node {
  base: FileId? = none,
  height: Size = 0,
  dependents: Set<FileId> = Set(),
  // The dependents again, by height, so that finding the tallest doesn't take a visit to each.
  levels: List<Set<FileId>> = [],
}

pub type Chains { pub readonly max_depth: MaxDepth, nodes: List<Node> }
  claim every id, node in @nodes {
    node.height <= @max_depth
      and if node.base is some(base) {
        base < @nodes.size
          and node.height < @nodes[base].height
          and @nodes[base].dependents.has(id)
          and @nodes[base].is_at_level(node.height, id)
      }
  }
  claim every id, node in @nodes {
    every other in node.dependents { other < @nodes.size and @nodes[other].base == id }
  }

// The depth that each file is going to have once some links have been made. It's the evidence that
// those links are safe, and only the proofs have it.
pub spec data Depths { of: List<Int> = [] }

// Nothing can be proved from these, so only a test can link with them.
pub fn unknown_depths() -> ProofOnly<Depths> { proof_only(Depths {}) }

// Every present link leads to a shallower file, and each file is high enough for the chains that
// end at it.
pub spec fn Chains.fits(self, depths: Depths) -> Bool {
  depths.of.size == @nodes.size and every id, node in @nodes {
    0 <= depths.of[id] <= @max_depth - node.height
      and if node.base is some(base) { depths.of[base] < depths.of[id] }
  }
}

// Every present link leads to a shallower file, and none is deeper than this limit.
pub spec fn Chains.are_within(self, max_depth: MaxDepth, depths: Depths) -> Bool {
  depths.of.size == @nodes.size and every id, node in @nodes {
    0 <= depths.of[id] <= max_depth
      and if node.base is some(base) { depths.of[base] < depths.of[id] }
  }
}

// A file that nothing borrows from has no height. That's false partway through a link or an unlink,
// so it can't be one of the type's claims.
pub spec fn Chains.leaves_are_flat(self, except_for: FileId?) -> Bool {
  every id, node in @nodes {
    except_for == id or node.height == 0 or not node.dependents.is_empty()
  }
}

pub fn Chains.new(max_depth: MaxDepth) -> Chains { Chains { max_depth, nodes: [] } }

pub fn Chains.size(self) -> Size { @nodes.size }

// Adds a file that has no links. Its id is the previous `size()`.
pub fn Chains.add(edit self) { @nodes.push(Node {}) }

pub fn Chains.base(self, id: FileId) -> FileId? {
  require id < @size()
  claim if result is some(base) { base < @size() and @height(id) < @height(base) <= @max_depth }

  @nodes[id].base
}

pub fn Chains.height(self, id: FileId) -> Size {
  require id < @size()

  @nodes[id].height
}

// The files that borrow directly from this one.
pub fn Chains.dependents(self, id: FileId) -> List<FileId> {
  claim every other in 0..@size() {
    if @base(other) == id { result.has(other) }
  }

  claim every other in result { other < @size() and @base(other) == id }
  claim result.all_distinct(other => other)

  @nodes[id].dependents.keys()
}

// How many links there are from this file to one that's stored whole.
pub fn Chains.depth(self, id: FileId) -> Size {
  require id < @size()
  claim result <= @max_depth and result == @links_above(id)
  claim @ancestor(id, result) is some(root) and @base(root) is none

  var depth = 0, at = id
  while @nodes[at].base is some(base) {
    invariant at < @nodes.size and depth <= @nodes[at].height and @ancestor(id, depth) == at
    invariant @links_above(id) == depth + @links_above(at)
    decreases @max_depth - depth

    depth += 1
    at = base
  }

  depth
}

// Makes a file that has no base borrow from one. It's the caller's job to choose one that fits, so
// the two panics are only a second line of defense.
pub fn Chains.link(
  edit self,
  id: FileId,
  base: FileId,
  depths: ProofOnly<Depths> = unknown_depths(),
) {
  require @base(id) is none
  proved require base < @size() and @fits(depths) and depths.of[base] < depths.of[id]
  claim never panics except ["deep recursion"]
  claim @fits(depths) and if (old self).leaves_are_flat(none) { @leaves_are_flat(none) }
  claim @base(id) == base and same_bases_except(id, old self, self)

  @raise(base, @nodes[id].height + 1, depths)

  // If the base borrows from this file, that has raised this file too.
  if @nodes[base].height <= @nodes[id].height { panic("a chain would be a loop") }
  @nodes[base].dependents.add(id)
  @nodes[base].join_level(@nodes[id].height, id)
  @nodes[id].base = base
}

// The same links under another limit. As with `link`, it's the caller's job to see that they fit.
pub fn Chains.with_max_depth(
  self,
  max_depth: MaxDepth,
  depths: ProofOnly<Depths> = unknown_depths(),
) -> Chains {
  proved require @are_within(max_depth, depths)
  claim never panics except ["deep recursion"]
  claim result.max_depth == max_depth and result.size() == @size() and result.leaves_are_flat(none)
  claim every id in 0..@size() { result.base(id) == @base(id) }

  var relinked = Chains { max_depth, nodes: List.filled(@nodes.size, Node {}) }
  for id, node in @nodes {
    invariant every other in 0..@size() {
      relinked.base(other) == if other < id { @base(other) } else { none }
    }

    if node.base is some(base) { relinked.link(id, base, depths) }
  }

  relinked
}

// Makes a file at least this high, after raising the files above it.
fn Chains.raise(edit self, id: FileId, height: Size, depths: ProofOnly<Depths>) {
  proved require id < @size() and @fits(depths) and height + depths.of[id] <= @max_depth
  claim never panics except ["deep recursion"]
  claim same_bases_except(none, old self, self) and same_dependents(old self, self)
  claim @fits(depths)
  claim every other, node in @nodes {
    other == id
      or node.height == (old @nodes)[other].height
      or (depths.of[other] < depths.of[id] and not node.dependents.is_empty())
  }

  claim @nodes[id].height >= height
  decreases @max_depth + 1 - height

  if @nodes[id].height >= height { return }
  if height > @max_depth { panic("a chain would be too long") }
  if @nodes[id].base is some(base) { @raise(base, height + 1, depths) }
  @set_height(id, max(@nodes[id].height, height))
}

// Parts a file from its base, if it has one. The files that borrow from it still do.
pub fn Chains.unlink(edit self, id: FileId) {
  claim @base(id) is none and same_bases_except(id, old self, self) and none_rose(old self, self)
  claim if (old self).leaves_are_flat(none) { @leaves_are_flat(none) }

  var at = @nodes[id].base.take() else return
  @nodes[at].dependents.swap_remove(id)
  @nodes[at].leave_level(@nodes[id].height, id)

  // Each file up the chain sinks, unless another dependent holds it up.
  while @lower(at) {
    invariant at < @size()
      and @base(id) is none
      and same_bases_except(id, old self, self)
      and none_rose(old self, self)
    invariant if (old self).leaves_are_flat(none) { @leaves_are_flat(at) }
    decreases @max_depth - (old self).height(at)

    at = @nodes[at].base else break
  }
}

// Sets a file's height to the least that its dependents allow, and returns whether that changed it.
fn Chains.lower(edit self, id: FileId) -> Bool {
  claim same_bases_except(none, old self, self) and none_rose(old self, self)
  claim if (old self).leaves_are_flat(id) { @leaves_are_flat(none) }

  var height = if @nodes[id].dependents.is_empty() { 0 } else { @nodes[id].height }
  while height > 0 and not @nodes[id].has_level(height - 1) {
    invariant 0 <= height <= @nodes[id].height
    invariant every other in @nodes[id].dependents { @nodes[other].height < height }
    decreases height

    height -= 1
  }

  if height == @nodes[id].height { return false }
  @set_height(id, height)
  true
}

fn Chains.set_height(edit self, id: FileId, height: Size) {
  proved require id < @size() and height <= @max_depth
  proved require if @nodes[id].base is some(base) { height < @nodes[base].height }
  proved require every other in @nodes[id].dependents { @nodes[other].height < height }
  claim never panics
  claim same_bases_except(none, old self, self) and same_dependents(old self, self)
  claim every other, node in @nodes {
    node.height == if other == id { height } else { (old @nodes)[other].height }
  }

  before = replace(edit @nodes[id].height, height)
  if @nodes[id].base is some(base) {
    @nodes[base].leave_level(before, id)
    @nodes[base].join_level(height, id)
  }
}

fn Node.has_level(self, height: Size) -> Bool {
  height < @levels.size and not @levels[height].is_empty()
}

spec fn Node.is_at_level(self, height: Size, id: FileId) -> Bool {
  height < @levels.size and @levels[height].has(id)
}

inline fn Node.join_level(edit self, height: MaxDepth, id: FileId) {
  @levels.grow_to(height + 1, Set())
  @levels[height].add(id)
}

inline fn Node.leave_level(edit self, height: Size, id: FileId) { @levels[height].swap_remove(id) }

// The file that's this many links up the chain, if the chain is that long.
pub spec fn Chains.ancestor(self, id: FileId, links: Int) -> FileId? {
  if links <= 0 { return id }
  below = try @ancestor(id, links - 1)
  if below < @nodes.size { @nodes[below].base } else { none }
}

// A file's depth, for the claims.
pub spec fn Chains.links_above(self, id: FileId) -> Int {
  decreases if id < @nodes.size { @max_depth - @nodes[id].height } else { 0 }
  claim 0 <= result <= if id < @nodes.size { @max_depth - @nodes[id].height } else { 0 }

  if id < @nodes.size and @nodes[id].base is some(base) { 1 + @links_above(base) } else { 0 }
}

pub spec fn same_bases_except(id: FileId?, before: Chains, after: Chains) -> Bool {
  after.max_depth == before.max_depth
    and after.nodes.size == before.nodes.size
    and every other in 0..after.nodes.size {
      id == other or after.nodes[other].base == before.nodes[other].base
    }
}

spec fn same_dependents(before: Chains, after: Chains) -> Bool {
  after.nodes.size == before.nodes.size
    and every id, node in after.nodes { identical(node.dependents, before.nodes[id].dependents) }
}

pub spec fn none_rose(before: Chains, after: Chains) -> Bool {
  after.nodes.size == before.nodes.size
    and every id, node in after.nodes { node.height <= before.nodes[id].height }
}

pub proof fn leaf_is_flat(chains: Chains, id: FileId) {
  require chains.leaves_are_flat(none) and id < chains.size()
  require every other in 0..chains.size() { chains.base(other) != id }
  claim chains.height(id) == 0
}

// The rule itself, with no word of heights: no chain is too long, and none comes back to its start.
pub proof fn chains_are_short_and_never_loop(chains: Chains, id: FileId, links: Size) {
  require id < chains.size()
  claim if links > chains.max_depth { chains.ancestor(id, links) is none }
  claim if links > 0 { chains.ancestor(id, links) != id }

  heights_rise(chains, id, links)
}

proof fn heights_rise(chains: Chains, id: FileId, links: Size) {
  require id < chains.size()
  claim if chains.ancestor(id, links) is some(top) {
    top < chains.size() and chains.height(id) + links <= chains.height(top)
  }

  if links > 0 { heights_rise(chains, id, links - 1) }
}
