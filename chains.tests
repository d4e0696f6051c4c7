import sim
import tasks

const file_count = 6

type Id = Int where 0 <= it < file_count
type Step = link(Id, Id) | unlink(Id) | set_limit(Limit)
type Limit = Int where 0 <= it <= 4

fn unlinked(max_depth: MaxDepth) -> Chains {
  var chains = Chains.new(max_depth)
  for _ in 0..file_count { chains.add() }
  chains
}

// The files above this one. In a loop, it stops when it has listed more files than there are.
fn above(bases: [FileId?], id: FileId) -> List<FileId> {
  var path = List<FileId>()
  while path.size <= bases.size and bases[path.last() else id] is some(base) { path.push(base) }
  path
}

test "it allows every link that a plain list of bases allows" (steps: List<Step>, limit: Limit) {
  var chains = unlinked(limit), bases = List<FileId?>.filled(file_count, none)
  ids = List.filled_by(file_count, id => id)
  for step in steps {
    match step {
      :link(id, base) => {
        var proposed = copy bases
        proposed[id] = base
        if ids.any(other => above(proposed, other).size > chains.max_depth) { continue }
        bases = proposed
        chains.unlink(id)
        chains.link(id, base)
      }
      :unlink(id) => {
        bases[id] = none
        chains.unlink(id)
      }
      :set_limit(max_depth) => {
        if ids.any(id => above(bases, id).size > max_depth) { continue }
        chains = chains.with_max_depth(max_depth)
        expect chains.max_depth == max_depth
      }
    }

    for id in ids {
      distances = ids.filter_map(other => above(bases, other).find(id).map(at => at + 1))
      expect chains.base(id) == bases[id] and chains.depth(id) == above(bases, id).size
      expect chains.height(id) == (distances.max() else 0)
      expect chains.dependents(id).sorted() == ids.filter(other => bases[other] == id)
    }
  }
}

fn link_panics(chains: Chains, id: FileId, base: FileId) -> Bool {
  tasks.isolated(() => {
    var linked = copy chains
    linked.link(id, base)
  }) catch _ {
    return true
  }

  false
}

test "a link that would make a loop or too long a chain panics" {
  sim.allow_panics(2)
  var chains = unlinked(each(2, 255))
  chains.link(0, 1)
  chains.link(1, 2)
  expect link_panics(chains, 2, each(0, 1, 2))
  expect link_panics(chains, 3, 0) == (chains.max_depth == 2)
}
