// The decoder's counting tree, which turns ranks back into shirts. A shirt's *position* is its
// place in the whole shipment, in order of serial number, and its *rank* is its place among the
// shirts that aren't in a carton yet.
//
// Those shirts lie in *stretches* of consecutive positions, and this is a B-tree of the stretches.
// A plant leaves only one for each line and each shirt in rework, so the tree stays small.

import masks
import cpu/simd512
import ./stretches { Stretch }

const fanout = 16

// A tree counts in u32s, so that a node's counts are one vector. A shipment of more shirts than
// that has several trees.
const max_tree_size = (1 << 32) - 1

// A node is only split when it's full, and then in half, so no tree gets this high.
const max_height = 16

pub type Unassigned { trees: List<Tree> }

// The first node is the root. `first` is the position that the tree's own positions count from.
data Tree { first: Size, nodes: List<Node>, height: Size = 0 }

type Row = [u32; fanout]

// A leaf's entries are stretches, and any other node's are its children. One that has no shirts
// left stays until its place is needed.
data Node {
  ends: Row,     // How many shirts this entry and the earlier ones have.
  targets: Row,  // The position after a stretch's last shirt, or the index of a child.
}

// The nodes above a leaf, each with the rank there of the shirt that's being assigned.
type Path = [(u32, u32); max_height]

pub fn Unassigned.new(shirts: Size, tree_size: Size = max_tree_size) -> Unassigned {
  trees = List.filled_by(shirts.ceil_div(tree_size), i => {
    size = u32(min(shirts - i * tree_size, tree_size))
    Tree { first: i * tree_size, nodes: [Node.of(size, size)] }
  })

  Unassigned { trees }
}

// Assigns each run of ranks in turn, and returns the positions of their shirts.
pub fn Unassigned.assign(edit self, runs: [Stretch]) -> List<Stretch> {
  var stretches = List<Stretch>()
  stretches.reserve(runs.size + runs.size / 2)
  if @trees.size == 1 { return @trees[0].assign(runs, stretches) }

  for run in runs {
    var rank = run.first, left = run.length
    for edit tree in @trees {
      size = Int(tree.nodes[0].total())
      length = (size - rank).clamp(0, left)
      stretches = tree.assign([Stretch { first: rank, length }], stretches)
      rank = max(rank - size, 0)
      left -= length
    }
  }

  stretches
}

// Returns `stretches` with the runs' positions added.
simd fn Tree.assign(edit self, runs: [Stretch], take stretches: List<Stretch>) -> List<Stretch> {
  simd512.enable()

  var path = [(u32(0), u32(0)); max_height]
  for run in runs {
    var left = u32(run.length)
    while left > 0 {
      (index, rank) = @find_leaf(u32(run.first), edit path)
      edit leaf = @nodes[index]
      slot = leaf.slot_of(rank)
      available = leaf.ends[slot] - rank
      position = leaf.targets[slot] - available

      // The shirts before this one stay behind, as a stretch of their own.
      if rank > leaf.start_of(slot) {
        if leaf.is_full() {
          @make_room(u32(run.first))
          continue
        }

        leaf.insert(slot, rank, position)
      }

      // As a branch, and not a `min`, this lets the next run start before this search has ended.
      if available >= left {
        @shrink(path, index, rank, left)
        stretches.push(Stretch { first: @first + position, length: left })
        break
      }

      @shrink(path, index, rank, available)
      stretches.push(Stretch { first: @first + position, length: available })
      left -= available
    }
  }

  stretches
}

// Returns the index of the leaf that has the shirt of this rank, and the shirt's rank there.
inline fn Tree.find_leaf(self, rank: u32, edit path: Path) -> (u32, u32) {
  var index = u32(0), inner_rank = rank
  for level in 0..@height {
    node = @nodes[index]
    slot = node.slot_of(inner_rank)
    path[level] = (index, inner_rank)
    inner_rank -= node.start_of(slot)
    index = node.targets[slot]
  }

  (index, inner_rank)
}

inline fn Tree.shrink(edit self, path: Path, leaf: u32, rank: u32, shirts: u32) {
  @nodes[leaf].shrink(rank, shirts)
  for level in 0..@height { @nodes[path[level].0].shrink(path[level].1, shirts) }
}

// Takes a step toward making room in the leaf that has this rank.
fn Tree.make_room(edit self, rank: u32) {
  if @make_room_under(0, @height, rank) { return }
  root = copy @nodes[0]
  @nodes[0] = Node.of(root.total(), u32(@nodes.size))
  @nodes.push(root)
  @height += 1
}

// Returns false if this node has to be split first.
simd fn Tree.make_room_under(edit self, index: u32, height: Size, rank: u32) -> Bool {
  claim terminates

  simd512.enable()

  if height == 0 { return @nodes[index].drop_empty() }
  slot = @nodes[index].slot_of(rank)
  child = @nodes[index].targets[slot]
  start = @nodes[index].start_of(slot)

  // allow(deep-input): It goes no deeper than max_height.
  if @make_room_under(child, height - 1, rank - start) { return true }
  if @nodes[index].is_full() { return @nodes[index].drop_empty() }

  front = @nodes[child].split_off_front()
  @nodes[index].insert(slot, start + front.total(), u32(@nodes.size))
  @nodes.push(front)
  true
}

fn Node.of(shirts: u32, target: u32) -> Node {
  Node { ends: [shirts; fanout], targets: [target; fanout] }
}

inline fn Node.total(self) -> u32 { @ends[fanout - 1] }

// An insertion pushes out the last entry, so that has to be empty.
inline fn Node.is_full(self) -> Bool { @ends[fanout - 2] < @ends[fanout - 1] }

// Returns the entry that has the shirt of this rank.
inline fn Node.slot_of(self, rank: u32) -> Size {
  masks.bitmask_x16(k => @ends[k] > rank).trailing_zeros()
}

inline fn Node.start_of(self, slot: Size) -> u32 {
  u32(slot > 0) * @ends[(slot + fanout - 1) % fanout]
}

// Takes shirts from the entry that has this rank.
inline fn Node.shrink(edit self, rank: u32, shirts: u32) {
  for k in 0..fanout {
    @ends[k] = if @ends[k] > rank { @ends[k] -% shirts } else { @ends[k] }
  }
}

inline fn Node.insert(edit self, slot: Size, end: u32, target: u32) {
  @ends = inserted(@ends, u32(slot), end)
  @targets = inserted(@targets, u32(slot), target)
}

inline fn inserted(row: Row, slot: u32, value: u32) -> Row {
  var shifted = [u32(0); fanout], result = [u32(0); fanout]
  for k in 0..fanout { shifted[k] = row[(k + fanout - 1) % fanout] }
  for k in 0..fanout {
    result[k] = if u32(k) < slot { row[k] } else if u32(k) == slot { value } else { shifted[k] }
  }

  result
}

// Returns whether there were any.
inline fn Node.drop_empty(edit self) -> Bool {
  var kept = 0, previous = u32(0), node = Node.of(@total(), 0)
  for k in 0..fanout {
    node.ends[kept] = @ends[k]
    node.targets[kept] = @targets[k]
    kept += Int(@ends[k] > previous)
    previous = @ends[k]
  }

  self = node
  kept < fanout
}

inline fn Node.split_off_front(edit self) -> Node {
  half = fanout / 2
  shirts = @ends[half - 1]
  var front = copy self
  for k in 0..fanout {
    front.ends[k] = min(front.ends[k], shirts)
    from = min(k + half, fanout - 1)
    @ends[k] = @ends[from] - shirts
    @targets[k] = @targets[from]
  }

  front
}
