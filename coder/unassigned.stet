// The decoder's counting tree, which turns ranks back into shirts. A shirt's *position* is its
// place in the whole shipment, in order of serial number, and its *rank* is its place among the
// shirts that aren't in a carton yet.
//
// Those shirts lie in *stretches* of consecutive positions, and this is a B-tree of the stretches.
// A plant leaves only one for each line and each shirt in rework, so the tree stays small.

must only panic explicitly

import masks
import cpu/simd512
import ./stretches {
  Stretch, can_pick, has_cuts_of, none_is_empty, picked, picks_of, positions_of, unpicked,
}

part proofs/tree, proofs/assigning

const fanout = 16

// A tree counts in u32s, so that a node's counts are one vector. A shipment of more shirts than
// that has several trees.
const max_tree_size = (1 << 32) - 1

// A node is only split when it's full, and then in half, so no tree gets this high.
const max_height = 16

pub type Unassigned { trees: List<Tree> }
  claim every tree in @trees { tree.is_valid() }

// The positions of the shirts that aren't in a carton yet.
pub spec fn Unassigned.left(self) -> [Int] { left_in(@trees) }

// The first node is the root. `first` is the position that the tree's own positions count from.
data Tree { first: Size, nodes: List<Node>, height: Size = 0, shape: ProofOnly<Shape> }

type Row = [u32; fanout]

// A leaf's entries are stretches, and any other node's are its children. One that has no shirts
// left stays until its place is needed.
data Node {
  ends: Row,     // How many shirts this entry and the earlier ones have.
  targets: Row,  // The position after a stretch's last shirt, or the index of a child.
}

// The nodes above a leaf, each with the rank there of the shirt that's being assigned.
type Path = [(u32, u32); max_height]

pub fn Unassigned.new(shirts: Size, tree_size: Size = max_tree_size) -> Unassigned {
  require 0 < tree_size <= max_tree_size
  claim result.left() == range_list(0, shirts)

  var trees = List<Tree>(), first: Size = 0
  while first < shirts {
    size = u32(min(shirts - first, tree_size))
    trees.push(Tree.new(first, size))
    first += size
  }

  Unassigned { trees }
}

fn Tree.new(first: Size, size: u32) -> Tree {
  proved require first + size <= 1 << 56
  claim result.is_valid() and result.shape.left == range_list(first, first + size)

  Tree { first, nodes: [Node.of(size, size)], shape: proof_only(Shape.new(first, size)) }
}

// Assigns each run of ranks in turn, and returns the positions of their shirts.
internal fn Unassigned.assign(edit self, runs: [Stretch]) -> List<Stretch> {
  proved require none_is_empty(runs) and can_pick(picks_of(runs), @left().size)

  // It does just what taking each shirt out of a plain list would.
  claim has_assigned((old self).left(), runs, @left(), result)
  claim never panics except ["deep recursion"]
  claim terminates

  if @trees.size == 1 { return @trees[0].assign(runs) }

  spec shirts = @left()
  var stretches = List<Stretch>()
  for i, run in runs {
    invariant has_assigned(shirts, runs[..i], left_in(@trees), stretches)

    spec (left, before) = (left_in(@trees), stretches)
    proof run_fits(shirts, runs, i)
    assign_across(edit @trees, run, edit stretches)
    proof one_more_assigned(shirts, runs, i, left, before, left_in(@trees), stretches)
  }

  stretches
}

// Whether the runs took `stretches` out of `before`, and left `after`. No stretch spans two runs.
pub spec fn has_assigned(
  before: [Int],
  runs: [Stretch],
  after: [Int],
  stretches: [Stretch],
) -> Bool {
  after == unpicked(before, picks_of(runs))
    and positions_of(stretches) == picked(before, picks_of(runs))
    and none_is_empty(stretches)
    and has_cuts_of(stretches, runs)
}

fn assign_across(edit trees: [Tree], run: Stretch, edit stretches: List<Stretch>) {
  proved require every tree in trees { tree.is_valid() }
  proved require run.first + run.length <= left_in(trees).size
  claim every tree in trees { tree.is_valid() }
  claim has_taken(
    left_in(old trees),
    run.first,
    run.first + run.length,
    left_in(trees),
    old stretches,
    stretches,
  )
  claim never panics except ["deep recursion"]
  claim terminates

  spec (given, end) = (trees, run.first + run.length)
  var rank = run.first, left = run.length, path = empty_path()
  for at, edit tree in trees {
    spec passed = left_in(given[..at]).size

    invariant trees.size == given.size
      and every i in at..trees.size { identical(trees[i], given[i]) }
    invariant every i in 0..trees.size { trees[i].is_valid() }
    invariant rank == max(run.first - passed, 0) and left == (end - passed).clamp(0, run.length)
    invariant has_taken(
      left_in(given[..at]),
      min(run.first, passed),
      min(end, passed),
      left_in(trees[..at]),
      old stretches,
      stretches,
    )

    spec (before, done) = (stretches, left_in(trees[..at]))
    size = Int(tree.nodes[0].total())
    length = (size - rank).clamp(0, left)
    tree.assign_run(u32(min(rank, size)), u32(length), edit path, edit stretches)
    proof takes_join(
      left_in(given[..at]),
      given[at].shape.left,
      run.first,
      end,
      done,
      tree.shape.left,
      old stretches,
      before,
      stretches,
    )
    rank = max(rank - size, 0)
    left -= length
  }
}

inline fn empty_path() -> Path { [(u32(0), u32(0)); max_height] }

simd fn Tree.assign(edit self, runs: [Stretch]) -> List<Stretch> {
  proved require @is_valid() and none_is_empty(runs) and can_pick(picks_of(runs), @shape.left.size)
  claim @is_valid() and has_assigned(old @shape.left, runs, @shape.left, result)
  claim never panics except ["deep recursion"]
  claim terminates

  simd512.enable()

  spec shirts = @shape.left
  var stretches = List<Stretch>(), path = empty_path()
  stretches.reserve(runs.size + runs.size / 2)
  for i, run in runs {
    invariant @is_valid() and has_assigned(shirts, runs[..i], @shape.left, stretches)

    spec (left, before) = (@shape.left, stretches)
    proof run_fits(shirts, runs, i)
    @assign_run(u32(run.first), u32(run.length), edit path, edit stretches)
    proof one_more_assigned(shirts, runs, i, left, before, @shape.left, stretches)
  }

  stretches
}

// Adds the positions of the `length` shirts from rank `first`. `path` is only scratch space.
inline fn Tree.assign_run(
  edit self,
  first: u32,
  length: u32,
  edit path: Path,
  edit stretches: List<Stretch>,
) {
  proved require @is_valid() and first + length <= @shape.left.size
  claim @is_valid()
    and has_taken(old @shape.left, first, first + length, @shape.left, old stretches, stretches)
  claim never panics except ["deep recursion"]
  claim terminates

  var left = length
  while left > 0 {
    invariant @is_valid() and left <= length
    invariant has_taken(
      old @shape.left,
      first,
      first + length - left,
      @shape.left,
      old stretches,
      stretches,
    )
    decreases (left, @lowest_room(first, 0))

    (index, rank) = @find_leaf(first, edit path)
    leaf = @nodes[index]
    slot = leaf.slot_of(rank)
    proof leaf_has_positions(self, index, slot, rank)
    available = leaf.ends[slot] - rank
    position = leaf.targets[slot] - available

    // The shirts before this one stay behind, as a stretch of their own.
    spec (found, unassigned) = (self, @shape.left)
    if rank > leaf.start_of(slot) {
      if leaf.is_full() {
        proof no_room_at(self, first, index)
        @make_room(first)
        continue
      }

      @nodes[index].insert(slot, rank, position)
      @shape = proof_only(@shape.with_entry(index))
      proof cut_keeps_tree(found, self, index, slot, rank, position)
    }

    prove @starts_stretch(index, rank, available) and @is_path(path, @height, first, index)
    prove @is_sound() and @cost() <= found.cost() + 1 and @shape.left == unassigned

    // As a branch, and not a `min`, this lets the next run start before this search has ended.
    if available >= left {
      proof takes_more(
        old @shape.left,
        first,
        first + length - left,
        unassigned,
        old stretches,
        stretches,
        Stretch { first: @first + position, length: left },
      )
      @shrink(path, index, rank, left)
      stretches.push(Stretch { first: @first + position, length: left })
      break
    }

    @shrink(path, index, rank, available)
    stretches.push(Stretch { first: @first + position, length: available })
    left -= available
  }
}

// Returns the index of the leaf that has the shirt of this rank, and the shirt's rank there.
inline fn Tree.find_leaf(self, rank: u32, edit path: Path) -> (u32, u32) {
  proved require @is_sound() and rank < @shape.left.size
  claim @is_path(path, @height, rank, result.0) and result.1 == rank - @offset(result.0)
  claim never panics

  var index = u32(0), inner_rank = rank
  for level in 0..@height {
    invariant @is_path(path, level, rank, index) and inner_rank == rank - @offset(index)

    node = @nodes[index]
    slot = node.slot_of(inner_rank)
    proof entry_is_sound(self, index, slot)
    path[level] = (index, inner_rank)
    inner_rank -= node.start_of(slot)
    index = node.targets[slot]
  }

  (index, inner_rank)
}

inline fn Tree.shrink(edit self, path: Path, leaf: u32, rank: u32, shirts: u32) {
  spec first = (old self).offset(leaf) + rank
  proved require @is_sound() and @is_path(path, @height, first, leaf)
  proved require shirts > 0 and @starts_stretch(leaf, rank, shirts)
  claim @is_sound() and @first == old @first and @cost() == (old self).cost() - shirts
  claim @shape.left == (old @shape.left)[..first] + (old @shape.left)[first + shirts..]
  claim never panics

  spec before = self
  proof path_has_each_level(self, path, first, leaf, shirts)
  @nodes[leaf].shrink(rank, shirts)
  for level in 0..@height {
    invariant every n in 0..@nodes.size {
      if before.has(n, first) and not (0 < before.level(n) <= @height - level) {
        before.nodes[n].shrinks_to(@nodes[n], first - before.offset(n), shirts)
      } else {
        @nodes[n] == before.nodes[n]
      }
    }

    @nodes[path[level].0].shrink(path[level].1, shirts)
  }

  @shape = proof_only(@shape.without(first, shirts))
  proof shrinking_keeps_tree(before, self, first, shirts)
}

// Takes a step toward making room in the leaf that has this rank.
fn Tree.make_room(edit self, rank: u32) {
  proved require @is_valid() and rank < @shape.left.size and not @has_room(rank, 0)
  claim @is_rearranged(old self) and @lowest_room(rank, 0) < (old self).lowest_room(rank, 0)
  claim never panics except ["deep recursion"]
  claim terminates

  if @make_room_under(0, @height, rank) { return }
  spec before = self
  proof full_node_was_paid_for(self, 0)
  root = copy @nodes[0]
  @nodes[0] = Node.of(root.total(), u32(@nodes.size))
  @nodes.push(root)
  @height += 1
  @shape = proof_only(@shape.with_new_root())
  proof {
    new_root_keeps_tree(before, self, rank)
    room_is_nearer(before, self, rank, @height)
  }
}

// Returns false if this node has to be split first.
simd fn Tree.make_room_under(edit self, index: u32, height: Size, rank: u32) -> Bool {
  spec shirt = (old self).offset(index) + rank
  proved require @is_valid()
    and @has(index, shirt)
    and @level(index) == height
    and not @has_room(shirt, 0)
  claim if result {
    @is_rearranged(old self) and @lowest_room(shirt, 0) < (old self).lowest_room(shirt, 0)
  } else {
    identical(self, old self)
      and @nodes[index].is_full()
      and @has_no_room(shirt, height)
      and @nodes[index].has_no_empty()
  }

  claim never panics except ["deep recursion"]
  claim terminates

  simd512.enable()

  if height == 0 { return @drop_empty(index, proof_only(shirt)) }
  slot = @nodes[index].slot_of(rank)
  proof entry_is_sound(self, index, slot)
  child = @nodes[index].targets[slot]
  start = @nodes[index].start_of(slot)

  // allow(deep-input): It goes no deeper than max_height.
  if @make_room_under(child, height - 1, rank - start) { return true }
  if @nodes[index].is_full() {
    proof no_room_at(self, shirt, index)
    return @drop_empty(index, proof_only(shirt))
  }

  spec before = self
  proof full_node_was_paid_for(self, child)
  front = @nodes[child].split_off_front()
  @nodes[index].insert(slot, start + front.total(), u32(@nodes.size))
  @nodes.push(front)
  @shape = proof_only(@shape.with_split(index, child, front.total()))
  proof {
    split_keeps_tree(before, self, index, slot, child, shirt)
    room_is_nearer(before, self, shirt, height - 1)
  }

  true
}

// Makes room in a full node that has the shirt of rank `shirt`, if any of its entries are empty.
inline fn Tree.drop_empty(edit self, index: u32, shirt: ProofOnly<Int>) -> Bool {
  proved require @is_valid() and @has(index, shirt) and @has_no_room(shirt, @level(index))
  claim if result {
    @is_rearranged(old self) and @lowest_room(shirt, 0) < (old self).lowest_room(shirt, 0)
  } else {
    identical(self, old self) and @nodes[index].has_no_empty()
  }

  claim never panics

  spec before = self
  prove @nodes[index].is_in_order() and @nodes[index].is_full()
  dropped = @nodes[index].drop_empty()
  proof if dropped {
    dropping_keeps_tree(before, self, index)
    room_is_nearer(before, self, shirt, @level(index))
  }

  dropped
}

fn Node.of(shirts: u32, target: u32) -> Node {
  Node { ends: [shirts; fanout], targets: [target; fanout] }
}

inline fn Node.total(self) -> u32 { @ends[fanout - 1] }

// An insertion pushes out the last entry, so that has to be empty.
inline fn Node.is_full(self) -> Bool { @ends[fanout - 2] < @ends[fanout - 1] }

// Returns the entry that has the shirt of this rank.
inline fn Node.slot_of(self, rank: u32) -> Size {
  proved require rank < @total()
  claim result < fanout and @start(result) <= rank < @ends[result]

  later = masks.bitmask_x16(k => @ends[k] > rank)
  later.trailing_zeros()
}

inline fn Node.start_of(self, slot: Size) -> u32 {
  claim slot >= fanout or result == @start(slot)

  u32(slot > 0) * @ends[(slot + fanout - 1) % fanout]
}

// Takes shirts from the entry that has this rank.
inline fn Node.shrink(edit self, rank: u32, shirts: u32) {
  claim (old self).shrinks_to(self, rank, shirts)

  for k in 0..fanout {
    @ends[k] = if @ends[k] > rank { @ends[k] -% shirts } else { @ends[k] }
  }
}

inline fn Node.insert(edit self, slot: Size, end: u32, target: u32) {
  require slot < fanout
  claim (old self).grows_to(self, slot, end, target)

  @ends = inserted(@ends, u32(slot), end)
  @targets = inserted(@targets, u32(slot), target)
}

inline fn inserted(row: Row, slot: u32, value: u32) -> Row {
  claim every k in 0..fanout {
    result[k] == if k < slot { row[k] } else if k == slot { value } else { row[k - 1] }
  }

  var shifted = [u32(0); fanout], merged = [u32(0); fanout]
  for k in 0..fanout { shifted[k] = row[(k + fanout - 1) % fanout] }
  for k in 0..fanout {
    merged[k] = if u32(k) < slot { row[k] } else if u32(k) == slot { value } else { shifted[k] }
  }

  merged
}

// Returns whether there were any.
inline fn Node.drop_empty(edit self) -> Bool {
  proved require @is_in_order()
  claim if result {
    @has_entries_of(old self) and not @is_full()
  } else {
    self == old self and @has_no_empty()
  }

  claim never panics

  var kept = 0, previous = u32(0), node = Node.of(@total(), 0)
  for k in 0..fanout {
    invariant 0 <= kept <= k and previous == @start(k) and previous == node.start(kept)
    invariant every j in 0..kept { node.is_live(j) and node.has_entry_of(j, self) }
    invariant every j in kept + 1..fanout { node.ends[j] == @total() }
    invariant kept == fanout or node.ends[kept] == @total() or node.ends[kept] == previous
    invariant kept < k
      or every j in 0..k { node.ends[j] == @ends[j] and node.targets[j] == @targets[j] }

    node.ends[kept] = @ends[k]
    node.targets[kept] = @targets[k]
    kept += Int(@ends[k] > previous)
    previous = @ends[k]
  }

  proof steps_are_in_order(node)
  self = node
  kept < fanout
}

inline fn Node.split_off_front(edit self) -> Node {
  proved require @is_in_order()
  claim (old self).splits_to(result, self)
  claim never panics

  half = fanout / 2
  shirts = @ends[half - 1]
  var front = copy self
  for k in 0..fanout {
    front.ends[k] = min(front.ends[k], shirts)
    from = min(k + half, fanout - 1)
    @ends[k] = @ends[from] - shirts
    @targets[k] = @targets[from]
  }

  front
}
