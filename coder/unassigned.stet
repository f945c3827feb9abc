// The decoder's counting tree, which turns ranks back into shirts. A shirt's *position* is its
// place in the whole shipment, in order of serial number, and its *rank* is its place among the
// shirts that aren't in a carton yet.
//
// Those shirts lie in *stretches* of consecutive positions, and this is a B-tree of the stretches.
// A plant leaves only one for each line and each shirt in rework, so the tree stays small.

import arrays
import hint
import masks
import cpu/simd512

const fanout = 32

pub data Stretch { position: Size, length: Size }

// A leaf's entries are stretches, and any other node's are its children. One that has no shirts
// left stays until its place is needed.
data Node {
  // How many shirts this entry and the earlier ones have. Unused entries repeat the total.
  ends: [Int; fanout],

  // The position after a stretch's last shirt, or the index of a child.
  targets: [Int; fanout],
  size: Size,
}

// The first node is the root.
pub type Unassigned { nodes: List<Node>, height: Size = 0 }

pub fn Unassigned.new(shirts: Size) -> Unassigned {
  Unassigned { nodes: [Node.of(shirts, shirts)] }
}

// Assigns the shirt of this rank, and those after it in its stretch, up to `most` in all.
pub inline fn Unassigned.assign(edit self, rank: Size, most: Size) -> Stretch {
  if @nodes[0].size == fanout { @make_room_in_root() }
  if @height == 0 { @nodes[0].cut(rank, most) } else { @assign_under(0, @height, rank, most) }
}

// The node has to have room for another entry.
simd fn Unassigned.assign_under(
  edit self,
  index: Size,
  height: Size,
  rank: Size,
  most: Size,
) -> Stretch {
  simd512.enable()

  var slot = @nodes[index].slot_of(rank)
  if @nodes[@nodes[index].targets[slot]].size == fanout {
    @make_room_in_child(index, slot)
    slot = @nodes[index].slot_of(rank)
  }

  child = @nodes[index].targets[slot]
  child_rank = rank - @nodes[index].start_of(slot)
  stretch = if height == 1 {
    @nodes[child].cut(child_rank, most)
  } else {
    // allow(deep-input): The tree is wide and balanced.
    @assign_under(child, height - 1, child_rank, most)
  }

  @nodes[index].shrink(rank, stretch.length)
  stretch
}

fn Unassigned.make_room_in_root(edit self) {
  hint.no_inline()

  if @nodes[0].drop_empty() { return }
  root = copy @nodes[0]
  @nodes[0] = Node.of(root.ends[fanout - 1], @nodes.size)
  @nodes.push(root)
  @height += 1
  @split_child(0, 0)
}

fn Unassigned.make_room_in_child(edit self, parent: Size, slot: Size) {
  hint.no_inline()

  if not @nodes[@nodes[parent].targets[slot]].drop_empty() { @split_child(parent, slot) }
}

fn Unassigned.split_child(edit self, parent: Size, slot: Size) {
  child = @nodes[parent].targets[slot]
  front = @nodes[child].split_off_front()
  @nodes[parent].insert(slot, @nodes[parent].start_of(slot) + front.ends[fanout - 1], @nodes.size)
  @nodes.push(front)
}

fn Node.of(shirts: Int, target: Int) -> Node {
  Node { ends: [shirts; fanout], targets: [target; fanout], size: 1 }
}

// Returns the entry that has the shirt of this rank.
inline fn Node.slot_of(self, rank: Int) -> Size {
  masks.bitmask_x32(k => @ends[k] > rank).trailing_zeros()
}

inline fn Node.start_of(self, slot: Size) -> Int { Int(slot > 0) * @ends[max(slot - 1, 0)] }

// Takes shirts from the entry that has this rank.
inline fn Node.shrink(edit self, rank: Int, shirts: Size) {
  for k in 0..fanout {
    @ends[k] = @ends[k] -% if @ends[k] > rank { shirts } else { 0 }
  }
}

// Does what `assign` does, in a leaf that has room for another entry.
inline fn Node.cut(edit self, rank: Int, most: Size) -> Stretch {
  slot = @slot_of(rank)
  available = @ends[slot] - rank
  stretch = Stretch { position: @targets[slot] - available, length: min(most, available) }
  if rank > @start_of(slot) { @insert(slot, rank, stretch.position) }
  @shrink(rank, stretch.length)
  stretch
}

inline fn Node.insert(edit self, slot: Size, end: Int, target: Int) {
  require @size < fanout

  @ends = inserted(@ends, slot, end)
  @targets = inserted(@targets, slot, target)
  @size += 1
}

inline fn inserted(row: [Int; fanout], slot: Size, value: Int) -> [Int; fanout] {
  var shifted = [0; fanout], result = [0; fanout]
  for k in 0..fanout { shifted[k] = row[(k + fanout - 1) % fanout] }
  for k in 0..fanout {
    result[k] = if k < slot { row[k] } else if k == slot { value } else { shifted[k] }
  }

  result
}

// Returns whether that made enough room to go on for a while.
fn Node.drop_empty(edit self) -> Bool {
  var kept = 0, previous = 0
  for k in 0..@size {
    end = @ends[k]
    @ends[kept] = end
    @targets[kept] = @targets[k]
    kept += Int(end > previous)
    previous = end
  }

  @ends[kept..].fill(previous)
  @size = kept
  kept <= fanout - fanout / 8
}

fn Node.split_off_front(edit self) -> Node {
  half = @size / 2
  shirts = @ends[half - 1]
  front = Node { ends: arrays.map(@ends, end => min(end, shirts)), targets: @targets, size: half }
  for k in 0..fanout {
    from = min(k + half, fanout - 1)
    @ends[k] = @ends[from] - shirts
    @targets[k] = @targets[from]
  }

  @size -= half
  front
}
