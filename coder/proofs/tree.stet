// Why the tree always stands for a plain list of the positions that are left.
//
// Each node covers a range of ranks, and the nodes of one level never overlap. So the nodes that
// have a given rank are just those on the path to it.
//
// The tree also stays small. Each entry that's added to a node pays a credit, which is worth four
// times as much a level up, and a node has eight credits by the time that it's full. The shirts
// that are assigned pay for it all.

part of unassigned

spec data Load { level: Int, credits: Int }

// What the proofs know of a tree. A node's offset is the rank of its first shirt.
spec data Shape { left: List<Int>, offsets: List<Int>, loads: List<Load> }

spec fn Shape.new(first: Int, size: Int) -> Shape {
  Shape {
    left: range_list(first, first + size),
    offsets: [0],
    loads: [Load { level: 0, credits: 0 }],
  }
}

spec fn Shape.offset(self, n: Int) -> Int { @offsets.get(n) else 0 }

spec fn Shape.load(self, n: Int) -> Load { @loads.get(n) else Load { level: 0, credits: 0 } }

spec fn Tree.offset(self, n: Int) -> Int { @shape.offset(n) }

spec fn Tree.level(self, n: Int) -> Int { @shape.load(n).level }

spec fn Tree.end(self, n: Int) -> Int { @offset(n) + (@nodes.get(n)?.ends[fanout - 1] else 0) }

spec fn Tree.has(self, n: Int, rank: Int) -> Bool {
  0 <= n < @nodes.size and @offset(n) <= rank < @end(n)
}

spec fn Node.start(self, k: Int) -> Int {
  if 0 < k <= fanout { @ends[k - 1] } else { 0 }
}

spec fn Node.is_live(self, k: Int) -> Bool { 0 <= k < fanout and @start(k) < @ends[k] }

spec fn Node.has_no_empty(self) -> Bool {
  every k in 0..fanout { @is_live(k) }
}

spec fn Node.is_in_order(self) -> Bool {
  every k in 0..fanout {
    every j in 0..k { @ends[j] <= @ends[k] }
  }
}

proof fn steps_are_in_order(node: Node) {
  require every k in 0..fanout { node.start(k) <= node.ends[k] }

  claim node.is_in_order()
}

spec fn Tree.entry_is_right(self, n: Int, k: Int) -> Bool {
  require 0 <= n < @nodes.size, 0 <= k < fanout

  (node, target) = (@nodes[n], @nodes[n].targets[k])
  (from, to) = (@offset(n) + node.start(k), @offset(n) + node.ends[k])
  if @level(n) == 0 {
    0 <= from
      and to <= @shape.left.size
      and to - from <= target
      and @first + target <= 1 << 56
      and every rank in from..to { @shape.left[rank] == @first + target - to + rank }
  } else {
    target < @nodes.size
      and @level(target) == @level(n) - 1
      and @offset(target) == from
      and @end(target) == to
  }
}

spec fn Tree.node_is_right(self, n: Int) -> Bool {
  require 0 <= n < @nodes.size

  (node, credits) = (@nodes[n], @shape.load(n).credits)
  node.is_in_order()
    and 0 <= @level(n) <= @height
    and credits >= 0
    and node.ends[min(7 + credits, fanout - 1)] == node.ends[fanout - 1]
    and (@offset(n) == @end(n) or 0 <= @offset(n) and @end(n) <= @shape.left.size)
}

spec fn Tree.are_apart(self, n: Int, m: Int) -> Bool {
  @level(n) != @level(m)
    or @offset(n) == @end(n)
    or @offset(m) == @end(m)
    or @end(n) <= @offset(m)
    or @end(m) <= @offset(n)
}

spec fn Tree.has_right_root(self) -> Bool {
  @nodes.size > 0
    and @shape.offsets.size == @nodes.size
    and @shape.loads.size == @nodes.size
    and @height < max_height
    and @level(0) == @height
    and @offset(0) == 0
    and @end(0) == @shape.left.size
}

spec fn Tree.has_right_nodes(self) -> Bool {
  every n in 0..@nodes.size { @node_is_right(n) }
}

spec fn Tree.has_right_entries(self) -> Bool {
  opaque
  every n in 0..@nodes.size {
    every k in 0..fanout { not @nodes[n].is_live(k) or @entry_is_right(n, k) }
  }
}

spec fn Tree.has_no_overlap(self) -> Bool {
  opaque
  every n in 0..@nodes.size {
    every m in 0..@nodes.size { n == m or @are_apart(n, m) }
  }
}

spec fn Tree.is_sound(self) -> Bool {
  @has_right_root() and @has_right_nodes() and @has_right_entries() and @has_no_overlap()
}

spec fn weight(level: Int) -> Int {
  decreases max(level, 0)
  claim result >= 1

  if level <= 0 { 1 } else { 4 * weight(level - 1) }
}

spec fn worth(load: Load) -> Int {
  claim result >= 0

  max(load.credits, 0) * weight(load.level)
}

spec fn Tree.cost(self) -> Int {
  @shape.left.size + @shape.loads.sum(load => worth(load)) + 4 * (@nodes.size - 1 - @height)
}

spec fn Tree.is_valid(self) -> Bool {
  @is_sound() and @height < @nodes.size and @cost() <= max_tree_size
}

spec fn Tree.is_rearranged(self, before: Tree) -> Bool {
  @is_valid() and @first == before.first and @shape.left == before.shape.left
}

proof fn entry_is_sound(tree: Tree, n: Int, k: Int) {
  require tree.has_right_entries(), 0 <= n < tree.nodes.size, tree.nodes[n].is_live(k)

  claim tree.entry_is_right(n, k)
}

proof fn nodes_are_apart(tree: Tree, n: Int) {
  require tree.has_no_overlap(), 0 <= n < tree.nodes.size

  claim every m in 0..tree.nodes.size { n == m or tree.are_apart(n, m) }
}

proof fn leaf_has_positions(tree: Tree, n: Int, k: Int, rank: Int) {
  require tree.is_sound(), 0 <= n < tree.nodes.size, tree.level(n) == 0, 0 <= k < fanout
  require tree.nodes[n].start(k) <= rank < tree.nodes[n].ends[k]

  spec (available, from) = (tree.nodes[n].ends[k] - rank, tree.offset(n) + rank)
  spec target = tree.nodes[n].targets[k]
  claim available <= target and tree.first + target <= 1 << 56
  claim 0 <= from and from + available <= tree.shape.left.size
  claim every i in 0..available {
    tree.shape.left[from + i] == tree.first + target - available + i
  }
}

// Finding a leaf.

// Whether the path has the `depth` nodes above node `last`, each with an entry that covers it.
spec fn Tree.is_path(self, path: Path, depth: Int, rank: Int, last: Int) -> Bool {
  0 <= depth <= max_height
    and @has(last, rank)
    and @level(last) == @height - depth
    and every d in 0..depth {
      @has(path[d].0, rank)
        and @level(path[d].0) == @height - d
        and path[d].1 == rank - @offset(path[d].0)
        and @has_no_end_in(path[d].0, rank, @end(last))
    }
}

spec fn Tree.has_no_end_in(self, n: Int, from: Int, to: Int) -> Bool {
  0 <= n < @nodes.size and every k in 0..fanout { not (from < @offset(n) + @nodes[n].ends[k] < to) }
}

// Shrinking the nodes on a path.

spec fn Tree.starts_stretch(self, leaf: Int, rank: Int, shirts: Int) -> Bool {
  0 <= leaf < @nodes.size and any k in 0..fanout {
    @nodes[leaf].start(k) == rank and rank + shirts <= @nodes[leaf].ends[k]
  }
}

spec fn Node.shrinks_to(self, after: Node, rank: Int, shirts: u32) -> Bool {
  after.targets == @targets and every k in 0..fanout {
    after.ends[k] == if @ends[k] > rank { @ends[k] -% shirts } else { @ends[k] }
  }
}

spec fn Shape.without(self, first: Int, shirts: Int) -> Shape {
  if not (0 <= first <= first + shirts <= @left.size) { return self }
  Shape {
    left: @left[..first] + @left[first + shirts..],
    offsets: @offsets.map(offset => moved(offset, first, shirts)),
    loads: @loads,
  }
}

// Where a rank goes, once some shirts from rank `first` are assigned.
spec fn moved(rank: Int, first: Int, shirts: Int) -> Int {
  if rank > first { rank - shirts } else { rank }
}

// Whether the shirts are all in one of the node's entries, or none are in the node.
spec fn Tree.can_shrink(self, n: Int, first: Int, shirts: Int) -> Bool {
  require 0 <= n < @nodes.size

  if @has(n, first) {
    @has_no_end_in(n, first, first + shirts)
      and (@level(n) > 0 or @starts_stretch(n, first - @offset(n), shirts))
  } else {
    @offset(n) == @end(n) or @end(n) <= first or first + shirts <= @offset(n)
  }
}

proof fn path_has_each_level(tree: Tree, path: Path, first: Int, leaf: Int, shirts: Int) {
  require tree.is_sound(), tree.is_path(path, tree.height, first, leaf)
  require shirts > 0, tree.starts_stretch(leaf, first - tree.offset(leaf), shirts)

  claim 0 <= first and first + shirts <= tree.shape.left.size
  claim every n in 0..tree.nodes.size {
    tree.can_shrink(n, first, shirts)
      and (not tree.has(n, first)
        or n == if tree.level(n) == 0 { leaf } else { Int(path[tree.height - tree.level(n)].0) })
  }

  prove every n in 0..tree.nodes.size {
    tree.can_shrink(n, first, shirts)
      and (not tree.has(n, first)
        or n == if tree.level(n) == 0 { leaf } else { Int(path[tree.height - tree.level(n)].0) })
  } by {
    on_path = if tree.level(n) == 0 { leaf } else { Int(path[tree.height - tree.level(n)].0) }
    prove tree.has(on_path, first) and tree.level(on_path) == tree.level(n)
  }
}

spec fn Tree.has_shrunk(self, after: Tree, first: Int, shirts: u32) -> Bool {
  after.first == @first
    and after.height == @height
    and after.nodes.size == @nodes.size
    and after.shape == @shape.without(first, shirts)
    and shirts > 0
    and 0 <= first
    and first + shirts <= @shape.left.size
    and every n in 0..@nodes.size {
      @can_shrink(n, first, shirts)
        and if @has(n, first) {
          @nodes[n].shrinks_to(after.nodes[n], first - @offset(n), shirts)
        } else {
          after.nodes[n] == @nodes[n]
        }
    }
}

proof fn node_has_moved(before: Tree, after: Tree, first: Int, shirts: u32, n: Int) {
  require before.is_sound(), before.has_shrunk(after, first, shirts), 0 <= n < before.nodes.size

  claim after.offset(n) == moved(before.offset(n), first, shirts)
    and after.level(n) == before.level(n)
  claim after.nodes[n].targets == before.nodes[n].targets
  claim every k in 0..fanout {
    after.offset(n) + after.nodes[n].ends[k]
      == moved(before.offset(n) + before.nodes[n].ends[k], first, shirts)
  }

  claim before.offset(n) == before.end(n) or before.has_no_end_in(n, first, first + shirts)
  claim before.offset(n) == before.end(n) or not (first < before.offset(n) < first + shirts)
}

proof fn shrunk_entry_is_right(before: Tree, after: Tree, first: Int, shirts: u32, n: Int, k: Int) {
  require before.is_sound(), before.has_shrunk(after, first, shirts), 0 <= n < before.nodes.size
  require after.nodes[n].is_live(k)

  claim after.entry_is_right(n, k)
}

proof fn shrinking_keeps_tree(before: Tree, after: Tree, first: Int, shirts: u32) {
  require before.is_sound(), before.has_shrunk(after, first, shirts)

  claim after.is_sound()

  prove after.has_right_root() by { node_has_moved(before, after, first, shirts, 0) }
  prove every n in 0..after.nodes.size { after.node_is_right(n) }

  prove every n in 0..after.nodes.size {
    every k in 0..fanout { not after.nodes[n].is_live(k) or after.entry_is_right(n, k) }
  } by {
    shrunk_entry_is_right(before, after, first, shirts, n, k)
  }
}

// Changing one node's entries, while each node keeps its range.

spec fn Tree.changes_only(self, after: Tree, n: Int) -> Bool {
  after.first == @first
    and after.height == @height
    and after.nodes.size == @nodes.size
    and after.shape.left == @shape.left
    and after.shape.offsets == @shape.offsets
    and after.shape.loads.size == @shape.loads.size
    and 0 <= n < @nodes.size
    and after.level(n) == @level(n)
    and after.end(n) == @end(n)
    and every m in 0..@nodes.size {
      m == n or after.nodes[m] == @nodes[m] and after.shape.load(m) == @shape.load(m)
    }
}

proof fn one_node_changes(before: Tree, after: Tree, changed: Int) {
  require before.is_sound(), before.changes_only(after, changed), after.node_is_right(changed)
  require every k in 0..fanout {
    not after.nodes[changed].is_live(k) or after.entry_is_right(changed, k)
  }

  claim after.is_sound()

  prove every n in 0..after.nodes.size {
    after.offset(n) == before.offset(n)
      and after.end(n) == before.end(n)
      and after.level(n) == before.level(n)
  }

  prove every n in 0..after.nodes.size { after.node_is_right(n) }

  prove every n in 0..after.nodes.size {
    every k in 0..fanout { not after.nodes[n].is_live(k) or after.entry_is_right(n, k) }
  }
}

spec fn Node.grows_to(self, after: Node, slot: Int, end: Int, target: Int) -> Bool {
  0 <= slot < fanout
    and after.ends[slot] == end
    and after.targets[slot] == target
    and (every k in 0..slot {
      after.ends[k] == @ends[k] and after.targets[k] == @targets[k]
    })
    and every k in slot + 1..fanout {
      after.ends[k] == @ends[k - 1] and after.targets[k] == @targets[k - 1]
    }
}

proof fn grown_node_is_in_order(
  node: Node,
  after: Node,
  slot: Int,
  end: Int,
  target: Int,
  credits: Int,
) {
  require node.is_in_order(), node.grows_to(after, slot, end, target), not node.is_full()
  require node.start(slot) < end < node.ends[slot]
  require credits >= 0, node.ends[min(7 + credits, fanout - 1)] == node.total()

  claim slot < fanout - 1 and after.is_in_order() and after.total() == node.total()
  claim after.ends[min(8 + credits, fanout - 1)] == after.total()
}

spec fn Shape.with_load(self, n: Int, load: Load) -> Shape {
  if 0 <= n < @loads.size { Shape { ..self, loads: @loads.with_item_at(n, load) } } else { self }
}

spec fn Shape.with_entry(self, n: Int) -> Shape {
  @with_load(n, Load { ..@load(n), credits: @load(n).credits + 1 })
}

proof fn cut_keeps_tree(before: Tree, after: Tree, leaf: Int, slot: Int, rank: Int, position: Int) {
  require before.is_sound(), 0 <= leaf < before.nodes.size, before.level(leaf) == 0
  require after.first == before.first,
    after.height == before.height,
    after.nodes.size == before.nodes.size
  require after.shape == before.shape.with_entry(leaf)
  require every n in 0..before.nodes.size { n == leaf or after.nodes[n] == before.nodes[n] }

  spec node = before.nodes[leaf]

  require node.grows_to(after.nodes[leaf], slot, rank, position), not node.is_full()
  require node.start(slot) < rank < node.ends[slot],
    position == node.targets[slot] - node.ends[slot] + rank

  claim after.is_sound() and before.changes_only(after, leaf) and after.cost() == before.cost() + 1
  claim after.starts_stretch(leaf, rank, node.ends[slot] - rank)

  grown_node_is_in_order(
    node,
    after.nodes[leaf],
    slot,
    rank,
    position,
    before.shape.load(leaf).credits,
  )

  one_node_changes(before, after, leaf)
}

spec fn Node.has_entry_of(self, k: Int, other: Node) -> Bool {
  0 <= k < fanout and any j in 0..fanout {
    other.start(j) == @start(k) and other.ends[j] == @ends[k] and other.targets[j] == @targets[k]
  }
}

spec fn Node.has_entries_of(self, other: Node) -> Bool {
  @is_in_order()
    and @ends[fanout - 1] == other.ends[fanout - 1]
    and every k in 0..fanout { not @is_live(k) or @has_entry_of(k, other) }
}

proof fn dropping_keeps_tree(before: Tree, after: Tree, n: Int) {
  require before.is_sound(), before.changes_only(after, n), after.shape == before.shape
  require before.nodes[n].is_full(), after.nodes[n].has_entries_of(before.nodes[n])

  claim after.is_sound()

  one_node_changes(before, after, n)
}

// Adding a node.

proof fn full_node_was_paid_for(tree: Tree, n: Int) {
  require tree.is_valid(), 0 <= n < tree.nodes.size, tree.nodes[n].is_full()

  claim tree.shape.load(n).credits >= 8
    and tree.level(n) < max_height - 1
    and tree.nodes.size < 1 << 31

  load = tree.shape.load(n)
  prove 8 * weight(load.level) <= worth(load) <= max_tree_size
}

spec fn Shape.with_new_root(self) -> Shape {
  grown = @with_load(0, Load { level: @load(0).level + 1, credits: 0 })
  Shape { left: @left, offsets: @offsets + [0], loads: grown.loads + [@load(0)] }
}

proof fn new_root_keeps_tree(before: Tree, after: Tree, rank: Int) {
  spec last = before.nodes.size

  require before.is_valid(), before.height < max_height - 1, 0 <= rank < before.shape.left.size
  require after.first == before.first,
    after.height == before.height + 1,
    after.nodes.size == last + 1
  require after.shape == before.shape.with_new_root(), after.nodes[last] == before.nodes[0]
  require every n in 1..last { after.nodes[n] == before.nodes[n] }
  require every k in 0..fanout {
    after.nodes[0].ends[k] == before.nodes[0].total() and after.nodes[0].targets[k] == last
  }

  claim after.is_rearranged(before) and after.has_room(rank, after.height)

  prove every n in 1..last + 1 {
    after.offset(n) == before.offset(was(n, last, 0))
      and after.end(n) == before.end(was(n, last, 0))
      and after.shape.load(n) == before.shape.load(was(n, last, 0))
      and after.nodes[n] == before.nodes[was(n, last, 0)]
  }

  prove after.has_right_root()
  prove every n in 0..last + 1 { after.node_is_right(n) }

  prove every n in 0..last + 1 {
    every k in 0..fanout { not after.nodes[n].is_live(k) or after.entry_is_right(n, k) }
  }

  prove every n in 0..last + 1 {
    every m in 0..last + 1 { n == m or after.are_apart(n, m) }
  }
}

// The node that node `n` came from, given that the last is new and came from `source`.
spec fn was(n: Int, last: Int, source: Int) -> Int {
  if n == last { source } else { n }
}

spec fn Node.splits_at(self, k: Int, front: Node, back: Node) -> Bool {
  0 <= k < fanout
    and front.ends[k] == min(@ends[k], @ends[7])
    and back.ends[k] == @ends[min(k + 8, fanout - 1)] - @ends[7]
    and back.targets[k] == @targets[min(k + 8, fanout - 1)]
}

spec fn Node.splits_to(self, front: Node, back: Node) -> Bool {
  front.targets == @targets and every k in 0..fanout { @splits_at(k, front, back) }
}

proof fn halves_are_in_order(node: Node, front: Node, back: Node) {
  require node.is_in_order(), node.has_no_empty(), node.splits_to(front, back)

  claim front.is_in_order() and back.is_in_order() and not front.is_full() and not back.is_full()
  claim 0 < front.total() < node.total() and front.total() + back.total() == node.total()
  claim front.ends[7] == front.total() and back.ends[7] == back.total()
  claim every k in 0..fanout {
    not front.is_live(k) or front.start(k) == node.start(k) and front.ends[k] == node.ends[k]
  }

  claim every k in 0..fanout {
    not back.is_live(k)
      or k < 8
        and front.total() + back.start(k) == node.start(k + 8)
        and front.total() + back.ends[k] == node.ends[k + 8]
        and back.targets[k] == node.targets[k + 8]
  }
}

spec fn Shape.with_split(self, parent: Int, child: Int, front_shirts: Int) -> Shape {
  if not (0 <= child < @offsets.size) { return self }
  half = Load { level: @load(child).level, credits: 0 }
  Shape {
    left: @left,
    offsets: @offsets.with_item_at(child, @offset(child) + front_shirts) + [@offset(child)],
    loads: @with_entry(parent).with_load(child, half).loads + [half],
  }
}

spec fn Tree.has_split(self, after: Tree, parent: Int, slot: Int, child: Int) -> Bool {
  last = @nodes.size
  0 <= parent < last
    and @level(parent) > 0
    and @nodes[parent].is_live(slot)
    and not @nodes[parent].is_full()
    and @nodes[parent].targets[slot] == child
    and child < last
    and @nodes[child].has_no_empty()
    and after.first == @first
    and after.height == @height
    and after.nodes.size == last + 1
    and after.shape == @shape.with_split(parent, child, after.nodes[last].total())
    and @nodes[child].splits_to(after.nodes[last], after.nodes[child])
    and @nodes[parent].grows_to(
      after.nodes[parent],
      slot,
      @nodes[parent].start(slot) + after.nodes[last].total(),
      last,
    )
    and every n in 0..last { n == parent or n == child or after.nodes[n] == @nodes[n] }
}

// Whether the two halves share the child's range, and each other node has the range that it had.
spec fn Tree.has_ranges_split(self, after: Tree, child: Int) -> Bool {
  last = @nodes.size
  @offset(child) == after.offset(last) < after.end(last)
    and after.end(last) == after.offset(child) < after.end(child)
    and after.end(child) == @end(child)
    and after.level(last) == @level(child)
    and every n in 0..last {
      after.level(n) == @level(n)
        and (n == child or after.offset(n) == @offset(n) and after.end(n) == @end(n))
    }
}

proof fn split_keeps_nodes(before: Tree, after: Tree, parent: Int, slot: Int, child: Int) {
  require before.is_sound(), before.has_split(after, parent, slot, child)

  claim before.has_ranges_split(after, child) and after.has_right_root() and after.has_right_nodes()
  claim not after.nodes[child].is_full() and not after.nodes[before.nodes.size].is_full()

  last = before.nodes.size
  entry_is_sound(before, parent, slot)
  prove before.node_is_right(parent) and before.node_is_right(child)
  halves_are_in_order(before.nodes[child], after.nodes[last], after.nodes[child])
  end = before.nodes[parent].start(slot) + after.nodes[last].total()
  grown_node_is_in_order(
    before.nodes[parent],
    after.nodes[parent],
    slot,
    end,
    last,
    before.shape.load(parent).credits,
  )
  prove before.has_ranges_split(after, child)
  prove every n in 0..last { after.node_is_right(n) } by { prove before.node_is_right(n) }
}

// Only one entry leads to the child.
proof fn child_has_one_parent(tree: Tree, parent: Int, slot: Int, n: Int, k: Int) {
  require tree.is_sound(), 0 <= parent < tree.nodes.size, 0 <= n < tree.nodes.size
  require tree.level(parent) > 0,
    tree.level(n) > 0,
    tree.nodes[parent].is_live(slot),
    tree.nodes[n].is_live(k)

  claim tree.nodes[n].targets[k] != tree.nodes[parent].targets[slot] or n == parent and k == slot
}

// An entry is still right if it's the same as one that was, and doesn't lead to the child.
proof fn entry_is_kept(
  before: Tree,
  after: Tree,
  child: Int,
  n: Int,
  k: Int,
  old_n: Int,
  old_k: Int,
) {
  require before.has_right_entries(), before.has_ranges_split(after, child)
  require after.first == before.first,
    after.shape.left == before.shape.left,
    after.nodes.size > before.nodes.size
  require 0 <= n < after.nodes.size,
    0 <= k < fanout,
    0 <= old_n < before.nodes.size,
    before.nodes[old_n].is_live(old_k)
  require after.level(n) == before.level(old_n),
    after.nodes[n].targets[k] == before.nodes[old_n].targets[old_k]
  require after.offset(n) + after.nodes[n].start(k)
    == before.offset(old_n) + before.nodes[old_n].start(old_k)
  require after.offset(n) + after.nodes[n].ends[k]
    == before.offset(old_n) + before.nodes[old_n].ends[old_k]
  require after.level(n) == 0 or after.nodes[n].targets[k] != child

  claim after.entry_is_right(n, k)
}

proof fn split_entry_is_right(
  before: Tree,
  after: Tree,
  parent: Int,
  slot: Int,
  child: Int,
  n: Int,
  k: Int,
) {
  require before.is_sound(),
    before.has_split(after, parent, slot, child),
    before.has_ranges_split(after, child)
  require 0 <= n < after.nodes.size, after.nodes[n].is_live(k)

  claim after.entry_is_right(n, k)

  last = before.nodes.size
  entry_is_sound(before, parent, slot)
  prove before.node_is_right(child) and before.node_is_right(was(n, last, child))
  halves_are_in_order(before.nodes[child], after.nodes[last], after.nodes[child])
  if n != parent or k < slot or k > slot + 1 {
    (old_n, old_k) = (
      was(n, last, child),
      if n == child { k + 8 } else if n == parent and k > slot { k - 1 } else { k },
    )
    prove before.nodes[old_n].is_live(old_k)
    if before.level(old_n) > 0 { child_has_one_parent(before, parent, slot, old_n, old_k) }
    entry_is_kept(before, after, child, n, k, old_n, old_k)
  }
}

proof fn split_is_paid_for(shape: Shape, parent: Int, child: Int, front_shirts: Int) {
  require shape.offsets.size == shape.loads.size,
    0 <= parent < shape.loads.size,
    0 <= child < shape.loads.size
  require shape.load(parent).level == shape.load(child).level + 1, shape.load(child).level >= 0
  require shape.load(parent).credits >= 0, shape.load(child).credits >= 8

  claim shape.with_split(parent, child, front_shirts).loads.sum(load => worth(load)) + 4
    <= shape.loads.sum(load => worth(load))

  (paid, level) = (shape.with_entry(parent), shape.load(child).level)
  prove worth(shape.load(child)) >= 8 * weight(level)
}

proof fn split_keeps_tree(
  before: Tree,
  after: Tree,
  parent: Int,
  slot: Int,
  child: Int,
  shirt: Int,
) {
  require before.is_valid(), before.has_split(after, parent, slot, child), before.has(child, shirt)
  require before.shape.load(child).credits >= 8

  claim after.is_rearranged(before) and after.has_room(shirt, before.level(child))

  last = before.nodes.size
  split_keeps_nodes(before, after, parent, slot, child)
  prove every n in 0..last + 1 {
    every k in 0..fanout { not after.nodes[n].is_live(k) or after.entry_is_right(n, k) }
  } by {
    split_entry_is_right(before, after, parent, slot, child, n, k)
  }

  prove every n in 0..last + 1 {
    every m in 0..last + 1 { n == m or after.are_apart(n, m) }
  } by {
    nodes_are_apart(before, was(n, last, child))
  }

  split_is_paid_for(before.shape, parent, child, after.nodes[last].total())
}

// Why making room comes to an end: each step leaves room nearer to the leaf.

spec fn Tree.has_room(self, rank: Int, level: Int) -> Bool {
  any n in 0..@nodes.size {
    @has(n, rank) and @level(n) == level and not @nodes[n].is_full()
  }
}

spec fn Tree.has_no_room(self, rank: Int, top: Int) -> Bool {
  every level in 0..top + 1 { not @has_room(rank, level) }
}

spec fn Tree.lowest_room(self, rank: Int, from: Int) -> Int {
  decreases max(max_height + 1 - from, 0)
  claim result >= from

  if from > max_height or @has_room(rank, from) { from } else { @lowest_room(rank, from + 1) }
}

proof fn no_room_at(tree: Tree, rank: Int, n: Int) {
  require tree.is_sound(), tree.has(n, rank), tree.nodes[n].is_full()

  claim not tree.has_room(rank, tree.level(n))
}

proof fn room_is_nearer(before: Tree, after: Tree, rank: Int, level: Int) {
  require before.is_sound(), 0 <= level <= max_height, after.has_room(rank, level)
  require before.has_no_room(rank, min(level, before.height))

  claim after.lowest_room(rank, 0) < before.lowest_room(rank, 0)
}
