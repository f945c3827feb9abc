// The shirts that aren't in a carton yet. A shirt's *position* is its place in the whole shipment,
// in order of serial number, and its *rank* is its place among the unassigned shirts.
//
// Each shirt has a bit, and a counting tree stands over the words of bits. The tree is wide, so
// that a million shirts need only four levels, and a node is searched or updated by vector
// instructions. A carton's shirts are mostly neighbors, so it's walked once for each word and not
// for each shirt.

const fanout_bits = 4
const fanout = 1 << fanout_bits

// Entry k is how many shirts are unassigned under the children that come before child k.
type Node = [Int; fanout]

pub type Unassigned {
  pub readonly size: Size,
  words: List<u64>,
  levels: List<List<Node>>,  // The first is just above the words, and the last has only the root.
}

pub fn Unassigned.new(shirts: Size) -> Unassigned {
  var words = List.filled(shirts / 64, u64.max_value())
  if shirts % 64 > 0 { words.push(bits_below(shirts % 64)) }

  var levels = List<List<Node>>(), children = words.size, per_child = 64
  while children > 1 {
    per_node = per_child * fanout
    children = children.ceil_div(fanout)
    levels.push(List.filled_by(children, i => full_node(shirts - i * per_node, per_child)))
    per_child = per_node
  }

  Unassigned { size: shirts, words, levels }
}

// `shirts` counts those under this node and all that come after them.
fn full_node(shirts: Int, per_child: Int) -> Node {
  var node = [0; fanout]
  for k in 0..fanout { node[k] = min(k * per_child, shirts) }
  node
}

// Assigns the shirts that have these ranks, and replaces each rank with its shirt's position. The
// ranks have to be strictly ascending, and below `size`.
pub simd fn Unassigned.assign_ranks(edit self, edit shirts: [u64]) {
  var at = 0
  while at < shirts.size {
    (index, place) = @find(Int(shirts[at]) - at)

    // The lowest bit of `rest` is the shirt whose rank is `next_rank`.
    var rest = @words[index], next_rank = Int(shirts[at]) - place, taken = u64(0)
    end_rank = next_rank + rest.count_ones()
    loop {
      rank = Int(shirts[at])
      bit = if rank == next_rank { rest.trailing_zeros() } else { find_one(rest, rank - next_rank) }
      shirts[at] = u64(64 * index + bit)
      taken |= u64(1) << bit
      rest &= ~u64(1) <<% bit
      next_rank = rank + 1
      at += 1
      if at == shirts.size or Int(shirts[at]) >= end_rank { break }
    }

    @remove(index, taken)
  }
}

// Returns the index of the word that has the shirt of this rank, and the shirt's rank in that word.
inline fn Unassigned.find(self, rank: Int) -> (Int, Int) {
  require 0 <= rank < @size

  var index = 0, rest = rank
  for level in reverse @levels {
    node = level[index]
    var reached = 0
    for k in 0..fanout { reached += Int(node[k] <= rest) }
    rest -= node[reached - 1]
    index = index * fanout + reached - 1
  }

  (index, rest)
}

inline fn Unassigned.remove(edit self, index: Size, taken: u64) {
  // A shirt can be packed only once.
  require taken & ~@words[index] == 0

  count = taken.count_ones()
  @words[index] ^= taken
  @size -= count

  var child = index
  for edit level in @levels {
    edit node = level[child / fanout]
    slot = child % fanout
    for k in 0..fanout {
      node[k] -= if k > slot { count } else { 0 }
    }

    child /= fanout
  }
}

// Returns the position of the set bit that has `rank` set bits below it.
inline fn find_one(word: u64, rank: Int) -> Int {
  require 0 <= rank < word.count_ones()

  var position = 0, rest = rank
  for step in 0..6 {
    half = 32 >> step
    below = ((word >> position) & bits_below(half)).count_ones()
    is_above = Int(below <= rest)
    position += is_above * half
    rest -= is_above * below
  }

  position
}

inline fn bits_below(position: Int) -> u64 { (u64(1) << position) - 1 }
