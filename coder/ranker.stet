// The encoder's counting tree, which turns shirts into *ranks*. A shirt's rank is its place, in
// order of serial number, among the shirts that aren't in an earlier carton.
//
// There's one for each part of a shipment. Each of the part's shirts has a bit, and the tree stands
// over the words of bits. It's wide, so it has few levels, and a node is updated by one vector.

import cpu/simd512
import ./ascending { Ascending }
import ./codes { lowest_bits }
import ./words { Word }

const fanout = 16

// A tree counts in u32s, so that a node is one vector. This many levels cover 2^30 bits, and a
// larger shipment has several trees.
const max_levels = 6

// Entry k is how many shirts are unassigned under the children that come before child k.
type Node = [u32; fanout]

// Row k has 1s in the entries that count child k.
const counted_in: List<Node> = List.filled_by(fanout, child => {
  var row = [u32(0); fanout]
  row[child + 1..].fill(u32.max_value())
  row
})

// `later` is how many shirts the later parts have in lower words.
data Leaf { unassigned: u64, later: Int = 0 }

pub type Ranker {
  leaves: List<Leaf>,
  levels: List<List<Node>>,  // The first is just above the leaves, and the last has the roots.
  totals: List<u32>,         // How many shirts each tree has, if there are several.
}

pub simd fn Ranker.new(words: [Word], level_limit: Size = max_levels) -> Ranker {
  simd512.enable()

  var levels = List<List<Node>>(), counts = words.map(word => u32(word.bits.count_ones()))
  while counts.size > 1 and levels.size < level_limit {
    counts.grow_to(counts.size.round_up(fanout), 0)
    var level = List.filled(counts.size / fanout, [u32(0); fanout])
    for i, edit node in level {
      var total = u32(0)
      for k in 0..fanout {
        node[k] = total
        total += counts[i * fanout + k]
      }

      counts[i] = total
    }

    counts.truncate(level.size)
    levels.push(level)
  }

  Ranker { leaves: words.map(word => Leaf { unassigned: word.bits }), levels, totals: counts }
}

// Counts a later part's shirts too, since they're all unassigned. `words` are those that this was
// made from, and both lists are in order of key.
pub simd fn Ranker.add_later(edit self, words: [Word], later: [Word]) {
  var at = 0, count = 0
  for i, edit leaf in @leaves {
    while at < later.size and later[at].key < words[i].key {
      count += later[at].bits.count_ones()
      at += 1
    }

    leaf.later += count
    if at < later.size and later[at].key == words[i].key { leaf.unassigned |= later[at].bits }
  }
}

// Assigns the shirts in one word to a carton, and adds their ranks to those of its lower shirts.
pub inline fn Ranker.assign(edit self, index: Int, shirts: u64, edit ranks: Ascending) {
  // A shirt can be packed only once.
  require shirts & ~@leaves[index].unassigned == 0

  others = @leaves[index].unassigned ^ shirts
  @leaves[index].unassigned = others
  count = u32(shirts.count_ones())
  var before = @leaves[index].later, child = index
  for edit level in @levels {
    edit node = level[child / fanout]
    slot = child % fanout
    before += node[slot]

    // This never wraps, since those entries count these shirts, but a guard would make it scalar.
    for k in 0..fanout { node[k] = node[k] -% (count & counted_in[slot][k]) }
    child /= fanout
  }

  if @totals.size > 1 {
    for total in @totals[..child] { before += total }
    @totals[child] -= count
  }

  // A run of ranks goes on until a shirt that's still unassigned. The tree no longer counts this
  // carton's lower shirts, so they're added back.
  var rest = shirts
  while rest != 0 {
    below = (rest - 1) & ~rest
    run = lowest_bits(rest, (others & ~below).trailing_zeros())
    ranks.add(u64(before + (others & below).count_ones() + ranks.count), run.count_ones())
    rest ^= run
  }
}
