// The encoder's counting tree, which turns shirts into *ranks*. A shirt's rank is its place, in
// order of serial number, among the shirts that aren't in an earlier carton.
//
// Each unassigned shirt has a bit, and the tree stands over the words of bits. It's wide, so that a
// million shirts need only four levels, and a node is updated by vector instructions.

import hint
import cpu/simd512
import ./ascending { Ascending }
import ./codes { lowest_bits }

const fanout_bits = 4
const fanout = 1 << fanout_bits

// A tree counts in u32s, so that a node is one vector. This many levels cover 2^30 bits, and a
// larger shipment has several trees.
const max_levels = 6

// Entry k is how many shirts are unassigned under the children that come before child k.
type Node = [u32; fanout]

// Row k has 1s in the entries that count child k.
const counted_in: List<Node> = List.filled_by(fanout, child => {
  var row = [u32(0); fanout]
  row[child + 1..].fill(u32.max_value())
  row
})

pub type Ranker {
  words: List<u64>,
  levels: List<List<Node>>,  // The first is just above the words, and the last has the roots.
  totals: List<u32>,         // How many shirts each tree has, if there are several.
}

pub simd fn Ranker.new(take words: List<u64>, level_limit: Size = max_levels) -> Ranker {
  simd512.enable()

  var levels = List<List<Node>>(), counts = words.map(word => u32(word.count_ones()))
  while counts.size > 1 and levels.size < level_limit {
    counts.grow_to(counts.size.round_up(fanout), 0)
    var level = List.filled(counts.size / fanout, [u32(0); fanout])
    for i, edit node in level {
      var total = u32(0)
      for k in 0..fanout {
        node[k] = total
        total += counts[i * fanout + k]
      }

      counts[i] = total
    }

    counts.truncate(level.size)
    levels.push(level)
  }

  Ranker { words, levels, totals: counts }
}

// Assigns the shirts in one word to a carton, and adds their ranks to those of its lower shirts.
pub inline fn Ranker.assign(edit self, index: Size, shirts: u64, edit ranks: Ascending) {
  // A shirt can be packed only once.
  require shirts & ~@words[index] == 0

  others = @words[index] ^ shirts
  @words[index] = others
  count = u32(shirts.count_ones())
  var before = 0, child = index
  for edit level in @levels {
    edit node = level[child / fanout]
    slot = child % fanout
    before += node[slot]

    // This never wraps, since those entries count these shirts, but a guard would make it scalar.
    for k in 0..fanout { node[k] = node[k] -% (count & counted_in[slot][k]) }
    child /= fanout
  }

  if @totals.size > 1 {
    hint.cold_path()
    for total in @totals[..child] { before += total }
    @totals[child] -= count
  }

  // A run of ranks goes on until a shirt that's still unassigned. The tree no longer counts this
  // carton's lower shirts, so they're added back.
  var rest = shirts
  while rest != 0 {
    below = (rest - 1) & ~rest
    run = lowest_bits(rest, (others & ~below).trailing_zeros())
    ranks.add(u64(before + (others & below).count_ones() + ranks.count), run.count_ones())
    rest ^= run
  }
}
