// The encoder's counting tree, which turns shirts into *ranks*. A shirt's rank is its place, in
// order of serial number, among the shirts that aren't in an earlier carton.
//
// Each unassigned shirt has a bit, and the tree stands over the words of bits. It's wide, so that a
// million shirts need only four levels, and a node is updated by vector instructions.

import ./ascending { Ascending }
import ./codes { lowest_bits }

const fanout = 16

// Entry k is how many shirts are unassigned under the children that come before child k.
type Node = [Int; fanout]

pub type Ranker {
  words: List<u64>,
  levels: List<List<Node>>,  // The first is just above the words, and the last has only the root.
}

pub simd fn Ranker.new(take words: List<u64>) -> Ranker {
  var levels = List<List<Node>>(), counts = words.map(word => word.count_ones())
  while counts.size > 1 {
    var level = List.filled(counts.size.ceil_div(fanout), [0; fanout])
    for i, edit node in level {
      var total = 0
      for k, count in counts.chunk_up_to(i, fanout) {
        node[k] = total
        total += count
      }

      counts[i] = total
    }

    counts.truncate(level.size)
    levels.push(level)
  }

  Ranker { words, levels }
}

// Assigns the shirts in one word to a carton, and adds their ranks to those of its lower shirts.
pub inline fn Ranker.assign(edit self, index: Size, shirts: u64, edit ranks: Ascending) {
  // A shirt can be packed only once.
  require shirts & ~@words[index] == 0

  others = @words[index] ^ shirts
  @words[index] = others
  count = shirts.count_ones()
  var before = 0, child = index
  for edit level in @levels {
    edit node = level[child / fanout]
    slot = child % fanout
    before += node[slot]
    for k in 0..fanout {
      node[k] -= if k > slot { count } else { 0 }
    }

    child /= fanout
  }

  // A run of ranks goes on until a shirt that's still unassigned. The tree no longer counts this
  // carton's lower shirts, so they're added back.
  var rest = shirts
  while rest != 0 {
    below = (rest - 1) & ~rest
    run = lowest_bits(rest, (others & ~below).trailing_zeros())
    ranks.add(u64(before + (others & below).count_ones() + ranks.count), run.count_ones())
    rest ^= run
  }
}
