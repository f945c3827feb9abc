// The encoder's counting tree, which turns shirts into *ranks*. A shirt's rank is its place, in
// order of serial number, among the shirts that aren't in an earlier carton.
//
// There's one for each part of a shipment. Each of the part's shirts has a bit, and the tree stands
// over the words of bits. It's wide, so it has few levels, and a node is updated by one vector.

import cpu/simd512
import ./ascending { Ascending }
import ./codes { lowest_bits }
import ./proofs/serial_counts {
  are_bits_of, counts_ones, lists, ones_below, rank_in, serial_limit, share_nothing,
}
import ./shipment { bits_in, with_keys }
import ./words { Word, hold, in_order }

part proofs/ranker

const fanout = 16

// A tree counts in u32s, so that a node is one vector. This many levels cover 2^30 bits, and a
// larger shipment has several trees.
const max_levels = 6

// Entry k is how many shirts are unassigned under the children that come before child k.
type Node = [u32; fanout]

// Row k has 1s in the entries that count child k.
const counted_in: List<Node> = List.filled_by(fanout, child => {
  var row = [u32(0); fanout]
  row[child + 1..].fill(u32.max_value())
  row
})

// `later` is how many shirts the later parts have in lower words.
data Leaf { unassigned: u64, later: Int = 0 }

pub type Ranker {
  leaves: List<Leaf>,
  levels: List<List<Node>>,  // The first is just above the leaves, and the last has the roots.
  totals: List<u32>,         // How many shirts each tree has, if there are several.
  pub readonly model: ProofOnly<Model>,
}

// The part's set, its shirts that are unassigned, and the shirts of the later parts.
pub spec data Model { words: List<Word>, own: List<u64>, later: List<u64> }

// Whether the leaves and the tree count just the model's shirts.
pub spec fn Ranker.is_right(self) -> Bool {
  in_order(@model.words)
    and share_nothing(@model.own, @model.later)
    and @model.has_leaves(@leaves)
    and @model.has_tree(@levels, @totals)
}

pub simd fn Ranker.new(
  words: [Word],
  serials: ProofOnly<List<u64>>,
  level_limit: Size = max_levels,
) -> Ranker {
  spec model = Model { words, own: serials, later: [] }
  claim result.model == model and if hold(words, serials) { result.is_right() }

  simd512.enable()

  spec is_held = hold(words, serials)
  var levels = List<List<Node>>(), counts = words.map(word => u32(word.bits.count_ones()))
  proof if is_held { words_are_counted(model, counts) }
  while counts.size > 1 and levels.size < level_limit {
    spec (lower_levels, unpadded) = (levels, counts)
    counts.grow_to(counts.size.round_up(fanout), 0)
    spec padded = counts
    levels.push(level_above(edit counts))
    proof if is_held {
      one_more_level(model, lower_levels, unpadded, padded, levels[levels.size - 1], counts)
    }
  }

  leaves = words.map(word => Leaf { unassigned: word.bits })
  proof if is_held { words_are_leaves(model, leaves) }
  Ranker { leaves, levels, totals: counts, model: proof_only(model) }
}

// Returns the nodes above these children, and replaces the children's counts with the nodes'.
inline fn level_above(edit counts: List<u32>) -> List<Node> {
  claim is_level_above(old counts, result, counts)

  spec children = counts
  var level = List.filled(counts.size / fanout, [u32(0); fanout])
  for i, edit node in level {
    var total = u32(0)
    for k in 0..fanout {
      invariant total == first_children(children, i, k)
      invariant every j in 0..k { node[j] == first_children(children, i, j) }

      node[k] = total
      total += counts[i * fanout + k]
    }

    counts[i] = total
  }

  counts.truncate(level.size)
  level
}

// Counts a later part's shirts too, since they're all unassigned. `words` are those that this was
// made from, and both lists are in order of key.
pub simd fn Ranker.add_later(
  edit self,
  words: [Word],
  later: [Word],
  serials: ProofOnly<List<u64>>,
) {
  spec model = old @model
  spec applies = (old self).is_right()
    and model.words == words
    and hold(later, serials)
    and share_nothing(model.own + model.later, serials)
  claim @model == model.with_later(serials) and if applies { @is_right() }

  spec leaves = @leaves
  var at = 0, count = 0
  for i, edit leaf in @leaves {
    invariant not applies or at == 0 or i == words.size or later[at - 1].key < words[i].key
    invariant not applies or every j in 0..i { model.with_later(serials).has_leaf(j, @leaves[j]) }

    while at < later.size and later[at].key < words[i].key {
      invariant 0 <= at <= later.size and count == bits_in(later[..at])

      count += later[at].bits.count_ones()
      at += 1
    }

    leaf.later += count
    if at < later.size and later[at].key == words[i].key { leaf.unassigned |= later[at].bits }
    proof if applies {
      leaf_counts_later(model, i, leaves[i], later, serials, at, leaf)
    }
  }

  @model = proof_only(model.with_later(serials))
}

// Assigns a carton's shirts, and sets `ranks` to theirs. Each word has its index for a key.
pub inline fn Ranker.assign_carton(
  edit self,
  words: [Word],
  edit ranks: Ascending,
  carton: ProofOnly<List<u64>>,
  rest: ProofOnly<List<u64>>,
) {
  spec model = old @model
  spec keyed = with_keys(words, model.words)
  spec applies = (old self).is_right()
    and (every word in words { word.key < model.words.size })
    and hold(keyed, carton)
    and share_nothing(carton, rest)
    and model.owns(carton + rest)
  claim @model.words == model.words and @model.later == model.later
  claim if applies {
    @is_right()
      and @model.owns(rest)
      and are_ranks_in(ranks.numbers(), carton, carton + rest + model.later)
  }

  ranks.clear()
  for i, word in words {
    invariant @model.words == model.words and @model.later == model.later
    invariant not applies
      or @is_right() and has_ranked(@model, ranks.numbers(), carton, rest, start_of_word(keyed, i))

    spec (before, numbers) = (@model, ranks.numbers())
    proof if applies { word_is_owned(before, numbers, keyed, carton, rest, i) }
    @assign(word.key, word.bits, edit ranks)
    proof if applies {
      one_more_word(before, numbers, keyed, carton, rest, i, ranks.numbers())
    }
  }
}

// Whether the list's numbers are the ranks of the carton's shirts among those that are left.
pub spec fn are_ranks_in(numbers: [Int], carton: [u64], left: [u64]) -> Bool {
  numbers.size == rank_in(carton, serial_limit) and every serial in carton {
    numbers.get(rank_in(carton, serial)) is some(rank) and rank == rank_in(left, serial)
  }
}

pub spec fn Model.owns(self, serials: [u64]) -> Bool {
  every serial: u64 { @own.has(serial) == serials.has(serial) }
}

// Assigns the shirts in one word to a carton, and adds their ranks to those of its lower shirts.
inline fn Ranker.assign(edit self, index: Int, shirts: u64, edit ranks: Ascending) {
  // A shirt can be packed only once.
  require shirts & ~@leaves[index].unassigned == 0

  spec model = old @model
  spec word = Word { key: model.words.get(index)?.key else 0, bits: shirts }
  spec applies = (old self).is_right() and model.owns_word(word)
  claim @model == model.without(word)
  claim if applies {
    @is_right() and adds_word(model, word, (old ranks).numbers(), ranks.numbers())
  }

  spec (leaves, levels, totals) = (@leaves, @levels, @totals)
  spec numbers = ranks.numbers()
  others = @leaves[index].unassigned ^ shirts
  @leaves[index].unassigned = others
  count = u32(shirts.count_ones())
  proof if applies { word_leaves_model(model, index, word) }
  before = @leaves[index].later + take_from_tree(
    edit @levels,
    edit @totals,
    index,
    count,
    proof_only(model),
    proof_only(model.without(word)),
  )
  @model = proof_only(model.without(word))
  add_ranks(edit ranks, before, shirts, others)
  proof if applies {
    word_leaves_leaf(model, leaves, index, word, @leaves)
    word_has_ranks(model, leaves, index, word, before, numbers, ranks.numbers())
  }
}

// Takes shirts from under one leaf, and returns how many the tree has under the lower leaves.
inline fn take_from_tree(
  edit levels: [List<Node>],
  edit totals: [u32],
  index: Int,
  count: u32,
  model: ProofOnly<Model>,
  after: ProofOnly<Model>,
) -> Int {
  spec applies = model.has_tree(old levels, old totals) and model.loses(after, index, count)
  claim if applies {
    after.has_tree(levels, totals) and result == model.under(0, index)
  }

  spec (given, given_totals) = (levels, totals)
  var before = 0, child = index
  for height, edit level in levels {
    invariant levels.size == given.size and child == ancestor(index, height)
    invariant not applies or before + model.under(height, child) == model.under(0, index)
    invariant not applies or every h in 0..height { after.has_level(h, levels[h]) }

    edit node = level[child / fanout]
    slot = child % fanout
    before += node[slot]
    take_from_node(edit node, slot, count)
    proof if applies {
      level_loses(model, after, index, count, height, given[height], level)
    }

    child /= fanout
  }

  if totals.size > 1 {
    for tree, total in totals[..child] {
      invariant not applies
        or before + model.under(levels.size, child) - model.under(levels.size, tree)
          == model.under(0, index)

      before += total
    }

    totals[child] -= count
  }

  proof if applies {
    totals_lose(model, after, index, count, given.size, given_totals, totals)
  }

  before
}

inline fn take_from_node(edit node: Node, slot: Size, count: u32) {
  require slot < fanout
  claim every k in 0..fanout {
    node[k] == if k > slot { (old node)[k] -% count } else { (old node)[k] }
  }

  // This never wraps, since those entries count these shirts, but a guard would make it scalar.
  for k in 0..fanout { node[k] = node[k] -% (count & counted_in[slot][k]) }
}

// Adds the ranks of a word's shirts. `others` are the word's that are still unassigned, and
// `before` is how many are in lower words.
inline fn add_ranks(edit ranks: Ascending, before: Int, shirts: u64, others: u64) {
  proved require shirts & others == 0
  claim has_ranks_below((old ranks).numbers(), ranks.numbers(), before, shirts, others, 64)
  claim terminates

  // A run of ranks goes on until a shirt that's still unassigned. The tree no longer counts this
  // carton's lower shirts, so they're added back.
  var rest = shirts
  spec var done = 0
  while rest != 0 {
    // The shirts below bit `done` have their ranks, and `rest` has the others.
    invariant 0 <= done <= 64
      and rest == shirts ^ lowest_bits(shirts, done)
      and has_ranks_below((old ranks).numbers(), ranks.numbers(), before, shirts, others, done)
    decreases 64 - done

    below = (rest - 1) & ~rest
    end = (others & ~below).trailing_zeros()
    run = lowest_bits(rest, end)
    proof run_adds_its_ranks(
      (old ranks).numbers(),
      ranks.numbers(),
      before,
      shirts,
      others,
      done,
      rest,
      below,
      end,
    )
    ranks.add(u64(before + (others & below).count_ones() + ranks.count), run.count_ones())
    rest ^= run
    spec done = end
  }

  proof no_shirts_above(shirts, done)
}
