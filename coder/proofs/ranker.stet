// Why the tree gives each shirt its rank among those that are unassigned.

part of ranker

spec fn start_of_word(words: [Word], at: Int) -> Int {
  if at < 0 { 0 } else if at < words.size { 64 * words[at].key } else { serial_limit }
}

// The tree.

// How many of the part's own shirts are under the children before this one, at this height.
spec fn Model.under(self, height: Int, child: Int) -> Int {
  decreases max(height, 0)

  if height > 0 { return @under(height - 1, fanout * child) }
  rank_in(@own, start_of_word(@words, child))
}

spec fn ancestor(leaf: Int, height: Int) -> Int {
  decreases max(height, 0)
  claim leaf < 0 or result >= 0

  if height <= 0 { leaf } else { ancestor(leaf, height - 1) / fanout }
}

spec fn Model.has_level(self, height: Int, level: [Node]) -> Bool {
  every n in 0..level.size {
    every k in 0..fanout {
      level[n][k] == @under(height, fanout * n + k) - @under(height, fanout * n)
    }
  }
}

// A single tree's total isn't kept up, since no leaf has a tree before it.
spec fn Model.has_totals(self, height: Int, totals: [u32]) -> Bool {
  @under(height, 0) == 0
    and (every leaf in 0..@words.size { ancestor(leaf, height) < totals.size })
    and (totals.size <= 1
      or every t in 0..totals.size { totals[t] == @under(height, t + 1) - @under(height, t) })
}

spec fn Model.has_tree(self, levels: [List<Node>], totals: [u32]) -> Bool {
  (every height in 0..levels.size { @has_level(height, levels[height]) })
    and @has_totals(levels.size, totals)
}

proof fn under_rises(model: Model, height: Int, low: Int, high: Int) {
  require in_order(model.words), 0 <= low <= high
  decreases max(height, 0)

  claim model.under(height, low) <= model.under(height, high)

  if height > 0 { under_rises(model, height - 1, fanout * low, fanout * high) }
}

// Past the last leaf's ancestor, the children are empty.
proof fn under_ends(model: Model, height: Int, child: Int) {
  require child > 0, model.words.size == 0 or ancestor(model.words.size - 1, height) < child
  decreases max(height, 0)

  claim model.under(height, child) == rank_in(model.own, serial_limit)

  if height > 0 { under_ends(model, height - 1, fanout * child) }
}

proof fn words_are_counted(model: Model, counts: [u32]) {
  require hold(model.words, model.own), counts.size == model.words.size
  require every i in 0..counts.size { counts[i] == model.words[i].bits.count_ones() }

  claim in_order(model.words) and model.has_tree([], counts)

  words = model.words
  prove every i in 0..counts.size + 1 { model.under(0, i) == bits_in(words[..i]) } by {
    shipment.rank_of_key(words, model.own, i, start_of_word(words, i) / 64)
  }
}

spec fn first_children(children: [u32], node: Int, count: Int) -> Int {
  decreases max(count, 0)

  if count <= 0 {
    0
  } else {
    first_children(children, node, count - 1) + (children.get(fanout * node + count - 1) else 0)
  }
}

spec fn is_node_above(children: [u32], at: Int, node: Node, total: u32) -> Bool {
  total == first_children(children, at, fanout)
    and every k in 0..fanout { node[k] == first_children(children, at, k) }
}

spec fn is_level_above(children: [u32], level: [Node], totals: [u32]) -> Bool {
  level.size == children.size / fanout
    and totals.size == level.size
    and every at in 0..level.size { is_node_above(children, at, level[at], totals[at]) }
}

proof fn one_more_level(
  model: Model,
  levels: [List<Node>],
  counts: [u32],
  padded: [u32],
  level: List<Node>,
  totals: [u32],
) {
  require model.has_tree(levels, counts),
    counts.size > 1,
    counts.is_prefix_of(padded),
    padded.size % fanout == 0
  require every t in counts.size..padded.size { padded[t] == 0 }
  require is_level_above(padded, level, totals)

  claim model.has_tree(levels + [level], totals)

  height = levels.size
  prove every t in 0..padded.size {
    padded[t] == model.under(height, t + 1) - model.under(height, t)
  } by {
    if t >= counts.size { under_ends(model, height, t) }
  }
}

// Whether `after` has `count` fewer shirts under this leaf, and as many under the others.
spec fn Model.loses(self, after: Model, leaf: Int, count: Int) -> Bool {
  after.words == @words
    and in_order(@words)
    and 0 <= leaf < @words.size
    and every child in 0..@words.size + 1 {
      after.under(0, child) == @under(0, child) - if child > leaf { count } else { 0 }
    }
}

proof fn ancestors_lose(
  model: Model,
  after: Model,
  leaf: Int,
  count: Int,
  height: Int,
  child: Int,
) {
  require model.loses(after, leaf, count), child >= 0
  decreases max(height, 0)

  claim after.under(height, child)
    == model.under(height, child) - if child > ancestor(leaf, height) { count } else { 0 }

  if height > 0 {
    ancestors_lose(model, after, leaf, count, height - 1, fanout * child)
  } else {
    last = min(child, model.words.size)
    prove after.under(0, last) == model.under(0, last) - if last > leaf { count } else { 0 }
  }
}

proof fn level_loses(
  model: Model,
  after: Model,
  leaf: Int,
  count: u32,
  height: Int,
  level: [Node],
  changed: [Node],
) {
  spec child = ancestor(leaf, height)

  require model.loses(after, leaf, count),
    model.has_level(height, level),
    changed.size == level.size
  require every n in 0..level.size {
    every k in 0..fanout {
      changed[n][k]
        == if n == child / fanout and k > child % fanout {
          level[n][k] -% count
        } else {
          level[n][k]
        }
    }
  }

  claim after.has_level(height, changed)

  prove every n in 0..level.size {
    every k in 0..fanout {
      changed[n][k] == after.under(height, fanout * n + k) - after.under(height, fanout * n)
    }
  } by {
    ancestors_lose(model, after, leaf, count, height, fanout * n)
    ancestors_lose(model, after, leaf, count, height, fanout * n + k)
    under_rises(after, height, fanout * n, fanout * n + k)
  }
}

proof fn totals_lose(
  model: Model,
  after: Model,
  leaf: Int,
  count: u32,
  height: Int,
  totals: [u32],
  changed: [u32],
) {
  require model.loses(after, leaf, count),
    model.has_totals(height, totals),
    changed.size == totals.size
  require totals.size <= 1 or every t in 0..totals.size {
    changed[t] == totals[t] - if t == ancestor(leaf, height) { Int(count) } else { 0 }
  }

  claim after.has_totals(height, changed)

  prove every t in 0..totals.size {
    totals.size <= 1 or changed[t] == after.under(height, t + 1) - after.under(height, t)
  } by {
    ancestors_lose(model, after, leaf, count, height, t)
    ancestors_lose(model, after, leaf, count, height, t + 1)
  }
}

// The leaves.

spec fn Model.has_leaf(self, at: Int, leaf: Leaf) -> Bool {
  opaque
  0 <= at < @words.size
    and leaf.later == rank_in(@later, 64 * @words[at].key)
    and are_bits_of(@own + @later, @words[at].key, leaf.unassigned)
}

spec fn Model.has_leaves(self, leaves: [Leaf]) -> Bool {
  leaves.size == @words.size and every at in 0..leaves.size { @has_leaf(at, leaves[at]) }
}

proof fn words_are_leaves(model: Model, leaves: [Leaf]) {
  require hold(model.words, model.own), model.later == [], leaves.size == model.words.size
  require every i in 0..leaves.size {
    leaves[i].unassigned == model.words[i].bits and leaves[i].later == 0
  }

  claim model.has_leaves(leaves)

  prove model.own + model.later == model.own
}

pub spec fn Model.with_later(self, serials: [u64]) -> Model {
  Model { ..self, later: @later + serials }
}

proof fn leaf_counts_later(
  model: Model,
  at: Int,
  leaf: Leaf,
  later: [Word],
  serials: [u64],
  passed: Int,
  changed: Leaf,
) {
  require 0 <= at < model.words.size,
    model.has_leaf(at, leaf),
    hold(later, serials),
    share_nothing(model.own + model.later, serials)

  spec key = model.words[at].key

  require 0 <= passed <= later.size,
    passed == 0 or later[passed - 1].key < key,
    passed == later.size or key <= later[passed].key

  spec added = if passed < later.size and later[passed].key == key { later[passed].bits } else { 0 }

  require changed.later == leaf.later + bits_in(later[..passed]),
    changed.unassigned == leaf.unassigned | added

  claim model.with_later(serials).has_leaf(at, changed)

  shipment.rank_of_key(later, serials, passed, key)

  serial_counts.ranks_add_up(model.later, serials, 64 * key)
  if passed < later.size and later[passed].key == key {
    shipment.word_has_all_its_bits(later, serials, passed)
  } else {
    prove every k in 0..64 { not lists(serials, 64 * key + k) }
  }

  prove are_bits_of(model.own + (model.later + serials), key, changed.unassigned)
}

// Assigning a word.

spec fn Model.owns_word(self, word: Word) -> Bool {
  every k in 0..64 { not has_bit(word.bits, k) or lists(@own, 64 * word.key + k) }
}

spec fn Model.without(self, word: Word) -> Model {
  Model { ..self, own: @own.filter(serial => not word.has(serial)) }
}

proof fn is_left_without(model: Model, word: Word, number: Int) {
  claim lists(model.without(word).own, number)
    == (lists(model.own, number) and not has_bit(word.bits, number - 64 * word.key))
}

proof fn rank_without(model: Model, word: Word, number: Int) {
  require model.owns_word(word), number >= 0
  decreases number

  claim rank_in(model.without(word).own, number)
    == rank_in(model.own, number) - ones_below(word.bits, min(number - 64 * word.key, 64))

  if number > 0 {
    rank_without(model, word, number - 1)
    is_left_without(model, word, number - 1)
  }
}

proof fn word_leaves_model(model: Model, at: Int, word: Word) {
  require in_order(model.words),
    0 <= at < model.words.size,
    word.key == model.words[at].key,
    model.owns_word(word)

  claim model.loses(model.without(word), at, word.bits.count_ones())

  counts_ones(word.bits, 64)
  prove every child in 0..model.words.size + 1 {
    model.without(word).under(0, child)
      == model.under(0, child) - if child > at { word.bits.count_ones() } else { 0 }
  } by {
    rank_without(model, word, start_of_word(model.words, child))
  }
}

proof fn word_leaves_leaf(model: Model, leaves: [Leaf], at: Int, word: Word, changed: [Leaf]) {
  require in_order(model.words), share_nothing(model.own, model.later), model.has_leaves(leaves)
  require 0 <= at < leaves.size, word.key == model.words[at].key, model.owns_word(word)
  require changed
    == leaves.with_item_at(at, Leaf { ..leaves[at], unassigned: leaves[at].unassigned ^ word.bits })

  spec after = model.without(word)
  claim after.has_leaves(changed) and share_nothing(after.own, after.later)

  prove every i in 0..leaves.size { after.has_leaf(i, changed[i]) } by {
    key = model.words[i].key
    prove every k in 0..64 {
      has_bit(changed[i].unassigned, k) == lists(after.own + after.later, 64 * key + k)
    } by {
      is_left_without(model, word, 64 * key + k)
    }
  }
}

// Whether `numbers` are the earlier ones, and then one for each of the word's shirts below bit
// `end`.
spec fn has_ranks_below(
  earlier: [Int],
  numbers: [Int],
  before: Int,
  shirts: u64,
  others: u64,
  end: Int,
) -> Bool {
  earlier.is_prefix_of(numbers)
    and numbers.size == earlier.size + ones_below(shirts, end)
    and every k in 0..end {
      if has_bit(shirts, k) {
        at = earlier.size + ones_below(shirts, k)
        at < numbers.size and numbers[at] == before + ones_below(others, k) + at
      }
    }
}

proof fn ones_between(bits: u64, run: u64, low: Int, high: Int, width: Int) {
  require 0 <= low <= high,
    every k in 0..64 { has_bit(run, k) == (low <= k < high and has_bit(bits, k)) }
  require 0 <= width <= 64
  decreases width

  claim ones_below(run, width)
    == ones_below(bits, min(width, high)) - ones_below(bits, min(width, low))

  if width > 0 { ones_between(bits, run, low, high, width - 1) }
}

proof fn lowest_bit_is_first(bits: u64, low: Int) {
  require low == bits.trailing_zeros()

  claim every k in 0..64 { k > low or has_bit(bits, k) == (k == low) } by bits
  claim (low == 64) == (bits == 0)
    and (bits == 0 or (bits - 1) & ~bits == lowest_bits(u64.max_value(), low)) by bits
}

proof fn masks_keep_bits(bits: u64, width: Int) {
  require 0 <= width <= 64

  spec mask = lowest_bits(u64.max_value(), width)
  claim bits & mask == lowest_bits(bits, width)
    and bits & ~mask == bits ^ lowest_bits(bits, width) by bits
  claim every k in 0..64 {
    has_bit(lowest_bits(bits, width), k) == (k < width and has_bit(bits, k))
  } by bits

  claim every k in 0..64 {
    has_bit(bits ^ lowest_bits(bits, width), k) == (k >= width and has_bit(bits, k))
  } by bits
}

proof fn clearing_goes_on(bits: u64, low: Int, high: Int) {
  require 0 <= low <= high <= 64

  spec rest = bits ^ lowest_bits(bits, low)
  claim rest ^ lowest_bits(rest, high) == bits ^ lowest_bits(bits, high) by bits
}

proof fn run_is_between_others(
  shirts: u64,
  others: u64,
  done: Int,
  rest: u64,
  below: u64,
  end: Int,
) {
  require shirts & others == 0,
    0 <= done <= 64,
    rest == shirts ^ lowest_bits(shirts, done),
    rest != 0
  require below == (rest - 1) & ~rest, end == (others & ~below).trailing_zeros()

  spec low = rest.trailing_zeros()
  claim done <= low < end <= 64 and others & below == lowest_bits(others, low)
  claim rest ^ lowest_bits(rest, end) == shirts ^ lowest_bits(shirts, end)
  claim every k in 0..64 {
    has_bit(lowest_bits(rest, end), k) == (done <= k < end and has_bit(shirts, k))
  }

  claim every k in 0..64 {
    not (done <= k < low and has_bit(shirts, k)) and not (low <= k < end and has_bit(others, k))
  }

  lowest_bit_is_first(rest, low)
  masks_keep_bits(others, low)
  masks_keep_bits(rest, end)
  clearing_goes_on(shirts, done, end)
}

proof fn run_adds_its_ranks(
  earlier: [Int],
  numbers: [Int],
  before: Int,
  shirts: u64,
  others: u64,
  done: Int,
  rest: u64,
  below: u64,
  end: Int,
) {
  require shirts & others == 0,
    0 <= done <= 64,
    rest == shirts ^ lowest_bits(shirts, done),
    rest != 0
  require below == (rest - 1) & ~rest, end == (others & ~below).trailing_zeros()
  require has_ranks_below(earlier, numbers, before, shirts, others, done)

  spec (first, run) =
    (before + (others & below).count_ones() + numbers.size, lowest_bits(rest, end))
  spec added = numbers + range_list(first, first + run.count_ones())
  claim done < end <= 64 and rest ^ run == shirts ^ lowest_bits(shirts, end)
  claim has_ranks_below(earlier, added, before, shirts, others, end)

  run_is_between_others(shirts, others, done, rest, below, end)
  low = rest.trailing_zeros()
  counts_ones(others, low)
  counts_ones(run, 64)
  ones_between(shirts, run, done, end, 64)
  prove every k in done..end {
    if has_bit(shirts, k) {
      ones_below(others, k) == ones_below(others, low)
        and ones_below(shirts, done) <= ones_below(shirts, k) < ones_below(shirts, end)
    }
  } by {
    serial_counts.ones_stay(others, low, k)
    serial_counts.ones_rise(shirts, done, k)
    serial_counts.ones_rise(shirts, k, end)
  }
}

proof fn no_shirts_above(shirts: u64, done: Int) {
  require 0 <= done <= 64, shirts ^ lowest_bits(shirts, done) == 0

  claim ones_below(shirts, 64) == ones_below(shirts, done)
    and every k in done..64 { not has_bit(shirts, k) }

  prove every k in 0..64 { k < done or not has_bit(shirts, k) } by bits
}

// Whether each of the word's shirts has its rank added, counting the carton's lower shirts too.
spec fn adds_word(model: Model, word: Word, earlier: [Int], numbers: [Int]) -> Bool {
  earlier.is_prefix_of(numbers)
    and numbers.size == earlier.size + ones_below(word.bits, 64)
    and every k in 0..64 {
      if has_bit(word.bits, k) {
        at = earlier.size + ones_below(word.bits, k)
        at < numbers.size
          and numbers[at] == earlier.size + rank_in(model.own + model.later, 64 * word.key + k)
      }
    }
}

proof fn word_has_ranks(
  model: Model,
  leaves: [Leaf],
  at: Int,
  word: Word,
  before: Int,
  earlier: [Int],
  numbers: [Int],
) {
  require share_nothing(model.own, model.later), model.has_leaves(leaves), 0 <= at < leaves.size
  require word.key == model.words[at].key, word.bits & ~leaves[at].unassigned == 0
  require before == leaves[at].later + rank_in(model.own, 64 * word.key)
  require has_ranks_below(
    earlier,
    numbers,
    before,
    word.bits,
    leaves[at].unassigned ^ word.bits,
    64,
  )

  claim adds_word(model, word, earlier, numbers)

  serial_counts.ranks_add_up(model.own, model.later, 64 * word.key)
  prove every k in 0..64 {
    rank_in(model.own + model.later, 64 * word.key + k)
      == before + ones_below(word.bits, k) + ones_below(leaves[at].unassigned ^ word.bits, k)
  }
}

// Assigning a carton.

// Whether the carton's shirts below `limit` have been assigned, and `numbers` are their ranks.
spec fn has_ranked(model: Model, numbers: [Int], carton: [u64], rest: [u64], limit: Int) -> Bool {
  (every serial: u64 {
    model.own.has(serial) == (rest.has(serial) or carton.has(serial) and serial >= limit)
  })
    and share_nothing(carton, rest + model.later)
    and numbers.size == rank_in(carton, limit)
    and every serial in carton {
      serial >= limit
        or rank_in(carton, serial) < numbers.size
          and numbers[rank_in(carton, serial)] == rank_in(carton + rest + model.later, serial)
    }
}

proof fn word_is_owned(
  model: Model,
  numbers: [Int],
  keyed: [Word],
  carton: [u64],
  rest: [u64],
  at: Int,
) {
  require hold(keyed, carton),
    0 <= at < keyed.size,
    has_ranked(model, numbers, carton, rest, 64 * keyed[at].key)

  claim model.owns_word(keyed[at])
}

proof fn lower_shirts_count(
  model: Model,
  numbers: [Int],
  carton: [u64],
  rest: [u64],
  limit: Int,
  number: Int,
) {
  require has_ranked(model, numbers, carton, rest, limit), limit >= 0
  decreases max(number, 0)

  claim rank_in(carton + rest + model.later, number)
    == rank_in(model.own + model.later, number) + rank_in(carton, min(number, limit))

  if number > 0 {
    lower_shirts_count(model, numbers, carton, rest, limit, number - 1)
    prove Int(lists(carton + rest + model.later, number - 1))
      == Int(lists(model.own + model.later, number - 1))
        + Int(number <= limit and lists(carton, number - 1))
  }
}

proof fn one_more_word(
  model: Model,
  earlier: [Int],
  keyed: [Word],
  carton: [u64],
  rest: [u64],
  at: Int,
  numbers: [Int],
) {
  require hold(keyed, carton), 0 <= at < keyed.size

  spec (word, start, next) = (keyed[at], 64 * keyed[at].key, start_of_word(keyed, at + 1))

  require has_ranked(model, earlier, carton, rest, start), adds_word(model, word, earlier, numbers)

  claim has_ranked(model.without(word), numbers, carton, rest, next)

  shipment.word_has_all_its_bits(keyed, carton, at)

  serial_counts.gap_keeps_rank(carton, start + 64, next)
  serial_counts.rank_in_word(carton, word.key, word.bits, 64)
  prove every serial in carton {
    serial >= next
      or rank_in(carton, serial) < numbers.size
        and numbers[rank_in(carton, serial)] == rank_in(carton + rest + model.later, serial)
  } by {
    if start <= serial < next {
      prove word.has(serial) and has_bit(word.bits, serial - start)
      serial_counts.rank_in_word(carton, word.key, word.bits, serial - start)
      lower_shirts_count(model, earlier, carton, rest, start, serial)
    }
  }
}
