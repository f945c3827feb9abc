// A set of small numbers that can say at once how many of them are below a given one. That finds an
// item's place in a sorted list without a search.

import ./codes { lowest_bits }
import ./proofs/serial_counts { counts_ones, ones_below }

data Block { bits: u64 = 0, before: Size = 0 }

pub type Marks { pub readonly size: Size, blocks: List<Block> }
  claim every i in 0..@blocks.size { @blocks[i].before == ones_in(@blocks, i) }
  claim @size == ones_in(@blocks, @blocks.size)

spec fn ones_in(blocks: [Block], count: Int) -> Int {
  decreases max(count, 0)
  claim 0 <= result <= 64 * max(count, 0)

  if 0 < count <= blocks.size {
    ones_in(blocks, count - 1) + ones_below(blocks[count - 1].bits, 64)
  } else {
    0
  }
}

// The numbers that may be asked about are below this.
pub spec fn Marks.room(self) -> Int { 64 * @blocks.size }

pub spec fn Marks.has(self, number: Int) -> Bool { is_marked(@blocks, number) }

spec fn is_marked(blocks: [Block], number: Int) -> Bool {
  0 <= number < 64 * blocks.size and has_bit(blocks[number / 64].bits, number % 64)
}

// How many of the set's numbers are below this one.
pub spec fn Marks.rank(self, number: Int) -> Int {
  decreases max(number, 0)
  claim 0 <= result <= max(number, 0)

  if number <= 0 { 0 } else { @rank(number - 1) + Int(@has(number - 1)) }
}

// Each item's number has to be below `limit`. They may be in any order, and may repeat.
pub inline fn Marks.of<T>(items: [T], limit: Size, number_of: fn(T) -> Size) -> Marks {
  claim limit < result.room() <= limit + 64
  claim every i in 0..items.size { result.has(number_of(items[i])) }
  claim every number in 0..result.room() {
    if result.has(number) {
      any i in 0..items.size { number_of(items[i]) == number }
    }
  }

  var blocks = List.filled(limit / 64 + 1, Block {})
  for at, item in items {
    invariant every i in 0..at { is_marked(blocks, number_of(items[i])) }
    invariant every number in 0..64 * blocks.size {
      if is_marked(blocks, number) {
        any i in 0..at { number_of(items[i]) == number }
      }
    }

    mark(edit blocks, number_of(item))
  }

  Marks.counted(blocks)
}

inline fn mark(edit blocks: [Block], number: Size) {
  require number / 64 < blocks.size
  claim every other in 0..64 * blocks.size {
    is_marked(blocks, other) == (other == number or is_marked(old blocks, other))
  }

  blocks[number / 64].bits |= u64(1) << (number % 64)
}

inline fn Marks.counted(take blocks: List<Block>) -> Marks {
  claim result.blocks.size == blocks.size
  claim every i in 0..blocks.size { result.blocks[i].bits == blocks[i].bits }

  spec marked = blocks
  var size = 0
  for at, edit block in blocks {
    invariant blocks.size == marked.size and size == ones_in(marked, at)

    proof counts_ones(block.bits, 64)
    block.before = size
    size += block.bits.count_ones()
  }

  Marks { size, blocks }
}

// `number` may be at most the limit.
pub inline fn Marks.count_below(self, number: Size) -> Size {
  require number / 64 < @blocks.size
  claim result == @rank(number)
  claim never panics

  block = @blocks[number / 64]
  proof {
    counts_ones(block.bits, number % 64)
    rank_in_block(self, number / 64, number % 64)
  }

  block.before + lowest_bits(block.bits, number % 64).count_ones()
}

proof fn rank_in_block(marks: Marks, block: Int, bit: Int) {
  require 0 <= block < marks.blocks.size, 0 <= bit <= 64
  decreases (block, bit)

  claim marks.rank(64 * block + bit)
    == ones_in(marks.blocks, block) + ones_below(marks.blocks[block].bits, bit)

  if bit > 0 {
    rank_in_block(marks, block, bit - 1)
  } else if block > 0 {
    rank_in_block(marks, block - 1, 64)
  }
}

// Ranks are in the same order as the set's numbers.
pub proof fn keeps_order(marks: Marks, low: Int, high: Int) {
  require 0 <= low <= high
  decreases high

  claim marks.rank(low) <= marks.rank(high)
  claim low == high or not marks.has(low) or marks.rank(low) < marks.rank(high)

  if low < high { keeps_order(marks, low, high - 1) }
}

pub proof fn size_is_last_rank(marks: Marks) {
  claim marks.size == marks.rank(marks.room())

  if marks.blocks.size > 0 { rank_in_block(marks, marks.blocks.size - 1, 64) }
}
