// A set of small numbers that can say at once how many of them are below a given one. That finds an
// item's place in a sorted list without a search.

import ./codes { lowest_bits }

data Block { bits: u64 = 0, before: Size = 0 }

pub type Marks { pub readonly size: Size, blocks: List<Block> }

// Each item's number has to be below `limit`. They may be in any order, and may repeat.
pub inline fn Marks.of<T>(items: [T], limit: Size, number_of: fn(T) -> Size) -> Marks {
  var blocks = List.filled(limit / 64 + 1, Block {}), size = 0
  for item in items {
    number = number_of(item)
    blocks[number / 64].bits |= u64(1) << (number % 64)
  }

  for edit block in blocks {
    block.before = size
    size += block.bits.count_ones()
  }

  Marks { size, blocks }
}

// `number` may be at most the limit.
pub inline fn Marks.count_below(self, number: Size) -> Size {
  block = @blocks[number / 64]
  block.before + lowest_bits(block.bits, number % 64).count_ones()
}
