// Why the three stages give what reading, placing and listing all the cartons in turn would.

part of decoder

spec data Numbers { all: List<Int> }

spec fn sizes_in(wave: [Batch]) -> [Size] { wave.flat_map(batch => batch.sizes) }

spec fn picks_in(wave: [Batch]) -> [Int] { wave.flat_map(batch => picks_of(batch.stretches)) }

spec fn positions_in(wave: [Batch]) -> [Int] {
  wave.flat_map(batch => positions_of(batch.stretches))
}

proof fn wave_splits(wave: [Batch], at: Int) {
  require 0 <= at < wave.size

  spec (first, batch) = (wave[..at], wave[at])
  claim sizes_in(wave[..at + 1]) == sizes_in(first) + batch.sizes
  claim picks_in(wave[..at + 1]) == picks_in(first) + picks_of(batch.stretches)
  claim positions_in(wave[..at + 1]) == positions_in(first) + positions_of(batch.stretches)
  claim picks_in(wave) == picks_in(wave[..at + 1]) + picks_in(wave[at + 1..])
  claim positions_in(wave) == positions_in(wave[..at + 1]) + positions_in(wave[at + 1..])

  prove wave[..at + 1] == first + [batch] and wave[..at + 1] + wave[at + 1..] == wave
}

proof fn no_cartons_no_shirts(wave: [Batch]) {
  require sizes_in(wave).size == 0
  decreases wave.size

  claim picks_in(wave) == [] and positions_in(wave) == []

  if wave.size > 0 { no_cartons_no_shirts(wave[..wave.size - 1]) }
}

// Reading.

spec fn Parser.goes_on_from(self, before: Parser) -> Bool {
  @sizes.size + @cartons_left == before.sizes.size + before.cartons_left
    and @picks.size + @shirts_left == before.picks.size + before.shirts_left
}

spec fn Parser.has_read(self, before: Parser, sizes: [Size], picks: [Int]) -> Bool {
  @goes_on_from(before)
    and @batch_size == before.batch_size
    and @sizes == before.sizes + sizes
    and @picks == before.picks + picks
}

spec fn Parser.has_read_wave(self, before: Parser, wave: [Batch]) -> Bool {
  @has_read(before, sizes_in(wave), picks_in(wave))
    and (@cartons_left == 0 or @cartons_left < before.cartons_left)
}

// Whether it has read the first cartons of this shipment, and the code of the rest is what's left.
spec fn Parser.follows(self, sent: [List<u64>]) -> Bool {
  opaque
  done = @sizes.size
  is_tidy(sent)
    and done + @cartons_left == sent.size
    and (every i in 0..done { @sizes[i] == sent[i].size })
    and @picks == picks_for(sent, done)
    and @shirts_left == shirts_in(sent[done..]).size
    and @carton_size == size_of(sent, done - 1)
    and ends_with(stream(@input), @input.position, cartons_code(sent, done))
}

spec fn Parser.ranks_start(self, sent: [List<u64>]) -> Int {
  size = size_of(sent, @sizes.size)
  @input.position + 1 + if size == @carton_size { 0 } else { format.open_code(size).size }
}

// Whether each field of the next carton is where the parser looks for it.
spec fn Parser.has_carton_next(self, sent: [List<u64>]) -> Bool {
  (size, range) = (size_of(sent, @sizes.size), ranks_of(sent, @sizes.size))
  0 <= size <= @shirts_left
    and range.has_shape(size, @shirts_left - size)
    and is_next(@input, [size == @carton_size])
    and (size == @carton_size
      or format.is_at(stream(@input), @input.position + 1, format.open_code(u64(size))))
    and format.is_at(stream(@input), @ranks_start(sent), range.smaller_code())
}

proof fn carton_is_next(parser: Parser, sent: [List<u64>]) {
  require parser.follows(sent), parser.cartons_left > 0

  claim parser.has_carton_next(sent)

  picking.ranks_are_valid(sent, parser.sizes.size)
}

proof fn one_more_carton(before: [Stretch], sizes: [Size], after: [Stretch], size: Size) {
  require are_divided(before, sizes), before.is_prefix_of(after)
  require stretches.none_is_empty(after[before.size..]),
    stretches.total(after[before.size..]) == size

  claim are_divided(after, sizes + [size])
  claim picks_of(after) == picks_of(before) + picks_of(after[before.size..])

  stretches.picks_join(before, after[before.size..])
  stretches.prefix_keeps_cuts(before, after)
}

// Placing.

spec fn is_placing(ranked: [Batch], before: [Int], placed: [Batch], after: [Int]) -> Bool {
  sizes_in(placed) == sizes_in(ranked)
    and positions_in(placed) == picked(before, picks_in(ranked))
    and after == unpicked(before, picks_in(ranked))
}

proof fn batch_can_be_placed(wave: [Batch], at: Int, items: [Int]) {
  require 0 <= at < wave.size, can_pick(picks_in(wave), items.size)

  spec (left, picks) = (unpicked(items, picks_in(wave[..at])), picks_of(wave[at].stretches))
  claim can_pick(picks, left.size)
  claim sizes_in(wave[..at + 1]) == sizes_in(wave[..at]) + wave[at].sizes
  claim unpicked(items, picks_in(wave[..at + 1])) == unpicked(left, picks)
  claim picked(items, picks_in(wave[..at + 1]))
    == picked(items, picks_in(wave[..at])) + picked(left, picks)

  wave_splits(wave, at)
  stretches.picking_goes_on(items, picks_in(wave[..at]), picks)
}

// The stages together.

// The sizes and positions that have been listed, and the picks that have been placed.
spec data Progress { sizes: List<Size> = [], positions: List<Int> = [], picks: List<Int> = [] }

spec fn Progress.is_behind(
  self,
  parser: Parser,
  ranked: [Batch],
  placed: [Batch],
  left: [Int],
  shirts: Size,
) -> Bool {
  parser.sizes == @sizes + sizes_in(placed) + sizes_in(ranked)
    and parser.picks == @picks + picks_in(ranked)
    and left == unpicked(range_list(0, shirts), @picks)
    and picked(range_list(0, shirts), @picks) == @positions + positions_in(placed)
}

spec fn Progress.after(self, ranked: [Batch], placed: [Batch]) -> Progress {
  Progress {
    sizes: @sizes + sizes_in(placed),
    positions: @positions + positions_in(placed),
    picks: @picks + picks_in(ranked),
  }
}

spec fn are_inside(wave: [Batch], limit: Int) -> Bool {
  every batch in wave {
    every position in positions_of(batch.stretches) { position < limit }
  }
}

spec fn lists_each(listed: [List<List<u64>>], wave: [Batch], numbers: [Int]) -> Bool {
  listed.size == wave.size and every i in 0..wave.size {
    are_listed(listed[i], wave[i].sizes, numbers, positions_of(wave[i].stretches))
  }
}

proof fn batches_are_inside(wave: [Batch], limit: Int) {
  require every position in positions_in(wave) { position < limit }

  claim are_inside(wave, limit)
}

proof fn stages_can_run(
  done: Progress,
  parser: Parser,
  ranked: [Batch],
  placed: [Batch],
  left: [Int],
  numbers: [Int],
) {
  require numbers.size <= 1 << 56,
    done.is_behind(parser, ranked, placed, left, numbers.size),
    can_pick(parser.picks, numbers.size)

  claim can_pick(picks_in(ranked), left.size)
  claim are_inside(placed, numbers.size)

  picking.positions_stand_for_items(numbers, done.picks)

  batches_are_inside(placed, numbers.size)
}

proof fn stages_move_on(
  done: Progress,
  parser: Parser,
  ranked: [Batch],
  placed: [Batch],
  left: [Int],
  shirts: Size,
  next_parser: Parser,
  next_ranked: [Batch],
  next_placed: [Batch],
  next_left: [Int],
) {
  require done.is_behind(parser, ranked, placed, left, shirts),
    is_placing(ranked, left, next_placed, next_left)
  require next_parser.has_read(parser, sizes_in(next_ranked), picks_in(next_ranked))

  claim done.after(ranked, placed)
    .is_behind(next_parser, next_ranked, next_placed, next_left, shirts)

  stretches.picking_goes_on(range_list(0, shirts), done.picks, picks_in(ranked))
}

// The whole shipment.

spec fn has_set_first(sent: [List<u64>], input: Reader, shirts: Int) -> Bool {
  range = format.tight_range(set_of(sent))
  interpolative.is_set(range, shirts)
    and is_next(input, format.set_code(range.numbers))
    and ends_with(
      stream(input),
      input.position + format.set_code(range.numbers).size,
      cartons_code(sent, 0),
    )
}

proof fn set_is_first(sent: [List<u64>], input: Reader, carton_count: Int, shirts: Int) {
  require is_body_of(sent, input, carton_count, shirts)

  claim has_set_first(sent, input, shirts)

  picking.set_is_valid(sent)
}

proof fn no_shirt_is_repeated(cartons: [List<u64>], parser: Parser, set: Ascending) {
  require can_pick(parser.picks, set.count)
  require are_listed(
    cartons,
    parser.sizes,
    set.numbers(),
    picked(range_list(0, set.count), parser.picks),
  )

  claim has_no_repeat(shirts_in(cartons))

  numbers = set.numbers()
  prove every j in 0..set.count {
    every i in 0..j { numbers[i] < numbers[j] }
  }

  picking.positions_stand_for_items(numbers, parser.picks)
  picking.nothing_is_picked_twice(numbers, parser.picks)
  prove every i in 0..parser.picks.size {
    shirts_in(cartons)[i] == picked(numbers, parser.picks)[i]
  }
}

proof fn cartons_are_those_sent(cartons: [List<u64>], parser: Parser, sent: [List<u64>]) {
  spec numbers = set_of(sent)

  require parser.follows(sent), parser.cartons_left == 0, can_pick(parser.picks, numbers.size)
  require are_listed(
    cartons,
    parser.sizes,
    numbers,
    picked(range_list(0, numbers.size), parser.picks),
  )

  claim cartons == sent

  picking.ranks_lead_back(sent)
  picking.positions_stand_for_items(numbers, parser.picks)
  picking.sizes_settle_cartons(cartons, sent)
}
