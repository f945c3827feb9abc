// Reads a shipment's set and its cartons, which framing.stet describes.
//
// Each batch of cartons goes through three stages: its ranks are read, the ranks become positions,
// and the positions become serial numbers. Only the last can do several batches at once, but all
// three run side by side, each a wave of batches behind the one before.

must only panic explicitly

import parallel
import cursor/low_bits { Reader }
import ./ascending { Ascending }
import ./codes { Malformed, is_at_end, is_next, read_flag, read_open, stream }
import ./format { body_code, cartons_code, ends_with, is_tidy, ranks_of, set_of, size_of }
import ./interpolative
import ./proofs/picking { picks_for }
import ./proofs/serial_counts { has_no_repeat, shirts_in }
import ./ranks
import ./serials { Serials, are_listed }
import ./stretches {
  Stretch, are_divided, can_pick, has_cut, picked, picks_of, positions_of, unpicked,
}
import ./unassigned { Unassigned }

part proofs/decoder

// Both are only tuning, and any sizes from 1 up read the same cartons. A batch is what one core
// lists at a time, and it ends with the carton that brings it to this many runs of ranks.
const runs_in_batch = 320

// The stages wait for each other after every wave. So a small wave means more waiting, and a large
// one leaves cores idle at the list's start and end. test/forged.stet needs lists of several waves.
const batches_in_wave = 12

// The stretches are of ranks at first, and then of positions.
type Batch { sizes: List<Size>, stretches: List<Stretch> }
  claim are_divided(@stretches, @sizes)

pub fn read(
  take input: Reader,
  carton_count: u64,
  shirts: Size,
  batch_size: Size = runs_in_batch,
) -> List<List<u64>> {
  require 0 < batch_size <= 1 << 32
  claim if succeeds {
    has_no_repeat(shirts_in(result))
      and shirts_in(result).size == shirts
      and result.size == carton_count
  }

  claim every sent: List<List<u64>> {
    if is_body_of(sent, old input, carton_count, shirts) { succeeds and result == sent }
  }

  claim never panics except ["deep recursion"]
  claim terminates

  spec start = input
  prove every sent: List<List<u64>> {
    if is_body_of(sent, start, carton_count, shirts) { has_set_first(sent, start, shirts) }
  } by {
    set_is_first(sent, start, carton_count, shirts)
  }

  serials = Serials.new(interpolative.read_set(edit input, shirts))

  // Each carton takes at least a bit.
  if carton_count > u64(input.remaining()) { fail Malformed {} }
  var parser = Parser { input, batch_size, cartons_left: Size(carton_count), shirts_left: shirts }
  prove every sent: List<List<u64>> {
    not is_body_of(sent, start, carton_count, shirts) or parser.follows(sent)
  }

  cartons = read_cartons(edit parser, serials)
  if parser.shirts_left > 0 or not is_at_end(parser.input) { fail Malformed {} }

  proof no_shirt_is_repeated(cartons, parser, serials.set)
  prove every sent: List<List<u64>> {
    not is_body_of(sent, start, carton_count, shirts) or cartons == sent
  } by {
    if is_body_of(sent, start, carton_count, shirts) {
      cartons_are_those_sent(cartons, parser, sent)
    }
  }

  cartons
}

// Whether the rest of the input is the code of this shipment, which has these counts.
pub spec fn is_body_of(
  cartons: [List<u64>],
  input: Reader,
  carton_count: Int,
  shirts: Int,
) -> Bool {
  is_tidy(cartons)
    and cartons.size == carton_count
    and shirts_in(cartons).size == shirts
    and ends_with(stream(input), input.position, body_code(cartons))
}

fn read_cartons(edit parser: Parser, serials: Serials) -> List<List<u64>> {
  spec shirts = serials.set.count
  spec numbers = serials.set.numbers()
  proved require parser.sizes == [] and parser.picks == [] and parser.shirts_left == shirts
  claim if succeeds {
    parser.goes_on_from(old parser)
      and parser.cartons_left == 0
      and are_listed(result, parser.sizes, numbers, picked(range_list(0, shirts), parser.picks))
  }

  claim every sent: List<List<u64>> {
    if (old parser).follows(sent) { succeeds and parser.follows(sent) }
  }

  claim never panics except ["deep recursion"]
  claim terminates

  carton_count = parser.cartons_left
  var placer = Placer { unassigned: Unassigned.new(serials.set.count), wave: [] }
  var cartons = List<List<u64>>()
  cartons.reserve_exact(carton_count)

  var ranked = parser.read_wave(), placed = List<Batch>()
  spec var done = Progress {}
  if parser.cartons_left == 0 {
    // One wave isn't worth starting threads for.
    placed = place(edit placer.unassigned, ranked)
    proof picking.positions_stand_for_items(numbers, parser.picks)
    proof batches_are_inside(placed, shirts)
    add_wave(
      edit cartons,
      Lister { serials, wave: placed }.list_in_turn(),
      proof_only(placed),
      proof_only(done),
      proof_only(Numbers { all: numbers }),
    )
    return cartons
  }

  while cartons.size < carton_count {
    invariant parser.goes_on_from(old parser)
    invariant every sent: List<List<u64>> { not (old parser).follows(sent) or parser.follows(sent) }

    // Each carton that has been read is in just one stage, or has been listed.
    invariant done.is_behind(parser, ranked, placed, placer.unassigned.left(), shirts)
      and are_listed(cartons, done.sizes, numbers, done.positions)
    decreases 3 * parser.cartons_left + 2 * sizes_in(ranked).size + sizes_in(placed).size

    spec (earlier, left, given) = (parser, placer.unassigned.left(), ranked)
    proof stages_can_run(done, parser, ranked, placed, left, numbers)
    placer.wave = ranked
    lister = Lister { serials, wave: placed }
    (next_placed, (next_ranked, listed)) =
      parallel.both_complete(() => placer.place(), () => read_and_list(edit parser, lister))

    proof stages_move_on(
      done,
      earlier,
      given,
      placed,
      left,
      shirts,
      parser,
      next_ranked,
      next_placed,
      placer.unassigned.left(),
    )
    add_wave(
      edit cartons,
      listed,
      proof_only(placed),
      proof_only(done),
      proof_only(Numbers { all: numbers }),
    )
    spec done = done.after(given, placed)
    (ranked, placed) = (next_ranked, next_placed)
  }

  proof no_cartons_no_shirts(placed)

  cartons
}

// What each stage needs is a claim on its type. An importer's proofs can't follow a
// `proved require` into a closure, so one there would fail the claims of any caller of `decode`.
type Placer { unassigned: Unassigned, wave: List<Batch> }
  claim can_pick(picks_in(@wave), @unassigned.left().size)

fn Placer.place(edit self) -> List<Batch> {
  claim is_placing(old @wave, (old @unassigned).left(), result, @unassigned.left())
  claim never panics except ["deep recursion"]
  claim terminates

  wave = @wave.take()
  place(edit @unassigned, wave)
}

fn place(edit unassigned: Unassigned, wave: [Batch]) -> List<Batch> {
  proved require can_pick(picks_in(wave), unassigned.left().size)
  claim is_placing(wave, (old unassigned).left(), result, unassigned.left())
  claim never panics except ["deep recursion"]
  claim terminates

  spec shirts = unassigned.left()
  var placed = List<Batch>()
  for i, batch in wave {
    invariant is_placing(wave[..i], shirts, placed, unassigned.left())

    proof batch_can_be_placed(wave, i, shirts)
    positions = unassigned.assign(batch.stretches)
    prove every k in 0..batch.sizes.size { has_cut(positions, batch.sizes[..k + 1].sum()) } by {
      prove has_cut(batch.stretches, batch.sizes[..k + 1].sum())
    }

    placed.push(Batch { sizes: batch.sizes, stretches: positions })
  }

  placed
}

// A proof can't follow one parallel call that's written inside another, so each has a function.
fn read_and_list(edit parser: Parser, lister: Lister) -> (List<Batch>, List<List<List<u64>>>) {
  claim if succeeds {
    parser.has_read_wave(old parser, result.0) and lister.has_listed(result.1)
  }

  claim every sent: List<List<u64>> {
    if (old parser).follows(sent) { succeeds and parser.follows(sent) }
  }

  claim never panics
  claim terminates

  parallel.both_complete(() => parser.read_wave(), () => lister.list())
}

type Lister { serials: read Serials, wave: [Batch] }
  claim are_inside(@wave, @serials.set.count)

spec fn Lister.has_listed(self, listed: [List<List<u64>>]) -> Bool {
  lists_each(listed, @wave, @serials.set.numbers())
}

fn Lister.list(self) -> List<List<List<u64>>> {
  claim @has_listed(result)
  claim never panics
  claim terminates

  parallel.filled_by(@wave.size, at => @list_batch(at))
}

fn Lister.list_in_turn(self) -> List<List<List<u64>>> {
  claim @has_listed(result)
  claim never panics
  claim terminates

  List.filled_by(@wave.size, at => @list_batch(at))
}

fn Lister.list_batch(self, at: Size) -> List<List<u64>> {
  require at < @wave.size
  claim are_listed(
    result,
    @wave[at].sizes,
    @serials.set.numbers(),
    positions_of(@wave[at].stretches),
  )
  claim never panics
  claim terminates

  @serials.list(@wave[at].sizes, @wave[at].stretches)
}

// `listed` has the cartons of each batch of `wave`.
inline fn add_wave(
  edit cartons: List<List<u64>>,
  take listed: List<List<List<u64>>>,
  wave: ProofOnly<List<Batch>>,
  done: ProofOnly<Progress>,
  numbers: ProofOnly<Numbers>,
) {
  proved require are_listed(cartons, done.sizes, numbers.all, done.positions)
  proved require lists_each(listed, wave, numbers.all)
  claim are_listed(
    cartons,
    done.sizes + sizes_in(wave),
    numbers.all,
    done.positions + positions_in(wave),
  )
  claim never panics

  for i, batch in take listed {
    invariant are_listed(
      cartons,
      done.sizes + sizes_in(wave[..i]),
      numbers.all,
      done.positions + positions_in(wave[..i]),
    )

    cartons.append(batch)
  }
}

type Parser {
  input: Reader,
  batch_size: Size,
  cartons_left: Size,
  shirts_left: Size,
  carton_size: u64 = 0,

  // All that it has read.
  sizes: ProofOnly<List<Size>> = proof_only([]),
  picks: ProofOnly<List<Int>> = proof_only([]),
}
  claim 0 < @batch_size <= 1 << 32 and can_pick(@picks, @picks.size + @shirts_left)

fn Parser.read_wave(edit self) -> List<Batch> {
  claim if succeeds { @has_read_wave(old self, result) }
  claim every sent: List<List<u64>> {
    if (old self).follows(sent) { succeeds and @follows(sent) }
  }

  claim never panics
  claim terminates

  var wave = List<Batch>()
  while @cartons_left > 0 and wave.size < batches_in_wave {
    invariant @has_read(old self, sizes_in(wave), picks_in(wave))
      and @cartons_left + wave.size <= old @cartons_left
    invariant every sent: List<List<u64>> { not (old self).follows(sent) or @follows(sent) }

    wave.push(@read_batch())
  }

  wave
}

simd fn Parser.read_batch(edit self) -> Batch {
  proved require @cartons_left > 0
  claim if succeeds {
    @has_read(old self, result.sizes, picks_of(result.stretches))
      and @cartons_left < old @cartons_left
  }

  claim every sent: List<List<u64>> {
    if (old self).follows(sent) { succeeds and @follows(sent) }
  }

  claim never panics
  claim terminates

  // Working on a copy keeps it in registers, and away from memory that other cores are reading.
  var parser = self, sizes = List<Size>(), runs = List<Stretch>()
  runs.reserve(min(@batch_size + 32, @shirts_left))
  while parser.cartons_left > 0 and runs.size < parser.batch_size {
    // The batch has just what has been read since it began.
    invariant parser.has_read(self, sizes, picks_of(runs)) and are_divided(runs, sizes)
    decreases parser.cartons_left

    spec before = runs
    size = parser.read_carton(edit runs)
    proof one_more_carton(before, sizes, runs, size)
    sizes.push(size)
  }

  self = parser
  Batch { sizes, stretches: runs }
}

// Adds a carton's runs of ranks, and returns its size.
inline fn Parser.read_carton(edit self, edit runs: List<Stretch>) -> Size {
  proved require @cartons_left > 0
  claim if succeeds {
    (old runs).is_prefix_of(runs)
      and stretches.are_ranks(runs[old runs.size..], result, @shirts_left)
      and @has_read(old self, [result], picks_of(runs[old runs.size..]))
  }

  claim every sent: List<List<u64>> {
    if (old self).follows(sent) { succeeds and @follows(sent) }
  }

  claim never panics
  claim terminates

  spec before = self
  prove every sent: List<List<u64>> {
    not before.follows(sent) or before.has_carton_next(sent)
  } by {
    carton_is_next(before, sent)
  }

  if not read_flag(edit @input) { @carton_size = read_open(edit @input) }

  if @carton_size > u64(@shirts_left) { fail Malformed {} }

  size = Size(@carton_size)
  ranks.read(edit @input, size, @shirts_left, edit runs)
  @shirts_left -= size
  @cartons_left -= 1

  @sizes = proof_only(@sizes + [size])
  @picks = proof_only(@picks + picks_of(runs[old runs.size..]))
  size
}
