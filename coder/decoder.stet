// Reads a shipment's set and its cartons, which cartons.stet describes.
//
// Each batch of cartons goes through three stages: its ranks are read, the ranks become positions,
// and the positions become serial numbers. Only the last can do several batches at once, but all
// three run side by side, each a wave of batches behind the one before.

import parallel
import cursor/low_bits { Reader }
import ./codes { Malformed, read_flag, read_open }
import ./interpolative
import ./ranks
import ./serials { Serials }
import ./stretches { Stretch }
import ./unassigned { Unassigned }

const runs_in_batch = 320
const batches_in_wave = 12

// The stretches are of ranks at first, and then of positions.
data Batch { sizes: List<Size>, stretches: List<Stretch> }

pub fn read(
  take input: Reader,
  carton_count: u64,
  shirts: Size,
  batch_size: Size = runs_in_batch,
) -> List<List<u64>> {
  serials = Serials.new(interpolative.read_set(edit input, shirts))

  // Each carton takes at least a bit.
  if carton_count > u64(input.remaining()) { fail Malformed {} }
  var parser = Parser { input, batch_size, cartons_left: Size(carton_count), shirts_left: shirts }
  var unassigned = Unassigned.new(shirts), cartons = List<List<u64>>()
  cartons.reserve_exact(Size(carton_count))

  var ranked = parser.read_wave(), placed = List<Batch>()
  if parser.cartons_left == 0 {
    // One wave isn't worth starting threads for.
    for batch in place(edit unassigned, ranked) {
      cartons.append(serials.list(batch.sizes, batch.stretches))
    }
  }

  while cartons.size < Size(carton_count) {
    (next_placed, (next_ranked, listed)) = parallel.both_complete(
      () => place(edit unassigned, ranked),
      () => parallel.both_complete(
        () => parser.read_wave(),
        () => parallel.map(placed, batch => serials.list(batch.sizes, batch.stretches)),
      ),
    )

    for batch in take listed { cartons.append(batch) }
    (ranked, placed) = (next_ranked, next_placed)
  }

  if parser.shirts_left > 0 or parser.input.align() != 0 or parser.input.remaining() > 0 {
    fail Malformed {}
  }

  cartons
}

fn place(edit unassigned: Unassigned, wave: [Batch]) -> List<Batch> {
  wave.map(batch => Batch { sizes: batch.sizes, stretches: unassigned.assign(batch.stretches) })
}

data Parser {
  input: Reader,
  batch_size: Size,
  cartons_left: Size,
  shirts_left: Size,
  carton_size: u64 = 0,
}

fn Parser.read_wave(edit self) -> List<Batch> {
  var wave = List<Batch>()
  while @cartons_left > 0 and wave.size < batches_in_wave { wave.push(@read_batch()) }
  wave
}

simd fn Parser.read_batch(edit self) -> Batch {
  // Working on a copy keeps it in registers, and away from memory that other cores are reading.
  var parser = self, sizes = List<Size>(), stretches = List<Stretch>()
  stretches.reserve(min(@batch_size + 32, @shirts_left))
  while parser.cartons_left > 0 and stretches.size < parser.batch_size {
    if not read_flag(edit parser.input) { parser.carton_size = read_open(edit parser.input) }
    if parser.carton_size > u64(parser.shirts_left) { fail Malformed {} }

    size = Size(parser.carton_size)
    ranks.read(edit parser.input, size, parser.shirts_left, edit stretches)
    sizes.push(size)
    parser.shirts_left -= size
    parser.cartons_left -= 1
  }

  self = parser
  Batch { sizes, stretches }
}
