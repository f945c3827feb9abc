// Makes up shipments like a T-shirt plant's, for the demo, the tests and the benchmark.

import random { Rng }

pub data Plant { carton_size: Size = 72, reject_rate: F64 = 0.02, rework_rate: F64 = 0.01 }

// Returns the serial numbers in each carton, in the order that the shirts were packed.
pub fn Plant.ship(self, shirts: Size, seed: Int) -> List<List<u64>> {
  var rng = random.new(seed), line = Line { plant: self, bundle_start: 40_000_000 }
  @pack(shirts, _ => line.next_shirt(edit rng))
}

// Each line has its own range of numbers, and its cartons are listed as they're closed.
pub fn Plant.ship_from_lines(self, shirts: Size, line_count: Size, seed: Int) -> List<List<u64>> {
  var rng = random.new(seed), lines = @lines(line_count), closing = 0
  @pack(shirts, place => {
    if place == 0 { closing = rng.below(line_count) }
    lines[closing].next_shirt(edit rng)
  })
}

// Each carton has four sizes in the ratio 1:2:2:1, and each size has its own range of numbers.
pub fn Plant.ship_assorted(self, shirts: Size, seed: Int) -> List<List<u64>> {
  var rng = random.new(seed), lines = @lines(4)
  @pack(shirts, place => lines[[0, 1, 1, 2, 2, 3][6 * place / @carton_size]].next_shirt(edit rng))
}

// Returns the cartons as a scanner reads them, with each one's numbers in any order.
pub fn scanned(take cartons: List<List<u64>>, seed: Int) -> List<List<u64>> {
  var rng = random.new(seed)
  for edit carton in cartons { rng.shuffle(edit carton) }
  cartons
}

// `shirt_for` is given a place in a carton, and returns the shirt to put there.
fn Plant.pack(self, shirts: Size, shirt_for: fn(Int) -> u64) -> List<List<u64>> {
  List.filled_by(shirts.ceil_div(@carton_size), carton => {
    List.filled_by(min(@carton_size, shirts - carton * @carton_size), place => shirt_for(place))
  })
}

fn Plant.lines(self, count: Size) -> List<Line> {
  List.filled_by(count, i => Line { plant: self, bundle_start: u64(10_000_000 * (i + 1)) })
}

data Line {
  plant: Plant,
  bundle_start: u64,
  ready: Deque<u64> = Deque(),
  in_rework: List<u64> = [],
}

fn Line.next_shirt(edit self, edit rng: Rng) -> u64 {
  require @plant.reject_rate < 1.0

  // allow(may-not-terminate): It ends by chance, since not every shirt is rejected.
  loop {
    if @ready.pop_front() is some(serial) { return serial }
    @sew_bundle(edit rng)
  }
}

fn Line.sew_bundle(edit self, edit rng: Rng) {
  size = u64(rng.between(24, 120))
  for serial in @bundle_start..@bundle_start + size {
    if rng.chance(@plant.reject_rate) { continue }
    if rng.chance(@plant.rework_rate) { @in_rework.push(serial) } else { @ready.push_back(serial) }
  }

  // Mended shirts come back as strays, and now and then a bundle goes to another buyer.
  while not @in_rework.is_empty() and rng.chance(0.5) {
    @ready.push_back(@in_rework.swap_remove(rng.below(@in_rework.size)))
  }

  @bundle_start += size + if rng.chance(0.1) { u64(rng.between(24, 120)) } else { 0 }
}

// Returns a carton's 18-digit shipping code, whose last digit checks the others.
pub fn shipping_code(position: Size) -> Text {
  digits = (614_141_000_000_001 + position).zero_pad(17)
  var sum = 0
  for at, digit in digits.bytes {
    sum += Int(digit - '0') * if at % 2 == 0 { 3 } else { 1 }
  }

  "{digits}{(-sum).floor_mod(10)}"
}
