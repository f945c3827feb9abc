// Labels a million shirts, spread among cartons in several ways, and times what the plant and the
// buyer do with them. Every answer is checked.

import cartons { Carton, Contents, Delivery, Misplaced, Place, Report }
import random
import ../demo/plant { Plant, shipping_code }
import ./plain { plain_encode_singles }
import ./support { Failed, in_cartons, one_shirt_each }

const shirts = 1_000_000

// A job may take a few seconds. One that searched the shipment each time would take hours.
const budget = 5s
const max_tries = 3

// A job that's too slow is tried again, so that a busy moment doesn't fail the script.
fn timed<E>(shape: Str, job: Str, is_right: fn() -> Bool fails E) -> Text {
  for _ in 0..max_tries {
    start = Clock.monotonic()
    if not is_right() { fail Failed { shape, reason: "{job} gave a wrong answer" } }
    time = Clock.monotonic() - start
    if time <= budget { return "{job} {time.ms()} ms" }
  }

  fail Failed { shape, reason: "{job} is too slow" }
}

// Each carton is scanned with the last shirt of the next carton in place of its own last.
fn checks_all(delivery: Delivery, shipment: [Carton]) -> Bool {
  for position, carton in shipment {
    next = shipment[(position + 1) % shipment.size]
    last = carton.serials.size - 1
    stray = next.serials[next.serials.size - 1]
    expected = if shipment.size == 1 {
      Report {}
    } else {
      Report {
        missing: [carton.serials[last]],
        misplaced: [Misplaced { serial: stray, label: next.label }],
      }
    }

    if delivery.check(carton.label, carton.serials[..last] + [stray]) != expected { return false }
  }

  true
}

fn measure(shape: Str, packed: [List<u64>], label_for: fn(Size) -> Text) {
  shipment = List.filled_by(packed.size, i => Carton { label: label_for(i), serials: packed[i] })
  var wanted = List<(u64, Size)>(), rng = random.new(1)
  for position, serials in packed { wanted.append(serials.map(serial => (serial, position))) }
  rng.shuffle(edit wanted)

  var bytes = List<u8>(), delivery = cartons.open(cartons.encode([]))
  times = [
    timed(shape, "encode", () => {
      bytes = cartons.encode_labelled(shipment)
      true
    }),
    timed(shape, "open", () => {
      delivery = cartons.open(bytes, max_shirts: shirts)
      delivery.labels().size == shipment.size
    }),
    timed(
      shape,
      "find shirts",
      () => wanted.all(
        ((serial, position)) => delivery.find_shirt(serial)
          == Place { label: shipment[position].label, position }
      ),
    ),
    timed(shape, "check cartons", () => checks_all(delivery, shipment)),
  ]

  for position, carton in shipment {
    serials = carton.serials.sorted()
    if delivery.find_carton(carton.label) != Contents { position, serials } {
      fail Failed { shape, reason: "carton {position} has the wrong shirts" }
    }
  }

  added = bytes.size - cartons.encode(packed).size
  Console.print("{shape}: labels add {added} bytes, {times.join(", ")}")
}

fn measure_typed(shape: Str, label_for: fn(Size) -> Text, typed_for: fn(Str) -> Text) -> Delivery {
  labels = List.filled_by(shirts, i => label_for(i))
  measure_finding(shape, cartons.encode_labelled(one_shirt_each(labels)), labels, typed_for)
}

// Each carton has one shirt, from 1 up, and they're looked for in random order.
fn measure_finding(
  shape: Str,
  bytes: [u8],
  labels: [Text],
  typed_for: fn(Str) -> Text,
) -> Delivery {
  var wanted = List.filled_by(shirts, i => (typed_for(labels[i]), i)), rng = random.new(1)
  rng.shuffle(edit wanted)

  var delivery = cartons.open(cartons.encode([]))
  times = [
    timed(shape, "open", () => {
      delivery = cartons.open(bytes, max_shirts: shirts)
      delivery.labels().size == shirts
    }),
    timed(
      shape,
      "find cartons",
      () => wanted.all(
        ((typed, position)) => delivery.find_carton(typed)
          == Contents { position, serials: [u64(position + 1)] }
      ),
    ),
  ]

  Console.print("{shape}: {times.join(", ")}")
  delivery
}

// One word, with a capital for each bit that's set in the position.
fn spelling(position: Size) -> Text {
  var word = ""
  for bit in 0..20 {
    word.push(if (position >> bit) & 1 == 1 { 'X' } else { 'x' })
  }

  word
}

fn measure_typing() {
  shape = "order numbers typed in small letters"
  orders = measure_typed(shape, i => "PO4471-{(i + 1).zero_pad(7)}", label => label.lower_ascii())
  if orders.find_carton("po4471-1000000") != Contents { position: 999_999, serials: [1_000_000] }
      or orders.find_carton("po4471-0000000") is not none {
    fail Failed { shape, reason: "an end of the range gave a wrong answer" }
  }

  _ = measure_typed(
    "48 characters with small letters, typed in capitals",
    i => "box-{i.zero_pad(44)}",
    label => label.upper_ascii(),
  )

  // Only a list from an earlier version can have these.
  spellings = List.filled_by(shirts, i => spelling(i))
  sent = plain_encode_singles(spellings)
  _ = measure_finding("labels that differ only in case", sent, spellings, label => label)
}

fn measure_look_alikes() {
  shape = "order numbers in small letters"
  labels = List.filled_by(shirts, i => "po4471-{(i + 1).zero_pad(7)}")
  var shipment = one_shirt_each(labels), bytes = List<u8>()
  coding = timed(shape, "encode", () => {
    bytes = cartons.encode_labelled(shipment)
    true
  })

  if cartons.open(bytes).labels() != labels {
    fail Failed { shape, reason: "the labels didn't come back" }
  }

  first = Place { label: "po4471-0000001", position: 0 }
  last = Place { label: "PO4471-0000001", position: 999_999 }
  shipment[last.position].label = last.label
  refusing = timed(shape, "refuse a look-alike", () => {
    _ = cartons.encode_labelled(shipment) catch refusal {
      return refusal == :labels_differ_only_in_case(first, last)
    }

    false
  })

  Console.print("{shape}: {coding}, {refusing}")
}

fn main() {
  shipment = Plant {}.ship(shirts, 1)
  measure("a plant's shipment", shipment, i => shipping_code(i))

  var rng = random.new(1), serials = shipment.flatten()
  rng.shuffle(edit serials)
  measure("shirts dealt at random", in_cartons(serials, 72), i => "PO4471-{i.zero_pad(5)}")
  measure("one carton", in_cartons(serials, shirts), _ => "ALL")

  singles = in_cartons(serials, 1)
  measure("one shirt to a carton", singles, i => shipping_code(i))
  measure("the same, with 48 digits in no order", singles, i => Int(serials[i]).zero_pad(48))

  // These differ only in their high bits, which a weak hash would put in one bucket.
  spaced = serials.map(serial => serial << 37)
  measure("numbers far apart", in_cartons(spaced, 72), i => shipping_code(i))

  measure_typing()
  measure_look_alikes()
}
