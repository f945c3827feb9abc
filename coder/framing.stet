// Writes and reads a whole list, and leaves its labels and shirts to the other modules.
//
// A coded shipment is a format byte, a stream of bits that's padded with zeros to a whole byte, and
// a little-endian CRC-32 of all that. The stream has:
//
//   open     how many cartons there are (coder/codes.stet has the codes for numbers)
//   open     how many shirts there are
//   the cartons' labels, in format 2 but not in format 1 (coder/label_codes.stet)
//   the set of all the serial numbers (coder/interpolative.stet)
//
// and then, for each carton:
//
//   1 bit    whether it has as many shirts as the carton before, or none if it's the first
//   open     how many it has, if not
//   its shirts' ranks among those that aren't in an earlier carton (coder/ranks.stet)

import crc
import cursor
import cursor/low_bits
import ./codes { Malformed, Writer, put_open, read_open }
import ./decoder
import ./duplicate { Duplicate }
import ./encoder
import ./format {
  Sent, can_label, is_list_of, is_sent, is_sound, is_tidy, shipment_code, sorted_each,
}
import ./label_codes
import ./labels { Labels }
import ./proofs/tidiness
import ./shipment { Shipment }

const unlabelled_format: u8 = 1
const labelled_format: u8 = 2
const checksum_size = 4

// Why `decode` or `open` refused some bytes.
pub type Unreadable =
  | damaged  // The checksum is wrong, as it is when bytes are changed, lost or added.
  | unknown_format(u8)
  | malformed  // The checksum is right, but the contents don't describe a shipment.
  | too_many_shirts(shirts: u64, max_shirts: Size)
  | too_many_cartons(cartons: u64, max_shirts: Size)

pub Unreadable is Shown {
  fn text(self) -> Text {
    match self {
      :damaged => "the carton list is damaged: its checksum doesn't match"
      :unknown_format(found) => "the carton list is in format {found}, and only 1 and 2 are known"
      :malformed => "the carton list doesn't describe a shipment"
      :too_many_shirts(shirts, max_shirts) =>
        "the carton list has {shirts} shirts, and max_shirts is {max_shirts}"
      :too_many_cartons(cartons, max_shirts) =>
        "the carton list has {cartons} cartons, and max_shirts allows only {max_shirts}"
    }
  }
}

// There's a label for each carton, or there are none.
pub fn write_list(labelling: Labels, cartons: [List<u64>]) -> List<u8> fails Duplicate {
  claim fails == any serial: u64 { duplicate.is_repeated(cartons, serial) }
  claim if fails refusal { refusal.describes(cartons) }
  claim if succeeds {
    is_tidy(sorted_each(cartons)) and is_list_of(result, labelling.all, sorted_each(cartons))
  }

  version = if labelling.all.is_empty() { unlabelled_format } else { labelled_format }
  sorted = Shipment.of(cartons)
  var output = Writer.new()
  output.put_bits(u64(version), 8)
  put_open(edit output, u64(cartons.size))
  put_open(edit output, u64(sorted.shirts))
  label_codes.put(edit output, labelling)
  encoder.put(edit output, sorted)
  var bytes = output.finish()
  proof {
    tidiness.sorting_tidies(cartons)
    codes.first_byte_is_written(bytes, version, shipment_code(labelling.all, sorted_each(cartons)))
  }

  bytes.put_le32(crc.crc32(0, bytes))
  bytes
}

// Returns a label for each carton, or no labels if the list has none.
pub fn read_list(bytes: [u8], max_shirts: Size) -> (Labels, List<List<u64>>) fails Unreadable {
  claim if succeeds {
    is_sound(result.1, max_shirts) and can_label(result.0.all, result.1)
  }

  claim every sent: Sent {
    if is_sent(bytes, sent, max_shirts) {
      succeeds and result.0.all == sent.labels and result.1 == sent.cartons
    }
  }

  claim never panics except ["deep recursion"]
  claim terminates

  if bytes.size <= checksum_size { fail :damaged }
  end = bytes.size - checksum_size
  if bytes.load_le32(end) != crc.crc32(0, bytes[..end]) { fail :damaged }
  has_labels = bytes[0] == labelled_format
  if not has_labels and bytes[0] != unlabelled_format { fail :unknown_format(bytes[0]) }

  var input = low_bits.reader(bytes[1..end])
  {
    carton_count = read_open(edit input)
    shirts = read_open(edit input)
    if shirts > u64(max_shirts) { fail Unreadable.too_many_shirts(shirts, max_shirts) }
    if carton_count > u64(max_shirts) { fail Unreadable.too_many_cartons(carton_count, max_shirts) }
    labelling = label_codes.read(edit input, if has_labels { Size(carton_count) } else { 0 })
    (labelling, decoder.read(input, carton_count, Size(shirts)))
  } catch e {
    match e {
      Unreadable(reason) => fail reason
      Malformed(_) | cursor.Error(_) => fail :malformed
    }
  }
}
