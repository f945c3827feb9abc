// How a list's labels are written, one after another. Each is spelled out:
//
//   bounded  how many characters it has, less one, which is at most 47
//   bounded  how far each character is above a space, which is at most 94

must only panic explicitly

import cursor/low_bits { Reader }
import ./codes { Malformed, Writer, put_bounded, read_bounded }
import ./labels { Labels, max_label_size }

pub fn put(edit output: Writer, labelling: Labels) {
  for label in labelling.all { put_spelled(edit output, label) }
}

pub fn read(edit input: Reader, count: Size) -> Labels {
  var all = List<Text>()
  for _ in 0..count { all.push(read_spelled(edit input)) }
  Labels.of(all) catch _ { fail Malformed {} }
}

fn put_spelled(edit output: Writer, label: Str) {
  put_bounded(edit output, u64(label.size - 1), max_label_size - 1)
  for c in label.bytes { put_bounded(edit output, u64(c - ' '), '~' - ' ') }
}

fn read_spelled(edit input: Reader) -> Text {
  size = Int(read_bounded(edit input, max_label_size - 1)) + 1
  var label = ""
  for _ in 0..size { label.push(' ' + u8(read_bounded(edit input, '~' - ' '))) }
  label
}
