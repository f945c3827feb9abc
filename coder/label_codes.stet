// How a list's labels are written, one after another. Most are the label before with a small step
// added to its final number (coder/numbering.stet). The first has an empty label before it.
//
//   1 bit    whether the step is 1
//   bounded  if not, the step, which is at most 31, or 0 if the label is spelled out
//
// A label is only spelled out if no step leads to it, and then it has:
//
//   bounded  how many characters it has, less one, which is at most 47
//   bounded  for each character, how far it's above a space, which is at most 94

must only panic explicitly

import cursor/low_bits { Reader }
import ./codes { Malformed, Writer, put_bounded, put_flag, read_bounded, read_flag }
import ./labels { Labels, max_label_size }
import ./numbering { Step, max_step, raised, step_between }

pub fn put(edit output: Writer, labelling: Labels) {
  for at, label in labelling.all {
    put_label(edit output, label_before(labelling.all, at), label)
  }
}

pub fn read(edit input: Reader, count: Size) -> Labels {
  var all = List<Text>()
  for at in 0..count { all.push(read_label(edit input, label_before(all, at))) }
  Labels.of(all) catch _ { fail Malformed {} }
}

fn label_before(all: [Text], at: Size) -> Str {
  if at == 0 { "" } else { all[at - 1] }
}

fn put_label(edit output: Writer, previous: Str, label: Str) {
  step = step_between(previous, label) else 0
  put_flag(edit output, step == 1)
  if step != 1 { put_bounded(edit output, u64(step), max_step) }
  if step == 0 { put_spelled(edit output, label) }
}

fn read_label(edit input: Reader, previous: Str) -> Text {
  step = if read_flag(edit input) { 1 } else { Int(read_bounded(edit input, max_step)) }
  if step == 0 { return read_spelled(edit input) }
  raised(previous, step) else fail Malformed {}
}

fn put_spelled(edit output: Writer, label: Str) {
  put_bounded(edit output, u64(label.size - 1), max_label_size - 1)
  for c in label.bytes { put_bounded(edit output, u64(c - ' '), '~' - ' ') }
}

fn read_spelled(edit input: Reader) -> Text {
  size = Int(read_bounded(edit input, max_label_size - 1)) + 1
  var label = ""
  for _ in 0..size { label.push(' ' + u8(read_bounded(edit input, '~' - ' '))) }
  label
}
