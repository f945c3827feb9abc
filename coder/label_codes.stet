// How a list's labels are written, one after another. Most are the label before with a small step
// added to its final number (coder/numbering.stet). The first has an empty label before it.
//
//   1 bit    whether the step is 1
//   bounded  if not, the step, which is at most 31, or 0 if the label is spelled out
//
// A label is only spelled out if no step leads to it, and then it has:
//
//   bounded  how many characters it has, less one, which is at most 47
//   bounded  for each character, how far it's above a space, which is at most 94

must only panic explicitly

import cursor/low_bits { Reader }
import ./codes {
  Malformed, Writer, put_bounded, put_flag, read_bounded, read_flag, is_next, moves_on, passed,
}
import ./format { are_labels, characters_code, is_label, label_code, labels_code, spelled_code }
import ./label_size { max_label_size }
import ./labels { Labels }
import ./numbering { max_step, raised, step_between }

pub fn put(edit output: Writer, labelling: Labels) {
  claim output.written() == (old output).written() + labels_code(labelling.all, 0)

  for at, label in labelling.all {
    put_label(edit output, label_before(labelling.all, at), label)
  }
}

pub fn read(edit input: Reader, count: Size) -> Labels {
  claim moves_on(old input, input)
  claim if succeeds { result.all.size == count }
  claim every sent: List<Text> {
    if sent.size == count and are_labels(sent) and is_next(old input, labels_code(sent, 0)) {
      succeeds and result.all == sent and passed(old input, input, labels_code(sent, 0))
    }
  }

  claim never panics
  claim terminates

  var all = List<Text>()
  for at in 0..count {
    invariant moves_on(old input, input)
      and all.size == at
      and every label in all { label.size <= max_label_size }
    invariant every sent: List<Text> {
      if sent.size == count and are_labels(sent) and is_next(old input, labels_code(sent, 0)) {
        all == sent[..at] and is_rest(old input, labels_code(sent, 0), input, labels_code(sent, at))
      }
    }

    all.push(read_label(edit input, label_before(all, at)))
  }

  Labels.of(all) catch _ { fail Malformed {} }
}

// Whether a reader that was at the start of `whole` has just `rest` of it left to read.
spec fn is_rest(start: Reader, whole: [Bool], input: Reader, rest: [Bool]) -> Bool {
  is_next(input, rest) and input.position + rest.size == start.position + whole.size
}

fn label_before(all: [Text], at: Size) -> Str {
  require at <= all.size

  if at == 0 { "" } else { all[at - 1] }
}

fn put_label(edit output: Writer, previous: Str, label: Str) {
  proved require previous.size <= max_label_size and is_label(label)
  claim output.written() == (old output).written() + label_code(previous, label)

  step = step_between(previous, label) else 0
  put_flag(edit output, step == 1)
  if step != 1 { put_bounded(edit output, u64(step), max_step) }
  if step == 0 { put_spelled(edit output, label) }
}

fn read_label(edit input: Reader, previous: Str) -> Text {
  proved require previous.size <= max_label_size
  claim moves_on(old input, input)
  claim if succeeds { result.size <= max_label_size }
  claim every sent: Text {
    if is_label(sent) and is_next(old input, label_code(previous, sent)) {
      succeeds and result == sent and passed(old input, input, label_code(previous, sent))
    }
  }

  claim never panics
  claim terminates

  step = if read_flag(edit input) { 1 } else { Int(read_bounded(edit input, max_step)) }
  if step == 0 { return read_spelled(edit input) }
  raised(previous, step) else fail Malformed {}
}

fn put_spelled(edit output: Writer, label: Str) {
  proved require is_label(label)
  claim output.written() == (old output).written() + spelled_code(label)

  put_bounded(edit output, u64(label.size - 1), max_label_size - 1)
  for at, c in label.bytes {
    invariant output.written() + characters_code(label.bytes, at)
      == (old output).written() + spelled_code(label)

    put_bounded(edit output, u64(c - ' '), '~' - ' ')
  }
}

fn read_spelled(edit input: Reader) -> Text {
  claim moves_on(old input, input)
  claim if succeeds { result.size <= max_label_size }
  claim every sent: Text {
    if is_label(sent) and is_next(old input, spelled_code(sent)) {
      succeeds and result == sent and passed(old input, input, spelled_code(sent))
    }
  }

  claim never panics

  size = Int(read_bounded(edit input, max_label_size - 1)) + 1
  var label = ""
  for at in 0..size {
    invariant every sent: Text {
      if is_label(sent) and is_next(old input, spelled_code(sent)) {
        sent.size == size
          and label.bytes == sent.bytes[..at]
          and is_rest(old input, spelled_code(sent), input, characters_code(sent.bytes, at))
      }
    }

    label.push(' ' + u8(read_bounded(edit input, '~' - ' ')))
  }

  label
}
