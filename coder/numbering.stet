// Arithmetic on a label's final number, which is its last run of digits. That can be too long for
// any integer type, so it's done on the digits.

must only panic explicitly

import ./label_size { max_label_size }

// It has to be below 100, for two digits to tell steps apart.
pub const max_step = 31

pub type Step = Int where 1 <= it <= max_step

// Adds to a label's final number, which keeps its width unless it needs more digits. Returns none
// if there's no number, or no room for those digits.
pub fn raised(label: Str, step: Step) -> Text? {
  require label.size <= max_label_size
  claim if result is some(text) { text.size <= max_label_size }
  claim never panics
  claim terminates

  var at = (try last_digit_of(label)) + 1, bytes = copy label.bytes, carry: Int = step
  while carry > 0 {
    decreases (at, carry)

    if at > 0 and bytes[at - 1].is_digit() { at -= 1 } else { bytes.insert(at, '0') }
    sum = Int(bytes[at] - '0') + carry
    bytes[at] = '0' + u8(sum % 10)
    carry = sum / 10
  }

  if bytes.size > max_label_size { return none }
  bytes.into_text()
}

// Returns the step that raises `previous` to `label`, if there is one.
pub fn step_between(previous: Str, label: Str) -> Step? {
  require previous.size <= max_label_size
  claim if result is some(step) { raised(previous, step) == label }
  claim never panics
  claim terminates

  difference = (try last_two_digits(label)) - (try last_two_digits(previous))
  step = try Step.of(difference.floor_mod(100))
  if raised(previous, step) == label { step } else { none }
}

fn last_digit_of(label: Str) -> Int? { label.bytes.find_last_where(c => c.is_digit()) }

fn last_two_digits(label: Str) -> Int? {
  at = try last_digit_of(label)
  tens = if at > 0 and label[at - 1].is_digit() { Int(label[at - 1] - '0') } else { 0 }
  10 * tens + Int(label[at] - '0')
}
