// The most characters that a label may have. It's part of the format, since a label's size is
// written as a number that's bounded by it.
pub const max_label_size = 48
