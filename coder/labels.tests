fn refusal_of(labels: List<Text>) -> Refusal? {
  _ = Labels.of(labels) catch refusal { return refusal }
  none
}

test refusal_of {
  []                             => none
  [" ", "~", "a", "A", "a "]     => none
  ["9".repeat(48)]               => none
  ["9".repeat(49)]               => :bad_label(0)
  ["A", "", "\t"]                => :bad_label(1)
  ["A", "A", "é"]                => :bad_label(2)
  ["A", "B", "B", "A"]           => :label_on_two_cartons("B", 1, 2)
  ["C", "A", "B", "A", "A", "C"] => :label_on_two_cartons("A", 1, 3)
}

test "a label's characters are those from space to tilde" {
  for code in 0..256 {
    expect has_good_form("A{Char(u8(code))}B") == (32 <= code <= 126)
  }
}
