fn refusal_of(labels: List<Text>) -> Refusal? {
  _ = Labels.of(labels) catch refusal { return refusal }
  none
}

test refusal_of {
  []                             => none
  [" ", "~", "a", "A", "a "]     => none
  ["9".repeat(48)]               => none
  ["9".repeat(49)]               => :bad_label(0)
  ["A", "", "\t"]                => :bad_label(1)
  ["A", "A", "é"]                => :bad_label(2)
  ["A", "B", "B", "A"]           => :label_on_two_cartons("B", 1, 2)
  ["C", "A", "B", "A", "A", "C"] => :label_on_two_cartons("A", 1, 3)
}

test "a label's characters are those from space to tilde" {
  for code in 0..256 {
    expect has_good_form("A{Char(u8(code))}B") == (32 <= code <= 126)
  }
}

fn message(refusal: Refusal) -> Text { "{refusal}" }

test "a refusal names its cartons" {
  labels = Labels.of(["A", "B 2"])
  expect message(:bad_label(4)) == "carton 4's label isn't 1 to 48 printable ASCII characters"
  expect message(:label_on_two_cartons("B", 1, 2))
    == `the label "B" is on both carton 1 and carton 2`
  expect message(:labels_differ_only_in_case(labels.place(1), Place { label: "b 2", position: 5 }))
    == `the labels "B 2" (carton 1) and "b 2" (carton 5) differ only in case`
  expect message(labels.refusal_for(:in_two_cartons(3, 0, 1)))
    == `serial 3 is in both "A" (carton 0) and "B 2" (carton 1)`
  expect message(labels.refusal_for(:twice_in_one_carton(4, 1)))
    == `serial 4 is listed twice in "B 2" (carton 1)`
}
