fn message(refusal: Refusal) -> Text { "{refusal}" }

test "a refusal names its cartons" {
  all: List<Text> = ["A", "B 2"]
  expect message(:bad_label(4)) == "carton 4's label isn't 1 to 48 printable ASCII characters"
  expect message(:label_on_two_cartons("B", 1, 2))
    == `the label "B" is on both carton 1 and carton 2`
  expect message(:labels_differ_only_in_case(place_in(all, 1), Place { label: "b 2", position: 5 }))
    == `the labels "B 2" (carton 1) and "b 2" (carton 5) differ only in case`
  expect message(with_labels(:in_two_cartons(3, 0, 1), all))
    == `serial 3 is in both "A" (carton 0) and "B 2" (carton 1)`
  expect message(with_labels(:twice_in_one_carton(4, 1), all))
    == `serial 4 is listed twice in "B 2" (carton 1)`
}
