test raised {
  "CTN-0099", 1             => "CTN-0100"
  "CTN-99", 1               => "CTN-100"
  "9", 31                   => "40"
  "A9-9", 1                 => "A9-10"
  "7 of 9/B", 20            => "7 of 29/B"
  "18446744073709551615", 1 => "18446744073709551616"
  "9".repeat(47), 2         => "1{1.zero_pad(47)}"
  "9".repeat(48), 1         => none
  "CTN", 1                  => none
  "", 1                     => none
}

test step_between {
  "A-0099", "A-0100" => 1
  "A-95", "A-126"    => 31
  "A-95", "A-127"    => none
  "A-1", "A-102"     => none
  "A-2", "A-1"       => none
  "A-1", "B-2"       => none
  "7", "008"         => none
  "008", "9"         => none
  "A", "A1"          => none
}

test "every step is found, from any number of any width" {
  for (prefix, suffix) in [("", ""), ("4-", "/B")] {
    for width in [1, 3, 40] {
      for number in 0..1100 {
        previous = "{prefix}{number.zero_pad(width)}{suffix}"
        for step in 1..=max_step {
          label = "{prefix}{(number + step).zero_pad(width)}{suffix}"
          expect step_between(previous, label) == step
        }
      }
    }
  }
}
