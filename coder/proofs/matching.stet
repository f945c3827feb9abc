// Why comparing capitals forgives case and nothing else.

part of matching

proof fn alike_by_capitals(a: Str, b: Str) {
  claim are_alike(a, b) == (a.upper_ascii() == b.upper_ascii())
}

proof fn capitals_stay(text: Str) {
  claim has_small_letter(text) == (text.upper_ascii() != text)
  claim not has_small_letter(text.upper_ascii())
  claim text.upper_ascii().upper_ascii() == text.upper_ascii()
}
