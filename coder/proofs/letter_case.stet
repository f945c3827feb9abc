// What the claims mean by labels that differ only in case, and why the code can tell that by
// comparing their capitals.

// Whether two texts are the same but for the case of the letters A to Z.
pub spec fn are_alike(a: Str, b: Str) -> Bool {
  a.size == b.size and every i in 0..a.size { is_alike(a[i], b[i]) }
}

spec fn is_alike(a: u8, b: u8) -> Bool {
  a == b or ('A' <= a <= 'Z' and b == a + 32) or ('a' <= a <= 'z' and b == a - 32)
}

// Whether no two of these labels are alike.
pub spec fn are_unalike(all: [Text]) -> Bool {
  every j in 0..all.size {
    every i in 0..j { not are_alike(all[i], all[j]) }
  }
}

pub proof fn alike_is_same_capitals(a: Str, b: Str) {
  claim are_alike(a, b) == (a.upper_ascii() == b.upper_ascii())
}
