test "a name that fits isn't cut" {
  expect name_within("a b c", each(5, 6, Int.max_value())) == "a b c"
  expect name_within("a b c", none) == "a b c"
}

test "a cut takes whole characters, and leaves no whitespace at the end" {
  expect name_within("abcde", 4) == "abcd"
  expect name_within("😀😀", each(4, 7)) == "😀"
  expect name_within("a \u{a0}\u{3000}bc", each(4, 5, 6, 7)) == "a"
}

test "a cut never parts a letter from its accents, and any other mark stands alone" {
  expect name_within("abx\u{301}\u{302}c", each(4, 5, 6)) == "ab"
  expect name_within("abx\u{301}\u{302}c", 7) == "abx\u{301}\u{302}"
  expect name_within("a\u{9af}\u{9bc}", 6) == "a"
  expect name_within("a\u{9af}\u{9be}", 6) == "a\u{9af}"
}

test "what's replaced counts as the underscore that it becomes" {
  expect name_within("a\u{85}\u{9f}b", 4) == "a__b"
  expect name_within("a/b\ncd", 4) == "a_b_"
}

test "a cut that leaves only dots and whitespace has its dots replaced" {
  expect name_within("..  x", 4) == "__"
  expect name_within(". . x", 4) == "_ _"
  expect name_within("....x", 4) == "____"
  expect name_within(".x\u{301}\u{302}", 4) == "_"
  expect name_within("...xy", 4) == "...x"
}

test "an underscore stands in if not even the first letter fits" {
  expect name_within(each("x\u{301}\u{302}yz", "\u{9af}\u{9bc}", "\u{301}".repeat(3)), 4) == "_"
}
