// What a pattern matches, as a user sees it. letters.tests tries random ones against a model.

import ./helpers { passes }

fn matches(pattern: Str, value: Str) -> Bool { passes(:matches(pattern), value) }

test "two backslashes are a real one, and one makes a real star or question mark" {
  expect matches(`C:\\Users\\*`, `C:\Users\x`) and not matches(`C:\\Users\\*`, "C:Users*")
  expect matches(`\*\?\\`, `*?\`)
  expect matches(`C:\*`, "C:*") and not matches(`C:\*`, `C:\x`)
}

test "a ? in a pattern is one letter, with its accents" {
  letter = each("é", "İ", "ᾳ", "\u{9df}", "ọ\u{300}")
  expect matches("?", letter) and not matches("??", letter)
  expect matches("?stanbul", "{letter}stanbul")
  expect matches("a?b", "a{letter}b") and not matches("a??b", "a{letter}b")
  expect matches("*a?b*", "aa{letter}b") and not matches("*a??b*", "a{letter}b")
}

test "an accent after a wildcard is only found at the start of a value, where it has no letter" {
  pattern = each("*\u{301}", "*\u{301}*", "?\u{301}", "*x?\u{301}*", "*\u{301}?x*")
  expect not matches(pattern, each("q\u{301}", "xq\u{301}", "q\u{301}qx"))
  expect matches(each("*\u{301}*", "*\u{301}?x*", "??x"), "\u{301}qx")
}

test "a * in a pattern doesn't take a letter's accent" {
  expect matches("ọkọ*", "ọkọ mi") and not matches("ọkọ*", "ọkọ\u{300} mi")
}

test "a pattern's start and end can't share a letter" {
  expect matches("\u{e9}*\u{e9}", "\u{e9}\u{e9}") and not matches("\u{e9}*\u{e9}", "\u{e9}")
}

test "a real question mark is found in text that isn't ASCII" {
  expect matches(`why\?*`, "Why? It\u{2019}s late")
    and not matches(`why\?*`, "Why! It\u{2019}s late")
}

expect matches("*\u{e9}?b*", "\u{e9}\nb")
