// How values are compared, as a user sees it.

import filing { Failure, FieldTest }
import ./helpers { passes, plan_with, rule }

test "a value keeps the whitespace at its ends, and so does the text that it's tested with" {
  space = each(" ", "\t", "\n", "\u{a0}")
  word = each("tea", "thé")
  padded = each("{space}{word}", "{word}{space}")
  expect passes(:equals(padded), padded) and passes(:matches(padded), padded)
  expect not passes(:equals(word), padded) and not passes(:matches(word), padded)
  expect passes(:starts_with(word), padded) != passes(:ends_with(word), padded)
  expect passes(:contains(space), padded) and not passes(:equals(""), space)

  searches: List<FieldTest> = [
    :equals(padded),
    :contains(padded),
    :starts_with(padded),
    :ends_with(padded),
    :matches(padded),
  ]
  for search in searches { expect not passes(search, word) }
}

test "every test on text ignores case and the encoding of accents, but not accents" {
  text = each("grün", "GRÜN", "GRU\u{308}N")
  search: FieldTest =
    each(:equals(text), :contains(text), :starts_with(text), :ends_with(text), :matches(text))
  expect passes(search, "Grün") and passes(search, "gru\u{308}n") and not passes(search, "grun")
}

test "a letter is the same however it's encoded, and isn't one that only looks like it" {
  expect passes(:equals("İ"), "I\u{307}") and passes(:equals("k"), "\u{212a}")
  expect not passes(:equals("m2"), "m²")
  expect passes(:above(1.0), "2")
  expect passes(:above(1.0), "10²") fails :not_a_number("f")
}

test "a search doesn't find a letter without its accent, whatever the letter" {
  // In Yoruba, the first is "husband" and the second is "vehicle".
  words: List<(Text, Text)> = [("ọkọ", "ọkọ\u{300}"), ("ALI", "ALİ"), ("cafe", "café")]
  (plain, accented) = each(words)
  expect not passes(:contains(plain), accented) and not passes(:starts_with(plain), accented)
  expect passes(:contains(accented), accented) and passes(:contains(plain), "{accented} {plain}")
}

test "a search still finds text before a mark that isn't an accent" {
  // These end in invisible padding, an emoji's style, a skin tone and a vowel sign.
  words: List<(Text, Text)> = [("sale", "\u{34f}"), ("❤", "\u{fe0f}"), ("👍", "🏽"), ("भारत", "ीय")]
  (text, rest) = each(words)
  expect passes(:contains(text), text + rest) and passes(:starts_with(text), text + rest)
}

test "a ? in a pattern is one letter, with its accents" {
  letter = each("é", "İ", "ᾳ", "\u{9df}", "ọ\u{300}")
  expect passes(:matches("?"), letter) and not passes(:matches("??"), letter)
  expect passes(:matches("?stanbul"), "{letter}stanbul")
  expect passes(:matches("a?b"), "a{letter}b") and not passes(:matches("a??b"), "a{letter}b")
  expect passes(:matches("*a?b*"), "aa{letter}b") and not passes(:matches("*a??b*"), "a{letter}b")
}

test "an accent after a wildcard is only found at the start of a value, where it has no letter" {
  pattern = each("*\u{301}", "*\u{301}*", "?\u{301}", "*x?\u{301}*", "*\u{301}?x*")
  expect not passes(:matches(pattern), each("q\u{301}", "xq\u{301}", "q\u{301}qx"))
  expect passes(:matches(each("*\u{301}*", "*\u{301}?x*", "??x")), "\u{301}qx")
}

test "a * in a pattern doesn't take a letter's accent" {
  expect passes(:matches("ọkọ*"), "ọkọ mi") and not passes(:matches("ọkọ*"), "ọkọ\u{300} mi")
}

test "unlike a name, a value that has ß isn't the same as one that has ss" {
  expect passes(:equals("STRAẞE"), "Straße") and not passes(:equals("STRASSE"), "Straße")
}

test "a value that's read as a number may have any whitespace at its ends" {
  space = each(" ", "\t", "\r\n", "\u{a0}", "\u{3000}")
  value = "{space}5{space}"
  expect passes(:at_least(5.0), value) and passes(:at_most(5.0), value)
}

test "numbers of 15 digits are told apart" {
  expect passes(:above(999_999_999_999_998.0), "999999999999999")
  expect not passes(:above(999_999_999_999_999.0), "999999999999999")
}

test "longer numbers are rounded, and :equals still tells them apart" {
  expect passes(:at_most(9_007_199_254_740_992.0), "9007199254740993")
  expect not passes(:equals("9007199254740992"), "9007199254740993")
}

test "a failure names the field in lower case, and doesn't quote its value" {
  rules = [rule("later", [:move_to("Found")], when: :field(" HÖHE", :above(1.0)))]
  failure = plan_with(rules, [("Höhe", "secret")]).failure else panic("it's no number")
  expect failure == Failure { rule: "later", cause: :not_a_number("höhe") }
  expect "{failure}" == `rule "later" failed: the field "höhe" isn't a number`
}

test "a test on a value sees invisible characters" {
  expect not passes(:contains("tax return"), "tax re\u{ad}turn")
}
