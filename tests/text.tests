// How tests on text compare values, as a user sees it.

import filing { FieldTest }
import ./helpers { passes }

test "each text test looks at its own part of the value" {
  expect passes(:equals("Re: Tea"), "RE: tea") and not passes(:equals("tea"), "re: tea")
  expect passes(:contains("E: T"), "Re: tea") and not passes(:contains(" re"), "re: tea")
  expect passes(:starts_with("RE"), "Re: tea") and not passes(:starts_with("tea"), "re: tea")
  expect passes(:ends_with("TEA"), "Re: tea") and not passes(:ends_with("re"), "re: tea")
  expect passes(:matches("R?:*A"), "Re: tea") and not passes(:matches("r?:"), "re: tea")
  expect passes(:matches(`why\?`), "Why?") and not passes(:matches(`why\?`), "Why!")
  expect passes(:exists, "")
}

test "case and the encoding of accents don't matter, but accents do" {
  expect passes(:equals("CAFÉ"), "cafe\u{301}") and passes(:matches("caf?"), "cafe\u{301}")
  expect passes(:contains("ΟΔΟΣ"), "η οδος")
  expect not passes(:contains("cafe"), "cafe\u{301}")
}

test "a value keeps the whitespace at its ends, and so does the text that it's tested with" {
  space = each(" ", "\t", "\n", "\u{a0}")
  word = each("tea", "thé")
  padded = each("{space}{word}", "{word}{space}")
  expect passes(:equals(padded), padded) and passes(:matches(padded), padded)
  expect not passes(:equals(word), padded) and not passes(:matches(word), padded)
  expect passes(:starts_with(word), padded) != passes(:ends_with(word), padded)
  expect passes(:contains(space), padded) and not passes(:equals(""), space)

  searches: List<FieldTest> = [
    :equals(padded),
    :contains(padded),
    :starts_with(padded),
    :ends_with(padded),
    :matches(padded),
  ]
  for search in searches { expect not passes(search, word) }
}

test "every test on text ignores case and the encoding of accents, but not accents" {
  text = each("grün", "GRÜN", "GRU\u{308}N")
  search: FieldTest =
    each(:equals(text), :contains(text), :starts_with(text), :ends_with(text), :matches(text))
  expect passes(search, "Grün") and passes(search, "gru\u{308}n") and not passes(search, "grun")
}

test "a letter is the same however it's encoded, and isn't one that only looks like it" {
  expect passes(:equals("İ"), "I\u{307}") and passes(:equals("k"), "\u{212a}")
  expect not passes(:equals("m2"), "m²")
}

test "a search doesn't find a letter without its accent, whatever the letter" {
  // In Yoruba, the first is "husband" and the second is "vehicle".
  words: List<(Text, Text)> = [("ọkọ", "ọkọ\u{300}"), ("ALI", "ALİ"), ("cafe", "café")]
  (plain, accented) = each(words)
  expect not passes(:contains(plain), accented) and not passes(:starts_with(plain), accented)
  expect passes(:contains(accented), accented) and passes(:contains(plain), "{accented} {plain}")
}

test "a search still finds text before a mark that isn't an accent" {
  // These end in invisible padding, an emoji's style, a skin tone and a vowel sign.
  words: List<(Text, Text)> = [("sale", "\u{34f}"), ("❤", "\u{fe0f}"), ("👍", "🏽"), ("भारत", "ीय")]
  (text, rest) = each(words)
  expect passes(:contains(text), text + rest) and passes(:starts_with(text), text + rest)
}

test "unlike a name, a value that has ß isn't the same as one that has ss" {
  expect passes(:equals("STRAẞE"), "Straße") and not passes(:equals("STRASSE"), "Straße")
}

test "a test on a value sees invisible characters" {
  expect not passes(:contains("tax return"), "tax re\u{ad}turn")
}
