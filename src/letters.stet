// Searching text by whole letters. Some accented letters take several Chars even when they've been
// composed, and a search must treat those as it treats "é".

// Whether this position is between a letter and one of its accents.
internal fn splits_letter(text: Str, at: Int) -> Bool {
  at > 0 and text.bytes.decode_char(at) is some((next, _)) and is_accent(next)
}

fn is_accent(c: Char) -> Bool {
  match c {
    '\u{34f}' => false  // This one is invisible, and mail uses it as padding.
    // Unicode's blocks of accents for Latin, Greek and Cyrillic letters.
    '\u{300}'..='\u{36f}' | '\u{1ab0}'..='\u{1aff}' | '\u{1dc0}'..='\u{1dff}' => true
    '\u{fe20}'..='\u{fe2f}' => true
    // The dot under a Devanagari, Bengali, Gurmukhi or Odia letter, as in "য়".
    '\u{93c}' | '\u{9bc}' | '\u{a3c}' | '\u{b3c}' => true
    else => false
  }
}
