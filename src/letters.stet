// Searching and cutting text by whole letters. Some accented letters take several Chars even when
// they've been composed, and those must be treated as "é" is.

import ./meaning { has_letters_at }

internal fn starts_with(value: Str, text: Str) -> Bool {
  claim result == has_letters_at(value, text, 0)

  value.starts_with(text) and not splits_letter(value, text.size)
}

internal fn ends_with(value: Str, text: Str) -> Bool {
  claim result == has_letters_at(value, text, value.size - text.size)

  value.ends_with(text) and not splits_letter(value, value.size - text.size)
}

internal fn contains(value: Str, text: Str) -> Bool {
  claim result == any at in 0..=value.size { has_letters_at(value, text, at) }

  var start = 0
  while start <= value.size {
    // Every earlier occurrence split a letter. The next may overlap it, so only a byte is skipped.
    invariant 0 <= start and every at in 0..start { not has_letters_at(value, text, at) }
    decreases value.size + 1 - start

    found = start + (value.bytes[start..].find_bytes(text) else return false)
    if not splits_letter(value, found) and not splits_letter(value, found + text.size) {
      return true
    }

    start = found + 1
  }

  false
}

internal fn letter_end(text: Str, start: Size) -> Size {
  proved require start < text.size
  claim start < result <= text.size

  var end = start + 1
  while end < text.size and (not text.is_boundary(end) or splits_letter(text, end)) { end += 1 }

  end
}

// The longest start of the text that has only whole letters and fits. It may be empty.
internal fn start_within(text: Str, max_bytes: Int) -> Str {
  proved require max_bytes >= 0
  claim result.size <= max_bytes and has_letters_at(text, result, 0)
  claim every end in result.size + 1..=max_bytes {
    not text.is_boundary(end) or splits_letter(text, end)
  }

  var start = text.first_bytes(max_bytes)
  while splits_letter(text, start.size) {
    invariant every end in start.size + 1..=max_bytes {
      not text.is_boundary(end) or splits_letter(text, end)
    }

    decreases start.size

    start = text.first_bytes(start.size - 1)
  }

  start
}

// Whether this position is between a letter and one of its accents.
internal fn splits_letter(text: Str, at: Int) -> Bool {
  at > 0 and text.bytes.decode_char(at) is some((next, _)) and is_accent(next)
}

fn is_accent(c: Char) -> Bool {
  match c {
    '\u{34f}' => false  // This one is invisible, and mail uses it as padding.
    // Unicode's blocks of accents for Latin, Greek and Cyrillic letters.
    '\u{300}'..='\u{36f}' | '\u{1ab0}'..='\u{1aff}' | '\u{1dc0}'..='\u{1dff}' => true
    '\u{fe20}'..='\u{fe2f}' => true
    // The dot under a Devanagari, Bengali, Gurmukhi or Odia letter, as in "য়".
    '\u{93c}' | '\u{9bc}' | '\u{a3c}' | '\u{b3c}' => true
    else => false
  }
}
