// Searching and cutting text by whole letters. Some accented letters take several Chars even when
// they've been composed, and those must be treated as "é" is.

import glob
import ./meaning { has_letters_at }

internal fn starts_with(value: Str, text: Str) -> Bool {
  claim result == has_letters_at(value, text, 0)

  value.starts_with(text) and not splits_letter(value, text.size)
}

internal fn ends_with(value: Str, text: Str) -> Bool {
  claim result == has_letters_at(value, text, value.size - text.size)

  value.ends_with(text) and not splits_letter(value, value.size - text.size)
}

internal fn contains(value: Str, text: Str) -> Bool {
  claim result == any at in 0..=value.size { has_letters_at(value, text, at) }

  var start = 0
  while start <= value.size {
    // Every earlier occurrence split a letter. The next may overlap it, so only a byte is skipped.
    invariant 0 <= start and every at in 0..start { not has_letters_at(value, text, at) }
    decreases value.size + 1 - start

    found = start + (value.bytes[start..].find_bytes(text) else return false)
    if not splits_letter(value, found) and not splits_letter(value, found + text.size) {
      return true
    }

    start = found + 1
  }

  false
}

// In the pattern, * is any letters, ? is one letter and \ escapes.
internal fn matches(value: Str, pattern: Str) -> Bool {
  // glob is much faster, but takes an accent for a letter. Where there may be accents, it's still
  // good for ruling a value out.
  if value.is_ascii() { return glob.matches_wildcard(pattern, value) }
  glob.matches_wildcard(pattern.replace("?", "?*"), value) and fits(value, parts_of(pattern))
}

type Piece = any_letter | letter(List<u8>)

// What a pattern has before, between or after its stars.
type Part = List<Piece>

fn parts_of(pattern: Str) -> List<Part> {
  var parts = List<Part>(), part = Part(), at = 0
  while at < pattern.size {
    if pattern[at] == '*' {
      parts.push(replace(edit part, []))
      at += 1
    } else if pattern[at] == '?' {
      part.push(:any_letter)
      at += 1
    } else {
      start = if pattern[at] == '\\' and at + 1 < pattern.size { at + 1 } else { at }
      at = letter_end(pattern, start)
      part.push(:letter(pattern.bytes[start..at]))
    }
  }

  parts + [part]
}

// Each part takes the first place where it fits, which leaves the most room for those after it.
fn fits(value: Str, parts: [Part]) -> Bool {
  var at: Size = 0
  for index, part in parts {
    is_last = index == parts.size - 1
    loop {
      decreases value.size - at

      if part_end(value, at, part) is some(end) and (end == value.size or not is_last) {
        at = end
        break
      }

      // No star comes before the first part, so it can't move along.
      if index == 0 or at >= value.size { return false }
      at = letter_end(value, at)
    }
  }

  true
}

// Where the part ends in the value, if it fits at `start`.
fn part_end(value: Str, start: Size, part: Part) -> Size? {
  var at = start
  for piece in part {
    if at >= value.size { return none }
    end = letter_end(value, at)
    if piece is :letter(wanted) and value.bytes[at..end] != wanted { return none }
    at = end
  }

  at
}

fn letter_end(text: Str, start: Size) -> Size {
  proved require start < text.size
  claim start < result <= text.size

  var end = start + 1
  while end < text.size and (not text.is_boundary(end) or splits_letter(text, end)) { end += 1 }

  end
}

// The longest start of the text that has only whole letters and fits. It may be empty.
internal fn start_within(text: Str, max_bytes: Int) -> Str {
  proved require max_bytes >= 0
  claim result.size <= max_bytes and has_letters_at(text, result, 0)
  claim every end in result.size + 1..=max_bytes {
    not text.is_boundary(end) or splits_letter(text, end)
  }

  var start = text.first_bytes(max_bytes)
  while splits_letter(text, start.size) {
    invariant every end in start.size + 1..=max_bytes {
      not text.is_boundary(end) or splits_letter(text, end)
    }

    decreases start.size

    start = text.first_bytes(start.size - 1)
  }

  start
}

// Whether this position is between a letter and one of its accents.
internal fn splits_letter(text: Str, at: Int) -> Bool {
  at > 0 and text.bytes.decode_char(at) is some((next, _)) and is_accent(next)
}

fn is_accent(c: Char) -> Bool {
  match c {
    '\u{34f}' => false  // This one is invisible, and mail uses it as padding.
    // Unicode's blocks of accents for Latin, Greek and Cyrillic letters.
    '\u{300}'..='\u{36f}' | '\u{1ab0}'..='\u{1aff}' | '\u{1dc0}'..='\u{1dff}' => true
    '\u{fe20}'..='\u{fe2f}' => true
    // The dot under a Devanagari, Bengali, Gurmukhi or Odia letter, as in "য়".
    '\u{93c}' | '\u{9bc}' | '\u{a3c}' | '\u{b3c}' => true
    else => false
  }
}
