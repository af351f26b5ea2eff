// What counts in a name that a person types, and what can't be seen in it.

internal fn is_invisible(c: Char) -> Bool {
  c is '\u{ad}' | '\u{200b}'..='\u{200f}' | '\u{2060}' | '\u{feff}'
}

// Do this before trimming or composing, since an invisible character could hide whitespace at an
// end, or part a letter from its accent.
internal fn without_invisible(text: Str) -> Text {
  claim result.char_list() == text.char_list().filter(c => not is_invisible(c))

  var visible = ""
  for c in text.chars {
    if not is_invisible(c) { visible.push_char(c) }
  }

  visible
}
