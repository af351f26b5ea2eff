// What counts in a name that a person types, and what can't be seen in it.

import unicode
import ./meaning { spec_label_key }

internal fn is_invisible(c: Char) -> Bool {
  c is '\u{ad}' | '\u{200b}'..='\u{200f}' | '\u{2060}' | '\u{feff}'
}

// Whether nothing can be seen of a rule's name, a label, a field's name or a place.
internal fn is_blank(name: Str) -> Bool { name.chars.all(c => c.is_space() or is_invisible(c)) }

fn has_invisible(text: Str) -> Bool { not text.is_ascii() and text.chars.any(c => is_invisible(c)) }

// Do this before trimming or composing, since an invisible character could hide whitespace at an
// end, or part a letter from its accent.
internal fn without_invisible(text: Str) -> Text {
  claim result.char_list() == text.char_list().filter(c => not is_invisible(c))
  claim has_invisible(text) or result == text

  if not has_invisible(text) { return text }

  var visible = ""
  for c in text.chars {
    if not is_invisible(c) { visible.push_char(c) }
  }

  visible
}

// Two labels are one if they have the same key.
internal fn label_key(label: Str) -> Text {
  claim result == spec_label_key(label)

  if not has_invisible(label) { return unicode.name_key(label) }  // This saves a copy.
  unicode.name_key(without_invisible(label))
}
