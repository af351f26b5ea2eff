// Which places are blank, and which are spellings of one place.

import unicode

internal fn is_blank_place(place: Str) -> Bool {
  place.chars.all(c => c.is_space() or is_invisible(c))
}

// Two places that aren't blank have the same key if they're spellings of one place. The key of "/"
// is empty.
internal fn place_key(place: Str) -> Text {
  // Invisible characters go first, since one could hide a run of slashes, or part a letter from its
  // accent.
  var path = ""
  for c in place.chars {
    if is_invisible(c) or (c == '/' and path.ends_with("/")) { continue }
    path.push_char(c)
  }

  (trimmed, _) = unicode.split_suffix_where(path, c => c == '/' or c.is_space())
  unicode.name_key(trimmed)
}

internal fn is_invisible(c: Char) -> Bool {
  c is '\u{ad}' | '\u{200b}'..='\u{200f}' | '\u{2060}' | '\u{feff}'
}
