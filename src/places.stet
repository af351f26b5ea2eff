// Which places are blank, which are spellings of one place, and what a slot may put in one.

import unicode

internal fn is_blank_place(place: Str) -> Bool {
  place.chars.all(c => c.is_space() or is_invisible(c))
}

// Two places that aren't blank have the same key if they're spellings of one place. The key of "/"
// is empty.
internal fn place_key(place: Str) -> Text {
  // Invisible characters go first, since one could hide a run of slashes, or part a letter from its
  // accent.
  var path = ""
  for c in place.chars {
    if is_invisible(c) or (c == '/' and path.ends_with("/")) { continue }
    path.push_char(c)
  }

  (trimmed, _) = unicode.split_suffix_where(path, c => c == '/' or c.is_space())
  unicode.name_key(trimmed)
}

// Makes a stranger's text safe as the name of one folder, or as a part of one.
internal fn as_folder_name(text: Str) -> Text {
  is_only_dots = text.chars.all(c => c == '.')
  var name = ""
  for c in text.chars {
    is_unsafe = is_only_dots or c is '/' | '\\' | '\u{0}'..='\u{1f}' | '\u{7f}'..='\u{9f}'
    name.push_char(if is_unsafe { '_' } else { c })
  }

  name
}

internal fn is_invisible(c: Char) -> Bool {
  c is '\u{ad}' | '\u{200b}'..='\u{200f}' | '\u{2060}' | '\u{feff}'
}
