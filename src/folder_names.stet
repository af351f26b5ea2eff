// What a slot may put in a place: the name of one folder, within the limit on its bytes.

import unicode
import ./letters { start_within }

// The most bytes that one character takes.
internal const min_slot_limit = 4

// How many bytes of a place one slot may fill in.
internal type SlotLimit = Int where it >= min_slot_limit

// What a slot's text comes to in a place.
internal fn name_within(text: Str, limit: SlotLimit?) -> Text {
  claim if text.size > 0 { is_one_name(result) }

  // The harms: a name is too long for the storage, or is cut for no reason.
  claim if limit is some(max_bytes) { result.size <= max_bytes }
  claim result == as_folder_name(text)
    or (limit is some(max_bytes) and as_folder_name(text).size > max_bytes)

  name = as_folder_name(text)
  max_bytes = limit else return name
  if name.size <= max_bytes { return name }

  // A cut mustn't remove or climb a level. It leaves nothing if the first letter has too many
  // accents to fit, and it may leave only dots.
  (kept, _) = unicode.split_suffix_where(start_within(name, max_bytes), c => c.is_space())
  if kept.is_empty() { "_" } else { as_folder_name(kept) }
}

// Makes a stranger's text safe as the name of one folder, or as a part of one.
fn as_folder_name(text: Str) -> Text {
  claim if text.size > 0 { is_one_name(result) }
  claim result.size <= text.size and result.char_count() == text.char_count()

  has_no_name = text.chars.all(c => c == '.' or c.is_space())
  var name = ""
  for c in text.chars {
    invariant name.size + _rest.size <= text.size
    invariant name.char_count() + _rest.char_count() == text.char_count()
    invariant every byte in name.bytes { byte is not '/' | '\\' }
    invariant (any byte in name.bytes { byte != '.' })
      or (_rest.size > 0 and (has_no_name or not _rest.chars.all(next => next == '.')))
      or text.size == 0

    is_unsafe =
      (has_no_name and c == '.') or c is '/' | '\\' | '\u{0}'..='\u{1f}' | '\u{7f}'..='\u{9f}'
    name.push_char(if is_unsafe { '_' } else { c })
  }

  name
}

// These definitions say what a place's levels are, for the claims.

// A level that's empty, "." or ".." has 0, 1 or 2 dots. One with anything else in it is a name.
internal spec type Level = dots(Int) | name

internal spec fn levels_of(place: [u8]) -> [Level] {
  claim result.size > 0

  last = place.last() else return [:dots(0)]
  before = levels_of(place[..place.size - 1])
  if last is '/' | '\\' { return before + [:dots(0)] }
  level: Level = if last == '.' and before[before.size - 1] is :dots(n) {
    :dots(n + 1)
  } else {
    :name
  }

  before[..before.size - 1] + [level]
}

internal spec fn is_one_name(text: [u8]) -> Bool {
  (every byte in text { byte is not '/' | '\\' }) and any byte in text { byte != '.' }
}

internal proof fn same_text_keeps_levels(a: [u8], b: [u8], text: [u8]) {
  require levels_of(a) == levels_of(b)

  claim levels_of(a + text) == levels_of(b + text)

  if text.size > 0 { same_text_keeps_levels(a, b, text[..text.size - 1]) }
}

// Text with no slash changes only the last level, and any of it but a dot makes that level a name.
internal proof fn stays_in_last_level(place: [u8], text: [u8]) {
  require every byte in text { byte is not '/' | '\\' }

  spec before = levels_of(place)
  spec after = levels_of(place + text)

  claim after.size == before.size and after[..after.size - 1] == before[..before.size - 1]
  claim if any byte in text { byte != '.' } { after == before[..before.size - 1] + [:name] }

  if text.size > 0 { stays_in_last_level(place, text[..text.size - 1]) }
}
