// How a field's value is read: as text to test, as a number, or as the text of a slot.

import unicode
import ./names { without_invisible }

// Two texts fold to the same if they differ only in case, or in how their accents are encoded.
internal fn fold(text: Str) -> Text {
  if text.is_ascii() { return text.lower_ascii() }

  // Folding would turn this accent, which is under "ᾳ", into the letter "ι".
  iota_below = "\u{345}"
  runs = unicode.nfd(text).split_text(iota_below).map(run => unicode.fold_simple(run))
  unicode.nfc(runs.join(iota_below))
}

internal fn to_number(value: Str) -> F64? {
  number = try unicode.trim(value).to_float()
  if number.is_finite() { number } else { none }
}

// An empty slot could remove a level from a place.
internal type SlotText = Text where it.size > 0

// Returns a value or a fallback as a slot takes it, or none if nothing is left of it.
internal fn cleaned(value: Str) -> SlotText? {
  text = unicode.nfc(unicode.trim(without_invisible(value)))
  if text.is_empty() { none } else { text }
}
