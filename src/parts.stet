// The parts that a slot can take from a value, as in "{date|year}".

import time { Date }
import unicode
import ./values { SlotText }

internal type Part = year | month | domain | lower

// Returns none if the value lacks the part, or has it empty.
internal fn part_of(value: Str, part: Part) -> SlotText? {
  text = match part {
    :year => (try date_of(value)).year.zero_pad(4)
    :month => (try date_of(value)).month.zero_pad(2)
    :domain => try domain_of(value)
    :lower => in_lower_case(value)
  }

  if text.is_empty() { none } else { text }
}

// The text is composed already, but some accents compose only with a small letter, as in "ǰ".
fn in_lower_case(text: Str) -> Text {
  lowered = unicode.lower(text)

  // Those are all from U+0300 to U+036F, which start with these bytes. Most text has none.
  if lowered.bytes.has(0xcc) or lowered.bytes.has(0xcd) { unicode.nfc(lowered) } else { lowered }
}

fn date_of(value: Str) -> Date? {
  start = value.first_bytes("YYYY-MM-DD".size)
  if value.bytes.decode_char(start.size) is some((next, _)) and unicode.is_digit(next) {
    return none
  }

  Date.parse(start)
}

// A stranger can put anyone's address in a comment, so if two domains differ, neither is taken.
fn domain_of(value: Str) -> Text? {
  addresses = if value.ends_with(">") { value.cut_last('<').1 else value } else { value }
  after_first_sign = try addresses.cut('@').1

  var agreed: Text? = none
  for rest in after_first_sign.split('@') {
    (written, _) = unicode.split_prefix_where(rest, c => not ends_domain(c))
    if written.is_empty() { continue }
    domain = in_lower_case(written)
    if agreed is some(earlier) and earlier != domain { return none }
    agreed = domain
  }

  agreed
}

fn ends_domain(c: Char) -> Bool { c.is_space() or c is '<' | '>' | '(' | ')' | ',' | ';' | '"' }
