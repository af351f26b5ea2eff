// Fills in a template from an item's fields.

import time { Date }
import unicode
import ./conditions { Facts }
import ./places { as_folder_name }
import ./rules { Cause }
import ./templates { Part, Piece, Slot }

internal type Target = label | place

internal fn fill(template: [Piece], target: Target, facts: Facts) -> Text fails Cause {
  var text = ""
  for piece in template {
    match piece {
      :literal(literal) => text.add(literal)
      :slot(slot) if target is :place => text.add(as_folder_name(slot_text(slot, facts)))
      :slot(slot) => text.add(slot_text(slot, facts))
    }
  }

  text
}

fn slot_text(slot: Slot, facts: Facts) -> Text fails Cause {
  value = facts.slot_values.get(slot.field) else {
    return slot.fallback else fail :missing_value(slot.field)
  }

  part = slot.part else return value
  part_of(value, part) else slot.fallback else fail :missing_part(slot.field)
}

// Returns none if the value lacks the part, or has it empty.
internal fn part_of(value: Str, part: Part) -> Text? {
  text = match part {
    :year => (try date_of(value)).year.zero_pad(4)
    :month => (try date_of(value)).month.zero_pad(2)
    :domain => unicode.lower(try domain_of(value))
    :lower => unicode.lower(value)
  }

  if text.is_empty() { none } else { text }
}

fn date_of(value: Str) -> Date? {
  start = value.first_bytes("YYYY-MM-DD".size)
  if value.bytes.decode_char(start.size) is some((next, _)) and unicode.is_digit(next) {
    return none
  }

  Date.parse(start)
}

fn domain_of(value: Str) -> Str? {
  (_, after) = value.cut_last('@')
  (domain, _) = unicode.split_prefix_where(try after, c => c != '>' and not c.is_space())
  domain
}
