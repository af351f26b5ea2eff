// Fills in a template from an item's fields.

import ./facts { Facts }
import ./failures { Cause }
import ./folder_names {
  SlotLimit, levels_of, name_within, same_text_keeps_levels, stays_in_last_level,
}
import ./meaning { spec_fill, spec_slot_text }
import ./parts { part_of }
import ./templates { Piece, Slot }
import ./values { SlotText }

internal type Target = label | place(SlotLimit?)

internal fn fill(template: [Piece], target: Target, facts: Facts) -> Text fails Cause {
  claim if reads_only(template, facts.kept_fields.slots) {
    expected = spec_fill(template, 0, target, facts.seen.item, "")
    if succeeds { expected == :text(result) } and if fails cause { expected == :unfilled(cause) }
  }

  // The harm: a stranger's value adds, removes or climbs a level of folders.
  claim if succeeds and target is :place(_) {
    levels_of(result) == levels_of(with_x_in_slots(template))
  }

  // The harm: the slots take more of a place than the limit allows them.
  claim if succeeds and target is :place(some(limit)) { result.size <= most_bytes(template, limit) }

  var text = ""
  for at, piece in template {
    invariant if reads_only(template, facts.kept_fields.slots) {
      spec_fill(template, at, target, facts.seen.item, text)
        == spec_fill(template, 0, target, facts.seen.item, "")
    }

    invariant if target is :place(_) {
      levels_of(text) == levels_of(with_x_in_slots(template[..at]))
    }

    invariant if target is :place(some(limit)) { text.size <= most_bytes(template[..at], limit) }

    spec sample = with_x_in_slots(template[..at])
    match piece {
      :literal(literal) => {
        if target is :place(_) {
          proof same_text_keeps_levels(text, sample, literal)
        }

        text.add(literal)
      }
      :slot(slot) if target is :place(limit) => {
        name = name_within(slot_text(slot, facts), limit)
        proof stays_in_last_level(text, name)
        text.add(name)
      }
      :slot(slot) => text.add(slot_text(slot, facts))
    }
  }

  text
}

fn slot_text(slot: Slot, facts: Facts) -> SlotText fails Cause {
  claim if facts.kept_fields.slots.has(slot.field) {
    expected = spec_slot_text(slot, facts.seen.item)
    if succeeds { expected == :text(result) } and if fails cause { expected == :unfilled(cause) }
  }

  value = facts.slot_values.get(slot.field) else {
    return slot.fallback else fail :missing_value(slot.field)
  }

  part = slot.part else return value
  part_of(value, part) else slot.fallback else fail :missing_part(slot.field)
}

// The claims are written in terms of these definitions.

internal spec fn reads_only(template: [Piece], fields: Set<Text>) -> Bool {
  every piece in template {
    if piece is :slot(slot) { fields.has(slot.field) }
  }
}

// The place that a harmless item would get.
spec fn with_x_in_slots(template: [Piece]) -> [u8] {
  template.flat_map(piece => if piece is :literal(text) { text.bytes } else { "x".bytes })
}

// The size of the place if every slot is as long as the limit.
spec fn most_bytes(template: [Piece], limit: Int) -> Int {
  template.sum(piece => if piece is :literal(text) { text.size } else { limit })
}
