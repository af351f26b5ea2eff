// What conditions and slots read from an item, which is worked out once for all the rules.

import unicode
import ./items { Item }
import ./meaning { Seen, first_value, spec_fold, spec_name_key }
import ./names { label_key }
import ./values { SlotText, cleaned, fold }

// The fields that conditions test and those that slots read, by their `unicode.name_key`.
internal data UsedFields { tested: Set<Text> = Set(), slots: Set<Text> = Set() }

// An item as conditions and slots see it. Labels go by their `label_key`, and fields by their
// `unicode.name_key`.
internal type Facts {
  internal readonly values: Map<Text, List<Text>>,
  internal readonly slot_values: Map<Text, SlotText>,
  internal readonly labels: Set<Text>,
  // For the claims: what these facts stand for, and the fields whose values were kept.
  internal readonly seen: ProofOnly<Seen>,
  internal readonly kept_fields: ProofOnly<UsedFields>,
}
  claim every key: Text { @labels.has(key) == @seen.has_label(key) }
  claim every key in @kept_fields.tested {
    lists_values(@values, key, @seen.item, @seen.item.fields.size)
  }

  claim every key in @kept_fields.slots {
    @slot_values.get(key) == first_value(@seen.item, key, @seen.item.fields.size)
  }

// Only the fields that are used are kept, so a large body costs nothing unless a rule reads it.
internal fn Facts.of(item: Item, used: UsedFields) -> Facts {
  claim result.seen == Seen { item }
  claim identical(result.kept_fields, used)

  var values = Map<Text, List<Text>>(), slot_values = Map<Text, SlotText>()
  for at, (name, value) in item.fields {
    invariant every kept in used.tested { lists_values(values, kept, item, at) }
    invariant every kept in used.slots { slot_values.get(kept) == first_value(item, kept, at) }

    key = unicode.name_key(name)
    if used.tested.has(key) { values.get_or_insert(key, []).push(fold(value)) }
    if used.slots.has(key) and not slot_values.has(key) and cleaned(value) is some(text) {
      slot_values[key] = text
    }
  }

  Facts {
    values,
    slot_values,
    labels: Set.of(item.labels.map(label => label_key(label))),
    seen: proof_only(Seen { item }),
    kept_fields: proof_only(used),
  }
}

internal fn Facts.add_label(edit self, label: Text) {
  claim @seen == (old @seen).with_label(label)
  claim identical(@kept_fields, old @kept_fields)

  @labels.add(label_key(label))
  @seen = proof_only(@seen.with_label(label))
}

// These definitions say how Facts relate to the item, for the claims.

spec fn listed(values: Map<Text, List<Text>>, key: Text) -> [Text] {
  if values.get(key) is some(found) { found } else { [] }
}

// The Map has the folded values that the item's first `count` fields have under this key.
spec fn lists_values(values: Map<Text, List<Text>>, key: Text, item: Item, count: Int) -> Bool {
  (every at, field in item.fields {
    if at < count and spec_name_key(field.0) == key { listed(values, key).has(spec_fold(field.1)) }
  })
    and every value in listed(values, key) {
      any at, field in item.fields {
        at < count and spec_name_key(field.0) == key and spec_fold(field.1) == value
      }
    }
}
