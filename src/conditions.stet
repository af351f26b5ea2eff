// Items, and the conditions that rules test them with.

import unicode
import ./letters { contains, ends_with, starts_with }
import ./meaning {
  Seen, answer_of, field_answer, first_value, folded, is_match, is_untestable, key_of, key_of_label,
}
import ./names { label_key }
import ./patterns { matches }
import ./templates { SlotText, cleaned }

// A message, an upload, a task or anything else that gets filed.
pub data Item {
  // Names the item in a preview.
  id: Text,
  // Pairs of a name and a value. A name may repeat, as it does for a message's recipients.
  fields: List<(Text, Text)> = [],
  labels: List<Text> = [],
}

// A group is tested from left to right, and only until its answer is known.
pub type Condition =
  | always
  | all_of(List<Condition>)
  | any_of(List<Condition>)
  | none_of(List<Condition>)
  | has_label(Text)         // The item came with this label, or an earlier step added it.
  | field(Text, FieldTest)  // Some value of this field passes. A missing field has no values.

// Text is compared whatever its case, and however its accents are encoded.
pub type FieldTest =
  | exists
  | equals(Text)
  | contains(Text)
  | starts_with(Text)
  | ends_with(Text)
  | matches(Text)  // In this pattern, * is any text, ? is one character and \ escapes.
  | below(F64)
  | at_most(F64)
  | at_least(F64)
  | above(F64)

internal data NotANumber { field: Text }

// The fields that conditions test and those that slots read, by their `unicode.name_key`.
internal data UsedFields { tested: Set<Text> = Set(), slots: Set<Text> = Set() }

// An item as conditions and slots see it. Labels go by their `label_key`, and fields by their
// `unicode.name_key`.
internal type Facts {
  values: Map<Text, List<Text>>,
  internal readonly slot_values: Map<Text, SlotText>,
  internal readonly labels: Set<Text>,
  // For the claims: what these facts stand for, and the fields whose values were kept.
  internal readonly seen: ProofOnly<Seen>,
  internal readonly kept_fields: ProofOnly<UsedFields>,
}
  claim every key: Text { @labels.has(key) == @seen.has_label(key) }
  claim every key in @kept_fields.tested {
    lists_values(@values, key, @seen.item, @seen.item.fields.size)
  }

  claim every key in @kept_fields.slots {
    @slot_values.get(key) == first_value(@seen.item, key, @seen.item.fields.size)
  }

// Only the fields that are used are kept, so a large body costs nothing unless a rule reads it.
internal fn Facts.of(item: Item, used: UsedFields) -> Facts {
  claim result.seen == Seen { item }
  claim identical(result.kept_fields, used)

  var values = Map<Text, List<Text>>(), slot_values = Map<Text, SlotText>()
  for at, (name, value) in item.fields {
    invariant every kept in used.tested { lists_values(values, kept, item, at) }
    invariant every kept in used.slots { slot_values.get(kept) == first_value(item, kept, at) }

    key = unicode.name_key(name)
    if used.tested.has(key) { values.get_or_insert(key, []).push(fold(value)) }
    if used.slots.has(key) and not slot_values.has(key) and cleaned(value) is some(text) {
      slot_values[key] = text
    }
  }

  Facts {
    values,
    slot_values,
    labels: Set.of(item.labels.map(label => label_key(label))),
    seen: proof_only(Seen { item }),
    kept_fields: proof_only(used),
  }
}

internal fn Facts.add_label(edit self, label: Text) {
  claim @seen == (old @seen).with_label(label)
  claim identical(@kept_fields, old @kept_fields)

  @labels.add(label_key(label))
  @seen = proof_only(@seen.with_label(label))
}

internal fn fold(text: Str) -> Text {
  if text.is_ascii() { return text.lower_ascii() }

  // Folding would turn this accent, which is under "ᾳ", into the letter "ι".
  iota_below = "\u{345}"
  runs = unicode.nfd(text).split_text(iota_below).map(run => unicode.fold_simple(run))
  unicode.nfc(runs.join(iota_below))
}

// Returns the condition with its names and text in the form that Facts has, so that this is done
// once for all items. It also records the fields that the condition tests.
internal fn Condition.prepared(self, edit tested_fields: Set<Text>) -> Condition {
  claim result.stands_for(self, tested_fields) and tested_fields.has_all(old tested_fields)

  match self {
    :always => :always
    :all_of(parts) => :all_of(prepared_parts(parts, edit tested_fields))
    :any_of(parts) => :any_of(prepared_parts(parts, edit tested_fields))
    :none_of(parts) => :none_of(prepared_parts(parts, edit tested_fields))
    :has_label(label) => :has_label(label_key(label))
    :field(name, field_test) => {
      key = unicode.name_key(name)
      tested_fields.add(key)
      :field(key, field_test.prepared())
    }
  }
}

fn prepared_parts(parts: [Condition], edit tested_fields: Set<Text>) -> List<Condition> {
  claim parts_stand_for(result, parts, tested_fields) and tested_fields.has_all(old tested_fields)

  var prepared = List<Condition>()
  for part in parts { prepared.push(part.prepared(edit tested_fields)) }
  prepared
}

fn FieldTest.prepared(self) -> FieldTest {
  claim result.stands_for(self)

  match self {
    :equals(text) => :equals(fold(text))
    :contains(text) => :contains(fold(text))
    :starts_with(text) => :starts_with(fold(text))
    :ends_with(text) => :ends_with(fold(text))
    :matches(pattern) => :matches(fold(pattern))
    :exists | :below(_) | :at_most(_) | :at_least(_) | :above(_) => self
  }
}

// The condition must have been prepared.
internal fn Condition.holds(self, facts: Facts) -> Bool fails NotANumber {
  claim every written: Condition {
    if @stands_for(written, facts.kept_fields.tested) {
      if succeeds { facts.seen.answer(written) == answer_of(result) }
        and if fails NotANumber { field } { facts.seen.answer(written) == :not_a_number(field) }
    }
  }

  match self {
    :always => true
    :all_of(parts) => not any_is(false, parts, facts)
    :any_of(parts) => any_is(true, parts, facts)
    :none_of(parts) => not any_is(true, parts, facts)
    :has_label(label) => facts.labels.has(label)
    :field(name, field_test) => field_holds(name, field_test, facts)
  }
}

fn field_holds(name: Text, field_test: FieldTest, facts: Facts) -> Bool fails NotANumber {
  claim every written: FieldTest {
    if field_test.stands_for(written) and facts.kept_fields.tested.has(name) {
      expected = field_answer(facts.seen.item, name, written)
      if succeeds { expected == answer_of(result) }
        and if fails NotANumber { field } { expected == :not_a_number(field) }
    }
  }

  values = facts.values.get(name) else return false

  // Every value is tested, so that whether the rule fails doesn't depend on their order.
  var has_passed = false
  for at, value in values {
    invariant every written: FieldTest {
      if field_test.stands_for(written) {
        (every done in values[..at] { not is_untestable(written, done) })
          and has_passed == any done in values[..at] { is_match(written, done) }
      }
    }

    passes = field_test.passes(value) else fail NotANumber { field: name }
    has_passed = has_passed or passes
  }

  has_passed
}

fn any_is(answer: Bool, parts: [Condition], facts: Facts) -> Bool fails NotANumber {
  claim every written: List<Condition> {
    if parts_stand_for(parts, written, facts.kept_fields.tested) {
      expected = facts.seen.is_any(answer_of(answer), written, 0)
      if succeeds { expected == answer_of(result) }
        and if fails NotANumber { field } { expected == :not_a_number(field) }
    }
  }

  for at, part in parts {
    invariant every written: List<Condition> {
      if parts_stand_for(parts, written, facts.kept_fields.tested) {
        facts.seen.is_any(answer_of(answer), written, at)
          == facts.seen.is_any(answer_of(answer), written, 0)
      }
    }

    if part.holds(facts) == answer { return true }
  }

  false
}

// Returns none if the test needs a number and the value isn't one.
fn FieldTest.passes(self, value: Str) -> Bool? {
  claim every written: FieldTest {
    if @stands_for(written) {
      (result is none) == is_untestable(written, value)
        and (result == true) == is_match(written, value)
    }
  }

  match self {
    :exists => true
    :equals(text) => value == text
    :contains(text) => letters.contains(value, text)
    :starts_with(text) => letters.starts_with(value, text)
    :ends_with(text) => letters.ends_with(value, text)
    :matches(pattern) => patterns.matches(value, pattern)
    :below(limit) => (try to_number(value)) < limit
    :at_most(limit) => (try to_number(value)) <= limit
    :at_least(limit) => (try to_number(value)) >= limit
    :above(limit) => (try to_number(value)) > limit
  }
}

internal fn to_number(value: Str) -> F64? {
  number = try unicode.trim(value).to_float()
  if number.is_finite() { number } else { none }
}

// These definitions say how Facts and prepared conditions relate to what the user gave.

spec fn listed(values: Map<Text, List<Text>>, key: Text) -> [Text] {
  if values.get(key) is some(found) { found } else { [] }
}

// The Map has the folded values that the item's first `count` fields have under this key.
spec fn lists_values(values: Map<Text, List<Text>>, key: Text, item: Item, count: Int) -> Bool {
  (every at, field in item.fields {
    if at < count and key_of(field.0) == key { listed(values, key).has(folded(field.1)) }
  })
    and every value in listed(values, key) {
      any at, field in item.fields {
        at < count and key_of(field.0) == key and folded(field.1) == value
      }
    }
}

// This is the prepared form of the written condition, and it tests no other fields than these.
internal spec fn Condition.stands_for(self, written: Condition, fields: Set<Text>) -> Bool {
  match written {
    :always => self is :always
    :all_of(given) => self is :all_of(parts) and parts_stand_for(parts, given, fields)
    :any_of(given) => self is :any_of(parts) and parts_stand_for(parts, given, fields)
    :none_of(given) => self is :none_of(parts) and parts_stand_for(parts, given, fields)
    :has_label(label) => self is :has_label(key) and key == key_of_label(label)
    :field(name, given) => self is :field(key, field_test)
      and key == key_of(name)
      and fields.has(key)
      and field_test.stands_for(given)
  }
}

spec fn FieldTest.stands_for(self, written: FieldTest) -> Bool {
  opaque
  match written {
    :equals(text) => self == :equals(folded(text))
    :contains(text) => self == :contains(folded(text))
    :starts_with(text) => self == :starts_with(folded(text))
    :ends_with(text) => self == :ends_with(folded(text))
    :matches(pattern) => self == :matches(folded(pattern))
    else => identical(self, written)
  }
}

spec fn parts_stand_for(parts: [Condition], written: [Condition], fields: Set<Text>) -> Bool {
  parts.size == written.size and every at, one in written { parts[at].stands_for(one, fields) }
}

// A prepared condition stays right while later ones add to the fields that are tested.
proof fn allows_more_fields(
  prepared: Condition,
  written: Condition,
  few: Set<Text>,
  more: Set<Text>,
) {
  about prepared.stands_for(written, few), more.has_all(few)

  require prepared.stands_for(written, few), more.has_all(few)

  claim prepared.stands_for(written, more)

  if written is :all_of(given) | :any_of(given) | :none_of(given)
      and prepared is :all_of(parts) | :any_of(parts) | :none_of(parts) {
    prove every at, one in given { parts[at].stands_for(one, more) } by {
      allows_more_fields(parts[at], one, few, more)
    }
  }
}
