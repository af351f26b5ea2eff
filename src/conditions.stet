// Items, and the conditions that rules test them with.

import glob
import unicode

// A message, an upload, a task or anything else that gets filed.
pub data Item {
  // Names the item in a preview.
  id: Text,
  // Pairs of a name and a value. A name may repeat, as it does for a message's recipients.
  fields: List<(Text, Text)> = [],
  labels: List<Text> = [],
}

// A group is tested from left to right, and only until its answer is known.
pub type Condition =
  | always
  | all_of(List<Condition>)
  | any_of(List<Condition>)
  | none_of(List<Condition>)
  | has_label(Text)         // The item came with this label, or an earlier step added it.
  | field(Text, FieldTest)  // Some value of this field passes. A missing field has no values.

// Text is compared whatever its case, and however its accents are encoded.
pub type FieldTest =
  | exists
  | equals(Text)
  | contains(Text)
  | starts_with(Text)
  | ends_with(Text)
  | matches(Text)  // In this pattern, * is any text, ? is one character and \ escapes.
  | below(F64)
  | at_most(F64)
  | at_least(F64)
  | above(F64)

internal data NotANumber { field: Text }

// An item as conditions see it. Labels and fields go by their `unicode.name_key`.
internal data Facts { values: Map<Text, List<Text>>, labels: Set<Text> }

// Only the fields in `tested_fields` are kept, so a large body costs nothing unless a rule reads
// it.
internal fn Facts.of(item: Item, tested_fields: Set<Text>) -> Facts {
  var values = Map<Text, List<Text>>()
  for (name, value) in item.fields {
    key = unicode.name_key(name)
    if tested_fields.has(key) { values.get_or_insert(key, []).push(fold(value)) }
  }

  Facts { values, labels: Set.of(item.labels.map(label => unicode.name_key(label))) }
}

fn fold(text: Str) -> Text {
  if text.is_ascii() { return text.lower_ascii() }
  unicode.nfc(unicode.fold_simple(unicode.nfd(text)))
}

// Returns the condition with its names and text in the form that Facts has, so that this is done
// once for all items. It also records the fields that the condition tests.
internal fn Condition.prepared(self, edit tested_fields: Set<Text>) -> Condition {
  match self {
    :always => :always
    :all_of(parts) => :all_of(prepared_parts(parts, edit tested_fields))
    :any_of(parts) => :any_of(prepared_parts(parts, edit tested_fields))
    :none_of(parts) => :none_of(prepared_parts(parts, edit tested_fields))
    :has_label(label) => :has_label(unicode.name_key(label))
    :field(name, field_test) => {
      key = unicode.name_key(name)
      tested_fields.add(key)
      :field(key, field_test.prepared())
    }
  }
}

fn prepared_parts(parts: [Condition], edit tested_fields: Set<Text>) -> List<Condition> {
  parts.map(part => part.prepared(edit tested_fields))
}

fn FieldTest.prepared(self) -> FieldTest {
  match self {
    :equals(text) => :equals(fold(text))
    :contains(text) => :contains(fold(text))
    :starts_with(text) => :starts_with(fold(text))
    :ends_with(text) => :ends_with(fold(text))
    :matches(pattern) => :matches(fold(pattern))
    :exists | :below(_) | :at_most(_) | :at_least(_) | :above(_) => self
  }
}

// The condition must have been prepared.
internal fn Condition.holds(self, facts: Facts) -> Bool fails NotANumber {
  match self {
    :always => true
    :all_of(parts) => not any_is(false, parts, facts)
    :any_of(parts) => any_is(true, parts, facts)
    :none_of(parts) => not any_is(true, parts, facts)
    :has_label(label) => facts.labels.has(label)
    :field(name, field_test) => {
      values = facts.values.get(name) else return false

      // Every value is tested, so that whether the rule fails doesn't depend on their order.
      var has_passed = false
      for value in values {
        passes = field_test.passes(value) else fail NotANumber { field: name }
        has_passed = has_passed or passes
      }

      has_passed
    }
  }
}

fn any_is(answer: Bool, parts: [Condition], facts: Facts) -> Bool fails NotANumber {
  for part in parts {
    if part.holds(facts) == answer { return true }
  }

  false
}

// Returns none if the test needs a number and the value isn't one.
fn FieldTest.passes(self, value: Str) -> Bool? {
  match self {
    :exists => true
    :equals(text) => value == text
    :contains(text) => value.contains(text)
    :starts_with(text) => value.starts_with(text)
    :ends_with(text) => value.ends_with(text)
    :matches(pattern) => glob.matches_wildcard(pattern, value)
    :below(limit) => (try to_number(value)) < limit
    :at_most(limit) => (try to_number(value)) <= limit
    :at_least(limit) => (try to_number(value)) >= limit
    :above(limit) => (try to_number(value)) > limit
  }
}

fn to_number(value: Str) -> F64? {
  number = try unicode.trim(value).to_float()
  if number.is_finite() { number } else { none }
}
