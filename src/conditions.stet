// The conditions that rules test an item with.

import unicode
import ./facts { Facts }
import ./letters { contains, ends_with, starts_with }
import ./meaning {
  answer_of, is_match, is_untestable, spec_field_holds, spec_fold, spec_label_key, spec_name_key,
}
import ./names { label_key }
import ./patterns { matches }
import ./values { fold, to_number }

// A group is tested from left to right, and only until its answer is known.
pub type Condition =
  | always
  | all_of(List<Condition>)
  | any_of(List<Condition>)
  | none_of(List<Condition>)
  | has_label(Text)         // The item came with this label, or an earlier step added it.
  | field(Text, FieldTest)  // Some value of this field passes. A missing field has no values.

// Text is compared whatever its case, and however its accents are encoded.
pub type FieldTest =
  | exists
  | equals(Text)
  | contains(Text)
  | starts_with(Text)
  | ends_with(Text)
  | matches(Text)  // In this pattern, * is any text, ? is one character and \ escapes.
  | below(F64)
  | at_most(F64)
  | at_least(F64)
  | above(F64)

internal data NotANumber { field: Text }

// Returns the condition with its names and text in the form that Facts has, so that this is done
// once for all items. It also records the fields that the condition tests.
internal fn Condition.prepared(self, edit tested_fields: Set<Text>) -> Condition {
  claim result.stands_for(self, tested_fields) and tested_fields.has_all(old tested_fields)

  match self {
    :always => :always
    :all_of(parts) => :all_of(prepared_parts(parts, edit tested_fields))
    :any_of(parts) => :any_of(prepared_parts(parts, edit tested_fields))
    :none_of(parts) => :none_of(prepared_parts(parts, edit tested_fields))
    :has_label(label) => :has_label(label_key(label))
    :field(name, field_test) => {
      key = unicode.name_key(name)
      tested_fields.add(key)
      :field(key, field_test.prepared())
    }
  }
}

fn prepared_parts(parts: [Condition], edit tested_fields: Set<Text>) -> List<Condition> {
  claim parts_stand_for(result, parts, tested_fields) and tested_fields.has_all(old tested_fields)

  var prepared = List<Condition>()
  for part in parts { prepared.push(part.prepared(edit tested_fields)) }
  prepared
}

fn FieldTest.prepared(self) -> FieldTest {
  claim result.stands_for(self)

  match self {
    :equals(text) => :equals(fold(text))
    :contains(text) => :contains(fold(text))
    :starts_with(text) => :starts_with(fold(text))
    :ends_with(text) => :ends_with(fold(text))
    :matches(pattern) => :matches(fold(pattern))
    :exists | :below(_) | :at_most(_) | :at_least(_) | :above(_) => self
  }
}

// The condition must have been prepared.
internal fn Condition.holds(self, facts: Facts) -> Bool fails NotANumber {
  claim every written: Condition {
    if @stands_for(written, facts.kept_fields.tested) {
      if succeeds { facts.seen.spec_holds(written) == answer_of(result) }
        and if fails NotANumber { field } { facts.seen.spec_holds(written) == :not_a_number(field) }
    }
  }

  match self {
    :always => true
    :all_of(parts) => not any_is(false, parts, facts)
    :any_of(parts) => any_is(true, parts, facts)
    :none_of(parts) => not any_is(true, parts, facts)
    :has_label(label) => facts.labels.has(label)
    :field(name, field_test) => field_holds(name, field_test, facts)
  }
}

fn field_holds(name: Text, field_test: FieldTest, facts: Facts) -> Bool fails NotANumber {
  claim every written: FieldTest {
    if field_test.stands_for(written) and facts.kept_fields.tested.has(name) {
      expected = spec_field_holds(facts.seen.item, name, written)
      if succeeds { expected == answer_of(result) }
        and if fails NotANumber { field } { expected == :not_a_number(field) }
    }
  }

  values = facts.values.get(name) else return false

  // Every value is tested, so that whether the rule fails doesn't depend on their order.
  var has_passed = false
  for at, value in values {
    invariant every written: FieldTest {
      if field_test.stands_for(written) {
        (every done in values[..at] { not is_untestable(written, done) })
          and has_passed == any done in values[..at] { is_match(written, done) }
      }
    }

    passes = field_test.passes(value) else fail NotANumber { field: name }
    has_passed = has_passed or passes
  }

  has_passed
}

fn any_is(answer: Bool, parts: [Condition], facts: Facts) -> Bool fails NotANumber {
  claim every written: List<Condition> {
    if parts_stand_for(parts, written, facts.kept_fields.tested) {
      expected = facts.seen.spec_any_is(answer_of(answer), written, 0)
      if succeeds { expected == answer_of(result) }
        and if fails NotANumber { field } { expected == :not_a_number(field) }
    }
  }

  for at, part in parts {
    invariant every written: List<Condition> {
      if parts_stand_for(parts, written, facts.kept_fields.tested) {
        facts.seen.spec_any_is(answer_of(answer), written, at)
          == facts.seen.spec_any_is(answer_of(answer), written, 0)
      }
    }

    if part.holds(facts) == answer { return true }
  }

  false
}

// Returns none if the test needs a number and the value isn't one.
fn FieldTest.passes(self, value: Str) -> Bool? {
  claim every written: FieldTest {
    if @stands_for(written) {
      (result is none) == is_untestable(written, value)
        and (result == true) == is_match(written, value)
    }
  }

  match self {
    :exists => true
    :equals(text) => value == text
    :contains(text) => letters.contains(value, text)
    :starts_with(text) => letters.starts_with(value, text)
    :ends_with(text) => letters.ends_with(value, text)
    :matches(pattern) => patterns.matches(value, pattern)
    :below(limit) => (try to_number(value)) < limit
    :at_most(limit) => (try to_number(value)) <= limit
    :at_least(limit) => (try to_number(value)) >= limit
    :above(limit) => (try to_number(value)) > limit
  }
}

// These definitions say how prepared conditions relate to the written ones.

// This is the prepared form of the written condition, and it tests no other fields than these.
internal spec fn Condition.stands_for(self, written: Condition, fields: Set<Text>) -> Bool {
  match written {
    :always => self is :always
    :all_of(given) => self is :all_of(parts) and parts_stand_for(parts, given, fields)
    :any_of(given) => self is :any_of(parts) and parts_stand_for(parts, given, fields)
    :none_of(given) => self is :none_of(parts) and parts_stand_for(parts, given, fields)
    :has_label(label) => self is :has_label(key) and key == spec_label_key(label)
    :field(name, given) => self is :field(key, field_test)
      and key == spec_name_key(name)
      and fields.has(key)
      and field_test.stands_for(given)
  }
}

spec fn FieldTest.stands_for(self, written: FieldTest) -> Bool {
  opaque
  match written {
    :equals(text) => self == :equals(spec_fold(text))
    :contains(text) => self == :contains(spec_fold(text))
    :starts_with(text) => self == :starts_with(spec_fold(text))
    :ends_with(text) => self == :ends_with(spec_fold(text))
    :matches(pattern) => self == :matches(spec_fold(pattern))
    else => identical(self, written)
  }
}

spec fn parts_stand_for(parts: [Condition], written: [Condition], fields: Set<Text>) -> Bool {
  parts.size == written.size and every at, one in written { parts[at].stands_for(one, fields) }
}

// A prepared condition stays right while later ones add to the fields that are tested.
proof fn allows_more_fields(
  prepared: Condition,
  written: Condition,
  few: Set<Text>,
  more: Set<Text>,
) {
  about prepared.stands_for(written, few), more.has_all(few)

  require prepared.stands_for(written, few), more.has_all(few)

  claim prepared.stands_for(written, more)

  if written is :all_of(given) | :any_of(given) | :none_of(given)
      and prepared is :all_of(parts) | :any_of(parts) | :none_of(parts) {
    prove every at, one in given { parts[at].stands_for(one, more) } by {
      allows_more_fields(parts[at], one, few, more)
    }
  }
}
