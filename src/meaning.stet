// What rules mean, as the user wrote them. The claims compare the code with these definitions, so
// they're kept apart from it, and know nothing of prepared rules or of Facts.

import glob
import unicode
import ./conditions { Condition, FieldTest, Item, fold, to_number }

// What a condition looks at: an item, and the `unicode.name_key` of each label added so far.
internal spec data Seen { item: Item, added_keys: List<Text> = [] }

internal spec type Answer = yes | no | not_a_number(Text)

internal spec fn answer_of(is_yes: Bool) -> Answer {
  if is_yes { :yes } else { :no }
}

internal spec fn Seen.has_label(self, key: Text) -> Bool {
  @added_keys.has(key) or any label in @item.labels { key_of(label) == key }
}

internal spec fn Seen.with_label(self, label: Text) -> Seen {
  Seen { item: @item, added_keys: @added_keys + [key_of(label)] }
}

internal spec fn Seen.answer(self, condition: Condition) -> Answer {
  match condition {
    :always => :yes
    :all_of(parts) => opposite(@is_any(:no, parts, 0))
    :any_of(parts) => @is_any(:yes, parts, 0)
    :none_of(parts) => opposite(@is_any(:yes, parts, 0))
    :has_label(wanted) => answer_of(@has_label(key_of(wanted)))
    :field(name, field_test) => field_answer(@item, key_of(name), field_test)
  }
}

// Whether a part at `at` or later has this answer. Those after the first that does aren't tested.
internal spec fn Seen.is_any(self, wanted: Answer, parts: [Condition], at: Int) -> Answer {
  if not 0 <= at < parts.size { return :no }
  answer = @answer(parts[at])
  if answer is :not_a_number(_) { return answer }
  if answer == wanted { :yes } else { @is_any(wanted, parts, at + 1) }
}

spec fn opposite(answer: Answer) -> Answer {
  match answer {
    :yes => :no
    :no => :yes
    :not_a_number(_) => answer
  }
}

internal spec fn field_answer(item: Item, key: Text, field_test: FieldTest) -> Answer {
  has_bad_value = any field in item.fields {
    key_of(field.0) == key and is_untestable(field_test, folded(field.1))
  }

  if has_bad_value { return :not_a_number(key) }

  answer_of(any field in item.fields {
    key_of(field.0) == key and is_match(field_test, folded(field.1))
  })
}

// In these two, the value has been folded.
internal spec fn is_untestable(field_test: FieldTest, value: Str) -> Bool {
  field_test is :below(_) | :at_most(_) | :at_least(_) | :above(_) and to_number(value) is none
}

internal spec fn is_match(field_test: FieldTest, value: Str) -> Bool {
  match field_test {
    :exists => true
    :equals(text) => value == folded(text)
    :contains(text) => value.contains(folded(text))
    :starts_with(text) => value.starts_with(folded(text))
    :ends_with(text) => value.ends_with(folded(text))
    :matches(pattern) => fits_pattern(value, folded(pattern))
    :below(limit) => to_number(value) is some(number) and number < limit
    :at_most(limit) => to_number(value) is some(number) and number <= limit
    :at_least(limit) => to_number(value) is some(number) and number >= limit
    :above(limit) => to_number(value) is some(number) and number > limit
  }
}

// A proof allows that building text may run out of memory. These have a value even then.

internal spec fn key_of(name: Text) -> Text {
  if unicode.name_key(name) returns _ { unicode.name_key(name) } else { name }
}

internal spec fn folded(text: Text) -> Text {
  if fold(text) returns _ { fold(text) } else { text }
}

spec fn fits_pattern(value: Str, pattern: Str) -> Bool {
  glob.matches_wildcard(pattern, value) returns _ and glob.matches_wildcard(pattern, value)
}
