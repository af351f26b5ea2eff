// Refuses the slips in a rule set that could lose items, or make a plan ambiguous.

import ./conditions { Condition, FieldTest }
import ./meaning { mentions }
import ./names { is_blank, is_invisible }
import ./places { SlotLimit, min_slot_limit, place_key }
import ./rules { Branch, Rule, Step }
import ./spellings { Spellings }
import ./templates { TemplateSlip, parse_template }

// `position` is that of the rule in its set, counting from 0.
pub type InvalidRules =
  | blank_default_place
  | in_rule(position: Size, name: Text, mistake: Mistake)
  | slot_limit_too_small(Int)

pub type Mistake =
  // A plan couldn't say which rule asked for an action.
  | blank_rule_name
  | repeated_rule_name
  // These are what an unfinished form sends, and they'd send items nowhere or catch every item.
  | blank_place
  | blank_label
  | blank_field_name
  | empty_group
  | empty_search_text
  | limit_is_nan
  // An empty allow list and an empty search box. A rule that has no discard may have these.
  | discard_with_empty_none_of
  | discard_with_only_stars
  // Storage that takes them for one would get the item twice, and other storage needs both
  // deliveries.
  | place_spelled_two_ways(Text, Text)
  | bad_template(Text, TemplateSlip)
  // The pattern, such as C:\Users\*, would never match the path that it seems to name.
  | stray_backslash(Text)

InvalidRules is Shown {
  fn text(self) -> Text {
    match self {
      :blank_default_place => "the default place is blank"
      :in_rule(position, name, mistake) => "rules[{position}] (\"{name}\") {describe(mistake)}"
      :slot_limit_too_small(limit) =>
        "max_slot_bytes is {limit}, and a limit under {min_slot_limit} is too small"
    }
  }
}

fn describe(mistake: Mistake) -> Text {
  match mistake {
    :blank_rule_name => "has no name"
    :repeated_rule_name => "has the same name as an earlier rule"
    :blank_place => "names a blank place"
    :blank_label => "names a blank label"
    :blank_field_name => "names a blank field"
    :empty_group => "has an empty all_of or none_of, which every item would pass"
    :empty_search_text => "looks for empty text, which every value would pass"
    :limit_is_nan => "compares a field with NaN"
    :discard_with_empty_none_of =>
      "has a discard, and a none_of with only empty lists in it, which could catch every item"
    :discard_with_only_stars =>
      "has a discard, and a pattern of only stars, which every value would pass"
    :place_spelled_two_ways(first, second) =>
      "spells the place \"{first}\" as \"{second}\": {describe_difference(first, second)}"
    :bad_template(template, slip) => "has {slip} in the template \"{template}\""
    :stray_backslash(pattern) =>
      "has a backslash that escapes nothing in the pattern \"{pattern}\". "
        + "Write two backslashes for a real one"
  }
}

// Two spellings may look exactly alike, so this gives the codes of the characters.
fn describe_difference(first: Str, second: Str) -> Text {
  at = first.common_prefix(second).size
  "the first {describe_position(first, at)} where the second {describe_position(second, at)}"
}

fn describe_position(spelling: Str, at: Size) -> Text {
  (c, _) = spelling.bytes.decode_char(at) else return "ends"
  "has U+{Int(c).hex(4).upper_ascii()}"
}

// Returns the spellings of the default place and of the places in plain moves and copies.
internal fn validate(default_place: Str, rules: [Rule]) -> Spellings fails InvalidRules {
  claim if succeeds {
    every i, rule in rules {
      every j in 0..i { rules[j].name != rule.name }
    }
  }

  claim succeeds == are_valid(default_place, rules)
  claim if succeeds { lists_places(result, default_place, rules) }

  var spellings = Spellings(), names = Set<Text>()
  if is_blank(default_place) { fail :blank_default_place }
  spellings[place_key(default_place)] = default_place

  for position, rule in rules {
    invariant are_sound(rules[..position])
    invariant every name: Text {
      names.has(name) == any done in rules[..position] { done.name == name }
    }

    invariant every place: Text {
      has_spelling(spellings, place) == is_place(default_place, rules[..position], place)
    }

    validate_rule(rule, edit names, edit spellings) catch mistake {
      fail :in_rule(position, rule.name, mistake)
    }
  }

  spellings
}

internal fn validate_limit(max_slot_bytes: Int?) -> SlotLimit? fails InvalidRules {
  limit = max_slot_bytes else return none
  SlotLimit.of(limit) else fail :slot_limit_too_small(limit)
}

fn validate_rule(rule: Rule, edit names: Set<Text>, edit spellings: Spellings) fails Mistake {
  proved require is_keyed(spellings)

  if is_blank(rule.name) { fail :blank_rule_name }
  if not names.add(rule.name) { fail :repeated_rule_name }
  validate_condition(rule.when)
  validate_steps(rule.then, edit spellings)
  if has_discard(rule.then) {
    _ = refuse_catch_all(rule.when)
    refuse_catch_all_branches(rule.then)
  }
}

fn validate_steps(steps: [Step], edit spellings: Spellings) fails Mistake {
  proved require is_keyed(spellings)
  claim is_keyed(spellings)
  claim if succeeds {
    steps_are_sound(steps) and every place: Text {
      has_spelling(spellings, place)
        == (has_spelling(old spellings, place) or names_place(steps, place))
    }
  }

  claim if fails mistake and steps_are_sound(steps) {
    mistake is :place_spelled_two_ways(a, b)
      and are_two_spellings(a, b)
      and (has_spelling(old spellings, a) or names_place(steps, a))
      and names_place(steps, b)
  }

  for at, step in steps {
    invariant is_keyed(spellings) and steps_are_sound(steps[..at])
    invariant every place: Text {
      has_spelling(spellings, place)
        == (has_spelling(old spellings, place) or names_place(steps[..at], place))
    }

    match step {
      :label(label) => if is_blank(label) { fail :blank_label }
      :move_to(place) | :copy_to(place) => {
        if is_blank(place) { fail :blank_place }
        first = spellings.get_or_insert(place_key(place), place)
        if first != place { fail :place_spelled_two_ways(first, place) }
      }
      :label_filled(template) | :move_to_filled(template) | :copy_to_filled(template) =>
        validate_template(template)
      :first_match(branches) => validate_branches(branches, edit spellings)
      :discard | :stop | :abort(_) => {}
    }
  }
}

fn validate_branches(branches: [Branch], edit spellings: Spellings) fails Mistake {
  proved require is_keyed(spellings)
  claim is_keyed(spellings)
  claim if succeeds {
    branches_are_sound(branches) and every place: Text {
      has_spelling(spellings, place)
        == (has_spelling(old spellings, place) or branches_name_place(branches, place))
    }
  }

  claim if fails mistake and branches_are_sound(branches) {
    mistake is :place_spelled_two_ways(a, b)
      and are_two_spellings(a, b)
      and (has_spelling(old spellings, a) or branches_name_place(branches, a))
      and branches_name_place(branches, b)
  }

  for at, branch in branches {
    invariant every place: Text {
      has_spelling(spellings, place)
        == (has_spelling(old spellings, place) or branches_name_place(branches[..at], place))
    }

    validate_condition(branch.when)
    validate_steps(branch.then, edit spellings)
  }
}

fn validate_template(template: Text) fails Mistake {
  _ = parse_template(template) catch slip { fail :bad_template(template, slip) }
}

fn validate_condition(condition: Condition) fails Mistake {
  claim succeeds == is_sound(condition)

  match condition {
    :always => {}
    :all_of([]) | :none_of([]) => fail :empty_group
    :all_of(parts) | :any_of(parts) | :none_of(parts) => for part in parts {
      validate_condition(part)
    }
    :has_label(label) => if is_blank(label) { fail :blank_label }
    :field(name, field_test) => {
      if is_blank(name) { fail :blank_field_name }
      validate_field_test(field_test)
    }
  }
}

fn validate_field_test(field_test: FieldTest) fails Mistake {
  match field_test {
    :exists | :equals(_) => {}
    :matches(pattern) => if has_stray_backslash(pattern) { fail :stray_backslash(pattern) }
    :contains(text) | :starts_with(text) | :ends_with(text) => if text.is_empty() {
      fail :empty_search_text
    }
    :below(limit) | :at_most(limit) | :at_least(limit) | :above(limit) => if limit.is_nan() {
      fail :limit_is_nan
    }
  }
}

fn has_stray_backslash(pattern: Str) -> Bool {
  claim result == not escapes_only_specials(pattern)

  var is_in_escape = false
  for byte in pattern.bytes {
    if is_in_escape and byte is not '*' | '?' | '\\' { return true }
    is_in_escape = byte == '\\' and not is_in_escape
  }

  is_in_escape
}

fn has_discard(steps: [Step]) -> Bool {
  claim result == mentions(steps, :discard)

  for step in steps {
    if step is :discard { return true }
    :first_match(branches) = step else continue
    for branch in branches {
      if has_discard(branch.then) { return true }
    }
  }

  false
}

fn refuse_catch_all_branches(steps: [Step]) fails Mistake {
  claim fails == steps_have_catch_all(steps)

  for step in steps {
    :first_match(branches) = step else continue
    for branch in branches {
      _ = refuse_catch_all(branch.when)
      refuse_catch_all_branches(branch.then)
    }
  }
}

// Returns whether the condition has only groups in it, so that nested groups are read just once.
fn refuse_catch_all(condition: Condition) -> Bool fails Mistake {
  claim fails == has_catch_all(condition)
  claim if succeeds { result == is_only_groups(condition) }

  match condition {
    :all_of(parts) | :any_of(parts) | :none_of(parts) => {
      var has_only_groups = true
      for part in parts {
        if not refuse_catch_all(part) { has_only_groups = false }
      }

      if has_only_groups and condition is :none_of(_) { fail :discard_with_empty_none_of }
      has_only_groups
    }
    :field(_, :matches(pattern)) if is_only_stars(pattern) => fail :discard_with_only_stars
    :always | :has_label(_) | :field(_, _) => false
  }
}

fn is_only_stars(pattern: Str) -> Bool {
  not pattern.is_empty() and pattern.bytes.all(byte => byte == '*')
}

// What a valid rule set is, for the claims. It's kept apart from the code that it checks.

internal spec fn are_valid(default_place: Text, rules: [Rule]) -> Bool {
  has_text(default_place) and are_sound(rules) and every a: Text {
    every b: Text {
      if is_place(default_place, rules, a) and is_place(default_place, rules, b) {
        not are_two_spellings(a, b)
      }
    }
  }
}

internal spec fn is_valid_limit(max_slot_bytes: Int?) -> Bool {
  if max_slot_bytes is some(limit) { limit >= 4 }
}

spec fn are_sound(rules: [Rule]) -> Bool {
  every i, rule in rules {
    has_text(rule.name)
      and is_sound(rule.when)
      and steps_are_sound(rule.then)
      and not discards_by_slip(rule)
      and every j in 0..i { rules[j].name != rule.name }
  }
}

spec fn steps_are_sound(steps: [Step]) -> Bool {
  every step in steps {
    match step {
      :label(label) => has_text(label)
      :move_to(place) | :copy_to(place) => has_text(place)
      :label_filled(template) | :move_to_filled(template) | :copy_to_filled(template) =>
        parse_template(template) returns _
      :first_match(branches) => branches_are_sound(branches)
      :discard | :stop | :abort(_) => true
    }
  }
}

spec fn branches_are_sound(branches: [Branch]) -> Bool {
  every branch in branches { is_sound(branch.when) and steps_are_sound(branch.then) }
}

spec fn is_sound(condition: Condition) -> Bool {
  match condition {
    :always => true
    :any_of(parts) => every part in parts { is_sound(part) }
    :all_of(parts) | :none_of(parts) => parts.size > 0 and every part in parts { is_sound(part) }
    :has_label(name) | :field(name, :exists | :equals(_)) => has_text(name)
    :field(name, :matches(pattern)) => has_text(name) and escapes_only_specials(pattern)
    :field(name, :contains(text) | :starts_with(text) | :ends_with(text)) =>
      has_text(name) and text != ""
    :field(name, :below(limit) | :at_most(limit) | :at_least(limit) | :above(limit)) =>
      has_text(name) and not limit.is_nan()
  }
}

// A backslash escapes only a character that needs it, and never the pattern's end.
spec fn escapes_only_specials(pattern: [u8]) -> Bool {
  every at in 0..=pattern.size {
    if is_escaped(pattern, at) { at < pattern.size and pattern[at] is '*' | '?' | '\\' }
  }
}

spec fn is_escaped(pattern: [u8], at: Int) -> Bool {
  0 < at <= pattern.size and pattern[at - 1] == '\\' and not is_escaped(pattern, at - 1)
}

spec fn discards_by_slip(rule: Rule) -> Bool {
  mentions(rule.then, :discard) and (has_catch_all(rule.when) or steps_have_catch_all(rule.then))
}

spec fn steps_have_catch_all(steps: [Step]) -> Bool {
  any step in steps {
    step is :first_match(branches) and any branch in branches {
      has_catch_all(branch.when) or steps_have_catch_all(branch.then)
    }
  }
}

spec fn has_catch_all(condition: Condition) -> Bool {
  match condition {
    :none_of(_) if is_only_groups(condition) => true
    :all_of(parts) | :any_of(parts) | :none_of(parts) => any part in parts { has_catch_all(part) }
    :field(_, :matches(pattern)) => pattern != "" and every byte in pattern.bytes { byte == '*' }
    :always | :has_label(_) | :field(_, _) => false
  }
}

spec fn is_only_groups(condition: Condition) -> Bool {
  condition is :all_of(parts) | :any_of(parts) | :none_of(parts)
    and every part in parts { is_only_groups(part) }
}

// The name or the place isn't blank.
spec fn has_text(name: Text) -> Bool {
  any c in name.chars { not c.is_space() and not is_invisible(c) }
}

internal spec fn are_two_spellings(a: Text, b: Text) -> Bool {
  a != b and key_of_place(a) == key_of_place(b)
}

// A proof allows that building the key may run out of memory. This has a value even then.
internal spec fn key_of_place(place: Text) -> Text {
  if place_key(place) returns _ { place_key(place) } else { place }
}

spec fn is_place(default_place: Text, rules: [Rule], place: Text) -> Bool {
  place == default_place or any rule in rules { names_place(rule.then, place) }
}

spec fn names_place(steps: [Step], place: Text) -> Bool {
  mentions(steps, :move_to(place)) or mentions(steps, :copy_to(place))
}

spec fn branches_name_place(branches: [Branch], place: Text) -> Bool {
  any branch in branches { names_place(branch.then, place) }
}

internal spec fn is_keyed(spellings: Spellings) -> Bool {
  every key, place in spellings { key == key_of_place(place) }
}

internal spec fn has_spelling(spellings: Spellings, place: Text) -> Bool {
  spellings.get(key_of_place(place)) == place
}

// The Map has the default place and the places of plain steps, each under its key, and no others.
internal spec fn lists_places(spellings: Spellings, default_place: Text, rules: [Rule]) -> Bool {
  is_keyed(spellings) and every place: Text {
    has_spelling(spellings, place) == is_place(default_place, rules, place)
  }
}
