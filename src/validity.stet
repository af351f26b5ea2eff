// What a valid rule set is, for the claims. It's kept apart from validation.stet, which it checks.

import ./conditions { Condition }
import ./meaning { mentions }
import ./names { is_invisible }
import ./rules { Branch, Rule, Step }
import ./spellings { Spellings, are_two_spellings, has_spelling, is_keyed }
import ./templates { parse_template }

internal spec fn are_valid(default_place: Text, rules: [Rule]) -> Bool {
  not spec_is_blank(default_place) and are_sound(rules) and every a: Text {
    every b: Text {
      if is_place(default_place, rules, a) and is_place(default_place, rules, b) {
        not are_two_spellings(a, b)
      }
    }
  }
}

internal spec fn is_valid_limit(max_slot_bytes: Int?) -> Bool {
  if max_slot_bytes is some(limit) { limit >= 4 }
}

internal spec fn are_sound(rules: [Rule]) -> Bool {
  every i, rule in rules {
    not spec_is_blank(rule.name)
      and is_sound(rule.when)
      and steps_are_sound(rule.then)
      and not discards_by_slip(rule)
      and every j in 0..i { rules[j].name != rule.name }
  }
}

internal spec fn steps_are_sound(steps: [Step]) -> Bool {
  every step in steps {
    match step {
      :label(label) => not spec_is_blank(label)
      :move_to(place) | :copy_to(place) => not spec_is_blank(place)
      :label_filled(template) | :move_to_filled(template) | :copy_to_filled(template) =>
        parse_template(template) returns _
      :first_match(branches) => branches_are_sound(branches)
      :discard | :stop | :abort(_) => true
    }
  }
}

internal spec fn branches_are_sound(branches: [Branch]) -> Bool {
  every branch in branches { is_sound(branch.when) and steps_are_sound(branch.then) }
}

internal spec fn is_sound(condition: Condition) -> Bool {
  match condition {
    :always => true
    :any_of(parts) => every part in parts { is_sound(part) }
    :all_of(parts) | :none_of(parts) => parts.size > 0 and every part in parts { is_sound(part) }
    :has_label(name) | :field(name, :exists | :equals(_)) => not spec_is_blank(name)
    :field(name, :matches(pattern)) =>
      not spec_is_blank(name) and not spec_has_stray_backslash(pattern)
    :field(name, :contains(text) | :starts_with(text) | :ends_with(text)) =>
      not spec_is_blank(name) and text != ""
    :field(name, :below(limit) | :at_most(limit) | :at_least(limit) | :above(limit)) =>
      not spec_is_blank(name) and not limit.is_nan()
  }
}

// A backslash escapes the pattern's end, or a character that doesn't need it.
internal spec fn spec_has_stray_backslash(pattern: [u8]) -> Bool {
  any at in 0..=pattern.size {
    is_escaped(pattern, at) and (at == pattern.size or pattern[at] is not '*' | '?' | '\\')
  }
}

spec fn is_escaped(pattern: [u8], at: Int) -> Bool {
  0 < at <= pattern.size and pattern[at - 1] == '\\' and not is_escaped(pattern, at - 1)
}

spec fn discards_by_slip(rule: Rule) -> Bool {
  mentions(rule.then, :discard) and (has_catch_all(rule.when) or steps_have_catch_all(rule.then))
}

internal spec fn steps_have_catch_all(steps: [Step]) -> Bool {
  any step in steps {
    step is :first_match(branches) and any branch in branches {
      has_catch_all(branch.when) or steps_have_catch_all(branch.then)
    }
  }
}

internal spec fn has_catch_all(condition: Condition) -> Bool {
  match condition {
    :none_of(_) if is_only_groups(condition) => true
    :all_of(parts) | :any_of(parts) | :none_of(parts) => any part in parts { has_catch_all(part) }
    :field(_, :matches(pattern)) => pattern != "" and every byte in pattern.bytes { byte == '*' }
    :always | :has_label(_) | :field(_, _) => false
  }
}

internal spec fn is_only_groups(condition: Condition) -> Bool {
  condition is :all_of(parts) | :any_of(parts) | :none_of(parts)
    and every part in parts { is_only_groups(part) }
}

spec fn spec_is_blank(name: Text) -> Bool {
  every c in name.chars { c.is_space() or is_invisible(c) }
}

internal spec fn is_place(default_place: Text, rules: [Rule], place: Text) -> Bool {
  place == default_place or any rule in rules { names_place(rule.then, place) }
}

internal spec fn names_place(steps: [Step], place: Text) -> Bool {
  mentions(steps, :move_to(place)) or mentions(steps, :copy_to(place))
}

internal spec fn branches_name_place(branches: [Branch], place: Text) -> Bool {
  any branch in branches { names_place(branch.then, place) }
}

// The Map has the default place and the places of plain steps, each under its key, and no others.
internal spec fn lists_places(spellings: Spellings, default_place: Text, rules: [Rule]) -> Bool {
  is_keyed(spellings) and every place: Text {
    has_spelling(spellings, place) == is_place(default_place, rules, place)
  }
}
