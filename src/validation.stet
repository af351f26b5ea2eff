// Refuses the slips in a rule set that could lose items, or make a plan ambiguous.

import ./conditions { Condition, FieldTest }
import ./folder_names { SlotLimit }
import ./meaning { mentions }
import ./mistakes { InvalidRules, Mistake }
import ./names { is_blank }
import ./pattern_syntax { has_stray_backslash, is_only_stars }
import ./rules { Branch, Rule, Step }
import ./spellings { Spellings, are_two_spellings, has_spelling, is_keyed, place_key }
import ./templates { parse_template }
import ./validity {
  are_sound, are_valid, branches_are_sound, branches_name_place, has_catch_all, is_only_groups,
  is_place, is_sound, lists_places, names_place, steps_are_sound, steps_have_catch_all,
}

// Returns the spellings of the default place and of the places in plain moves and copies. They're
// collected in the same pass, since that's how a second spelling is found.
internal fn validate_and_collect_spellings(default_place: Str, rules: [Rule]) -> Spellings
    fails InvalidRules {
  claim succeeds == are_valid(default_place, rules)
  claim if succeeds { lists_places(result, default_place, rules) }

  var spellings = Spellings(), names = Set<Text>()
  if is_blank(default_place) { fail :blank_default_place }
  spellings[place_key(default_place)] = default_place

  for position, rule in rules {
    invariant are_sound(rules[..position])
    invariant every name: Text {
      names.has(name) == any done in rules[..position] { done.name == name }
    }

    invariant every place: Text {
      has_spelling(spellings, place) == is_place(default_place, rules[..position], place)
    }

    validate_rule(rule, edit names, edit spellings) catch mistake {
      fail :in_rule(position, rule.name, mistake)
    }
  }

  spellings
}

internal fn validate_limit(max_slot_bytes: Int?) -> SlotLimit? fails InvalidRules {
  limit = max_slot_bytes else return none
  SlotLimit.of(limit) else fail :slot_limit_too_small(limit)
}

fn validate_rule(rule: Rule, edit names: Set<Text>, edit spellings: Spellings) fails Mistake {
  proved require is_keyed(spellings)

  if is_blank(rule.name) { fail :blank_rule_name }
  if not names.add(rule.name) { fail :repeated_rule_name }
  validate_condition(rule.when)
  validate_steps(rule.then, edit spellings)
  if has_discard(rule.then) {
    refuse_catch_all(rule.when)
    refuse_catch_all_branches(rule.then)
  }
}

fn validate_steps(steps: [Step], edit spellings: Spellings) fails Mistake {
  proved require is_keyed(spellings)
  claim is_keyed(spellings)
  claim if succeeds {
    steps_are_sound(steps) and every place: Text {
      has_spelling(spellings, place)
        == (has_spelling(old spellings, place) or names_place(steps, place))
    }
  }

  claim if fails mistake and steps_are_sound(steps) {
    mistake is :place_spelled_two_ways(a, b)
      and are_two_spellings(a, b)
      and (has_spelling(old spellings, a) or names_place(steps, a))
      and names_place(steps, b)
  }

  for at, step in steps {
    invariant is_keyed(spellings) and steps_are_sound(steps[..at])
    invariant every place: Text {
      has_spelling(spellings, place)
        == (has_spelling(old spellings, place) or names_place(steps[..at], place))
    }

    match step {
      :label(label) => if is_blank(label) { fail :blank_label }
      :move_to(place) | :copy_to(place) => {
        if is_blank(place) { fail :blank_place }
        first = spellings.get_or_insert(place_key(place), place)
        if first != place { fail :place_spelled_two_ways(first, place) }
      }
      :label_filled(template) | :move_to_filled(template) | :copy_to_filled(template) =>
        validate_template(template)
      :first_match(branches) => validate_branches(branches, edit spellings)
      :discard | :stop | :abort(_) => {}
    }
  }
}

fn validate_branches(branches: [Branch], edit spellings: Spellings) fails Mistake {
  proved require is_keyed(spellings)
  claim is_keyed(spellings)
  claim if succeeds {
    branches_are_sound(branches) and every place: Text {
      has_spelling(spellings, place)
        == (has_spelling(old spellings, place) or branches_name_place(branches, place))
    }
  }

  claim if fails mistake and branches_are_sound(branches) {
    mistake is :place_spelled_two_ways(a, b)
      and are_two_spellings(a, b)
      and (has_spelling(old spellings, a) or branches_name_place(branches, a))
      and branches_name_place(branches, b)
  }

  for at, branch in branches {
    invariant every place: Text {
      has_spelling(spellings, place)
        == (has_spelling(old spellings, place) or branches_name_place(branches[..at], place))
    }

    validate_condition(branch.when)
    validate_steps(branch.then, edit spellings)
  }
}

fn validate_template(template: Text) fails Mistake {
  _ = parse_template(template) catch slip { fail :bad_template(template, slip) }
}

fn validate_condition(condition: Condition) fails Mistake {
  claim succeeds == is_sound(condition)

  match condition {
    :always => {}
    :all_of([]) | :none_of([]) => fail :empty_group
    :all_of(parts) | :any_of(parts) | :none_of(parts) => for part in parts {
      validate_condition(part)
    }
    :has_label(label) => if is_blank(label) { fail :blank_label }
    :field(name, field_test) => {
      if is_blank(name) { fail :blank_field_name }
      validate_field_test(field_test)
    }
  }
}

fn validate_field_test(field_test: FieldTest) fails Mistake {
  match field_test {
    :exists | :equals(_) => {}
    :matches(pattern) => if has_stray_backslash(pattern) { fail :stray_backslash(pattern) }
    :contains(text) | :starts_with(text) | :ends_with(text) => if text.is_empty() {
      fail :empty_search_text
    }
    :below(limit) | :at_most(limit) | :at_least(limit) | :above(limit) => if limit.is_nan() {
      fail :limit_is_nan
    }
  }
}

fn has_discard(steps: [Step]) -> Bool {
  claim result == mentions(steps, :discard)

  for step in steps {
    if step is :discard { return true }
    :first_match(branches) = step else continue
    for branch in branches {
      if has_discard(branch.then) { return true }
    }
  }

  false
}

fn refuse_catch_all_branches(steps: [Step]) fails Mistake {
  claim fails == steps_have_catch_all(steps)

  for step in steps {
    :first_match(branches) = step else continue
    for branch in branches {
      refuse_catch_all(branch.when)
      refuse_catch_all_branches(branch.then)
    }
  }
}

fn refuse_catch_all(condition: Condition) fails Mistake {
  claim fails == has_catch_all(condition)

  match contents_of(condition) {
    :empty_none_of => fail :discard_with_empty_none_of
    :only_stars => fail :discard_with_only_stars
    :only_groups | :some_test => {}
  }
}

// The first catch-all in a condition, or if it has none, whether it has anything but groups.
type Contents = empty_none_of | only_stars | only_groups | some_test

// A group's contents follow from its parts', so deeply nested groups are read just once.
fn contents_of(condition: Condition) -> Contents {
  claim (result is :empty_none_of | :only_stars) == has_catch_all(condition)
  claim if result is :only_groups | :some_test {
    (result is :only_groups) == is_only_groups(condition)
  }

  match condition {
    :all_of(parts) | :any_of(parts) | :none_of(parts) => {
      var has_test = false
      for part in parts {
        contents = contents_of(part)
        if contents is :empty_none_of | :only_stars { return contents }
        if contents is :some_test { has_test = true }
      }

      if has_test {
        :some_test
      } else if condition is :none_of(_) {
        :empty_none_of
      } else {
        :only_groups
      }
    }
    :field(_, :matches(pattern)) if is_only_stars(pattern) => :only_stars
    :always | :has_label(_) | :field(_, _) => :some_test
  }
}
