// Refuses the slips in a rule set that could lose items, or make a plan ambiguous.

import unicode
import ./conditions { Condition, FieldTest }
import ./rules { Rule, Step }

// `position` is that of the rule in its set, counting from 0.
pub type InvalidRules = blank_default_place | in_rule(position: Size, name: Text, mistake: Mistake)

pub type Mistake =
  // A plan couldn't say which rule asked for an action.
  | blank_rule_name
  | repeated_rule_name
  // These are what an unfinished form sends, and they'd send items nowhere or catch every item.
  | blank_place
  | blank_label
  | blank_field_name
  | empty_group
  | empty_search_text
  | limit_is_nan
  // Storage that ignores case would get the item twice, and other storage needs both deliveries.
  | place_spelled_two_ways(Text, Text)

InvalidRules is Shown {
  fn text(self) -> Text {
    match self {
      :blank_default_place => "the default place is blank"
      :in_rule(position, name, mistake) => "rules[{position}] (\"{name}\") {describe(mistake)}"
    }
  }
}

fn describe(mistake: Mistake) -> Text {
  match mistake {
    :blank_rule_name => "has no name"
    :repeated_rule_name => "has the same name as an earlier rule"
    :blank_place => "names a blank place"
    :blank_label => "names a blank label"
    :blank_field_name => "names a blank field"
    :empty_group => "has an empty all_of or none_of, which every item would pass"
    :empty_search_text => "looks for empty text, which every value would pass"
    :limit_is_nan => "compares a field with NaN"
    :place_spelled_two_ways(first, second) => "spells the place \"{first}\" as \"{second}\""
  }
}

// How each place was first spelled, by its `unicode.name_key`.
type Spellings = Map<Text, Text>

internal fn validate(default_place: Str, rules: [Rule]) fails InvalidRules {
  claim if succeeds {
    every i, rule in rules {
      every j in 0..i { rules[j].name != rule.name }
    }
  }

  var spellings = Spellings(), names = Set<Text>()
  if is_blank(default_place) { fail :blank_default_place }
  spellings[unicode.name_key(default_place)] = default_place

  for position, rule in rules {
    validate_rule(rule, edit names, edit spellings) catch mistake {
      fail :in_rule(position, rule.name, mistake)
    }
  }
}

fn validate_rule(rule: Rule, edit names: Set<Text>, edit spellings: Spellings) fails Mistake {
  if is_blank(rule.name) { fail :blank_rule_name }
  if not names.add(rule.name) { fail :repeated_rule_name }
  validate_condition(rule.when)
  validate_steps(rule.then, edit spellings)
}

fn validate_steps(steps: [Step], edit spellings: Spellings) fails Mistake {
  for step in steps {
    match step {
      :label(label) => if is_blank(label) { fail :blank_label }
      :move_to(place) | :copy_to(place) => {
        if is_blank(place) { fail :blank_place }
        first = spellings.get_or_insert(unicode.name_key(place), place)
        if first != place { fail :place_spelled_two_ways(first, place) }
      }
      :first_match(branches) => for branch in branches {
        validate_condition(branch.when)
        validate_steps(branch.then, edit spellings)
      }
      :discard | :stop | :abort(_) => {}
    }
  }
}

fn validate_condition(condition: Condition) fails Mistake {
  match condition {
    :always => {}
    :all_of([]) | :none_of([]) => fail :empty_group
    :all_of(parts) | :any_of(parts) | :none_of(parts) => for part in parts {
      validate_condition(part)
    }
    :has_label(label) => if is_blank(label) { fail :blank_label }
    :field(name, field_test) => {
      if is_blank(name) { fail :blank_field_name }
      validate_field_test(field_test)
    }
  }
}

fn validate_field_test(field_test: FieldTest) fails Mistake {
  match field_test {
    :exists | :equals(_) | :matches(_) => {}
    :contains(text) | :starts_with(text) | :ends_with(text) => if text.is_empty() {
      fail :empty_search_text
    }
    :below(limit) | :at_most(limit) | :at_least(limit) | :above(limit) => if limit.is_nan() {
      fail :limit_is_nan
    }
  }
}

fn is_blank(name: Str) -> Bool { unicode.trim(name).is_empty() }
