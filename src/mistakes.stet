// Why a rule set is refused, and the words that say so.

import ./folder_names { min_slot_limit }
import ./templates { TemplateSlip }

// `position` is that of the rule in its set, counting from 0.
pub type InvalidRules =
  | blank_default_place
  | in_rule(position: Size, name: Text, mistake: Mistake)
  | slot_limit_too_small(Int)

pub type Mistake =
  // A plan couldn't say which rule asked for an action.
  | blank_rule_name
  | repeated_rule_name
  // These are what an unfinished form sends, and they'd send items nowhere or catch every item.
  | blank_place
  | blank_label
  | blank_field_name
  | empty_group
  | empty_search_text
  | limit_is_nan
  // An empty allow list and an empty search box. A rule that has no discard may have these.
  | discard_with_empty_none_of
  | discard_with_only_stars
  // Storage that takes them for one would get the item twice, and other storage needs both
  // deliveries.
  | place_spelled_two_ways(Text, Text)
  | bad_template(Text, TemplateSlip)
  // The pattern, such as C:\Users\*, would never match the path that it seems to name.
  | stray_backslash(Text)

InvalidRules is Shown {
  fn text(self) -> Text {
    match self {
      :blank_default_place => "the default place is blank"
      :in_rule(position, name, mistake) => "rules[{position}] (\"{name}\") {describe(mistake)}"
      :slot_limit_too_small(limit) =>
        "max_slot_bytes is {limit}, and a limit under {min_slot_limit} is too small"
    }
  }
}

fn describe(mistake: Mistake) -> Text {
  match mistake {
    :blank_rule_name => "has no name"
    :repeated_rule_name => "has the same name as an earlier rule"
    :blank_place => "names a blank place"
    :blank_label => "names a blank label"
    :blank_field_name => "names a blank field"
    :empty_group => "has an empty all_of or none_of, which every item would pass"
    :empty_search_text => "looks for empty text, which every value would pass"
    :limit_is_nan => "compares a field with NaN"
    :discard_with_empty_none_of =>
      "has a discard, and a none_of with only empty lists in it, which could catch every item"
    :discard_with_only_stars =>
      "has a discard, and a pattern of only stars, which every value would pass"
    :place_spelled_two_ways(first, second) =>
      "spells the place \"{first}\" as \"{second}\": {describe_difference(first, second)}"
    :bad_template(template, slip) => "has {slip} in the template \"{template}\""
    :stray_backslash(pattern) =>
      "has a backslash that escapes nothing in the pattern \"{pattern}\". "
        + "Write two backslashes for a real one"
  }
}

// Two spellings may look exactly alike, so this gives the codes of the characters.
fn describe_difference(first: Str, second: Str) -> Text {
  at = first.common_prefix(second).size
  "the first {describe_position(first, at)} where the second {describe_position(second, at)}"
}

fn describe_position(spelling: Str, at: Size) -> Text {
  (c, _) = spelling.bytes.decode_char(at) else return "ends"
  "has U+{Int(c).hex(4).upper_ascii()}"
}
