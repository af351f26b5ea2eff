// How deeply saved rules can nest. A condition or a step is one level, and so is a branch.

import filing { Branch, Condition, Filer, Item, Rule, RuleSet, Step }
import json

const max_levels = 256

// One rule, in which `branches` nested branches lead to a condition inside `groups` groups.
fn nested(branches: Size, groups: Size, innermost: Condition) -> RuleSet {
  var when = copy innermost, then: List<Step> = [:move_to("Deep")]
  for _ in 0..groups { when = :all_of([when]) }
  for _ in 0..branches {
    then = [:first_match([Branch { when, then }])]
    when = :always
  }

  RuleSet { default_place: "Inbox", rules: [Rule { name: "r", when, then }] }
}

// The same rule as someone else would write it, since `to_json` won't write one that's too deep.
fn nested_json(branches: Size, groups: Size, innermost: Str) -> Text {
  when = `{"all_of":[`.repeat(groups) + innermost + "]}".repeat(groups)
  rule = `"when":"always","then":[{"first_match":[{`.repeat(branches)
    + `"when":`
    + when
    + `,"then":[{"move_to":"Deep"}]`
    + "}]}]".repeat(branches)
  `{"default_place":"Inbox","rules":[{"name":"r",` + rule + "}]}"
}

test "rules are written and read up to the limit, and neither beyond it" {
  // These take different depths of brackets, and each is still one level.
  innermost: List<(Condition, Text)> = [
    (:always, `"always"`),
    (:none_of([]), `{"none_of":[]}`),
    (:field("n", :above(1.0)), `{"field":["n",{"above":1}]}`),
  ]

  (condition, condition_json) = each(innermost)
  branches = each(0, 1, 64, 127)
  levels = each(max_levels - 1, max_levels, max_levels + 1, max_levels + 2)
  groups = levels - 2 * branches - 1
  rule_set = nested(branches, groups, condition)
  text = nested_json(branches, groups, condition_json)
  if levels <= max_levels {
    expect RuleSet.from_json(rule_set.to_json()) == rule_set
    expect RuleSet.from_json(text) == rule_set
  } else {
    expect rule_set.to_json() fails TooDeep {}
    expect RuleSet.from_json(text) fails json.Error { .. }
  }
}

test "127 nested branches are saved, read back and run, and 128 aren't saved" {
  read_back = RuleSet.from_json(nested(127, 0, :always).to_json())
  expect Filer.new(read_back).plan(Item { id: "1" }).home == "Deep"
  expect nested(128, 0, :always).to_json() fails TooDeep {}
  expect RuleSet.from_json(nested_json(128, 0, `"always"`)) fails json.Error { .. }
}
