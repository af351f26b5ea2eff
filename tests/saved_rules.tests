// Saving rules as JSON and reading them back, as a user sees it.

import filing { Branch, Condition, Filer, Item, Precedence, Rule, RuleSet, Step }
import json { Json }
import ./helpers { rule }

const saved_rules = """
  \{"default_place": "Inbox", "precedence": \{"order": "later_wins"}, "rules": [
    \{"name": "big", "priority": 2,
     "when": \{"all_of": ["always", \{"field": ["size", \{"above": 1.5}]}]},
     "then": [\{"first_match": [\{"when": \{"has_label": "old"}, "then": ["discard"]}]}, "stop"]}
  ]}
  """

test "rules are read from JSON" {
  big = Rule {
    name: "big",
    priority: 2,
    when: :all_of([:always, :field("size", :above(1.5))]),
    then: [:first_match([Branch { when: :has_label("old"), then: [:discard] }]), :stop],
  }

  precedence = Precedence { order: :later_wins }
  expect RuleSet.from_json(saved_rules)
    == RuleSet { default_place: "Inbox", rules: [big], precedence }
}

test "a misspelled member or case is refused" {
  word = each("priority", "precedence", "order", "when", "discard", "above")
  expect RuleSet.from_json(saved_rules.replace(word, "{word}s")) fails json.Error { .. }
}

test "valid rules read back as they were saved" (rule_set: RuleSet) {
  _ = Filer.new(rule_set) catch _ { return }
  expect RuleSet.from_json(rule_set.to_json()) == rule_set
}

test "JSON that's nested without end is refused" {
  deep = `{"any_of":[`.repeat(100_000)
  expect RuleSet.from_json(saved_rules.replace(`"always"`, deep)) fails json.Error { .. }
}

test "an infinite limit reads back too" {
  rules = [Rule { name: "r", when: :field("size", :below(F64.infinity())), then: [] }]
  rule_set = RuleSet { default_place: "Inbox", rules }
  expect RuleSet.from_json(rule_set.to_json()) == rule_set
}

test "the steps are saved under their own names, with their templates as written" {
  saved = `{"default_place": "Inbox", "rules": [{"name": "r", "when": "always", "then": [`
    + `{"move_to_filled": "{ A }"}, {"copy_to_filled": "{b}"}, {"label_filled": "{{{c}"}]}]}`
  expect RuleSet.from_json(saved).rules
    == [rule("r", [:move_to_filled(`{ A }`), :copy_to_filled(`{b}`), :label_filled(`{{{c}`)])]
}

test "a limit is saved, unless the rule set has none" {
  rules = [rule("file", [:move_to_filled(`Mail/{subject}`)])]
  limited = RuleSet { default_place: "Inbox", rules, max_slot_bytes: 100 }
  expect RuleSet.from_json(limited.to_json()) == limited

  saved = `{"default_place": "Inbox", "rules": []`
  expect RuleSet.from_json(saved + "}").max_slot_bytes is none
  expect not RuleSet.from_json(saved + "}").to_json().contains("max_slot_bytes")
  expect RuleSet.from_json(saved + `, "max_slot_bytes": 100}`).max_slot_bytes == 100
  expect RuleSet.from_json(saved + `, "max_slot_bytes": 10.5}`) fails json.Error { .. }
}

test "a limit of null is no limit, and the defaults are saved in full" {
  start = `{"default_place":"Inbox","rules":[{"name":"r","when":"always","then":[{"move_to_filled":"M/{s}"}]`
  rule_set = RuleSet.from_json(start + `}],"max_slot_bytes":null}`)
  expect rule_set.max_slot_bytes is none
  expect rule_set.to_json()
    == start + `,"priority":0}],"precedence":{"kind":"move_wins","order":"earlier_wins"}}`
}

data Settings { filing: RuleSet }

Settings is Json

test "rules inside a caller's own JSON aren't checked for unknown members" {
  misspelled = `{"name": "r", "when": "always", "then": [], "priorty": 5}`
  text = `{"filing": {"default_place": "Inbox", "rules": [` + misspelled + "]}}"
  expect json.decode<Settings>(text).filing.rules[0].priority == 0
}

// How deeply saved rules can nest. A condition or a step is one level, and so is a branch.

const max_levels = 256

// One rule, in which `branches` nested branches lead to a condition inside `groups` groups.
fn nested(branches: Size, groups: Size, innermost: Condition) -> RuleSet {
  var when = copy innermost, then: List<Step> = [:move_to("Deep")]
  for _ in 0..groups { when = :all_of([when]) }
  for _ in 0..branches {
    then = [:first_match([Branch { when, then }])]
    when = :always
  }

  RuleSet { default_place: "Inbox", rules: [Rule { name: "r", when, then }] }
}

// The same rule as someone else would write it, since `to_json` won't write one that's too deep.
fn nested_json(branches: Size, groups: Size, innermost: Str) -> Text {
  when = `{"all_of":[`.repeat(groups) + innermost + "]}".repeat(groups)
  members = `"when":"always","then":[{"first_match":[{`.repeat(branches)
    + `"when":`
    + when
    + `,"then":[{"move_to":"Deep"}]`
    + "}]}]".repeat(branches)
  `{"default_place":"Inbox","rules":[{"name":"r",` + members + "}]}"
}

test "rules are written and read up to the limit, and neither beyond it" {
  // These take different depths of brackets, and each is still one level.
  innermost: List<(Condition, Text)> = [
    (:always, `"always"`),
    (:none_of([]), `{"none_of":[]}`),
    (:field("n", :above(1.0)), `{"field":["n",{"above":1}]}`),
  ]

  (condition, condition_json) = each(innermost)
  branches = each(0, 1, 64, 127)
  levels = each(max_levels - 1, max_levels, max_levels + 1, max_levels + 2)
  groups = levels - 2 * branches - 1
  rule_set = nested(branches, groups, condition)
  text = nested_json(branches, groups, condition_json)
  if levels <= max_levels {
    expect RuleSet.from_json(rule_set.to_json()) == rule_set
    expect RuleSet.from_json(text) == rule_set
  } else {
    expect rule_set.to_json() fails TooDeep {}
    expect RuleSet.from_json(text) fails json.Error { .. }
  }
}

test "127 nested branches are saved, read back and run, and 128 aren't saved" {
  read_back = RuleSet.from_json(nested(127, 0, :always).to_json())
  expect Filer.new(read_back).plan(Item { id: "1" }).home == "Deep"
  expect nested(128, 0, :always).to_json() fails TooDeep {}
  expect RuleSet.from_json(nested_json(128, 0, `"always"`)) fails json.Error { .. }
}
