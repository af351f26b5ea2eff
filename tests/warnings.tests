// What README.md warns of, so that its warnings stay true.

import filing { Condition, Filer, Item, Plan, Rule, RuleSet, Step }
import json { Json }

fn plan_with(when: Condition, step: Step, value: Str, max_slot_bytes: Int? = none) -> Plan {
  rules = [Rule { name: "r", when, then: [step] }]
  item = Item { id: "1", fields: [("f", value)] }
  Filer.new(RuleSet { default_place: "Inbox", rules, max_slot_bytes }).plan(item)
}

test "a filled label keeps line breaks" {
  expect plan_with(:always, :label_filled(`{f}`), "a\r\nBcc: x").labels == ["a\r\nBcc: x"]
}

test "a cut domain may look like another's" {
  plan = plan_with(:always, :move_to_filled(`From/{f|domain}`), "x@bank.example.evil.test", 12)
  expect plan.home == "From/bank.example"
}

data Settings { filing: RuleSet }

Settings is Json

test "rules inside a caller's own JSON aren't checked for unknown members" {
  rule = `{"name": "r", "when": "always", "then": [], "priorty": 5}`
  text = `{"filing": {"default_place": "Inbox", "rules": [` + rule + "]}}"
  expect json.decode<Settings>(text).filing.rules[0].priority == 0
}
