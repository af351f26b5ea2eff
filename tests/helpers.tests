// What the tests share. These call the package as a user does.

import filing { Condition, Filer, Item, Plan, Precedence, Rule, RuleSet, Step }
import random { Rng }

pub type Fields = List<(Text, Text)>

pub fn rule(name: Str, then: List<Step>, when: Condition = :always) -> Rule {
  Rule { name, when, then }
}

// The plan for one item, which has these fields and labels.
pub fn plan_with(
  rules: List<Rule>,
  fields: Fields = [],
  labels: List<Text> = [],
  default_place: Str = "Inbox",
  precedence: Precedence = Precedence {},
  max_slot_bytes: Int? = none,
) -> Plan {
  filer = Filer.new(RuleSet { default_place, rules, precedence, max_slot_bytes })
  filer.plan(Item { id: "1", fields, labels })
}

pub fn draw(edit rng: Rng, choices: [Text]) -> Text { choices[rng.below(choices.size)] }
