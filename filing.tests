// How rules run. The files in tests/ each have one other subject, and share tests/helpers.tests.

import ./tests/helpers { plan_with, rule }

fn invoice_plan(rules: List<Rule>, precedence: Precedence = Precedence {}) -> Plan {
  plan_with(rules, [("subject", "Invoice 7"), ("size", "huge")], ["new"], precedence: precedence)
}

test "an item that no rule matches stays in the default place" {
  plan = invoice_plan([Rule { name: "spam", when: :has_label("spam"), then: [:discard] }])
  expect plan.destinations() == ["Inbox"] and plan.decisions.is_empty() and plan.failure is none
}

test "a rule sees the labels of earlier rules, and not those of later ones" {
  tag = Rule { name: "tag", when: :field("Subject", :contains("INVOICE")), then: [:label("Bill")] }
  file = Rule { name: "file", when: :has_label("bill"), then: [:move_to("Bills")] }
  expect invoice_plan([tag, file]).home == "Bills"
  expect invoice_plan([file, tag]).home == "Inbox"
}

test "only the first branch that holds runs, and the rule goes on after it" {
  inner = Step.first_match([Branch { when: :has_label("A"), then: [:label("b")] }])
  branches = Step.first_match([
    Branch { when: :has_label("old"), then: [:discard] },
    Branch { when: :field("SUBJECT", :exists), then: [:label("a"), inner] },
    Branch { when: :field("size", :above(1.0)), then: [:discard] },
  ])

  expect invoice_plan([rule("r", [branches, :label("c")])]).labels == ["a", "b", "c"]
}

test "a stop inside a branch ends every rule, and keeps what was asked for" {
  branch = Step.first_match([Branch { when: :always, then: [:label("a"), :stop, :label("b")] }])
  later = Rule { ..rule("later", [:discard, :abort("unreached")]), priority: 9 }
  plan = invoice_plan([rule("first", [branch, :label("c")]), later])
  expect plan.decisions == [Decision { rule: "first", action: :label("a"), outcome: :planned }]
  expect plan.home == "Inbox" and plan.failure is none
}

test "priorities and the rule set's precedence settle a clash" {
  file = rule("file", [:move_to("Bills")])
  drop = rule("drop", [:discard])
  expect invoice_plan([drop, file]).home == "Bills"
  expect invoice_plan([file, Rule { ..drop, priority: 1 }]).home is none
  expect invoice_plan([file, drop], Precedence { kind: :discard_wins }).home is none
}

test "a rule that gives no priority has 0" {
  file = rule("file", [:move_to("Bills")])
  other = Rule { ..rule("other", [:move_to("Other")]), priority: 0 }
  expect invoice_plan([file, other]).home == "Bills" and invoice_plan([other, file]).home == "Other"
}

test "a failure undoes the earlier rules too, and lists what they asked for" {
  big = Rule { name: "big", when: :field("size", :above(9.0)), then: [:label("big")] }
  plan = invoice_plan([rule("drop", [:copy_to("A"), :discard]), big, rule("last", [:label("z")])])
  expect plan.destinations() == ["Inbox"] and plan.labels.is_empty()
  expect plan.failure == Failure { rule: "big", cause: :not_a_number("size") }
  expect plan.decisions == [
    Decision { rule: "drop", action: :copy_to("A"), outcome: :rolled_back("big") },
    Decision { rule: "drop", action: :discard, outcome: :rolled_back("big") },
  ]
}

test "a rule that aborts partway loses its own earlier steps" {
  plan = invoice_plan([rule("r", [:label("a"), :move_to("A"), :abort("needs a person"), :discard])])
  expect plan.destinations() == ["Inbox"] and plan.labels.is_empty() and plan.decisions.size == 2
  expect plan.failure.map(failure => "{failure}") == `rule "r" failed: needs a person`
}

expect invoice_plan([rule("twin", []), rule("twin", [])]) fails :in_rule(
  1,
  "twin",
  :repeated_rule_name,
)
