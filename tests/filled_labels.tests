// Labels that are filled in from the item, as a user sees them.

import filing { Failure, Rule }
import ./helpers { Fields, label_for, plan_with }

fn bank_rules() -> List<Rule> {
  [
    Rule { name: "tag", when: :always, then: [:label_filled(`from:{from|domain}`)] },
    Rule { name: "bank", when: :has_label("from:bank.example"), then: [:move_to("Bank")] },
  ]
}

test "a later rule sees a filled label, which isn't added if the item has it" {
  fields: Fields = [("from", "Bank <no-reply@Bank.Example>")]
  plan = plan_with(bank_rules(), fields)
  expect plan.destinations() == ["Bank"] and plan.labels == ["from:bank.example"]

  had = plan_with(bank_rules(), fields, ["FROM:bank.example"])
  expect had.destinations() == ["Bank"] and had.labels.is_empty()
  expect had.decisions[0].outcome is :already_so
}

test "an item whose address has no domain is simply kept" {
  plan = plan_with(bank_rules(), [("from", each("postmaster", "postmaster@"))])
  expect plan.destinations() == ["Inbox"] and plan.labels.is_empty() and plan.decisions.is_empty()
  expect plan.failure == Failure { rule: "tag", cause: :missing_part("from") }
}

test "a filled label keeps line breaks" {
  expect label_for(`{f}`, [("f", "a\r\nBcc: x")]) == "a\r\nBcc: x"
}
