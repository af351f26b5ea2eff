// Which domain a slot reads from a value, as a user sees it.

import filing { Failure, Filer, Item, Plan, Rule, RuleSet }

fn plan_for(template: Str, sender: Str) -> Plan {
  rules = [Rule { name: "r", when: :always, then: [:move_to_filled(template)] }]
  item = Item { id: "1", fields: [("from", sender)] }
  Filer.new(RuleSet { default_place: "Inbox", rules }).plan(item)
}

fn home_for(sender: Str) -> Text? { plan_for(`From/{from|domain?unknown}`, sender).home }

test "mail is filed under the one domain that its addresses have" {
  sender = each(
    "a@x.com,",
    "a@X.com(Ann)",
    "a@x.com (Ann @ Work)",
    "a@x.com; b@X.COM",
    `"bob@y.org via List" <list@x.com>`,
    "Bob <b@y.org>, Ann <a@x.com>",
  )

  expect home_for(sender) == "From/x.com"
}

test "a value with two domains, or with none in its last brackets, lacks the part" {
  sender = each(
    "e@evil.test (x@bank.example )",
    "e@evil.test (<x@bank.example>)",
    "a@x.com (ann@home)",
    "a@x.com, b@y.org",
    `"x@bank.example" <>`,
  )

  expect home_for(sender) == "From/unknown"

  plan = plan_for(`From/{from|domain}`, sender)
  expect plan.home == "Inbox"
    and plan.failure == Failure { rule: "r", cause: :missing_part("from") }
}
