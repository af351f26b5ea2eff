// The slips that are refused only in a rule that discards, as a user sees them.

import filing { Branch, Condition, Filer, Item, Plan, Rule, RuleSet }

fn plan_with(rules: List<Rule>, sender: Str = "ann@example.com") -> Plan {
  item = Item { id: "1", fields: [("from", sender), ("subject", "Hello")] }
  Filer.new(RuleSet { default_place: "Inbox", rules }).plan(item)
}

fn strangers(when: Condition) -> Rule { Rule { name: "strangers", when, then: [:discard] } }

fn search(pattern: Str) -> Rule {
  branch = Branch { when: :field("subject", :matches(pattern)), then: [:discard] }
  Rule { name: "search", when: :always, then: [:first_match([branch])] }
}

test "a discard of whatever isn't on an empty allow list is refused" {
  when = each(
    Condition.none_of([:any_of([])]),
    Condition.all_of([:field("from", :exists), :none_of([:all_of([:any_of([])])])]),
  )

  expect plan_with([strangers(when)]) fails :in_rule(0, "strangers", _)
}

test "a discard of whatever an empty search box finds is refused" {
  expect plan_with([search(each("**", "*"))]) fails :in_rule(0, "search", _)
}

test "a discard of whatever ends in a real star is accepted" {
  expect plan_with([search(`*\*`)]).destinations() == ["Inbox"]
}

test "a rule with no discard may have an empty list or a pattern of stars" {
  plan = plan_with([
    Rule { name: "blocked", when: :any_of([]), then: [:discard] },
    Rule { name: "rest", when: :none_of([:any_of([])]), then: [:move_to("Seen")] },
    Rule { name: "titled", when: :field("subject", :matches("*")), then: [:label("t")] },
  ])

  expect plan.destinations() == ["Seen"] and plan.labels == ["t"]
}

test "an allow list may have an empty part beside one that isn't" {
  rule = strangers(:none_of([:any_of([]), :field("from", :ends_with("@example.com"))]))
  expect plan_with([rule]).destinations() == ["Inbox"]
  expect plan_with([rule], "bob@other.example").destinations() == []
}
