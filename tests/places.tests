// Which places are blank, and which are two spellings of one, as a user sees it.

import filing { Decision, Filer, InvalidRules, Item, Plan, Rule, RuleSet, Step }

fn plan_with(rules: List<Rule>, default_place: Str = "Inbox") -> Plan {
  item = Item { id: "1", fields: [("from", "ann@example.com"), ("subject", "Hello")] }
  Filer.new(RuleSet { default_place, rules }).plan(item)
}

fn rule(name: Str, step: Step) -> Rule { Rule { name, when: :always, then: [step] } }

fn move_and_copy(first: Str, second: Str) -> Plan {
  plan_with([rule("a", :move_to(first)), rule("b", :copy_to(second))])
}

fn refusal_of(first: Str, second: Str) -> InvalidRules? {
  _ = move_and_copy(first, second) catch refusal { return refusal }
  none
}

fn two_spellings(first: Str, second: Str) -> InvalidRules {
  :in_rule(1, "b", :place_spelled_two_ways(first, second))
}

test "slashes at the end or in a run don't make another place" {
  second = each("Bills/2026/", "Bills//2026", "bills/2026 / ")
  expect refusal_of("Bills/2026", second) == two_spellings("Bills/2026", second)
}

test "a slash at the start makes another place" {
  expect move_and_copy("Bills/2026", "/Bills/2026").destinations() == ["Bills/2026", "/Bills/2026"]
}

test "an invisible character doesn't make another place" {
  expect plan_with([rule("a", :copy_to("In\u{200b}box"))]) fails :in_rule(
    0,
    "a",
    :place_spelled_two_ways("Inbox", "In\u{200b}box"),
  )
}

test "a place that can't be seen is blank" {
  blank = each("\u{feff} ", "\u{200b}")
  expect plan_with([rule("a", :move_to(blank))]) fails :in_rule(0, "a", :blank_place)
  expect plan_with([], blank) fails :blank_default_place
}

test "a place that's spelled one way is given as it was written" {
  plan = move_and_copy("Bills/", "Bills/")
  expect plan.destinations() == ["Bills/"]
  expect plan.decisions[1]
    == Decision { rule: "b", action: :copy_to("Bills/"), outcome: :merged("a") }
}
