// How the names of fields and rules are compared, as a user sees it.

import filing { Condition, Rule }
import ./helpers { holds, invisibles, name_pairs, plan_with, rule }

test "a rule finds a field, however either spells its name" {
  pair = each(name_pairs())
  expect holds(:field(pair.second, :equals("x")), [(pair.first, "x")]) == pair.is_one_name
}

test "an invisible character makes another field's name" {
  when = Condition.field("a\u{200b}", :exists)
  expect not holds(when, [("a", "x")]) and holds(when, [("a\u{200b}", "x")])
}

test "slashes and invisible characters count in a rule's name, a field's name and a value" {
  mark = each(["/"] + invisibles)
  rules: List<Rule> = [
    rule("name{mark}", []),
    rule("name", [:discard], when: :field("subject{mark}", :exists)),
    rule("value", [:discard], when: :field("subject", :equals("Hello{mark}"))),
    rule("/", [:discard], when: :field("/", :exists)),
  ]

  expect plan_with(rules, [("subject", "Hello")]).home == "Inbox"
}
