// Backslashes in patterns, as a user sees them.

import filing { Filer, Item, Rule, RuleSet }

fn filer_with(rule: Rule) -> Filer { Filer.new(RuleSet { default_place: "Inbox", rules: [rule] }) }

fn protecting(pattern: Str) -> Rule {
  Rule { name: "r", when: :field("path", :matches(pattern)), then: [:move_to("Kept")] }
}

fn matches(pattern: Str, path: Str) -> Bool {
  filer_with(protecting(pattern)).plan(Item { id: "1", fields: [("path", path)] }).home == "Kept"
}

test "two backslashes are a real one, and one makes a real star or question mark" {
  expect matches(`C:\\Users\\*`, `C:\Users\x`) and not matches(`C:\\Users\\*`, "C:Users*")
  expect matches(`\*\?\\`, `*?\`)
  expect matches(`C:\*`, "C:*") and not matches(`C:\*`, `C:\x`)
}
