// Backslashes in patterns, as a user sees them.

import filing { Branch, Condition, Filer, InvalidRules, Item, Rule, RuleSet }

fn filer_with(rule: Rule) -> Filer { Filer.new(RuleSet { default_place: "Inbox", rules: [rule] }) }

fn protecting(pattern: Str) -> Rule {
  Rule { name: "r", when: :field("path", :matches(pattern)), then: [:move_to("Kept")] }
}

fn refusal_of(rule: Rule) -> InvalidRules? {
  _ = filer_with(rule) catch refusal { return refusal }
  none
}

fn matches(pattern: Str, path: Str) -> Bool {
  filer_with(protecting(pattern)).plan(Item { id: "1", fields: [("path", path)] }).home == "Kept"
}

test "a backslash that escapes nothing is refused, even in a rule that only labels" {
  pattern = each(`C:\Users\*`, `a\`, `a\\\b`)
  rule = protecting(pattern)
  branch = Branch { when: Condition.any_of([:always, rule.when]), then: [:label("a")] }
  labeling = Rule { name: "r", when: :always, then: [:first_match([branch])] }
  expect refusal_of(each(rule, labeling)) == :in_rule(0, "r", :stray_backslash(pattern))
}

test "the refusal quotes the pattern, and says how to write a real backslash" {
  expect refusal_of(protecting(`C:\Users\*`)).map(refusal => "{refusal}")
    == `rules[0] ("r") has a backslash that escapes nothing in the pattern "C:\Users\*". `
      + "Write two backslashes for a real one"
}

test "two backslashes are a real one, and one makes a real star or question mark" {
  expect matches(`C:\\Users\\*`, `C:\Users\x`) and not matches(`C:\\Users\\*`, "C:Users*")
  expect matches(`\*\?\\`, `*?\`)
  expect matches(`C:\*`, "C:*") and not matches(`C:\*`, `C:\x`)
}

test "every short pattern is accepted just when it has no backslash but those of its escapes" {
  tokens: List<Text> = [`\`, "*", "?", "a", "\u{301}"]
  var patterns: List<Text> = [""]
  for _ in 0..5 {
    patterns = patterns.flat_map(pattern => tokens.map(token => pattern + token))
    for pattern in patterns {
      rest = pattern.replace(`\\`, "x").replace(`\*`, "x").replace(`\?`, "x")
      expect (refusal_of(protecting(pattern)) is none) == not rest.has('\\')
    }
  }
}
