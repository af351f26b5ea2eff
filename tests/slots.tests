// What slots give, as a user sees it.

import filing { Failure }
import ./helpers { Fields, label_for, plan_with, rule }

expect label_for(`{{{dc:creator}}}`, [("dc:creator", "Ann")]) == `{Ann}`

test "a value loses invisible characters and then whitespace, and its accents are composed" {
  value = "\u{feff} \u{200b}\u{a0}Le  CAFE\u{ad}\u{301}\n\u{2060}"
  expect label_for(`{a}`, [("a", value)]) == "Le  CAF\u{c9}"
}

test "the text around a slot stays as it's written" {
  around = " E\u{301}\u{200b}|? "
  expect label_for("{around}\{a}{around}", [("a", "x")]) == "{around}x{around}"
}

test "a slot names its field as a condition does" {
  expect label_for("\{ STRASSE\u{a0}}\{cafe\u{301}}", [("Straße", "a"), (" CAFÉ", "b")]) == "ab"
  expect label_for("\{a\u{200b}}", [("a", "x")]) fails :missing_value("a\u{200b}")
}

test "a part comes from the first value that isn't empty, and from no later one" {
  fields: Fields = [("a", " \u{200b} "), ("A", "soon"), ("a", "2026-01-02")]
  expect label_for(`{a}`, fields) == "soon"
  expect label_for(`{a|year}`, fields) fails :missing_part("a")
}

test "a fallback stands in for a value or a part, and no part is taken from it" {
  template = `{a|year? 2020-01-01 }/{b|lower?NONE}`
  expect label_for(template, []) == "2020-01-01/NONE"
  expect label_for(template, [("a", "soon"), ("b", "")]) == "2020-01-01/NONE"
  expect label_for(template, [("a", "2026-05-06"), ("b", "B")]) == "2026/b"
}

test "a failure names the first slot that can't be filled, and what was missing" {
  template = `{x?y}{ Date |year}{Client}`
  expect label_for(template, [("date", "secret")]) fails :missing_part("date")
  expect label_for(template, [("date", " ")]) fails :missing_value("date")
  expect "{Failure { rule: "r", cause: :missing_value("date") }}"
    == `rule "r" failed: the field "date" is missing a value`
  expect "{Failure { rule: "r", cause: :missing_part("date") }}"
    == `rule "r" failed: the field "date" is missing the part that a slot takes`
}

test "a slot that isn't reached can't fail" {
  plan = plan_with([rule("r", [:stop, :label_filled(`{a}`)])])
  expect plan.failure is none
}

test "braces in a plain step are plain text" {
  text = each(`Clients/{client}`, `{{`, `}`)
  plan = plan_with([rule("file", [:move_to(text), :label(text)])], [("client", "Acme")])
  expect plan.destinations() == [text] and plan.labels == [text]
}
