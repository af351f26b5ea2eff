// What slots give, as a user sees it. A label shows a slot's text with nothing replaced.

import filing { Failure, Rule }
import unicode
import ./helpers { Fields, plan_with }

// Fails as the rule does.
fn label_for(template: Str, fields: Fields) -> Text {
  plan = plan_with([Rule { name: "r", when: :always, then: [:label_filled(template)] }], fields)
  if plan.failure is some(failure) { fail failure.cause }
  plan.labels[0]
}

fn bank_rules() -> List<Rule> {
  [
    Rule { name: "tag", when: :always, then: [:label_filled(`from:{from|domain}`)] },
    Rule { name: "bank", when: :has_label("from:bank.example"), then: [:move_to("Bank")] },
  ]
}

test "a later rule sees a filled label, which isn't added if the item has it" {
  fields: Fields = [("from", "Bank <no-reply@Bank.Example>")]
  plan = plan_with(bank_rules(), fields)
  expect plan.destinations() == ["Bank"] and plan.labels == ["from:bank.example"]

  had = plan_with(bank_rules(), fields, ["FROM:bank.example"])
  expect had.destinations() == ["Bank"] and had.labels.is_empty()
  expect had.decisions[0].outcome is :already_so
}

test "an item whose address has no domain is simply kept" {
  plan = plan_with(bank_rules(), [("from", each("postmaster", "postmaster@"))])
  expect plan.destinations() == ["Inbox"] and plan.labels.is_empty() and plan.decisions.is_empty()
  expect plan.failure == Failure { rule: "tag", cause: :missing_part("from") }
}

expect label_for(`{{{dc:creator}}}`, [("dc:creator", "Ann")]) == `{Ann}`

test "a value loses invisible characters and then whitespace, and its accents are composed" {
  value = "\u{feff} \u{200b}\u{a0}Le  CAFE\u{ad}\u{301}\n\u{2060}"
  expect label_for(`{a}`, [("a", value)]) == "Le  CAF\u{c9}"
}

test "the text around a slot stays as it's written" {
  around = " E\u{301}\u{200b}|? "
  expect label_for("{around}\{a}{around}", [("a", "x")]) == "{around}x{around}"
}

test "a slot names its field as a condition does" {
  expect label_for("\{ STRASSE\u{a0}}\{cafe\u{301}}", [("Straße", "a"), (" CAFÉ", "b")]) == "ab"
  expect label_for("\{a\u{200b}}", [("a", "x")]) fails :missing_value("a\u{200b}")
}

test "a part comes from the first value that isn't empty, and from no later one" {
  fields: Fields = [("a", " \u{200b} "), ("A", "soon"), ("a", "2026-01-02")]
  expect label_for(`{a}`, fields) == "soon"
  expect label_for(`{a|year}`, fields) fails :missing_part("a")
}

test "a year and a month come from a real date at the start of the value" {
  (value, expected) = each(
    ("2026-12-31T23:30:00-05:00", "2026 12"),
    (" 2028-02-29 noon", "2028 02"),
    ("2000-02-29Z", "2000 02"),
    ("0987-01-01é", "0987 01"),
    ("0000-01-01", "0000 01"),
    ("9999-12-31", "9999 12"),
  )

  expect label_for(`{d|year} {d|month}`, [("d", value)]) == expected
}

test "nothing else is a date" {
  value = each(
    "2026-02-29",
    "1900-02-29",
    "2026-04-31",
    "2026-13-01",
    "2026-00-10",
    "2026-01-00",
    "2026-01-011",
    "2026-01-01\u{200b}1",
    "2026-01-01٣",
    "12026-01-01",
    "2026-1-01",
    "2026-01-1",
    "2026-01-1é",
    "2026-01",
    "2026/01/01",
    "20260101",
    "+026-01-01",
    "on 2026-01-01",
    "٢٠٢٦-01-01",
  )

  expect label_for(each(`{d|year}`, `{d|month}`), [("d", value)]) fails :missing_part("d")
}

test "a domain follows an at sign, up to whitespace or a closing bracket" {
  value = each("@Ü.Example", `"a@b" <c@Ü.Example>`, "a@Ü.Example (Ann)", "a@Ü.Example\u{a0}b")
  expect label_for(`{a|domain}`, [("a", value)]) == "ü.example"
  expect label_for(`{a|domain}`, [("a", "a@b@")]) == "b"

  lacking = each("<a@>", "a@ b", `"a@b" <c@Ü.Example>x`)
  expect label_for(`{a|domain}`, [("a", lacking)]) fails :missing_part("a")
}

test "lower follows Unicode's default rules" {
  expect label_for(`{a|lower}`, [("a", "Straße ΟΔΟΣ İI")]) == "straße οδος i\u{307}i"
}

test "lower and domain compose accents again" {
  (given, expected) = each(
    ("J\u{30c}", "\u{1f0}"),
    ("\u{1f0}", "\u{1f0}"),
    ("Α\u{342}", "\u{1fb6}"),
    ("İ\u{331}", "i\u{331}\u{307}"),
  )

  expect label_for(`{a|lower} {b|domain}`, [("a", given), ("b", "x@{given}")])
    == "{expected} {expected}"
}

test "in all of Unicode, lower leaves no letter and mark uncomposed" {
  set_time_limit(120s)
  chars = List.filled_by(0x110000, code => Char.of(u32(code))).filter_map(c => c)
  capitals = chars.filter(c => unicode.lower_char(c) != c)
  marks = chars.filter(c => unicode.category(c) is :nonspacing_mark)
  for mark in marks {
    value = capitals.map(capital => "{capital}{mark}").join("")
    expect label_for(`{a|lower}`, [("a", value)]) == unicode.nfc(unicode.lower(unicode.nfc(value)))
  }
}

test "a fallback stands in for a value or a part, and no part is taken from it" {
  template = `{a|year? 2020-01-01 }/{b|lower?NONE}`
  expect label_for(template, []) == "2020-01-01/NONE"
  expect label_for(template, [("a", "soon"), ("b", "")]) == "2020-01-01/NONE"
  expect label_for(template, [("a", "2026-05-06"), ("b", "B")]) == "2026/b"
}

test "a failure names the first slot that can't be filled, and what was missing" {
  template = `{x?y}{ Date |year}{Client}`
  expect label_for(template, [("date", "secret")]) fails :missing_part("date")
  expect label_for(template, [("date", " ")]) fails :missing_value("date")
  expect "{Failure { rule: "r", cause: :missing_value("date") }}"
    == `rule "r" failed: the field "date" is missing a value`
  expect "{Failure { rule: "r", cause: :missing_part("date") }}"
    == `rule "r" failed: the field "date" is missing the part that a slot takes`
}

test "a slot that isn't reached can't fail" {
  plan = plan_with([Rule { name: "r", when: :always, then: [:stop, :label_filled(`{a}`)] }], [])
  expect plan.failure is none
}
