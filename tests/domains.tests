// Which domain a slot reads from a value, as a user sees it.

import filing { Failure, Plan }
import random { Rng }
import ./helpers { draw, label_for, plan_with, rule }

fn filed_by_sender(template: Str, sender: Str) -> Plan {
  plan_with([rule("r", [:move_to_filled(template)])], [("from", sender)])
}

fn home_for(sender: Str) -> Text? { filed_by_sender(`From/{from|domain?unknown}`, sender).home }

test "a domain follows an at sign, up to whitespace or the punctuation around an address" {
  value = each("@Ü.Example", `"a@b" <c@Ü.Example>`, "a@Ü.Example (Ann)", "a@Ü.Example\u{a0}b")
  expect label_for(`{a|domain}`, [("a", value)]) == "ü.example"
  expect label_for(`{a|domain}`, [("a", "a@b@")]) == "b"

  lacking = each("<a@>", "a@ b", `"a@b" <c@Ü.Example>x`)
  expect label_for(`{a|domain}`, [("a", lacking)]) fails :missing_part("a")
}

test "mail is filed under the one domain that its addresses have" {
  sender = each(
    "a@x.com,",
    "a@X.com(Ann)",
    "a@x.com (Ann @ Work)",
    "a@x.com; b@X.COM",
    `"bob@y.org via List" <list@x.com>`,
    "Bob <b@y.org>, Ann <a@x.com>",
  )

  expect home_for(sender) == "From/x.com"
}

test "a value with two domains, or with none in its last brackets, lacks the part" {
  sender = each(
    "e@evil.test (x@bank.example )",
    "e@evil.test (<x@bank.example>)",
    "a@x.com (ann@home)",
    "a@x.com, b@y.org",
    `"x@bank.example" <>`,
  )

  expect home_for(sender) == "From/unknown"

  plan = filed_by_sender(`From/{from|domain}`, sender)
  expect plan.home == "Inbox"
    and plan.failure == Failure { rule: "r", cause: :missing_part("from") }
}

test "what comes before the last angle brackets isn't read" {
  expect home_for("e@evil.test <x@bank.example>") == "From/bank.example"
}

test "a repeated field gives the domain of its first value, or none" {
  rules = [rule("r", [:move_to_filled(`From/{from|domain?unknown}`)])]
  expect plan_with(rules, [("from", "a@x.com"), ("from", "b@y.org")]).home == "From/x.com"
  expect plan_with(rules, [("from", "postmaster"), ("from", "a@x.com")]).home == "From/unknown"
}

// The model starts from the domains and writes a value around them, so it never has to read one.

// The spellings in a row are one domain, which a slot gives as the first.
const domains: List<List<Text>> = [
  ["x.com", "X.COM", "x.\u{200b}com"],
  ["x.com."],
  ["x.com.evil.test"],
  ["[10.0.0.1]:25"],
  ["\u{1f0}\u{fc}.example", "J\u{30c}U\u{308}.example"],
  ["οδος", "ΟΔΟΣ"],
]

// What may follow a domain, in a value that's read whole or within its last angle brackets.
const endings: List<Text> = [
  " ",
  "\t",
  "\u{a0}",
  "\u{3000}",
  "@ ",
  ">x",
  "(",
  ")",
  ",",
  ";",
  `"`,
  " (Ann @ Work) ",
]

// Two rows that are next to each other, so that the domains are alike and often the same.
fn draw_rows(edit rng: Rng, first_row: Int) -> List<Int> {
  List.filled_by(rng.below(4), _ => (first_row + rng.below(2)) % domains.size)
}

fn write_addresses(edit rng: Rng, rows: [Int], ending_choices: [Text]) -> Text {
  var text = ""
  for at, row in rows {
    text.add(draw(edit rng, ["@", "ann@", "ann@@"]) + draw(edit rng, domains[row]))
    if at < rows.size - 1 or rng.below(2) == 0 { text.add(draw(edit rng, ending_choices)) }
  }

  text
}

test "a domain is used just when all the addresses that are read have it" (seed: u64) {
  var rng = random.new(seed)
  for first_row in 0..domains.size {
    rows = draw_rows(edit rng, first_row)
    is_agreed = rows.size > 0 and rows.all(row => row == rows[0])
    expected = if is_agreed { "From/{domains[rows[0]][0]}" } else { "From/unknown" }
    whole = write_addresses(edit rng, rows, endings + ["<"])
    expect home_for(whole) == expected

    unread = write_addresses(edit rng, draw_rows(edit rng, first_row), endings + ["<", ">"])
    bracketed = write_addresses(edit rng, rows, endings)
    expect home_for("{unread}<{bracketed}>{draw(edit rng, ["", " \u{200b}"])}") == expected
    expect home_for("{bracketed}>") == expected
  }
}
