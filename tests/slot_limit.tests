// The limit on how many bytes of a place a slot fills in, as a user sees it.

import filing { Branch, Decision, Plan, Step }
import random
import ./helpers { Fields, plan_with, rule }

fn limited_plan(limit: Int?, steps: List<Step>, fields: Fields) -> Plan {
  plan_with([rule("file", steps)], fields, max_slot_bytes: limit)
}

fn mail_plan(limit: Int?, subject: Str) -> Plan {
  limited_plan(limit, [:move_to_filled(`Mail/{subject}`)], [("subject", subject)])
}

test "a slot's text is cut if it doesn't fit, and the decision shows that" {
  expect mail_plan(10, each("Invoice 88", "Invoice 889")).destinations() == ["Mail/Invoice 88"]

  plan = mail_plan(10, "Quarterly report")
  expect plan.destinations() == ["Mail/Quarterly"]
  expect plan.decisions
    == [Decision { rule: "file", action: :move_to("Mail/Quarterly"), outcome: :planned }]
}

test "with no limit, nothing is cut" {
  expect mail_plan(none, "x".repeat(998)).destinations() == ["Mail/" + "x".repeat(998)]
}

test "the limit counts the bytes that end up in the place" {
  expect mail_plan(10, "請求書の送付").destinations() == ["Mail/請求書"]
  expect mail_plan(10, "Cafe\u{301} Noir").destinations() == ["Mail/Caf\u{e9} Noir"]
  expect mail_plan(4, " a\u{200b}b\u{85}c ").destinations() == ["Mail/ab_c"]

  // The first letter grows in lower case, from two bytes to three.
  expect limited_plan(4, [:move_to_filled(`{a|lower}`)], [("a", "Ⱥbc")]).home == "ⱥb"
}

test "a letter is never parted from its accents" {
  subject = "Ade\u{1ecd}\u{300}la"
  expect mail_plan(each(6, 7), subject).destinations() == ["Mail/Ade"]
  expect mail_plan(8, subject).destinations() == ["Mail/Ade\u{1ecd}\u{300}"]
}

test "values and fallbacks are cut, and labels, plain places and other text aren't" {
  steps: List<Step> = [
    :move_to_filled(`Clients/{client} files/{date|year?No date given}`),
    :label_filled(`{client}`),
    :copy_to("Correspondence"),
  ]

  plan = limited_plan(8, steps, [("client", "Nord A/S Holding")])
  expect plan.destinations() == ["Clients/Nord A_S files/No date", "Correspondence"]
  expect plan.labels == ["Nord A/S Holding"]
}

test "each slot is counted alone, also in a copy and in a branch" {
  copying = Step.copy_to_filled(`{from|domain}/{date|year}{date|month}`)
  step = each(copying, :first_match([Branch { when: :always, then: [copying] }]))
  fields: Fields = [("from", "Ann <ann@Bank.Example>"), ("date", "2026-12-31")]
  expect limited_plan(4, [step], fields).destinations() == ["Inbox", "bank/202612"]
}

test "dots and whitespace are replaced in a place and not in a label, with a limit or without" {
  steps: List<Step> = [:move_to_filled(`Mail/{subject}`), :label_filled(`{subject}`)]
  limits: List<Int?> = [none, 4]
  plan = limited_plan(each(limits), steps, [("subject", ". .")])
  expect plan.destinations() == ["Mail/_ _"] and plan.labels == [". ."]
}

test "a cut neither climbs a level nor removes one" {
  expect mail_plan(4, "..  Payroll").destinations() == ["Mail/__"]
  expect mail_plan(10, "x" + "\u{301}".repeat(5) + " hello").destinations() == ["Mail/_"]
}

test "places that are one once they're cut get the item once" {
  steps: List<Step> = [:move_to_filled(`{a}`), :copy_to_filled(`{b}`), :copy_to_filled(`{c}`)]
  fields: Fields = [("a", "Bills 2026"), ("b", "BILLS 2027"), ("c", "inbox zero")]
  plan = limited_plan(6, steps, fields)
  expect plan.destinations() == ["Bills", "Inbox"] and plan.decisions[1].outcome == :merged("file")
}

test "a cut place takes a plain place's spelling, even if that's longer" {
  steps: List<Step> = [:move_to_filled(`{a}`), :copy_to("Cafe\u{301}/")]
  expect limited_plan(5, steps, [("a", "Café Noir")]).destinations() == ["Cafe\u{301}/"]
}

test "a cut domain may look like another's" {
  fields: Fields = [("f", "x@bank.example.evil.test")]
  expect limited_plan(12, [:move_to_filled(`From/{f|domain}`)], fields).home == "From/bank.example"
}

// The model cuts a list of letters, so it never has to find where one ends.

// Each letter as it's given, and as it is in a place.
const letters: List<(Text, Text)> = [
  ("a", "a"),
  (".", "."),
  (".", "."),
  (" ", " "),
  ("\u{3000}", "\u{3000}"),
  ("/", "_"),
  ("\u{9f}", "_"),
  ("e\u{200b}\u{301}", "\u{e9}"),
  ("請", "請"),
  ("😀", "😀"),
  ("o\u{300}\u{323}", "\u{1ecd}\u{300}"),
  ("\u{9df}", "\u{9af}\u{9bc}"),
  ("x\u{301}\u{302}\u{303}", "x\u{301}\u{302}\u{303}"),
]

fn is_space(letter: Str) -> Bool { letter is " " | "\u{3000}" }

fn model_name(word: [Text], limit: Int) -> Text {
  if word.is_empty() { return "_" }
  name = word.join("")
  if name.size > limit or is_space(word[word.size - 1]) {
    return model_name(word[..word.size - 1], limit)
  }

  if word.all(letter => letter == "." or is_space(letter)) { name.replace(".", "_") } else { name }
}

test "a cut agrees with the model, at every limit" (seed: u64) {
  var rng = random.new(seed)
  word = List.filled_by(1 + rng.below(8), _ => letters[rng.below(letters.size)])
  first = word.find_where(letter => not is_space(letter.0)) else return
  subject = word.map(letter => letter.0).join("")
  whole = mail_plan(none, subject).home else ""
  for limit in 4..=60 {
    place = mail_plan(limit, subject).home else ""
    expect place == "Mail/" + model_name(word[first..].map(letter => letter.1), limit)
    expect place.size <= "Mail/".size + limit
    if whole.size <= "Mail/".size + limit { expect place == whole }
  }
}
