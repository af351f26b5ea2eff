// Refusals that involve characters which can't be seen, as a user reads them.

import filing { Condition, Filer, InvalidRules, Item, Mistake, Rule, RuleSet, Step }
import random { Rng }

fn refusal_of(rule: Rule) -> InvalidRules? {
  _ = Filer.new(RuleSet { default_place: "Inbox", rules: [rule] }) catch refusal { return refusal }
  none
}

fn doing(steps: List<Step>) -> Rule { Rule { name: "r", when: :always, then: steps } }

fn message_for(first: Str, second: Str) -> Text {
  refusal = refusal_of(doing([:move_to(first), :copy_to(second)])) else return "accepted"
  "{refusal}"
}

test "a refusal of two spellings gives the codes where they first differ" {
  (first, second, difference) = each(
    ("Inbox", "In\u{200b}box", "the first has U+0062 where the second has U+200B"),
    ("Caf\u{e9}", "Cafe\u{301}", "the first has U+00E9 where the second has U+0065"),
    ("Inbox", "Inbox\u{a0}", "the first ends where the second has U+00A0"),
    ("Bills/", "Bills", "the first has U+002F where the second ends"),
  )

  expect message_for(first, second)
    == "rules[0] (\"r\") spells the place \"{first}\" as \"{second}\": {difference}"
}

// Some of these share their first bytes, and their codes have four to six digits.
const codes: List<(Text, Text)> = [
  ("\t", "has U+0009"),
  ("\u{a0}", "has U+00A0"),
  ("\u{ad}", "has U+00AD"),
  ("\u{301}", "has U+0301"),
  ("\u{200b}", "has U+200B"),
  ("\u{200c}", "has U+200C"),
  ("\u{10400}", "has U+10400"),
  ("\u{10428}", "has U+10428"),
  ("\u{10ffff}", "has U+10FFFF"),
  ("", "ends"),
]

test "any two spellings are told apart in plain ASCII" (start: Text, rest: Text) {
  for (a, words_for_a) in codes {
    for (b, words_for_b) in codes.filter(code => code.0 != a) {
      first = start + if a == "" { "" } else { a + rest }
      second = start + if b == "" { "" } else { b + start }
      refusal = InvalidRules.in_rule(0, "r", :place_spelled_two_ways(first, second))
      expect "{refusal}".ends_with(": the first {words_for_a} where the second {words_for_b}")
    }
  }
}

// Each way that a rule can have a name in it, and the mistake if that name is blank.
fn uses_of(name: Str) -> List<(Rule, Mistake)> {
  template = "\{{name}}"
  blank_slot = Mistake.bad_template(template, :blank_field_name)
  [
    (Rule { ..doing([]), name }, :blank_rule_name),
    (doing([:label(name)]), :blank_label),
    (Rule { ..doing([]), when: :has_label(name) }, :blank_label),
    (Rule { ..doing([]), when: :field(name, :exists) }, :blank_field_name),
    (doing([:label_filled(template)]), blank_slot),
    (doing([:move_to_filled(template)]), blank_slot),
    (doing([:copy_to_filled(template)]), blank_slot),
  ]
}

test "a name that can't be seen is refused as blank" {
  (rule, mistake) = each(uses_of(each("\u{200b}", " \u{feff}")))
  expect refusal_of(rule) == :in_rule(0, rule.name, mistake)
}

test "an invisible character still makes another field's name" {
  rule = Rule { name: "r", when: :field("a\u{200b}", :exists), then: [:move_to("Found")] }
  filer = Filer.new(RuleSet { default_place: "Inbox", rules: [rule] })
  expect filer.plan(Item { id: "1", fields: [("a", "x")] }).home == "Inbox"
  expect filer.plan(Item { id: "1", fields: [("a\u{200b}", "x")] }).home == "Found"
}

const unseen = " \t\n\u{a0}\u{3000}\u{ad}\u{200b}\u{200c}\u{200d}\u{200e}\u{200f}\u{2060}\u{feff}"

fn draw_unseen(edit rng: Rng) -> Text {
  choices = unseen.char_list()
  List.filled_by(rng.below(4), _ => "{choices[rng.below(choices.size)]}").join("")
}

test "a name is blank just when it has only whitespace and invisible characters" (seed: u64) {
  var rng = random.new(seed)
  for middle in ["", "a", "/", "\u{301}", "\u{34f}", "\u{2061}"] {
    for (rule, mistake) in uses_of(draw_unseen(edit rng) + middle + draw_unseen(edit rng)) {
      expect refusal_of(rule)
        == if middle == "" { InvalidRules.in_rule(0, rule.name, mistake) } else { none }
    }
  }
}
