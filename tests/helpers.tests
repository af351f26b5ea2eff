// What the tests share. These call the package as a user does.

import filing {
  Condition, FieldTest, Filer, InvalidRules, Item, Plan, Precedence, Rule, RuleSet, Step,
}
import random { Rng }

pub type Fields = List<(Text, Text)>

pub fn rule(name: Str, then: List<Step>, when: Condition = :always) -> Rule {
  Rule { name, when, then }
}

pub fn move_and_copy(first: Str, second: Str) -> List<Rule> {
  [rule("a", [:move_to(first)]), rule("b", [:copy_to(second)])]
}

// The plan for one item, which has these fields and labels.
pub fn plan_with(
  rules: List<Rule>,
  fields: Fields = [],
  labels: List<Text> = [],
  default_place: Str = "Inbox",
  precedence: Precedence = Precedence {},
  max_slot_bytes: Int? = none,
) -> Plan {
  filer = Filer.new(RuleSet { default_place, rules, precedence, max_slot_bytes })
  filer.plan(Item { id: "1", fields, labels })
}

// Whether a rule with this condition runs for the item. It fails as that rule does.
pub fn holds(when: Condition, fields: Fields = [], labels: List<Text> = []) -> Bool {
  plan = plan_with([rule("r", [:move_to("Found")], when: when)], fields, labels)
  if plan.failure is some(failure) { fail failure.cause }
  plan.home == "Found"
}

pub fn passes(field_test: FieldTest, value: Str) -> Bool {
  holds(:field("f", field_test), [("f", value)])
}

// A label shows what slots give, with nothing replaced. This fails as the rule does.
pub fn label_for(template: Str, fields: Fields) -> Text {
  plan = plan_with([rule("r", [:label_filled(template)])], fields)
  if plan.failure is some(failure) { fail failure.cause }
  plan.labels[0]
}

// Why `Filer.new` refuses the rules, or none if it accepts them.
pub fn refusal_of(
  rules: List<Rule>,
  default_place: Str = "Inbox",
  max_slot_bytes: Int? = none,
) -> InvalidRules? {
  _ = Filer.new(RuleSet { default_place, rules, max_slot_bytes }) catch refusal { return refusal }
  none
}

// The tests' own list, which is kept apart from the code's so that it can check that one.
pub const invisibles: List<Text> = [
  "\u{ad}",
  "\u{200b}",
  "\u{200c}",
  "\u{200d}",
  "\u{200e}",
  "\u{200f}",
  "\u{2060}",
  "\u{feff}",
]

pub const spaces: List<Text> = [" ", "\t", "\n", "\u{a0}", "\u{3000}"]

// The spellings in a row are one name, and each row is a different name.
const names: List<List<Text>> = [
  ["grün", "GRÜN", "Gru\u{308}n", " grün\t", "\u{a0}GRU\u{308}N\u{3000}"],
  ["grun", "GRUN "],
  ["gr ün"],
  ["Straße", "STRASSE"],
  ["οδος", "ΟΔΟΣ"],
]

pub data NamePair { first: Text, second: Text, is_one_name: Bool }

// Each spelling of a label or a field's name, with each other one.
pub fn name_pairs() -> List<NamePair> {
  names.flat_map(row => row.flat_map(first => names.flat_map(other => other.map(second => NamePair {
    first,
    second,
    is_one_name: row == other,
  }))))
}

pub fn draw(edit rng: Rng, choices: [Text]) -> Text { choices[rng.below(choices.size)] }

// Up to three of the choices, one after another.
pub fn draw_run(edit rng: Rng, choices: [Text]) -> Text {
  List.filled_by(rng.below(4), _ => draw(edit rng, choices)).join("")
}
