// Labels that differ only in invisible characters, as a user sees them.

import filing { Filer, Item, Plan, Rule, RuleSet, Step }
import random { Rng }

const joined_team = "Team \u{1f469}\u{200d}\u{1f4bb}"
const cleaned_team = "Team \u{1f469}\u{1f4bb}"

fn plan_with(rules: List<Rule>, team: Str, labels: List<Text> = []) -> Plan {
  item = Item { id: "1", fields: [("team", team), ("subject", "tax re\u{ad}turn")], labels }
  Filer.new(RuleSet { default_place: "Inbox", rules }).plan(item)
}

fn team_rules(team: Str) -> List<Rule> {
  [
    Rule { name: "tag", when: :always, then: [:label_filled(`{team}`)] },
    Rule { name: "file", when: :has_label(team), then: [:move_to("Work")] },
    Rule { name: "rest", when: :always, then: [:discard] },
  ]
}

test "a filled label is found by the text that it was filled from" {
  (team, label) = each((joined_team, cleaned_team), ("نامه\u{200c}ها", "نامهها"))
  plan = plan_with(team_rules(team), team)
  expect plan.home == "Work" and plan.labels == [label]
  expect plan_with(team_rules(team), "Team").home is none
}

test "an item that has a label with a joiner doesn't get it again" {
  plan = plan_with(team_rules(joined_team), joined_team, [joined_team])
  expect plan.home == "Work" and plan.labels.is_empty() and plan.decisions[0].outcome is :already_so
}

test "a filled label merges with a plain one, which keeps its invisible characters" {
  rule = Rule { name: "tag", when: :always, then: [:label(joined_team), :label_filled(`{team}`)] }
  plan = plan_with([rule], joined_team)
  expect plan.labels == [joined_team] and plan.decisions[1].outcome == :merged("tag")
}

test "an invisible character hides neither a label's whitespace nor its accent" {
  rule = Rule { name: "file", when: :has_label("CAF\u{c9}"), then: [:move_to("Work")] }
  expect plan_with([rule], "", ["\u{200b} Cafe\u{ad}\u{301}"]).home == "Work"
}

test "a test on a value still sees invisible characters" {
  rule = Rule { name: "file", when: :field("subject", :contains("tax return")), then: [:discard] }
  expect plan_with([rule], "").home == "Inbox"
}

// The model starts from a label and spells it at random, so it never has to read a spelling.

// The spellings in a row are one label, and each row is a different label.
const spellings: List<List<Text>> = [
  ["café", " CAFE\u{301}\t"],
  ["cafe"],
  ["ca fe"],
  ["ca\u{34f}fe"],
  ["Straße", "STRASSE\u{a0}"],
  ["\u{d55c}", "\u{1112}\u{1161}\u{11ab}"],
  [cleaned_team],
]

const invisibles = "\u{ad}\u{200b}\u{200c}\u{200d}\u{200e}\u{200f}\u{2060}\u{feff}".char_list()

fn draw_invisibles(edit rng: Rng) -> Text {
  List.filled_by(rng.below(3), _ => "{invisibles[rng.below(invisibles.size)]}").join("")
}

fn spell(edit rng: Rng, row: [Text]) -> Text {
  var spelling = draw_invisibles(edit rng)
  for c in row[rng.below(row.size)].chars { spelling.add("{c}{draw_invisibles(edit rng)}") }
  spelling
}

test "invisible characters never hide a label, or get it added twice" (seed: u64) {
  var rng = random.new(seed)
  for row in spellings {
    for other in spellings {
      first = spell(edit rng, row)
      second = spell(edit rng, other)

      // The item gets the first label by a plain step, by a filled one, or by coming with it.
      ways: List<(List<Step>, List<Text>)> = [
        ([:label(first)], []),
        ([:label_filled(`{team}`)], []),
        ([], [first]),
      ]
      for (steps, own_labels) in ways {
        rules: List<Rule> = [
          Rule { name: "first", when: :always, then: steps },
          Rule { name: "file", when: :has_label(second), then: [:move_to("Work")] },
          Rule { name: "second", when: :always, then: [:label(second)] },
        ]

        plan = plan_with(rules, first, own_labels)
        expect (plan.home == "Work") == (row == other)
        expect own_labels.size + plan.labels.size == if row == other { 1 } else { 2 }
      }
    }
  }
}
