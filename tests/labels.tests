// Which labels are one, as a user sees it. A label is keyed in several places, and they all have to
// agree.

import filing { Rule, Step }
import random { Rng }
import ./helpers { draw_run, holds, invisibles, name_pairs, plan_with, rule }

test "a later rule sees an added label, however either spells it" {
  pair = each(name_pairs())
  later = rule("later", [:move_to("Found")], when: :has_label(pair.second))
  plan = plan_with([rule("earlier", [:label(pair.first)]), later])
  expect (plan.home == "Found") == pair.is_one_name
}

test "a rule sees the item's own label, however either spells it" {
  pair = each(name_pairs())
  expect holds(:has_label(pair.second), labels: [pair.first]) == pair.is_one_name
}

test "a label isn't added again in another spelling" {
  pair = each(name_pairs())
  added: List<Text> = if pair.is_one_name { [] } else { [pair.second] }
  twice = plan_with([rule("r", [:label(pair.first), :label(pair.second)])])
  expect twice.labels == [pair.first] + added

  had = plan_with([rule("r", [:label(pair.second)])], labels: [pair.first])
  expect had.labels == added
}

test "a slash counts in a label" {
  expect plan_with([rule("r", [:label("a"), :label("a/"), :label("/")])]).labels == ["a", "a/", "/"]
}

// Invisible characters.

test "no invisible character counts in a label" {
  expect plan_with([rule("r", [:label("a"), :label("a{each(invisibles)}")])]).labels == ["a"]
}

const joined_team = "Team \u{1f469}\u{200d}\u{1f4bb}"
const cleaned_team = "Team \u{1f469}\u{1f4bb}"

fn team_rules(team: Str) -> List<Rule> {
  [
    Rule { name: "tag", when: :always, then: [:label_filled(`{team}`)] },
    Rule { name: "file", when: :has_label(team), then: [:move_to("Work")] },
    Rule { name: "rest", when: :always, then: [:discard] },
  ]
}

test "a filled label is found by the text that it was filled from" {
  (team, label) = each((joined_team, cleaned_team), ("نامه\u{200c}ها", "نامهها"))
  plan = plan_with(team_rules(team), [("team", team)])
  expect plan.home == "Work" and plan.labels == [label]
  expect plan_with(team_rules(team), [("team", "Team")]).home is none
}

test "an item that has a label with a joiner doesn't get it again" {
  plan = plan_with(team_rules(joined_team), [("team", joined_team)], [joined_team])
  expect plan.home == "Work" and plan.labels.is_empty() and plan.decisions[0].outcome is :already_so
}

test "a filled label merges with a plain one, which keeps its invisible characters" {
  tag = rule("tag", [:label(joined_team), :label_filled(`{team}`)])
  plan = plan_with([tag], [("team", joined_team)])
  expect plan.labels == [joined_team] and plan.decisions[1].outcome == :merged("tag")
}

test "an invisible character hides neither a label's whitespace nor its accent" {
  expect holds(:has_label("CAF\u{c9}"), labels: ["\u{200b} Cafe\u{ad}\u{301}"])
}

// The model starts from a label and spells it at random, so it never has to read a spelling.

// The spellings in a row are one label, and each row is a different label.
const spellings: List<List<Text>> = [
  ["café", " CAFE\u{301}\t"],
  ["cafe"],
  ["ca fe"],
  ["ca\u{34f}fe"],
  ["Straße", "STRASSE\u{a0}"],
  ["\u{d55c}", "\u{1112}\u{1161}\u{11ab}"],
  [cleaned_team],
]

fn spell_label(edit rng: Rng, row: [Text]) -> Text {
  var spelling = draw_run(edit rng, invisibles)
  for c in row[rng.below(row.size)].chars { spelling.add("{c}{draw_run(edit rng, invisibles)}") }
  spelling
}

test "invisible characters never hide a label, or get it added twice" (seed: u64) {
  var rng = random.new(seed)
  for row in spellings {
    for other in spellings {
      first = spell_label(edit rng, row)
      second = spell_label(edit rng, other)

      // The item gets the first label by a plain step, by a filled one, or by coming with it.
      ways: List<(List<Step>, List<Text>)> = [
        ([:label(first)], []),
        ([:label_filled(`{team}`)], []),
        ([], [first]),
      ]
      for (steps, own_labels) in ways {
        rules: List<Rule> = [
          Rule { name: "first", when: :always, then: steps },
          Rule { name: "file", when: :has_label(second), then: [:move_to("Work")] },
          Rule { name: "second", when: :always, then: [:label(second)] },
        ]

        plan = plan_with(rules, [("team", first)], own_labels)
        expect (plan.home == "Work") == (row == other)
        expect own_labels.size + plan.labels.size == if row == other { 1 } else { 2 }
      }
    }
  }
}
