// Moves and copies to places that are filled in from the item, as a user sees them.

import filing { Branch, Decision, Failure, Filer, Item, Plan, Preview, Rule, RuleSet, Step }
import random
import unicode
import ./folder_model { draw_folder, folder_names, spell_above }
import ./helpers { Fields, draw_run, invisibles, plan_with, rule }

test "an item is filed by its client and its date" {
  rules = [rule("file", [:move_to_filled(`Clients/{client}/{date|year}-{date|month}`)])]
  date = "2026-12-31T23:30:00-05:00"
  cases: List<(Fields, Text)> = [
    ([("Client", " Acme Ltd "), ("Date", date)], "Clients/Acme Ltd/2026-12"),
    (
      [("client", " "), ("client", "Acme Ltd"), ("client", "Bolt"), ("date", date)],
      "Clients/Acme Ltd/2026-12",
    ),
    ([("client", `{date}`), ("date", "2028-02-29")], `Clients/{date}/2028-02`),
  ]

  (fields, place) = each(cases)
  plan = plan_with(rules, fields)
  expect plan.destinations() == [place]
  expect plan.decisions == [Decision { rule: "file", action: :move_to(place), outcome: :planned }]

  rule_set = RuleSet { default_place: "Inbox", rules }
  expect RuleSet.from_json(rule_set.to_json()) == rule_set
}

fn back_up_and_file(template: Str, fields: Fields) -> Plan {
  plan_with(
    [
      rule("backup", [:copy_to("Backup")]),
      rule("file", [:label("seen"), :move_to_filled(template)]),
    ],
    fields,
  )
}

test "if a slot can't be filled, the item is simply kept" {
  cases: List<(Fields, Failure)> = [
    (
      [("client", "Acme"), ("date", "2026-02-29")],
      Failure { rule: "file", cause: :missing_part("date") },
    ),
    ([], Failure { rule: "file", cause: :missing_value("client") }),
  ]

  (fields, failure) = each(cases)
  plan = back_up_and_file(`Clients/{client}/{date|year}`, fields)
  expect plan.destinations() == ["Inbox"] and plan.labels.is_empty() and plan.failure == failure
  expect plan.decisions == [
    Decision { rule: "backup", action: :copy_to("Backup"), outcome: :rolled_back("file") },
    Decision { rule: "file", action: :label("seen"), outcome: :rolled_back("file") },
  ]
}

test "fallbacks file an item that would have been kept" {
  template = `Clients/{client?Unsorted}/{date|year?No date}`
  undated = back_up_and_file(template, [("client", "Acme"), ("date", "2026-02-29")])
  expect undated.destinations() == ["Clients/Acme/No date", "Backup"] and undated.labels == ["seen"]

  empty = back_up_and_file(template, [])
  expect empty.destinations() == ["Clients/Unsorted/No date", "Backup"] and empty.labels == ["seen"]
}

test "a value or a fallback is made safe in a place, and not in a label" {
  (given, folder, label) = each(
    ("../../Payroll", ".._.._Payroll", "../../Payroll"),
    (".\u{200b}.", "__", ".."),
    ("Nord A/S", "Nord A_S", "Nord A/S"),
    ("a\\b\nc", "a_b_c", "a\\b\nc"),
    (" . ", "_", "."),
    ("...", "___", "..."),
    (". .", "_ _", ". ."),
    ("..\u{3000}.", "__\u{3000}_", "..\u{3000}."),
    (".\t.", "___", ".\t."),
    (". a .", ". a .", ". a ."),
  )

  slot = each(`{client}`, "\{absent?{given}}")
  step = each(Step.move_to_filled("Clients/{slot}/In"), Step.copy_to_filled("Clients/{slot}/In"))
  plan = plan_with([rule("file", [step, :label_filled(slot)])], [("client", given)])
  expect plan.destinations().last() == "Clients/{folder}/In" and plan.labels == [label]
}

test "a part is made safe too" {
  rules = [rule("file", [:move_to_filled(`{from|domain}/{from|lower}`)])]
  expect plan_with(rules, [("from", "A/B@..")]).home == "__/a_b@.."
}

test "a filled place takes a plain spelling, or else that of the first filled one" {
  rules: List<Rule> = [
    rule("owner", [:move_to_filled(`People/{owner}`)]),
    rule("cc", [:copy_to_filled(`people/{cc}/`)]),
  ]

  twice = plan_with(rules, [("owner", "Ann"), ("cc", "ANN")])
  expect twice.destinations() == ["People/Ann"]
  expect twice.decisions[1]
    == Decision { rule: "cc", action: :copy_to("People/Ann"), outcome: :merged("owner") }
  expect plan_with(rules, [("owner", "Ann"), ("cc", "Bob")]).destinations()
    == ["People/Ann", "people/Bob/"]

  branch = Branch { when: :has_label("never"), then: [:copy_to("PEOPLE/ann")] }
  unused = each(Rule { name: "unused", when: branch.when, then: branch.then }, rule("unused", [
    :first_match([branch]),
  ]))

  expect plan_with(rules + [unused], [("owner", "Ann"), ("cc", "ANN")]).destinations()
    == ["PEOPLE/ann"]
}

test "a filled place takes the default place's spelling" {
  mirror = rule("mirror", [:copy_to_filled(`{folder}`)])
  kept = plan_with([mirror], [("folder", "INBOX")])
  expect kept.destinations() == ["Inbox"]
  expect kept.decisions
    == [Decision { rule: "mirror", action: :copy_to("Inbox"), outcome: :already_so }]

  junk = Rule { ..rule("junk", [:discard]), priority: 1 }
  file = rule("file", [:move_to_filled(`Old/{folder}`)])
  discarded = plan_with([mirror, junk, file], [("folder", "INBOX")])
  expect discarded.home is none
    and discarded.decisions == [
      Decision { rule: "mirror", action: :copy_to("Inbox"), outcome: :planned },
      Decision { rule: "junk", action: :discard, outcome: :planned },
      Decision { rule: "file", action: :move_to("Old/INBOX"), outcome: :overruled("junk") },
    ]
}

test "a canceled action gives and takes a spelling too" {
  steps: List<Step> = [:move_to("Won"), :move_to_filled(`{a}`), :copy_to_filled(`{a|lower}/`)]
  expect plan_with([rule("r", steps)], [("a", "Lost")]).destinations() == ["Won", "Lost"]

  failed = plan_with([rule("r", steps + [Step.abort("no")])], [("a", "Lost")])
  expect failed.decisions[2].action == :copy_to("Lost")
}

fn clients_preview(template: Str) -> Preview {
  rules = [rule("file", [:move_to_filled(template)])]
  Preview.new(Filer.new(RuleSet { default_place: "Inbox", rules }), [
    Item { id: "a", fields: [("client", "ACME")] },
    Item { id: "b", fields: [("client", "Acme")] },
    Item { id: "c" },
    Item { id: "d", fields: [("client", "Cafe\u{301}")] },
    Item { id: "e", fields: [("client", "Caf\u{e9}")] },
  ])
}

test "one item never changes how another's place is spelled" {
  preview = clients_preview(`Clients/{client}`)
  expect preview.places.keys() == ["Clients/ACME", "Clients/Acme", "Inbox", "Clients/Caf\u{e9}"]
  expect preview.places.values() == [["a"], ["b"], ["c"], ["d", "e"]]
  expect preview.failed() == ["c"]
  expect clients_preview(`Clients/{client|lower}`).places.get("Clients/acme") == ["a", "b"]
}

test "lower gives one place for a letter that's composed only in lower case" {
  rules = [rule("file", [:move_to_filled(`Mail/{subject|lower}`)])]
  expect plan_with(rules, [("subject", each("J\u{30c}", "\u{1f0}"))]).home == "Mail/\u{1f0}"
}

// The harms, when a stranger writes the value.

test "no folder gets an item twice when it's filled in, and two folders both get it" (seed: u64) {
  var rng = random.new(seed)
  for first_row in 0..folder_names.size {
    folder = draw_folder(edit rng, first_row)
    other = if rng.below(3) == 0 { folder } else { draw_folder(edit rng, first_row) }
    first = spell_above(edit rng, folder)
    second = spell_above(edit rng, other)
    move = if rng.below(2) == 0 {
      Step.move_to("{first}Café")
    } else {
      :move_to_filled("{first}\{a}")
    }

    steps: List<Step> = [move, :copy_to_filled("{second}\{b}/")]
    plan = plan_with([rule("r", steps)], [("a", "Café"), ("b", " CA\u{200b}FE\u{301}")])
    expect plan.destinations()
      == if folder == other { ["{first}Café"] } else { ["{first}Café", "{second}CAFÉ/"] }
  }
}

// The levels that a path has for storage that ignores invisible characters and outer whitespace.
fn levels_of(place: Str) -> List<Text> {
  var visible: Text = place
  for invisible in invisibles { visible = visible.replace(invisible, "") }
  visible.replace(`\`, "/").split('/').map(level => unicode.trim(level))
}

test "a slot never adds, removes or climbs a level" (seed: u64) {
  var rng = random.new(seed)
  awkward: List<Text> = [
    ".",
    ".",
    ".",
    "..",
    "/",
    `\`,
    "@",
    ">",
    " ",
    "\n",
    "\u{0}",
    "\u{200b}",
    "\u{a0}",
    "\u{301}\u{302}",
  ]
  limits: List<Int?> = [none, 4, 5]
  limit = each(limits)
  for slots in [`{a}`, `{a}{b}`, `.{a}`, `{a}.`, `{a|domain}`, `{a|lower} `, `{a?..}`] {
    a = draw_run(edit rng, awkward) + draw_run(edit rng, awkward + invisibles)
    rules = [rule("r", [:move_to_filled("Top/{slots}/In")])]
    plan = plan_with(rules, [("a", a), ("b", draw_run(edit rng, awkward))], max_slot_bytes: limit)
    if plan.failure is not none {
      expect plan.destinations() == ["Inbox"]
    } else {
      expect levels_of(plan.home else "") is ["Top", level, "In"]
        and level.chars.any(c => c != '.' and not c.is_space())
    }
  }
}

test "in all of Unicode, a slot replaces just the slashes and the control characters" {
  set_time_limit(120s)
  rules = [rule("r", [:move_to_filled(`{a}`)])]
  filer = Filer.new(RuleSet { default_place: "Inbox", rules })
  for code in 0..=0x10ffff {
    c = Char.of(u32(code)) else continue
    home = filer.plan(Item { id: "1", fields: [("a", "1{c}2")] }).home
    if c is '/' | '\\' or unicode.category(c) is :control {
      expect home == "1_2"
    } else {
      expect home == if invisibles.has("{c}") { "12" } else { unicode.nfc("1{c}2") }
      expect home is some(place) and not place.has('/') and not place.has('\\')
    }
  }
}
