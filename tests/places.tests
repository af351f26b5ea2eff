// Which places are blank, and which are two spellings of one, as a user sees it.

import filing { Decision, Filer, InvalidRules, Item, Plan, Rule, RuleSet, Step }
import random { Rng }
import unicode

fn plan_with(rules: List<Rule>, default_place: Str = "Inbox") -> Plan {
  item = Item { id: "1", fields: [("from", "ann@example.com"), ("subject", "Hello")] }
  Filer.new(RuleSet { default_place, rules }).plan(item)
}

fn rule(name: Str, step: Step) -> Rule { Rule { name, when: :always, then: [step] } }

fn move_and_copy(first: Str, second: Str) -> Plan {
  plan_with([rule("a", :move_to(first)), rule("b", :copy_to(second))])
}

fn refusal_of(first: Str, second: Str) -> InvalidRules? {
  _ = move_and_copy(first, second) catch refusal { return refusal }
  none
}

fn two_spellings(first: Str, second: Str) -> InvalidRules {
  :in_rule(1, "b", :place_spelled_two_ways(first, second))
}

test "slashes at the end or in a run don't make another place" {
  second = each("Bills/2026/", "Bills//2026", "bills/2026 / ")
  expect refusal_of("Bills/2026", second) == two_spellings("Bills/2026", second)
}

test "a slash at the start makes another place" {
  expect move_and_copy("Bills/2026", "/Bills/2026").destinations() == ["Bills/2026", "/Bills/2026"]
}

test "an invisible character doesn't make another place" {
  expect plan_with([rule("a", :copy_to("In\u{200b}box"))]) fails :in_rule(
    0,
    "a",
    :place_spelled_two_ways("Inbox", "In\u{200b}box"),
  )
}

test "a place that's spelled one way is given as it was written" {
  plan = move_and_copy("Bills/", "Bills/")
  expect plan.destinations() == ["Bills/"]
  expect plan.decisions[1]
    == Decision { rule: "b", action: :copy_to("Bills/"), outcome: :merged("a") }
}

// The model starts from a folder and spells it at random, so it never has to read a spelling.

// The spellings in a row are one name, and each row is a different name.
const names: List<List<Text>> = [
  ["bills", "Bills", "BILLS"],
  ["bil ls"],
  ["billsbills"],
  [`bills\`],
  ["café", "CAFÉ", "Cafe\u{301}"],
  ["cafe"],
  ["Straße", "STRASSE"],
  ["."],
]

const spaces: List<Text> = [" ", "\t", "\n", "\u{a0}", "\u{3000}"]

const invisibles: List<Text> = [
  "\u{ad}",
  "\u{200b}",
  "\u{200c}",
  "\u{200d}",
  "\u{200e}",
  "\u{200f}",
  "\u{2060}",
  "\u{feff}",
]

// Each name in the path goes by its row.
data Folder { starts_with_slash: Bool, path: List<Int> }

fn draw(edit rng: Rng, choices: [Text]) -> Text { choices[rng.below(choices.size)] }

fn draw_run(edit rng: Rng, choices: [Text]) -> Text {
  List.filled_by(rng.below(4), _ => draw(edit rng, choices)).join("")
}

// Three rows that are next to each other, so that the folders are alike and often the same.
fn draw_folder(edit rng: Rng, first_row: Int) -> Folder {
  path = List.filled_by(rng.below(3), _ => (first_row + rng.below(3)) % names.size)
  Folder { starts_with_slash: path.is_empty() or rng.below(2) == 0, path }
}

fn spell(edit rng: Rng, folder: Folder) -> Text {
  var visible = draw_run(edit rng, spaces)
  if folder.starts_with_slash { visible.add("/" + draw_run(edit rng, ["/"])) }
  for at, row in folder.path {
    if at > 0 { visible.add("/" + draw_run(edit rng, ["/"])) }
    visible.add(draw(edit rng, names[row]))
  }

  for _ in 0..2 {
    visible.add(draw_run(edit rng, ["/"]) + draw_run(edit rng, spaces))
  }

  var spelling = draw_run(edit rng, invisibles)
  for c in visible.chars {
    spelling.push_char(c)
    if rng.below(4) == 0 { spelling.add(draw_run(edit rng, invisibles)) }
  }

  spelling
}

test "no folder gets an item twice, and two folders both get it" (seed: u64) {
  var rng = random.new(seed)
  for first_row in 0..names.size {
    folder = draw_folder(edit rng, first_row)
    other = if rng.below(3) == 0 { folder } else { draw_folder(edit rng, first_row) }
    first = spell(edit rng, folder)
    second = spell(edit rng, other)
    if folder != other {
      expect move_and_copy(first, second).destinations() == [first, second]
    } else if first != second {
      expect refusal_of(first, second) == two_spellings(first, second)
      expect plan_with([rule("a", :copy_to(second))], first) fails :in_rule(
        0,
        "a",
        :place_spelled_two_ways(_, _),
      )
    }

    expect move_and_copy(first, first).destinations() == [first]
    expect plan_with([], first).destinations() == [first]
  }
}

test "no other character in Unicode is ignored inside a place" {
  set_time_limit(120s)
  var ignored = List<Text>()
  for code in 0..=0x10ffff {
    c = Char.of(u32(code)) else continue
    if refusal_of("12", "1{c}2") is not none { ignored.push("{c}") }
  }

  expect ignored == invisibles
}

test "whitespace beside a slash counts, unless it's at an end" {
  pairs: List<(Text, Text)> = [("a/b", "a /b"), ("a/b", "a/ b"), ("a/b", "a/ /b"), ("/a", "/ /a")]
  (first, second) = each(pairs)
  expect move_and_copy(first, second).destinations() == [first, second]
}

test "slashes and invisible characters count in a rule's name, a field's name and a value" {
  mark = each(["/"] + invisibles)
  plan = plan_with([
    Rule { name: "name{mark}", when: :always, then: [:label("a"), :label("a{mark}"), :label("/")] },
    Rule { name: "name", when: :field("subject{mark}", :exists), then: [:discard] },
    Rule { name: "value", when: :field("subject", :equals("Hello{mark}")), then: [:discard] },
    Rule { name: "/", when: :field("/", :exists), then: [:discard] },
  ])

  expect plan.home == "Inbox"
    and plan.labels == if mark == "/" { ["a", "a/", "/"] } else { ["a", "/"] }
}

// Filled places, in which a stranger writes the value.

fn plan_for_values(steps: List<Step>, a: Str, b: Str, max_slot_bytes: Int? = none) -> Plan {
  rules = [Rule { name: "r", when: :always, then: steps }]
  item = Item { id: "1", fields: [("a", a), ("b", b)] }
  Filer.new(RuleSet { default_place: "Inbox", rules, max_slot_bytes }).plan(item)
}

test "no folder gets an item twice when it's filled in, and two folders both get it" (seed: u64) {
  var rng = random.new(seed)
  for first_row in 0..names.size {
    folder = draw_folder(edit rng, first_row)
    other = if rng.below(3) == 0 { folder } else { draw_folder(edit rng, first_row) }
    first = spell_above(edit rng, folder)
    second = spell_above(edit rng, other)
    move = if rng.below(2) == 0 {
      Step.move_to("{first}Café")
    } else {
      :move_to_filled("{first}\{a}")
    }

    steps: List<Step> = [move, :copy_to_filled("{second}\{b}/")]
    plan = plan_for_values(steps, "Café", " CA\u{200b}FE\u{301}")
    expect plan.destinations()
      == if folder == other { ["{first}Café"] } else { ["{first}Café", "{second}CAFÉ/"] }
  }
}

// Spells a folder so that the name of one inside it can follow.
fn spell_above(edit rng: Rng, folder: Folder) -> Text {
  start = if folder.starts_with_slash { "/" } else { "" }
  start
    + folder.path.map(row => draw(edit rng, names[row]) + "/" + draw_run(edit rng, ["/"])).join("")
}

// The levels that a path has for storage that ignores invisible characters and outer whitespace.
fn levels_of(place: Str) -> List<Text> {
  var visible: Text = place
  for invisible in invisibles { visible = visible.replace(invisible, "") }
  visible.replace(`\`, "/").split('/').map(level => unicode.trim(level))
}

test "a slot never adds, removes or climbs a level" (seed: u64) {
  var rng = random.new(seed)
  awkward: List<Text> = [
    ".",
    ".",
    ".",
    "..",
    "/",
    `\`,
    "@",
    ">",
    " ",
    "\n",
    "\u{0}",
    "\u{200b}",
    "\u{a0}",
    "\u{301}\u{302}",
  ]
  limits: List<Int?> = [none, 4, 5]
  limit = each(limits)
  for slots in [`{a}`, `{a}{b}`, `.{a}`, `{a}.`, `{a|domain}`, `{a|lower} `, `{a?..}`] {
    a = draw_run(edit rng, awkward) + draw_run(edit rng, awkward + invisibles)
    plan =
      plan_for_values([:move_to_filled("Top/{slots}/In")], a, draw_run(edit rng, awkward), limit)
    if plan.failure is not none {
      expect plan.destinations() == ["Inbox"]
    } else {
      expect levels_of(plan.home else "") is ["Top", level, "In"]
        and level.chars.any(c => c != '.' and not c.is_space())
    }
  }
}

test "in all of Unicode, a slot replaces just the slashes and the control characters" {
  set_time_limit(120s)
  rules = [rule("r", :move_to_filled(`{a}`))]
  filer = Filer.new(RuleSet { default_place: "Inbox", rules })
  for code in 0..=0x10ffff {
    c = Char.of(u32(code)) else continue
    home = filer.plan(Item { id: "1", fields: [("a", "1{c}2")] }).home
    if c is '/' | '\\' or unicode.category(c) is :control {
      expect home == "1_2"
    } else {
      expect home == if invisibles.has("{c}") { "12" } else { unicode.nfc("1{c}2") }
      expect home is some(place) and not place.has('/') and not place.has('\\')
    }
  }
}
