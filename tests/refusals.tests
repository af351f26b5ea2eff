// What `Filer.new` refuses, and what it then says.

import filing { Branch, Condition, InvalidRules, Mistake, Plan, Rule, Step, TemplateSlip }
import random { Rng }
import ./helpers { draw_run, invisibles, move_and_copy, plan_with, refusal_of, rule, spaces }

fn message_for(
  rules: List<Rule>,
  default_place: Str = "Inbox",
  max_slot_bytes: Int? = none,
) -> Text {
  refusal = refusal_of(rules, default_place, max_slot_bytes) else return "accepted"
  "{refusal}"
}

// A slip is refused wherever it is.

// The condition itself, and the condition as the first and the last part of each kind of group.
fn in_each_group(condition: Condition) -> List<Condition> {
  var found: List<Condition> = [condition]
  orders: List<List<Condition>> = [[condition, :always], [:always, condition]]
  for parts in orders {
    found.extend([:all_of(parts), :any_of(parts), :none_of(parts)])
  }

  found
}

// The branch itself, and the branch as the first and the last of an outer one's.
fn in_each_branch(branch: Branch) -> List<Branch> {
  other = Branch { when: :always, then: [] }
  [
    branch,
    Branch { when: :always, then: [:first_match([branch, other]), :discard] },
    Branch { when: :always, then: [:stop, :first_match([other, branch])] },
  ]
}

// A rule "r" for each position that the condition and the steps can have, down to two levels.
fn rules_around(when: Condition, then: List<Step>) -> List<Rule> {
  in_each_group(when)
    .flat_map(inner => in_each_group(inner))
    .flat_map(grouped => in_each_branch(Branch { when: grouped, then }))
    .flat_map(inner => in_each_branch(inner))
    .map(outer => Rule { name: "r", when: outer.when, then: outer.then })
}

fn refusal_among_others(checked: Rule) -> InvalidRules? {
  refusal_of([rule("before", []), checked, rule("after", [])])
}

test "a slip in a condition is refused wherever it is" {
  nan = 0.0 / 0.0
  slips: List<(Condition, Mistake)> = [
    (:all_of([]), :empty_group),
    (:none_of([]), :empty_group),
    (:has_label(""), :blank_label),
    (:has_label("\u{3000}"), :blank_label),
    (:field("", :exists), :blank_field_name),
    (:field("\t", :exists), :blank_field_name),
    (:field("f", :contains("")), :empty_search_text),
    (:field("f", :starts_with("")), :empty_search_text),
    (:field("f", :ends_with("")), :empty_search_text),
    (:field("f", :matches(`a\b`)), :stray_backslash(`a\b`)),
    (:field("f", :below(nan)), :limit_is_nan),
    (:field("f", :at_most(nan)), :limit_is_nan),
    (:field("f", :at_least(nan)), :limit_is_nan),
    (:field("f", :above(nan)), :limit_is_nan),
  ]

  (slip, mistake) = each(slips)
  for placed in rules_around(slip, [:discard]) + rules_around(slip, []) {
    expect refusal_among_others(placed) == :in_rule(1, "r", mistake)
  }
}

test "a slip in a step is refused wherever it is" {
  slips: List<(Step, Mistake)> = [
    (:label(""), :blank_label),
    (:label(" "), :blank_label),
    (:move_to(""), :blank_place),
    (:move_to("\u{a0}"), :blank_place),
    (:copy_to(""), :blank_place),
    (:copy_to(" "), :blank_place),
    (:copy_to("INBOX"), :place_spelled_two_ways("Inbox", "INBOX")),
    (:move_to("inbox"), :place_spelled_two_ways("Inbox", "inbox")),
    (:copy_to("GRÜN"), :place_spelled_two_ways("Grün", "GRÜN")),
    (:move_to("Gru\u{308}n"), :place_spelled_two_ways("Grün", "Gru\u{308}n")),
  ]

  (slip, mistake) = each(slips)
  for placed in rules_around(:always, [:copy_to("Grün"), slip]) {
    expect refusal_among_others(placed) == :in_rule(1, "r", mistake)
  }
}

test "a slip in a template is refused in each step, wherever it is" {
  slips: List<(Text, TemplateSlip)> = [
    ("Clients", :no_slot),
    ("", :no_slot),
    (`{{client}}`, :no_slot),
    (`{client`, :unclosed_slot),
    (`{a{b}`, :brace_in_slot),
    (`{client}}`, :lone_closing_brace),
    (`{ }`, :blank_field_name),
    ("\{\u{3000}|year}", :blank_field_name),
    (`{date|day}`, :unknown_part("day")),
    (`{date|Year}`, :unknown_part("Year")),
    (`{client? }`, :empty_fallback),
    ("\{client?\u{200b}}", :empty_fallback),
  ]

  (template, slip) = each(slips)
  step = each(Step.move_to_filled(template), :copy_to_filled(template), :label_filled(template))
  for placed in rules_around(:always, [step]) {
    expect refusal_among_others(placed) == :in_rule(1, "r", :bad_template(template, slip))
  }
}

test "a catch-all is refused wherever it is, but only in a rule that discards" {
  slips: List<(Condition, Mistake)> = [
    (:none_of([:any_of([]), :any_of([])]), :discard_with_empty_none_of),
    (:field("f", :matches("*")), :discard_with_only_stars),
  ]

  (slip, mistake) = each(slips)
  for placed in rules_around(slip, [:move_to("A")]) {
    expect refusal_among_others(placed)
      == if has_discard(placed) { InvalidRules.in_rule(1, "r", mistake) } else { none }
    expect refusal_among_others(Rule { ..placed, then: placed.then + [Step.discard] })
      == :in_rule(1, "r", mistake)
  }
}

fn has_discard(checked: Rule) -> Bool { steps_of(checked).has(:discard) }

// All of a rule's steps at any depth, and a `first_match` that stands for the rule itself.
fn steps_of(checked: Rule) -> List<Step> {
  steps_within(:first_match([Branch { when: checked.when, then: checked.then }]))
}

fn steps_within(step: Step) -> List<Step> {
  branches_of(step).flat_map(branch => branch.then).flat_map(inner => steps_within(inner)) + [step]
}

fn branches_of(step: Step) -> List<Branch> {
  if step is :first_match(branches) { branches } else { [] }
}

test "a sound condition is accepted wherever it is" {
  sound = each(
    Condition.any_of([]),
    Condition.has_label(" a "),
    Condition.field("f", :equals("")),
    Condition.field("f", :contains(" ")),
    Condition.field("f", :matches("")),
    Condition.field("f", :below(F64.infinity())),
  )

  steps: List<Step> = [
    :move_to("Grün"),
    :copy_to("Grün"),
    :copy_to("Grun"),
    :move_to("Inbox"),
    :copy_to("Inbox"),
  ]
  for placed in rules_around(sound, steps) { expect refusal_among_others(placed) is none }
}

// Names.

test "every rule needs a name of its own" {
  expect refusal_of([rule("\u{a0}", [])]) == :in_rule(0, "\u{a0}", :blank_rule_name)
  expect refusal_of([rule("a", []), rule("b", []), rule("a", [])])
    == :in_rule(2, "a", :repeated_rule_name)
}

test "rule names are compared exactly" {
  expect refusal_of([rule("a", []), rule("a ", []), rule("A", [])]) is none
}

// Each way that a rule can have a name in it, and the mistake if that name is blank.
fn uses_of(name: Str) -> List<(Rule, Mistake)> {
  template = "\{{name}}"
  blank_slot = Mistake.bad_template(template, :blank_field_name)
  [
    (rule(name, []), :blank_rule_name),
    (rule("r", [:label(name)]), :blank_label),
    (rule("r", [], when: :has_label(name)), :blank_label),
    (rule("r", [], when: :field(name, :exists)), :blank_field_name),
    (rule("r", [:label_filled(template)]), blank_slot),
    (rule("r", [:move_to_filled(template)]), blank_slot),
    (rule("r", [:copy_to_filled(template)]), blank_slot),
  ]
}

test "a name that can't be seen is refused as blank" {
  (named, mistake) = each(uses_of(each("\u{200b}", " \u{feff}")))
  expect refusal_of([named]) == :in_rule(0, named.name, mistake)
}

test "a name is blank just when it has only whitespace and invisible characters" (seed: u64) {
  var rng = random.new(seed)
  unseen = spaces + invisibles
  for middle in ["", "a", "/", "\u{301}", "\u{34f}", "\u{2061}"] {
    for (named, mistake) in uses_of(
      draw_run(edit rng, unseen) + middle + draw_run(edit rng, unseen)
    ) {
      expect refusal_of([named])
        == if middle == "" { InvalidRules.in_rule(0, named.name, mistake) } else { none }
    }
  }
}

// Places. places.tests has which of them are spellings of one.

expect refusal_of([], " ") == :blank_default_place

test "a place that can't be seen is blank" {
  blank = each("\u{feff} ", "\u{200b}")
  expect refusal_of([rule("a", [:move_to(blank)])]) == :in_rule(0, "a", :blank_place)
  expect refusal_of([], blank) == :blank_default_place
}

test "any mix of whitespace and invisible characters is a blank place" (seed: u64) {
  var rng = random.new(seed)
  blank = draw_run(edit rng, spaces + invisibles)
  expect refusal_of([], blank) == :blank_default_place
  expect refusal_of(move_and_copy(blank, "Bills")) == :in_rule(0, "a", :blank_place)
  expect refusal_of(move_and_copy("Bills", blank)) == :in_rule(1, "b", :blank_place)
}

test "a place can't be spelled two ways, even in two rules or if one is the default place" {
  rules = [rule("a", [:move_to("Café")]), rule("b", [:copy_to("Café ")])]
  expect refusal_of(rules) == :in_rule(1, "b", :place_spelled_two_ways("Café", "Café "))
  expect refusal_of([rule("r", [:copy_to("GRÜN")])], "Grün")
    == :in_rule(0, "r", :place_spelled_two_ways("Grün", "GRÜN"))
}

test "templates aren't checked for two spellings" {
  steps: List<Step> = [:move_to(`A/{b}`), :move_to_filled(`a/{b}`), :copy_to_filled(`A/{B}/`)]
  for placed in rules_around(:always, steps) { expect refusal_among_others(placed) is none }
}

test "a limit under 4 is refused, even with no template" {
  limit = each(3, 0, -1, Int.min_value())
  step = each(Step.move_to("Mail"), :move_to_filled(`Mail/{subject}`))
  expect refusal_of([rule("file", [step])], max_slot_bytes: limit) == :slot_limit_too_small(limit)
  expect "{InvalidRules.slot_limit_too_small(3)}"
    == "max_slot_bytes is 3, and a limit under 4 is too small"
}

// Backslashes in patterns.

fn protecting(pattern: Str) -> Rule {
  rule("r", [:move_to("Kept")], when: :field("path", :matches(pattern)))
}

test "a backslash that escapes nothing is refused, even in a rule that only labels" {
  pattern = each(`C:\Users\*`, `a\`, `a\\\b`)
  moving = protecting(pattern)
  branch = Branch { when: Condition.any_of([:always, moving.when]), then: [:label("a")] }
  labeling = rule("r", [:first_match([branch])])
  expect refusal_of([each(moving, labeling)]) == :in_rule(0, "r", :stray_backslash(pattern))
}

test "every short pattern is accepted just when it has no backslash but those of its escapes" {
  tokens: List<Text> = [`\`, "*", "?", "a", "\u{301}"]
  var patterns: List<Text> = [""]
  for _ in 0..5 {
    patterns = patterns.flat_map(pattern => tokens.map(token => pattern + token))
    for pattern in patterns {
      rest = pattern.replace(`\\`, "x").replace(`\*`, "x").replace(`\?`, "x")
      expect (refusal_of([protecting(pattern)]) is none) == not rest.has('\\')
    }
  }
}

// Slips that are refused only in a rule that discards.

fn plan_for_sender(rules: List<Rule>, sender: Str = "ann@example.com") -> Plan {
  plan_with(rules, [("from", sender), ("subject", "Hello")])
}

fn strangers(when: Condition) -> Rule { Rule { name: "strangers", when, then: [:discard] } }

fn search(pattern: Str) -> Rule {
  branch = Branch { when: :field("subject", :matches(pattern)), then: [:discard] }
  Rule { name: "search", when: :always, then: [:first_match([branch])] }
}

test "a discard of whatever isn't on an empty allow list is refused" {
  when = each(
    Condition.none_of([:any_of([])]),
    Condition.all_of([:field("from", :exists), :none_of([:all_of([:any_of([])])])]),
  )

  expect refusal_of([strangers(when)]) == :in_rule(0, "strangers", :discard_with_empty_none_of)
}

test "a discard of whatever an empty search box finds is refused" {
  expect refusal_of([search(each("**", "*"))]) == :in_rule(0, "search", :discard_with_only_stars)
}

test "a discard of whatever is on an empty block list is accepted" {
  expect refusal_of([rule("r", [:discard], when: :any_of([]))]) is none
}

test "a discard of whatever ends in a real star is accepted" {
  expect plan_for_sender([search(`*\*`)]).destinations() == ["Inbox"]
}

test "a rule with no discard may have an empty list or a pattern of stars" {
  plan = plan_for_sender([
    Rule { name: "blocked", when: :any_of([]), then: [:discard] },
    Rule { name: "rest", when: :none_of([:any_of([])]), then: [:move_to("Seen")] },
    Rule { name: "titled", when: :field("subject", :matches("*")), then: [:label("t")] },
  ])

  expect plan.destinations() == ["Seen"] and plan.labels == ["t"]
}

test "an allow list may have an empty part beside one that isn't" {
  allowing = strangers(:none_of([:any_of([]), :field("from", :ends_with("@example.com"))]))
  expect plan_for_sender([allowing]).destinations() == ["Inbox"]
  expect plan_for_sender([allowing], "bob@other.example").destinations() == []
}

test "of two catch-alls, the refusal is for the first" {
  stars = Condition.field("f", :matches("*"))
  empty = Condition.none_of([:any_of([])])
  expect refusal_of([strangers(:all_of([stars, empty]))])
    == :in_rule(0, "strangers", :discard_with_only_stars)
  expect refusal_of([strangers(:all_of([empty, stars]))])
    == :in_rule(0, "strangers", :discard_with_empty_none_of)
}

// The harm of a discard, whatever form the slip takes.

// Groups within groups, as a form sends them when none of its lists has been filled in.
fn draw_empty_lists(edit rng: Rng, depth: Int) -> Condition {
  if depth == 0 { return :any_of([]) }
  draw_group(edit rng, List.filled_by(rng.below(3), _ => draw_empty_lists(edit rng, depth - 1)))
}

test "a rule whose lists are all empty never discards an item" (seed: u64) {
  var rng = random.new(seed)
  for depth in 0..5 {
    plan = plan_for_sender([strangers(draw_empty_lists(edit rng, depth))]) catch _ { continue }
    expect plan.home == "Inbox"
  }
}

test "a discard by a pattern is refused just when no value could escape it" {
  pieces: List<Text> = ["", "*", "?", `\`, "a", " ", "\u{200b}", "＊"]
  when = Condition.field("from", :matches("{each(pieces)}{each(pieces)}{each(pieces)}"))
  mover = Rule { name: "mover", when, then: [:move_to("Found")] }
  catches_all = ["", "x"].all(
    sender => plan_for_sender([mover], sender).home == "Found"
  ) catch refusal {
    expect refusal is :in_rule(0, "mover", :stray_backslash(_))
    expect plan_for_sender([strangers(when)]) fails :in_rule(0, "strangers", :stray_backslash(_))
    return
  }

  expect (refusal_of([strangers(when)]) is not none) == catches_all
}

// Discards in rules of any shape, against a model that lists all that's in them.

test "a rule is refused just when it has a discard and a slip, wherever each is" (seed: u64) {
  var rng = random.new(seed)
  for _ in 0..20 {
    drawn = Rule {
      name: "r",
      when: draw_risky_condition(edit rng, 3),
      then: draw_risky_steps(edit rng, 3),
    }

    conditions = steps_of(drawn)
      .flat_map(step => branches_of(step))
      .flat_map(branch => conditions_within(branch.when))
    expect (refusal_of([drawn]) is not none)
      == (has_discard(drawn) and conditions.any(one => is_slip(one)))
  }
}

fn is_slip(condition: Condition) -> Bool {
  has_test = conditions_within(condition).any(one => one is :always | :has_label(_) | :field(_, _))
  (condition is :none_of(_) and not has_test) or condition is :field(_, :matches("*" | "***"))
}

fn conditions_within(condition: Condition) -> List<Condition> {
  :all_of(parts) | :any_of(parts) | :none_of(parts) = condition else return [condition]
  parts.flat_map(part => conditions_within(part)) + [condition]
}

fn draw_group(edit rng: Rng, parts: List<Condition>) -> Condition {
  match rng.below(3) {
    0 if parts.size > 0 => :all_of(parts)
    1 if parts.size > 0 => :none_of(parts)
    else => :any_of(parts)
  }
}

fn draw_risky_condition(edit rng: Rng, depth: Int) -> Condition {
  patterns: List<Text> = ["*", "***", "", "*a*", `*\*`, "?*", "* "]
  match rng.below(if depth == 0 { 5 } else { 10 }) {
    0 => :always
    1 => :has_label("*")
    2 => :field("subject", :contains("*"))
    3 => :field("subject", :matches(patterns[rng.below(patterns.size)]))
    4 => :any_of([])
    else => draw_group(
      edit rng,
      List.filled_by(rng.below(4), _ => draw_risky_condition(edit rng, depth - 1)),
    )
  }
}

fn draw_risky_steps(edit rng: Rng, depth: Int) -> List<Step> {
  List.filled_by(rng.below(4), _ => match rng.below(if depth == 0 { 4 } else { 7 }) {
    0 => Step.discard
    1 => Step.stop
    2 => Step.abort("no")
    3 => Step.move_to("Seen")
    else => Step.first_match(List.filled_by(rng.below(3), _ => Branch {
      when: draw_risky_condition(edit rng, 2),
      then: draw_risky_steps(edit rng, depth - 1),
    }))
  })
}

// Messages.

test "a refusal says what's wrong in plain words" {
  expect message_for([], " ") == "the default place is blank"
  expect message_for([rule("a", []), rule("a", [])])
    == `rules[1] ("a") has the same name as an earlier rule`
  expect message_for([rule("a", [], when: :all_of([]))])
    == `rules[0] ("a") has an empty all_of or none_of, which every item would pass`
  expect message_for([rule("a", [], when: :field("f", :contains("")))])
    == `rules[0] ("a") looks for empty text, which every value would pass`
  expect message_for([rule("a", [:move_to_filled(`{f`)])])
    == `rules[0] ("a") has an unclosed slot in the template "{f"`
}

test "a refusal is for the default place, or else the first bad rule, before the limit" {
  rules = [rule("a", [:label(" ")]), rule("b", [:move_to("")])]
  expect message_for(rules, max_slot_bytes: 3) == `rules[0] ("a") names a blank label`
  expect message_for(rules, " ", max_slot_bytes: 3) == "the default place is blank"
}

test "a refusal says which rule to mend" {
  refusal = InvalidRules.in_rule(1, "b", :place_spelled_two_ways("Bills", "bills"))
  expect "{refusal}"
    == `rules[1] ("b") spells the place "Bills" as "bills": `
      + "the first has U+0042 where the second has U+0062"
}

test "a refusal says which catch-all a discard has" {
  expect "{InvalidRules.in_rule(0, "r", :discard_with_empty_none_of)}".starts_with(
    `rules[0] ("r") has a discard, and a none_of with only empty lists`
  )
  expect "{InvalidRules.in_rule(0, "r", :discard_with_only_stars)}".starts_with(
    `rules[0] ("r") has a discard, and a pattern of only stars`
  )
}

test "a refusal quotes the template, and says what's wrong with it" {
  expect "{InvalidRules.in_rule(0, "r", :bad_template(`{date|day}`, :unknown_part("day")))}"
    == `rules[0] ("r") has the unknown part "day" in the template "{date|day}"`
}

test "a refusal of two spellings gives the codes where they first differ" {
  (first, second, difference) = each(
    ("Inbox", "In\u{200b}box", "the first has U+0062 where the second has U+200B"),
    ("Caf\u{e9}", "Cafe\u{301}", "the first has U+00E9 where the second has U+0065"),
    ("Inbox", "Inbox\u{a0}", "the first ends where the second has U+00A0"),
    ("Bills/", "Bills", "the first has U+002F where the second ends"),
  )

  expect message_for([rule("r", [:move_to(first), :copy_to(second)])])
    == "rules[0] (\"r\") spells the place \"{first}\" as \"{second}\": {difference}"
}

// Some of these share their first bytes, and their codes have four to six digits.
const codes: List<(Text, Text)> = [
  ("\t", "has U+0009"),
  ("\u{a0}", "has U+00A0"),
  ("\u{ad}", "has U+00AD"),
  ("\u{301}", "has U+0301"),
  ("\u{200b}", "has U+200B"),
  ("\u{200c}", "has U+200C"),
  ("\u{10400}", "has U+10400"),
  ("\u{10428}", "has U+10428"),
  ("\u{10ffff}", "has U+10FFFF"),
  ("", "ends"),
]

test "any two spellings are told apart in plain ASCII" (start: Text, rest: Text) {
  for (a, words_for_a) in codes {
    for (b, words_for_b) in codes.filter(code => code.0 != a) {
      first = start + if a == "" { "" } else { a + rest }
      second = start + if b == "" { "" } else { b + start }
      refusal = InvalidRules.in_rule(0, "r", :place_spelled_two_ways(first, second))
      expect "{refusal}".ends_with(": the first {words_for_a} where the second {words_for_b}")
    }
  }
}

test "a refusal quotes the pattern, and says how to write a real backslash" {
  expect message_for([protecting(`C:\Users\*`)])
    == `rules[0] ("r") has a backslash that escapes nothing in the pattern "C:\Users\*". `
      + "Write two backslashes for a real one"
}
