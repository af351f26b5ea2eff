import ./rules { Branch }

fn rule(name: Str, then: List<Step>) -> Rule { Rule { name, when: :always, then } }

// Validates a rule that has the condition and the steps deep in a branch that would never run.
fn validate_nested(when: Condition, then: List<Step>) {
  branch = Branch { when: :any_of([:always, :none_of([when])]), then }
  _ = validate("Inbox", [rule("r", [:stop, :first_match([branch])])])
}

expect validate(" ", []) fails :blank_default_place

test "every rule needs a name of its own" {
  expect validate("Inbox", [rule("\u{a0}", [])]) fails :in_rule(0, _, :blank_rule_name)
  expect validate("Inbox", [rule("a", []), rule("b", []), rule("a", [])]) fails :in_rule(
    2,
    "a",
    :repeated_rule_name,
  )
}

test "a blank place, label or field is refused" {
  expect validate_nested(:always, [each(Step.move_to(""), Step.copy_to(" "))]) fails :in_rule(
    0,
    "r",
    :blank_place,
  )
  expect validate_nested(:always, [:label("")]) fails :in_rule(_, _, :blank_label)
  expect validate_nested(:has_label(""), []) fails :in_rule(_, _, :blank_label)
  expect validate_nested(:field("", :exists), []) fails :in_rule(_, _, :blank_field_name)
}

test "an unfinished condition that would catch every item is refused" {
  group = each(Condition.all_of([]), Condition.none_of([]))
  expect validate_nested(group, [:discard]) fails :in_rule(_, _, :empty_group)

  search = each(FieldTest.contains(""), FieldTest.starts_with(""), FieldTest.ends_with(""))
  expect validate_nested(:field("f", search), [:discard]) fails :in_rule(_, _, :empty_search_text)
  expect validate_nested(:field("f", :above(0.0 / 0.0)), []) fails :in_rule(_, _, :limit_is_nan)
}

test "an empty block list and a test for an empty value are fine" {
  _ = validate("Inbox", [Rule { name: "r", when: :any_of([]), then: [:discard] }])
  validate_nested(:any_of([]), [:move_to("Junk")])
  validate_nested(:field("subject", :equals("")), [:move_to("Inbox"), :copy_to("Inbox")])
}

test "a place can't be spelled two ways, even if one is the default place" {
  expect validate_nested(:always, [:copy_to("INBOX")]) fails :in_rule(
    _,
    _,
    :place_spelled_two_ways("Inbox", "INBOX"),
  )

  rules = [rule("a", [:move_to("Café")]), rule("b", [:copy_to("Café ")])]
  expect validate("Inbox", rules) fails :in_rule(1, "b", :place_spelled_two_ways("Café", "Café "))
}

test "a refusal says which rule to mend" {
  refusal = InvalidRules.in_rule(1, "b", :place_spelled_two_ways("Bills", "bills"))
  expect "{refusal}"
    == `rules[1] ("b") spells the place "Bills" as "bills": `
      + "the first has U+0042 where the second has U+0062"
}

test "a refusal says which catch-all a discard has" {
  expect "{InvalidRules.in_rule(0, "r", :discard_with_empty_none_of)}".starts_with(
    `rules[0] ("r") has a discard, and a none_of with only empty lists`
  )
  expect "{InvalidRules.in_rule(0, "r", :discard_with_only_stars)}".starts_with(
    `rules[0] ("r") has a discard, and a pattern of only stars`
  )
}

// The condition itself, and the condition as the first and the last part of each kind of group.
fn in_each_group(condition: Condition) -> List<Condition> {
  var found: List<Condition> = [condition]
  orders: List<List<Condition>> = [[condition, :always], [:always, condition]]
  for parts in orders {
    found.extend([:all_of(parts), :any_of(parts), :none_of(parts)])
  }

  found
}

// The branch itself, and the branch as the first and the last of an outer one's.
fn in_each_branch(branch: Branch) -> List<Branch> {
  other = Branch { when: :always, then: [] }
  [
    branch,
    Branch { when: :always, then: [:first_match([branch, other]), :discard] },
    Branch { when: :always, then: [:stop, :first_match([other, branch])] },
  ]
}

// A rule "r" for each position that the condition and the steps can have, down to two levels.
fn rules_around(when: Condition, then: List<Step>) -> List<Rule> {
  in_each_group(when)
    .flat_map(inner => in_each_group(inner))
    .flat_map(grouped => in_each_branch(Branch { when: grouped, then }))
    .flat_map(inner => in_each_branch(inner))
    .map(outer => Rule { name: "r", when: outer.when, then: outer.then })
}

fn refusal_of(checked: Rule) -> InvalidRules? {
  _ = validate("Inbox", [rule("before", []), checked, rule("after", [])]) catch e { return e }
  none
}

test "a rule that would discard every item by an empty group is refused" {
  unfinished = Rule { name: "r", when: :all_of([]), then: [:discard] }
  expect refusal_of(unfinished) == :in_rule(1, "r", :empty_group)
}

test "a slip in a condition is refused wherever it is" {
  nan = 0.0 / 0.0
  slips: List<(Condition, Mistake)> = [
    (:all_of([]), :empty_group),
    (:none_of([]), :empty_group),
    (:has_label("\u{3000}"), :blank_label),
    (:field("\t", :exists), :blank_field_name),
    (:field("f", :contains("")), :empty_search_text),
    (:field("f", :starts_with("")), :empty_search_text),
    (:field("f", :ends_with("")), :empty_search_text),
    (:field("f", :matches(`a\b`)), :stray_backslash(`a\b`)),
    (:field("f", :below(nan)), :limit_is_nan),
    (:field("f", :at_most(nan)), :limit_is_nan),
    (:field("f", :at_least(nan)), :limit_is_nan),
    (:field("f", :above(nan)), :limit_is_nan),
  ]

  (slip, mistake) = each(slips)
  for placed in rules_around(slip, [:discard]) {
    expect refusal_of(placed) == :in_rule(1, "r", mistake)
  }
}

test "a catch-all is refused wherever it is, but only in a rule that discards" {
  slips: List<(Condition, Mistake)> = [
    (:none_of([:any_of([]), :any_of([])]), :discard_with_empty_none_of),
    (:field("f", :matches("*")), :discard_with_only_stars),
  ]

  (slip, mistake) = each(slips)
  for placed in rules_around(slip, [:move_to("A")]) {
    expect refusal_of(placed)
      == if has_discard(placed.then) { InvalidRules.in_rule(1, "r", mistake) } else { none }
    expect refusal_of(Rule { ..placed, then: placed.then + [Step.discard] })
      == :in_rule(1, "r", mistake)
  }
}

test "a slip in a step is refused wherever it is" {
  slips: List<(Step, Mistake)> = [
    (:label(" "), :blank_label),
    (:move_to("\u{a0}"), :blank_place),
    (:copy_to(""), :blank_place),
    (:move_to("inbox"), :place_spelled_two_ways("Inbox", "inbox")),
    (:copy_to("GRÜN"), :place_spelled_two_ways("Grün", "GRÜN")),
    (:move_to("Gru\u{308}n"), :place_spelled_two_ways("Grün", "Gru\u{308}n")),
  ]

  (slip, mistake) = each(slips)
  for placed in rules_around(:always, [:copy_to("Grün"), slip]) {
    expect refusal_of(placed) == :in_rule(1, "r", mistake)
  }
}

test "a sound condition is accepted wherever it is" {
  sound = each(
    Condition.any_of([]),
    Condition.has_label(" a "),
    Condition.field("f", :contains(" ")),
    Condition.field("f", :matches("")),
    Condition.field("f", :below(F64.infinity())),
  )

  for placed in rules_around(sound, [:move_to("Grün"), :copy_to("Grün"), :copy_to("Grun")]) {
    expect refusal_of(placed) is none
  }
}

expect validate("Grün", [rule("r", [:copy_to("GRÜN")])]) fails :in_rule(
  0,
  "r",
  :place_spelled_two_ways("Grün", "GRÜN"),
)

test "a slip in a template is refused in each step, wherever it is" {
  slips: List<(Text, TemplateSlip)> = [
    ("Clients", :no_slot),
    ("", :no_slot),
    (`{{client}}`, :no_slot),
    (`{client`, :unclosed_slot),
    (`{a{b}`, :brace_in_slot),
    (`{client}}`, :lone_closing_brace),
    (`{ }`, :blank_field_name),
    ("\{\u{3000}|year}", :blank_field_name),
    (`{date|day}`, :unknown_part("day")),
    (`{date|Year}`, :unknown_part("Year")),
    (`{client? }`, :empty_fallback),
    ("\{client?\u{200b}}", :empty_fallback),
  ]

  (template, slip) = each(slips)
  step = each(Step.move_to_filled(template), :copy_to_filled(template), :label_filled(template))
  for placed in rules_around(:always, [step]) {
    expect refusal_of(placed) == :in_rule(1, "r", :bad_template(template, slip))
  }

  expect validate_nested(:always, [step]) fails :in_rule(0, "r", :bad_template(_, _))
}

test "a refusal quotes the template, and says what's wrong with it" {
  expect "{InvalidRules.in_rule(0, "r", :bad_template(`{date|day}`, :unknown_part("day")))}"
    == `rules[0] ("r") has the unknown part "day" in the template "{date|day}"`
}

test "templates aren't checked for two spellings" {
  validate_nested(:always, [:move_to(`A/{b}`), :move_to_filled(`a/{b}`), :copy_to_filled(`A/{B}/`)])
}
