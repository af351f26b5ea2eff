import ./rules { Branch }

fn rule(name: Str, then: List<Step>) -> Rule { Rule { name, when: :always, then } }

// Validates a rule that has the condition and the steps deep in a branch that would never run.
fn validate_nested(when: Condition, then: List<Step>) {
  branch = Branch { when: :any_of([:always, :none_of([when])]), then }
  validate("Inbox", [rule("r", [:stop, :first_match([branch])])])
}

expect validate(" ", []) fails :blank_default_place

test "every rule needs a name of its own" {
  expect validate("Inbox", [rule("\u{a0}", [])]) fails :in_rule(0, _, :blank_rule_name)
  expect validate("Inbox", [rule("a", []), rule("b", []), rule("a", [])]) fails :in_rule(
    2,
    "a",
    :repeated_rule_name,
  )
}

test "a blank place, label or field is refused" {
  expect validate_nested(:always, [each(Step.move_to(""), Step.copy_to(" "))]) fails :in_rule(
    0,
    "r",
    :blank_place,
  )
  expect validate_nested(:always, [:label("")]) fails :in_rule(_, _, :blank_label)
  expect validate_nested(:has_label(""), []) fails :in_rule(_, _, :blank_label)
  expect validate_nested(:field("", :exists), []) fails :in_rule(_, _, :blank_field_name)
}

test "an unfinished condition that would catch every item is refused" {
  group = each(Condition.all_of([]), Condition.none_of([]))
  expect validate_nested(group, [:discard]) fails :in_rule(_, _, :empty_group)

  search = each(FieldTest.contains(""), FieldTest.starts_with(""), FieldTest.ends_with(""))
  expect validate_nested(:field("f", search), [:discard]) fails :in_rule(_, _, :empty_search_text)
  expect validate_nested(:field("f", :above(0.0 / 0.0)), []) fails :in_rule(_, _, :limit_is_nan)
}

test "an empty block list and a test for an empty value are fine" {
  validate_nested(:any_of([]), [:discard])
  validate_nested(:field("subject", :equals("")), [:move_to("Inbox"), :copy_to("Inbox")])
}

test "a place can't be spelled two ways, even if one is the default place" {
  expect validate_nested(:always, [:copy_to("INBOX")]) fails :in_rule(
    _,
    _,
    :place_spelled_two_ways("Inbox", "INBOX"),
  )

  rules = [rule("a", [:move_to("Café")]), rule("b", [:copy_to("Café ")])]
  expect validate("Inbox", rules) fails :in_rule(1, "b", :place_spelled_two_ways("Café", "Café "))
}

test "a refusal says which rule to mend" {
  refusal = InvalidRules.in_rule(1, "b", :place_spelled_two_ways("Bills", "bills"))
  expect "{refusal}" == `rules[1] ("b") spells the place "Bills" as "bills"`
}
