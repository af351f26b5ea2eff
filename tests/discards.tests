// The slips that are refused only in a rule that discards, as a user sees them.

import filing { Branch, Condition, Filer, Item, Plan, Rule, RuleSet, Step }
import random { Rng }

fn plan_with(rules: List<Rule>, sender: Str = "ann@example.com") -> Plan {
  item = Item { id: "1", fields: [("from", sender), ("subject", "Hello")] }
  Filer.new(RuleSet { default_place: "Inbox", rules }).plan(item)
}

fn strangers(when: Condition) -> Rule { Rule { name: "strangers", when, then: [:discard] } }

fn search(pattern: Str) -> Rule {
  branch = Branch { when: :field("subject", :matches(pattern)), then: [:discard] }
  Rule { name: "search", when: :always, then: [:first_match([branch])] }
}

test "a discard of whatever isn't on an empty allow list is refused" {
  when = each(
    Condition.none_of([:any_of([])]),
    Condition.all_of([:field("from", :exists), :none_of([:all_of([:any_of([])])])]),
  )

  expect plan_with([strangers(when)]) fails :in_rule(0, "strangers", :discard_with_empty_none_of)
}

test "a discard of whatever an empty search box finds is refused" {
  expect plan_with([search(each("**", "*"))]) fails :in_rule(0, "search", :discard_with_only_stars)
}

test "a discard of whatever ends in a real star is accepted" {
  expect plan_with([search(`*\*`)]).destinations() == ["Inbox"]
}

test "a rule with no discard may have an empty list or a pattern of stars" {
  plan = plan_with([
    Rule { name: "blocked", when: :any_of([]), then: [:discard] },
    Rule { name: "rest", when: :none_of([:any_of([])]), then: [:move_to("Seen")] },
    Rule { name: "titled", when: :field("subject", :matches("*")), then: [:label("t")] },
  ])

  expect plan.destinations() == ["Seen"] and plan.labels == ["t"]
}

test "an allow list may have an empty part beside one that isn't" {
  rule = strangers(:none_of([:any_of([]), :field("from", :ends_with("@example.com"))]))
  expect plan_with([rule]).destinations() == ["Inbox"]
  expect plan_with([rule], "bob@other.example").destinations() == []
}

// The harm, whatever form the slip takes.

// Groups within groups, as a form sends them when none of its lists has been filled in.
fn draw_empty_lists(edit rng: Rng, depth: Int) -> Condition {
  if depth == 0 { return :any_of([]) }
  draw_group(edit rng, List.filled_by(rng.below(3), _ => draw_empty_lists(edit rng, depth - 1)))
}

test "a rule whose lists are all empty never discards an item" (seed: u64) {
  var rng = random.new(seed)
  for depth in 0..5 {
    plan = plan_with([strangers(draw_empty_lists(edit rng, depth))]) catch _ { continue }
    expect plan.home == "Inbox"
  }
}

test "a discard by a pattern is refused just when no value could escape it" {
  pieces: List<Text> = ["", "*", "?", `\`, "a", " ", "\u{200b}", "＊"]
  when = Condition.field("from", :matches("{each(pieces)}{each(pieces)}{each(pieces)}"))
  mover = Rule { name: "mover", when, then: [:move_to("Found")] }
  catches_all = ["", "x"].all(sender => plan_with([mover], sender).home == "Found") catch refusal {
    expect refusal is :in_rule(0, "mover", :stray_backslash(_))
    expect plan_with([strangers(when)]) fails :in_rule(0, "strangers", :stray_backslash(_))
    return
  }

  expect is_refused(strangers(when)) == catches_all
}

// Rules of any shape, against a model that lists all that's in them.

fn is_refused(rule: Rule) -> Bool {
  _ = plan_with([rule]) catch _ { return true }
  false
}

test "a rule is refused just when it has a discard and a slip, wherever each is" (seed: u64) {
  var rng = random.new(seed)
  for _ in 0..20 {
    rule = Rule { name: "r", when: draw_condition(edit rng, 3), then: draw_steps(edit rng, 3) }
    steps = steps_within(:first_match([Branch { when: rule.when, then: rule.then }]))
    conditions =
      steps.flat_map(step => branches_of(step)).flat_map(branch => conditions_within(branch.when))
    expect is_refused(rule) == (steps.has(:discard) and conditions.any(one => is_slip(one)))
  }
}

fn is_slip(condition: Condition) -> Bool {
  has_test = conditions_within(condition).any(one => one is :always | :has_label(_) | :field(_, _))
  (condition is :none_of(_) and not has_test) or condition is :field(_, :matches("*" | "***"))
}

fn conditions_within(condition: Condition) -> List<Condition> {
  :all_of(parts) | :any_of(parts) | :none_of(parts) = condition else return [condition]
  parts.flat_map(part => conditions_within(part)) + [condition]
}

fn steps_within(step: Step) -> List<Step> {
  branches_of(step).flat_map(branch => branch.then).flat_map(inner => steps_within(inner)) + [step]
}

fn branches_of(step: Step) -> List<Branch> {
  if step is :first_match(branches) { branches } else { [] }
}

fn draw_group(edit rng: Rng, parts: List<Condition>) -> Condition {
  match rng.below(3) {
    0 if parts.size > 0 => :all_of(parts)
    1 if parts.size > 0 => :none_of(parts)
    else => :any_of(parts)
  }
}

fn draw_condition(edit rng: Rng, depth: Int) -> Condition {
  patterns: List<Text> = ["*", "***", "", "*a*", `*\*`, "?*", "* "]
  match rng.below(if depth == 0 { 5 } else { 10 }) {
    0 => :always
    1 => :has_label("*")
    2 => :field("subject", :contains("*"))
    3 => :field("subject", :matches(patterns[rng.below(patterns.size)]))
    4 => :any_of([])
    else =>
      draw_group(edit rng, List.filled_by(rng.below(4), _ => draw_condition(edit rng, depth - 1)))
  }
}

fn draw_steps(edit rng: Rng, depth: Int) -> List<Step> {
  List.filled_by(rng.below(4), _ => match rng.below(if depth == 0 { 4 } else { 7 }) {
    0 => Step.discard
    1 => Step.stop
    2 => Step.abort("no")
    3 => Step.move_to("Seen")
    else => Step.first_match(List.filled_by(rng.below(3), _ => Branch {
      when: draw_condition(edit rng, 2),
      then: draw_steps(edit rng, depth - 1),
    }))
  })
}
