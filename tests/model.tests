// Compares the package, as a user sees it, with a slow and plain model of the spec. The rules are
// drawn from a few names, so that they often clash and repeat each other.

import filing {
  Action, Branch, Cause, Condition, Decision, Failure, FieldTest, Filer, Item, Outcome, Precedence,
  Preview, Rule, RuleSet, Step,
}
import random { Rng }
import ./helpers { draw }

test "plans and previews agree with the model" (seed: u64, precedence: Precedence) {
  var rng = random.new(seed)
  rules = List.filled_by(rng.below(7), at => Rule {
    name: "r{at}",
    when: draw_condition(edit rng, 2),
    then: draw_steps(edit rng, 2),
    priority: rng.below(3) - 1,
  })

  items = List.filled_by(8, at => draw_item(edit rng, "item {at}"))
  expect_agreement(RuleSet { default_place: "Inbox", rules, precedence }, items)

  // The same again, with templates in some of the steps and more values for their slots.
  filling = rules.map(rule => Rule { ..rule, then: with_templates(edit rng, rule.then) })
  filled_items = items.map(item => with_slot_values(edit rng, item))
  rule_set = RuleSet { default_place: "Inbox", rules: filling, precedence }
  expect_agreement(rule_set, filled_items)

  // And again, with a limit that some of those values are over.
  expect_agreement(RuleSet { ..rule_set, max_slot_bytes: 4 + rng.below(3) }, filled_items)
}

fn expect_agreement(rule_set: RuleSet, items: [Item]) {
  preview = Preview.new(Filer.new(rule_set), items)
  for item in items {
    plan = preview.plans.get(item.id) else panic("every item has a plan")
    model = model_plan(rule_set, item)
    expect plan.decisions == model.decisions and plan.failure == model.failure
    expect plan.home == model.home and plan.copies == model.copies and plan.labels == model.labels
    expect preview.discarded().has(item.id) == (model.home is none)
    expect preview.failed().has(item.id) == (model.failure is not none)
  }

  for place in places + preview.places.keys() {
    landing = items.filter(item => {
      model = model_plan(rule_set, item)
      model.home == place or model.copies.has(place)
    })

    expect preview.places.get(place)
      == if landing.is_empty() { none } else { landing.map(item => item.id) }
  }
}

// The model.

data Asked { rule: Text, priority: Int, action: Action }

data ModelPlan {
  home: Text?,
  copies: List<Text> = [],
  labels: List<Text> = [],
  decisions: List<Decision> = [],
  failure: Failure? = none,
}

data Stopped { failure: Failure? }

fn model_plan(rule_set: RuleSet, item: Item) -> ModelPlan {
  var asked = List<Asked>(), failure: Failure? = none
  for rule in rule_set.rules {
    whole_rule = Step.first_match([Branch { when: rule.when, then: rule.then }])
    model_step(whole_rule, rule, item, rule_set.max_slot_bytes, edit asked) catch stopped {
      failure = stopped.failure
      break
    }
  }

  known = plain_places(rule_set.rules.flat_map(rule => rule.then))
    + ["Inbox"]
    + asked.filter_map(one => place_of(one.action))
  for edit one in asked {
    place = place_of(one.action) else continue
    spelling = known.first_where(other => same_place(other, place)) else panic("it's listed itself")
    one.action = if one.action is :move_to(_) { :move_to(spelling) } else { :copy_to(spelling) }
  }

  failed = failure else return model_reconcile(asked, rule_set.precedence, item)
  decisions = asked.map(one => Decision {
    rule: one.rule,
    action: one.action,
    outcome: :rolled_back(failed.rule),
  })

  ModelPlan { home: "Inbox", decisions, failure }
}

fn model_step(step: Step, rule: Rule, item: Item, limit: Int?, edit asked: List<Asked>)
    fails Stopped {
  action: Action = match step {
    :label(label) => :label(label)
    :move_to(place) => :move_to(place)
    :copy_to(place) => :copy_to(place)
    :label_filled(template) => :label(model_fill(template, false, none, rule, item))
    :move_to_filled(template) => :move_to(model_fill(template, true, limit, rule, item))
    :copy_to_filled(template) => :copy_to(model_fill(template, true, limit, rule, item))
    :discard => :discard
    :stop => fail Stopped { failure: none }
    :abort(reason) => fail Stopped { failure: Failure { rule: rule.name, cause: :aborted(reason) } }
    :first_match([]) => return
    :first_match(branches) => {
      holds = model_holds(branches[0].when, rule, item, asked)
      next: List<Step> = if holds { branches[0].then } else { [:first_match(copy branches[1..])] }
      for one in next { model_step(one, rule, item, limit, edit asked) }
      return
    }
  }

  asked.push(Asked { rule: rule.name, priority: rule.priority, action })
}

// No template here has a real brace, and the only part is `lower` or `domain`.
fn model_fill(template: Str, is_place: Bool, limit: Int?, rule: Rule, item: Item) -> Text
    fails Stopped {
  (before, opened) = template.cut('{')
  (slot, after) = (opened else return template).cut('}')
  (wanted, fallback) = slot.cut('?')
  (name, part) = wanted.cut('|')
  field = item.fields.first_where(one => same(one.0, name) and not one.1.is_blank())
  value = field?.1.trim() else ""
  var text: Text = match part {
    none => value
    some("lower") => value.lower_ascii()
    some(_) => model_domain(value.lower_ascii())
  }

  if text == "" {
    key = name.lower_ascii()
    cause: Cause = if value == "" { :missing_value(key) } else { :missing_part(key) }
    text = fallback else fail Stopped { failure: Failure { rule: rule.name, cause } }
  }

  if is_place {
    // Every value here is ASCII, so a letter is a byte.
    if limit is some(size) and text.size > size { text = text.first_bytes(size).trim_end() }
    text = text.replace(if text.replace(".", "").is_blank() { "." } else { "/" }, "_")
  }

  before + text + model_fill(after else "", is_place, limit, rule, item)
}

// No value here has angle brackets, and only a comma ends a domain early.
fn model_domain(value: Str) -> Text {
  domains = value.split('@').list()[1..].map(rest => rest.cut(',').0).filter(one => one != "")
  if domains.size > 0 and domains.all(one => one == domains[0]) { domains[0] } else { "" }
}

fn plain_places(steps: [Step]) -> List<Text> {
  steps.flat_map(step => match step {
    :first_match(branches) => branches.flat_map(branch => plain_places(branch.then))
    :move_to(place) | :copy_to(place) => [place]
    else => []
  })
}

fn place_of(action: Action) -> Text? {
  if action is :move_to(place) | :copy_to(place) { place } else { none }
}

fn same_place(a: Str, b: Str) -> Bool { same(a.trim_suffix("/"), b.trim_suffix("/")) }

fn model_holds(condition: Condition, rule: Rule, item: Item, asked: [Asked]) -> Bool fails Stopped {
  match condition {
    :always | :all_of([]) => true
    :any_of([]) => false
    :all_of(parts) => model_holds(parts[0], rule, item, asked)
      and model_holds(:all_of(copy parts[1..]), rule, item, asked)
    :any_of(parts) => model_holds(parts[0], rule, item, asked)
      or model_holds(:any_of(copy parts[1..]), rule, item, asked)
    :none_of(parts) => not model_holds(:any_of(parts), rule, item, asked)
    :has_label(label) => item.labels.any(one => same_label(one, label))
      or asked.any(one => adds_label(one.action, label))
    :field(name, field_test) => {
      values = item.fields.filter(field => same(field.0, name)).map(field => field.1.lower_ascii())
      is_numeric = field_test is :below(_) | :at_most(_) | :at_least(_) | :above(_)
      if is_numeric and values.any(value => value.to_int() is none) {
        fail Stopped {
          failure: Failure { rule: rule.name, cause: :not_a_number(name.lower_ascii()) },
        }
      }

      values.any(value => model_passes(field_test, value))
    }
  }
}

fn model_passes(field_test: FieldTest, value: Str) -> Bool {
  match field_test {
    :exists => true
    :equals(text) | :matches(text) => same(value, text)  // No pattern here has a wildcard.
    :contains(text) => value.contains(text.lower_ascii())
    :starts_with(text) => value.starts_with(text.lower_ascii())
    :ends_with(text) => value.ends_with(text.lower_ascii())
    :below(limit) => value.to_int() is some(n) and F64(n) < limit
    :at_most(limit) => value.to_int() is some(n) and F64(n) <= limit
    :at_least(limit) => value.to_int() is some(n) and F64(n) >= limit
    :above(limit) => value.to_int() is some(n) and F64(n) > limit
  }
}

fn model_reconcile(asked: [Asked], precedence: Precedence, item: Item) -> ModelPlan {
  // The sorts are stable, so the last one counts most.
  var ranked =
    List.filled_by(asked.size, at => at).filter(at => asked[at].action is :move_to(_) | :discard)
  if precedence.order is :later_wins { ranked.reverse() }
  if precedence.kind is :move_wins { ranked.sort_by(at => asked[at].action is :discard) }
  if precedence.kind is :discard_wins { ranked.sort_by(at => asked[at].action is :move_to(_)) }
  ranked.sort_by(at => -asked[at].priority)

  var plan = ModelPlan { home: "Inbox" }
  winner = ranked.first().map(at => asked[at])
  if winner is some(best) {
    plan.home = if best.action is :move_to(place) { place } else { none }
  }

  has_copy = asked.any(one => one.action is :copy_to(_))

  for at, this in asked {
    outcome: Outcome = match (this.action, winner) {
      _ if ranked.first() == at => :planned
      (:move_to(_) | :discard, some(best)) => if best.action == this.action {
        :merged(best.rule)
      } else {
        :overruled(best.rule)
      }
      (:copy_to("Inbox"), none) => :already_so
      (:copy_to(place), some(best)) if best.action == :move_to(place) => :merged(best.rule)
      (:label(_), some(best)) if best.action is :discard and not has_copy =>
        :nothing_to_label(best.rule)
      (:label(label), _) if item.labels.any(one => same_label(one, label)) => :already_so
      else => if asked[..at].first_where(one => repeats(this.action, one.action)) is some(first) {
        :merged(first.rule)
      } else {
        :planned
      }
    }

    if outcome is :planned and this.action is :copy_to(place) { plan.copies.push(place) }
    if outcome is :planned and this.action is :label(label) { plan.labels.push(label) }
    plan.decisions.push(Decision { rule: this.rule, action: this.action, outcome })
  }

  plan
}

fn same(a: Str, b: Str) -> Bool { a.lower_ascii() == b.lower_ascii() }
fn same_label(a: Str, b: Str) -> Bool { same(as_seen(a), as_seen(b)) }

// Every character in these labels that isn't ASCII is an invisible one.
fn as_seen(label: Str) -> Text { label.bytes.filter(byte => byte < 128).utf8_lossy().trim() }

fn adds_label(action: Action, label: Str) -> Bool {
  action is :label(added) and same_label(added, label)
}

fn repeats(a: Action, b: Action) -> Bool { a == b or (a is :label(label) and adds_label(b, label)) }

// Drawing rules and items.

const places: List<Text> = ["Inbox", "Bills", "Backup"]
const labels: List<Text> = ["red", "RED", "green", "blue", "r\u{200d}ed", "\u{feff} blue\u{ad}"]
const field_names: List<Text> = ["from", "From", "size"]
const field_values: List<Text> = ["1", "2", "3", "12", "21", "a", "A1", "1a"]

fn draw_item(edit rng: Rng, id: Str) -> Item {
  fields =
    List.filled_by(rng.below(4), _ => (draw(edit rng, field_names), draw(edit rng, field_values)))
  Item { id, fields, labels: List.filled_by(rng.below(2), _ => draw(edit rng, labels)) }
}

fn draw_condition(edit rng: Rng, depth: Int) -> Condition {
  kind = rng.below(if depth == 0 { 5 } else { 8 })
  parts = List.filled_by(
    if kind < 5 { 0 } else { 1 + rng.below(3) },
    _ => draw_condition(edit rng, depth - 1),
  )
  match kind {
    0 | 1 => :always
    2 => :has_label(draw(edit rng, labels))
    3 | 4 => :field(draw(edit rng, field_names), draw_field_test(edit rng))
    5 => :all_of(parts)
    6 => :any_of(parts)
    else => :none_of(parts)
  }
}

fn draw_field_test(edit rng: Rng) -> FieldTest {
  text = draw(edit rng, field_values)
  limit = F64(1 + rng.below(3))
  tests: List<FieldTest> = [
    :exists,
    :equals(text),
    :contains(text),
    :starts_with(text),
    :ends_with(text),
    :matches(text),
    :below(limit),
    :at_most(limit),
    :at_least(limit),
    :above(limit),
  ]

  tests[rng.below(tests.size)]
}

fn draw_steps(edit rng: Rng, depth: Int) -> List<Step> {
  List.filled_by(rng.below(5), _ => match rng.below(if depth == 0 { 34 } else { 40 }) {
    0 => Step.abort("no")
    1 => Step.stop
    2..=11 => Step.label(draw(edit rng, labels))
    12..=19 => Step.move_to(draw(edit rng, places))
    20..=27 => Step.copy_to(draw(edit rng, places))
    28..=33 => Step.discard
    else => Step.first_match(List.filled_by(rng.below(4), _ => Branch {
      when: draw_condition(edit rng, 1),
      then: draw_steps(edit rng, depth - 1),
    }))
  })
}

const templates: List<Text> = [
  `{to}`,
  `{To?bills}/`,
  `{to|lower?Red}`,
  `{to|domain?..}`,
  `{cc?a/b}`,
  `A/{cc|domain}/{from}`,
  `a/{to?A}`,
]

const slot_values: List<Text> = [
  " ", "INBOX", "backup ", "Red", "A_b", "a/B", "..", ". .", "a@Bills", "a@", "Inbox 2",
  "red  wine", "..    a", "a@red, b@RED,", "a@red, b@Bills",
]

fn with_slot_values(edit rng: Rng, item: Item) -> Item {
  more = List.filled_by(
    rng.below(6),
    _ => (draw(edit rng, ["to", "TO", "cc"]), draw(edit rng, slot_values)),
  )
  Item { ..item, fields: item.fields + more }
}

fn with_templates(edit rng: Rng, steps: [Step]) -> List<Step> {
  steps.map(step => match step {
    :first_match(branches) => Step.first_match(branches.map(branch => Branch {
      when: branch.when,
      then: with_templates(edit rng, branch.then),
    }))
    _ if rng.below(2) == 0 => step
    :label(_) => Step.label_filled(draw(edit rng, templates))
    :move_to(_) => Step.move_to_filled(draw(edit rng, templates))
    :copy_to(_) => Step.copy_to_filled(draw(edit rng, templates))
    else => step
  })
}
