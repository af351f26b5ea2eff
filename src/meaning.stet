// What rules mean, as the user wrote them. The claims compare the code with these definitions, so
// they're kept apart from it, and know nothing of prepared rules or of Facts.
//
// Here and in every other file, `spec_f` is the spec's twin of the code's `f`, and stands for its
// answer in claims. Any other spec function is just a term that the claims use.

import unicode
import ./conditions { Condition, FieldTest }
import ./failures { Cause, Failure }
import ./filling { Target }
import ./folder_names { SlotLimit, name_within }
import ./items { Item }
import ./letters { splits_letter }
import ./names { without_invisible }
import ./parts { Part, part_of }
import ./patterns { matches }
import ./precedence { Action, Request }
import ./rules { Branch, Rule, Step }
import ./spellings { is_same_action }
import ./templates { Piece, Slot, parse_template }
import ./values { SlotText, cleaned, fold, to_number }

// What the rules ask for, in order, up to the failure if there is one. A filled place is spelled as
// it was filled, and `spec_respelled` says what becomes of that.
internal spec data Asked { requests: List<Request>, failure: Failure? = none }

internal spec fn asked_by(rules: [Rule], item: Item, limit: SlotLimit?) -> Asked {
  spec_run_rules(rules, 0, Seen { item }, [], limit)
}

// Runs the rules from `at` on, when those before have made the `earlier` requests.
internal spec fn spec_run_rules(
  rules: [Rule],
  at: Int,
  seen: Seen,
  earlier: [Request],
  limit: SlotLimit?,
) -> Asked {
  claim every request in result.requests {
    earlier.has(request) or any rule in rules {
      rule.name == request.rule and calls_for(rule.then, seen.item, request.action, limit)
    }
  }

  if not 0 <= at < rules.size { return Asked { requests: earlier } }
  rule = rules[at]
  done = spec_run_rule(rule, Progress { seen }, limit)
  requests = earlier + requests_of(rule.name, rule.priority, done.actions)
  match done.state {
    :running => spec_run_rules(rules, at + 1, done.seen, requests, limit)
    :stopped => Asked { requests }
    :failed(cause) => Asked { requests, failure: Failure { rule: rule.name, cause } }
  }
}

internal spec fn requests_of(rule: Text, priority: Int, actions: [Action]) -> [Request] {
  actions.map(action => Request { rule, priority, action })
}

// How far one rule has got.
internal spec data Progress { seen: Seen, actions: List<Action> = [], state: State = :running }

internal spec type State = running | stopped | failed(Cause)

internal spec fn spec_run_rule(rule: Rule, before: Progress, limit: SlotLimit?) -> Progress {
  match before.seen.spec_holds(rule.when) {
    :yes => spec_run_steps(rule.then, 0, before, limit)
    :no => before
    :not_a_number(field) => Progress { ..before, state: :failed(:not_a_number(field)) }
  }
}

internal spec fn spec_run_steps(
  steps: [Step],
  at: Int,
  before: Progress,
  limit: SlotLimit?,
) -> Progress {
  claim result.seen.item == before.seen.item
  claim every action in result.actions {
    before.actions.has(action) or calls_for(steps, before.seen.item, action, limit)
  }

  if not 0 <= at < steps.size or before.state is not :running { return before }
  spec_run_steps(steps, at + 1, after_step(steps[at], before, limit), limit)
}

internal spec fn after_step(step: Step, before: Progress, limit: SlotLimit?) -> Progress {
  claim result.seen.item == before.seen.item
  claim every action in result.actions {
    before.actions.has(action)
      or step_mentions(step, action)
      or step_fills(step, before.seen.item, action, limit)
  }

  match step {
    :label(label) => before.labeling(label)
    :move_to(place) => before.asking(:move_to(place))
    :copy_to(place) => before.asking(:copy_to(place))
    :discard => before.asking(:discard)
    :first_match(branches) => spec_run_first_match(branches, 0, before, limit)
    :stop => Progress { ..before, state: :stopped }
    :abort(reason) => Progress { ..before, state: :failed(:aborted(reason)) }
    :label_filled(template) => match filling_of(template, :label, before.seen.item) {
      :text(label) => before.labeling(label)
      :unfilled(cause) => Progress { ..before, state: :failed(cause) }
    }
    :move_to_filled(template) => match filling_of(template, :place(limit), before.seen.item) {
      :text(place) => before.asking(:move_to(place))
      :unfilled(cause) => Progress { ..before, state: :failed(cause) }
    }
    :copy_to_filled(template) => match filling_of(template, :place(limit), before.seen.item) {
      :text(place) => before.asking(:copy_to(place))
      :unfilled(cause) => Progress { ..before, state: :failed(cause) }
    }
  }
}

internal spec fn spec_run_first_match(
  branches: [Branch],
  at: Int,
  before: Progress,
  limit: SlotLimit?,
) -> Progress {
  claim result.seen.item == before.seen.item
  claim every action in result.actions {
    before.actions.has(action)
      or any branch in branches { calls_for(branch.then, before.seen.item, action, limit) }
  }

  if not 0 <= at < branches.size { return before }
  match before.seen.spec_holds(branches[at].when) {
    :yes => spec_run_steps(branches[at].then, 0, before, limit)
    :no => spec_run_first_match(branches, at + 1, before, limit)
    :not_a_number(field) => Progress { ..before, state: :failed(:not_a_number(field)) }
  }
}

spec fn Progress.asking(self, action: Action) -> Progress {
  Progress { ..self, actions: @actions + [action] }
}

spec fn Progress.labeling(self, label: Text) -> Progress {
  Progress { ..@asking(:label(label)), seen: @seen.with_label(label) }
}

internal spec fn calls_for(steps: [Step], item: Item, action: Action, limit: SlotLimit?) -> Bool {
  mentions(steps, action) or fills(steps, item, action, limit)
}

// Whether the steps have this action as a plain step anywhere, whether or not it would run.
internal spec fn mentions(steps: [Step], action: Action) -> Bool {
  any step in steps { step_mentions(step, action) }
}

internal spec fn step_mentions(step: Step, action: Action) -> Bool {
  match step {
    :label(label) => action == :label(label)
    :move_to(place) => action == :move_to(place)
    :copy_to(place) => action == :copy_to(place)
    :discard => action is :discard
    :first_match(branches) => any branch in branches { mentions(branch.then, action) }
    :stop | :abort(_) | :label_filled(_) | :move_to_filled(_) | :copy_to_filled(_) => false
  }
}

// Whether the steps have a template anywhere that gives this action for the item, in some spelling.
internal spec fn fills(steps: [Step], item: Item, action: Action, limit: SlotLimit?) -> Bool {
  any step in steps { step_fills(step, item, action, limit) }
}

internal spec fn step_fills(step: Step, item: Item, action: Action, limit: SlotLimit?) -> Bool {
  match step {
    :label_filled(template) =>
      filling_of(template, :label, item) is :text(label) and action == :label(label)
    :move_to_filled(template) => filling_of(template, :place(limit), item) is :text(place)
      and is_same_action(action, :move_to(place))
    :copy_to_filled(template) => filling_of(template, :place(limit), item) is :text(place)
      and is_same_action(action, :copy_to(place))
    :first_match(branches) => any branch in branches { fills(branch.then, item, action, limit) }
    :label(_) | :move_to(_) | :copy_to(_) | :discard | :stop | :abort(_) => false
  }
}

// What a template or a slot comes to for an item.
internal type Filling = text(Text) | unfilled(Cause)

spec fn filling_of(template: Text, target: Target, item: Item) -> Filling {
  spec_fill(spec_parse_template(template), 0, target, item, "")
}

// Fills in the pieces from `at` on, when those before have given the `earlier` text.
internal spec fn spec_fill(
  pieces: [Piece],
  at: Int,
  target: Target,
  item: Item,
  earlier: Text,
) -> Filling {
  require earlier.size <= Size.max_items()

  if not 0 <= at < pieces.size { return :text(earlier) }
  match piece_filling(pieces[at], target, item) {
    :text(text) => spec_fill(pieces, at + 1, target, item, joined(earlier, text))
    :unfilled(cause) => :unfilled(cause)
  }
}

spec fn piece_filling(piece: Piece, target: Target, item: Item) -> Filling {
  match piece {
    :literal(text) => :text(text)
    :slot(slot) => match spec_slot_text(slot, item) {
      :text(text) =>
        :text(if target is :place(limit) { spec_name_within(text, limit) } else { text })
      :unfilled(cause) => :unfilled(cause)
    }
  }
}

internal spec fn spec_slot_text(slot: Slot, item: Item) -> Filling {
  value = first_value(item, slot.field, item.fields.size)
  found = if value is some(whole) and slot.part is some(part) {
    spec_part_of(whole, part)
  } else {
    value
  }

  match (found, slot.fallback, value) {
    (some(text), _, _) => :text(text)
    (none, some(fallback), _) => :text(fallback)
    (none, none, none) => :unfilled(:missing_value(slot.field))
    (none, none, some(_)) => :unfilled(:missing_part(slot.field))
  }
}

// The first value under this key that isn't empty once it's cleaned, in the first `count` fields.
internal spec fn first_value(item: Item, key: Text, count: Int) -> SlotText? {
  claim if result is some(value) { value.size <= Size.max_items() }

  if not 0 < count <= item.fields.size { return none }
  if first_value(item, key, count - 1) is some(value) { return value }
  last = item.fields[count - 1]
  if spec_name_key(last.0) == key { spec_cleaned(last.1) } else { none }
}

// What a condition looks at: an item, and the `spec_label_key` of each label added so far.
internal spec data Seen { item: Item, added_keys: List<Text> = [] }

internal type Answer = yes | no | not_a_number(Text)

internal spec fn answer_of(is_yes: Bool) -> Answer {
  if is_yes { :yes } else { :no }
}

internal spec fn Seen.has_label(self, key: Text) -> Bool {
  @added_keys.has(key) or any label in @item.labels { spec_label_key(label) == key }
}

internal spec fn Seen.with_label(self, label: Text) -> Seen {
  Seen { item: @item, added_keys: @added_keys + [spec_label_key(label)] }
}

internal spec fn Seen.spec_holds(self, condition: Condition) -> Answer {
  match condition {
    :always => :yes
    :all_of(parts) => opposite(@spec_any_is(:no, parts, 0))
    :any_of(parts) => @spec_any_is(:yes, parts, 0)
    :none_of(parts) => opposite(@spec_any_is(:yes, parts, 0))
    :has_label(wanted) => answer_of(@has_label(spec_label_key(wanted)))
    :field(name, field_test) => spec_field_holds(@item, spec_name_key(name), field_test)
  }
}

// Whether a part at `at` or later has this answer. Those after the first that does aren't tested.
internal spec fn Seen.spec_any_is(self, wanted: Answer, parts: [Condition], at: Int) -> Answer {
  if not 0 <= at < parts.size { return :no }
  answer = @spec_holds(parts[at])
  if answer is :not_a_number(_) { return answer }
  if answer == wanted { :yes } else { @spec_any_is(wanted, parts, at + 1) }
}

spec fn opposite(answer: Answer) -> Answer {
  match answer {
    :yes => :no
    :no => :yes
    :not_a_number(_) => answer
  }
}

internal spec fn spec_field_holds(item: Item, key: Text, field_test: FieldTest) -> Answer {
  has_bad_value = any field in item.fields {
    spec_name_key(field.0) == key and is_untestable(field_test, spec_fold(field.1))
  }

  if has_bad_value { return :not_a_number(key) }

  answer_of(any field in item.fields {
    spec_name_key(field.0) == key and is_match(field_test, spec_fold(field.1))
  })
}

// In these two, the value has been folded.
internal spec fn is_untestable(field_test: FieldTest, value: Str) -> Bool {
  field_test is :below(_) | :at_most(_) | :at_least(_) | :above(_) and to_number(value) is none
}

internal spec fn is_match(field_test: FieldTest, value: Str) -> Bool {
  match field_test {
    :exists => true
    :equals(text) => value == spec_fold(text)
    :contains(text) => any at in 0..=value.size { has_letters_at(value, spec_fold(text), at) }
    :starts_with(text) => has_letters_at(value, spec_fold(text), 0)
    :ends_with(text) => has_letters_at(value, spec_fold(text), value.size - spec_fold(text).size)
    :matches(pattern) => spec_matches(value, spec_fold(pattern))
    :below(limit) => to_number(value) is some(number) and number < limit
    :at_most(limit) => to_number(value) is some(number) and number <= limit
    :at_least(limit) => to_number(value) is some(number) and number >= limit
    :above(limit) => to_number(value) is some(number) and number > limit
  }
}

// The text is at this position in the value, and takes no letter there without all of its accents.
internal spec fn has_letters_at(value: Str, text: Str, at: Int) -> Bool {
  appears_at(value, text, at)
    and not splits_letter(value, at)
    and not splits_letter(value, at + text.size)
}

// These twins take a helper on trust. A proof allows that building text may run out of memory, and
// they have a value even then.

internal spec fn spec_name_key(name: Text) -> Text {
  if unicode.name_key(name) returns _ { unicode.name_key(name) } else { name }
}

// Labels that differ only in invisible characters are one label.
internal spec fn spec_label_key(label: Text) -> Text {
  if without_invisible(label) returns _ {
    spec_name_key(without_invisible(label))
  } else {
    spec_name_key(label)
  }
}

internal spec fn spec_fold(text: Text) -> Text {
  if fold(text) returns _ { fold(text) } else { text }
}

spec fn spec_matches(value: Str, pattern: Str) -> Bool {
  matches(value, pattern) returns _ and matches(value, pattern)
}

internal spec fn spec_parse_template(template: Text) -> List<Piece> {
  if parse_template(template) returns pieces { pieces } else { [] }
}

spec fn spec_cleaned(value: Text) -> SlotText? {
  if cleaned(value) returns _ { cleaned(value) } else { none }
}

spec fn spec_part_of(value: Text, part: Part) -> SlotText? {
  if part_of(value, part) returns _ { part_of(value, part) } else { none }
}

spec fn spec_name_within(text: Text, limit: SlotLimit?) -> Text {
  if name_within(text, limit) returns _ { name_within(text, limit) } else { "_" }
}

spec fn joined(a: Text, b: Text) -> Text {
  if a.size + b.size <= Size.max_items() { a + b } else { a }
}

proof fn fills_any_spelling(steps: [Step], item: Item, a: Action, b: Action, limit: SlotLimit?) {
  about fills(steps, item, a, limit), is_same_action(b, a)

  require fills(steps, item, a, limit), is_same_action(b, a)

  claim fills(steps, item, b, limit)
}
