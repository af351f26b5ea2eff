// Rules, and running them over an item to collect what they ask for.

import ./conditions { Condition, NotANumber }
import ./facts { Facts, UsedFields }
import ./filling { fill, reads_only }
import ./folder_names { SlotLimit }
import ./items { Item }
import ./meaning {
  Progress, State, after_first_match, after_rule, after_rules, after_steps, fills, pieces_of,
  requests_of,
}
import ./precedence { Action, Request }
import ./templates { Piece, Template, parse_template }

// In a clash, the move or discard of the rule with the higher priority wins. Priority doesn't
// change the order that rules run in.
pub data Rule { name: Text, when: Condition, then: List<Step>, priority: Int = 0 }

pub type Step =
  | label(Text)
  | move_to(Text)
  | copy_to(Text)
  | discard
  | first_match(List<Branch>)  // Runs the first branch that holds. For an "else", use `:always`.
  | stop                       // Skips the rest of this rule and all later rules.
  | abort(Text)                // Fails with this reason, so that the item is simply kept.
  // These fill in a template from the item, and then do as the plain step does.
  | label_filled(Text)
  | move_to_filled(Text)
  | copy_to_filled(Text)

pub data Branch { when: Condition, then: List<Step> }

pub data Failure { rule: Text, cause: Cause }

pub type Cause =
  | not_a_number(Text)  // The rule compared this field with a number, and it held something else.
  | aborted(Text)
  | missing_value(Text)  // A slot with no fallback reads this field, which is absent or empty.
  | missing_part(Text)   // A slot with no fallback takes a part that this field's value lacks.

Failure is Shown {
  fn text(self) -> Text {
    match @cause {
      :not_a_number(field) => "rule \"{@rule}\" failed: the field \"{field}\" isn't a number"
      :aborted(reason) => "rule \"{@rule}\" failed: {reason}"
      :missing_value(field) => "rule \"{@rule}\" failed: the field \"{field}\" is missing a value"
      :missing_part(field) =>
        "rule \"{@rule}\" failed: the field \"{field}\" is missing the part that a slot takes"
    }
  }
}

// A rule as it runs, with the work that's the same for every item already done.
internal data PreparedRule { name: Text, when: Condition, then: List<PreparedStep>, priority: Int }

internal type PreparedStep =
  | label(Text)
  | move_to(Text)
  | copy_to(Text)
  | discard
  | first_match(List<PreparedBranch>)
  | stop
  | abort(Text)
  | label_filled(Template)
  | move_to_filled(Template)
  | copy_to_filled(Template)

internal data PreparedBranch { when: Condition, then: List<PreparedStep> }

internal fn prepared_rules(rules: [Rule], edit used: UsedFields) -> List<PreparedRule> {
  claim rules_stand_for(result, rules, used)

  var prepared = List<PreparedRule>()
  for rule in rules {
    spec before = used
    when = rule.when.prepared(edit used.tested)
    then = prepared_steps(rule.then, edit used)
    prove includes(used, before)
    prepared.push(PreparedRule { name: rule.name, when, then, priority: rule.priority })
  }

  prepared
}

fn prepared_steps(steps: [Step], edit used: UsedFields) -> List<PreparedStep> {
  claim steps_stand_for(result, steps, used) and includes(used, old used)

  var prepared = List<PreparedStep>()
  for step in steps {
    prepared.push(match step {
      :label(label) => :label(label)
      :move_to(place) => :move_to(place)
      :copy_to(place) => :copy_to(place)
      :discard => :discard
      :first_match(branches) => :first_match(prepared_branches(branches, edit used))
      :stop => :stop
      :abort(reason) => :abort(reason)
      :label_filled(text) => :label_filled(prepared_template(text, edit used))
      :move_to_filled(text) => :move_to_filled(prepared_template(text, edit used))
      :copy_to_filled(text) => :copy_to_filled(prepared_template(text, edit used))
    })
  }

  prepared
}

fn prepared_branches(branches: [Branch], edit used: UsedFields) -> List<PreparedBranch> {
  claim branches_stand_for(result, branches, used) and includes(used, old used)

  var prepared = List<PreparedBranch>()
  for branch in branches {
    spec before = used
    when = branch.when.prepared(edit used.tested)
    then = prepared_steps(branch.then, edit used)
    prove includes(used, before)
    prepared.push(PreparedBranch { when, then })
  }

  prepared
}

fn prepared_template(text: Text, edit used: UsedFields) -> Template {
  claim is_read_from(result, text, used) and includes(used, old used)

  template = parse_template(text) catch _ { panic("templates are validated first") }
  for piece in template {
    if piece is :slot(slot) { used.slots.add(slot.field) }
  }

  template
}

// What the rules asked for, up to the failure if there was one.
internal data Run { requests: List<Request>, failure: Failure? }

type Flow = go_on | stop

internal fn run_rules(rules: [PreparedRule], take facts: Facts, limit: SlotLimit?) -> Run {
  // No failure is swallowed or made up, and no rule runs after a stop or a failure.
  claim (result.failure is not none) == (PreparedRule.run failed _)
  claim before PreparedRule.run {
    PreparedRule.run never failed _ and PreparedRule.run never returned :stop
  }

  claim every written: List<Rule> {
    if rules_stand_for(rules, written, facts.kept_fields) {
      asked = after_rules(written, 0, facts.seen, [], limit)
      result.requests == asked.requests and result.failure == asked.failure
    }
  }

  var requests = List<Request>()
  for at, rule in rules {
    invariant identical(facts.kept_fields, old facts.kept_fields)
    invariant every written: List<Rule> {
      if rules_stand_for(rules, written, old facts.kept_fields) {
        after_rules(written, at, facts.seen, requests, limit)
          == after_rules(written, 0, old facts.seen, [], limit)
      }
    }

    var actions = List<Action>(), failure: Failure? = none
    flow = rule.run(edit facts, edit actions, limit) catch cause {
      failure = Failure { rule: rule.name, cause }
      Flow.stop
    }

    spec earlier = requests
    spec asked = actions
    for done, action in take actions {
      invariant requests == earlier + requests_of(rule.name, rule.priority, asked[..done])

      requests.push(Request { rule: rule.name, priority: rule.priority, action })
    }

    if flow is :stop { return Run { requests, failure } }
  }

  Run { requests, failure: none }
}

fn PreparedRule.run(self, edit facts: Facts, edit actions: List<Action>, limit: SlotLimit?) -> Flow
    fails Cause {
  claim identical(facts.kept_fields, old facts.kept_fields)
  claim every written: Rule {
    if @stands_for(written, old facts.kept_fields) {
      expected = after_rule(written, Progress { seen: old facts.seen, actions: old actions }, limit)
      facts.seen == expected.seen
        and actions == expected.actions
        and (if succeeds { expected.state == state_after(result) })
        and (if fails cause { expected.state == :failed(cause) })
    }
  }

  if holds(@when, facts) { run_steps(@then, edit facts, edit actions, limit) } else { :go_on }
}

fn run_steps(
  steps: [PreparedStep],
  edit facts: Facts,
  edit actions: List<Action>,
  limit: SlotLimit?,
) -> Flow fails Cause {
  claim identical(facts.kept_fields, old facts.kept_fields)
  claim every written: List<Step> {
    if steps_stand_for(steps, written, old facts.kept_fields) {
      expected =
        after_steps(written, 0, Progress { seen: old facts.seen, actions: old actions }, limit)
      facts.seen == expected.seen
        and actions == expected.actions
        and (if succeeds { expected.state == state_after(result) })
        and (if fails cause { expected.state == :failed(cause) })
    }
  }

  for at, step in steps {
    invariant every written: List<Step> {
      if steps_stand_for(steps, written, old facts.kept_fields) {
        after_steps(written, at, Progress { seen: facts.seen, actions }, limit)
          == after_steps(written, 0, Progress { seen: old facts.seen, actions: old actions }, limit)
      }
    }

    match step {
      :label(label) => {
        facts.add_label(label)
        actions.push(:label(label))
      }
      :move_to(place) => actions.push(:move_to(place))
      :copy_to(place) => actions.push(:copy_to(place))
      :discard => actions.push(:discard)
      :first_match(branches) => {
        if run_first_match(branches, edit facts, edit actions, limit) is :stop { return :stop }
      }
      :stop => return :stop
      :abort(reason) => fail Cause.aborted(reason)
      :label_filled(template) => {
        label = fill(template, :label, facts)
        facts.add_label(label)
        actions.push(:label(label))
      }
      :move_to_filled(template) => actions.push(:move_to(fill(template, :place(limit), facts)))
      :copy_to_filled(template) => actions.push(:copy_to(fill(template, :place(limit), facts)))
    }
  }

  :go_on
}

fn run_first_match(
  branches: [PreparedBranch],
  edit facts: Facts,
  edit actions: List<Action>,
  limit: SlotLimit?,
) -> Flow fails Cause {
  spec start = Progress { seen: old facts.seen, actions: old actions }

  claim identical(facts.kept_fields, old facts.kept_fields)
  claim every written: List<Branch> {
    if branches_stand_for(branches, written, old facts.kept_fields) {
      expected = after_first_match(written, 0, start, limit)
      facts.seen == expected.seen
        and actions == expected.actions
        and (if succeeds { expected.state == state_after(result) })
        and (if fails cause { expected.state == :failed(cause) })
    }
  }

  for at, branch in branches {
    invariant every written: List<Branch> {
      if branches_stand_for(branches, written, old facts.kept_fields) {
        after_first_match(written, at, start, limit) == after_first_match(written, 0, start, limit)
      }
    }

    if holds(branch.when, facts) {
      return run_steps(branch.then, edit facts, edit actions, limit)
    }
  }

  :go_on
}

fn holds(condition: Condition, facts: Facts) -> Bool fails Cause {
  condition.holds(facts) catch NotANumber { field } { fail Cause.not_a_number(field) }
}

// These definitions say how prepared rules relate to the written ones, given the fields used.

internal spec fn rules_stand_for(
  rules: [PreparedRule],
  written: [Rule],
  fields: UsedFields,
) -> Bool {
  rules.size == written.size and every at, one in written { rules[at].stands_for(one, fields) }
}

internal spec fn PreparedRule.stands_for(self, written: Rule, fields: UsedFields) -> Bool {
  @name == written.name
    and @priority == written.priority
    and @when.stands_for(written.when, fields.tested)
    and steps_stand_for(@then, written.then, fields)
}

spec fn steps_stand_for(steps: [PreparedStep], written: [Step], fields: UsedFields) -> Bool {
  steps.size == written.size and every at, one in written { steps[at].stands_for(one, fields) }
}

spec fn PreparedStep.stands_for(self, written: Step, fields: UsedFields) -> Bool {
  match written {
    :label(given) => self is :label(label) and label == given
    :move_to(given) => self is :move_to(place) and place == given
    :copy_to(given) => self is :copy_to(place) and place == given
    :discard => self is :discard
    :first_match(given) =>
      self is :first_match(branches) and branches_stand_for(branches, given, fields)
    :stop => self is :stop
    :abort(given) => self is :abort(reason) and reason == given
    :label_filled(given) =>
      self is :label_filled(template) and is_read_from(template, given, fields)
    :move_to_filled(given) =>
      self is :move_to_filled(template) and is_read_from(template, given, fields)
    :copy_to_filled(given) =>
      self is :copy_to_filled(template) and is_read_from(template, given, fields)
  }
}

spec fn branches_stand_for(
  branches: [PreparedBranch],
  written: [Branch],
  fields: UsedFields,
) -> Bool {
  branches.size == written.size and every at, one in written {
    branches[at].when.stands_for(one.when, fields.tested)
      and steps_stand_for(branches[at].then, one.then, fields)
  }
}

spec fn is_read_from(template: [Piece], written: Text, fields: UsedFields) -> Bool {
  template == pieces_of(written)
    and not fields.slots.is_empty()
    and reads_only(template, fields.slots)
}

spec fn includes(more: UsedFields, few: UsedFields) -> Bool {
  more.tested.has_all(few.tested) and more.slots.has_all(few.slots)
}

spec fn state_after(flow: Flow) -> State {
  if flow is :stop { :stopped } else { :running }
}

// Prepared steps and branches stay right while later ones add to the fields that are used.

proof fn steps_allow_more_fields(
  steps: [PreparedStep],
  written: [Step],
  few: UsedFields,
  more: UsedFields,
) {
  about steps_stand_for(steps, written, few), includes(more, few)

  require steps_stand_for(steps, written, few), includes(more, few)

  claim steps_stand_for(steps, written, more)
}

proof fn branches_allow_more_fields(
  branches: [PreparedBranch],
  written: [Branch],
  few: UsedFields,
  more: UsedFields,
) {
  about branches_stand_for(branches, written, few), includes(more, few)

  require branches_stand_for(branches, written, few), includes(more, few)

  claim branches_stand_for(branches, written, more)
}

// So a rule set with no slots asks only for plain places.
proof fn no_slots_fill_nothing(
  steps: [PreparedStep],
  written: [Step],
  fields: UsedFields,
  item: Item,
  action: Action,
  limit: SlotLimit?,
) {
  about steps_stand_for(steps, written, fields), fills(written, item, action, limit)

  require steps_stand_for(steps, written, fields), fields.slots.is_empty()

  claim not fills(written, item, action, limit)
}
