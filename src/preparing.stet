// Turns written rules into the form that runs, once for all items.

import ./conditions { Condition }
import ./facts { UsedFields }
import ./filling { reads_only }
import ./folder_names { SlotLimit }
import ./items { Item }
import ./meaning { fills, spec_parse_template }
import ./precedence { Action }
import ./rules { Branch, Rule, Step }
import ./templates { Piece, Template, parse_template }

// A rule as it runs, with the work that's the same for every item already done.
internal data PreparedRule { name: Text, when: Condition, then: List<PreparedStep>, priority: Int }

internal type PreparedStep =
  | label(Text)
  | move_to(Text)
  | copy_to(Text)
  | discard
  | first_match(List<PreparedBranch>)
  | stop
  | abort(Text)
  | label_filled(Template)
  | move_to_filled(Template)
  | copy_to_filled(Template)

internal data PreparedBranch { when: Condition, then: List<PreparedStep> }

internal fn prepared_rules(rules: [Rule], edit used: UsedFields) -> List<PreparedRule> {
  claim rules_stand_for(result, rules, used)

  var prepared = List<PreparedRule>()
  for rule in rules {
    spec before = used
    when = rule.when.prepared(edit used.tested)
    then = prepared_steps(rule.then, edit used)
    prove includes(used, before)
    prepared.push(PreparedRule { name: rule.name, when, then, priority: rule.priority })
  }

  prepared
}

fn prepared_steps(steps: [Step], edit used: UsedFields) -> List<PreparedStep> {
  claim steps_stand_for(result, steps, used) and includes(used, old used)

  var prepared = List<PreparedStep>()
  for step in steps {
    prepared.push(match step {
      :label(label) => :label(label)
      :move_to(place) => :move_to(place)
      :copy_to(place) => :copy_to(place)
      :discard => :discard
      :first_match(branches) => :first_match(prepared_branches(branches, edit used))
      :stop => :stop
      :abort(reason) => :abort(reason)
      :label_filled(text) => :label_filled(prepared_template(text, edit used))
      :move_to_filled(text) => :move_to_filled(prepared_template(text, edit used))
      :copy_to_filled(text) => :copy_to_filled(prepared_template(text, edit used))
    })
  }

  prepared
}

fn prepared_branches(branches: [Branch], edit used: UsedFields) -> List<PreparedBranch> {
  claim branches_stand_for(result, branches, used) and includes(used, old used)

  var prepared = List<PreparedBranch>()
  for branch in branches {
    spec before = used
    when = branch.when.prepared(edit used.tested)
    then = prepared_steps(branch.then, edit used)
    prove includes(used, before)
    prepared.push(PreparedBranch { when, then })
  }

  prepared
}

fn prepared_template(text: Text, edit used: UsedFields) -> Template {
  claim is_read_from(result, text, used) and includes(used, old used)

  template = parse_template(text) catch _ { panic("templates are validated first") }
  for piece in template {
    if piece is :slot(slot) { used.slots.add(slot.field) }
  }

  template
}

// These definitions say how prepared rules relate to the written ones, given the fields used.

internal spec fn rules_stand_for(
  rules: [PreparedRule],
  written: [Rule],
  fields: UsedFields,
) -> Bool {
  rules.size == written.size and every at, one in written { rules[at].stands_for(one, fields) }
}

internal spec fn PreparedRule.stands_for(self, written: Rule, fields: UsedFields) -> Bool {
  @name == written.name
    and @priority == written.priority
    and @when.stands_for(written.when, fields.tested)
    and steps_stand_for(@then, written.then, fields)
}

internal spec fn steps_stand_for(
  steps: [PreparedStep],
  written: [Step],
  fields: UsedFields,
) -> Bool {
  steps.size == written.size and every at, one in written { steps[at].stands_for(one, fields) }
}

spec fn PreparedStep.stands_for(self, written: Step, fields: UsedFields) -> Bool {
  match written {
    :label(given) => self is :label(label) and label == given
    :move_to(given) => self is :move_to(place) and place == given
    :copy_to(given) => self is :copy_to(place) and place == given
    :discard => self is :discard
    :first_match(given) =>
      self is :first_match(branches) and branches_stand_for(branches, given, fields)
    :stop => self is :stop
    :abort(given) => self is :abort(reason) and reason == given
    :label_filled(given) =>
      self is :label_filled(template) and is_read_from(template, given, fields)
    :move_to_filled(given) =>
      self is :move_to_filled(template) and is_read_from(template, given, fields)
    :copy_to_filled(given) =>
      self is :copy_to_filled(template) and is_read_from(template, given, fields)
  }
}

internal spec fn branches_stand_for(
  branches: [PreparedBranch],
  written: [Branch],
  fields: UsedFields,
) -> Bool {
  branches.size == written.size and every at, one in written {
    branches[at].when.stands_for(one.when, fields.tested)
      and steps_stand_for(branches[at].then, one.then, fields)
  }
}

// Every template has a slot, so `fields.slots` can't be empty. `Filer.plan` relies on that, by way
// of `no_slots_fill_nothing`: if it's empty, no place is filled, and none needs respelling.
spec fn is_read_from(template: [Piece], written: Text, fields: UsedFields) -> Bool {
  template == spec_parse_template(written)
    and not fields.slots.is_empty()
    and reads_only(template, fields.slots)
}

spec fn includes(more: UsedFields, few: UsedFields) -> Bool {
  more.tested.has_all(few.tested) and more.slots.has_all(few.slots)
}

// Prepared steps and branches stay right while later ones add to the fields that are used.

proof fn steps_allow_more_fields(
  steps: [PreparedStep],
  written: [Step],
  few: UsedFields,
  more: UsedFields,
) {
  about steps_stand_for(steps, written, few), includes(more, few)

  require steps_stand_for(steps, written, few), includes(more, few)

  claim steps_stand_for(steps, written, more)
}

proof fn branches_allow_more_fields(
  branches: [PreparedBranch],
  written: [Branch],
  few: UsedFields,
  more: UsedFields,
) {
  about branches_stand_for(branches, written, few), includes(more, few)

  require branches_stand_for(branches, written, few), includes(more, few)

  claim branches_stand_for(branches, written, more)
}

// So a rule set with no slots asks only for plain places.
proof fn no_slots_fill_nothing(
  steps: [PreparedStep],
  written: [Step],
  fields: UsedFields,
  item: Item,
  action: Action,
  limit: SlotLimit?,
) {
  about steps_stand_for(steps, written, fields), fills(written, item, action, limit)

  require steps_stand_for(steps, written, fields), fields.slots.is_empty()

  claim not fills(written, item, action, limit)
}
