// Rules, and running them over an item to collect what they ask for.

import ./conditions { Condition, Facts, NotANumber }
import ./precedence { Action, Request }

// In a clash, the move or discard of the rule with the higher priority wins. Priority doesn't
// change the order that rules run in.
pub data Rule { name: Text, when: Condition, then: List<Step>, priority: Int = 0 }

pub type Step =
  | label(Text)
  | move_to(Text)
  | copy_to(Text)
  | discard
  | first_match(List<Branch>)  // Runs the first branch that holds. For an "else", use `:always`.
  | stop                       // Skips the rest of this rule and all later rules.
  | abort(Text)                // Fails with this reason, so that the item is simply kept.

pub data Branch { when: Condition, then: List<Step> }

pub data Failure { rule: Text, cause: Cause }

pub type Cause =
  | not_a_number(Text)  // The rule compared this field with a number, and it held something else.
  | aborted(Text)

Failure is Shown {
  fn text(self) -> Text {
    match @cause {
      :not_a_number(field) => "rule \"{@rule}\" failed: the field \"{field}\" isn't a number"
      :aborted(reason) => "rule \"{@rule}\" failed: {reason}"
    }
  }
}

// Returns the rule with each of its conditions prepared, as they must be before it runs.
internal fn Rule.prepared(self, edit tested_fields: Set<Text>) -> Rule {
  when = @when.prepared(edit tested_fields)
  Rule { name: @name, when, then: prepared_steps(@then, edit tested_fields), priority: @priority }
}

fn prepared_steps(steps: [Step], edit tested_fields: Set<Text>) -> List<Step> {
  var prepared = List<Step>()
  for step in steps {
    prepared.push(match step {
      :first_match(branches) => :first_match(prepared_branches(branches, edit tested_fields))
      else => step
    })
  }

  prepared
}

fn prepared_branches(branches: [Branch], edit tested_fields: Set<Text>) -> List<Branch> {
  var prepared = List<Branch>()
  for branch in branches {
    when = branch.when.prepared(edit tested_fields)
    prepared.push(Branch { when, then: prepared_steps(branch.then, edit tested_fields) })
  }

  prepared
}

// What the rules asked for, up to the failure if there was one.
internal data Run { requests: List<Request>, failure: Failure? }

type Flow = go_on | stop

internal fn run_rules(rules: [Rule], take facts: Facts) -> Run {
  // No failure is swallowed or made up, and no rule runs after a stop or a failure.
  claim (result.failure is not none) == (Rule.run failed _)
  claim before Rule.run { Rule.run never failed _ and Rule.run never returned :stop }

  var requests = List<Request>()
  for rule in rules {
    var actions = List<Action>(), failure: Failure? = none
    flow = rule.run(edit facts, edit actions) catch cause {
      failure = Failure { rule: rule.name, cause }
      Flow.stop
    }

    for action in take actions {
      requests.push(Request { rule: rule.name, priority: rule.priority, action })
    }

    if flow is :stop { return Run { requests, failure } }
  }

  Run { requests, failure: none }
}

fn Rule.run(self, edit facts: Facts, edit actions: List<Action>) -> Flow fails Cause {
  if holds(@when, facts) { run_steps(@then, edit facts, edit actions) } else { :go_on }
}

fn run_steps(steps: [Step], edit facts: Facts, edit actions: List<Action>) -> Flow fails Cause {
  for step in steps {
    match step {
      :label(label) => {
        facts.add_label(label)
        actions.push(:label(label))
      }
      :move_to(place) => actions.push(:move_to(place))
      :copy_to(place) => actions.push(:copy_to(place))
      :discard => actions.push(:discard)
      :first_match(branches) => for branch in branches {
        if not holds(branch.when, facts) { continue }
        if run_steps(branch.then, edit facts, edit actions) is :stop { return :stop }
        break
      }
      :stop => return :stop
      :abort(reason) => fail Cause.aborted(reason)
    }
  }

  :go_on
}

fn holds(condition: Condition, facts: Facts) -> Bool fails Cause {
  condition.holds(facts) catch NotANumber { field } { fail Cause.not_a_number(field) }
}
