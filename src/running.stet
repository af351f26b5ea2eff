// Runs prepared rules over an item, to collect what they ask for.

import ./conditions { Condition, NotANumber }
import ./facts { Facts }
import ./failures { Cause, Failure }
import ./filling { fill }
import ./folder_names { SlotLimit }
import ./meaning {
  Progress, State, requests_of, spec_run_first_match, spec_run_rule, spec_run_rules, spec_run_steps,
}
import ./precedence { Action, Request }
import ./preparing {
  PreparedBranch, PreparedRule, PreparedStep, branches_stand_for, rules_stand_for, steps_stand_for,
}
import ./rules { Branch, Rule, Step }

// What the rules asked for, up to the failure if there was one.
internal data Run { requests: List<Request>, failure: Failure? }

type Flow = go_on | stop

internal fn run_rules(rules: [PreparedRule], take facts: Facts, limit: SlotLimit?) -> Run {
  // No failure is swallowed or made up, and no rule runs after a stop or a failure.
  claim (result.failure is not none) == (run_rule failed _)
  claim before run_rule { run_rule never failed _ and run_rule never returned :stop }

  claim every written: List<Rule> {
    if rules_stand_for(rules, written, facts.kept_fields) {
      asked = spec_run_rules(written, 0, facts.seen, [], limit)
      result.requests == asked.requests and result.failure == asked.failure
    }
  }

  var requests = List<Request>()
  for at, rule in rules {
    invariant identical(facts.kept_fields, old facts.kept_fields)
    invariant every written: List<Rule> {
      if rules_stand_for(rules, written, old facts.kept_fields) {
        spec_run_rules(written, at, facts.seen, requests, limit)
          == spec_run_rules(written, 0, old facts.seen, [], limit)
      }
    }

    var actions = List<Action>(), failure: Failure? = none
    flow = run_rule(rule, edit facts, edit actions, limit) catch cause {
      failure = Failure { rule: rule.name, cause }
      Flow.stop
    }

    spec earlier = requests
    spec asked = actions
    for done, action in take actions {
      invariant requests == earlier + requests_of(rule.name, rule.priority, asked[..done])

      requests.push(Request { rule: rule.name, priority: rule.priority, action })
    }

    if flow is :stop { return Run { requests, failure } }
  }

  Run { requests, failure: none }
}

internal fn run_rule(
  rule: PreparedRule,
  edit facts: Facts,
  edit actions: List<Action>,
  limit: SlotLimit?,
) -> Flow fails Cause {
  claim identical(facts.kept_fields, old facts.kept_fields)
  claim every written: Rule {
    if rule.stands_for(written, old facts.kept_fields) {
      expected =
        spec_run_rule(written, Progress { seen: old facts.seen, actions: old actions }, limit)
      facts.seen == expected.seen
        and actions == expected.actions
        and (if succeeds { expected.state == state_after(result) })
        and (if fails cause { expected.state == :failed(cause) })
    }
  }

  if holds(rule.when, facts) {
    run_steps(rule.then, edit facts, edit actions, limit)
  } else {
    :go_on
  }
}

fn run_steps(
  steps: [PreparedStep],
  edit facts: Facts,
  edit actions: List<Action>,
  limit: SlotLimit?,
) -> Flow fails Cause {
  claim identical(facts.kept_fields, old facts.kept_fields)
  claim every written: List<Step> {
    if steps_stand_for(steps, written, old facts.kept_fields) {
      expected =
        spec_run_steps(written, 0, Progress { seen: old facts.seen, actions: old actions }, limit)
      facts.seen == expected.seen
        and actions == expected.actions
        and (if succeeds { expected.state == state_after(result) })
        and (if fails cause { expected.state == :failed(cause) })
    }
  }

  for at, step in steps {
    invariant every written: List<Step> {
      if steps_stand_for(steps, written, old facts.kept_fields) {
        spec_run_steps(written, at, Progress { seen: facts.seen, actions }, limit)
          == spec_run_steps(
            written,
            0,
            Progress { seen: old facts.seen, actions: old actions },
            limit,
          )
      }
    }

    match step {
      :label(label) => {
        facts.add_label(label)
        actions.push(:label(label))
      }
      :move_to(place) => actions.push(:move_to(place))
      :copy_to(place) => actions.push(:copy_to(place))
      :discard => actions.push(:discard)
      :first_match(branches) => {
        if run_first_match(branches, edit facts, edit actions, limit) is :stop { return :stop }
      }
      :stop => return :stop
      :abort(reason) => fail Cause.aborted(reason)
      :label_filled(template) => {
        label = fill(template, :label, facts)
        facts.add_label(label)
        actions.push(:label(label))
      }
      :move_to_filled(template) => actions.push(:move_to(fill(template, :place(limit), facts)))
      :copy_to_filled(template) => actions.push(:copy_to(fill(template, :place(limit), facts)))
    }
  }

  :go_on
}

fn run_first_match(
  branches: [PreparedBranch],
  edit facts: Facts,
  edit actions: List<Action>,
  limit: SlotLimit?,
) -> Flow fails Cause {
  spec start = Progress { seen: old facts.seen, actions: old actions }

  claim identical(facts.kept_fields, old facts.kept_fields)
  claim every written: List<Branch> {
    if branches_stand_for(branches, written, old facts.kept_fields) {
      expected = spec_run_first_match(written, 0, start, limit)
      facts.seen == expected.seen
        and actions == expected.actions
        and (if succeeds { expected.state == state_after(result) })
        and (if fails cause { expected.state == :failed(cause) })
    }
  }

  for at, branch in branches {
    invariant every written: List<Branch> {
      if branches_stand_for(branches, written, old facts.kept_fields) {
        spec_run_first_match(written, at, start, limit)
          == spec_run_first_match(written, 0, start, limit)
      }
    }

    if holds(branch.when, facts) {
      return run_steps(branch.then, edit facts, edit actions, limit)
    }
  }

  :go_on
}

fn holds(condition: Condition, facts: Facts) -> Bool fails Cause {
  condition.holds(facts) catch NotANumber { field } { fail Cause.not_a_number(field) }
}

spec fn state_after(flow: Flow) -> State {
  if flow is :stop { :stopped } else { :running }
}
