// Reconciles all that the rules asked for into one plan. Only this module can make a Plan.

import ./facts { Facts }
import ./failures { Failure }
import ./meaning { Seen, spec_label_key }
import ./names { label_key }
import ./precedence { Action, Precedence, Request }

// What became of a request. Where a case holds text, it's the name of the rule responsible.
pub type Outcome =
  | planned
  | merged(Text)  // That rule's planned action already has this effect.
  | already_so  // The item already has this label, or stays in the place that it'd be copied to.
  | overruled(Text)  // That rule's move or discard won the clash.
  | nothing_to_label(Text)  // That rule discarded the item, and no copy is made.
  | rolled_back(Text)  // That rule failed.

pub data Decision { rule: Text, action: Action, outcome: Outcome }

Decision is Shown {
  fn text(self) -> Text {
    verdict = match @outcome {
      :planned => "planned"
      :merged(rule) => "merged with \"{rule}\""
      :already_so => "not needed"
      :overruled(rule) => "canceled, overruled by \"{rule}\""
      :nothing_to_label(rule) => "canceled, since \"{rule}\" discards the item"
      :rolled_back(rule) => "canceled, since \"{rule}\" failed"
    }

    "{@action} (rule \"{@rule}\"): {verdict}"
  }
}

// What to do with one item: deliver it to each of its `destinations`, with `labels` added.
pub type Plan {
  // Where the item itself goes, or none if it's discarded.
  pub readonly home: Text?,
  pub readonly copies: List<Text>,
  // The labels to add, to the item and to its copies.
  pub readonly labels: List<Text>,
  // One for each action that was asked for, in the order that the rules ran.
  pub readonly decisions: List<Decision>,
  // If a rule failed, the item is simply kept, and this says why.
  pub readonly failure: Failure?,
}
  // No place gets the item twice.
  claim every i, place in @copies {
    @home != place and every j in 0..i { @copies[j] != place }
  }

// Every place that gets the item: its home, and then those of its copies.
pub fn Plan.destinations(self) -> List<Text> {
  claim every i, place in result {
    every j in 0..i { result[j] != place }
  }

  claim every place: Text { result.has(place) == @delivers_to(place) }

  var places = copy @copies
  if @home is some(home) { places.insert(0, home) }
  places
}

// `facts` has the labels that the item arrived with, and none that a rule added.
internal fn reconcile(
  requests: [Request],
  default_place: Str,
  precedence: Precedence,
  facts: Facts,
) -> Plan {
  claim result.answers(requests) and result.follows(precedence, requests)
  claim result.does_what_is_planned() and result.does_only_what_is_planned(default_place)
  claim result.loses_no_copy(requests)
  claim result.gives_true_reasons(precedence, requests, facts.seen)
  claim result.repeats_no_label(facts.seen)

  winner = precedence.find_winner(requests)
  home = home_after(requests, winner, default_place)
  home_rule: Str? = if winner is some(at) { requests[at].rule } else { none }
  lands_nowhere = home is none and not requests.any(request => request.action is :copy_to(_))

  var copies = Additions {}, labels = Additions {}, decisions = List<Decision>()
  for at, request in requests {
    invariant every place, _ in copies.rule_by_key { copies.names.has(place) }
    invariant every label in labels.names { labels.rule_by_key.has(spec_label_key(label)) }
    invariant are_new_labels(labels.names, facts.seen)
    invariant every place: Text {
      home == place or copies.rule_by_key.get(place) == first_to_ask(requests, at, :copy_to(place))
    }

    invariant every key: Text {
      lands_nowhere
        or facts.labels.has(key)
        or labels.rule_by_key.get(key) == first_to_ask(requests, at, :label(key))
    }

    invariant decisions.size == at and every i, done in decisions {
      is_true_outcome(done.outcome, requests, i, winner, home, facts.seen)
    }

    outcome: Outcome = match request.action {
      :move_to(_) | :discard =>
        clash_outcome(requests, at, winner else panic("some move or discard always wins"))
      :copy_to(place) if home != place => copies.add(place, place, request.rule)
      :copy_to(_) => if home_rule is some(rule) { :merged(rule) } else { :already_so }
      :label(_) if lands_nowhere and home_rule is some(rule) => :nothing_to_label(rule)
      :label(label) => {
        key = label_key(label)
        if facts.labels.has(key) { :already_so } else { labels.add(key, label, request.rule) }
      }
    }

    decisions.push(Decision { rule: request.rule, action: request.action, outcome })
  }

  Plan { home, copies: copies.names, labels: labels.names, decisions, failure: none }
}

// Cancels all that was asked for, even by the rules that had already finished.
internal fn keep_after_failure(requests: [Request], default_place: Str, failure: Failure) -> Plan {
  decisions = requests.map(request => Decision {
    rule: request.rule,
    action: request.action,
    outcome: :rolled_back(failure.rule),
  })

  Plan { home: default_place, copies: [], labels: [], decisions, failure }
}

fn home_after(requests: [Request], winner: Size?, default_place: Str) -> Text? {
  proved require if winner is some(at) { at < requests.size }

  at = winner else return default_place
  if requests[at].action is :move_to(place) { place } else { none }
}

fn clash_outcome(requests: [Request], at: Size, winner: Size) -> Outcome {
  proved require at < requests.size and winner < requests.size

  if at == winner { return :planned }
  best = requests[winner]
  if requests[at].action == best.action { :merged(best.rule) } else { :overruled(best.rule) }
}

// The copies or the labels so far, and the rule that first asked for each.
type Additions { names: List<Text> = [], rule_by_key: Map<Text, Text> = Map() }

fn Additions.add(edit self, key: Str, name: Str, rule: Str) -> Outcome {
  if @rule_by_key.get(key) is some(first_rule) { return :merged(first_rule) }
  @rule_by_key[key] = rule
  @names.push(name)
  :planned
}

// The claims are written in terms of these definitions.

pub spec fn Plan.delivers_to(self, place: Text) -> Bool { @home == place or @copies.has(place) }

// Each request has one decision, under the name of its rule.
internal spec fn Plan.answers(self, requests: [Request]) -> Bool {
  @decisions.size == requests.size and every at, decision in @decisions {
    decision.rule == requests[at].rule and decision.action == requests[at].action
  }
}

// The move or discard that survives is the one with precedence.
internal spec fn Plan.follows(self, precedence: Precedence, requests: [Request]) -> Bool {
  every at, decision in @decisions {
    if decision.action is :move_to(_) | :discard {
      (decision.outcome is :planned) == precedence.is_winner(requests, at)
    }
  }
}

internal spec fn Plan.loses_no_copy(self, requests: [Request]) -> Bool {
  every request in requests {
    if request.action is :copy_to(place) { @delivers_to(place) }
  }
}

internal spec fn Plan.repeats_no_label(self, arrived: Seen) -> Bool {
  are_new_labels(@labels, arrived)
}

spec fn are_new_labels(labels: [Text], arrived: Seen) -> Bool {
  every i, label in labels {
    not arrived.has_label(spec_label_key(label))
      and every j in 0..i { spec_label_key(labels[j]) != spec_label_key(label) }
  }
}

// Each decision has the right outcome, and so names the rule that's responsible for it.
internal spec fn Plan.gives_true_reasons(
  self,
  precedence: Precedence,
  requests: [Request],
  arrived: Seen,
) -> Bool {
  every at, decision in @decisions {
    is_true_outcome(
      decision.outcome,
      requests,
      at,
      precedence.find_winner(requests),
      @home,
      arrived,
    )
  }
}

spec fn is_true_outcome(
  outcome: Outcome,
  requests: [Request],
  at: Int,
  winner: Size?,
  home: Text?,
  arrived: Seen,
) -> Bool {
  request = requests.get(at) else return false
  best: Request? = if winner is some(position) { requests.get(position) } else { none }
  is_lost = home is none and every other in requests { other.action is not :copy_to(_) }
  match (request.action, best) {
    (:move_to(_) | :discard, none) => false
    (:move_to(_) | :discard, some(_)) if winner == at => outcome is :planned
    (:move_to(_) | :discard, some(won)) if won.action == request.action =>
      outcome == :merged(won.rule)
    (:move_to(_) | :discard, some(won)) => outcome == :overruled(won.rule)
    (:copy_to(place), some(won)) if home == place => outcome == :merged(won.rule)
    (:copy_to(place), none) if home == place => outcome is :already_so
    (:copy_to(place), _) => is_first_or_merged(outcome, requests, at, :copy_to(place))
    (:label(_), some(won)) if is_lost => outcome == :nothing_to_label(won.rule)
    (:label(label), _) if arrived.has_label(spec_label_key(label)) => outcome is :already_so
    (:label(label), _) => is_first_or_merged(outcome, requests, at, :label(spec_label_key(label)))
  }
}

spec fn is_first_or_merged(outcome: Outcome, requests: [Request], at: Int, effect: Action) -> Bool {
  if first_to_ask(requests, at, effect) is some(rule) {
    outcome == :merged(rule)
  } else {
    outcome is :planned
  }
}

// The rule of the first request for this effect, among the first `count` requests.
spec fn first_to_ask(requests: [Request], count: Int, effect: Action) -> Text? {
  if not 0 < count <= requests.size { return none }
  if first_to_ask(requests, count - 1, effect) is some(rule) { return rule }
  last = requests[count - 1]
  if effect_of(last.action) == effect { last.rule } else { none }
}

// Two spellings of a label have one effect.
spec fn effect_of(action: Action) -> Action {
  if action is :label(label) { :label(spec_label_key(label)) } else { action }
}

pub spec fn Plan.does_what_is_planned(self) -> Bool {
  every decision in @decisions {
    if decision.outcome is :planned {
      match decision.action {
        :label(label) => @labels.has(label)
        :move_to(place) => @home == place
        :copy_to(place) => @copies.has(place)
        :discard => @home is none
      }
    }
  }
}

pub spec fn Plan.does_only_what_is_planned(self, default_place: Str) -> Bool {
  is_home_explained = match @home {
    some(place) => place == default_place or is_planned(@decisions, :move_to(place))
    none => is_planned(@decisions, :discard)
  }

  is_home_explained
    and (every place in @copies { is_planned(@decisions, :copy_to(place)) })
    and (every label in @labels { is_planned(@decisions, :label(label)) })
}

spec fn is_planned(decisions: [Decision], action: Action) -> Bool {
  any decision in decisions { decision.outcome is :planned and decision.action == action }
}
