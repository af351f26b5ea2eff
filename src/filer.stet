// Turns a set of rules into a Filer, which plans what to do with items.

import json { Json }
import ./facts { Facts, UsedFields }
import ./folder_names { SlotLimit }
import ./items { Item }
import ./meaning { Seen, asked_by, calls_for, mentions }
import ./mistakes { InvalidRules }
import ./plan { Plan, keep_after_failure, reconcile }
import ./precedence { Precedence }
import ./preparing { PreparedRule, prepared_rules, rules_stand_for }
import ./rules { Rule }
import ./running { run_rule, run_rules }
import ./spellings {
  Spellings, are_two_spellings, changes_only_spellings, leaves_one_spelling, respelled,
  spec_respelled,
}
import ./validation { validate_and_collect_spellings, validate_limit }
import ./validity { are_valid, is_valid_limit, lists_places }

pub data RuleSet {
  default_place: Text,
  rules: List<Rule>,
  precedence: Precedence = Precedence {},
  // In a place, a slot's text is cut to this many bytes of UTF-8. It has to be at least 4.
  max_slot_bytes: Int? = none,
}

RuleSet is Json

// Unknown members are refused, since a misspelled "priority" would otherwise change who wins.
pub fn RuleSet.from_json(text: Str) -> RuleSet fails json.Error {
  json.decode_strict<RuleSet>(text)
}

// Fails if the rules nest too deeply to be read back.
pub fn RuleSet.to_json(self) -> Text fails TooDeep {
  // Whatever is saved reads back as it was.
  claim if succeeds { json.is_copy(RuleSet.from_json(result), self) }
  claim succeeds == json.fits(self)

  json.encode_deep(self)
}

// A rule set that's ready to run. Make one, and use it for any number of items.
pub type Filer {
  pub readonly default_place: Text,
  rules: List<PreparedRule>,
  precedence: Precedence,
  max_slot_bytes: SlotLimit?,
  used_fields: UsedFields,
  plain_places: Spellings,
  // The rules as they were given, for the claims. This takes no memory.
  written: ProofOnly<RuleSet>,
}
  claim @default_place == @written.default_place and @precedence == @written.precedence
  claim @max_slot_bytes == @written.max_slot_bytes
  claim are_valid(@written.default_place, @written.rules)
  claim rules_stand_for(@rules, @written.rules, @used_fields)
  claim lists_places(@plain_places, @written.default_place, @written.rules)

// Checks every rule, including branches that may never run, before any item is at stake.
pub fn Filer.new(rule_set: RuleSet) -> Filer fails InvalidRules {
  claim terminates
  claim succeeds
    == (are_valid(rule_set.default_place, rule_set.rules)
      and is_valid_limit(rule_set.max_slot_bytes))
  claim if succeeds { identical(result.written, rule_set) }
  claim if succeeds {
    result.default_place == rule_set.default_place and result.precedence == rule_set.precedence
  }

  plain_places = validate_and_collect_spellings(rule_set.default_place, rule_set.rules)
  max_slot_bytes = validate_limit(rule_set.max_slot_bytes)
  var used_fields = UsedFields {}
  rules = prepared_rules(rule_set.rules, edit used_fields)
  Filer {
    default_place: rule_set.default_place,
    rules,
    precedence: rule_set.precedence,
    max_slot_bytes,
    used_fields,
    plain_places,
    written: proof_only(rule_set),
  }
}

// Runs the rules over the item, and returns what to do with it. If a rule fails, the plan is to
// keep the item as it is, and its `failure` says why.
pub fn Filer.plan(self, item: Item) -> Plan {
  spec asked = asked_by(@written.rules, item, @max_slot_bytes)
  spec requests = spec_respelled(asked.requests, @plain_places)

  claim terminates
  claim result.does_what_is_planned() and result.does_only_what_is_planned(@default_place)

  // The harm: an item vanishes, though no discard survived.
  claim result.home is not none or any decision in result.decisions {
    decision.action is :discard and decision.outcome is :planned
  }

  // The harm: one folder gets the item twice, under two spellings.
  claim every a: Text {
    every b: Text {
      if result.delivers_to(a) and result.delivers_to(b) { not are_two_spellings(a, b) }
    }
  }

  // The harm: a plan does something that the rule it names never said.
  claim every decision in result.decisions {
    any rule in @written.rules {
      rule.name == decision.rule and calls_for(rule.then, item, decision.action, @max_slot_bytes)
    }
  }

  // Nothing that the rules asked for is missing from the plan.
  claim result.answers(requests) and result.failure == asked.failure

  claim if result.failure is none {
    result.follows(@precedence, requests) and result.loses_no_copy(requests)
  }

  claim if result.failure is none {
    result.gives_true_reasons(@precedence, requests, Seen { item })
  }

  // The harm: an item ends up with one label twice.
  claim result.repeats_no_label(Seen { item })

  // If a rule fails, the item is simply kept.
  claim (result.failure is not none) == (run_rule failed _)
  claim if result.failure is not none {
    result.home == @default_place and result.copies.is_empty() and result.labels.is_empty()
  }

  claim if result.failure is some(failure) {
    every decision in result.decisions { decision.outcome == :rolled_back(failure.rule) }
  }

  facts = Facts.of(item, @used_fields)
  var run = run_rules(@rules, facts, @max_slot_bytes)

  proof spells_as_written(self, item)
  proof leaves_one_spelling(asked.requests, @plain_places)

  // With no slots, every place is plain, and so has just one spelling already.
  if not @used_fields.slots.is_empty() { run.requests = respelled(run.requests, @plain_places) }
  if run.failure is some(failure) {
    return keep_after_failure(run.requests, @default_place, failure)
  }

  reconcile(run.requests, @default_place, @precedence, facts)
}

// Giving each place one spelling leaves every request one that its rule calls for, and changes
// nothing if there are no slots.
proof fn spells_as_written(filer: Filer, item: Item) {
  spec rules = filer.written.rules
  spec asked = asked_by(rules, item, filer.max_slot_bytes).requests
  spec requests = spec_respelled(asked, filer.plain_places)

  claim every request in requests {
    any rule in rules {
      rule.name == request.rule and calls_for(rule.then, item, request.action, filer.max_slot_bytes)
    }
  }

  claim if filer.used_fields.slots.is_empty() { requests == asked }

  changes_only_spellings(asked, filer.plain_places)
  prove every at, request in asked {
    every rule in rules {
      if mentions(rule.then, request.action) { requests[at] == request }
    }
  }
}
