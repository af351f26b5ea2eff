# filing
A Stet package for sorting messages, uploads and tasks by rules of the form "when this, do that". It
runs ordered rules over an item, and reconciles their labels, moves, copies and discards into one
plan. It performs nothing itself, and uses no ports.

Add it to your project with `stet add PATH/TO/filing local/filing`, and then:

```stet
import local/filing { Filer, Item, Preview, Rule, RuleSet }

fn main() {
  filer = Filer.new(RuleSet {
    default_place: "Inbox",
    rules: [
      Rule { name: "spot", when: :field("subject", :contains("invoice")), then: [:label("bill")] },
      Rule { name: "spam", when: :field("score", :at_least(5.0)), then: [:discard] },
      Rule { name: "file", when: :has_label("bill"), then: [:move_to("Bills")] },
    ],
  })

  invoice = Item { id: "m1", fields: [("Subject", "Invoice 88"), ("Score", "5.5")] }
  plan = filer.plan(invoice)
  if plan.failure is some(failure) { Console.print("kept, because {failure}") }
  for place in plan.destinations() { Console.print("deliver to {place}, labeled {plan.labels}") }
  for decision in plan.decisions { Console.print("{decision}") }

  preview = Preview.new(filer, [invoice, Item { id: "m2" }])
  for place, ids in preview.places { Console.print("{place}: {ids.join(", ")}") }
}
```
```text
deliver to Bills, labeled ["bill"]
label bill (rule "spot"): planned
discard (rule "spam"): canceled, overruled by "file"
move to Bills (rule "file"): planned
Bills: m1
Inbox: m2
```
demo/main.stet is a longer example, with branches, a stop and a failure. Build it with
`stet build demo/main.stet -o tmp/demo`, and run tmp/demo.

## Rules
Rules run in order. Each has a name of its own, a condition (`when`), steps (`then`) and an optional
`priority`.

| Condition | Holds if |
|-|-|
| `:always` | Always |
| `:all_of([…])`, `:any_of([…])`, `:none_of([…])` | All, any or none of its parts do. They're tested from the left, until the answer is known |
| `:has_label(label)` | The item came with the label, or an earlier step added it |
| `:field(name, test)` | Some value of the field passes the test. A name may repeat in an item |

- A test on text is `:exists`, `:equals`, `:contains`, `:starts_with`, `:ends_with` or `:matches`,
  whose pattern has `*`, `?` and `\` to escape. Text, labels and field names ignore case.
- A test on a number is `:below`, `:at_most`, `:at_least` or `:above`. The rule fails if the field
  has a value that isn't a number.
- A missing field passes no test, so `:none_of` a test on it holds. Add `:exists` before you discard
  on that.

| Step | What it does |
|-|-|
| `:label(label)` | Adds a label to the item and its copies |
| `:move_to(place)`, `:discard` | Says where the item itself goes. At most one of these survives |
| `:copy_to(place)` | Delivers a copy, even if the item is moved or discarded |
| `:first_match([Branch { when, then }, …])` | Runs the first branch that holds. End with `:always` for an "else" |
| `:stop` | Skips the rest of this rule, and all later rules |
| `:abort(reason)` | Fails the rule, so that the item is simply kept |

**Clashes** between moves and discards go to the rule with the higher `priority` (0 by default). A
tie goes by the rule set's `precedence`: first its `kind` (`:move_wins`, `:discard_wins` or
`:neither`), and then its `order` (`:earlier_wins` or `:later_wins`). By default a move beats a
discard, and the earlier move wins. To protect an item, move it to the default place.

**`Filer.new` refuses** a blank or repeated rule name, a blank place, label or field name, a place
that's spelled two ways, a NaN limit, and an unfinished condition that would catch everything, such
as `:all_of([])` or `:contains("")`.

**To store rules,** use `rule_set.to_json()` and `RuleSet.from_json(text)`, which refuses unknown
members:
```json
{"default_place": "Inbox", "precedence": {"order": "later_wins"}, "rules": [
  {"name": "big", "when": {"field": ["size", {"above": 1000}]}, "then": [{"move_to": "Cold"}, "stop"]}
]}
```

## Plans and previews
| In a `Plan` | What it is |
|-|-|
| `destinations()` | Every place to deliver to: `home`, and then `copies` |
| `home` | Where the item itself goes, or none if it's discarded |
| `labels` | The labels to add |
| `decisions` | Each action that was asked for, its rule and its outcome: `:planned`; `:merged` or `:already_so` for a duplicate; or `:overruled`, `:nothing_to_label` or `:rolled_back` if it was canceled |
| `failure` | The rule that failed and why, if one did |

A `Preview` has `places`, with the ids that each would get, each item's plan in `plans`, and the ids
that are `discarded()` or have `failed()`. It refuses a batch that has an id twice. Previewing
100,000 items under 200 rules takes about a second.

## What's proved
- An item stays in the default place unless a planned action moves or discards it. Each copy and
  label comes from a planned action too, and each planned action shows in the plan's result.
- No place is among a plan's destinations twice, where places are compared exactly.
- A plan has a failure exactly when a rule failed, and then it only keeps the item.
- No rule runs after one that stopped or failed, and planning always ends.
- Every action that running the rules collected has a decision, with the rule's name that was
  collected with it. Unless a rule failed, the move or discard that survives is the one with
  precedence, and every place that a copy was asked for gets the item.
- A preview holds each item's own plan, and lists an item once under each of that plan's
  destinations, and nowhere else.

The rest is only tested, by examples, and most of it against a plain model on random rules: what
conditions match, when a rule fails, which steps run, that an action is collected with its own rule's
name and priority, which labels are added, the reason given for a merged or canceled action, a
preview's `discarded()` and `failed()`, what `Filer.new` refuses, and JSON.

Two things are checked at run time, and would panic: an assertion that a clash has a winner, and the
stack, for rules nested far beyond the 10,000 levels that are tested.
