# filing
A Stet package for sorting messages, uploads and tasks by rules of the form "when this, do that". It
runs ordered rules over an item, and reconciles their labels, moves, copies and discards into one
plan. It performs nothing itself, and uses no ports.

Add it to your project with `stet add PATH/TO/filing local/filing`, and then:

```stet
import local/filing { Filer, Item, Preview, Rule, RuleSet }

fn main() {
  filer = Filer.new(RuleSet {
    default_place: "Inbox",
    rules: [
      Rule { name: "spot", when: :field("subject", :contains("invoice")), then: [:label("bill")] },
      Rule { name: "spam", when: :field("score", :at_least(5.0)), then: [:discard] },
      Rule { name: "file", when: :has_label("bill"), then: [:move_to("Bills")] },
    ],
  })

  invoice = Item { id: "m1", fields: [("Subject", "Invoice 88"), ("Score", "5.5")] }
  plan = filer.plan(invoice)
  if plan.failure is some(failure) { Console.print("kept, because {failure}") }
  for place in plan.destinations() { Console.print("deliver to {place}, labeled {plan.labels}") }
  for decision in plan.decisions { Console.print("{decision}") }

  preview = Preview.new(filer, [invoice, Item { id: "m2" }])
  for place, ids in preview.places { Console.print("{place}: {ids.join(", ")}") }
}
```
```text
deliver to Bills, labeled ["bill"]
label bill (rule "spot"): planned
discard (rule "spam"): canceled, overruled by "file"
move to Bills (rule "file"): planned
Bills: m1
Inbox: m2
```
demo/main.stet is a longer example, with branches, a stop and a failure. Build it with
`stet build demo/main.stet -o tmp/demo`, and run tmp/demo.

## Rules
Rules run in order. Each has a name of its own, a condition (`when`), steps (`then`) and an optional
`priority`.

| Condition | Holds if |
|-|-|
| `:always` | Always |
| `:all_of([…])`, `:any_of([…])`, `:none_of([…])` | All, any or none of its parts do. They're tested from the left, until the answer is known |
| `:has_label(label)` | The item came with the label, or an earlier step added it |
| `:field(name, test)` | Some value of the field passes the test. A name may repeat in an item |

- A test on text is `:exists`, `:equals`, `:contains`, `:starts_with`, `:ends_with` or `:matches`,
  whose pattern has `*`, `?` and `\` to escape. Text, labels and field names ignore case.
- In a pattern, a backslash may only escape `*`, `?` or another backslash. So write a Windows folder
  as `C:\\Users\\*`, in backticks in Stet, and with each backslash doubled again in JSON. Take care:
  `C:\*` is accepted, and means "C:" and a real star.
- Case follows no one language's rules. "STRASSE" and "Straße" are different values, though they're
  one label or field name, and two spellings of one place.
- Labels that differ only in the invisible characters listed below are one label, in a condition and
  when they're added. Those are dropped before case, accents and whitespace at the ends are
  compared. A plain label is still added as you wrote it.
- A test on a number is `:below`, `:at_most`, `:at_least` or `:above`. The rule fails if the field
  has a value that isn't a number. Numbers of over 15 digits are rounded, so test a long id by
  `:equals`. A dot is always a decimal point, so "1.000" is one, and not a thousand.
- Tests on values don't ignore invisible characters. "tax return" with a soft hyphen (U+00AD) in it
  doesn't contain "tax return".
- A missing field passes no test, so `:none_of` a test on it holds. Add `:exists` before you discard
  on that.

| Step | What it does |
|-|-|
| `:label(label)` | Adds a label to the item and its copies |
| `:move_to(place)`, `:discard` | Says where the item itself goes. At most one of these survives |
| `:copy_to(place)` | Delivers a copy, even if the item is moved or discarded |
| `:label_filled(template)`, `:move_to_filled(template)`, `:copy_to_filled(template)` | Fills in a [template](#templates) from the item, and then labels, moves or copies as above |
| `:first_match([Branch { when, then }, …])` | Runs the first branch that holds. End with `:always` for an "else" |
| `:stop` | Skips the rest of this rule, and all later rules |
| `:abort(reason)` | Fails the rule, so that the item is simply kept |

**Clashes** between moves and discards go to the rule with the higher `priority` (0 by default). A
tie goes by the rule set's `precedence`: first its `kind` (`:move_wins`, `:discard_wins` or
`:neither`), and then its `order` (`:earlier_wins` or `:later_wins`). By default a move beats a
discard, and the earlier move wins. To protect an item, move it to the default place in a rule that
has the highest priority and comes before any stop.

**`Filer.new` refuses** a blank or repeated rule name, a blank place, label or field name, a place
that's spelled two ways, a NaN limit, an empty `:all_of` or `:none_of`, empty text in `:contains`,
`:starts_with` or `:ends_with`, a pattern with a backslash that doesn't escape `*`, `?` or a
backslash, a [template](#templates) with a slip, and a [`max_slot_bytes`](#a-limit-on-slots)
under 4. In a rule that has a discard anywhere in its steps, it also refuses these, at any depth of
the rule's condition or of its branches' conditions:
- a `:none_of` with no `:always`, `:has_label` or `:field` inside it, such as the empty allow list
  `:none_of([:any_of([])])`
- a pattern that's one or more stars and nothing else, such as an empty search box's `**`

It looks for no other way to catch everything. `:always` with a discard is accepted, and an empty
allow list in an earlier branch or rule can still let every item reach a discard.

**Two spellings of a place,** which may be the default place, differ only in any mix of these:
- case, and how accents are encoded
- whitespace at either end, and slashes at the end, also among whitespace there
- a run of slashes in place of one
- invisible characters, anywhere. These are U+00AD, U+200B to U+200F, U+2060 and U+FEFF

A slash at the start counts, so "/Bills" and "Bills" are two places. A place that's spelled just one
way is accepted, and plans give it exactly as written. Two spellings may look alike, so the refusal
gives the code of the first character that differs in each, such as U+200B, or says that one ends
there.

**A place, label, field name or rule name is blank** if it has only whitespace and invisible
characters, so "/" isn't.

**To store rules,** use `rule_set.to_json()` and `RuleSet.from_json(text)`, which refuses unknown
members:
```json
{"default_place": "Inbox", "precedence": {"order": "later_wins"}, "rules": [
  {"name": "big", "when": {"field": ["size", {"above": 1000}]}, "then": [{"move_to": "Cold"}, "stop"]}
]}
```
Both fail on rules that nest more than 256 levels deep, where each condition, step and branch is a
level. Rules that you read inside your own JSON, by `json.decode` of a record that holds a
`RuleSet`, aren't checked for unknown members, so a misspelled "priority" is silently skipped.

## Templates
One rule can file by client and year. In Stet, backticks keep a template's braces as they are:
```stet
import local/filing { Filer, Item, Rule, RuleSet }

fn main() {
  rule = Rule {
    name: "file",
    when: :always,
    then: [
      :label_filled(`from:{from|domain?unknown}`),
      :move_to_filled(`Clients/{client}/{date|year?Undated}`),
      :copy_to_filled(`Backup/{client|lower}`),
    ],
  }

  filer = Filer.new(RuleSet { default_place: "Inbox", rules: [rule] })
  plan = filer.plan(Item {
    id: "u1",
    fields: [("Client", "Nord A/S"), ("Date", "2026-12-31"), ("From", "Ann <ann@Nord.Example>")],
  })

  for decision in plan.decisions { Console.print("{decision}") }
  if filer.plan(Item { id: "u2" }).failure is some(failure) { Console.print("{failure}") }
}
```
```text
label from:nord.example (rule "file"): planned
move to Clients/Nord A_S/2026 (rule "file"): planned
copy to Backup/nord a_s (rule "file"): planned
rule "file" failed: the field "client" is missing a value
```
The steps are saved under the same names, as in `{"move_to_filled": "Clients/{client}"}`. Braces in
`:label`, `:move_to` and `:copy_to` are plain text.

**A slot** is `{field}` or `{field|part}`, and may end with a fallback, as in `{date|year?Undated}`.
It closes at the first `}`, and the fallback is everything after its first `?`. Field names are
compared as in conditions. Outside a slot, `{{` and `}}` are real braces.

A value loses the invisible characters listed above, and then the whitespace at its ends. It keeps
its case, and its accents are composed (NFC). A repeated field gives its first value that then isn't
empty. A value is never read as a template.

| Part | What it gives |
|-|-|
| `year`, `month` | Four and two digits, from a value that starts with a real date as YYYY-MM-DD, with no digit next. Any time or zone after it is ignored. No other dates are read, such as "31/12/2026" or mail's "Thu, 31 Dec 2026" |
| `domain` | The one domain that the value's addresses have, in lower case, as described below |
| `lower` | The whole value in lower case, by Unicode's default rules |

**A domain is never a guess.** If the cleaned value ends with ">" and has a "<", it's read only from
its last "<". Each "@" is followed by a domain, which ends at whitespace or any of
`@ < > ( ) , ; "`. Empty ones are ignored. If the others are all the same, once in lower case and
composed, that's the domain. If they differ or there are none, the value lacks the part. So
`"bob@y.org via List" <list@x.com>` gives "x.com", and `a@x.com (ann@home)` has no domain.

`domain` and `lower` compose accents again, since some compose only with a small letter.

If there's no value, or it lacks the part or has it empty, the fallback is used. That's cleaned like
a value, but no part is taken from it. With no fallback the rule fails, and the item is simply kept.
The cause is `:missing_value` or `:missing_part`, with the field of the first such slot.

**In a place,** each `/`, `\` and control character in a slot's text becomes "_", and if that text is
only dots and whitespace, each dot does. That goes for fallbacks too, and not for labels. Nothing
else is replaced, and nothing is shortened unless you set a [limit](#a-limit-on-slots), so your
storage may still refuse a name. Start a template with a folder of your own, since `{client}` alone
lets a stranger name any top folder.

**A filled label keeps line breaks** and other control characters from inside a value, so clean it
before you write it into a mail's header.

A filled place that's another spelling of the default place, or of a place in any plain move or copy
of the rule set, takes that spelling. Otherwise it takes the spelling of the first filled place in
this item's plan that it's a spelling of.

**One item never changes another's plan,** so a preview can list both "Clients/ACME" and
"Clients/Acme". The cure is `{client|lower}`, though "Straße" and "STRASSE" still differ in lower
case.

**`Filer.new` refuses** a template with no slot, an unclosed slot, a `{` inside a slot, a lone `}`, a
blank field name, an unknown part, or a fallback that's empty once cleaned. The mistake is
`:bad_template`, with the template and its `TemplateSlip`. Templates aren't checked against other
places for two spellings.

### A limit on slots
If your storage refuses long names, set `max_slot_bytes`. By default there's no limit.
```stet
import local/filing { Filer, Item, Rule, RuleSet }

fn main() {
  rule = Rule { name: "file", when: :always, then: [:move_to_filled(`Mail/{subject}`)] }
  filer = Filer.new(RuleSet { default_place: "Inbox", rules: [rule], max_slot_bytes: 10 })
  for subject in ["Invoice 88", "Invoice 889", "Quarterly report", "請求書の送付"] {
    plan = filer.plan(Item { id: "m1", fields: [("Subject", subject)] })
    for decision in plan.decisions { Console.print("{decision}") }
  }
}
```
```text
move to Mail/Invoice 88 (rule "file"): planned
move to Mail/Invoice 88 (rule "file"): planned
move to Mail/Quarterly (rule "file"): planned
move to Mail/請求書 (rule "file"): planned
```
It's saved as `"max_slot_bytes": 10`, and saved rules that lack it have no limit. `Filer.new`
refuses one under 4, with `:slot_limit_too_small`.

In a place, a slot's text that would take more bytes of UTF-8 than the limit is cut to its longest
start that fits, and then loses any whitespace at its end. That goes for a value, a part or a
fallback. A letter is never parted from its accents, so if the first letter has too many to fit, the
slot gives "_". Labels, plain places and the text around slots are never cut.

- **The limit counts a slot, and not a whole name.** `{client} - {subject}` can take twice the limit
  and three bytes more, so leave room. A place may also take a longer spelling, as described above.
- **Items with different long subjects may share a folder,** as the two invoices do here.
- **A cut domain may look like another's.** With a limit of 12, `From/{from|domain}` files
  "x@bank.example.evil.test" under "From/bank.example".

## Plans and previews
| In a `Plan` | What it is |
|-|-|
| `destinations()` | Every place to deliver to: `home`, and then `copies` |
| `home` | Where the item itself goes, or none if it's discarded |
| `labels` | The labels to add |
| `decisions` | Each action that was asked for, its rule and its outcome: `:planned`; `:merged` or `:already_so` for a duplicate; or `:overruled`, `:nothing_to_label` or `:rolled_back` if it was canceled |
| `failure` | The rule that failed and why, if one did |

A `Preview` has `places`, with the ids that each would get, each item's plan in `plans`, and the ids
that are `discarded()` or have `failed()`. It refuses a batch that has an id twice. Previewing
100,000 items under 200 rules takes about a second.

## What's proved
src/meaning.stet says what rules mean, as you wrote them, and the proofs compare the code with that.
For every rule set and item:

- `Filer.new` accepts a rule set exactly when it has none of the slips listed above, at any depth.
  Finding the slips within one template is only tested.
- Rules run in your order, with your names, priorities and steps. A condition looks at the item's
  own fields and labels and at the labels added before it, only the first branch that holds runs,
  and nothing runs after a stop or a failure. Planning always ends.
- A plan has one decision for each action that's reached, in order, under its rule's name. It has
  no action that the rule didn't ask for, by a plain step or by a template.
- An item stays in the default place unless a planned action moves or discards it. Each copy and
  label comes from a planned action too, and each planned action shows in the plan's result.
- `:contains`, `:starts_with` and `:ends_with` never find a letter without its accents.
- No place is among a plan's destinations twice, even in another spelling as described above,
  whether it's filled or plain.
- No label is added twice, or to an item that has it, and `:has_label` finds one, whatever invisible
  characters either spelling has.
- A plan has a failure exactly when a rule aborts, compares a value that isn't a number or reaches a
  slot that can't be filled. It then names that rule and the cause, cancels every action, and only
  keeps the item.
- Unless a rule failed, the move or discard that survives is the one with precedence, every place
  that a copy was asked for gets the item, and each new label is added if the item lands
  anywhere. Each action that's merged or canceled has the right reason, with the rule responsible.
- A preview holds each item's own plan, and lists an item once under each of that plan's
  destinations, and nowhere else. `discarded()` and `failed()` have just the items that they should.
- Whatever `to_json` writes, `from_json` reads back as the same rule set.

And for every template:

- A slot gives its field's first value that isn't empty once cleaned, or that value's part, or else
  its fallback.
- A slot never adds, removes or climbs a level of folders: in a place, its text has no `/` or `\`,
  and is never empty or only dots. It's only tested that the text is never just whitespace,
  invisible characters, or dots among whitespace.
- No slot fills in more bytes of a place than `max_slot_bytes`, and a slot's text that fits isn't
  cut. What a cut keeps is only tested: that it's the longest start that fits, with no letter parted
  from its accents and no whitespace at its end.
- A filled place then takes its spelling as described under [Templates](#templates). The rules on
  levels and bytes are proved of the place before that, and the spelling that it takes may be longer
  or have extra slashes.

**Where the proofs stop.** They're about calls that return, so not those that run out of memory or
stack, and they assume the claims of Stet's own libraries. They also take some helpers on trust,
since the code and src/meaning.stet share them. So these are only tested:
- which characters are invisible (`is_invisible`), and which names are the same apart from those
  (`unicode.name_key`)
- which places are spellings of one (`place_key`)
- how text ignores case and encoding (`fold`), and which marks are accents (`splits_letter`)
- what counts as a number (`to_number`), and what a pattern matches (`patterns.matches`)
- how a template is read (`parse_template`), how a value is cleaned (`cleaned`), and what a part
  gives (`part_of`), including that no domain is used if the addresses disagree
- which characters become "_" in a place, such as control characters (`as_folder_name`)

**Also only tested:** which rule and mistake a refusal names, the default priority and precedence,
the order of a plan's copies and labels and of a preview's lists, the JSON format, its refusal of
unknown members and its limit of 256 levels, and some of the wording of messages.

**Tests also compare the code with separate, plain models.** They try plans and previews on random
rules, searches, patterns and cuts on random accented words, places and labels on random spellings,
and domains on random lists of addresses. They check which templates and patterns are refused on
every short mix of their punctuation. test/speed.stet checks that characters outside ASCII don't
make patterns much slower.

**Checked at run time,** and would panic: assertions that a clash has a winner, that an accepted
template can be read and that a pattern's search has room for each step, and the stack, for rules
nested far beyond the 10,000 levels that are tested.
