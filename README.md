# filing
This Stet package sorts messages, uploads and tasks by rules of the form "when this, do that". You
give it rules and an item, and it returns one plan, which says where to deliver the item and which
labels to add. Your program carries out the plan. The package performs nothing itself, and uses no
ports.

It keeps an item from being lost in these ways:
- The item stays in your default place unless a move or a discard survives the other rules.
- If a move and a discard clash, the move wins unless you've declared otherwise.
- If any rule fails partway through, every action is canceled, and the item is simply kept.
- Common slips that would send items nowhere or catch every one, such as a blank place or an empty
  allow list, are refused before any item is filed.
- You can preview a whole batch first, and each planned or canceled action names its rule.

The next five sections are the basics. After them come [what's proved](#whats-proved),
[the finer rules](#the-finer-rules) and [the warnings](#warnings), which you should read before you
write a rule that discards.

## From rules to a plan and a preview
Add the package to your project with `stet add PATH/TO/filing local/filing`. Then make a `Filer`
from your rules, once, and ask it for each item's plan or preview a batch with it.

```stet
import local/filing { Filer, Item, Preview, Rule, RuleSet }

fn main() {
  filer = Filer.new(RuleSet {
    default_place: "Inbox",
    rules: [
      Rule { name: "spot", when: :field("subject", :contains("invoice")), then: [:label("bill")] },
      Rule { name: "spam", when: :field("score", :at_least(5.0)), then: [:discard] },
      Rule { name: "file", when: :has_label("bill"), then: [:move_to("Bills")] },
    ],
  })

  invoice = Item { id: "m1", fields: [("Subject", "Invoice 88"), ("Score", "5.5")] }
  plan = filer.plan(invoice)
  if plan.failure is some(failure) { Console.print("kept, because {failure}") }
  for place in plan.destinations() { Console.print("deliver to {place}, labeled {plan.labels}") }
  for decision in plan.decisions { Console.print("{decision}") }

  preview = Preview.new(filer, [invoice, Item { id: "m2" }])
  for place, ids in preview.places { Console.print("{place}: {ids.join(", ")}") }
}
```
```text
deliver to Bills, labeled ["bill"]
label bill (rule "spot"): planned
discard (rule "spam"): canceled, overruled by "file"
move to Bills (rule "file"): planned
Bills: m1
Inbox: m2
```
The rule "file" sees the label that "spot" added, and its move beats the discard. No rule applies to
"m2", so it stays in "Inbox". If the rules had [a slip](#what-filernew-refuses), `Filer.new` would
fail with an `InvalidRules` that says what to mend.

demo/main.stet is a longer example, with branches, a stop and a failure. Build it with
`stet build demo/main.stet -o tmp/demo`, and run tmp/demo.

## Writing rules
An item has an id, fields and any labels that it came with. A field is a name and a value, and a
name may repeat, as it does for a message's recipients.

Rules run in order. Each has a name of its own, a condition (`when`), steps (`then`) and an optional
`priority`. If the condition holds, the steps run.

| Condition | When it holds |
|-|-|
| `:always` | It holds for every item. |
| `:all_of([…])`, `:any_of([…])`, `:none_of([…])` | All, any or none of its parts hold. They're tested from the left, until the answer is known. |
| `:has_label(label)` | The item came with the label, or an earlier step added it. |
| `:field(name, test)` | Some value of the field passes the test. A missing field passes no test, and isn't a failure. |

A test on text is `:exists`, `:equals`, `:contains`, `:starts_with`, `:ends_with` or `:matches`. In
the pattern that `:matches` takes, `*` is any text and `?` is one character. A test on a number is
`:below`, `:at_most`, `:at_least` or `:above`. Text, labels and field names ignore case.

| Step | What it does |
|-|-|
| `:label(label)` | It adds a label to the item and its copies. |
| `:move_to(place)`, `:discard` | They say where the item itself goes, so at most one of them survives. |
| `:copy_to(place)` | It delivers a copy, even if the item is moved or discarded by a rule of any priority. To prevent copies, discard and stop in an earlier rule. |
| `:label_filled(template)`, `:move_to_filled(template)`, `:copy_to_filled(template)` | They fill in a [template](#filling-in-places-and-labels) from the item, and then label, move or copy as above. |
| `:first_match([Branch { when, then }, …])` | It runs the first branch that holds. End with `:always` for an "else". |
| `:stop` | It skips the rest of this rule and all later rules, whatever their priority. |
| `:abort(reason)` | It fails the rule. |

**When moves and discards clash,** the rule with the higher `priority` wins, and that's 0 by
default. A tie goes by the rule set's `precedence`: first its `kind` (`:move_wins`, `:discard_wins`
or `:neither`), and then its `order` (`:earlier_wins` or `:later_wins`). The defaults are
`:move_wins` and `:earlier_wins`. To protect an item, move it to the default place in a rule that
has the highest priority and comes before any stop.

**A rule fails** if it aborts, if it compares a number with a field that has any value that isn't
one, or if it reaches a template's slot that can't be filled.

## Reading a plan and a preview
| In a `Plan` | What it tells you |
|-|-|
| `destinations()` | These are all the places to deliver to: `home`, and then `copies`. None is listed twice. |
| `home` | This is where the item itself goes, or none if it's discarded. |
| `labels` | These are the labels to add. |
| `decisions` | There's one for each action that was asked for, with its rule and its outcome. |
| `failure` | If a rule failed, this says which and why. |

| Outcome | What became of the action |
|-|-|
| `:planned` | It's in the plan. |
| `:merged(rule)` | That rule's action already has the same effect. |
| `:already_so` | The item already has the label, or stays in the place that it would be copied to. |
| `:overruled(rule)` | It's canceled, since that rule won the clash. |
| `:nothing_to_label(rule)` | It's canceled, since that rule discards the item and no copy is made. |
| `:rolled_back(rule)` | It's canceled, since that rule failed. |

A `Preview` has the ids that each place would get in `places`, and each item's plan in `plans`.
`discarded()` and `failed()` list the ids that would be discarded, and those on which a rule failed.
`Preview.new` refuses a batch that has an id twice. Previewing 100,000 items under 200 rules takes
about a second.

## Filling in places and labels
With templates, one rule can file by client and year. In Stet, backticks keep a template's braces as
they are.
```stet
import local/filing { Filer, Item, Rule, RuleSet }

fn main() {
  rule = Rule {
    name: "file",
    when: :always,
    then: [
      :label_filled(`from:{from|domain?unknown}`),
      :move_to_filled(`Clients/{client}/{date|year?Undated}`),
      :copy_to_filled(`Backup/{client|lower}`),
    ],
  }

  filer = Filer.new(RuleSet { default_place: "Inbox", rules: [rule] })
  plan = filer.plan(Item {
    id: "u1",
    fields: [("Client", "Nord A/S"), ("Date", "2026-12-31"), ("From", "Ann <ann@Nord.Example>")],
  })

  for decision in plan.decisions { Console.print("{decision}") }
  if filer.plan(Item { id: "u2" }).failure is some(failure) { Console.print("{failure}") }
}
```
```text
label from:nord.example (rule "file"): planned
move to Clients/Nord A_S/2026 (rule "file"): planned
copy to Backup/nord a_s (rule "file"): planned
rule "file" failed: the field "client" is missing a value
```
A slot is `{field}` for the field's value, or `{field|part}` for a part of it. The parts are a
date's `year` and `month`, an address's `domain`, and `lower`, which is the whole value in lower
case.

A slot may end with a fallback, as in `{date|year?Undated}`. That's used if there's no value, or if
the value lacks the part or has it empty. With no fallback, the rule fails. The cause is then
`:missing_value` or `:missing_part`, with the field of the first such slot.

## Saving rules
`rule_set.to_json()` writes a rule set, and `RuleSet.from_json(text)` reads one and refuses unknown
members. Conditions and steps are saved under the names above, as in
`{"move_to_filled": "Clients/{client}"}`.
```json
{"default_place": "Inbox", "precedence": {"order": "later_wins"}, "rules": [
  {"name": "big", "when": {"field": ["size", {"above": 1000}]}, "then": [{"move_to": "Cold"}, "stop"]}
]}
```
Both calls fail on rules that nest more than 256 levels deep, which is the most that Stet's library
allows. Each condition, step and branch is a level. Deeper rules still run.

## What's proved
src/meaning.stet says what rules mean, as you wrote them, and the proofs compare the code with that.
These hold for every rule set and item:

- `Filer.new` accepts a rule set exactly when it has none of
  [the slips listed below](#what-filernew-refuses), at any depth. Finding the slips within one
  template is only tested.
- Rules run in your order, with your names, priorities and steps. A condition looks at the item's
  own fields and labels and at the labels added before it, only the first branch that holds runs,
  and nothing runs after a stop or a failure. Planning always ends.
- A plan has one decision for each action that's reached, in order, under its rule's name. It has
  no action that the rule didn't ask for, by a plain step or by a template.
- An item stays in the default place unless a planned action moves or discards it. Each copy and
  label comes from a planned action too, and each planned action shows in the plan's result.
- `:contains`, `:starts_with` and `:ends_with` never find a letter without its accents.
- No place is among a plan's destinations twice, even in [another spelling](#spellings-of-a-place),
  whether it's filled or plain.
- No label is added twice, or to an item that has it, and `:has_label` finds one, whatever
  [invisible characters](#invisible-characters) either spelling has.
- A plan has a failure exactly when a rule aborts, compares a value that isn't a number or reaches a
  slot that can't be filled. It then names that rule and the cause, cancels every action, and only
  keeps the item.
- Unless a rule failed, the move or discard that survives is the one with precedence, every place
  that a copy was asked for gets the item, and each new label is added if the item lands
  anywhere. Each action that's merged or canceled has the right reason, with the rule responsible.
- A preview holds each item's own plan, and lists an item once under each of that plan's
  destinations, and nowhere else. `discarded()` and `failed()` have just the items that they should.
- Whatever `to_json` writes, `from_json` reads back as the same rule set.

These hold for every template:

- A slot gives its field's first value that isn't empty once cleaned, or that value's part, or else
  its fallback.
- A slot never adds, removes or climbs a level of folders: in a place, its text has no `/` or `\`,
  and is never empty or only dots. It's only tested that the text is never just whitespace,
  invisible characters, or dots among whitespace.
- No slot fills in more bytes of a place than [`max_slot_bytes`](#a-limit-on-slots), and a slot's
  text that fits isn't cut. What a cut keeps is only tested: that it's the longest start that fits,
  with no letter parted from its accents and no whitespace at its end.
- A filled place then takes [the spelling described below](#spellings-of-a-place). The rules on
  levels and bytes are proved of the place before that, and the spelling that it takes may be longer
  or have extra slashes.

The proofs are about calls that return, so not those that run out of memory or stack, and they
assume the claims of Stet's own libraries.

### What's only tested
The proofs take some helpers on trust, since the code and the claims share them. So these are only
tested:
- which characters are invisible (`is_invisible`), and which names are the same apart from those
  (`unicode.name_key`)
- which places are spellings of one (`place_key`)
- how text ignores case and encoding (`fold`), and which marks are accents (`splits_letter`)
- what counts as a number (`to_number`), and what a pattern matches (`patterns.matches`)
- how a template is read (`parse_template`), how a value is cleaned (`cleaned`), and what a part
  gives (`part_of`), including that no domain is used if the addresses disagree
- which characters become "_" in a place, such as control characters (`as_folder_name`)

No claim covers these either, so they too are only tested:
- which rule and mistake a refusal names, and some of the wording of messages
- the default priority and precedence
- the order of a plan's copies and labels, and of a preview's lists
- the JSON format, its refusal of unknown members and its limit of 256 levels

The tests also compare the code with separate, plain models. They try plans and previews on random
rules, searches, patterns and cuts on random accented words, places and labels on random spellings,
and domains on random lists of addresses. They check which templates and patterns are refused on
every short mix of their punctuation. test/speed.stet checks that characters outside ASCII don't
make patterns much slower.

Three assertions are checked as the code runs, and would panic if they failed: that a clash has a
winner, that an accepted template can be read, and that a pattern's search has made its table before
it fills it. Rules that nest far beyond the 10,000 levels that are tested could also overflow the
stack.

## The finer rules
NOTES.md has a few that are finer still.

### Invisible characters
On this page, the invisible characters are U+00AD (the soft hyphen), U+200B to U+200F, U+2060 and
U+FEFF, and no others.

A place, label, field name or rule name is **blank** if it has only whitespace and invisible
characters, so "/" isn't.

### How names and values are compared
Accents always count, but how they're encoded doesn't. Case follows no one language's rules.

| In | Whitespace at the ends | Invisible characters | "STRASSE" and "Straße" |
|-|-|-|-|
| A label | is ignored | are ignored | are one label |
| A field's name | is ignored | count | are one field |
| A value under a test on text | counts | count | are different |

A label's invisible characters are dropped before the rest is compared, both in a condition and when
it's added. A plain label is still added as you wrote it.

A letter and its accents are one character. A search finds all of it or none, and so does a `?`.

In a pattern, a backslash makes the next `*`, `?` or backslash a real one. So write a Windows folder
as `C:\\Users\\*`, in backticks in Stet, and with each backslash doubled again in JSON.

A value that's read as a number may have whitespace at its ends.

### Spellings of a place
Two spellings of a place differ only in any mix of these:
- case, as in "STRASSE" and "Straße", and how accents are encoded
- whitespace at either end, and slashes at the end, also among whitespace there
- a run of slashes in place of one
- invisible characters, anywhere

A slash at the start counts, so "/Bills" and "Bills" are two places.

Plans give the default place, and the places of plain moves and copies, exactly as you wrote them. A
filled place that's another spelling of any of those takes that spelling. Otherwise it takes the
spelling of the first filled place in this item's plan that it's a spelling of.

### How a slot is filled
A slot closes at the first `}`, and its fallback is everything after its first `?`. Its field's name
is compared as in conditions. Outside a slot, `{{` and `}}` are real braces. Braces in `:label`,
`:move_to` and `:copy_to` are plain text, and a value is never read as a template.

A value is **cleaned** first. It loses its invisible characters, and then the whitespace at its
ends. It keeps its case, and its accents are composed (NFC). A repeated field gives its first value
that then isn't empty, and a part is only looked for in that one. A fallback is cleaned too, but no
part is taken from it.

- `year` and `month` give four and two digits, from a value that starts with a real date as
  YYYY-MM-DD, with no digit next. Any time or zone after it is ignored. No other dates are read,
  such as "31/12/2026" or mail's "Thu, 31 Dec 2026".
- `lower` follows Unicode's default rules. It then composes accents again, in a label as in a place,
  since some compose only with a small letter.
- `domain` never guesses. If the cleaned value ends with ">" and has a "<", it's read only from its
  last "<". Each "@" is followed by a domain, which ends at whitespace or any of `@ < > ( ) , ; "`.
  Empty ones are ignored, and the others are put in lower case as `lower` does. If they're then all
  the same, that's the domain. If they differ or there are none, the value lacks the part. So
  `"bob@y.org via List" <list@x.com>` gives "x.com", and `a@x.com (ann@home)` has no domain.

In a place, each `/`, `\` and control character in a slot's text becomes "_", and if that text is
only dots and whitespace, each dot does. That goes for fallbacks too, and not for labels.

### A limit on slots
If your storage refuses long names, set `max_slot_bytes`. By default there's no limit, and nothing
is shortened.
```stet
import local/filing { Filer, Item, Rule, RuleSet }

fn main() {
  rule = Rule { name: "file", when: :always, then: [:move_to_filled(`Mail/{subject}`)] }
  filer = Filer.new(RuleSet { default_place: "Inbox", rules: [rule], max_slot_bytes: 10 })
  for subject in ["Invoice 88", "Invoice 889", "Quarterly report", "請求書の送付"] {
    plan = filer.plan(Item { id: "m1", fields: [("Subject", subject)] })
    for decision in plan.decisions { Console.print("{decision}") }
  }
}
```
```text
move to Mail/Invoice 88 (rule "file"): planned
move to Mail/Invoice 88 (rule "file"): planned
move to Mail/Quarterly (rule "file"): planned
move to Mail/請求書 (rule "file"): planned
```
The limit is saved as `"max_slot_bytes": 10`, and saved rules that lack it have none.

In a place, a slot's text that would take more bytes of UTF-8 than the limit is cut to its longest
start that fits, and then loses any whitespace at its end. That goes for a value, a part or a
fallback. A letter is never parted from its accents, so if the first letter has too many to fit, the
slot gives "_", even if it has a fallback. Labels, plain places and the text around slots are never
cut.

### What `Filer.new` refuses
It refuses a rule set that has any of these, at any depth:
- a blank place, label, field name or rule name, or a rule name that's repeated
- a place that's spelled two ways, among the default place and the plain moves and copies. Templates
  aren't checked for this. Two spellings may look alike, so the refusal gives the code of the first
  character that differs in each, such as U+200B, or says that one ends there
- an empty `:all_of` or `:none_of`. An empty `:any_of` is accepted and never holds, so that a block
  list can be empty
- empty text in `:contains`, `:starts_with` or `:ends_with`
- a test on a number whose limit is NaN
- a pattern with a backslash that doesn't escape `*`, `?` or another backslash
- a template with no slot, an unclosed slot, a `{` inside a slot, a lone `}`, a blank field name, an
  unknown part, or a fallback that's empty once cleaned. The mistake is `:bad_template`, with the
  template and its `TemplateSlip`
- a `max_slot_bytes` under 4, which is `:slot_limit_too_small`

It refuses two more in a rule that has a discard anywhere in its steps, even in another branch or
where it could never run. They may be at any depth of the rule's condition or of its branches':
- a `:none_of` with no `:always`, `:has_label` or `:field` inside it, such as the empty allow list
  `:none_of([:any_of([])])`
- a pattern that's one or more stars and nothing else, such as an empty search box's `**`

## Warnings
### Conditions
- **A rule can still discard everything.** `Filer.new` looks for no other way to catch every item
  than those above. `:always` with a discard is accepted, and an empty allow list in an earlier
  branch or rule can still let every item reach a discard.
- **`:none_of` a test on a missing field holds.** Add `:exists` before you discard on that.
- **An invisible character can hide a word.** "tax return" with a soft hyphen in it doesn't contain
  "tax return".
- **`C:\*` isn't a folder's contents.** The pattern is accepted, and means "C:" and a real star.
- **Numbers of over 15 digits are rounded,** since they're 64-bit floats. Test a long id by
  `:equals`.
- **A dot is always a decimal point,** so "1.000" is one, and not a thousand.

### Filled places and labels
- **A template should start with a folder of your own,** since `{client}` alone lets a stranger name
  any top folder.
- **Your storage may still refuse a name,** since a slot replaces only the characters listed above.
- **A filled label keeps line breaks** and other control characters from inside a value, so clean it
  before you write it into a mail's header.
- **Two items can spell one folder in two ways.** One item never changes another's plan, so a
  preview can list both "Clients/ACME" and "Clients/Acme". The cure is `{client|lower}`, though
  "Straße" and "STRASSE" still differ in lower case.
- **The limit counts a slot, and not a whole name.** `{client} - {subject}` can take twice the limit
  and three bytes more, so leave room. A place is cut before its spelling is settled, so it may also
  take a longer spelling.
- **Items with different long subjects may share a folder** once they're cut, as the two invoices do
  in the limit's example.
- **A cut domain may look like another's.** With a limit of 12, `From/{from|domain}` files
  "x@bank.example.evil.test" under "From/bank.example".

### Saved rules
- **Rules inside your own JSON aren't checked for unknown members.** If you read them by
  `json.decode` of a record that holds a `RuleSet`, a misspelled "priority" is silently skipped.
