# Notes

## Open questions
None.

## Rules that must always hold
1. My item stays in the default place unless a surviving action moves or discards it.
2. No place gets the same item twice, in any spelling that README.md lists, whether it's filled or
   plain.
3. If any rule fails partway through, my item is simply kept: nothing is moved, copied, labeled or
   discarded.
4. When my rules clash, the precedence that I declared decides, and nothing else does.
5. Every action that my rules asked for is in the plan, as planned or canceled, with its rule's name.
6. Rules run in my order: a later rule sees earlier labels, and nothing runs after a stop.
7. The preview shows exactly what the items' own plans would do.
8. A rule set with a slip that README.md lists is refused, wherever the slip is, and no other is.
9. Rules that I've saved read back as they were.
10. Whatever an item's fields hold, a slot never adds, removes or climbs a level of folders in a
    place.
11. If a slot can't be filled, my item is simply kept.
12. One item never changes another's plan.
13. No slot fills in more bytes of a place than my limit.
14. A slot's text that fits isn't cut.
15. Invisible characters never hide a label, or get it added twice.
16. If the addresses that a slot reads have different domains, none is used.

## Other rules that a user would notice
- A discard doesn't cancel copies, whatever its priority. To prevent them, discard and stop in an
  earlier rule.
- Precedence goes by priority, then kind, then order.
- A rule fails on an abort, on a value that isn't a number, or on a slot that it reaches and can't
  fill. In a condition, a missing field is no failure.
- A move that loses a clash delivers nothing. It doesn't become a copy.
- Priority only settles clashes. A stop in an earlier rule still skips a rule of higher priority.
- Within one rule, the order of its steps settles a clash as the order of rules does.
- A copy to the default place is made if the item is moved away or discarded, and else isn't needed.
- Whitespace beside a slash counts unless it's at an end, so "a /b" and "a/b" are two places. "/",
  "//" and "/ /" are spellings of one.
- A place's invisible characters are dropped before its case and accents are compared, so an accent
  after one belongs to the letter before it.
- Labels are canceled if the item is discarded and no copy is made.
- A label keeps its first spelling, and one that the item already has isn't added again.
- Names ignore whitespace at their ends, and values don't, unless they're read as numbers or fill a
  slot. Accents count, but how they're encoded doesn't.
- A letter and its accents are one character. A search finds all of it or none, and so does a `?`.
  That's for Latin, Greek and Cyrillic accents, and the dot in letters such as "য়". Any other mark,
  such as a vowel sign, a Hebrew point or an emoji's skin tone, is a character of its own.
- Case follows no one language's rules. "ß" is "ss" in a label, a place or a field's name, and not
  in a value. "Işık" and "IŞIK" are two places.
- Rule names are compared exactly, so "a" and "a " are two rules.
- Invisible characters count in a field's name, so "a" and "a" + U+200B are two fields.
- Numbers are 64-bit floats, so those of over 15 digits are rounded. "1,000", "12 kB", "nan" and ""
  aren't numbers. One such value in a repeated field fails the rule, even if another value passes.
- A failure names a field in lower case, and never quotes the item's value.
- `:any_of([])` is allowed and is false, so that a block list can be empty.
- A rule counts as having a discard even if that step could never run, or is in another branch than
  the slip.
- The 256 levels of JSON are what Stet's library allows. That's 255 groups around a test, or 127
  nested `first_match` steps. Deeper rules still run, but can't be saved or read.
- A slot's field name ends at its first "|" or "?", so a field with one of those or a brace in its
  name can't fill a slot. Whitespace around a part makes it unknown.
- A part is only looked for in a field's first value that isn't empty, and not in later ones.
- A date's own digits are ASCII, and a digit of any script right after it spoils it. Years run from
  0000 to 9999, by the Gregorian calendar.
- A control character is one of U+0000 to U+001F and U+007F to U+009F.
- The text around a template's slots stays exactly as it's written.
- A filled place sets the spelling for later ones even if its move is overruled. Canceled decisions
  show the spelling that was taken too, also after a failure.
- In a place, if a slot's text is only dots and whitespace, each dot becomes "_". A tab or a line
  break counts as whitespace there, so a dot, a tab and a dot give "___".
- A domain is taken as it's written, so "x.com." and "x.com" differ, and an "@" in quotes or in a
  comment counts like any other.
- `lower` and `domain` compose accents again, in a label too.
- A slot's text is cut after its slashes and control characters have become "_". So each of those
  counts as one byte, and a tab or a line break at the end of the cut text stays as "_".
- If a slot's first letter has too many accents to fit the limit, the item is still filed, with "_"
  for that slot. The fallback isn't used.
- If a cut leaves only dots and whitespace, each dot becomes "_".
- A place is cut before its spelling is settled. So it can take a longer spelling from a plain
  place, or from an earlier filled one.
