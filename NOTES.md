# Notes

## Open questions
None.

## Rules that must always hold
1. My item stays in the default place unless a surviving action moves or discards it.
2. No place gets the same item twice, in any spelling that README.md lists, whether it's filled or
   plain.
3. If any rule fails partway through, as it does on a slot that can't be filled, my item is simply
   kept: nothing is moved, copied, labeled or discarded.
4. When my rules clash, the precedence that I declared decides, and nothing else does.
5. Every action that my rules asked for is in the plan, as planned or canceled, with its rule's
   name.
6. Rules run in my order: a later rule sees earlier labels, and nothing runs after a stop.
7. One item never changes another's plan, and a preview shows exactly what those plans would do.
8. A rule set with a slip that README.md lists is refused, wherever the slip is, and no other is.
9. Rules that I've saved read back as they were.
10. Whatever an item's fields hold, a slot never adds, removes or climbs a level of folders in a
    place.
11. No slot fills in more bytes of a place than my limit, and a slot's text that fits isn't cut.
12. Invisible characters never hide a label, or get it added twice.
13. If the addresses that a slot reads have different domains, none is used.

## Other rules that a user would notice
### Plans
- A move that loses a clash delivers nothing. It doesn't become a copy.
- Within one rule, the order of its steps settles a clash as the order of rules does.
- A copy to the default place is made if the item is moved away or discarded, and else isn't needed.
- A label that's asked for twice keeps its first spelling.
- A failure names a field in lower case, and never quotes the item's value.

### Names, letters and numbers
- Rule names are compared exactly, so "a", "a " and "A" are three rules.
- Turkish letters get no special case, so "Işık" and "IŞIK" are two places.
- Whitespace beside a slash counts unless it's at an end, so "a /b" and "a/b" are two places. "/",
  "//" and "/ /" are spellings of one.
- A place's invisible characters are dropped before its case and accents are compared, so an accent
  after one belongs to the letter before it.
- The marks that count as accents are Latin, Greek and Cyrillic ones, and the dot in letters such as
  "য়". Any other mark, such as a vowel sign, a Hebrew point or an emoji's skin tone, is a character
  of its own.
- "+3", "3.", ".5" and "1E1" are numbers. "1,000", "12 kB", "0x1", "1_0", "٣", "nan" and "" aren't.

### Templates
- The text around a template's slots stays exactly as it's written.
- A slot's field name ends at its first "|" or "?", so a field with one of those or a brace in its
  name can't fill a slot. Whitespace around a part makes it unknown.
- A date's own digits are ASCII, and a digit of any script right after it spoils it. Years run from
  0000 to 9999, by the Gregorian calendar.
- A domain is taken as it's written, so "x.com." and "x.com" differ, and an "@" in quotes or in a
  comment counts like any other.
- A filled place sets the spelling for later ones even if its move is overruled. Canceled decisions
  show the spelling that was taken too, also after a failure.
- A control character is one of U+0000 to U+001F and U+007F to U+009F. A tab or a line break is also
  whitespace, so in a place, a dot, a tab and a dot give "___".
- A slot's text is cut after its slashes and control characters have become "_". So each of those
  counts as one byte, and a tab or a line break at the end of the cut text stays as "_". If the cut
  leaves only dots and whitespace, each dot then becomes "_" too.

### Saved rules
- The limit of 256 levels allows 255 groups around a test, or 127 nested `first_match` steps.
