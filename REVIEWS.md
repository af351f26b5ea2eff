# Reviews

## 2027-01-07, at 3fbfee2
**No bug found.**

### What I tried
All of it went through a built caller that isn't committed.
- About 198,000 plans under random rules, compared with a model that I wrote in Python. They mixed
  branches, ties, templates, limits and odd text. All agreed, and each rule set read back as saved.
- Every assigned character of Unicode 14 in a slot, alone and beside accents and dots, with and
  without `lower`, under a limit of 6. All agreed with the model.
- Odd JSON: null, repeated, fractional and huge limits, NaN, infinity, and 255 and 256 nested groups.
- Size: 2,000,000 accents on one letter, 1,000,000 repeats of a field, 20 cuts of a 12 MB value,
  long patterns and test/large.stet. None took 2 seconds.
- README.md's three examples, which print what it shows, and the demo.

### For the owner to decide
README.md or NOTES.md allows each of these, but each could hurt a user. The worst is first.
1. **Should a rule that could discard every item by a slip still be accepted?** The pattern `*?*`
   discards any item with text in that field. An empty allow list in a first branch, and then an
   "else" that discards, discards everything. `:none_of` a test on "from" discards an item that has
   no such field, and `:ends_with("@x")` there doesn't protect "a@x " with its trailing space.
2. **Should a cut let a stranger into someone else's folder?** With `From/{from|domain}` and a limit
   of 12, "x@bank.example.evil.test" goes to "From/bank.example". With `Clients/{client}` and a limit
   of 4, "acme rivals" goes to a plain rule's "Clients/Acme". The plan doesn't say that it was cut.
   Even with no limit, "e@evil.test (x@bank.example )" has the domain "bank.example".
3. **Should a filled label keep control characters?** The label `{subject}` with "a", CR, LF and
   "Bcc: x" is added just so. A caller that writes labels into a header has to clean them.
4. **Should a cut keep marks other than the listed accents with their letter?** With a limit of 6,
   the Thai words "ไม่" (not) and "ไม้" (wood) both go to "Mail/ไม". A cut also drops Hindi vowel signs,
   Hebrew and Arabic points, the Cyrillic titlo U+0483, and half of a flag. Searches do the same.
5. **Should more characters count as invisible?** A subject of only U+3164 or U+034F makes a folder
   whose name looks blank. "." + U+202A + "." looks like "..", and isn't replaced, which matters if
   storage ignores that character. U+202E, which reverses how a name is shown, is kept too.
6. **Should a dot at the end of a name count?** A move to "Mail/Acme Inc" and a copy to
   "Mail/Acme Inc." are both delivered, and a cut can leave such a dot, as "Inc. Ltd" does at 4.
   Storage that drops it, as Windows does, would get the item twice. "CON" and "a:b" pass too.
7. **Should another spelling be allowed to exceed the limit?** The limit is 4, and a and b are "ſſ"
   (U+017F twice). A move to `Mail/{a}{b}` is overruled by one to `Mail/{c}`, with c = "ssss". The
   item goes to "Mail/ſſſſ", with 8 bytes where the winning template has one slot.

## 2027-01-07, at b3c0162
**One bug, of speed.** I saw no wrong plan and no panic.

### Bug: one character outside ASCII makes patterns take minutes
- **Input.** There are 20 rules, each `:field("body", :matches(pattern))` with a move to "Spam". Each
  pattern is a word with `?` for its vowels, between stars, such as `*c?s?n?*`. The words are casino,
  lottery, winner, bitcoin, million, bonus, prize, dating, rolex, replica, poker, roulette, forex,
  credit, urgent, discount, miracle, profit, dollars and pills. Preview 30,000 items whose body is
  "It’s here. ", with the curly apostrophe U+2019, and then 20,000 bytes of ASCII prose. I used the
  start of the GPL, version 3.
- **The right answer.** It should take about as long as with a straight apostrophe, which is 12 to 14
  seconds and puts the items in the same place. Real mail often has a curly quote, a dash or an
  accent, and neither README.md nor NOTES.md warns of a cost.
- **What it did.** `Preview.new` took 202 and 221 seconds, in two runs of a `stet build` program.
- **Two quicker ways to see it.** With "The quick brown fox jumps over the lazy dog. " 450 times as
  the prose, 20,000 items take 37 seconds, against 4 to 6. And the gap grows with the pattern: a star,
  1,000 `?` and "x" take 6.3 seconds on "é", 1,000,000 "a" and "x", against 0.02 with "e" for "é".

### What I tried
The last review looked mostly at slots and limits, so I looked at conditions, at saved rules and at
using the package from another project. None of the callers is committed.
- 96,000 matches of patterns with escapes, accents and up to 130 letters, against a Python model.
  All agreed.
- 18,553 pairs of Unicode 14 spellings that differ in case or encoding, through each test on text,
  and as labels, field names and places. All were taken as the same, except a bare U+0345 and "Ι" in
  a value, which is deliberate.
- About 20,000 random floats as limits, each saved, and tested at the limit and just below it. Also
  odd numbers, dates and addresses.
- 34 odd or malformed rule sets in JSON, such as `{"discard": false}`, a missing "when" and two steps
  in one object. Each was refused or read rightly.
- Long runs of mixed accents, sigmas, Hangul and slashes in values, names and labels, each under a
  second. A block list of 50,000 addresses took 11 seconds for 10,000 items.
- `stet add`, and then a test, a build and a release of the program that imports it. That had 200
  tasks sharing one Filer, with rules nested 10,000 deep.

### For the owner to decide
These are in addition to the seven above. The docs allow each, and the worst is first.
1. **Should conditions ignore invisible characters, as slots do?** A filled label loses them and
   `:has_label` doesn't, though Persian words and emoji need them. Fill the label `{team}` from
   "Team " + U+1F469 + U+200D + U+1F4BB, move on `:has_label` of that same text, and discard in a last
   rule: the item is discarded. Likewise `:contains("tax return")` doesn't protect a subject with a
   soft hyphen in it, or with a no-break space between the words.
2. **Should "1.000" be a number?** It's read as 1, so a discard on `:below(5.0)` drops an amount that
   a German writer meant as a thousand. "1,000" fails the rule, and the item is kept.
3. **Should a backslash in a pattern escape any character?** `C:\Users\*` is accepted, and matches
   "C:Users*" but not `C:\Users\x`. A rule that's meant to protect such uploads never holds.
4. **Should more paths count as one place?** A move to "A/B" with copies to `A\B`, "A/./B" and
   "./A/B" is accepted, and all four are delivered. On a disk, one folder can get them all.
5. **Should `domain` stop at punctuation?** "a@x.com," gives "x.com,", and "a@x.com (ann@home)" gives
   "home)". "a@x.com (Ann @ Work)" has no domain, and "a@x.com, b@y.com" gives only the last.
6. **Should README.md warn about rules inside a caller's own JSON?** `json.decode` of a record that
   holds a `RuleSet` skips a misspelled "priorty", so the rule silently has priority 0. Only
   `RuleSet.from_json` is promised to refuse it.
