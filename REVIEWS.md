# Reviews

## 2027-01-07, at 3fbfee2
**No bug found.**

### What I tried
All of it went through a built caller that isn't committed.
- About 198,000 plans under random rules, compared with a model that I wrote in Python. They mixed
  branches, ties, templates, limits and odd text. All agreed, and each rule set read back as saved.
- Every assigned character of Unicode 14 in a slot, alone and beside accents and dots, with and
  without `lower`, under a limit of 6. All agreed with the model.
- Odd JSON: null, repeated, fractional and huge limits, NaN, infinity, and 255 and 256 nested groups.
- Size: 2,000,000 accents on one letter, 1,000,000 repeats of a field, 20 cuts of a 12 MB value,
  long patterns and test/large.stet. None took 2 seconds.
- README.md's three examples, which print what it shows, and the demo.

### For the owner to decide
README.md or NOTES.md allows each of these, but each could hurt a user. The worst is first.
1. **Should a rule that could discard every item by a slip still be accepted?** The pattern `*?*`
   discards any item with text in that field. An empty allow list in a first branch, and then an
   "else" that discards, discards everything. `:none_of` a test on "from" discards an item that has
   no such field, and `:ends_with("@x")` there doesn't protect "a@x " with its trailing space.
2. **Should a cut let a stranger into someone else's folder?** With `From/{from|domain}` and a limit
   of 12, "x@bank.example.evil.test" goes to "From/bank.example". With `Clients/{client}` and a limit
   of 4, "acme rivals" goes to a plain rule's "Clients/Acme". The plan doesn't say that it was cut.
   Even with no limit, "e@evil.test (x@bank.example )" has the domain "bank.example".
3. **Should a filled label keep control characters?** The label `{subject}` with "a", CR, LF and
   "Bcc: x" is added just so. A caller that writes labels into a header has to clean them.
4. **Should a cut keep marks other than the listed accents with their letter?** With a limit of 6,
   the Thai words "ไม่" (not) and "ไม้" (wood) both go to "Mail/ไม". A cut also drops Hindi vowel signs,
   Hebrew and Arabic points, the Cyrillic titlo U+0483, and half of a flag. Searches do the same.
5. **Should more characters count as invisible?** A subject of only U+3164 or U+034F makes a folder
   whose name looks blank. "." + U+202A + "." looks like "..", and isn't replaced, which matters if
   storage ignores that character. U+202E, which reverses how a name is shown, is kept too.
6. **Should a dot at the end of a name count?** A move to "Mail/Acme Inc" and a copy to
   "Mail/Acme Inc." are both delivered, and a cut can leave such a dot, as "Inc. Ltd" does at 4.
   Storage that drops it, as Windows does, would get the item twice. "CON" and "a:b" pass too.
7. **Should another spelling be allowed to exceed the limit?** The limit is 4, and a and b are "ſſ"
   (U+017F twice). A move to `Mail/{a}{b}` is overruled by one to `Mail/{c}`, with c = "ssss". The
   item goes to "Mail/ſſſſ", with 8 bytes where the winning template has one slot.
