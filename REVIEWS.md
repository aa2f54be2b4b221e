# Reviews

## 2027-01-07, at d60f9fc
One minor bug. Below, P is `The plan to close the Mill Street library is a disgrace. Write to your councillor today.`, and U is `I have lived by the harbour for thirty years and never seen the water so high in the month of May.` Settings are the defaults unless others are given. "Five readers" each add a different reply of a word or three, a minute apart.

### Tried, from a program that imports the package
- 780,000 comments in 260 detectors, with every `max_distance` from 0 to 64, evictions, and changes of window dated early and late. Sizes and evictions always matched a plain list, and so did verdicts, floods and neighbors at every 20th comment.
- 100,000 random Unicode texts, respaced and in upper and lower case, with the default `quoting`. No fingerprint changed, and nothing panicked.
- The earliest and latest times, the shortest and longest windows, texts at the hasher's size limits, and 4 MB of marks or of unusual letters, which took at most 2 s.
- Full windows of exact, signed, numbered and drifting copies, thousands of floods at once, and one load at distances from 0 to 20.
- Records, arrays and `u64` as ids. The importer's `stet prove` passed for each.

### Bug
1. **With `:marks_and_lines`, a space before a byte order mark changes a fingerprint.** It's rare, and the default `quoting` isn't affected.
   - Input: `"\u{feff}> {P}\n{U}"`, and the same text with one space in front.
   - Right answer: one fingerprint for both. SPEC.md and rule 4 in NOTES.md say that spacing never changes one, and README.md only excepts line breaks.
   - Seen: the first has the fingerprint of U, and the second that of `P U`. So the `>` line is a quote in the first alone, though NOTES.md says that only spaces may come before the `>`.

### For the owner to decide
Each of these was seen, and follows from a rule in README.md or NOTES.md. These look new:
1. **A quote of several paragraphs in straight marks counts in part as the reader's own.** Five readers of `"P⏎⏎"U"` start a flood, while with `“P⏎⏎“U”` all are too short. `”…”` and `»…«` go wrong too. That's how newspapers print a long quote. README.md called it proved, and is now corrected. It isn't listed as a bug, because marks that both open and close are meant to be paired in order.
2. **Allowing a text allows any spam that's added to it in quotes, even with a reach of 0.** With P allowed, `P "Cheap pills and easy loans at spam.example…"` is `:allowed`. README.md's advice to use a small reach doesn't help.
3. **Hebrew abbreviations hide floods.** They're commonly typed with `"`, as in צה"ל and ארה"ב, so all that lies between two of them is a quote. Five copies of such a sentence were too short, and started a flood without the marks.
4. **An example may show none of the flood's own words.** Five copies of spam, each after a quote of 2,320 bytes, gave an excerpt that was all quote.
5. **A steady campaign raises the alarm at every copy.** With P every 13 minutes, the fifth and each later one gives `:starts_flood(5)`, since one has just expired.
6. **A longer window doesn't bring back comments that `size()` still counts,** which is the open question in NOTES.md. With P at minutes 0 to 4, a change to six hours at minute 70 takes the size from 5 to 0.
7. **The slow case grows with the capacity,** which README.md now advises raising for a long window. With room for 600,000, a heavily edited flood had reached only 299,000 copies after a minute. 900,000 exact copies of two texts 14 bits apart took 47 s.
8. **Some floods are missed without any sign.** A `capacity` below `min_flood_size` is accepted, and never warns. A blocked P with a Cyrillic о for each o is 19 bits away, and gets through.
9. **Some readers who only quote are flagged.** Five readers start a flood by quoting in `＂…＂`, `｢…｣` or `“…“`, or by sharing one long link. A comment that's added five times under one id starts one too.

The owner has accepted these before, and they still hold:
- A blocked text that's put in quotation marks is `:too_short`, and not blocked. Two inch marks, or `"Yes” P "No”`, hide P as well.
- Five readers start a flood by quoting in `‘…’`, after `>` or inside `"a "b" c"`. Once P is blocked, so is `‘P’ Rubbish!`
- One far-future time empties the detector, or in `make_ruling` forgets the rulings in force.
