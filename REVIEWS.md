# Reviews

## 2027-01-07, at d60f9fc
One minor bug. Below, P is `The plan to close the Mill Street library is a disgrace. Write to your councillor today.`, and U is `I have lived by the harbour for thirty years and never seen the water so high in the month of May.` Settings are the defaults unless others are given. "Five readers" each add a different reply of a word or three, a minute apart.

### Tried, from a program that imports the package
- 780,000 comments in 260 detectors, with every `max_distance` from 0 to 64, evictions, and changes of window dated early and late. Sizes and evictions always matched a plain list, and so did verdicts, floods and neighbors at every 20th comment.
- 100,000 random Unicode texts, respaced and in upper and lower case, with the default `quoting`. No fingerprint changed, and nothing panicked.
- The earliest and latest times, the shortest and longest windows, texts at the hasher's size limits, and 4 MB of marks or of unusual letters, which took at most 2 s.
- Full windows of exact, signed, numbered and drifting copies, thousands of floods at once, and one load at distances from 0 to 20.
- Records, arrays and `u64` as ids. The importer's `stet prove` passed for each.

### Bug
1. **With `:marks_and_lines`, a space before a byte order mark changes a fingerprint.** It's rare, and the default `quoting` isn't affected.
   - Input: `"\u{feff}> {P}\n{U}"`, and the same text with one space in front.
   - Right answer: one fingerprint for both. SPEC.md and rule 4 in NOTES.md say that spacing never changes one, and README.md only excepts line breaks.
   - Seen: the first has the fingerprint of U, and the second that of `P U`. So the `>` line is a quote in the first alone, though NOTES.md says that only spaces may come before the `>`.

### For the owner to decide
Each of these was seen, and follows from a rule in README.md or NOTES.md. These look new:
1. **A quote of several paragraphs in straight marks counts in part as the reader's own.** Five readers of `"P⏎⏎"U"` start a flood, while with `“P⏎⏎“U”` all are too short. `”…”` and `»…«` go wrong too. That's how newspapers print a long quote. README.md called it proved, and is now corrected. It isn't listed as a bug, because marks that both open and close are meant to be paired in order.
2. **Allowing a text allows any spam that's added to it in quotes, even with a reach of 0.** With P allowed, `P "Cheap pills and easy loans at spam.example…"` is `:allowed`. README.md's advice to use a small reach doesn't help.
3. **Hebrew abbreviations hide floods.** They're commonly typed with `"`, as in צה"ל and ארה"ב, so all that lies between two of them is a quote. Five copies of such a sentence were too short, and started a flood without the marks.
4. **An example may show none of the flood's own words.** Five copies of spam, each after a quote of 2,320 bytes, gave an excerpt that was all quote.
5. **A steady campaign raises the alarm at every copy.** With P every 13 minutes, the fifth and each later one gives `:starts_flood(5)`, since one has just expired.
6. **A longer window doesn't bring back comments that `size()` still counts,** which is the open question in NOTES.md. With P at minutes 0 to 4, a change to six hours at minute 70 takes the size from 5 to 0.
7. **The slow case grows with the capacity,** which README.md now advises raising for a long window. With room for 600,000, a heavily edited flood had reached only 299,000 copies after a minute. 900,000 exact copies of two texts 14 bits apart took 47 s.
8. **Some floods are missed without any sign.** A `capacity` below `min_flood_size` is accepted, and never warns. A blocked P with a Cyrillic о for each o is 19 bits away, and gets through.
9. **Some readers who only quote are flagged.** Five readers start a flood by quoting in `＂…＂`, `｢…｣` or `“…“`, or by sharing one long link. A comment that's added five times under one id starts one too.

The owner has accepted these before, and they still hold:
- A blocked text that's put in quotation marks is `:too_short`, and not blocked. Two inch marks, or `"Yes” P "No”`, hide P as well.
- Five readers start a flood by quoting in `‘…’`, after `>` or inside `"a "b" c"`. Once P is blocked, so is `‘P’ Rubbish!`
- One far-future time empties the detector, or in `make_ruling` forgets the rulings in force.

## 2027-01-08, at de11be3
Two bugs, both on uncommon input. P, U, the settings and "five readers" are as above. The code hasn't changed since that review, so its bug and its gaps still stand.

### Tried, from a program that imports the package
- Rulings together with evictions, changes of window and late comments: 307,000 answers from 400 detectors all matched a separate model, down to each flood's example, excerpt and ruling.
- A million real strings in 196 locales, under both ways of quoting, in other cases, with other spaces and with CR LF. No fingerprint changed.
- Quotes of one language inside those of another, and real English prose for chance matches. README.md's table of distances held to within 2 bits.
- Over 2^30 comments through one detector, which is where it renumbers its links. Every verdict was right.
- Full windows at distances from 0 to 64, and of 20,000 floods. None took over 0.2 ms a comment.
- README.md's examples and its recovery from a wrong time, a copied detector, one shared by 1,000 tasks, rulings written as JSON and read back, and an importer's `stet release`. JavaScript and Wasm builds gave the native fingerprints and verdicts.

### Bugs
1. **A quote that holds one in another language's marks can end early, and the rest counts as the reader's own.** It takes two styles that share a mark, as when someone pastes Polish text between English marks, or English text between German ones.
   - Input: five readers each post `“The mayor said „no” again. P”` before their reply. Or they post `„Er schrieb “P” gestern“`, or `»Er schrieb «P» gestern«`.
   - Right answer: each is `:too_short`, as it is with `“no”` or `«no»` as the inner quote. Every mark has its matching partner, and spacing isn't needed to pair them. SPEC.md and rule 5 in NOTES.md say that quoted text is ignored. README.md says "A quote may hold others", and its examples of what's misread only repeat one style. It also calls proved "a quote with matching marks, and none of the same kind inside it", which a user would take these to be.
   - Seen: the fifth is `:starts_flood(5)` in all three. With P blocked, either of the first two followed by `Rubbish!` is `:blocked(1)`, so a reader who objects to the spam is blocked with it.
   - The ticket in ddeaf92 had texts with matching marks keep their fingerprints in that change. If the owner meant that for good, then it's README.md and rule 5 that are wrong.
2. **After a comment that's dated at the last `Moment`, a detector never takes a rightly dated one again.** Arithmetic on times is clamped, so reading milliseconds as seconds can give that date.
   - Input: with `now` in 2027, add P at `Moment.epoch() + now.ms() * 1s`, which is in the year 20237. Add P at `now`, which fails as `late`. Then call `detector.expire(late.newest + detector.settings.window)`, and add P at `now` again.
   - Right answer: a size of 0 after `expire`, and then `:no_flood`. README.md gives that call as the way to recover from a far-future time, and says that it "empties the detector".
   - Seen: the size stays 1, and the add fails as out of order again. Shortening the window to a microsecond doesn't help, so the site needs a new detector, and loses its rulings' numbers and counts. The recovery also fails for a date less than one window before the last, and for a far-future date under the longest window, though shortening the window got out of those.

### For the owner to decide
Each of these was seen, and none is in the list above.
1. **From a `max_distance` of 13, wholly unrelated comments make floods.** In one window, 80,000 different 15-word passages of English gave none at 10 or 12, 11 floods at 13, and 465 at 14. README.md only warns that a real flood may take in an innocent comment, and that unrelated ones chain at about 16. Long texts match by chance more often than it says: at 1,000 words, about one pair in 120,000 was within 12 bits, and not one in 4 million.
2. **A shared footer makes a flood.** Of 200 different six-word comments that each ended in one 25-word e-mail disclaimer, 180 got a warning. With twelve words of their own, 70 did.
3. **A little filler hides a flood.** Of 300 copies of P, each with 15 different words after it, 10 got a warning. With 25 words, none did.
4. **A small reach doesn't protect a long allowed text.** Adding `Visit pills.example`, with no quotes, left the fingerprint exactly the same for 10% of 400-word texts, and within 3 bits for 79%.
5. **The default `min_length` ignores a whole paragraph of Chinese.** Five copies of three sentences, with 52 characters, were all too short.
6. **One text, typed in two usual ways, can be far apart.** A Polish comment without its accents was 23 bits away, since ł isn't read as l. Persian with the Arabic ي and ك was about 21. Converting Burmese to NFC, which doesn't change how it looks, moved 95 of 238 strings, by up to 22.
7. **Some blank characters count as letters.** Five of `Thanks!`, each padded with sixty U+13441 (a blank hieroglyph) or U+16FE4 (a filler), start a flood. P with U+13441 for its spaces is 32 bits away. The other way round, P in 🅵 or 🅕 letters is readable but too short, so it never floods.
8. **Two more quotes end early.** Five readers start a flood with `“The 12” pipe burst. P”`, or with a Spanish quote of two paragraphs, `«U⏎⏎»P»`.
9. **Some costs that README.md doesn't give.** A detector with one comment takes 0.55 MB, so one for each of 2,000 articles took 1.1 GB. One `expire` of a million comments in 25,000 floods took 10 s, though 100,000 in 2,500 took 0.1 s.
