# Notes

## Rules that must always hold
1. No close copy is missed: every retained comment within the chosen bit distance is found, and nothing further away.
2. A comment that's too short or out of order changes nothing, so it never starts a flood warning or adds to one.
3. An expired comment never counts toward a warning, not even as the link between two others.
4. Changing only capitalization or spacing never changes a fingerprint.
5. Neither what a comment quotes nor any other comment affects its fingerprint or its length. That includes inner quotes, and those between marks that don't match, as the rules for quotes below read them.
6. The detector never holds more comments than its capacity. It only drops an unexpired one to make room when it's full, and that one is the oldest, and is counted.
7. A flood's example is one of its own comments, and is still in the window.
8. Reading a text takes time in proportion to its size, whatever marks it has.
9. A comment that's long enough and in order is blocked or allowed exactly when a ruling covers it, and then never counts toward a warning.
10. A ruling has no effect on a call dated at or after its end, or once it's withdrawn or replaced.
11. The detector never keeps more rulings than its limit, and never drops one in force to make room.
12. Changing the window loses no comment that's inside both the old window and the new, at the time of the change.
13. An emptied detector takes a comment of any date, and no earlier comment ever counts again.
14. Changing the window or emptying the detector changes no ruling, and neither the next ruling's number nor the count of evictions. No setting changes, except the window when that's asked for.

## Other rules
### Letters and fingerprints
- Accents, punctuation, symbols and invisible characters are ignored, and so are Arabic and Hebrew vowel points, and the tatweel. The marks of scripts such as Devanagari and Thai count as letters.
- The stroke of ł, ø, đ, ħ and ŧ is an accent, in their capitals and other forms too. Other letters, such as æ, ð, ƀ and the Cyrillic о, are letters of their own.
- The blank hieroglyphs U+13441 and U+13442, and the Khitan filler U+16FE4, count as invisible. Joiners such as U+2D7F count as letters.
- A character that Unicode defines as a form of some letters counts as those, as 𝐟, ｆ and ™ do. Other emoji are ignored, even 🅵.
- Length counts the code points that have letters. So each stacked Thai tone mark counts, SS is longer than ß, and decomposed Korean is over twice as long.
- A fingerprint is the majority vote of a text's overlapping five-letter phrases. A phrase votes once, however often it's repeated.
- A text with fewer than five letters has the fingerprint 0, so `min_length` can't be below 5.
- Fingerprints depend on the toolchain's Unicode tables, so those of rare characters can change with an upgrade.

### Quotes
- „…”, ”…”, »…«, »…» and 『…』 are quotes too, and ‹…› isn't.
- A quote may hold others that open with its own mark, and a “ may also hold ones that open with „, as in `“a „b” c”`. No other mark opens one, so `„a “b” c“` and `»a «b» c«` end at their second mark.
- A mark can only close the innermost open quote. Only “ or ” closes an inner „.
- Marks are paired up to eight deep in all. An outer mark that goes deeper, or has no partner, ends at its first closing mark, so `“a „b” c` leaves c as the author's own.
- Marks that both open and close (", ” and ») are paired in order, whatever the spacing. So if each paragraph of a quote opens with one, the second paragraph counts as the author's own.
- An outer “, „ or " with no closing mark of its own anywhere after it goes by the next of the marks ", “, ” and „. If that's " or ”, the quote ends there, and otherwise the mark quotes nothing. So `“Never closed "one" two` leaves "one two".
- A mark's own closing mark always wins, however far off it is. In `„Ja" sagt er „Nein“`, everything is quoted.
- A ”, «, », 「 or 『 that has no closing mark of its own after it quotes nothing.
- A stray mark can change how matching marks after it are read. In `a 5" nail ”b” c`, the inch mark quotes "nail", and b counts as the author's own.
- With `:marks_and_lines`, only a line feed ends a line, and only spaces and byte order marks may come before the `>`. Any other invisible character there stops the line from being a quote. Quoted lines are left out first, so a mark in one neither opens nor closes a quote.

### Floods
- A flood's example is the member nearest to the bitwise majority of its fingerprints, and the oldest wins a tie.
- A comment joins a flood if part of its group was still one. So a flood that shrinks below `min_flood_size` and grows again starts again.
- Ids are only handed back, so a comment that's added twice counts twice.

### Times and the window
- A comment that's too short is ignored whatever its time.
- An empty detector takes any time, even one before the last `expire`.
- A change of window lets go of what has expired at its `now` by either length, even if `size()` still counted it. That `now` may be before the newest comment's time.
- A change of window puts no comment out of order, not even one that's dated before the change.

### Rulings
- A ruling has no start, so it also covers a comment that's dated before it was made.
- A reach is 0 to 64 bits. Of rulings that cover a comment and are equally near, the highest number decides.
- The deciding ruling adds one to its `count`, and `last_at` is the greatest time that it has counted.
- A blocked or allowed comment isn't held. So it's nobody's neighbor, evicts and expires nothing, and doesn't put an earlier one out of order.
- A new ruling's `ids` are the unexpired comments within its reach, oldest first. They stay held, and their flood is listed until it expires.
- Numbers start at 1 and are never reused. `rulings` lists by number, and withdrawing an unknown number does nothing.
- A ruling replaces any on the very same fingerprint, with a new number and a fresh count.
- A ruling fails with `:already_ended` if its end isn't after `now`, or else with `:too_many_rulings` if there's no room. A refusal changes nothing, and `max_rulings` is at least 1.
- Making a ruling forgets those that have ended by its `now`. Adding, expiring and listing never forget one.
- A ruling that's made without a note is listed with an empty one.
