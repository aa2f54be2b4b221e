# Notes

## Rules that must always hold
1. No close copy is missed: every retained comment within the chosen bit distance is found, and nothing further away.
2. A comment that's too short or out of order changes nothing, so it never starts a flood warning or adds to one.
3. An expired comment never counts toward a warning, not even as the link between two others.
4. Changing only capitalization or spacing never changes a fingerprint.
5. Neither what a comment quotes nor any other comment affects its fingerprint or its length. That includes inner quotes, and those between marks that don't match, as the rules for quotes read them.
6. The detector never holds more comments than its capacity. It only drops an unexpired one to make room when it's full, and that one is the oldest, and is counted.
7. A flood's example is one of its own comments, and is still in the window.
8. Reading a text takes time in proportion to its size, whatever marks it has.
9. A comment that's long enough and in order is blocked or allowed exactly when a ruling covers it, and then never counts toward a warning.
10. A ruling has no effect on a call dated at or after its end, or once it's withdrawn or replaced.
11. The detector never keeps more rulings than its limit, and never drops one in force to make room.
12. Changing the window loses no comment that's inside both the old window and the new, at the time of the change.
13. An emptied detector takes a comment of any date, and no earlier comment ever counts again.
14. Changing the window or emptying the detector changes no ruling, and neither the next ruling's number nor the count of evictions. No setting changes, except the window when that's asked for.

## Other rules
- Accents, punctuation, symbols and invisible characters are ignored, and so are Arabic and Hebrew vowel points, and the tatweel. The marks of scripts such as Devanagari and Thai count as letters.
- The stroke of ł, ø, đ, ħ and ŧ is an accent, in their capitals and other forms too. Other letters, such as æ, ð and ƀ, are letters of their own.
- The blank hieroglyphs U+13441 and U+13442, and the Khitan filler U+16FE4, count as invisible. Joiners such as U+2D7F count as letters.
- A character that Unicode defines as a form of some letters counts as those, as 𝐟, ｆ and ™ do. Other emoji are ignored, even 🅵. Look-alikes, such as a Cyrillic о, are different letters.
- „…”, ”…”, »…«, »…» and 『…』 are quotes too.
- With `:marks_and_lines`, only a line feed ends a line, and only spaces and byte order marks may come before the `>`. Any other invisible character there stops the line from being a quote. Quoted lines are left out first, so a mark in one neither opens nor closes a quote.
- A quote that goes over eight deep has no partner, so it ends at its first closing mark.
- Within “…”, only “ or ” closes an inner „. The rule for marks that don't match is for outer quotes alone.
- A ”, «, », 「 or 『 that has no closing mark of its own after it quotes nothing.
- A stray mark can change how matching marks after it are read. In `a 5" nail ”b” c`, the inch mark quotes "nail", and b counts as the author's own.
- A phrase votes once, however often a comment repeats it.
- A text with fewer than five letters has the fingerprint 0, so `min_length` can't be below 5.
- A flood's example is the member nearest to the bitwise majority of its fingerprints, and the oldest wins a tie.
- A flood that shrinks below `min_flood_size` and grows again starts again.
- Ids are only handed back, so a comment that's added twice counts twice.
- A comment that's too short is ignored whatever its time.
- An empty detector takes any time, even one before the last `expire`.
- A change of window puts no comment out of order, not even one that's dated before the change.
- A ruling has no start, so it also covers a comment that's dated before it was made.
- A ruling that's made without a note is listed with an empty one.
- A blocked or allowed comment isn't held, so it doesn't put an earlier one out of order.
- Fingerprints depend on the toolchain's Unicode tables, so those of rare characters can change with an upgrade.
