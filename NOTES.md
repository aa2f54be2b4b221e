# Notes

## Open questions
- **Is a line that begins with `>` quoted text?** Such a quote ends at a line break, so moving the break would change the fingerprint, and SPEC.md says that spacing never does. So by default only quotation marks make a quote. A site that shows `>` lines as quotes can opt in, and there the breaks around those lines are markup and not spacing.
- **Should a comment that's all one quote be watched?** SPEC.md says to ignore quoted text, so it counts as too short. Someone who knows this can hide a flood by putting it in quotation marks.

## Rules that must always hold
1. No close copy is missed: every retained comment within the chosen bit distance is found, and nothing further away.
2. A comment below the minimum length never starts a flood warning, or adds to one.
3. An expired comment never counts toward a warning, not even as the link between two others.
4. Changing only capitalization or spacing never changes a fingerprint.
5. What a comment quotes has no effect on its fingerprint or its length.
6. The detector never holds more comments than its capacity, however many arrive.
7. A flood's example is one of its own comments, and is still in the window.
8. An unexpired comment is only dropped to make room in a full detector. It's the oldest, and it's counted.
9. A comment that's too short or out of order changes nothing, and no comment affects the length or fingerprint of another.

## Other rules
- Accents, punctuation, symbols and invisible characters are ignored, and so are Arabic and Hebrew vowel points, and the tatweel. The marks of scripts such as Devanagari and Thai count as letters.
- A character that Unicode defines as a form of some letters counts as those, as 𝐟, ｆ and ™ do. Other emoji are ignored, even 🅵. Look-alikes, such as a Cyrillic о, are different letters.
- A quote ends at its opening mark's partner, and marks of one kind are paired up to eight deep. If it has no partner, as when each paragraph opens the quote again, it ends at the first closing mark.
- A quotation mark that's never closed quotes nothing, and nor do single quotation marks.
- A phrase votes once, however often a comment repeats it.
- A text with fewer than five letters has the fingerprint 0, so `min_length` can't be below 5.
- A flood's example is the member nearest to the bitwise majority of its fingerprints, and the oldest wins a tie.
- A flood that shrinks below `min_flood_size` and grows again starts again.
- Ids are only handed back, so a comment that's added twice counts twice.
- A comment that's too short is ignored whatever its time. One dated far in the future makes later ones fail as out of order, until `expire` is called with a time past its window.
- Fingerprints depend on the toolchain's Unicode tables, so those of rare characters can change with an upgrade.
