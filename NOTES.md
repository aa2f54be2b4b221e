# Notes

## Open questions
- **Is a line that begins with `>` quoted text?** Such a quote ends at a line break, so moving the break would change the fingerprint, and SPEC.md says that spacing never does. So by default only quotation marks make a quote. A site that shows `>` lines as quotes can opt in, and there the breaks around those lines are markup and not spacing.
- **Should a comment that's all one quote be watched?** SPEC.md says to ignore quoted text, so it counts as too short. Someone who knows this can hide a flood by putting it in quotation marks. Watching such comments would also flag readers who only quote the same passage.
- **May spacing help to tell where a quote ends?** SPEC.md rules that out, so marks that both open and close are paired in order. In `"a "b" c"` and `»a »b« c«`, b counts as the author's own, and readers who quote a long b can start a flood. An inch mark pairs with the next `"`, which hides the words between them. Looking at the spaces around a mark would settle most of these, but spacing could then change a fingerprint.
- **Does a stray mark count as a quote whose marks don't match?** It's taken to, so it can change how matching marks after it are read. In `a 5" nail ”b” c`, the inch mark quotes "nail", and b counts as the author's own. Rule 10 doesn't cover such a text.
- **Which other marks make a quote?** Only those in README.md and below do, and ‘…’ and ‹…› don't. Each that's added would leave out more quotes, and more of an author's own words after a stray mark.
- **Should a wrong time be forgiven?** Times are trusted. A comment that's a microsecond out of order is refused, as when a clock is set back. One dated far in the future expires the whole window, and later ones are refused until `expire` is called with a time past its window. An empty detector takes any time, even one before the last `expire`. The alternative is a setting for how far a time may stray.
- **Should the length be counted in the characters that a reader sees?** It's counted in code points that have letters. So a Thai tone mark counts, however many are stacked up, SS is longer than ß, and Korean in decomposed form is over twice as long. Counting whole characters would even most of that out, but would leave more Hindi and Thai comments unwatched.
- **How fast must a heavily edited flood be taken in?** SPEC.md gives no rate. One that fills the default window slows `add` to some 10,000 comments a second, and a larger window or a smaller distance slows it more (README.md, Speed). Avoiding that would take another design for the index and for splitting groups.

## Rules that must always hold
1. No close copy is missed: every retained comment within the chosen bit distance is found, and nothing further away.
2. A comment below the minimum length never starts a flood warning, or adds to one.
3. An expired comment never counts toward a warning, not even as the link between two others.
4. Changing only capitalization or spacing never changes a fingerprint.
5. What a comment quotes has no effect on its fingerprint or its length, also between marks that don't match, as README.md's rule reads them.
6. The detector never holds more comments than its capacity, however many arrive.
7. A flood's example is one of its own comments, and is still in the window.
8. An unexpired comment is only dropped to make room in a full detector. It's the oldest, and it's counted.
9. A comment that's too short or out of order changes nothing, and no comment affects the length or fingerprint of another.
10. The rule for marks that don't match has no effect on a text in which every quote is opened and closed by matching marks.
11. Reading a text takes time in proportion to its size, whatever marks it has.

## Other rules
- Accents, punctuation, symbols and invisible characters are ignored, and so are Arabic and Hebrew vowel points, and the tatweel. The marks of scripts such as Devanagari and Thai count as letters.
- A character that Unicode defines as a form of some letters counts as those, as 𝐟, ｆ and ™ do. Other emoji are ignored, even 🅵. Look-alikes, such as a Cyrillic о, are different letters.
- „…”, ”…”, »…«, »…» and 『…』 are quotes too.
- With `:marks_and_lines`, only a line feed ends a line, and only spaces may come before the `>`. Those lines are left out first, so a mark in one neither opens nor closes a quote.
- A quote ends at its opening mark's partner, and marks of one kind are paired up to eight deep. If it has no partner, as when each paragraph opens the quote again, it ends at the first closing mark.
- A ”, «, », 「 or 『 that has no closing mark of its own after it quotes nothing, and nor do single quotation marks.
- A phrase votes once, however often a comment repeats it.
- A text with fewer than five letters has the fingerprint 0, so `min_length` can't be below 5.
- A flood's example is the member nearest to the bitwise majority of its fingerprints, and the oldest wins a tie.
- A flood that shrinks below `min_flood_size` and grows again starts again.
- Ids are only handed back, so a comment that's added twice counts twice.
- A comment that's too short is ignored whatever its time.
- Fingerprints depend on the toolchain's Unicode tables, so those of rare characters can change with an upgrade.
