# flood
This package spots floods of lightly altered copies among a site's recent comments, so that a moderator can read one and deal with them all.

It reduces each comment to its letters and digits, leaves out what the comment quotes, and gives the rest a 64-bit fingerprint (a SimHash). Similar texts get fingerprints that differ in only a few bits. Comments that are linked by a chain of close fingerprints form a group, and a large enough group is a flood. A moderator can then make a ruling that blocks or allows later copies.

## Finding a flood
In your own project, run `stet add PATH_TO_THIS_FOLDER news/flood`. Save this as src/main.stet, and run it with `stet run src/main.stet`.

```stet
import news/flood { Detector, Settings }

fn main() {
  // The type in brackets is that of your own comment ids.
  var detector = Detector<Int>.new(Settings { window: 30m, min_flood_size: 3 })
  now = Clock.now()
  pasted =
    "The plan to close the Mill Street library is a disgrace. Write to your councillor today."

  for id, text in [pasted, pasted.upper_ascii(), "Thanks!", "{pasted} Now!"] {
    if detector.add(id, text, now) is :starts_flood(size) {
      Console.print("Comment {id} starts a flood of {size}.")
    }
  }

  // A moderator reads one example, and blocks its copies for a day.
  for found in detector.floods(now) {
    Console.print("For review: {found.example.excerpt}")
    made = detector.make_ruling(now, found.example.fingerprint, :block, now + 24h)
    Console.print("Ruling {made.number} is made, so take down {made.ids}.")
  }

  if detector.add(4, pasted, now + 3h) is :blocked(number) {
    Console.print("Three hours later, ruling {number} blocks another copy.")
  }
}
```

It prints:

```text
Comment 3 starts a flood of 3.
For review: The plan to close the Mill Street library is a disgrace. Write to your councillor today.
Ruling 1 is made, so take down [0, 1, 3].
Three hours later, ruling 1 blocks another copy.
```

Pass plain text, and not HTML. There's a longer example in demo/main.stet, and NOTES.md has the fine rules.

| Call | What it does |
|-|-|
| `detector.add(id, text, at)` | Returns `:too_short`, `:no_flood`, `:starts_flood(size)`, `:joins_flood(size)`, `:blocked(number)` or `:allowed(number)`. |
| `detector.floods(now)` | Lists the floods, largest first, each with its ids, its times, a typical example and any ruling on that. |
| `detector.neighbors(fingerprint, now)` | Lists every unexpired comment within `max_distance` bits. |
| `detector.make_ruling(now, fingerprint, decision, end)` | Blocks or allows copies until `end`. It takes an optional `note`, and a `reach` in bits, which is `max_distance` by default. |
| `detector.rulings(now)`, `detector.withdraw_ruling(number)` | List the rulings in force, and forget one. |
| `detector.expire(now)` | Lets go of expired comments, as `add` does whenever it holds one. |
| `detector.change_window(now, length)` | Changes the window for held and later comments. |
| `detector.clear()` | Forgets every comment, and keeps the rulings. |
| `detector.size()`, `detector.evicted` | Count the comments that are held, and those dropped early for lack of room. |
| `flood.fingerprint(text)`, `flood.distance(a, b)` | Fingerprint and compare texts without a detector. `fingerprint` also takes a `quoting`. |

| Setting | Default | Meaning |
|-|-|-|
| `window` | `1h` | A comment expires when it's this old. |
| `capacity` | 100,000 | Past this many comments, the oldest are evicted. |
| `max_distance` | 10 | Close fingerprints differ in at most this many bits. |
| `min_length` | 60 | A comment with fewer letters and digits, outside quotes, is ignored. |
| `min_flood_size` | 5 | This many comments make a flood. |
| `excerpt_bytes` | 2,000 | This much of each comment or note is kept. |
| `quoting` | `:marks` | Text in marks such as "…", “…”, „…“, «…» and 「…」 is ignored. With `:marks_and_lines`, so are lines that begin with `>`. |
| `max_rulings` | 1,000 | At most this many rulings may be in force. |

Date each comment by the site's own clock. `add` fails with `OutOfOrder` if `at` is before the newest comment that's held. If the clock only stepped back, add it again at the time that the failure gives:

```stet
verdict = detector.add(id, text, now) catch late { detector.add(id, text, late.newest) }
```

If `newest` is further ahead than that could explain, call `detector.clear()` instead, and add the comment with its own time.

## Limits
**False floods.** Review a flood before you delete it.
- A shared footer or a long link can make a flood, and a large flood may take in an innocent comment by chance.
- In a full window, unrelated comments make floods from a `max_distance` of 13.

**Missed floods.**
- Heavy edits, filler, look-alike letters and quotation marks can all hide a flood. Replacing one word typically moves a 15-word comment by 10 bits, and a 60-word one by 5.
- The default `min_length` is long for Chinese. Burmese should be passed in one Unicode normal form.
- A `capacity` below `min_flood_size` never warns. A longer window doesn't raise the capacity.

**Quotes.**
- Single marks, as in ‘…’, quote nothing. Some quotes are misread, such as `"a "b" c"`, `„a “b” c“`, `»a «b» c«` and paragraphs that each open with `"`. Readers who quote like that can start a flood, or be blocked with what they quote.
- An inch mark pairs with the next `"`, which hides the words between them. Hebrew abbreviations typed with `"` do too.
- An excerpt is the start of a comment as it was written, so it may be all quote.

**Rulings.**
- Heavily edited copies may lie outside a ruling's reach, and flood again. With 1,000 rulings, about one unrelated comment in 100,000 lies inside the default reach of one.
- Spam that's added to an allowed text may be allowed too, so allow with a small reach. Even that doesn't protect a text from spam in quotes, or a long one from a few added words.
- Rulings are only kept in memory. Save what `rulings` lists, and after a restart make them again in that order.

**Times** are trusted. One that's far in the future expires every comment, or in `make_ruling` forgets the rulings in force.

**Costs.** The scripts in test/ time the main loads, on one core.
- Adding a comment of 350 bytes to a full window takes about 2 µs, or up to 100 µs if a heavily edited flood fills it. That grows with the capacity, and reached 400 µs with a `max_distance` of 3.
- A comment of 11 MB takes under half a second. Many thousands of rulings slow `add` in proportion.
- A detector with one comment takes 0.3 MB or more, and a full one about 47 MB, mostly for excerpts.
- Letting go of 15,000 floods of 40 at once takes seconds.

## What's proved, and what's only tested
The proofs are about the code that runs, and cover every call that returns. A program that imports the package proves some of them again for its own type of id, which adds about a minute to its first `stet prove`. The claims are in flood.stet and proved.stet.

These are proved:
- **Nothing close is missed.** `neighbors` returns exactly the held, unexpired comments within `max_distance` bits.
- **A short or out-of-order comment changes nothing.** Any other is held, unless a ruling covers it.
- **Comments are kept until they expire.** Only a full detector evicts one, which is the oldest and is counted, so it never holds more than its capacity.
- **Expired comments count for nothing, not even as a link.** `add` warns exactly when the new comment's group is large enough, and `floods` lists every such group and no other, with one of its own comments as the example.
- **A comment that's long enough and in order is blocked or allowed exactly when a ruling covers it.** The nearest ruling decides, and the comment never counts toward a warning. A ruling that has ended, or was withdrawn or replaced, decides nothing.
- **No more than `max_rulings` are kept, and none in force is dropped to make room.** A new ruling is refused exactly when it has already ended or there's no room.
- **Changing the window keeps exactly the comments inside both the old window and the new, and `clear` keeps none.** Neither changes a ruling, `evicted` or any other setting.
- **A comment's length and fingerprint depend only on its text and `quoting`.**

These are proved for the default `quoting` alone:
- **Adding or removing spaces never changes a fingerprint or a length.**
- **Swapping characters for others that stand for the same letters never changes a fingerprint,** if none is a quotation mark. That capitals stand for the same letters as small ones is only tested, on all of Unicode.
- **Three kinds of quote never change a fingerprint or a length,** if every earlier opening mark has already met its partner. proved.stet has the exact conditions.
  - The marks match, and there's no other quotation mark between them.
  - A `“` holds quotes that open with `“` or `„`, or a `„`, `«`, `「` or `『` holds quotes of its own kind. The marks have to pair up as NOTES.md says, at most eight deep, which leaves out the misread quotes above.
  - The marks are `„…"`, `“…"` or `"…”`, with no other quotation mark between them, and the opening mark's own closing mark doesn't come later.

These are only tested:
- Each character stands for the right letters, and a light edit moves a fingerprint only a little.
- With `:marks_and_lines`, the right lines are left out, and capitalization, spacing and quoted text don't change a fingerprint. Moving a line break can, since that decides what's quoted.
- A flood's example is its most typical comment, floods of one size come oldest first, and none is listed twice.
- `OutOfOrder` gives the right `newest` time.
- Reading a text takes time in proportion to its size, memory stays bounded, and calls end without a panic.

Tests also compare the detector, the normalizer and the SimHash with slow, plain versions. To check everything, run `stet prove --thorough` and then `stet test --thorough --scripts`.
