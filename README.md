# flood
Spots floods of lightly altered copies among a site's recent comments. Each comment is reduced to its own letters and digits, without what it quotes, and its overlapping five-letter phrases vote on a 64-bit SimHash fingerprint. Comments with close fingerprints form groups, and a large enough group is a flood, which comes with a typical example for a moderator to read.

Add it with `stet add PATH_TO_THIS_FOLDER news/flood`, and then:

```stet
import news/flood { Detector, Settings }

fn main() {
  // The type in brackets is that of your own comment ids.
  var detector = Detector<Int>.new(Settings { window: 30m, min_flood_size: 3 })
  pasted = "The plan to close the Mill Street library is a disgrace. Write to your councillor today."

  for id, text in [pasted, pasted.upper_ascii(), "Thanks!", "{pasted} Now!"] {
    if detector.add(id, text, Clock.now()) is :starts_flood(size) {
      Console.print("A flood of {size} has started.")
    }
  }

  for found in detector.floods(Clock.now()) {
    Console.print("{found.ids} are like: {found.example.excerpt}")
  }
}
```

demo/main.stet is a longer example, which `stet build demo/main.stet -o tmp/demo && tmp/demo` builds and runs.

| Call | What it does |
|-|-|
| `detector.add(id, text, at)` | Returns `:too_short`, `:no_flood`, `:starts_flood(size)` or `:joins_flood(size)`. It fails with `OutOfOrder` if `at` is before the newest comment that's held. |
| `detector.floods(now)` | Lists the floods, largest first, each with its ids, its first and last times, and its most typical comment. |
| `detector.neighbors(fingerprint, now)` | Lists every unexpired comment within `max_distance` bits. |
| `detector.expire(now)` | Lets go of expired comments. `add` does that too. |
| `detector.size()`, `detector.evicted` | How many comments are held, and how many were dropped early for lack of room. |
| `flood.fingerprint(text)`, `flood.distance(a, b)` | Fingerprint and compare texts without a detector. `fingerprint` also takes a `quoting`. |

| Setting | Default | Meaning |
|-|-|-|
| `window` | `1h` | A comment expires when it's this old. |
| `capacity` | 100,000 | The most comments to hold. Past that, the oldest are evicted. |
| `max_distance` | 10 | Two comments are close if their fingerprints differ in at most this many bits. |
| `min_length` | 60 | A comment with fewer letters and digits, outside quotes, is ignored. |
| `min_flood_size` | 5 | How many comments make a flood. |
| `excerpt_bytes` | 2,000 | How much of each comment is kept for review. |
| `quoting` | `:marks` | Text in "…", “…”, „…“, «…» or 「…」 is ignored. With `:marks_and_lines`, so are lines that begin with `>`. |

Pass plain text, and not HTML. Two comments are in one group if a chain of close, unexpired comments leads from one to the other.

## Choosing a distance
These are the median distances between a passage of English and a copy with some words replaced. Unrelated passages are about 32 bits apart.

| Words in the passage | 1 replaced | 2 | 3 | 5 |
|-|-|-|-|-|
| 15 | 10 | 13 | 17 | 20 |
| 30 | 7 | 10 | 12 | 15 |
| 60 | 5 | 7 | 8 | 11 |
| 150 | 3 | 4 | 5 | 7 |

A larger `max_distance` catches heavier edits, but it searches more slowly and groups more comments by chance. Two random fingerprints are within 10 bits once in 100 million pairs, and within 12 once in 4 million. So a large flood in a full window may take in an innocent comment: review a group before you delete it.

## Speed
test/newspaper.stet and test/full_window.stet time these loads, with the default settings and comments of about 350 bytes. The figures are from one core of a shared Xeon server with AVX-512. With only AVX2, the first load takes about half as long again.

| Load | Time |
|-|-|
| Five hours of 100,000 comments, with 102 floods, and a listing after every 1,000 comments | 1.3 s |
| Adding a comment to a window of 100,000 | 2 to 2.5 µs |
| Adding a copy, in a flood of any size from 500 to 100,000 | 1 to 2 µs |
| Listing the floods | about 10 ns for each comment in them |
| Adding a comment of 11 MB | 0.2 s |

In the first load the detector peaks at about 47 MB. Three quarters of that is excerpts, which `excerpt_bytes` can shorten.

Splitting a group takes time in proportion to its size. That's rare unless `max_distance` is so large that unrelated comments chain together, as they do at about 16 in a full window.

## What's proved, and what's tested
Proved, for calls that return:
- A detector never holds more comments than its capacity.
- A comment whose length is below the minimum gets `:too_short` and changes nothing but a scratch buffer, so it isn't held and can't count later. Measuring that length is only tested, and so is that what's left in the buffer has no effect.
- After a comment is accepted, or after `expire`, no expired comment is held. The point at which `floods` and `neighbors` cut off expired comments is exact. That the groups and the tables then leave them out is only tested.
- `add` fails only for a comment that's out of order, and then changes nothing but that buffer.
- Any two fingerprints within the chosen distance are within the limits of at least one of the six tables, and the bits that a table keeps are enough to look the fingerprint up. That a search applies those limits, finds the copies that a flood keeps outside the tables, and returns nothing too far, is only tested.

Tested:
- Verdicts, floods, examples and neighbors are compared with a plain list that's searched from scratch, and searches with a scan of a full window. The answers to the five-hour load are checked against a digest from the slower version before this one.
- Capitalization and spacing never change a fingerprint. That's tried on every Unicode character that has a case or is a space, and on generated texts. With `:marks_and_lines`, line breaks decide which text is quoted, so moving one can change it.
- Quoted text has no effect, and the fast normalizer and SimHash agree with plain ones.

Indexes and sums that aren't proved are checked at run time.
