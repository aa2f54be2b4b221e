# flood
Spots floods of lightly altered copies among a site's recent comments. Each comment is reduced to its own letters and digits, without what it quotes, and its overlapping five-letter phrases vote on a 64-bit SimHash fingerprint. Comments with close fingerprints form groups, and a large enough group is a flood, which comes with a typical example for a moderator to read. They can then rule that later copies are blocked or allowed.

Add it with `stet add PATH_TO_THIS_FOLDER news/flood`, and then:

```stet
import news/flood { Detector, Settings }

fn main() {
  // The type in brackets is that of your own comment ids.
  var detector = Detector<Int>.new(Settings { window: 30m, min_flood_size: 3 })
  pasted = "The plan to close the Mill Street library is a disgrace. Write to your councillor today."

  for id, text in [pasted, pasted.upper_ascii(), "Thanks!", "{pasted} Now!"] {
    if detector.add(id, text, Clock.now()) is :starts_flood(size) {
      Console.print("A flood of {size} has started.")
    }
  }

  for found in detector.floods(Clock.now()) {
    Console.print("{found.ids} are like: {found.example.excerpt}")
  }
}
```

demo/main.stet is a longer example, which `stet build demo/main.stet -o tmp/demo && tmp/demo` builds and runs.

| Call | What it does |
|-|-|
| `detector.add(id, text, at)` | Returns `:too_short`, `:no_flood`, `:starts_flood(size)`, `:joins_flood(size)`, or with a ruling's number `:blocked(number)` or `:allowed(number)`. It fails with `OutOfOrder` if `at` is before the newest comment that's held. |
| `detector.floods(now)` | Lists the floods, largest first, each with its ids, its first and last times, its most typical comment, and any `ruling` that decides that comment. |
| `detector.neighbors(fingerprint, now)` | Lists every unexpired comment within `max_distance` bits. |
| `detector.make_ruling(now, fingerprint, decision, end)` | Makes a ruling to `:block` or `:allow`, with an optional `note` and `reach`. Returns its `number`, and the `ids` of the unexpired comments within its reach, oldest first. It fails with `:already_ended` or `:too_many_rulings`. |
| `detector.rulings(now)` | Lists the rulings in force, by number, each with its `fingerprint`, `decision`, `reach`, `end`, `note`, `count` and `last_at`. |
| `detector.withdraw_ruling(number)` | Forgets a ruling. An unknown number does nothing. |
| `detector.expire(now)` | Lets go of expired comments. `add` does that too, whenever it holds a new one. |
| `detector.clear()` | Empties the detector of comments, whatever their dates, and keeps its rulings. It never fails. |
| `detector.change_window(now, length)` | Makes the window longer or shorter at once, and lets go of expired comments. It never fails. |
| `detector.size()`, `detector.evicted` | How many comments are held, and how many were dropped early for lack of room. |
| `flood.fingerprint(text)`, `flood.distance(a, b)` | Fingerprint and compare texts without a detector. `fingerprint` also takes a `quoting`. |

| Setting | Default | Meaning |
|-|-|-|
| `window` | `1h` | A comment expires when it's this old. |
| `capacity` | 100,000 | The most comments to hold. Past that, the oldest are evicted. |
| `max_distance` | 10 | Two comments are close if their fingerprints differ in at most this many bits. |
| `min_length` | 60 | A comment with fewer letters and digits, outside quotes, is ignored. |
| `min_flood_size` | 5 | How many comments make a flood. |
| `excerpt_bytes` | 2,000 | How much of each comment is kept for review, and of each ruling's note. |
| `quoting` | `:marks` | Text in "…", “…”, „…“, «…» or 「…」 is ignored. With `:marks_and_lines`, so are lines that begin with `>`. |
| `max_rulings` | 1,000 | The most rulings that may be in force, at least 1. One more is refused. |

Pass plain text, and not HTML. Two comments are in one group if a chain of close, unexpired comments leads from one to the other.

Length is counted in the code points that have letters, and not in the characters that a reader sees. So a Thai tone mark counts, however many are stacked up, SS is longer than ß, and Korean in decomposed form is over twice as long.

## Rulings
A moderator who has read a flood can block or allow its later copies, for longer than the window. To go on from the example above:

```stet
now = Clock.now()
for found in detector.floods(now) {
  if found.ruling is none {
    made = detector.make_ruling(now, found.example.fingerprint, :block, now + 24h, note: "Library")
    Console.print("Ruling {made.number} is made, so take down {made.ids}.")
  }
}

if detector.add(4, pasted, now + 3h) is :blocked(number) {
  Console.print("Ruling {number} blocks a copy, hours after the flood has expired.")
}
```

A ruling is in force at any time before its end, and then covers each fingerprint within its `reach`. That's 0 to 64 bits, and by default `max_distance`. If several cover one, the nearest decides, and the highest number wins a tie.

A comment that's too short or out of order is answered as usual. Any other that's covered is blocked or allowed. The deciding ruling adds one to its `count`, and `last_at` is the greatest time that it has counted. The comment isn't held, so it's nobody's neighbor, and it evicts and expires nothing. Comments that were held before the ruling stay held, and their flood is listed until it expires.

Numbers start at 1 and are never reused. A ruling replaces any on the very same fingerprint, with a new number and a fresh count. It's refused if its end isn't after `now`, or else if it would put more than `max_rulings` in force, and a refusal changes nothing.

Making a ruling forgets those that have ended by its `now`, so that has to be the right time. Adding, expiring and listing never forget one. Rulings are only kept in memory: save what `rulings` lists, and after a restart make them again in that order, so that ties go the same way. Their numbers and counts start afresh.

A ruling only knows a fingerprint, which has these limits:
- **Heavily edited copies may lie outside the reach, and flood again.** A flood is a chain of close comments, so even some of its own may be out of reach of its example.
- **Spam that's added to an allowed text may lie inside the reach, so allow with a small reach.**
- An unrelated comment can lie inside it by chance. With 1,000 rulings at the default reach, that's about one comment in 100,000, and a longer reach takes in many more.

## Changing the window
A longer window catches slower campaigns. A running detector takes any length that a new one does:

```stet
detector.change_window(Clock.now(), 6h)
```

The new window applies to the comments that are held as well as to later ones, each by its own time, and `detector.settings.window` shows it. A longer one keeps a flood listed for longer. A shorter one lets go of each comment that's at least that old at `now`, which doesn't count as an eviction. The other settings stay the same, and so does every ruling, even one that has ended.

- **A longer window doesn't raise the capacity.** If more comments arrive within it than `capacity`, the oldest are evicted early, and `evicted` counts them. So create the detector with room for the longest window that you'll use.
- **A longer window brings back no comment that has expired by `now`,** even if `size()` still counted it. The change lets it go.
- `now` may be before the newest comment's time, but it alone decides what has expired. So one that's far in the future can empty the detector, as it can with `expire`.

## Times
Times are trusted, since a wrong one can't be told from a quiet night. So `at` should be the time of arrival by the site's own clock, and never a date that a reader supplies.

A comment that's even a microsecond out of order is refused, as when the clock is set back. That changes nothing, and it may be added again with the `newest` time that the failure gives:

```stet
verdict = detector.add(id, text, now) catch late { detector.add(id, text, late.newest) }
```

One comment that's dated far in the future expires the whole window, and those comments can't be brought back. It's then the newest, so every rightly dated comment is refused as out of order. To recover, call `detector.clear()`, and add the refused comment again with its own time. Do that, and don't add the comment at `newest`, whenever `newest` is further ahead than your clock could have stepped back. Nothing that's added at such a time expires until it has passed, so copies that arrived days apart could make a flood.

`clear` empties a detector, whatever dates it holds and whatever its window. That's no eviction. The settings, `evicted` and every ruling, ended or not, stay the same, and rulings' numbers carry on.

## What counts as a quote
Quoted text is ignored, so a comment that's all one quote is too short, and quotation marks can hide a flood. Single marks, ‘…’ and ‹…›, quote nothing. Lines that begin with `>` are quotes only if you opt in with `:marks_and_lines`, since moving a line break can then change a fingerprint.

A quote may hold others, and marks are paired up to eight deep in all. Within a quote that opens with `“`, a `„` opens an inner quote too, as in `“a „b” c”`. A mark closes the innermost open quote if it can, and only that one. An outer mark that's left with no partner ends at its first closing mark, so `“a „b” c` leaves c as the author's own.

**A quote that opens with any other mark only pairs marks of its own kind.** So `„a “b” c“` and `»a «b» c«` end at their second mark, and readers who only quote in that way can start a flood, or be blocked with what they quote.

Spacing never helps to tell where a quote ends, so marks that both open and close are paired in order. `"a "b" c"` and `»a »b« c«` each leave part of the quote as the author's own words, and an inch mark pairs with the next `"`, which hides the words between them. A quote of several paragraphs that opens each one with `"`, `”` or `»` is misread too: its second paragraph counts as the author's own.

A quote's marks needn't match, as in `„…"`, `“…"` and `"…”`. A `“`, `„` or `"` that has no closing mark of its own anywhere after it looks at the next of the four marks `"`, `“`, `”` and `„`. If that's `"` or `”`, the quote ends there. Otherwise the mark quotes nothing. That holds with either `quoting`, and it sometimes guesses wrong:
- A stray mark can take the start of a later quote for its end, or a mark inside one. In `“Never closed "one" two`, the author's own words are taken to be "one two".
- A mark's own closing mark always wins, however far off it is. In `„Ja" sagt er „Nein“`, everything is quoted.

## Choosing a distance
These are the median distances between a passage of English and a copy with some words replaced. Unrelated passages are about 32 bits apart.

| Words in the passage | 1 replaced | 2 | 3 | 5 |
|-|-|-|-|-|
| 15 | 10 | 13 | 17 | 20 |
| 30 | 7 | 10 | 12 | 15 |
| 60 | 5 | 7 | 8 | 11 |
| 150 | 3 | 4 | 5 | 7 |

A larger `max_distance` catches heavier edits, but it searches more slowly and groups more comments by chance. Two random fingerprints are within 10 bits once in 100 million pairs, and within 12 once in 4 million. So a large flood in a full window may take in an innocent comment: review a group before you delete it.

## Speed
test/newspaper.stet, test/full_window.stet, test/heavy_edits.stet and test/many_rulings.stet time these loads, with the default settings and comments of about 350 bytes. The figures are from one core of a shared Xeon server with AVX-512. With only AVX2, the first load takes about half as long again.

| Load | Time |
|-|-|
| Five hours of 100,000 comments, with 102 floods, and a listing after every 1,000 comments | 1.3 s |
| Adding a comment to a window of 100,000 | 2 to 2.5 µs |
| Adding a copy with one word replaced, in a flood of any size from 500 to 100,000 | 1 to 2 µs |
| Adding a copy with ten of its sixty words replaced, in a flood that fills the window | 50 to 100 µs |
| Adding a comment with 1,000 rulings in force | under 1 µs more |
| Making a ruling, in a window of 100,000 | 0.3 ms |
| Shortening the window, so that 50,000 of 100,000 comments expire | 1 to 5 ms, or 30 ms in a heavily edited flood |
| Listing the floods | about 10 ns for each comment in them |
| Adding a comment of 11 MB | 0.2 s, or up to about 0.4 s if it's full of marks that have no partner |

In the first load the detector peaks at about 47 MB. Three quarters of that is excerpts, which `excerpt_bytes` can shorten.

Adding a comment and making a ruling each look at every ruling that's kept, so they slow down in proportion if you keep many thousands.

Copies that are only just close to each other are the slow case, and each takes longer the more of them there are. A heavily edited flood that fills the default window slows `add` to some 10,000 comments a second. A search has to look through many of them, and their group keeps splitting as they expire, which takes time in proportion to its size. With a `max_distance` of 3, even light edits do that, and a full window of them took 400 µs a copy. Groups also split often if `max_distance` is so large that unrelated comments chain together, as they do at about 16 in a full window.

## What's proved, and what's tested
The proofs are about the code that runs, vector code included, and cover every call that returns. They're checked here for `Int` ids. A program that imports the package proves some of them again for its own ids, which adds about a minute to its first `stet prove`. The detector's claims are in flood.stet, what a group is in window.stet, which ruling decides in rulebook.stet, and the rules that compare two texts in proved.stet.

Proved:
- **Nothing close is missed.** `neighbors` returns exactly the held, unexpired comments within `max_distance` bits, oldest first, each with its distance.
- **Comments are kept until they expire.** `add` holds each comment that's long enough, in order and covered by no ruling, with its id, time, excerpt and fingerprint. That drops exactly the expired comments, as `expire` does. Only if the rest fill the detector is one evicted: it's the oldest, and `evicted` counts it. So a detector never holds more than its capacity.
- **Changing the window keeps exactly the comments that are inside both the old window and the new,** at the time of the change. The settings then have the new length, while the other settings, every ruling and `evicted` stay as they were.
- **An emptied detector takes a comment of any date, and no earlier comment counts again.** It holds none after `clear`, while the settings, `evicted`, every ruling and the next ruling's number stay as they were.
- **A short or out-of-order comment changes nothing.** A comment gets `:too_short` exactly when its length is below the minimum, and otherwise `add` fails exactly when it's out of order. The `newest` time that the failure gives is only tested.
- **Expired comments count for nothing, not even as a link.** Groups are made by chains of close, unexpired comments. `add` warns exactly when the new comment's group is large enough, gives its size, and says `:joins_flood` exactly when part of it was still a flood.
- **`floods` lists every group that's large enough, and no other.** They come largest first, each with its ids, its times, and one of its own comments as the example. Three things are only tested: which comment that is, the order of floods of one size, and that none is listed twice.
- **A comment that's long enough and in order is blocked or allowed exactly when a ruling covers it.** The nearest decides, and the highest number wins a tie. That ruling counts it and keeps the greatest time, and nothing else changes, so the comment never counts toward a warning. A listed flood has the ruling that decides its example, if any.
- **A ruling that has ended, or was withdrawn or replaced, decides nothing and isn't listed.** `rulings` lists exactly the kept ones that are in force, by number. Withdrawing forgets just the one with that number, and adding and expiring forget none.
- **A detector never keeps more rulings than `max_rulings`, and drops none in force to make room.** A ruling is refused exactly when it has already ended or there's no room, and then nothing changes. Otherwise it gets the next number, and is kept as given, with its note cut to `excerpt_bytes`. Only the ended rulings and the one that it replaces are forgotten. Its `ids` are exactly the held, unexpired comments within its reach, oldest first.
- **A comment's length and fingerprint depend only on its text and `quoting`,** and not on earlier comments. The length counts the letters and digits outside quotes, and the fingerprint is the majority vote of their different phrases. Which letters a character stands for, if any, is only tested, and so is which lines `:marks_and_lines` leaves out.

Proved for the default `quoting` alone:
- **Adding or removing any Unicode space never changes a fingerprint or a length.**
- **Capitalization never changes a fingerprint.** What's proved is that characters can be swapped for others that stand for the same letters, if none is a quotation mark. That a character stands for the same letters in every case is only tested, on all of Unicode.
- **Quoted text never changes a fingerprint or a length.** That's proved for the quotes below, if every earlier opening mark has already met its partner, as "What counts as a quote" pairs them. Others can be misread, as that section shows.
  - A quote with matching marks, which holds neither its opening mark nor any mark that could close it, nor a `„` if it opens with `“`. Either of `“` and `”` closes a `„`, and either of `«` and `»` closes a `»`, so **this leaves out `„a “b” c“` and `»a «b» c«`.**
  - A quote that opens with `“`, and holds others that open with `“` or `„`, up to eight deep in all, as that section pairs them. So a `“` within an inner `„` closes it, and opens nothing. If the outer `“` has no partner in the comment, the quote is what runs to its first `”`.
  - A quote that opens with `„`, `«`, `「` or `『`, and holds others that open with the same mark, up to eight deep, and no other mark that could close it. It may instead open again at each paragraph, if each later mark that could close it pairs with a later opening mark like its own. **Neither holds for `"`, `”` or `»`.**
  - A quote in `„…"`, `“…"` or `"…”`, with no `"`, `“`, `”` or `„` inside it. The opening mark's own closing mark mustn't come later in the comment.

Only tested, besides the parts named above:
- With `:marks_and_lines`, capitalization, spacing and quoted text don't change a fingerprint. But line breaks then decide which text is quoted, so moving one can change it.
- Reading a text takes time in proportion to its size, whatever marks it has.
- A light edit moves a fingerprint only a little.
- Calls end, and don't panic. Indexes and sums that aren't proved are checked at run time.
- Memory stays bounded as the window turns over. The proved limit is on the number of comments.

Tests also compare verdicts, floods, examples, neighbors and rulings with a plain list that's searched from scratch (also while the window changes, and as the detector is emptied), searches with a scan of a full window, and the fast normalizer and SimHash with plain ones. The answers to the five-hour load are checked against a digest from before the package was tuned.
