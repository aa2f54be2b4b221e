// Runs the built package at full size, checks its answers, and prints how long each load takes.

import flood { Detector, Settings }
import random { Rng }
import ./loads {
  Wrong, any_paragraph, any_word, change_windows, check, detector_with, start_again, with_one_edit,
}

// Every 200th comment is an altered copy, and the window turns over three times.
fn busy_site(edit rng: Rng) {
  pasted = any_paragraph(edit rng)
  texts = List.filled_by(300_000, id => {
    if id % 200 == 0 { with_one_edit(edit rng, pasted) } else { any_paragraph(edit rng).join(" ") }
  })

  detector = detector_with("a busy site", texts)
  check(detector.size() == 100_000 and detector.evicted == 200_000, "the window is bounded")

  now = Moment.from_ms(texts.size)
  start = Clock.monotonic()
  floods = detector.floods(now)
  Console.print("listing its floods: {Clock.monotonic() - start}")
  [found] = floods else fail Wrong { what: "there's one flood" }
  check(found.ids.all(id => id >= 200_000), "evicted comments are left out")
  check(found.ids.count(id => id % 200 == 0) == 500, "the flood has all the copies")

  fingerprints = texts.map(text => flood.fingerprint(text))
  for wanted in fingerprints[..1000] {
    var scanned = List<Int>()
    for id in 200_000..texts.size {
      if flood.distance(fingerprints[id], wanted) <= 10 { scanned.push(id) }
    }

    check(detector.neighbors(wanted, now).map(near => near.id) == scanned, "a search equals a scan")
  }

  change_windows(detector, texts)
  start_again(detector, texts)
}

// Each comment is close to most of the others.
fn nothing_but_copies(edit rng: Rng, count: Size) {
  pasted = any_paragraph(edit rng)
  texts = List.filled_by(count, _ => with_one_edit(edit rng, pasted))
  detector = detector_with("one flood", texts)
  sizes = detector.floods(Moment.from_ms(count)).map(found => found.ids.size)
  check(sizes == [count], "the copies make one flood")
  if count == detector.settings.capacity { change_windows(detector, texts) }
}

fn long_comments(edit rng: Rng) {
  text = List.filled_by(2_000_000, _ => any_word(edit rng)).join(" ")
  detector = detector_with("comments of {text.size} bytes", List.filled(5, text))
  examples = detector.floods(Moment.epoch()).map(found => found.example.excerpt.size)
  check(examples == [Settings {}.excerpt_bytes], "only an excerpt is kept")
}

// If each of these marks searched the rest of the text, one comment would take many minutes.
fn long_comments_full_of_marks() {
  for piece in [`„a"b`, `“a"b`, `“a“b"c`, `„a’«b`, `“a“b”c`, `“a„b”c`, `“a„b„c”d`] {
    text = piece.repeat(11_000_000 / piece.size)
    start = Clock.monotonic()
    detector = detector_with("{text.size} bytes of {piece}", [text])
    check(detector.size() == 1, "the words between the quotes count")
    check(Clock.monotonic() - start < 20s, "marks don't take quadratic time")
  }
}

fn main() {
  var rng = random.new(1)
  busy_site(edit rng)
  nothing_but_copies(edit rng, 500)
  nothing_but_copies(edit rng, 10_000)
  nothing_but_copies(edit rng, 100_000)
  long_comments(edit rng)
  long_comments_full_of_marks()
}
