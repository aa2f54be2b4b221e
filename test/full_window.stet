// Runs the built package at full size, checks its answers, and prints how long each load takes.

import flood { Detector, Settings }
import random { Rng }

data Wrong { what: Text }

fn check(is_right: Bool, what: Str) {
  if not is_right { fail Wrong { what } }
}

fn any_word(edit rng: Rng) -> Text {
  List.filled_by(2 + rng.below(6), _ => u8('a' + rng.below(26))).utf8_lossy()
}

// Sixty words come to about 330 bytes.
fn any_paragraph(edit rng: Rng) -> List<Text> { List.filled_by(60, _ => any_word(edit rng)) }

fn with_one_edit(edit rng: Rng, take words: List<Text>) -> Text {
  words[rng.below(words.size)] = any_word(edit rng)
  words.join(" ")
}

// The comments are a millisecond apart, so all of them fall within the window.
fn add_all(title: Str, texts: [Text]) -> Detector<Int> {
  var detector = Detector<Int>.new()
  start = Clock.monotonic()
  for id, text in texts { _ = detector.add(id, text, Moment.from_ms(id)) }
  elapsed = Clock.monotonic() - start
  Console.print("{title}: {texts.size} in {elapsed}, or {elapsed / texts.size} each")
  detector
}

// Lengthens the window of a full detector from `add_all`, and then shortens it until it's empty.
fn change_windows(take detector: Detector<Int>, texts: [Text]) {
  now = Moment.from_ms(texts.size)
  (floods, evicted) = (detector.floods(now), detector.evicted)
  time_change(edit detector, now, 6h)
  check(detector.size() == 100_000, "a longer window keeps every comment")
  check(detector.floods(now + 5h) == floods, "it lists the same floods for longer")

  var short = Detector<Int>.new(Settings { window: 50s })
  for id in texts.size - 49_999..texts.size { _ = short.add(id, texts[id], Moment.from_ms(id)) }
  time_change(edit detector, now, 50s)
  check(detector.size() == 49_999, "a shorter window keeps just the comments inside it")
  check(detector.floods(now) == short.floods(now), "the others leave no trace in a flood")

  time_change(edit detector, now, 1ms)
  check(detector.size() == 0 and detector.evicted == evicted, "all expire, and none is evicted")
}

fn time_change(edit detector: Detector<Int>, now: Moment, length: flood.WindowLength) {
  start = Clock.monotonic()
  detector.change_window(now, length)
  Console.print("changing its window to {length}: {Clock.monotonic() - start}")
}

// Empties a full detector from `add_all`, and starts again from its first comments.
fn start_again(take detector: Detector<Int>, texts: [Text]) {
  evicted = detector.evicted
  start = Clock.monotonic()
  detector.clear()
  Console.print("emptying it: {Clock.monotonic() - start}")
  check(detector.size() == 0 and detector.evicted == evicted, "all go, and none is evicted")

  var fresh = Detector<Int>.new()
  for id, text in texts[..5000] {
    at = Moment.from_ms(id)
    check(detector.add(id, text, at) == fresh.add(id, text, at), "no earlier comment counts")
  }
}

// Every 200th comment is an altered copy, and the window turns over three times.
fn busy_site(edit rng: Rng) {
  pasted = any_paragraph(edit rng)
  texts = List.filled_by(300_000, id => {
    if id % 200 == 0 { with_one_edit(edit rng, pasted) } else { any_paragraph(edit rng).join(" ") }
  })

  detector = add_all("a busy site", texts)
  check(detector.size() == 100_000 and detector.evicted == 200_000, "the window is bounded")

  now = Moment.from_ms(texts.size)
  start = Clock.monotonic()
  floods = detector.floods(now)
  Console.print("listing its floods: {Clock.monotonic() - start}")
  [found] = floods else fail Wrong { what: "there's one flood" }
  check(found.ids.all(id => id >= 200_000), "evicted comments are left out")
  check(found.ids.count(id => id % 200 == 0) == 500, "the flood has all the copies")

  fingerprints = texts.map(text => flood.fingerprint(text))
  for wanted in fingerprints[..1000] {
    var scanned = List<Int>()
    for id in 200_000..texts.size {
      if flood.distance(fingerprints[id], wanted) <= 10 { scanned.push(id) }
    }

    check(detector.neighbors(wanted, now).map(near => near.id) == scanned, "a search equals a scan")
  }

  change_windows(detector, texts)
  start_again(detector, texts)
}

// Each comment is close to most of the others.
fn nothing_but_copies(edit rng: Rng, count: Size) {
  pasted = any_paragraph(edit rng)
  texts = List.filled_by(count, _ => with_one_edit(edit rng, pasted))
  detector = add_all("one flood", texts)
  sizes = detector.floods(Moment.from_ms(count)).map(found => found.ids.size)
  check(sizes == [count], "the copies make one flood")
  if count == detector.settings.capacity { change_windows(detector, texts) }
}

// Many of these copies hang on to the flood by one other, so it keeps splitting as they expire.
fn heavily_edited_copies(edit rng: Rng) {
  pasted = any_paragraph(edit rng)
  texts = List.filled_by(120_000, _ => {
    var words = copy pasted
    for _ in 0..10 { words[rng.below(words.size)] = any_word(edit rng) }
    words.join(" ")
  })

  detector = add_all("heavily edited copies", texts)
  now = Moment.from_ms(texts.size)
  members = Set.of(detector.floods(now)[0].ids)
  for id in 20_000..texts.size by 20 {
    neighbors = detector.neighbors(flood.fingerprint(texts[id]), now)
    is_near_a_member = neighbors.any(near => near.id != id and members.has(near.id))
    check(members.has(id) == is_near_a_member, "the flood has just the copies that are close to it")
  }

  change_windows(detector, texts)
  start_again(detector, texts)
}

fn long_comments(edit rng: Rng) {
  text = List.filled_by(2_000_000, _ => any_word(edit rng)).join(" ")
  detector = add_all("comments of {text.size} bytes", List.filled(5, text))
  examples = detector.floods(Moment.epoch()).map(found => found.example.excerpt.size)
  check(examples == [Settings {}.excerpt_bytes], "only an excerpt is kept")
}

// If each of these marks searched the rest of the text, one comment would take many minutes.
fn long_comments_full_of_marks() {
  for piece in [`„a"b`, `“a"b`, `“a“b"c`, `„a’«b`, `“a“b”c`, `“a„b”c`, `“a„b„c”d`] {
    text = piece.repeat(11_000_000 / piece.size)
    start = Clock.monotonic()
    detector = add_all("{text.size} bytes of {piece}", [text])
    check(detector.size() == 1, "the words between the quotes count")
    check(Clock.monotonic() - start < 20s, "marks don't take quadratic time")
  }
}

fn main() {
  var rng = random.new(1)
  busy_site(edit rng)
  nothing_but_copies(edit rng, 500)
  nothing_but_copies(edit rng, 10_000)
  nothing_but_copies(edit rng, 100_000)
  heavily_edited_copies(edit rng)
  long_comments(edit rng)
  long_comments_full_of_marks()
}
