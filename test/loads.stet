// What the scripts that fill a detector have in common.

import flood { Detector, Settings, Verdict }
import random { Rng }

pub data Wrong { what: Text }

pub fn check(is_right: Bool, what: Str) {
  if not is_right { fail Wrong { what } }
}

pub fn any_word(edit rng: Rng) -> Text {
  List.filled_by(2 + rng.below(6), _ => u8('a' + rng.below(26))).utf8_lossy()
}

// Sixty words come to about 330 bytes.
pub fn any_paragraph(edit rng: Rng) -> List<Text> { List.filled_by(60, _ => any_word(edit rng)) }

pub fn with_one_edit(edit rng: Rng, take words: List<Text>) -> Text {
  words[rng.below(words.size)] = any_word(edit rng)
  words.join(" ")
}

// The comments are a millisecond apart, so all of them fall within the window.
pub fn add_all(title: Str, edit detector: Detector<Int>, texts: [Text]) -> List<Verdict> {
  var verdicts = List<Verdict>()
  start = Clock.monotonic()
  for id, text in texts { verdicts.push(detector.add(id, text, Moment.from_ms(id))) }
  elapsed = Clock.monotonic() - start
  Console.print("{title}: {texts.size} in {elapsed}, or {elapsed / texts.size} each")
  verdicts
}

pub fn detector_with(title: Str, texts: [Text]) -> Detector<Int> {
  var detector = Detector<Int>.new()
  _ = add_all(title, edit detector, texts)
  detector
}

// Lengthens the window of a full detector from `detector_with`, and then shortens it until it's
// empty.
pub fn change_windows(take detector: Detector<Int>, texts: [Text]) {
  now = Moment.from_ms(texts.size)
  (floods, evicted) = (detector.floods(now), detector.evicted)
  time_change(edit detector, now, 6h)
  check(detector.size() == 100_000, "a longer window keeps every comment")
  check(detector.floods(now + 5h) == floods, "it lists the same floods for longer")

  var short = Detector<Int>.new(Settings { window: 50s })
  for id in texts.size - 49_999..texts.size { _ = short.add(id, texts[id], Moment.from_ms(id)) }
  time_change(edit detector, now, 50s)
  check(detector.size() == 49_999, "a shorter window keeps just the comments inside it")
  check(detector.floods(now) == short.floods(now), "the others leave no trace in a flood")

  time_change(edit detector, now, 1ms)
  check(detector.size() == 0 and detector.evicted == evicted, "all expire, and none is evicted")
}

fn time_change(edit detector: Detector<Int>, now: Moment, length: flood.WindowLength) {
  start = Clock.monotonic()
  detector.change_window(now, length)
  Console.print("changing its window to {length}: {Clock.monotonic() - start}")
}

// Empties a full detector from `detector_with`, and starts again from its first comments.
pub fn start_again(take detector: Detector<Int>, texts: [Text]) {
  evicted = detector.evicted
  start = Clock.monotonic()
  detector.clear()
  Console.print("emptying it: {Clock.monotonic() - start}")
  check(detector.size() == 0 and detector.evicted == evicted, "all go, and none is evicted")

  var fresh = Detector<Int>.new()
  for id, text in texts[..5000] {
    at = Moment.from_ms(id)
    check(detector.add(id, text, at) == fresh.add(id, text, at), "no earlier comment counts")
  }
}
