// Runs the package's slowest load, a heavily edited flood that fills the window.

import flood
import random { Rng }
import ./loads { any_paragraph, any_word, change_windows, check, detector_with, start_again }

// Many of these copies hang on to the flood by one other, so it keeps splitting as they expire.
fn heavily_edited_copies(edit rng: Rng) {
  pasted = any_paragraph(edit rng)
  texts = List.filled_by(120_000, _ => {
    var words = copy pasted
    for _ in 0..10 { words[rng.below(words.size)] = any_word(edit rng) }
    words.join(" ")
  })

  detector = detector_with("heavily edited copies", texts)
  now = Moment.from_ms(texts.size)
  members = Set.of(detector.floods(now)[0].ids)
  for id in 20_000..texts.size by 20 {
    neighbors = detector.neighbors(flood.fingerprint(texts[id]), now)
    is_near_a_member = neighbors.any(near => near.id != id and members.has(near.id))
    check(members.has(id) == is_near_a_member, "the flood has just the copies that are close to it")
  }

  change_windows(detector, texts)
  start_again(detector, texts)
}

fn main() {
  var rng = random.new(1)
  heavily_edited_copies(edit rng)
}
