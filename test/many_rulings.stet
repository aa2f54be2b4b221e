// Runs a full window with as many rulings as the default allows, checks the answers, and prints how
// long the calls take.

import flood { Detector }
import random
import ./loads { add_all, any_paragraph, check }

const ruling_count = 1000
const comment_count = 200_000

fn main() {
  var rng = random.new(1)
  banned = List.filled_by(ruling_count, _ => any_paragraph(edit rng).join(" "))

  // Every hundredth comment is a banned one with a word added, so each of those comes twice.
  texts = List.filled_by(comment_count, id => {
    if id % 100 == 0 {
      "{banned[id / 100 % ruling_count]} Go!"
    } else {
      any_paragraph(edit rng).join(" ")
    }
  })

  var unruled = Detector<Int>.new()
  _ = add_all("no rulings", edit unruled, texts)

  var detector = Detector<Int>.new()
  end = Moment.epoch() + 24h
  ruled = banned.map(text => flood.fingerprint(text))
  for on in ruled { _ = detector.make_ruling(Moment.epoch(), on, :block, end) }

  var counts = List.filled(ruling_count, 0)
  for id, verdict in add_all("{ruling_count} rulings", edit detector, texts) {
    fingerprint = flood.fingerprint(texts[id])
    if ruled.find_where(on => flood.distance(on, fingerprint) <= 10) is some(position) {
      check(verdict == :blocked(position + 1), "a comment is blocked by the ruling that's near it")
      counts[position] += 1
    } else {
      check(verdict == :no_flood and id % 100 != 0, "any other is held, and isn't a banned one")
    }
  }

  // Among so many pairs, a few unrelated comments are within a ruling's reach.
  Console.print("blocked by chance: {counts.sum() - 2 * ruling_count}")
  now = Moment.from_ms(comment_count)
  check(detector.rulings(now).map(ruling => ruling.count) == counts, "each ruling counts its own")
  check(detector.size() + detector.evicted + counts.sum() == comment_count, "none of those is held")

  start = Clock.monotonic()
  made = detector.make_ruling(now, ruled[0], :block, end, reach: 64)
  Console.print("a ruling that reaches the whole window: {Clock.monotonic() - start}")
  check(made.ids.size == 100_000 and made.ids.is_sorted(), "it gives every id, oldest first")
}
