// README.md's example, with ids that own memory. A program proves the package's claims again for
// its own ids, so this one has `stet prove` try them for more than Int.

import flood { Detector, Settings }
import ./loads { Wrong, check }

fn main() {
  var detector = Detector<Text>.new(Settings { window: 30m, min_flood_size: 3 })
  pasted =
    "The plan to close the Mill Street library is a disgrace. Write to your councillor today."
  now = Moment.epoch()
  for id, text in [pasted, pasted.upper_ascii(), "Thanks!", "{pasted} Now!"] {
    _ = detector.add("c{id}", text, now)
  }

  [found] = detector.floods(now) else fail Wrong { what: "there's one flood" }
  made = detector.make_ruling(now, found.example.fingerprint, :block, now + 24h, note: "Library")
  check(made.ids == ["c0", "c1", "c3"], "the ruling reaches the whole flood")
  check(detector.add("c4", pasted, now + 3h) == :blocked(1), "the ruling outlasts the window")

  detector.change_window(now, 6h)
  check(detector.floods(now + 5h).size == 1, "a longer window keeps the flood")

  detector.clear()
  check(detector.size() == 0, "an emptied detector holds nothing")
}
