// README.md's example, with ids that own memory. A program proves the package's claims again for
// its own ids, so this one has `stet prove` try them for more than Int.

import flood { Detector, Settings }

data Wrong { what: Text }

fn main() {
  var detector = Detector<Text>.new(Settings { window: 30m, min_flood_size: 3 })
  pasted =
    "The plan to close the Mill Street library is a disgrace. Write to your councillor today."
  now = Moment.epoch()
  for id, text in [pasted, pasted.upper_ascii(), "Thanks!", "{pasted} Now!"] {
    _ = detector.add("c{id}", text, now)
  }

  [found] = detector.floods(now) else fail Wrong { what: "there's one flood" }
  made = detector.make_ruling(now, found.example.fingerprint, :block, now + 24h, note: "Library")
  if made.ids != ["c0", "c1", "c3"] { fail Wrong { what: "the ruling reaches the whole flood" } }
  if detector.add("c4", pasted, now + 3h) != :blocked(1) {
    fail Wrong { what: "the ruling outlasts the window" }
  }

  detector.change_window(now, 6h)
  if detector.floods(now + 5h).size != 1 { fail Wrong { what: "a longer window keeps the flood" } }

  detector.clear()
  if detector.size() != 0 { fail Wrong { what: "an emptied detector holds nothing" } }
}
