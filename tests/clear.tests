// Emptying a detector, as a site does to recover from a wrong date.

import flood { Detector, OutOfOrder, Settings }
import ./helpers { appeal, minute, unrelated }

fn longest() -> Duration { Duration.from_ms(Int.max_value()) }

fn last_moment() -> Moment { Moment.epoch() + longest() }

test "a site recovers from the last possible date, and keeps its rulings" {
  now = Moment.from_seconds(1_800_000_000)  // This is in January 2027.
  wrong = last_moment() - each(0s, 1us)
  var detector = Detector<Int>.new(Settings { window: each(1h, longest()) })
  _ = detector.make_ruling(now, flood.fingerprint(unrelated), :block, now + 100m)
  expect detector.add(1, unrelated, now + 1m) == :blocked(1)
  expect detector.add(2, appeal, wrong) == :no_flood
  expect detector.add(3, appeal, now + 2m) fails OutOfOrder { at: now + 2m, newest: wrong }

  detector.clear()
  expect detector.size() == 0 and detector.evicted == 0
  expect detector.add(3, appeal, now + 2m) == :no_flood
  expect detector.add(4, unrelated, now + 3m) == :blocked(1)
  expect detector.rulings(now + 3m).map(ruling => ruling.count) == [2]
  expect detector.make_ruling(now + 4m, 0, :block, now + 100m).number == 2
}

test "emptying keeps even a ruling that has ended, and reuses no number" {
  var detector = Detector<Int>.new()
  for on in 0..2 {
    _ = detector.make_ruling(minute(0), u64(on), :allow, minute(1))
  }

  detector.withdraw_ruling(2)
  _ = detector.add(1, appeal, minute(5))
  listed = detector.rulings(minute(0))

  detector.clear()
  expect listed.size == 1 and detector.rulings(minute(0)) == listed
  expect detector.make_ruling(minute(5), 0, :allow, minute(6)).number == 3
}

test "emptying is no eviction, and no earlier comment counts toward a later flood" {
  var detector = Detector<Int>.new(Settings { capacity: 5 })
  for id in 1..=6 { _ = detector.add(id, appeal, minute(9 + id)) }
  for _ in 0..2 { detector.clear() }
  expect detector.size() == 0 and detector.evicted == 1
  expect detector.floods(minute(15)) == []
  expect detector.neighbors(flood.fingerprint(appeal), minute(15)) == []

  for id in 7..=10 { expect detector.add(id, appeal, minute(id - 7)) == :no_flood }
  expect detector.add(11, appeal, minute(4)) == :starts_flood(5)
  expect detector.floods(minute(4)).map(found => found.ids) == [[7, 8, 9, 10, 11]]
}

test "an emptied detector keeps the window that it was changed to" {
  var detector = Detector<Int>.new()
  detector.change_window(minute(0), 360m)
  detector.clear()
  for n in 0..4 {
    expect detector.add(n + 1, appeal, minute(80 * n)) == :no_flood
  }

  expect detector.add(5, appeal, minute(320)) == :starts_flood(5)
  expect detector.floods(minute(359)).size == 1 and detector.floods(minute(360)) == []
}

test "an emptied detector answers as a new one, whatever it held" (
  window: flood.WindowLength,
  earlier: List<Moment>,
  later: List<Moment>,
) {
  settings = Settings { window, capacity: 4, min_flood_size: 2 }
  var detector = Detector<Int>.new(settings), fresh = Detector<Int>.new(settings)
  for at in earlier.sorted() { _ = detector.add(-1, appeal, at) }
  evicted = detector.evicted

  detector.clear()
  expect detector.size() == 0 and detector.settings == settings
  for id, at in later.sorted() {
    expect detector.add(id, appeal, at) == fresh.add(id, appeal, at)
    expect detector.floods(at) == fresh.floods(at)
  }

  expect detector.evicted == evicted + fresh.evicted
}
