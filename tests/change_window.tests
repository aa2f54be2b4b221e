// Changing a running detector's window, as a program that imports the package sees it.

import flood { Detector, NewRuling, OutOfOrder, Settings }
import ./helpers { appeal, minute, unrelated }

// Adds a copy at each of those minutes, with ids from 1.
fn with_copies(text: Str, minutes: [Int], settings: Settings = Settings {}) -> Detector<Int> {
  var detector = Detector<Int>.new(settings)
  for position, n in minutes { _ = detector.add(position + 1, text, minute(n)) }
  detector
}

fn neighbor_ids(detector: Detector<Int>, text: Str, now: Moment) -> List<Int> {
  detector.neighbors(flood.fingerprint(text), now).map(near => near.id)
}

test "a longer window catches a slow flood, and lists it for longer" {
  var detector = with_copies(appeal, [0, 20, 40])
  detector.change_window(minute(50), 120m)
  expect detector.settings == Settings { window: 120m }
  expect detector.add(4, appeal, minute(60)) == :no_flood
  expect detector.add(5, appeal, minute(80)) == :starts_flood(5)
  expect detector.floods(minute(119)).map(found => found.ids) == [[1, 2, 3, 4, 5]]
  expect detector.floods(minute(120)) == []
}

test "a shorter window lets older comments go at once, and that's no eviction" {
  var detector = with_copies(appeal, [0, 10, 20, 30])
  expect detector.add(5, appeal, minute(40)) == :starts_flood(5)
  detector.change_window(minute(45), 35m)
  expect detector.size() == 3 and detector.evicted == 0
  expect detector.floods(minute(45)) == []
  expect detector.add(6, appeal, minute(46)) == :no_flood
  expect detector.add(7, appeal, minute(47)) == :starts_flood(5)
}

test "verdicts, neighbors and a new ruling's ids all go by the new window" {
  var detector = with_copies(appeal, [0, 1, 2, 3, 4])
  detector.change_window(minute(5), 180m)
  expect detector.add(6, appeal, minute(100)) == :joins_flood(6)
  expect neighbor_ids(detector, appeal, minute(179)) == [1, 2, 3, 4, 5, 6]
  expect neighbor_ids(detector, appeal, minute(180)) == [2, 3, 4, 5, 6]
  expect detector.make_ruling(minute(180), flood.fingerprint(appeal), :block, minute(1440))
    == NewRuling { number: 1, ids: [2, 3, 4, 5, 6] }
}

test "a longer window doesn't raise the capacity" {
  var detector = with_copies(unrelated, [0, 10, 20], Settings { capacity: 3 })
  detector.change_window(minute(30), 600m)
  expect detector.add(4, appeal, minute(200)) == :no_flood
  expect detector.size() == 3 and detector.evicted == 1
  expect neighbor_ids(detector, unrelated, minute(200)) == [2, 3]
}

test "a change of window neither extends a ruling nor forgets one that has ended" {
  var detector = Detector<Int>.new()
  _ = detector.make_ruling(minute(0), flood.fingerprint(appeal), :block, minute(100))
  expect detector.add(1, appeal, minute(1)) == :blocked(1)
  detector.change_window(minute(2), 600m)
  expect detector.add(2, appeal, minute(99)) == :blocked(1)
  expect detector.add(3, appeal, minute(100)) == :no_flood

  detector.change_window(minute(200), 10m)
  expect detector.size() == 0 and detector.evicted == 0
  listed = detector.rulings(minute(99))
  expect listed.map(ruling => (ruling.number, ruling.end, ruling.count)) == [(1, minute(100), 2)]
  expect listed[0].last_at == minute(99)
}

test "a change may be dated before the newest comment" {
  var detector = with_copies(unrelated, [10])
  detector.change_window(minute(5), 30m)
  expect detector.size() == 1
  expect detector.add(2, appeal, minute(9)) fails OutOfOrder { at: minute(9), newest: minute(10) }
  expect neighbor_ids(detector, unrelated, minute(39)) == [1]
  expect neighbor_ids(detector, unrelated, minute(40)) == []
}

test "a backdated change goes by its own time, and the next comment by its own" {
  var detector = with_copies(appeal, [0, 1, 2, 50])
  detector.change_window(minute(30), 30m)
  expect detector.size() == 3 and neighbor_ids(detector, appeal, minute(30)) == [2, 3, 4]
  for id in [5, 6] { expect detector.add(id, appeal, minute(50)) == :no_flood }
  expect detector.size() == 3
}

test "a longer window brings back no expired comment, whether or not it had been let go" {
  var detector = with_copies(appeal, [0, 10, 20, 30])
  if each(false, true) { detector.expire(minute(70)) }
  detector.change_window(minute(70), 6h)
  expect detector.size() == 2 and detector.evicted == 0
  expect detector.add(5, appeal, minute(71)) == :no_flood
  expect neighbor_ids(detector, appeal, minute(300)) == [3, 4, 5]
}

test "a longer window doesn't bring back what a shorter one let go" {
  var detector = with_copies(appeal, [0, 10, 20, 30, 40])
  detector.change_window(minute(40), 15m)
  detector.change_window(minute(40), 1h)
  expect neighbor_ids(detector, appeal, minute(40)) == [4, 5]
}

test "a change keeps a comment until it's exactly as old as the shorter of the two windows" {
  (length, shorter) = each((1us, 1us), (1h, 1h), (Duration.from_ms(Int.max_value()), 1h))
  var detector = with_copies(appeal, [0, 0])
  (early, size) = each((1us, 2), (0s, 0))
  detector.change_window(minute(0) + shorter - early, length)
  expect detector.size() == size and detector.settings.window == length
}
