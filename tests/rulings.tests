// Moderators' rulings, as a program that imports the package sees them.

import flood { Decided, Detector, NewRuling, OutOfOrder, Ruling, Settings }
import ./helpers { appeal, minute, unrelated }

fn tomorrow() -> Moment { minute(1440) }

// The appeal's fingerprint, with some bits flipped.
fn on_appeal(flipped: u64 = 0) -> u64 { flood.fingerprint(appeal) ^ flipped }

fn on_unrelated() -> u64 { flood.fingerprint(unrelated) }

fn numbers(detector: Detector<Int>, now: Moment) -> List<Int> {
  detector.rulings(now).map(ruling => ruling.number)
}

test "a ruling is listed as it was made, until its end" {
  var detector = Detector<Int>.new(Settings { max_distance: 7 })
  _ = detector.make_ruling(minute(0), on_appeal(), :block, minute(10))
  _ = detector.make_ruling(minute(0), 5, :allow, minute(20), note: "A form letter", reach: 0)
  first = Ruling {
    number: 1,
    fingerprint: on_appeal(),
    decision: :block,
    reach: 7,
    end: minute(10),
    note: "",
  }

  second = Ruling {
    number: 2,
    fingerprint: 5,
    decision: :allow,
    reach: 0,
    end: minute(20),
    note: "A form letter",
  }

  expect detector.rulings(minute(20)) == []
  expect detector.rulings(minute(10)) == [second]
  expect detector.rulings(each(minute(10) - 1us, minute(-5))) == [first, second]
}

test "a note stops short of a character that doesn't fit" {
  var detector = Detector<Int>.new(Settings { excerpt_bytes: 5 })
  _ = detector.make_ruling(minute(0), 0, :block, tomorrow(), note: "Ça été dit")
  expect detector.rulings(minute(0))[0].note == "Ça "
}

test "a new ruling gives the unexpired comments within its reach, and they stay held" {
  var detector = Detector<Int>.new()
  for id, text in [appeal, unrelated, appeal, unrelated] { _ = detector.add(id, text, minute(id)) }
  expect flood.distance(on_appeal(), on_unrelated()) == 33

  (reach, ids) = each((0, "[2]"), (32, "[2]"), (33, "[1, 2, 3]"), (64, "[1, 2, 3]"))
  made = detector.make_ruling(minute(60), on_appeal(), :block, tomorrow(), reach: reach)
  expect made.number == 1 and "{made.ids}" == ids
  expect detector.size() == 4
}

test "a number is never used again, and withdrawing an unknown one does nothing" {
  var detector = Detector<Int>.new()
  for on in [u64(1), 2, 1] { _ = detector.make_ruling(minute(0), on, :block, tomorrow()) }
  detector.withdraw_ruling(each(-1, 0, 1, 4))
  expect numbers(detector, minute(0)) == [2, 3]

  detector.withdraw_ruling(3)
  expect detector.make_ruling(minute(0), 1, :block, tomorrow()) == NewRuling { number: 4, ids: [] }
  expect numbers(detector, minute(0)) == [2, 4]
}

test "a refused ruling forgets nothing, replaces nothing and uses no number" {
  var detector = Detector<Int>.new()
  _ = detector.make_ruling(minute(0), 1, :block, minute(10))
  _ = detector.make_ruling(minute(0), 2, :block, tomorrow())
  expect detector.make_ruling(minute(20), 2, :allow, minute(each(19, 20))) fails :already_ended
  expect numbers(detector, minute(0)) == [1, 2]
  expect detector.make_ruling(minute(0), 3, :block, tomorrow()).number == 3
}

test "a thousand rulings may be in force, and withdrawing one makes room" {
  var detector = Detector<Int>.new()
  for on in 0..1000 {
    _ = detector.make_ruling(minute(0), u64(on), :block, tomorrow())
  }

  expect detector.make_ruling(minute(0), 1000, :block, tomorrow()) fails :too_many_rulings
  detector.withdraw_ruling(500)
  expect detector.make_ruling(minute(0), 1000, :block, tomorrow()).number == 1001
}

test "copies of an allowed text raise no warning until the ruling ends" {
  var detector = Detector<Int>.new()
  _ = detector.make_ruling(minute(0), on_appeal(), :allow, minute(10))
  for n in [1, 2, 3, 4, 5, 9] { expect detector.add(n, appeal, minute(n)) == :allowed(1) }
  expect detector.size() == 0 and detector.neighbors(on_appeal(), minute(9)) == []

  for n in 10..14 { expect detector.add(n, appeal, minute(n)) == :no_flood }
  expect detector.add(14, appeal, minute(14)) == :starts_flood(5)
  expect detector.floods(minute(14)).map(found => found.ruling) == [none]
  expect detector.rulings(minute(10)) == []
}

test "a ruling covers a copy that has spam in quotes, but not one in look-alike letters" {
  var detector = Detector<Int>.new()
  _ = detector.make_ruling(minute(0), on_appeal(), :allow, minute(100), reach: 0)
  expect detector.add(1, "{appeal} \"Cheap pills here\"", minute(1)) == :allowed(1)

  disguised = appeal.replace("o", "\u{43e}")
  expect flood.distance(flood.fingerprint(disguised), on_appeal()) == 19
  expect detector.add(2, disguised, minute(2)) == :no_flood
}

test "a ruling can be made again with a longer reach" {
  var detector = Detector<Int>.new()
  nearby = on_appeal(0b111_1111_1111)
  _ = detector.make_ruling(minute(0), nearby, :block, tomorrow())
  expect detector.add(1, appeal, minute(1)) == :no_flood
  expect detector.make_ruling(minute(2), nearby, :block, tomorrow(), reach: 11)
    == NewRuling { number: 2, ids: [1] }
  expect detector.add(2, appeal, minute(3)) == :blocked(2)
  expect numbers(detector, minute(3)) == [2]
}

test "the nearest ruling that covers a comment decides, and the newest wins a tie" {
  var detector = Detector<Int>.new()
  _ = detector.make_ruling(minute(0), on_appeal(0b1), :block, tomorrow())
  _ = detector.make_ruling(minute(0), on_appeal(0b110), :allow, tomorrow())
  expect detector.add(1, appeal, minute(1)) == :blocked(1)

  _ = detector.make_ruling(minute(1), on_appeal(0b1000), :allow, tomorrow())
  expect detector.add(2, appeal, minute(2)) == :allowed(3)

  detector.withdraw_ruling(3)
  detector.withdraw_ruling(99)
  _ = detector.make_ruling(minute(2), on_appeal(0b1_0000), :allow, tomorrow(), reach: 0)
  expect detector.add(3, appeal, minute(3)) == :blocked(1)
  expect detector.rulings(minute(3)).map(ruling => (ruling.number, ruling.count))
    == [(1, 2), (2, 0), (4, 0)]
}

test "the longest reach covers even the opposite fingerprint" {
  var detector = Detector<Int>.new()
  _ = detector.make_ruling(minute(0), ~on_appeal(), :block, tomorrow(), reach: 64)
  expect detector.add(1, appeal, minute(1)) == :blocked(1)
}

test "at the limit, a ruling can only replace another or follow one that has ended" {
  var detector = Detector<Int>.new(Settings { max_rulings: 1 })
  expect detector.make_ruling(minute(0), on_appeal(), :block, minute(10)).number == 1
  expect detector.add(1, appeal, minute(1)) == :blocked(1)
  expect detector.make_ruling(minute(2), on_unrelated(), :block, tomorrow()) fails :too_many_rulings
  expect detector.make_ruling(minute(2), on_unrelated(), :block, minute(2)) fails :already_ended

  expect detector.make_ruling(minute(3), on_appeal(), :allow, minute(10)).number == 2
  expect detector.rulings(minute(3)).map(ruling => (ruling.number, ruling.count, ruling.last_at))
    == [(2, 0, none)]

  expect detector.make_ruling(minute(10), on_unrelated(), :block, tomorrow()).number == 3
  expect numbers(detector, minute(each(10, 9))) == [3]
}

test "no ruling counts a comment that's too short or out of order" {
  var detector = Detector<Int>.new()
  _ = detector.make_ruling(minute(0), on_appeal(), :block, tomorrow())
  _ = detector.make_ruling(minute(0), flood.fingerprint("Thanks a lot!"), :block, tomorrow())
  expect detector.add(1, "Thanks a lot!", minute(1)) == :too_short
  expect detector.add(2, unrelated, minute(10)) == :no_flood
  expect detector.add(3, appeal, minute(9)) fails OutOfOrder { at: minute(9), newest: minute(10) }
  expect detector.rulings(minute(10)).map(ruling => ruling.count) == [0, 0]

  for n in [30, 20] { expect detector.add(n, appeal, minute(n)) == :blocked(1) }
  first = detector.rulings(minute(30))[0]
  expect first.count == 2 and first.last_at == minute(30)
}

test "a comment that's dated far ahead loses no ruling" {
  var detector = Detector<Int>.new()
  _ = detector.make_ruling(minute(0), on_appeal(), :block, tomorrow())
  future = minute(60_000)
  expect detector.add(1, appeal, future) == :no_flood
  expect detector.add(2, appeal, minute(1)) fails OutOfOrder { at: minute(1), newest: future }
  detector.expire(minute(60_060))
  expect detector.add(2, appeal, minute(1)) == :blocked(1)
}

test "a blocked comment evicts nothing" {
  var detector = Detector<Int>.new(Settings { capacity: 2, excerpt_bytes: 8 })
  _ = detector.make_ruling(minute(0), on_appeal(), :block, tomorrow(), note: "Mill Street")
  expect detector.rulings(minute(0))[0].note == "Mill Str"
  for n in [1, 2] { expect detector.add(n, unrelated, minute(n)) == :no_flood }
  expect detector.add(3, appeal, minute(3)) == :blocked(1)
  expect detector.size() == 2 and detector.evicted == 0
}

test "a blocked flood stays blocked after it has left the window" {
  var detector = Detector<Int>.new()
  for n in 0..4 { expect detector.add(n + 1, appeal, minute(n)) == :no_flood }
  expect detector.add(5, appeal, minute(4)) == :starts_flood(5)
  expect detector.floods(minute(4)).map(found => found.ruling) == [none]

  example = detector.floods(minute(4))[0].example
  expect detector.make_ruling(minute(5), example.fingerprint, :block, tomorrow(), note: "Library")
    == NewRuling { number: 1, ids: [1, 2, 3, 4, 5] }
  expect detector.add(6, appeal, minute(6)) == :blocked(1)
  expect detector.floods(minute(7)).map(found => found.ids) == [[1, 2, 3, 4, 5]]
  expect detector.floods(minute(7))[0].ruling == Decided { number: 1, decision: :block }

  expect detector.add(7, appeal.upper_ascii(), minute(180)) == :blocked(1)
  expect detector.size() == 5 and detector.floods(minute(180)) == []
  expect detector.rulings(minute(180)) == [
    Ruling {
      number: 1,
      fingerprint: on_appeal(),
      decision: :block,
      reach: 10,
      end: tomorrow(),
      note: "Library",
      count: 2,
      last_at: minute(180),
    },
  ]
}

test "a flood shows the ruling that's in force when it's listed" {
  var detector = Detector<Int>.new()
  for id in 0..5 { _ = detector.add(id, appeal, minute(0)) }
  _ = detector.make_ruling(minute(1), on_appeal(), :allow, minute(10))
  _ = detector.make_ruling(minute(1), on_appeal(0b1), :block, minute(20))
  expect detector.floods(minute(10) - 1us)[0].ruling == Decided { number: 1, decision: :allow }
  expect detector.floods(minute(10))[0].ruling == Decided { number: 2, decision: :block }
  expect detector.floods(minute(20))[0].ruling is none

  detector.withdraw_ruling(2)
  expect detector.floods(minute(10))[0].ruling is none
}
