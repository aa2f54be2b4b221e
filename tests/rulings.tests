// Moderators' rulings, as a program that imports the package sees them.

import flood { Detector, NewRuling, Ruling, Settings }

const appeal =
  "The plan to close the Mill Street library is a disgrace. Write to your councillor today."

const unrelated = "I have lived by the harbour for thirty years and never seen the water so high in the month of May."

fn minute(n: Int) -> Moment { Moment.epoch() + n * 1m }

fn tomorrow() -> Moment { minute(1440) }

// The appeal's fingerprint, with some bits flipped.
fn on_appeal(flipped: u64 = 0) -> u64 { flood.fingerprint(appeal) ^ flipped }

fn on_unrelated() -> u64 { flood.fingerprint(unrelated) }

fn numbers(detector: Detector<Int>, now: Moment) -> List<Int> {
  detector.rulings(now).map(ruling => ruling.number)
}

test "a ruling is listed as it was made, until its end" {
  var detector = Detector<Int>.new(Settings { max_distance: 7 })
  _ = detector.make_ruling(minute(0), on_appeal(), :block, minute(10))
  _ = detector.make_ruling(minute(0), 5, :allow, minute(20), note: "A form letter", reach: 0)
  first = Ruling {
    number: 1,
    fingerprint: on_appeal(),
    decision: :block,
    reach: 7,
    end: minute(10),
    note: "",
  }

  second = Ruling {
    number: 2,
    fingerprint: 5,
    decision: :allow,
    reach: 0,
    end: minute(20),
    note: "A form letter",
  }

  expect detector.rulings(minute(20)) == []
  expect detector.rulings(minute(10)) == [second]
  expect detector.rulings(each(minute(10) - 1us, minute(-5))) == [first, second]
}

test "a note stops short of a character that doesn't fit" {
  var detector = Detector<Int>.new(Settings { excerpt_bytes: 5 })
  _ = detector.make_ruling(minute(0), 0, :block, tomorrow(), note: "Ça été dit")
  expect detector.rulings(minute(0))[0].note == "Ça "
}

test "a new ruling gives the unexpired comments within its reach, and they stay held" {
  var detector = Detector<Int>.new()
  for id, text in [appeal, unrelated, appeal, unrelated] { _ = detector.add(id, text, minute(id)) }
  expect flood.distance(on_appeal(), on_unrelated()) == 33

  (reach, ids) = each((0, "[2]"), (32, "[2]"), (33, "[1, 2, 3]"), (64, "[1, 2, 3]"))
  made = detector.make_ruling(minute(60), on_appeal(), :block, tomorrow(), reach: reach)
  expect made.number == 1 and "{made.ids}" == ids
  expect detector.size() == 4
}

test "a number is never used again, and withdrawing an unknown one does nothing" {
  var detector = Detector<Int>.new()
  for on in [u64(1), 2, 1] { _ = detector.make_ruling(minute(0), on, :block, tomorrow()) }
  detector.withdraw_ruling(each(-1, 0, 1, 4))
  expect numbers(detector, minute(0)) == [2, 3]

  detector.withdraw_ruling(3)
  expect detector.make_ruling(minute(0), 1, :block, tomorrow()) == NewRuling { number: 4, ids: [] }
  expect numbers(detector, minute(0)) == [2, 4]
}

test "a refused ruling forgets nothing, replaces nothing and uses no number" {
  var detector = Detector<Int>.new()
  _ = detector.make_ruling(minute(0), 1, :block, minute(10))
  _ = detector.make_ruling(minute(0), 2, :block, tomorrow())
  expect detector.make_ruling(minute(20), 2, :allow, minute(each(19, 20))) fails :already_ended
  expect numbers(detector, minute(0)) == [1, 2]
  expect detector.make_ruling(minute(0), 3, :block, tomorrow()).number == 3
}

test "a thousand rulings may be in force, and withdrawing one makes room" {
  var detector = Detector<Int>.new()
  for on in 0..1000 {
    _ = detector.make_ruling(minute(0), u64(on), :block, tomorrow())
  }

  expect detector.make_ruling(minute(0), 1000, :block, tomorrow()) fails :too_many_rulings
  detector.withdraw_ruling(500)
  expect detector.make_ruling(minute(0), 1000, :block, tomorrow()).number == 1001
}
