// Makes the same random calls on the detector and on a plain model, and compares every answer.

import flood { BitDistance, Comment, Decision, Detector, Settings, WindowLength }
import random { Rng }
import ./plain_detector { PlainDetector }

// It takes a few dozen close copies for the detector to keep them apart from its tables.
fn roomy_settings() -> Settings { Settings { window: 140s, capacity: 130, min_length: 30 } }

fn any_settings(edit rng: Rng) -> Settings {
  Settings {
    window: (1 + rng.below(30)) * 1s,
    capacity: 1 + rng.below(30),
    max_distance: rng.below(16),
    min_length: 30,
    min_flood_size: 2 + rng.below(4),
  }
}

test "the detector agrees with a plain list" (seed: u64) {
  var rng = random.new(seed)
  settings = any_settings(edit rng)
  expect_agreement(settings, any_calls(edit rng, 80, 0.6, []))
}

test "the detector agrees with a plain list when it has room for large floods" {
  set_time_limit(120s)
  var rng = random.new(each(1..=3))
  expect_agreement(roomy_settings(), any_calls(edit rng, 260, 0.05, []))
}

test "the detector agrees with a plain list as rulings are made and withdrawn" (seed: u64) {
  var rng = random.new(seed)
  settings = Settings { ..any_settings(edit rng), max_rulings: 1 + rng.below(4) }
  expect_agreement(settings, any_calls(edit rng, 80, 0.3, [:moderation]))
}

test "the detector agrees with a plain list as its window keeps changing" (seed: u64) {
  var rng = random.new(seed)
  settings = any_settings(edit rng)
  windows = List.filled_by(5, _ => any_settings(edit rng).window)
  var events: List<Event> = [:new_window(windows)]
  if rng.chance(0.5) { events.insert(0, :moderation) }
  expect_agreement(settings, any_calls(edit rng, 80, 0.3, events))
}

test "the detector agrees with a plain list as its window changes during large floods" {
  set_time_limit(120s)
  var rng = random.new(each(1..=3))
  calls = any_calls(edit rng, 260, 0.05, [:new_window([110s, 140s, 200s])])
  expect_agreement(roomy_settings(), calls)
}

test "the detector agrees with a plain list as it's emptied and its clock is set back" (seed: u64) {
  var rng = random.new(seed)
  settings = any_settings(edit rng)
  expect_agreement(settings, any_calls(edit rng, 80, 0.3, [:moderation, :clock_set_back]))
}

// The comments are short enough for each excerpt to be the whole text.
type Call =
  | add(Comment<Int>)
  | add_short(Int, Text, Moment)
  | expire(Moment)
  | clear
  | change_window(Moment, WindowLength)
  | make_ruling(Proposal)

  // This counts back from the next ruling's number, which is itself unknown to the detector.
  | withdraw_recent(Int)

  // This asks for the rulings, the floods and a fingerprint's neighbors.
  | look(u64, Moment)

data Proposal { now: Moment, on: u64, decision: Decision, end: Moment, reach: BitDistance? }

// --- Comparing the answers ---

fn expect_agreement(settings: Settings, calls: [Call]) {
  var detector = Detector<Int>.new(settings), model = PlainDetector.new(settings)
  for call in calls {
    expect_same_answer(edit detector, edit model, call)
    expect detector.size() == model.size()
    expect detector.evicted == model.evicted
    expect detector.settings == model.settings
  }
}

fn expect_same_answer(edit detector: Detector<Int>, edit model: PlainDetector, call: Call) {
  match call {
    :add(comment) =>
      expect detector.add(comment.id, comment.excerpt, comment.at) == model.add(comment)
    :add_short(id, text, at) => expect detector.add(id, text, at) == :too_short
    :expire(now) => {
      detector.expire(now)
      model.expire(now)
    }
    :clear => {
      detector.clear()
      model.clear()
    }
    :change_window(now, window) => {
      detector.change_window(now, window)
      model.change_window(now, window)
    }
    :make_ruling(proposal) => expect_same_ruling(edit detector, edit model, proposal)
    :withdraw_recent(back) => {
      number = model.next_ruling_number() - back
      detector.withdraw_ruling(number)
      model.withdraw_ruling(number)
    }
    :look(fingerprint, now) => {
      for at in [Moment.epoch(), now] { expect detector.rulings(at) == model.rulings(at) }
      expect detector.neighbors(fingerprint, now) == model.neighbors(fingerprint, now)
      expect detector.floods(now) == model.floods(now)
    }
  }
}

fn expect_same_ruling(edit detector: Detector<Int>, edit model: PlainDetector, proposal: Proposal) {
  Proposal { now, on, decision, end, reach } = proposal
  note = "Made at {now}"
  expected = model.make_ruling(now, on, decision, end, note, reach) catch refusal {
    expect detector.make_ruling(now, on, decision, end, note, reach) fails refusal
    return
  }

  expect detector.make_ruling(now, on, decision, end, note, reach) == expected
}

// --- Drawing the calls ---

// What may happen at a site between its comments. A new window is one of those that are given.
type Event = moderation | new_window(List<WindowLength>) | clock_set_back

// Each step has a chance of each event, then usually a comment, and then a look. `drift` is the
// chance that the comment's text changes, so that chains form in which only the neighbors are
// close.
fn any_calls(edit rng: Rng, steps: Int, drift: F64, events: [Event]) -> List<Call> {
  var texts = List.filled_by(3, _ => List.filled_by(60, _ => u8('a' + rng.below(26))))
  var calls = List<Call>(), now = Moment.epoch()
  for id in 0..steps {
    now += rng.below(3) * 1s
    edit letters = texts[rng.below(3)]
    if rng.chance(drift) { letters[rng.below(60)] = u8('a' + rng.below(26)) }
    text = letters.utf8_lossy()
    fingerprint = flood.fingerprint(text)
    for event in events {
      if event.any_call(edit rng, edit now, fingerprint) is some(call) { calls.push(call) }
    }

    calls.push(match rng.below(10) {
      0 => :add_short(id, text.first_bytes(29), now)
      1 => :expire(now)
      else => :add(Comment { id, at: now, fingerprint, excerpt: text })
    })

    calls.push(:look(fingerprint, now + rng.below(10) * 1s))
  }

  calls
}

// Returns none if the event doesn't happen this time.
fn Event.any_call(self, edit rng: Rng, edit now: Moment, fingerprint: u64) -> Call? {
  match self {
    :moderation if rng.chance(0.3) => any_moderation(edit rng, now, fingerprint)
    :new_window(windows) if rng.chance(0.15) => {
      window = windows[rng.below(windows.size)]

      // The change may be dated before the newest comment.
      :change_window(if rng.chance(0.5) { now } else { now - rng.below(20) * 1s }, window)
    }
    :clock_set_back if rng.chance(0.05) => {
      now -= rng.below(60) * 1s
      :clear
    }
    else => none
  }
}

// Withdraws a ruling, or tries to make one on or near `fingerprint`.
fn any_moderation(edit rng: Rng, now: Moment, fingerprint: u64) -> Call {
  if rng.chance(0.2) { return :withdraw_recent(rng.below(5)) }

  :make_ruling(Proposal {
    now,
    on: fingerprint ^ u64(rng.below(4)),
    reach: if rng.chance(0.5) { none } else { rng.below(40) },
    decision: if rng.chance(0.5) { :block } else { :allow },
    end: now + (rng.below(25) - 2) * 1s,
  })
}
