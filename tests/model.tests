// Compares the detector with plain lists of comments and rulings, which are searched from scratch.

import flood { Decided, Detector, Neighbor, NewRuling, Ruling, Settings, Verdict }
import random { Rng }

data Posted { id: Int, at: Moment, fingerprint: u64 }

fn are_close(a: u64, b: u64, settings: Settings) -> Bool {
  (a ^ b).count_ones() <= settings.max_distance
}

fn retained(history: [Posted], now: Moment, settings: Settings) -> List<Posted> {
  history.last_items(settings.capacity).filter(posted => now < posted.at + settings.window)
}

// Returns the comments that can be reached from `start` by steps between close ones.
fn group_of(start: Posted, comments: [Posted], settings: Settings) -> List<Posted> {
  var group: List<Posted> = [start], done = 0
  while done < group.size {
    for other in comments {
      if are_close(group[done].fingerprint, other.fingerprint, settings) {
        group.push_unique(other)
      }
    }

    done += 1
  }

  group.sorted_by(posted => posted.id)
}

fn plain_floods(comments: [Posted], settings: Settings) -> List<List<Posted>> {
  var floods = List<List<Posted>>()
  for posted in comments {
    if floods.any(group => group.has(posted)) { continue }
    group = group_of(posted, comments, settings)
    if group.size >= settings.min_flood_size { floods.push(group) }
  }

  floods.sorted_by(group => -group.size)
}

// Returns the oldest of the members that disagree with the majority on the fewest bits.
fn plain_example(group: [Posted]) -> Posted {
  var ranked = group.map(posted => (0, posted))
  for bit in 0..64 {
    is_set = 2 * group.count(posted => ((posted.fingerprint >> bit) & 1) == 1) > group.size
    for edit entry in ranked {
      if (((entry.1.fingerprint >> bit) & 1) == 1) != is_set { entry.0 += 1 }
    }
  }

  ranked.sorted_by(((disagreements, posted)) => (disagreements, posted.id))[0].1
}

// The last of `comments` is the new one.
fn plain_verdict(comments: [Posted], settings: Settings) -> Verdict {
  group = group_of(comments[comments.size - 1], comments, settings)
  if group.size < settings.min_flood_size { return :no_flood }
  was_flood = not plain_floods(group[..group.size - 1], settings).is_empty()
  if was_flood { :joins_flood(group.size) } else { :starts_flood(group.size) }
}

// A ruling's number is one more than its position among all that were made. `times` are those of
// the comments that it decided.
data Made { ruling: Ruling, times: List<Moment> = [], is_forgotten: Bool = false }

fn in_force(made: [Made], now: Moment) -> List<Ruling> {
  made
    .filter(entry => not entry.is_forgotten and now < entry.ruling.end)
    .map(entry => Ruling { ..entry.ruling, count: entry.times.size, last_at: entry.times.max() })
}

fn plain_decided(made: [Made], fingerprint: u64, at: Moment) -> Decided? {
  ranked = in_force(made, at)
    .filter(ruling => (ruling.fingerprint ^ fingerprint).count_ones() <= ruling.reach)
    .sorted_by(ruling => ((ruling.fingerprint ^ fingerprint).count_ones(), -ruling.number))
  first = try ranked.first()
  Decided { number: first.number, decision: first.decision }
}

// Withdraws a ruling, or tries to make one on or near `fingerprint`.
fn moderate(
  edit rng: Rng,
  edit detector: Detector<Int>,
  edit made: List<Made>,
  history: [Posted],
  fingerprint: u64,
  now: Moment,
) {
  settings = detector.settings
  if rng.chance(0.2) {
    number = made.size + 1 - rng.below(5)
    detector.withdraw_ruling(number)
    if edit made.get(number - 1) is some(entry) { entry.is_forgotten = true }
    return
  }

  on = fingerprint ^ u64(rng.below(4))
  reach: flood.BitDistance? = if rng.chance(0.5) { none } else { rng.below(40) }
  decision: flood.Decision = if rng.chance(0.5) { :block } else { :allow }
  end = now + (rng.below(25) - 2) * 1s
  ruling = Ruling {
    number: made.size + 1,
    fingerprint: on,
    decision,
    reach: reach else settings.max_distance,
    end,
    note: "Made at {now}",
  }

  var after = made.map(entry => Made {
    ..entry,
    is_forgotten: entry.is_forgotten or entry.ruling.end <= now or entry.ruling.fingerprint == on,
  })

  after.push(Made { ruling })
  if end <= now {
    expect detector.make_ruling(now, on, decision, end, ruling.note, reach) fails :already_ended
  } else if in_force(after, now).size > settings.max_rulings {
    expect detector.make_ruling(now, on, decision, end, ruling.note, reach) fails :too_many_rulings
  } else {
    ids = retained(history, now, settings)
      .filter(posted => (posted.fingerprint ^ on).count_ones() <= ruling.reach)
      .map(posted => posted.id)
    expect detector.make_ruling(now, on, decision, end, ruling.note, reach)
      == NewRuling { number: ruling.number, ids }
    made = after
  }
}

// Changes the window, at a time that may be before the newest comment's.
fn change_window(
  edit rng: Rng,
  edit detector: Detector<Int>,
  edit settings: Settings,
  edit history: List<Posted>,
  now: Moment,
  window: flood.WindowLength,
) {
  at = if rng.chance(0.5) { now } else { now - rng.below(20) * 1s }
  history.retain(posted => at < posted.at + settings.window and at < posted.at + window)
  settings.window = window

  evicted = detector.evicted
  detector.change_window(at, window)
  expect detector.settings == settings
  expect detector.size() == history.size and detector.evicted == evicted
}

fn any_settings(edit rng: Rng) -> Settings {
  Settings {
    window: (1 + rng.below(30)) * 1s,
    capacity: 1 + rng.below(30),
    max_distance: rng.below(16),
    min_length: 30,
    min_flood_size: 2 + rng.below(4),
  }
}

test "the detector agrees with a plain list" (seed: u64) {
  var rng = random.new(seed)
  settings = any_settings(edit rng)
  expect_agreement(edit rng, settings, 80, 0.6)
}

// It takes a few dozen close copies for the detector to keep them apart from its tables.
test "so does one with room for large floods" {
  set_time_limit(120s)
  var rng = random.new(each(1..=3))
  expect_agreement(edit rng, Settings { window: 140s, capacity: 130, min_length: 30 }, 260, 0.05)
}

test "so does one whose moderators make and withdraw rulings" (seed: u64) {
  var rng = random.new(seed)
  settings = Settings { ..any_settings(edit rng), max_rulings: 1 + rng.below(4) }
  expect_agreement(edit rng, settings, 80, 0.3, has_rulings: true)
}

test "so does one whose window keeps changing" (seed: u64) {
  var rng = random.new(seed)
  settings = any_settings(edit rng)
  windows = List.filled_by(5, _ => any_settings(edit rng).window)
  has_rulings = rng.chance(0.5)
  expect_agreement(edit rng, settings, 80, 0.3, has_rulings, windows)
}

test "so does one whose window changes during large floods" {
  set_time_limit(120s)
  var rng = random.new(each(1..=3))
  settings = Settings { window: 140s, capacity: 130, min_length: 30 }
  expect_agreement(edit rng, settings, 260, 0.05, windows: [110s, 140s, 200s])
}

test "so does one that's emptied now and then, as its clock is set back" (seed: u64) {
  var rng = random.new(seed)
  settings = any_settings(edit rng)
  expect_agreement(edit rng, settings, 80, 0.3, has_rulings: true, is_cleared: true)
}

// Now and then, the window changes to one of `windows`.
fn expect_agreement(
  edit rng: Rng,
  take settings: Settings,
  steps: Int,
  drift: F64,
  has_rulings: Bool = false,
  windows: [flood.WindowLength] = [],
  is_cleared: Bool = false,
) {
  // The texts drift, so that chains form in which only the neighbors are close.
  var texts = List.filled_by(3, _ => List.filled_by(60, _ => u8('a' + rng.below(26))))
  var detector = Detector<Int>.new(settings), history = List<Posted>(), now = Moment.epoch()
  var made = List<Made>()
  for id in 0..steps {
    now += rng.below(3) * 1s
    edit letters = texts[rng.below(3)]
    if rng.chance(drift) { letters[rng.below(60)] = u8('a' + rng.below(26)) }
    text = letters.utf8_lossy()
    fingerprint = flood.fingerprint(text)
    if has_rulings and rng.chance(0.3) {
      moderate(edit rng, edit detector, edit made, history, fingerprint, now)
    }

    if not windows.is_empty() and rng.chance(0.15) {
      window = windows[rng.below(windows.size)]
      change_window(edit rng, edit detector, edit settings, edit history, now, window)
    }

    if is_cleared and rng.chance(0.05) {
      detector.clear()
      history.clear()
      now -= rng.below(60) * 1s
    }

    match rng.below(10) {
      0 => expect detector.add(id, text.first_bytes(29), now) == :too_short
      1 => {
        detector.expire(now)
        history = retained(history, now, settings)
      }
      _ if plain_decided(made, fingerprint, now) is some(Decided { number, decision }) => {
        before = (detector.size(), detector.evicted)
        expect detector.add(id, text, now)
          == if decision is :block { :blocked(number) } else { :allowed(number) }
        expect (detector.size(), detector.evicted) == before
        made[number - 1].times.push(now)
      }
      else => {
        history.push(Posted { id, at: now, fingerprint })
        history = retained(history, now, settings)
        expect detector.add(id, text, now) == plain_verdict(history, settings)
        expect detector.size() == history.size
      }
    }

    later = now + rng.below(10) * 1s
    for at in [Moment.epoch(), later] { expect detector.rulings(at) == in_force(made, at) }
    live = retained(history, later, settings)
    expect detector.neighbors(fingerprint, later)
      == live
        .filter(posted => are_close(posted.fingerprint, fingerprint, settings))
        .map(posted => Neighbor {
          id: posted.id,
          distance: (posted.fingerprint ^ fingerprint).count_ones(),
        })

    floods = detector.floods(later)
    expected = plain_floods(live, settings)
    expect floods.map(found => found.ids) == expected.map(group => group.map(posted => posted.id))
    for at, found in floods {
      example = found.example
      expect plain_example(expected[at])
        == Posted { id: example.id, at: example.at, fingerprint: example.fingerprint }
      expect found.ruling == plain_decided(made, example.fingerprint, later)
      expect flood.fingerprint(example.excerpt) == example.fingerprint
      expect found.first_at == expected[at][0].at and found.last_at == expected[at].last()?.at
    }
  }
}
