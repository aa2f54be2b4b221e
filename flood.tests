// The detector's verdicts and listings. The folder tests/ has a file each for fingerprints,
// quoting, rulings, changing the window and emptying, and compares the detector with a plain model.

import ./tests/helpers { altered, appeal, minute, other_paragraph, paragraph, unrelated }

// --- Starting and joining a flood ---

test "the fifth altered copy starts a flood, and later ones join it" {
  var detector = Detector<Int>.new()
  for n in 0..4 {
    expect detector.add(n, altered(paragraph, n), minute(n)) == :no_flood
  }

  expect detector.add(100, other_paragraph, minute(4)) == :no_flood
  expect detector.add(4, altered(paragraph, 4), minute(4)) == :starts_flood(5)
  expect detector.add(5, altered(paragraph, 5), minute(5)) == :joins_flood(6)
  expect detector.neighbors(fingerprint(other_paragraph), minute(5))
    == [Neighbor { id: 100, distance: 0 }]
}

test "a steady campaign starts a flood again at each copy, even under one id" {
  var detector = Detector<Int>.new()
  for n in [0, 13, 26, 39] { expect detector.add(7, appeal, minute(n)) == :no_flood }
  for n in [52, 65, 78] {
    expect detector.add(7, appeal, minute(n)) == :starts_flood(5)
  }

  listed = detector.floods(minute(78))
  expect listed.map(found => found.ids) == [[7, 7, 7, 7, 7]]
  expect listed[0].first_at == minute(26) and listed[0].last_at == minute(78)
}

// --- Listing floods ---

test "floods are listed largest first, and then oldest first" {
  var detector = Detector<Int>.new()
  for n in 0..10 {
    _ = detector.add(n + 1, if 1 <= n <= 5 { appeal } else { unrelated }, minute(n))
  }

  listed = detector.floods(minute(9))
  expect listed.map(found => found.ids) == [[1, 7, 8, 9, 10], [2, 3, 4, 5, 6]]
  expect listed.map(found => found.example.id) == [1, 2]

  expect detector.add(11, appeal, minute(10)) == :joins_flood(6)
  expect detector.floods(minute(10)).map(found => found.ids)
    == [[2, 3, 4, 5, 6, 11], [1, 7, 8, 9, 10]]
}

test "a flood's example is the text that the others were made from" {
  var detector = Detector<Int>.new()
  for n in 0..20 {
    _ = detector.add(n, if n == 12 { paragraph } else { altered(paragraph, n) }, minute(n))
  }

  example = Comment {
    id: 12,
    at: minute(12),
    fingerprint: fingerprint(paragraph),
    excerpt: paragraph,
  }

  ids = List.filled_by(20, n => n)
  expect detector.floods(minute(20))
    == [Flood { example, ids, first_at: minute(0), last_at: minute(19) }]

  // The flood shrinks as it expires, and takes a new example.
  expect detector.floods(minute(74)).map(flood => flood.ids) == [[15, 16, 17, 18, 19]]
  expect detector.floods(minute(74))[0].example.id >= 15
  expect detector.floods(minute(75)).is_empty()
}

test "an excerpt is the start of a comment as it was written, even if that's all quote" {
  var detector = Detector<Int>.new(Settings { excerpt_bytes: 13 })
  text = "\"{unrelated}\" {appeal}"
  for n in 0..4 { expect detector.add(n + 1, text, minute(n)) == :no_flood }
  expect detector.add(5, text, minute(4)) == :starts_flood(5)
  example = detector.floods(minute(4))[0].example
  expect example.fingerprint == fingerprint(appeal) and example.excerpt == `"I have lived`
}

test "an excerpt stops short of a character that doesn't fit" {
  var detector = Detector<Int>.new(Settings { min_flood_size: 2, excerpt_bytes: 5 })
  for n in 0..2 { _ = detector.add(n, "Ça été dit. {paragraph}", minute(0)) }
  expect detector.floods(minute(0))[0].example.excerpt == "Ça "
}

test "a flood size that can never be reached lists nothing" {
  var detector = Detector<Int>.new(Settings { min_flood_size: Int.max_value() })
  for n in 0..2 { expect detector.add(n, paragraph, minute(0)) == :no_flood }
  expect detector.floods(minute(0)).is_empty()
}

// --- Short comments ---

test "short comments never warn, however they're padded" {
  text = each(
    "",
    "Great article, thanks!",
    "x".repeat(59),
    "n o ! ".repeat(29),
    "“{paragraph}” Exactly.",
    "> {paragraph.replace("\n", "\n> ")}\nExactly.",
    "ﷺ".repeat(59),
  )

  var detector = Detector<Int>.new(Settings { quoting: :marks_and_lines })
  for n in 0..10 { expect detector.add(n, text, minute(0)) == :too_short }
  expect detector.size() == 0
}

test "a comment of exactly the minimum length counts" {
  var detector = Detector<Text>.new(Settings { min_length: 5, min_flood_size: 2 })
  expect detector.add("first", "Hello", minute(0)) == :no_flood
  expect detector.add("second", "HEL LO!", minute(0)) == :starts_flood(2)
}

test "a short comment is ignored, however early or late it's dated" {
  var detector = Detector<Int>.new()
  expect detector.add(1, appeal, minute(10)) == :no_flood
  expect detector.add(2, "Thanks!", minute(5)) == :too_short
  expect detector.add(3, "Thanks!", minute(100_000)) == :too_short
  expect detector.add(4, appeal, minute(11)) == :no_flood
  expect detector.size() == 2
}

// --- Expiry and eviction ---

test "a comment expires exactly when it's as old as the window" {
  var detector = Detector<Int>.new(Settings { min_flood_size: 2 })
  _ = detector.add(0, paragraph, minute(0))
  expect detector.neighbors(fingerprint(paragraph), minute(60) - 1us).size == 1
  expect detector.neighbors(fingerprint(paragraph), minute(60)).is_empty()
  expect detector.add(1, paragraph, minute(60)) == :no_flood
  expect detector.add(2, paragraph, minute(120) - 1us) == :starts_flood(2)
}

// Fingerprints are chosen directly here, so that the test decides which comments are close.
fn Detector.add_fingerprint(edit self, take id: Id, fingerprint: u64, at: Moment) -> Verdict {
  @admit(Posted { id, at }, fingerprint, "")
}

test "an expired comment doesn't link two others" {
  var detector = Detector<Text>.new(Settings { max_distance: 2, min_flood_size: 3 })
  _ = detector.add_fingerprint("link", 0b0000, minute(0))
  _ = detector.add_fingerprint("left", 0b1100, minute(30))
  expect detector.add_fingerprint("right", 0b0011, minute(30)) == :starts_flood(3)
  expect detector.add_fingerprint("left again", 0b1100, minute(60)) == :no_flood
  expect detector.floods(minute(60)).is_empty()
}

test "a full detector evicts its oldest comment, and says so" {
  var detector = Detector<Int>.new(Settings { capacity: 3 })
  for n in 0..10 { expect detector.add(n, paragraph, minute(0)) == :no_flood }
  expect detector.neighbors(fingerprint(paragraph), minute(0)).map(found => found.id) == [7, 8, 9]
  expect detector.size() == 3 and detector.evicted == 7
}

// --- Wrong dates ---

test "a date far in the future puts later comments out of order, until it's expired" {
  var detector = Detector<Int>.new()
  future = minute(1_000_000_000)
  _ = detector.add(0, paragraph, future)
  expect detector.add(1, paragraph, minute(1)) fails OutOfOrder { at: minute(1), newest: future }
  expect detector.size() == 1

  detector.expire(future + 1h)
  expect detector.add(1, paragraph, minute(1)) == :no_flood
}

test "a site can carry on after a wrong time, as README.md says" {
  start = Moment.epoch()
  var detector = Detector<Int>.new()
  expect detector.add(0, appeal, start + 10s) == :no_flood

  // The clock steps back.
  now = start + 9s
  expect detector.add(1, appeal, now) fails OutOfOrder { at: now, newest: start + 10s }
  verdict = detector.add(1, appeal, now) catch late { detector.add(1, appeal, late.newest) }
  expect verdict == :no_flood and detector.size() == 2

  // It jumps a day ahead for one comment.
  expect detector.add(2, appeal, start + 24h) == :no_flood and detector.size() == 1
  expect detector.add(3, appeal, start + 11s) fails OutOfOrder {
    at: start + 11s,
    newest: start + 24h,
  }

  detector.clear()
  expect detector.add(3, appeal, start + 11s) == :no_flood and detector.size() == 1
}

// --- Extreme inputs ---

type Call =
  | add(Text, Moment)
  | add_copy(u8, Moment)
  | expire(Moment)
  | clear
  | change_window(Moment, WindowLength)
  | look(Moment)
  | rule(Moment, u8, Decision, Moment, Text, BitDistance?)
  | withdraw(Int)

// The claims are about calls that return, so this looks for one that doesn't.
test "no settings, texts or times make a call panic" (settings: Settings, calls: List<Call>) {
  var detector = Detector<Int>.new(settings)
  for id, call in calls {
    match call {
      :add(text, at) => _ = detector.add(id, text, at) catch _ { :too_short }
      :add_copy(n, at) => _ = detector.add(id, altered(paragraph, n), at) catch _ { :too_short }
      :expire(now) => detector.expire(now)
      :clear => detector.clear()
      :change_window(now, length) => detector.change_window(now, length)
      :rule(now, flipped, decision, end, note, reach) => {
        on = fingerprint(paragraph) ^ u64(flipped)
        made = detector.make_ruling(now, on, decision, end, note, reach) catch _ { continue }
        expect made.ids.size <= detector.size()
      }
      :withdraw(number) => detector.withdraw_ruling(number)
      :look(now) => {
        expect detector.rulings(now).size <= settings.max_rulings
        expect detector.floods(now).sum(flood => flood.ids.size) <= detector.size()
        expect detector.neighbors(fingerprint(paragraph), now).size <= detector.size()
      }
    }

    expect detector.size() <= settings.capacity
  }
}

test "the longest window holds a flood from the first moment to the last" {
  var detector =
    Detector<Int>.new(Settings { window: Duration.from_ms(Int.max_value()), min_flood_size: 2 })
  (first, last) = (Moment.from_ms(-560_000_000_000_000), Moment.from_ms(560_000_000_000_000))
  expect detector.add(0, paragraph, first) == :no_flood
  expect detector.add(1, paragraph, last) == :starts_flood(2)
  expect detector.floods(each(first, last)).map(flood => flood.ids) == [[0, 1]]
}
