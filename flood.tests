import unicode
import ./tests/helpers { appeal, minute, unrelated }

const paragraph = """
  The council's plan to close the Mill Street library is a disgrace. Hundreds of families rely on it
  every week, and the savings would not even pay for the consultants who recommended it. Write to
  your councillor before Thursday's vote and tell them that we will remember this at the election.
  """

const other_paragraph = """
  I have cycled over that bridge every morning for eleven years, and the new lane is the first thing
  that has ever made me feel safe there. Drivers lose perhaps a minute, and my children can finally
  ride to school beside me. Credit where it is due, for once, to the highways department.
  """

// The nth copy has another word changed, and its own signature.
fn altered(text: Str, n: Int) -> Text {
  var words = text.words().map(word => "{word}")
  words[n * 7 % words.size] = "really"
  "{words.join(" ")} #{n}"
}

test "capitalization, spacing and quotes leave a fingerprint as it was" {
  variant = each(
    unicode.upper(paragraph),
    paragraph.replace(" ", ""),
    paragraph.replace("e", " e\n\t"),
    "“{other_paragraph}” {paragraph}",
  )

  expect fingerprint(variant) == fingerprint(paragraph)
}

test "readers who quote a passage with a quote inside it don't start a flood" {
  (open, close) = each(("“", "”"), ("„", "“"), ("«", "»"), ("「", "」"))
  quote = "{open}They call it {open}modernizing{close}. {paragraph}{close}"
  var detector = Detector<Int>.new()
  for n, reply in ["Exactly.", "Rubbish!", "Says who?", "Well put.", "I'll be there."] {
    expect detector.add(n, "{quote} {reply}", minute(n)) == :too_short
  }

  expect fingerprint("{quote} {other_paragraph} {quote}") == fingerprint(other_paragraph)
}

test "nor do readers who close a quote with another kind of mark" {
  (open, close) = each(("„", `"`), ("“", `"`), (`"`, "”"))
  var detector = Detector<Int>.new()
  for n in 0..5 {
    expect detector.add(n, "{open}{appeal}{close} Exactly.", minute(0)) == :too_short
  }
}

test "copies between two such quotes do start one" {
  text = `„Ja" ` + appeal + ` „Nein"`
  var detector = Detector<Int>.new()
  for n in 0..4 { expect detector.add(n, text, minute(0)) == :no_flood }
  expect detector.add(4, text, minute(0)) == :starts_flood(5)
  expect fingerprint(text) == fingerprint(appeal)
}

test "a mark that's never closed by its own kind goes by the next double mark" {
  (text, own) = each(
    (`“He said "no" to us” P`, "P"),
    ("“First. “Second.” P “Third”", "P"),
    (`My 32" screen broke. “Buy another” P`, "My 32 screen broke. P"),
    ("“Never closed. P", "Never closed. P"),
    (`“Never closed "one" P`, "one P"),
    (`„Ja" sagt er „Nein“ P`, "P"),
    ("‘Yes’ P", "Yes P"),
    (`”Ja" P`, "Ja P"),
  )

  expect fingerprint(text.replace("P", appeal), each(Quoting.all))
    == fingerprint(own.replace("P", appeal))
}

test "readers whose “…” holds a „…” start no flood, and aren't blocked with what they quote" {
  var detector = Detector<Int>.new(Settings { quoting: each(Quoting.all) })
  if each(false, true) {
    _ = detector.make_ruling(minute(0), fingerprint(appeal), :block, minute(100))
  }

  text = "“The mayor said „no” again. {appeal}” Rubbish!"
  for n in 0..5 { expect detector.add(n, text, minute(0)) == :too_short }
}

test "within “…”, a „ opens an inner quote, and a mark closes only the innermost" {
  text = each(
    "“The mayor said „no” again. {appeal}” {unrelated}",
    "“a „b“ c “d” {appeal}” {unrelated}",
    "“a „b „c” d” {appeal}” {unrelated}",
    "“a „b“ c” {unrelated} „d”",
  )

  expect fingerprint(text, each(Quoting.all)) == fingerprint(unrelated)
}

test "a “ with no partner ends at its first ”, and other marks hold no quote of another kind" {
  (text, own) = each(
    ("“a „b” P", "P"),
    ("„a“ P “b”", "P"),
    ("„a“ P ”b”", "P"),
    ("»a« P »b«", "P"),
    ("„Er schrieb “P” gestern“", "P gestern"),
    ("»Er schrieb «P» gestern«", "P"),
  )

  expect fingerprint(text.replace("P", appeal), each(Quoting.all))
    == fingerprint(own.replace("P", appeal))
}

test "before a line's >, a byte order mark counts as a space" {
  start = each("\u{feff}", " \u{feff}", "\u{feff} \u{feff}")
  text = each("{start}> {appeal}\n{unrelated}", "{unrelated}\n{start}> {appeal}")
  expect fingerprint(text, :marks_and_lines) == fingerprint(unrelated)
}

test "a dash there doesn't, and by default no such line is a quote" {
  both = fingerprint("{appeal} {unrelated}")
  expect fingerprint("- > {appeal}\n{unrelated}", :marks_and_lines) == both
  expect fingerprint("\u{feff}> {appeal}\n{unrelated}") == both
}

test "a light edit moves a fingerprint a little, and other words move it a lot" {
  expect distance(fingerprint(altered(paragraph, each(0..10))), fingerprint(paragraph)) <= 10
  expect distance(fingerprint(other_paragraph), fingerprint(paragraph)) >= 20
}

test "padding a copy with a repeated word doesn't hide it" {
  expect distance(fingerprint(paragraph + " ha".repeat(1000)), fingerprint(paragraph)) <= 10
}

test "the fifth altered copy starts a flood, and later ones join it" {
  var detector = Detector<Int>.new()
  for n in 0..4 {
    expect detector.add(n, altered(paragraph, n), minute(n)) == :no_flood
  }

  expect detector.add(100, other_paragraph, minute(4)) == :no_flood
  expect detector.add(4, altered(paragraph, 4), minute(4)) == :starts_flood(5)
  expect detector.add(5, altered(paragraph, 5), minute(5)) == :joins_flood(6)
  expect detector.neighbors(fingerprint(other_paragraph), minute(5))
    == [Neighbor { id: 100, distance: 0 }]
}

test "short comments never warn, however they're padded" {
  text = each(
    "",
    "Great article, thanks!",
    "x".repeat(59),
    "n o ! ".repeat(29),
    "“{paragraph}” Exactly.",
    "> {paragraph.replace("\n", "\n> ")}\nExactly.",
    "ﷺ".repeat(59),
  )

  var detector = Detector<Int>.new(Settings { quoting: :marks_and_lines })
  for n in 0..10 { expect detector.add(n, text, minute(0)) == :too_short }
  expect detector.size() == 0
}

test "accents outside the Latin alphabet don't make a short comment long, or disguise a copy" {
  (plain, ornate) = each(
    (
      "بسم الله الرحمن الرحيم، السلام عليكم ورحمة الله",
      "بِسْمِ اللَّهِ الرَّحْمَٰنِ الرَّحِيمِ، السَّلَامُ عَلَيْكُمْ وَرَحْمَةُ اللَّهِ",
    ),
    ("המקום ינחם אתכם בתוך שאר אבלי ציון וירושלים", "הַמָּקוֹם יְנַחֵם אֶתְכֶם בְּתוֹךְ שְׁאָר אֲבֵלֵי צִיּוֹן וִירוּשָׁלַיִם"),
    ("مبروك", "مب{"\u{640}".repeat(60)}روك"),
    ("Thanks", "Tha{"\u{489}".repeat(60)}nks"),
  )

  var detector = Detector<Int>.new()
  for n in 0..5 { expect detector.add(n, ornate, minute(n)) == :too_short }
  expect fingerprint(ornate) == fingerprint(plain)
}

test "Polish has one fingerprint and one length, with its accents or without" {
  accented = "Władze chcą zamknąć małą bibliotekę przy ulicy Młyńskiej, co byłoby wielkim błędem."
  plain = "Wladze chca zamknac mala biblioteke przy ulicy Mlynskiej, co byloby wielkim bledem."
  quoting = each(Quoting.all)
  expect fingerprint(accented, quoting) == fingerprint(plain, quoting)

  (min_length, verdict) = each((70, Verdict.no_flood), (71, Verdict.too_short))
  var detector = Detector<Int>.new(Settings { quoting, min_length })
  expect detector.add(0, each(accented, plain), minute(0)) == verdict
}

test "the stroke of ł, ø, đ, ħ and ŧ is an accent" {
  expect fingerprint("ŁÓDŹ Tromsø Đakovo Ħamrun Ŧ ǿ", each(Quoting.all))
    == fingerprint("lodz tromso dakovo hamrun t o")
}

test "blank characters don't get a copy past a block" {
  var detector = Detector<Int>.new(Settings { quoting: each(Quoting.all) })
  _ = detector.make_ruling(minute(0), fingerprint(appeal), :block, minute(100), reach: 0)
  text = appeal.replace(" ", each("\u{13441}", "\u{13442}", "\u{16fe4}"))
  expect detector.add(0, text, minute(0)) == :blocked(1)
}

test "nor do they make a short comment long" {
  var detector = Detector<Int>.new(Settings { quoting: each(Quoting.all) })
  text = "Thanks!" + each("\u{13441}", "\u{13442}", "\u{16fe4}").repeat(60)
  for n in 0..5 { expect detector.add(n, text, minute(0)) == :too_short }
}

test "a comment of exactly the minimum length counts" {
  var detector = Detector<Text>.new(Settings { min_length: 5, min_flood_size: 2 })
  expect detector.add("first", "Hello", minute(0)) == :no_flood
  expect detector.add("second", "HEL LO!", minute(0)) == :starts_flood(2)
}

test "a comment expires exactly when it's as old as the window" {
  var detector = Detector<Int>.new(Settings { min_flood_size: 2 })
  _ = detector.add(0, paragraph, minute(0))
  expect detector.neighbors(fingerprint(paragraph), minute(60) - 1us).size == 1
  expect detector.neighbors(fingerprint(paragraph), minute(60)).is_empty()
  expect detector.add(1, paragraph, minute(60)) == :no_flood
  expect detector.add(2, paragraph, minute(120) - 1us) == :starts_flood(2)
}

test "a full detector evicts its oldest comment, and says so" {
  var detector = Detector<Int>.new(Settings { capacity: 3 })
  for n in 0..10 { expect detector.add(n, paragraph, minute(0)) == :no_flood }
  expect detector.neighbors(fingerprint(paragraph), minute(0)).map(found => found.id) == [7, 8, 9]
  expect detector.size() == 3 and detector.evicted == 7
}

test "a date far in the future blocks comments loudly, until it's expired" {
  var detector = Detector<Int>.new()
  future = minute(1_000_000_000)
  _ = detector.add(0, paragraph, future)
  expect detector.add(1, paragraph, minute(1)) fails OutOfOrder { at: minute(1), newest: future }
  expect detector.size() == 1

  detector.expire(future + 1h)
  expect detector.add(1, paragraph, minute(1)) == :no_flood
}

test "a site can carry on after a wrong time, as README.md says" {
  start = Moment.epoch()
  var detector = Detector<Int>.new()
  expect detector.add(0, appeal, start + 10s) == :no_flood

  // The clock steps back.
  now = start + 9s
  expect detector.add(1, appeal, now) fails OutOfOrder { at: now, newest: start + 10s }
  verdict = detector.add(1, appeal, now) catch late { detector.add(1, appeal, late.newest) }
  expect verdict == :no_flood and detector.size() == 2

  // It jumps a day ahead for one comment.
  expect detector.add(2, appeal, start + 24h) == :no_flood and detector.size() == 1
  expect detector.add(3, appeal, start + 11s) fails OutOfOrder {
    at: start + 11s,
    newest: start + 24h,
  }

  detector.clear()
  expect detector.add(3, appeal, start + 11s) == :no_flood and detector.size() == 1
}

test "a flood's example is the text that the others were made from" {
  var detector = Detector<Int>.new()
  for n in 0..20 {
    _ = detector.add(n, if n == 12 { paragraph } else { altered(paragraph, n) }, minute(n))
  }

  example = Comment {
    id: 12,
    at: minute(12),
    fingerprint: fingerprint(paragraph),
    excerpt: paragraph,
  }

  ids = List.filled_by(20, n => n)
  expect detector.floods(minute(20))
    == [Flood { example, ids, first_at: minute(0), last_at: minute(19) }]

  // The flood shrinks as it expires, and takes a new example.
  expect detector.floods(minute(74)).map(flood => flood.ids) == [[15, 16, 17, 18, 19]]
  expect detector.floods(minute(74))[0].example.id >= 15
  expect detector.floods(minute(75)).is_empty()
}

test "an excerpt stops short of a character that doesn't fit" {
  var detector = Detector<Int>.new(Settings { min_flood_size: 2, excerpt_bytes: 5 })
  for n in 0..2 { _ = detector.add(n, "Ça été dit. {paragraph}", minute(0)) }
  expect detector.floods(minute(0))[0].example.excerpt == "Ça "
}

// Fingerprints are chosen directly here, so that the test decides which comments are close.
fn Detector.add_fingerprint(edit self, take id: Id, fingerprint: u64, at: Moment) -> Verdict {
  @admit(Posted { id, at }, fingerprint, "")
}

test "an expired comment doesn't link two others" {
  var detector = Detector<Text>.new(Settings { max_distance: 2, min_flood_size: 3 })
  _ = detector.add_fingerprint("link", 0b0000, minute(0))
  _ = detector.add_fingerprint("left", 0b1100, minute(30))
  expect detector.add_fingerprint("right", 0b0011, minute(30)) == :starts_flood(3)
  expect detector.add_fingerprint("left again", 0b1100, minute(60)) == :no_flood
  expect detector.floods(minute(60)).is_empty()
}

test "a flood size that can never be reached lists nothing" {
  var detector = Detector<Int>.new(Settings { min_flood_size: Int.max_value() })
  for n in 0..2 { expect detector.add(n, paragraph, minute(0)) == :no_flood }
  expect detector.floods(minute(0)).is_empty()
}

type Call =
  | add(Text, Moment)
  | add_copy(u8, Moment)
  | expire(Moment)
  | clear
  | change_window(Moment, WindowLength)
  | look(Moment)
  | rule(Moment, u8, Decision, Moment, Text, BitDistance?)
  | withdraw(Int)

// The claims are about calls that return, so this looks for one that doesn't.
test "no settings, texts or times make a call panic" (settings: Settings, calls: List<Call>) {
  var detector = Detector<Int>.new(settings)
  for id, call in calls {
    match call {
      :add(text, at) => _ = detector.add(id, text, at) catch _ { :too_short }
      :add_copy(n, at) => _ = detector.add(id, altered(paragraph, n), at) catch _ { :too_short }
      :expire(now) => detector.expire(now)
      :clear => detector.clear()
      :change_window(now, length) => detector.change_window(now, length)
      :rule(now, flipped, decision, end, note, reach) => {
        on = fingerprint(paragraph) ^ u64(flipped)
        made = detector.make_ruling(now, on, decision, end, note, reach) catch _ { continue }
        expect made.ids.size <= detector.size()
      }
      :withdraw(number) => detector.withdraw_ruling(number)
      :look(now) => {
        expect detector.rulings(now).size <= settings.max_rulings
        expect detector.floods(now).sum(flood => flood.ids.size) <= detector.size()
        expect detector.neighbors(fingerprint(paragraph), now).size <= detector.size()
      }
    }

    expect detector.size() <= settings.capacity
  }
}

test "nor does the longest window, from the first moment to the last" {
  var detector =
    Detector<Int>.new(Settings { window: Duration.from_ms(Int.max_value()), min_flood_size: 2 })
  (first, last) = (Moment.from_ms(-560_000_000_000_000), Moment.from_ms(560_000_000_000_000))
  expect detector.add(0, paragraph, first) == :no_flood
  expect detector.add(1, paragraph, last) == :starts_flood(2)
  expect detector.floods(each(first, last)).map(flood => flood.ids) == [[0, 1]]
}

test "fingerprints keep their exact values, since sites save them" {
  expect fingerprint(appeal) == 12911534818085201685
  expect fingerprint(unrelated) == 8006271251883957530
  expect fingerprint("Four") == 0
  expect fingerprint("hahaha") == fingerprint("ha".repeat(500))
  expect fingerprint("Acme™ 🅵 sale") == fingerprint("acmetm sale")
}

test "floods are listed largest first, and then oldest first" {
  var detector = Detector<Int>.new()
  for n in 0..10 {
    _ = detector.add(n + 1, if 1 <= n <= 5 { appeal } else { unrelated }, minute(n))
  }

  listed = detector.floods(minute(9))
  expect listed.map(found => found.ids) == [[1, 7, 8, 9, 10], [2, 3, 4, 5, 6]]
  expect listed.map(found => found.example.id) == [1, 2]

  expect detector.add(11, appeal, minute(10)) == :joins_flood(6)
  expect detector.floods(minute(10)).map(found => found.ids)
    == [[2, 3, 4, 5, 6, 11], [1, 7, 8, 9, 10]]
}

test "a steady campaign starts a flood again at each copy, even under one id" {
  var detector = Detector<Int>.new()
  for n in [0, 13, 26, 39] { expect detector.add(7, appeal, minute(n)) == :no_flood }
  for n in [52, 65, 78] {
    expect detector.add(7, appeal, minute(n)) == :starts_flood(5)
  }

  listed = detector.floods(minute(78))
  expect listed.map(found => found.ids) == [[7, 7, 7, 7, 7]]
  expect listed[0].first_at == minute(26) and listed[0].last_at == minute(78)
}

test "a short comment is ignored, however early or late it's dated" {
  var detector = Detector<Int>.new()
  expect detector.add(1, appeal, minute(10)) == :no_flood
  expect detector.add(2, "Thanks!", minute(5)) == :too_short
  expect detector.add(3, "Thanks!", minute(100_000)) == :too_short
  expect detector.add(4, appeal, minute(11)) == :no_flood
  expect detector.size() == 2
}

test "a ruling covers a copy that has spam in quotes, but not one in look-alike letters" {
  var detector = Detector<Int>.new()
  _ = detector.make_ruling(minute(0), fingerprint(appeal), :allow, minute(100), reach: 0)
  expect detector.add(1, "{appeal} \"Cheap pills here\"", minute(1)) == :allowed(1)

  disguised = appeal.replace("o", "\u{43e}")
  expect distance(fingerprint(disguised), fingerprint(appeal)) == 19
  expect detector.add(2, disguised, minute(2)) == :no_flood
}

test "an excerpt is the start of a comment as it was written, even if that's all quote" {
  var detector = Detector<Int>.new(Settings { excerpt_bytes: 13 })
  text = "\"{unrelated}\" {appeal}"
  for n in 0..4 { expect detector.add(n + 1, text, minute(n)) == :no_flood }
  expect detector.add(5, text, minute(4)) == :starts_flood(5)
  example = detector.floods(minute(4))[0].example
  expect example.fingerprint == fingerprint(appeal) and example.excerpt == `"I have lived`
}

test "an emptied detector keeps the window that it was changed to" {
  var detector = Detector<Int>.new()
  detector.change_window(minute(0), 360m)
  detector.clear()
  for n in 0..4 {
    expect detector.add(n + 1, appeal, minute(80 * n)) == :no_flood
  }

  expect detector.add(5, appeal, minute(320)) == :starts_flood(5)
  expect detector.floods(minute(359)).size == 1 and detector.floods(minute(360)) == []
}
