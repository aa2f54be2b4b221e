// What quoting does to a comment's fingerprint and verdict.

import flood { Detector, Quoting, Settings, fingerprint }
import ./helpers { appeal, minute, other_paragraph, paragraph, unrelated }

// --- Quotes within quotes ---

test "readers who quote a passage with a quote inside it don't start a flood" {
  (open, close) = each(("“", "”"), ("„", "“"), ("«", "»"), ("「", "」"))
  quote = "{open}They call it {open}modernizing{close}. {paragraph}{close}"
  var detector = Detector<Int>.new()
  for n, reply in ["Exactly.", "Rubbish!", "Says who?", "Well put.", "I'll be there."] {
    expect detector.add(n, "{quote} {reply}", minute(n)) == :too_short
  }

  expect fingerprint("{quote} {other_paragraph} {quote}") == fingerprint(other_paragraph)
}

test "readers whose “…” holds a „…” start no flood, and aren't blocked with what they quote" {
  var detector = Detector<Int>.new(Settings { quoting: each(Quoting.all) })
  if each(false, true) {
    _ = detector.make_ruling(minute(0), fingerprint(appeal), :block, minute(100))
  }

  text = "“The mayor said „no” again. {appeal}” Rubbish!"
  for n in 0..5 { expect detector.add(n, text, minute(0)) == :too_short }
}

test "within “…”, a „ opens an inner quote, and a mark closes only the innermost" {
  text = each(
    "“The mayor said „no” again. {appeal}” {unrelated}",
    "“a „b“ c “d” {appeal}” {unrelated}",
    "“a „b „c” d” {appeal}” {unrelated}",
    "“a „b“ c” {unrelated} „d”",
  )

  expect fingerprint(text, each(Quoting.all)) == fingerprint(unrelated)
}

test "a “ with no partner ends at its first ”, and other marks hold no quote of another kind" {
  (text, own) = each(
    ("“a „b” P", "P"),
    ("„a“ P “b”", "P"),
    ("„a“ P ”b”", "P"),
    ("»a« P »b«", "P"),
    ("„Er schrieb “P” gestern“", "P gestern"),
    ("»Er schrieb «P» gestern«", "P"),
  )

  expect fingerprint(text.replace("P", appeal), each(Quoting.all))
    == fingerprint(own.replace("P", appeal))
}

// --- Marks that don't match ---

test "readers who close a quote with another kind of mark don't start a flood" {
  (open, close) = each(("„", `"`), ("“", `"`), (`"`, "”"))
  var detector = Detector<Int>.new()
  for n in 0..5 {
    expect detector.add(n, "{open}{appeal}{close} Exactly.", minute(0)) == :too_short
  }
}

test "copies between two quotes whose marks don't match start a flood" {
  text = `„Ja" ` + appeal + ` „Nein"`
  var detector = Detector<Int>.new()
  for n in 0..4 { expect detector.add(n, text, minute(0)) == :no_flood }
  expect detector.add(4, text, minute(0)) == :starts_flood(5)
  expect fingerprint(text) == fingerprint(appeal)
}

test "a mark that's never closed by its own kind goes by the next double mark" {
  (text, own) = each(
    (`“He said "no" to us” P`, "P"),
    ("“First. “Second.” P “Third”", "P"),
    (`My 32" screen broke. “Buy another” P`, "My 32 screen broke. P"),
    ("“Never closed. P", "Never closed. P"),
    (`“Never closed "one" P`, "one P"),
    (`„Ja" sagt er „Nein“ P`, "P"),
    ("‘Yes’ P", "Yes P"),
    (`”Ja" P`, "Ja P"),
  )

  expect fingerprint(text.replace("P", appeal), each(Quoting.all))
    == fingerprint(own.replace("P", appeal))
}

// --- Lines that begin with > ---

test "before a line's >, a byte order mark counts as a space" {
  start = each("\u{feff}", " \u{feff}", "\u{feff} \u{feff}")
  text = each("{start}> {appeal}\n{unrelated}", "{unrelated}\n{start}> {appeal}")
  expect fingerprint(text, :marks_and_lines) == fingerprint(unrelated)
}

test "a > quotes no line after a dash, and none at all by default" {
  both = fingerprint("{appeal} {unrelated}")
  expect fingerprint("- > {appeal}\n{unrelated}", :marks_and_lines) == both
  expect fingerprint("\u{feff}> {appeal}\n{unrelated}") == both
}
