// What changes a comment's fingerprint or its length, and what doesn't. Quotes are in
// quoting.tests.

import flood { Detector, Quoting, Settings, Verdict, distance, fingerprint }
import unicode
import ./helpers { altered, appeal, minute, other_paragraph, paragraph, unrelated }

test "fingerprints keep their exact values, since sites save them" {
  expect fingerprint(appeal) == 12911534818085201685
  expect fingerprint(unrelated) == 8006271251883957530
  expect fingerprint("Four") == 0
  expect fingerprint("hahaha") == fingerprint("ha".repeat(500))
  expect fingerprint("Acme™ 🅵 sale") == fingerprint("acmetm sale")
}

// --- Edits ---

test "capitalization, spacing and quotes leave a fingerprint as it was" {
  variant = each(
    unicode.upper(paragraph),
    paragraph.replace(" ", ""),
    paragraph.replace("e", " e\n\t"),
    "“{other_paragraph}” {paragraph}",
  )

  expect fingerprint(variant) == fingerprint(paragraph)
}

test "a light edit moves a fingerprint a little, and other words move it a lot" {
  expect distance(fingerprint(altered(paragraph, each(0..10))), fingerprint(paragraph)) <= 10
  expect distance(fingerprint(other_paragraph), fingerprint(paragraph)) >= 20
}

test "padding a copy with a repeated word doesn't hide it" {
  expect distance(fingerprint(paragraph + " ha".repeat(1000)), fingerprint(paragraph)) <= 10
}

// --- Accents ---

test "accents outside the Latin alphabet don't make a short comment long, or disguise a copy" {
  (plain, ornate) = each(
    (
      "بسم الله الرحمن الرحيم، السلام عليكم ورحمة الله",
      "بِسْمِ اللَّهِ الرَّحْمَٰنِ الرَّحِيمِ، السَّلَامُ عَلَيْكُمْ وَرَحْمَةُ اللَّهِ",
    ),
    ("המקום ינחם אתכם בתוך שאר אבלי ציון וירושלים", "הַמָּקוֹם יְנַחֵם אֶתְכֶם בְּתוֹךְ שְׁאָר אֲבֵלֵי צִיּוֹן וִירוּשָׁלַיִם"),
    ("مبروك", "مب{"\u{640}".repeat(60)}روك"),
    ("Thanks", "Tha{"\u{489}".repeat(60)}nks"),
  )

  var detector = Detector<Int>.new()
  for n in 0..5 { expect detector.add(n, ornate, minute(n)) == :too_short }
  expect fingerprint(ornate) == fingerprint(plain)
}

test "Polish has one fingerprint and one length, with its accents or without" {
  accented = "Władze chcą zamknąć małą bibliotekę przy ulicy Młyńskiej, co byłoby wielkim błędem."
  plain = "Wladze chca zamknac mala biblioteke przy ulicy Mlynskiej, co byloby wielkim bledem."
  quoting = each(Quoting.all)
  expect fingerprint(accented, quoting) == fingerprint(plain, quoting)

  (min_length, verdict) = each((70, Verdict.no_flood), (71, Verdict.too_short))
  var detector = Detector<Int>.new(Settings { quoting, min_length })
  expect detector.add(0, each(accented, plain), minute(0)) == verdict
}

test "the stroke of ł, ø, đ, ħ and ŧ is an accent" {
  expect fingerprint("ŁÓDŹ Tromsø Đakovo Ħamrun Ŧ ǿ", each(Quoting.all))
    == fingerprint("lodz tromso dakovo hamrun t o")
}

// --- Blank characters ---

test "blank characters don't get a copy past a block" {
  var detector = Detector<Int>.new(Settings { quoting: each(Quoting.all) })
  _ = detector.make_ruling(minute(0), fingerprint(appeal), :block, minute(100), reach: 0)
  text = appeal.replace(" ", each("\u{13441}", "\u{13442}", "\u{16fe4}"))
  expect detector.add(0, text, minute(0)) == :blocked(1)
}

test "blank characters don't make a short comment long" {
  var detector = Detector<Int>.new(Settings { quoting: each(Quoting.all) })
  text = "Thanks!" + each("\u{13441}", "\u{13442}", "\u{16fe4}").repeat(60)
  for n in 0..5 { expect detector.add(n, text, minute(0)) == :too_short }
}
