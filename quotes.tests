// Which words count as quoted, as the normalizer reads them.

import random { Rng }
import ./normalize { Piece, Quoting, normalize, own_words, partner, text_of }

test own_words {
  `He said "vote no", but why?`  => "hesaidbutwhy"
  `"a" b "c" d`                  => "bd"
  "a “b” c „d“ e „f” g ”h” i"    => "acegi"
  "a «b» c »d« e »f» g"          => "aceg"
  "a「b『c』d」e『f』"           => "ae"
  `a “b "c" d” e`                => "ae"
  "a “b\n\nc” d"                 => "ad"
  "a “b “c” d” e “f”"            => "ae"
  "a “b\n\n“c” d “e “f” g” h"    => "adh"
  "a “b „c“ d” e"                => "ae"
  `a "b "c" d" e`                => "ace"
  `a „b" c “d" e`                => "ade"
  `a „b „c" d`                   => "abd"
  `a «b" c`                      => "abc"
  `a ”b" c`                      => "abc"
  `a 5" nail ”b” c`              => "a5bc"
  "don't, it’s 'fine'"           => "dontitsfine"
  `a 5" nail, “quoted” and kept` => "a5nailandkept"
  "“never closed «but» this is"  => "neverclosedthisis"
  "> only a sign\nhere"          => "onlyasignhere"
  ""                             => ""
}

test "what's quoted has no effect" (quoted: List<Piece>, own: List<Piece>) {
  var quote = text_of(quoted).replace("”", "")
  reply = text_of(own)

  // A mark in the reply may pair up with a “ or „ in the quote, and so make a longer one.
  if partner("{quote}”{reply}".char_list(), '“') is some(end) and end > quote.char_count() {
    quote = quote.replace("“", "").replace("„", "")
  }

  expect normalize("“{quote}”{reply}", :marks) == normalize(reply, :marks)

  line = text_of(quoted).replace("\n", "")
  expect normalize("> {line}\n{reply}", :marks_and_lines) == normalize(reply, :marks_and_lines)
}

// --- Quotes within quotes ---

// Writes a quote between one of `pairs` of marks, with quotes inside it up to `depth` in all.
fn any_quote(edit rng: Rng, pairs: [Text], depth: Int) -> Text {
  pair = pairs[rng.below(pairs.size)].char_list()
  var quote = "{pair[0]}"
  for _ in 0..rng.below(5) {
    quote.add(
      if depth > 1 and rng.chance(0.5) {
        any_quote(edit rng, pairs, depth - 1)
      } else {
        "it’s theirs, ".repeat(rng.below(7))
      }
    )
  }

  "{quote}{pair[1]}"
}

// This knows which words are the author's because it wrote them, and not by reading the marks.
test "just the author's words are kept, whatever the quotes around them quote" (seed: u64) {
  var rng = random.new(seed), text = "", own = ""
  pairs: List<Text> = [["“”", "„“", "„”"][rng.below(3)], "«»", "「」", "『』"]
  for n in 0..1 + rng.below(4) {
    text.add("{any_quote(edit rng, pairs[..1 + rng.below(4)], 8)} mine {n} ")
    own.add("mine{n}")
  }

  expect own_words(text, each(Quoting.all)) == own
}

// Writes a quote that goes exactly `depth` deep. Within a „, a “ can only close.
fn mixed_quote(edit rng: Rng, opener: Char, depth: Int) -> Text {
  theirs = ["", "theirs", `"it’s" «all» theirs, `.repeat(4)]
  var quote = "{opener}{theirs[rng.below(3)]}"
  count = if depth > 1 { 1 + rng.below(3) } else { 0 }
  deepest = rng.below(max(count, 1))
  for n in 0..count {
    inner = if rng.chance(0.3) { '„' } else { opener }
    quote.add(mixed_quote(edit rng, inner, if n == deepest { depth - 1 } else { 1 }))
    quote.add(theirs[rng.below(3)])
  }

  if opener == '„' and rng.chance(0.5) { "{quote}“" } else { "{quote}”" }
}

test "just the author's words are kept when a “ holds “ and „ up to eight deep" (seed: u64) {
  var rng = random.new(seed), text = "", own = ""
  for n in 0..1 + rng.below(4) {
    opener = if rng.chance(0.8) { '“' } else { '„' }
    depth = 1 + rng.below(8)
    text.add("{mixed_quote(edit rng, opener, depth)} mine {n} ")
    own.add("mine{n}")
  }

  expect normalize(text, each(Quoting.all)) == normalize(own, :marks)
}

test "marks are paired eight deep, and a deeper quote ends at its first closing mark" {
  expect own_words("{"「a".repeat(8)}{"b」".repeat(8)}c") == "c"
  expect own_words("{"「a".repeat(9)}{"b」".repeat(9)}c") == "bbbbbbbbc"
}

test "quotes in “ and in „ count together toward the limit of eight deep" {
  high = each(1..8)
  expect own_words("{"“a".repeat(high)}{"„a".repeat(8 - high)}{"b”".repeat(8)}c") == "c"
  expect own_words("{"“a".repeat(high)}{"„a".repeat(9 - high)}{"b”".repeat(9)}c") == "bbbbc"
}

// --- Marks that don't match ---

// Each opening mark, with the closing marks of its own.
const kinds: List<(Text, Text)> = [
  (`"`, `"`),
  ("“", "”"),
  ("„", "“”"),
  ("”", "”"),
  ("«", "»"),
  ("»", "«»"),
  ("「", "」"),
]

// The comment is written from its end, so that it's known which marks come after each quote.
test "just the author's words are kept when quotes close with any mark at hand" (seed: u64) {
  var rng = random.new(seed), text = "", own = ""
  for n in 0..1 + rng.below(6) {
    (opener, own_closers) = kinds[rng.below(kinds.size)]
    var ends = own_closers.char_list()
    if `"“„`.contains(opener) and not ends.any(end => text.contains("{end}")) {
      ends.extend(['"', '”'])
    }

    quoted = "it’s 『theirs』 – ‘all’ €5… ".repeat(rng.below(5))
    text = "{opener}{quoted}{ends[rng.below(ends.size)]} mine {n} {text}"
    own = "mine{n}{own}"
  }

  expect normalize(text, each(Quoting.all)) == normalize(own, :marks)
}

// --- Lines that begin with > ---

test "a site can have lines that begin with > count as quoted" {
  text = "> one\r\n \u{a0}>> two \"\nmine > yours\n“three”\n>"
  expect own_words(text, :marks_and_lines) == "mineyours"
}

test "a mark in a quoted line has no say in where another quote ends" {
  expect own_words("“one\n> two ” „\nthree\" mine", :marks_and_lines) == "mine"
  expect own_words("„mine\n> two \"\nalso", :marks_and_lines) == "minealso"
}

test "just the author's lines are kept, however each line is indented" (seed: u64) {
  var rng = random.new(seed), text = "", own = ""
  indents = " \t\r\u{a0}\u{2028}\u{feff}\u{feff}".char_list()
  for n in 0..1 + rng.below(6) {
    for _ in 0..rng.below(5) { text.push_char(indents[rng.below(indents.size)]) }
    if rng.chance(0.5) {
      text.add("> theirs\n")
    } else {
      text.add("{["", "- >", "\u{200b}>"][rng.below(3)]}mine > {n}\n")
      own.add("mine{n}")
    }
  }

  expect normalize(text, :marks_and_lines) == normalize(own, :marks)
}
