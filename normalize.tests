import random { Rng }
import sim
import unicode
import ./letters { fold_slowly }
import ./tests/helpers { every_character, every_character_up_to, last_shortcut, text_of_letters }

data Normalized { letters: List<Letter>, length: Size }

fn Normalizer.normalize(edit self, text: Str, quoting: Quoting) -> Normalized {
  length = @read(text, quoting)
  Normalized { letters: copy @letters(), length }
}

fn normalize(text: Str, quoting: Quoting) -> Normalized {
  var normalizer = Normalizer.new()
  normalizer.normalize(text, quoting)
}

fn own_words(text: Str, quoting: Quoting = :marks) -> Text {
  text_of_letters(normalize(text, quoting).letters)
}

test own_words {
  `He said "vote no", but why?`  => "hesaidbutwhy"
  `"a" b "c" d`                  => "bd"
  "a “b” c „d“ e „f” g ”h” i"    => "acegi"
  "a «b» c »d« e »f» g"          => "aceg"
  "a「b『c』d」e『f』"           => "ae"
  `a “b "c" d” e`                => "ae"
  "a “b\n\nc” d"                 => "ad"
  "a “b “c” d” e “f”"            => "ae"
  "a “b\n\n“c” d “e “f” g” h"    => "adh"
  "a “b „c“ d” e"                => "ae"
  `a "b "c" d" e`                => "ace"
  `a „b" c “d" e`                => "ade"
  `a „b „c" d`                   => "abd"
  `a «b" c`                      => "abc"
  `a ”b" c`                      => "abc"
  `a 5" nail ”b” c`              => "a5bc"
  "don't, it’s 'fine'"           => "dontitsfine"
  `a 5" nail, “quoted” and kept` => "a5nailandkept"
  "“never closed «but» this is"  => "neverclosedthisis"
  "> only a sign\nhere"          => "onlyasignhere"
  ""                             => ""
}

test "a site can have lines that begin with > count as quoted" {
  text = "> one\r\n \u{a0}>> two \"\nmine > yours\n“three”\n>"
  expect own_words(text, :marks_and_lines) == "mineyours"
}

test "a mark in such a line has no say in where another quote ends" {
  expect own_words("“one\n> two ” „\nthree\" mine", :marks_and_lines) == "mine"
  expect own_words("„mine\n> two \"\nalso", :marks_and_lines) == "minealso"
}

test "the length counts typed letters and digits, outside quotes" {
  expect normalize("No, 42 “times over”!", :marks).length == 4
  expect normalize("ﷺ 한글 e\u{301}", :marks).length == 4
}

// Random text seldom has matching quotation marks, so these tests build theirs from pieces.
type Piece = text(Text) | mark(u8) | letter(u8)

const marks = `"“”„«»「」『』>'`.char_list()
const awkward_letters = "aZßİıΣςǅŉᾳﬁ\u{301}\u{345}한".char_list()

fn text_of(pieces: [Piece]) -> Text {
  pieces
    .map(piece => match piece {
      :text(text) => text
      :mark(n) => "{marks[Int(n) % marks.size]}"
      :letter(n) => "{awkward_letters[Int(n) % awkward_letters.size]}"
    })
    .join("")
}

test "capitalization changes no letter" (pieces: List<Piece>, quoting: Quoting) {
  text = text_of(pieces)
  expect own_words(unicode.upper(text), quoting) == own_words(text, quoting)
  expect own_words(unicode.lower(text), quoting) == own_words(text, quoting)
}

test "spacing changes nothing, even inside a word" (pieces: List<Piece>, gaps: [u8; 7]) {
  spaces = ["", "", " ", "  ", "\t", "\n", "\r\n", "\u{a0}", "\u{2028}", "\u{3000}"]
  text = text_of(pieces)
  var respaced = ""
  for at, c in text.char_list() {
    respaced.add(spaces[Int(gaps[at % gaps.size]) % spaces.size])
    if not c.is_space() { respaced.push_char(c) }
  }

  expect normalize(respaced, :marks) == normalize(text, :marks)
}

// No property says that a character is drawn blank, so these are listed by hand: the Hangul and
// Khitan fillers, the Braille and hieroglyphic blanks, and the null notehead.
const blanks =
  "\u{115f}\u{1160}\u{3164}\u{ffa0}\u{16fe4}\u{2800}\u{13441}\u{13442}\u{1d159}".char_list()

fn is_unseen(c: Char) -> Bool {
  blanks.has(c)
    or c.is_space()
    or unicode.is_default_ignorable(c)
    or unicode.category(c).label is "Cc" | "Cf"
}

test "no character that a reader can't see adds a letter, or adds to a length" {
  quoting = each(Quoting.all)
  every_character(c => {
    if is_unseen(c) {
      expect normalize("{c}Tha{c}{c}nks “a{c}” {c}", quoting) == normalize("Thanks", quoting)
    }
  })
}

test "what's quoted has no effect" (quoted: List<Piece>, own: List<Piece>) {
  var quote = text_of(quoted).replace("”", "")
  reply = text_of(own)

  // A mark in the reply may pair up with a “ or „ in the quote, and so make a longer one.
  if partner("{quote}”{reply}".char_list(), '“') is some(end) and end > quote.char_count() {
    quote = quote.replace("“", "").replace("„", "")
  }

  expect normalize("“{quote}”{reply}", :marks) == normalize(reply, :marks)

  line = text_of(quoted).replace("\n", "")
  expect normalize("> {line}\n{reply}", :marks_and_lines) == normalize(reply, :marks_and_lines)
}

// Writes a quote between one of `pairs` of marks, with quotes inside it up to `depth` in all.
fn any_quote(edit rng: Rng, pairs: [Text], depth: Int) -> Text {
  pair = pairs[rng.below(pairs.size)].char_list()
  var quote = "{pair[0]}"
  for _ in 0..rng.below(5) {
    quote.add(
      if depth > 1 and rng.chance(0.5) {
        any_quote(edit rng, pairs, depth - 1)
      } else {
        "it’s theirs, ".repeat(rng.below(7))
      }
    )
  }

  "{quote}{pair[1]}"
}

// This knows which words are the author's because it wrote them, and not by reading the marks.
test "just the author's words are kept, whatever the quotes around them quote" (seed: u64) {
  var rng = random.new(seed), text = "", own = ""
  pairs: List<Text> = [["“”", "„“", "„”"][rng.below(3)], "«»", "「」", "『』"]
  for n in 0..1 + rng.below(4) {
    text.add("{any_quote(edit rng, pairs[..1 + rng.below(4)], 8)} mine {n} ")
    own.add("mine{n}")
  }

  expect own_words(text, each(Quoting.all)) == own
}

// Writes a quote that goes exactly `depth` deep. Within a „, a “ can only close.
fn mixed_quote(edit rng: Rng, opener: Char, depth: Int) -> Text {
  theirs = ["", "theirs", `"it’s" «all» theirs, `.repeat(4)]
  var quote = "{opener}{theirs[rng.below(3)]}"
  count = if depth > 1 { 1 + rng.below(3) } else { 0 }
  deepest = rng.below(max(count, 1))
  for n in 0..count {
    inner = if rng.chance(0.3) { '„' } else { opener }
    quote.add(mixed_quote(edit rng, inner, if n == deepest { depth - 1 } else { 1 }))
    quote.add(theirs[rng.below(3)])
  }

  if opener == '„' and rng.chance(0.5) { "{quote}“" } else { "{quote}”" }
}

test "so are they when a “ holds quotes of both kinds, up to eight deep" (seed: u64) {
  var rng = random.new(seed), text = "", own = ""
  for n in 0..1 + rng.below(4) {
    opener = if rng.chance(0.8) { '“' } else { '„' }
    depth = 1 + rng.below(8)
    text.add("{mixed_quote(edit rng, opener, depth)} mine {n} ")
    own.add("mine{n}")
  }

  expect normalize(text, each(Quoting.all)) == normalize(own, :marks)
}

// Each opening mark, with the closing marks of its own.
const kinds: List<(Text, Text)> = [
  (`"`, `"`),
  ("“", "”"),
  ("„", "“”"),
  ("”", "”"),
  ("«", "»"),
  ("»", "«»"),
  ("「", "」"),
]

// The comment is written from its end, so that it's known which marks come after each quote.
test "so are they when readers close their quotes with whichever mark is at hand" (seed: u64) {
  var rng = random.new(seed), text = "", own = ""
  for n in 0..1 + rng.below(6) {
    (opener, own_closers) = kinds[rng.below(kinds.size)]
    var ends = own_closers.char_list()
    if `"“„`.contains(opener) and not ends.any(end => text.contains("{end}")) {
      ends.extend(['"', '”'])
    }

    quoted = "it’s 『theirs』 – ‘all’ €5… ".repeat(rng.below(5))
    text = "{opener}{quoted}{ends[rng.below(ends.size)]} mine {n} {text}"
    own = "mine{n}{own}"
  }

  expect normalize(text, each(Quoting.all)) == normalize(own, :marks)
}

test "quotes that are never closed don't take quadratic time" {
  expect normalize("“a«b「c".repeat(50_000), :marks).length == 150_000
}

test "nor do opening marks that outnumber the closing ones" {
  expect normalize("“a“b”c".repeat(50_000), :marks).length == 50_000
}

test "nor do marks that look for a closing mark of another kind" {
  (piece, length) = each((`„a"b`, 1), (`“a"b`, 1), (`“a“b"c`, 2), ("„a’", 1))
  expect normalize(piece.repeat(50_000), :marks).length == 50_000 * length
}

// To the search from an earlier “, each of these “ closes a „, so that search never gets too deep.
test "nor do marks whose inner quotes leave them with no partner" {
  piece = each("“a„b„c”d", "“a„b„c„e”“a„b”d")
  expect normalize(piece.repeat(50_000), :marks).length == 50_000
}

test "marks are paired eight deep, and a deeper quote ends at its first closing mark" {
  expect own_words("{"「a".repeat(8)}{"b」".repeat(8)}c") == "c"
  expect own_words("{"「a".repeat(9)}{"b」".repeat(9)}c") == "bbbbbbbbc"
}

test "that's eight in all, of both kinds" {
  high = each(1..8)
  expect own_words("{"“a".repeat(high)}{"„a".repeat(8 - high)}{"b”".repeat(8)}c") == "c"
  expect own_words("{"“a".repeat(high)}{"„a".repeat(9 - high)}{"b”".repeat(9)}c") == "bbbbc"
}

test "where > quotes a line, only line breaks matter" (pieces: List<Piece>, space: u8) {
  text = text_of(pieces)
  gap = [" ", "\t", "\r", "\u{a0}"][space % 4]
  respaced = text.char_list().map(c => if c.is_space() and c != '\n' { "" } else { "{gap}{c}" })
  expect normalize(respaced.join(""), :marks_and_lines) == normalize(text, :marks_and_lines)
}

test "nor does a space matter beside any unseen character before the >" {
  every_character(c => if is_unseen(c) {
    unspaced = normalize("{c}>a\n{c}>b\nc", :marks_and_lines)
    for start in [" {c}", "{c} "] {
      expect normalize("{start}>a\n{start}>b\nc", :marks_and_lines) == unspaced
    }
  })
}

test "just the author's lines are kept, however each line is indented" (seed: u64) {
  var rng = random.new(seed), text = "", own = ""
  indents = " \t\r\u{a0}\u{2028}\u{feff}\u{feff}".char_list()
  for n in 0..1 + rng.below(6) {
    for _ in 0..rng.below(5) { text.push_char(indents[rng.below(indents.size)]) }
    if rng.chance(0.5) {
      text.add("> theirs\n")
    } else {
      text.add("{["", "- >", "\u{200b}>"][rng.below(3)]}mine > {n}\n")
      own.add("mine{n}")
    }
  }

  expect normalize(text, :marks_and_lines) == normalize(own, :marks)
}

fn partner(chars: [Char], opener: Char) -> Size? {
  var open: List<Char> = [opener]
  for at, c in chars {
    if closers(open[open.size - 1]) is some(ends) and ends.contains("{c}") {
      _ = open.pop()
    } else if c == opener or opener == '“' and c == '„' {
      open.push(c)
    }

    if open.is_empty() { return at }
    if open.size > 8 { break }
  }

  none
}

fn mismatched_closer(chars: [Char], opener: Char) -> Size? {
  next = try chars.find_where(c => `"“”„`.contains("{c}"))
  if `“„"`.contains("{opener}") and `"”`.contains("{chars[next]}") { next } else { none }
}

fn plain_normalize(text: Str) -> Normalized {
  chars = text.char_list()
  var kept = List<Letter>(), length: Size = 0, at: Size = 0
  while at < chars.size {
    c = chars[at]
    at += 1
    spelled = fold_slowly(c)
    kept.extend(spelled)
    if not spelled.is_empty() {
      length += 1
    } else if closers(c) is some(ends) {
      rest = chars[at..]
      end = partner(rest, c) else rest.find_where(other => ends.contains("{other}"))
      if (end else mismatched_closer(rest, c)) is some(gap) { at += gap + 1 }
    }
  }

  Normalized { letters: kept, length }
}

// Each character has a block to itself, so that none of its neighbors decides which way it's read.
test "each character is read as a plain version reads it" {
  set_time_limit(120s)
  every_character_up_to(last_shortcut, c => {
    expect normalize("{c}", :marks) == plain_normalize("{c}")
  })
}

test "so is a character or a quote that crosses the end of a block" {
  odd = each(
    "é",
    "’",
    "中",
    "한",
    "😂",
    "𝐟",
    "ß",
    "ﷺﷺ",
    `"a"`,
    "“a’b”",
    "“„a”b”",
    "„a“",
    "»a«",
    "「あ」",
    "“",
    `„a’b"`,
    `"a”`,
  )
  for before in 58..=66 {
    for after in [0, 1, 2, 3, 61, 62, 63, 64, 65, 66, 67] {
      text = "{"x".repeat(before)}{odd}{"Y".repeat(after)}"
      expect normalize(text, :marks) == plain_normalize(text)
    }
  }
}

test "so is every order of up to five marks" {
  var texts: List<Text> = ["a"]
  for letter in "bcdef".chars {
    texts = texts.flat_map(text => `"“”„«»`.char_list().map(mark => "{text}{mark}{letter}"))
    for text in texts { expect normalize(text, :marks) == plain_normalize(text) }
  }
}

// In these, searches for a partner keep crossing the paths of earlier ones.
test "so are long runs of the marks that nest in each other" (seed: u64) {
  var rng = random.new(seed), text = ""
  pieces = List.filled_by(1 + rng.below(4), _ => {
    List.filled_by(1 + rng.below(6), _ => ['“', '„', '”'][rng.below(3)])
  })

  for n in 0..60 {
    for mark in pieces[rng.below(pieces.size)] { text.add("{mark}{"{n}".repeat(rng.below(2))}") }
    expect normalize(text, :marks) == plain_normalize(text)
  }
}

test "so is generated text" (pieces: List<Piece>) {
  text = text_of(pieces)
  expect normalize(text, :marks) == plain_normalize(text)
}

test "so is long text, whether it's all ASCII or hardly any" (seed: u64) {
  var rng = random.new(seed), text = ""
  odd = marks + awkward_letters + "’–…жأが中，😂𝐟ﷺ".char_list()
  odd_share = [0.0, 0.01, 0.1, 0.9][rng.below(4)]
  for _ in 0..rng.below(400) {
    text.push_char(
      if rng.chance(odd_share) { odd[rng.below(odd.size)] } else { Char(u8(rng.below(128))) }
    )
  }

  expect normalize(text, :marks) == plain_normalize(text)
}

test "a normalizer isn't affected by the texts that it read before" (texts: List<List<Piece>>) {
  var normalizer = Normalizer.new()
  for pieces in texts {
    expect normalizer.normalize(text_of(pieces), :marks) == plain_normalize(text_of(pieces))
  }
}

test "it lets go of the room that a huge text took, and keeps that of any other" {
  size = each(1000, 2 * max_spare_letters)
  text = "x".repeat(size)
  var normalizer = Normalizer.new()
  expect normalizer.read(text, :marks) == size
  normalizer.clear()

  allocated = sim.bytes_allocated(() => { expect normalizer.read(text, :marks) == size })
  expect (allocated >= size) == (size > max_spare_letters)
}
