// How a text is reduced to letters. The rules for quotes are tested in quotes.tests.

import random
import sim
import unicode
import ./letters { fold_slowly }
import ./tests/helpers { every_character, every_character_up_to, last_shortcut, text_of_letters }

pub data Normalized { letters: List<Letter>, length: Size }

fn Normalizer.normalize(edit self, text: Str, quoting: Quoting) -> Normalized {
  length = @read(text, quoting)
  Normalized { letters: copy @letters(), length }
}

pub fn normalize(text: Str, quoting: Quoting) -> Normalized {
  var normalizer = Normalizer.new()
  normalizer.normalize(text, quoting)
}

pub fn own_words(text: Str, quoting: Quoting = :marks) -> Text {
  text_of_letters(normalize(text, quoting).letters)
}

// Random text seldom has matching quotation marks, so these tests build theirs from pieces.
pub type Piece = text(Text) | mark(u8) | letter(u8)

const marks = `"“”„«»「」『』>'`.char_list()
const awkward_letters = "aZßİıΣςǅŉᾳﬁ\u{301}\u{345}한".char_list()

pub fn text_of(pieces: [Piece]) -> Text {
  pieces
    .map(piece => match piece {
      :text(text) => text
      :mark(n) => "{marks[Int(n) % marks.size]}"
      :letter(n) => "{awkward_letters[Int(n) % awkward_letters.size]}"
    })
    .join("")
}

// --- Letters and length ---

test "the length counts typed letters and digits, outside quotes" {
  expect normalize("No, 42 “times over”!", :marks).length == 4
  expect normalize("ﷺ 한글 e\u{301}", :marks).length == 4
}

test "capitalization changes no letter" (pieces: List<Piece>, quoting: Quoting) {
  text = text_of(pieces)
  expect own_words(unicode.upper(text), quoting) == own_words(text, quoting)
  expect own_words(unicode.lower(text), quoting) == own_words(text, quoting)
}

// No property says that a character is drawn blank, so these are listed by hand: the Hangul and
// Khitan fillers, the Braille and hieroglyphic blanks, and the null notehead.
const blanks =
  "\u{115f}\u{1160}\u{3164}\u{ffa0}\u{16fe4}\u{2800}\u{13441}\u{13442}\u{1d159}".char_list()

fn is_unseen(c: Char) -> Bool {
  blanks.has(c)
    or c.is_space()
    or unicode.is_default_ignorable(c)
    or unicode.category(c).label is "Cc" | "Cf"
}

test "no character that a reader can't see adds a letter, or adds to a length" {
  quoting = each(Quoting.all)
  every_character(c => {
    if is_unseen(c) {
      expect normalize("{c}Tha{c}{c}nks “a{c}” {c}", quoting) == normalize("Thanks", quoting)
    }
  })
}

// --- Spacing ---

test "spacing changes nothing, even inside a word" (pieces: List<Piece>, gaps: [u8; 7]) {
  spaces = ["", "", " ", "  ", "\t", "\n", "\r\n", "\u{a0}", "\u{2028}", "\u{3000}"]
  text = text_of(pieces)
  var respaced = ""
  for at, c in text.char_list() {
    respaced.add(spaces[Int(gaps[at % gaps.size]) % spaces.size])
    if not c.is_space() { respaced.push_char(c) }
  }

  expect normalize(respaced, :marks) == normalize(text, :marks)
}

test "where > quotes a line, the only spacing that matters is a line break" (
  pieces: List<Piece>,
  space: u8,
) {
  text = text_of(pieces)
  gap = [" ", "\t", "\r", "\u{a0}"][space % 4]
  respaced = text.char_list().map(c => if c.is_space() and c != '\n' { "" } else { "{gap}{c}" })
  expect normalize(respaced.join(""), :marks_and_lines) == normalize(text, :marks_and_lines)
}

test "a space changes nothing beside any unseen character before a line's >" {
  every_character(c => if is_unseen(c) {
    unspaced = normalize("{c}>a\n{c}>b\nc", :marks_and_lines)
    for start in [" {c}", "{c} "] {
      expect normalize("{start}>a\n{start}>b\nc", :marks_and_lines) == unspaced
    }
  })
}

// --- Against a plain version ---

pub fn partner(chars: [Char], opener: Char) -> Size? {
  var open: List<Char> = [opener]
  for at, c in chars {
    if closers(open[open.size - 1]) is some(ends) and ends.contains("{c}") {
      _ = open.pop()
    } else if c == opener or opener == '“' and c == '„' {
      open.push(c)
    }

    if open.is_empty() { return at }
    if open.size > 8 { break }
  }

  none
}

fn mismatched_closer(chars: [Char], opener: Char) -> Size? {
  next = try chars.find_where(c => `"“”„`.contains("{c}"))
  if `“„"`.contains("{opener}") and `"”`.contains("{chars[next]}") { next } else { none }
}

fn plain_normalize(text: Str) -> Normalized {
  chars = text.char_list()
  var kept = List<Letter>(), length: Size = 0, at: Size = 0
  while at < chars.size {
    c = chars[at]
    at += 1
    spelled = fold_slowly(c)
    kept.extend(spelled)
    if not spelled.is_empty() {
      length += 1
    } else if closers(c) is some(ends) {
      rest = chars[at..]
      end = partner(rest, c) else rest.find_where(other => ends.contains("{other}"))
      if (end else mismatched_closer(rest, c)) is some(gap) { at += gap + 1 }
    }
  }

  Normalized { letters: kept, length }
}

// Each character has a block to itself, so that none of its neighbors decides which way it's read.
test "each character is read as a plain version reads it" {
  set_time_limit(120s)
  every_character_up_to(last_shortcut, c => {
    expect normalize("{c}", :marks) == plain_normalize("{c}")
  })
}

test "a character or a quote that crosses the end of a block is read as a plain version reads it" {
  odd = each(
    "é",
    "’",
    "中",
    "한",
    "😂",
    "𝐟",
    "ß",
    "ﷺﷺ",
    `"a"`,
    "“a’b”",
    "“„a”b”",
    "„a“",
    "»a«",
    "「あ」",
    "“",
    `„a’b"`,
    `"a”`,
  )
  for before in 58..=66 {
    for after in [0, 1, 2, 3, 61, 62, 63, 64, 65, 66, 67] {
      text = "{"x".repeat(before)}{odd}{"Y".repeat(after)}"
      expect normalize(text, :marks) == plain_normalize(text)
    }
  }
}

test "every order of up to five marks is read as a plain version reads it" {
  var texts: List<Text> = ["a"]
  for letter in "bcdef".chars {
    texts = texts.flat_map(text => `"“”„«»`.char_list().map(mark => "{text}{mark}{letter}"))
    for text in texts { expect normalize(text, :marks) == plain_normalize(text) }
  }
}

// In these, searches for a partner keep crossing the paths of earlier ones.
test "long runs of marks that nest in each other are read as a plain version reads them" (
  seed: u64,
) {
  var rng = random.new(seed), text = ""
  pieces = List.filled_by(1 + rng.below(4), _ => {
    List.filled_by(1 + rng.below(6), _ => ['“', '„', '”'][rng.below(3)])
  })

  for n in 0..60 {
    for mark in pieces[rng.below(pieces.size)] { text.add("{mark}{"{n}".repeat(rng.below(2))}") }
    expect normalize(text, :marks) == plain_normalize(text)
  }
}

test "generated text is read as a plain version reads it" (pieces: List<Piece>) {
  text = text_of(pieces)
  expect normalize(text, :marks) == plain_normalize(text)
}

test "long text is read as a plain version reads it, however much of it is ASCII" (seed: u64) {
  var rng = random.new(seed), text = ""
  odd = marks + awkward_letters + "’–…жأが中，😂𝐟ﷺ".char_list()
  odd_share = [0.0, 0.01, 0.1, 0.9][rng.below(4)]
  for _ in 0..rng.below(400) {
    text.push_char(
      if rng.chance(odd_share) { odd[rng.below(odd.size)] } else { Char(u8(rng.below(128))) }
    )
  }

  expect normalize(text, :marks) == plain_normalize(text)
}

// --- Using a normalizer again ---

test "a normalizer isn't affected by the texts that it read before" (texts: List<List<Piece>>) {
  var normalizer = Normalizer.new()
  for pieces in texts {
    expect normalizer.normalize(text_of(pieces), :marks) == plain_normalize(text_of(pieces))
  }
}

test "a normalizer lets go of the room that a huge text took, and keeps that of any other" {
  size = each(1000, 2 * max_spare_letters)
  text = "x".repeat(size)
  var normalizer = Normalizer.new()
  expect normalizer.read(text, :marks) == size
  normalizer.clear()

  allocated = sim.bytes_allocated(() => { expect normalizer.read(text, :marks) == size })
  expect (allocated >= size) == (size > max_spare_letters)
}
