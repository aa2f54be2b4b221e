// Reduces a comment to the letters of its author's own words.

import ./letters { Letter, fold, fold_ascii }

// How a site's readers mark what they quote.
// - `marks`: with quotation marks, such as "…", “…”, „…“, «…» and 「…」.
// - `marks_and_lines`: with those, or by beginning a line with >.
pub type Quoting = marks | marks_and_lines

// `length` counts the typed characters that gave the letters. One character can give several, so
// counting the letters would make a short comment seem long.
pub data Normalized { letters: List<Letter>, length: Size }

pub fn normalize(text: Str, quoting: Quoting) -> Normalized {
  match quoting {
    :marks => outside_marks(text)
    :marks_and_lines => outside_marks(without_quoted_lines(text))
  }
}

fn without_quoted_lines(text: Str) -> Text {
  text.lines().filter(line => not begins_with_quote_sign(line)).join("\n")
}

fn begins_with_quote_sign(line: Str) -> Bool {
  for c in line.chars {
    if not c.is_space() { return c == '>' }
  }

  false
}

// Returns the marks that can end a quote which begins with `opener`. Single quotation marks are
// left out, since they can't be told from apostrophes without looking at the spacing.
table closers(opener: Char) -> Str? {
  '"'  => "\""
  '“'  => "”"
  '„'  => "“”"
  '”'  => "”"
  '«'  => "»"
  '»'  => "«»"
  '「' => "」"
  '『' => "』"
  else => none
}

const ordinary_ascii = ascii_set_where(byte => closers(Char(byte)) is none)

fn outside_marks(text: Str) -> Normalized {
  var kept = List<Letter>(), length: Size = 0, at: Size = 0
  kept.reserve(text.size)

  // Searching again for a closer that isn't there would take quadratic time.
  var never_closed = List<Char>()

  while at < text.size {
    decreases text.size - at

    size_before = kept.size
    if ordinary_ascii.has(text[at]) {
      end = text.bytes.skip(at, ordinary_ascii)
      fold_ascii(text.bytes[at..end], edit kept)
      length += kept.size - size_before
      at = end
      continue
    }

    (c, size) = char_at(text, at)
    at += size
    fold(c, edit kept)
    if kept.size > size_before {
      length += 1
    } else if closers(c) is some(marks) and not never_closed.has(c) {
      if end_of_quote(text, at, marks) is some(end) { at = end } else { never_closed.push(c) }
    }
  }

  Normalized { letters: kept, length }
}

// Returns the offset just past the first of `marks` at or after `from`.
fn end_of_quote(text: Str, from: Size, marks: Str) -> Size? {
  claim if result is some(end) { from < end <= text.size }

  var at = from
  while at < text.size {
    (c, size) = char_at(text, at)
    at += size
    for mark in marks.chars {
      if c == mark { return at }
    }
  }

  none
}

inline fn char_at(text: Str, at: Size) -> (Char, Size) {
  text.bytes.decode_char(at) else panic("the offset is at the start of a character")
}
