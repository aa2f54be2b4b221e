// Finds where each of a text's quotes ends, as quotes.stet defines that. Together, the searches
// take time in proportion to the text's size, whatever marks it has.

part proofs/quote_search

import ./offsets { char_at, chars_from, point_at }
import ./quotes {
  Quote, closes, first_double_mark, is_double_mark, max_nesting, mismatched_quote,
  opens_inner_low_quote, past_quote, quote_begun_by,
}

// Returns the marks that can end a quote which begins with `opener`. Single quotation marks are
// left out, since they can't be told from apostrophes without looking at the spacing.
pub table closers(opener: Char) -> Str? {
  '"'  => "\""
  '“'  => "”"
  '„'  => "“”"
  '”'  => "”"
  '«'  => "»"
  '»'  => "«»"
  '「' => "」"
  '『' => "』"
  else => none
}

// What the searches through one text have ruled out. Searching there again would take quadratic
// time.
pub type QuoteSearch {
  // The opening marks that have no closing mark in the rest of the text.
  never_closed: List<Char> = [],

  // Where an earlier “ looked for a partner, and found none.
  dead_ends: Trail = Trail {},
}

// Whether all that's been ruled out is true of `text`, from `at` on.
pub spec fn QuoteSearch.is_valid_from(self, text: [u8], at: Int) -> Bool {
  (every mark in @never_closed { is_never_closed(text, at, Int(mark)) })
    and are_dead_ends(@dead_ends, text, at)
}

pub fn QuoteSearch.new() -> QuoteSearch { QuoteSearch {} }

// Returns the offset just past the end of the quote that `opener` begins, or none if that mark
// quotes nothing. The search starts at `from`, and a text's quotes have to be taken in order.
pub inline fn QuoteSearch.find_end(edit self, text: Str, from: Size, opener: Char) -> Size? {
  proved require @is_valid_from(text, from)
  claim @is_valid_from(text, result else from)

  spec rest = chars_from(text, from)
  claim if result is some(end) { from < end <= text.size }
  claim past_quote(rest, quote_begun_by(Int(opener), rest)) == chars_from(text, result else from)

  if not @never_closed.has(opener) {
    found = end_at_partner(text, from, opener, edit @dead_ends)
      else end_at_first_closer(text, from, opener)
    if found is some(end) { return end }
    @never_closed.push(opener)
  }

  proof unclosed_quote_never_ends(text, from, Quote { opener: Int(opener), nests: true })
  end_of_mismatched_quote(text, from, opener)
}

// Returns the offset just past an opening mark's partner, passing over any inner quotes. `depth`
// and `inner_low_quotes` count the open ones, as they do in a Quote.
//
// The limit on nesting isn't enough for a text such as “„„” “„„” …, where each “ could search to
// the end, taking the later ones to close a „. So a search gives up at a „ that an earlier one came
// to with the same quotes open. That one failed, or else reading would have gone on past there.
fn end_at_partner(text: Str, from: Size, opener: Char, edit dead_ends: Trail) -> Size? {
  proved require are_dead_ends(dead_ends, text, from)
  claim are_dead_ends(dead_ends, text, result else from)

  spec quote = Quote { opener: Int(opener), nests: true }
  claim is_end_of(quote, result, text, from)

  marks = closing_marks(opener)
  var at = from, depth = 1, inner_low_quotes = 0
  while at < text.size and depth <= max_nesting {
    invariant from <= at
      and 0 <= inner_low_quotes < depth
      and (inner_low_quotes == 0 or opener == '“')
    invariant is_on_trail(dead_ends, text, from, quote, at)
    invariant goes_on(text, from, quote, at, Quote { ..quote, depth, inner_low_quotes })

    proof closers_are_right(opener, marks, text)
    spec start = at
    at = next_possible_mark(text, at, marks)
    proof other_bytes_are_passed_over(text, start, at, Quote { ..quote, depth, inner_low_quotes })
    if at == text.size { break }

    (c, size) = char_at(text, at)
    proof quoted_character_is_read(text, at, Quote { ..quote, depth, inner_low_quotes })
    at += size
    if is_among(c, marks) or inner_low_quotes > 0 and c == '“' {
      if depth == 1 { return at }
      depth -= 1
      if inner_low_quotes > 0 { inner_low_quotes -= 1 }
    } else if c == opener {
      depth += 1
    } else if opener == '“' and c == '„' {
      if not dead_ends.visit(place_of(at - size), state_of(depth, inner_low_quotes)) { return none }
      depth += 1
      inner_low_quotes += 1
    }
  }

  none
}

// Returns the offset just past the first mark that can close `opener`.
fn end_at_first_closer(text: Str, from: Size, opener: Char) -> Size? {
  spec quote = Quote { opener: Int(opener), nests: false }
  claim is_end_of(quote, result, text, from)
  claim if result is none { is_never_closed(text, from, Int(opener)) }

  marks = closing_marks(opener)
  var at = from
  while at < text.size {
    invariant from <= at and goes_on(text, from, quote, at, quote)
    invariant every done in from..at { not closes_at(text, done, Int(opener)) }

    proof closers_are_right(opener, marks, text)
    spec start = at
    at = next_possible_mark(text, at, marks)
    proof other_bytes_are_passed_over(text, start, at, quote)
    if at == text.size { break }

    (c, size) = char_at(text, at)
    proof quoted_character_is_read(text, at, quote)
    at += size
    if is_among(c, marks) { return at }
  }

  none
}

// Whether `found` is the offset just past a quote's end, or is none because it has no end.
spec fn is_end_of(quote: Quote, found: Size?, text: [u8], from: Int) -> Bool {
  rest = chars_from(text, from)
  (found is not none) == quote.ends_in(rest)
    and if found is some(end) {
      from < end <= text.size and past_quote(rest, quote) == chars_from(text, end)
    }
}

// Returns the offset just past the end of a quote whose opening mark has no closing mark of its own
// after it, or none if that mark quotes nothing.
fn end_of_mismatched_quote(text: Str, from: Size, opener: Char) -> Size? {
  spec rest = chars_from(text, from)
  claim if result is some(end) { from < end <= text.size }
  claim past_quote(rest, mismatched_quote(Int(opener), rest)) == chars_from(text, result else from)

  if opener is not '“' | '„' | '"' { return none }

  // This stops at the next mark that could start such a search, so no two of them overlap.
  for at in from..text.size {
    invariant has_no_double_mark(text, from, at)  // So a mark that's found is the next one.

    if text[at] is not '"' | 0xe2 { continue }  // Each double mark begins with one of these.
    (c, size) = char_at(text, at)
    proof first_double_mark_is_found(text, from, at)
    if c is '"' | '”' { return at + size }
    if c is '“' | '„' { return none }
  }

  proof first_double_mark_is_found(text, from, max(from, text.size))
  none
}

inline fn closing_marks(opener: Char) -> Str {
  closers(opener) else panic("the mark opens a quote")
}

// Skips to the next byte that could begin a mark, or to the end of the text. All the marks that
// matter within a quote begin with the same byte as its closing `marks`.
inline fn next_possible_mark(text: Str, at: Size, marks: Str) -> Size {
  at + text.bytes[at..].find_or_end(marks[0])
}

inline fn is_among(c: Char, marks: Str) -> Bool {
  claim result == utf8_chars(marks).has(Int(c))

  marks.chars.has(c)
}

// Where the searches for a “'s partner have been. Each „ has a place, and the word at that place
// has a bit for each state in which a search has come to it.
type Trail { words: List<u64> = [] }

// A „ takes three bytes, so no two share a place.
inline fn place_of(at: Size) -> Size { at / 3 }

// A state is a depth and a count of inner low quotes, each of which has `max_nesting` values. They
// just fill a word, so a higher limit would need wider ones.
const state_count = max_nesting * max_nesting

claim state_count <= 64

inline fn state_of(depth: Int, inner_low_quotes: Int) -> Int {
  require 0 <= inner_low_quotes < depth <= max_nesting

  (depth - 1) * max_nesting + inner_low_quotes
}

spec fn Trail.has(self, place: Int, state: Int) -> Bool {
  opaque

  @words.get(place) is some(word) and has_bit(word, state)
}

// Notes a visit, and returns whether it's the first to that place in that state.
inline fn Trail.visit(edit self, place: Size, state: Int) -> Bool {
  require 0 <= state < state_count

  claim result == not (old self).has(place, state)
  claim every p: Int {
    every s: Int {
      @has(p, s) == ((old self).has(p, s) or p == place and s == state)
    }
  }

  @words.grow_to(place + 1, 0)
  word = @words[place]
  @words[place] = word | (u64(1) << state)
  ((word >> state) & 1) == 0
}
