// Why a search that skips bytes, and gives up where others have failed, still finds a quote's end.

part of quote_search

spec fn closes_at(text: [u8], at: Int, opener: Int) -> Bool {
  point_at(text, at) is some(c) and closes(opener, c)
}

spec fn is_mark_at(text: [u8], at: Int, opener: Int) -> Bool {
  point_at(text, at) is some(c)
    and (c == opener or closes(opener, c) or opens_inner_low_quote(opener, c))
}

// Whether reading on from `at`, inside `now`, comes to the same as from `from`, inside `quote`.
spec fn goes_on(text: [u8], from: Int, quote: Quote, at: Int, now: Quote?) -> Bool {
  (all, rest) = (chars_from(text, from), chars_from(text, at))
  past_quote(all, quote) == past_quote(rest, now)
    and quote.ends_in(all) == if now is some(open) { open.ends_in(rest) } else { true }
}

// Whether a search came to a „ at that offset with quotes open that go on to end.
spec fn leads_to_an_end(passed: Trail, text: [u8], at: Int) -> Bool {
  point_at(text, at) == Int('„') and any depth in 1..=max_nesting {
    any inner_low_quotes in 0..depth {
      passed.has(place_of(at), state_of(depth, inner_low_quotes))
        and Quote { opener: Int('“'), nests: true, depth, inner_low_quotes }.ends_in(
          chars_from(text, at)
        )
    }
  }
}

spec fn are_dead_ends(passed: Trail, text: [u8], from: Int) -> Bool {
  every at in from..text.size { not leads_to_an_end(passed, text, at) }
}

// Whether all of the trail is dead ends, but for what the search from `from` to `to` has left.
spec fn is_on_trail(passed: Trail, text: [u8], from: Int, quote: Quote, to: Int) -> Bool {
  are_dead_ends(passed, text, if quote.ends_in(chars_from(text, from)) { to } else { from })
}

spec fn is_never_closed(text: [u8], from: Int, opener: Int) -> Bool {
  every at in from..text.size { not closes_at(text, at, opener) }
}

spec fn has_no_double_mark(text: [u8], from: Int, to: Int) -> Bool {
  every at in from..to { not (point_at(text, at) is some(c) and is_double_mark(c)) }
}

proof fn unclosed_quote_never_ends(text: [u8], at: Int, quote: Quote) {
  require is_never_closed(text, at, quote.opener)
  decreases text.size - at

  claim not quote.ends_in(chars_from(text, at))

  if at < text.size {
    next = if point_at(text, at) is some(c) { quote.after(c) else quote } else { quote }
    unclosed_quote_never_ends(text, at + 1, next)
  }
}

proof fn closers_are_right(opener: Char, marks: Str, text: [u8]) {
  require closers(opener) == marks

  claim every c: Int { utf8_chars(marks).has(c) == closes(Int(opener), c) }
  claim marks.size > 0 and every at in 0..text.size {
    if is_mark_at(text, at, Int(opener)) { text[at] == marks[0] }
  }
}

proof fn other_bytes_are_passed_over(text: [u8], from: Int, to: Int, quote: Quote) {
  require 0 <= from <= to <= text.size, quote.depth <= max_nesting
  require every at in from..to { not is_mark_at(text, at, quote.opener) }
  decreases to - from

  claim goes_on(text, from, quote, to, quote)

  if from < to { other_bytes_are_passed_over(text, from + 1, to, quote) }
}

proof fn quoted_character_is_read(text: [u8], at: Int, quote: Quote) {
  require quote.depth <= max_nesting

  claim if point_at(text, at) is some(c) {
    goes_on(text, at, quote, at + utf8_width(text[at]), quote.after(c))
  }

  if point_at(text, at) is some(c) {
    prove chars_from(text, at) == [c] + chars_from(text, at + utf8_width(text[at]))
  }
}

proof fn first_double_mark_is_found(text: [u8], from: Int, at: Int) {
  require 0 <= from <= at, has_no_double_mark(text, from, at)
  decreases at - from

  spec rest = chars_from(text, from)
  claim if at >= text.size { first_double_mark(rest) is none }
  claim if point_at(text, at) is some(c) and is_double_mark(c) { first_double_mark(rest) == c }
  claim if point_at(text, at) is some(c) and (c == '"' or c == Int('”')) {
    past_quote(rest, Quote { opener: c, nests: false })
      == chars_from(text, at + utf8_width(text[at]))
  }

  if from < at { first_double_mark_is_found(text, from + 1, at) }
}
