// Says what a quote is and where it ends, in terms of nothing but a list of code points. Only
// claims use these functions.

// Marks are paired up to this deep. With no limit, a text could make each of its opening marks
// search to the end for a partner.
pub const max_nesting = 8

pub spec fn opens(c: Int) -> Bool {
  c == '"'
    or c == Int('“')
    or c == Int('„')
    or c == Int('”')
    or c == Int('«')
    or c == Int('»')
    or c == Int('「')
    or c == Int('『')
}

pub spec fn closes(opener: Int, c: Int) -> Bool {
  opener == '"' and c == '"'
    or (opener == Int('“') or opener == Int('„') or opener == Int('”')) and c == Int('”')
    or opener == Int('„') and c == Int('“')
    or (opener == Int('«') or opener == Int('»')) and c == Int('»')
    or opener == Int('»') and c == Int('«')
    or opener == Int('「') and c == Int('」')
    or opener == Int('『') and c == Int('』')
}

// A low quote is one that opens with „, the mark that sits low on the line. Within a “, it's the
// only kind of inner quote whose mark isn't the outer quote's own.
pub spec fn opens_inner_low_quote(opener: Int, c: Int) -> Bool {
  opener == Int('“') and c == Int('„')
}

// A quote that has yet to end.
pub spec data Quote {
  opener: Int,

  // Whether inner quotes can open in it. If not, it ends at its first closing mark.
  nests: Bool,

  // How many quotes are open, including this one.
  depth: Int = 1,

  // How many of those are low quotes within a “. A “ closes a „ and can't open a quote inside it,
  // so these are always the innermost, and a count is enough to say which they are.
  inner_low_quotes: Int = 0,
} where 0 <= inner_low_quotes < depth and (inner_low_quotes == 0 or nests and opener == Int('“'))

pub spec fn Quote.after(self, c: Int) -> Quote? {
  innermost = if @inner_low_quotes > 0 { Int('„') } else { @opener }
  if closes(innermost, c) {
    if @depth == 1 { return none }
    Quote { ..self, depth: @depth - 1, inner_low_quotes: max(@inner_low_quotes - 1, 0) }
  } else if @nests and opens_inner_low_quote(@opener, c) {
    Quote { ..self, depth: @depth + 1, inner_low_quotes: @inner_low_quotes + 1 }
  } else {
    Quote { ..self, depth: @depth + Int(@nests and c == @opener) }
  }
}

pub spec fn Quote.ends_in(self, chars: [Int]) -> Bool {
  opaque

  decreases chars.size

  if chars.size == 0 or @depth > max_nesting { return false }
  if @after(chars[0]) is some(next) { next.ends_in(chars[1..]) } else { true }
}

// The characters that are left once the quote that they start in has ended, if there is one.
pub spec fn past_quote(chars: [Int], inside: Quote?) -> [Int] {
  opaque

  decreases chars.size

  if chars.size > 0 and inside is some(quote) {
    past_quote(chars[1..], quote.after(chars[0]))
  } else {
    chars
  }
}

// A quote ends at its opening mark's partner. If there's none, it ends at the first closing mark,
// as a quote of several paragraphs opens each of them and only closes the last.
pub spec fn quote_begun_by(opener: Int, rest: [Int]) -> Quote? {
  nested = Quote { opener, nests: true }
  flat = Quote { opener, nests: false }
  if nested.ends_in(rest) { return nested }
  if flat.ends_in(rest) { flat } else { mismatched_quote(opener, rest) }
}

// With no closing mark of its own, a “, „ or " goes by the next double mark. Both " and ” close
// themselves, so the quote reads as if that mark had opened it.
pub spec fn mismatched_quote(opener: Int, rest: [Int]) -> Quote? {
  if opener != Int('“') and opener != Int('„') and opener != '"' { return none }
  mark = try first_double_mark(rest)
  if mark == '"' or mark == Int('”') { Quote { opener: mark, nests: false } } else { none }
}

pub spec fn first_double_mark(chars: [Int]) -> Int? {
  opaque

  decreases chars.size

  if chars.size == 0 { return none }
  if is_double_mark(chars[0]) { chars[0] } else { first_double_mark(chars[1..]) }
}

pub spec fn is_double_mark(c: Int) -> Bool {
  c == '"' or c == Int('“') or c == Int('”') or c == Int('„')
}
