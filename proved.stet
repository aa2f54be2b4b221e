// Rules that compare two texts. They're about the default way of quoting, where a line break is
// just spacing.

part proofs/proved

import ./flood { Quoting, fingerprint, is_fingerprint_of }
import ./normalize { Normalizer, outside_marks, own_characters, spelled, spelling }
import ./quotes { Quote, closes, first_double_mark, opens, quote_begun_by }
import ./simhash

// How deep quotes are promised to be paired. It isn't taken from the code's `max_nesting`, so that
// lowering that fails a proof.
const promised_depth = 8

// So `add` holds the fingerprint that `fingerprint` returns.
pub proof fn a_text_has_one_fingerprint(text: Str, quoting: Quoting, a: u64, b: u64) {
  require is_fingerprint_of(a, text, quoting), is_fingerprint_of(b, text, quoting)

  claim a == b
}

pub proof fn spacing_changes_nothing(a: Str, b: Str) {
  require without_spaces(utf8_chars(a)) == without_spaces(utf8_chars(b))

  claim if fingerprint(a) returns of_a and fingerprint(b) returns of_b { of_a == of_b }
  claim own_characters(a, :marks).size == own_characters(b, :marks).size

  // Each text reads as it would without its spaces.
  spaces_are_passed_over(utf8_chars(a), none)
  spaces_are_passed_over(utf8_chars(b), none)
}

// Any change of capitalization is a series of these. proved.tests tries `are_spelled_alike` on each
// case of every character.
pub proof fn capitalization_changes_nothing(
  a: Str,
  b: Str,
  before: Str,
  in_a: Str,
  in_b: Str,
  after: Str,
) {
  require a == before + in_a + after, b == before + in_b + after, are_spelled_alike(in_a, in_b)

  claim if fingerprint(a) returns of_a and fingerprint(b) returns of_b { of_a == of_b }

  respelling_keeps_letters(
    utf8_chars(before),
    utf8_chars(in_a),
    utf8_chars(in_b),
    utf8_chars(after),
    none,
  )
}

// Whether two texts have the same letters, and no quotation marks.
pub fn are_spelled_alike(a: Str, b: Str) -> Bool {
  claim if result {
    has_no_marks(utf8_chars(a))
      and has_no_marks(utf8_chars(b))
      and spelled(utf8_chars(a)) == spelled(utf8_chars(b))
  }

  if a.char_list().any(is_mark) or b.char_list().any(is_mark) { return false }

  var of_a = Normalizer.new(), of_b = Normalizer.new()
  _ = of_a.read(a, :marks)
  _ = of_b.read(b, :marks)
  proof {
    unmarked_text_is_spelled(utf8_chars(a), [], none)
    unmarked_text_is_spelled(utf8_chars(b), [], none)
  }

  of_a.letters() == of_b.letters()
}

// The next three rules each cover some kinds of quote, and say that taking one out changes neither
// a fingerprint nor a length.

// `quote` runs from an opening mark to a closing one. Marks of the same kind inside it come in
// pairs. Or else they only open, as at each paragraph of a long quote, and nothing later pairs up.
// Where a „ has a say in where a “ ends, the next rule applies instead.
pub proof fn matching_quotes_change_nothing(
  quoting: Str,
  plain: Str,
  before: Str,
  quote: Str,
  after: Str,
) {
  spec chars = utf8_chars(quote)

  require quoting == before + quote + after, plain == before + after
  require closes_all_quotes(utf8_chars(before), none)
  require chars.size >= 2, closes(chars[0], chars[chars.size - 1])

  spec inside = chars[1..chars.size - 1]

  require has_no_inner_low_quote(inside, chars[0])
  require are_paired(inside, chars[0])
    or not is_closed_in(inside, chars[0])
      and has_no_stray_closer(utf8_chars(after), chars[0])
      and has_no_inner_low_quote(utf8_chars(after), chars[0])

  claim if fingerprint(quoting) returns with_it and fingerprint(plain) returns without {
    with_it == without
  }

  claim own_characters(quoting, :marks).size == own_characters(plain, :marks).size

  chars_of_three(before, quote, after)
  closed_quotes_end_there(utf8_chars(before), chars + utf8_chars(after), none)
  closed_quotes_end_there(utf8_chars(before), utf8_chars(after), none)
  quote_is_passed_over(chars[0], inside, chars[chars.size - 1], utf8_chars(after))
}

// `quote` runs from a “ to its partner, past inner quotes that open with “ or „. Or else that “ has
// no partner, and `quote` runs to its first ”.
pub proof fn inner_quotes_change_nothing(
  quoting: Str,
  plain: Str,
  before: Str,
  quote: Str,
  after: Str,
) {
  spec chars = utf8_chars(quote)

  require quoting == before + quote + after, plain == before + after
  require closes_all_quotes(utf8_chars(before), none)
  require chars.size >= 2, chars[0] == Int('“'), chars[chars.size - 1] == Int('”')

  spec inside = chars[1..chars.size - 1]
  spec left = left_after_closing([Int('“')], inside + [Int('”')] + utf8_chars(after))

  require left == utf8_chars(after).size or left is none and not is_closed_in(inside, Int('“'))

  claim if fingerprint(quoting) returns with_it and fingerprint(plain) returns without {
    with_it == without
  }

  claim own_characters(quoting, :marks).size == own_characters(plain, :marks).size

  closed_quotes_end_there(utf8_chars(before), chars + utf8_chars(after), none)
  closed_quotes_end_there(utf8_chars(before), utf8_chars(after), none)
  inner_quotes_are_passed_over(inside, utf8_chars(after))
}

// `quote` runs from a “, „ or " to a " or ”, with none of those four between, and no closing mark
// of its own comes after its opening one. To cover several quotes, take them out from the left.
pub proof fn mismatched_quotes_change_nothing(
  quoting: Str,
  plain: Str,
  before: Str,
  quote: Str,
  after: Str,
) {
  spec chars = utf8_chars(quote)

  require quoting == before + quote + after, plain == before + after
  require closes_all_quotes(utf8_chars(before), none)
  require chars.size >= 2

  spec (opener, inside, closer) = (chars[0], chars[1..chars.size - 1], chars[chars.size - 1])

  require opener == Int('“') or opener == Int('„') or opener == '"'
  require closer == '"' or closer == Int('”')
  require has_no_double_marks(inside)
  require not closes(opener, closer), not is_closed_in(utf8_chars(after), opener)

  claim if fingerprint(quoting) returns with_it and fingerprint(plain) returns without {
    with_it == without
  }

  claim own_characters(quoting, :marks).size == own_characters(plain, :marks).size

  closed_quotes_end_there(utf8_chars(before), chars + utf8_chars(after), none)
  closed_quotes_end_there(utf8_chars(before), utf8_chars(after), none)
  mismatched_quote_is_passed_over(opener, inside, closer, utf8_chars(after))
}

spec fn is_space(code: Int) -> Bool {
  0 <= code <= 0x10_ffff and Char.of(u32(code)) is some(c) and c.is_space()
}

spec fn without_spaces(chars: [Int]) -> [Int] { chars.filter(c => not is_space(c)) }

fn is_mark(c: Char) -> Bool {
  c is '"' | '“' | '”' | '„' | '«' | '»' | '「' | '」' | '『' | '』'
}

spec fn has_no_marks(chars: [Int]) -> Bool {
  every c in chars { not opens(c) and c != Int('」') and c != Int('』') }
}

spec fn has_no_double_marks(chars: [Int]) -> Bool {
  every c in chars {
    c != '"' and c != Int('“') and c != Int('”') and c != Int('„')
  }
}

spec fn is_closed_in(chars: [Int], opener: Int) -> Bool { chars.any(c => closes(opener, c)) }

// Whether there's no „ within a “. That's always so within any other mark.
spec fn has_no_inner_low_quote(chars: [Int], opener: Int) -> Bool {
  every c in chars { opener != Int('“') or c != Int('„') }
}

// How many more opening marks there are than closing ones.
spec fn still_open(chars: [Int], opener: Int) -> Int {
  chars.sum(c => if closes(opener, c) { -1 } else { Int(c == opener) })
}

spec fn has_no_stray_closer(chars: [Int], opener: Int) -> Bool {
  every end in 0..=chars.size { still_open(chars[..end], opener) >= 0 }
}

// With the quote that they're in, the pairs go at most `promised_depth` deep.
spec fn are_paired(chars: [Int], opener: Int) -> Bool {
  still_open(chars, opener) == 0
    and every end in 0..=chars.size { 0 <= still_open(chars[..end], opener) < promised_depth }
}

// How many characters are left once all the `open` quotes have closed, or none if they don't, or
// first go past `promised_depth`. `open` has their opening marks, innermost first, and a mark can
// only close that one.
spec fn left_after_closing(open: [Int], chars: [Int]) -> Int? {
  decreases chars.size

  if open.size == 0 { return chars.size }
  if open.size > promised_depth or chars.size == 0 { return none }
  (c, rest) = (chars[0], chars[1..])
  if closes(open[0], c) { return left_after_closing(open[1..], rest) }

  left_after_closing(if c == Int('“') or c == Int('„') { [c] + open } else { open }, rest)
}

// Whether each mark that begins a quote has its partner.
spec fn closes_all_quotes(chars: [Int], inside: Quote?) -> Bool {
  decreases chars.size

  if chars.size == 0 { return inside is none }
  (c, rest) = (chars[0], chars[1..])
  if inside is some(quote) {
    return quote.depth <= promised_depth and closes_all_quotes(rest, quote.after(c))
  }

  closes_all_quotes(rest, if opens(c) { Quote { opener: c, nests: true } } else { none })
}
