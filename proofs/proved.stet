// The inductions over characters that the rules in proved.stet rest on.

part of proved

proof fn chars_of_three(a: Str, b: Str, c: Str) {
  claim utf8_chars(a + b + c) == utf8_chars(a) + utf8_chars(b) + utf8_chars(c)
}

proof fn spaces_have_no_letters(code: Int) {
  require is_space(code)

  claim spelling(code) == [] and not opens(code) and code != Int('」') and code != Int('』')
}

// Where a reader is after `c`, if `rest` follows it.
spec fn next_place(inside: Quote?, c: Int, rest: [Int]) -> Quote? {
  if inside is some(quote) {
    quote.after(c)
  } else if opens(c) {
    quote_begun_by(c, rest)
  } else {
    none
  }
}

// Whether a reader could be there.
spec fn is_place(inside: Quote?) -> Bool {
  if inside is some(quote) { opens(quote.opener) } else { true }
}

proof fn spaces_end_no_quote(chars: [Int], quote: Quote) {
  require opens(quote.opener)
  decreases chars.size

  claim quote.ends_in(without_spaces(chars)) == quote.ends_in(chars)

  if chars.size > 0 {
    (c, rest) = (chars[0], chars[1..])
    spaces_end_no_quote(rest, quote.after(c) else quote)
  }
}

proof fn spaces_hide_no_double_mark(chars: [Int]) {
  decreases chars.size

  claim first_double_mark(without_spaces(chars)) == first_double_mark(chars)

  if chars.size > 0 { spaces_hide_no_double_mark(chars[1..]) }
}

proof fn spaces_are_passed_over(chars: [Int], inside: Quote?) {
  require is_place(inside)
  decreases chars.size

  claim outside_marks(without_spaces(chars), inside) == outside_marks(chars, inside)

  if chars.size > 0 {
    (c, rest) = (chars[0], chars[1..])
    prove chars == [c] + rest
    spaces_are_passed_over(rest, next_place(inside, c, rest))
    unfold outside_marks(chars, inside)
    if is_space(c) {
      spaces_have_no_letters(c)
    } else {
      prove without_spaces(chars) == [c] + without_spaces(rest)
      unfold outside_marks(without_spaces(chars), inside)
      if opens(c) {
        spaces_end_no_quote(rest, Quote { opener: c, nests: true })
        spaces_end_no_quote(rest, Quote { opener: c, nests: false })
        spaces_hide_no_double_mark(rest)
      }
    }
  }
}

proof fn unmarked_text_is_spelled(chars: [Int], after: [Int], inside: Quote?) {
  require is_place(inside)
  decreases chars.size

  claim if has_no_marks(chars) {
    spelled(outside_marks(chars + after, inside))
      == (if inside is none { spelled(chars) } else { [] }) + spelled(outside_marks(after, inside))
  }

  if chars.size > 0 {
    unmarked_text_is_spelled(chars[1..], after, inside)
    prove chars == [chars[0]] + chars[1..] and (chars + after)[1..] == chars[1..] + after
    unfold outside_marks(chars + after, inside)
  }
}

proof fn unmarked_text_ends_no_quote(before: [Int], chars: [Int], after: [Int], quote: Quote) {
  require opens(quote.opener), has_no_marks(chars)
  decreases before.size + chars.size

  claim quote.ends_in(before + chars + after) == quote.ends_in(before + after)

  if before.size > 0 {
    unmarked_text_ends_no_quote(before[1..], chars, after, quote.after(before[0]) else quote)
  } else if chars.size > 0 {
    unmarked_text_ends_no_quote(before, chars[1..], after, quote)
  }
}

proof fn unmarked_text_hides_no_double_mark(before: [Int], chars: [Int], after: [Int]) {
  require has_no_double_marks(chars)
  decreases before.size + chars.size

  claim first_double_mark(before + chars + after) == first_double_mark(before + after)

  if before.size > 0 {
    unmarked_text_hides_no_double_mark(before[1..], chars, after)
  } else if chars.size > 0 {
    unmarked_text_hides_no_double_mark(before, chars[1..], after)
  }
}

proof fn respelling_keeps_letters(before: [Int], a: [Int], b: [Int], after: [Int], inside: Quote?) {
  require has_no_marks(a), has_no_marks(b), spelled(a) == spelled(b), is_place(inside)
  decreases before.size

  claim spelled(outside_marks(before + a + after, inside))
    == spelled(outside_marks(before + b + after, inside))

  if before.size == 0 {
    unmarked_text_is_spelled(a, after, inside)
    unmarked_text_is_spelled(b, after, inside)
  } else {
    (c, rest) = (before[0], before[1..])
    respelling_keeps_letters(rest, a, b, after, next_place(inside, c, rest + a + after))
    prove (before + a + after)[1..] == rest + a + after
      and (before + b + after)[1..] == rest + b + after
    prove next_place(inside, c, rest + a + after) == next_place(inside, c, rest + b + after) by {
      if opens(c) {
        unmarked_text_ends_no_quote(rest, a, after, Quote { opener: c, nests: true })
        unmarked_text_ends_no_quote(rest, a, after, Quote { opener: c, nests: false })
        unmarked_text_ends_no_quote(rest, b, after, Quote { opener: c, nests: true })
        unmarked_text_ends_no_quote(rest, b, after, Quote { opener: c, nests: false })
        unmarked_text_hides_no_double_mark(rest, a, after)
        unmarked_text_hides_no_double_mark(rest, b, after)
      }
    }

    unfold outside_marks(before + a + after, inside)
    unfold outside_marks(before + b + after, inside)
  }
}

proof fn closed_quotes_end_there(chars: [Int], after: [Int], inside: Quote?) {
  require closes_all_quotes(chars, inside)
  decreases chars.size

  claim outside_marks(chars + after, inside)
    == outside_marks(chars, inside) + outside_marks(after, none)
  claim if inside is some(quote) { quote.ends_in(chars) and quote.ends_in(chars + after) }

  if chars.size > 0 {
    (c, rest) = (chars[0], chars[1..])
    if inside is some(quote) {
      closed_quotes_end_there(rest, after, quote.after(c))
    } else {
      closed_quotes_end_there(
        rest,
        after,
        if opens(c) { Quote { opener: c, nests: true } } else { none },
      )
    }
  }
}

proof fn pairs_are_passed_over(inside: [Int], closer: Int, after: [Int], quote: Quote) {
  require quote.nests, closes(quote.opener, closer)
  require quote.inner_low_quotes == 0, has_no_inner_low_quote(inside, quote.opener)
  require quote.depth + still_open(inside, quote.opener) == 1
  require every end in 0..=inside.size {
    1 <= quote.depth + still_open(inside[..end], quote.opener) <= promised_depth
  }

  decreases inside.size

  spec all = inside + [closer] + after
  claim quote.ends_in(all) and outside_marks(all, quote) == outside_marks(after, none)

  if inside.size > 0 {
    counts_begin_with_the_first(inside, quote.opener)
    pairs_are_passed_over(inside[1..], closer, after, quote.after(inside[0]) else quote)
  }
}

proof fn counts_begin_with_the_first(chars: [Int], opener: Int) {
  require chars.size > 0

  spec first = if closes(opener, chars[0]) { -1 } else { Int(chars[0] == opener) }
  claim still_open(chars[..1], opener) == first
  claim still_open(chars, opener) == first + still_open(chars[1..], opener)
  claim every end in 0..chars.size {
    still_open(chars[1..][..end], opener) == still_open(chars[..end + 1], opener) - first
  }
}

proof fn first_closer_ends_a_flat_quote(inside: [Int], closer: Int, after: [Int], opener: Int) {
  require closes(opener, closer), not is_closed_in(inside, opener)
  decreases inside.size

  spec (all, quote) = (inside + [closer] + after, Quote { opener, nests: false })
  claim quote.ends_in(all) and outside_marks(all, quote) == outside_marks(after, none)

  if inside.size > 0 {
    first_closer_ends_a_flat_quote(inside[1..], closer, after, opener)
  }
}

proof fn too_few_closers_end_no_quote(chars: [Int], quote: Quote) {
  require quote.nests, quote.inner_low_quotes == 0, has_no_inner_low_quote(chars, quote.opener)
  require every end in 0..=chars.size { quote.depth + still_open(chars[..end], quote.opener) >= 1 }
  decreases chars.size

  claim not quote.ends_in(chars)

  if chars.size > 0 {
    counts_begin_with_the_first(chars, quote.opener)
    too_few_closers_end_no_quote(chars[1..], quote.after(chars[0]) else quote)
  }
}

proof fn nothing_later_is_a_partner(inside: [Int], closer: Int, after: [Int], quote: Quote) {
  require quote.nests, quote.depth >= 1, closes(quote.opener, closer)
  require not is_closed_in(inside, quote.opener), has_no_stray_closer(after, quote.opener)
  require quote.inner_low_quotes == 0
  require has_no_inner_low_quote(inside, quote.opener), has_no_inner_low_quote(after, quote.opener)
  decreases inside.size

  spec all = inside + [closer] + after
  claim if quote.ends_in(all) { outside_marks(all, quote) == outside_marks(after, none) }

  if inside.size > 0 {
    nothing_later_is_a_partner(inside[1..], closer, after, quote.after(inside[0]) else quote)
  } else if quote.after(closer) is some(outer) {
    too_few_closers_end_no_quote(after, outer)
  }
}

proof fn quote_is_passed_over(opener: Int, inside: [Int], closer: Int, after: [Int]) {
  require closes(opener, closer)
  require has_no_inner_low_quote(inside, opener)
  require are_paired(inside, opener)
    or not is_closed_in(inside, opener)
      and has_no_stray_closer(after, opener)
      and has_no_inner_low_quote(after, opener)

  spec all = [opener] + inside + [closer] + after
  claim outside_marks(all, none) == outside_marks(after, none)

  if are_paired(inside, opener) {
    pairs_are_passed_over(inside, closer, after, Quote { opener, nests: true })
  } else {
    nothing_later_is_a_partner(inside, closer, after, Quote { opener, nests: true })
    first_closer_ends_a_flat_quote(inside, closer, after, opener)
  }
}

// Whether `open` lists the opening marks that a quote counts, innermost first.
spec fn is_stack_of(open: [Int], quote: Quote) -> Bool {
  quote.opener == Int('“')
    and quote.nests
    and 0 <= quote.inner_low_quotes < quote.depth == open.size
    and every at, mark in open {
      mark == if at < quote.inner_low_quotes { Int('„') } else { Int('“') }
    }
}

proof fn counts_follow_the_stack(open: [Int], chars: [Int], quote: Quote) {
  require is_stack_of(open, quote)
  decreases chars.size

  claim quote.ends_in(chars) == (left_after_closing(open, chars) is not none)
  claim if left_after_closing(open, chars) is some(left) {
    0 <= left < chars.size
      and outside_marks(chars, quote) == outside_marks(chars[chars.size - left..], none)
  }

  if chars.size > 0 {
    (c, rest) = (chars[0], chars[1..])
    if quote.after(c) is some(next) {
      stack = if next.depth < quote.depth {
        open[1..]
      } else if next.depth > quote.depth {
        [c] + open
      } else {
        open
      }

      counts_follow_the_stack(stack, rest, next)
    }
  }
}

proof fn inner_quotes_are_passed_over(inside: [Int], after: [Int]) {
  spec rest = inside + [Int('”')] + after
  spec left = left_after_closing([Int('“')], rest)

  require left == after.size or left is none and not is_closed_in(inside, Int('“'))

  claim outside_marks([Int('“')] + rest, none) == outside_marks(after, none)

  counts_follow_the_stack([Int('“')], rest, Quote { opener: Int('“'), nests: true })
  if left is none {
    first_closer_ends_a_flat_quote(inside, Int('”'), after, Int('“'))
  }
}

proof fn no_closer_ends_no_quote(chars: [Int], quote: Quote) {
  require not is_closed_in(chars, quote.opener)
  decreases chars.size

  claim not quote.ends_in(chars)

  if chars.size > 0 {
    no_closer_ends_no_quote(chars[1..], quote.after(chars[0]) else quote)
  }
}

proof fn mismatched_quote_is_passed_over(opener: Int, inside: [Int], closer: Int, after: [Int]) {
  require opener == Int('“') or opener == Int('„') or opener == '"'
  require closer == '"' or closer == Int('”')
  require has_no_double_marks(inside), not closes(opener, closer), not is_closed_in(after, opener)

  spec all = [opener] + inside + [closer] + after
  claim outside_marks(all, none) == outside_marks(after, none)

  rest = inside + [closer] + after
  no_closer_ends_no_quote(rest, Quote { opener, nests: true })
  no_closer_ends_no_quote(rest, Quote { opener, nests: false })
  unmarked_text_hides_no_double_mark([], inside, [closer] + after)
  first_closer_ends_a_flat_quote(inside, closer, after, closer)
}
