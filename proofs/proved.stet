// The inductions over characters that the rules in proved.stet rest on.

part of proved

proof fn chars_of_three(a: Str, b: Str, c: Str) {
  claim utf8_chars(a + b + c) == utf8_chars(a) + utf8_chars(b) + utf8_chars(c)
}

proof fn spaces_have_no_letters(code: Int) {
  require is_space(code)

  claim spelling(code) == [] and not opens(code) and code != Int('」') and code != Int('』')
}

proof fn spaces_are_passed_over(chars: [Int], opener: Int?) {
  decreases chars.size

  claim outside_marks(without_spaces(chars), opener) == outside_marks(chars, opener)
  claim every mark: Int {
    is_closed_in(without_spaces(chars), mark) == is_closed_in(chars, mark)
  }

  if chars.size > 0 {
    (c, rest) = (chars[0], chars[1..])
    prove chars == [c] + rest
    spaces_are_passed_over(rest, opener)
    spaces_are_passed_over(rest, none)
    spaces_are_passed_over(rest, c)
    if is_space(c) {
      spaces_have_no_letters(c)
    } else {
      prove without_spaces(chars) == [c] + without_spaces(rest)
    }
  }
}

proof fn unmarked_text_is_spelled(chars: [Int], after: [Int], opener: Int?) {
  decreases chars.size

  claim if has_no_marks(chars) {
    spelled(outside_marks(chars + after, opener))
      == (if opener is none { spelled(chars) } else { [] }) + spelled(outside_marks(after, opener))
  }

  if chars.size > 0 {
    unmarked_text_is_spelled(chars[1..], after, opener)
    prove chars == [chars[0]] + chars[1..] and (chars + after)[1..] == chars[1..] + after
    unfold outside_marks(chars + after, opener)
  }
}

proof fn respelling_keeps_letters(before: [Int], a: [Int], b: [Int], after: [Int], opener: Int?) {
  require has_no_marks(a), has_no_marks(b), spelled(a) == spelled(b)
  decreases before.size

  claim spelled(outside_marks(before + a + after, opener))
    == spelled(outside_marks(before + b + after, opener))

  if before.size == 0 {
    unmarked_text_is_spelled(a, after, opener)
    unmarked_text_is_spelled(b, after, opener)
  } else {
    (c, rest) = (before[0], before[1..])
    respelling_keeps_letters(rest, a, b, after, opener)
    respelling_keeps_letters(rest, a, b, after, none)
    respelling_keeps_letters(rest, a, b, after, c)
    prove (before + a + after)[1..] == rest + a + after
      and (before + b + after)[1..] == rest + b + after
    prove is_closed_in(rest + a + after, c) == is_closed_in(rest + b + after, c)
    unfold outside_marks(before + a + after, opener)
    unfold outside_marks(before + b + after, opener)
  }
}

proof fn closed_quotes_end_there(chars: [Int], after: [Int], opener: Int?) {
  require closes_all_quotes(chars, opener)
  decreases chars.size

  claim outside_marks(chars + after, opener)
    == outside_marks(chars, opener) + outside_marks(after, none)
  claim if opener is some(mark) { is_closed_in(chars, mark) }

  if chars.size > 0 {
    (c, rest) = (chars[0], chars[1..])
    next = if opener is some(mark) {
      if closes(mark, c) { none } else { opener }
    } else if opens(c) {
      some(c)
    } else {
      none
    }

    closed_quotes_end_there(rest, after, next)
  }
}

proof fn quote_is_passed_over(inside: [Int], after: [Int], opener: Int) {
  require inside.size > 0,
    closes(opener, inside[inside.size - 1]),
    not is_closed_in(inside[..inside.size - 1], opener)
  decreases inside.size

  claim outside_marks(inside + after, opener) == outside_marks(after, none)

  if inside.size > 1 { quote_is_passed_over(inside[1..], after, opener) }
}
