// Relates a text's offsets in bytes, which the code works in, to the characters that its claims are
// about.

pub inline fn char_at(text: Str, at: Size) -> (Char, Size) {
  claim point_at(text, at) == Int(result.0) and result.1 == utf8_width(text[at])

  text.bytes.decode_char(at) else panic("the offset is at the start of a character")
}

// The code point that begins at an offset, if one does.
pub spec fn point_at(text: [u8], at: Int) -> Int? {
  if 0 <= at < text.size and utf8_whole(text, at) { utf8_point(text, at) } else { none }
}

// The code points that begin at or after an offset, which may be inside a character.
pub spec fn chars_from(text: [u8], at: Int) -> [Int] {
  opaque

  decreases text.size - at

  if at >= text.size { return [] }
  (if point_at(text, at) is some(c) { [c] } else { [] }) + chars_from(text, at + 1)
}

pub proof fn chars_from_a_boundary(text: [u8], at: Int) {
  require 0 <= at <= text.size, is_utf8(text[at..])
  decreases text.size - at

  claim chars_from(text, at) == utf8_chars(text[at..])

  if at < text.size { chars_from_a_boundary(text, at + utf8_width(text[at])) }
}
