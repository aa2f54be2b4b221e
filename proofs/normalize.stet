// Why reading a text in blocks of bytes gives the letters that reading it a character at a time
// does.

part of normalize

// Whether some letters and a length are those of the text before an offset that's outside any
// quote.
spec fn has_read(text: [u8], at: Int, kept: [Letter], length: Int) -> Bool {
  opaque

  all = outside_marks(chars_from(text, 0), none)
  rest = outside_marks(chars_from(text, at), none)
  kept + spelled(rest) == spelled(all) and length + rest.size == all.size
}

// The prover tries each of these in the table that the build makes.
proof fn table_is_right() {
  claim letter_table.size == 1 << 16 and letter_table[past_table] == uncommon
  claim every code in 0..128 {
    code == '"'
      or letter_table[code] == if is_plain(u8(code)) { u16(code) | 0x20 } else { no_letter }
  }

  claim every code in 0x2000..0x201c { letter_table[code] == no_letter }
  claim every code in 0..1 << 16 {
    if opens(code) { letter_table[code] == uncommon }
  }
}

// One step of the plain version, which passes over any byte that begins no character.
proof fn character_is_read(text: [u8], at: Int, kept: [Letter], length: Int) {
  require 0 <= at, has_read(text, at, kept, length)

  claim if point_at(text, at) is some(c) {
    opens(c) or has_read(text, at + 1, kept + spelling(c), length + min(spelling(c).size, 1))
  } else {
    has_read(text, at + 1, kept, length)
  }

  unfold has_read(text, at, kept, length)
  unfold has_read(text, at + 1, kept, length)
  unfold chars_from(text, at)
  if at >= text.size { unfold chars_from(text, at + 1) }
  if point_at(text, at) is some(c) {
    prove chars_from(text, at)[0] == c and chars_from(text, at)[1..] == chars_from(text, at + 1)
    unfold outside_marks(chars_from(text, at), none)
    unfold has_read(text, at + 1, kept + spelling(c), length + min(spelling(c).size, 1))
  }
}

proof fn common_character_is_read(text: Str, at: Int, code: u16, kept: [Letter], length: Int) {
  require 0 <= at, has_read(text, at, kept, length), is_code_at(text, at, code)
  require is_plain(padded(text, at)) or is_unusual(text, at)
  require letter_table.get(code) != uncommon

  spec entry = letter_table.get(code) else no_letter
  claim if entry == no_letter {
    has_read(text, at + 1, kept, length)
  } else {
    has_read(text, at + 1, kept + [Letter(entry)], length + 1)
  }

  table_is_right()
  character_is_read(text, at, kept, length)
  utf8_chars_cut(text, at)
  utf8_rest(text.bytes[at..])
  prove utf8_whole(text, at)
  prove point_at(text, at) == Int(code)
}

proof fn blanks_are_read(text: [u8], from: Int, to: Int, kept: [Letter], length: Int) {
  require 0 <= from <= to, has_read(text, from, kept, length)
  require every at in from..to { not is_plain(padded(text, at)) and not is_unusual(text, at) }
  decreases to - from

  claim has_read(text, to, kept, length)

  if from < to {
    blanks_are_read(text, from, to - 1, kept, length)
    character_is_read(text, to - 1, kept, length)
    table_is_right()
  }
}

// A block that has nothing unusual gives just its letters and digits. This covers its first `count`
// bytes.
proof fn plain_block_is_read(
  text: [u8],
  at: Int,
  plain: u64,
  kept: [Letter],
  size: Int,
  extra: Int,
  count: Int,
) {
  require 0 <= at, 0 <= count <= block_size, 0 <= size, size + block_size <= kept.size
  require has_read(text, at, kept[..size], size - extra)
  require every k in 0..block_size {
    not is_unusual(text, at + k)
      and has_bit(plain, k) == is_plain(padded(text, at + k))
      and if has_bit(plain, k) {
        kept[size + rank(plain, k)] == Letter(padded(text, at + k)) | 0x20
      }
  }

  decreases count

  spec end = size + rank(plain, count)
  claim has_read(text, at + count, kept[..end], end - extra)

  if count > 0 {
    plain_block_is_read(text, at, plain, kept, size, extra, count - 1)
    before = size + rank(plain, count - 1)
    if has_bit(plain, count - 1) {
      byte = padded(text, at + count - 1)
      character_is_read(text, at + count - 1, kept[..before], before - extra)
      plain_bytes_are_lowered(byte)
    } else {
      blanks_are_read(text, at + count - 1, at + count, kept[..before], before - extra)
    }
  }
}

proof fn plain_bytes_are_lowered(byte: u8) {
  require is_plain(byte)

  claim spelling(byte) == [Letter(byte) | 0x20]

  table_is_right()
  unfold spelling(byte)
  prove Letter(u16(byte) | 0x20) == Letter(byte) | 0x20 and u16(byte) | 0x20 >= 0x20 by bits
}

proof fn quote_is_read(text: [u8], at: Int, end: Int, kept: [Letter], length: Int) {
  require has_read(text, at, kept, length)

  spec rest = chars_from(text, at + 1)

  require point_at(text, at) is some(c)
    and opens(c)
    and past_quote(rest, quote_begun_by(c, rest)) == chars_from(text, end)

  claim has_read(text, end, kept, length)

  if point_at(text, at) is some(c) {
    quoted_characters_are_left_out(rest, quote_begun_by(c, rest))
  }
}

proof fn quoted_characters_are_left_out(chars: [Int], inside: Quote?) {
  decreases chars.size

  claim outside_marks(chars, inside) == outside_marks(past_quote(chars, inside), none)

  if chars.size > 0 and inside is some(quote) {
    quoted_characters_are_left_out(chars[1..], quote.after(chars[0]))
  }
}

proof fn all_is_read(text: Str, at: Int, kept: [Letter], length: Int) {
  require at >= text.size, has_read(text, at, kept, length)

  spec own = outside_marks(utf8_chars(text), none)
  claim kept == spelled(own) and length == own.size

  chars_from_a_boundary(text, 0)
}
