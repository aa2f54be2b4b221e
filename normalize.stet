// Reduces a comment to the letters of its author's own words.
//
// It reads the text in blocks (blocks.stet), and at each opening mark it asks quote_search.stet
// where to go on from.

part proofs/normalize

import masks
import ./blocks {
  ascii_letters_and_digits, block_size, codes_are_right, codes_in, is_code_at, is_plain, is_unusual,
  is_view, pack_ascii, padded, past_table, rank, unusual_characters, view_size,
}
import ./letters { Letter, letters_of, no_letter, only_letter, spell, uncommon }
import ./offsets { char_at, chars_from, chars_from_a_boundary, point_at }
import ./quote_search { QuoteSearch, closers }
import ./quotes { Quote, opens, past_quote, quote_begun_by }

// How a site's readers mark what they quote.
// - `marks`: with quotation marks, such as "…", “…”, „…“, «…» and 「…」.
// - `marks_and_lines`: with those, or by beginning a line with >.
pub type Quoting = marks | marks_and_lines

// A normalizer lets go of its buffer after a text that needed more room than this.
const max_spare_letters = 1 << 16

// Holds the letters of the last text that it read, at the start of `buffer`.
pub type Normalizer { buffer: List<Letter> = [], size: Size = 0 } where size <= buffer.size

pub fn Normalizer.new() -> Normalizer { Normalizer {} }

pub fn Normalizer.letters(self) -> [Letter] { @buffer[..@size] }

// Forgets the text, and keeps only the buffer's memory.
pub fn Normalizer.clear(edit self) {
  claim identical(self, Normalizer.new())

  @size = 0
  if @buffer.size > max_spare_letters { @buffer = [] } else { @buffer.clear() }
}

// Returns the text's length, which counts the typed characters that gave its letters. One character
// can give several, so counting the letters would make a short comment seem long.
pub fn Normalizer.read(edit self, text: Str, quoting: Quoting) -> Size {
  spec own = own_characters(text, quoting)
  claim @letters() == spelled(own) and result == own.size

  match quoting {
    :marks => @read_outside_marks(text)
    :marks_and_lines => @read_outside_marks(without_quoted_lines(text))
  }
}

// The code points of a text's letters and digits, outside its quotes.
pub spec fn own_characters(text: Str, quoting: Quoting) -> [Int] {
  match quoting {
    :marks => outside_marks(utf8_chars(text), none)
    :marks_and_lines => outside_marks(utf8_chars(without_quoted_lines(text)), none)
  }
}

// `inside` is the quote that the characters start in, if there is one.
pub spec fn outside_marks(chars: [Int], inside: Quote?) -> [Int] {
  opaque

  decreases chars.size

  if chars.size == 0 { return [] }
  (c, rest) = (chars[0], chars[1..])
  if inside is some(quote) { return outside_marks(rest, quote.after(c)) }
  if opens(c) { return outside_marks(rest, quote_begun_by(c, rest)) }

  (if spelling(c).size == 0 { [] } else { [c] }) + outside_marks(rest, none)
}

// The letters that a code point stands for, which never depend on what's around it.
pub spec fn spelling(code: Int) -> [Letter] {
  opaque

  if letter_table.get(code) is some(entry) and entry != uncommon {
    return if entry == no_letter { [] } else { [Letter(entry)] }
  }

  if 0 <= code <= 0x10_ffff and Char.of(u32(code)) is some(c) { letters_of(c) } else { [] }
}

pub spec fn spelled(chars: [Int]) -> [Letter] { chars.flat_map(c => spelling(c)) }

fn without_quoted_lines(text: Str) -> Text {
  text.lines().filter(line => not begins_with_quote_sign(line)).join("\n")
}

// A byte order mark counts as a space here.
fn begins_with_quote_sign(line: Str) -> Bool {
  for c in line.chars {
    if not c.is_space() and c != '\u{feff}' { return c == '>' }
  }

  false
}

// The letter for each code point up to U+FFFF. A mark that opens a quote counts as uncommon.
const letter_table: List<u16> = List.filled_by(1 << 16, code => {
  if Char.of(u32(code)) is some(c) and closers(c) is none { only_letter(c) } else { uncommon }
})

// What has been read of a text.
type Reading {
  // There's always room for a letter for each byte that's left, and for a block that's stored
  // whole.
  kept: List<Letter>,
  size: Size = 0,

  // How many letters came after the first of their character.
  extra: Size = 0,
  search: QuoteSearch = QuoteSearch.new(),
}

spec fn Reading.is_at(self, text: [u8], at: Int) -> Bool {
  @size <= @kept.size
    and has_read(text, at, @kept[..@size], @size - @extra)
    and @search.is_valid_from(text, at)
}

simd fn Normalizer.read_outside_marks(edit self, text: Str) -> Size {
  spec own = outside_marks(utf8_chars(text), none)
  claim @letters() == spelled(own) and result == own.size

  @size = 0
  var reading = Reading { kept: @buffer.take() }
  reading.kept.grow_to(text.size + block_size, 0)

  // The last block is read from this copy, which has zeros after it.
  tail_start = max(text.size - view_size, 0)
  var tail = [u8(0); 2 * view_size]
  tail[..text.size - tail_start].copy_from(text.bytes[tail_start..])

  var at: Size = 0
  while at < text.size {
    decreases text.size - at
    invariant reading.is_at(text, at)

    view = if at < tail_start {
      text.bytes[at..][..view_size]
    } else {
      tail[at - tail_start..][..view_size]
    }

    prove is_view(view, text, at)
    plain = ascii_letters_and_digits(view)
    unusual = unusual_characters(view)
    if unusual == 0 {
      spec before = reading
      reading.size += pack_ascii(view, plain, edit reading.kept[reading.size..][..block_size])
      proof plain_block_is_read(
        text, at, plain, reading.kept, before.size, reading.extra, block_size,
      )
      at += block_size
    } else {
      codes = codes_in(view)
      prove every k in 0..block_size { is_code_at(text, at + k, codes[k]) } by {
        codes_are_right(text, at + k)
      }

      at = reading.add_block(text, at, codes, plain | unusual)
    }
  }

  proof all_is_read(text, at, reading.kept[..reading.size], reading.size - reading.extra)
  Reading { kept, size, extra, .. } = take reading
  self = Normalizer { buffer: kept, size }
  size - extra
}

// Reads the characters that `wanted` marks in the block at `at`, and returns where the next block
// begins.
inline fn Reading.add_block(
  edit self,
  text: Str,
  at: Size,
  codes: [u16; block_size],
  wanted: u64,
) -> Size {
  proved require @is_at(text, at)
  proved require every k in 0..block_size {
    has_bit(wanted, k) == (is_plain(padded(text, at + k)) or is_unusual(text, at + k))
      and is_code_at(text, at + k, codes[k])
  }

  claim result > at and @is_at(text, result)

  var starts = wanted
  spec var done = 0
  while starts != 0 {
    invariant 0 <= done <= block_size and @is_at(text, at + done)
    invariant every k in 0..block_size { has_bit(starts, k) == (k >= done and has_bit(wanted, k)) }

    k = masks.first_set_bit(starts)
    starts = masks.clear_first_set_bit(starts)
    proof blanks_are_read(text, at + done, at + k, @kept[..@size], @size - @extra)
    spec done = k + 1
    entry = letter_table[codes[k]]
    if entry != uncommon {
      proof common_character_is_read(text, at + k, codes[k], @kept[..@size], @size - @extra)
      @kept[@size] = entry
      @size += Int(entry != no_letter)
    } else if @add_uncommon(text, at + k, proof_only(codes[k])) is some(end) {
      return end
    }
  }

  // The rest of the block has no letters.
  proof blanks_are_read(text, at + done, at + block_size, @kept[..@size], @size - @extra)
  at + block_size
}

// Reads the character at `at`. If it opens a quote, this returns where that ends.
inline fn Reading.add_uncommon(edit self, text: Str, at: Size, code: ProofOnly<u16>) -> Size? {
  proved require @is_at(text, at) and is_code_at(text, at, code) and letter_table[code] == uncommon
  claim (result else at + 1) > at and @is_at(text, result else at + 1)

  (c, width) = char_at(text, at)
  proof character_is_read(text, at, @kept[..@size], @size - @extra)
  if closers(c) is none {
    size_before = @size
    spell(c, width, edit @kept, edit @size)
    @extra += max(@size - size_before - 1, 0)
    return none
  }

  end = @search.find_end(text, at + 1, c)
  proof quote_is_read(text, at, end else at + 1, @kept[..@size], @size - @extra)
  end
}
