// Reduces a comment to the letters of its author's own words.

part proofs/normalize

import masks
import ./blocks {
  ascii_letters_and_digits, block_size, codes_are_right, codes_in, is_code_at, is_plain, is_unusual,
  is_view, pack_ascii, padded, past_table, rank, unusual_characters, view_size,
}
import ./letters { Letter, letters_of, no_letter, only_letter, spell, uncommon }
import ./offsets { char_at, chars_from, chars_from_a_boundary, point_at }
import ./quotes {
  Quote, closes, first_double_mark, is_double_mark, max_nesting, mismatched_quote, opens,
  quote_begun_by,
}
import ./trail { Trail }

// How a site's readers mark what they quote.
// - `marks`: with quotation marks, such as "…", “…”, „…“, «…» and 「…」.
// - `marks_and_lines`: with those, or by beginning a line with >.
pub type Quoting = marks | marks_and_lines

// A normalizer lets go of its buffer after a text that needed more room than this.
const max_spare_letters = 1 << 16

// Holds the letters of the last text that it read, at the start of `buffer`.
pub type Normalizer { buffer: List<Letter> = [], size: Size = 0 } where size <= buffer.size

pub fn Normalizer.new() -> Normalizer { Normalizer {} }

pub fn Normalizer.letters(self) -> [Letter] { @buffer[..@size] }

// Forgets the text, and keeps only the buffer's memory.
pub fn Normalizer.clear(edit self) {
  claim identical(self, Normalizer.new())

  @size = 0
  if @buffer.size > max_spare_letters { @buffer = [] } else { @buffer.clear() }
}

// Returns the text's length, which counts the typed characters that gave its letters. One character
// can give several, so counting the letters would make a short comment seem long.
pub fn Normalizer.read(edit self, text: Str, quoting: Quoting) -> Size {
  spec own = own_characters(text, quoting)
  claim @letters() == spelled(own) and result == own.size

  match quoting {
    :marks => @read_outside_marks(text)
    :marks_and_lines => @read_outside_marks(without_quoted_lines(text))
  }
}

// The code points of a text's letters and digits, outside its quotes.
pub spec fn own_characters(text: Str, quoting: Quoting) -> [Int] {
  match quoting {
    :marks => outside_marks(utf8_chars(text), none)
    :marks_and_lines => outside_marks(utf8_chars(without_quoted_lines(text)), none)
  }
}

// `inside` is the quote that the characters start in, if there is one.
pub spec fn outside_marks(chars: [Int], inside: Quote?) -> [Int] {
  opaque

  decreases chars.size

  if chars.size == 0 { return [] }
  (c, rest) = (chars[0], chars[1..])
  if inside is some(quote) { return outside_marks(rest, quote.after(c)) }
  if opens(c) { return outside_marks(rest, quote_begun_by(c, rest)) }

  (if spelling(c).size == 0 { [] } else { [c] }) + outside_marks(rest, none)
}

// The letters that a code point stands for, which never depend on what's around it.
pub spec fn spelling(code: Int) -> [Letter] {
  opaque

  if letter_table.get(code) is some(entry) and entry != uncommon {
    return if entry == no_letter { [] } else { [Letter(entry)] }
  }

  if 0 <= code <= 0x10_ffff and Char.of(u32(code)) is some(c) { letters_of(c) } else { [] }
}

pub spec fn spelled(chars: [Int]) -> [Letter] { chars.flat_map(c => spelling(c)) }

fn without_quoted_lines(text: Str) -> Text {
  text.lines().filter(line => not begins_with_quote_sign(line)).join("\n")
}

// A byte order mark counts as a space here.
fn begins_with_quote_sign(line: Str) -> Bool {
  for c in line.chars {
    if not c.is_space() and c != '\u{feff}' { return c == '>' }
  }

  false
}

// Returns the marks that can end a quote which begins with `opener`. Single quotation marks are
// left out, since they can't be told from apostrophes without looking at the spacing.
table closers(opener: Char) -> Str? {
  '"'  => "\""
  '“'  => "”"
  '„'  => "“”"
  '”'  => "”"
  '«'  => "»"
  '»'  => "«»"
  '「' => "」"
  '『' => "』"
  else => none
}

// The letter for each code point up to U+FFFF. A mark that opens a quote counts as uncommon.
const letter_table: List<u16> = List.filled_by(1 << 16, code => {
  if Char.of(u32(code)) is some(c) and closers(c) is none { only_letter(c) } else { uncommon }
})

// What has been read of a text.
type Reading {
  // There's always room for a letter for each byte that's left, and for a block that's stored
  // whole.
  kept: List<Letter>,
  size: Size = 0,

  // How many letters came after the first of their character.
  extra: Size = 0,

  // Searching again for a closer that isn't there would take quadratic time.
  never_closed: List<Char> = [],

  // So would searching again where an earlier “ found no partner.
  dead_ends: Trail = Trail.new(),
}

spec fn Reading.is_at(self, text: [u8], at: Int) -> Bool {
  @size <= @kept.size
    and has_read(text, at, @kept[..@size], @size - @extra)
    and every mark in @never_closed { is_never_closed(text, at, Int(mark)) }
    and are_dead_ends(@dead_ends, text, at)
}

simd fn Normalizer.read_outside_marks(edit self, text: Str) -> Size {
  spec own = outside_marks(utf8_chars(text), none)
  claim @letters() == spelled(own) and result == own.size

  @size = 0
  var reading = Reading { kept: @buffer.take() }
  reading.kept.grow_to(text.size + block_size, 0)

  // The last block is read from this copy, which has zeros after it.
  tail_start = max(text.size - view_size, 0)
  var tail = [u8(0); 2 * view_size]
  tail[..text.size - tail_start].copy_from(text.bytes[tail_start..])

  var at: Size = 0
  while at < text.size {
    decreases text.size - at
    invariant reading.is_at(text, at)

    view = if at < tail_start {
      text.bytes[at..][..view_size]
    } else {
      tail[at - tail_start..][..view_size]
    }

    prove is_view(view, text, at)
    plain = ascii_letters_and_digits(view)
    unusual = unusual_characters(view)
    if unusual == 0 {
      spec before = reading
      reading.size += pack_ascii(view, plain, edit reading.kept[reading.size..][..block_size])
      proof plain_block_is_read(
        text, at, plain, reading.kept, before.size, reading.extra, block_size,
      )
      at += block_size
    } else {
      codes = codes_in(view)
      prove every k in 0..block_size { is_code_at(text, at + k, codes[k]) } by {
        codes_are_right(text, at + k)
      }

      at = reading.add_block(text, at, codes, plain | unusual)
    }
  }

  proof all_is_read(text, at, reading.kept[..reading.size], reading.size - reading.extra)
  Reading { kept, size, extra, .. } = take reading
  self = Normalizer { buffer: kept, size }
  size - extra
}

// Reads the characters that `wanted` marks in the block at `at`, and returns where the next block
// begins.
inline fn Reading.add_block(
  edit self,
  text: Str,
  at: Size,
  codes: [u16; block_size],
  wanted: u64,
) -> Size {
  proved require @is_at(text, at)
  proved require every k in 0..block_size {
    has_bit(wanted, k) == (is_plain(padded(text, at + k)) or is_unusual(text, at + k))
      and is_code_at(text, at + k, codes[k])
  }

  claim result > at and @is_at(text, result)

  var starts = wanted
  spec var done = 0
  while starts != 0 {
    invariant 0 <= done <= block_size and @is_at(text, at + done)
    invariant every k in 0..block_size { has_bit(starts, k) == (k >= done and has_bit(wanted, k)) }

    k = masks.first_set_bit(starts)
    starts = masks.clear_first_set_bit(starts)
    proof blanks_are_read(text, at + done, at + k, @kept[..@size], @size - @extra)
    spec done = k + 1
    entry = letter_table[codes[k]]
    if entry != uncommon {
      proof common_character_is_read(text, at + k, codes[k], @kept[..@size], @size - @extra)
      @kept[@size] = entry
      @size += Int(entry != no_letter)
    } else if @add_uncommon(text, at + k, proof_only(codes[k])) is some(end) {
      return end
    }
  }

  // The rest of the block has no letters.
  proof blanks_are_read(text, at + done, at + block_size, @kept[..@size], @size - @extra)
  at + block_size
}

// Reads the character at `at`. If it opens a quote, this returns where that ends.
inline fn Reading.add_uncommon(edit self, text: Str, at: Size, code: ProofOnly<u16>) -> Size? {
  proved require @is_at(text, at) and is_code_at(text, at, code) and letter_table[code] == uncommon
  claim (result else at + 1) > at and @is_at(text, result else at + 1)

  (c, width) = char_at(text, at)
  proof character_is_read(text, at, @kept[..@size], @size - @extra)
  if closers(c) is none {
    size_before = @size
    spell(c, width, edit @kept, edit @size)
    @extra += max(@size - size_before - 1, 0)
    return none
  }

  if not @never_closed.has(c) {
    found = end_of_quote(text, at + 1, c, edit @dead_ends, nests: true)
      else end_of_quote(text, at + 1, c, edit @dead_ends, nests: false)
    if found is some(end) {
      proof quote_is_read(text, at, end, @kept[..@size], @size - @extra)
      return end
    }

    @never_closed.push(c)
  }

  proof unclosed_quote_never_ends(text, at + 1, Quote { opener: Int(c), nests: false })
  end_of_mismatched_quote(text, at + 1, c)
}

// Returns the offset just past the mark that ends a quote, whose text begins at `from`. The marks
// that open and close one kind of quote all begin with the same byte.
//
// The limit on nesting isn't enough for a text such as “„„” “„„” …, where each “ could search to
// the end, taking the later ones to close a „. So a search gives up at a „ that an earlier one came
// to with the same quotes open. That one failed, or else reading would have gone on past there.
fn end_of_quote(text: Str, from: Size, opener: Char, edit dead_ends: Trail, nests: Bool) -> Size? {
  proved require are_dead_ends(dead_ends, text, from)
  claim are_dead_ends(dead_ends, text, result else from)

  spec quote = Quote { opener: Int(opener), nests }
  claim (result is not none) == quote.ends_in(chars_from(text, from))
  claim if result is some(end) {
    from < end <= text.size
      and outside_marks(chars_from(text, from), quote) == outside_marks(chars_from(text, end), none)
  } else {
    nests or is_never_closed(text, from, Int(opener))
  }

  marks = closers(opener) else panic("the mark opens a quote")
  var at = from, depth = 1, inner_low_quotes = 0
  while at < text.size and depth <= max_nesting {
    invariant from <= at
      and 0 <= inner_low_quotes < depth
      and (inner_low_quotes == 0 or nests and opener == '“')
    invariant is_on_trail(dead_ends, text, from, quote, at)
    invariant goes_on(text, from, quote, at, Quote { ..quote, depth, inner_low_quotes })
    invariant nests
      or depth == 1 and every done in from..at { not closes_at(text, done, Int(opener)) }

    proof closers_are_right(opener, marks, text)
    spec start = at
    at += text.bytes[at..].find_or_end(marks[0])
    proof other_bytes_are_passed_over(text, start, at, Quote { ..quote, depth, inner_low_quotes })
    if at == text.size { break }

    (c, size) = char_at(text, at)
    proof quoted_character_is_read(text, at, Quote { ..quote, depth, inner_low_quotes })
    at += size
    if is_among(c, marks) or inner_low_quotes > 0 and c == '“' {
      if depth == 1 { return at }
      depth -= 1
      if inner_low_quotes > 0 { inner_low_quotes -= 1 }
    } else if nests and c == opener {
      depth += 1
    } else if nests and opener == '“' and c == '„' {
      if not dead_ends.visit(place_of(at - size), state_of(depth, inner_low_quotes)) { return none }
      depth += 1
      inner_low_quotes += 1
    }
  }

  none
}

// A „ takes three bytes, so no two share a place on the trail.
inline fn place_of(at: Size) -> Size { at / 3 }

// Numbers the ways in which quotes can be open within a “.
inline fn state_of(depth: Int, inner_low_quotes: Int) -> Int {
  require 0 <= inner_low_quotes < depth <= max_nesting

  (depth - 1) * max_nesting + inner_low_quotes
}

// Returns the offset just past the end of a quote whose opening mark has no closing mark of its own
// after it, or none if that mark quotes nothing.
fn end_of_mismatched_quote(text: Str, from: Size, opener: Char) -> Size? {
  spec rest = chars_from(text, from)
  claim if result is some(end) { from < end <= text.size }
  claim outside_marks(rest, mismatched_quote(Int(opener), rest))
    == outside_marks(chars_from(text, result else from), none)

  if opener is not '“' | '„' | '"' { return none }

  // This stops at the next mark that could start such a search, so no two of them overlap.
  for at in from..text.size {
    invariant has_no_double_mark(text, from, at)  // So a mark that's found is the next one.

    if text[at] is not '"' | 0xe2 { continue }  // Each double mark begins with one of these.
    (c, size) = char_at(text, at)
    proof first_double_mark_is_found(text, from, at)
    if c is '"' | '”' { return at + size }
    if c is '“' | '„' { return none }
  }

  proof first_double_mark_is_found(text, from, max(from, text.size))
  none
}

inline fn is_among(c: Char, marks: Str) -> Bool {
  claim result == utf8_chars(marks).has(Int(c))

  marks.chars.has(c)
}
