// Reduces a comment to the letters of its author's own words.

import masks
import ./letters { Letter, fold, no_letter, only_letter, uncommon }

// How a site's readers mark what they quote.
// - `marks`: with quotation marks, such as "…", “…”, „…“, «…» and 「…」.
// - `marks_and_lines`: with those, or by beginning a line with >.
pub type Quoting = marks | marks_and_lines

// A normalizer lets go of its buffer after a text that needed more room than this.
const max_spare_letters = 1 << 16

// Holds the letters of the last text that it read, at the start of `buffer`.
pub type Normalizer { buffer: List<Letter> = [], size: Size = 0 } where size <= buffer.size

pub fn Normalizer.new() -> Normalizer { Normalizer {} }

pub fn Normalizer.letters(self) -> [Letter] { @buffer[..@size] }

// Forgets the text, and keeps only the buffer's memory.
pub fn Normalizer.clear(edit self) {
  claim identical(self, Normalizer.new())

  @size = 0
  if @buffer.size > max_spare_letters { @buffer = [] } else { @buffer.clear() }
}

// Returns the text's length, which counts the typed characters that gave its letters. One character
// can give several, so counting the letters would make a short comment seem long.
pub fn Normalizer.read(edit self, text: Str, quoting: Quoting) -> Size {
  match quoting {
    :marks => @read_outside_marks(text)
    :marks_and_lines => @read_outside_marks(without_quoted_lines(text))
  }
}

fn without_quoted_lines(text: Str) -> Text {
  text.lines().filter(line => not begins_with_quote_sign(line)).join("\n")
}

fn begins_with_quote_sign(line: Str) -> Bool {
  for c in line.chars {
    if not c.is_space() { return c == '>' }
  }

  false
}

// Returns the marks that can end a quote which begins with `opener`. Single quotation marks are
// left out, since they can't be told from apostrophes without looking at the spacing.
table closers(opener: Char) -> Str? {
  '"'  => "\""
  '“'  => "”"
  '„'  => "“”"
  '”'  => "”"
  '«'  => "»"
  '»'  => "«»"
  '「' => "」"
  '『' => "』"
  else => none
}

// A text is read a block of bytes at a time, and a character belongs to the block that it begins
// in. So decoding may look at two more bytes.
const block_size = 64
const view_size = block_size + 2

// The letter for each code point up to U+FFFF. A mark that opens a quote counts as uncommon.
const letter_table: List<u16> = List.filled_by(1 << 16, code => {
  if Char.of(u32(code)) is some(c) and closers(c) is none { only_letter(c) } else { uncommon }
})

// No character has this code, so it stands for those that are past the end of the table.
const past_table: u16 = 0xd800

// For each byte, the positions of the bits that are set in it.
const set_bits: List<[u8; 8]> = List.filled_by(256, byte => {
  var positions = [u8(0); 8], count = 0
  for bit in 0..8 {
    if ((byte >> bit) & 1) == 1 {
      positions[count] = u8(bit)
      count += 1
    }
  }

  positions
})

simd fn Normalizer.read_outside_marks(edit self, text: Str) -> Size {
  // There's always room for a letter for each byte that's left, and for a block that's stored
  // whole.
  @size = 0
  var kept = @buffer.take(), size: Size = 0
  kept.grow_to(text.size + block_size, 0)

  // How many letters came after the first of their character.
  var extra: Size = 0

  // Searching again for a closer that isn't there would take quadratic time.
  var never_closed = List<Char>()

  // The last block is read from this copy, which has zeros after it.
  tail_start = max(text.size - view_size, 0)
  var tail = [u8(0); 2 * view_size]
  tail[..text.size - tail_start].copy_from(text.bytes[tail_start..])

  var next: Size = 0
  while next < text.size {
    decreases text.size - next

    at = next
    next += block_size
    view = if at < tail_start {
      text.bytes[at..][..view_size]
    } else {
      tail[at - tail_start..][..view_size]
    }

    plain = ascii_letters_and_digits(view)
    unusual = unusual_characters(view)
    if unusual == 0 {
      size += pack_ascii(view, plain, edit kept[size..][..block_size])
      continue
    }

    codes = codes_in(view)
    var starts = plain | unusual
    while starts != 0 {
      k = masks.first_set_bit(starts)
      starts = masks.clear_first_set_bit(starts)
      entry = letter_table[codes[k]]
      if entry != uncommon {
        kept[size] = entry
        size += Int(entry != no_letter)
        continue
      }

      (c, width) = char_at(text, at + k)
      if closers(c) is some(marks) {
        if never_closed.has(c) { continue }
        if end_of_quote(text, at + k + width, marks) is some(end) {
          next = end
          break
        }

        never_closed.push(c)
      } else {
        size_before = size
        fold(c, letter => {
          if size - size_before >= width { kept.push(0) }
          kept[size] = letter
          size += 1
        })

        extra += max(size - size_before - 1, 0)
      }
    }
  }

  self = Normalizer { buffer: kept, size }
  size - extra
}

inline fn ascii_letters_and_digits(view: [u8]) -> u64 {
  require view.size == view_size

  masks.bitmask_x64(k => ((view[k] | 0x20) -% 'a' < 26) | (view[k] -% '0' < 10))
}

// Marks the first byte of each character that may open a quote, or have a letter outside ASCII. The
// spaces, dashes and apostrophes from U+2000 to U+201B don't, and are common in English.
inline fn unusual_characters(view: [u8]) -> u64 {
  require view.size == view_size

  blank = masks.bitmask_x64(k => (view[k] == 0xe2) & (view[k + 1] == 0x80) & (view[k + 2] <= 0x9b))
  masks.bitmask_x64(k => (view[k] >= 0xc0) | (view[k] == '"')) & ~blank
}

// Stores the letters and digits that `wanted` marks, in lower case, and returns how many there are.
inline fn pack_ascii(view: [u8], wanted: u64, edit out: [Letter]) -> Size {
  require view.size == view_size, out.size == block_size

  var size: Size = 0
  for eighth in 0..8 {
    chosen = u8.wrap(wanted >> (8 * eighth))
    positions = set_bits[chosen]
    var lowered = [Letter(0); 8], packed = [Letter(0); 8]
    for k in 0..8 { lowered[k] = Letter(view[8 * eighth + k]) | 0x20 }
    for k in 0..8 { packed[k] = lowered[Int(u32(positions[k]) & 7)] }
    edit target = out[size..size + 8]
    for k in 0..8 { target[k] = packed[k] }
    size += chosen.count_ones()
  }

  size
}

// Decodes UTF-8 at every byte of a block, as if a character began there.
inline fn codes_in(view: [u8]) -> [u16; block_size] {
  require view.size == view_size

  var codes = [u16(0); block_size]
  for k in 0..block_size {
    lead = u16(view[k])
    of_two = ((lead & 0x1f) << 6) | (u16(view[k + 1]) & 0x3f)
    of_three = (of_two <<% 6) | (u16(view[k + 2]) & 0x3f)
    codes[k] = if lead < 0x80 {
      lead
    } else if lead < 0xe0 {
      of_two
    } else if lead < 0xf0 {
      of_three
    } else {
      past_table
    }
  }

  codes
}

// Returns the offset just past the first of `marks` at or after `from`. The marks that close one
// kind of quote all begin with the same byte.
fn end_of_quote(text: Str, from: Size, marks: Str) -> Size? {
  claim if result is some(end) { from < end <= text.size }

  var at = from
  while at < text.size {
    at += try text.bytes[at..].find(marks[0])
    (c, size) = char_at(text, at)
    at += size
    for mark in marks.chars {
      if c == mark { return at }
    }
  }

  none
}

inline fn char_at(text: Str, at: Size) -> (Char, Size) {
  text.bytes.decode_char(at) else panic("the offset is at the start of a character")
}
