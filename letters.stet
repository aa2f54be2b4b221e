// Reduces a character to the letters that it stands for, whatever its case, accents or style.
//
// Each character is folded by itself, with no regard for its neighbors. That's why adding or
// removing a space can't change what the characters around it become.

import unicode

// The code point of a letter, digit or vowel sign, after folding.
pub type Letter = u32

// In `common_letters`, these mark a character that has no letters, or that needs `fold_slowly`.
const no_letter: u16 = 0
const uncommon: u16 = 1

// The scripts of Europe, the Middle East and South Asia, typographic punctuation, and kana.
const common_letters: List<u16> = List.filled_by(0x3100, code => table_entry(code))

// Appends the letters that `c` stands for. Spaces, punctuation, symbols and accents have none.
pub inline fn fold(c: Char, edit letters: List<Letter>) {
  entry = common_letters.get(Int(c)) else uncommon
  if entry == uncommon {
    fold_uncommon(c, edit letters)
  } else if entry != no_letter {
    letters.push(entry)
  }
}

// Does what `fold` does for each byte of `ascii`, none of which has more than one letter.
pub fn fold_ascii(ascii: [u8], edit letters: List<Letter>) {
  var size = letters.size
  letters.grow_by(ascii.size, 0)

  // Where a word ends can't be predicted, so this stores every entry and has no branch.
  for byte in ascii {
    entry = common_letters[byte]
    letters[size] = entry
    size += Int(entry != no_letter)
  }

  letters.truncate(size)
}

fn fold_uncommon(c: Char, edit letters: List<Letter>) {
  match c {
    '\u{4e00}'..='\u{9fff}' => letters.push(u32(Int(c)))  // Chinese characters have no other form.
    '\u{ac00}'..='\u{d7a3}' => split_hangul(Int(c) - 0xac00, edit letters)
    '\u{1f300}'..='\u{1faff}' | '\u{fe0f}' => {}  // These are emoji.
    else => letters.extend(fold_slowly(c))
  }
}

// Spells out a Korean syllable, by the formula in section 3.12 of the Unicode standard.
fn split_hangul(syllable: Int, edit letters: List<Letter>) {
  require 0 <= syllable < 19 * 21 * 28

  letters.push(u32(0x1100 + syllable / (21 * 28)))
  letters.push(u32(0x1161 + syllable / 28 % 21))
  if syllable % 28 != 0 { letters.push(u32(0x11a7 + syllable % 28)) }
}

fn table_entry(code: Int) -> u16 {
  c = Char.of(u32(code)) else panic("the table ends before the surrogates")
  match fold_slowly(c) {
    [] => no_letter
    [letter] => u16.of(letter) else uncommon
    else => uncommon
  }
}

// Going through upper case joins the Turkish ı to i, as they share the capital I.
fn fold_slowly(c: Char) -> List<Letter> {
  folded = unicode.nfkd(unicode.fold_full(unicode.upper(unicode.nfkd("{c}"))))
  folded.char_list().filter(is_kept).map(kept => u32(Int(kept)))
}

fn is_kept(c: Char) -> Bool {
  if unicode.is_default_ignorable(c) or is_accent(c) { return false }

  // Other marks stay, because they're the vowels of scripts such as Devanagari and Thai.
  unicode.category(c).label[0] is 'L' | 'N' | 'M'
}

// These are Unicode's blocks of combining diacritical marks.
fn is_accent(c: Char) -> Bool {
  Int(c) is 0x300..=0x36f | 0x1ab0..=0x1aff | 0x1dc0..=0x1dff | 0x20d0..=0x20ff | 0xfe20..=0xfe2f
}
