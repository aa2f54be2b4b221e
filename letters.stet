// Reduces a character to the letters that it stands for, whatever its case, accents or style.
//
// Each character is folded by itself, with no regard for its neighbors. That's why adding or
// removing a space can't change what the characters around it become.

import unicode

// The code point of a letter, digit or vowel sign, after folding.
pub type Letter = u32

// `only_letter` returns these for a character that has no letters, or that needs `fold`.
pub const no_letter: u16 = 0
pub const uncommon: u16 = 1

// Folding slowly takes about a microsecond, and these are everyday characters in German, Japanese
// and the languages of South Asia.
const two_letters: Map<Char, [Letter; 2]> = pairs_below(0x3100)

// Gives each letter that `c` stands for to `emit`. Spaces, punctuation, symbols and accents have
// none.
pub inline fn fold(c: Char, emit: fn(Letter)) {
  match c {
    '\u{4e00}'..='\u{9fff}' => emit(u32(Int(c)))  // Chinese characters have no other form.
    '\u{ac00}'..='\u{d7a3}' => split_hangul(Int(c) - 0xac00, emit)
    '\u{1f1e6}'..='\u{1f1ff}' | '\u{1f300}'..='\u{1faff}' => {}  // These are flags and emoji.
    else => if two_letters.get(c) is some(pair) {
      for letter in pair { emit(letter) }
    } else {
      for letter in fold_slowly(c) { emit(letter) }
    }
  }
}

// What `fold` gives for a character.
pub spec fn letters_of(c: Char) -> [Letter] {
  opaque

  code = Int(c)
  if 0x4e00 <= code <= 0x9fff { return [u32(code)] }
  if 0xac00 <= code <= 0xd7a3 {
    syllable = code - 0xac00
    first_two = [u32(0x1100 + syllable / (21 * 28)), u32(0x1161 + syllable / 28 % 21)]
    return first_two + if syllable % 28 == 0 { [] } else { [u32(0x11a7 + syllable % 28)] }
  }

  if 0x1f1e6 <= code <= 0x1f1ff or 0x1f300 <= code <= 0x1faff { return [] }
  if two_letters.get(c) is some(pair) { pair } else { slow_letters(c) else [] }
}

// To a proof, this is none if `fold_slowly` doesn't return.
fn slow_letters(c: Char) -> List<Letter>? { fold_slowly(c) }

// Stores a character's letters from `size` on, where there's room for `room` of them.
pub inline fn spell(c: Char, room: Size, edit kept: List<Letter>, edit size: Size) {
  proved require size <= kept.size
  claim size <= kept.size and kept[..size] == (old kept)[..old size] + letters_of(c)

  proof unfold letters_of(c)
  start = size
  fold(c, letter => {
    invariant start <= size <= kept.size and size - start <= letters_of(c).size
    invariant kept[..size] == (old kept)[..start] + letters_of(c)[..size - start]

    if size - start >= room { kept.push(0) }
    kept[size] = letter
    size += 1
  })
}

// Returns the letter that `c` stands for, in the form that a table of them holds.
pub fn only_letter(c: Char) -> u16 {
  var entry = no_letter
  fold(c, letter => {
    entry = if entry == no_letter { u16.of(letter) else uncommon } else { uncommon }
  })

  entry
}

// Spells out a Korean syllable, by the formula in section 3.12 of the Unicode standard.
inline fn split_hangul(syllable: Int, emit: fn(Letter)) {
  require 0 <= syllable < 19 * 21 * 28

  emit(u32(0x1100 + syllable / (21 * 28)))
  emit(u32(0x1161 + syllable / 28 % 21))
  if syllable % 28 != 0 { emit(u32(0x11a7 + syllable % 28)) }
}

fn pairs_below(limit: Int) -> Map<Char, [Letter; 2]> {
  var pairs = Map<Char, [Letter; 2]>()
  for code in 0..limit {
    c = Char.of(u32(code)) else continue
    if fold_slowly(c) is [first, second] { pairs[c] = [first, second] }
  }

  pairs
}

// Going through upper case joins the Turkish ı to i, as they share the capital I.
pub fn fold_slowly(c: Char) -> List<Letter> {
  folded = unicode.nfkd(unicode.fold_full(unicode.upper(unicode.nfkd("{c}"))))
  folded.char_list().filter(is_kept).map(kept => u32(Int(without_stroke(kept))))
}

// These strokes are accents, though Unicode doesn't split them from their letters.
table without_stroke(c: Char) -> Char {
  'ł'  => 'l'
  'ø'  => 'o'
  'đ'  => 'd'
  'ħ'  => 'h'
  'ŧ'  => 't'
  else => c
}

fn is_kept(c: Char) -> Bool {
  if is_invisible(c) { return false }

  category = unicode.category(c).label
  if category[0] == 'M' or category == "Lm" { spells_words(c) } else { category[0] is 'L' | 'N' }
}

// Unicode doesn't call the two blank hieroglyphs or the Khitan filler ignorable.
fn is_invisible(c: Char) -> Bool {
  unicode.is_default_ignorable(c) or c is '\u{13441}' | '\u{13442}' | '\u{16fe4}'
}

// Marks and modifier letters are the vowels of scripts such as Devanagari and Thai. In the scripts
// listed here they're accents or ornaments, which a writer may well leave out.
fn spells_words(c: Char) -> Bool {
  match unicode.script(c) {
    :greek | :coptic | :cyrillic | :armenian | :hebrew | :arabic | :syriac => false

    // So are those that several scripts share, apart from Japanese ones such as ー.
    :common | :inherited => c is '\u{3031}'..='\u{30ff}'
    else => true
  }
}
