import unicode
import ./tests/helpers { every_character, every_character_up_to, last_shortcut, text_of_letters }

fn folded(text: Str) -> Text {
  var letters = List<Letter>()
  for c in text.chars { fold(c, letter => letters.push(letter)) }
  text_of_letters(letters)
}

test folded {
  "Vote NO on 12!"             => "votenoon12"
  "Straße STRASSE"             => "strassestrasse"
  "İPEK ışık"                  => "ipekisik"
  "ΟΔΌΣ οδός"                  => "οδοσοδοσ"
  "caf\u{e9} cafe\u{301}"      => "cafecafe"
  "ｆｒｅｅ 𝐟𝐫𝐞𝐞 ﬁ"            => "freefreefi"
  "fr\u{200b}e\u{ad}e\u{3164}" => "free"
  "हिंदी 中文"                  => "हिंदी中文"
  "أَهْـلاً don\u{2bc}t"          => "اهلاdont"
  "ビール ﾋﾞｰﾙ 人々"           => "ヒ\u{3099}ールヒ\u{3099}ール人々"
  "… 👍 $ \u{0}"               => ""
}

test "every character has the same letters in every case" {
  set_time_limit(120s)
  every_character(c => {
    text = "{c}"
    for other in [unicode.upper(text), unicode.lower(text), "{unicode.title_char(c)}"] {
      if other != text { expect folded(other) == folded(text) }
    }
  })
}

test "no kind of space has a letter" {
  every_character(c => if c.is_space() { expect folded("{c}") == "" })
}

test "the shortcuts agree with folding slowly" {
  every_character_up_to(last_shortcut, c => {
    var letters = List<Letter>()
    fold(c, letter => letters.push(letter))
    expect letters == fold_slowly(c)
  })
}

fn is_mark(c: Char) -> Bool { unicode.category(c).label[0] == 'M' }

fn is_diacritic(c: Char) -> Bool {
  ranges = unicode.property_ranges("Diacritic") else panic("Unicode has that property")
  ranges.chunks(2).any(range => range[0] <= Int(c) <= range[1])
}

// These are the blocks from Latin to Arabic and Syriac, with their extensions and other forms.
fn is_from_an_alphabet(c: Char) -> Bool {
  Int(c) is 0..=0x77f | 0x860..=0x8ff | 0x1ab0..=0x1aff | 0x1dc0..=0x20ff | 0x2de0..=0x2dff
    or Int(c) is 0xa640..=0xa67e | 0xa69e | 0xa69f | 0xfb00..=0xfeff | 0x10ec0..=0x10eff
}

// The Greek iota subscript is a letter, since its capital is one.
test "in an alphabet, no mark or accent has a letter, in any of its forms" {
  every_character(c => if is_from_an_alphabet(c) {
    parts = unicode.nfkd("{c}").replace(" ", "").char_list()
    if not parts.has('\u{345}') and parts.all(part => is_mark(part) or is_diacritic(part)) {
      expect folded("{c}") == ""
    }
  })
}

test "the marks that spell words in South Asia and Japan stay" {
  every_character(c => {
    if Int(c) is 0x780..=0x7bf | 0x900..=0x94f | 0x955..=0x109f | 0x3099 | 0x309a and is_mark(c) {
      expect folded("{c}") == unicode.nfkd("{c}")
    }
  })
}

// These are Polish, Czech, Slovak, Croatian, Danish, Maltese, Northern Sami, Latvian, Lithuanian,
// Hungarian, Romanian, Turkish and Vietnamese.
test "a language's accented letters read as a plain keyboard types them" {
  (accented, plain) = each(
    ("ąćęłńóśźż", "acelnoszz"),
    ("áčďéěíňóřšťúůýž", "acdeeinorstuuyz"),
    ("äĺľôŕ", "allor"),
    ("čćđšž", "ccdsz"),
    ("åøǿ", "aoo"),
    ("ċġħż", "cghz"),
    ("áčđšŧž", "acdstz"),
    ("āēģīķļņū", "aegiklnu"),
    ("ąęėįų", "aeeiu"),
    ("öőüű", "oouu"),
    ("ăâîșț", "aaist"),
    ("çğıöşü", "cgiosu"),
    ("đơưặễộ", "douaeo"),
  )

  expect folded(accented) == plain and folded(unicode.upper(accented)) == plain
}

test "every form of a letter with a stroke reads as the plain letter" {
  set_time_limit(120s)
  every_character(c => {
    parts = unicode.nfkd("{c}")
    for (stroked, plain) in [("łŁ", "l"), ("øØ", "o"), ("đĐ", "d"), ("ħĦ", "h"), ("ŧŦ", "t")] {
      if parts.chars.any(part => stroked.chars.has(part)) { expect folded("{c}") == plain }
    }
  })
}

test "other letters stay themselves, even those with a bar" {
  expect folded("æÆ ðÐ œþŋ ƀǥɨƶ ɖƉ") == "ææððœþŋƀǥɨƶɖɖ"
}
