import unicode

fn folded(text: Str) -> Text {
  var letters = List<Letter>(), spelled = ""
  for c in text.chars { fold(c, letter => letters.push(letter)) }
  for letter in letters {
    spelled.push_char(Char.of(letter) else panic("not a character"))
  }

  spelled
}

test folded {
  "Vote NO on 12!"             => "votenoon12"
  "Straße STRASSE"             => "strassestrasse"
  "İPEK ışık"                  => "ipekisik"
  "ΟΔΌΣ οδός"                  => "οδοσοδοσ"
  "caf\u{e9} cafe\u{301}"      => "cafecafe"
  "ｆｒｅｅ 𝐟𝐫𝐞𝐞 ﬁ"            => "freefreefi"
  "fr\u{200b}e\u{ad}e\u{3164}" => "free"
  "हिंदी 中文"                  => "हिंदी中文"
  "… 👍 $ \u{0}"               => ""
}

fn every_character(visit: fn(Char)) {
  for code in 0..=0x10ffff {
    if Char.of(u32(code)) is some(c) { visit(c) }
  }
}

test "every character has the same letters in every case" {
  set_time_limit(120s)
  every_character(c => {
    text = "{c}"
    for other in [unicode.upper(text), unicode.lower(text), "{unicode.title_char(c)}"] {
      if other != text { expect folded(other) == folded(text) }
    }
  })
}

test "no kind of space has a letter" {
  every_character(c => if c.is_space() { expect folded("{c}") == "" })
}

// There are no shortcuts past U+1FFFF.
test "the shortcuts agree with folding slowly" {
  for code in 0..=0x1ffff {
    c = Char.of(u32(code)) else continue
    var letters = List<Letter>()
    fold(c, letter => letters.push(letter))
    expect letters == fold_slowly(c)
  }
}
