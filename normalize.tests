import unicode

fn own_words(text: Str, quoting: Quoting = :marks) -> Text {
  var spelled = ""
  for letter in normalize(text, quoting).letters {
    spelled.push_char(Char.of(letter) else panic("not a character"))
  }

  spelled
}

test own_words {
  `He said "vote no", but why?`  => "hesaidbutwhy"
  `"a" b "c" d`                  => "bd"
  "a “b” c „d“ e „f” g ”h” i"    => "acegi"
  "a «b» c »d« e »f» g"          => "aceg"
  "a「b『c』d」e『f』"           => "ae"
  `a “b "c" d” e`                => "ae"
  "a “b\n\nc” d"                 => "ad"
  "don't, it’s 'fine'"           => "dontitsfine"
  `a 5" nail, “quoted” and kept` => "a5nailandkept"
  "“never closed «but» this is"  => "neverclosedthisis"
  "> only a sign\nhere"          => "onlyasignhere"
  ""                             => ""
}

test "a site can have lines that begin with > count as quoted" {
  text = "> one\r\n \u{a0}>> two \"\nmine > yours\n“three”\n>"
  expect own_words(text, :marks_and_lines) == "mineyours"
}

test "the length counts typed letters and digits, outside quotes" {
  expect normalize("No, 42 “times over”!", :marks).length == 4
  expect normalize("ﷺ 한글 e\u{301}", :marks).length == 4
}

// Random text seldom has matching quotation marks, so these tests build theirs from pieces.
type Piece = text(Text) | mark(u8) | letter(u8)

const marks = `"“”„«»「」『』>'`.char_list()
const awkward_letters = "aZßİıΣςǅŉᾳﬁ\u{301}\u{345}한".char_list()

fn text_of(pieces: [Piece]) -> Text {
  pieces
    .map(piece => match piece {
      :text(text) => text
      :mark(n) => "{marks[Int(n) % marks.size]}"
      :letter(n) => "{awkward_letters[Int(n) % awkward_letters.size]}"
    })
    .join("")
}

test "capitalization changes no letter" (pieces: List<Piece>, quoting: Quoting) {
  text = text_of(pieces)
  expect own_words(unicode.upper(text), quoting) == own_words(text, quoting)
  expect own_words(unicode.lower(text), quoting) == own_words(text, quoting)
}

test "spacing changes nothing, even inside a word" (pieces: List<Piece>, gaps: [u8; 7]) {
  spaces = ["", "", " ", "  ", "\t", "\n", "\r\n", "\u{a0}", "\u{2028}", "\u{3000}"]
  text = text_of(pieces)
  var respaced = ""
  for at, c in text.char_list() {
    respaced.add(spaces[Int(gaps[at % gaps.size]) % spaces.size])
    if not c.is_space() { respaced.push_char(c) }
  }

  expect normalize(respaced, :marks) == normalize(text, :marks)
}

test "what's quoted has no effect" (quoted: List<Piece>, own: List<Piece>) {
  quote = text_of(quoted).replace("”", "")
  reply = text_of(own)
  expect normalize("“{quote}”{reply}", :marks) == normalize(reply, :marks)

  line = text_of(quoted).replace("\n", "")
  expect normalize("> {line}\n{reply}", :marks_and_lines) == normalize(reply, :marks_and_lines)
}

test "quotes that are never closed don't take quadratic time" {
  expect normalize("“a«b「c".repeat(50_000), :marks).length == 150_000
}

test "where > quotes a line, only line breaks matter" (pieces: List<Piece>, space: u8) {
  text = text_of(pieces)
  gap = [" ", "\t", "\r", "\u{a0}"][space % 4]
  respaced = text.char_list().map(c => if c.is_space() and c != '\n' { "" } else { "{gap}{c}" })
  expect normalize(respaced.join(""), :marks_and_lines) == normalize(text, :marks_and_lines)
}
