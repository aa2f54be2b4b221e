import unicode
import ./tests/helpers { every_character }

fn cases_of(c: Char) -> List<Text> {
  [
    unicode.upper("{c}"),
    unicode.lower("{c}"),
    "{unicode.upper_char(c)}",
    "{unicode.lower_char(c)}",
    "{unicode.title_char(c)}",
  ]
}

// This is all that `capitalization_changes_nothing` needs to know about Unicode.
test "every character is spelled alike in every case" {
  set_time_limit(120s)
  every_character(c => {
    for other in cases_of(c) {
      if other != "{c}" { expect are_spelled_alike("{c}", other) }
    }
  })
}

test are_spelled_alike {
  "ß", "SS" => true
  "a", "b"  => false
  `"`, ""   => false
}
