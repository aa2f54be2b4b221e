// Five busy hours at a large newspaper, which is the load that the package is tuned on. It prints
// how long the detector takes, and checks a digest of all its answers.
//
// An argument says how many times to run it. With 0 it only writes the comments, which shows how
// much of the peak memory is theirs.

import flood { Detector }
import random { Rng }
import splitmix
import unicode

const comment_count = 500_000
const comments_an_hour = 100_000

// This is what the package answered before it was tuned.
const expected_digest: u64 = 8_721_848_657_206_958_427

const commonest_words = """
  the to of and a in is that it for I you not are this be have on with they as but was we will
  what all if so or at by people would there their no has can from more just do an about who one
  like he it’s don’t our out up when than them should get only been my were how because some which
  why any other now then think those time your government being much even these many need his had
  know make most very into way could good years over us see want does going well also money too
  still country really same work never public right here can’t where new nothing back before
  """

const english_syllables = """
  ing er a ly ed i es re tion in e con y ter ex al de com o di en an ty ry u ti ri be per to pro ac
  ad ar ers ment or tions ble der ma na si un at dis ca cal man ap po sion vi el est la lar pa ture
  for is mer pe ra so ta as col fi ful get low ni par son tle day ny pen pre tive car ci mo on ous
  pi se ten tor ver ber can dy et it mu no ple cu fac fer gen ic land light ob of pos tain den ings
  mag ments set some sub sur ters tu af au cy fa im li lo men min mon op out rec ro sen side tal
  """

const flourishes = ["café", "naïve", "Zoë", "déjà", "São", "👍", "😂", "❤️", "–", "£20", "2027"]

// `usage` has each word's position as often as people use that word.
data Language { words: List<Text>, usage: List<u16>, space: Text }

// The word of rank n is used in proportion to 1 / n, as in real prose.
fn language(edit rng: Rng, common: Str, syllables: [Text], space: Str) -> Language {
  var ranked = common.words().map(word => "{word}")
  while ranked.size < 20_000 {
    size = 1 + rng.below(2) + Int(ranked.size > 300) + Int(rng.chance(0.3))
    ranked.push(List.filled_by(size, _ => syllables[rng.below(syllables.size)]).join(""))
  }

  var usage = List<u16>()
  for rank in 0..ranked.size { usage.grow_by(max(1, 20_000 / (rank + 3)), u16(rank)) }
  Language { words: ranked, usage, space }
}

// A language whose syllables are `size` characters each, from the `count` that begin at `first`.
fn script(edit rng: Rng, first: Char, count: Int, size: Int, space: Str) -> Language {
  syllables = List.filled_by(600, _ => Text.from_chars(List.filled_by(size, _ => {
    Char.of(u32(Int(first) + rng.below(count))) else panic("a script has no gaps")
  })))

  language(edit rng, "", syllables, space)
}

fn Language.word(self, edit rng: Rng) -> Text {
  if rng.chance(0.004) { return flourishes[rng.below(flourishes.size)] }
  @words[@usage[rng.below(@usage.size)]]
}

fn Language.prose(self, edit rng: Rng, count: Int) -> List<Text> {
  var words = List<Text>(), starts_sentence = true
  for _ in 0..count {
    var word = @word(edit rng)
    if starts_sentence { word = capitalized(word) }
    starts_sentence = rng.chance(0.07)
    if starts_sentence { word.add(".") } else if rng.chance(0.06) { word.add(",") }
    words.push(word)
  }

  words
}

fn capitalized(word: Str) -> Text {
  (first, size) = word.bytes.decode_char(0) else panic("no word is empty")
  "{unicode.upper_char(first)}{word[size..]}"
}

// From 1 to 300, and typically 35.
fn word_count(edit rng: Rng) -> Int { (35.0 * (0.85 * rng.normal()).exp()).to_int_clamped(1, 300) }

fn altered(edit rng: Rng, english: Language, take words: List<Text>) -> Text {
  for _ in 0..rng.below(4) { words[rng.below(words.size)] = english.word(edit rng) }
  text = words.join(if rng.chance(0.1) { "  " } else { " " })
  if rng.chance(0.1) { unicode.upper(text) } else { text }
}

// Scatters a flood's copies over a stretch of `span` comments. An empty text is a free place.
fn add_flood(edit rng: Rng, english: Language, edit texts: [Text], copies: Int, span: Int) {
  paragraph = english.prose(edit rng, rng.between(40, 100))
  start = rng.below(texts.size - span)
  for _ in 0..copies {
    var at = start + rng.below(span)
    while not texts[at].is_empty() { at = start + rng.below(span) }
    texts[at] = altered(edit rng, english, paragraph)
  }
}

fn comments(edit rng: Rng) -> List<Text> {
  english = language(edit rng, commonest_words, english_syllables.words().map(s => "{s}"), " ")
  others = [
    script(edit rng, 'а', 32, 2, " "),
    script(edit rng, 'α', 25, 2, " "),
    script(edit rng, 'ا', 20, 2, " "),
    script(edit rng, 'क', 37, 2, " "),
    script(edit rng, '一', 3000, 1, ""),
    script(edit rng, '가', 11_172, 1, " "),
  ]

  var texts: List<Text> = List.filled_by(comment_count, _ => "")
  for _ in 0..2 {
    add_flood(edit rng, english, edit texts, 10_000, comments_an_hour)
  }

  for _ in 0..100 {
    add_flood(edit rng, english, edit texts, rng.between(100, 900), comments_an_hour / 2)
  }

  for at in 0..texts.size {
    if not texts[at].is_empty() { continue }
    tongue = if rng.chance(0.1) { others[rng.below(others.size)] } else { english }
    own = tongue.prose(edit rng, word_count(edit rng)).join(tongue.space)
    texts[at] = if at > 0 and rng.chance(0.1) {
      quoted = texts[at - 1 - rng.below(min(at, 500))].replace("\"", "").replace("”", "")
      if rng.chance(0.5) { "“{quoted}” {own}" } else { "\"{quoted}\" {own}" }
    } else {
      own
    }
  }

  texts
}

fn absorb(edit digest: u64, n: Int) { digest = digest.rotate_left(7) +% u64.wrap(n) }

fn review(detector: Detector<Int>, now: Moment, edit digest: u64) {
  floods = detector.floods(now)
  for found in floods {
    for id in found.ids { absorb(edit digest, id) }
    absorb(edit digest, found.example.id)
    absorb(edit digest, found.example.excerpt.size)
    absorb(edit digest, (found.last_at - found.first_at).ms())
    digest = splitmix.mix(digest ^ found.example.fingerprint)
  }

  largest = floods.first() else return
  for near in detector.neighbors(largest.example.fingerprint, now) {
    absorb(edit digest, near.id * 64 + near.distance)
  }
}

fn moderate(texts: [Text]) -> u64 {
  var detector = Detector<Int>.new(), digest: u64 = 0, reviewing = 0s
  start = Clock.monotonic()
  for id, text in texts {
    now = Moment.epoch() + id * (1h / comments_an_hour)
    absorb(edit digest, match detector.add(id, text, now) {
      :too_short => 0
      :no_flood => 1
      :starts_flood(size) => -size
      :joins_flood(size) => size
      :blocked(_) | :allowed(_) => panic("no ruling was made")
    })

    if (id + 1) % 1000 == 0 {
      before = Clock.monotonic()
      review(detector, now, edit digest)
      reviewing += Clock.monotonic() - before
    }
  }

  elapsed = Clock.monotonic() - start
  Console.print("{texts.size} comments in {elapsed.ms()} ms, with {reviewing.ms()} ms of listing")
  digest
}

data WrongAnswers { digest: u64 }

fn main() {
  rounds = Env.args().first()?.to_int() else 1
  var rng = random.new(1)
  texts = comments(edit rng)
  for _ in 0..rounds {
    digest = moderate(texts)
    if digest != expected_digest { fail WrongAnswers { digest } }
  }
}
