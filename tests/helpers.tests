// What the test files have in common.

import random { Rng }

pub const paragraph = """
  The council's plan to close the Mill Street library is a disgrace. Hundreds of families rely on it
  every week, and the savings would not even pay for the consultants who recommended it. Write to
  your councillor before Thursday's vote and tell them that we will remember this at the election.
  """

pub const other_paragraph = """
  I have cycled over that bridge every morning for eleven years, and the new lane is the first thing
  that has ever made me feel safe there. Drivers lose perhaps a minute, and my children can finally
  ride to school beside me. Credit where it is due, for once, to the highways department.
  """

// Its length is 71.
pub const appeal =
  "The plan to close the Mill Street library is a disgrace. Write to your councillor today."

pub const unrelated = "I have lived by the harbour for thirty years and never seen the water so high in the month of May."

pub fn minute(n: Int) -> Moment { Moment.epoch() + n * 1m }

// The nth copy has another word changed, and its own signature.
pub fn altered(text: Str, n: Int) -> Text {
  var words = text.words().map(word => "{word}")
  words[n * 7 % words.size] = "really"
  "{words.join(" ")} #{n}"
}

// Flips that many bits at random, which needn't all be different ones.
pub fn with_noise(edit rng: Rng, fingerprint: u64, flips: Int) -> u64 {
  var noisy = fingerprint
  for _ in 0..flips { noisy ^= u64(1) << rng.below(64) }
  noisy
}

pub fn every_character(visit: fn(Char)) { every_character_up_to(0x10ffff, visit) }

// Neither folding nor reading takes a shortcut for any code point past this one.
pub const last_shortcut = 0x1ffff

pub fn every_character_up_to(last: Int, visit: fn(Char)) {
  for code in 0..=last {
    if Char.of(u32(code)) is some(c) { visit(c) }
  }
}

pub fn text_of_letters(letters: [u32]) -> Text {
  Text.from_chars(letters.map(letter => Char.of(letter) else panic("not a character")))
}
