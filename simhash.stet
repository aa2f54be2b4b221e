// SimHash: each distinct phrase of a text is hashed, and the hashes vote on each bit. A small edit
// changes few phrases, so it only flips the bits on which the vote was close.

import splitmix
import sorted/numbers
import ./letters { Letter }

// A phrase is a run of this many letters. It can't be a run of words, since where a word ends is a
// matter of spacing.
pub const phrase_size = 5

// Each new letter moves the earlier ones up by this many bits, so a letter has left the 64 bits
// exactly when it has left the phrase.
const letter_shift = 13

// Returns 0 if the letters don't make a whole phrase.
pub fn simhash(letters: [Letter]) -> u64 {
  var hashes = phrase_hashes(letters)

  // Each phrase votes once, or a long "hahahaha" would outvote the paragraph that it was added to.
  if not drop_repeats_by_table(edit hashes) {
    numbers.sort_u64s(edit hashes)
    hashes.dedup()
  }

  majority(hashes)
}

// The number of bits in which two fingerprints differ.
pub inline fn distance(a: u64, b: u64) -> Int { (a ^ b).count_ones() }

fn phrase_hashes(letters: [Letter]) -> List<u64> {
  if letters.size < phrase_size { return [] }

  var phrase: u64 = 0
  for letter in letters[..phrase_size - 1] { phrase = (phrase <<% letter_shift) +% u64(letter) }

  ends = letters[phrase_size - 1..]
  var hashes = List.filled(ends.size, u64(0))
  for at, letter in ends {
    phrase = (phrase <<% letter_shift) +% u64(letter)
    hashes[at] = splitmix.mix(phrase)
  }

  hashes
}

// Leaves one of each hash. It gives up and returns false if there are too many for its table, or if
// someone has chosen phrases that collide. The list then still has every hash at least once.
fn drop_repeats_by_table(edit hashes: List<u64>) -> Bool {
  if hashes.size > u16.max_value() { return false }

  // A slot holds 1 more than the position of a hash. With so many empty, few lookups collide.
  var slots = List.filled(16 << hashes.size.bit_width(), u16(0))
  mask = slots.size - 1
  var kept: Size = 0, collisions = 0
  for at in 0..hashes.size {
    hash = hashes[at]
    var slot = Int.wrap(hash) & mask
    while slots[slot] != 0 and hashes[slots[slot] - 1] != hash {
      if collisions == hashes.size { return false }
      collisions += 1
      slot = (slot + 1) & mask
    }

    if slots[slot] == 0 {
      hashes[kept] = hash
      kept += 1
      slots[slot] = u16(kept)
    }
  }

  hashes.truncate(kept)
  true
}

// Returns the bits that are set in more than half of `votes`.
pub simd fn majority(votes: [u64]) -> u64 {
  var totals = [0; 64]

  // Byte b of tallies[k] counts bit 8 * b + k, so it has room for 255 votes.
  for batch in votes.chunks(255) {
    var tallies = [u64(0); 8]
    for vote in batch {
      for k in 0..8 {
        tallies[k] = tallies[k] +% ((vote >> k) & 0x0101_0101_0101_0101)
      }
    }

    for b in 0..8 {
      for k in 0..8 { totals[8 * b + k] += Int((tallies[k] >> (8 * b)) & 0xff) }
    }
  }

  var winners: u64 = 0
  for bit in 0..64 {
    winners |= if totals[bit] > votes.size / 2 { u64(1) << bit } else { 0 }
  }

  winners
}
