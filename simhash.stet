// SimHash: each distinct phrase of a text is hashed, and the hashes vote on each bit. A small edit
// changes few phrases, so it only flips the bits on which the vote was close.

part proofs/simhash

import masks
import splitmix
import sorted/numbers
import ./letters { Letter }

// A phrase is a run of this many letters. It can't be a run of words, since where a word ends is a
// matter of spacing.
pub const phrase_size = 5

// Each new letter moves the earlier ones up by this many bits, so a letter has left the 64 bits
// exactly when it has left the phrase.
const letter_shift = 13

// Hashes are made a row at a time, and are checked and counted a block at a time.
const row_size = 8
const block_size = 64

// A phrase's number. They count up from one text to the next, so that a table of them needn't be
// cleared in between.
type Stamp = u16

// Scratch space, which makes a series of texts quicker to hash.
pub type Hasher {
  hashes: List<u64> = [],

  // Hashes that share a slot form a chain. `latest` has the last phrase in each slot, and `earlier`
  // has the one before each phrase. Stamps below `next_stamp` are from previous texts.
  latest: List<Stamp> = [],
  earlier: List<Stamp> = [],
  next_stamp: Stamp = 1,
}

pub fn Hasher.new() -> Hasher { Hasher {} }

// Returns 0 if the letters don't make a whole phrase.
pub fn Hasher.simhash(edit self, letters: [Letter]) -> u64 {
  count = letters.size - phrase_size + 1
  if not (4 * row_size <= count < Stamp.max_value()) { return simhash_by_sorting(letters) }

  padded = count.round_up(block_size)
  slots = 16 << count.bit_width()
  @hashes.grow_to(padded, 0)
  @earlier.grow_to(padded, 0)
  if count > Stamp.max_value() - @next_stamp {
    @latest.clear()
    @next_stamp = 1
  }

  @latest.grow_to(slots, 0)
  first = @next_stamp
  @next_stamp += Stamp(count)
  edit hashes = @hashes[..padded]
  edit earlier = @earlier[..padded]
  hash_phrases(letters, first, edit hashes, edit earlier, edit @latest[..slots])

  // Each phrase votes once, or a long "hahahaha" would outvote the paragraph that it was added to.
  repeats = blank_repeats(edit hashes, earlier, first) else return simhash_by_sorting(letters)
  bits_with_more_votes_than((count - repeats) / 2, hashes)
}

// This is for texts that are too short or too long for the table, or that defeat it.
simd fn simhash_by_sorting(letters: [Letter]) -> u64 {
  if letters.size < phrase_size { return 0 }

  var hashes = List.filled(letters.size - phrase_size + 1, u64(0))
  in_rows = hashes.size.round_down(row_size)
  for at in 0..in_rows by row_size { hash_row(letters, at, edit hashes) }
  for at in in_rows..hashes.size { hashes[at] = hash_at(letters, at) }
  numbers.sort_u64s(edit hashes)
  hashes.dedup()
  majority(hashes)
}

// The number of bits in which two fingerprints differ.
pub inline fn distance(a: u64, b: u64) -> Int { (a ^ b).count_ones() }

inline fn hash_at(letters: [Letter], start: Size) -> u64 {
  var phrase: u64 = 0
  for k in 0..phrase_size {
    phrase = (phrase <<% letter_shift) +% u64(letters[start + k])
  }

  splitmix.mix(phrase)
}

inline fn hash_row(letters: [Letter], at: Size, edit hashes: [u64]) {
  source = letters[at..at + row_size + phrase_size - 1]
  var row = [u64(0); row_size]
  for k in 0..row_size { row[k] = hash_at(source, k) }
  for k in 0..row_size { hashes[at + k] = row[k] }
}

inline fn chain(hash: u64, stamp: Stamp, edit latest: [Stamp]) -> Stamp {
  replace(edit latest[Int(u32.wrap(hash)) & (latest.size - 1)], stamp)
}

// Fills in each phrase's hash and its link, and pads the last block with zeros.
simd fn hash_phrases(
  letters: [Letter],
  first: Stamp,
  edit hashes: [u64],
  edit earlier: [Stamp],
  edit latest: [Stamp],
) {
  require letters.size >= row_size + phrase_size - 1, latest.size.is_power_of_two()
  require letters.size - phrase_size + 1 <= hashes.size == earlier.size
  require letters.size - phrase_size + 1 + first <= Stamp.max_value(), hashes.size >= block_size

  count = letters.size - phrase_size + 1
  for k in 0..block_size { hashes[hashes.size - block_size + k] = 0 }
  for k in 0..block_size { earlier[earlier.size - block_size + k] = 0 }

  // Hashing keeps the vector units busy, and chaining the others, so they share a loop. Hashing
  // stays some rows ahead, and its last row overlaps the one before.
  lead = 3 * row_size
  for at in 0..lead by row_size { hash_row(letters, min(at, count - row_size), edit hashes) }

  var at: Size = 0
  while at + row_size <= count {
    hash_row(letters, min(at + lead, count - row_size), edit hashes)
    for k in 0..row_size {
      earlier[at + k] = chain(hashes[at + k], Stamp(first + at + k), edit latest)
    }

    at += row_size
  }

  for last in at..count {
    earlier[last] = chain(hashes[last], Stamp(first + last), edit latest)
  }
}

// Sets each hash that repeats an earlier one to 0, which votes for no bit, and returns how many
// there were. It gives up if someone has chosen phrases that collide.
simd fn blank_repeats(edit hashes: [u64], earlier: [Stamp], first: Stamp) -> Size? {
  require hashes.size == earlier.size

  // This goes backward, so that a hash is only compared with ones that haven't been blanked.
  var repeats: Size = 0, detours = 0
  for block in reverse 0..earlier.size / block_size {
    start = block * block_size
    var suspects = masks.bitmask_x64(k => earlier[start + k] >= first)
    while suspects != 0 {
      k = suspects.bit_width() - 1
      suspects ^= u64(1) << k
      hash = hashes[start + k]
      var other = Int(earlier[start + k]) - first
      while (hashes[other] != hash) & (earlier[other] >= first) {
        decreases hashes.size - detours

        if detours >= hashes.size { return none }
        detours += 1
        other = Int(earlier[other]) - first
      }

      is_repeat = hashes[other] == hash
      hashes[start + k] = hash * u64(not is_repeat)
      repeats += Int(is_repeat)
    }
  }

  repeats
}

// How many of `votes` have a bit set.
pub spec fn ayes(votes: [u64], bit: Int) -> Int {
  require 0 <= bit < 64

  votes.count(vote => has_bit(vote, bit))
}

pub spec fn is_majority(winners: u64, votes: [u64]) -> Bool {
  every bit in 0..64 { has_bit(winners, bit) == (2 * ayes(votes, bit) > votes.size) }
}

// Returns the bits that are set in more than half of `votes`.
pub fn majority(votes: [u64]) -> u64 {
  claim is_majority(result, votes)

  bits_with_more_votes_than(votes.size / 2, votes)
}

// One binary digit of 512 counts: each of 64 bits is counted in each of 8 lanes.
type Digit = [u64; 8]

// A count for each bit.
type Tally = [u8; 64]

// A block adds at most 8 to a tally, so that has room for 31 of them.
const batch_size = 31 * block_size

simd fn bits_with_more_votes_than(limit: Size, votes: [u64]) -> u64 {
  require limit <= votes.size

  claim every bit in 0..64 { has_bit(result, bit) == (ayes(votes, bit) > limit) }

  if votes.size <= batch_size {
    counts = count_batch(votes)
    return masks.bitmask_x64(bit => counts[bit] > u16(limit))
  }

  var totals = [0; 64]
  var done: Size = 0
  while done < votes.size {
    invariant done <= votes.size and every bit in 0..64 { totals[bit] == ayes(votes[..done], bit) }

    batch = votes[done..min(done + batch_size, votes.size)]
    counts = count_batch(batch)
    for bit in 0..64 { totals[bit] += counts[bit] }
    prove votes[..done + batch.size] == votes[..done] + batch
    done += batch.size
  }

  masks.bitmask_x64(bit => totals[bit] > limit)
}

// Returns how many of `votes` have each bit set.
inline fn count_batch(votes: [u64]) -> [u16; 64] {
  require votes.size <= batch_size

  claim every bit in 0..64 { result[bit] == ayes(votes, bit) }

  var ones = [u64(0); 8], twos = [u64(0); 8], fours = [u64(0); 8], eights = [u8(0); 64]
  for block in 0..votes.size / block_size {
    invariant every bit in 0..64 {
      ayes(ones, bit) + 2 * ayes(twos, bit) + 4 * ayes(fours, bit) + 8 * Int(eights[bit])
        == ayes(votes[..block * block_size], bit)
    }

    rows = votes[block * block_size..(block + 1) * block_size]
    first = add_digits(edit twos, add_rows(edit ones, rows, 0), add_rows(edit ones, rows, 16))
    second = add_digits(edit twos, add_rows(edit ones, rows, 32), add_rows(edit ones, rows, 48))
    count_bits(edit eights, add_digits(edit fours, first, second))
    prove votes[..(block + 1) * block_size]
      == votes[..block * block_size] + rows[0..16] + rows[16..32] + rows[32..48] + rows[48..64]
  }

  // These come to at most 7 in each lane, and 63 for the votes that don't fill a block.
  var rest = [u8(0); 64]
  if votes.size >= block_size {
    count_bits(edit rest, fours)
    for bit in 0..64 { rest[bit] = rest[bit] +% rest[bit] }
    count_bits(edit rest, twos)
    for bit in 0..64 { rest[bit] = rest[bit] +% rest[bit] }
    count_bits(edit rest, ones)
  }

  spec in_blocks = votes.size / block_size * block_size
  prove every bit in 0..64 {
    rest[bit] <= 56 and 8 * Int(eights[bit]) + rest[bit] == ayes(votes[..in_blocks], bit)
  }

  prove votes == votes[..in_blocks] + votes[in_blocks..]
  count_bits(edit rest, votes[votes.size.round_down(block_size)..])
  var counts = [u16(0); 64]
  for bit in 0..64 { counts[bit] = 8 * u16(eights[bit]) + u16(rest[bit]) }
  counts
}

// Adds `a` and `b` to `sum`, and returns the carries.
inline fn add_digits(edit sum: Digit, a: Digit, b: Digit) -> Digit {
  claim every bit in 0..64 {
    ayes(sum, bit) + 2 * ayes(result, bit) == ayes(old sum, bit) + ayes(a, bit) + ayes(b, bit)
  }

  var carries = [u64(0); 8]
  for k in 0..8 {
    carries[k] = (a[k] & b[k]) | (sum[k] & (a[k] ^ b[k]))
    sum[k] = sum[k] ^ a[k] ^ b[k]
  }

  prove every bit in 0..64 {
    ayes(sum, bit) + 2 * ayes(carries, bit) == ayes(old sum, bit) + ayes(a, bit) + ayes(b, bit)
  } by {
    lanes_add_up(old sum, a, b, sum, carries, bit, 8)
  }

  carries
}

// Does that with the 16 votes from `at` on.
inline fn add_rows(edit sum: Digit, votes: [u64], at: Size) -> Digit {
  claim at + 16 <= votes.size
  claim every bit in 0..64 {
    ayes(sum, bit) + 2 * ayes(result, bit) == ayes(old sum, bit) + ayes(votes[at..at + 16], bit)
  }

  var a = [u64(0); 8], b = [u64(0); 8]
  for k in 0..8 { (a[k], b[k]) = (votes[at + k], votes[at + 8 + k]) }
  prove votes[at..at + 16] == a + b
  add_digits(edit sum, a, b)
}

inline fn count_bits(edit tally: Tally, words: [u64]) {
  claim every bit in 0..64 { tally[bit] == ((old tally)[bit] + ayes(words, bit)) % 256 }

  for at, word in words {
    invariant every bit in 0..64 {
      tally[bit] == ((old tally)[bit] + ayes(words[..at], bit)) % 256
    }

    for bit in 0..64 { tally[bit] = tally[bit] +% u8(((word >> bit) & 1) != 0) }
  }
}
