// SimHash: each distinct phrase of a text is hashed, and the hashes vote on each bit. A small edit
// changes few phrases, so it only flips the bits on which the vote was close.

part proofs/simhash

import masks
import splitmix
import sorted/numbers
import ./letters { Letter }

// A phrase is a run of this many letters. It can't be a run of words, since where a word ends is a
// matter of spacing.
pub const phrase_size = 5

// Each new letter moves the earlier ones up by this many bits, so a letter has left the 64 bits
// exactly when it has left the phrase.
const letter_shift = 13

// Hashes are made a row at a time, and are checked and counted a block at a time.
const row_size = 8
const block_size = 64

// A phrase's number. They count up from one text to the next, so that a table of them needn't be
// cleared in between.
type Stamp = u16

// Scratch space, which makes a series of texts quicker to hash.
pub type Hasher {
  hashes: List<u64> = [],

  // Hashes that share a slot form a chain. `latest` has the last phrase in each slot, and `earlier`
  // has the one before each phrase. Stamps below `next_stamp` are from previous texts.
  latest: List<Stamp> = [],
  earlier: List<Stamp> = [],
  next_stamp: Stamp = 1,
}
  claim @next_stamp >= 1 and every stamp in @latest { stamp < @next_stamp }

// The hash of each phrase, in order.
pub spec fn hashes_of(letters: [Letter]) -> [u64] {
  opaque

  claim result.size == max(letters.size - phrase_size + 1, 0)
  claim every at, hash in result {
    hash == phrase_hash(
      letters[at],
      letters[at + 1],
      letters[at + 2],
      letters[at + 3],
      letters[at + 4],
    )
  }

  range_list(0, letters.size - phrase_size + 1).map(at => {
    phrase_hash(letters[at], letters[at + 1], letters[at + 2], letters[at + 3], letters[at + 4])
  })
}

spec fn phrase_hash(a: Letter, b: Letter, c: Letter, d: Letter, e: Letter) -> u64 {
  opaque

  splitmix.mix(followed_by(followed_by(followed_by(followed_by(followed_by(0, a), b), c), d), e))
}

spec fn followed_by(phrase: u64, letter: Letter) -> u64 { (phrase <<% letter_shift) +% u64(letter) }

pub spec fn without_repeats(hashes: [u64]) -> [u64] {
  claim result.size <= hashes.size
    and every hash: u64 { result.count_of(hash) == Int(hashes.has(hash)) }

  last = hashes.last() else return []
  before = hashes[..hashes.size - 1]
  without_repeats(before) + if before.has(last) { [] } else { [last] }
}

// A bit of a SimHash is set if it's set in most of the different hashes.
pub spec fn is_simhash(fingerprint: u64, letters: [Letter]) -> Bool {
  is_majority(fingerprint, without_repeats(hashes_of(letters)))
}

pub fn Hasher.new() -> Hasher { Hasher {} }

// Returns 0 if the letters don't make a whole phrase.
pub fn Hasher.simhash(edit self, letters: [Letter]) -> u64 {
  claim is_simhash(result, letters)

  count = letters.size - phrase_size + 1
  if not (4 * row_size <= count < Stamp.max_value()) { return simhash_by_sorting(letters) }

  padded = count.round_up(block_size)
  slots = 16 << count.bit_width()
  @hashes.grow_to(padded, 0)
  @earlier.grow_to(padded, 0)
  if count > Stamp.max_value() - @next_stamp {
    @latest.clear()
    @next_stamp = 1
  }

  @latest.grow_to(slots, 0)
  first = @next_stamp
  @next_stamp += Stamp(count)
  edit hashes = @hashes[..padded]
  edit earlier = @earlier[..padded]
  hash_phrases(letters, first, edit hashes, edit earlier, edit @latest[..slots])

  // Each phrase votes once, or a long "hahahaha" would outvote the paragraph that it was added to.
  spec all = hashes_of(letters)
  repeats = blank_repeats(edit hashes, earlier, first, proof_only(all), proof_only(slots))
    else return simhash_by_sorting(letters)
  prove every bit in 0..64 { ayes(hashes, bit) == ayes(without_repeats(all), bit) } by {
    blanks_have_no_votes(all, hashes, hashes.size, bit)
  }

  proof blanks_have_no_votes(all, hashes, hashes.size, 0)
  bits_with_more_votes_than((count - repeats) / 2, hashes)
}

// This is for texts that are too short or too long for the table, or that defeat it.
simd fn simhash_by_sorting(letters: [Letter]) -> u64 {
  claim is_simhash(result, letters)

  if letters.size < phrase_size { return 0 }

  spec all = hashes_of(letters)
  var hashes = List.filled(letters.size - phrase_size + 1, u64(0))
  for row in 0..hashes.size / row_size {
    invariant hashes.size == all.size
      and every done in 0..row * row_size { hashes[done] == all[done] }

    hash_row(letters, row * row_size, edit hashes)
  }

  for at in hashes.size.round_down(row_size)..hashes.size {
    invariant hashes.size == all.size and every done in 0..at { hashes[done] == all[done] }

    hashes[at] = hash_at(letters, at)
  }

  prove hashes == all
  numbers.sort_u64s(edit hashes)
  proof dedup_leaves_one_of_each(hashes)
  hashes.dedup()
  prove is_permutation(hashes, without_repeats(all))
  majority(hashes)
}

// The number of bits in which two fingerprints differ.
pub inline fn distance(a: u64, b: u64) -> Int { (a ^ b).count_ones() }

inline fn hash_at(letters: [Letter], start: Size) -> u64 {
  claim hashes_of(letters).get(start) == result

  var phrase: u64 = 0
  for k in 0..phrase_size {
    phrase = (phrase <<% letter_shift) +% u64(letters[start + k])
  }

  splitmix.mix(phrase)
}

inline fn hash_row(letters: [Letter], at: Size, edit hashes: [u64]) {
  claim hashes.size == old hashes.size and at + row_size <= hashes_of(letters).size
  claim every other, hash in hashes {
    hash
      == if at <= other < at + row_size { hashes_of(letters)[other] } else { (old hashes)[other] }
  }

  source = letters[at..at + row_size + phrase_size - 1]
  var row = [u64(0); row_size]
  for k in 0..row_size { row[k] = hash_at(source, k) }
  for k in 0..row_size { hashes[at + k] = row[k] }
}

inline fn slot_of(hash: u64, slots: Size) -> Int { Int(u32.wrap(hash)) & (slots - 1) }

// Makes a phrase the latest in its slot, and links it to the one before.
inline fn chain(
  at: Size,
  first: Stamp,
  hashes: [u64],
  edit earlier: [Stamp],
  edit latest: [Stamp],
  all: ProofOnly<List<u64>>,
) {
  proved require at < all.size <= hashes.size and hashes[at] == all[at]
  proved require are_chained(all, at, first, earlier, latest.size)
    and are_latest(all, at, first, latest)
  claim are_chained(all, at + 1, first, earlier, latest.size)
    and are_latest(all, at + 1, first, latest)
  claim earlier.size == old earlier.size and latest.size == old latest.size
  claim every other in at + 1..earlier.size { earlier[other] == (old earlier)[other] }

  earlier[at] = replace(edit latest[slot_of(hashes[at], latest.size)], Stamp(first + at))
}

// Fills in each phrase's hash and its link, and pads the last block with zeros.
simd fn hash_phrases(
  letters: [Letter],
  first: Stamp,
  edit hashes: [u64],
  edit earlier: [Stamp],
  edit latest: [Stamp],
) {
  require letters.size >= row_size + phrase_size - 1, latest.size.is_power_of_two()
  require letters.size - phrase_size + 1 <= hashes.size == earlier.size
  require letters.size - phrase_size + 1 + first <= Stamp.max_value(), hashes.size >= block_size

  spec all = hashes_of(letters)
  proved require hashes.size - block_size <= all.size and every stamp in latest { stamp < first }
  claim hashes.size == old hashes.size
    and earlier.size == old earlier.size
    and latest.size == old latest.size
  claim is_padded(hashes, earlier, all.size) and every at, hash in all { hashes[at] == hash }
  claim are_chained(all, all.size, first, earlier, latest.size)
  claim every stamp in latest { stamp < first + all.size }

  count = letters.size - phrase_size + 1
  for k in 0..block_size { hashes[hashes.size - block_size + k] = 0 }
  for k in 0..block_size { earlier[earlier.size - block_size + k] = 0 }

  // Hashing keeps the vector units busy, and chaining the others, so they share a loop. Hashing
  // stays some rows ahead, and its last row overlaps the one before.
  lead = 3 * row_size
  for at in 0..lead by row_size { hash_row(letters, min(at, count - row_size), edit hashes) }

  var at: Size = 0
  while at + row_size <= count {
    invariant every done in 0..min(at + lead, count) { hashes[done] == all[done] }

    // The chains skip no phrase of this text, and older stamps only end them.
    invariant are_chained(all, at, first, earlier, latest.size)
      and are_latest(all, at, first, latest)

    hash_row(letters, min(at + lead, count - row_size), edit hashes)
    for k in 0..row_size {
      chain(at + k, first, hashes, edit earlier, edit latest, proof_only(all))
    }

    at += row_size
  }

  for last in at..count {
    chain(last, first, hashes, edit earlier, edit latest, proof_only(all))
  }
}

// Sets each hash that repeats an earlier one to 0, which votes for no bit, and returns how many
// there were. It gives up if someone has chosen phrases that collide.
simd fn blank_repeats(
  edit hashes: [u64],
  earlier: [Stamp],
  first: Stamp,
  all: ProofOnly<List<u64>>,
  slots: ProofOnly<Size>,
) -> Size? {
  require hashes.size == earlier.size

  proved require first >= 1
    and hashes.size % block_size == 0
    and is_padded(hashes, earlier, all.size)
  proved require are_chained(all, all.size, first, earlier, slots)
    and are_blanked(all, hashes, hashes.size)
  claim hashes.size == old hashes.size
  claim if result is some(repeats) {
    are_blanked(all, hashes, 0) and repeats == repeats_before(all, hashes.size)
  }

  // This goes backward, so that a hash is only compared with ones that haven't been blanked.
  var repeats: Size = 0, detours = 0
  for block in reverse 0..earlier.size / block_size {
    invariant repeats + repeats_before(all, block * block_size) == repeats_before(all, hashes.size)

    start = block * block_size
    var suspects = masks.bitmask_x64(k => earlier[start + k] >= first)
    spec var done = start + block_size
    while suspects != 0 {
      invariant start <= done <= start + block_size
      invariant hashes.size == earlier.size and are_blanked(all, hashes, done)
      invariant repeats + repeats_before(all, done) == repeats_before(all, hashes.size)
      invariant every k in 0..block_size {
        has_bit(suspects, k) == (start + k < done and earlier[start + k] >= first)
      }

      k = suspects.bit_width() - 1
      proof top_bit_comes_off(suspects)
      suspects ^= u64(1) << k
      proof only_suspects_repeat(all, earlier, first, slots, start + k + 1, done)
      spec done = start + k
      hash = hashes[start + k]
      var other = Int(earlier[start + k]) - first
      proof same_hashes_share_a_slot(all, done, slots)
      while (hashes[other] != hash) & (earlier[other] >= first) {
        decreases hashes.size - detours
        invariant 0 <= other < done and slot(all, other, slots) == slot(all, done, slots)
        invariant every passed in other + 1..done { all[passed] != hash }

        if detours >= hashes.size { return none }
        detours += 1
        other = Int(earlier[other]) - first
      }

      is_repeat = hashes[other] == hash
      prove is_repeat == repeats_at(all, done)
      hashes[start + k] = hash * u64(not is_repeat)
      repeats += Int(is_repeat)
    }

    proof only_suspects_repeat(all, earlier, first, slots, start, done)
  }

  repeats
}

// How many of `votes` have a bit set.
pub spec fn ayes(votes: [u64], bit: Int) -> Int {
  require 0 <= bit < 64

  votes.count(vote => has_bit(vote, bit))
}

pub spec fn is_majority(winners: u64, votes: [u64]) -> Bool {
  every bit in 0..64 { has_bit(winners, bit) == (2 * ayes(votes, bit) > votes.size) }
}

// Returns the bits that are set in more than half of `votes`.
pub fn majority(votes: [u64]) -> u64 {
  claim is_majority(result, votes)

  bits_with_more_votes_than(votes.size / 2, votes)
}

// One binary digit of 512 counts: each of 64 bits is counted in each of 8 lanes.
type Digit = [u64; 8]

// A count for each bit.
type Tally = [u8; 64]

// A block adds at most 8 to a tally, so that has room for 31 of them.
const batch_size = 31 * block_size

simd fn bits_with_more_votes_than(limit: Size, votes: [u64]) -> u64 {
  require limit <= votes.size

  claim every bit in 0..64 { has_bit(result, bit) == (ayes(votes, bit) > limit) }

  if votes.size <= batch_size {
    counts = count_batch(votes)
    return masks.bitmask_x64(bit => counts[bit] > u16(limit))
  }

  var totals = [0; 64]
  var done: Size = 0
  while done < votes.size {
    invariant done <= votes.size and every bit in 0..64 { totals[bit] == ayes(votes[..done], bit) }

    batch = votes[done..min(done + batch_size, votes.size)]
    counts = count_batch(batch)
    for bit in 0..64 { totals[bit] += counts[bit] }
    done += batch.size
  }

  masks.bitmask_x64(bit => totals[bit] > limit)
}

// Returns how many of `votes` have each bit set.
inline fn count_batch(votes: [u64]) -> [u16; 64] {
  require votes.size <= batch_size

  claim every bit in 0..64 { result[bit] == ayes(votes, bit) }

  var ones = [u64(0); 8], twos = [u64(0); 8], fours = [u64(0); 8], eights = [u8(0); 64]
  for block in 0..votes.size / block_size {
    invariant every bit in 0..64 {
      ayes(ones, bit) + 2 * ayes(twos, bit) + 4 * ayes(fours, bit) + 8 * Int(eights[bit])
        == ayes(votes[..block * block_size], bit)
    }

    rows = votes[block * block_size..(block + 1) * block_size]
    first = add_digits(edit twos, add_rows(edit ones, rows, 0), add_rows(edit ones, rows, 16))
    second = add_digits(edit twos, add_rows(edit ones, rows, 32), add_rows(edit ones, rows, 48))
    count_bits(edit eights, add_digits(edit fours, first, second))
    prove votes[..(block + 1) * block_size]
      == votes[..block * block_size] + rows[0..16] + rows[16..32] + rows[32..48] + rows[48..64]
  }

  // These come to at most 7 in each lane, and 63 for the votes that don't fill a block.
  var rest = [u8(0); 64]
  if votes.size >= block_size {
    count_bits(edit rest, fours)
    for bit in 0..64 { rest[bit] = rest[bit] +% rest[bit] }
    count_bits(edit rest, twos)
    for bit in 0..64 { rest[bit] = rest[bit] +% rest[bit] }
    count_bits(edit rest, ones)
  }

  count_bits(edit rest, votes[votes.size.round_down(block_size)..])
  var counts = [u16(0); 64]
  for bit in 0..64 { counts[bit] = 8 * u16(eights[bit]) + u16(rest[bit]) }
  counts
}

// Adds `a` and `b` to `sum`, and returns the carries.
inline fn add_digits(edit sum: Digit, a: Digit, b: Digit) -> Digit {
  claim every bit in 0..64 {
    ayes(sum, bit) + 2 * ayes(result, bit) == ayes(old sum, bit) + ayes(a, bit) + ayes(b, bit)
  }

  var carries = [u64(0); 8]
  for k in 0..8 {
    carries[k] = (a[k] & b[k]) | (sum[k] & (a[k] ^ b[k]))
    sum[k] = sum[k] ^ a[k] ^ b[k]
  }

  prove every bit in 0..64 {
    ayes(sum, bit) + 2 * ayes(carries, bit) == ayes(old sum, bit) + ayes(a, bit) + ayes(b, bit)
  } by {
    lanes_add_up(old sum, a, b, sum, carries, bit, 8)
  }

  carries
}

// Does that with the 16 votes from `at` on.
inline fn add_rows(edit sum: Digit, votes: [u64], at: Size) -> Digit {
  claim at + 16 <= votes.size
  claim every bit in 0..64 {
    ayes(sum, bit) + 2 * ayes(result, bit) == ayes(old sum, bit) + ayes(votes[at..at + 16], bit)
  }

  var a = [u64(0); 8], b = [u64(0); 8]
  for k in 0..8 { (a[k], b[k]) = (votes[at + k], votes[at + 8 + k]) }
  add_digits(edit sum, a, b)
}

inline fn count_bits(edit tally: Tally, words: [u64]) {
  claim every bit in 0..64 { tally[bit] == ((old tally)[bit] + ayes(words, bit)) % 256 }

  for word in words {
    for bit in 0..64 { tally[bit] = tally[bit] +% u8(((word >> bit) & 1) != 0) }
  }
}
