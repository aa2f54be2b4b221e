import random
import splitmix

fn plain_majority(votes: [u64]) -> u64 {
  var winners: u64 = 0
  for bit in 0..64 {
    ayes = votes.count(vote => ((vote >> bit) & 1) == 1)
    if ayes > votes.size - ayes { winners |= u64(1) << bit }
  }

  winners
}

fn plain_simhash(letters: [Letter]) -> u64 {
  var hashes = Set<u64>()
  for start in 0..letters.size - 4 {
    var phrase: u64 = 0
    for k in 0..5 {
      phrase = phrase +% (u64(letters[start + k]) <<% (13 * (4 - k)))
    }

    hashes.add(splitmix.mix(phrase))
  }

  plain_majority(hashes.keys())
}

fn simhash(letters: [Letter]) -> u64 {
  var hasher = Hasher.new()
  hasher.simhash(letters)
}

test "the vote agrees with counting each bit" (votes: List<u64>) {
  expect majority(votes) == plain_majority(votes)
}

test "a vote of many blocks agrees with counting each bit" (seed: u64, size: u16) {
  var rng = random.new(seed)
  votes = List.filled_by(Int(size) % 4500, _ => rng.next())
  expect majority(votes) == plain_majority(votes)
}

test "a long run of ayes doesn't overflow a tally" {
  ayes = each(63, 254, 255, 256, 511, 1000, 1983, 1984, 1985, 2048, 5000)
  votes = List.filled(ayes, u64.max_value()) + List.filled(ayes, u64(0))
  expect majority(votes) == 0
  expect majority(votes[..votes.size - 1]) == u64.max_value()
}

test "the fingerprint agrees with a plain version" (letters: List<Letter>) {
  expect simhash(letters) == plain_simhash(letters)
}

// A small alphabet makes phrases repeat.
test "a long text's fingerprint agrees with a plain version" (seed: u64, size: u16, alphabet: u8) {
  var rng = random.new(seed)
  letters = List.filled_by(Int(size) % 2000, _ => u32(97 + rng.below(1 + Int(alphabet) % 8)))
  expect simhash(letters) == plain_simhash(letters)
}

test "a fingerprint agrees with a plain version at the limit of the table of phrases" {
  var rng = random.new(1)
  alphabet = each(8, 1000)
  letters = List.filled_by(each(65_538, 65_539, 65_540), _ => u32(rng.below(alphabet)))
  expect simhash(letters) == plain_simhash(letters)
}

test "a hasher forgets its previous texts, even when its stamps start again" (seed: u64) {
  var rng = random.new(seed), hasher = Hasher.new()
  for n in 0..12 {
    if n == 4 {
      hasher.next_stamp = Stamp.max_value() - Stamp(rng.below(400))
    }

    letters = List.filled_by(rng.below(200), _ => u32(rng.below(3)))
    expect hasher.simhash(letters) == plain_simhash(letters)
  }
}

// Whatever a phrase's first four letters are, some fifth one sends it to the first slot.
test "phrases that were chosen to collide are given up on, and none of them is lost" {
  colliding = each(8, 60)
  var letters = List.filled_by(30, n => Letter(n))
  for _ in 0..colliding {
    letters.push(0)
    while hash_at(letters, letters.size - phrase_size) % 4096 != 0 {
      letters[letters.size - 1] += 1
    }
  }

  letters.extend(copy letters[26..32])
  var hasher = Hasher.new()
  expect hasher.simhash(letters) == plain_simhash(letters)

  hasher.latest.fill(0)
  hash_phrases(letters, 1, edit hasher.hashes, edit hasher.earlier, edit hasher.latest)
  expect blank_repeats(edit hasher.hashes, hasher.earlier, 1, proof_only([]), proof_only(0))
    == if colliding == 8 { 2 } else { none }
}
