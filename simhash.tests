import random
import splitmix

fn plain_majority(votes: [u64]) -> u64 {
  var winners: u64 = 0
  for bit in 0..64 {
    ayes = votes.count(vote => ((vote >> bit) & 1) == 1)
    if ayes > votes.size - ayes { winners |= u64(1) << bit }
  }

  winners
}

fn plain_simhash(letters: [Letter]) -> u64 {
  var hashes = Set<u64>()
  for start in 0..letters.size - 4 {
    var phrase: u64 = 0
    for k in 0..5 {
      phrase = phrase +% (u64(letters[start + k]) <<% (13 * (4 - k)))
    }

    hashes.add(splitmix.mix(phrase))
  }

  plain_majority(hashes.keys())
}

test "the vote agrees with counting each bit" (votes: List<u64>) {
  expect majority(votes) == plain_majority(votes)
}

test "a long run of ayes doesn't overflow a tally" {
  ayes = each(254, 255, 256, 511, 1000)
  votes = List.filled(ayes, u64.max_value()) + List.filled(ayes, u64(0))
  expect majority(votes) == 0
  expect majority(votes[..votes.size - 1]) == u64.max_value()
}

test "the fingerprint agrees with a plain version" (letters: List<Letter>) {
  expect simhash(letters) == plain_simhash(letters)
}

// A small alphabet makes phrases repeat.
test "so does that of a long text" (seed: u64, size: u16, alphabet: u8) {
  var rng = random.new(seed)
  letters = List.filled_by(Int(size) % 2000, _ => u32(97 + rng.below(1 + Int(alphabet) % 8)))
  expect simhash(letters) == plain_simhash(letters)
}

test "so does that of a text at the limit of the table of phrases" {
  var rng = random.new(1)
  alphabet = each(8, 1000)
  letters = List.filled_by(each(65_539, 65_540), _ => u32(rng.below(alphabet)))
  expect simhash(letters) == plain_simhash(letters)
}

test "the table gives up on hashes that were chosen to collide, and loses none of them" {
  chosen = List.filled_by(60_000, n => u64(n / 2) << 32)
  var hashes = copy chosen
  expect not drop_repeats_by_table(edit hashes)
  expect Set.of(hashes) == Set.of(chosen)
}
