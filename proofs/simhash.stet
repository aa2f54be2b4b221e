// Why the fast ways of counting votes and finding repeats give the plain answers.

part of simhash

proof fn adder_counts(sum: u64, a: u64, b: u64, bit: Int) {
  require 0 <= bit < 64

  claim Int(has_bit(sum ^ a ^ b, bit)) + 2 * Int(has_bit((a & b) | (sum & (a ^ b)), bit))
    == Int(has_bit(sum, bit)) + Int(has_bit(a, bit)) + Int(has_bit(b, bit)) by bits
}

proof fn lanes_add_up(
  before: [u64],
  a: [u64],
  b: [u64],
  after: [u64],
  carries: [u64],
  bit: Int,
  lanes: Int,
) {
  require 0 <= bit < 64,
    0 <= lanes <= 8,
    before.size == a.size == b.size == after.size == carries.size == 8
  require every k in 0..8 {
    after[k] == before[k] ^ a[k] ^ b[k]
      and carries[k] == (a[k] & b[k]) | (before[k] & (a[k] ^ b[k]))
  }

  decreases lanes

  claim ayes(after[..lanes], bit) + 2 * ayes(carries[..lanes], bit)
    == ayes(before[..lanes], bit) + ayes(a[..lanes], bit) + ayes(b[..lanes], bit)

  if lanes > 0 {
    lanes_add_up(before, a, b, after, carries, bit, lanes - 1)
    adder_counts(before[lanes - 1], a[lanes - 1], b[lanes - 1], bit)
  }
}

// The slot of the phrase at `at`.
spec fn slot(all: [u64], at: Int, slots: Size) -> Int {
  opaque

  slot_of(all.get(at) else 0, slots)
}

// Whether a stamp is that of the last phrase before `end` in a slot, or is an old one if there's
// none.
spec fn is_last_in_slot(
  stamp: Stamp,
  wanted: Int,
  all: [u64],
  end: Int,
  first: Stamp,
  slots: Size,
) -> Bool {
  last = Int(stamp) - first
  last < end and (last < 0 or slot(all, last, slots) == wanted) and every at in 0..end {
    if slot(all, at, slots) == wanted { at <= last }
  }
}

spec fn are_chained(all: [u64], end: Int, first: Stamp, earlier: [Stamp], slots: Size) -> Bool {
  end <= earlier.size and every at in 0..end {
    is_last_in_slot(earlier[at], slot(all, at, slots), all, at, first, slots)
  }
}

spec fn are_latest(all: [u64], end: Int, first: Stamp, latest: [Stamp]) -> Bool {
  latest.size <= 1 << 56 and every wanted, stamp in latest {
    is_last_in_slot(stamp, wanted, all, end, first, latest.size)
  }
}

spec fn is_padded(hashes: [u64], earlier: [Stamp], count: Int) -> Bool {
  0 <= count <= hashes.size == earlier.size
    and every at in count..hashes.size { hashes[at] == 0 and earlier[at] == 0 }
}

spec fn repeats_at(all: [u64], at: Int) -> Bool {
  opaque

  0 <= at < all.size and any before in 0..at { all[before] == all[at] }
}

spec fn repeats_before(all: [u64], end: Int) -> Int {
  opaque

  decreases end

  if end <= 0 { 0 } else { repeats_before(all, end - 1) + Int(repeats_at(all, end - 1)) }
}

// Whether `hashes` are `all` and then zeros, with the repeats from `from` on set to 0.
spec fn are_blanked(all: [u64], hashes: [u64], from: Int) -> Bool {
  all.size <= hashes.size and every at, hash in hashes {
    hash == if at >= all.size or at >= from and repeats_at(all, at) { 0 } else { all[at] }
  }
}

proof fn top_bit_comes_off(mask: u64) {
  require mask != 0

  spec top = mask.bit_width() - 1
  claim 0 <= top < 64 and has_bit(mask, top) by bits
  claim every k in 0..64 {
    (k <= top or not has_bit(mask, k))
      and has_bit(mask ^ (u64(1) << top), k) == (has_bit(mask, k) and k != top)
  } by bits
}

proof fn same_hashes_share_a_slot(all: [u64], at: Int, slots: Size) {
  require 0 <= at < all.size

  claim every other in 0..at {
    if all[other] == all[at] { slot(all, other, slots) == slot(all, at, slots) }
  }
}

proof fn only_suspects_repeat(
  all: [u64],
  earlier: [Stamp],
  first: Stamp,
  slots: Size,
  from: Int,
  to: Int,
) {
  require 0 <= from <= to <= earlier.size, are_chained(all, all.size, first, earlier, slots)
  require every at in from..to { earlier[at] < first }
  decreases to - from

  claim every at in from..to { not repeats_at(all, at) }
  claim repeats_before(all, to) == repeats_before(all, from)

  if from < to {
    only_suspects_repeat(all, earlier, first, slots, from, to - 1)
  }
}

proof fn blanks_have_no_votes(all: [u64], hashes: [u64], end: Int, bit: Int) {
  require are_blanked(all, hashes, 0), 0 <= end <= hashes.size, 0 <= bit < 64
  decreases end

  spec voters = without_repeats(all[..min(end, all.size)])
  claim ayes(hashes[..end], bit) == ayes(voters, bit)
  claim voters.size == min(end, all.size) - repeats_before(all, end)

  if end > 0 {
    blanks_have_no_votes(all, hashes, end - 1, bit)
    if end <= all.size {
      prove repeats_at(all, end - 1) == all[..end - 1].has(all[end - 1])
    }
  }
}

proof fn dedup_leaves_one_of_each(hashes: [u64]) {
  require every at in 1..hashes.size { hashes[at - 1] <= hashes[at] }

  claim every hash: u64 { hashes.deduped().count_of(hash) == Int(hashes.has(hash)) }

  prove every later in 0..hashes.size {
    every earlier in 0..later { hashes[earlier] <= hashes[later] }
  }

  kept = hashes.deduped()
  prove every later in 0..kept.size {
    every earlier in 0..later { kept[earlier] < kept[later] }
  }
}

pub proof fn simhash_is_unique(a: u64, b: u64, letters: [Letter]) {
  require is_simhash(a, letters), is_simhash(b, letters)

  claim a == b
}
