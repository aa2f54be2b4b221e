// Why the fast ways of counting votes and finding repeats give the plain answers.

part of simhash

proof fn adder_counts(sum: u64, a: u64, b: u64, bit: Int) {
  require 0 <= bit < 64

  claim Int(has_bit(sum ^ a ^ b, bit)) + 2 * Int(has_bit((a & b) | (sum & (a ^ b)), bit))
    == Int(has_bit(sum, bit)) + Int(has_bit(a, bit)) + Int(has_bit(b, bit)) by bits
}

proof fn lanes_add_up(
  before: [u64],
  a: [u64],
  b: [u64],
  after: [u64],
  carries: [u64],
  bit: Int,
  lanes: Int,
) {
  require 0 <= bit < 64,
    0 <= lanes <= 8,
    before.size == a.size == b.size == after.size == carries.size == 8
  require every k in 0..8 {
    after[k] == before[k] ^ a[k] ^ b[k]
      and carries[k] == (a[k] & b[k]) | (before[k] & (a[k] ^ b[k]))
  }

  decreases lanes

  claim ayes(after[..lanes], bit) + 2 * ayes(carries[..lanes], bit)
    == ayes(before[..lanes], bit) + ayes(a[..lanes], bit) + ayes(b[..lanes], bit)

  if lanes > 0 {
    lanes_add_up(before, a, b, after, carries, bit, lanes - 1)
    adder_counts(before[lanes - 1], a[lanes - 1], b[lanes - 1], bit)
  }
}
