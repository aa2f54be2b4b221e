// Why packing a block puts each letter in its place, and decoding it gives the right code points.

part of blocks

spec fn rank_in_byte(byte: u8, bits: Int) -> Int {
  require 0 <= bits <= 8

  (u16(byte) & ((u16(1) << bits) - 1)).count_ones()
}

proof fn set_bits_are_right(byte: u8) {
  claim every k in 0..8 {
    if has_bit(byte, k) { set_bits[byte].get(rank_in_byte(byte, k)) == u8(k) }
  }
}

proof fn bytes_count_their_bits(mask: u64, eighth: Int, k: Int) {
  require 0 <= eighth < 8, 0 <= k < 8

  spec byte = u8.wrap(mask >> (8 * eighth))
  claim has_bit(byte, k) == has_bit(mask, 8 * eighth + k) by bits
  claim rank_in_byte(byte, k + 1) == rank_in_byte(byte, k) + Int(has_bit(byte, k)) by bits
  claim rank_in_byte(byte, k + 1) <= byte.count_ones() by bits
  claim rank_in_byte(byte, 0) == 0 and rank_in_byte(byte, 8) == byte.count_ones() by bits
}

proof fn ranks_add_up(mask: u64, eighth: Int) {
  require 0 <= eighth < 8

  spec byte = u8.wrap(mask >> (8 * eighth))
  claim rank(mask, 8 * eighth + 8) == rank(mask, 8 * eighth) + byte.count_ones()
  claim every bit in 8 * eighth..8 * eighth + 8 {
    k = bit - 8 * eighth
    has_bit(byte, k) == has_bit(mask, bit)
      and rank(mask, bit) == rank(mask, 8 * eighth) + rank_in_byte(byte, k)
      and if has_bit(byte, k) { rank_in_byte(byte, k) < byte.count_ones() }
  } by {
    bytes_count_their_bits(mask, eighth, bit - 8 * eighth)
    rank_within_byte(mask, eighth, bit - 8 * eighth)
  }
}

proof fn rank_within_byte(mask: u64, eighth: Int, k: Int) {
  require 0 <= eighth < 8, 0 <= k <= 8
  decreases k

  claim rank(mask, 8 * eighth + k)
    == rank(mask, 8 * eighth) + rank_in_byte(u8.wrap(mask >> (8 * eighth)), k)

  bytes_count_their_bits(mask, eighth, max(k - 1, 0))
  if k > 0 { rank_within_byte(mask, eighth, k - 1) }
}

pub proof fn codes_are_right(text: [u8], at: Int) {
  claim is_code_at(text, at, code_of(padded(text, at), padded(text, at + 1), padded(text, at + 2)))
}
