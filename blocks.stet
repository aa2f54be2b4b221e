// Sorts and decodes the bytes of a text 64 at a time, in a form that compiles to vector code.

part proofs/blocks

import masks
import ./letters { Letter }
import ./offsets { point_at }

// A text is read a block of bytes at a time, and a character belongs to the block that it begins
// in. So decoding may look at two more bytes.
pub const block_size = 64
pub const view_size = block_size + 2

// No character has this code, so it stands for those that are past U+FFFF.
pub const past_table: u16 = 0xd800

// For each byte, the positions of the bits that are set in it.
const set_bits: List<[u8; 8]> = List.filled_by(256, byte => {
  var positions = [u8(0); 8], count = 0
  for bit in 0..8 {
    if ((byte >> bit) & 1) == 1 {
      positions[count] = u8(bit)
      count += 1
    }
  }

  positions
})

// A block that runs past the end of the text has zeros there.
pub spec fn padded(text: [u8], at: Int) -> u8 { text.get(at) else 0 }

pub spec fn is_view(view: [u8], text: [u8], at: Int) -> Bool {
  view.size == view_size and every k in 0..view_size { view[k] == padded(text, at + k) }
}

pub spec fn is_plain(byte: u8) -> Bool {
  'a' <= byte <= 'z' or 'A' <= byte <= 'Z' or '0' <= byte <= '9'
}

pub spec fn is_unusual(text: [u8], at: Int) -> Bool {
  byte = padded(text, at)
  (byte >= 0xc0 or byte == '"')
    and not (byte == 0xe2 and padded(text, at + 1) == 0x80 and padded(text, at + 2) <= 0x9b)
}

pub spec fn is_code_at(text: [u8], at: Int, code: u16) -> Bool {
  if point_at(text, at) is some(c) {
    code == if c < 1 << 16 { c } else { Int(past_table) }
  }
}

pub inline fn ascii_letters_and_digits(view: [u8]) -> u64 {
  require view.size == view_size

  claim every k in 0..block_size { has_bit(result, k) == is_plain(view[k]) }

  masks.bitmask_x64(k => ((view[k] | 0x20) -% 'a' < 26) | (view[k] -% '0' < 10))
}

// Marks the first byte of each character that may open a quote, or have a letter outside ASCII. The
// spaces, dashes and apostrophes from U+2000 to U+201B don't, and are common in English.
pub inline fn unusual_characters(view: [u8]) -> u64 {
  require view.size == view_size

  claim every k in 0..block_size { has_bit(result, k) == is_unusual(view, k) }

  blank = masks.bitmask_x64(k => (view[k] == 0xe2) & (view[k + 1] == 0x80) & (view[k + 2] <= 0x9b))
  masks.bitmask_x64(k => (view[k] >= 0xc0) | (view[k] == '"')) & ~blank
}

// How many of a mask's first bits are set.
pub spec fn rank(mask: u64, bits: Int) -> Int {
  opaque

  decreases bits
  claim 0 <= result <= max(bits, 0)

  if bits <= 0 or bits > 64 { 0 } else { rank(mask, bits - 1) + Int(has_bit(mask, bits - 1)) }
}

// Stores the letters and digits that `wanted` marks, in lower case, and returns how many there are.
pub inline fn pack_ascii(view: [u8], wanted: u64, edit out: [Letter]) -> Size {
  require view.size == view_size, out.size == block_size

  claim result == rank(wanted, block_size)
  claim every k in 0..block_size {
    if has_bit(wanted, k) { out.get(rank(wanted, k)) == Letter(view[k]) | 0x20 }
  }

  var size: Size = 0
  for eighth in 0..8 {
    invariant size == rank(wanted, 8 * eighth) and out.size == block_size
    invariant every k in 0..8 * eighth {
      if has_bit(wanted, k) {
        rank(wanted, k) < size and out.get(rank(wanted, k)) == Letter(view[k]) | 0x20
      }
    }

    chosen = u8.wrap(wanted >> (8 * eighth))
    packed = pack_eight(view[8 * eighth..][..8], chosen)
    edit target = out[size..size + 8]
    for k in 0..8 { target[k] = packed[k] }
    proof ranks_add_up(wanted, eighth)
    size += chosen.count_ones()
  }

  size
}

inline fn pack_eight(bytes: [u8], chosen: u8) -> [Letter; 8] {
  require bytes.size == 8

  claim every k in 0..8 {
    if has_bit(chosen, k) {
      result.get(rank_in_byte(chosen, k)) == Letter(bytes[k]) | 0x20
    }
  }

  positions = set_bits[chosen]
  var lowered = [Letter(0); 8], packed = [Letter(0); 8]
  for k in 0..8 { lowered[k] = Letter(bytes[k]) | 0x20 }
  for k in 0..8 { packed[k] = lowered[Int(u32(positions[k]) & 7)] }
  proof set_bits_are_right(chosen)
  packed
}

// Decodes UTF-8 at every byte of a block, as if a character began there.
pub inline fn codes_in(view: [u8]) -> [u16; block_size] {
  require view.size == view_size

  claim every k in 0..block_size { result[k] == code_of(view[k], view[k + 1], view[k + 2]) }

  var codes = [u16(0); block_size]
  for k in 0..block_size { codes[k] = code_of(view[k], view[k + 1], view[k + 2]) }
  codes
}

pub inline fn code_of(first: u8, second: u8, third: u8) -> u16 {
  lead = u16(first)
  of_two = ((lead & 0x1f) << 6) | (u16(second) & 0x3f)
  of_three = (of_two <<% 6) | (u16(third) & 0x3f)
  if lead < 0x80 {
    lead
  } else if lead < 0xe0 {
    of_two
  } else if lead < 0xf0 {
    of_three
  } else {
    past_table
  }
}
