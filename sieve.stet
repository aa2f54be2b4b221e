// Narrows a search for near fingerprints down to a few clues, and usually to none.
//
// A fingerprint is cut into six parts, and the bits by which two may differ are shared out among
// the parts as quotas, with one to spare. Read the parts as a ring. For any close pair, some part
// then leads: from there on, the bits that differ stay below the quotas so far.
//
// Each part has a table that's keyed by it, and holds a tag of the three parts that follow. A
// search looks under the keys that are within the part's quota, and compares 16 tags at a time.
// Tags are all that the tables hold, so that they fit in the processor's cache.

import masks
import ./simhash { distance }

pub type BitDistance = Int where 0 <= it <= 64

const part_count = 6
const part_size = 11
const tag_parts = 3

type Part = Int where 0 <= it < part_count
type Steps = Int where 0 <= it <= tag_parts

// The last part is what's left of the 64 bits.
inline fn width(part: Part) -> Int {
  if part == part_count - 1 { 9 } else { part_size }
}

inline fn after(part: Part, steps: Steps) -> Part { (part + steps) % part_count }

inline fn key(fingerprint: u64, part: Part) -> u16 {
  u16.wrap(fingerprint >> (part_size * part)) & ((u16(1) << width(part)) - 1)
}

// Three parts have 31 bits if the last is among them. Otherwise one of their 33 is left out.
inline fn tag(fingerprint: u64, part: Part) -> u32 {
  following = u32.wrap(fingerprint.rotate_right(part_size * part + width(part)))
  if 2 <= part <= 4 { following & 0x7fff_ffff } else { following }
}

// Puts a key and a tag back where they came from.
inline fn in_place(part: Part, its_key: u16, its_tag: u32) -> u64 {
  (u64(its_key) | (u64(its_tag) << width(part))).rotate_left(part_size * part)
}

// The quotas add up to max_distance + 1.
inline fn quota(max_distance: BitDistance, part: Part) -> Int {
  (max_distance + part_count - part) / part_count
}

// The most bits that can differ in a leading part and the `steps` parts after it.
inline fn allowance(max_distance: BitDistance, part: Part, steps: Steps) -> Int {
  quota(max_distance, part)
    - 1
    + (if steps >= 1 { quota(max_distance, after(part, 1)) } else { 0 })
    + (if steps >= 2 { quota(max_distance, after(part, 2)) } else { 0 })
    + (if steps >= 3 { quota(max_distance, after(part, 3)) } else { 0 })
}

// The bits of a tag that come from its first part, or its first two.
inline fn tag_mask(part: Part, steps: Steps) -> u32 {
  require 1 <= steps <= 2

  bits = width(after(part, 1)) + (if steps == 2 { width(after(part, 2)) } else { 0 })
  (u32(1) << bits) - 1
}

// A fingerprint has two clues, each made of 16 of its bits. The first three tables know the bits of
// one, and the other three those of the other.
pub const clue_count = 2 << 16
pub type Clue = Int where 0 <= it < clue_count
pub type Side = Int where 0 <= it < 2

pub inline fn clue(fingerprint: u64, side: Side) -> Clue {
  (side << 16) + Int(u16.wrap(fingerprint.rotate_right(24 + 32 * side)))
}

pub inline fn side_of(of: Clue) -> Side { of >> 16 }

const line_size = 16
type Line = [u32; line_size]

// The tags under one key, in no set order. They fill lines from `first_line` on.
type Bucket { first_line: u32 = 0, size: u32 = 0 }

const bucket_count = ((part_count - 1) << part_size) + (1 << width(part_count - 1))

inline fn bucket_number(part: Part, its_key: u16) -> Size { (part << part_size) + Int(its_key) }

inline fn lines_for(tags: u32) -> Size { (Int(tags) + line_size - 1) / line_size }

// A search looks under its own key with `flip` applied, for tags within `limit` bits of its own.
type Probe { flip: u16, limit: u16 }

// A tag that's within a probe's limit must also be `margin` bits inside it, under `mask`.
type Prefix { mask: u32, margin: u32 }

type Table { probes: List<Probe>, prefixes: List<Prefix> }

pub type Sieve {
  tables: List<Table>,
  buckets: List<Bucket>,
  lines: List<Line> = [],

  // The bucket that each line was given to. It may not need the line yet, or may have moved on.
  owners: List<u16> = [],
  size: Size = 0,
} where tables.size == part_count and buckets.size == bucket_count

pub fn Sieve.new(max_distance: BitDistance) -> Sieve {
  Sieve {
    tables: List.filled_by(part_count, part => Table.new(max_distance, part)),
    buckets: List.filled(bucket_count, Bucket {}),
  }
}

fn Table.new(max_distance: BitDistance, part: Part) -> Table {
  total = allowance(max_distance, part, tag_parts)
  flips = flips_within(width(part), allowance(max_distance, part, 0))
  Table {
    probes: flips.map(flip => Probe { flip, limit: u16(total - flip.count_ones()) }),
    prefixes: [1, 2].map(steps => Prefix {
      mask: tag_mask(part, steps),
      margin: u32(total - allowance(max_distance, part, steps)),
    }),
  }
}

// Returns every mask of `bits` bits that has at most `radius` of them set.
fn flips_within(bits: Int, radius: Int) -> List<u16> {
  if radius < 0 { return [] }

  var flips: List<u16> = [0]
  for bit in 0..bits {
    for at in 0..flips.size {
      if flips[at].count_ones() < radius { flips.push(flips[at] | (u16(1) << bit)) }
    }
  }

  flips
}

pub fn Sieve.add(edit self, fingerprint: u64) {
  @size += 1
  for part in [0, 1, 2, 3, 4, 5] {
    number = bucket_number(part, key(fingerprint, part))
    if @buckets[number].size % line_size == 0 { @make_room(number) }
    Bucket { first_line, size } = @buckets[number]
    @lines[first_line + size / line_size][size % line_size] = tag(fingerprint, part)
    @buckets[number].size += 1
  }
}

// Removes a fingerprint that was added.
pub simd fn Sieve.remove(edit self, fingerprint: u64) {
  @size -= 1
  for part in [0, 1, 2, 3, 4, 5] {
    edit bucket = @buckets[bucket_number(part, key(fingerprint, part))]
    bucket.size -= 1
    edit lines = @lines[bucket.first_line..][..bucket.size / line_size + 1]
    at = find_tag(lines, tag(fingerprint, part))
    lines[at / line_size][at % line_size] = lines[lines.size - 1][bucket.size % line_size]
  }
}

// Which line a tag is in can't be predicted, so this looks at four before it branches.
inline fn find_tag(lines: [Line], wanted: u32) -> Size {
  for first in 0..lines.size by 4 {
    var equal: u64 = 0
    for k in 0..4 {
      line = lines[min(first + k, lines.size - 1)]
      equal |= u64(masks.bitmask_x16(at => line[at] == wanted)) << (line_size * k)
    }

    if equal != 0 { return first * line_size + masks.first_set_bit(equal) }
  }

  panic("only what was added is removed")
}

// Starts to load the lines that removing a fingerprint will need.
pub fn Sieve.prefetch(self, fingerprint: u64) {
  for part in [0, 1, 2, 3, 4, 5] {
    bucket = @buckets[bucket_number(part, key(fingerprint, part))]
    for k in 0..4 {
      @lines.prefetch(bucket.first_line + min(k, bucket.size / line_size))
    }
  }
}

// A bucket whose lines are full moves to the end, unless it already has a spare one.
fn Sieve.make_room(edit self, number: Size) {
  var bucket = @buckets[number]
  used = lines_for(bucket.size)
  if @owners.get(bucket.first_line + used) == u16(number) { return }

  // Packed, the tables take about one line for each bucket, on top of those that their tags fill.
  if @lines.size > bucket_count + @size * part_count / line_size * 3 / 2 {
    @pack()
    bucket = @buckets[number]
    if @owners.get(bucket.first_line + used) == u16(number) { return }
  }

  first_line = @lines.size
  @lines.grow_by(used + 1 + used / 8, [u32(0); line_size])
  @owners.grow_to(@lines.size, u16(number))
  @lines.copy_items(bucket.first_line, first_line, used)
  @buckets[number].first_line = u32(first_line)
}

// Closes the gaps that buckets have left by moving or shrinking.
fn Sieve.pack(edit self) {
  var packed: Size = 0
  for line in 0..@lines.size {
    owner = @owners[line]
    edit bucket = @buckets[owner]
    if bucket.first_line > line { continue }
    if bucket.first_line == line { bucket.first_line = u32(packed) }

    // One that's nearly full keeps a spare line, if it has one.
    if packed - bucket.first_line < lines_for(bucket.size + line_size / 4) {
      @lines[packed] = @lines[line]
      @owners[packed] = owner
      packed += 1
    }
  }

  @lines.truncate(packed)
  @owners.truncate(packed)
}

// Marks the tags in a line that are within `limit` bits of `wanted`.
inline fn within(line: Line, wanted: u32, limit: u32) -> u16 {
  masks.bitmask_x16(k => u32((line[k] ^ wanted).count_ones()) <= limit)
}

// A search queues up to this many lines from each of this many buckets at a time.
const lines_queued = 8
const buckets_queued = 12

// A line with a tag in it that's within a probe's limit.
type Hit { part: u8, limit: u16, line: u32 }

// Returns a clue of each fingerprint within `max_distance` bits. It may repeat some, and may add a
// few others.
pub simd fn Sieve.clues(self, fingerprint: u64) -> List<Clue> {
  var hits = List<Hit>()

  // How many lines a bucket has can't be predicted, so they're first queued up without branching.
  var queue = [u32(0); lines_queued * buckets_queued]
  var limits = [u32(0); lines_queued * buckets_queued]
  for part, table in @tables {
    own_key = key(fingerprint, part)
    own_tag = tag(fingerprint, part)
    for probes in table.probes.chunks(buckets_queued) {
      var queued: Size = 0, longest: Size = 0
      for probe in probes {
        bucket = @buckets[bucket_number(part, own_key ^ probe.flip)]
        for k in 0..lines_queued { queue[queued + k] = bucket.first_line +% u32(k) }
        for k in 0..lines_queued { limits[queued + k] = probe.limit }
        queued += min(lines_for(bucket.size), lines_queued)
        longest = max(longest, lines_for(bucket.size))
      }

      for at in 0..queued {
        if within(@lines[queue[at]], own_tag, limits[at]) != 0 {
          hits.push(Hit { part: u8(part), limit: u16(limits[at]), line: queue[at] })
        }
      }

      if longest <= lines_queued { continue }
      for probe in probes {
        bucket = @buckets[bucket_number(part, own_key ^ probe.flip)]
        for line in bucket.first_line + lines_queued..bucket.first_line + lines_for(bucket.size) {
          if within(@lines[line], own_tag, probe.limit) != 0 {
            hits.push(Hit { part: u8(part), limit: probe.limit, line: u32(line) })
          }
        }
      }
    }
  }

  var found = List<Clue>()
  for hit in hits { @add_clues(fingerprint, hit, edit found) }
  found
}

// Adds a clue for each tag in a hit's line that's in use, and that the hit's part leads for.
inline fn Sieve.add_clues(self, fingerprint: u64, hit: Hit, edit found: List<Clue>) {
  line = @lines[hit.line]
  own_tag = tag(fingerprint, hit.part)
  var left = u64(within(line, own_tag, hit.limit))
  for prefix in @tables[hit.part].prefixes {
    left &= masks.bitmask_x16(k => {
      u32(((line[k] ^ own_tag) & prefix.mask).count_ones()) +% prefix.margin <= u32(hit.limit)
    })
  }

  while left != 0 {
    k = masks.first_set_bit(left)
    left = masks.clear_first_set_bit(left)
    number = @owners[hit.line]
    bucket = @buckets[number]
    if Int(hit.line - bucket.first_line) * line_size + k < bucket.size {
      found.push(clue(in_place(hit.part, number % (1 << part_size), line[k]), hit.part / 3))
    }
  }
}

spec fn distance_in(part: Part, a: u64, b: u64) -> Int {
  (key(a, part) ^ key(b, part)).count_ones()
}

spec fn distance_after(part: Part, steps: Steps, a: u64, b: u64) -> Int {
  ((tag(a, part) ^ tag(b, part)) & tag_mask(part, steps)).count_ones()
}

// Whether a search for `a` lets `b` through, in the table for `part`.
spec fn meet_in(part: Part, a: u64, b: u64, max_distance: BitDistance) -> Bool {
  in_key = distance_in(part, a, b)
  in_key <= allowance(max_distance, part, 0)
    and in_key + distance_after(part, 1, a, b) <= allowance(max_distance, part, 1)
    and in_key + distance_after(part, 2, a, b) <= allowance(max_distance, part, 2)
    and in_key + (tag(a, part) ^ tag(b, part)).count_ones() <= allowance(max_distance, part, 3)
}

// No close pair slips between the tables.
pub proof fn close_fingerprints_meet(a: u64, b: u64, max_distance: BitDistance) {
  require distance(a, b) <= max_distance

  claim any part in 0..part_count { meet_in(part, a, b, max_distance) }

  parts_add_up(a, b)
  tags_follow_parts(0, a, b)
  tags_follow_parts(1, a, b)
  tags_follow_parts(2, a, b)
  tags_follow_parts(3, a, b)
  tags_follow_parts(4, a, b)
  tags_follow_parts(5, a, b)
  prove meet_in(0, a, b, max_distance)
    or meet_in(1, a, b, max_distance)
    or meet_in(2, a, b, max_distance)
    or meet_in(3, a, b, max_distance)
    or meet_in(4, a, b, max_distance)
    or meet_in(5, a, b, max_distance)
}

proof fn parts_add_up(a: u64, b: u64) {
  claim distance(a, b)
    == distance_in(0, a, b)
      + distance_in(1, a, b)
      + distance_in(2, a, b)
      + distance_in(3, a, b)
      + distance_in(4, a, b)
      + distance_in(5, a, b) by bits
}

proof fn tags_follow_parts(part: Part, a: u64, b: u64) {
  claim distance_after(part, 1, a, b) == distance_in(after(part, 1), a, b) by bits
  claim distance_after(part, 2, a, b)
    == distance_in(after(part, 1), a, b) + distance_in(after(part, 2), a, b) by bits
  claim (tag(a, part) ^ tag(b, part)).count_ones()
    <= distance_in(after(part, 1), a, b)
      + distance_in(after(part, 2), a, b)
      + distance_in(after(part, 3), a, b) by bits
}

// A table knows all the bits of the clue that it gives.
pub proof fn clues_are_right(fingerprint: u64, part: Part) {
  claim clue(in_place(part, key(fingerprint, part), tag(fingerprint, part)), part / 3)
    == clue(fingerprint, part / 3) by bits
}
