// Narrows a search for near fingerprints down to a few clues, and usually to none.
//
// A fingerprint is cut into six parts, and the bits by which two may differ are shared out among
// the parts as quotas, with one to spare. Read the parts as a ring. For any close pair, some part
// then leads: from there on, the bits that differ stay below the quotas so far.
//
// Each part has a table that's keyed by it, and holds a tag of the three parts that follow. A
// search looks under the keys that are within the part's quota, and compares 16 tags at a time.
// Tags are all that the tables hold, so that they fit in the processor's cache.

import masks
import ./buckets { Buckets, Line, line_size, lines_for }
import ./roster { Member }
import ./simhash { distance }

pub type BitDistance = Int where 0 <= it <= 64

const part_count = 6
const part_size = 11
const tag_parts = 3

type Part = Int where 0 <= it < part_count
type Steps = Int where 0 <= it <= tag_parts

// The last part is what's left of the 64 bits.
inline fn width(part: Part) -> Int {
  if part == part_count - 1 { 9 } else { part_size }
}

inline fn after(part: Part, steps: Steps) -> Part { (part + steps) % part_count }

inline fn key(fingerprint: u64, part: Part) -> u16 {
  u16.wrap(fingerprint >> (part_size * part)) & ((u16(1) << width(part)) - 1)
}

// Three parts have 31 bits if the last is among them. Otherwise one of their 33 is left out.
inline fn tag(fingerprint: u64, part: Part) -> u32 {
  following = u32.wrap(fingerprint.rotate_right(part_size * part + width(part)))
  if 2 <= part <= 4 { following & 0x7fff_ffff } else { following }
}

// Puts a key and a tag back where they came from.
inline fn in_place(part: Part, its_key: u16, its_tag: u32) -> u64 {
  (u64(its_key) | (u64(its_tag) << width(part))).rotate_left(part_size * part)
}

// The quotas add up to max_distance + 1.
inline fn quota(max_distance: BitDistance, part: Part) -> Int {
  (max_distance + part_count - part) / part_count
}

// The most bits that can differ in a leading part and the `steps` parts after it.
inline fn allowance(max_distance: BitDistance, part: Part, steps: Steps) -> Int {
  quota(max_distance, part)
    - 1
    + (if steps >= 1 { quota(max_distance, after(part, 1)) } else { 0 })
    + (if steps >= 2 { quota(max_distance, after(part, 2)) } else { 0 })
    + (if steps >= 3 { quota(max_distance, after(part, 3)) } else { 0 })
}

// The bits of a tag that come from its first part, or its first two.
inline fn tag_mask(part: Part, steps: Steps) -> u32 {
  require 1 <= steps <= 2

  bits = width(after(part, 1)) + (if steps == 2 { width(after(part, 2)) } else { 0 })
  (u32(1) << bits) - 1
}

// A fingerprint has two clues, each made of 16 of its bits. The first three tables know the bits of
// one, and the other three those of the other.
pub const clue_count = 2 << 16
pub type Clue = Int where 0 <= it < clue_count
pub type Side = Int where 0 <= it < 2

pub inline fn clue(fingerprint: u64, side: Side) -> Clue {
  (side << 16) + Int(u16.wrap(fingerprint.rotate_right(24 + 32 * side)))
}

pub inline fn side_of(of: Clue) -> Side { of >> 16 }

const bucket_count = ((part_count - 1) << part_size) + (1 << width(part_count - 1))

inline fn bucket_number(part: Part, its_key: u16) -> Size { (part << part_size) + Int(its_key) }

// A search looks under its own key with `flip` applied, for tags within `limit` bits of its own.
type Probe { flip: u16, limit: u16 }

// A tag that's within a probe's limit must also be `margin` bits inside it, under `mask`.
type Prefix { mask: u32, margin: u32 }

type Table { probes: List<Probe>, prefixes: List<Prefix> }

pub type Sieve {
  tables: List<Table>,
  buckets: Buckets,
  pub readonly members: ProofOnly<List<Member>> = proof_only([]),
} where tables.size == part_count and buckets.all.size == bucket_count
  claim every number in 0..bucket_count { has_tags_of(@members, number, @buckets.tags[number]) }

// Whether a fingerprint gives that tag to the bucket with that number.
spec fn gives(fingerprint: u64, number: Int, its_tag: u32) -> Bool {
  part = number / (1 << part_size)
  0 <= number < bucket_count
    and number == bucket_number(part, key(fingerprint, part))
    and its_tag == tag(fingerprint, part)
}

// A bucket has one copy of a tag for each member that gives it.
spec fn has_tags_of(members: [Member], number: Int, tags: [u32]) -> Bool {
  opaque

  every its_tag: u32 {
    tags.count_of(its_tag) == members.count(member => gives(member.fingerprint, number, its_tag))
  }
}

pub fn Sieve.new(max_distance: BitDistance) -> Sieve {
  claim result.members == []

  Sieve {
    tables: List.filled_by(part_count, part => Table.new(max_distance, part)),
    buckets: Buckets.new(bucket_count),
  }
}

fn Table.new(max_distance: BitDistance, part: Part) -> Table {
  total = allowance(max_distance, part, tag_parts)
  flips = flips_within(width(part), allowance(max_distance, part, 0))
  Table {
    probes: flips.map(flip => Probe { flip, limit: u16(total - flip.count_ones()) }),
    prefixes: [1, 2].map(steps => Prefix {
      mask: tag_mask(part, steps),
      margin: u32(total - allowance(max_distance, part, steps)),
    }),
  }
}

// Returns every mask of `bits` bits that has at most `radius` of them set.
fn flips_within(bits: Int, radius: Int) -> List<u16> {
  if radius < 0 { return [] }

  var flips: List<u16> = [0]
  for bit in 0..bits {
    for at in 0..flips.size {
      if flips[at].count_ones() < radius { flips.push(flips[at] | (u16(1) << bit)) }
    }
  }

  flips
}

pub fn Sieve.add(edit self, member: Member) {
  claim @members == old @members + [member]

  for part in [0, 1, 2, 3, 4, 5] { add_tag(edit @buckets, part, member, @members) }
  @members = proof_only(@members + [member])
}

// Removes a member that was added.
pub simd fn Sieve.remove(edit self, member: Member) {
  proved require @members.has(member)
  claim every other in old @members { other == member or @members.has(other) }

  for part in [0, 1, 2, 3, 4, 5] { remove_tag(edit @buckets, part, member, @members) }
  @members = proof_only(without(@members, member))
}

spec fn without(members: [Member], member: Member) -> [Member] {
  at = members.find(member) else return members
  members.without(at)
}

// Whether the tables for the parts before `part` have changed from one set of members to another.
spec fn has_changed(tags: [List<u32>], part: Int, from: [Member], to: [Member]) -> Bool {
  tags.size == bucket_count and every number in 0..bucket_count {
    if number < part * (1 << part_size) {
      has_tags_of(to, number, tags[number])
    } else {
      has_tags_of(from, number, tags[number])
    }
  }
}

inline fn add_tag(edit all: Buckets, part: Part, member: Member, members: ProofOnly<List<Member>>) {
  proved require has_changed(all.tags, part, members, members + [member])
  claim has_changed(all.tags, part + 1, members, members + [member])

  all.add(bucket_number(part, key(member.fingerprint, part)), tag(member.fingerprint, part))
  prove every number in part * (1 << part_size)..min((part + 1) * (1 << part_size), bucket_count) {
    has_tags_of(members + [member], number, all.tags[number])
  } by {
    unfold has_tags_of(members, number, (old all).tags[number])
    unfold has_tags_of(members + [member], number, all.tags[number])
  }
}

inline fn remove_tag(
  edit all: Buckets,
  part: Part,
  member: Member,
  members: ProofOnly<List<Member>>,
) {
  proved require members.has(member)
    and has_changed(all.tags, part, members, without(members, member))
  claim has_changed(all.tags, part + 1, members, without(members, member))

  proof bucket_has_tag(
    members,
    member,
    part,
    all.tags[bucket_number(part, key(member.fingerprint, part))],
  )
  all.remove(bucket_number(part, key(member.fingerprint, part)), tag(member.fingerprint, part))
  prove every number in part * (1 << part_size)..min((part + 1) * (1 << part_size), bucket_count) {
    has_tags_of(without(members, member), number, all.tags[number])
  } by {
    unfold has_tags_of(members, number, (old all).tags[number])
    unfold has_tags_of(without(members, member), number, all.tags[number])
  }
}

proof fn bucket_has_tag(members: [Member], member: Member, part: Part, tags: [u32]) {
  require members.has(member)
  require has_tags_of(members, bucket_number(part, key(member.fingerprint, part)), tags)

  claim tags.has(tag(member.fingerprint, part))

  number = bucket_number(part, key(member.fingerprint, part))
  its_tag = tag(member.fingerprint, part)
  unfold has_tags_of(members, number, tags)
  prove gives(member.fingerprint, number, its_tag)
  prove members.count(each => gives(each.fingerprint, number, its_tag)) > 0
}

// Starts to load the lines that removing a fingerprint will need.
pub fn Sieve.prefetch(self, fingerprint: u64) {
  for part in [0, 1, 2, 3, 4, 5] {
    @buckets.prefetch(bucket_number(part, key(fingerprint, part)))
  }
}

// Marks the tags in a line that are within `limit` bits of `wanted`.
inline fn within(line: Line, wanted: u32, limit: u32) -> u16 {
  masks.bitmask_x16(k => u32((line[k] ^ wanted).count_ones()) <= limit)
}

// A search queues up to this many lines from each of this many buckets at a time.
const lines_queued = 8
const buckets_queued = 12

// A line with a tag in it that's within a probe's limit.
type Hit { part: u8, limit: u16, line: u32 }

// Returns a clue of each fingerprint within `max_distance` bits. It may repeat some, and may add a
// few others.
pub simd fn Sieve.clues(self, fingerprint: u64) -> List<Clue> {
  var hits = List<Hit>()

  // How many lines a bucket has can't be predicted, so they're first queued up without branching.
  var queue = [u32(0); lines_queued * buckets_queued]
  var limits = [u32(0); lines_queued * buckets_queued]
  for part, table in @tables {
    own_key = key(fingerprint, part)
    own_tag = tag(fingerprint, part)
    for probes in table.probes.chunks(buckets_queued) {
      var queued: Size = 0, longest: Size = 0
      for probe in probes {
        bucket = @buckets.all[bucket_number(part, own_key ^ probe.flip)]
        for k in 0..lines_queued { queue[queued + k] = bucket.first_line +% u32(k) }
        for k in 0..lines_queued { limits[queued + k] = probe.limit }
        queued += min(lines_for(bucket.size), lines_queued)
        longest = max(longest, lines_for(bucket.size))
      }

      for at in 0..queued {
        if within(@buckets.lines[queue[at]], own_tag, limits[at]) != 0 {
          hits.push(Hit { part: u8(part), limit: u16(limits[at]), line: queue[at] })
        }
      }

      if longest <= lines_queued { continue }
      for probe in probes {
        bucket = @buckets.all[bucket_number(part, own_key ^ probe.flip)]
        for line in bucket.first_line + lines_queued..bucket.first_line + lines_for(bucket.size) {
          if within(@buckets.lines[line], own_tag, probe.limit) != 0 {
            hits.push(Hit { part: u8(part), limit: probe.limit, line: u32(line) })
          }
        }
      }
    }
  }

  var found = List<Clue>()
  for hit in hits { @add_clues(fingerprint, hit, edit found) }
  found
}

// Adds a clue for each tag in a hit's line that's in use, and that the hit's part leads for.
inline fn Sieve.add_clues(self, fingerprint: u64, hit: Hit, edit found: List<Clue>) {
  line = @buckets.lines[hit.line]
  own_tag = tag(fingerprint, hit.part)
  var left = u64(within(line, own_tag, hit.limit))
  for prefix in @tables[hit.part].prefixes {
    left &= masks.bitmask_x16(k => {
      u32(((line[k] ^ own_tag) & prefix.mask).count_ones()) +% prefix.margin <= u32(hit.limit)
    })
  }

  while left != 0 {
    k = masks.first_set_bit(left)
    left = masks.clear_first_set_bit(left)
    number = @buckets.owners[hit.line]
    bucket = @buckets.all[number]
    if Int(hit.line - bucket.first_line) * line_size + k < bucket.size {
      found.push(clue(in_place(hit.part, number % (1 << part_size), line[k]), hit.part / 3))
    }
  }
}

spec fn distance_in(part: Part, a: u64, b: u64) -> Int {
  (key(a, part) ^ key(b, part)).count_ones()
}

spec fn distance_after(part: Part, steps: Steps, a: u64, b: u64) -> Int {
  ((tag(a, part) ^ tag(b, part)) & tag_mask(part, steps)).count_ones()
}

// Whether a search for `a` lets `b` through, in the table for `part`.
spec fn meet_in(part: Part, a: u64, b: u64, max_distance: BitDistance) -> Bool {
  in_key = distance_in(part, a, b)
  in_key <= allowance(max_distance, part, 0)
    and in_key + distance_after(part, 1, a, b) <= allowance(max_distance, part, 1)
    and in_key + distance_after(part, 2, a, b) <= allowance(max_distance, part, 2)
    and in_key + (tag(a, part) ^ tag(b, part)).count_ones() <= allowance(max_distance, part, 3)
}

// No close pair slips between the tables.
pub proof fn close_fingerprints_meet(a: u64, b: u64, max_distance: BitDistance) {
  require distance(a, b) <= max_distance

  claim any part in 0..part_count { meet_in(part, a, b, max_distance) }

  parts_add_up(a, b)
  tags_follow_parts(0, a, b)
  tags_follow_parts(1, a, b)
  tags_follow_parts(2, a, b)
  tags_follow_parts(3, a, b)
  tags_follow_parts(4, a, b)
  tags_follow_parts(5, a, b)
  prove meet_in(0, a, b, max_distance)
    or meet_in(1, a, b, max_distance)
    or meet_in(2, a, b, max_distance)
    or meet_in(3, a, b, max_distance)
    or meet_in(4, a, b, max_distance)
    or meet_in(5, a, b, max_distance)
}

proof fn parts_add_up(a: u64, b: u64) {
  claim distance(a, b)
    == distance_in(0, a, b)
      + distance_in(1, a, b)
      + distance_in(2, a, b)
      + distance_in(3, a, b)
      + distance_in(4, a, b)
      + distance_in(5, a, b) by bits
}

proof fn tags_follow_parts(part: Part, a: u64, b: u64) {
  claim distance_after(part, 1, a, b) == distance_in(after(part, 1), a, b) by bits
  claim distance_after(part, 2, a, b)
    == distance_in(after(part, 1), a, b) + distance_in(after(part, 2), a, b) by bits
  claim (tag(a, part) ^ tag(b, part)).count_ones()
    <= distance_in(after(part, 1), a, b)
      + distance_in(after(part, 2), a, b)
      + distance_in(after(part, 3), a, b) by bits
}

// A table knows all the bits of the clue that it gives.
pub proof fn clues_are_right(fingerprint: u64, part: Part) {
  claim clue(in_place(part, key(fingerprint, part), tag(fingerprint, part)), part / 3)
    == clue(fingerprint, part / 3) by bits
}
