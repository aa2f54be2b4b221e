// Narrows a search for near fingerprints down to a few clues, and usually to none.
//
// A fingerprint is cut into six parts, and the bits by which two may differ are shared out among
// the parts as quotas, with one to spare. Read the parts as a ring. For any close pair, some part
// then leads: from there on, the bits that differ stay below the quotas so far.
//
// Each part has a table that's keyed by it, and holds a tag of the three parts that follow. A
// search looks under the keys that are within the part's quota, and compares 16 tags at a time.
// Tags are all that the tables hold, so that they fit in the processor's cache.

part proofs/sieve

import masks
import ./buckets { Bucket, Buckets, Line, line_size, lines_for }
import ./roster { Member }
import ./simhash { distance }

pub type BitDistance = Int where 0 <= it <= 64

const part_count = 6
const part_size = 11
const tag_parts = 3

type Part = Int where 0 <= it < part_count
type Steps = Int where 0 <= it <= tag_parts

// The last part is what's left of the 64 bits.
inline fn width(part: Part) -> Int {
  if part == part_count - 1 { 9 } else { part_size }
}

inline fn after(part: Part, steps: Steps) -> Part { (part + steps) % part_count }

inline fn key(fingerprint: u64, part: Part) -> u16 {
  u16.wrap(fingerprint >> (part_size * part)) & ((u16(1) << width(part)) - 1)
}

// Three parts have 31 bits if the last is among them. Otherwise one of their 33 is left out.
inline fn tag(fingerprint: u64, part: Part) -> u32 {
  following = u32.wrap(fingerprint.rotate_right(part_size * part + width(part)))
  if 2 <= part <= 4 { following & 0x7fff_ffff } else { following }
}

// Puts a key and a tag back where they came from.
inline fn in_place(part: Part, its_key: u16, its_tag: u32) -> u64 {
  (u64(its_key) | (u64(its_tag) << width(part))).rotate_left(part_size * part)
}

// The quotas add up to max_distance + 1.
inline fn quota(max_distance: BitDistance, part: Part) -> Int {
  (max_distance + part_count - part) / part_count
}

// The most bits that can differ in a leading part and the `steps` parts after it.
inline fn allowance(max_distance: BitDistance, part: Part, steps: Steps) -> Int {
  quota(max_distance, part)
    - 1
    + (if steps >= 1 { quota(max_distance, after(part, 1)) } else { 0 })
    + (if steps >= 2 { quota(max_distance, after(part, 2)) } else { 0 })
    + (if steps >= 3 { quota(max_distance, after(part, 3)) } else { 0 })
}

// The bits of a tag that come from its first part, or its first two.
inline fn tag_mask(part: Part, steps: Steps) -> u32 {
  require 1 <= steps <= 2

  bits = width(after(part, 1)) + (if steps == 2 { width(after(part, 2)) } else { 0 })
  (u32(1) << bits) - 1
}

// A fingerprint has two clues, each made of 16 of its bits.
pub const clue_count = 2 << 16
pub type Clue = Int where 0 <= it < clue_count
pub type Side = Int where 0 <= it < 2

pub inline fn clue(fingerprint: u64, side: Side) -> Clue {
  (side << 16) + Int(u16.wrap(fingerprint.rotate_right(24 + 32 * side)))
}

pub inline fn side_of(of: Clue) -> Side { of >> 16 }

// A table knows the bits of its own part and the next three. Clue 0 is bits 24 to 39, which lie in
// parts 2 and 3, so the first three tables know it. Clue 1 lies in parts 5 and 0, for the other
// three.
inline fn side_known_to(part: Part) -> Side { part / (part_count / 2) }

const bucket_count = ((part_count - 1) << part_size) + (1 << width(part_count - 1))

inline fn bucket_number(part: Part, its_key: u16) -> Size { (part << part_size) + Int(its_key) }

// A search looks under its own key with `flip` applied, for tags within `limit` bits of its own.
type Probe { flip: u16, limit: u16 }

// A tag that's within a probe's limit must also be `margin` bits inside it, under `mask`.
type Prefix { mask: u32, margin: u32 }

type Table { probes: List<Probe>, prefixes: List<Prefix> }

pub type Sieve {
  tables: List<Table>,
  buckets: Buckets,
  pub readonly max_distance: ProofOnly<BitDistance>,
  pub readonly members: ProofOnly<List<Member>> = proof_only([]),
} where tables.size == part_count and buckets.all.size == bucket_count
  claim every part in 0..part_count { is_table_for(@max_distance, part, @tables[part]) }
  claim every number in 0..bucket_count { has_tags_of(@members, number, @buckets.tags[number]) }

// Whether a fingerprint gives that tag to the bucket with that number.
spec fn gives(fingerprint: u64, number: Int, its_tag: u32) -> Bool {
  part = number / (1 << part_size)
  0 <= number < bucket_count
    and number == bucket_number(part, key(fingerprint, part))
    and its_tag == tag(fingerprint, part)
}

// A bucket has one copy of a tag for each member that gives it.
spec fn has_tags_of(members: [Member], number: Int, tags: [u32]) -> Bool {
  opaque

  every its_tag: u32 {
    tags.count_of(its_tag) == members.count(member => gives(member.fingerprint, number, its_tag))
  }
}

pub fn Sieve.new(max_distance: BitDistance) -> Sieve {
  claim result.members == [] and result.max_distance == max_distance

  Sieve {
    tables: List.filled_by(part_count, part => Table.new(max_distance, part)),
    buckets: Buckets.new(bucket_count),
    max_distance: proof_only(max_distance),
  }
}

// Whether a table probes each key within its allowance, and sets no limit that's tighter than
// those.
spec fn is_table_for(max_distance: BitDistance, part: Part, table: Table) -> Bool {
  opaque

  total = allowance(max_distance, part, tag_parts)
  (every flip: u16 {
    if flip < 1 << width(part) and flip.count_ones() <= allowance(max_distance, part, 0) {
      any probe in table.probes {
        probe.flip == flip and probe.limit == total - flip.count_ones()
      }
    }
  })
    and every prefix in table.prefixes {
      prefix.mask == tag_mask(part, 1) and prefix.margin == total - allowance(max_distance, part, 1)
        or prefix.mask == tag_mask(part, 2)
          and prefix.margin == total - allowance(max_distance, part, 2)
    }
}

fn Table.new(max_distance: BitDistance, part: Part) -> Table {
  claim is_table_for(max_distance, part, result)

  total = allowance(max_distance, part, tag_parts)
  flips = flips_within(width(part), allowance(max_distance, part, 0))
  Table {
    probes: flips.map(flip => Probe { flip, limit: u16(total - flip.count_ones()) }),
    prefixes: [1, 2].map(steps => Prefix {
      mask: tag_mask(part, steps),
      margin: u32(total - allowance(max_distance, part, steps)),
    }),
  }
}

// Returns every mask of `bits` bits that has at most `radius` of them set.
fn flips_within(bits: Int, radius: Int) -> List<u16> {
  require 0 <= bits <= part_size

  claim has_flips(result, bits, radius)

  if radius < 0 { return [] }

  var flips: List<u16> = [0]
  for bit in 0..bits {
    spec lower = flips
    for at in 0..flips.size {
      invariant every flip in lower[..at] {
        if flip.count_ones() < radius { flips.has(flip | (u16(1) << bit)) }
      }

      if flips[at].count_ones() < radius { flips.push(flips[at] | (u16(1) << bit)) }
    }

    prove every flip: u16 {
      if flip < 1 << (bit + 1) and flip.count_ones() <= radius { flips.has(flip) }
    } by {
      top_bit_comes_off(flip, bit)
    }
  }

  flips
}

spec fn has_flips(flips: [u16], bits: Int, radius: Int) -> Bool {
  require 0 <= bits <= part_size

  every flip: u16 {
    if flip < 1 << bits and flip.count_ones() <= radius { flips.has(flip) }
  }
}

pub fn Sieve.add(edit self, member: Member) {
  claim @members == old @members + [member] and @max_distance == old @max_distance

  for part in 0..part_count { add_tag(edit @buckets, part, member, @members) }
  @members = proof_only(@members + [member])
}

// Removes a member that was added.
pub simd fn Sieve.remove(edit self, member: Member) {
  proved require @members.has(member)
  claim every other in old @members { other == member or @members.has(other) }
  claim @max_distance == old @max_distance

  for part in 0..part_count { remove_tag(edit @buckets, part, member, @members) }
  @members = proof_only(without(@members, member))
}

spec fn without(members: [Member], member: Member) -> [Member] {
  at = members.find(member) else return members
  members.without(at)
}

// Whether the tables for the parts before `part` have changed from one set of members to another.
spec fn has_changed(tags: [List<u32>], part: Int, from: [Member], to: [Member]) -> Bool {
  tags.size == bucket_count and every number in 0..bucket_count {
    if number < part * (1 << part_size) {
      has_tags_of(to, number, tags[number])
    } else {
      has_tags_of(from, number, tags[number])
    }
  }
}

inline fn add_tag(edit all: Buckets, part: Part, member: Member, members: ProofOnly<List<Member>>) {
  proved require has_changed(all.tags, part, members, members + [member])
  claim has_changed(all.tags, part + 1, members, members + [member])

  all.add(bucket_number(part, key(member.fingerprint, part)), tag(member.fingerprint, part))
  prove every number in part * (1 << part_size)..min((part + 1) * (1 << part_size), bucket_count) {
    has_tags_of(members + [member], number, all.tags[number])
  } by {
    unfold has_tags_of(members, number, (old all).tags[number])
  }
}

inline fn remove_tag(
  edit all: Buckets,
  part: Part,
  member: Member,
  members: ProofOnly<List<Member>>,
) {
  proved require members.has(member)
    and has_changed(all.tags, part, members, without(members, member))
  claim has_changed(all.tags, part + 1, members, without(members, member))

  proof bucket_has_tag(
    members,
    member,
    part,
    all.tags[bucket_number(part, key(member.fingerprint, part))],
  )
  all.remove(bucket_number(part, key(member.fingerprint, part)), tag(member.fingerprint, part))
  prove every number in part * (1 << part_size)..min((part + 1) * (1 << part_size), bucket_count) {
    has_tags_of(without(members, member), number, all.tags[number])
  }
}

// Starts to load the lines that removing a fingerprint will need.
pub fn Sieve.prefetch(self, fingerprint: u64) {
  for part in 0..part_count {
    @buckets.prefetch(bucket_number(part, key(fingerprint, part)))
  }
}

// Marks the tags in a line that are within `limit` bits of `wanted`.
inline fn within(line: Line, wanted: u32, limit: u32) -> u16 {
  claim every k in 0..line_size {
    has_bit(u64(result), k) == ((line[k] ^ wanted).count_ones() <= limit)
  }

  masks.bitmask_x16(k => u32((line[k] ^ wanted).count_ones()) <= limit)
}

inline fn Sieve.is_hit(self, line: Size, wanted: u32, limit: u32) -> Bool {
  claim if has_match(@buckets.lines, line, wanted, limit) { result }

  within(@buckets.lines[line], wanted, limit) != 0
}

spec fn has_match(lines: [Line], line: Int, wanted: u32, limit: Int) -> Bool {
  opaque

  0 <= line < lines.size
    and any k in 0..line_size { (lines[line][k] ^ wanted).count_ones() <= limit }
}

// A search queues up to this many lines from each of this many buckets at a time.
const lines_queued = 8
const buckets_queued = 12

// For each line in the queue, its number or its probe's limit.
type Queue = [u32; lines_queued * buckets_queued]

// A line with a tag in it that's within a probe's limit.
type Hit { part: u8, limit: u16, line: u32 }

spec fn has_hit(hits: [Hit], part: Int, limit: Int, line: Int) -> Bool {
  any hit in hits { hit.part == part and hit.limit == limit and hit.line == line }
}

spec fn Sieve.probed(self, part: Part, own_key: u16, probe: Probe) -> Bucket {
  @buckets.all.get(bucket_number(part, own_key ^ probe.flip)) else Bucket {}
}

// A bucket's size is a u32, so this count takes in all the lines of any bucket.
const all_lines = 1 << 32

// Whether `hits` has each matching line among the first `count` of a probe's bucket.
spec fn Sieve.has_hits(
  self,
  hits: [Hit],
  part: Part,
  own_key: u16,
  own_tag: u32,
  probe: Probe,
  count: Int,
) -> Bool {
  bucket = @probed(part, own_key, probe)
  every line in Int(bucket.first_line)..bucket.first_line + min(lines_for(bucket.size), count) {
    if has_match(@buckets.lines, line, own_tag, probe.limit) {
      has_hit(hits, part, probe.limit, line)
    }
  }
}

spec fn Sieve.has_all_hits(self, hits: [Hit], part: Part, fingerprint: u64, probe: Probe) -> Bool {
  @has_hits(hits, part, key(fingerprint, part), tag(fingerprint, part), probe, all_lines)
}

// Returns a clue of each fingerprint within `max_distance` bits. It may repeat some, and may add a
// few others.
pub simd fn Sieve.clues(self, fingerprint: u64) -> List<Clue> {
  claim every member in @members {
    if distance(fingerprint, member.fingerprint) <= @max_distance {
      result.has(clue(member.fingerprint, 0)) or result.has(clue(member.fingerprint, 1))
    }
  }

  hits = @hits(fingerprint)
  var found = List<Clue>()
  for hit in hits { @add_clues(fingerprint, hit, edit found) }

  prove every member in @members {
    if distance(fingerprint, member.fingerprint) <= @max_distance {
      found.has(clue(member.fingerprint, 0)) or found.has(clue(member.fingerprint, 1))
    }
  } by {
    close_fingerprints_meet(fingerprint, member.fingerprint, @max_distance)
    prove every part in 0..part_count {
      if meet_in(part, fingerprint, member.fingerprint, @max_distance) {
        found.has(clue(member.fingerprint, side_known_to(part)))
      }
    } by {
      member_gives_clue(self, fingerprint, member, part, hits, found)
    }
  }

  found
}

inline fn Sieve.hits(self, fingerprint: u64) -> List<Hit> {
  claim every part in 0..part_count {
    every probe in @tables[part].probes { @has_all_hits(result, part, fingerprint, probe) }
  }

  var hits = List<Hit>()
  var queue = [u32(0); lines_queued * buckets_queued]
  var limits = [u32(0); lines_queued * buckets_queued]
  for part, table in @tables {
    invariant every done in 0..part {
      every probe in @tables[done].probes { @has_all_hits(hits, done, fingerprint, probe) }
    }

    own_key = key(fingerprint, part)
    own_tag = tag(fingerprint, part)
    var first: Size = 0
    while first < table.probes.size {
      invariant every probe in table.probes[..first] {
        @has_all_hits(hits, part, fingerprint, probe)
      }

      probes = table.probes[first..min(first + buckets_queued, table.probes.size)]
      first += probes.size
      longest = @search_short(part, own_key, own_tag, probes, edit queue, edit limits, edit hits)
      if longest > lines_queued { @search_long(part, own_key, own_tag, probes, edit hits) }
    }
  }

  hits
}

// Searches the first `lines_queued` lines of each probe's bucket, and returns the most that one
// has.
inline fn Sieve.search_short(
  self,
  part: Part,
  own_key: u16,
  own_tag: u32,
  probes: [Probe],
  edit queue: Queue,
  edit limits: Queue,
  edit hits: List<Hit>,
) -> Size {
  require probes.size <= buckets_queued

  claim every hit in old hits { hits.has(hit) }
  claim every probe in probes { @has_hits(hits, part, own_key, own_tag, probe, lines_queued) }
  claim every probe in probes { lines_for(@probed(part, own_key, probe).size) <= result }

  // How many lines a bucket has can't be predicted, so they're first queued up without branching.
  var queued: Size = 0, longest: Size = 0
  spec var starts = List<Int>()
  for number, probe in probes {
    invariant starts.size == number and queued <= number * lines_queued
    invariant every done, start in starts {
      its = @probed(part, own_key, probes[done])
      end = start + min(lines_for(its.size), lines_queued)
      0 <= start and end <= queued and lines_for(its.size) <= longest and every at in start..end {
        queue[at] == its.first_line + at - start and limits[at] == probes[done].limit
      }
    }

    bucket = @buckets.all[bucket_number(part, own_key ^ probe.flip)]
    prove bucket.size == 0 or bucket.first_line + lines_for(bucket.size) - 1 < @buckets.owners.size
    for k in 0..lines_queued { queue[queued + k] = bucket.first_line +% u32(k) }
    for k in 0..lines_queued { limits[queued + k] = probe.limit }
    spec starts = starts + [queued]
    queued += min(lines_for(bucket.size), lines_queued)
    longest = max(longest, lines_for(bucket.size))
  }

  for at in 0..queued {
    invariant every hit in old hits { hits.has(hit) }
    invariant every done in 0..at {
      if has_match(@buckets.lines, queue[done], own_tag, limits[done]) {
        has_hit(hits, part, limits[done], queue[done])
      }
    }

    if @is_hit(queue[at], own_tag, limits[at]) {
      hits.push(Hit { part: u8(part), limit: u16(limits[at]), line: queue[at] })
    }
  }

  prove every number, probe in probes {
    its = @probed(part, own_key, probe)
    every line in Int(its.first_line)..its.first_line + min(lines_for(its.size), lines_queued) {
      at = starts[number] + line - its.first_line
      0 <= at < queued
        and queue[at] == line
        and limits[at] == probe.limit
        and if has_match(@buckets.lines, line, own_tag, probe.limit) {
          has_hit(hits, part, probe.limit, line)
        }
    }
  }

  longest
}

// Searches the lines that the queue had no room for.
inline fn Sieve.search_long(
  self,
  part: Part,
  own_key: u16,
  own_tag: u32,
  probes: [Probe],
  edit hits: List<Hit>,
) {
  proved require every probe in probes {
    @has_hits(hits, part, own_key, own_tag, probe, lines_queued)
  }

  claim every hit in old hits { hits.has(hit) }
  claim every probe in probes { @has_hits(hits, part, own_key, own_tag, probe, all_lines) }

  for probe in probes {
    bucket = @buckets.all[bucket_number(part, own_key ^ probe.flip)]
    for line in bucket.first_line + lines_queued..bucket.first_line + lines_for(bucket.size) {
      invariant @has_hits(hits, part, own_key, own_tag, probe, line - bucket.first_line)

      if @is_hit(line, own_tag, probe.limit) {
        hits.push(Hit { part: u8(part), limit: probe.limit, line: u32(line) })
      }
    }
  }
}

// Whether a tag is within a hit's limit, and the hit's part leads for it.
spec fn passes(other: u32, own_tag: u32, limit: Int, prefixes: [Prefix]) -> Bool {
  (other ^ own_tag).count_ones() <= limit and every prefix in prefixes {
    ((other ^ own_tag) & prefix.mask).count_ones() + prefix.margin <= limit
  }
}

// The clue that a hit owes for one of the tags in its line, if that's in use and passes.
spec fn Sieve.clue_owed(self, fingerprint: u64, hit: Hit, k: Int) -> Clue? {
  opaque

  if hit.part >= part_count or hit.line >= @buckets.lines.size or not (0 <= k < line_size) {
    return none
  }

  number = @buckets.owners[hit.line]
  bucket = try @buckets.all.get(number)
  other = @buckets.lines[hit.line][k]
  if (Int(hit.line) - bucket.first_line) * line_size + k >= bucket.size { return none }
  if not passes(other, tag(fingerprint, hit.part), hit.limit, @tables[hit.part].prefixes) {
    return none
  }

  clue(in_place(hit.part, number % (1 << part_size), other), side_known_to(hit.part))
}

spec fn Sieve.has_clues(self, found: [Clue], fingerprint: u64, hit: Hit) -> Bool {
  every k in 0..line_size {
    if @clue_owed(fingerprint, hit, k) is some(owed) { found.has(owed) }
  }
}

// Adds a clue for each tag in a hit's line that's in use, and that the hit's part leads for.
inline fn Sieve.add_clues(self, fingerprint: u64, hit: Hit, edit found: List<Clue>) {
  claim every each in old found { found.has(each) }
  claim @has_clues(found, fingerprint, hit)

  line = @buckets.lines[hit.line]
  var left = passing(line, tag(fingerprint, hit.part), hit.limit, @tables[hit.part].prefixes)
  while left != 0 {
    invariant every k in 0..line_size {
      if @clue_owed(fingerprint, hit, k) is some(owed) { has_bit(left, k) or found.has(owed) }
    }

    k = masks.first_set_bit(left)
    left = masks.clear_first_set_bit(left)
    number = @buckets.owners[hit.line]
    bucket = @buckets.all[number]
    if Int(hit.line - bucket.first_line) * line_size + k < bucket.size {
      found.push(
        clue(in_place(hit.part, number % (1 << part_size), line[k]), side_known_to(hit.part))
      )
    }
  }
}

// Marks the tags in a line that pass.
inline fn passing(line: Line, own_tag: u32, limit: u16, prefixes: [Prefix]) -> u64 {
  claim every k in 0..line_size {
    if passes(line[k], own_tag, limit, prefixes) { has_bit(result, k) }
  }

  var left = u64(within(line, own_tag, limit))
  for prefix in prefixes {
    left &= masks.bitmask_x16(k => {
      u32(((line[k] ^ own_tag) & prefix.mask).count_ones()) +% prefix.margin <= u32(limit)
    })
  }

  left
}
