// A queue of fingerprints that finds those near a given one, without looking at them all.
//
// A fingerprint is cut into four parts of 16 bits, and is filed in a table under each. If two
// fingerprints are close, then one of their parts must be about four times as close. So a search
// only has to look under the keys that are that close to its own parts.

import ./simhash { distance }

pub type BitDistance = Int where 0 <= it <= 64

// Links are 32 bits wide, and there can be as many dropped entries as live ones.
pub const max_size = 1 << 30

const part_count = 4
const key_count = 1 << 16

// Sweeping visits every key, so it waits until there are enough dropped entries to pay for that.
const min_sweep = 4096

type Part = Int where 0 <= it < part_count

// A link is 1 more than a place in `entries`. It leads nowhere if it's at most `dropped`, so
// dropping an entry doesn't have to touch the tables.
type Link = u32

// For each part, `older` links to the previous entry that has the same key.
type Entry { fingerprint: u64, older: [Link; part_count] }

// `newest` has a link for each key. A search looks under its own key with each of `flips` applied.
type Table { newest: List<Link>, flips: List<u16> } where newest.size == key_count

pub type Index {
  max_distance: BitDistance,
  tables: [Table; part_count],
  entries: List<Entry> = [],
  dropped: Size = 0,
} where dropped <= entries.size

pub fn Index.new(max_distance: BitDistance) -> Index {
  tables = [
    Table.new(radius(max_distance, 0)),
    Table.new(radius(max_distance, 1)),
    Table.new(radius(max_distance, 2)),
    Table.new(radius(max_distance, 3)),
  ]

  Index { max_distance, tables }
}

fn Table.new(radius: Int) -> Table {
  Table { newest: List.filled(key_count, Link(0)), flips: flips_within(radius) }
}

// Returns every mask that has at most `radius` bits set.
fn flips_within(radius: Int) -> List<u16> {
  if radius < 0 { return [] }

  var flips: List<u16> = [0]
  for bit in 0..16 {
    for at in 0..flips.size {
      if flips[at].count_ones() < radius { flips.push(flips[at] | (u16(1) << bit)) }
    }
  }

  flips
}

inline fn key(fingerprint: u64, part: Part) -> u16 { u16.wrap(fingerprint >> (16 * part)) }

// How many bits of a part may differ, for its table to find a fingerprint. It's -1 if the table
// isn't needed. To exceed all four radii takes max_distance + 1 bits.
inline fn radius(max_distance: BitDistance, part: Part) -> Int {
  (max_distance + part_count - part) / part_count - 1
}

inline fn distance_in(part: Part, a: u64, b: u64) -> Int {
  (key(a, part) ^ key(b, part)).count_ones()
}

// Whether a search for `a` comes across `b` in the table for `part`.
inline fn meet_in(part: Part, a: u64, b: u64, max_distance: BitDistance) -> Bool {
  distance_in(part, a, b) <= radius(max_distance, part)
}

// No close pair slips between the tables.
pub proof fn close_fingerprints_meet(a: u64, b: u64, max_distance: BitDistance) {
  require distance(a, b) <= max_distance

  claim any part in 0..part_count { meet_in(part, a, b, max_distance) }

  parts_add_up(a, b)
}

proof fn parts_add_up(a: u64, b: u64) {
  claim distance(a, b)
    == distance_in(0, a, b)
      + distance_in(1, a, b)
      + distance_in(2, a, b)
      + distance_in(3, a, b) by bits
}

pub fn Index.size(self) -> Size { @entries.size - @dropped }

pub fn Index.push(edit self, fingerprint: u64) {
  require @size() < max_size

  link = Link(@entries.size + 1)
  var older = [Link(0); part_count]
  for part in 0..part_count {
    older[part] = replace(edit @tables[part].newest[key(fingerprint, part)], link)
  }

  @entries.push(Entry { fingerprint, older })
}

pub fn Index.drop_oldest(edit self, count: Size) {
  require count <= @size()

  @dropped += count
  if @dropped >= max(@size(), min_sweep) { @sweep() }
}

// Frees the dropped entries, and renumbers the links to the others.
simd fn Index.sweep(edit self) {
  dropped = Link(@dropped)
  @dropped = 0
  @entries.remove_range(0, dropped)
  for edit entry in @entries {
    for edit link in entry.older { link = link.saturating_sub(dropped) }
  }

  for edit table in @tables {
    for edit link in table.newest { link = link.saturating_sub(dropped) }
  }
}

// Returns the position of each fingerprint within the index's distance, once, in no set order.
// Positions count from the oldest fingerprint, which is at 0.
pub simd fn Index.near(self, fingerprint: u64) -> List<Size> {
  var found = List<Size>()

  // All of a table's chains are followed side by side, so that their cache misses overlap. The
  // first table has the most of them.
  var cursors = List.filled(@tables[0].flips.size, Link(0))
  for part in 0..part_count {
    table = @tables[part]
    own_key = key(fingerprint, part)
    var live: Size = 0
    for flip in table.flips {
      link = table.newest[own_key ^ flip]
      cursors[live] = link
      live += Int(link > @dropped)
    }

    while live > 0 {
      for at in 0..replace(edit live, 0) {
        place = Int(cursors[at]) - 1
        entry = @entries[place]
        if @is_first_found_in(part, fingerprint, entry.fingerprint) { found.push(place - @dropped) }
        cursors[live] = entry.older[part]
        live += Int(entry.older[part] > @dropped)
      }
    }
  }

  found
}

// A close pair can meet in several tables, and only the first of them reports it.
inline fn Index.is_first_found_in(self, part: Part, a: u64, b: u64) -> Bool {
  if distance(a, b) > @max_distance { return false }

  for earlier in 0..part {
    if meet_in(earlier, a, b, @max_distance) { return false }
  }

  true
}
