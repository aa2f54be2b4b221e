// A queue of fingerprints that finds those near a given one, without looking at them all.
//
// A fingerprint is cut into four parts of 16 bits, and is filed in a table under each. If two
// fingerprints are close, then one of their parts must be about four times as close. So a search
// only has to look under the keys that are that close to its own parts.

import ./roster { Member }
import ./simhash { distance }

pub type BitDistance = Int where 0 <= it <= 64

// Links are 32 bits wide, and there can be as many dropped entries as live ones.
pub const max_size = 1 << 30

const part_count = 4
const key_count = 1 << 16

type Part = Int where 0 <= it < part_count

// A link is `dropped`, plus 1 more than a position in `entries`. It leads nowhere if it's at most
// `dropped`, so dropping an entry doesn't have to touch the chains.
type Link = u32

// An entry that isn't filed has this for its links.
const unfiled = Link.max_value()

// For each part, `older` links to the previous entry that has the same key.
type Entry { fingerprint: u64, older: [Link; part_count] }

// `newest` has a link for each key. A search looks under its own key with each of `flips` applied.
type Table { newest: List<Link>, flips: List<u16> } where newest.size == key_count

pub type Tables {
  max_distance: BitDistance,
  tables: [Table; part_count],
  entries: Deque<Entry> = Deque(),

  // The serial number of the oldest entry.
  pub readonly first_serial: Size = 0,

  // How many entries have been dropped since the links were last renumbered.
  dropped: Link = 0,
}

pub fn Tables.new(max_distance: BitDistance) -> Tables {
  tables = [
    Table.new(radius(max_distance, 0)),
    Table.new(radius(max_distance, 1)),
    Table.new(radius(max_distance, 2)),
    Table.new(radius(max_distance, 3)),
  ]

  Tables { max_distance, tables }
}

fn Table.new(radius: Int) -> Table {
  Table { newest: List.filled(key_count, Link(0)), flips: flips_within(radius) }
}

// Returns every mask that has at most `radius` bits set.
fn flips_within(radius: Int) -> List<u16> {
  if radius < 0 { return [] }

  var flips: List<u16> = [0]
  for bit in 0..16 {
    for at in 0..flips.size {
      if flips[at].count_ones() < radius { flips.push(flips[at] | (u16(1) << bit)) }
    }
  }

  flips
}

inline fn key(fingerprint: u64, part: Part) -> u16 { u16.wrap(fingerprint >> (16 * part)) }

// How many bits of a part may differ, for its table to find a fingerprint. It's -1 if the table
// isn't needed. To exceed all four radii takes max_distance + 1 bits.
inline fn radius(max_distance: BitDistance, part: Part) -> Int {
  (max_distance + part_count - part) / part_count - 1
}

inline fn distance_in(part: Part, a: u64, b: u64) -> Int {
  (key(a, part) ^ key(b, part)).count_ones()
}

// Whether a search for `a` comes across `b` in the table for `part`.
inline fn meet_in(part: Part, a: u64, b: u64, max_distance: BitDistance) -> Bool {
  distance_in(part, a, b) <= radius(max_distance, part)
}

// No close pair slips between the tables.
pub proof fn close_fingerprints_meet(a: u64, b: u64, max_distance: BitDistance) {
  require distance(a, b) <= max_distance

  claim any part in 0..part_count { meet_in(part, a, b, max_distance) }

  parts_add_up(a, b)
}

proof fn parts_add_up(a: u64, b: u64) {
  claim distance(a, b)
    == distance_in(0, a, b)
      + distance_in(1, a, b)
      + distance_in(2, a, b)
      + distance_in(3, a, b) by bits
}

pub fn Tables.size(self) -> Size { @entries.size }

pub fn Tables.fingerprint(self, position: Size) -> u64 { @entries[position].fingerprint }

inline fn Tables.entry(self, link: Link) -> edit Entry { @entries[Int(link) - @dropped - 1] }

fn Tables.link_to(self, serial: Size) -> Link { Link(serial - @first_serial + @dropped + 1) }

// Adds a fingerprint, which searches ignore until it's filed.
pub fn Tables.push(edit self, fingerprint: u64) -> Member {
  require @size() < max_size

  @entries.push_back(Entry { fingerprint, older: [unfiled; part_count] })
  Member { serial: @first_serial + @entries.size - 1, fingerprint }
}

pub fn Tables.file(edit self, member: Member) {
  link = @link_to(member.serial)
  for part in 0..part_count {
    older = @redirect(part, member.fingerprint, link, link)
    @entry(link).older[part] = older
  }
}

pub fn Tables.unfile(edit self, member: Member) {
  link = @link_to(member.serial)
  for part in 0..part_count {
    older = replace(edit @entry(link).older[part], unfiled)
    _ = @redirect(part, member.fingerprint, link, older)
  }
}

// Finds the first link in a fingerprint's chain that's at most `limit`, and swaps it for `link`.
inline fn Tables.redirect(
  edit self,
  part: Part,
  fingerprint: u64,
  limit: Link,
  link: Link,
) -> Link {
  var newer = @tables[part].newest[key(fingerprint, part)]
  if newer <= limit {
    return replace(edit @tables[part].newest[key(fingerprint, part)], link)
  }

  while @entry(newer).older[part] > limit { newer = @entry(newer).older[part] }
  replace(edit @entry(newer).older[part], link)
}

// Drops the oldest entry, and returns whether it was filed.
pub fn Tables.drop_oldest(edit self) -> Bool {
  entry = @entries.pop_front() else panic("only entries that are held are dropped")
  @first_serial += 1
  @dropped += 1
  if @dropped == max_size { @renumber() }
  entry.older[0] != unfiled
}

fn Tables.renumber(edit self) {
  dropped = replace(edit @dropped, 0)
  for position in 0..@entries.size {
    for edit link in @entries[position].older {
      if link != unfiled { link = link.saturating_sub(dropped) }
    }
  }

  for edit table in @tables {
    for edit link in table.newest { link = link.saturating_sub(dropped) }
  }
}

// Returns each filed entry within `max_distance` bits, oldest first.
pub simd fn Tables.near(self, fingerprint: u64) -> List<Member> {
  var found = List<Member>()

  // All of a table's chains are followed side by side, so that their cache misses overlap. The
  // first table has the most of them.
  var cursors = List.filled(@tables[0].flips.size, Link(0))
  for part in 0..part_count {
    table = @tables[part]
    own_key = key(fingerprint, part)
    var live: Size = 0
    for flip in table.flips {
      link = table.newest[own_key ^ flip]
      cursors[live] = link
      live += Int(link > @dropped)
    }

    while live > 0 {
      for at in 0..replace(edit live, 0) {
        entry = @entry(cursors[at])
        if distance(fingerprint, entry.fingerprint) <= @max_distance {
          serial = @first_serial + cursors[at] - @dropped - 1
          found.push(Member { serial, fingerprint: entry.fingerprint })
        }

        cursors[live] = entry.older[part]
        live += Int(entry.older[part] > @dropped)
      }
    }
  }

  found.sort_by(member => member.serial)
  found.dedup()
  found
}
