// A queue of fingerprints that finds the filed ones near a given one, without looking at them all.
//
// The sieve gives a few clues, each of which is 16 bits of a fingerprint that may be close. Entries
// are chained under both of their clues, so a search only has to follow those chains.

import ./ring { Ring }
import ./roster { Member }
import ./sieve { BitDistance, Side, Sieve, clue, clue_count, side_of }
import ./simhash { distance }

// Links are 32 bits wide, and can count as many dropped entries as live ones.
pub const max_size = 1 << 30

// A link is `dropped`, plus 1 more than a position in `entries`. It leads nowhere if it's at most
// `dropped`, so dropping an entry doesn't have to touch the chains.
type Link = u32

// An entry that isn't filed has this for its links.
const unfiled = Link.max_value()

// For each side, `older` links to the previous entry that has the same clue.
type Entry { fingerprint: u64, older: [Link; 2] }

pub type Tables {
  max_distance: BitDistance,
  sieve: Sieve,

  // A link for each clue.
  newest: List<Link>,
  entries: Ring<Entry> = Ring.new(),

  // The serial number of the oldest entry.
  pub readonly first_serial: Size = 0,

  // How many entries have been dropped since the links were last renumbered.
  dropped: Link = 0,
}

pub fn Tables.new(max_distance: BitDistance) -> Tables {
  Tables { max_distance, sieve: Sieve.new(max_distance), newest: List.filled(clue_count, Link(0)) }
}

pub fn Tables.size(self) -> Size { @entries.size }

pub fn Tables.fingerprint(self, position: Size) -> u64 { @entries.at(position).fingerprint }

inline fn Tables.entry(self, link: Link) -> Entry { @entries.at(Int(link) - @dropped - 1) }

// Makes the entry at `link` lead to `older`, and returns where it led before.
inline fn Tables.relink(edit self, link: Link, side: Side, older: Link) -> Link {
  var entry = @entry(link)
  before = replace(edit entry.older[side], older)
  @entries.set(Int(link) - @dropped - 1, entry)
  before
}

fn Tables.link_to(self, serial: Size) -> Link { Link(serial - @first_serial + @dropped + 1) }

// Adds a fingerprint, which searches ignore until it's filed.
pub fn Tables.push(edit self, fingerprint: u64) -> Member {
  require @size() < max_size

  @entries.push(Entry { fingerprint, older: [unfiled; 2] })
  Member { serial: @first_serial + @entries.size - 1, fingerprint }
}

pub fn Tables.file(edit self, member: Member) {
  @sieve.add(member)
  link = @link_to(member.serial)
  for side in 0..2 {
    older = @redirect(side, member.fingerprint, link, link)
    _ = @relink(link, side, older)
  }
}

pub fn Tables.unfile(edit self, member: Member) {
  @sieve.remove(member)
  link = @link_to(member.serial)
  for side in 0..2 {
    older = @relink(link, side, unfiled)
    _ = @redirect(side, member.fingerprint, link, older)
  }
}

// Finds the first link in a fingerprint's chain that's at most `limit`, and swaps it for `link`.
inline fn Tables.redirect(
  edit self,
  side: Side,
  fingerprint: u64,
  limit: Link,
  link: Link,
) -> Link {
  var newer = @newest[clue(fingerprint, side)]
  if newer <= limit { return replace(edit @newest[clue(fingerprint, side)], link) }

  while @entry(newer).older[side] > limit { newer = @entry(newer).older[side] }
  @relink(newer, side, link)
}

// Drops the oldest entry, and returns whether it was filed.
pub fn Tables.drop_oldest(edit self) -> Bool {
  entry = @entries.pop()
  @first_serial += 1
  @dropped += 1
  if @dropped == max_size { @renumber() }
  if @size() > 0 { @sieve.prefetch(@entries.at(0).fingerprint) }
  if entry.older[0] == unfiled { return false }

  @sieve.remove(Member { serial: @first_serial - 1, fingerprint: entry.fingerprint })
  true
}

fn Tables.renumber(edit self) {
  dropped = replace(edit @dropped, 0)
  for position in 0..@entries.size {
    var entry = @entries.at(position)
    for edit link in entry.older {
      if link != unfiled { link = link.saturating_sub(dropped) }
    }

    @entries.set(position, entry)
  }

  for edit link in @newest { link = link.saturating_sub(dropped) }
}

// Returns each filed entry within `max_distance` bits, oldest first.
pub simd fn Tables.near(self, fingerprint: u64) -> List<Member> {
  // A search is usually followed by filing the same fingerprint.
  for side in 0..2 { @newest.prefetch(clue(fingerprint, side)) }

  var found = List<Member>(), clues = @sieve.clues(fingerprint)
  if clues.is_empty() { return found }

  clues.sort()
  clues.dedup()
  for each in clues {
    var link = @newest[each]
    while link > @dropped {
      entry = @entry(link)
      if distance(fingerprint, entry.fingerprint) <= @max_distance {
        serial = @first_serial + link - @dropped - 1
        found.push(Member { serial, fingerprint: entry.fingerprint })
      }

      link = entry.older[side_of(each)]
    }
  }

  found.sort_by(member => member.serial)
  found.dedup()
  found
}
