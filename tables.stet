// A queue of fingerprints that finds the filed ones near a given one, without looking at them all.
//
// The sieve gives a few clues, each of which is 16 bits of a fingerprint that may be close. Entries
// are chained under both of their clues, so a search only has to follow those chains.

part proofs/tables

import ./ring { Ring }
import ./roster { Member, are_in_order }
import ./sieve { BitDistance, Clue, Side, Sieve, clue, clue_count, side_of }
import ./simhash { distance }

// Links are 32 bits wide, and can count as many dropped entries as live ones.
pub const max_size = 1 << 30

// A link is `dropped`, plus 1 more than a position in `entries`. It leads nowhere if it's at most
// `dropped`, so dropping an entry doesn't have to touch the chains.
type Link = u32

// An entry that isn't filed has this for its links.
const unfiled = Link.max_value()

// For each side, `older` links to the previous entry that has the same clue.
type Entry { fingerprint: u64, older: [Link; 2] }

type Chains {
  // A link for each clue.
  newest: List<Link>,
  entries: Ring<Entry> = Ring.new(),

  // How many entries have been dropped since the links were last renumbered.
  dropped: Link = 0,
} where newest.size == clue_count

pub type Tables {
  pub readonly max_distance: BitDistance,
  sieve: Sieve,
  chains: Chains,

  // The serial number of the oldest entry.
  pub readonly first_serial: Size = 0,
  pub readonly fingerprints: ProofOnly<List<u64>> = proof_only([]),
  pub readonly filed: ProofOnly<List<Bool>> = proof_only([]),
}
  claim @sieve.max_distance == @max_distance
  claim @fingerprints.size <= max_size and @chains.dropped < max_size
  claim @chains.has(0, @fingerprints, @filed) and @chains.has(1, @fingerprints, @filed)
  claim @chains.are_whole(0) and @chains.are_whole(1)
  claim every position, is_filed in @filed {
    if is_filed {
      any member in @sieve.members {
        member.serial == @first_serial + position and member.fingerprint == @fingerprints[position]
      }
    }
  }

// Whether a member is in the queue, filed or not.
pub spec fn Tables.has(self, member: Member) -> Bool {
  @fingerprints.get(member.serial - @first_serial) == member.fingerprint
}

pub spec fn Tables.has_filed(self, member: Member) -> Bool {
  @has(member) and @filed.get(member.serial - @first_serial) == true
}

// Whether only the filing differs.
pub spec fn Tables.has_same_queue(self, other: Tables) -> Bool {
  @max_distance == other.max_distance
    and @first_serial == other.first_serial
    and @fingerprints == other.fingerprints
}

pub fn Tables.new(max_distance: BitDistance) -> Tables {
  claim result.max_distance == max_distance and result.first_serial == 0
  claim result.fingerprints == []

  Tables {
    max_distance,
    sieve: Sieve.new(max_distance),
    chains: Chains { newest: List.filled(clue_count, Link(0)) },
  }
}

pub fn Tables.size(self) -> Size {
  claim result == @fingerprints.size

  @chains.entries.size
}

pub fn Tables.fingerprint(self, position: Size) -> u64 {
  claim @fingerprints.get(position) == result

  @chains.entries.at(position).fingerprint
}

inline fn Chains.entry(self, link: Link) -> Entry { @entries.at(Int(link) - @dropped - 1) }

inline fn Chains.link_to(self, position: Size) -> Link { Link(position + @dropped + 1) }

// Adds a fingerprint, which searches ignore until it's filed.
pub fn Tables.push(edit self, fingerprint: u64) -> Member {
  require @size() < max_size

  claim @max_distance == old @max_distance and @first_serial == old @first_serial
  claim @fingerprints == old @fingerprints + [fingerprint] and @filed == old @filed + [false]
  claim result.serial == @first_serial + old @fingerprints.size
    and result.fingerprint == fingerprint

  @chains.entries.push(Entry { fingerprint, older: [unfiled; 2] })
  @fingerprints = proof_only(@fingerprints + [fingerprint])
  @filed = proof_only(@filed + [false])

  // No chain on either side has the new entry yet.
  proof {
    pushing_keeps_chains((old self).chains, @chains, 0)
    pushing_keeps_chains((old self).chains, @chains, 1)
  }

  Member { serial: @first_serial + @chains.entries.size - 1, fingerprint }
}

pub fn Tables.file(edit self, member: Member) {
  proved require @has(member) and not @has_filed(member)
  claim @has_same_queue(old self)
  claim @filed == (old @filed).with_item_at(member.serial - @first_serial, true)

  position = member.serial - @first_serial
  @sieve.add(member)
  @chains.link_in(0, position, member.fingerprint)
  @chains.link_in(1, position, member.fingerprint)
  @filed = proof_only(@filed.with_item_at(position, true))
}

pub fn Tables.unfile(edit self, member: Member) {
  proved require @has_filed(member)
  claim @has_same_queue(old self)
  claim @filed == (old @filed).with_item_at(member.serial - @first_serial, false)

  position = member.serial - @first_serial
  @sieve.remove(member)
  @chains.link_out(0, position, member.fingerprint)
  @chains.link_out(1, position, member.fingerprint)
  @filed = proof_only(@filed.with_item_at(position, false))
}

inline fn Chains.link_in(edit self, side: Side, position: Size, fingerprint: u64) {
  proved require @are_whole(0) and @are_whole(1) and @entries.size + @dropped < unfiled
  proved require @entries.items().get(position) is some(entry)
    and entry.fingerprint == fingerprint
    and entry.older[side] == unfiled
  claim @differ_at(old self, side, position)
  claim @are_whole(side) and @are_whole(1 - side)

  link = @link_to(position)
  older = @redirect(side, fingerprint, link, link)
  _ = @relink(link, side, older)
  proof other_side_is_kept(old self, self, side, position)
}

inline fn Chains.link_out(edit self, side: Side, position: Size, fingerprint: u64) {
  proved require @are_whole(0) and @are_whole(1) and @entries.size + @dropped < unfiled
  proved require @entries.items().get(position) is some(entry)
    and entry.fingerprint == fingerprint
    and entry.older[side] != unfiled
  claim @differ_at(old self, side, position)
  claim @are_whole(side) and @are_whole(1 - side)

  proof unfold @are_whole(side)
  link = @link_to(position)
  _ = @redirect(side, fingerprint, link, @entry(link).older[side])
  _ = @relink(link, side, unfiled)
  proof other_side_is_kept(old self, self, side, position)
}

// Finds the first link in a fingerprint's chain that's at most `limit`, and swaps it for `link`.
inline fn Chains.redirect(
  edit self,
  side: Side,
  fingerprint: u64,
  limit: Link,
  link: Link,
) -> Link {
  own = clue(fingerprint, side)
  if @newest[own] <= limit { return replace(edit @newest[own], link) }

  @relink(@last_above(side, own, limit), side, link)
}

// Returns the last link in a clue's chain that's above `limit`.
inline fn Chains.last_above(self, side: Side, own: Clue, limit: Link) -> Link {
  proved require @are_whole(side) and side_of(own) == side and @dropped <= limit < @newest[own]
  spec position = Int(result) - @dropped - 1
  claim result > limit and @is_under(position, side, own)
  claim @entries.items()[position].older[side] <= limit

  var newer = @newest[own]
  while @entry(newer).older[side] > limit { newer = @entry(newer).older[side] }

  newer
}

// Makes the entry at `link` lead to `older`, and returns where it led before.
inline fn Chains.relink(edit self, link: Link, side: Side, older: Link) -> Link {
  var entry = @entry(link)
  before = replace(edit entry.older[side], older)
  @entries.set(Int(link) - @dropped - 1, entry)
  before
}

// Drops the oldest entry, and returns whether it was filed.
pub fn Tables.drop_oldest(edit self) -> Bool {
  claim @max_distance == old @max_distance and @first_serial == old @first_serial + 1
  claim old @fingerprints.size > 0 and @fingerprints == (old @fingerprints)[1..]
  claim [result] + @filed == old @filed

  entry = @chains.pop()
  if @chains.entries.size > 0 { @sieve.prefetch(@chains.entries.at(0).fingerprint) }
  was_filed = entry.older[0] != unfiled
  if was_filed {
    @sieve.remove(Member { serial: @first_serial, fingerprint: entry.fingerprint })
  }

  @first_serial += 1
  @fingerprints = proof_only(@fingerprints[1..])
  @filed = proof_only(@filed[1..])
  was_filed
}

inline fn Chains.pop(edit self) -> Entry {
  proved require @are_whole(0) and @are_whole(1) and @dropped < max_size
  claim @are_whole(0) and @are_whole(1) and @dropped < max_size
  claim @entries.size == old @entries.size - 1 and result == (old @entries).items()[0]
  claim every position, entry in @entries.items() {
    is_like(entry, (old @entries).items()[position + 1])
  }

  oldest = @entries.pop()
  @dropped += 1

  // On either side, a link to the dropped entry now leads nowhere.
  proof {
    popping_keeps_chains(old self, self, 0)
    popping_keeps_chains(old self, self, 1)
  }

  if @dropped == max_size { @renumber() }
  oldest
}

fn Chains.renumber(edit self) {
  proved require @are_whole(0) and @are_whole(1)
  claim @are_whole(0) and @are_whole(1) and @dropped == 0 and @entries.size == old @entries.size
  claim every position, entry in @entries.items() {
    is_like(entry, (old @entries).items()[position])
  }

  dropped = replace(edit @dropped, 0)
  for position in 0..@entries.size {
    invariant every at, entry in @entries.items() {
      was = (old @entries).items()[at]
      entry == if at < position { renumbered(was, dropped) } else { was }
    }

    @entries.set(position, renumbered(@entries.at(position), dropped))
  }

  for each in 0..clue_count { @newest[each] = @newest[each].saturating_sub(dropped) }

  // On either side, each link leads where it did.
  proof {
    renumbering_keeps_chains(old self, self, 0)
    renumbering_keeps_chains(old self, self, 1)
  }
}

inline fn renumbered(entry: Entry, dropped: Link) -> Entry {
  [first, second] = entry.older
  Entry {
    fingerprint: entry.fingerprint,
    older: [
      if first == unfiled { unfiled } else { first.saturating_sub(dropped) },
      if second == unfiled { unfiled } else { second.saturating_sub(dropped) },
    ],
  }
}

pub spec fn Tables.finds(self, fingerprint: u64, member: Member) -> Bool {
  @has_filed(member) and distance(fingerprint, member.fingerprint) <= @max_distance
}

// Returns each filed entry within `max_distance` bits, oldest first.
pub simd fn Tables.near(self, fingerprint: u64) -> List<Member> {
  claim every member: Member { result.has(member) == @finds(fingerprint, member) }
  claim are_in_order(result)

  // A search is usually followed by filing the same fingerprint.
  for side in 0..2 { @chains.newest.prefetch(clue(fingerprint, side)) }

  var found = List<Member>(), clues = @sieve.clues(fingerprint)
  prove every member: Member {
    if @finds(fingerprint, member) {
      @sieve.members.has(member)
        and (clues.has(clue(member.fingerprint, 0)) or clues.has(clue(member.fingerprint, 1)))
    }
  }

  if clues.is_empty() { return found }

  clues.sort()
  clues.dedup()
  for at, each in clues {
    invariant every member in found { @finds(fingerprint, member) }
    invariant every member: Member {
      if @finds(fingerprint, member)
          and (clues[..at].has(clue(member.fingerprint, 0))
            or clues[..at].has(clue(member.fingerprint, 1))) {
        found.has(member)
      }
    }

    @search_chain(fingerprint, each, edit found)
  }

  prove every member: Member { found.has(member) == @finds(fingerprint, member) }
  found.sort_by(member => member.serial)
  proof dedup_orders(found)
  found.dedup()
  found
}

inline fn Tables.search_chain(self, fingerprint: u64, wanted: Clue, edit found: List<Member>) {
  claim every member: Member {
    found.has(member)
      == ((old found).has(member)
        or @finds(fingerprint, member)
          and (clue(member.fingerprint, 0) == wanted or clue(member.fingerprint, 1) == wanted))
  }

  side = side_of(wanted)
  proof unfold @chains.are_whole(side)
  var link = @chains.newest[wanted]
  while link > @chains.dropped {
    invariant link <= @chains.dropped
      or @chains.is_under(Int(link) - @chains.dropped - 1, side, wanted)
    invariant every member: Member {
      found.has(member)
        == ((old found).has(member)
          or @finds(fingerprint, member)
            and clue(member.fingerprint, side) == wanted
            and member.serial - @first_serial >= link - @chains.dropped)
    }

    entry = @chains.entry(link)
    if distance(fingerprint, entry.fingerprint) <= @max_distance {
      serial = @first_serial + link - @chains.dropped - 1
      found.push(Member { serial, fingerprint: entry.fingerprint })
    }

    link = entry.older[side]
  }
}
