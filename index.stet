// A queue of fingerprints that finds those near a given one, without looking at them all.
//
// Most are filed in tables. The copies in a flood would all land under the same few keys, and each
// new copy would have thousands of neighbors. So those are kept in a crowd instead, which a search
// only looks into if it's near the crowd's center.

part proofs/index

import ./roster { Member, Roster, are_distinct, are_in_order }
import ./sieve { BitDistance }
import ./simhash { distance, majority }
import ./tables { Tables }
import ./window { Split, Window, are_within, max_window_end }

// A fingerprint with this many neighbors in the tables starts a crowd.
const crowd_size = 32

// A smaller crowd goes back into the tables, since every search has to look at its center.
const min_crowd_size = 16

// Each fingerprint is either filed in `tables`, or is in one crowd.
pub type Index {
  max_distance: BitDistance,
  tables: Tables,
  centers: List<u64> = [],
  crowds: List<Roster> = [],
  pub readonly window: ProofOnly<Window>,
} where centers.size == crowds.size

// A crowd obeys three rules:
// 1. All its members are within `reach` of its center.
// 2. Its newest member is within half of `max_distance` of its center.
// 3. Each of the others is close to a newer member, so it stays connected as the oldest expire.
spec fn is_crowd(members: [Member], center: u64, max_distance: BitDistance) -> Bool {
  opaque

  (every member in members { are_within(member.fingerprint, center, reach(max_distance)) })
    and (members.size == 0
      or are_within(members[members.size - 1].fingerprint, center, max_distance / 2))
    and every at in 0..members.size - 1 { has_newer_neighbor(members, members[at], max_distance) }
}

spec fn has_newer_neighbor(members: [Member], member: Member, max_distance: Int) -> Bool {
  any newer in members {
    newer.serial > member.serial and are_within(newer.fingerprint, member.fingerprint, max_distance)
  }
}

pub spec fn Index.is_valid(self) -> Bool {
  opaque

  @is_valid_up_to(@window.end())
}

// The fingerprints from `end` on have yet to be placed.
spec fn Index.is_valid_up_to(self, end: Int) -> Bool {
  @window.max_distance == @tables.max_distance == @max_distance
    and @window.first == @tables.first_serial <= end <= @window.end() <= max_window_end
    and @tables.fingerprints == @window.history[@window.first..]
    and (every number, crowd in @crowds { is_crowd(crowd.items, @centers[number], @max_distance) })
    and are_apart(@crowds)
    and (every crowd in @crowds {
      every member in crowd.items {
        @window.has(member) and member.serial < end and not @tables.has_filed(member)
      }
    })
    and every member: Member {
      if @window.has(member) and member.serial < end and not @tables.has_filed(member) {
        any crowd in @crowds { crowd.items.has(member) }
      }
    }
}

pub fn Index.new(max_distance: BitDistance) -> Index {
  spec empty = Window { history: [], first: 0, max_distance }
  claim result.is_valid() and result.window == empty

  Index { max_distance, tables: Tables.new(max_distance), window: proof_only(empty) }
}

// A longer reach would take in more of a flood, but more searches would have to look through it.
inline fn reach(max_distance: BitDistance) -> Int { max_distance + max_distance / 4 }

// Nothing in a crowd is close to a fingerprint that's further than this from its center.
inline fn Index.horizon(self) -> Int { reach(@max_distance) + @max_distance }

pub fn Index.fingerprint(self, position: Size) -> u64 {
  proved require @is_valid()
  claim @window.history.get(@window.first + position) == result

  @tables.fingerprint(position)
}

// Returns every fingerprint within `max_distance` bits, oldest first.
pub simd fn Index.near(self, fingerprint: u64) -> List<Member> {
  proved require @is_valid()
  claim every member: Member { result.has(member) == @window.has_near(fingerprint, member) }
  claim are_in_order(result)

  var found = @tables.near(fingerprint)
  for number, center in @centers {
    invariant every member: Member {
      found.has(member)
        == (@window.has_near(fingerprint, member)
          and (@tables.has_filed(member)
            or any done in 0..number { @crowds[done].items.has(member) }))
    }

    if distance(center, fingerprint) > @horizon() {
      proof far_crowds_have_nothing(@crowds[number].items, center, fingerprint, @max_distance)
      continue
    }

    add_near(@crowds[number], fingerprint, @max_distance, edit found)
  }

  found.sorted_by(member => member.serial)
}

inline fn add_near(crowd: Roster, fingerprint: u64, limit: Int, edit found: List<Member>) {
  proved require are_distinct(found)
  proved require every member in crowd.items {
    every other in found { other.serial != member.serial }
  }

  claim are_distinct(found)
  claim every member: Member {
    found.has(member)
      == ((old found).has(member)
        or crowd.items.has(member) and are_within(fingerprint, member.fingerprint, limit))
  }

  for at, other in crowd.fingerprints() {
    invariant every member: Member {
      found.has(member)
        == ((old found).has(member)
          or crowd.items[..at].has(member) and are_within(fingerprint, member.fingerprint, limit))
    }

    if distance(fingerprint, other) <= limit { found.push(crowd.member(at)) }
  }
}

// Adds a fingerprint, and returns the neighbors that decide its group, oldest first. In each crowd
// that's only the newest one, because any others are connected to it for as long as they last.
pub fn Index.push(edit self, fingerprint: u64) -> List<Member> {
  proved require @is_valid()
  claim @is_valid() and @window == (old @window).with_newest(fingerprint)
  claim (old @window).are_enough(fingerprint, result)

  proof unfold @is_valid()
  var neighbors = @tables.near(fingerprint)
  (in_crowds, nearby_home) = @search_crowds(fingerprint)
  var home = nearby_home
  newest = @tables.push(fingerprint)
  @window = proof_only(@window.with_newest(fingerprint))
  prove @is_valid_up_to(newest.serial)
  if home is none and neighbors.size >= crowd_size { home = @start_crowd(newest, neighbors) }
  if home is some(number) { @join(number, newest, neighbors) } else { @tables.file(newest) }
  prove @is_valid_up_to(@window.end())

  spec filed = neighbors
  if not in_crowds.is_empty() {
    neighbors.extend(in_crowds)
    prove are_distinct(neighbors)
    neighbors.sort_by(member => member.serial)
  }

  proof neighbors_are_enough(old self, fingerprint, filed, in_crowds, neighbors)
  neighbors
}

// Returns the newest close member of each crowd, and a crowd that the fingerprint could join.
inline fn Index.search_crowds(self, fingerprint: u64) -> (List<Member>, Size?) {
  proved require @is_valid_up_to(@window.end())
  claim are_distinct(result.0)
  claim every member in result.0 {
    @window.has_near(fingerprint, member) and not @tables.has_filed(member)
  }

  claim every crowd in @crowds {
    has_newest_near(result.0, crowd.items, fingerprint, @max_distance)
  }

  claim if result.1 is some(number) {
    number < @centers.size and @is_central(fingerprint, @centers[number])
  }

  var found = List<Member>(), home: Size? = none, unseen = @centers.size
  prove every number, crowd in @crowds {
    are_within(fingerprint, @centers[number], @horizon()) or every member in crowd.items {
      not are_within(fingerprint, member.fingerprint, @max_distance)
    }
  } by {
    far_crowds_have_nothing(crowd.items, @centers[number], fingerprint, @max_distance)
  }

  while last_within(@centers[..unseen], fingerprint, @horizon()) is some(number) {
    decreases unseen
    invariant every member in found {
      are_within(fingerprint, member.fingerprint, @max_distance)
        and any seen in unseen..@crowds.size { @crowds[seen].items.has(member) }
    }

    invariant every seen in unseen..@crowds.size {
      has_newest_near(found, @crowds[seen].items, fingerprint, @max_distance)
    }

    unseen = number
    crowd = @crowds[number]
    at = last_within(crowd.fingerprints(), fingerprint, @max_distance) else continue
    found.push(crowd.member(at))
    if @is_central(fingerprint, @centers[number]) { home = number }
  }

  (found, home)
}

// Any two fingerprints that are this near to one center are close to each other.
inline fn Index.is_central(self, fingerprint: u64, center: u64) -> Bool {
  2 * distance(fingerprint, center) <= @max_distance
}

fn Index.start_crowd(edit self, founder: Member, neighbors: [Member]) -> Size {
  proved require @is_valid_up_to(founder.serial)
  claim @is_valid_up_to(founder.serial)
  claim result < @centers.size and @is_central(founder.fingerprint, @centers[result])
  claim identical(self, Index { ..old self, centers: @centers, crowds: @crowds })

  typical = majority(neighbors.map(member => member.fingerprint))
  @centers.push(
    if @is_central(founder.fingerprint, typical) { typical } else { founder.fingerprint }
  )
  @crowds.push(Roster.new())
  @crowds.size - 1
}

// Adds a central fingerprint to a crowd. Its neighbors in the tables can then come along.
fn Index.join(edit self, number: Size, newest: Member, neighbors: [Member]) {
  proved require @is_valid_up_to(newest.serial) and newest.serial + 1 == @window.end()
  proved require @window.has(newest) and not @tables.has_filed(newest)
  proved require number < @centers.size and @is_central(newest.fingerprint, @centers[number])
  proved require are_in_order(neighbors)
  proved require every neighbor in neighbors { @tables.finds(newest.fingerprint, neighbor) }
  claim @is_valid_up_to(@window.end()) and @window == old @window

  center = @centers[number]
  followers =
    neighbors.filter(member => distance(member.fingerprint, center) <= reach(@max_distance))
  unfile_all(edit @tables, followers)
  @crowds[number].merge(followers)
  @crowds[number].push(newest)
  spec before = (old @crowds)[number].items
  prove every member: Member {
    @crowds[number].items.has(member)
      == (before.has(member) or followers.has(member) or member == newest)
  }

  proof joining_keeps_rules(before, followers, newest, @crowds[number].items, center, @max_distance)
  prove are_apart(@crowds)
}

inline fn unfile_all(edit from: Tables, members: [Member]) {
  proved require are_in_order(members) and every member in members { from.has_filed(member) }
  claim from.has_same_queue(old from)
  claim every member: Member {
    from.has_filed(member) == ((old from).has_filed(member) and not members.has(member))
  }

  for at, follower in reverse members {
    invariant every member: Member {
      from.has_filed(member) == ((old from).has_filed(member) and not members[at..].has(member))
    }

    from.unfile(follower)
  }
}

inline fn file_all(edit into: Tables, members: [Member]) {
  proved require are_in_order(members)
    and every member in members { into.has(member) and not into.has_filed(member) }
  claim into.has_same_queue(old into)
  claim every member: Member {
    into.has_filed(member) == ((old into).has_filed(member) or members.has(member))
  }

  for at, each in members {
    invariant every member: Member {
      into.has_filed(member) == ((old into).has_filed(member) or members[..at].has(member))
    }

    into.file(each)
  }
}

pub fn Index.drop_oldest(edit self, count: Size) {
  proved require @is_valid()
  claim @is_valid() and @window == (old @window).since(old @window.first + count)

  for done in 0..count {
    invariant @is_valid() and @window == (old @window).since(old @window.first + done)

    @drop_one()
  }
}

inline fn Index.drop_one(edit self) {
  proved require @is_valid()
  claim @is_valid() and @window == (old @window).since(old @window.first + 1)

  proof unfold @is_valid()
  serial = @tables.first_serial
  was_filed = @tables.drop_oldest()
  @window = proof_only(@window.since(serial + 1))
  prove every member: Member {
    @tables.has_filed(member) == ((old @tables).has_filed(member) and member.serial != serial)
  }

  if was_filed { return }

  number = @crowds.find_where(crowd => crowd.serials()[0] == serial) else panic("it's in a crowd")
  proof dropping_keeps_rules(@crowds[number].items, @centers[number], @max_distance)
  spec before = @crowds[number].items
  @crowds[number].drop_oldest()
  prove every member: Member {
    @crowds[number].items.has(member) == (before.has(member) and member.serial != serial)
  }

  prove @is_valid_up_to(@window.end())
  if @crowds[number].size() < min_crowd_size { @disband(number) }
}

fn Index.disband(edit self, number: Size) {
  proved require @is_valid_up_to(@window.end())
  claim @is_valid_up_to(@window.end()) and @window == old @window

  @centers.swap_remove(number)
  file_all(edit @tables, @crowds.swap_remove(number).members())
}

// Returns the position of the last of `fingerprints` that's within `limit` bits of `wanted`.
simd fn last_within(fingerprints: [u64], wanted: u64, limit: Int) -> Size? {
  claim if result is some(at) {
    at < fingerprints.size and are_within(wanted, fingerprints[at], limit)
  }

  claim every at in (result else -1) + 1..fingerprints.size {
    not are_within(wanted, fingerprints[at], limit)
  }

  var end: Size = fingerprints.size
  while end >= 8 {
    invariant every at in end..fingerprints.size { not are_within(wanted, fingerprints[at], limit) }

    end -= 8
    var apart = [0; 8], close: u8 = 0
    for k in 0..8 { apart[k] = distance(wanted, fingerprints[end + k]) }
    for k in 0..8 {
      close |= if apart[k] <= limit { u8(1) << k } else { 0 }
    }

    if close != 0 { return end + close.bit_width() - 1 }
  }

  for at in reverse 0..end {
    if distance(wanted, fingerprints[at]) <= limit { return at }
  }

  none
}
