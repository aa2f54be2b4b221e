// A queue of fingerprints that finds those near a given one, without looking at them all.
//
// Most are filed in tables. The copies in a flood would all land under the same few keys, and each
// new copy would have thousands of neighbors. So those are kept in a crowd instead, which a search
// only looks into if it's near the crowd's center.

import ./roster { Member, Roster }
import ./sieve { BitDistance }
import ./simhash { distance, majority }
import ./tables { Tables }

// A fingerprint with this many neighbors in the tables starts a crowd.
const crowd_size = 32

// A smaller crowd goes back into the tables, since every search has to look at its center.
const min_crowd_size = 16

// Each fingerprint is either filed in `tables`, or is in one crowd. A crowd obeys three rules:
// 1. All its members are within `reach` of its center.
// 2. Its newest member is within half of `max_distance` of its center.
// 3. Each of the others is close to a newer member, so it stays connected as the oldest expire.
pub type Index {
  max_distance: BitDistance,
  tables: Tables,
  centers: List<u64> = [],
  crowds: List<Roster> = [],
} where centers.size == crowds.size

pub fn Index.new(max_distance: BitDistance) -> Index {
  Index { max_distance, tables: Tables.new(max_distance) }
}

// A longer reach would take in more of a flood, but more searches would have to look through it.
inline fn Index.reach(self) -> Int { @max_distance + @max_distance / 4 }

pub fn Index.fingerprint(self, position: Size) -> u64 { @tables.fingerprint(position) }

// Returns every fingerprint within `max_distance` bits, oldest first.
pub simd fn Index.near(self, fingerprint: u64) -> List<Member> {
  var found = @tables.near(fingerprint)
  for number, center in @centers {
    if distance(center, fingerprint) > @reach() + @max_distance { continue }
    crowd = @crowds[number]
    for at, other in crowd.fingerprints() {
      if distance(other, fingerprint) <= @max_distance { found.push(crowd.member(at)) }
    }
  }

  found.sorted_by(member => member.serial)
}

// Adds a fingerprint, and returns the neighbors that decide its group, oldest first. In each crowd
// that's only the newest one, because any others are connected to it for as long as they last.
pub fn Index.push(edit self, fingerprint: u64) -> List<Member> {
  var neighbors = @tables.near(fingerprint), home: Size? = none, in_crowds = List<Member>()
  var unseen = @centers.size
  while last_within(@centers[..unseen], fingerprint, @reach() + @max_distance) is some(number) {
    decreases unseen

    unseen = number
    crowd = @crowds[number]
    at = last_within(crowd.fingerprints(), fingerprint, @max_distance) else continue
    in_crowds.push(crowd.member(at))
    if @is_central(fingerprint, @centers[number]) { home = number }
  }

  newest = @tables.push(fingerprint)
  if home is none and neighbors.size >= crowd_size { home = @start_crowd(fingerprint, neighbors) }
  if home is some(number) { @join(number, newest, neighbors) } else { @tables.file(newest) }

  if not in_crowds.is_empty() {
    neighbors.extend(in_crowds)
    neighbors.sort_by(member => member.serial)
  }

  neighbors
}

// Any two fingerprints that are this near to one center are close to each other.
inline fn Index.is_central(self, fingerprint: u64, center: u64) -> Bool {
  2 * distance(fingerprint, center) <= @max_distance
}

fn Index.start_crowd(edit self, founder: u64, neighbors: [Member]) -> Size {
  typical = majority(neighbors.map(member => member.fingerprint))
  @centers.push(if @is_central(founder, typical) { typical } else { founder })
  @crowds.push(Roster.new())
  @crowds.size - 1
}

// Adds a central fingerprint to a crowd. Its neighbors in the tables can then come along.
fn Index.join(edit self, number: Size, newest: Member, neighbors: [Member]) {
  center = @centers[number]
  followers = neighbors.filter(member => distance(member.fingerprint, center) <= @reach())
  for follower in reverse followers { @tables.unfile(follower) }
  @crowds[number].merge(followers)
  @crowds[number].push(newest)
}

pub fn Index.drop_oldest(edit self, count: Size) {
  for _ in 0..count {
    serial = @tables.first_serial
    if @tables.drop_oldest() { continue }

    number = @crowds.find_where(crowd => crowd.serials()[0] == serial) else panic("it's in a crowd")
    @crowds[number].drop_oldest()
    if @crowds[number].size() < min_crowd_size {
      @centers.swap_remove(number)
      for member in @crowds.swap_remove(number).members() { @tables.file(member) }
    }
  }
}

// Returns the position of the last of `fingerprints` that's within `limit` bits of `wanted`.
simd fn last_within(fingerprints: [u64], wanted: u64, limit: Int) -> Size? {
  claim if result is some(at) { at < fingerprints.size }

  var end: Size = fingerprints.size
  while end >= 8 {
    end -= 8
    var apart = [0; 8], close: u8 = 0
    for k in 0..8 { apart[k] = distance(fingerprints[end + k], wanted) }
    for k in 0..8 {
      close |= if apart[k] <= limit { u8(1) << k } else { 0 }
    }

    if close != 0 { return end + close.bit_width() - 1 }
  }

  for at in reverse 0..end {
    if distance(fingerprints[at], wanted) <= limit { return at }
  }

  none
}
