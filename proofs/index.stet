// Why a crowd keeps its rules, and why they mean that no neighbor is missed.

part of index

spec fn are_apart(crowds: [Roster]) -> Bool {
  every number, crowd in crowds {
    every other in 0..crowds.size {
      number == other or every member in crowd.items { not crowds[other].items.has(member) }
    }
  }
}

// Whether `found` has the newest of a crowd's members that's close to a fingerprint, if any is.
spec fn has_newest_near(found: [Member], members: [Member], fingerprint: u64, limit: Int) -> Bool {
  every member in members {
    if are_within(fingerprint, member.fingerprint, limit) {
      any newer in found { members.has(newer) and member.serial <= newer.serial }
    }
  }
}

proof fn triangle(a: u64, b: u64, c: u64) {
  claim (a ^ c).count_ones() <= (a ^ b).count_ones() + (c ^ b).count_ones() by bits
}

proof fn far_crowds_have_nothing(
  members: [Member],
  center: u64,
  fingerprint: u64,
  max_distance: BitDistance,
) {
  require is_crowd(members, center, max_distance)

  claim are_within(fingerprint, center, reach(max_distance) + max_distance)
    or every member in members {
      not are_within(fingerprint, member.fingerprint, max_distance)
    }

  // This is the triangle inequality.
  prove every member in members {
    (fingerprint ^ center).count_ones()
      <= (fingerprint ^ member.fingerprint).count_ones()
        + (member.fingerprint ^ center).count_ones()
  }
}

proof fn joining_keeps_rules(
  before: [Member],
  followers: [Member],
  newest: Member,
  after: [Member],
  center: u64,
  max_distance: BitDistance,
) {
  require is_crowd(before, center, max_distance), are_in_order(after), after.last() == newest
  require are_within(newest.fingerprint, center, max_distance / 2)
  require every member in followers {
    are_within(member.fingerprint, center, reach(max_distance))
      and are_within(newest.fingerprint, member.fingerprint, max_distance)
  }

  require every member: Member {
    after.has(member) == (before.has(member) or followers.has(member) or member == newest)
  }

  claim is_crowd(after, center, max_distance)

  unfold is_crowd(before, center, max_distance)
  unfold is_crowd(after, center, max_distance)
  if before.last() is some(last) { triangle(newest.fingerprint, center, last.fingerprint) }
}

proof fn dropping_keeps_rules(members: [Member], center: u64, max_distance: BitDistance) {
  require is_crowd(members, center, max_distance), are_in_order(members), members.size > 0

  claim is_crowd(members[1..], center, max_distance)
}

// A split that spares the window from some member of a crowd on has the rest of the crowd on one
// side.
proof fn crowd_is_on_one_side(recent: Window, members: [Member], split: Split, at: Int) {
  require 0 <= at < members.size, are_in_order(members), recent.is_spared_by(split)
  require every member in members[at..] { recent.has(member) }
  require every each in 0..members.size - 1 {
    has_newer_neighbor(members, members[each], recent.max_distance)
  }

  decreases members.size - at

  claim every member in members[at..] {
    split.side(member.serial) == split.side(members[members.size - 1].serial)
  }

  if at < members.size - 1 { crowd_is_on_one_side(recent, members, split, at + 1) }
}

proof fn crowd_stays_linked(
  recent: Window,
  members: [Member],
  center: u64,
  max_distance: BitDistance,
  older: Member,
  newer: Member,
) {
  require is_crowd(members, center, max_distance),
    are_in_order(members),
    recent.max_distance == max_distance
  require every member in members { recent.has(member) }
  require members.has(older), members.has(newer), older.serial <= newer.serial

  claim recent.since(older.serial).links(older.serial, newer.serial)

  at = members.find(older) else 0
  prove every split: Split {
    if recent.since(older.serial).is_spared_by(split) {
      split.side(older.serial) == split.side(newer.serial)
    }
  } by {
    crowd_is_on_one_side(recent.since(older.serial), members, split, at)
  }
}

proof fn neighbors_are_enough(
  index: Index,
  fingerprint: u64,
  filed: [Member],
  in_crowds: [Member],
  neighbors: [Member],
) {
  require index.is_valid_up_to(index.window.end()), are_in_order(neighbors)
  require every member: Member { filed.has(member) == index.tables.finds(fingerprint, member) }
  require every member in in_crowds { index.window.has_near(fingerprint, member) }
  require every crowd in index.crowds {
    has_newest_near(in_crowds, crowd.items, fingerprint, index.max_distance)
  }

  require every member: Member {
    neighbors.has(member) == (filed.has(member) or in_crowds.has(member))
  }

  claim index.window.are_enough(fingerprint, neighbors)

  recent = index.window
  prove every number, crowd in index.crowds {
    every older in crowd.items {
      every newer in crowd.items {
        if older.serial <= newer.serial {
          recent.since(older.serial).links(older.serial, newer.serial)
        }
      }
    }
  } by {
    crowd_stays_linked(recent, crowd.items, index.centers[number], index.max_distance, older, newer)
  }

  prove every serial in recent.first..recent.end() {
    if are_within(fingerprint, recent.history[serial], recent.max_distance) {
      any neighbor in neighbors {
        serial <= neighbor.serial and recent.since(serial).links(serial, neighbor.serial)
      }
    }
  } by {
    member = Member { serial, fingerprint: recent.history[serial] }
    prove neighbors.has(member) or any crowd in index.crowds { crowd.items.has(member) }
  }
}
