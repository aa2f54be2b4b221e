// How the links in a window change as comments come and go.

part of window

pub proof fn links_are_an_equivalence(recent: Window) {
  spec (first, end) = (recent.first, recent.end())
  claim every a in first..end { recent.links(a, a) }
  claim every a in first..end {
    every b in first..end { recent.links(a, b) == recent.links(b, a) }
  }

  claim every a in first..end {
    every b in first..end {
      every c in first..end {
        if recent.links(a, b) and recent.links(b, c) { recent.links(a, c) }
      }
    }
  }
}

// A split spares a new comment if it keeps it with enough of its neighbors.
pub proof fn neighbors_stand_for_all(
  recent: Window,
  fingerprint: u64,
  neighbors: [Member],
  from: Int,
  split: Split,
) {
  require recent.are_enough(fingerprint, neighbors), 0 <= recent.first <= from

  spec grown = recent.with_newest(fingerprint).since(from)
  claim grown.is_spared_by(split)
    == (recent.since(from).is_spared_by(split) and every neighbor in neighbors {
      neighbor.serial < from or split.side(neighbor.serial) == split.side(recent.end())
    })

  if recent.since(from).is_spared_by(split) {
    prove every serial in from..recent.end() {
      every neighbor in neighbors {
        if recent.since(serial).links(serial, neighbor.serial) {
          split.side(serial) == split.side(neighbor.serial)
        }
      }
    }
  }
}

// A list that has all of a comment's group has it in order.
pub proof fn group_is_among(recent: Window, members: [Member], serial: Int) {
  require are_in_order(members), every member in members { member.serial < recent.end() }
  require every other in recent.first..recent.end() {
    if recent.links(serial, other) { lists(members, other) }
  }

  claim recent.group_of(serial).size <= members.size
  claim if every member in members {
    recent.first <= member.serial and recent.links(serial, member.serial)
  } {
    recent.group_of(serial) == serials_of(members)
  }

  unfold recent.group_of(serial)
  linked =
    serials_of(members).filter(other => recent.first <= other and recent.links(serial, other))
  prove every other in recent.group_of(serial) { serials_of(members).has(other) }
  prove every other in linked {
    range_list(recent.first, recent.end())[other - recent.first] == other
  }

  same_members_sorted(recent.group_of(serial), linked, (a, b) => a < b)
}

// Comments that are linked after some have expired were linked before.
pub proof fn expiry_makes_no_links(recent: Window, from: Int) {
  require recent.first <= from

  claim every a in from..recent.end() {
    every b in from..recent.end() {
      if recent.since(from).links(a, b) { recent.links(a, b) }
    }
  }
}

pub proof fn close_comments_are_linked(recent: Window) {
  claim every a in recent.first..recent.end() {
    every b in recent.first..recent.end() {
      if recent.are_close(a, b) { recent.links(a, b) }
    }
  }
}

// Two comments stay linked if each one that expires is of another group, or can be done without.
pub proof fn stay_linked(recent: Window, from: Int, a: Int, b: Int) {
  require 0 <= recent.first <= from <= min(a, b), max(a, b) < recent.end(), recent.links(a, b)
  require every gone in recent.first..from {
    not recent.links(a, gone) or recent.can_do_without(gone)
  }

  decreases from - recent.first

  claim recent.since(from).links(a, b)

  if from > recent.first {
    stay_linked(recent, from - 1, a, b)
    before = recent.since(from - 1)
    if recent.can_do_without(from - 1) {} else {
      expiry_makes_no_links(recent, from - 1)
      strangers_can_go(before, a, b)
    }
  }
}

proof fn strangers_can_go(recent: Window, a: Int, b: Int) {
  require 0 <= recent.first < min(a, b), max(a, b) < recent.end()
  require recent.links(a, b), not recent.links(a, recent.first)

  claim recent.since(recent.first + 1).links(a, b)

  later = recent.since(recent.first + 1)
  links_are_an_equivalence(recent)
  close_comments_are_linked(recent)
  prove every split: Split {
    if later.is_spared_by(split) { split.side(a) == split.side(b) }
  } by {
    with_a = Split {
      is_left: range_list(0, recent.end())
        .map(other => recent.links(a, other) and split.side(other) == split.side(a)),
    }

    prove recent.is_spared_by(with_a)
  }
}

pub spec fn Window.links_to_any(self, serial: Int, members: [Member]) -> Bool {
  any member in members { @links(serial, member.serial) }
}

// A new comment joins up its neighbors' groups, and changes no other.
pub proof fn newest_joins_its_neighbors(recent: Window, fingerprint: u64, neighbors: [Member]) {
  require recent.are_enough(fingerprint, neighbors), 0 <= recent.first

  spec grown = recent.with_newest(fingerprint)
  claim every a in recent.first..recent.end() {
    grown.links(a, recent.end()) == recent.links_to_any(a, neighbors)
      and every b in recent.first..recent.end() {
        grown.links(a, b)
          == (recent.links(a, b)
            or recent.links_to_any(a, neighbors) and recent.links_to_any(b, neighbors))
      }
  } by {
    newest_joins_one(recent, fingerprint, neighbors, a)
  }
}

proof fn newest_joins_one(recent: Window, fingerprint: u64, neighbors: [Member], a: Int) {
  require recent.are_enough(fingerprint, neighbors), 0 <= recent.first <= a < recent.end()

  spec grown = recent.with_newest(fingerprint)
  claim grown.links(a, recent.end()) == recent.links_to_any(a, neighbors)
  claim every b in recent.first..recent.end() {
    grown.links(a, b)
      == (recent.links(a, b)
        or recent.links_to_any(a, neighbors) and recent.links_to_any(b, neighbors))
  }

  newest = recent.end()
  links_are_an_equivalence(recent)
  prove every split: Split {
    grown.is_spared_by(split)
      == (recent.is_spared_by(split)
        and every neighbor in neighbors { split.side(neighbor.serial) == split.side(newest) })
  } by {
    neighbors_stand_for_all(recent, fingerprint, neighbors, recent.first, split)
  }

  prove every b in recent.first..newest {
    if recent.links(a, b) { grown.links(a, b) }
  }

  prove every b in recent.first..newest {
    every neighbor in neighbors {
      if recent.links(b, neighbor.serial) { grown.links(b, newest) }
    }
  }

  prove every b in recent.first..newest {
    if grown.links(a, newest) and grown.links(b, newest) { grown.links(a, b) }
  }

  // Nothing else is linked to `a`, since these can be split from the rest.
  is_joined = recent.links_to_any(a, neighbors)
  with_a = Split {
    is_left: range_list(0, newest + 1).map(b => {
      if b == newest {
        is_joined
      } else {
        recent.links(a, b) or is_joined and recent.links_to_any(b, neighbors)
      }
    }),
  }

  prove recent.is_spared_by(with_a) by { close_comments_are_linked(recent) }

  prove every neighbor in neighbors { with_a.side(neighbor.serial) == is_joined }
  prove every b in recent.first..newest + 1 {
    if grown.links(a, b) { with_a.side(b) }
  }
}

spec fn reaches(recent: Window, from: Int, to: Int) -> Bool {
  opaque

  any chain: Chain { recent.leads(chain, from, to) }
}

proof fn chains_go_on(recent: Window, from: Int, last: Int, next: Int) {
  claim if reaches(recent, from, last) and recent.are_close(last, next) {
    reaches(recent, from, next)
  }

  prove every chain: Chain {
    if recent.leads(chain, from, last) and recent.are_close(last, next) {
      recent.leads(Chain { serials: chain.serials + [next] }, from, next)
    }
  }
}

proof fn chains_stay_on_one_side(recent: Window, chain: Chain, split: Split) {
  spec serials = chain.serials
  claim if recent.is_spared_by(split)
      and every at in 1..serials.size { recent.are_close(serials[at - 1], serials[at]) } {
    every at in 0..serials.size { split.side(serials[at]) == split.side(serials[0]) }
  }
}
