// Says what the detector's answers should be, in terms of nothing but a list of fingerprints. Only
// claims use it.

part proofs/window

import ./roster { Member, are_in_order }

// `history` has the fingerprint of every comment that was ever admitted, by serial number. Those
// from `first` on are in the window.
pub spec data Window { history: List<u64>, first: Int, max_distance: Int }

// A Member's serial number is a Size, which is at most 2^56, and a window ends one past its newest
// comment. Proofs need this bound to know that every comment in a window can be a Member.
pub const max_window_end = (1 << 56) + 1

pub spec fn Window.end(self) -> Int { @history.size }

pub spec fn Window.since(self, first: Int) -> Window { Window { ..self, first } }

pub spec fn Window.with_newest(self, fingerprint: u64) -> Window {
  Window { ..self, history: @history + [fingerprint] }
}

pub spec fn Window.without_newest(self) -> Window {
  Window { ..self, history: @history[..max(@end() - 1, 0)] }
}

pub spec fn Window.has(self, member: Member) -> Bool {
  @first <= member.serial and @history.get(member.serial) == member.fingerprint
}

pub spec fn are_within(a: u64, b: u64, bits: Int) -> Bool { (a ^ b).count_ones() <= bits }

// Whether a member is in the window, and is close to a fingerprint.
pub spec fn Window.has_near(self, fingerprint: u64, member: Member) -> Bool {
  @has(member) and are_within(fingerprint, member.fingerprint, @max_distance)
}

// Whether two serial numbers are those of close comments in the window.
pub spec fn Window.are_close(self, a: Int, b: Int) -> Bool {
  max(@first, 0) <= min(a, b)
    and max(a, b) < @end()
    and are_within(@history[a], @history[b], @max_distance)
}

// A way to sort all comments into two piles.
pub spec data Split { is_left: List<Bool> }

pub spec fn Split.side(self, serial: Int) -> Bool { @is_left.get(serial) else false }

// Whether a split parts no two close comments.
pub spec fn Window.is_spared_by(self, split: Split) -> Bool {
  opaque

  every a in @first..@end() {
    every b in @first..@end() {
      if @are_close(a, b) { split.side(a) == split.side(b) }
    }
  }
}

// A chain of close comments leads from one comment to another exactly when there's no way to part
// them without parting a close pair. That's easier to prove things about than the chain.
pub spec fn Window.links(self, a: Int, b: Int) -> Bool {
  opaque

  every split: Split {
    if @is_spared_by(split) { split.side(a) == split.side(b) }
  }
}

pub spec data Chain { serials: List<Int> }

pub spec fn Window.leads(self, chain: Chain, from: Int, to: Int) -> Bool {
  chain.serials.first() == from
    and chain.serials.last() == to
    and every at in 1..chain.serials.size { @are_close(chain.serials[at - 1], chain.serials[at]) }
}

pub proof fn links_are_chains(recent: Window, a: Int, b: Int) {
  require 0 <= recent.first <= min(a, b), max(a, b) < recent.end()

  claim recent.links(a, b) == any chain: Chain { recent.leads(chain, a, b) }

  prove every chain: Chain {
    every split: Split {
      if recent.leads(chain, a, b) and recent.is_spared_by(split) { split.side(a) == split.side(b) }
    }
  } by {
    chains_stay_on_one_side(recent, chain, split)
  }

  reached = Split { is_left: range_list(0, recent.end()).map(to => reaches(recent, a, to)) }
  prove recent.leads(Chain { serials: [a] }, a, a)
  prove every x in recent.first..recent.end() {
    every y in recent.first..recent.end() {
      if recent.are_close(x, y) { reached.side(x) == reached.side(y) }
    }
  } by {
    chains_go_on(recent, a, x, y)
  }
}

// Whether `neighbors` are close to a fingerprint, and each other close comment is linked to one of
// them for as long as it lasts.
pub spec fn Window.are_enough(self, fingerprint: u64, neighbors: [Member]) -> Bool {
  are_in_order(neighbors)
    and (every neighbor in neighbors { @has_near(fingerprint, neighbor) })
    and every serial in max(@first, 0)..@end() {
      if are_within(fingerprint, @history[serial], @max_distance) {
        any neighbor in neighbors {
          serial <= neighbor.serial and @since(serial).links(serial, neighbor.serial)
        }
      }
    }
}

// Whether a comment can expire without splitting its group.
pub spec fn Window.can_do_without(self, serial: Int) -> Bool {
  opaque

  every a in serial + 1..@end() {
    every b in serial + 1..@end() {
      if @since(serial).links(a, b) { @since(serial + 1).links(a, b) }
    }
  }
}

pub spec fn are_ascending(serials: [Int]) -> Bool {
  every later in 0..serials.size {
    every earlier in 0..later { serials[earlier] < serials[later] }
  }
}

// Whether some comments are in the window, oldest first, and are linked to no others.
pub spec fn Window.are_whole_groups(self, serials: [Int]) -> Bool {
  are_ascending(serials) and every serial in serials {
    @first <= serial < @end() and every other in @first..@end() {
      if @links(serial, other) { serials.has(other) }
    }
  }
}

pub spec fn lists(members: [Member], serial: Int) -> Bool {
  any member in members { member.serial == serial }
}

// The serial numbers in a comment's group, oldest first.
pub spec fn Window.group_of(self, serial: Int) -> [Int] {
  opaque

  claim result.size <= max(@end() - @first, 0)

  range_list(@first, @end()).filter(other => @links(serial, other))
}

// Whether some members are in the window, oldest first, and are linked to no others.
pub spec fn Window.has_whole_groups(self, members: [Member]) -> Bool {
  are_in_order(members) and every member in members {
    @has(member) and every other in @first..@end() {
      if @links(member.serial, other) { lists(members, other) }
    }
  }
}

// Whether some members are all of one group, oldest first.
pub spec fn Window.is_group(self, members: [Member]) -> Bool {
  are_in_order(members) and every member in members {
    @has(member)
      and every other in @first..@end() { lists(members, other) == @links(member.serial, other) }
  }
}

pub spec fn serials_of(members: [Member]) -> [Int] { members.map(member => Int(member.serial)) }
