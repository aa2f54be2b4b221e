// Why each change to the links keeps their rule.

part of links

// For each link, the serial number of its support, or -1 if it's its own.
spec fn supports(nodes: [Node], first: Int) -> [Int] {
  opaque

  claim result.size == nodes.size
  claim every at, node in nodes {
    result[at] == if node.support_gap == 0 { -1 } else { first + at - node.support_gap }
  }

  range_list(0, nodes.size).map(at => {
    if nodes[at].support_gap == 0 { -1 } else { first + at - nodes[at].support_gap }
  })
}

// Whether a split would spare a link from `a` to `b` with that support.
spec fn joins(support: Int, a: Int, b: Int, from: Int, split: Split) -> Bool {
  support < from or split.side(a) == split.side(b)
}

// Whether `after`, with a link from `at` to the newest comment, connects what `before` does with
// one from `neighbor`.
spec fn are_alike(
  after: [Node],
  at: Int,
  support: Int,
  before: [Node],
  neighbor: Int,
  first: Int,
) -> Bool {
  newest = first + before.size - 1
  every from in first..newest + 2 {
    every split: Split {
      (are_spared(after, first, from, split)
          and joins(first + support, first + at, newest, from, split))
        == (are_spared(before, first, from, split)
          and joins(first + neighbor, first + neighbor, newest, from, split))
    }
  }
}

spec fn has_same_link(a: Node, b: Node) -> Bool {
  a.target_gap == b.target_gap and a.support_gap == b.support_gap
}

// Whether only the link from `at` has changed, and it leads to the newest comment with that
// support.
spec fn is_redirected(before: [Node], after: [Node], at: Int, support: Int) -> Bool {
  0 <= support <= at < after.size - 1
    and after.size == before.size
    and after[at].target_gap == after.size - 1 - at
    and after[at].support_gap == at - support
    and every other, node in after { other == at or has_same_link(node, before[other]) }
}

// Where a comment's link leads, if it's left when the oldest comment is `from`.
spec fn Links.target(self, serial: Int, from: Int) -> Int? {
  node = try @nodes.items().get(serial - @first_serial)
  if serial - node.support_gap >= from { serial + node.target_gap } else { none }
}

proof fn links_are_real(all: Links, serial: Int, from: Int) {
  require all.first_serial <= from

  claim if all.target(serial, from) is some(target) {
    serial < target < all.window.end() and all.window.since(from).links(serial, target)
  }
}

proof fn parts_are_closed(all: Links, serials: [Int], from: Int, part_of: [u32], a: Int, b: Int) {
  spec recent = all.window.since(from)

  require all.first_serial <= from, serials.size > 0, recent.are_whole_groups(serials)
  require serials[serials.size - 1] - serials[0] < part_of.size, serials.has(a), serials.has(b)
  require every serial in serials {
    if all.target(serial, from) is some(target) {
      serials.has(target) and part_of[serial - serials[0]] == part_of[target - serials[0]]
    }
  }

  claim if recent.links(a, b) { part_of[a - serials[0]] == part_of[b - serials[0]] }

  split = Split {
    is_left: range_list(0, recent.end()).map(serial => {
      serials.has(serial) and part_of.get(serial - serials[0]) == part_of[a - serials[0]]
    }),
  }

  links_are_an_equivalence(recent)
  prove every at, node in all.nodes.items() {
    is_spared(node, all.first_serial + at, from, split)
  } by {
    links_are_real(all, all.first_serial + at, from)
  }
}

proof fn skipping_changes_nothing(
  before: [Node],
  after: [Node],
  at: Int,
  support: Int,
  skip: u32,
  first: Int,
) {
  require 0 <= support <= at < before.size,
    are_well_formed(before, first),
    at - before[at].support_gap >= support

  spec target = at + before[at].target_gap

  require skip == 0
    or skip == before[target].target_gap
      and target - before[target].support_gap >= at - before[at].support_gap
  require after.size == before.size, after[at].target_gap == before[at].target_gap + skip
  require after[at].support_gap == before[at].support_gap,
    after[at].supported == before[at].supported
  require every other, node in after { other == at or node == before[other] }

  claim are_well_formed(after, first)
  claim every from in first..first + before.size + 1 {
    every split: Split {
      are_spared(after, first, from, split) == are_spared(before, first, from, split)
        and if are_spared(before, first, from, split) {
          joins(first + support, first + at, first + target + skip, from, split)
        }
    }
  }

  prove supports(after, first) == supports(before, first)
}

proof fn redirecting_leaves_the_old_target(
  before: [Node],
  after: [Node],
  at: Int,
  support: Int,
  first: Int,
) {
  require is_redirected(before, after, at, support), at - before[at].support_gap < support

  spec newest = first + before.size - 1
  claim every from in first..newest + 2 {
    every split: Split {
      (are_spared(after, first, from, split)
          and joins(
            first + at - before[at].support_gap,
            first + at + before[at].target_gap,
            newest,
            from,
            split,
          ))
        == (are_spared(before, first, from, split)
          and joins(first + support, first + at, newest, from, split))
    }
  }
}

proof fn pushing_keeps_the_rule(
  before: [Node],
  unjoined: [Node],
  after: [Node],
  recent: Window,
  fingerprint: u64,
  neighbors: [Member],
) {
  require obey_the_rule(before, recent), recent.are_enough(fingerprint, neighbors)
  require 0 <= recent.first, recent.end() == recent.first + before.size, before.size < unlinked
  require unjoined == before + [Node {}]
  require every from in recent.first..recent.end() + 2 {
    every split: Split {
      are_spared(after, recent.first, from, split)
        == (are_spared(unjoined, recent.first, from, split) and every done in neighbors {
          joins(done.serial, done.serial, recent.end(), from, split)
        })
    }
  }

  claim obey_the_rule(after, recent.with_newest(fingerprint))

  grown = recent.with_newest(fingerprint)
  prove every from in recent.first..recent.end() + 2 {
    every split: Split {
      are_spared(after, recent.first, from, split) == grown.since(from).is_spared_by(split)
    }
  } by {
    neighbors_stand_for_all(recent, fingerprint, neighbors, from, split)
  }
}

proof fn dropping_keeps_the_rule(nodes: [Node], recent: Window) {
  require obey_the_rule(nodes, recent), nodes.size > 0

  claim obey_the_rule(nodes[1..], recent.since(recent.first + 1))
}

// If a comment supports no other's link, a split of the newer ones can put it on its target's side.
proof fn unneeded_comments_can_go(all: Links, serial: Int) {
  require all.nodes.items().get(serial - all.first_serial) is some(node) and node.supported == 0

  claim all.window.can_do_without(serial)

  recent = all.window
  nodes = all.nodes.items()
  first = all.first_serial
  target = serial + nodes[serial - first].target_gap
  prove not supports(nodes, first).has(serial)

  prove every a in serial + 1..recent.end() {
    every b in serial + 1..recent.end() {
      every split: Split {
        if recent.since(serial).links(a, b) and recent.since(serial + 1).is_spared_by(split) {
          split.side(a) == split.side(b)
        }
      }
    }
  } by {
    wider = Split {
      is_left: range_list(0, recent.end())
        .map(other => split.side(if other == serial { target } else { other })),
    }

    prove every at, node in nodes { is_spared(node, first + at, serial, wider) }
  }
}
