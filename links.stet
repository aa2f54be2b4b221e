// Says when a group will fall apart, as its oldest comments expire.
//
// Every comment but the newest of its group has a link to a newer one. The link stands for a chain
// of close comments, and lasts as long as the oldest of them, which is its support. The links obey
// one rule:
//
//     However many of the oldest comments are dropped, the links that are left connect exactly the
//     comments that are still in one group.
//
// Most links are supported by the comment that they start from, so dropping it splits nothing.

part proofs/links

import ./ring { Ring }
import ./roster { Member }
import ./window { Split, Window, links_are_an_equivalence, max_window_end, neighbors_stand_for_all }

// The `support_gap` of a comment with no link. It reaches back past the oldest comment, as that of
// a link that has expired does.
const unlinked = u32.max_value()

type Node {
  // How many positions ahead the link leads, and how many back its support is.
  target_gap: u32 = 0,
  support_gap: u32 = unlinked,

  // How many links of other comments this one supports.
  supported: u32 = 0,
}

// Positions in `nodes` count from the oldest comment, whose serial number is `first_serial`.
pub type Links {
  nodes: Ring<Node> = Ring.new(),
  pub readonly first_serial: Size = 0,
  pub readonly window: ProofOnly<Window>,
}
  claim @window.first == @first_serial and @window.end() == @first_serial + @nodes.size
  claim @window.end() <= max_window_end
  claim @nodes.size <= unlinked and are_well_formed(@nodes.items(), @first_serial)
  claim obey_the_rule(@nodes.items(), @window)

spec fn obey_the_rule(nodes: [Node], recent: Window) -> Bool {
  opaque

  every from in recent.first..recent.end() + 1 {
    every split: Split {
      are_spared(nodes, recent.first, from, split) == recent.since(from).is_spared_by(split)
    }
  }
}

// Whether a split cuts none of the links that are left when the oldest comment is `from`.
spec fn are_spared(nodes: [Node], first: Int, from: Int, split: Split) -> Bool {
  opaque

  every at, node in nodes { is_spared(node, first + at, from, split) }
}

spec fn is_spared(node: Node, serial: Int, from: Int, split: Split) -> Bool {
  serial - node.support_gap < from or split.side(serial) == split.side(serial + node.target_gap)
}

// Each link leads to a newer comment, and is counted by its support.
spec fn are_well_formed(nodes: [Node], first: Int) -> Bool {
  (every at, node in nodes {
    node.support_gap > at or at < at + node.target_gap < nodes.size
  })
    and every at, node in nodes {
      supports(nodes, first).count_of(first + at) <= node.supported
    }
}

pub fn Links.new(max_distance: Int) -> Links {
  spec empty = Window { history: [], first: 0, max_distance }
  claim result.window == empty

  Links { window: proof_only(empty) }
}

// Adds a comment that's close to `neighbors`, and returns it.
pub inline fn Links.push(edit self, fingerprint: u64, neighbors: [Member]) -> Member {
  require @nodes.size < unlinked

  proved require @window.are_enough(fingerprint, neighbors)
  claim @window == (old @window).with_newest(fingerprint)
  claim result.serial == (old @window).end() and result.fingerprint == fingerprint

  newest = Member { serial: @first_serial + @nodes.size, fingerprint }
  @nodes.push(Node {})
  prove supports(@nodes.items(), @first_serial)
    == supports((old @nodes).items(), @first_serial) + [newest.serial - unlinked]
  spec unjoined = @nodes.items()
  for at, neighbor in reverse neighbors {
    invariant every from in @first_serial..newest.serial + 2 {
      every split: Split {
        are_spared(@nodes.items(), @first_serial, from, split)
          == (are_spared(unjoined, @first_serial, from, split) and every done in neighbors[at..] {
            joins(done.serial, done.serial, newest.serial, from, split)
          })
      }
    }

    link_to_newest(edit @nodes, neighbor.serial - @first_serial, proof_only(@first_serial))
  }

  proof pushing_keeps_the_rule(
    (old @nodes).items(),
    unjoined,
    @nodes.items(),
    @window,
    fingerprint,
    neighbors,
  )
  @window = proof_only(@window.with_newest(fingerprint))
  newest
}

// Records that the newest comment is close to the one at `neighbor`.
//
// It follows links that last at least as long as that pair does. The first one that doesn't is made
// to lead to the newest comment, and its old target then has to be joined up in the same way.
fn link_to_newest(edit nodes: Ring<Node>, neighbor: Size, first: ProofOnly<Size>) {
  proved require neighbor < nodes.size <= unlinked and are_well_formed(nodes.items(), first)
  claim nodes.size == old nodes.size and are_well_formed(nodes.items(), first)
  claim are_alike(nodes.items(), nodes.size - 1, 0, (old nodes).items(), neighbor, first)

  newest = nodes.size - 1
  var at = neighbor, support = neighbor
  while at < newest {
    invariant are_alike(nodes.items(), at, support, (old nodes).items(), neighbor, first)

    spec before = nodes.items()
    node = nodes.at(at)
    target = at + node.target_gap
    old_support = at - node.support_gap
    if old_support >= support {
      // A link can skip one that outlasts it, which keeps paths short.
      onward = nodes.at(target)
      skip = if target - onward.support_gap >= old_support { onward.target_gap } else { 0 }
      nodes.set(at, Node { ..node, target_gap: node.target_gap + skip })
      proof skipping_changes_nothing(before, nodes.items(), at, support, skip, first)
      at = target + skip
      continue
    }

    redirect(edit nodes, at, support, first)
    proof redirecting_leaves_the_old_target(before, nodes.items(), at, support, first)
    if old_support < 0 { return }

    (at, support) = (target, old_support)
  }
}

inline fn redirect(edit nodes: Ring<Node>, at: Size, support: Size, first: ProofOnly<Size>) {
  proved require support <= at < nodes.size - 1 and are_well_formed(nodes.items(), first)
  proved require at - nodes.items()[at].support_gap < support
  claim is_redirected((old nodes).items(), nodes.items(), at, support)
  claim are_well_formed(nodes.items(), first)

  node = nodes.at(at)
  old_support = at - node.support_gap
  nodes.set(at, Node {
    ..node,
    target_gap: u32(nodes.size - 1 - at),
    support_gap: u32(at - support),
  })

  if support != at { add_supported(edit nodes, support, 1) }
  if old_support >= 0 { add_supported(edit nodes, old_support, -1) }
  prove supports(nodes.items(), first) == supports((old nodes).items(), first)
    .with_item_at(at, if support == at { -1 } else { first + support })
}

inline fn add_supported(edit nodes: Ring<Node>, position: Size, change: Int) {
  node = nodes.at(position)
  nodes.set(position, Node { ..node, supported: u32(Int(node.supported) + change) })
}

// Returns false if a comment can expire without splitting its group.
pub inline fn Links.may_split_at(self, serial: Size) -> Bool {
  claim result or @window.can_do_without(serial)

  supported = @nodes.at(serial - @first_serial).supported
  proof if supported == 0 { unneeded_comments_can_go(self, serial) }
  supported > 0
}

pub fn Links.may_split_at_any(self, serials: [Size]) -> Bool {
  claim result or every serial in serials { @window.can_do_without(serial) }

  for serial in serials {
    if @may_split_at(serial) { return true }
  }

  false
}

pub inline fn Links.drop_oldest(edit self) {
  claim @window == (old @window).since(old @window.first + 1)

  _ = @nodes.pop()
  @first_serial += 1
  @window = proof_only(@window.since(@first_serial))
  prove supports((old @nodes).items(), old @first_serial)[1..]
    == supports(@nodes.items(), @first_serial)
  proof dropping_keeps_the_rule((old @nodes).items(), old @window)
}

// Numbers the groups that some comments make once those before `from` have expired, and returns how
// many there are. A comment's number is at its distance from `serials[0]` in `part_of`.
pub fn Links.number_parts(self, serials: [Size], from: Size, edit part_of: List<u32>) -> u32 {
  require serials.size > 0

  spec recent = @window.since(from)
  proved require @first_serial <= from and recent.are_whole_groups(serials)
  claim every serial in serials { serial - serials[0] < part_of.size }
  claim every a in serials {
    every b in serials {
      (part_of[a - serials[0]] == part_of[b - serials[0]]) == recent.links(a, b)
    }
  }

  oldest = serials[0]
  part_of.grow_to(serials[serials.size - 1] - oldest + 1, 0)

  var part_count: u32 = 0
  for done, serial in reverse serials {
    invariant serials[serials.size - 1] - oldest < part_of.size
    invariant every a in serials[done..] { part_of[a - oldest] < part_count }
    invariant every a in serials[done..] {
      every b in serials[done..] {
        if part_of[a - oldest] == part_of[b - oldest] { recent.links(a, b) }
      }
    }

    node = @nodes.at(serial - @first_serial)
    at = serial - oldest
    if node.support_gap <= serial - from {
      proof links_are_real(self, serial, from)
      prove serials[done + 1..].has(serial + node.target_gap)
      part_of[at] = part_of[at + node.target_gap]
    } else {
      part_of[at] = part_count
      part_count += 1
    }
  }

  prove every a in serials {
    every b in serials {
      if recent.links(a, b) { part_of[a - oldest] == part_of[b - oldest] }
    }
  } by {
    parts_are_closed(self, serials, from, part_of, a, b)
  }

  part_count
}
