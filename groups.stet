// Keeps a queue of comments in groups. Two are in the same group if a chain of close comments leads
// from one to the other.
//
// Union-find can't do this, because a group has to fall apart when the comment that held it
// together expires. So besides its members, each group has a tree that says when that will happen.
// Every comment but the newest has a link to a newer one. The link stands for a chain of close
// comments, and lasts as long as the oldest of them, which is its support. The links obey one rule:
//
//     However many of the oldest comments are dropped, the links that are left connect exactly the
//     comments that are still in one group.
//
// Most links are supported by the comment that they start from, so dropping it splits nothing.

import ./ring { Ring }
import ./roster { Member, Roster }

// The `support_gap` of a comment with no link. It reaches back past the oldest comment, as that of
// a link that has expired does.
const unlinked = u32.max_value()

// The `group` of a comment that's by itself.
const alone = u32.max_value()

type Node {
  // How many positions ahead the link leads, and how many back its support is.
  target_gap: u32 = 0,
  support_gap: u32 = unlinked,

  // How many links of other comments this one supports.
  supported: u32 = 0,
  group: u32 = alone,
}

// Positions in `nodes` count from the oldest comment, whose serial number is `first_serial`.
pub type Groups {
  nodes: Ring<Node> = Ring.new(),
  first_serial: Size = 0,

  // Each group's members. The rosters that `vacant` lists are empty, and will be used again.
  rosters: List<Roster> = [],
  vacant: List<u32> = [],

  // Scratch space for `parts`.
  part_of: List<u32> = [],
}

// The size of a new comment's group, and of the largest group that was merged into it.
pub data Merge { size: Size, largest_before: Size }

pub fn Groups.new() -> Groups { Groups {} }

inline fn Groups.node(self, serial: Size) -> Node { @nodes.at(serial - @first_serial) }

inline fn Groups.set_group(edit self, serial: Size, group: u32) {
  @nodes.set(serial - @first_serial, Node { ..@node(serial), group })
}

inline fn Groups.add_supported(edit self, position: Size, change: Int) {
  node = @nodes.at(position)
  @nodes.set(position, Node { ..node, supported: u32(Int(node.supported) + change) })
}

// Adds a comment that's close to `neighbors`, which have to be given oldest first.
pub fn Groups.push(edit self, fingerprint: u64, neighbors: [Member]) -> Merge {
  newest = Member { serial: @first_serial + @nodes.size, fingerprint }
  @nodes.push(Node {})
  if neighbors.is_empty() { return Merge { size: 1, largest_before: 0 } }

  var group = alone, largest_before: Size = 1
  for neighbor in reverse neighbors {
    @link_to_newest(neighbor.serial - @first_serial)
    theirs = @node(neighbor.serial).group
    if theirs != alone and @rosters[theirs].size() >= largest_before {
      (group, largest_before) = (theirs, @rosters[theirs].size())
    }
  }

  // Everyone else moves into the largest group.
  if group == alone { group = @open_group() }
  var movers = List<Member>()
  for neighbor in neighbors {
    theirs = @node(neighbor.serial).group
    if theirs == group { continue }

    moved = movers.size
    if theirs == alone {
      movers.push(neighbor)
    } else {
      movers.append(@close_group(theirs).members())
    }

    for mover in movers[moved..] { @set_group(mover.serial, group) }
  }

  movers.sort_by(mover => mover.serial)
  @rosters[group].merge(movers)
  @rosters[group].push(newest)
  @set_group(newest.serial, group)
  Merge { size: @rosters[group].size(), largest_before }
}

// Records that the newest comment is close to the one at `neighbor`.
//
// It follows links that last at least as long as that pair does. The first one that doesn't is made
// to lead to the newest comment, and its old target then has to be joined up in the same way.
fn Groups.link_to_newest(edit self, neighbor: Size) {
  newest = @nodes.size - 1
  var at = neighbor, support = neighbor
  while at < newest {
    node = @nodes.at(at)
    target = at + node.target_gap
    old_support = at - node.support_gap
    if old_support >= support {
      // A link can skip one that outlasts it, which keeps paths short.
      onward = @nodes.at(target)
      skip = if target - onward.support_gap >= old_support { onward.target_gap } else { 0 }
      @nodes.set(at, Node { ..node, target_gap: node.target_gap + skip })
      at = target + skip
      continue
    }

    @nodes.set(at, Node { ..node, target_gap: u32(newest - at), support_gap: u32(at - support) })
    if support != at { @add_supported(support, 1) }
    if old_support < 0 { return }

    @add_supported(old_support, -1)
    (at, support) = (target, old_support)
  }
}

fn Groups.open_group(edit self) -> u32 {
  if @vacant.pop() is some(group) { return group }
  @rosters.push(Roster.new())
  u32(@rosters.size - 1)
}

fn Groups.close_group(edit self, group: u32) -> Roster {
  @vacant.push(group)
  replace(edit @rosters[group], Roster.new())
}

pub fn Groups.drop_oldest(edit self, count: Size) {
  var broken = List<u32>()
  for _ in 0..count {
    node = @nodes.pop()
    @first_serial += 1
    if node.group == alone { continue }

    @rosters[node.group].drop_oldest()
    if @rosters[node.group].size() == 0 {
      _ = @close_group(node.group)
    } else if node.supported > 0 {
      broken.push(node.group)
    }
  }

  if not broken.is_empty() { @split(broken) }
}

fn Groups.split(edit self, take broken: List<u32>) {
  broken.sort()
  broken.dedup()
  broken.retain(group => @rosters[group].size() > 0)

  var part_of = @part_of.take()
  for old_group in broken {
    whole = @close_group(old_group)
    for part in take @parts(whole, 0, edit part_of) {
      group = if part.size() == 1 { alone } else { @open_group() }
      if group != old_group {
        for serial in part.serials() { @set_group(serial, group) }
      }

      if group != alone { @rosters[group] = part }
    }
  }

  @part_of = part_of
}

// Returns the groups that remain of `whole` without its `expired` oldest members, largest first.
fn Groups.parts(self, whole: Roster, expired: Size, edit part_of: List<u32>) -> List<Roster> {
  require expired < whole.size()

  serials = whole.serials()[expired..]
  oldest = serials[0]
  part_of.grow_to(serials[serials.size - 1] - oldest + 1, 0)

  var part_count: u32 = 0
  for serial in reverse serials {
    node = @node(serial)
    at = serial - oldest
    if node.support_gap <= at {
      part_of[at] = part_of[at + node.target_gap]
    } else {
      part_of[at] = part_count
      part_count += 1
    }
  }

  var parts = List.filled(part_count, Roster.new())
  for at in expired..whole.size() {
    member = whole.member(at)
    parts[part_of[member.serial - oldest]].push(member)
  }

  parts.sorted_by(part => -part.size())
}

// Visits each group of at least `min_size`, as if the `expired` oldest comments had been dropped.
// The groups come in no set order, and each gives its serial numbers and fingerprints, oldest
// first.
pub fn Groups.each(self, expired: Size, min_size: Int, visit: fn([Size], [u64])) {
  require min_size >= 2

  var part_of = List<u32>()
  for whole in @rosters {
    if whole.size() < min_size { continue }
    gone = whole.serials().partition_point(serial => serial < @first_serial + expired)
    if whole.size() - gone < min_size { continue }

    if whole.serials()[..gone].all(serial => @node(serial).supported == 0) {
      visit(whole.serials()[gone..], whole.fingerprints()[gone..])
    } else {
      for part in @parts(whole, gone, edit part_of) {
        if part.size() >= min_size { visit(part.serials(), part.fingerprints()) }
      }
    }
  }
}
