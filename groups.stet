// Keeps a queue of comments in groups. Two are in the same group if a chain of close comments leads
// from one to the other.
//
// Union-find can't do this, because a group has to fall apart when the comment that held it
// together expires. So besides its members, each group has links that say when that will happen.

import ./links { Links }
import ./ring { Ring }
import ./roster { Member, Roster }

// The group number of a comment that's by itself.
const alone = u32.max_value()

pub type Groups {
  links: Links,

  // Each comment's group, from the oldest on.
  numbers: Ring<u32> = Ring.new(),

  // Each group's members. The rosters that `vacant` lists are empty, and will be used again.
  rosters: List<Roster> = [],
  vacant: List<u32> = [],

  // Scratch space for `parts`.
  part_of: List<u32> = [],
}

// The size of a new comment's group, and of the largest group that was merged into it.
pub data Merge { size: Size, largest_before: Size }

// Only proofs use `max_distance`.
pub fn Groups.new(max_distance: Int) -> Groups { Groups { links: Links.new(max_distance) } }

inline fn Groups.number(self, serial: Size) -> u32 { @numbers.at(serial - @links.first_serial) }

inline fn Groups.set_group(edit self, serial: Size, group: u32) {
  @numbers.set(serial - @links.first_serial, group)
}

// Adds a comment that's close to `neighbors`, which have to be given oldest first.
pub fn Groups.push(edit self, fingerprint: u64, neighbors: [Member]) -> Merge {
  newest = @links.push(fingerprint, neighbors)
  @numbers.push(alone)
  if neighbors.is_empty() { return Merge { size: 1, largest_before: 0 } }

  var group = alone, largest_before: Size = 1
  for neighbor in reverse neighbors {
    theirs = @number(neighbor.serial)
    if theirs != alone and @rosters[theirs].size() >= largest_before {
      (group, largest_before) = (theirs, @rosters[theirs].size())
    }
  }

  // Everyone else moves into the largest group.
  if group == alone { group = @open_group() }
  var movers = List<Member>()
  for neighbor in neighbors {
    theirs = @number(neighbor.serial)
    if theirs == group { continue }

    moved = movers.size
    if theirs == alone {
      movers.push(neighbor)
    } else {
      movers.append(@close_group(theirs).members())
    }

    for mover in movers[moved..] { @set_group(mover.serial, group) }
  }

  movers.sort_by(mover => mover.serial)
  @rosters[group].merge(movers)
  @rosters[group].push(newest)
  @set_group(newest.serial, group)
  Merge { size: @rosters[group].size(), largest_before }
}

fn Groups.open_group(edit self) -> u32 {
  if @vacant.pop() is some(group) { return group }
  @rosters.push(Roster.new())
  u32(@rosters.size - 1)
}

fn Groups.close_group(edit self, group: u32) -> Roster {
  @vacant.push(group)
  replace(edit @rosters[group], Roster.new())
}

pub fn Groups.drop_oldest(edit self, count: Size) {
  var broken = List<u32>()
  for _ in 0..count {
    may_split = @links.may_split_at(@links.first_serial)
    @links.drop_oldest()
    group = @numbers.pop()
    if group == alone { continue }

    @rosters[group].drop_oldest()
    if @rosters[group].size() == 0 {
      _ = @close_group(group)
    } else if may_split {
      broken.push(group)
    }
  }

  if not broken.is_empty() { @split(broken) }
}

fn Groups.split(edit self, take broken: List<u32>) {
  broken.sort()
  broken.dedup()
  broken.retain(group => @rosters[group].size() > 0)

  var part_of = @part_of.take()
  for old_group in broken {
    whole = @close_group(old_group)
    for part in take @parts(whole, 0, @links.first_serial, edit part_of) {
      group = if part.size() == 1 { alone } else { @open_group() }
      if group != old_group {
        for serial in part.serials() { @set_group(serial, group) }
      }

      if group != alone { @rosters[group] = part }
    }
  }

  @part_of = part_of
}

// Returns the groups that remain of `whole` without its `expired` oldest members, largest first.
fn Groups.parts(
  self,
  whole: Roster,
  expired: Size,
  from: Size,
  edit part_of: List<u32>,
) -> List<Roster> {
  require expired < whole.size()

  serials = whole.serials()[expired..]
  oldest = serials[0]
  part_count = @links.number_parts(serials, from, edit part_of)
  var parts = List.filled(part_count, Roster.new())
  for at in expired..whole.size() {
    member = whole.member(at)
    parts[part_of[member.serial - oldest]].push(member)
  }

  parts.sorted_by(part => -part.size())
}

// Visits each group of at least `min_size`, as if the `expired` oldest comments had been dropped.
// The groups come in no set order, and each gives its serial numbers and fingerprints, oldest
// first.
pub fn Groups.each(self, expired: Size, min_size: Int, visit: fn([Size], [u64])) {
  require min_size >= 2

  from = @links.first_serial + expired
  var part_of = List<u32>()
  for whole in @rosters {
    if whole.size() < min_size { continue }
    gone = whole.serials().partition_point(serial => serial < from)
    if whole.size() - gone < min_size { continue }

    if whole.serials()[..gone].all(serial => not @links.may_split_at(serial)) {
      visit(whole.serials()[gone..], whole.fingerprints()[gone..])
    } else {
      for part in @parts(whole, gone, from, edit part_of) {
        if part.size() >= min_size { visit(part.serials(), part.fingerprints()) }
      }
    }
  }
}
