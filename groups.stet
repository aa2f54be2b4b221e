// Keeps a queue of comments in groups. Two are in the same group if a chain of close comments leads
// from one to the other.
//
// Union-find can't do this, because a group has to fall apart when the comment that held it
// together expires. So besides its members, each group has links that say when that will happen.

part proofs/groups

import ./links { Links }
import ./ring { Ring }
import ./roster { Member, Roster, are_distinct, are_in_order }
import ./window { Window, lists }

// The group number of a comment that's by itself.
const alone = u32.max_value()

pub type Groups {
  links: Links,

  // Each comment's group, from the oldest on.
  numbers: Ring<u32> = Ring.new(),

  // Each group's members. The rosters that `vacant` lists are empty, and will be used again.
  rosters: List<Roster> = [],
  vacant: List<u32> = [],

  // Scratch space for `parts`.
  part_of: List<u32> = [],
}

// The size of a new comment's group, and of the largest group that was merged into it.
pub data Merge { size: Size, largest_before: Size }

pub spec fn Groups.window(self) -> Window { @links.window }

// Whether the numbers and the rosters both say exactly which comments are linked.
pub spec fn Groups.is_valid(self) -> Bool {
  opaque

  @is_valid_except([])
}

// Only proofs use `max_distance`.
pub fn Groups.new(max_distance: Int) -> Groups {
  claim result.is_valid() and result.window() == Window { history: [], first: 0, max_distance }

  Groups { links: Links.new(max_distance) }
}

inline fn Groups.number(self, serial: Size) -> u32 { @numbers.at(serial - @links.first_serial) }

// Gives some comments another group's number.
inline fn Groups.renumber(edit self, members: [Member], group: u32) {
  claim identical(self, Groups { ..old self, numbers: @numbers })
    and @numbers.size == old @numbers.size
  claim every serial in @window().first..@window().end() {
    @number_of(serial) == if lists(members, serial) { group } else { (old self).number_of(serial) }
  }

  for member in members { @numbers.set(member.serial - @links.first_serial, group) }
}

// Adds a comment that's close to `neighbors`, which have to be given oldest first.
pub fn Groups.push(edit self, fingerprint: u64, neighbors: [Member]) -> Merge {
  spec before = (old self).window()
  proved require @is_valid() and before.are_enough(fingerprint, neighbors)
  claim @is_valid() and @window() == before.with_newest(fingerprint)
  claim result.size == @window().group_of(before.end()).size
  claim every serial in before.first..before.end() {
    if @window().links(serial, before.end()) {
      before.group_of(serial).size <= result.largest_before
    }
  }

  claim result.largest_before == 0 or any serial in before.first..before.end() {
    @window().links(serial, before.end()) and before.group_of(serial).size == result.largest_before
  }

  newest = @links.push(fingerprint, neighbors)
  @numbers.push(alone)
  prove @are_rosters_right() and @lists_all_but([])
  spec unmerged = self
  merge = if neighbors.is_empty() {
    Merge { size: 1, largest_before: 0 }
  } else {
    @merge(newest, neighbors)
  }

  proof merging_follows_links(old self, unmerged, self, fingerprint, neighbors)
  proof sizes_are_right(self, newest.serial)
  prove every serial in before.first..before.end() {
    before.group_of(serial).size == unmerged.size_of(serial)
  }

  merge
}

// Everyone moves into the largest of the neighbors' groups.
inline fn Groups.merge(edit self, newest: Member, neighbors: [Member]) -> Merge {
  proved require @are_rosters_right() and @lists_all_but([]) and neighbors.size > 0
  proved require @window().has(newest)
    and newest.serial + 1 == @window().end()
    and @number_of(newest.serial) == alone
  proved require every neighbor in neighbors {
    @window().has(neighbor) and neighbor.serial < newest.serial
  }

  claim @are_rosters_right() and @lists_all_but([]) and identical(@links, old @links)
  claim @has_merged(old self, neighbors) and result.size == @size_of(newest.serial)
  claim (old self).is_largest(result.largest_before, neighbors)

  (largest, largest_before) = @largest_group(neighbors)
  group = if largest == alone { @open_group() } else { largest }
  prove every serial in @window().first..@window().end() {
    @number_of(serial) == (old self).number_of(serial)
      and @is_listed(serial)
      and (@number_of(serial) != group or (old self).is_with_any(serial, neighbors))
  }

  var movers = @gather(neighbors, group)
  spec unsorted = movers
  movers.sort_by(mover => mover.serial)
  prove every serial in @window().first..@window().end() {
    lists(movers, serial) == lists(unsorted, serial)
  }

  @enroll(group, movers, newest)
  Merge { size: @rosters[group].size(), largest_before }
}

// Returns the number and size of the largest group that any of `members` is in.
inline fn Groups.largest_group(self, members: [Member]) -> (u32, Size) {
  proved require @lists_all_but([])
    and members.size > 0
    and every member in members { @window().has(member) }
  claim @is_largest(result.1, members)
  claim result.0 == alone or any member in members { @number_of(member.serial) == result.0 }

  var group = alone, size: Size = 1
  for at, member in reverse members {
    invariant if group == alone {
      size == 1 and every done in members[at..] { @number_of(done.serial) == alone }
    } else {
      any done in members {
        @number_of(done.serial) == group and @size_of(done.serial) == size
      }
    }

    theirs = @number(member.serial)
    if theirs != alone and @rosters[theirs].size() >= size {
      (group, size) = (theirs, @rosters[theirs].size())
    }
  }

  (group, size)
}

// Gives a group's number to all that are with the neighbors, and returns those that didn't have it.
inline fn Groups.gather(edit self, neighbors: [Member], group: u32) -> List<Member> {
  proved require @are_waiting([], group) and every neighbor in neighbors { @window().has(neighbor) }
  claim @are_waiting(result, group) and @has_moved(old self, neighbors, group)
  claim identical(@links, old @links)

  var movers = List<Member>()
  for neighbor in neighbors { @move_with(neighbor, group, edit movers) }
  movers
}

inline fn Groups.move_with(edit self, neighbor: Member, group: u32, edit movers: List<Member>) {
  proved require @are_waiting(movers, group) and @window().has(neighbor)
  claim @are_waiting(movers, group) and identical(@links, old @links)
  claim every serial in @window().first..@window().end() {
    @number_of(serial)
      == if (old self).are_together(serial, neighbor.serial) {
        group
      } else {
        (old self).number_of(serial)
      }
  }

  theirs = @number(neighbor.serial)
  if theirs == group { return }

  moved = movers.size
  if theirs == alone {
    movers.push(neighbor)
  } else {
    movers.append(@close_group(theirs).members())
  }

  @renumber(movers[moved..], group)
}

// Puts the newest comment in a group's roster, with those that were waiting for it.
inline fn Groups.enroll(edit self, group: u32, waiting: [Member], newest: Member) {
  proved require @are_waiting(waiting, group) and are_in_order(waiting)
  proved require @window().has(newest)
    and newest.serial + 1 == @window().end()
    and @number_of(newest.serial) == alone
  claim @are_rosters_right() and @lists_all_but([]) and identical(@links, old @links)
  claim every serial in @window().first..@window().end() {
    @number_of(serial) == if serial == newest.serial { group } else { (old self).number_of(serial) }
  }

  @rosters[group].merge(waiting)
  @rosters[group].push(newest)
  prove every member: Member {
    @rosters[group].items.has(member)
      == ((old @rosters)[group].items.has(member) or waiting.has(member) or member == newest)
  }

  prove every serial in @window().first..@window().end() {
    lists(@rosters[group].items, serial)
      == (lists((old @rosters)[group].items, serial)
        or lists(waiting, serial)
        or serial == newest.serial)
  }

  @numbers.set(newest.serial - @links.first_serial, group)
}

fn Groups.open_group(edit self) -> u32 {
  require @rosters.size < alone

  proved require @are_rosters_right()
  claim @are_rosters_right() and identical(@links, old @links) and identical(@numbers, old @numbers)
  claim result < @rosters.size and @members_of(result) == [] and not @vacant.has(result)
  claim every group: u32 { @members_of(group) == (old self).members_of(group) }

  if @vacant.pop() is some(group) { return group }
  @rosters.push(Roster.new())
  u32(@rosters.size - 1)
}

inline fn Groups.close_group(edit self, group: u32) -> Roster {
  @vacant.push(group)
  replace(edit @rosters[group], Roster.new())
}

pub fn Groups.drop_oldest(edit self, count: Size) {
  spec before = (old self).window()
  proved require @is_valid()
  claim @is_valid() and @window() == before.since(before.first + count)

  var broken = List<u32>()
  for done in 0..count {
    invariant @is_valid_except(broken) and @window() == before.since(before.first + done)

    @drop_one(edit broken)
  }

  if not broken.is_empty() { @split(broken) }
}

// Drops the oldest comment, and lists its group as broken if it may fall apart.
inline fn Groups.drop_one(edit self, edit broken: List<u32>) {
  spec before = (old self).window()
  proved require @is_valid_except(broken)
  claim @is_valid_except(broken) and @window() == before.since(before.first + 1)

  may_split = @links.may_split_at(@links.first_serial)
  group = @unlist_oldest()
  if may_split and group != alone { broken.push(group) }
  proof dropping_follows_links(old self, self, old broken, broken)
}

// Returns the number that it had.
inline fn Groups.unlist_oldest(edit self) -> u32 {
  spec before = (old self).window()
  proved require @are_rosters_right() and @lists_all_but([])
  claim @are_rosters_right() and @lists_all_but([]) and @window() == before.since(before.first + 1)
  claim result == (old self).number_of(before.first)
  claim every serial in before.first + 1..before.end() {
    @number_of(serial) == (old self).number_of(serial)
  }

  @links.drop_oldest()
  group = @numbers.pop()
  if group == alone { return alone }

  @rosters[group].drop_oldest()
  if @rosters[group].size() == 0 { _ = @close_group(group) }
  group
}

fn Groups.split(edit self, take broken: List<u32>) {
  proved require @is_valid_except(broken)
  claim @is_valid_except([]) and identical(@links, old @links)

  keep_occupied(edit broken, @rosters)
  prove every serial in @window().first..@window().end() {
    @number_of(serial) == alone or @members_of(@number_of(serial)).size > 0
  } by {
    prove @is_listed(serial)
  }

  var part_of = @part_of.take()
  for at, group in broken {
    invariant @is_valid_except(broken[at..]) and identical(@links, old @links)

    prove broken[at..] == [group] + broken[at + 1..]
    @regroup(group, edit part_of, proof_only(broken[at + 1..]))
  }

  @part_of = part_of
}

// Leaves one of each group that still has members.
fn keep_occupied(edit numbers: List<u32>, rosters: [Roster]) {
  claim every group in old numbers {
    if group < rosters.size and rosters[group].items.size > 0 { numbers.has(group) }
  }

  numbers.sort()
  numbers.dedup()
  numbers.retain(group => rosters[group].size() > 0)
}

fn Groups.regroup(
  edit self,
  old_group: u32,
  edit part_of: List<u32>,
  others: ProofOnly<List<u32>>,
) {
  require @rosters[old_group].size() > 0

  proved require @is_valid_except([old_group] + others)
  claim @is_valid_except(others) and identical(@links, old @links)

  proof rosters_are_whole(self, old_group, [old_group] + others)
  whole = @close_group(old_group)
  parts = @parts(whole, 0, @links.first_serial, edit part_of)
  spec all = parts
  prove @are_rosters_right()
  prove every serial in @window().first..@window().end() {
    @is_listed(serial) == (@number_of(serial) != old_group)
      and lists(whole.items, serial) == not @is_listed(serial)
  } by {
    prove (old self).is_listed(serial)
  }

  for at, part in take parts {
    invariant identical(@links, old @links) and @are_rosters_right() and @agrees_with_links(others)
    invariant every serial in @window().first..@window().end() {
      @is_listed(serial) != any left in at..all.size { lists(all[left].items, serial) }
    }

    invariant every serial in @window().first..@window().end() {
      @is_listed(serial) or @number_of(serial) == old_group
    }

    prove every member in part.items { lists(all[at].items, member.serial) }
    @settle(part, old_group, others)
  }
}

// Makes a group of some comments that were in `old_group`.
inline fn Groups.settle(
  edit self,
  take part: Roster,
  old_group: u32,
  others: ProofOnly<List<u32>>,
) {
  spec members = (old part).items
  proved require @are_rosters_right() and @agrees_with_links(others) and @window().is_group(members)
  proved require every member in members {
    @number_of(member.serial) == old_group and not @is_listed(member.serial)
  }

  claim identical(@links, old @links) and @are_rosters_right() and @agrees_with_links(others)
  claim every serial in @window().first..@window().end() {
    @is_listed(serial) == ((old self).is_listed(serial) or lists(members, serial))
      and (lists(members, serial) or @number_of(serial) == (old self).number_of(serial))
  }

  group = if part.size() == 1 { alone } else { @open_group() }
  prove every serial in @window().first..@window().end() {
    @number_of(serial) == (old self).number_of(serial)
      and @is_listed(serial) == (old self).is_listed(serial)
  }

  prove every roster in @rosters {
    every member in roster.items {
      @is_listed(member.serial) and not lists(members, member.serial)
    }
  }

  spec opened = self
  if group != old_group { @renumber(part.members(), group) }
  if group != alone { @rosters[group] = part }
  prove every serial in @window().first..@window().end() {
    @number_of(serial) == if lists(members, serial) { group } else { opened.number_of(serial) }
  }

  prove every serial in @window().first..@window().end() {
    @is_listed(serial) == (opened.is_listed(serial) or lists(members, serial))
  }

  prove @are_rosters_right()
  proof settling_follows_links(old self, self, members, group, others)
}

pub spec fn have_none_in_common(a: [Member], b: [Member]) -> Bool {
  every one in a {
    every other in b { one.serial != other.serial }
  }
}

// Returns the groups that remain of `whole` without its `expired` oldest members, largest first.
// Those are the ones before the serial number `from`.
fn Groups.parts(
  self,
  whole: Roster,
  expired: Size,
  from: Size,
  edit part_of: List<u32>,
) -> List<Roster> {
  require expired < whole.size()

  spec recent = @window().since(from)
  spec members = whole.items[expired..]
  proved require @window().first <= from and recent.has_whole_groups(members)
  claim are_parts_of(recent, result, members)

  serials = whole.serials()[expired..]
  oldest = serials[0]
  prove every serial in from..recent.end() {
    lists(members, serial) == serials.any(each => each == serial)
  }

  part_count = @links.number_parts(serials, from, edit part_of)
  var parts = List.filled(part_count, Roster.new())
  for at in expired..whole.size() {
    invariant every number, part in parts {
      every member in part.items {
        whole.items[expired..at].has(member) and part_of[member.serial - oldest] == number
      }
    }

    invariant every member in whole.items[expired..at] {
      part_of[member.serial - oldest] < parts.size
        and parts[part_of[member.serial - oldest]].items.has(member)
    }

    member = whole.member(at)
    parts[part_of[member.serial - oldest]].push(member)
  }

  prove every a in members {
    every b in members {
      (part_of[a.serial - oldest] == part_of[b.serial - oldest]) == recent.links(a.serial, b.serial)
    }
  }

  prove every part in parts { recent.is_group(part.items) }
  prove are_parts_of(recent, parts, members)
  parts.sorted_by(part => -part.size())
}

// A group is either all that remains of a roster without its oldest few, or a part of that.
pub type Group = rest(read Roster, Size) | part(Roster)

pub spec fn Group.members(self) -> [Member] {
  match self {
    :rest(whole, gone) => whole.items[min(gone, whole.items.size)..]
    :part(part) => part.items
  }
}

// These are oldest first.
pub fn Group.serials(self) -> [Size] {
  claim result.size == @members().size
    and every at, member in @members() { result[at] == member.serial }

  match self {
    :rest(whole, gone) => whole.serials()[gone..]
    :part(part) => part.serials()
  }
}

pub fn Group.fingerprints(self) -> [u64] {
  claim result.size == @members().size

  match self {
    :rest(whole, gone) => whole.fingerprints()[gone..]
    :part(part) => part.fingerprints()
  }
}

// Whether each of `found` is a different group, of at least `min_size`.
pub spec fn are_large_groups(recent: Window, found: [Group], min_size: Int) -> Bool {
  every later, group in found {
    recent.is_group(group.members())
      and group.members().size >= min_size
      and every earlier in 0..later {
        have_none_in_common(group.members(), found[earlier].members())
      }
  }
}

// Whether a comment is in one of `found`, unless its group is too small.
pub spec fn is_covered(recent: Window, found: [Group], min_size: Int, serial: Int) -> Bool {
  recent.group_of(serial).size < min_size or any group in found { lists(group.members(), serial) }
}

// Returns each group of at least `min_size`, as if the `expired` oldest comments had been dropped.
// They come in no set order.
pub fn Groups.list(self, expired: Size, min_size: Int) -> List<Group> {
  require min_size >= 2

  spec recent = @window().since(@window().first + expired)
  proved require @is_valid()
  claim are_large_groups(recent, result, min_size)
  claim every serial in recent.first..recent.end() { is_covered(recent, result, min_size, serial) }

  proof unfold @is_valid()
  from = @links.first_serial + expired
  var found = List<Group>(), part_of = List<u32>()
  for number, whole in @rosters {
    invariant are_large_groups(recent, found, min_size)
    invariant every group in found {
      every member in group.members() { @number_of(member.serial) < number }
    }

    invariant every serial in from..recent.end() {
      @number_of(serial) >= number or is_covered(recent, found, min_size, serial)
    }

    proof rosters_are_groups(self, number)
    prove every serial in from..recent.end() { @is_listed(serial) }
    if whole.size() < min_size {
      proof groups_only_shrink(@window(), whole.items, from, 0)
      continue
    }

    found.append(@remains(whole, from, min_size, edit part_of))
  }

  prove every serial in from..recent.end() {
    @number_of(serial) != alone or recent.group_of(serial).size <= 1
  } by {
    loners_stay_alone(self, from, serial)
  }

  prove every serial in from..recent.end() { @is_listed(serial) }
  found
}

// Returns the large groups that are left of `whole` when the oldest comment is `from`.
inline fn Groups.remains(
  self,
  whole: Roster,
  from: Size,
  min_size: Int,
  edit part_of: List<u32>,
) -> List<Group> {
  from whole

  spec recent = @window().since(from)
  proved require @window().first <= from and @window().is_group(whole.items) and min_size >= 2
  claim are_large_groups(recent, result, min_size)
  claim every group in result {
    every member in group.members() { whole.items.has(member) }
  }

  claim every member in whole.items {
    member.serial < from or is_covered(recent, result, min_size, member.serial)
  }

  gone = whole.serials().partition_point(serial => serial < from)
  proof groups_only_shrink(@window(), whole.items, from, gone)
  if whole.size() - gone < min_size { return [] }

  if not @links.may_split_at_any(whole.serials()[..gone]) {
    proof group_stays_whole(@window(), whole.items, from, gone)
    return [:rest(whole, gone)]
  }

  parts = @parts(whole, gone, from, edit part_of)
  spec all = parts
  var found = List<Group>()
  for at, part in take parts {
    invariant every group in found {
      any done in 0..at { group.members() == all[done].items }
    }

    invariant every done in all[..at] {
      every member in done.items { is_covered(recent, found, min_size, member.serial) }
    }

    prove every member in part.items { recent.group_of(member.serial).size <= part.items.size } by {
      window.group_is_among(recent, part.items, member.serial)
    }

    if part.size() >= min_size { found.push(:part(part)) }
  }

  found
}
