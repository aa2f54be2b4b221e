// Why the group numbers keep following the links, as comments come and go.

part of groups

spec fn Groups.is_with_any(self, serial: Int, members: [Member]) -> Bool {
  any member in members { @are_together(serial, member.serial) }
}

// Whether just those that were with one of `members` have been given the number `group`.
spec fn Groups.has_moved(self, before: Groups, members: [Member], group: u32) -> Bool {
  every serial in @window().first..@window().end() {
    @number_of(serial)
      == if before.is_with_any(serial, members) { group } else { before.number_of(serial) }
  }
}

// Whether the newest comment is now with all that its neighbors were with, and nothing else has
// changed.
spec fn Groups.has_merged(self, before: Groups, neighbors: [Member]) -> Bool {
  newest = @window().end() - 1
  every serial in @window().first..newest {
    if before.is_with_any(serial, neighbors) {
      @are_together(serial, newest)
    } else {
      @number_of(serial) == before.number_of(serial) and not @are_together(serial, newest)
    }
  }
}

spec fn Groups.is_largest(self, size: Int, members: [Member]) -> Bool {
  (every member in members { @size_of(member.serial) <= size })
    and any member in members { @size_of(member.serial) == size }
}

// Whether `waiting` are the comments that have a group's number but aren't in its roster yet.
spec fn Groups.are_waiting(self, waiting: [Member], group: u32) -> Bool {
  @are_rosters_right()
    and group < @rosters.size
    and not @vacant.has(group)
    and @lists_all_but(waiting)
    and are_distinct(waiting)
    and every member in waiting { @window().has(member) and @number_of(member.serial) == group }
}

proof fn merging_follows_links(
  before: Groups,
  unmerged: Groups,
  after: Groups,
  fingerprint: u64,
  neighbors: [Member],
) {
  spec recent = before.window()

  require before.is_valid_except([]), recent.are_enough(fingerprint, neighbors)
  require after.window() == recent.with_newest(fingerprint), after.has_merged(unmerged, neighbors)
  require every serial in recent.first..recent.end() {
    unmerged.number_of(serial) == before.number_of(serial)
  }

  claim after.agrees_with_links([])
  claim every serial in recent.first..recent.end() {
    after.window().links(serial, recent.end()) == unmerged.is_with_any(serial, neighbors)
  }

  grown = after.window()
  prove every a in recent.first..recent.end() {
    every b in recent.first..recent.end() { recent.links(a, b) == unmerged.are_together(a, b) }
  }

  prove every serial in recent.first..recent.end() {
    recent.links_to_any(serial, neighbors) == unmerged.is_with_any(serial, neighbors)
  }

  window.newest_joins_its_neighbors(recent, fingerprint, neighbors)
  prove every a in recent.first..recent.end() {
    every b in recent.first..recent.end() { grown.links(a, b) == after.are_together(a, b) }
  }
}

proof fn dropping_follows_links(before: Groups, after: Groups, was_broken: [u32], broken: [u32]) {
  spec recent = before.window()
  spec oldest = recent.first

  require before.lists_all_but([]),
    before.agrees_with_links(was_broken),
    after.window() == recent.since(oldest + 1)
  require every serial in oldest + 1..recent.end() {
    after.number_of(serial) == before.number_of(serial)
  }

  require every group in was_broken { broken.has(group) }
  require recent.can_do_without(oldest)
    or before.number_of(oldest) == alone
    or broken.has(before.number_of(oldest))

  claim after.agrees_with_links(broken)

  window.expiry_makes_no_links(recent, oldest + 1)
  prove every a in oldest + 1..recent.end() {
    every b in oldest + 1..recent.end() {
      if after.are_together(a, b) and not broken.has(after.number_of(a)) {
        after.window().links(a, b)
      }
    }
  } by {
    if a == b {} else { window.stay_linked(recent, oldest + 1, a, b) }
  }
}

proof fn settling_follows_links(
  before: Groups,
  after: Groups,
  members: [Member],
  group: u32,
  broken: [u32],
) {
  spec recent = before.window()

  require after.window() == recent, before.agrees_with_links(broken), recent.is_group(members)
  require group != alone or members.size == 1
  require every serial in recent.first..recent.end() {
    if lists(members, serial) {
      after.number_of(serial) == group
    } else {
      after.number_of(serial) == before.number_of(serial)
        and after.is_listed(serial) == before.is_listed(serial)
        and (group == alone or not before.is_listed(serial) or before.number_of(serial) != group)
    }
  }

  claim after.agrees_with_links(broken)
}

proof fn rosters_are_whole(all: Groups, group: Int, broken: [u32]) {
  require all.is_valid_except(broken)

  claim all.window().has_whole_groups(all.members_of(group))
}

proof fn sizes_are_right(all: Groups, serial: Size) {
  require all.is_valid_except([]), all.window().first <= serial < all.window().end()

  claim all.window().group_of(serial).size == all.size_of(serial)

  recent = all.window()

  if all.number_of(serial) == alone {
    window.group_is_among(recent, [Member { serial, fingerprint: recent.history[serial] }], serial)
  } else {
    window.group_is_among(recent, all.members_of(all.number_of(serial)), serial)
  }
}

proof fn rosters_are_groups(all: Groups, group: Int) {
  require all.is_valid_except([])

  claim all.window().is_group(all.members_of(group))
}

proof fn loners_stay_alone(all: Groups, from: Int, serial: Size) {
  require all.is_valid_except([]), all.window().first <= from <= serial < all.window().end()

  claim all.number_of(serial) != alone or all.window().since(from).group_of(serial).size <= 1

  if all.number_of(serial) == alone {
    window.group_is_among(
      all.window().since(from),
      [Member { serial, fingerprint: all.window().history[serial] }],
      serial,
    )
  }
}

// `gone` counts some or all of the members that are before `from`.
proof fn groups_only_shrink(recent: Window, members: [Member], from: Int, gone: Int) {
  require recent.is_group(members), recent.first <= from, 0 <= gone <= members.size
  require every member in members[..gone] { member.serial < from }

  spec later = recent.since(from)
  claim every member in members {
    member.serial < from or later.group_of(member.serial).size <= members.size - gone
  }

  claim if every member in members[gone..] { member.serial >= from } {
    later.has_whole_groups(members[gone..])
  }

  window.expiry_makes_no_links(recent, from)
  prove every member in members {
    member.serial < from or later.group_of(member.serial).size <= members.size - gone
  } by {
    if member.serial >= from { window.group_is_among(later, members[gone..], member.serial) }
  }
}

proof fn group_stays_whole(recent: Window, members: [Member], from: Int, gone: Int) {
  require recent.is_group(members), 0 <= recent.first <= from, 0 <= gone <= members.size
  require every at, member in members { (member.serial < from) == (at < gone) }
  require every member in members[..gone] { recent.can_do_without(member.serial) }

  claim recent.since(from).is_group(members[gone..])

  groups_only_shrink(recent, members, from, gone)
  prove every a in members[gone..] {
    every b in members[gone..] { recent.since(from).links(a.serial, b.serial) }
  } by {
    window.stay_linked(recent, from, a.serial, b.serial)
  }
}

// Two comments have the same number exactly when they're linked, except that the `broken` groups
// may have yet to be split.
spec fn Groups.is_valid_except(self, broken: [u32]) -> Bool {
  @are_rosters_right() and @lists_all_but([]) and @agrees_with_links(broken)
}

spec fn Groups.number_of(self, serial: Int) -> u32 {
  @numbers.items().get(serial - @links.first_serial) else alone
}

spec fn Groups.are_together(self, a: Int, b: Int) -> Bool {
  a == b or @number_of(a) == @number_of(b) and @number_of(a) != alone
}

spec fn Groups.members_of(self, group: Int) -> [Member] {
  if 0 <= group < @rosters.size { @rosters[group].items } else { [] }
}

// Whether a comment is alone, or is in its group's roster.
spec fn Groups.is_listed(self, serial: Int) -> Bool {
  @number_of(serial) == alone or lists(@members_of(@number_of(serial)), serial)
}

spec fn Groups.lists_all_but(self, waiting: [Member]) -> Bool {
  every serial in @window().first..@window().end() { @is_listed(serial) != lists(waiting, serial) }
}

// A roster only has comments that are in the window, and that have its number.
spec fn Groups.are_rosters_right(self) -> Bool {
  @numbers.size == @window().end() - @window().first
    and @rosters.size <= alone
    and (every group, roster in @rosters {
      every member in roster.items { @window().has(member) and @number_of(member.serial) == group }
    })
    and every later, group in @vacant {
      group < @rosters.size
        and @rosters[group].items == []
        and every earlier in 0..later { @vacant[earlier] != group }
    }
}

spec fn Groups.agrees_with_links(self, broken: [u32]) -> Bool {
  recent = @window()
  every a in recent.first..recent.end() {
    every b in recent.first..recent.end() {
      if @is_listed(a) and @is_listed(b) {
        if recent.links(a, b) {
          @are_together(a, b)
        } else {
          not @are_together(a, b) or broken.has(@number_of(a))
        }
      }
    }
  }
}

spec fn Groups.size_of(self, serial: Int) -> Int {
  if @number_of(serial) == alone { 1 } else { @members_of(@number_of(serial)).size }
}

// Whether `parts` are groups, and have each of `members` once.
spec fn are_parts_of(recent: Window, parts: [Roster], members: [Member]) -> Bool {
  (every part in parts {
    recent.is_group(part.items) and every member in part.items { members.has(member) }
  })
    and (every member in members {
      any part in parts { part.items.has(member) }
    })
    and every later, part in parts {
      every earlier in 0..later { have_none_in_common(part.items, parts[earlier].items) }
    }
}
