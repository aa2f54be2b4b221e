// What it takes for the chains to be whole, and why each change leaves them so.

part of tables

spec fn Chains.has(self, side: Side, fingerprints: [u64], filed: [Bool]) -> Bool {
  fingerprints.size == filed.size == @entries.size and every position, entry in @entries.items() {
    entry.fingerprint == fingerprints[position]
      and (entry.older[side] != unfiled) == filed[position]
  }
}

spec fn Chains.is_under(self, position: Int, side: Side, wanted: Int) -> Bool {
  @entries.items().get(position) is some(entry)
    and entry.older[side] != unfiled
    and clue(entry.fingerprint, side) == wanted
}

// Whether `link` leads to the last entry before `end` that's filed under a clue, if there is one.
spec fn Chains.leads_to_last(self, link: Link, side: Side, wanted: Int, end: Int) -> Bool {
  target = Int(link) - @dropped - 1
  target < end and (target < 0 or @is_under(target, side, wanted)) and every position in 0..end {
    if @is_under(position, side, wanted) { position <= target }
  }
}

// No chain on this side skips an entry, or strays into another chain.
spec fn Chains.are_whole(self, side: Side) -> Bool {
  opaque

  (every each in side * (1 << 16)..(side + 1) * (1 << 16) {
    @leads_to_last(@newest[each], side, each, @entries.size)
  })
    and every position, entry in @entries.items() {
      entry.older[side] == unfiled
        or @leads_to_last(entry.older[side], side, clue(entry.fingerprint, side), position)
    }
}

// Whether only one side's links differ, and only the entry at `position` is filed differently.
spec fn Chains.differ_at(self, other: Chains, side: Side, position: Int) -> Bool {
  @dropped == other.dropped
    and @entries.size == other.entries.size
    and (every each in (1 - side) * (1 << 16)..(2 - side) * (1 << 16) {
      @newest[each] == other.newest[each]
    })
    and every at, entry in @entries.items() {
      was = other.entries.items()[at]
      entry.fingerprint == was.fingerprint
        and entry.older[1 - side] == was.older[1 - side]
        and (entry.older[side] == unfiled) == ((was.older[side] == unfiled) != (at == position))
    }
}

spec fn is_like(a: Entry, b: Entry) -> Bool {
  a.fingerprint == b.fingerprint
    and (a.older[0] == unfiled) == (b.older[0] == unfiled)
    and (a.older[1] == unfiled) == (b.older[1] == unfiled)
}

proof fn pushing_keeps_chains(before: Chains, after: Chains, side: Side) {
  require before.are_whole(side), after.newest == before.newest, after.dropped == before.dropped
  require after.entries.size == before.entries.size + 1
  require before.entries.items().is_prefix_of(after.entries.items())
  require after.entries.items()[before.entries.size].older[side] == unfiled

  claim after.are_whole(side)

  unfold before.are_whole(side)
}

proof fn other_side_is_kept(before: Chains, after: Chains, side: Side, position: Int) {
  require before.are_whole(1 - side), after.differ_at(before, side, position)

  claim after.are_whole(1 - side)
}

proof fn popping_keeps_chains(before: Chains, after: Chains, side: Side) {
  require before.are_whole(side), after.newest == before.newest, after.dropped == before.dropped + 1
  require before.entries.size > 0, after.entries.items() == before.entries.items()[1..]

  claim after.are_whole(side)

  unfold before.are_whole(side)
  unfold after.are_whole(side)
}

proof fn renumbering_keeps_chains(before: Chains, after: Chains, side: Side) {
  require before.are_whole(side), after.dropped == 0, after.entries.size == before.entries.size
  require every each in 0..clue_count {
    after.newest[each] == before.newest[each].saturating_sub(before.dropped)
  }

  require every at, entry in after.entries.items() {
    entry == renumbered(before.entries.items()[at], before.dropped)
  }

  claim after.are_whole(side)

  unfold before.are_whole(side)
  unfold after.are_whole(side)
}

proof fn dedup_orders(members: [Member]) {
  require every later in 0..members.size {
    every earlier in 0..later {
      members[earlier].serial < members[later].serial or members[earlier] == members[later]
    }
  }

  claim are_in_order(members.deduped())
  claim every member: Member { members.deduped().has(member) == members.has(member) }
}
