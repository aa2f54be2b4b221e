// A set of comments in order of age, laid out so that vector code can run through it.

// A comment's serial number is how many were admitted before it.
pub data Member { serial: Size, fingerprint: u64 }

// Whether the members are oldest first, with none twice.
pub spec fn are_in_order(members: [Member]) -> Bool {
  every later in 0..members.size {
    every earlier in 0..later { members[earlier].serial < members[later].serial }
  }
}

pub spec fn are_distinct(members: [Member]) -> Bool {
  every later in 0..members.size {
    every earlier in 0..later { members[earlier].serial != members[later].serial }
  }
}

// The first `dropped` items of both lists are no longer members.
pub type Roster {
  all_serials: List<Size> = [],
  all_fingerprints: List<u64> = [],
  dropped: Size = 0,
  pub readonly items: ProofOnly<List<Member>> = proof_only([]),
} where dropped <= all_serials.size and all_serials.size == all_fingerprints.size
  claim are_laid_out(@items, @all_serials[@dropped..], @all_fingerprints[@dropped..])
  claim are_in_order(@items)

spec fn are_laid_out(members: [Member], serials: [Size], fingerprints: [u64]) -> Bool {
  members.size == serials.size == fingerprints.size and every at, member in members {
    member.serial == serials[at] and member.fingerprint == fingerprints[at]
  }
}

pub fn Roster.new() -> Roster {
  claim result.items == []

  Roster {}
}

pub fn Roster.size(self) -> Size {
  claim result == @items.size

  @all_serials.size - @dropped
}

pub fn Roster.serials(self) -> [Size] {
  claim result.size == @items.size and every at, member in @items { result[at] == member.serial }

  @all_serials[@dropped..]
}

pub fn Roster.fingerprints(self) -> [u64] {
  claim result.size == @items.size
  claim every at, member in @items { result[at] == member.fingerprint }

  @all_fingerprints[@dropped..]
}

pub fn Roster.member(self, at: Size) -> Member {
  claim at < @items.size and result == @items[at]

  Member { serial: @serials()[at], fingerprint: @fingerprints()[at] }
}

pub fn Roster.members(self) -> List<Member> {
  claim result == @items

  List.filled_by(@size(), at => @member(at))
}

// Adds a comment that's newer than every member.
pub fn Roster.push(edit self, newest: Member) {
  proved require every member in @items { member.serial < newest.serial }
  claim @items == old @items + [newest]

  @all_serials.push(newest.serial)
  @all_fingerprints.push(newest.fingerprint)
  @items = proof_only(@items + [newest])
}

// Adds comments of any age, which have to be given oldest first.
pub fn Roster.merge(edit self, others: [Member]) {
  proved require are_in_order(others)
  proved require every member in @items {
    every other in others { other.serial != member.serial }
  }

  claim every member: Member {
    @items.has(member) == ((old @items).has(member) or others.has(member))
  }

  claim @items.size == old @items.size + others.size

  var unmoved = @all_serials.size
  @all_serials.grow_by(others.size, 0)
  @all_fingerprints.grow_by(others.size, 0)
  spec var merged = List<Member>()
  for older_others, other in reverse others {
    spec left = @items[..unmoved - @dropped]
    spec start = unmoved + older_others

    invariant are_laid_out(
      left,
      @all_serials[@dropped..unmoved],
      @all_fingerprints[@dropped..unmoved],
    )
    invariant are_laid_out(merged, @all_serials[start..], @all_fingerprints[start..])
    invariant are_in_order(left + merged) and are_in_order(others[..older_others] + merged)
    invariant every member: Member {
      merged.has(member) == (@items[left.size..].has(member) or others[older_others..].has(member))
    }

    at = @dropped + @all_serials[@dropped..unmoved].partition_point(serial => serial < other.serial)
    @all_serials.copy_items(at, at + older_others + 1, unmoved - at)
    @all_fingerprints.copy_items(at, at + older_others + 1, unmoved - at)
    @all_serials[at + older_others] = other.serial
    @all_fingerprints[at + older_others] = other.fingerprint
    spec merged = [other] + @items[at - @dropped..unmoved - @dropped] + merged
    unmoved = at
  }

  @items = proof_only(@items[..unmoved - @dropped] + merged)
}

pub fn Roster.drop_oldest(edit self) {
  require @size() > 0

  claim @items == (old @items)[1..]

  @dropped += 1
  @items = proof_only(@items[1..])
  if 2 * @dropped > @size() {
    self = Roster {
      all_serials: copy @serials(),
      all_fingerprints: copy @fingerprints(),
      items: @items,
    }
  }
}
