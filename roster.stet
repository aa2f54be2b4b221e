// A set of comments in order of age, laid out so that vector code can run through it.

// A comment's serial number is how many were admitted before it.
pub data Member { serial: Size, fingerprint: u64 }

// Whether the members are oldest first, with none twice.
pub spec fn are_in_order(members: [Member]) -> Bool {
  every later in 0..members.size {
    every earlier in 0..later { members[earlier].serial < members[later].serial }
  }
}

// The first `dropped` items of both lists are no longer members.
pub type Roster {
  all_serials: List<Size> = [],
  all_fingerprints: List<u64> = [],
  dropped: Size = 0,
} where dropped <= all_serials.size and all_serials.size == all_fingerprints.size

pub fn Roster.new() -> Roster { Roster {} }

pub fn Roster.size(self) -> Size { @all_serials.size - @dropped }

pub fn Roster.serials(self) -> [Size] { @all_serials[@dropped..] }

pub fn Roster.fingerprints(self) -> [u64] { @all_fingerprints[@dropped..] }

pub fn Roster.member(self, at: Size) -> Member {
  Member { serial: @serials()[at], fingerprint: @fingerprints()[at] }
}

pub fn Roster.members(self) -> List<Member> { List.filled_by(@size(), at => @member(at)) }

// Adds a comment that's newer than every member.
pub fn Roster.push(edit self, newest: Member) {
  @all_serials.push(newest.serial)
  @all_fingerprints.push(newest.fingerprint)
}

// Adds comments of any age, which have to be given oldest first.
pub fn Roster.merge(edit self, others: [Member]) {
  var unmoved = @all_serials.size
  for other in others { @push(other) }
  for older_others, other in reverse others {
    at = @dropped + @all_serials[@dropped..unmoved].partition_point(serial => serial < other.serial)
    @all_serials.copy_items(at, at + older_others + 1, unmoved - at)
    @all_fingerprints.copy_items(at, at + older_others + 1, unmoved - at)
    @all_serials[at + older_others] = other.serial
    @all_fingerprints[at + older_others] = other.fingerprint
    unmoved = at
  }
}

pub fn Roster.drop_oldest(edit self) {
  require @size() > 0

  @dropped += 1
  if 2 * @dropped > @size() {
    self = Roster { all_serials: copy @serials(), all_fingerprints: copy @fingerprints() }
  }
}
