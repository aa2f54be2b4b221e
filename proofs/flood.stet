// Why the members that the index and the groups return stand for the right comments.

part of flood

proof fn near_members_are_the_close_comments<Id: Owned + Copy>(
  detector: Detector<Id>,
  fingerprint: u64,
  expired: Int,
  live: [Member],
) {
  spec recent = detector.index.window.since(detector.first_serial + expired)

  require 0 <= expired <= detector.held.size, roster.are_in_order(live)
  require every member: Member { live.has(member) == recent.has_near(fingerprint, member) }
  decreases detector.held.size - expired

  spec close = detector.held[expired..].filter(comment => detector.is_close(comment, fingerprint))
  claim close.size == live.size
  claim every at, member in live {
    identical(close[at], detector.held[member.serial - detector.first_serial])
  }

  prove every member in live { recent.has_near(fingerprint, member) }
  if expired < detector.held.size {
    oldest = detector.held[expired]
    member = Member { serial: recent.first, fingerprint: oldest.fingerprint }
    if detector.is_close(oldest, fingerprint) {
      prove live.has(member) and live[0] == member
      near_members_are_the_close_comments(detector, fingerprint, expired + 1, live[1..])
    } else {
      near_members_are_the_close_comments(detector, fingerprint, expired + 1, live)
    }
  }
}

proof fn live_members_are_the_close_comments<Id: Owned + Copy>(
  detector: Detector<Id>,
  fingerprint: u64,
  expired: Int,
  found: [Member],
  count: Int,
) {
  spec first_live = detector.first_serial + expired

  require 0 <= expired <= detector.held.size, 0 <= count <= found.size, roster.are_in_order(found)
  require every member: Member {
    found.has(member) == detector.index.window.has_near(fingerprint, member)
  }

  require every at, member in found { (member.serial < first_live) == (at < found.size - count) }

  spec live = found[found.size - count..]
  spec close = detector.held[expired..].filter(comment => detector.is_close(comment, fingerprint))
  claim close.size == count
  claim every at, member in live {
    identical(close[at], detector.held[member.serial - detector.first_serial])
  }

  near_members_are_the_close_comments(detector, fingerprint, expired, live)
}

// Whether `found` has each group of at least `min_size`, and nothing else.
spec fn are_the_large_groups(recent: Window, found: [Group], min_size: Int) -> Bool {
  (every group in found {
    recent.is_group(group.members()) and group.members().size >= min_size
  })
    and every serial in recent.first..recent.end() {
      groups.is_covered(recent, found, min_size, serial)
    }
}

proof fn sorting_keeps_groups(recent: Window, listed: [Group], sorted: [Group], min_size: Int) {
  require are_the_large_groups(recent, listed, min_size), is_permutation(sorted, listed)

  claim are_the_large_groups(recent, sorted, min_size)
}

spec fn Detector.are_floods_of(self, floods: [Flood<Id>], found: [Group]) -> Bool {
  floods.size <= found.size and every at, flood in floods {
    flood.ids.size == found[at].members().size
      and @describes(flood, serials_of(found[at].members()))
  }
}

proof fn floods_are_the_groups<Id: Owned + Copy>(
  detector: Detector<Id>,
  now: Moment,
  found: [Group],
  floods: [Flood<Id>],
) {
  spec recent = detector.window_at(now)
  spec expired = recent.first - detector.first_serial

  require are_the_large_groups(recent, found, detector.settings.min_flood_size)
  require floods.size == found.size, detector.are_floods_of(floods, found)
  require every position, comment in detector.held {
    (position < expired) == detector.has_expired(comment, now)
  }

  claim every at, flood in floods {
    serial = found[at].members()[0].serial
    recent.first <= serial < recent.end()
      and detector.is_flood(recent, serial)
      and detector.describes(flood, recent.group_of(serial))
      and not detector.has_expired(flood.example, now)
      and now.micros() < flood.first_at.micros() + detector.settings.window.micros()
  } by {
    unfold detector.describes(flood, serials_of(found[at].members()))
  }

  claim every serial in recent.first..recent.end() {
    if detector.is_flood(recent, serial) {
      any flood in floods { detector.describes(flood, recent.group_of(serial)) }
    }
  }

  prove every group in found {
    every member in group.members() {
      recent.group_of(member.serial) == serials_of(group.members())
    }
  } by {
    window.group_is_among(recent, group.members(), member.serial)
  }
}
