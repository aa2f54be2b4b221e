// Why the members that a search finds are the comments that a scan would.

part of flood

proof fn near_members_are_the_close_comments<Id: Owned + Copy>(
  detector: Detector<Id>,
  fingerprint: u64,
  expired: Int,
  live: [Member],
) {
  spec recent = detector.index.window.since(detector.first_serial + expired)

  require 0 <= expired <= detector.held.size, roster.are_in_order(live)
  require every member: Member { live.has(member) == recent.has_near(fingerprint, member) }
  decreases detector.held.size - expired

  spec close = detector.held[expired..].filter(comment => detector.is_close(comment, fingerprint))
  claim close.size == live.size
  claim every at, member in live {
    identical(close[at], detector.held[member.serial - detector.first_serial])
  }

  prove every member in live { recent.has_near(fingerprint, member) }
  if expired < detector.held.size {
    oldest = detector.held[expired]
    member = Member { serial: recent.first, fingerprint: oldest.fingerprint }
    if detector.is_close(oldest, fingerprint) {
      prove live.has(member) and live[0] == member
      near_members_are_the_close_comments(detector, fingerprint, expired + 1, live[1..])
    } else {
      near_members_are_the_close_comments(detector, fingerprint, expired + 1, live)
    }
  }
}
