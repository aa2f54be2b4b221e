// Moderators' rulings on fingerprints, which outlast the window.

import ./sieve { BitDistance }
import ./simhash { distance }

pub type Decision = block | allow

// A ruling is in force at any time before `end`, and then covers each fingerprint that's within
// `reach` bits of its own. It has decided `count` comments, and `last_at` is their greatest time.
pub data Ruling {
  number: Size,
  fingerprint: u64,
  decision: Decision,
  reach: BitDistance,
  end: Moment,
  note: Text,
  count: Size = 0,
  last_at: Moment? = none,
}

// Which ruling decides a fingerprint, and how.
pub data Decided { number: Size, decision: Decision }

// Why a ruling wasn't made.
pub type Refusal = already_ended | too_many_rulings

Refusal is Shown {
  fn text(self) -> Text {
    match self {
      :already_ended => "a ruling has to end after the time that it's made"
      :too_many_rulings => "another ruling would put more than max_rulings in force"
    }
  }
}

// `kept` is in order of number. It may have rulings that have ended, since only making one forgets
// those: a comment's time could be wrong.
pub type Rulebook { pub readonly kept: List<Ruling> = [], pub readonly last_number: Size = 0 }
  claim every ruling in @kept { 1 <= ruling.number <= @last_number }
  claim every later in 0..@kept.size {
    every earlier in 0..later {
      @kept[earlier].number < @kept[later].number
        and @kept[earlier].fingerprint != @kept[later].fingerprint
    }
  }

pub fn Rulebook.new() -> Rulebook {
  claim result.kept == [] and result.last_number == 0

  Rulebook {}
}

fn Ruling.is_in_force(self, now: Moment) -> Bool { now < @end }

// The rulings that a new one on `fingerprint` would neither forget nor replace.
pub spec fn Rulebook.others_in_force(self, fingerprint: u64, now: Moment) -> [Ruling] {
  @kept.filter(ruling => now < ruling.end and ruling.fingerprint != fingerprint)
}

// Keeps a new ruling, which has to have the next number, if at most `limit` are then in force.
pub fn Rulebook.add(edit self, take ruling: Ruling, now: Moment, limit: Int) fails Refusal {
  proved require ruling.number == @last_number + 1

  spec added = old ruling
  spec others = (old self).others_in_force(added.fingerprint, now)
  claim if added.end <= now {
    fails Refusal.already_ended
  } else if others.size >= limit {
    fails Refusal.too_many_rulings
  } else {
    succeeds and @kept == others + [added] and @last_number == added.number
  }

  claim if fails { identical(self, old self) }

  if not ruling.is_in_force(now) { fail :already_ended }
  if @kept.count(other => other.outlasts(ruling, now)) >= limit { fail :too_many_rulings }
  @kept.retain(other => other.outlasts(ruling, now))
  @last_number = ruling.number
  @kept.push(ruling)
}

// Whether a ruling is still kept after another is made at `now`.
fn Ruling.outlasts(self, newer: Ruling, now: Moment) -> Bool {
  @is_in_force(now) and @fingerprint != newer.fingerprint
}

pub fn Rulebook.withdraw(edit self, number: Int) {
  claim @kept == (old @kept).filter(ruling => ruling.number != number)
  claim @last_number == old @last_number

  @kept.retain(ruling => ruling.number != number)
}

pub fn Rulebook.in_force(self, now: Moment) -> List<Ruling> {
  claim result == @kept.filter(ruling => now < ruling.end)

  @kept.filter(ruling => ruling.is_in_force(now))
}

spec fn Ruling.distance_to(self, fingerprint: u64) -> Int {
  (@fingerprint ^ fingerprint).count_ones()
}

pub spec fn Ruling.covers(self, fingerprint: u64, at: Moment) -> Bool {
  at < @end and @distance_to(fingerprint) <= @reach
}

pub spec fn Rulebook.covers(self, fingerprint: u64, at: Moment) -> Bool {
  any ruling in @kept { ruling.covers(fingerprint, at) }
}

// Of the rulings that cover a fingerprint, the nearest decides, and the highest number wins a tie.
spec fn Rulebook.is_decider(self, ruling: Ruling, fingerprint: u64, at: Moment) -> Bool {
  ruling.covers(fingerprint, at) and every other in @kept {
    not other.covers(fingerprint, at)
      or ruling.distance_to(fingerprint) < other.distance_to(fingerprint)
      or ruling.distance_to(fingerprint) == other.distance_to(fingerprint)
        and ruling.number >= other.number
  }
}

// Whether the ruling that decides a comment has counted it, and nothing else has changed.
pub spec fn Rulebook.is_after_counting(
  self,
  before: Rulebook,
  fingerprint: u64,
  at: Moment,
  decided: Decided,
) -> Bool {
  @last_number == before.last_number
    and @kept.size == before.kept.size
    and before.decides(decided, fingerprint, at)
    and every position, was in before.kept {
      now = @kept[position]
      if was.number == decided.number {
        now == Ruling { ..was, count: now.count, last_at: now.last_at }
          and now.count == was.count + 1
          and now.last_at == if was.last_at is some(last) and last > at { last } else { at }
      } else {
        now == was
      }
    }
}

pub spec fn Rulebook.decides(self, decided: Decided, fingerprint: u64, at: Moment) -> Bool {
  any ruling in @kept {
    ruling.number == decided.number
      and ruling.decision == decided.decision
      and @is_decider(ruling, fingerprint, at)
  }
}

// Whether `answer` names the ruling that decides a fingerprint, or is none because none covers it.
pub spec fn Rulebook.is_answer(self, answer: Decided?, fingerprint: u64, at: Moment) -> Bool {
  if answer is some(decided) {
    @decides(decided, fingerprint, at)
  } else {
    not @covers(fingerprint, at)
  }
}

// Says which ruling decides a fingerprint, without counting it.
pub fn Rulebook.look_up(self, fingerprint: u64, at: Moment) -> Decided? {
  claim @is_answer(result, fingerprint, at)

  @kept[try @find_decider(fingerprint, at)].decided()
}

// Has the ruling that decides a comment count it. Returns none if no ruling covers it.
pub fn Rulebook.apply(edit self, fingerprint: u64, at: Moment) -> Decided? {
  claim (result is not none) == (old self).covers(fingerprint, at)
  claim if result is some(decided) {
    @is_after_counting(old self, fingerprint, at, decided)
  } else {
    identical(self, old self)
  }

  position = try @find_decider(fingerprint, at)
  edit ruling = @kept[position]
  ruling.count += 1
  ruling.last_at = max(ruling.last_at else at, at)
  ruling.decided()
}

fn Ruling.decided(self) -> Decided { Decided { number: @number, decision: @decision } }

fn Rulebook.find_decider(self, fingerprint: u64, at: Moment) -> Size? {
  claim (result is not none) == @covers(fingerprint, at)
  claim if result is some(position) {
    position < @kept.size and @is_decider(@kept[position], fingerprint, at)
  }

  var best: Size? = none, best_distance = 64
  for position, ruling in @kept {
    invariant if best is some(found) {
      found < position
        and @kept[found].covers(fingerprint, at)
        and best_distance == @kept[found].distance_to(fingerprint)
    } else {
      best_distance == 64
    }

    invariant every seen in 0..position {
      if @kept[seen].covers(fingerprint, at) {
        best is some(found)
          and best_distance + Int(seen > found) <= @kept[seen].distance_to(fingerprint)
      }
    }

    apart = distance(ruling.fingerprint, fingerprint)
    if apart <= ruling.reach and apart <= best_distance and ruling.is_in_force(at) {
      (best, best_distance) = (position, apart)
    }
  }

  best
}
