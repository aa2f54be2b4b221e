// Moderators' rulings on fingerprints, which outlast the window.

import ./sieve { BitDistance }

pub type Decision = block | allow

// A ruling is in force at any time before `end`, and then covers each fingerprint that's within
// `reach` bits of its own. It has decided `count` comments, and `last_at` is their greatest time.
pub data Ruling {
  number: Size,
  fingerprint: u64,
  decision: Decision,
  reach: BitDistance,
  end: Moment,
  note: Text,
  count: Size = 0,
  last_at: Moment? = none,
}

// Why a ruling wasn't made.
pub type Refusal = already_ended | too_many_rulings

Refusal is Shown {
  fn text(self) -> Text {
    match self {
      :already_ended => "a ruling has to end after the time that it's made"
      :too_many_rulings => "another ruling would put more than max_rulings in force"
    }
  }
}

// `kept` is in order of number. It may have rulings that have ended, since only making one forgets
// those: a comment's time could be wrong.
pub type Rulebook { pub readonly kept: List<Ruling> = [], pub readonly last_number: Size = 0 }
  claim every ruling in @kept { 1 <= ruling.number <= @last_number }
  claim every later in 0..@kept.size {
    every earlier in 0..later {
      @kept[earlier].number < @kept[later].number
        and @kept[earlier].fingerprint != @kept[later].fingerprint
    }
  }

pub fn Rulebook.new() -> Rulebook {
  claim result.kept == [] and result.last_number == 0

  Rulebook {}
}

fn Ruling.is_in_force(self, now: Moment) -> Bool { now < @end }

// The rulings that a new one on `fingerprint` would neither forget nor replace.
pub spec fn Rulebook.others_in_force(self, fingerprint: u64, now: Moment) -> [Ruling] {
  @kept.filter(ruling => now < ruling.end and ruling.fingerprint != fingerprint)
}

// Keeps a new ruling, which has to have the next number, if at most `limit` are then in force.
pub fn Rulebook.add(edit self, take ruling: Ruling, now: Moment, limit: Int) fails Refusal {
  proved require ruling.number == @last_number + 1

  spec added = old ruling
  spec others = (old self).others_in_force(added.fingerprint, now)
  claim if added.end <= now {
    fails Refusal.already_ended
  } else if others.size >= limit {
    fails Refusal.too_many_rulings
  } else {
    succeeds and @kept == others + [added] and @last_number == added.number
  }

  claim if fails { identical(self, old self) }

  if not ruling.is_in_force(now) { fail :already_ended }
  if @kept.count(other => other.outlasts(ruling, now)) >= limit { fail :too_many_rulings }
  @kept.retain(other => other.outlasts(ruling, now))
  @last_number = ruling.number
  @kept.push(ruling)
}

// Whether a ruling is still kept after another is made at `now`.
fn Ruling.outlasts(self, newer: Ruling, now: Moment) -> Bool {
  @is_in_force(now) and @fingerprint != newer.fingerprint
}

pub fn Rulebook.withdraw(edit self, number: Int) {
  claim @kept == (old @kept).filter(ruling => ruling.number != number)
  claim @last_number == old @last_number

  @kept.retain(ruling => ruling.number != number)
}

pub fn Rulebook.in_force(self, now: Moment) -> List<Ruling> {
  claim result == @kept.filter(ruling => now < ruling.end)

  @kept.filter(ruling => ruling.is_in_force(now))
}
