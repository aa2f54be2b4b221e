// A slow, plain model of the detector. It keeps lists of comments and rulings, and searches them
// from scratch. It shares only types with the package.

import flood {
  BitDistance, Comment, Decided, Decision, Flood, Neighbor, NewRuling, Ruling, RulingRefusal,
  Settings, Verdict, WindowLength,
}

// Ids have to count up, since they also stand for the comments' order.
pub type PlainDetector {
  pub readonly settings: Settings,
  pub readonly evicted: Size = 0,
  held: List<Posted> = [],
  made: List<Made> = [],
}

type Posted = Comment<Int>

// A ruling's number is one more than its position among all that were made. `times` are those of
// the comments that it decided.
data Made { ruling: Ruling, times: List<Moment> = [], is_forgotten: Bool = false }

pub fn PlainDetector.new(settings: Settings) -> PlainDetector { PlainDetector { settings } }

pub fn PlainDetector.size(self) -> Size { @held.size }

// Adds a comment that's long enough and in order.
pub fn PlainDetector.add(edit self, comment: Comment<Int>) -> Verdict {
  if @decided(comment.fingerprint, comment.at) is some(Decided { number, decision }) {
    @made[number - 1].times.push(comment.at)
    return if decision is :block { :blocked(number) } else { :allowed(number) }
  }

  @expire(comment.at)
  @held.push(comment)
  if @held.size > @settings.capacity {
    @held.remove(0)
    @evicted += 1
  }

  plain_verdict(@held, @settings)
}

pub fn PlainDetector.expire(edit self, now: Moment) { @held = @unexpired(now) }

fn PlainDetector.unexpired(self, now: Moment) -> List<Posted> {
  @held.filter(posted => now < posted.at + @settings.window)
}

pub fn PlainDetector.clear(edit self) { @held.clear() }

pub fn PlainDetector.change_window(edit self, now: Moment, window: WindowLength) {
  @held = @unexpired(now).filter(posted => now < posted.at + window)
  @settings.window = window
}

pub fn PlainDetector.neighbors(self, fingerprint: u64, now: Moment) -> List<Neighbor<Int>> {
  @unexpired(now)
    .filter(posted => are_close(posted.fingerprint, fingerprint, @settings))
    .map(posted => Neighbor {
      id: posted.id,
      distance: (posted.fingerprint ^ fingerprint).count_ones(),
    })
}

pub fn PlainDetector.floods(self, now: Moment) -> List<Flood<Int>> {
  plain_floods(@unexpired(now), @settings).map(group => {
    example = plain_example(group)
    Flood {
      ruling: @decided(example.fingerprint, now),
      example,
      ids: group.map(posted => posted.id),
      first_at: group[0].at,
      last_at: group[group.size - 1].at,
    }
  })
}

// --- Rulings ---

pub fn PlainDetector.make_ruling(
  edit self,
  now: Moment,
  fingerprint: u64,
  decision: Decision,
  end: Moment,
  note: Str,
  reach: BitDistance?,
) -> NewRuling<Int> fails RulingRefusal {
  if end <= now { fail :already_ended }
  if @rulings(now).count(other => other.fingerprint != fingerprint) + 1 > @settings.max_rulings {
    fail :too_many_rulings
  }

  for edit entry in @made {
    if entry.ruling.end <= now or entry.ruling.fingerprint == fingerprint {
      entry.is_forgotten = true
    }
  }

  ruling = Ruling {
    number: @made.size + 1,
    fingerprint,
    decision,
    reach: reach else @settings.max_distance,
    end,
    note,
  }

  @made.push(Made { ruling })
  ids = @unexpired(now)
    .filter(posted => (posted.fingerprint ^ fingerprint).count_ones() <= ruling.reach)
    .map(posted => posted.id)
  NewRuling { number: ruling.number, ids }
}

pub fn PlainDetector.withdraw_ruling(edit self, number: Int) {
  if edit @made.get(number - 1) is some(entry) { entry.is_forgotten = true }
}

pub fn PlainDetector.next_ruling_number(self) -> Int { @made.size + 1 }

pub fn PlainDetector.rulings(self, now: Moment) -> List<Ruling> {
  @made
    .filter(entry => not entry.is_forgotten and now < entry.ruling.end)
    .map(entry => Ruling { ..entry.ruling, count: entry.times.size, last_at: entry.times.max() })
}

fn PlainDetector.decided(self, fingerprint: u64, at: Moment) -> Decided? {
  ranked = @rulings(at)
    .filter(ruling => (ruling.fingerprint ^ fingerprint).count_ones() <= ruling.reach)
    .sorted_by(ruling => ((ruling.fingerprint ^ fingerprint).count_ones(), -ruling.number))
  first = try ranked.first()
  Decided { number: first.number, decision: first.decision }
}

// --- Groups ---

fn are_close(a: u64, b: u64, settings: Settings) -> Bool {
  (a ^ b).count_ones() <= settings.max_distance
}

// Returns the comments that can be reached from `start` by steps between close ones.
fn group_of(start: Posted, comments: [Posted], settings: Settings) -> List<Posted> {
  var group: List<Posted> = [start], done = 0
  while done < group.size {
    for other in comments {
      if are_close(group[done].fingerprint, other.fingerprint, settings) {
        group.push_unique(other)
      }
    }

    done += 1
  }

  group.sorted_by(posted => posted.id)
}

fn plain_floods(comments: [Posted], settings: Settings) -> List<List<Posted>> {
  var floods = List<List<Posted>>()
  for posted in comments {
    if floods.any(group => group.has(posted)) { continue }
    group = group_of(posted, comments, settings)
    if group.size >= settings.min_flood_size { floods.push(group) }
  }

  floods.sorted_by(group => -group.size)
}

// Returns the oldest of the members that disagree with the majority on the fewest bits.
fn plain_example(group: [Posted]) -> Posted {
  var ranked = group.map(posted => (0, posted))
  for bit in 0..64 {
    is_set = 2 * group.count(posted => ((posted.fingerprint >> bit) & 1) == 1) > group.size
    for edit entry in ranked {
      if (((entry.1.fingerprint >> bit) & 1) == 1) != is_set { entry.0 += 1 }
    }
  }

  ranked.sorted_by(((disagreements, posted)) => (disagreements, posted.id))[0].1
}

// The last of `comments` is the new one.
fn plain_verdict(comments: [Posted], settings: Settings) -> Verdict {
  group = group_of(comments[comments.size - 1], comments, settings)
  if group.size < settings.min_flood_size { return :no_flood }
  was_flood = not plain_floods(group[..group.size - 1], settings).is_empty()
  if was_flood { :joins_flood(group.size) } else { :starts_flood(group.size) }
}
