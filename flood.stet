// Spots floods of lightly altered copies among recent comments.
//
//     var detector = Detector<Int>.new()
//     if detector.add(id, text, now) is :starts_flood(size) { … }
//
// It does no input or output, and the caller supplies the time.

pub module

part proofs/flood

import ./excerpts { Excerpts }
import ./groups { Group, Groups }
import ./index { Index }
import ./normalize { Normalizer, own_characters, spelled }
import ./roster { Member }
import ./rulebook { Rulebook }
import ./sieve
import ./simhash as hashing { Hasher }
import ./tables
import ./window { Window, are_within, lists, serials_of }

pub type Quoting = normalize.Quoting
pub type BitDistance = sieve.BitDistance
pub type WindowLength = Duration where it > 0s
pub type Capacity = Int where 1 <= it <= tables.max_size
pub type FloodSize = Int where it >= 2
pub type RulingLimit = Int where it >= 1
pub type Decision = rulebook.Decision
pub type Decided = rulebook.Decided
pub type Ruling = rulebook.Ruling
pub type RulingRefusal = rulebook.Refusal

// Comments too short for even one phrase would all look alike.
pub type MinLength = Int where it >= hashing.phrase_size

pub data Settings {
  // A comment expires when it's this old.
  window: WindowLength = 1h,

  // The most comments to hold. When there are more in the window, the oldest are evicted early.
  capacity: Capacity = 100_000,

  // Two comments are close if their fingerprints differ in at most this many bits.
  max_distance: BitDistance = 10,

  // A comment is ignored if it has fewer letters and digits than this, outside its quotes.
  min_length: MinLength = 60,

  // A group is a flood if it has at least this many comments.
  min_flood_size: FloodSize = 5,

  // How much of each comment to keep for review. All of it goes into the fingerprint.
  excerpt_bytes: Size = 2000,
  quoting: Quoting = :marks,

  // The most rulings that may be in force. One more is refused.
  max_rulings: RulingLimit = 1000,
}

// What a new comment did. A flood's size includes the comment itself.
// - `too_short`: It was ignored.
// - `no_flood`: It's being held, and its group is too small to be a flood.
// - `starts_flood`: It made a flood where there wasn't one, so this is the time to alert someone.
// - `joins_flood`: It added to a flood.
// - `blocked`, `allowed`: The ruling with that number decided it, and it isn't held.
pub type Verdict =
  | too_short
  | no_flood
  | starts_flood(Size)
  | joins_flood(Size)
  | blocked(Size)
  | allowed(Size)

// `excerpt` is the start of the text, as it was written.
pub data Comment<Id: Owned + Copy> { id: Id, at: Moment, fingerprint: u64, excerpt: Text }

pub data Neighbor<Id: Owned + Copy> { id: Id, distance: Int }

// A group of comments, each of which is close to another. `ids` has them all, oldest first.
// `example` is the most typical one, and `last_at` shows whether the flood is still growing.
pub data Flood<Id: Owned + Copy> {
  example: Comment<Id>,
  ids: List<Id>,
  first_at: Moment,
  last_at: Moment,

  // The ruling that decides the example, at the time of the listing.
  ruling: Decided? = none,
}

// `ids` are the unexpired comments within a new ruling's reach, oldest first. They're still held.
pub data NewRuling<Id: Owned + Copy> { number: Size, ids: List<Id> }

// A comment was dated before one that's already held. It couldn't have been expired on time.
pub data OutOfOrder { at: Moment, newest: Moment }

OutOfOrder is Shown {
  fn text(self) -> Text { "a comment dated {@at} was added after one dated {@newest}" }
}

type Posted<Id: Owned + Copy> { id: Id, at: Moment }

// An Id is whatever the caller knows a comment by. It's only handed back.
//
// `comments`, `excerpts`, `index` and `groups` are four queues that move in step, so a position
// means the same comment in each. Its serial number is that position plus `first_serial`.
pub type Detector<Id: Owned + Copy> {
  pub readonly settings: Settings,

  // How many comments were dropped before they expired, because the detector was full.
  pub readonly evicted: Size = 0,
  first_serial: Size = 0,
  comments: Deque<Posted<Id>>,
  excerpts: Excerpts,
  index: Index,
  groups: Groups,
  rulebook: Rulebook,

  // The comments that are held, oldest first. The claims say what each call does to this list.
  held: ProofOnly<List<Comment<Id>>> = proof_only([]),

  // These are only scratch space.
  normalizer: Normalizer,
  hasher: Hasher,
}
  claim identical(@normalizer, Normalizer.new())
  claim @held.size <= @settings.capacity
  claim @rulebook.kept.size <= @settings.max_rulings
  claim every later in 0..@held.size {
    every earlier in 0..later { @held[earlier].at <= @held[later].at }
  }

  // The four queues are in step.
  claim @index.is_valid() and @groups.is_valid() and @groups.window() == @index.window
  claim @index.window.first == @first_serial
    and @index.window.max_distance == @settings.max_distance
  claim @comments.size == @excerpts.texts.size == @index.window.end() - @first_serial == @held.size
  claim every position, comment in @held {
    identical(@comments[position].id, comment.id)
      and @comments[position].at == comment.at
      and @excerpts.texts[position] == comment.excerpt
      and @index.window.history[@first_serial + position] == comment.fingerprint
  }

// Only one value passes this test, and it depends on nothing but the text's own letters.
pub spec fn is_fingerprint_of(value: u64, text: Str, quoting: Quoting) -> Bool {
  hashing.is_simhash(value, spelled(own_characters(text, quoting)))
}

// Returns the 64-bit SimHash of a text's letters and digits, outside its quotes.
pub fn fingerprint(text: Str, quoting: Quoting = :marks) -> u64 {
  claim is_fingerprint_of(result, text, quoting)

  var normalizer = Normalizer.new(), hasher = Hasher.new()
  _ = normalizer.read(text, quoting)
  hasher.simhash(normalizer.letters())
}

// Returns the number of bits in which two fingerprints differ. For unrelated texts it's about 32.
pub fn distance(a: u64, b: u64) -> Int { hashing.distance(a, b) }

pub fn Detector.new(settings: Settings = Settings {}) -> Detector<Id> {
  claim result.held.size == 0 and result.evicted == 0 and result.settings == settings
  claim result.rulebook.kept == [] and result.rulebook.last_number == 0

  Detector {
    settings,
    comments: Deque(),
    excerpts: Excerpts.new(),
    index: Index.new(settings.max_distance),
    groups: Groups.new(settings.max_distance),
    rulebook: Rulebook.new(),
    normalizer: Normalizer.new(),
    hasher: Hasher.new(),
  }
}

// The number of comments that are held. Any that have expired since the last `expire` or
// `change_window`, or the last `add` that held one, are among them, though they count for nothing.
pub fn Detector.size(self) -> Size {
  claim result == @held.size

  @comments.size
}

// Adds a comment that arrived at `at`, by the site's own clock. Comments have to be added in order
// of time, and one that's refused may be added again at the failure's `newest`.
pub fn Detector.add(edit self, take id: Id, text: Str, at: Moment) -> Verdict fails OutOfOrder {
  spec is_short = own_characters(text, (old @settings).quoting).size < (old @settings).min_length

  claim is_short == (succeeds and result is :too_short)
  claim fails == (not is_short and (old @held).last() is some(last) and at < last.at)

  // A short or late comment leaves no trace, so it can't add to a later warning. Any other is put
  // to the rulings, and is held if none decides it.
  claim if is_short or fails {
    identical(self, old self)
  } else {
    @has_applied_rulings(old self, text, at, result)
      and if decided_by(result) is none {
        @has_admitted(old self, id, text, at) and @is_verdict_on_newest(result)
      }
  }

  // Nobody is blocked, or let through unseen, by a ruling that has ended or been forgotten.
  claim if succeeds and result is :blocked(number) | :allowed(number) {
    any ruling in old @rulebook.kept { ruling.number == number and at < ruling.end }
  }

  // However comments are grouped, a warning never counts more than have yet to expire.
  claim if succeeds and result is :starts_flood(size) | :joins_flood(size) {
    @settings.min_flood_size <= size <= (old self).unexpired(at).size + 1
  }

  is_long_enough = @normalizer.read(text, @settings.quoting) >= @settings.min_length
  newest = @comments.last()?.at else at
  if not is_long_enough or at < newest {
    @normalizer.clear()
    if is_long_enough { fail OutOfOrder { at, newest } }
    return :too_short
  }

  hash = @hasher.simhash(@normalizer.letters())
  @normalizer.clear()
  if @rulebook.apply(hash, at) is some(decided) {
    return match decided.decision {
      :block => :blocked(decided.number)
      :allow => :allowed(decided.number)
    }
  }

  @admit(Posted { id, at }, hash, text.first_bytes(@settings.excerpt_bytes))
}

fn Detector.admit(edit self, take comment: Posted<Id>, fingerprint: u64, excerpt: Str) -> Verdict {
  require if @comments.last() is some(newest) { newest.at <= comment.at }

  spec added = Comment { id: (old comment).id, at: (old comment).at, fingerprint, excerpt }
  claim @is_after_adding(old self, added) and @holds_nothing_expired(added.at)
  claim @is_verdict_on_newest(result) and identical(@rulebook, old @rulebook)

  @expire(comment.at)
  if @comments.size == @settings.capacity {
    @drop_oldest(1)
    @evicted += 1
  }

  spec before = @index.window
  merge = @groups.push(fingerprint, @index.push(fingerprint))
  prove @index.window.without_newest() == before
  @excerpts.push(excerpt)
  @comments.push_back(comment)
  @held = proof_only(@held + [added])

  if merge.size < @settings.min_flood_size {
    :no_flood
  } else if merge.largest_before < @settings.min_flood_size {
    :starts_flood(merge.size)
  } else {
    :joins_flood(merge.size)
  }
}

// Returns the floods among the unexpired comments, largest first, and then oldest first.
pub fn Detector.floods(self, now: Moment) -> List<Flood<Id>> {
  spec recent = @window_at(now)

  // Each flood is a large group of unexpired comments, and each such group is a flood.
  claim every flood in result {
    any serial in recent.first..recent.end() {
      @is_flood(recent, serial) and @describes(flood, recent.group_of(serial))
    }
  }

  claim every serial in recent.first..recent.end() {
    if @is_flood(recent, serial) {
      any flood in result { @describes(flood, recent.group_of(serial)) }
    }
  }

  claim every at in 1..result.size { result[at - 1].ids.size >= result[at].ids.size }

  // A moderator is never shown a comment that has expired.
  claim every flood in result {
    not @has_expired(flood.example, now)
      and now.micros() < flood.first_at.micros() + @settings.window.micros()
  }

  claim every flood in result {
    @rulebook.is_answer(flood.ruling, flood.example.fingerprint, now)
  }

  var found = @groups.list(@expired_count(now), @settings.min_flood_size)
  spec listed = found
  found.sort_by(group => (-group.serials().size, group.serials()[0]))
  proof sorting_keeps_groups(recent, listed, found, @settings.min_flood_size)
  var floods = List<Flood<Id>>()
  for at, group in found {
    invariant floods.size == at and @are_floods_of(floods, found)
    invariant every flood in floods {
      @rulebook.is_answer(flood.ruling, flood.example.fingerprint, now)
    }

    floods.push(@flood_of(group, now))
  }

  proof floods_are_the_groups(self, now, found, floods)
  floods
}

fn Detector.flood_of(self, group: Group, now: Moment) -> Flood<Id> {
  proved require every member in group.members() { @index.window.has(member) }
  claim @describes(result, serials_of(group.members())) and result.ids.size == group.members().size
  claim @rulebook.is_answer(result.ruling, result.example.fingerprint, now)

  serials = group.serials()
  example = @comment_at(serials[most_typical(group.fingerprints())] - @first_serial)
  Flood {
    ruling: @rulebook.look_up(example.fingerprint, now),
    example,
    ids: serials.map(serial => @comments[serial - @first_serial].id),
    first_at: @comments[serials[0] - @first_serial].at,
    last_at: @comments[serials[serials.size - 1] - @first_serial].at,
  }
}

fn Detector.comment_at(self, position: Size) -> Comment<Id> {
  claim position < @held.size and identical(result, @held[position])

  Comment {
    id: @comments[position].id,
    at: @comments[position].at,
    fingerprint: @index.fingerprint(position),
    excerpt: @excerpts.text(position),
  }
}

// Each copy's edits flip different bits, so a vote among the copies comes close to the fingerprint
// of the text that they were all made from. Of the members nearest to that, this picks the oldest.
fn most_typical(fingerprints: [u64]) -> Size {
  consensus = hashing.majority(fingerprints)
  var best: Size = 0, best_distance = 65
  for at, fingerprint in fingerprints {
    apart = distance(fingerprint, consensus)
    if apart == 0 { return at }
    if apart < best_distance { (best, best_distance) = (at, apart) }
  }

  best
}

// Returns every unexpired comment within `max_distance` bits of `fingerprint`, oldest first.
pub fn Detector.neighbors(self, fingerprint: u64, now: Moment) -> List<Neighbor<Id>> {
  spec expected = @unexpired(now).filter(comment => @is_close(comment, fingerprint))
  claim result.size == expected.size
  claim every at, comment in expected {
    identical(result[at].id, comment.id)
      and result[at].distance == (comment.fingerprint ^ fingerprint).count_ones()
  }

  found = @index.near(fingerprint)
  expired = @expired_count(now)
  first_live = @first_serial + expired
  live = found[found.partition_point(member => member.serial < first_live)..]
  proof live_members_are_the_close_comments(self, fingerprint, expired, found, live.size)
  live.map(member => Neighbor {
    id: @comments[member.serial - @first_serial].id,
    distance: distance(member.fingerprint, fingerprint),
  })
}

// Forgets the comments that have expired. `add` does this too when it holds a new one, so it's only
// needed to let go of their text while the site is quiet.
pub fn Detector.expire(edit self, now: Moment) {
  claim @holds_nothing_expired(now) and identical(@held, (old self).unexpired(now))
  claim @evicted == old @evicted and @settings == old @settings
  claim identical(@rulebook, old @rulebook)

  count = @expired_count(now)
  if count > 0 { @drop_oldest(count) }
}

// Forgets every comment, whatever its date, so that the next one may have any date. That's no
// eviction, and the settings and the rulings stay as they are.
pub fn Detector.clear(edit self) {
  claim @held.size == 0
  claim @evicted == old @evicted and @settings == old @settings
  claim identical(@rulebook, old @rulebook)

  self = Detector { ..Detector<Id>.new(@settings), evicted: @evicted, rulebook: @rulebook }
}

// Changes the window, for the comments that are held as well as later ones. It lets go of those
// that have expired at `now` by either length, so a longer window brings none back.
pub fn Detector.change_window(edit self, now: Moment, length: WindowLength) {
  claim @settings == Settings { ..old @settings, window: length }
  claim @evicted == old @evicted and identical(@rulebook, old @rulebook)
  claim identical(
    @held,
    (old self).unexpired(now).filter(comment => not @has_expired(comment, now)),
  )

  // The claim above is only as right as `has_expired`. So these two state the harms without it, in
  // plain arithmetic. First, no comment that's inside both windows is lost.
  claim every comment in old @held {
    if now.micros() - comment.at.micros() < min(old @settings.window.micros(), length.micros()) {
      any kept in @held { identical(kept, comment) }
    }
  }

  // Second, none that had expired is left to count toward a later warning.
  claim every comment in @held {
    now.micros() - comment.at.micros() < old @settings.window.micros()
  }

  @expire(now)
  @settings.window = length
  @expire(now)
}

// Blocks or allows comments within `reach` bits of `fingerprint`, until `end`. The reach is
// `max_distance` unless it's given, and the note is cut as an excerpt is. This replaces any ruling
// on the same fingerprint, and forgets those that have ended.
pub fn Detector.make_ruling(
  edit self,
  now: Moment,
  fingerprint: u64,
  decision: Decision,
  end: Moment,
  note: Str = "",
  reach: BitDistance? = none,
) -> NewRuling<Id> fails RulingRefusal {
  spec others = (old @rulebook).others_in_force(fingerprint, now)
  spec bits = reach else (old @settings).max_distance

  claim if end <= now {
    fails RulingRefusal.already_ended
  } else if others.size >= @settings.max_rulings {
    fails RulingRefusal.too_many_rulings
  } else {
    succeeds
  }

  claim if fails { identical(self, old self) }
  claim identical(self, Detector { ..old self, rulebook: @rulebook })
  claim if succeeds {
    result.number == @rulebook.last_number == old @rulebook.last_number + 1
      and identical(result.ids, ids_near(@unexpired(now), fingerprint, bits))
      and @rulebook.kept
        == others + [
          Ruling {
            number: result.number,
            fingerprint,
            decision,
            reach: bits,
            end,
            note: note.first_bytes(@settings.excerpt_bytes),
          },
        ]
  }

  // Whatever the limit, a ruling on one text never costs a moderator their ruling on another.
  claim every ruling in old @rulebook.kept {
    @rulebook.kept.has(ruling) or ruling.end <= now or ruling.fingerprint == fingerprint
  }

  ruling = Ruling {
    number: @rulebook.last_number + 1,
    fingerprint,
    decision,
    reach: reach else @settings.max_distance,
    end,
    note: note.first_bytes(@settings.excerpt_bytes),
  }

  @rulebook.add(ruling, now, @settings.max_rulings)
  NewRuling { number: ruling.number, ids: @ids_within(fingerprint, ruling.reach, now) }
}

// This looks at every comment, since the index only finds those within `max_distance`.
fn Detector.ids_within(self, fingerprint: u64, reach: BitDistance, now: Moment) -> List<Id> {
  claim identical(result, ids_near(@unexpired(now), fingerprint, reach))

  var ids = List<Id>()
  expired = @expired_count(now)
  for position in expired..@comments.size {
    invariant identical(ids, ids_near(@held[expired..position], fingerprint, reach))

    if distance(@index.fingerprint(position), fingerprint) <= reach {
      ids.push(@comments[position].id)
    }
  }

  ids
}

// Returns the rulings that are in force at `now`, in order of number.
pub fn Detector.rulings(self, now: Moment) -> List<Ruling> {
  claim result == @rulebook.kept.filter(ruling => now < ruling.end)

  @rulebook.in_force(now)
}

// Forgets a ruling. An unknown number does nothing.
pub fn Detector.withdraw_ruling(edit self, number: Int) {
  claim @rulebook.kept == (old @rulebook.kept).filter(ruling => ruling.number != number)
  claim @rulebook.last_number == old @rulebook.last_number
  claim identical(self, Detector { ..old self, rulebook: @rulebook })

  @rulebook.withdraw(number)
}

// The expired comments come first, so this is also the position of the oldest live one.
fn Detector.expired_count(self, now: Moment) -> Size {
  claim result <= @held.size and identical(@held[result..], @unexpired(now))
  claim every position, comment in @held { (position < result) == @has_expired(comment, now) }

  // Usually few have expired, so this works up from the oldest in steps that double.
  var low: Size = 0, high: Size = @comments.size
  while low < high {
    middle = min(2 * low, (low + high) / 2)
    if now - @comments[middle].at >= @settings.window { low = middle + 1 } else { high = middle }
  }

  // Without these lemmas, the proof runs out of time for an importer's Text ids.
  proof {
    filter_none(@held[..low], comment => not @has_expired(comment, now))
    filter_all(@held[low..], comment => not @has_expired(comment, now))
  }

  low
}

fn Detector.drop_oldest(edit self, count: Size) {
  require count <= @comments.size

  claim identical(@held, (old @held)[count..])
  claim @evicted == old @evicted and @settings == old @settings

  for done in 0..count {
    invariant @comments.size == old @comments.size - done

    @comments.pop_front()
  }

  @first_serial += count
  @excerpts.drop_oldest(count)
  @index.drop_oldest(count)
  @groups.drop_oldest(count)
  @held = proof_only(@held[count..])
}

spec fn Detector.has_expired(self, comment: Comment<Id>, now: Moment) -> Bool {
  comment.at.micros() + @settings.window.micros() <= now.micros()
}

spec fn Detector.holds_nothing_expired(self, now: Moment) -> Bool {
  every comment in @held { not @has_expired(comment, now) }
}

spec fn Detector.unexpired(self, now: Moment) -> [Comment<Id>] {
  @held.filter(comment => not @has_expired(comment, now))
}

// A ruling decides a comment exactly when one covers it. That one counts it, and no more happens.
spec fn Detector.has_applied_rulings(
  self,
  before: Detector<Id>,
  text: Str,
  at: Moment,
  verdict: Verdict,
) -> Bool {
  any hash: u64 {
    is_fingerprint_of(hash, text, @settings.quoting)
      and (decided_by(verdict) is not none) == before.rulebook.covers(hash, at)
      and if decided_by(verdict) is some(decided) {
        @rulebook.is_after_counting(before.rulebook, hash, at, decided)
          and identical(self, Detector { ..before, rulebook: @rulebook, hasher: @hasher })
      } else {
        identical(@rulebook, before.rulebook)
      }
  }
}

// Whether a comment is now the newest that's held, with its id, time, fingerprint and excerpt.
spec fn Detector.has_admitted(self, before: Detector<Id>, id: Id, text: Str, at: Moment) -> Bool {
  @holds_nothing_expired(at)
    and @held.last() is some(added)
    and identical(added.id, id)
    and added.at == at
    and is_fingerprint_of(added.fingerprint, text, @settings.quoting)
    and added.excerpt == text.first_bytes(@settings.excerpt_bytes)
    and @is_after_adding(before, added)
}

// Every unexpired comment is kept. Only if they fill the detector is one evicted, and that's the
// oldest, and it's counted.
spec fn Detector.is_after_adding(self, before: Detector<Id>, added: Comment<Id>) -> Bool {
  kept = before.unexpired(added.at)
  evictions = if kept.size == before.settings.capacity { 1 } else { 0 }
  identical(@held, kept[evictions..] + [added])
    and @evicted == before.evicted + evictions
    and @settings == before.settings
}

spec fn Detector.is_close(self, comment: Comment<Id>, fingerprint: u64) -> Bool {
  (fingerprint ^ comment.fingerprint).count_ones() <= @settings.max_distance
}

spec fn ids_near<Id: Owned + Copy>(comments: [Comment<Id>], fingerprint: u64, reach: Int) -> [Id] {
  comments
    .filter(comment => are_within(comment.fingerprint, fingerprint, reach))
    .map(comment => comment.id)
}

// The fingerprints of the unexpired comments, which are the last ones that are held.
spec fn Detector.window_at(self, now: Moment) -> Window {
  @index.window.since(@index.window.end() - @unexpired(now).size)
}

spec fn Detector.is_flood(self, recent: Window, serial: Int) -> Bool {
  recent.group_of(serial).size >= @settings.min_flood_size
}

spec fn decided_by(verdict: Verdict) -> Decided? {
  match verdict {
    :blocked(number) => Decided { number, decision: :block }
    :allowed(number) => Decided { number, decision: :allow }
    :too_short | :no_flood | :starts_flood(_) | :joins_flood(_) => none
  }
}

// A verdict gives the size of the newest comment's group. It joins a flood if part of that group
// was already one.
spec fn Detector.is_verdict_on_newest(self, verdict: Verdict) -> Bool {
  recent = @index.window
  newest = recent.end() - 1
  was_flood = any serial in recent.first..newest {
    recent.links(serial, newest) and @is_flood(recent.without_newest(), serial)
  }

  match verdict {
    :too_short | :blocked(_) | :allowed(_) => false
    :no_flood => not @is_flood(recent, newest)
    :starts_flood(size) =>
      @is_flood(recent, newest) and size == recent.group_of(newest).size and not was_flood
    :joins_flood(size) =>
      @is_flood(recent, newest) and size == recent.group_of(newest).size and was_flood
  }
}

// Whether a flood has the ids and times of the comments with those serial numbers, and one of them
// as its example.
spec fn Detector.describes(self, flood: Flood<Id>, serials: [Int]) -> Bool {
  opaque

  0 < serials.size == flood.ids.size
    and (every at, serial in serials {
      @held.get(serial - @first_serial) is some(comment) and identical(flood.ids[at], comment.id)
    })
    and flood.first_at == @held[serials[0] - @first_serial].at
    and flood.last_at == @held[serials[serials.size - 1] - @first_serial].at
    and any serial in serials { identical(flood.example, @held[serial - @first_serial]) }
}
