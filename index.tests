import random { Rng }
import ./groups { Groups }
import ./tests/helpers { with_noise }

fn scan(members: [Member], wanted: u64, limit: Int) -> List<Member> {
  members.filter(member => (member.fingerprint ^ wanted).count_ones() <= limit)
}

fn Index.expect_rules_hold(self) {
  for number, crowd in @crowds {
    members = crowd.fingerprints()
    expect members.all(member => distance(member, @centers[number]) <= reach(@max_distance))
    expect 2 * distance(members[members.size - 1], @centers[number]) <= @max_distance
    for at in 0..members.size - 1 {
      expect members[at + 1..].any(newer => distance(newer, members[at]) <= @max_distance)
    }
  }
}

fn listed(groups: Groups, expired: Size) -> List<List<Size>> {
  groups.list(expired, 2).map(group => copy group.serials()).sorted()
}

// Three floods overlap and drift. One Groups is told of every neighbor, and the other only of
// those that `push` returns. This returns the most crowds that there were at once.
fn expect_crowds_hide_nothing(seed: u64, limit: BitDistance, steps: Size) -> Size {
  var rng = random.new(seed), index = Index.new(limit), model = List<Member>(), most: Size = 0
  var told_all = Groups.new(limit), told_some = Groups.new(limit)
  origin = rng.next()
  var centers = List.filled_by(3, _ => with_noise(edit rng, origin, limit))
  for serial in 0..steps {
    edit center = centers[rng.below(1 + rng.below(3))]
    if rng.chance(0.02) { center = with_noise(edit rng, center, 1) }
    fingerprint = with_noise(edit rng, center, rng.below(1 + rng.below(2 * limit + 2)))
    neighbors = scan(model, fingerprint, limit)
    expect index.near(fingerprint) == neighbors
    expect told_some.push(fingerprint, index.push(fingerprint))
      == told_all.push(fingerprint, neighbors)

    model.push(Member { serial, fingerprint })
    most = max(most, index.crowds.size)
    if serial % 25 == 24 {
      index.expect_rules_hold()
      expired = rng.below(model.size + 1)
      expect listed(told_some, expired) == listed(told_all, expired)
    }

    count = if rng.chance(0.005) { rng.below(model.size + 1) } else { Int(model.size > 200) }
    index.drop_oldest(count)
    told_some.drop_oldest(count)
    told_all.drop_oldest(count)
    model.remove_range(0, count)
  }

  index.drop_oldest(model.size)
  expect index.crowds.is_empty() and index.near(origin).is_empty()
  most
}

test "crowds change no search and no group" (seed: u64, limit: u8) {
  _ = expect_crowds_hide_nothing(seed, limit % 14, 300)
}

test "several crowds at once change no search and no group, at any distance" {
  limit = each(0, 1, 3, 10, 11, 16)
  expect expect_crowds_hide_nothing(1, limit, 1500) >= if limit <= 1 { 1 } else { 2 }
}

test "a crowd changes no search and no group, even when nearly everything is close" {
  set_time_limit(120s)
  expect expect_crowds_hide_nothing(1, each(32, 64), 60) >= 1
}

test "a crowd's furthest member is found from the far side" {
  var index = Index.new(10)
  for _ in 0..=crowd_size { _ = index.push(0) }
  furthest = (u64(1) << reach(10)) - 1
  _ = index.push(furthest)
  _ = index.push(0b11111)
  expect index.crowds.map(crowd => crowd.size()) == [crowd_size + 3]

  beyond = (u64(1) << (reach(10) + 10)) - 1
  expected = [Member { serial: crowd_size + 1, fingerprint: furthest }]
  expect index.near(beyond) == expected
  expect index.push(beyond) == expected
}

test "the last close fingerprint is found, wherever it is" (fingerprints: List<u64>, limit: u8) {
  expect last_within(fingerprints, 0, limit % 40)
    == fingerprints.find_last_where(other => other.count_ones() <= limit % 40)
}
