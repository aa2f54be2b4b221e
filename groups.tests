import random

// `links[i]` lists the earlier comments that comment i is close to. Each comment from `first` on
// takes the lowest label among its neighbors, until nothing changes.
fn plain_groups(links: [List<Size>], first: Size) -> List<List<Size>> {
  var labels = List.filled_by(links.size, n => n), is_settled = false
  while not is_settled {
    is_settled = true
    for a in first..links.size {
      for b in links[a] {
        if b >= first and labels[a] != labels[b] {
          lowest = min(labels[a], labels[b])
          (labels[a], labels[b]) = (lowest, lowest)
          is_settled = false
        }
      }
    }
  }

  var groups = Map<Int, List<Size>>()
  for n in first..links.size { groups.get_or_insert(labels[n], []).push(n) }
  groups.values()
}

// These two work in positions, and make up a fingerprint from each serial number.
fn Groups.join(edit self, neighbors: [Size]) -> Merge {
  serials = neighbors.sorted().map(position => Size(@links.first_serial + position))
  newest = @links.first_serial + @numbers.size
  @push(~u64(newest), serials.map(serial => Member { serial, fingerprint: ~u64(serial) }))
}

// Comments that are by themselves count as groups too, if `min_size` is 1.
fn Groups.positions(self, first: Size, min_size: Size) -> List<List<Size>> {
  var groups = List<List<Size>>()
  for group in @list(first, max(min_size, 2)) {
    serials = group.serials()
    expect group.fingerprints() == serials.map(serial => ~u64(serial))
    groups.push(serials.map(serial => Size(serial - @links.first_serial)))
  }

  for position in first..@numbers.size {
    if min_size == 1 and not groups.any(group => group.has(position)) { groups.push([position]) }
  }

  groups.sorted()
}

test "a group falls apart when the comment that held it together is dropped" {
  var groups = Groups.new(0)
  _ = groups.join([])
  _ = groups.join([0])
  expect groups.join([0]) == Merge { size: 3, largest_before: 2 }
  expect groups.positions(1, 1) == [[1], [2]]

  groups.drop_oldest(1)
  expect groups.join([0]) == Merge { size: 2, largest_before: 1 }
  expect groups.join([1, 2]) == Merge { size: 4, largest_before: 2 }
}

test "every way of linking six comments gives the right groups, now and later" {
  for choice in 0..1 << 15 {
    var groups = Groups.new(0), links = List<List<Size>>(), bits = choice
    for n in 0..6 {
      var neighbors = List<Size>()
      for earlier in 0..n {
        if (bits & 1) == 1 { neighbors.push(earlier) }
        bits >>= 1
      }

      _ = groups.join(neighbors)
      links.push(neighbors)
    }

    for first in 0..6 {
      expect groups.positions(first, 2) == plain_groups(links, first).filter(g => g.size >= 2)
    }
  }
}

test "a moving window agrees with grouping from scratch" (seed: u64, density: u8) {
  var rng = random.new(seed), groups = Groups.new(0), links = List<List<Size>>(), first: Size = 0
  for n in 0..150 {
    if rng.chance(0.2) {
      count = min(rng.below(5), n - first)
      groups.drop_oldest(count)
      first += count
    }

    var neighbors = List<Size>()
    for earlier in first..n {
      if rng.below(100) <= density % 8 { neighbors.push(earlier) }
    }

    rng.shuffle(edit neighbors)
    merged = plain_groups(links, first).filter(group => neighbors.any(other => group.has(other)))
    merge = groups.join(neighbors.map(other => Size(other - first)))
    links.push(neighbors)
    expect merge.size == 1 + merged.sum(group => group.size)
    expect merge.largest_before == (merged.map(group => group.size).max() else 0)
    expect groups.positions(0, 1).map(group => group.map(at => Size(at + first)))
      == plain_groups(links, first)

    ahead = rng.below(n + 2 - first)
    expect groups.positions(ahead, 3).map(group => group.map(at => Size(at + first)))
      == plain_groups(links, first + ahead).filter(group => group.size >= 3)
  }
}
