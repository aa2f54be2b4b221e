import random { Rng }
import ./tests/helpers { with_noise }

fn scan(fingerprints: [u64], wanted: u64, max_distance: Int) -> List<Size> {
  var found = List<Size>()
  for position, fingerprint in fingerprints {
    if (fingerprint ^ wanted).count_ones() <= max_distance { found.push(position) }
  }

  found
}

fn Tables.add(edit self, fingerprint: u64) { @file(@push(fingerprint)) }

fn Tables.positions_near(self, wanted: u64) -> List<Size> {
  @near(wanted).map(member => Size(member.serial - @first_serial))
}

// Calls `visit` with each way to change `left` more bits, in the parts from `part` on. It changes
// either the lowest bits of each part or the highest.
fn every_spread(left: Int, part: Int, changed: u64, is_high: Bool, visit: fn(u64)) {
  if part == 6 {
    if left == 0 { visit(changed) }
    return
  }

  width = if part == 5 { 9 } else { 11 }
  for bits in 0..=min(left, width) {
    shift = 11 * part + if is_high { width - bits } else { 0 }
    every_spread(
      left - bits,
      part + 1,
      changed | ((u64(1) << bits) - 1).rotate_left(shift),
      is_high,
      visit,
    )
  }
}

// Each is filed by itself, or another's clue could lead to it.
test "a fingerprint at the limit is found, however its bits are spread over the parts" {
  limit = each(0..=12)
  is_high = each(false, true)
  center: u64 = 0x0123_4567_89ab_cdef
  var tables = Tables.new(limit)
  for total in [limit, limit + 1] {
    every_spread(total, 0, 0, is_high, changed => {
      tables.add(center ^ changed)
      expect tables.near(center).size == Int(total == limit)
      _ = tables.drop_oldest()
    })
  }
}

test "a search agrees with a scan, at any distance" (seed: u64, limit: BitDistance) {
  var rng = random.new(seed), tables = Tables.new(limit), model = List<u64>()
  center = rng.next()
  for _ in 0..100 {
    fingerprint = with_noise(edit rng, center, rng.below(limit + 2))
    tables.add(fingerprint)
    model.push(fingerprint)
    if rng.chance(0.3) {
      expect tables.drop_oldest()
      model.remove(0)
    }
  }

  for wanted in [center, ~center, with_noise(edit rng, center, limit)] {
    expect tables.positions_near(wanted) == scan(model, wanted, limit)
  }
}

test "renumbering loses nothing and revives nothing, and memory stays bounded" {
  window = each(50, 4596)
  var rng = random.new(1), tables = Tables.new(6), all = List<u64>()
  tables.chains.dropped = max_size - 5000
  centers = List.filled_by(40, _ => rng.next())
  for step in 0..16_384 {
    fingerprint = with_noise(edit rng, centers[rng.below(centers.size)], rng.below(8))
    tables.add(fingerprint)
    all.push(fingerprint)
    if tables.size() > window { expect tables.drop_oldest() }
    expect tables.chains.entries.size <= window

    if step % 97 == 0 or tables.chains.dropped == 0 and step >= window {
      live = all.last_items(window)
      expect tables.positions_near(fingerprint) == scan(live, fingerprint, 6)
    }
  }
}

test "only what's filed is found, whatever order it's filed and unfiled in" (seed: u64) {
  var rng = random.new(seed), tables = Tables.new(10), model = List<(Member, Bool)>()
  tables.chains.dropped = max_size - Link(1 + rng.below(30))
  center = rng.next()
  for _ in 0..100 {
    model.push((tables.push(with_noise(edit rng, center, rng.below(12))), false))
    edit chosen = model[rng.below(model.size)]
    if chosen.1 { tables.unfile(chosen.0) } else { tables.file(chosen.0) }
    chosen.1 = not chosen.1
    if rng.chance(0.4) { expect tables.drop_oldest() == model.remove(0).1 }

    filed = model.filter(entry => entry.1).map(entry => entry.0)
    expect tables.near(center) == filed.filter(member => distance(member.fingerprint, center) <= 10)
  }
}
