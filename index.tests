import random { Rng }

fn scan(fingerprints: [u64], wanted: u64, max_distance: Int) -> List<Size> {
  var found = List<Size>()
  for position, fingerprint in fingerprints {
    if (fingerprint ^ wanted).count_ones() <= max_distance { found.push(position) }
  }

  found
}

fn with_noise(edit rng: Rng, fingerprint: u64, flips: Int) -> u64 {
  var noisy = fingerprint
  for _ in 0..flips { noisy ^= u64(1) << rng.below(64) }
  noisy
}

test "a table looks under exactly the keys within its radius" {
  radius = each(-1..=16)
  expect flips_within(radius).sorted()
    == List.filled_by(key_count, n => u16(n)).filter(mask => mask.count_ones() <= radius)
}

test "a fingerprint at the limit is found, however its bits are spread over the parts" {
  limit = each(0..=12)
  center: u64 = 0x0123_4567_89ab_cdef
  var index = Index.new(limit), all = List<u64>()
  for total in [limit, limit + 1] {
    for a in 0..=total {
      for b in 0..=total - a {
        for c in 0..=total - a - b {
          var other = center
          for part, bits in [a, b, c, total - a - b - c] {
            other ^= ((u64(1) << bits) - 1) << (16 * part)
          }

          index.push(other)
          all.push(other)
        }
      }
    }
  }

  expect index.near(center).sorted() == scan(all, center, limit)
}

test "a search agrees with a scan, at any distance" (seed: u64, limit: BitDistance) {
  var rng = random.new(seed), index = Index.new(limit), model = List<u64>()
  center = rng.next()
  for _ in 0..100 {
    fingerprint = with_noise(edit rng, center, rng.below(limit + 2))
    index.push(fingerprint)
    model.push(fingerprint)
    if rng.chance(0.3) {
      index.drop_oldest(1)
      model.remove(0)
    }
  }

  for wanted in [center, ~center, with_noise(edit rng, center, limit)] {
    expect index.near(wanted).sorted() == scan(model, wanted, limit)
  }
}

test "sweeping loses nothing, revives nothing, and keeps memory bounded" {
  window = each(50, min_sweep + 500)
  var rng = random.new(1), index = Index.new(6), all = List<u64>()
  centers = List.filled_by(40, _ => rng.next())
  for step in 0..4 * min_sweep {
    fingerprint = with_noise(edit rng, centers[rng.below(centers.size)], rng.below(8))
    index.push(fingerprint)
    all.push(fingerprint)
    if index.size() > window { index.drop_oldest(1) }
    expect index.entries.size <= window + max(window, min_sweep)

    if step % 97 == 0 or index.dropped == 0 and step >= window {
      live = all.last_items(window)
      expect index.near(fingerprint).sorted() == scan(live, fingerprint, 6)
    }
  }
}
