import random

test "a table looks under exactly the keys within its radius" {
  radius = each(-1..=11)
  bits = each(9, 11)
  expect flips_within(bits, radius).sorted()
    == List.filled_by(1 << bits, n => u16(n)).filter(mask => mask.count_ones() <= radius)
}

// Only proofs look at a member's serial number.
fn member_with(fingerprint: u64) -> Member { Member { serial: 0, fingerprint } }

fn Sieve.expect_holds(self, fingerprints: [u64]) {
  var held = List<(Size, u32)>(), expected = List<(Size, u32)>()
  for number, bucket in @buckets.all {
    for at in 0..Int(bucket.size) {
      line = bucket.first_line + at / line_size
      expect @buckets.owners[line] == number
      held.push((number, @buckets.lines[line][at % line_size]))
    }
  }

  for fingerprint in fingerprints {
    for part in 0..part_count {
      expected.push((bucket_number(part, key(fingerprint, part)), tag(fingerprint, part)))
    }
  }

  expect held.sorted() == expected.sorted()
}

// The mask decides how many buckets the fingerprints share.
test "buckets keep their tags as they grow, move, shrink and are packed" {
  mask: u64 = each(0, 0x0080_1002_0040_0801, 0x0380_7007_0070_0e07, u64.max_value())
  var rng = random.new(1), sieve = Sieve.new(10), model = List<u64>()
  for round in 0..12 {
    for _ in 0..rng.below(400) {
      model.push(rng.next() & mask)
      sieve.add(member_with(model[model.size - 1]))
    }

    for _ in 0..rng.below(model.size + 1) {
      sieve.remove(member_with(model.swap_remove(rng.below(model.size))))
    }

    if round % 3 > 0 { sieve.buckets.pack() }
    sieve.expect_holds(model)
  }
}

test "memory stays bounded when one bucket after another fills and empties" {
  var rng = random.new(1), sieve = Sieve.new(10)
  for _ in 0..300 {
    fingerprint = rng.next()
    for _ in 0..100 { sieve.add(member_with(fingerprint)) }
    expect sieve.clues(fingerprint).count(found => found == clue(fingerprint, 0)) >= 100
    for _ in 0..100 { sieve.remove(member_with(fingerprint)) }
    expect sieve.clues(fingerprint).is_empty()
    expect sieve.buckets.lines.size <= bucket_count + 100
  }
}

test "a bucket that's longer than the queue is searched to its end" {
  var sieve = Sieve.new(0)
  count = 20 * lines_queued * line_size
  for n in 0..count { sieve.add(member_with(u64(n) << part_size)) }
  for n in 0..count by 7 {
    expect sieve.clues(u64(n) << part_size) == [clue(u64(n) << part_size, 0)]
  }
}
