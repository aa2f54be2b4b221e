// Why a search of the sieve misses nothing.

part of sieve

proof fn top_bit_comes_off(flip: u16, bit: Int) {
  require 0 <= bit < part_size

  spec rest = flip & ~(u16(1) << bit)
  claim if 1 << bit <= flip < 1 << (bit + 1) {
    rest < 1 << bit
      and rest.count_ones() == flip.count_ones() - 1
      and rest | (u16(1) << bit) == flip
  } by bits
}

proof fn bucket_has_tag(members: [Member], member: Member, part: Part, tags: [u32]) {
  require members.has(member)
  require has_tags_of(members, bucket_number(part, key(member.fingerprint, part)), tags)

  claim tags.has(tag(member.fingerprint, part))
}

// A member that meets a search in some table is in a line that's hit, and passes there.
proof fn member_gives_clue(
  sieve: Sieve,
  fingerprint: u64,
  member: Member,
  part: Part,
  hits: [Hit],
  found: [Clue],
) {
  require sieve.members.has(member)
  require meet_in(part, fingerprint, member.fingerprint, sieve.max_distance)
  require every probe in sieve.tables[part].probes {
    sieve.has_all_hits(hits, part, fingerprint, probe)
  }

  require every hit in hits { sieve.has_clues(found, fingerprint, hit) }

  claim found.has(clue(member.fingerprint, side_known_to(part)))

  table = sieve.tables[part]
  own_tag = tag(fingerprint, part)
  its_key = key(member.fingerprint, part)
  its_tag = tag(member.fingerprint, part)
  flip = key(fingerprint, part) ^ its_key
  keys_flip(fingerprint, member.fingerprint, part)
  unfold is_table_for(sieve.max_distance, part, table)
  limit = allowance(sieve.max_distance, part, tag_parts) - flip.count_ones()
  prove any probe in table.probes { probe.flip == flip and probe.limit == limit }
  prove its_tag ^ own_tag == own_tag ^ its_tag
  prove passes(its_tag, own_tag, limit, table.prefixes)

  number = bucket_number(part, its_key)
  bucket = sieve.buckets.all[number]
  bucket_has_tag(sieve.members, member, part, sieve.buckets.tags[number])
  at = sieve.buckets.tags[number].find(its_tag) else 0
  line = bucket.first_line + at / line_size
  prove line < sieve.buckets.lines.size and sieve.buckets.lines[line][at % line_size] == its_tag
  prove sieve.buckets.owners[line] == number
  prove has_match(sieve.buckets.lines, line, own_tag, limit) by {
    unfold has_match(sieve.buckets.lines, line, own_tag, limit)
  }

  prove has_hit(hits, part, limit, line)
  clues_are_right(member.fingerprint, part)
  prove every hit in hits {
    if hit.part == part and hit.limit == limit and hit.line == line {
      sieve.clue_owed(fingerprint, hit, at % line_size)
        == clue(member.fingerprint, side_known_to(part))
    }
  } by {
    unfold sieve.clue_owed(fingerprint, hit, at % line_size)
  }
}

proof fn keys_flip(a: u64, b: u64, part: Part) {
  spec flip = key(a, part) ^ key(b, part)
  claim flip < 1 << width(part) and key(b, part) < 1 << width(part) by bits
  claim key(a, part) ^ flip == key(b, part) by bits
}

spec fn distance_in(part: Part, a: u64, b: u64) -> Int {
  (key(a, part) ^ key(b, part)).count_ones()
}

spec fn distance_after(part: Part, steps: Steps, a: u64, b: u64) -> Int {
  ((tag(a, part) ^ tag(b, part)) & tag_mask(part, steps)).count_ones()
}

// Whether a search for `a` lets `b` through, in the table for `part`.
spec fn meet_in(part: Part, a: u64, b: u64, max_distance: BitDistance) -> Bool {
  in_key = distance_in(part, a, b)
  in_key <= allowance(max_distance, part, 0)
    and in_key + distance_after(part, 1, a, b) <= allowance(max_distance, part, 1)
    and in_key + distance_after(part, 2, a, b) <= allowance(max_distance, part, 2)
    and in_key + (tag(a, part) ^ tag(b, part)).count_ones() <= allowance(max_distance, part, 3)
}

// No close pair slips between the tables.
proof fn close_fingerprints_meet(a: u64, b: u64, max_distance: BitDistance) {
  require distance(a, b) <= max_distance

  claim any part in 0..part_count { meet_in(part, a, b, max_distance) }

  parts_add_up(a, b)
  tags_follow_parts(0, a, b)
  tags_follow_parts(1, a, b)
  tags_follow_parts(2, a, b)
  tags_follow_parts(3, a, b)
  tags_follow_parts(4, a, b)
  tags_follow_parts(5, a, b)
  prove meet_in(0, a, b, max_distance)
    or meet_in(1, a, b, max_distance)
    or meet_in(2, a, b, max_distance)
    or meet_in(3, a, b, max_distance)
    or meet_in(4, a, b, max_distance)
    or meet_in(5, a, b, max_distance)
}

proof fn parts_add_up(a: u64, b: u64) {
  claim distance(a, b)
    == distance_in(0, a, b)
      + distance_in(1, a, b)
      + distance_in(2, a, b)
      + distance_in(3, a, b)
      + distance_in(4, a, b)
      + distance_in(5, a, b) by bits
}

proof fn tags_follow_parts(part: Part, a: u64, b: u64) {
  claim distance_after(part, 1, a, b) == distance_in(after(part, 1), a, b) by bits
  claim distance_after(part, 2, a, b)
    == distance_in(after(part, 1), a, b) + distance_in(after(part, 2), a, b) by bits
  claim (tag(a, part) ^ tag(b, part)).count_ones()
    <= distance_in(after(part, 1), a, b)
      + distance_in(after(part, 2), a, b)
      + distance_in(after(part, 3), a, b) by bits
}

// A table knows all the bits of the clue that it gives.
proof fn clues_are_right(fingerprint: u64, part: Part) {
  claim clue(in_place(part, key(fingerprint, part), tag(fingerprint, part)), side_known_to(part))
    == clue(fingerprint, side_known_to(part)) by bits
}
