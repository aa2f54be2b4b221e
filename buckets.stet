// Numbered buckets of 32-bit tags, which are laid out in lines that vector code can compare at
// once.

import masks

pub const line_size = 16
pub type Line = [u32; line_size]

// The tags in one bucket, in no set order. They fill lines from `first_line` on.
pub data Bucket { first_line: u32 = 0, size: u32 = 0 }

pub inline fn lines_for(tags: u32) -> Size { (Int(tags) + line_size - 1) / line_size }

pub type Buckets {
  pub readonly all: List<Bucket>,
  pub readonly lines: List<Line> = [],

  // The bucket that each line was given to. It may not need the line yet, or may have moved on.
  pub readonly owners: List<u16> = [],
  tag_count: Size = 0,
  pub readonly tags: ProofOnly<List<List<u32>>>,
}
  claim @tags.size == @all.size <= 1 << 16 and @owners.size == @lines.size < 1 << 32
  claim every number, bucket in @all { owns_its_lines(bucket, number, @owners) }
  claim every number, bucket in @all { holds(bucket, @tags[number], @lines) }

pub spec fn owns_its_lines(bucket: Bucket, number: Int, owners: [u16]) -> Bool {
  every line in Int(bucket.first_line)..bucket.first_line + lines_for(bucket.size) {
    line < owners.size and owners[line] == number
  }
}

pub spec fn holds(bucket: Bucket, tags: [u32], lines: [Line]) -> Bool {
  tags.size == bucket.size and every at, tag in tags {
    line = bucket.first_line + at / line_size
    line < lines.size and lines[line][at % line_size] == tag
  }
}

pub fn Buckets.new(count: Size) -> Buckets {
  require count <= 1 << 16

  claim result.tags.size == count and every tags in result.tags { tags == [] }

  Buckets {
    all: List.filled(count, Bucket {}),
    tags: proof_only(range_list(0, count).map(_ => List<u32>())),
  }
}

pub inline fn Buckets.add(edit self, number: Size, tag: u32) {
  claim number < @tags.size
    and @tags == (old @tags).with_item_at(number, (old @tags)[number] + [tag])

  if @all[number].size % line_size == 0 { @make_room(number) }
  Bucket { first_line, size } = @all[number]
  @lines[first_line + size / line_size][size % line_size] = tag
  @all[number].size += 1
  @tag_count += 1
  @tags = proof_only(@tags.with_item_at(number, @tags[number] + [tag]))
}

// Removes one copy of a tag.
pub inline fn Buckets.remove(edit self, number: Size, tag: u32) {
  proved require number < @tags.size and @tags[number].has(tag)
  claim @tags.size == old @tags.size
  claim every other in 0..@tags.size { other == number or @tags[other] == (old @tags)[other] }
  claim every each: u32 {
    @tags[number].count_of(each) == (old @tags)[number].count_of(each) - Int(each == tag)
  }

  @tag_count -= 1
  edit bucket = @all[number]
  bucket.size -= 1
  edit lines = @lines[bucket.first_line..][..bucket.size / line_size + 1]
  at = find_tag(lines, tag)
  spec tags = @tags[number]
  spec first = tags.find(tag) else 0
  prove lines[first / line_size][first % line_size] == tag
  prove at <= first and tags[at] == tag
  lines[at / line_size][at % line_size] = lines[lines.size - 1][bucket.size % line_size]
  spec rest = tags.with_item_at(at, tags[tags.size - 1])[..tags.size - 1]
  @tags = proof_only(@tags.with_item_at(number, rest))
}

// Which line a tag is in can't be predicted, so this looks at four before it branches.
inline fn find_tag(lines: [Line], wanted: u32) -> Size {
  claim result / line_size < lines.size and lines[result / line_size][result % line_size] == wanted
  claim every at in 0..result { lines[at / line_size][at % line_size] != wanted }

  for first in 0..lines.size by 4 {
    invariant every at in 0..first * line_size { lines[at / line_size][at % line_size] != wanted }

    equal = equal_in_four(lines, first, wanted)
    if equal != 0 { return first * line_size + masks.first_set_bit(equal) }
  }

  panic("only what was added is removed")
}

// Marks the tags that equal `wanted` in four lines. The last line stands in for any that are past
// it.
inline fn equal_in_four(lines: [Line], first: Size, wanted: u32) -> u64 {
  require first < lines.size

  claim every bit in 0..64 {
    has_bit(result, bit)
      == (lines[min(first + bit / line_size, lines.size - 1)][bit % line_size] == wanted)
  }

  var equal: u64 = 0
  for k in 0..4 {
    line = lines[min(first + k, lines.size - 1)]
    equal |= u64(masks.bitmask_x16(at => line[at] == wanted)) << (line_size * k)
  }

  equal
}

// Starts to load the lines that removing a tag will need.
pub inline fn Buckets.prefetch(self, number: Size) {
  bucket = @all[number]
  for k in 0..4 {
    @lines.prefetch(bucket.first_line + min(k, bucket.size / line_size))
  }
}

inline fn Buckets.has_spare_line(self, number: Size) -> Bool {
  @owners.get(@all[number].first_line + lines_for(@all[number].size)) == u16(number)
}

// A bucket whose lines are full moves to the end, unless it already has a spare one.
fn Buckets.make_room(edit self, number: Size) {
  claim @tags == old @tags and number < @all.size and @has_spare_line(number)

  if @has_spare_line(number) { return }

  // Packed, the buckets take about one line each, on top of those that their tags fill.
  if @lines.size > @all.size + @tag_count / line_size * 3 / 2 {
    @pack()
    if @has_spare_line(number) { return }
  }

  bucket = @all[number]
  used = lines_for(bucket.size)
  first_line = @lines.size
  end = u32(first_line + used + 1 + used / 8)
  @lines.grow_to(end, [u32(0); line_size])
  @owners.grow_to(end, u16(number))
  @lines.copy_items(bucket.first_line, first_line, used)
  @all[number].first_line = u32(first_line)
}

// Closes the gaps that buckets have left by moving or shrinking.
pub fn Buckets.pack(edit self) {
  claim @tags == old @tags

  var packed: Size = 0
  for line in 0..@lines.size {
    invariant @lines[line..] == (old @lines)[line..] and @owners[line..] == (old @owners)[line..]
    invariant every number, was in old @all {
      now = @all[number]
      now.size == was.size
        and now.first_line <= was.first_line
        and (was.first_line < line or now.first_line == was.first_line)
        and (not (was.first_line < line < was.first_line + lines_for(was.size))
          or packed - now.first_line == line - was.first_line)
    }

    // The lines that have been passed are in their new places.
    invariant every number, was in old @all {
      every from in Int(was.first_line)..min(was.first_line + lines_for(was.size), line) {
        to = from - was.first_line + @all[number].first_line
        to < packed and @lines[to] == (old @lines)[from] and @owners[to] == number
      }
    }

    owner = @owners[line]
    edit bucket = @all[owner]
    if bucket.first_line > line { continue }
    if bucket.first_line == line { bucket.first_line = u32(packed) }

    // One that's nearly full keeps a spare line, if it has one.
    if packed - bucket.first_line < lines_for(bucket.size + line_size / 4) {
      @lines[packed] = @lines[line]
      @owners[packed] = owner
      packed += 1
    }
  }

  @lines.truncate(packed)
  @owners.truncate(packed)
}
