// A queue of plain values that has little room to spare. A Deque can be twice the size of its
// items, and keeps a flag beside each.

// The items start at `slots[first]`, and carry on from `slots[0]`.
pub type Ring<T: Plain> { slots: List<T> = [], first: Size = 0, pub readonly size: Size = 0 }
  where first <= slots.size and size <= slots.size

pub fn Ring.new() -> Ring<T> { Ring {} }

inline fn Ring.slot(self, position: Size) -> Size {
  at = @first + position
  if at < @slots.size { at } else { at - @slots.size }
}

// The items, oldest first.
pub spec fn Ring.items(self) -> [T] {
  opaque

  claim result.size == @size
  claim every position in 0..@size { identical(result[position], @slots[@slot(position)]) }

  (@slots[@first..] + @slots[..@first])[..@size]
}

// Positions count from the oldest item, which is at 0.
pub inline fn Ring.at(self, position: Size) -> T {
  require position < @size

  claim identical(result, @items()[position])

  @slots[@slot(position)]
}

pub inline fn Ring.set(edit self, position: Size, take item: T) {
  require position < @size

  claim identical(@items(), (old self).items().with_item_at(position, item))

  @slots[@slot(position)] = item
}

pub inline fn Ring.push(edit self, take item: T) {
  claim identical(@items(), (old self).items() + [item])

  if @size == @slots.size { @grow(item) }
  @slots[@slot(@size)] = item
  @size += 1
}

fn Ring.grow(edit self, filler: T) {
  claim identical(@items(), (old self).items()) and @slots.size > old @slots.size

  @slots.rotate_left(@first)
  @first = 0
  @slots.grow_by(@size / 16 + 4, filler)
}

// Removes and returns the oldest item.
pub inline fn Ring.pop(edit self) -> T {
  require @size > 0

  claim identical(result, (old self).items()[0]) and identical(@items(), (old self).items()[1..])

  item = @at(0)
  @first = @slot(1)
  @size -= 1
  item
}
