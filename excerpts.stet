// A queue of texts, which are packed end to end in pages.

import ./ring { Ring }

const page_size = 1 << 15

// An offset counts all the bytes that have been pushed, and the first page begins at `base`.
pub type Excerpts {
  starts: Ring<Int> = Ring.new(),
  pages: Deque<List<u8>> = Deque(),
  base: Size = 0,
  end: Size = 0,
}

pub fn Excerpts.new() -> Excerpts { Excerpts {} }

pub fn Excerpts.push(edit self, text: Str) {
  @starts.push(@end)
  var rest = text.bytes
  while not rest.is_empty() {
    if @end % page_size == 0 {
      var fresh = List<u8>()
      fresh.reserve_exact(page_size)
      @pages.push_back(fresh)
    }

    count = min(rest.size, page_size - @end % page_size)
    @pages[@pages.size - 1].extend(rest[..count])
    @end += count
    rest = rest[count..]
  }
}

fn Excerpts.start_of(self, position: Size) -> Size {
  if position == @starts.size { @end } else { @starts.at(position) }
}

// Positions count from the oldest text, which is at 0.
pub fn Excerpts.text(self, position: Size) -> Text {
  var bytes = List<u8>(), at = @start_of(position) - @base
  end = @start_of(position + 1) - @base
  while at < end {
    count = min(end - at, page_size - at % page_size)
    bytes.extend(@pages[at / page_size][at % page_size..][..count])
    at += count
  }

  bytes.into_text() else panic("a whole text was pushed")
}

pub fn Excerpts.drop_oldest(edit self, count: Size) {
  for _ in 0..count { _ = @starts.pop() }
  if @starts.size == 0 {
    @pages.clear()
    (@base, @end) = (0, 0)
  }

  while @start_of(0) - @base >= page_size {
    @pages.pop_front()
    @base += page_size
  }
}
