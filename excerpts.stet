// A queue of texts, which are packed end to end in pages.

import ./ring { Ring }

const page_size = 1 << 15

// An offset counts all the bytes that have been pushed, and the first page begins at `base`.
pub type Excerpts {
  starts: Ring<Int> = Ring.new(),
  pages: Deque<List<u8>> = Deque(),
  base: Size = 0,
  end: Size = 0,
  pub readonly texts: ProofOnly<List<List<u8>>> = proof_only([]),
}
  claim @starts.size == @texts.size and are_packed(@pages.items(), @base, @end)
  claim are_in_order(@starts.items() + [@end], @base)
  claim every position, text in @texts {
    start = @starts.items()[position]
    start + text.size == (@starts.items() + [@end])[position + 1]
      and is_at(@pages.items(), start - @base, text)
  }

// Each page but the last is full.
spec fn are_packed(pages: [List<u8>], base: Int, end: Int) -> Bool {
  base % page_size == 0
    and base <= end
    and pages.size == (end - base + page_size - 1) / page_size
    and every number, page in pages { page.size == min(page_size, end - base - number * page_size) }
}

spec fn are_in_order(offsets: [Int], base: Int) -> Bool {
  every later in 0..offsets.size {
    base <= offsets[later] and every earlier in 0..later { offsets[earlier] <= offsets[later] }
  }
}

spec fn byte_at(pages: [List<u8>], at: Int) -> u8? {
  (try pages.get(at / page_size)).get(at % page_size)
}

spec fn is_at(pages: [List<u8>], start: Int, text: [u8]) -> Bool {
  every k in 0..text.size { byte_at(pages, start + k) == text[k] }
}

pub fn Excerpts.new() -> Excerpts {
  claim result.texts == []

  Excerpts {}
}

pub fn Excerpts.push(edit self, text: Str) {
  claim @texts == old @texts + [text.bytes]

  @starts.push(@end)
  @texts = proof_only(@texts + [text.bytes])
  var rest = text.bytes
  while not rest.is_empty() {
    invariant @end + rest.size == old @end + text.size and rest == text.bytes[@end - old @end..]
    invariant are_packed(@pages.items(), @base, @end)
    invariant every at in 0..old @end - @base {
      byte_at(@pages.items(), at) == byte_at((old @pages).items(), at)
    }

    invariant is_at(@pages.items(), old @end - @base, text.bytes[..@end - old @end])

    if @end % page_size == 0 {
      var fresh = List<u8>()
      fresh.reserve_exact(page_size)
      @pages.push_back(fresh)
    }

    count = min(rest.size, page_size - @end % page_size)
    @pages[@pages.size - 1].extend(rest[..count])
    @end += count
    rest = rest[count..]
  }
}

fn Excerpts.start_of(self, position: Size) -> Size {
  if position == @starts.size { @end } else { @starts.at(position) }
}

// Positions count from the oldest text, which is at 0.
pub fn Excerpts.text(self, position: Size) -> Text {
  require position < @starts.size

  claim result == @texts[position]

  var bytes = List<u8>(), at = @start_of(position) - @base
  end = @start_of(position + 1) - @base
  while at < end {
    invariant at <= end and bytes == @texts[position][..at + @base - @starts.items()[position]]

    count = min(end - at, page_size - at % page_size)
    bytes.extend(@pages[at / page_size][at % page_size..][..count])
    at += count
  }

  bytes.into_text() else panic("a whole text was pushed")
}

pub fn Excerpts.drop_oldest(edit self, count: Size) {
  require count <= @starts.size

  claim @texts == (old @texts)[count..]

  for done in 0..count {
    invariant @starts.items() == (old @starts).items()[done..]

    _ = @starts.pop()
  }

  @texts = proof_only(@texts[count..])
  if @starts.size == 0 {
    @pages.clear()
    (@base, @end) = (0, 0)
  }

  oldest = if @starts.size == 0 { 0 } else { @starts.at(0) }
  while oldest - @base >= page_size {
    invariant are_packed(@pages.items(), @base, @end) and @base <= oldest

    @pages.pop_front()
    @base += page_size
  }
}
