// Remembers where the searches through a text have been, so that no two of them go the same way.

// A search is in one of this many states.
const state_count = 64

// Each place has a word, with a bit for each state in which a search has come to it.
pub type Trail { words: List<u64> = [] }

pub fn Trail.new() -> Trail {
  claim every place: Int {
    every state: Int { not result.has(place, state) }
  }

  Trail {}
}

pub spec fn Trail.has(self, place: Int, state: Int) -> Bool {
  opaque

  @words.get(place) is some(word) and has_bit(word, state)
}

// Notes a visit, and returns whether it's the first to that place in that state.
pub inline fn Trail.visit(edit self, place: Size, state: Int) -> Bool {
  require 0 <= state < state_count

  claim result == not (old self).has(place, state)
  claim every p: Int {
    every s: Int {
      @has(p, s) == ((old self).has(p, s) or p == place and s == state)
    }
  }

  @words.grow_to(place + 1, 0)
  word = @words[place]
  @words[place] = word | (u64(1) << state)
  ((word >> state) & 1) == 0
}
