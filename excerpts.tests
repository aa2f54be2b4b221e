import random

test "texts come back whole, across pages, and dropped ones are freed" (seed: u64) {
  var rng = random.new(seed), excerpts = Excerpts.new(), model = List<Text>()
  for n in 0..30 {
    to_page_end = page_size - excerpts.end % page_size
    text = match rng.below(6) {
      0 => ""
      1 => "x".repeat(to_page_end)
      2 => "{n}é😂".repeat(rng.below(10_000))
      else => "{n}é😂".repeat(rng.below(100))
    }

    excerpts.push(text)
    model.push(text)
    if rng.chance(0.3) {
      count = rng.below(model.size + 1)
      excerpts.drop_oldest(count)
      model.remove_range(0, count)
    }

    expect List.filled_by(model.size, position => excerpts.text(position)) == model
    expect excerpts.pages.size <= model.sum(held => held.size) / page_size + 2
    if model.is_empty() { expect excerpts.pages.is_empty() }
  }
}
