// In each of these texts, a simple search would run to the end from every opening mark.

import ./normalize { normalize }

test "quotes that are never closed don't take quadratic time" {
  expect normalize("“a«b「c".repeat(50_000), :marks).length == 150_000
}

test "opening marks that outnumber the closing ones don't take quadratic time" {
  expect normalize("“a“b”c".repeat(50_000), :marks).length == 50_000
}

test "marks that look for a closing mark of another kind don't take quadratic time" {
  (piece, length) = each((`„a"b`, 1), (`“a"b`, 1), (`“a“b"c`, 2), ("„a’", 1))
  expect normalize(piece.repeat(50_000), :marks).length == 50_000 * length
}

// To the search from an earlier “, each of these “ closes a „, so that search never gets too deep.
test "marks whose inner quotes leave them with no partner don't take quadratic time" {
  piece = each("“a„b„c”d", "“a„b„c„e”“a„b”d")
  expect normalize(piece.repeat(50_000), :marks).length == 50_000
}
