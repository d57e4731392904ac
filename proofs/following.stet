// Why following a screen comes to an end: no patch is entered twice.

part of photos

spec fn count_unseen(seen: Set<Spot>, columns: Size, rows: Size) -> Int {
  opaque

  claim result >= 0

  range_list(0, columns * rows).sum(i => is_unseen(seen, columns, i))
}

// Returns 1 if the ith of the page's patches hasn't been seen, and else 0.
spec fn is_unseen(seen: Set<Spot>, columns: Size, i: Int) -> Int {
  Int(0 <= i < 1 << 62 and columns > 0 and not seen.has(Spot { x: i % columns, y: i / columns }))
}

proof fn one_fewer_is_unseen(
  had_seen: Set<Spot>,
  seen: Set<Spot>,
  columns: Size,
  rows: Size,
  spot: Spot,
) {
  require 0 <= spot.x < columns <= 1 << 24, 0 <= spot.y < rows <= 1 << 24, not had_seen.has(spot)
  require every each: Spot { seen.has(each) == (each == spot or had_seen.has(each)) }

  claim count_unseen(seen, columns, rows) == count_unseen(had_seen, columns, rows) - 1

  (all, at) = (range_list(0, columns * rows), spot.y * columns + spot.x)
  sum_differs_at(all, at, i => is_unseen(seen, columns, i), i => is_unseen(had_seen, columns, i))
}
