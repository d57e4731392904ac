// Compares outlines with the distances between all of their tiles' pixels.

import random { Rng }

// Returns a few specks, which are often in two opposite corners.
fn random_ink(edit rng: Rng) -> List<(Int, Int)> {
  (is_in_corners, is_mirrored) = (rng.chance(0.5), rng.chance(0.5))
  List.filled_by(rng.between(1, 6), _ => {
    if not is_in_corners { return (rng.below(16), rng.below(16)) }
    corner = 11 * rng.below(2)
    (x, y) = (corner + rng.below(5), corner + rng.below(5))
    (if is_mirrored { 15 - x } else { x }, y)
  })
}

fn outline_of(ink: [(Int, Int)]) -> Outline {
  var rows: TileRows = [[0; tile_count]; tile_side]
  for (x, y) in ink { rows[y][5] |= u16(1 << x) }
  outlines_of(rows).of(5)
}

fn is_close(a: (Int, Int), b: (Int, Int), gap: Int) -> Bool {
  F64((a.0 - b.0).pow(2) + (a.1 - b.1).pow(2)).sqrt() - 1.0 < F64(gap)
}

test "a tile is whole exactly when all its ink can be reached without crossing a gap" (seed: u32) {
  var rng = random.new(seed)
  for _ in 0..50 {
    (ink, gap) = (random_ink(edit rng), rng.between(16, 20))
    var reached: List<(Int, Int)> = [ink[0]]
    for _ in ink {
      reached = ink.filter(a => reached.any(b => is_close(a, b, gap)))
    }

    expect outline_of(ink).is_whole(gap) == (reached.size == ink.size)
  }
}

test "tiles are near only if some of their ink is" (seed: u32) {
  var rng = random.new(seed)
  for _ in 0..50 {
    (first, second, gap) = (random_ink(edit rng), random_ink(edit rng), rng.between(16, 48))
    (across, down) = (rng.between(-3, 3), rng.between(-3, 3))
    if outline_of(first).is_near(outline_of(second), across, down, gap) {
      expect first.any(
        a => second.any(((x, y)) => is_close(a, (x + 16 * across, y + 16 * down), gap))
      )
    }
  }
}

test "15 pixels of paper aren't a gap and 16 are, in each direction" {
  block = outline_of([(1, 1), (14, 1), (1, 14), (14, 14)])
  for (across, down) in [(1, 0), (-1, 0), (0, 1), (0, -1)] {
    for paper in [15, 16] {
      // The nearest side of the block is one pixel in from its tile's edge.
      depth = if across + down > 0 { paper - 1 } else { 16 - paper }
      speck = outline_of([if down == 0 { (depth, 1) } else { (1, depth) }])
      expect block.is_near(speck, across, down, 16) == (paper == 15)
    }
  }
}

test "tiles are tied only if they're whole and near" (seed: u32) {
  var rng = random.new(seed), rows: TileRows = [[0; tile_count]; tile_side]
  for tile in 0..tile_count {
    if rng.chance(0.2) { continue }
    for (x, y) in random_ink(edit rng) { rows[y][tile] |= u16(1 << x) }
  }

  found = outlines_of(rows)
  for a in 0..tile_count {
    for b in tiles.each_of(found.tied_to(tiles.only(a))) {
      expect found.inked & tiles.only(b) != 0 and found.of(b).is_whole(narrowest_gap)
      expect found.of(a).is_near(found.of(b), b % 4 - a % 4, b / 4 - a / 4, narrowest_gap)
    }
  }
}

expect outlines_of([[0; tile_count]; tile_side]).inked == 0
