import random

fn loader_of(lengths: [u32]) -> Loader {
  var loader = Loader.new(lengths.sum(length => Int(length)))
  loader.add_row(lengths)
  loader
}

fn one_row(lengths: [u32]) -> Runs { loader_of(lengths).finish() }

fn Runs.is_ink(self, x: Int, y: Int) -> Bool {
  (tier, strip, row) = (@tiers[y / block_side], x.floor_div(block_side), y % block_side)
  [block] = tier.blocks_within(strip, strip + 1) else return false
  first = block.first + block.row_ends().above(row)
  for i in first..first + block.counts[row] {
    if 0 <= x % block_side - tier.starts[i] < tier.lengths[i] { return true }
  }

  false
}

test "every pixel reads back, across blocks and long runs" (seed: u16) {
  var rng = random.new(seed), loader = Loader.new(1500), rows = List<List<Bool>>()

  // The rows may fall on either side of the end of a tier, or of a batch.
  top = [0, block_side - 2, rows_per_batch - 2][rng.below(3)]
  for _ in 0..top { loader.add_row([1500]) }
  for longest in [3, 700, 40, 2] {
    var lengths = List<u32>(), pixels = List<Bool>()
    while pixels.size < 1500 {
      length = min(rng.below(longest), 1500 - pixels.size)
      pixels.grow_by(length, lengths.size % 2 == 1)
      lengths.push(u32(length))
    }

    loader.add_row(lengths)
    rows.push(pixels)
  }

  loaded = loader.finish()
  for y, pixels in rows {
    expect List.filled_by(1500, x => loaded.is_ink(x, top + y)) == pixels
  }
}

test "runs around the side of a block, and the longest that a byte holds, are kept" {
  paper = each(0, 127, 128, 129, 254, 255, 256, 510, 511)
  ink = each(1, 127, 128, 129, 254, 255, 256, 510, 511)
  row = one_row([u32(paper), u32(ink), 2])
  for x in -1..paper + ink + 3 { expect row.is_ink(x, 0) == (paper <= x < paper + ink) }
}

test "runs around the longest that can wait are kept" {
  (paper, ink) = (each(0, 65_535, 65_536, 131_071), each(1, 65_535, 65_536, 131_071))
  row = one_row([u32(paper), u32(ink)])
  for x in [paper - 1, paper, paper + ink / 2, paper + ink - 1, paper + ink] {
    expect row.is_ink(x, 0) == (paper <= x < paper + ink)
  }
}

test "a block may have a run at every other pixel" {
  row = one_row(List.filled(300, u32(1)))
  for x in 0..300 { expect row.is_ink(x, 0) == (x % 2 == 1) }
}

// The rows that only proofs can read keep these types from having `==`, so these give the rest.
fn Runs.stored(self) -> (Int, Int, List<Tier>) { (@width, @height, @tiers) }

fn Loader.stored(self) -> (Int, Int, List<Tier>, List<u16>, List<Size>) {
  (@width, @height, @tiers, @waiting, @row_starts)
}

test "runs of length 0 make no difference" {
  expect one_row([1, 0, 2, 3, 0, 4, 5, 0]).stored() == one_row([3, 7, 5]).stored()
  expect one_row([0, 0, 0, 2, 0, 0, 0, 1]).stored() == one_row([0, 3]).stored()
  expect one_row([4, 0]).stored() == one_row([4]).stored()
}

test "a row of the wrong length is refused" {
  var loader = loader_of([4, 6])
  expect loader.add_row([4, 5]) fails :too_short(1, 1)
  expect loader.add_row([]) fails :too_short(1, 10)
  expect loader.add_row([4, 7]) fails :too_long(1)
  expect loader.add_row([u32.max_value(), 11]) fails :too_long(1)
  expect loader.stored() == loader_of([4, 6]).stored()
}

test "the search goes by the index, and not through the runs that it skips" {
  var row = one_row(List.filled(2048, u32(4)))
  row.tiers[0].starts[..900].fill(0)
  row.tiers[0].lengths[..900].fill(128)
  blocks = row.tiers[0].blocks_within(60, 62)
  expect blocks.map(block => (Int(block.strip), Int(block.first))) == [(60, 960), (61, 976)]
}

test "a run takes two bytes, the index about one for each row of a block, and blank paper nothing" {
  var loader = Loader.new(6400)
  for _ in 0..block_side { loader.add_row(List.filled(800, u32(8))) }
  expect loader.finish().stored_bytes() == 2 * (400 * 128 + padding) + 50 * 140 + 96
  expect one_row([max_side]).stored_bytes() == 96
}
