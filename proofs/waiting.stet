// Why a row keeps its ink while it waits to be sorted, and a tier while more rows come.

part of runs

// Says whether some parts have the ink of some lengths, and of the first `extra` pixels of the
// next.
spec fn is_spread(parts: [u32], lengths: [u32], extra: Int) -> Bool {
  parts.size % 2 == lengths.size % 2
    and parts.sum() == lengths.sum() + extra
    and every x in 0..parts.sum() {
      row_ink(parts, x) == if x < lengths.sum() { row_ink(lengths, x) } else { lengths.size % 2 }
    }
}

proof fn one_more_length(lengths: [u32], length: u32) {
  claim every x in 0..lengths.sum() + length {
    row_ink(lengths + [length], x)
      == if x < lengths.sum() { row_ink(lengths, x) } else { lengths.size % 2 }
  }

  prove (lengths + [length])[..lengths.size] == lengths
}

proof fn part_is_spread(parts: [u32], lengths: [u32], extra: Int) {
  require is_spread(parts, lengths, extra), extra >= 0

  claim is_spread(parts + [longest_waiting] + [0], lengths, extra + longest_waiting)

  one_more_length(parts, longest_waiting)
  one_more_length(parts + [longest_waiting], 0)
}

proof fn length_is_spread(parts: [u32], lengths: [u32], length: u32, rest: u32) {
  require is_spread(parts, lengths, length - rest), rest <= length

  claim is_spread(parts + [rest], lengths + [length], 0)

  one_more_length(parts, rest)
  one_more_length(lengths, length)
}

proof fn last_paper_is_spare(parts: [u32], row: [u32]) {
  require is_spread(parts, row[..row.size / 2 * 2], 0)

  claim stands_for(parts, row)

  prove every x in 0..row.sum() { row_ink(row, x) == row_ink(row[..row.size / 2 * 2], x) } by {
    cases row.size % 2 == 0
  }
}

proof fn row_waits(
  waiting: [u16],
  row_starts: [Size],
  rows: Rows,
  top: Int,
  more: [u16],
  row: [u32],
) {
  require are_waiting(waiting, row_starts, rows, top),
    0 <= top,
    top + row_starts.size - 1 == rows.size
  require row_starts[row_starts.size - 1] == waiting.size,
    waiting.is_prefix_of(more),
    more.size <= 1 << 56
  require stands_for(more[waiting.size..], row)

  claim are_waiting(more, row_starts + [more.size], rows + [row], top)

  prove every y in 0..row_starts.size - 1 {
    more[row_starts[y]..row_starts[y + 1]] == waiting[row_starts[y]..row_starts[y + 1]]
  }
}

proof fn tier_stays(tier: Tier, rows: Rows, top: Int, row: [u32]) {
  require tier.stores(rows, top), top + block_side <= rows.size

  claim tier.stores(rows + [row], top)

  unfold tier.stores(rows, top)
  prove every y in 0..block_side { row_at(rows + [row], top + y) == row_at(rows, top + y) }
  prove every block in tier.blocks {
    block.stores(tier.starts, tier.lengths, rows + [row], top)
  } by {
    unfold block.stores(tier.starts, tier.lengths, rows, top)
  }
}

proof fn tiers_stay(tiers: [Tier], rows: Rows, row: [u32]) {
  require are_stored(tiers, rows), block_side * tiers.size <= rows.size

  claim are_stored(tiers, rows + [row])

  prove every number, tier in tiers { tier.stores(rows + [row], block_side * number) } by {
    tier_stays(tier, rows, block_side * number, row)
  }
}
