// Why a row keeps its ink while it waits to be sorted, and a tier while more rows come.

part of runs

// Says whether some parts have the ink of some lengths, and of the first `extra` pixels of the
// next.
spec fn is_spread(parts: [u32], lengths: [u32], extra: Int) -> Bool {
  parts.size % 2 == lengths.size % 2
    and parts.sum() == lengths.sum() + extra
    and every x in 0..parts.sum() {
      row_ink(parts, x) == if x < lengths.sum() { row_ink(lengths, x) } else { lengths.size % 2 }
    }
}

proof fn tiers_stay(tiers: [Tier], rows: Rows, row: [u32]) {
  require are_stored(tiers, rows), block_side * tiers.size <= rows.size

  claim are_stored(tiers, rows + [row])
}
