// Why cutting a row at the sides of the strips keeps just its ink.

part of runs

spec fn is_copy(
  starts: [u8],
  lengths: [u8],
  from: Int,
  to: Int,
  new_starts: [u8],
  new_lengths: [u8],
  new_from: Int,
) -> Bool {
  0 <= from <= to <= min(starts.size, lengths.size)
    and 0 <= new_from <= min(new_starts.size, new_lengths.size) - (to - from)
    and every i in new_from..new_from + to - from {
      new_starts[i] == starts[i - new_from + from]
        and new_lengths[i] == lengths[i - new_from + from]
    }
}

// This is `spells`, for a row that has only been cut as far as `end`.
spec fn spells_until(
  starts: [u8],
  lengths: [u8],
  from: Int,
  to: Int,
  row: [u32],
  strip: Int,
  end: Int,
) -> Bool {
  opaque

  0 <= from <= to <= min(starts.size, lengths.size)
    and (every i in from..to { starts[i] + lengths[i] <= block_side })
    and every column in 0..block_side {
      x = block_side * strip + column
      covering(starts, lengths, from, to, column) == if x < end { row_ink(row, x) } else { 0 }
    }
}

// Says whether `bounds` has where each strip's runs start, in a row that's cut as far as `end`.
spec fn are_bounds(bounds: [Int], strip_ends: [u32], first: Int, end: Int) -> Bool {
  bounds.size == strip_ends.size + 1
    and bounds[0] == first
    and (every strip, bound in bounds {
      first <= bound <= bounds[strip_ends.size]
        and (block_side * strip < end or bound == bounds[strip_ends.size])
    })
    and every strip, strip_end in strip_ends {
      if strip_end > first {
        bounds[strip] < bounds[strip + 1] and bounds[strip + 1] == strip_end
      } else {
        bounds[strip] == bounds[strip + 1]
      }
    }
}

spec fn is_cut(
  row: [u32],
  end: Int,
  starts: [u8],
  lengths: [u8],
  strip_ends: [u32],
  first: Int,
  bounds: [Int],
) -> Bool {
  opaque

  are_bounds(bounds, strip_ends, first, end)
    and 0 <= first
    and bounds[strip_ends.size] <= min(starts.size, lengths.size)
    and every strip in 0..strip_ends.size {
      spells_until(starts, lengths, bounds[strip], bounds[strip + 1], row, strip, end)
    }
}

spec fn all_at(count: Int, bound: Int) -> [Int] {
  claim result.size == max(count, 0), every each in result { each == bound }

  range_list(0, count).map(_ => bound)
}

// Returns the bounds once a strip's runs end at `end`, with none after them.
spec fn raised(bounds: [Int], strip: Int, end: Int) -> [Int] {
  opaque

  claim result.size == bounds.size
  claim every i in 0..bounds.size {
    result[i] == if i <= strip { bounds[i] } else { end }
  }

  range_list(0, bounds.size)
    .map(i => if 0 <= i <= min(strip, bounds.size - 1) { bounds[i] } else { end })
}

proof fn paper_then_ink(row: [u32], i: Int, column: Int) {
  require 0 <= i < row.size / 2, column == row[..2 * i].sum()

  spec start = column + row[2 * i]
  claim every x in column..start { row_ink(row, x) == 0 }
  claim every x in start..start + row[2 * i + 1] { row_ink(row, x) == 1 }
  claim row[..2 * i + 2].sum() == start + row[2 * i + 1]
}

proof fn skip_paper(
  row: [u32],
  from: Int,
  to: Int,
  starts: [u8],
  lengths: [u8],
  strip_ends: [u32],
  first: Int,
  bounds: [Int],
) {
  require is_cut(row, from, starts, lengths, strip_ends, first, bounds)
  require from <= to, every x in from..to { row_ink(row, x) == 0 }

  claim is_cut(row, to, starts, lengths, strip_ends, first, bounds)
}

// Cutting a run in one strip makes no difference to the others.
proof fn other_strip_stays(
  row: [u32],
  start: Int,
  length: Int,
  starts: [u8],
  lengths: [u8],
  from: Int,
  to: Int,
  strip: Int,
  new_starts: [u8],
  new_lengths: [u8],
) {
  require spells_until(starts, lengths, from, to, row, strip, start)
  require 0 <= start, 0 <= length <= block_side - start % block_side, strip != start / block_side
  require is_copy(starts, lengths, from, to, new_starts, new_lengths, from)

  claim spells_until(new_starts, new_lengths, from, to, row, strip, start + length)
}

proof fn push_run(
  row: [u32],
  start: Int,
  length: Int,
  starts: [u8],
  lengths: [u8],
  strip_ends: [u32],
  first: Int,
  bounds: [Int],
  new_starts: [u8],
  new_lengths: [u8],
  new_ends: [u32],
) {
  spec (own, count) = (start / block_side, bounds[strip_ends.size])

  require is_cut(row, start, starts, lengths, strip_ends, first, bounds)
  require 0 <= start, 0 < length <= block_side - start % block_side
  require every x in start..start + length { row_ink(row, x) == 1 }
  require bounds.size == strip_ends.size + 1,
    own < strip_ends.size,
    0 <= count < min(new_starts.size, new_lengths.size)
  require is_copy(starts, lengths, 0, count, new_starts, new_lengths, 0)
  require new_starts[count] == start % block_side, new_lengths[count] == length
  require new_ends.size == strip_ends.size
  require every strip, end in new_ends {
    end == if strip == own { count + 1 } else { strip_ends[strip] }
  }

  claim is_cut(
    row,
    start + length,
    new_starts,
    new_lengths,
    new_ends,
    first,
    raised(bounds, own, count + 1),
  )

  now = raised(bounds, own, count + 1)
  prove every strip in 0..strip_ends.size {
    spells_until(new_starts, new_lengths, now[strip], now[strip + 1], row, strip, start + length)
  } by {
    (from, to) = (bounds[strip], bounds[strip + 1])
    if strip < own {
      other_strip_stays(
        row, start, length, starts, lengths, from, to, strip, new_starts, new_lengths,
      )
    } else if strip == own {}
  }
}

proof fn join_run(
  row: [u32],
  start: Int,
  length: Int,
  starts: [u8],
  lengths: [u8],
  strip_ends: [u32],
  first: Int,
  bounds: [Int],
  new_lengths: [u8],
) {
  spec (own, last) = (start / block_side, bounds[strip_ends.size] - 1)

  require is_cut(row, start, starts, lengths, strip_ends, first, bounds)
  require 0 <= start, 0 < length <= block_side - start % block_side
  require every x in start..start + length { row_ink(row, x) == 1 }
  require bounds.size == strip_ends.size + 1, own < strip_ends.size, strip_ends[own] > first
  require 0 <= last < min(starts.size, lengths.size), new_lengths.size == lengths.size
  require starts[last] + lengths[last] == start % block_side
  require every i, each in new_lengths {
    each == lengths[i] + if i == last { length } else { 0 }
  }

  claim is_cut(row, start + length, starts, new_lengths, strip_ends, first, bounds), last >= first

  unfold is_cut(row, start, starts, lengths, strip_ends, first, bounds)
  prove bounds[own + 1] == last + 1 and bounds[own] <= last
  prove every strip in 0..strip_ends.size {
    spells_until(starts, new_lengths, bounds[strip], bounds[strip + 1], row, strip, start + length)
  } by {
    (from, to) = (bounds[strip], bounds[strip + 1])
    if strip == own {} else { prove from == to or to <= last }
  }
}
