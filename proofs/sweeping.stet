// Why a sweep's accumulators count the ink between their stops, apart from a multiple of 256.

part of sweeps

spec fn wraps_to(byte: Int, count: Int) -> Bool { (byte - count).floor_mod(256) == 0 }

// Returns the column that a pass has for its kth stop.
spec fn Pass.column(self, stops: Stops, k: Int) -> Int {
  if k < @stop_count and 0 <= @stop + k < stops.columns.size {
    stops.columns[@stop + k]
  } else {
    block_side
  }
}

spec fn Pass.has_columns(self, columns: Vector, stops: Stops, v: Int) -> Bool {
  every k in 0..64 {
    columns[k] == @column(stops, v * stops_per_vector + k / runs_per_vector)
  }
}

spec fn lane_total(sums: Vector, k: Int) -> Int {
  require 0 <= k < stops_per_vector

  sums[4 * k] + sums[4 * k + 1] + sums[4 * k + 2] + sums[4 * k + 3]
}

// Says whether vector v has the overlaps of the pass's first few runs.
spec fn Pass.has_sums(self, sums: Vector, stops: Stops, v: Int, count: Int) -> Bool {
  opaque

  every k in 0..stops_per_vector {
    wraps_to(
      lane_total(sums, k),
      overlaps(@starts, @lengths, 0, count, @column(stops, v * stops_per_vector + k)),
    )
  }
}

spec fn Pass.has_totals(
  self,
  totals: [u8; stops_per_pass],
  stops: Stops,
  n: Int,
  count: Int,
) -> Bool {
  every k in 0..min(n * stops_per_vector, stops_per_pass) {
    wraps_to(totals[k], overlaps(@starts, @lengths, 0, count, @column(stops, k)))
  }
}

// Returns what a run adds, in a step that takes `count` runs from `first` on.
spec fn step_overlap(
  starts: [u8],
  lengths: [u8],
  first: Int,
  count: Int,
  run: Int,
  column: Int,
) -> Int {
  at = first + run
  if run < count and 0 <= at < min(starts.size, lengths.size) {
    min(max(column - starts[at], 0), lengths[at])
  } else {
    0
  }
}

proof fn step_overlaps(starts: [u8], lengths: [u8], first: Int, count: Int, column: Int) {
  require 0 <= first,
    first + runs_per_step <= min(starts.size, lengths.size),
    0 <= count <= runs_per_step
  decreases count

  claim overlaps(starts, lengths, 0, first + count, column)
    == overlaps(starts, lengths, 0, first, column)
      + step_overlap(starts, lengths, first, count, 0, column)
      + step_overlap(starts, lengths, first, count, 1, column)
      + step_overlap(starts, lengths, first, count, 2, column)
      + step_overlap(starts, lengths, first, count, 3, column)
      + step_overlap(starts, lengths, first, count, 4, column)
      + step_overlap(starts, lengths, first, count, 5, column)
      + step_overlap(starts, lengths, first, count, 6, column)
      + step_overlap(starts, lengths, first, count, 7, column)

  if count > 0 { step_overlaps(starts, lengths, first, count - 1, column) }
}

proof fn step_is_added(
  pass: Pass,
  stops: Stops,
  v: Int,
  first: Int,
  count: Int,
  columns: Vector,
  low: Vector,
  high: Vector,
  before: Vector,
  sums: Vector,
) {
  require 0 <= first, first + runs_per_step <= pass.starts.size, 0 <= count <= runs_per_step
  require pass.has_columns(columns, stops, v), pass.has_sums(before, stops, v, first)
  require every k in 0..64 {
    low[k] == step_overlap(pass.starts, pass.lengths, first, count, k % 4, columns[k])
  }

  require every k in 0..64 {
    high[k] == step_overlap(pass.starts, pass.lengths, first, count, 4 + k % 4, columns[k])
  }

  require every k in 0..64 { sums[k] == (before[k] + low[k] + high[k]) % 256 }

  claim pass.has_sums(sums, stops, v, first + count)

  unfold pass.has_sums(before, stops, v, first)
  prove every k in 0..stops_per_vector {
    wraps_to(
      lane_total(sums, k),
      overlaps(
        pass.starts,
        pass.lengths,
        0,
        first + count,
        pass.column(stops, v * stops_per_vector + k),
      ),
    )
  } by {
    column = pass.column(stops, v * stops_per_vector + k)
    step_overlaps(pass.starts, pass.lengths, first, count, column)
    prove columns[4 * k] == column
      and columns[4 * k + 1] == column
      and columns[4 * k + 2] == column
      and columns[4 * k + 3] == column
  }
}

proof fn lanes_are_added(
  pass: Pass,
  sums: [Vector],
  totals: [u8; stops_per_pass],
  stops: Stops,
  n: Int,
  count: Int,
) {
  require sums.size == n, n <= 2, every v in 0..n { pass.has_sums(sums[v], stops, v, count) }
  require every k in 0..n * stops_per_vector {
    totals[k] == lane_total(sums[k / stops_per_vector], k % stops_per_vector) % 256
  }

  claim pass.has_totals(totals, stops, n, count)
}

spec fn Pass.suits(self, slabs: Slabs) -> Bool {
  slabs.are_in_order() and @row_ends.are_of(@counts) and @first == runs_above(@counts, slabs.top)
}

// Counts the pass's runs that are above slab i.
spec fn Pass.runs_before(self, slabs: Slabs, i: Int) -> Int {
  runs_above(@counts, slabs.start(i)) - @first
}

// Returns what the pass's runs in slab i add to one of the strip's stops.
spec fn Pass.gain(self, stops: Stops, slabs: Slabs, i: Int, stop: Int) -> Int {
  opaque

  column = @column(stops, stop - @stop)
  overlaps(@starts, @lengths, 0, @runs_before(slabs, i + 1), column)
    - overlaps(@starts, @lengths, 0, @runs_before(slabs, i), column)
}

// Says whether a pass with n vectors has changed `first` to `out`, in the first few slabs.
spec fn Pass.has_run(
  self,
  stops: Stops,
  slabs: Slabs,
  first: [u8],
  out: [u8],
  n: Int,
  count: Int,
) -> Bool {
  every i in 0..slabs.last_rows.size {
    every stop in 0..slabs.stride {
      now = accumulator(out, slabs.stride, i, stop)
      if i >= count or not 0 <= stop - @stop < stops_per_pass {
        now == accumulator(first, slabs.stride, i, stop)
      } else {
        stop - @stop >= n * stops_per_vector
          or wraps_to(
            now,
            accumulator(first, slabs.stride, i, @from) + @gain(stops, slabs, i, stop),
          )
      }
    }
  }
}

proof fn slab_is_run(
  pass: Pass,
  stops: Stops,
  slabs: Slabs,
  first: [u8],
  before: [u8],
  out: [u8],
  n: Int,
  row: Int,
  above: [u8; stops_per_pass],
  total: [u8; stops_per_pass],
) {
  spec start = row * slabs.stride

  require pass.has_run(stops, slabs, first, before, n, row), 0 <= row < slabs.last_rows.size, n <= 2
  require pass.from <= pass.stop, pass.stop + stops_per_pass <= slabs.stride
  require pass.has_totals(above, stops, n, pass.runs_before(slabs, row))
  require pass.has_totals(total, stops, n, pass.runs_before(slabs, row + 1))
  require out.size == before.size, 0 <= start, start + pass.stop + stops_per_pass <= out.size
  require every at, each in out {
    k = at - start - pass.stop
    each
      == if 0 <= k < stops_per_pass {
        (Int(total[k]) - above[k] + before[start + pass.from]).floor_mod(256)
      } else {
        before[at]
      }
  }

  claim pass.has_run(stops, slabs, first, out, n, row + 1)
}

// Says whether the strip's stops from `lowest` on are set, and those before it are as they were.
spec fn Pass.has_set(
  self,
  stops: Stops,
  slabs: Slabs,
  first: [u8],
  out: [u8],
  lowest: Int,
) -> Bool {
  every i in 0..slabs.last_rows.size {
    every stop in 0..@from + @stop_count + 1 {
      now = accumulator(out, slabs.stride, i, stop)
      if stop < lowest {
        now == accumulator(first, slabs.stride, i, stop)
      } else {
        wraps_to(now, accumulator(first, slabs.stride, i, @from) + @gain(stops, slabs, i, stop))
      }
    }
  }
}

proof fn pass_is_run(
  whole: Pass,
  pass: Pass,
  stops: Stops,
  slabs: Slabs,
  first: [u8],
  before: [u8],
  out: [u8],
  n: Int,
) {
  require identical(pass, Pass { ..whole, stop: pass.stop, stop_count: pass.stop_count })
  require whole.stop == whole.from,
    whole.from <= pass.stop,
    pass.stop + pass.stop_count == whole.from + whole.stop_count
  require whole.from + whole.stop_count < slabs.stride,
    n == 2 or (n == 1 and pass.stop_count < stops_per_vector)
  require whole.has_set(stops, slabs, first, before, pass.stop + stops_per_pass)
  require pass.has_run(stops, slabs, before, out, n, slabs.last_rows.size)

  claim whole.has_set(stops, slabs, first, out, pass.stop)
}

// Says whether the first few slabs have had a total carried over, and the rest are as they were.
spec fn Slabs.have_carried(self, first: [u8], out: [u8], from: Int, to: Int, count: Int) -> Bool {
  every i in 0..@last_rows.size {
    every stop in 0..to + 1 {
      accumulator(out, @stride, i, stop)
        == accumulator(first, @stride, i, if i < count { min(stop, from) } else { stop })
    }
  }
}

proof fn row_is_carried(
  slabs: Slabs,
  first: [u8],
  before: [u8],
  out: [u8],
  from: Int,
  to: Int,
  row: Int,
) {
  spec start = row * slabs.stride

  require slabs.have_carried(first, before, from, to, row),
    0 <= from <= to < slabs.stride,
    0 <= row < slabs.last_rows.size
  require out.size == before.size, 0 <= start, start + slabs.stride <= out.size
  require every at, each in out { 0 <= at - start < slabs.stride or each == before[at] }
  require every at in start..start + to + 1 { out[at] == before[min(at, start + from)] }

  claim slabs.have_carried(first, out, from, to, row + 1)
}

// Returns how far each slab's accumulators are from its counts. It's whatever was left in the
// first.
spec fn Slabs.bases(self, stops: Stops, out: [u8]) -> [Int] {
  opaque

  claim result.size == @last_rows.size
  claim every i, base in result {
    base == accumulator(out, @stride, i, 0) - @count(i, block_side * stops.left)
  }

  range_list(0, @last_rows.size)
    .map(i => accumulator(out, @stride, i, 0) - @count(i, block_side * stops.left))
}

// Returns where a stop has counted up to, when a sweep has got as far as a strip.
spec fn Stops.reach(self, strip: Int, stop: Int) -> Int {
  is_set = 0 <= strip < @firsts.size and 0 <= stop < min(@firsts[strip], @positions.size)
  if is_set { @positions[stop] } else { block_side * (@left + strip) }
}

spec fn Slabs.have_reached(self, stops: Stops, out: [u8], bases: [Int], strip: Int) -> Bool {
  opaque

  bases.size == @last_rows.size and 0 <= strip < stops.firsts.size and every i, base in bases {
    every stop in 0..stops.firsts[strip] + 1 {
      wraps_to(accumulator(out, @stride, i, stop), base + @count(i, stops.reach(strip, stop)))
    }
  }
}

// Says whether the slabs have no ink in a range of the page's strips.
spec fn Slabs.are_flat(self, from: Int, to: Int) -> Bool {
  opaque

  from <= to and every i in 0..@last_rows.size {
    every column in block_side * from..block_side * to + 1 {
      @count(i, column) == @count(i, block_side * from)
    }
  }
}

proof fn stops_between(stops: Stops, from: Int, to: Int) {
  require stops.are_placed(), 0 <= from <= to < stops.firsts.size
  decreases to - from

  claim stops.firsts[from] <= stops.firsts[to] <= stops.positions.size
  claim every stop in stops.firsts[from]..stops.firsts[to] {
    block_side * (stops.left + from) <= stops.positions[stop] <= block_side * (stops.left + to)
  }

  if from < to { stops_between(stops, from, to - 1) }
}

proof fn flat_up_to_block(
  tier: Tier,
  blocks: [Block],
  left: Int,
  right: Int,
  slabs: Slabs,
  from: Int,
  number: Int,
) {
  require tier.has_all_ink(blocks, left, right, slabs.rows, slabs.tier_top),
    0 <= number <= blocks.size
  require slabs.are_flat(from, blank_from(blocks, number, left))

  spec to = runs.blank_to(blocks, number, right)
  claim slabs.are_flat(from, to), from <= to <= right, slabs.are_flat(to + 1, to + 1)
  claim number == blocks.size
    or (to < right and blocks[number].stores(tier.starts, tier.lengths, slabs.rows, slabs.tier_top))

  middle = blank_from(blocks, number, left)
  prove every i in 0..slabs.last_rows.size {
    every column in block_side * middle..block_side * to + 1 {
      slabs.count(i, column) == slabs.count(i, block_side * middle)
    }
  }
}

proof fn flat_across_block(tier: Tier, block: Block, slabs: Slabs, from: Int) {
  require block.stores(tier.starts, tier.lengths, slabs.rows, slabs.tier_top), slabs.are_in_order()
  require runs_above(block.counts, slabs.top)
    == runs_above(block.counts, slabs.start(slabs.last_rows.size))
  require slabs.are_flat(from, block.strip)

  claim slabs.are_flat(from, block.strip + 1)

  left = block_side * block.strip
  prove every i in 0..slabs.last_rows.size {
    every column in left..left + block_side + 1 { slabs.count(i, column) == slabs.count(i, left) }
  } by {
    runs.lower_rows_start_later(block.counts, slabs.top, slabs.start(i))
    runs.block_overlaps(
      tier,
      block,
      slabs.rows,
      slabs.tier_top,
      slabs.start(i),
      slabs.start(i + 1),
      column - left,
    )
  }
}

proof fn total_is_carried(
  slabs: Slabs,
  stops: Stops,
  before: [u8],
  out: [u8],
  bases: [Int],
  from: Int,
  to: Int,
) {
  require stops.are_placed(), 0 <= from <= to < stops.firsts.size
  require slabs.have_reached(stops, before, bases, from),
    slabs.are_flat(stops.left + from, stops.left + to)
  require slabs.have_carried(
    before,
    out,
    stops.firsts[from],
    stops.firsts[to],
    slabs.last_rows.size,
  )

  claim slabs.have_reached(stops, out, bases, to)

  stops_between(stops, from, to)
}

// What a pass's runs add to a stop is the ink from the strip's left side to there.
proof fn gain_is_ink(
  tier: Tier,
  block: Block,
  pass: Pass,
  slabs: Slabs,
  stops: Stops,
  strip: Int,
  i: Int,
  stop: Int,
) {
  require pass.is_of(tier, block, slabs, stops, strip), 0 <= i < slabs.last_rows.size
  require pass.from <= stop <= pass.from + pass.stop_count

  claim pass.gain(stops, slabs, i, stop)
    == slabs.count(i, stops.reach(strip + 1, stop)) - slabs.count(i, block_side * block.strip)

  (column, first) = (pass.column(stops, stop - pass.stop), block.row_start(slabs.top))
  (upper, lower) = (slabs.start(i), slabs.start(i + 1))
  runs.block_overlaps(tier, block, slabs.rows, slabs.tier_top, upper, lower, column)
  runs.slice_overlaps(
    tier.starts,
    tier.lengths,
    first,
    first + pass.starts.size,
    pass.runs_before(slabs, i),
    column,
  )
  runs.slice_overlaps(
    tier.starts,
    tier.lengths,
    first,
    first + pass.starts.size,
    pass.runs_before(slabs, i + 1),
    column,
  )
  runs.overlaps_add_up(
    tier.starts,
    tier.lengths,
    first,
    block.row_start(upper),
    block.row_start(lower),
    column,
  )
}

// Says whether a pass has all of a strip's stops, and all of its block's runs in the slabs.
spec fn Pass.is_of(self, tier: Tier, block: Block, slabs: Slabs, stops: Stops, strip: Int) -> Bool {
  (first, end) = (block.row_start(slabs.top), block.row_start(slabs.top) + @starts.size)
  block.stores(tier.starts, tier.lengths, slabs.rows, slabs.tier_top)
    and stops.are_placed()
    and 0 <= strip < stops.firsts.size - 1
    and block.strip == stops.left + strip
    and @from == stops.firsts[strip]
    and @stop == @from
    and @from + @stop_count == stops.firsts[strip + 1]
    and @suits(slabs)
    and identical(@counts, block.counts)
    and block.row_start(slabs.start(slabs.last_rows.size))
      <= end
      <= min(tier.starts.size, tier.lengths.size)
    and @starts == tier.starts[first..end]
    and @lengths == tier.lengths[first..end]
}

proof fn block_is_swept(
  tier: Tier,
  block: Block,
  pass: Pass,
  slabs: Slabs,
  stops: Stops,
  before: [u8],
  out: [u8],
  bases: [Int],
  strip: Int,
) {
  require pass.is_of(tier, block, slabs, stops, strip),
    slabs.have_reached(stops, before, bases, strip)
  require pass.has_set(stops, slabs, before, out, pass.from)

  claim slabs.have_reached(stops, out, bases, strip + 1)

  prove every i, base in bases {
    every stop in 0..stops.firsts[strip + 1] + 1 {
      wraps_to(
        accumulator(out, slabs.stride, i, stop),
        base + slabs.count(i, stops.reach(strip + 1, stop)),
      )
    }
  } by {
    if stop >= pass.from { gain_is_ink(tier, block, pass, slabs, stops, strip, i, stop) }
  }
}
