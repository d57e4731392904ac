// Adds runs into rows of accumulators, with many runs and many accumulators in each step.
//
// An accumulator belongs to a stop, which is a column of the page that an edge of a pixel is at or
// next to. Each run adds the part of it that's left of the stop. A slab is some rows of the page,
// and has one accumulator for each stop.
//
// An accumulator is a byte, and is meant to wrap. Only the difference between two neighbors is ever
// used, and slabs are kept so thin that there are never 256 pixels between two stops.

part proofs/sweeping

import ./ink { Rows, ink_count }
import ./runs { Block, RowEnds, Tier, blank_from, block_side, overlap, overlaps, runs_above }

// A vector has a lane for each of 4 runs at each of 16 stops. A step adds 8 runs, and a pass over a
// block's runs takes one or two vectors of stops.
type Vector = [u8; 64]

const runs_per_vector = 4
const stops_per_vector = 16
const runs_per_step = 8
const stops_per_pass = 32

// How far past its last stop a row of accumulators, or the list of stops, may be touched.
pub const overrun = stops_per_pass

// The stops of a view, from left to right.
pub data Stops {
  left: Int,  // The strip that has the first.
  firsts: List<Size>,  // Where the stops of each strip from there on start, and then their count.
  columns: List<u8>,  // Each stop's column within its strip.
  positions: ProofOnly<List<Int>>,  // Each stop's column on the page.
}

pub spec fn Stops.are_placed(self) -> Bool {
  opaque

  are_placed(@left, @firsts, @columns, @positions)
}

pub spec fn are_placed(left: Int, firsts: [Int], columns: [u8], positions: [Int]) -> Bool {
  firsts.size > 0
    and firsts[0] == 0
    and firsts[firsts.size - 1] == positions.size
    and positions.size <= columns.size
    and (every j, first in firsts {
      first >= 0 and every i in 0..j { firsts[i] <= first }
    })
    and every strip in 0..firsts.size - 1 {
      every stop in firsts[strip]..min(firsts[strip + 1], positions.size) {
        columns[stop] <= block_side
          and positions[stop] == block_side * (left + strip) + columns[stop]
      }
    }
}

pub type Row = u8 where it < block_side

// Some consecutive slabs in a tier.
pub data Slabs {
  top: Row,
  last_rows: [Row],
  stride: Size,  // How far apart their rows of accumulators are.
  rows: ProofOnly<Rows>,
  tier_top: ProofOnly<Int>,
} where last_rows.size > 0

// Returns the row of the tier that slab i starts at, which is where the one before it ends.
pub spec fn Slabs.start(self, i: Int) -> Int {
  if 0 < i <= @last_rows.size { @last_rows[i - 1] + 1 } else { @top }
}

pub spec fn Slabs.are_in_order(self) -> Bool {
  every i in 0..@last_rows.size {
    @top <= @start(i) <= @start(i + 1) <= @start(@last_rows.size)
  }
}

// Counts the ink in slab i that's left of a column of the page.
pub spec fn Slabs.count(self, i: Int, column: Int) -> Int {
  ink_count(@rows, @tier_top + @start(i), @tier_top + @start(i + 1), column)
}

// Returns slab i's accumulator for a stop.
pub spec fn accumulator(out: [u8], stride: Int, i: Int, stop: Int) -> Int {
  opaque

  claim 0 <= result < 256

  at = i * stride + stop
  if 0 <= at < out.size { out[at] } else { 0 }
}

// Says whether neighbors in row i differ by the ink that some rows have between their stops, apart
// from a multiple of 256.
pub spec fn Stops.are_counted(
  self,
  out: [u8],
  stride: Int,
  i: Int,
  rows: Rows,
  top: Int,
  bottom: Int,
) -> Bool {
  opaque

  every stop in 0..@positions.size - 1 {
    ink = ink_count(rows, top, bottom, @positions[stop + 1])
      - ink_count(rows, top, bottom, @positions[stop])
    (accumulator(out, stride, i, stop + 1) - accumulator(out, stride, i, stop) - ink).floor_mod(256)
      == 0
  }
}

// The scratch space for a sweep, which holds the running totals before each step.
pub type Sweeper { totals: List<Vector> = [] }

pub fn Sweeper.new() -> Sweeper { Sweeper {} }

// Fills a row of accumulators for each slab.
pub simd fn Sweeper.sweep(edit self, tier: Tier, stops: Stops, slabs: Slabs, edit out: [u8]) {
  spec right = stops.left + stops.firsts.size - 1
  spec bases = slabs.bases(stops, old out)
  proved require tier.stores(slabs.rows, slabs.tier_top), slabs.fit(stops)
  claim every i in 0..slabs.last_rows.size {
    stops.are_counted(
      out,
      slabs.stride,
      i,
      slabs.rows,
      slabs.tier_top + slabs.start(i),
      slabs.tier_top + slabs.start(i + 1),
    )
  }

  // This stop's accumulator has all the ink of the strips so far.
  var done: Size = 0
  spec var reached = 0
  blocks = tier.blocks_within(stops.left, stops.left + stops.firsts.size - 1)
  proof {
    runs.blocks_have_all_ink(tier, blocks, stops.left, right, slabs.rows, slabs.tier_top)
  }

  for i, block in blocks {
    invariant 0 <= reached < stops.firsts.size, done == stops.firsts[reached]

    // The stops of the strips before `reached` are right, and there's been no ink since.
    invariant slabs.have_reached(stops, out, bases, reached)
    invariant slabs.are_flat(stops.left + reached, blank_from(blocks, i, stops.left))

    proof flat_up_to_block(tier, blocks, stops.left, right, slabs, stops.left + reached, i)
    row_ends = block.row_ends()
    first = row_ends.above(slabs.top)
    count = row_ends.through(slabs.last_rows[slabs.last_rows.size - 1]) - first
    if count == 0 {
      proof flat_across_block(tier, block, slabs, stops.left + reached)
      continue
    }

    strip = block.strip - stops.left
    (from, to) = (stops.firsts[strip], stops.firsts[strip + 1])
    spec uncarried = out
    slabs.carry_over(done, from, edit out)
    proof total_is_carried(slabs, stops, uncarried, out, bases, reached, strip)
    done = to

    steps = count / runs_per_step + 1
    @totals.grow_to(2 * steps, [0; 64])
    starts = tier.starts[block.first + first..][..steps * runs_per_step]
    lengths = tier.lengths[block.first + first..][..steps * runs_per_step]
    whole = Pass {
      starts,
      lengths,
      row_ends,
      first,
      from,
      stop: from,
      stop_count: to - from,
      counts: proof_only(block.counts),
    }

    spec unswept = out
    whole.run_all(stops, slabs, edit @totals, edit out)
    proof block_is_swept(tier, block, whole, slabs, stops, unswept, out, bases, strip)
    spec reached = strip + 1
  }

  proof {
    flat_up_to_block(tier, blocks, stops.left, right, slabs, stops.left + reached, blocks.size)
  }

  spec uncarried = out
  slabs.carry_over(done, stops.firsts[stops.firsts.size - 1], edit out)
  proof {
    total_is_carried(slabs, stops, uncarried, out, bases, reached, stops.firsts.size - 1)
  }
}

pub spec fn Slabs.fit(self, stops: Stops) -> Bool {
  @are_in_order() and stops.are_placed() and stops.positions.size + overrun <= @stride
}

// Gives the stops after `from`, up to and including `to`, its total, as there's no ink among them.
inline fn Slabs.carry_over(self, from: Size, to: Size, edit out: [u8]) {
  proved require from <= to < @stride
  claim @have_carried(old out, out, from, to, @last_rows.size)

  if from == to { return }
  for i in 0..@last_rows.size {
    spec before = out
    spread(from, to, edit out.chunk(i, @stride))
    proof row_is_carried(self, old out, before, out, from, to, i)
  }
}

inline fn spread(from: Size, to: Size, edit row: [u8]) {
  proved require from <= to
  claim to < row.size, every stop in 0..to + 1 { row[stop] == old row[min(stop, from)] }

  total = row[from]
  for at in from..=to by overrun { row[at..][..overrun].fill(total) }
}

// The runs that a block has in the slabs, and some of its stops.
data Pass {
  starts: [u8],
  lengths: [u8],
  row_ends: read RowEnds,
  first: Size,                          // How many of the block's runs are above the slabs.
  from: Size,                           // The strip's first stop.
  stop: Size,                           // The first stop in this pass.
  stop_count: Size,                     // How many the strip has from there on.
  counts: ProofOnly<[u8; block_side]>,  // How many runs each of the block's rows has.
} where starts.size == lengths.size

// Sets the accumulators for all of a strip's stops, and the next strip's first gets its total.
inline fn Pass.run_all(self, stops: Stops, slabs: Slabs, edit scratch: [Vector], edit out: [u8]) {
  proved require @suits(slabs), @stop == @from, @from + @stop_count + overrun <= slabs.stride
  claim @has_set(stops, slabs, old out, out, @from)

  // Going leftward leaves the first stop until last, since it has the total that the others start
  // from.
  for number in reverse 0..@stop_count / stops_per_pass + 1 {
    skipped = number * stops_per_pass
    pass = Pass { ..self, stop: @from + skipped, stop_count: @stop_count - skipped }
    spec before = out
    if pass.stop_count < stops_per_vector {
      pass.run<1>(stops, slabs, edit scratch, edit out)
      proof pass_is_run(self, pass, stops, slabs, old out, before, out, 1)
    } else {
      pass.run<2>(stops, slabs, edit scratch, edit out)
      proof pass_is_run(self, pass, stops, slabs, old out, before, out, 2)
    }
  }
}

// Sets the accumulators for n vectors of stops.
inline fn Pass.run<n>(self, stops: Stops, slabs: Slabs, edit scratch: [Vector], edit out: [u8]) {
  proved require @suits(slabs), @from <= @stop, @stop + stops_per_pass <= slabs.stride, 1 <= n <= 2
  claim @has_run(stops, slabs, old out, out, n, slabs.last_rows.size)

  columns = @columns<n>(stops)

  // The running totals go straight through the slabs, so that no branch depends on where they end.
  steps = @starts.size / runs_per_step
  edit totals = scratch[..n * steps]
  var sums = [[u8(0); 64]; n]
  for step in 0..steps {
    // A stop's four lanes add up to its overlap with the runs so far, apart from a multiple of 256.
    invariant every v in 0..n { @has_sums(sums[v], stops, v, runs_per_step * step) }
    invariant every at in 0..n * step {
      @has_sums(totals[at], stops, at % n, runs_per_step * (at / n))
    }

    for v in 0..n { totals[n * step + v] = sums[v] }
    @add_step(step, none, columns, edit sums, stops)
  }

  var above = [u8(0); stops_per_pass]
  for i, last_row in slabs.last_rows {
    // The slabs above this one are set, and `above` has the totals of their runs.
    invariant @has_run(stops, slabs, old out, out, n, i)
    invariant @has_totals(above, stops, n, @runs_before(slabs, i))

    proof runs.row_ends_count(@row_ends, @counts, last_row)
    count = Size(@row_ends.through(last_row) - @first)
    step = count / runs_per_step
    if step >= steps { panic("a slab ends among the runs") }
    for v in 0..n { sums[v] = totals[n * step + v] }
    @add_step(step, count % runs_per_step, columns, edit sums, stops)

    total = add_lanes(sums)
    prove @has_totals(total, stops, n, count) by {
      lanes_are_added(self, sums, total, stops, n, count)
    }

    spec before = out
    carried = out[i * slabs.stride + @from]
    subtract(total, above, carried, edit out[i * slabs.stride + @stop..][..stops_per_pass])
    proof slab_is_run(self, stops, slabs, old out, before, out, n, i, above, total)
    above = total
  }
}

inline fn subtract(
  total: [u8; stops_per_pass],
  above: [u8; stops_per_pass],
  carried: u8,
  edit row: [u8],
) {
  require row.size == stops_per_pass
  claim every k in 0..stops_per_pass {
    row[k] == (Int(total[k]) - above[k] + carried).floor_mod(256)
  }

  for k in 0..stops_per_pass { row[k] = total[k] -% above[k] +% carried }
}

// Returns each lane's stop. Lanes that the strip has no stop for get its right side.
inline fn Pass.columns<n>(self, stops: Stops) -> [Vector; n] {
  claim every v in 0..n { @has_columns(result[v], stops, v) }

  var columns = [[u8(0); 64]; n]
  near = stops.columns[@stop..][..stops_per_pass]
  count = u8(min(@stop_count, stops_per_pass))
  for v in 0..n {
    for k in 0..64 {
      columns[v][k] = near[v * stops_per_vector + k / runs_per_vector]
    }

    for k in 0..64 {
      is_spare = u8(v * stops_per_vector + k / runs_per_vector) >= count
      columns[v][k] = if is_spare { block_side } else { columns[v][k] }
    }
  }

  columns
}

type Few = Int where 0 <= it < runs_per_step

// Any eight bytes of this pick out the first few runs of a step.
const masks: [u8; 16] = [255, 255, 255, 255, 255, 255, 255, 255, 0, 0, 0, 0, 0, 0, 0, 0]

// Adds a step's runs, or only the first few.
inline fn Pass.add_step<n>(
  self,
  step: Size,
  only: Few?,
  columns: [Vector; n],
  edit sums: [Vector; n],
  _stops: Stops,
) {
  spec first = runs_per_step * step
  spec count = only else runs_per_step
  proved require every v in 0..n {
    @has_columns(columns[v], _stops, v) and @has_sums(sums[v], _stops, v, first)
  }

  claim every v in 0..n { @has_sums(sums[v], _stops, v, first + count) }

  (starts, lengths) = (@starts.chunk(step, runs_per_step), @lengths.chunk(step, runs_per_step))
  low = half_overlaps<n, 0>(starts, lengths, only, columns)
  high = half_overlaps<n, runs_per_vector>(starts, lengths, only, columns)
  add_both(low, high, edit sums)
  prove every v in 0..n { @has_sums(sums[v], _stops, v, first + count) } by {
    step_is_added(self, _stops, v, first, count, columns[v], low[v], high[v], old sums[v], sums[v])
  }
}

// Returns the overlaps of the four runs from `at` on, among those of a step.
inline fn half_overlaps<n, at>(
  starts: [u8],
  lengths: [u8],
  only: Few?,
  columns: [Vector; n],
) -> [Vector; n] {
  require starts.size == runs_per_step, lengths.size == runs_per_step
  claim every v in 0..n {
    every k in 0..64 {
      result[v][k] == step_overlap(
        starts,
        lengths,
        0,
        only else runs_per_step,
        at + k % runs_per_vector,
        columns[v][k],
      )
    }
  }

  var start = [u8(0); 64], length = [u8(0); 64], found = [[u8(0); 64]; n]
  for k in 0..64 { start[k] = starts[at + k % runs_per_vector] }
  for k in 0..64 { length[k] = lengths[at + k % runs_per_vector] }
  if only is some(count) {
    mask = masks[runs_per_step - count..][..runs_per_step]

    for k in 0..64 { length[k] &= mask[at + k % runs_per_vector] }
  }

  for v in 0..n {
    for k in 0..64 { found[v][k] = overlap(start[k], length[k], columns[v][k]) }
  }

  found
}

inline fn add_both<n>(low: [Vector; n], high: [Vector; n], edit sums: [Vector; n]) {
  claim every v in 0..n {
    every k in 0..64 {
      sums[v][k] == (old sums[v][k] + low[v][k] + high[v][k]) % 256
    }
  }

  for v in 0..n {
    for k in 0..64 { sums[v][k] +%= low[v][k] +% high[v][k] }
  }
}

// Returns the total of each stop's lanes, which wraps as they do.
inline fn add_lanes<n>(sums: [Vector; n]) -> [u8; stops_per_pass] {
  claim every k in 0..min(n * stops_per_vector, stops_per_pass) {
    result[k] == lane_total(sums[k / stops_per_vector], k % stops_per_vector) % 256
  }

  var totals = [u8(0); stops_per_pass]
  for v in 0..n {
    // Written like this, it's one instruction.
    var wide = [i32(0); stops_per_vector]
    for k in 0..stops_per_vector {
      for j in 0..runs_per_vector { wide[k] +%= i32(sums[v][runs_per_vector * k + j]) }
    }

    for k in 0..stops_per_vector { totals[v * stops_per_vector + k] = u8.wrap(wide[k]) }
  }

  totals
}
