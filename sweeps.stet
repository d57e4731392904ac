// Adds runs into rows of accumulators, with many runs and many accumulators in each step.
//
// An accumulator belongs to a stop, which is a column of the page that an edge of a pixel is at or
// next to. Each run adds the part of it that's left of the stop. A slab is some rows of the page,
// and has one accumulator for each stop.
//
// An accumulator is a byte, and is meant to wrap. Only the difference between two neighbors is ever
// used, and slabs are kept so thin that there are never 256 pixels between two stops.

import ./runs { RowEnds, Tier, block_side, overlap }

// A vector has a lane for each of 4 runs at each of 16 stops. A step adds 8 runs, and a pass over a
// block's runs takes one or two vectors of stops.
type Vector = [u8; 64]

const runs_per_vector = 4
const stops_per_vector = 16
const runs_per_step = 8
const stops_per_pass = 32

// How far past its last stop a row of accumulators, or the list of stops, may be touched.
pub const overrun = stops_per_pass

// The stops of a view, from left to right.
pub data Stops {
  left: Int,           // The strip that has the first.
  firsts: List<Size>,  // Where the stops of each strip from there on start, and then their count.
  columns: List<u8>,   // Each stop's column within its strip.
}

pub type Row = u8 where it < block_side

// Some consecutive slabs in a tier.
pub data Slabs {
  top: Row,
  last_rows: [Row],
  stride: Size,  // How far apart their rows of accumulators are.
} where last_rows.size > 0

// The scratch space for a sweep, which holds the running totals before each step.
pub type Sweeper { totals: List<Vector> = [] }

pub fn Sweeper.new() -> Sweeper { Sweeper {} }

// Fills a row of accumulators for each slab.
pub simd fn Sweeper.sweep(edit self, tier: Tier, stops: Stops, slabs: Slabs, edit out: [u8]) {
  // This stop's accumulator has all the ink of the strips so far.
  var done: Size = 0
  for block in tier.blocks_within(stops.left, stops.left + stops.firsts.size - 1) {
    row_ends = block.row_ends()
    first = row_ends.above(slabs.top)
    count = row_ends.through(slabs.last_rows[slabs.last_rows.size - 1]) - first
    if count == 0 { continue }

    strip = block.strip - stops.left
    (from, to) = (stops.firsts[strip], stops.firsts[strip + 1])
    slabs.carry_over(done, from, edit out)
    done = to

    steps = count / runs_per_step + 1
    @totals.grow_to(2 * steps, [0; 64])
    starts = tier.starts[block.first + first..][..steps * runs_per_step]
    lengths = tier.lengths[block.first + first..][..steps * runs_per_step]

    // The next strip's first stop gets this strip's total. Going leftward leaves this strip's first
    // until last, since it has the total that the others start from.
    for number in reverse 0..=(to - from) / stops_per_pass {
      stop = from + number * stops_per_pass
      pass = Pass { starts, lengths, row_ends, first, from, stop, stop_count: to - stop }
      if pass.stop_count < stops_per_vector {
        pass.run<1>(stops, slabs, edit @totals, edit out)
      } else {
        pass.run<2>(stops, slabs, edit @totals, edit out)
      }
    }
  }

  slabs.carry_over(done, stops.firsts[stops.firsts.size - 1], edit out)
}

// Gives the stops after `from`, up to and including `to`, its total, as there's no ink among them.
inline fn Slabs.carry_over(self, from: Size, to: Size, edit out: [u8]) {
  if from == to { return }
  for i in 0..@last_rows.size {
    edit row = out.chunk(i, @stride)
    total = row[from]
    for at in from..=to by overrun { row[at..][..overrun].fill(total) }
  }
}

// The runs that a block has in the slabs, and some of its stops.
data Pass {
  starts: [u8],
  lengths: [u8],
  row_ends: read RowEnds,
  first: Size,       // How many of the block's runs are above the slabs.
  from: Size,        // The strip's first stop.
  stop: Size,        // The first stop in this pass.
  stop_count: Size,  // How many the strip has from there on.
} where starts.size == lengths.size

// Sets the accumulators for n vectors of stops.
inline fn Pass.run<n>(self, stops: Stops, slabs: Slabs, edit scratch: [Vector], edit out: [u8]) {
  columns = @columns<n>(stops)

  // The running totals go straight through the slabs, so that no branch depends on where they end.
  steps = @starts.size / runs_per_step
  edit totals = scratch[..n * steps]
  var sums = [[u8(0); 64]; n]
  for step in 0..steps {
    for v in 0..n { totals[n * step + v] = sums[v] }
    @add_step(step, none, columns, edit sums)
  }

  var above = [u8(0); stops_per_pass]
  for i, last_row in slabs.last_rows {
    count = Size(@row_ends.through(last_row) - @first)
    step = count / runs_per_step
    if step >= steps { panic("a slab ends among the runs") }
    for v in 0..n { sums[v] = totals[n * step + v] }
    @add_step(step, count % runs_per_step, columns, edit sums)

    total = add_lanes(sums)
    carried = out[i * slabs.stride + @from]
    edit row = out[i * slabs.stride + @stop..][..stops_per_pass]
    for k in 0..stops_per_pass { row[k] = total[k] -% above[k] +% carried }
    above = total
  }
}

// Returns each lane's stop. Lanes that the strip has no stop for get its right side.
inline fn Pass.columns<n>(self, stops: Stops) -> [Vector; n] {
  var columns = [[u8(0); 64]; n]
  near = stops.columns[@stop..][..stops_per_pass]
  count = u8(min(@stop_count, stops_per_pass))
  for v in 0..n {
    for k in 0..64 {
      columns[v][k] = near[v * stops_per_vector + k / runs_per_vector]
    }

    for k in 0..64 {
      is_spare = u8(v * stops_per_vector + k / runs_per_vector) >= count
      columns[v][k] = if is_spare { block_side } else { columns[v][k] }
    }
  }

  columns
}

type Few = Int where 0 <= it < runs_per_step

// Any eight bytes of this pick out the first few runs of a step.
const masks: [u8; 16] = [255, 255, 255, 255, 255, 255, 255, 255, 0, 0, 0, 0, 0, 0, 0, 0]

// Adds a step's runs, or only the first few.
inline fn Pass.add_step<n>(
  self,
  step: Size,
  only: Few?,
  columns: [Vector; n],
  edit sums: [Vector; n],
) {
  (starts, lengths) = (@starts.chunk(step, runs_per_step), @lengths.chunk(step, runs_per_step))
  var overlaps = [[[u8(0); 64]; n]; 2]
  for half in 0..2 {
    at = half * runs_per_vector
    var start = [u8(0); 64], length = [u8(0); 64]
    for k in 0..64 { start[k] = starts[at + k % runs_per_vector] }
    for k in 0..64 { length[k] = lengths[at + k % runs_per_vector] }
    if only is some(count) {
      mask = masks[runs_per_step - count..][..runs_per_step]
      for k in 0..64 { length[k] &= mask[at + k % runs_per_vector] }
    }

    for v in 0..n {
      for k in 0..64 {
        overlaps[half][v][k] = overlap(start[k], length[k], columns[v][k])
      }
    }
  }

  for v in 0..n {
    for k in 0..64 { sums[v][k] +%= overlaps[0][v][k] +% overlaps[1][v][k] }
  }
}

// Returns the total of each stop's lanes, which wraps as they do.
inline fn add_lanes<n>(sums: [Vector; n]) -> [u8; stops_per_pass] {
  var totals = [u8(0); stops_per_pass]
  for v in 0..n {
    // Written like this, it's one instruction.
    var wide = [i32(0); stops_per_vector]
    for k in 0..stops_per_vector {
      for j in 0..runs_per_vector { wide[k] +%= i32(sums[v][runs_per_vector * k + j]) }
    }

    for k in 0..stops_per_vector { totals[v * stops_per_vector + k] = u8.wrap(wide[k]) }
  }

  totals
}
