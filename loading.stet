// Takes a page's rows, and sorts their runs into blocks.
//
// Adding a row only checks it and sets it aside. Once there are several tiers of rows, they're
// sorted on all the cores.

part of runs

const rows_per_batch = 8 * block_side
const longest_waiting = 65_535

pub type RowError = too_short(row: Int, missing: Int) | too_long(row: Int) | too_many_rows

RowError is Shown {
  fn text(self) -> Text {
    match self {
      :too_short(row, missing) => "row {row} is {missing.with_noun("pixel")} short of the width"
      :too_long(row) => "row {row} is longer than the width"
      :too_many_rows => "a page can't have more than {max_side} rows"
    }
  }
}

pub type Loader {
  pub readonly width: Side,
  pub readonly height: Side = 0,
  tiers: List<Tier> = [],

  // The lengths of paper and ink in the rows that are waiting, without the paper that ends a row. A
  // length that doesn't fit is spread over several, with runs of length 0 between its parts.
  waiting: List<u16> = [],
  row_starts: List<Size> = [0],  // Where each of those rows starts, and then where the last ends.
}

pub fn Loader.new(width: Side) -> Loader { Loader { width } }

// Adds a row at the bottom, from the lengths of its paper, ink, paper and so on.
pub fn Loader.add_row(edit self, lengths: [u32]) fails RowError {
  claim fails == (lengths.sum() != @width or old @height == max_side)
  claim if fails { identical(self, old self) } else { @height == old @height + 1 }

  if @height == max_side { fail :too_many_rows }
  check_row(lengths, @width, @height)

  pairs = lengths[..lengths.size.round_down(2)]
  if @width <= longest_waiting {
    add_short_lengths(pairs, edit @waiting)
  } else {
    add_lengths(pairs, edit @waiting)
  }

  @row_starts.push(@waiting.size)
  @height += 1
  if @row_starts.size > rows_per_batch {
    @tiers.append(sort_waiting(edit @waiting, edit @row_starts))
  }
}

pub fn Loader.finish(take self) -> Runs {
  @tiers.append(sort_waiting(edit @waiting, edit @row_starts))
  Runs { width: @width, height: @height, tiers: take @tiers }
}

simd fn check_row(lengths: [u32], width: Side, row: Int) fails RowError {
  claim fails == (lengths.sum() != width)

  // The total can't overflow between one test and the next.
  var total = 0, done: Size = 0
  while done < lengths.size {
    end = min(done + 65_536, lengths.size)
    for i in done..end { total += lengths[i] }
    if total > width { fail :too_long(row) }
    done = end
  }

  if total < width { fail :too_short(row, width - total) }
}

// Each length has to fit, as it does if the whole row's does.
simd fn add_short_lengths(lengths: [u32], edit waiting: List<u16>) {
  for length in lengths { waiting.push(u16(length)) }
}

fn add_lengths(lengths: [u32], edit waiting: List<u16>) {
  for length in lengths {
    var rest = length
    while rest > longest_waiting {
      waiting.extend([u16(longest_waiting), 0])
      rest -= longest_waiting
    }

    waiting.push(u16(rest))
  }
}

// Returns the tiers of the rows that are waiting, and leaves none waiting.
fn sort_waiting(edit waiting: List<u16>, edit row_starts: List<Size>) -> List<Tier> {
  tiers = parallel.filled_by((row_starts.size - 1).ceil_div(block_side), i => {
    sort_tier(waiting, row_starts[i * block_side..].first_items(block_side + 1))
  })

  waiting.clear()
  row_starts.truncate(1)
  tiers
}

// A tier's runs, cut at the sides of the strips, and still in the order of the page's rows.
type Draft {
  starts: List<u8>,
  lengths: List<u8>,
  count: Size = 0,
  blocks: List<Block> = [],
  block_numbers: List<u32>,  // For each strip, which of `blocks` it has, from 1, or else 0.
  strip_ends: List<u32>,     // For each strip, where its runs end in the last row that has any.
}

simd fn sort_tier(waiting: [u16], row_starts: [Size]) -> Tier {
  rows = List.filled_by(row_starts.size - 1, y => waiting[row_starts[y]..row_starts[y + 1]])
  strips = rows.map(row => row.sum(length => Int(length)).ceil_div(block_side))
  widest = strips.max() else 0
  if widest == 0 { return Tier {} }

  // The side of each strip can cut one run in two, and runs that are kept have paper between them.
  room = min(rows.sum(row => row.size / 2) + strips.sum(), strips.sum() * block_side / 2) + padding
  var draft = Draft {
    starts: List.filled(room, u8(0)),
    lengths: List.filled(room, u8(0)),
    block_numbers: List.filled(widest, u32(0)),
    strip_ends: List.filled(widest, u32(0)),
  }

  var firsts = [Size(0); block_side]
  for y, row in rows {
    firsts[y] = draft.count
    _ = cut_runs(row, draft.count, edit draft.starts, edit draft.lengths, edit draft.strip_ends)
    draft.count_runs(y, strips[y])
  }

  if draft.count == 0 { Tier {} } else { draft.gather(edit firsts) }
}

// Writes a row's runs of ink from `first` on, and notes where each strip's end. For proofs, it
// returns where each strip's runs start, and then where the last one's end.
fn cut_runs(
  row: [u16],
  first: Size,
  edit starts: [u8],
  edit lengths: [u8],
  edit strip_ends: [u32],
) -> ProofOnly<List<Int>> {
  require starts.size == lengths.size, starts.size < 1 << 32
  proved require row.size % 2 == 0, first <= starts.size, every end in strip_ends { end <= first }
  claim is_cut(row, row.sum(), starts, lengths, strip_ends, first, result)
  claim every i in 0..first { starts[i] == old starts[i] and lengths[i] == old lengths[i] }

  var count: Size = first, column: Size = 0
  spec var bounds = all_at(strip_ends.size + 1, first)
  proof nothing_is_cut(row, starts, lengths, strip_ends, first)
  for i in 0..row.size / 2 {
    invariant column == row[..2 * i].sum()
    invariant is_cut(row, column, starts, lengths, strip_ends, first, bounds)
    invariant bounds.size == strip_ends.size + 1 and count == bounds[strip_ends.size]
    invariant first <= count
    invariant every j in 0..first { starts[j] == old starts[j] and lengths[j] == old lengths[j] }

    (paper, ink) = (row[2 * i], row[2 * i + 1])
    var start = column + paper
    proof {
      paper_then_ink(row, i, column)
      skip_paper(row, column, start, starts, lengths, strip_ends, first, bounds)
    }

    column = start + ink
    if paper > 0 and ink > 0 and start % block_side + ink <= block_side {
      spec (had_starts, had_lengths, had_ends) = (starts, lengths, strip_ends)
      (starts[count], lengths[count]) = (u8(start % block_side), u8(ink))
      count += 1
      strip_ends[start / block_side] = u32(count)
      proof push_run(
        row, start, ink, had_starts, had_lengths, had_ends, first, bounds, starts, lengths,
        strip_ends,
      )
      spec bounds = raised(bounds, start / block_side, count)
      continue
    }

    while start < column {
      invariant start <= column
      invariant every x in start..column { row_ink(row, x) == 1 }
      invariant is_cut(row, start, starts, lengths, strip_ends, first, bounds)
      invariant bounds.size == strip_ends.size + 1 and count == bounds[strip_ends.size]
      invariant first <= count
      invariant every j in 0..first { starts[j] == old starts[j] and lengths[j] == old lengths[j] }

      (strip, from) = (start / block_side, u8(start % block_side))
      length = u8(min(column - start, block_side - from))
      spec (had_starts, had_lengths, had_ends) = (starts, lengths, strip_ends)

      // Runs of ink that only a 0 divides are joined, so a picture is always stored in one way.
      if strip_ends[strip] > first and starts[count - 1] + lengths[count - 1] == from {
        lengths[count - 1] += length
        proof join_run(row, start, length, starts, had_lengths, strip_ends, first, bounds, lengths)
      } else {
        (starts[count], lengths[count]) = (from, length)
        count += 1
        strip_ends[strip] = u32(count)
        proof push_run(
          row, start, length, had_starts, had_lengths, had_ends, first, bounds, starts, lengths,
          strip_ends,
        )
        spec bounds = raised(bounds, strip, count)
      }

      start += length
    }
  }

  proof_only(bounds)
}

// Enters the runs that were just cut in the index, for the strips that their row reaches.
fn Draft.count_runs(edit self, row: Int, strips: Size) {
  var count = @count
  for strip in 0..strips {
    end = max(Size(@strip_ends[strip]), count)
    if @block_numbers[strip] == 0 {
      if end == count { continue }
      @blocks.push(Block { strip: u32(strip), first: 0, counts: [0; block_side] })
      @block_numbers[strip] = u32(@blocks.size)
    }

    @blocks[@block_numbers[strip] - 1].counts[row] = u8(end - count)
    count = end
  }

  @count = count
}

// Puts the runs in the order of their blocks. `next` says where each row's first run is.
simd fn Draft.gather(self, edit next: [Size; block_side]) -> Tier {
  var starts = List.filled(@count + padding, u8(0)), lengths = List.filled(@count + padding, u8(0))
  var blocks = List<Block>(), done: Size = 0
  blocks.reserve_exact(@blocks.size)
  for number in @block_numbers {
    if number == 0 { continue }
    block = @blocks[number - 1]
    blocks.push(Block { ..block, first: u32(done) })
    for row in 0..block_side {
      // It's quicker to copy too many, which the next row then overwrites.
      (from, count) = (next[row], block.counts[row])
      starts[done..][..padding].copy_from(@starts[from..][..padding])
      lengths[done..][..padding].copy_from(@lengths[from..][..padding])
      if count > padding {
        starts[done..][..count].copy_from(@starts[from..][..count])
        lengths[done..][..count].copy_from(@lengths[from..][..count])
      }

      next[row] += count
      done += count
    }
  }

  starts[done..].fill(0)
  lengths[done..].fill(0)
  Tier { strips: blocks.map(block => block.strip), blocks, starts, lengths }
}
