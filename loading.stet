// Takes a page's rows, and sorts their runs into blocks.
//
// Adding a row only checks it and sets it aside. Once there are several tiers of rows, they're
// sorted on all the cores.

part of runs

const rows_per_batch = 8 * block_side
const longest_waiting = 65_535

pub type RowError = too_short(row: Int, missing: Int) | too_long(row: Int) | too_many_rows

RowError is Shown {
  fn text(self) -> Text {
    match self {
      :too_short(row, missing) => "row {row} is {missing.with_noun("pixel")} short of the width"
      :too_long(row) => "row {row} is longer than the width"
      :too_many_rows => "a page can't have more than {max_side} rows"
    }
  }
}

pub type Loader {
  pub readonly width: Side,
  pub readonly height: Side = 0,
  tiers: List<Tier> = [],

  // The lengths of paper and ink in the rows that are waiting, without the paper that ends a row. A
  // length that doesn't fit is spread over several, with runs of length 0 between its parts.
  waiting: List<u16> = [],
  row_starts: List<Size> = [0],  // Where each of those rows starts, and then where the last ends.

  pub readonly rows: ProofOnly<Rows> = proof_only([]),  // The rows that it has taken.
}
  claim @height == @rows.size, every row in @rows { row.sum() == @width }

  // Each row is either in a tier or waiting.
  claim @height == block_side * @tiers.size + @row_starts.size - 1
  claim are_stored(@tiers, @rows),
    are_waiting(@waiting, @row_starts, @rows, block_side * @tiers.size)
  claim 0 < @row_starts.size <= rows_per_batch, @row_starts[0] == 0
  claim @row_starts[@row_starts.size - 1] == @waiting.size

pub fn Loader.new(width: Side) -> Loader {
  claim result.width == width, result.rows.size == 0

  Loader { width }
}

// Adds a row at the bottom, from the lengths of its paper, ink, paper and so on.
pub fn Loader.add_row(edit self, lengths: [u32]) fails RowError {
  claim fails == (lengths.sum() != @width or old @height == max_side)
  claim if fails { identical(self, old self) } else { @rows == old @rows + [lengths] }
  claim @width == old @width

  if @height == max_side { fail :too_many_rows }
  check_row(lengths, @width, @height)

  pairs = lengths[..lengths.size.round_down(2)]
  if @width <= longest_waiting {
    add_short_lengths(pairs, edit @waiting)
  } else {
    add_lengths(pairs, edit @waiting)
  }

  @row_starts.push(@waiting.size)
  @height += 1
  @rows = proof_only(@rows + [lengths])
  proof { tiers_stay(@tiers, old @rows, lengths) }

  if @row_starts.size > rows_per_batch {
    sort_waiting(edit @waiting, edit @row_starts, edit @tiers, @rows)
  }
}

pub fn Loader.finish(take self) -> Runs {
  claim result.width == @width, result.rows == @rows

  sort_waiting(edit @waiting, edit @row_starts, edit @tiers, @rows)
  Runs { width: @width, height: @height, tiers: take @tiers, rows: @rows }
}

simd fn check_row(lengths: [u32], width: Side, row: Int) fails RowError {
  claim fails == (lengths.sum() != width)

  // The total can't overflow between one test and the next.
  var total = 0, done: Size = 0
  while done < lengths.size {
    end = min(done + 65_536, lengths.size)
    for i in done..end { total += lengths[i] }
    if total > width { fail :too_long(row) }
    done = end
  }

  if total < width { fail :too_short(row, width - total) }
}

// Each length has to fit, as it does if the whole row's does.
simd fn add_short_lengths(lengths: [u32], edit waiting: List<u16>) {
  claim (old waiting).is_prefix_of(waiting), waiting[old waiting.size..] == lengths

  for length in lengths { waiting.push(u16(length)) }
}

fn add_lengths(lengths: [u32], edit waiting: List<u16>) {
  spec first = old waiting.size
  claim (old waiting).is_prefix_of(waiting), is_spread(waiting[first..], lengths, 0)

  for i, length in lengths {
    invariant (old waiting).is_prefix_of(waiting), is_spread(waiting[first..], lengths[..i], 0)

    var rest = length
    while rest > longest_waiting {
      invariant is_spread(waiting[first..], lengths[..i], length - rest)

      waiting.extend([u16(longest_waiting), 0])
      rest -= longest_waiting
    }

    waiting.push(u16(rest))
  }
}

// Adds the tiers of the rows that are waiting, and leaves none waiting.
fn sort_waiting(
  edit waiting: List<u16>,
  edit row_starts: List<Size>,
  edit tiers: List<Tier>,
  given: ProofOnly<Rows>,
) {
  proved require are_stored(tiers, given),
    are_waiting(waiting, row_starts, given, block_side * tiers.size)
  proved require block_side * tiers.size + row_starts.size - 1 == given.size, given.size <= max_side
  claim are_stored(tiers, given), tiers.size == given.size.ceil_div(block_side)
  claim waiting.size == 0, row_starts == [old row_starts[0]]

  done = tiers.size
  more = parallel.filled_by((row_starts.size - 1).ceil_div(block_side), i => {
    sort_nth_tier(waiting, row_starts, i, given, done)
  })

  tiers.append(more)
  waiting.clear()
  row_starts.truncate(1)
}

fn sort_nth_tier(
  waiting: [u16],
  row_starts: [Size],
  number: Size,
  given: ProofOnly<Rows>,
  done: Size,
) -> Tier {
  spec top = block_side * done
  proved require are_waiting(waiting, row_starts, given, top), block_side * number < row_starts.size
  proved require top + row_starts.size - 1 == given.size, given.size <= max_side
  claim result.stores(given, block_side * (done + number))

  own = row_starts[number * block_side..].first_items(block_side + 1)
  sort_tier(waiting, own, given, proof_only(block_side * (done + number)))
}

// A tier's runs, cut at the sides of the strips, and still in the order of the page's rows.
type Draft {
  starts: List<u8>,
  lengths: List<u8>,
  count: Size = 0,
  blocks: List<Block> = [],
  block_numbers: List<u32>,  // For each strip, which of `blocks` it has, from 1, or else 0.
  strip_ends: List<u32>,     // For each strip, where its runs end in the last row that has any.
}

simd fn sort_tier(
  waiting: [u16],
  row_starts: [Size],
  given: ProofOnly<Rows>,
  top: ProofOnly<Int>,
) -> Tier {
  proved require are_waiting(waiting, row_starts, given, top)
  proved require row_starts.size == block_side + 1 or top + row_starts.size - 1 == given.size
  proved require row_starts.size <= block_side + 1
  claim result.stores(given, top)

  rows = List.filled_by(row_starts.size - 1, y => waiting[row_starts[y]..row_starts[y + 1]])
  prove every y, row in rows { stands_for(row, row_at(given, top + y)) }
  strips = rows.map(row => row.sum(length => Int(length)).ceil_div(block_side))
  widest = strips.max() else 0
  prove every y, row in rows { row.sum() <= block_side * strips[y] and strips[y] <= widest }
  prove every y in 0..block_side { ends_by(row_at(given, top + y), widest) } by {
    if y < rows.size { stand_in_ends(rows[y], row_at(given, top + y), widest) }
  }

  if widest == 0 { return Tier {} }

  // The side of each strip can cut one run in two, and runs that are kept have paper between them.
  room = min(rows.sum(row => row.size / 2) + strips.sum(), strips.sum() * block_side / 2) + padding
  var draft = Draft {
    starts: List.filled(room, u8(0)),
    lengths: List.filled(room, u8(0)),
    block_numbers: List.filled(widest, u32(0)),
    strip_ends: List.filled(widest, u32(0)),
  }

  var firsts = [Size(0); block_side]
  spec var bounds: List<List<Int>> = range_list(0, block_side).map(_ => all_at(widest + 1, 0))
  for y, row in rows {
    invariant draft.has_rows(y, bounds, given, top) and draft.is_in_order()

    spec before = draft
    firsts[y] = draft.count
    cut = cut_runs(row, draft.count, edit draft.starts, edit draft.lengths, edit draft.strip_ends)
    proof row_is_cut(
      row,
      row_at(given, top + y),
      draft.starts,
      draft.lengths,
      draft.strip_ends,
      draft.count,
      cut,
    )
    prove every strip in 0..widest { draft.count_at(strip, y) == 0 }

    draft.count_runs(y, strips[y], cut)

    proof draft_gains_row(before, draft, y, bounds, cut, given, top)
    spec bounds = bounds.with_item_at(y, cut)
  }

  if draft.count == 0 {
    proof empty_draft_is_blank(draft, bounds, given, top)
    return Tier {}
  }

  draft.gather(edit firsts, proof_only(bounds), given, top)
}

// Writes a row's runs of ink from `first` on, and notes where each strip's end. For proofs, it
// returns where each strip's runs start, and then where the last one's end.
fn cut_runs(
  row: [u16],
  first: Size,
  edit starts: [u8],
  edit lengths: [u8],
  edit strip_ends: [u32],
) -> ProofOnly<List<Int>> {
  require starts.size == lengths.size, starts.size < 1 << 32
  proved require row.size % 2 == 0, first <= starts.size, every end in strip_ends { end <= first }
  claim is_cut(row, row.sum(), starts, lengths, strip_ends, first, result)
  claim every i in 0..first { starts[i] == old starts[i] and lengths[i] == old lengths[i] }

  var count: Size = first, column: Size = 0
  spec var bounds = all_at(strip_ends.size + 1, first)
  for i in 0..row.size / 2 {
    invariant column == row[..2 * i].sum()
    invariant is_cut(row, column, starts, lengths, strip_ends, first, bounds)
    invariant bounds.size == strip_ends.size + 1 and count == bounds[strip_ends.size]
    invariant first <= count
    invariant every j in 0..first { starts[j] == old starts[j] and lengths[j] == old lengths[j] }

    (paper, ink) = (row[2 * i], row[2 * i + 1])
    var start = column + paper
    proof {
      paper_then_ink(row, i, column)
      skip_paper(row, column, start, starts, lengths, strip_ends, first, bounds)
    }

    column = start + ink
    if paper > 0 and ink > 0 and start % block_side + ink <= block_side {
      spec (had_starts, had_lengths, had_ends) = (starts, lengths, strip_ends)
      (starts[count], lengths[count]) = (u8(start % block_side), u8(ink))
      count += 1
      strip_ends[start / block_side] = u32(count)
      proof push_run(
        row, start, ink, had_starts, had_lengths, had_ends, first, bounds, starts, lengths,
        strip_ends,
      )
      spec bounds = raised(bounds, start / block_side, count)
      continue
    }

    while start < column {
      // The row is cut as far as `start`, and what's left of this length is ink.
      invariant is_cut(row, start, starts, lengths, strip_ends, first, bounds)
      invariant every x in start..column { row_ink(row, x) == 1 }
      invariant bounds.size == strip_ends.size + 1 and count == bounds[strip_ends.size]

      (strip, from) = (start / block_side, u8(start % block_side))
      length = u8(min(column - start, block_side - from))
      spec (had_starts, had_lengths, had_ends) = (starts, lengths, strip_ends)

      // Runs of ink that only a 0 divides are joined, so a picture is always stored in one way.
      if strip_ends[strip] > first and starts[count - 1] + lengths[count - 1] == from {
        lengths[count - 1] += length
        proof join_run(row, start, length, starts, had_lengths, strip_ends, first, bounds, lengths)
      } else {
        (starts[count], lengths[count]) = (from, length)
        count += 1
        strip_ends[strip] = u32(count)
        proof push_run(
          row, start, length, had_starts, had_lengths, had_ends, first, bounds, starts, lengths,
          strip_ends,
        )
        spec bounds = raised(bounds, strip, count)
      }

      start += length
    }
  }

  proof_only(bounds)
}

// Enters the runs that were just cut in the index, for the strips that their row reaches.
fn Draft.count_runs(edit self, row: Int, strips: Size, bounds: ProofOnly<List<Int>>) {
  spec widest = old @block_numbers.size
  proved require @is_numbered(), 0 <= row < block_side, strips <= widest, @strip_ends.size == widest
  proved require are_bounds(bounds, @strip_ends, @count, block_side * strips)
  proved require every strip in 0..widest { @count_at(strip, row) == 0 }
  claim @is_numbered(), @block_numbers.size == widest, @count == bounds[widest]
  claim @starts == old @starts, @lengths == old @lengths, @strip_ends == old @strip_ends
  claim every strip in 0..widest {
    every y in 0..block_side {
      @count_at(strip, y)
        == if y == row { bounds[strip + 1] - bounds[strip] } else { (old self).count_at(strip, y) }
    }
  }

  var count = @count
  for strip in 0..strips {
    invariant @is_numbered(), @block_numbers.size == widest, count == bounds[strip]
    invariant every each in 0..widest {
      every y in 0..block_side {
        @count_at(each, y)
          == if y == row and each < strip {
            bounds[each + 1] - bounds[each]
          } else {
            (old self).count_at(each, y)
          }
      }
    }

    end = max(Size(@strip_ends[strip]), count)
    if @block_numbers[strip] == 0 {
      if end == count { continue }
      @blocks.push(Block { strip: u32(strip), first: 0, counts: [0; block_side] })
      @block_numbers[strip] = u32(@blocks.size)
    }

    @blocks[@block_numbers[strip] - 1].counts[row] = u8(end - count)

    count = end
  }

  @count = count
}

// Puts the runs in the order of their blocks. `next` says where each row's first run is.
simd fn Draft.gather(
  self,
  edit next: [Size; block_side],
  bounds: ProofOnly<List<List<Int>>>,
  given: ProofOnly<Rows>,
  top: ProofOnly<Int>,
) -> Tier {
  spec widest = @block_numbers.size
  proved require @has_rows(block_side, bounds, given, top),
    @is_numbered(),
    bounds.size == block_side
  proved require every y, each in bounds { each.size == widest + 1 and next[y] == each[0] }
  proved require every y in 0..block_side { ends_by(row_at(given, top + y), widest) }
  claim result.stores(given, top)

  var starts = List.filled(@count + padding, u8(0)), lengths = List.filled(@count + padding, u8(0))
  var blocks = List<Block>(), done: Size = 0
  blocks.reserve_exact(@blocks.size)
  for strip, number in @block_numbers {
    invariant every y in 0..block_side { next[y] == bounds[y][strip] }

    // The blocks so far have all their runs before `done`, where nothing is written again.
    invariant are_gathered(blocks, starts, lengths, done, given, top), @are_listed(blocks, strip)

    if number == 0 { continue }
    block = @blocks[number - 1]
    spec (had_blocks, had_starts, had_lengths, first) = (blocks, starts, lengths, done)
    blocks.push(Block { ..block, first: u32(done) })
    @gather_block(
      block,
      edit next,
      edit done,
      edit starts,
      edit lengths,
      proof_only(strip),
      given,
      top,
    )
    proof {
      gathered_blocks_stay(had_blocks, had_starts, had_lengths, first, starts, lengths, given, top)
    }
  }

  spec (had_starts, had_lengths) = (starts, lengths)
  starts[done..].fill(0)
  lengths[done..].fill(0)
  proof gathered_blocks_stay(blocks, had_starts, had_lengths, done, starts, lengths, given, top)
  tier = Tier { strips: blocks.map(block => block.strip), blocks, starts, lengths }
  proof gathered_tier_stores(self, tier, bounds, given, top)
  tier
}

// Copies a block's runs to `done` and on, a row at a time.
inline fn Draft.gather_block(
  self,
  block: Block,
  edit next: [Size; block_side],
  edit done: Size,
  edit starts: [u8],
  edit lengths: [u8],
  strip: ProofOnly<Int>,
  given: ProofOnly<Rows>,
  top: ProofOnly<Int>,
) {
  spec first = old done
  spec firsts = old next
  proved require starts.size == lengths.size,
    done <= starts.size,
    done < 1 << 32,
    strip == block.strip
  proved require every y in 0..block_side {
    spells(@starts, @lengths, next[y], next[y] + block.counts[y], row_at(given, top + y), strip)
  }

  claim Block { ..block, first: u32(first) }.stores(starts, lengths, given, top)
  claim done == first + runs_above(block.counts, block_side), done <= starts.size
  claim every y in 0..block_side { next[y] == firsts[y] + block.counts[y] }
  claim every i in 0..first { starts[i] == old starts[i] and lengths[i] == old lengths[i] }

  for row in 0..block_side {
    invariant done == first + runs_above(block.counts, row), done <= starts.size

    invariant has_rows_above(block, first, row, starts, lengths, given, top)

    spec (had_starts, had_lengths) = (starts, lengths)
    (from, count) = (next[row], block.counts[row])
    @copy_runs(from, count, done, edit starts, edit lengths)
    proof {
      rows_above_stay(block, first, row, had_starts, had_lengths, starts, lengths, given, top)
    }

    next[row] += count
    done += count
  }
}

inline fn Draft.copy_runs(
  self,
  from: Size,
  count: u8,
  to: Size,
  edit starts: [u8],
  edit lengths: [u8],
) {
  claim is_copy(@starts, @lengths, from, from + count, starts, lengths, to)
  claim every i in 0..to { starts[i] == old starts[i] and lengths[i] == old lengths[i] }

  // It's quicker to copy too many, which the next row then overwrites.
  starts[to..][..padding].copy_from(@starts[from..][..padding])
  lengths[to..][..padding].copy_from(@lengths[from..][..padding])
  if count > padding {
    starts[to..][..count].copy_from(@starts[from..][..count])
    lengths[to..][..count].copy_from(@lengths[from..][..count])
  }
}
