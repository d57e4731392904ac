// Keeps tables with dot leaders from passing for photographs.
//
// A single patch can mislead either way. A photograph's stripes or border can look like leaders,
// and a column of words can fit a screen with no leaders in sight. So it takes two things to make a
// table: dots that mostly aren't square, and leaders in the same lines.

part of photos

// How many patches along its line a word may be from its leaders.
const longest_entry = 8

// A sliver of a table can look square, and may have two rows of tiles in each of three patches.
const square_by_luck = 3 * 2 * tiles_per_patch

// Says whether a piece is part of a table, going by what's around its start.
fn Survey.is_leader_table(self, runs: Runs, start: Start) -> Bool {
  var square = 0, all = 0
  for index, own in @piece_from(start, farthest: 1) {
    found = @patches[index]
    dots = (found.dots & own).count_ones()
    all += dots
    if screens.is_square(@sifted_patch(runs, found.spot)) { square += dots }
  }

  if 2 * square > all and square > square_by_luck { return false }
  Direction.all.any(direction => @has_leaders(runs, @patches[start.index].spot, direction))
}

// Says whether two patches in line with a spot have leaders. The lines on either side count too,
// since the table's edge may be all that's in its own.
fn Survey.has_leaders(self, runs: Runs, spot: Spot, direction: Direction) -> Bool {
  var count = 0
  for i in 0..=2 * longest_entry {
    along = if i % 2 == 0 { i / 2 } else { -(i + 1) / 2 }  // The nearest are the likeliest.
    for across in -1..=1 {
      (x, y) = direction.move(along, across)
      patch = @sifted_patch(runs, Spot { x: spot.x + x, y: spot.y + y })
      count += Int(leaders.are_in(patch, direction))
      if count == 2 { return true }
    }
  }

  false
}
