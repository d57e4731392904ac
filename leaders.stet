// Recognizes a table's leaders, which are rows of separate dots, with the rows much farther apart
// than the dots in a row.
//
// They can pass for a screen, since a few dots along a row may be as far as the next row is. But a
// shift of one dot takes them onto themselves along the rows, and onto paper across the rows.

import ./counts { chance, count_strays, count_transitions }
import ./patch { Patch, patch_side }
import ./screens
import ./shifts { Shift, max_shift }

// Which way a table's rows run. Strays forgive a pixel's drift, which covers a little skew.
pub type Direction = level | sideways

// Leaders' rows are at least 12 pixels apart. This leaves room for skew and rounding.
const too_close = 10

// Returns the x and y of a move along the rows and across them.
pub fn Direction.move(self, along: Int, across: Int) -> (Int, Int) {
  if self is :level { (along, across) } else { (across, along) }
}

fn Direction.shift(self, along: Int, across: Int) -> Shift {
  (x, y) = @move(along, across)
  Shift { x, y }
}

// Says whether most of a patch's ink is leaders. Stripes in a photograph can look the same.
pub fn are_in(patch: Patch, direction: Direction) -> Bool {
  by_chance = chance(patch.ink(), patch_side)
  if by_chance == 0 { return false }

  // Specks and ragged edges account for this many pixels.
  slack = count_transitions(patch) / 16
  for spacing in 2..max_shift {
    // Dots match much better at their spacing than at half of it, and unbroken lines don't.
    limit = 2 * count_strays(patch, direction.shift(spacing, 0)) + slack
    if count_strays(patch, direction.shift(spacing / 2, 0)) <= limit { continue }

    // Strays are few near the true spacing too.
    differences = patch.differences(direction.shift(spacing, 0))
    if [-1, 1].any(off => patch.differences(direction.shift(spacing + off, 0)) < differences) {
      continue
    }

    if is_bare_across(patch, direction, spacing, max(limit, by_chance / 3)) {
      return not are_rows_close(patch, direction, spacing, differences + slack)
    }
  }

  false
}

// Says whether there are more than a few strays at the dots' spacing across the rows. Dots needn't
// line up from row to row, so every place along the row is tried.
fn is_bare_across(patch: Patch, direction: Direction, spacing: Int, few: Int) -> Bool {
  for along in -spacing..=spacing {
    if count_strays(patch, direction.shift(along, spacing)) <= few { return false }
  }

  true
}

// Says whether the rows repeat too soon for leaders, with just a few differences.
fn are_rows_close(patch: Patch, direction: Direction, spacing: Int, few: Int) -> Bool {
  for across in spacing + 1..=too_close {
    for along in -spacing / 2..=spacing / 2 {
      if patch.differences(direction.shift(along, across)) <= few { return true }
    }
  }

  false
}

// Says whether a patch has leaders, and not just a photograph's stripes.
pub fn are_plainly_in(patch: Patch) -> Bool {
  Direction.all.any(direction => are_in(patch, direction)) and not screens.is_square(patch)
}
