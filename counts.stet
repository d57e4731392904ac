// The counts of a patch's pixels that screens and leaders are recognized by.

import ./patch { Patch, Square, count_differences, patch_side }
import ./shifts { Shift }

// Returns how many pixels would be ink, with paper a shift away, if the ink were scattered at
// random. It's the yardstick for the other counts, which makes them fair to both light and dark
// areas.
pub fn chance(ink: Int, side: Int) -> Int { ink * (side * side - ink) / (side * side) }

pub inline fn count_transitions(patch: Patch) -> Int {
  patch.differences(Shift { x: 1, y: 0 }) + patch.differences(Shift { x: 0, y: 1 })
}

// Says whether there are enough transitions, across and down, for dots that are `pitch` apart.
// Round dots score 11 or more on this scale, and shapes that are larger than the pitch score less.
pub fn is_dense(transitions: Int, pitch: Int, by_chance: Int) -> Bool {
  by_chance > 0 and transitions * pitch >= 7 * by_chance
}

// Returns the pixels that differ from the ones a shift away.
pub inline fn changes(patch: Patch, shift: Shift) -> Square {
  var rows = patch.square()
  for y in 0..patch_side { rows[y] ^= patch.row(y, shift) }
  rows
}

// Counts those for a shift, and for that shift turned.
pub fn mismatch(patch: Patch, shift: Shift) -> Int {
  patch.differences(shift) + patch.differences(shift.turned())
}

// Returns the pixels that differ from both the one a shift ahead and the one a shift behind. At a
// photograph's border, or an outline within it, a pixel still agrees with one of them.
pub inline fn strays(patch: Patch, shift: Shift) -> Square {
  var rows = patch.square()
  (ahead, behind) = (patch.square(shift), patch.square(Shift { x: -shift.x, y: -shift.y }))
  for y in 0..patch_side { rows[y] = (rows[y] ^ ahead[y]) & (rows[y] ^ behind[y]) }
  rows
}

pub simd fn count_strays(patch: Patch, shift: Shift) -> Int {
  count_differences(strays(patch, shift), [u64(0); patch_side])
}

// Counts them for a shift, and for that shift turned.
pub fn strays_both_ways(patch: Patch, shift: Shift) -> Int {
  count_strays(patch, shift) + count_strays(patch, shift.turned())
}
