// Judges the shape, tone and layout of a patch's marks, which tell a photograph's dots from print
// that repeats as well as they do.

part of screens

// Says whether at least half of a patch is neither very dark nor very pale.
pub simd fn has_middle_tones(patch: Patch) -> Bool {
  (ink, area) = (count_by_tile(patch.square()), tile_side * tile_side)
  2 * tiles_where(i => area / 8 <= ink[i] <= 7 * area / 8).count_ones() >= tile_count
}

// Says whether most of a patch's transitions are at specks or lines that are one pixel thick. The
// scan may have lost any number of others like them, so their spacing says little.
pub fn has_hairlines(patch: Patch) -> Bool {
  3 * strays_both_ways(patch, Shift { x: 1, y: 0 }) >= count_transitions(patch)
}

// Says whether a patch has about as many transitions across as down. Dots do, and stems don't.
pub fn has_round_dots(patch: Patch) -> Bool {
  (across, down) =
    (patch.differences(Shift { x: 1, y: 0 }), patch.differences(Shift { x: 0, y: 1 }))
  4 * min(across, down) >= 3 * max(across, down)
}

// Says whether a patch's marks are solid dots. Figures have a much longer outline for their ink.
pub fn has_solid_dots(patch: Patch, pitch: Pitch) -> Bool {
  find_next_dot(patch, pitch) is some(next) and are_solid(patch, next, pitch)
}

// Says the same, for marks that are at least some distance apart.
fn are_solid(patch: Patch, next: Shift, distance: Int) -> Bool {
  // Stems have a short outline too, but they only come and go in one direction.
  for way in [next, next.turned()] {
    if count_strays(patch, way) >= count_strays(patch, way.to_side(:away_from_zero)) {
      return false
    }
  }

  // The next stroke of a figure can pass for the next dot, but it's nearer than that distance.
  cell_area = max(next.x * next.x + next.y * next.y, distance.pow(2))

  // Circles score 81 on this scale, and squares 93.
  outline_of(patch).pow(2) * cell_area <= 112 * patch.ink() * patch.inked_area()
}

// Says whether a patch has far too long an outline for dots or holes that are so far apart.
pub fn is_intricate(patch: Patch, spacing: Int) -> Bool {
  // The hairlines between very dark square dots would score high by their own area.
  (ink, area) = (patch.ink(), patch.inked_area())
  (outline_of(patch) * spacing).pow(2) > 250 * min(ink, max(area - ink, area / 4)) * area
}

// Diagonal transitions make this fair to every angle.
fn outline_of(patch: Patch) -> Int {
  count_transitions(patch) + 5 * mismatch(patch, Shift { x: 1, y: 1 }) / 7
}

// Dots that are this close both ways can be lost between pixels, so the nearest may not repeat.
const finest_square = 8

// Says whether a patch's dots are about as far apart in one direction as in the other, as a
// photograph's are, whatever its tones. Leaders and letters aren't.
pub fn is_square(patch: Patch) -> Bool {
  // This only just reaches the next dot or stem in a line, and the next line is half as far again.
  along = first_repeat(patch)
  farthest = max(along + max(2, along / 5), finest_square)
  for (shift, distance) in shortest_first {
    if distance > farthest { break }
    if lands_on_dots(patch, shift) and lands_on_dots(patch, shift.turned()) { return true }
  }

  false
}

// Says whether a shift matches clearly better than half of it does. Stems can do that on both
// diagonals, so it also has to beat the shift to the middle of four dots.
fn lands_on_dots(patch: Patch, shift: Shift) -> Bool {
  differences = patch.differences(shift)
  3 * differences < 2 * patch.differences(shift.to_side(:toward_zero))
    and differences < patch.differences(shift.to_middle(:toward_zero))
}
