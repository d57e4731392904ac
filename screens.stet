// Recognizes the screen of dots that a photograph is printed with, by its dense, regular
// transitions.
//
// Regular means that the area looks the same after a shift, and after that shift turned through a
// right angle, which holds for a screen at any angle. Evenly spaced runs along a row aren't enough:
// the stems of "minimum" have them, and a screen at 15 degrees doesn't.

part stripes

import ./counts {
  chance, changes, count_strays, count_transitions, is_dense, mismatch, strays, strays_both_ways,
}
import ./patch { Patch, Square, count_differences, patch_side }
import ./shifts { Shift, lengths, max_shift, shortest_first }
import ./tiles { Tiles, count_by_tile, tile_count, tile_side, tiles_where }

// The length of the shortest shift that a screen repeats at, in whole pixels. It's used to find and
// follow the screen. It may skip a dot, so it can be longer than the spacing.
pub type Pitch = u8 where 1 <= it <= max_shift

// The distance from one of a photograph's dots to the next, which is what it's smoothed by.
pub type Spacing = u8 where 1 <= it <= max_spacing

// Coarser dots couldn't be found, since no shift would reach from one to the next.
pub const max_spacing = max_shift

pub data Screen {
  pitch: Pitch,
  spacing: Spacing,
  step: Shift,  // This takes it onto itself, and is longer than small print's strokes are thick.
  next_dot: Shift?,  // This shorter shift is for stripes. Only a screen of solid dots has one.
}

// How a patch's tiles look beside a screen. Those that are in none of these are blank.
pub data Textures {
  dots: Tiles,
  quiet: Tiles,  // They have few transitions, and nothing that the screen wouldn't explain.
  other: Tiles,  // They don't repeat as the screen does, so they may be text.
}

const shortest_step = 10

// Returns the pitch of the screen that a patch is printed with, if there is one. That's the length
// of the shortest shift that it repeats at.
pub simd fn find_pitch(patch: Patch) -> Pitch? {
  // A few specks on clean paper would repeat by luck.
  by_chance = chance(patch.ink(), patch_side)
  if by_chance < 2 * patch_side { return none }

  transitions = count_transitions(patch)
  if not is_dense(transitions, max_shift, by_chance) { return none }

  match try_shifts(patch, transitions, by_chance) {
    :repeats(pitch) => pitch
    :misses(nearest) => find_striped_pitch(patch, nearest, by_chance)
  }
}

// Either the length of the shortest shift that a patch repeats at, or the shifts that came near.
type Trial = repeats(Pitch) | misses(List<Shift>)

inline fn try_shifts(patch: Patch, transitions: Int, by_chance: Int) -> Trial {
  square = patch.square()
  var shortest = max_shift + 1, rows = [u64(0); patch_side + max_shift], near_misses = List<Shift>()
  for x in 1..=max_shift {
    if x >= shortest { break }

    // The shifts that go equally far across share their rows.
    for y in 0..rows.size { rows[y] = patch.row(y, Shift { x, y: 0 }) }
    for y in 0..=max_shift {
      distance = lengths[x][y]
      if distance >= shortest { break }
      if not is_dense(transitions, distance, by_chance) { continue }

      limit = near_miss_limit(distance, by_chance)
      along = count_differences(square, rows[y..])
      if along >= limit { continue }

      // Unrelated squares differ in twice `by_chance` pixels, so a repeat has under half of that.
      differences = max(along, count_differences(square, patch.square(Shift { x, y }.turned())))
      if differences < by_chance {
        shortest = distance
      } else if differences < limit {
        near_misses.push(Shift { x, y })
      }
    }
  }

  if shortest <= max_shift { :repeats(u8(shortest)) } else { :misses(near_misses) }
}

// Returns the pitch of the square in the middle of a patch, if it's within a limit. A patch that's
// across two screens may only repeat at a longer shift, which suits them both.
pub simd fn find_middle_pitch(patch: Patch, limit: Int) -> Pitch? {
  by_chance = chance(count_middle(patch.square()), patch_side / 2)
  transitions =
    middle_changes(patch, Shift { x: 1, y: 0 }) + middle_changes(patch, Shift { x: 0, y: 1 })
  for (shift, distance) in shortest_first {
    if distance > limit { break }
    if is_dense(transitions, distance, by_chance)
        and middle_changes(patch, shift) < by_chance
        and middle_changes(patch, shift.turned()) < by_chance {
      return u8(distance)
    }
  }

  none
}

inline fn count_middle(square: Square) -> Int {
  var count = 0
  for y in patch_side / 4..3 * patch_side / 4 {
    count += u32.wrap(square[y] >> (patch_side / 4)).count_ones()
  }

  count
}

inline fn middle_changes(patch: Patch, shift: Shift) -> Int { count_middle(changes(patch, shift)) }

// A shorter shift can't be told from the ragged edge of a dot.
const nearest_dots = 3

// Returns the shift from one of a patch's dots to the next. It goes by strays, which an outline
// doesn't add to, and which are fewer at that shift even if the scan has lost most of the dots.
fn find_next_dot(patch: Patch, pitch: Pitch) -> Shift? {
  // Ragged edges and borders make a few strays come and go, but far fewer than the dots do.
  off_dots = strays_both_ways(patch, Shift { x: Int(pitch) / 2, y: 0 })
  slack = max(off_dots / 4, count_transitions(patch) / 10)
  shifts = shortest_first.filter(entry => nearest_dots <= entry.1 <= pitch)
  (_, rough) = try shifts.first_where(((shift, _)) => {
    on_dots = strays_both_ways(patch, shift) + slack
    [shift.to_side(:away_from_zero), shift.to_middle(:away_from_zero)].all(
      off => on_dots < strays_both_ways(patch, off)
    )
  })

  // That one only just reaches the next dot. A diagonal may match better, but has a dot at its
  // middle.
  nearby = shortest_first.filter(entry => rough <= entry.1 <= 3 * rough / 2)
  best = try nearby.min_by(((shift, _)) => {
    mismatch(patch, shift)
      + strays_both_ways(patch, shift)
      - strays_both_ways(patch, shift.to_middle(:away_from_zero))
  })

  best.0
}

// Returns a patch's pitch, or the spacing of its dots if the pitch has clearly skipped some. Tiny
// dots fall between pixels, so they may only repeat well at a shift of several.
pub fn spacing_of(patch: Patch, pitch: Pitch) -> Spacing {
  spacing_by(find_next_dot(patch, pitch), pitch)
}

fn spacing_by(next_dot: Shift?, pitch: Pitch) -> Spacing {
  if next_dot is some(next) and 4 * next.length() <= 3 * pitch { u8(next.length()) } else { pitch }
}

// Says whether at least half of a patch is neither very dark nor very pale.
pub simd fn has_middle_tones(patch: Patch) -> Bool {
  (ink, area) = (count_by_tile(patch.square()), tile_side * tile_side)
  2 * tiles_where(i => area / 8 <= ink[i] <= 7 * area / 8).count_ones() >= tile_count
}

// Returns twice the spacing of a patch's dots, erring on the low side. The pitch won't do for this:
// it's short for large dots, and can skip a dot if they're tiny or an outline crosses the patch.
pub fn twice_spacing(patch: Patch) -> Int? {
  // A shift that takes dots onto dots matches better than half of it does, whatever the tones are.
  (_, rough) = try shortest_first.first_where(((shift, _)) => {
    4 * mismatch(patch, shift) < 3 * mismatch(patch, shift.to_side(:toward_zero))
  })

  // That one only just reaches the nearest dot. The next dot is over a third further away.
  shifts = shortest_first.filter(entry => rough <= entry.1 <= 4 * rough / 3)
  (best, _) = try shifts.min_by(entry => mismatch(patch, entry.0))

  // A shift is in whole pixels, so it may be most of one too long.
  (4 * (best.x * best.x + best.y * best.y)).isqrt() - 2
}

// Says whether most of a patch's transitions are at specks or lines that are one pixel thick. The
// scan may have lost any number of others like them, so their spacing says little.
pub fn has_hairlines(patch: Patch) -> Bool {
  3 * strays_both_ways(patch, Shift { x: 1, y: 0 }) >= count_transitions(patch)
}

// Says whether a patch has about as many transitions across as down. Dots do, and stems don't.
pub fn has_round_dots(patch: Patch) -> Bool {
  (across, down) =
    (patch.differences(Shift { x: 1, y: 0 }), patch.differences(Shift { x: 0, y: 1 }))
  4 * min(across, down) >= 3 * max(across, down)
}

// Says whether a patch's marks are solid dots. Figures have a much longer outline for their ink.
pub fn has_solid_dots(patch: Patch, pitch: Pitch) -> Bool {
  find_next_dot(patch, pitch) is some(next) and are_solid(patch, next, pitch)
}

fn are_solid(patch: Patch, next: Shift, pitch: Pitch) -> Bool {
  // Stems have a short outline too, but they only come and go in one direction.
  for way in [next, next.turned()] {
    if count_strays(patch, way) >= count_strays(patch, way.to_side(:away_from_zero)) {
      return false
    }
  }

  // The next stroke of a figure can pass for the next dot, but it's nearer than the pitch.
  cell_area = max(next.x * next.x + next.y * next.y, Int(pitch).pow(2))

  // Circles score 81 on this scale, and squares 93.
  outline_of(patch).pow(2) * cell_area <= 112 * patch.ink() * patch.inked_area()
}

// Says whether a patch has far too long an outline for dots or holes that are so far apart.
pub fn is_intricate(patch: Patch, spacing: Int) -> Bool {
  // The hairlines between very dark square dots would score high by their own area.
  (ink, area) = (patch.ink(), patch.inked_area())
  (outline_of(patch) * spacing).pow(2) > 250 * min(ink, max(area - ink, area / 4)) * area
}

// Diagonal transitions make this fair to every angle.
fn outline_of(patch: Patch) -> Int {
  count_transitions(patch) + 5 * mismatch(patch, Shift { x: 1, y: 1 }) / 7
}

// Dots that are this close both ways can be lost between pixels, so the nearest may not repeat.
const finest_square = 8

// Says whether a patch's dots are about as far apart in one direction as in the other, as a
// photograph's are, whatever its tones. Leaders and letters aren't.
pub fn is_square(patch: Patch) -> Bool {
  // This only just reaches the next dot or stem in a line, and the next line is half as far again.
  along = first_repeat(patch)
  farthest = max(along + max(2, along / 5), finest_square)
  for (shift, distance) in shortest_first {
    if distance > farthest { break }
    if lands_on_dots(patch, shift) and lands_on_dots(patch, shift.turned()) { return true }
  }

  false
}

// Returns the shortest shift, straight across or down, that matches better than half of it does.
fn first_repeat(patch: Patch) -> Int {
  for distance in 2..max_shift {
    for shift in [Shift { x: distance, y: 0 }, Shift { x: 0, y: distance }] {
      if 4 * patch.differences(shift) < 3 * patch.differences(shift.to_side(:toward_zero)) {
        return distance
      }
    }
  }

  max_shift
}

// Says whether a shift matches clearly better than half of it does. Stems can do that on both
// diagonals, so it also has to beat the shift to the middle of four dots.
fn lands_on_dots(patch: Patch, shift: Shift) -> Bool {
  differences = patch.differences(shift)
  3 * differences < 2 * patch.differences(shift.to_side(:toward_zero))
    and differences < patch.differences(shift.to_middle(:toward_zero))
}

// Measures a screen whose pitch was found in this patch.
pub fn Screen.of(patch: Patch, pitch: Pitch) -> Screen {
  steps = shortest_first.filter(entry => entry.1 >= max(shortest_step, Int(pitch)))
  by_chance = chance(patch.ink(), patch_side)
  best = steps.min_by(((step, _)) => {
    // A diagonal step can't check a triangle in each corner of a photograph, so it has a handicap.
    handicap = by_chance * step.x * step.y / (tile_side * tile_side)
    mismatch(patch, step) + handicap
  })

  (step, _) = best else panic("a pitch is never above the longest shift")
  next_dot = find_next_dot(patch, pitch)
  spacing = spacing_by(next_dot, pitch)
  is_solid = next_dot is some(next) and are_solid(patch, next, spacing)
  Screen { pitch, spacing, step, next_dot: if is_solid { next_dot } else { none } }
}

// Judges each of a patch's tiles by this screen.
pub simd fn Screen.textures(self, patch: Patch) -> Textures {
  ink = count_by_tile(patch.square())
  across = count_by_tile(changes(patch, Shift { x: 1, y: 0 }))
  down = count_by_tile(changes(patch, Shift { x: 0, y: 1 }))
  stray = count_by_tile(strays(patch, @step))
  turned_stray = count_by_tile(strays(patch, @step.turned()))

  // Text has about as many strays as chance would give it, in at least one direction.
  var other = tiles_where(i => 2 * max(stray[i], turned_stray[i]) > chance(ink[i], tile_side))
  if other != 0 and @next_dot is some(next) { other &= ~striped_tiles(patch, next, other) }
  fitting = tiles_where(i => ink[i] > 0) & ~other
  dense = tiles_where(i => is_dense(across[i] + down[i], @pitch, chance(ink[i], tile_side)))
  Textures { dots: fitting & dense, quiet: fitting & ~dense, other }
}

// Says whether all of a patch's tiles have ink that fits this screen.
pub fn Screen.fills(self, patch: Patch) -> Bool {
  found = @textures(patch)
  found.dots | found.quiet == u16.max_value()
}
