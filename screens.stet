// Recognizes the screen of dots that a photograph is printed with, by its dense, regular
// transitions.
//
// Regular means that the area looks the same after a shift, and after that shift turned through a
// right angle, which holds for a screen at any angle. Evenly spaced runs along a row aren't enough:
// the stems of "minimum" have them, and a screen at 15 degrees doesn't.
//
// This file judges a patch's tiles by a screen that's known. distances.stet measures how far apart
// the dots are, shapes.stet says what they look like, and stripes.stet allows for changes of tone.

part distances, shapes, stripes

import ./counts {
  chance, changes, count_strays, count_transitions, is_dense, mismatch, strays, strays_both_ways,
}
import ./patch { Patch, Square, count_differences, patch_side }
import ./shifts { Shift, lengths, max_shift, shortest_first }
import ./tiles { Tiles, count_by_tile, tile_count, tile_side, tiles_where }

// The length of the shortest shift that a screen repeats at, in whole pixels. It's used to find and
// follow the screen. It may skip a dot, so it can be longer than the spacing.
pub type Pitch = u8 where 1 <= it <= max_shift

// The distance from one of a photograph's dots to the next, which is what it's smoothed by.
pub type Spacing = u8 where 1 <= it <= max_spacing

// Coarser dots couldn't be found, since no shift would reach from one to the next.
pub const max_spacing = max_shift

pub data Screen {
  pitch: Pitch,
  spacing: Spacing,
  step: Shift,  // This takes it onto itself, and is longer than small print's strokes are thick.
  next_dot: Shift?,  // This shorter shift is for stripes. Only a screen of solid dots has one.
}

// How a patch's tiles look beside a screen. Those that are in none of these are blank.
pub data Textures {
  dots: Tiles,
  quiet: Tiles,  // They have few transitions, and nothing that the screen wouldn't explain.
  other: Tiles,  // They don't repeat as the screen does, so they may be text.
}

const shortest_step = 10

// Measures a screen whose pitch was found in this patch.
pub fn Screen.of(patch: Patch, pitch: Pitch) -> Screen {
  steps = shortest_first.filter(entry => entry.1 >= max(shortest_step, Int(pitch)))
  by_chance = chance(patch.ink(), patch_side)
  best = steps.min_by(((step, _)) => {
    // A diagonal step can't check a triangle in each corner of a photograph, so it has a handicap.
    handicap = by_chance * step.x * step.y / (tile_side * tile_side)
    mismatch(patch, step) + handicap
  })

  (step, _) = best else panic("a pitch is never above the longest shift")
  next_dot = find_next_dot(patch, pitch)
  spacing = spacing_by(next_dot, pitch)
  is_solid = next_dot is some(next) and are_solid(patch, next, spacing)
  Screen { pitch, spacing, step, next_dot: if is_solid { next_dot } else { none } }
}

// Judges each of a patch's tiles by this screen.
pub simd fn Screen.textures(self, patch: Patch) -> Textures {
  ink = count_by_tile(patch.square())
  across = count_by_tile(changes(patch, Shift { x: 1, y: 0 }))
  down = count_by_tile(changes(patch, Shift { x: 0, y: 1 }))
  stray = count_by_tile(strays(patch, @step))
  turned_stray = count_by_tile(strays(patch, @step.turned()))

  // Text has about as many strays as chance would give it, in at least one direction.
  var other = tiles_where(i => 2 * max(stray[i], turned_stray[i]) > chance(ink[i], tile_side))
  if other != 0 and @next_dot is some(next) { other &= ~striped_tiles(patch, next, other) }
  fitting = tiles_where(i => ink[i] > 0) & ~other
  dense = tiles_where(i => is_dense(across[i] + down[i], @pitch, chance(ink[i], tile_side)))
  Textures { dots: fitting & dense, quiet: fitting & ~dense, other }
}

// Says whether all of a patch's tiles have ink that fits this screen.
pub fn Screen.fills(self, patch: Patch) -> Bool {
  found = @textures(patch)
  found.dots | found.quiet == u16.max_value()
}
