// Measures how far apart a patch's dots are. No one way suits every patch, so there are five:
//
// - `find_pitch` says whether there's a screen at all, so start with it. Its answer is short for
//   large dots, and can skip a dot if they're tiny or an outline crosses the patch.
// - `find_middle_pitch` looks at just the middle, for a patch that may be across two screens.
// - `find_next_dot` takes a pitch, and gives the shift to the nearest dot, direction and all. Use
//   it to judge a dot's shape, or `spacing_of` for a width to smooth by.
// - `twice_spacing` errs on the low side. Use it where too long does harm, as in choosing a gap.
// - `first_repeat` looks only one way at a time, so it alone can measure leaders and stems.

part of screens

// Returns the pitch of the screen that a patch is printed with, if there is one. That's the length
// of the shortest shift that it repeats at.
pub simd fn find_pitch(patch: Patch) -> Pitch? {
  // A few specks on clean paper would repeat by luck.
  by_chance = chance(patch.ink(), patch_side)
  if by_chance < 2 * patch_side { return none }

  transitions = count_transitions(patch)
  if not is_dense(transitions, max_shift, by_chance) { return none }

  match try_shifts(patch, transitions, by_chance) {
    :repeats(pitch) => pitch
    :misses(nearest) => find_striped_pitch(patch, nearest, by_chance)
  }
}

// Either the length of the shortest shift that a patch repeats at, or the shifts that came near.
type Trial = repeats(Pitch) | misses(List<Shift>)

inline fn try_shifts(patch: Patch, transitions: Int, by_chance: Int) -> Trial {
  square = patch.square()
  var shortest = max_shift + 1, rows = [u64(0); patch_side + max_shift], near_misses = List<Shift>()
  for x in 1..=max_shift {
    if x >= shortest { break }

    // The shifts that go equally far across share their rows.
    for y in 0..rows.size { rows[y] = patch.row(y, Shift { x, y: 0 }) }
    for y in 0..=max_shift {
      distance = lengths[x][y]
      if distance >= shortest { break }
      if not is_dense(transitions, distance, by_chance) { continue }

      limit = near_miss_limit(distance, by_chance)
      along = count_differences(square, rows[y..])
      if along >= limit { continue }

      // Unrelated squares differ in twice `by_chance` pixels, so a repeat has under half of that.
      differences = max(along, count_differences(square, patch.square(Shift { x, y }.turned())))
      if differences < by_chance {
        shortest = distance
      } else if differences < limit {
        near_misses.push(Shift { x, y })
      }
    }
  }

  if shortest <= max_shift { :repeats(u8(shortest)) } else { :misses(near_misses) }
}

// Returns the pitch of the square in the middle of a patch, if it's within a limit. A patch that's
// across two screens may only repeat at a longer shift, which suits them both.
pub simd fn find_middle_pitch(patch: Patch, limit: Int) -> Pitch? {
  by_chance = chance(count_middle(patch.square()), patch_side / 2)
  transitions =
    middle_changes(patch, Shift { x: 1, y: 0 }) + middle_changes(patch, Shift { x: 0, y: 1 })
  for (shift, distance) in shortest_first {
    if distance > limit { break }
    if is_dense(transitions, distance, by_chance)
        and middle_changes(patch, shift) < by_chance
        and middle_changes(patch, shift.turned()) < by_chance {
      return u8(distance)
    }
  }

  none
}

inline fn count_middle(square: Square) -> Int {
  var count = 0
  for y in patch_side / 4..3 * patch_side / 4 {
    count += u32.wrap(square[y] >> (patch_side / 4)).count_ones()
  }

  count
}

inline fn middle_changes(patch: Patch, shift: Shift) -> Int { count_middle(changes(patch, shift)) }

// A shorter shift can't be told from the ragged edge of a dot.
const nearest_dots = 3

// Returns the shift from one of a patch's dots to the next. It goes by strays, which an outline
// doesn't add to, and which are fewer at that shift even if the scan has lost most of the dots.
fn find_next_dot(patch: Patch, pitch: Pitch) -> Shift? {
  // Ragged edges and borders make a few strays come and go, but far fewer than the dots do.
  off_dots = strays_both_ways(patch, Shift { x: Int(pitch) / 2, y: 0 })
  slack = max(off_dots / 4, count_transitions(patch) / 10)
  shifts = shortest_first.filter(entry => nearest_dots <= entry.1 <= pitch)
  (_, rough) = try shifts.first_where(((shift, _)) => {
    on_dots = strays_both_ways(patch, shift) + slack
    [shift.to_side(:away_from_zero), shift.to_middle(:away_from_zero)].all(
      off => on_dots < strays_both_ways(patch, off)
    )
  })

  // That one only just reaches the next dot. A diagonal may match better, but has a dot at its
  // middle.
  nearby = shortest_first.filter(entry => rough <= entry.1 <= 3 * rough / 2)
  best = try nearby.min_by(((shift, _)) => {
    mismatch(patch, shift)
      + strays_both_ways(patch, shift)
      - strays_both_ways(patch, shift.to_middle(:away_from_zero))
  })

  best.0
}

// Returns a patch's pitch, or the spacing of its dots if the pitch has clearly skipped some. Tiny
// dots fall between pixels, so they may only repeat well at a shift of several.
pub fn spacing_of(patch: Patch, pitch: Pitch) -> Spacing {
  spacing_by(find_next_dot(patch, pitch), pitch)
}

fn spacing_by(next_dot: Shift?, pitch: Pitch) -> Spacing {
  if next_dot is some(next) and 4 * next.length() <= 3 * pitch { u8(next.length()) } else { pitch }
}

// Returns twice the spacing of a patch's dots, erring on the low side.
pub fn twice_spacing(patch: Patch) -> Int? {
  // A shift that takes dots onto dots matches better than half of it does, whatever the tones are.
  (_, rough) = try shortest_first.first_where(((shift, _)) => {
    4 * mismatch(patch, shift) < 3 * mismatch(patch, shift.to_side(:toward_zero))
  })

  // That one only just reaches the nearest dot. The next dot is over a third further away.
  shifts = shortest_first.filter(entry => rough <= entry.1 <= 4 * rough / 3)
  (best, _) = try shifts.min_by(entry => mismatch(patch, entry.0))

  // A shift is in whole pixels, so it may be most of one too long.
  (4 * (best.x * best.x + best.y * best.y)).isqrt() - 2
}

// Returns the shortest shift, straight across or down, that matches better than half of it does.
fn first_repeat(patch: Patch) -> Int {
  for distance in 2..max_shift {
    for shift in [Shift { x: distance, y: 0 }, Shift { x: 0, y: distance }] {
      if 4 * patch.differences(shift) < 3 * patch.differences(shift.to_side(:toward_zero)) {
        return distance
      }
    }
  }

  max_shift
}
