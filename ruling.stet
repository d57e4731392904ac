// Takes a table's rules out of a patch, so that the table is judged by what's between them.
//
// Rules repeat in two directions as a screen does. They're unbroken lines that are level or upright
// within 3 degrees, at least 12 pixels apart, and at most a quarter as thick as that.

import ./leaders { Direction }
import ./patch { Patch }
import ./screens { Pitch }

// A move of one pixel, across and down.
type Way = (Int, Int)

// A hairline that's 3 degrees askew is made of steps that are 19 pixels long.
const shortest_step = 16

// A patch's margin shows this much of any rule that reaches its square.
const shortest_rule = 24

const closest_rules = 12

// Anything thicker is a solid shape, and has no neighbor in the patch to repeat with.
const thickest_rule = 32

// One rule, such as a side of a photograph's frame, is never this long in a patch.
const longer_than_one = 160

// Neither rules nor figures have a shorter pitch, so anything finer is a tint or a photograph.
const finest_table = 9

// Returns a patch without its rules.
pub fn remove(patch: Patch) -> Patch { patch.minus(find(patch)) }

// Says whether a patch only seems to have a screen because of its rules.
pub fn explains_screen(patch: Patch, seeming_pitch: Pitch) -> Bool {
  if seeming_pitch < finest_table { return false }
  rules = find(patch)
  if rules.is_blank() { return false }
  rest = patch.minus(rules)
  pitch = screens.find_pitch(rest) else return true
  if leaders.are_plainly_in(rest) { return true }

  // Figures lose a little ink with the rules that they touch, which can tip a table that's nearly
  // regular. So between the rules of a table, only dots will do.
  is_table = [(0, 1), (1, 0)].any(side => edge_of(rules, side).all_ink() >= longer_than_one)
  is_table
    and pitch >= finest_table
    and not (screens.has_round_dots(rest) and screens.has_solid_dots(rest, pitch))
}

simd fn find(patch: Patch) -> Patch { find_along(patch, :level).plus(find_along(patch, :sideways)) }

// Returns the pixels of the rules that run one way. The names here are for level ones.
inline fn find_along(patch: Patch, direction: Direction) -> Patch {
  (along, down, up) = (direction.move(1, 0), direction.move(0, 1), direction.move(0, -1))
  steps = in_runs(patch, along, shortest_step)
  if steps.is_blank() { return steps }

  // A line that's askew runs straight for twice as far once it's a pixel thicker.
  long = in_runs(spread(steps, down, 2), along, shortest_rule)
  lines = steps.shared_with(spread(long, up, 2))
  rules = with_room(lines, down, up)
  if rules.is_blank() { return rules }

  // Dark dots join up into lines too, but those swell at every dot, and few of them have room. A
  // rule has a straight edge with paper beside it, except where figures and other rules touch it.
  // Large figures may touch it all the way along, but then they can't be taken for dots.
  may_be_touched = screens.is_intricate(patch, closest_rules)
  are_even = [up, down].any(side => {
    edge = edge_of(rules, side)
    straight = in_runs(edge, along, shortest_step / 2)
    clear = if may_be_touched { straight.all_ink() } else { straight.minus(patch).all_ink() }
    20 * clear >= 9 * edge.all_ink() and 3 * clear >= edge_of(lines, side).all_ink()
  })

  if are_even { rules } else { Patch.blank() }
}

// Returns the lines that are far enough from the next on both sides, for how thick they are.
inline fn with_room(lines: Patch, down: Way, up: Way) -> Patch {
  var rules = Patch.blank(), tops = lines.minus(moved(lines, down, 1))
  for thickness in 1..=thickest_rule {
    if tops.is_blank() { break }

    // Rounding, or a figure that touches it, can add a pixel to a rule and take one from its room.
    room = max(3 * thickness - 4, closest_rules - 1 - thickness)
    crowded_above = moved(spread(lines, down, room), down, 1)
    crowded_below = moved(spread(lines, up, room), up, thickness)
    rules = rules.plus(spread(tops.minus(crowded_above.plus(crowded_below)), down, thickness))
    tops = tops.shared_with(moved(lines, up, thickness))

    // From here on a line only needs more room.
    if room == 3 * thickness - 4 { tops = tops.minus(crowded_above) }
  }

  rules
}

// Returns the pixels that are next to some lines, on one side.
inline fn edge_of(lines: Patch, side: Way) -> Patch { moved(lines, side, 1).minus(lines) }

inline fn moved(patch: Patch, way: Way, distance: Int) -> Patch {
  patch.moved(way.0 * distance, way.1 * distance)
}

// Draws each pixel of ink out into a run of some length.
inline fn spread(patch: Patch, way: Way, length: Int) -> Patch {
  var drawn = patch, done = 1
  while done < length {
    decreases length - done

    more = min(done, length - done)
    drawn = drawn.plus(moved(drawn, way, more))
    done += more
  }

  drawn
}

// Returns the ink that's in runs of at least some length.
inline fn in_runs(patch: Patch, way: Way, length: Int) -> Patch {
  var starts = patch, done = 1
  while done < length {
    decreases length - done

    more = min(done, length - done)
    starts = starts.shared_with(moved(starts, way, -more))
    done += more
  }

  spread(starts, way, length)
}
