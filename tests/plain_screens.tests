// A plain version of patch.stet, screens.stet, leaders.stet, gaps.stet and their helpers, which say
// why the rules are as they are. It tries one shift or one tile at a time, and shares no code with
// them.

import ./plain { Bitmap }

pub const patch_side = 64
pub const max_shift = 24

pub type Offset = Int where -max_shift <= it <= max_shift

pub data Shift { x: Offset, y: Offset }

const margin = 32
const row_count = patch_side + 2 * max_shift

pub type Patch { low: [u64; row_count], high: [u64; row_count] }

// These two count pixels from the corner of its margins.
pub fn Patch.of(is_ink: fn(Int, Int) -> Bool) -> Patch {
  var patch = Patch { low: [0; row_count], high: [0; row_count] }
  for y in 0..row_count {
    for x in 0..64 {
      patch.low[y] |= u64(Int(is_ink(x, y))) << x
      patch.high[y] |= u64(Int(is_ink(64 + x, y))) << x
    }
  }

  patch
}

pub fn Patch.has_ink(self, x: Int, y: Int) -> Bool {
  (if x < 64 { @low[y] >> x } else { @high[y] >> (x - 64) }) % 2 == 1
}

// It only has the ink that `is_shown`.
pub fn Patch.at(page: Bitmap, left: Int, top: Int, is_shown: fn(Int, Int) -> Bool) -> Patch {
  Patch.of((across, down) => {
    (x, y) = (left - margin + across, top - max_shift + down)
    0 <= x < page.width and 0 <= y < page.height and page.is_ink(x, y) and is_shown(x, y)
  })
}

pub fn Patch.row(self, y: Int, shift: Shift = Shift { x: 0, y: 0 }) -> u64 {
  at = y + max_shift + shift.y
  (@low[at] >> (margin + shift.x)) | (@high[at] <<% (margin - shift.x))
}

pub fn Patch.ink(self) -> Int {
  var count = 0
  for y in 0..patch_side { count += @row(y).count_ones() }
  count
}

pub fn Patch.differences(self, shift: Shift) -> Int {
  var count = 0
  for y in 0..patch_side { count += (@row(y) ^ @row(y, shift)).count_ones() }
  count
}

pub const tile_side = 16
pub const tiles_per_patch = patch_side / tile_side

pub type Pitch = u8 where 1 <= it <= max_shift

pub type Spacing = u8 where 1 <= it <= max_shift

pub data Screen { pitch: Pitch, spacing: Spacing, step: Shift, next_dot: Shift? }

pub type Texture = other | blank | quiet | dots(Spacing)

pub type Tiles = [Texture; tiles_per_patch * tiles_per_patch]

const shortest_step = 10

fn length(shift: Shift) -> Int {
  ((4 * (shift.x * shift.x + shift.y * shift.y)).isqrt() + 1) / 2
}

fn turned(shift: Shift) -> Shift { Shift { x: -shift.y, y: shift.x } }

const shortest_first: List<(Shift, Int)> = list_shifts()

fn list_shifts() -> List<(Shift, Int)> {
  var shifts = List<(Shift, Int)>()
  for x in 1..=max_shift {
    for y in 0..=max_shift { shifts.push((Shift { x, y }, length(Shift { x, y }))) }
  }

  shifts.filter(entry => entry.1 <= max_shift).sorted_by(entry => entry.1)
}

fn chance(ink: Int, side: Int) -> Int { ink * (side * side - ink) / (side * side) }

fn is_dense(transitions: Int, pitch: Int, by_chance: Int) -> Bool {
  by_chance > 0 and transitions * pitch >= 7 * by_chance
}

pub fn find_pitch(patch: Patch) -> Pitch? {
  by_chance = chance(patch.ink(), patch_side)
  if by_chance < 2 * patch_side { return none }

  transitions = patch.differences(Shift { x: 1, y: 0 }) + patch.differences(Shift { x: 0, y: 1 })
  for (shift, distance) in shortest_first {
    if not is_dense(transitions, distance, by_chance) { continue }
    if patch.differences(shift) < by_chance and patch.differences(turned(shift)) < by_chance {
      return u8(distance)
    }
  }

  for (shift, distance) in shortest_first {
    if distance > 13 or not is_dense(transitions, distance, by_chance) { continue }
    is_striped = count_strays(patch, middle_of(shift)) > by_chance
      and [shift, turned(shift)].all(way => {
        patch.differences(way) < 3 * by_chance / 2
          and 3 * count_strays(patch, way) < by_chance
          and 3 * count_strays(patch, side_of(way)) > 2 * by_chance
      })

    if is_striped {
      return if has_solid_dots(patch, u8(distance)) { u8(distance) } else { none }
    }
  }

  none
}

fn half_away_from_zero(n: Int) -> Int { (n + n.sign()) / 2 }

fn side_of(shift: Shift) -> Shift {
  Shift { x: half_away_from_zero(shift.x), y: half_away_from_zero(shift.y) }
}

fn middle_of(shift: Shift) -> Shift {
  Shift { x: half_away_from_zero(shift.x - shift.y), y: half_away_from_zero(shift.x + shift.y) }
}

fn mismatch(patch: Patch, shift: Shift) -> Int {
  patch.differences(shift) + patch.differences(turned(shift))
}

fn both_strays(patch: Patch, x: Int, y: Int) -> Int {
  count_strays(patch, Shift { x, y }) + count_strays(patch, Shift { x: -y, y: x })
}

fn find_next_dot(patch: Patch, pitch: Pitch) -> Shift? {
  var rough: Int? = none, best: Shift? = none, least = Int.max_value()
  for (shift, distance) in shortest_first {
    if distance < 3 or distance > pitch or rough is not none { continue }
    (side, middle) = (side_of(shift), middle_of(shift))
    off_dots = min(both_strays(patch, side.x, side.y), both_strays(patch, middle.x, middle.y))
    drop = off_dots - both_strays(patch, shift.x, shift.y)
    if drop > both_strays(patch, Int(pitch) / 2, 0) / 4
        and drop > mismatch(patch, Shift { x: 1, y: 0 }) / 10 {
      rough = distance
    }
  }

  first = try rough
  for (shift, distance) in shortest_first {
    if distance < first or 2 * distance > 3 * first { continue }
    middle = middle_of(shift)
    misses = both_strays(patch, shift.x, shift.y)
      + mismatch(patch, shift)
      - both_strays(patch, middle.x, middle.y)
    if misses < least { (best, least) = (some(shift), misses) }
  }

  best
}

pub fn has_middle_tones(patch: Patch) -> Bool {
  var tiles = 0
  for down in 0..tiles_per_patch {
    var ink = [0; tiles_per_patch]
    for y in down * tile_side..(down + 1) * tile_side { count_by_tile(patch.row(y), edit ink) }
    tiles += ink.count(pixels => pixels is 32..=224)
  }

  tiles >= 8
}

pub fn twice_spacing(patch: Patch) -> Int? {
  (_, rough) = try shortest_first.first_where(((shift, _)) => {
    4 * mismatch(patch, shift) < 3 * mismatch(patch, Shift { x: shift.x / 2, y: shift.y / 2 })
  })

  shifts = shortest_first.filter(entry => rough <= entry.1 <= 4 * rough / 3)
  (best, _) = try shifts.min_by(entry => mismatch(patch, entry.0))

  (4 * (best.x * best.x + best.y * best.y)).isqrt() - 2
}

pub fn has_round_dots(patch: Patch) -> Bool {
  (across, down) =
    (patch.differences(Shift { x: 1, y: 0 }), patch.differences(Shift { x: 0, y: 1 }))
  4 * min(across, down) >= 3 * max(across, down)
}

pub fn has_solid_dots(patch: Patch, pitch: Pitch) -> Bool {
  find_next_dot(patch, pitch) is some(next) and are_solid(patch, next, pitch)
}

fn are_solid(patch: Patch, next: Shift, pitch: Pitch) -> Bool {
  (outline, limit) = (outline_of(patch), 112 * patch.ink() * inked_area(patch))
  [next, turned(next)].all(way => count_strays(patch, way) < count_strays(patch, side_of(way)))
    and outline.pow(2) * (next.x.pow(2) + next.y.pow(2)) <= limit
    and (outline * pitch).pow(2) <= limit
}

pub fn is_intricate(patch: Patch) -> Bool {
  (score, area) = (144 * outline_of(patch).pow(2), inked_area(patch))
  score > 250 * patch.ink() * area
    or [area - patch.ink(), area / 4].all(paper => score > 250 * paper * area)
}

fn outline_of(patch: Patch) -> Int {
  mismatch(patch, Shift { x: 1, y: 0 }) + 5 * mismatch(patch, Shift { x: 1, y: 1 }) / 7
}

fn inked_area(patch: Patch) -> Int {
  var left = patch_side, top = patch_side, right = 0, bottom = 0
  for y in 0..patch_side {
    for x in 0..patch_side {
      if (patch.row(y) >> x) % 2 == 0 { continue }
      (left, top, right, bottom) = (min(left, x), min(top, y), max(right, x + 1), y + 1)
    }
  }

  max(right - left, 0) * max(bottom - top, 0)
}

pub fn Screen.of(patch: Patch, pitch: Pitch) -> Screen {
  steps = shortest_first.filter(entry => entry.1 >= max(shortest_step, Int(pitch)))
  by_chance = chance(patch.ink(), patch_side)
  best = steps.min_by(((step, _)) => {
    handicap = by_chance * step.x * step.y / (tile_side * tile_side)
    mismatch(patch, step) + handicap
  })

  (step, _) = best else panic("a pitch is never above the longest shift")
  next = find_next_dot(patch, pitch)
  skips = next is some(shift) and Int(pitch) * 3 >= length(shift) * 4
  spacing = if skips { u8(length(next else step)) } else { pitch }
  next_dot = if next is some(shift) and are_solid(patch, shift, spacing) { next } else { none }
  Screen { pitch, spacing, step, next_dot }
}

fn strays(patch: Patch, y: Int, shift: Shift) -> u64 {
  row = patch.row(y)
  (row ^ patch.row(y, shift)) & (row ^ patch.row(y, Shift { x: -shift.x, y: -shift.y }))
}

pub fn Screen.textures(self, patch: Patch) -> Tiles {
  var tiles = [Texture.other; tiles_per_patch * tiles_per_patch], striped = List<(Int, Texture)>()
  for down in 0..tiles_per_patch {
    var ink = [0; tiles_per_patch], transitions = copy ink, along = copy ink, across = copy ink
    var near = copy ink, turned_near = copy ink, between = copy ink
    for y in down * tile_side..(down + 1) * tile_side {
      if @next_dot is some(next) {
        count_by_tile(strays(patch, y, next), edit near)
        count_by_tile(strays(patch, y, turned(next)), edit turned_near)
        count_by_tile(strays(patch, y, middle_of(next)), edit between)
      }

      row = patch.row(y)
      count_by_tile(row, edit ink)
      count_by_tile(row ^ patch.row(y, Shift { x: 1, y: 0 }), edit transitions)
      count_by_tile(row ^ patch.row(y, Shift { x: 0, y: 1 }), edit transitions)
      count_by_tile(strays(patch, y, @step), edit along)
      count_by_tile(strays(patch, y, turned(@step)), edit across)
    }

    for i in 0..tiles_per_patch {
      tile = down * tiles_per_patch + i
      tiles[tile] = @texture(ink[i], transitions[i], max(along[i], across[i]))
      if tiles[tile] is :other and between[i] - 16 >= 4 * max(near[i], turned_near[i]) {
        striped.push((tile, @texture(ink[i], transitions[i], 0)))
      }
    }
  }

  for (tile, texture) in striped {
    if striped.size > 2 { tiles[tile] = texture }
  }

  tiles
}

fn Screen.texture(self, ink: Int, transitions: Int, stray: Int) -> Texture {
  by_chance = chance(ink, tile_side)
  if 2 * stray > by_chance { return :other }
  if ink == 0 { return :blank }
  if is_dense(transitions, @pitch, by_chance) { :dots(@spacing) } else { :quiet }
}

fn count_by_tile(bits: u64, edit counts: [Int; tiles_per_patch]) {
  for i in 0..tiles_per_patch { counts[i] += u16.wrap(bits >> (i * tile_side)).count_ones() }
}

pub fn is_square(patch: Patch) -> Bool {
  var nearest = max_shift, nearest_both_ways = 1000
  for (shift, distance) in shortest_first {
    var clear_ways = 0
    for way in [shift, turned(shift)] {
      full = patch.differences(way)
      half = patch.differences(Shift { x: way.x / 2, y: way.y / 2 })
      middle = patch.differences(Shift { x: (way.x - way.y) / 2, y: (way.x + way.y) / 2 })
      if shift.y == 0 and 4 * full < 3 * half { nearest = min(nearest, distance) }
      clear_ways += Int(3 * full < 2 * half and full < middle)
    }

    if clear_ways == 2 { nearest_both_ways = min(nearest_both_ways, distance) }
  }

  nearest_both_ways <= max(nearest + 2, 8) or 5 * nearest_both_ways <= 6 * nearest
}

fn count_strays(patch: Patch, shift: Shift) -> Int {
  var count = 0
  for y in 0..patch_side { count += strays(patch, y, shift).count_ones() }
  count
}

fn oriented(along: Int, across: Int, is_sideways: Bool) -> Shift {
  if is_sideways { Shift { x: across, y: along } } else { Shift { x: along, y: across } }
}

pub fn has_leaders(patch: Patch, is_sideways: Bool) -> Bool {
  slack = (patch.differences(Shift { x: 1, y: 0 }) + patch.differences(Shift { x: 0, y: 1 })) / 16
  along_row = List.filled_by(max_shift + 1, i => patch.differences(oriented(i, 0, is_sideways)))
  for spacing in 2..max_shift {
    limit = 2 * count_strays(patch, oriented(spacing, 0, is_sideways)) + slack
    are_separate = count_strays(patch, oriented(spacing / 2, 0, is_sideways)) > limit
    is_best = along_row[spacing] <= min(along_row[spacing - 1], along_row[spacing + 1])
    across = List.filled_by(
      2 * spacing + 1,
      i => count_strays(patch, oriented(i - spacing, spacing, is_sideways)),
    )
    is_bare = across.all(count => count > limit and count > chance(patch.ink(), patch_side) / 3)
    if not (are_separate and is_best and is_bare) { continue }

    for line in spacing + 1..11 {
      for offset in -(spacing / 2)..=spacing / 2 {
        if patch.differences(oriented(offset, line, is_sideways)) <= along_row[spacing] + slack {
          return false
        }
      }
    }

    return chance(patch.ink(), patch_side) > 0
  }

  false
}

pub fn is_plain_leaders(patch: Patch) -> Bool {
  (has_leaders(patch, false) or has_leaders(patch, true)) and not is_square(patch)
}

const narrowest_gap = 16

pub type Gap = Int where it >= narrowest_gap

pub fn ending_photo(patch: Patch, pitch: Pitch) -> Gap {
  transitions = patch.differences(Shift { x: 1, y: 0 }) + patch.differences(Shift { x: 0, y: 1 })
  is_thick = 3 * both_strays(patch, 1, 0) < transitions
  if pitch > 12 and is_thick and (twice_spacing(patch) else 0) >= 24 { 24 } else { narrowest_gap }
}

data Point { number: u8 }

fn Point.new(x: Int, y: Int) -> Point { Point { number: u8(y * tile_side + x) } }

fn Point.x(self) -> Int { Int(@number) % tile_side }

fn Point.y(self) -> Int { Int(@number) / tile_side }

type Rows = [u16; tile_side]

pub type Outline { points: [Point; 4], split: u8 }

pub type Outlines = [Outline?; tiles_per_patch * tiles_per_patch]

pub fn outlines(patch: Patch) -> Outlines {
  var found: Outlines = [none; tiles_per_patch * tiles_per_patch]
  for i in 0..found.size {
    (left, top) = (i % tiles_per_patch * tile_side, i / tiles_per_patch * tile_side)
    var rows: Rows = [0; tile_side]
    for y in 0..tile_side { rows[y] = u16.wrap(patch.row(top + y) >> left) }
    found[i] = Outline.of(rows)
  }

  found
}

fn Outline.of(rows: Rows) -> Outline? {
  top = try rows.find_where(row => row != 0)
  bottom = try rows.find_last_where(row => row != 0)
  columns = inked_columns(rows)
  (left, right) = (leftmost(columns), rightmost(columns))
  points = [
    Point.new(leftmost(rows[top]), top),
    Point.new(leftmost(rows[bottom]), bottom),
    Point.new(left, try rows.find_where(row => (row >> left) % 2 == 1)),
    Point.new(right, try rows.find_where(row => (row >> right) % 2 == 1)),
  ]

  Outline { points, split: u8(split_in(rows)) }
}

fn leftmost(row: u16) -> Int { row.trailing_zeros() }

fn rightmost(row: u16) -> Int { tile_side - 1 - row.leading_zeros() }

fn inked_columns(rows: [u16]) -> u16 {
  var columns = u16(0)
  for row in rows { columns |= row }
  columns
}

fn split_in(rows: Rows) -> Int {
  half = tile_side / 2
  (upper, lower) = (inked_columns(rows[..half]), inked_columns(rows[half..]))
  if upper == 0 or lower == 0 { return 0 }
  if not rightmost(min(upper, lower)) < half <= leftmost(max(upper, lower)) { return 0 }

  var least = 2 * tile_side * tile_side
  for a in 0..half {
    for b in half..tile_side {
      if rows[a] == 0 or rows[b] == 0 { continue }
      across = leftmost(max(rows[a], rows[b])) - rightmost(min(rows[a], rows[b]))
      least = min(least, across * across + (b - a) * (b - a))
    }
  }

  least.isqrt()
}

pub fn Outline.is_whole(self, gap: Gap) -> Bool { @split <= gap }

pub fn Outline.is_near(self, other: Outline, across: Int, down: Int, gap: Gap) -> Bool {
  @points.any(a => other.points.any(b => {
    (x, y) = (across * tile_side + b.x() - a.x(), down * tile_side + b.y() - a.y())
    x * x + y * y < (gap + 1) * (gap + 1)
  }))
}
