// Turns amounts of ink into grays.

import ./ink { Reduced }

pub const solid = 1 << 12

// The share of a pixel that's covered, from 0 to solid.
pub type Level = u16 where it <= solid

// Returns the level that an area stands for. It's within a step of the true share, and so is exact
// for bare paper and for solid ink.
pub spec fn level_of(area: Int, full_area: Int) -> Level {
  opaque

  require 0 <= area <= full_area, 1 <= full_area <= 1 << 48
  claim area * solid - full_area < result * full_area < area * solid + full_area
  claim if area == 0 { result == 0 }

  proof product_is_near(area, full_area)

  u16(area * (1 << 62).ceil_div(full_area) / (1 << 50))
}

// Returns the level of the ink under a pixel.
pub spec fn level_at(page: Reduced, x: Int, y: Int) -> Level {
  opaque

  level_of(page.area(x, y), page.source * page.source)
}

// Turns areas into levels by multiplying, since dividing would cost more than the rest of a pixel.
pub type Leveler { reciprocal: u64, pub readonly full_area: ProofOnly<Int> }
  claim 1 <= @full_area <= 1 << 48, @reciprocal == (1 << 62).ceil_div(@full_area)

pub fn Leveler.new(full_area: Int) -> Leveler {
  require 1 <= full_area <= 1 << 48
  claim result.full_area == full_area

  Leveler { reciprocal: u64((1 << 62).ceil_div(full_area)), full_area: proof_only(full_area) }
}

// The % only drops a guard, since an area is at most the full one.
pub fn Leveler.level(self, area: u64) -> Level {
  claim if area <= @full_area { result == level_of(area, @full_area) }

  u16((area *% @reciprocal) >> 50)
}

pub proof fn product_is_near(area: Int, full_area: Int) {
  require 0 <= area <= full_area, 1 <= full_area <= 1 << 48

  spec product = area * (1 << 62).ceil_div(full_area)
  spec level = product / (1 << 50)
  claim 0 <= product < (1 << 62) + full_area
  claim area * solid - full_area < level * full_area < area * solid + full_area

  reciprocal = (1 << 62).ceil_div(full_area)
  prove 1 << 62 <= reciprocal * full_area < (1 << 62) + full_area
  mul_monotonic(area, full_area, reciprocal)
}

// The contrast lift for text. A stroke that's thinner than a pixel would fade to a pale gray, so
// faint ink is made up to twice as dark. The curve levels off toward solid ink and doesn't clip,
// which leaves the gaps inside small letters lighter than their strokes.
pub fn lift(level: Level) -> Level {
  claim result >= level
  claim (result == 0) == (level == 0)
  claim if level <= solid / 2 { 2 * result >= 3 * level }

  paper = u32(solid - level)
  u16(solid - paper * paper / solid)
}

pub proof fn more_ink_is_never_lighter(less: Level, more: Level) {
  require less <= more

  claim gray(lift(less)) >= gray(lift(more))
}

// Returns the nearest gray, where 255 is paper and 0 is solid ink.
pub fn gray(level: Level) -> u8 {
  claim -solid / 2 <= (255 - Int(result)) * solid - 255 * Int(level) <= solid / 2

  u8(255 - (u32(level) * 255 + solid / 2) / solid)
}
