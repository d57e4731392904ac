// Turns amounts of ink into grays.

pub const solid = 1 << 12

// The share of a pixel that's covered, from 0 to solid.
pub type Level = u16 where it <= solid

// Turns areas into levels by multiplying, since dividing would cost more than the rest of a pixel.
pub type Leveler { reciprocal: u64 }

pub fn Leveler.new(full_area: Int) -> Leveler {
  require 1 <= full_area <= 1 << 48

  Leveler { reciprocal: u64((1 << 62).ceil_div(full_area)) }
}

// An area is at most the full one, so the product is under 2^63. The % only drops its guard.
pub fn Leveler.level(self, area: u64) -> Level { u16((area *% @reciprocal) >> 50) }

// The contrast lift for text. A stroke that's thinner than a pixel would fade to a pale gray, so
// faint ink is made up to twice as dark. The curve levels off toward solid ink and doesn't clip,
// which leaves the gaps inside small letters lighter than their strokes.
pub fn lift(level: Level) -> Level {
  claim result >= level
  claim (result == 0) == (level == 0)
  claim if level <= solid / 2 { 2 * result >= 3 * level }

  paper = u32(solid - level)
  u16(solid - paper * paper / solid)
}

pub proof fn more_ink_is_never_lighter(less: Level, more: Level) {
  require less <= more

  claim gray(lift(less)) >= gray(lift(more))
}

// Returns the nearest gray, where 255 is paper and 0 is solid ink.
pub fn gray(level: Level) -> u8 {
  claim -solid / 2 <= (255 - Int(result)) * solid - 255 * Int(level) <= solid / 2

  u8(255 - (u32(level) * 255 + solid / 2) / solid)
}
