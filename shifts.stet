// The shifts that a patch is compared with itself at, to see how it repeats.

pub const max_shift = 24

pub type Offset = Int where -max_shift <= it <= max_shift

pub data Shift { x: Offset, y: Offset }

// Returns its length to the nearest pixel.
pub fn Shift.length(self) -> Int { ((4 * (@x * @x + @y * @y)).isqrt() + 1) / 2 }

// Returns it turned through a right angle.
pub fn Shift.turned(self) -> Shift { Shift { x: -@y, y: @x } }

// Which way half of an odd number goes. Away from zero gets clear of a fine screen's dot, and is
// used in counting strays. Toward zero is used in counting differences. A pixel matters at these
// lengths, and each test's limits were tuned with its own rounding, so they can't be swapped.
pub type Rounding = toward_zero | away_from_zero

inline fn Rounding.half_of(self, n: Int) -> Int {
  if self is :toward_zero { n / 2 } else { n - n / 2 }
}

// If this shift goes from a dot to the next, the result ends halfway between those two.
pub inline fn Shift.to_side(self, rounding: Rounding) -> Shift {
  Shift { x: rounding.half_of(@x), y: rounding.half_of(@y) }
}

// If this shift goes from a dot to the next, the result ends in the middle of four.
pub inline fn Shift.to_middle(self, rounding: Rounding) -> Shift {
  Shift { x: rounding.half_of(@x - @y), y: rounding.half_of(@x + @y) }
}

// Each shift and its length. One quarter of the directions is enough, since each is also tried
// turned.
pub const shortest_first: List<(Shift, Int)> = list_shifts()

fn list_shifts() -> List<(Shift, Int)> {
  var shifts = List<(Shift, Int)>()
  for x in 1..=max_shift {
    for y in 0..=max_shift { shifts.push((Shift { x, y }, Shift { x, y }.length())) }
  }

  shifts.filter(entry => entry.1 <= max_shift).sorted_by(entry => entry.1)
}

// The length of the shift that's x across and y down.
pub const lengths: [[u8; max_shift + 1]; max_shift + 1] = list_lengths()

fn list_lengths() -> [[u8; max_shift + 1]; max_shift + 1] {
  var all = [[u8(0); max_shift + 1]; max_shift + 1]
  for x in 0..=max_shift {
    for y in 0..=max_shift { all[x][y] = u8(Shift { x, y }.length()) }
  }

  all
}
