// Turns full grays into the few that an e-ink reader has.

part proofs/averaging

// A reader's grays are the multiples of a step, from 0 to 255.
pub table Grays | step: u8 {
  four          | 85
  sixteen       | 17
}

// A number of grays that isn't allowed.
pub data GraysError { count: Int }

GraysError is Shown {
  fn text(self) -> Text { "a view can be drawn in 4 or 16 grays, but not in {@count}" }
}

pub fn Grays.new(count: Int) -> Grays fails GraysError {
  claim succeeds == (count == 4 or count == 16)
  claim if succeeds { (count - 1) * result.step == 255 }

  match count {
    4 => :four
    16 => :sixteen
    else => fail GraysError { count }
  }
}

// Says whether a gray is allowed, and is less than a step from a full one.
pub spec fn Grays.can_stand_for(self, gray: u8, full: u8) -> Bool {
  gray % @step == 0 and (Int(gray) - full).abs() < @step
}

// Returns the gray of a pixel of print. It's the nearest one, unless that would turn ink into bare
// paper. The lift leaves room for rounding any darker print up, without making it fainter than its
// ink.
pub fn Grays.rounded(self, full: u8) -> u8 {
  claim @can_stand_for(result, full)
  claim (result == 255) == (full == 255)
  claim 2 * (Int(result) - full).abs() < @step or result == 255 - @step < full

  nearest = @round_down(full, @step / 2)
  if full == 255 { 255 } else { min(nearest, 255 - @step) }
}

// Returns the gray of a photograph's pixel at (x, y) of the reduced page. No error is passed on to
// its neighbors, since it would then depend on where the viewport starts.
pub spec fn Grays.dithered(self, full: u8, x: Int, y: Int) -> u8 {
  claim @can_stand_for(result, full)

  @round_down(full, @offset(x.floor_mod(16), y.floor_mod(16)))
}

// Rounds a row of print.
internal simd fn Grays.round_row(self, edit row: [u8]) {
  claim every i, gray in row { gray == @rounded(old row[i]) }

  for edit gray in row { gray = @rounded(gray) }
}

// Dithers a row of a photograph, which starts at (x, y) of the reduced page.
internal simd fn Grays.dither_row(self, edit row: [u8], x: Int, y: Int) {
  claim every i, gray in row { gray == @dithered(old row[i], x + i, y) }

  var offsets = [u8(0); 16]
  for k in 0..16 { offsets[k] = @offset((x + k).floor_mod(16), y.floor_mod(16)) }
  for i in 0..row.size { row[i] = @round_down(row[i], offsets[i % 16]) }
}

// Returns the allowed gray that's at or below the sum of a full one and an offset.
inline fn Grays.round_down(self, full: u8, offset: u8) -> u8 {
  sum = full.saturating_add(offset)

  // Vectors divide by a constant several times as fast as by a variable.
  match self {
    :four => sum / Grays.four.step * Grays.four.step
    :sixteen => sum / Grays.sixteen.step * Grays.sixteen.step
  }
}

// A column or a row of the pattern, which repeats across the reduced page.
type Phase = Int where 0 <= it < 16

// Any 16 by 16 pixels have offsets that are spread evenly over a step.
fn Grays.offset(self, column: Phase, row: Phase) -> u8 {
  claim result < @step

  u8((u16(ranks[row][column]) * @step + @step / 2) / 256)
}

const ranks: [[u8; 16]; 16] = bayer_matrix()

// Returns the numbers from 0 to 255, placed so that those below any limit are finely scattered.
fn bayer_matrix() -> [[u8; 16]; 16] {
  var matrix = [[u8(0); 16]; 16]
  for y in 0..16 {
    for x in 0..16 {
      for bit in 0..4 {
        matrix[y][x] = 4 * matrix[y][x] + u8(2 * (((x ^ y) >> bit) & 1) + ((y >> bit) & 1))
      }
    }
  }

  matrix
}
