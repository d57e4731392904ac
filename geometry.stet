// Ratios and viewports: where a view's pixels fall on the page.

// The limit on a page's sides and on a ratio's terms. It keeps an exact area within 48 bits, and is
// 355 meters at 1,200 dots an inch.
pub const max_side = 1 << 24

pub type Side = Int where 0 <= it <= max_side
pub type Term = Int where 1 <= it <= max_side
pub type Coordinate = Int where -(1 << 32) <= it <= 1 << 32

// A reduction in which `source` pixels of the page become `output` pixels of the view.
pub type Scale { pub readonly source: Term, pub readonly output: Term } where output <= source

pub Scale is Equal

pub type ScaleError = not_a_reduction | too_many_digits

ScaleError is Shown {
  fn text(self) -> Text {
    match self {
      :not_a_reduction => "a reduction ratio has to be at least 1"
      :too_many_digits => "a reduction ratio's terms can't be above {max_side}"
    }
  }
}

// Returns the ratio of source to output, in its lowest terms.
pub fn Scale.new(source: Int, output: Int = 1) -> Scale fails ScaleError {
  claim if not 1 <= output <= source { fails }
  claim if 1 <= output <= source <= max_side { succeeds }
  claim if succeeds { result.source * output == result.output * source }

  if not 1 <= output <= source { fail :not_a_reduction }
  common = source.gcd(output)
  if source / common > max_side { fail :too_many_digits }
  Scale { source: source / common, output: output / common }
}

// Returns a fraction that's within about one part in eight million of the ratio, as a zoom control
// needs. A short decimal, such as 3.3, is kept exactly.
pub fn Scale.near(ratio: F64) -> Scale fails ScaleError {
  claim succeeds == (1.0 <= ratio <= F64(max_side))
  claim if ratio > F64(max_side) { fails :too_many_digits }
  claim if succeeds and ratio.to_int(1, max_side) is some(whole) {
    whole * result.output <= result.source <= (whole + 1) * result.output
  }

  claim terminates

  if ratio.is_nan() or ratio < 1.0 { fail :not_a_reduction }
  if ratio > F64(max_side) { fail :too_many_digits }

  // This follows the ratio's continued fraction for as long as the terms fit.
  var (source, output) = (1, 0), (last_source, last_output) = (0, 1), rest = ratio
  spec first = ratio.to_int(1, max_side) else 0
  while rest.to_int(1, max_side) is some(whole) and whole * source + last_source <= max_side {
    decreases 2 * max_side - source - last_source
    invariant 1 <= source <= max_side, 0 <= last_source <= max_side, 0 <= output, 0 <= last_output
    invariant if output == 0 {
      source == 1 and last_source == 0 and last_output == 1 and identical(rest, ratio)
    } else {
      first * output <= source
        and first * last_output <= last_source
        and (source - first * output) + (last_source - first * last_output) <= output + last_output
        and source - first * output <= output
    }

    (source, last_source) = (whole * source + last_source, source)
    (output, last_output) = (whole * output + last_output, output)
    rest = 1.0 / (rest - F64(whole))
  }

  Scale.new(source, output)
}

// Returns how many pixels of a view it takes to show that many pixels of the page.
pub fn Scale.reduce(self, length: Side) -> Side {
  // Nothing is cut off, and no pixel is spare.
  claim result * @source >= length * @output
  claim (result - 1) * @source < length * @output

  (length * @output).ceil_div(@source)
}

// A rectangle of the reduced page, in the view's own pixels, with (0, 0) at the page's top left.
// Because it can't start partway through a pixel, all the views at one scale share one grid. It may
// hang over the page's edges, where there's only paper.
pub data Viewport { x: Coordinate = 0, y: Coordinate = 0, width: Side, height: Side }

// These say where a viewport's ith pixel is on the reduced page. Its pixels go row by row.
pub spec fn Viewport.column_of(self, i: Int) -> Int {
  opaque

  @x + i % max(@width, 1)
}

pub spec fn Viewport.row_of(self, i: Int) -> Int {
  opaque

  @y + i / max(@width, 1)
}

pub proof fn pixel_is_at(viewport: Viewport, across: Int, down: Int, i: Int) {
  require 0 <= across < viewport.width, 0 <= down, i == down * viewport.width + across

  claim viewport.column_of(i) == viewport.x + across, viewport.row_of(i) == viewport.y + down
}
