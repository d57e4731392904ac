// Draws a view in bands of rows, which are shared out among the cores.

import ./coverage { Grid }
import ./geometry { Scale, Viewport }
import ./runs { Runs }
import ./tone { Level, Leveler }

const band_height = 32

// Returns a view's grays, row by row.
pub fn draw(runs: Runs, scale: Scale, viewport: Viewport) -> List<u8> {
  var pixels = List.filled(viewport.width * viewport.height, u8(255))
  if pixels.is_empty() { return pixels }

  grid = Grid.new(runs, scale, viewport)
  leveler = Leveler.new(grid.full_area())
  pixels.parallel_chunks(band_height * viewport.width, (start, edit band) => {
    top = viewport.y + start / viewport.width
    var accumulators = grid.accumulators(), levels = List<Level>.filled(viewport.width, 0)
    for y in 0..band.size / viewport.width {
      grid.measure_row(runs, top + y, edit accumulators, edit levels, area => leveler.level(area))
      shade_text(levels, edit band.chunk(y, viewport.width))
    }
  })

  pixels
}

simd fn shade_text(levels: [Level], edit out: [u8]) {
  require levels.size == out.size

  for x in 0..out.size { out[x] = tone.gray(tone.lift(levels[x])) }
}
