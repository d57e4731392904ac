import cli
import grayview { Coordinate, Grays, Page, PageBuilder, Scale, Side, Viewport }
import io
import ./layout
import ./netpbm
import ./sample

// Draws a reduced view of a scan, and saves it as a PGM picture.
data Options {
  out: cli.File,
  scan: cli.File?,    // a binary PBM file to draw, in place of the sample page
  marks: cli.File?,   // a file with a mark on each line: text or photo, left, top, width, height
  ratio: F64 = 2.5,   // how many pixels of the scan go into one of the view
  grays: Int?,        // 4 or 16, for an e-ink reader
  x: Coordinate = 0,  // the view's left edge, in its own pixels
  y: Coordinate = 0,  // its top edge
  width: Side?,       // the whole page's, if it's left out
  height: Side?,      // the whole page's, if it's left out
}

Options is cli.Cli { out as "OUT" }

fn load(path: Path) -> Page {
  file = io.read(path)
  scan = netpbm.read_pbm(file)
  var builder = PageBuilder.new(scan.width)
  for y in 0..scan.height {
    builder.add_row(netpbm.run_lengths(scan.width, x => scan.is_ink(x, y)))
  }

  builder.finish()
}

fn main() -> u8 {
  options = cli.read<Options>("demo") catch e { return cli.report(e) }
  scale = Scale.near(options.ratio)
  grays = if options.grays is some(count) { some(Grays.new(count)) } else { none }
  var page = if options.scan is some(file) { load(file.path()) } else { sample.page() }
  if options.marks is some(file) { page.set_marks(layout.read_marks(io.read_text(file.path()))) }
  whole = page.bounds(scale)
  viewport = Viewport {
    x: options.x,
    y: options.y,
    width: options.width else whole.width,
    height: options.height else whole.height,
  }

  io.save(options.out.path(), netpbm.write_pgm(page.draw(scale, viewport, grays)))
  Console.print("drew {viewport.width} x {viewport.height} from {page.width()} x {page.height()}")
  0
}
