# grayview
A Stet package that draws reduced grayscale views straight from run-length newspaper scans. It takes a page, a viewport and any reduction ratio, and never unpacks the page. Text gets a contrast lift so that fine print stays legible, and printed photographs are smoothed so that their dots don't show.

Add it with `stet add path/to/grayview local/grayview`.

```stet
import local/grayview { PageBuilder, Scale, Viewport }

fn main() {
  // A row is the lengths of its paper, ink, paper and so on.
  var builder = PageBuilder.new(6)
  builder.add_row([1, 1, 4])
  builder.add_row([0, 2, 2, 2])
  builder.add_row([3, 3])
  page = builder.finish()

  scale = Scale.new(3, 2)  // Three pixels of the scan become two of the view.
  whole = page.draw(scale, page.bounds(scale))
  Console.print("{whole.width} x {whole.height}")  // 4 x 2

  // A viewport is in the view's own pixels, so to pan by one pixel, add 1 to x or y.
  part = page.draw(scale, Viewport { x: 2, y: 1, width: 2, height: 1 })
  Console.print("{part.pixels.map(gray => Int(gray))}")  // [13, 0]
}
```

| Call | What it does |
|-|-|
| `PageBuilder.new(width)`, `add_row(lengths)` | Takes rows from the top down. A row that doesn't add up to the width fails with a `RowError`. |
| `finish()` | Finds the photographs, and returns a `Page`. Keep it for as long as the page is on show. |
| `Scale.new(source, output)`, `Scale.near(2.5)` | Makes an exact ratio, or fails with a `ScaleError`. To fit a window, use `Scale.new(page.width(), window_width)`. |
| `page.bounds(scale)` | Returns the viewport of the whole page. |
| `page.draw(scale, viewport)` | Returns a byte for each pixel, row by row. 255 is paper and 0 is ink. |
| `page.ink_areas(scale, viewport)` | Returns the exact ink area under each pixel, before any smoothing or lift. |
| `page.is_photo(x, y)` | Says whether a pixel of the scan counts as part of a photograph. |
| `page.width()`, `height()`, `stored_bytes()` | Return its size, in pixels and in memory. |

A page's sides and a ratio's terms can be up to 2^24, so that exact areas fit in an Int. A side or a coordinate that's out of range panics, so check one from outside with `Side.of(n)` or `Coordinate.of(n)`.

## Print near a photograph
Bare paper ends a photograph when it's **at least 16 pixels wide, and at least twice the spacing of the photograph's dots**. Print beyond such a gap, on any side, counts as text if it would on a page of its own. Print that's nearer than that, or on top of the dots, may be smoothed with the photograph. NOTES.md says what counts as a photograph.

## The demo
It draws a made-up newspaper, or a binary PBM scan of your own, as a PGM picture.

    stet build demo/main.stet -o tmp/demo
    tmp/demo tmp/page.pgm --ratio 2.5
    tmp/demo tmp/part.pgm --scan demo/column.pbm --ratio 1.5 --x 100 --y 40 --width 300 --height 200

## How it works
- **Runs** take a byte each, and an index of a sixteenth of their size finds a column without reading the row up to it (runs.stet).
- **Areas** are whole numbers. Each run adds its two ends to a row of accumulators, and one pass along the row totals them (coverage.stet).
- **Photographs** are found once for each page, by looking at small patches for dense transitions that repeat in two directions (screens.stet, photos.stet). Then only the ink that hangs together with a photograph's dots is kept in it (gaps.stet, pieces.stet).
- **Drawing** mixes lifted text with photographs that are smoothed to suit their dots, in bands on all cores (drawing.stet).

## Speed
bench/main.stet makes a page of 14,400 by 21,600 pixels that's crammed with fine print and photographs, and takes 37 MB. These times are from an AMD EPYC.

| | 4 cores | 1 core |
|-|-:|-:|
| Adding the rows and finding the photographs | 0.3 s | 0.6 s |
| A 1920 by 1080 window, at 2.5 to 1 | 2 ms | 7 ms |
| The same, at 7.3 to 1 | 7 ms | 27 ms |
| The whole page, at 20 to 1 | 11 ms | 47 ms |

## What's proved
- A row is refused exactly when its lengths don't add up to the width or the page is full, and then nothing changes.
- `Scale.new` keeps the exact ratio, accepts every reduction whose terms are within the limit, and refuses enlargements.
- `Scale.reduce`, which sizes `bounds`, cuts nothing off and adds no spare pixel.
- The curve for text never lightens ink or darkens bare paper. It makes faint ink at least half as dark again, and more ink never gets a lighter gray. That each pixel is put through that curve is only tested.

## What's only tested
- Each pixel holds exactly the ink area beneath it. It's compared with a plain version that unpacks the page.
- Panning reveals the same pixels as drawing the whole page, including across photographs and their borders.
- Photographs are found at many angles and spacings, lose their dots and keep their grays. Sample print isn't taken for them, though NOTES.md lists the cases that can go wrong. The test pages are all synthetic: no real scan has been tried.
- Print beyond a gap stays text, around photographs that are upright, slanted or round, and between two of them. Photographs are found on both sides of a gap.
- A view skips what it can't see, and the largest page is drawn without being unpacked.

Whether an area is a photograph can't depend on the viewport, because `finish` decides it before there is one. Most indexes and sums are checked as the program runs. The sums in the innermost loops aren't, and the tests try them at the limits.
