# grayview
A Stet package that draws reduced grayscale views straight from run-length newspaper scans. It takes a page, a viewport and any reduction ratio, and never unpacks the page. Text gets a contrast lift so that fine print stays legible, and printed photographs are smoothed so that their dots don't show.

Add it with `stet add path/to/grayview local/grayview`.

```stet
import local/grayview { PageBuilder, Scale, Viewport }

fn main() {
  // A row is the lengths of its paper, ink, paper and so on.
  var builder = PageBuilder.new(6)
  builder.add_row([1, 1, 4])
  builder.add_row([0, 2, 2, 2])
  builder.add_row([3, 3])
  page = builder.finish()

  scale = Scale.new(3, 2)  // Three pixels of the scan become two of the view.
  whole = page.draw(scale, page.bounds(scale))
  Console.print("{whole.width} x {whole.height}")  // 4 x 2

  // A viewport is in the view's own pixels, so to pan by one pixel, add 1 to x or y.
  part = page.draw(scale, Viewport { x: 2, y: 1, width: 2, height: 1 })
  Console.print("{part.pixels.map(gray => Int(gray))}")  // [13, 0]
}
```

| Call | What it does |
|-|-|
| `PageBuilder.new(width)`, `add_row(lengths)` | Takes rows from the top down. A row that doesn't add up to the width fails with a `RowError`. |
| `finish()` | Finds the photographs, and returns a `Page`. Keep it for as long as the page is on show. |
| `Scale.new(source, output)`, `Scale.near(2.5)` | Makes an exact ratio, or fails with a `ScaleError`. To fit a window, use `Scale.new(page.width(), window_width)`. |
| `page.bounds(scale)` | Returns the viewport of the whole page. |
| `page.draw(scale, viewport)` | Returns a byte for each pixel, row by row. 255 is paper and 0 is ink. |
| `page.draw(scale, viewport, grays)` | Returns the same view in just 4 or 16 grays. |
| `Grays.new(count)` | Chooses 4 or 16 grays, or fails with a `GraysError`. |
| `page.ink_areas(scale, viewport)` | Returns the exact ink area under each pixel, before any smoothing or lift. |
| `page.set_marks(marks)` | Says what's text and what's a photograph, or fails with a `MarkError`. |
| `page.is_photo(x, y)` | Says whether a pixel of the scan counts as part of a photograph. |
| `page.width()`, `height()`, `stored_bytes()` | Return its size, in pixels and in memory. |

A page's sides and a ratio's terms can be up to 2^24, so that exact areas fit in an Int. A side or a coordinate that's out of range panics, so check one from outside with `Side.of(n)` or `Coordinate.of(n)`.

Those limits are far beyond any machine's memory, so set your own on sizes from outside. A view takes a byte for each pixel, and `ink_areas` takes eight. Solid ink takes a byte for each 41 pixels, however few runs it was given as. Loading also spends a little time and memory on the paper to the left of any ink.

## Fewer grays
For an e-ink reader, ask for a view in just the grays that it has.

```stet
import local/grayview { Grays, Page, Picture, Scale }

fn for_reader(page: Page, scale: Scale, count: Int) -> Picture {
  grays = Grays.new(count)  // This fails unless it's 4 or 16.
  page.draw(scale, page.bounds(scale), grays)
}
```

If the number is fixed, pass `:four` or `:sixteen`. The 4 grays are 0, 85, 170 and 255, and the 16 are the multiples of 17. The picture still has a byte for each pixel. A pixel's *full gray* is the one that it has in an ordinary view. It keeps that if it's allowed, and otherwise gets the allowed gray just below or just above.

- **Photographs** mix those two in a fine pattern, which stays put on the page as the view pans. So do pixels that are partly over one.
- **Print** gets the nearer one, except that **faint ink isn't rounded to white**, where a hairline would vanish. It's 170 with 4 grays, and 238 with 16.

## Marks
When the package guesses wrong, give the page a list of marks. Each is a rectangle of the scan's pixels, with the same limits as a viewport.

```stet
import local/grayview { Mark, Page }

fn mark_up(edit page: Page) {
  page.set_marks([
    Mark { left: 0, top: 0, width: 800, height: 480, kind: :text },
    Mark { left: 101, top: 107, width: 96, height: 96, kind: :photo(none) },  // It's measured.
    Mark { left: 400, top: 40, width: 300, height: 200, kind: :photo(7) },  // Its dots are 7 apart.
  ]) catch e {
    Log.line("{e}")  // the mark at index 1 has no spacing, and no screen can be seen there
  }
}
```

- Each list replaces the one before, so an empty list gives the page as it was found.
- Marks are exact to the pixel, and the last one over a pixel wins. Only what's on the page counts.
- Inside its rectangle, a mark outranks all that was found, and the rules on gaps and tables below. Outside it, nothing is reconsidered.
- A spacing is a whole number of pixels from 2 to 24. A mark that has one is smoothed to suit it, whatever ink is there.
- A list is refused if a spacing is out of range, or if it's left out and no screen can be seen. Nothing changes then. The `MarkError` has the first bad mark's `index`, from 0, and its `problem`, which is `:spacing_out_of_range` or `:no_screen`.

A spacing that's left out is measured from the screen that covers most of the mark. That works **where the rectangle is mostly a photograph that was found, and on a plain screen of middle gray that's at least 96 pixels and eight spacings on a side**. Give the spacing for anything smaller, paler or darker, or that's a small part of its rectangle, since it may be missed. At most 256 places are looked at, so either of two screens may win if their shares are within about a tenth of the rectangle, or their border is within about 24 pixels of its middle.

## Photographs
Stripes and waves leave no holes in a screen with **a spacing of 4 to 12, if they're at least three spacings wide, with darkness from 0.3 to 0.7**. The screen and the stripes may be at any angle. Finer or harsher ones may keep their dots.

A photograph that's **away from any other, and has one screen with a spacing of 3 or more**, is never smoothed more widely than a mark with twice that spacing would smooth it, whatever its tones. One of square dots can still be misjudged if it's so dark that the scan has lost the lines between them. Mark it, and give the spacing.

## Print near a photograph
Bare paper ends a photograph when it's **at least 16 pixels wide, and at least twice the spacing of the photograph's dots**. Print beyond such a gap, on any side, counts as text if it would on a page of its own. Print that's nearer than that, or on top of the dots, may be smoothed with the photograph. NOTES.md says what counts as a photograph, and has the exceptions.

## Tables with dot leaders
Rows of separate dots are print when the rows are **at least 12 pixels apart, and at least one and a half times as far apart as the dots in a row**, from center to center. They're drawn as text with their words and figures, alone or beyond a gap from a photograph. The dots needn't line up, and the table may be sideways or a little askew.

Leaders outside that rule can't be told from a pale screen, so they may still be smoothed, alone or beside a photograph.

## Ruled tables
Rules are straight, unbroken lines of even thickness that are **level or upright within 3 degrees, at least 12 pixels apart from center to center, and at most a quarter as thick as that**. They may run one way or both. If a table is text without its rules, then all of it is text with them, alone or beyond a gap. So is an empty grid, or shading of such lines.

Closer or thicker lines may still be smoothed. That includes the lines that figures make if they fill their cells, and join each rule to the next.

## Limits
- **In 4 grays, dust shows**, and so do the stray dots of a highlight with under about 1% ink. 16 grays suit a dirty scan better, and a photograph's mark mends a highlight.
- **Print is taken to be dark on light.** Small white print on black loses contrast, and can break up in 4 grays. Use 16 grays or a closer view for it, and load a negative scan with its ink and paper swapped.
- Print on a tint is smoothed, and so are some tables of single figures that are mostly alike. So is a caption, at times, with a rule between it and its photograph. Mark them as text.
- Very dark square dots whose hairlines the scan has lost may be smoothed too widely or too narrowly. Mark the photograph, and give the spacing.
- A ruled table whose figures fill their cells may be smoothed. Mark it as text.
- Thin, dark bars across a photograph, such as railings, can make it be missed at any spacing. Mark it, and give the spacing.
- A few plain screens are missed, mostly ones that are small and coarse, or very fine and pale. Mark them, and give the spacing.
- A coarse photograph can blur a fine neighbor, even beyond a gap, or take its smoothing and show dots. Mark each with its own spacing.
- Photographs are often missed if the scan's pixels aren't square. Resample the scan first, or mark them with the wider spacing.
- A photograph's mark with no spacing can be accepted over regular print, such as a table, which is then smoothed. So don't count on `:no_screen` to catch a misplaced mark.
- Photographs fade in thumbnails of a few pixels, since smoothing takes in the paper around them. Draw the view larger and shrink it, or use `ink_areas`.
- Thousands of marks that nest or cross are slow to draw. Merge them, and drop those that are hidden.
- The demo draws only the first page of a PBM file, so split one that has several.

## The demo
It draws a made-up newspaper, or a binary PBM scan of your own, as a PGM picture.

    stet build demo/main.stet -o tmp/demo
    tmp/demo tmp/page.pgm --ratio 2.5
    tmp/demo tmp/part.pgm --scan demo/column.pbm --ratio 1.5 --x 100 --y 40 --width 300 --height 200
    tmp/demo tmp/marked.pgm --marks demo/layout.txt
    tmp/demo tmp/e-ink.pgm --grays 4

A file of marks has one on each line: `text` or `photo`, and then its left, top, width and height. A photograph's spacing may follow, as in `photo 816 490 1568 930 6`.

## How it works
- **Runs** of ink take two bytes each, and are kept in blocks of 128 by 128 pixels. An index of about a byte for each row of a block finds them, and blank blocks take no room (runs.stet, loading.stet).
- **Areas** are whole numbers. Each run adds its overlap to a row of accumulators, with vector instructions that take several runs and pixels at once (coverage.stet, slabs.stet, sweeps.stet).
- **Photographs** are found once for each page, by looking at small patches for dense transitions that repeat in two directions (screens.stet, photos.stet). Then only the ink that hangs together with a photograph's dots is kept in it (gaps.stet, pieces.stet, survey.stet). Ink is left as text if there are leaders in its lines, unless its own dots are as far apart one way as the other (leaders.stet, leader_tables.stet). A table's rules are taken out before it's judged (ruling.stet).
- **Marks** are kept whole, in an index of rectangles, and are laid over what was found for each row of a view (marks.stet, rect_index.stet, page_map.stet). A spacing is measured by a vote of patches (spacing.stet).
- **Drawing** mixes lifted text with photographs that are smoothed to suit their dots, in bands on all cores (drawing.stet, shares.stet, smoothing.stet).
- **Fewer grays** are made from each row as it's drawn. Photographs are dithered with a Bayer matrix of 16 by 16, and the rest is rounded (grays.stet).

## Speed
These times are from an AMD EPYC with AVX-512. The benchmarks use pages of 14,400 by 21,600 pixels.

bench/reader.stet is a reader's way through an issue of 12 pages, which take 21 MB each on average. Each is loaded, fitted to a 1920 by 1080 window, and drawn 200 more times at ratios from 1 to 20. It peaks at 58 MB.

| For each page | 4 cores | 1 core | 4 cores, with only AVX2 |
|-|-:|-:|-:|
| Adding the rows | 17 ms | 32 ms | 18 ms |
| Finding the photographs | 19 ms | 46 ms | 60 ms |
| Drawing 201 views | 150 ms | 490 ms | 245 ms |

The times for finding photographs are from before rules and stripes were looked for, which adds about a sixth.

bench/main.stet makes one page that's crammed with fine print and photographs, and takes 38 MB.

| | 4 cores | 1 core |
|-|-:|-:|
| Adding the rows and finding the photographs | 85 ms | 145 ms |
| A 1920 by 1080 window, at 2.5 to 1 | 0.8 ms | 2.5 ms |
| The same, at 7.3 to 1 | 1.6 ms | 6 ms |
| The whole page, at 20 to 1 | 1.2 ms | 4.4 ms |

bench/marks.stet gives a page 4,000 marks. A view slows down with the edges that it can see, so thousands of marks that cross or nest are slow to draw. That nest takes about 6 seconds if the whole page is one pixel.

| On 4 cores | Marking | A window at 2.5 to 1 | The whole page at 20 to 1 |
|-|-:|-:|-:|
| No marks | | 0.6 ms | 1 ms |
| A grid, with spacings up to 24 | 1.3 ms | 2 ms | 6 ms |
| Marks of up to 600 pixels a side, all measured | 60 ms | 0.6 ms | 3.4 ms |
| Marks of up to 14,000 a side, all measured | 170 ms | 2 ms | 2.6 ms |
| Each inside the one before | 1 ms | 28 ms | 180 ms |
| Thin strips that all cross | 1 ms | 64 ms | 450 ms |

Measuring takes about four times as long on one core, or with only AVX2.

bench/grays.stet draws 1920 by 1080 windows in 4 and 16 grays. On its broadsheet they take up to a quarter longer than in full grays. The worst case is a window that's all photograph at 1 to 1, which takes about 1.6 times as long.

## What's proved
These hold for every page, ratio and viewport, on every call that returns. The claims are on the calls in grayview.stet, and theorems.stet has what follows from them. ink.stet says what they mean by ink and area, and proofs/ has the lemmas.

Here a *photograph* is whatever `is_photo` says is one, and *print* is everything else. **Telling them apart correctly is only tested.** A part of a picture that's missed is drawn as print, and words that are taken for a picture are smoothed. A view's pixel is called print, or a photograph, when all that's beneath it is.

**Pages and areas**
- A row is refused exactly when its lengths don't add up to the width or the page is full, and then nothing changes.
- A page has exactly the rows that were accepted.
- `ink_areas` gives each pixel exactly the area of those rows' ink that's beneath it.

**Drawing**
- Any two viewports agree where they overlap, at the same ratio and number of grays. So panning reveals the same pixels as drawing the whole page. Pixels beyond the page are white.
- What counts as a photograph is one map for the whole page, which `is_photo` and every view go by.
- Print is never smoothed. A pixel's full gray comes from its own ink alone, bare paper is white and solid ink is black.
- Print is never fainter than its share of ink by as much as 1 in 255, in any number of grays.
- The contrast lift makes faint print at least half as dark again, before it's rounded to a gray. More ink never gets a lighter gray.
- A photograph's full gray is a weighted mean of the ink around it, apart from rounding. That takes in any paper or print nearby, so its edges fade. A pixel that's partly over a photograph mixes the two treatments by area.

**Fewer grays**
- `Grays.new` accepts exactly 4 and 16.
- Each pixel has an allowed gray that's less than a step from its full gray. So a full gray that's allowed is kept.
- Print has the allowed gray that's nearest to its full gray, except that it's only white if its full gray is. So with 4 grays, a full gray of 254 becomes 170.
- Photographs are dithered. Any 16 by 16 of their pixels that have one full gray average within 0.2 of it.

**Marks**
- `is_photo` is true of a pixel of the page exactly when the last mark over it says photograph, or it has no mark and was found to be one.
- A list that's accepted replaces the one before, and changes neither the rows nor what was found. So it changes no ink area.
- A view's pixel with nothing marked beneath it has the gray that it has with no marks at all, in any number of grays.
- A pixel that's all over marks with one given spacing is smoothed by the width for that spacing.
- A list with a spacing that's out of range is refused. The only other list that can be refused has a photograph on the page with no spacing. The error names a mark of one of those kinds, and no earlier mark has a spacing out of range.
- A list that's refused changes nothing.

**Gaps.** That print beyond a gap stays text is only tested. Two steps toward it are proved:
- A photograph is grown from one tile of 16 by 16 pixels to the next, and never across bare paper as wide as the gap that was chosen for it.
- Ink that's been looked at, and that no photograph grew to, is left as print.

**Ratios and loops**
- `Scale.new` keeps the exact ratio, accepts every reduction whose terms are within the limit, and refuses enlargements.
- `Scale.near` accepts exactly the ratios from 1 to 2^24, and its fraction is between the whole numbers on either side.
- `bounds` cuts nothing off and adds no spare pixel.
- Every loop ends.

## What's only tested
- That no call panics. The indexes and sums that aren't proved are checked as the program runs, and the tests try the limits of sizes, ratios and coordinates.
- Which areas are photographs. They're compared with a plain version in tests/, and are found at many angles and spacings. Sample print isn't taken for them, though NOTES.md and REVIEWS.md list cases that go wrong. The test pages are all synthetic: no real scan has been tried.
- Measuring a mark's spacing: that it suits the dots, when no screen can be seen, and that the first mark with none is the one that's blamed.
- What marks cost. test/marking.sh counts a view's work among 20,000 marks that it can't see, and the work of a large mark and a small one.
- The rule on leaders. Tables are drawn at random, with any spacing that it covers, alone and beyond a gap from any screen.
- The limits on ruled tables, and on stripes and waves. Both are drawn at random within them. In larger trials about one page in 4,000 still had a fault, and so did about one in 100 with stripes in fine dots that were oval or ragged.
- That the smoothing is wide enough to calm the dots and keep their grays, that it's no wider than they need, and that the curve for text is just the one in NOTES.md.
- That dithering is fine: any 4 by 4 pixels of one full gray average within a sixteenth of a step of it. What fewer grays cost is only measured, and no test fails if they get slower.
- The rule on gaps, apart from those two steps: that patches are unpacked from the right pixels, how wide a photograph's gap is, a gap that crosses a single tile, which ink counts as a photograph in its own right, and that a neighbor's wider gap isn't used. Print beyond a gap is tried around photographs that are upright, slanted or round, between two of them, and below two that nearly touch. Tables of figures are tried there too, and so are very dark and very pale screens.
- That a view doesn't pay for what it can't see. test/unseen.sh counts a view's work on pages 500 times as wide and as tall, and test/giant.sh draws the largest page, which couldn't be unpacked.
- That finding photographs takes work in proportion to the page. test/finishing.sh counts it on pages of shading, and on long tables.
- That `Scale.near` is within one part in eight million, and keeps a short decimal exactly.

The tests also compare areas and grays with plain versions that unpack the page, which checks that the claims' definitions mean what they should.
