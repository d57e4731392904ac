# grayview
grayview is a Stet package that draws reduced gray views of very large black-and-white scans, such as a newspaper archive's. You give it a page as the lengths of its runs of paper and ink, and ask for any part of it at any reduction. It never unpacks the page, so a window on a broadsheet takes a few milliseconds. It darkens fine print so that it stays legible, and smooths printed photographs so that their dots don't show.

The areas of ink are proved to be exact, and panning is proved to reveal the same pixels. Telling photographs from print is a guess that's only tested, and you can overrule it with [marks](#marks). See [what's proved](#whats-proved), [what's only tested](#whats-only-tested) and the [limits](#limits).

## Drawing a view
Start a project with `stet new viewer tool empty`. In its folder, add the package with `stet add path/to/grayview local/grayview`. Then save this as src/main.stet, and run it with `stet run`.

```stet
import local/grayview { PageBuilder, Scale, Viewport }

fn main() {
  // A row is the lengths of its paper, ink, paper and so on.
  var builder = PageBuilder.new(6)
  builder.add_row([1, 1, 4])
  builder.add_row([0, 2, 2, 2])
  builder.add_row([3, 3])
  page = builder.finish()

  scale = Scale.new(3, 2)  // Three pixels of the scan become two of the view.
  whole = page.draw(scale, page.bounds(scale))
  Console.print("{whole.width} x {whole.height}")  // 4 x 2

  // A viewport is in the view's own pixels, so to pan by one pixel, add 1 to x or y.
  part = page.draw(scale, Viewport { x: 2, y: 1, width: 2, height: 1 })
  Console.print("{part.pixels.map(gray => Int(gray))}")  // [13, 0]
}
```

1. **Load the page.** `PageBuilder.new(width)` starts one, and `add_row(lengths)` takes its rows from the top down. A row that starts with ink begins with a 0. A row that doesn't add up to the width fails with a `RowError`, and you can go on loading.
2. **Finish it.** `finish()` finds the photographs and returns a `Page`. That takes longer than drawing does, so keep the page for as long as it's on show.
3. **Choose a ratio.** It's a fraction of two whole numbers, and is at least 1. `Scale.new(source, output)` and `Scale.near(2.5)` make one, or fail with a `ScaleError`. To fit a window, use `Scale.new(page.width(), window_width)`.
4. **Draw.** `page.draw(scale, viewport)` returns a byte for each pixel, row by row, where 255 is paper and 0 is ink. `page.bounds(scale)` is the viewport of the whole page. A viewport may hang over the edges, and everything beyond them is paper.

You can ask a page a few more things.
- `page.ink_areas(scale, viewport)` returns the exact area of ink under each pixel, before any smoothing or darkening.
- `page.is_photo(x, y)` says whether a pixel of the scan counts as part of a photograph.
- `page.width()` and `page.height()` give its size in pixels, and `page.stored_bytes()` gives its size in memory.

## The demo
The demo draws a made-up newspaper, or a binary PBM scan of your own, as a PGM picture. Run these commands in the package's folder.

    stet build demo/main.stet -o tmp/demo
    tmp/demo tmp/page.pgm --ratio 2.5
    tmp/demo tmp/part.pgm --scan demo/column.pbm --ratio 1.5 --x 100 --y 40 --width 300 --height 200
    tmp/demo tmp/marked.pgm --marks demo/layout.txt
    tmp/demo tmp/e-ink.pgm --grays 4

A file of marks has one on each line: `text` or `photo`, and then its left, top, width and height. A photograph's spacing may follow, as in `photo 816 490 1568 930 6`.

## Fewer grays
For an e-ink reader, ask for a view in just the grays that it has.

```stet
import local/grayview { Grays, Page, Picture, Scale }

fn for_reader(page: Page, scale: Scale, count: Int) -> Picture {
  grays = Grays.new(count)  // This fails with a GraysError unless it's 4 or 16.
  page.draw(scale, page.bounds(scale), grays)
}
```

If the number is fixed, pass `:four` or `:sixteen`. The 4 grays are 0, 85, 170 and 255, and the 16 are the multiples of 17. The picture still has a byte for each pixel. A pixel's *full gray* is the one that it has in an ordinary view. It keeps that if it's allowed, and otherwise gets the allowed gray just below or just above.

- **Photographs** mix those two in a fine pattern, which stays put on the page as the view pans. So do pixels that are partly over a photograph.
- **Print** gets the nearer one, except that **faint ink isn't rounded to white**, where a hairline would vanish. It's 170 with 4 grays, and 238 with 16.

## Marks
When the package guesses wrong, give the page a list of marks. Each is a rectangle of the scan's pixels, which is either text or a photograph. A photograph is printed as a grid of dots, called a *screen*, and its *spacing* is how far apart they are.

```stet
import local/grayview { Mark, Page }

fn mark_up(edit page: Page) {
  page.set_marks([
    Mark { left: 0, top: 0, width: 800, height: 480, kind: :text },
    Mark { left: 101, top: 107, width: 96, height: 96, kind: :photo(none) },  // It's measured.
    Mark { left: 400, top: 40, width: 300, height: 200, kind: :photo(7) },  // Its dots are 7 apart.
  ]) catch e {
    Log.line("{e}")  // the mark at index 1 has no spacing, and no screen can be seen there
  }
}
```

- Each list replaces the one before, so an empty list gives the page as it was found.
- Marks are exact to the pixel, and the last one over a pixel wins. Only what's on the page counts.
- Inside its rectangle, a mark outranks all that was found, and everything in the next section. Outside it, nothing is reconsidered.
- A spacing is a whole number of pixels from 2 to 24. A mark that has one is smoothed to suit it, whatever ink is there.
- A list is refused if a spacing is out of range, or if it's left out and no screen can be seen. Nothing changes then. The `MarkError` has the first bad mark's `index`, from 0, and its `problem`, which is `:spacing_out_of_range` or `:no_screen`.

A spacing that's left out is measured from the screen that covers most of the mark. That works where the rectangle is mostly a photograph that was found, and on a plain screen of middle gray that's at least 96 pixels and eight spacings on a side.

## What counts as a photograph
An area is a photograph if it goes from ink to paper densely, and repeats in two directions at a right angle, at most 24 pixels apart. That takes in screens of 50 lines an inch or finer at 1,200 dots an inch, at any angle. Random grain doesn't repeat, so it's text. The choice is made once, for tiles of 16 by 16 pixels.

The package also keeps to the following rules. They're only tested, and most of them failed now and then in large trials, as the [limits](#limits) say.

- **Smoothing suits the dots.** A photograph that's away from any other, and has one screen with a spacing of 3 or more, is smoothed no more widely than a mark with twice that spacing would smooth it, whatever its tones.
- **Stripes and waves leave no holes** in a screen with a spacing of 4 to 12, if they're at least three spacings wide, with darkness from 0.3 to 0.7. A wave's width is that of its light or its dark half. The screen and the stripes may be at any angle.
- **A gap ends a photograph.** A gap is bare paper that's at least 16 pixels wide, and at least twice the spacing of the photograph's dots. It may run in any direction. Print beyond it counts as text if it would on a page of its own.
- **A table with dot leaders is text,** with its words and figures, alone or beyond a gap. Leaders are rows of separate dots. The rows have to be at least 12 pixels apart, and at least one and a half times as far apart as the dots in a row, from center to center. The dots needn't line up, and the table may be sideways or up to 3 degrees askew.
- **A ruled table is text** if it's text without its rules, alone or beyond a gap. So is an empty grid, or shading of such lines. Rules are straight, unbroken lines of even thickness that are level or upright within 3 degrees, at least 12 pixels apart from center to center, and at most a quarter as thick as that. They may run one way or both.

NOTES.md has the finer points.

## What's proved
These hold for every page, ratio and viewport, on every call that returns. The claims are on the calls in grayview.stet, and theorems.stet has what follows from them. ink.stet says what they mean by ink and area, and proofs/ has the lemmas.

Here a *photograph* is whatever `is_photo` says is one, and *print* is everything else. **Telling them apart correctly is only tested.** A part of a picture that's missed is drawn as print, and words that are taken for a picture are smoothed. A view's pixel is called print, or a photograph, when all that's beneath it is.

**Pages and areas**
- A row is refused exactly when its lengths don't add up to the width or the page is full, and then nothing changes.
- A page has exactly the rows that were accepted.
- `ink_areas` gives each pixel exactly the area of those rows' ink that's beneath it.

**Drawing**
- Any two viewports agree where they overlap, at the same ratio and number of grays. So panning reveals the same pixels as drawing the whole page. Pixels beyond the page are white.
- What counts as a photograph is one map for the whole page, which `is_photo` and every view go by.
- Print is never smoothed. A pixel's full gray comes from its own ink alone, bare paper is white and solid ink is black.
- Print is never fainter than its share of ink by as much as 1 in 255, in any number of grays.
- The darkening, or *contrast lift*, makes faint print at least half as dark again, before it's rounded to a gray. More ink never gets a lighter gray.
- A photograph's full gray is a weighted mean of the ink around it, apart from rounding. That takes in any paper or print nearby, so its edges fade. A pixel that's partly over a photograph mixes the two treatments by area.

**Fewer grays**
- `Grays.new` accepts exactly 4 and 16.
- Each pixel has an allowed gray that's less than a step from its full gray. So a full gray that's allowed is kept.
- Print has the allowed gray that's nearest to its full gray, except that it's only white if its full gray is. So with 4 grays, a full gray of 254 becomes 170.
- Photographs are dithered. Any 16 by 16 of their pixels that have one full gray average within 0.2 of it.

**Marks**
- `is_photo` is true of a pixel of the page exactly when the last mark over it says photograph, or it has no mark and was found to be one.
- A list that's accepted replaces the one before, and changes neither the rows nor what was found. So it changes no ink area.
- A view's pixel with nothing marked beneath it has the gray that it has with no marks at all, in any number of grays.
- A pixel that's all over marks with one given spacing is smoothed by the width for that spacing.
- A list with a spacing that's out of range is refused. The only other list that can be refused has a photograph on the page with no spacing. The error names a mark of one of those kinds, and no earlier mark has a spacing out of range.
- A list that's refused changes nothing.

**Gaps.** That print beyond a gap stays text is only tested. Two steps toward it are proved:
- A photograph is grown from one tile of 16 by 16 pixels to the next, and never across bare paper as wide as the gap that was chosen for it.
- Ink that's been looked at, and that no photograph grew to, is left as print.

**Ratios and loops**
- `Scale.new` keeps the exact ratio, accepts every reduction whose terms are within the limit, and refuses enlargements.
- `Scale.near` accepts exactly the ratios from 1 to 2^24, and its fraction is between the whole numbers on either side.
- `bounds` cuts nothing off and adds no spare pixel.
- Every loop ends.

## What's only tested
The test pages are all made up. No real scan or e-ink reader has been tried.

- **No call panics.** The indexes and sums that aren't proved are checked as the program runs, and the tests try the limits of sizes, ratios and coordinates.
- **Photographs are told from print.** What's found is compared with a plain version in tests/. Screens are tried at many angles and spacings, and so is sample print.
- **The rules on leaders, ruled tables, stripes and waves hold.** Tables and stripes are drawn at random within those rules, and the tables are tried both alone and beyond a gap. Ruled tables whose figures fill their cells are left out, apart from two.
- **Print beyond a gap stays text,** apart from the two steps that are proved. So it's only tested that patches are unpacked from the right pixels, how wide a photograph's gap is, that a gap can cross a single tile, which ink is a photograph in its own right, and that a neighbor's wider gap isn't used. Print is tried around photographs that are upright, slanted or round, between two of them, and below two that nearly touch. Tables of figures are tried there too, and so are very dark and very pale screens.
- **The smoothing is as wide as it should be.** It calms the dots and keeps their grays, and is no wider than they need.
- **A mark's spacing is measured well.** It suits the dots, a mark is refused when no screen can be seen, and the first such mark is the one that's blamed.
- **Text follows the curve in NOTES.md,** and dithering is fine enough that any 4 by 4 pixels of one full gray average within a sixteenth of a step of it.
- **`Scale.near` is within one part in eight million,** and keeps a short decimal exactly.
- **A view doesn't pay for what it can't see.** test/unseen.sh counts a view's work on pages 500 times as wide and as tall, and test/giant.sh draws the largest page, which couldn't be unpacked. test/marking.sh counts a view's work among 20,000 marks that it can't see, and the work of a large mark and a small one.
- **Finding photographs takes work in proportion to the page.** test/finishing.sh counts it on pages of shading, and on long tables.

The tests also compare areas and grays with plain versions that unpack the page, which checks that the claims' definitions mean what they should. What fewer grays cost is only measured, and no test fails if they get slower.

## Limits
The rates here are from trials on made-up pages, which were often chosen to be hard.

### Print that may be smoothed
**Mark it as text,** which mends any of these.
- Print on a tint or on top of a photograph is smoothed.
- Print that's nearer to a photograph than a gap may be smoothed with it. Leaders that start that near, and fit its screen, may be smoothed as far as they run on with no gap.
- A rule or a speck in a gap means that the paper isn't bare. So a caption with a rule between it and its photograph had some of its first line smoothed about one time in four. Letters that are linked like that can take their neighbors with them.
- Even beyond a gap, about 1 table of figures in 10,000 was smoothed where it wouldn't have been alone, and so were about 3 ruled tables in 11,000.
- Very regular print, such as a long row of l's or a table of single figures that are mostly zeros, can pass for a screen on a page of its own. About 1 such table in 10 did. Beside a photograph, more or less of it may be smoothed.
- A ruled table whose figures fill their cells may be smoothed, since they join each rule to the next. About 1 in 50 was. So may a table whose lines are closer or thicker than the rule allows.
- Leaders that are outside their rule can't be told from a pale screen, alone or beside a photograph. Nor can any marks that are nearly as far apart as their lines, even in line with leaders.
- A few dots between words or column rules may be too few to be seen as leaders. They're then smoothed with a column of like words.

### Photographs that may keep their dots
What's missed is drawn as print, so it's too dark as well. **Mark it as a photograph, and give the spacing,** which mends any of these.
- A photograph of less than 200 pixels on a side may be missed, or 240 if it's dark and its dots are 20 or more apart. So may one that's all under about 4% ink, or over 96%.
- Now and then a plain screen is missed though it's within those limits. Most are small and coarse, or pale with a spacing under 3. Under 1% of screens of square dots were missed too, in whole or in part.
- Thin, dark bars across a photograph, such as railings, can make it be missed at any spacing. A screen at spacing 6, 45 degrees and darkness 0.3 is missed whole behind upright bars that are 3 thick and 20 apart.
- Stripes or waves that are finer or harsher than their rule may leave holes. Even within it, about 1 page in 5,000 had one, and 1 in 100 did if its dots were fine and oval or ragged.
- Photographs are often missed if the scan's pixels aren't square. About a third were at 2 to 1. Give the wider spacing, or resample the scan first.
- Shading with lines is only just dense enough, so some is missed, in whole or in part. It can also pass for leaders if the scan has broken its hairlines into dots.
- Shading that's in line with leaders, and within about 500 pixels of them, is treated as text. So, now and then, is a photograph there that's narrow, very dark or very pale.
- A tile at a photograph's border may keep its dots if it's mostly something else, such as a frame, or is beside another photograph. So may the stray dots of a very pale highlight, above all where a finer photograph nearly touches a coarse one.

### Smoothing of the wrong width
- Very dark square dots whose hairlines the scan has lost may be smoothed too widely or too narrowly, mostly if the photograph has few middle tones. Round dots were smoothed too widely in about 2 photographs of 30,000. Mark the photograph, and give the spacing.
- Neighbors whose screens repeat at the same step may share a width of smoothing, even beyond a gap. That can blur the finer one, or more rarely show the coarser one's dots. Mark each with its own spacing.
- Photographs fade in thumbnails of a few pixels, since smoothing takes in the paper around them. Draw the view larger and shrink it, or use `ink_areas`.

### Marks with no spacing
- A screen may not be seen if it's under 96 pixels or eight spacings on a side, far from middle gray, or a small part of its rectangle. Give the spacing.
- At most 256 places are looked at. So either of two screens may win if their shares are within about a tenth of the rectangle, or their border is within about 24 pixels of its middle. Give each screen its own mark.
- Such a mark can be accepted over regular print, such as leaders, figures or a ruled grid, which is then smoothed. Check where your marks fall, and don't count on `:no_screen` to catch a misplaced one.

### Tones
- In 4 grays, dust shows, since faint ink isn't rounded to white. Use 16 grays for a dirty scan.
- A highlight with under about 1% ink may count as print. In 4 grays it then comes out darker than the tones around it, and a sky that fades to white gets a dark fringe. Mark the whole photograph.
- Print is taken to be dark on light. Small white print on black loses contrast, and can break up or vanish in 4 grays. Use 16 grays or a closer view for it, and load a negative scan with its ink and paper swapped.

### Size and time
- A page's sides and a ratio's terms can be up to 2^24, so that exact areas fit in an Int. A side or a coordinate that's out of range panics, in a viewport or in a mark. Check one from outside with `Side.of(n)` or `Coordinate.of(n)`.
- Those limits are far beyond any machine's memory, so set your own on sizes from outside. A view takes a byte for each pixel, and `ink_areas` takes eight. Solid ink takes a byte for each 41 pixels, however few runs it was given as. Loading also spends a little time and memory on the paper to the left of any ink.
- `finish` is slower on a page that's full of nearly regular figures, grids or patterns. The worst pattern that was found would take over ten seconds for a broadsheet on one core. Finish each page once, away from anything that has to answer quickly.
- Thousands of marks that nest or cross are slow to draw. With 4,000 nested ones, a broadsheet takes about 6 seconds to draw as one pixel. Merge them, and drop those that are hidden.
- The demo draws only the first page of a PBM file, and doesn't say so. Split a file that has several.

## Speed
These times are the medians of a few runs on a shared Intel Xeon with AVX-512, where one run can differ from the next by a fifth or more. The benchmarks use pages of 14,400 by 21,600 pixels. To run one, build it with `stet build`, as for the demo.

bench/reader.stet is a reader's way through an issue of 12 pages, which take 21 MB each on average. Each is loaded, fitted to a 1920 by 1080 window, and drawn 200 more times at ratios from 1 to 20. It peaks at about 60 MB.

| For each page | 4 cores | 1 core | 4 cores, with only AVX2 |
|-|-:|-:|-:|
| Adding the rows | 26 ms | 45 ms | 26 ms |
| Finding the photographs | 40 ms | 91 ms | 97 ms |
| Drawing 201 views | 300 ms | 820 ms | 440 ms |

bench/main.stet makes one page that's crammed with fine print and photographs, and takes 38 MB.

| | 4 cores | 1 core |
|-|-:|-:|
| Adding the rows and finding the photographs | 135 ms | 330 ms |
| A 1920 by 1080 window, at 2.5 to 1 | 1.8 ms | 4.3 ms |
| The same, at 7.3 to 1 | 3 ms | 10 ms |
| The whole page, at 20 to 1 | 2.5 ms | 8.5 ms |

bench/marks.stet gives a page 4,000 marks. A view slows down with the edges that it can see.

| On 4 cores | Marking | A window at 2.5 to 1 | The whole page at 20 to 1 |
|-|-:|-:|-:|
| No marks | | 1.1 ms | 1.7 ms |
| A grid, with spacings up to 24 | 1.3 ms | 3.5 ms | 9 ms |
| Marks of up to 600 pixels a side, all measured | 150 ms | 1.4 ms | 5 ms |
| Marks of up to 14,000 a side, all measured | 210 ms | 3.2 ms | 3.8 ms |
| Each inside the one before | 0.8 ms | 46 ms | 270 ms |
| Thin strips that all cross | 1.2 ms | 95 ms | 610 ms |

Measuring takes about three times as long on one core, or with only AVX2.

bench/grays.stet draws 1920 by 1080 windows in 4 and 16 grays. On its broadsheet they take up to a fifth longer than in full grays. The worst case is a window that's all photograph at 1 to 1, which takes about 1.4 times as long.

## How it works
- **Runs** of ink take two bytes each, and are kept in blocks of 128 by 128 pixels. An index of about a byte for each row of a block finds them, and blank blocks take no room (runs.stet, loading.stet).
- **Areas** are whole numbers. Each run adds its overlap to a row of accumulators, with vector instructions that take several runs and pixels at once (coverage.stet, slabs.stet, sweeps.stet).
- **Screens** are recognized in patches of 64 by 64 pixels, by comparing each with itself a short shift away (patch.stet, shifts.stet, counts.stet, screens.stet). That gives the distance between the dots, and their shape (distances.stet, shapes.stet, stripes.stet). In the code, a *pitch* is the shift that a screen repeats at, and a *spacing* is what it's smoothed by.
- **Photographs** are found once for each page, by following each screen to its edges (photos.stet, survey.stet). Only the ink that hangs together with a photograph's dots is kept in it (gaps.stet, pieces.stet). Ink is left as text if there are leaders in its lines, unless its own dots are as far apart one way as the other (leaders.stet, leader_tables.stet). A table's rules are taken out before it's judged (ruling.stet).
- **Marks** are kept whole, in an index of rectangles, and are laid over what was found for each row of a view (marks.stet, rect_index.stet, page_map.stet). A spacing is measured by a vote of patches (spacing.stet).
- **Drawing** mixes darkened text with photographs that are smoothed to suit their dots, in bands on all cores (drawing.stet, shares.stet, smoothing.stet).
- **Fewer grays** are made from each row as it's drawn. Photographs are dithered with a Bayer matrix of 16 by 16, and the rest is rounded (grays.stet).

To check a change, run `stet prove --thorough` and then `stet test --thorough --scripts`.
