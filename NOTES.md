# Notes

## Rules that must always hold
1. Before tone adjustment, each pixel holds exactly the ink area beneath it, at any ratio.
2. Panning reveals the same pixels as drawing the whole page at that scale.
3. Whether an area counts as a photograph never depends on the viewport.
4. Fine print that's dark on light stays legible: outside photographs nothing is smoothed, or comes out fainter than its ink.
5. The dots of a printed photograph are calmed, no more widely than they need, and its grays are kept, except where its edges fade into what's around it. One that's away from any other, and has one screen with a spacing of 3 or more, is never smoothed more widely than a mark with twice that spacing would smooth it, whatever its tones. README.md's limits have the exceptions.
6. The page is never unpacked, and a view doesn't pay for the parts that it can't see.
7. A row whose lengths don't add up to the page's width is refused, and changes nothing.
8. Print that a gap parts from a photograph is never taken for part of it. A gap is bare paper that's at least 16 pixels wide, and at least twice the spacing of the photograph's dots. The exception is leaders that are outside rule 9, which may be smoothed, alone or beside a photograph.
9. A table is text, alone or beyond a gap, if its leaders are rows of separate dots, and the rows are at least 12 pixels apart and at least one and a half times as far apart as the dots in a row. So are its words and figures. The dots needn't line up, and the table may be sideways or a little askew.
10. Each pixel of the scan is treated as the last mark over it says, or as it was found if there's none. So rules 8, 9 and 16 are about what's found, and a mark outranks them inside its rectangle.
11. Marks never change an ink area, or the gray of a view's pixel that has nothing marked beneath it.
12. A list of marks that's refused changes nothing.
13. Marking doesn't take the rows again or search the whole page again, and a view doesn't pay for marks that it can't see.
14. In a view of 4 or 16 grays, each pixel has an allowed gray that's less than one step from its full gray. The other rules hold for such a view too. But a highlight with under about 1% ink may count as print, and then comes out too dark.
15. A view that doesn't ask for fewer grays has its full grays, and doesn't pay for the choice.
16. A table that's text without its rules is all text with them, alone or beyond a gap, and so is an empty grid or shading of rules. Rules are straight, unbroken lines of even thickness that are level or upright within 3 degrees, at least 12 pixels apart from center to center, and at most a quarter as thick as that.

## Marks
- A spacing that's out of range is refused even if its mark covers none of the page. A photograph's mark with no spacing needs a screen even if later marks hide all of it.
- A spacing is measured on the part of the mark that's on the page. If no screen covers half of that, the one that's seen most is used. Very regular print, such as leaders, figures or a ruled grid, can pass for a screen here, even where it was found to be text.
- Screens whose spacings are within a pixel or about a quarter of each other count as one when they're measured.
- The paper beyond a marked edge of the page counts as text, in a view's last pixel that's only partly on the page.

## Views
- A ratio is a fraction of two whole numbers, and is at least 1.
- Everything beyond the page is paper. A viewport may hang over the edges, and a last pixel that's only partly on the page is lighter for it.
- A page or a viewport may have no pixels.
- Text with a share c of ink is drawn with darkness 1 - (1 - c)², so a page without photographs is unchanged at 1 to 1.
- Photographs get no lift, and are smoothed at every ratio, including 1 to 1. Coarser dots are smoothed more widely.
- A pixel that's partly over a photograph mixes the two treatments by area.

## Fewer grays
- Print gets the nearest allowed gray, but faint print isn't rounded to white, since a lost hairline is worse than dust. It's only white where its full gray is.
- Photographs are dithered, so that any 16 by 16 pixels of an even full gray average within 2 of it. The pattern is fixed to the reduced page, and not to the viewport.
- A pixel that's partly over a photograph is dithered, unless that part is under about a 4,096th of it.

## Photographs
- An area is a photograph if its transitions are dense, and it repeats in two directions at a right angle, at most 24 pixels apart, unless that's owed to rules or leaders. That takes in screens of 50 lines an inch or finer at 1,200 dots an inch, at any angle. Shading with lines is only just dense enough, so some of it is missed, in whole or in part. Random grain isn't regular, so it's treated as text.
- Stripes or waves leave no holes in a screen with a spacing of 4 to 12, if they're at least three spacings wide, with darkness from 0.3 to 0.7. A wave's width is that of its light or its dark half.
- A photograph of less than 200 pixels on a side may be missed, or 240 if it's dark and its dots are 20 or more apart. So may one that's all under about 4% ink, or over 96%. Now and then another is missed that's near those limits, or has square dots, or a spacing under 3.
- Round, solid dots that cover about 128 by 128 pixels beyond a gap, in any shape, may count as a photograph, unless they're leaders by rule 9. Anything else, such as figures or shading with lines, counts only if it would be found by itself.
- Neighbors whose screens repeat at the same step may share a width of smoothing, even across a gap. That can blur the finer one, or show the coarser one's dots.
- Without marks, the choice is made for tiles of 16 by 16 pixels. A border tile that's mostly something else, such as a frame, may keep its dots. So may one beside another photograph.
- A gap may run in any direction. Narrower paper may end a photograph too: 16 pixels do for dots up to 12 apart, or that are parted by mere hairlines, and 24 do for coarser ones. That cuts off a few stray dots in a bare highlight, which are then treated as text.
- Where two photographs nearly touch, each keeps its own gap, unless the finer one is small enough to be missed. The coarser one's palest highlights may then keep their dots.
- Ink in a gap, such as a rule or a speck, means that the paper isn't bare. Letters that it links to the photograph may go either way, and so may their neighbors in the line.
- Print that's regular enough to pass for shading on a page of its own, such as a long row of l's or a table of zeros, may be smoothed over a different extent beside a photograph.
- Solid shadows and bare highlights that are wider than two tiles have no dots, and are treated as text.

## Tables
- A little askew means up to 3 degrees.
- A line has to be 24 pixels long to be seen as a rule.
- Lines that miss the limit on rules by about a pixel may count as rules too.
- A screen with rules across it is still a photograph, though it can be missed at any spacing.
- If a table's first line is nearer to a photograph than a gap, leaders that fit the photograph's screen may be smoothed as far as they run on with no gap between them.
- Words and figures go with leaders that are in their lines, or the 64 pixels on either side, and within about 500 pixels. Marks that are nearly as far apart as their lines look like a screen, and may be smoothed even there.
- Leaders have to be most of the ink in two patches of 64 by 64 pixels to be seen. So a few dots between words or column rules may not save a column of like words, and are then smoothed with it.
- Shading with lines is treated as text if it's in line with leaders and that near. So, now and then, is a photograph that's narrow, very dark or very pale.
- Hairline shading that the scan has broken into dots can pass for leaders, and is then text.
