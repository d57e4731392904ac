# Notes

## Rules that must always hold
README.md says what counts as a gap, as leaders and as a ruled table. Its limits list the known exceptions to rules 4 to 6.

1. Before tone adjustment, each pixel holds exactly the ink area beneath it, at any ratio.
2. The viewport changes nothing. Panning reveals the same pixels as drawing the whole page at that scale, and the same areas count as photographs.
3. Fine print that's dark on light stays legible: outside photographs nothing is smoothed, or comes out fainter than its ink.
4. The dots of a printed photograph are calmed, and its grays are kept, except where its edges fade into what's around it. It's smoothed no more widely than its dots need, which is at most what a mark with twice their spacing would do, for a lone screen with a spacing of 3 or more.
5. Print that a gap parts from a photograph isn't taken for part of it.
6. A table with dot leaders is text, and so is a ruled table that's text without its rules, alone or beyond a gap.
7. Each pixel of the scan is treated as the last mark over it says, or as it was found if there's none. So a mark outranks rules 5 and 6 inside its rectangle. It never changes an ink area, or the gray of a view's pixel that has nothing marked beneath it.
8. In a view of 4 or 16 grays, each pixel has an allowed gray that's less than one step from its full gray. The other rules hold for such a view too.
9. A row whose lengths don't add up to the page's width is refused. A row or a list of marks that's refused changes nothing.
10. The page is never unpacked, and marking doesn't take its rows again or search all of it again. A view doesn't pay for ink or marks that it can't see, or for fewer grays if it doesn't ask for them.

## Views
- A page or a viewport may have no pixels.
- A last pixel that's only partly on the page is lighter for it. The paper beyond a marked edge of the page counts as text there.
- Text with a share c of ink is drawn with darkness 1 - (1 - c)², so a page without photographs is unchanged at 1 to 1.
- Photographs get no lift, and are smoothed at every ratio, including 1 to 1. Coarser dots are smoothed more widely.
- In fewer grays, a pixel is rounded as print if under about a 4,096th of it is over a photograph.

## Marks
- A spacing that's out of range is refused even if its mark covers none of the page. A photograph's mark with no spacing needs a screen even if later marks hide all of it.
- A spacing is measured on the part of the mark that's on the page. If no screen covers half of that, the one that's seen most is used. Screens whose spacings are within a pixel or about a quarter of each other count as one.

## Photographs
- Solid shadows and bare highlights that are wider than two tiles have no dots, and are treated as text.
- Paper that's narrower than a gap may end a photograph too. 16 pixels do for dots up to 12 apart, or that are parted by mere hairlines, and 24 do for coarser ones. Stray dots that this cuts off are treated as text.
- Where two photographs nearly touch, each keeps its own gap, unless the finer one is small enough to be missed.
- Round, solid dots that cover about 128 by 128 pixels beyond a gap, in any shape, may count as a photograph, unless they're leaders. Anything else there, such as figures or shading with lines, counts only if it would be found by itself.

## Tables
- A line has to be 24 pixels long to be seen as a rule, and may count as one if it misses the other limits by about a pixel. A screen with rules across it is still a photograph.
- Leaders have to be most of the ink in two patches of 64 by 64 pixels to be seen. Words and figures go with leaders that are in their lines, or the 64 pixels on either side, and within about 500 pixels.
