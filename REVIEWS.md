# Reviews

## 2027-01-09, at f8db668
Five bugs were found. All are in what counts as a photograph, or in what follows from that. None is in ink areas or panning.

The story and the screen are the demo's (`sample.story` and `sample.is_in_dot`). A rectangle is (left, top, width, height), and division of whole numbers rounds down.

### Bugs, worst first
**1. Stripes or waves in a photograph keep their dots, and come out too dark.**
- **Input.** A page of 600 by 600 is the screen at spacing 6 and 45 degrees. Its darkness is 0.65 where y / 18 is even, and 0.35 elsewhere, as for steps or a boarded wall.
- **Right answer.** It's a photograph, so its dots are calmed and its grays are kept (rule 5). No exception in NOTES.md fits it. With a mark, the pixels in (60, 60, 80, 80) at 3 to 1 are from 65 to 189, and average 125.
- **What it did.** None of the page counts as photograph. Those pixels are from 0 to 255, and average 89.
- It also leaves holes in a photograph that's found. Make the darkness 0.5, with those stripes at just 0.55 and 0.45 inside (150, 150, 300, 300). Then 71,424 pixels count as text, and the same view averages 87 in place of 127.
- The demo's own lighthouse has such holes in its sea. On a page of 1,008 by 600, with darkness `lighthouse(x / 600.0, y / 600.0)`, spacing 12 and 45.7 degrees, 31,360 pixels that are at least 32 inside the edges count as text.
- Of 367 random photographs with stripes 2 to 6 spacings wide, 48 lost more than 5%, and most of those lost everything.

**2. In 4 grays, a photograph's palest highlight turns darker than the tones around it.**
- **Input.** A page of 600 by 400 is the screen at spacing 7.3 and 45 degrees, with darkness 0.1 for x under 300 and 0.01 from there on. It has no marks, and is drawn at 20 to 1 in 4 grays.
- **Right answer.** The right half is nearly white, and lighter than the left. Its full grays in (17, 2, 11, 16) average 252, and the left's in (2, 2, 11, 16) average 238. Rule 14 says that a photograph's grays are kept in such a view too. Even as print, the ticket would have it white.
- **What it did.** The right half averages **174**, and the left 237. At 10 to 1 the right averages 213. In 16 grays at 20 to 1, the halves are alike, at 239 and 238.
- A sky that fades to white gets a dark fringe in the same way. A whole page of that screen at darkness 0.03 goes from 245 to 173 at 10 to 1. The open question in NOTES.md gives the cost of its choice as dirt and bolder print, and doesn't mention photographs.

**3. A table of figures is blotted out by a photograph that's beyond a gap.**
- **Input.** The table is 800 by 180, in cells of 12 by 12. Let i = x / 12, j = y / 12, u = x mod 12 and v = y mod 12. There's only ink where u < 7 and v < 9. A cell is a "1" if (i² + j³ + ij) mod 11 < 3, with ink where u is 3 or 4. Otherwise it's a "0", which is all ink except where 2 ≤ u < 5 and 2 ≤ v < 7. On a page of 800 by 476, rows 0 to 255 are the screen at spacing 8.5, 45 degrees and darkness 0.4, and the table starts at row 296.
- **Right answer.** All of the table is text, by rule 8. The gap is 40 pixels, and none of the table counts as photograph on a page of its own, or on this page with the photograph left out. README.md says that print beyond a gap then counts as text.
- **What it did.** 17,391 of the table's 39,450 pixels of ink count as photograph.
- It's rare, but it happens in real type. It hit 1 of 307 tables of single figures, and none of 2,651 pages of other print. That one was 12.5-pixel DejaVu Sans Bold, 47 pixels below a screen of spacing 18.5, and its figures were smoothed to a flat gray.

**4. A photograph's mark with no spacing is accepted over print that has no screen.**
- **Input.** The table of bug 3 is alone on a page of 800 by 180, and is given photograph (0, 0, 800, 180) with no spacing.
- **Right answer.** It's refused with `:no_screen`. NOTES.md says that print and leaders only count as a screen where they were found as a photograph, and nothing is found on this page.
- **What it did.** The mark is accepted, so the table is smoothed with no warning.
- In real type, on pages where nothing was found, such a mark was accepted over 18 of 125 price lists with leaders, 16 of 124 league tables, and none of 125 pages of prose.

**5. A few plain screens are missed altogether, though they're inside the limits in NOTES.md.** Each should be found, since it's at least 200 pixels on a side, has from 4% to 96% ink, and isn't both dark and 20 or more apart. No pixel of any counts as photograph.
- A page of 600 by 600 is all the screen at spacing 2.8, 45 degrees and darkness 0.1, which is 7% ink.
- A page of 400 by 400 is bare but for the screen at spacing 19.5, 44 degrees and darkness 0.83 in (125, 4, 200, 200). About 20 of 100,000 squares of that size were missed like this, all dark and from 18.4 to 19.9 apart.
- The same page has the screen at spacing 23.8, 45 degrees and darkness 0.5 in (38, 70, 200, 200).

### Known gaps, for the owner to decide
- **Dirt in 4 grays** (the open question in NOTES.md). Paper with one speck in each 37 by 27 pixels has full grays of 254 and 255. At 20 to 1 in 4 grays, two fifths of its pixels are 170. The ticket asks for the nearest gray, which is white. Bug 2 comes with the same choice.
- **Tables of single figures can be smoothed on a page of their own.** NOTES.md allows that for marks that are nearly as far apart as their lines. It happened to 27 of 280 tables that were mostly zeros, like baseball scores, in 4.5 to 8 point type at 200 to 400 dots an inch. The worst that I looked at lost over half of its ink.
- **Print on a tint is still smoothed unless it's marked:** 37,342 of the story's 49,881 pixels of ink, on a screen of darkness 0.2.
- **Photographs fade in thumbnails,** because smoothing takes in the paper around them, and beyond the page. A page of 600 by 600 that's all a screen of half ink averages 132 when it's drawn 30 pixels wide, 157 at 4 wide, and 223 as one pixel. Rule 5 says that grays are kept.
- **4,000 nested marks are slow to draw.** The broadsheet took a quarter of a second at 20 to 1, and 8 seconds as one pixel.
- **The demo draws only the first page of a PBM file that has two,** and doesn't say so.

### What else was tried, with no bug found
- 300,000 views of random pages and marks, with extreme ratios, coordinates and empty sizes. None panicked, and each pixel in 4 grays was allowed and within a step.
- 6,000 even screens, for how well their dots are calmed. 10,000 marks on the smallest screens that README.md promises to measure, of which none was refused. 2,000 photographs with detail, ragged dots or specks.
- 2,100 pages of prose, figures, timetables and leaders in real type. None counted as photograph.
- 14 awkward broadsheets, such as a checkerboard, grain, hatching and graph paper. Each was finished in under 0.6 s, and 4 grays took at most about 1.3 times as long as full ones. The largest page, with ink in its corners, gave the exact area.
- `Scale.near` on every ratio of three decimal places up to 2,000, and on 2 million random ones.
- The demo, with a scan that's cut short, empty, reached by a link or its own output, and with bad options and layouts.

No real scan or e-ink reader was at hand.
