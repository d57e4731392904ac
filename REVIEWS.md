# Reviews
The first review's bugs 1 and 3, and the second's 1, 2 and 4, have been fixed. README.md lists the other findings as limits.

## 2027-01-09, at f8db668
Five bugs were found. All are in what counts as a photograph, or in what follows from that. None is in ink areas or panning.

The story and the screen are the demo's (`sample.story` and `sample.is_in_dot`). A rectangle is (left, top, width, height), and division of whole numbers rounds down.

### Bugs, worst first
**1. Stripes or waves in a photograph keep their dots, and come out too dark.**
- **Input.** A page of 600 by 600 is the screen at spacing 6 and 45 degrees. Its darkness is 0.65 where y / 18 is even, and 0.35 elsewhere, as for steps or a boarded wall.
- **Right answer.** It's a photograph, so its dots are calmed and its grays are kept (rule 5). No exception in NOTES.md fits it. With a mark, the pixels in (60, 60, 80, 80) at 3 to 1 are from 65 to 189, and average 125.
- **What it did.** None of the page counts as photograph. Those pixels are from 0 to 255, and average 89.
- It also leaves holes in a photograph that's found. Make the darkness 0.5, with those stripes at just 0.55 and 0.45 inside (150, 150, 300, 300). Then 71,424 pixels count as text, and the same view averages 87 in place of 127.
- The demo's own lighthouse has such holes in its sea. On a page of 1,008 by 600, with darkness `lighthouse(x / 600.0, y / 600.0)`, spacing 12 and 45.7 degrees, 31,360 pixels that are at least 32 inside the edges count as text.
- Of 367 random photographs with stripes 2 to 6 spacings wide, 48 lost more than 5%, and most of those lost everything.

**2. In 4 grays, a photograph's palest highlight turns darker than the tones around it.**
- **Input.** A page of 600 by 400 is the screen at spacing 7.3 and 45 degrees, with darkness 0.1 for x under 300 and 0.01 from there on. It has no marks, and is drawn at 20 to 1 in 4 grays.
- **Right answer.** The right half is nearly white, and lighter than the left. Its full grays in (17, 2, 11, 16) average 252, and the left's in (2, 2, 11, 16) average 238. Rule 14 says that a photograph's grays are kept in such a view too. Even as print, the ticket would have it white.
- **What it did.** The right half averages **174**, and the left 237. At 10 to 1 the right averages 213. In 16 grays at 20 to 1, the halves are alike, at 239 and 238.
- A sky that fades to white gets a dark fringe in the same way. A whole page of that screen at darkness 0.03 goes from 245 to 173 at 10 to 1. The open question in NOTES.md gives the cost of its choice as dirt and bolder print, and doesn't mention photographs.

**3. A table of figures is blotted out by a photograph that's beyond a gap.**
- **Input.** The table is 800 by 180, in cells of 12 by 12. Let i = x / 12, j = y / 12, u = x mod 12 and v = y mod 12. There's only ink where u < 7 and v < 9. A cell is a "1" if (i² + j³ + ij) mod 11 < 3, with ink where u is 3 or 4. Otherwise it's a "0", which is all ink except where 2 ≤ u < 5 and 2 ≤ v < 7. On a page of 800 by 476, rows 0 to 255 are the screen at spacing 8.5, 45 degrees and darkness 0.4, and the table starts at row 296.
- **Right answer.** All of the table is text, by rule 8. The gap is 40 pixels, and none of the table counts as photograph on a page of its own, or on this page with the photograph left out. README.md says that print beyond a gap then counts as text.
- **What it did.** 17,391 of the table's 39,450 pixels of ink count as photograph.
- It's rare, but it happens in real type. It hit 1 of 307 tables of single figures, and none of 2,651 pages of other print. That one was 12.5-pixel DejaVu Sans Bold, 47 pixels below a screen of spacing 18.5, and its figures were smoothed to a flat gray.

**4. A photograph's mark with no spacing is accepted over print that has no screen.**
- **Input.** The table of bug 3 is alone on a page of 800 by 180, and is given photograph (0, 0, 800, 180) with no spacing.
- **Right answer.** It's refused with `:no_screen`. NOTES.md says that print and leaders only count as a screen where they were found as a photograph, and nothing is found on this page.
- **What it did.** The mark is accepted, so the table is smoothed with no warning.
- In real type, on pages where nothing was found, such a mark was accepted over 18 of 125 price lists with leaders, 16 of 124 league tables, and none of 125 pages of prose.

**5. A few plain screens are missed altogether, though they're inside the limits in NOTES.md.** Each should be found, since it's at least 200 pixels on a side, has from 4% to 96% ink, and isn't both dark and 20 or more apart. No pixel of any counts as photograph.
- A page of 600 by 600 is all the screen at spacing 2.8, 45 degrees and darkness 0.1, which is 7% ink.
- A page of 400 by 400 is bare but for the screen at spacing 19.5, 44 degrees and darkness 0.83 in (125, 4, 200, 200). About 20 of 100,000 squares of that size were missed like this, all dark and from 18.4 to 19.9 apart.
- The same page has the screen at spacing 23.8, 45 degrees and darkness 0.5 in (38, 70, 200, 200).

### Known gaps, for the owner to decide
- **Dirt in 4 grays** (the open question in NOTES.md). Paper with one speck in each 37 by 27 pixels has full grays of 254 and 255. At 20 to 1 in 4 grays, two fifths of its pixels are 170. The ticket asks for the nearest gray, which is white. Bug 2 comes with the same choice.
- **Tables of single figures can be smoothed on a page of their own.** NOTES.md allows that for marks that are nearly as far apart as their lines. It happened to 27 of 280 tables that were mostly zeros, like baseball scores, in 4.5 to 8 point type at 200 to 400 dots an inch. The worst that I looked at lost over half of its ink.
- **Print on a tint is still smoothed unless it's marked:** 37,342 of the story's 49,881 pixels of ink, on a screen of darkness 0.2.
- **Photographs fade in thumbnails,** because smoothing takes in the paper around them, and beyond the page. A page of 600 by 600 that's all a screen of half ink averages 132 when it's drawn 30 pixels wide, 157 at 4 wide, and 223 as one pixel. Rule 5 says that grays are kept.
- **4,000 nested marks are slow to draw.** The broadsheet took a quarter of a second at 20 to 1, and 8 seconds as one pixel.
- **The demo draws only the first page of a PBM file that has two,** and doesn't say so.

### What else was tried, with no bug found
- 300,000 views of random pages and marks, with extreme ratios, coordinates and empty sizes. None panicked, and each pixel in 4 grays was allowed and within a step.
- 6,000 even screens, for how well their dots are calmed. 10,000 marks on the smallest screens that README.md promises to measure, of which none was refused. 2,000 photographs with detail, ragged dots or specks.
- 2,100 pages of prose, figures, timetables and leaders in real type. None counted as photograph.
- 14 awkward broadsheets, such as a checkerboard, grain, hatching and graph paper. Each was finished in under 0.6 s, and 4 grays took at most about 1.3 times as long as full ones. The largest page, with ink in its corners, gave the exact area.
- `Scale.near` on every ratio of three decimal places up to 2,000, and on 2 million random ones.
- The demo, with a scan that's cut short, empty, reached by a link or its own output, and with bad options and layouts.

No real scan or e-ink reader was at hand.

## 2027-01-09, second review, at 84a5ef0
Four more bugs were found, and each was seen in the built demo. The five above weren't tried again, since the code hasn't changed. The terms are the same as above.

### Bugs, worst first
**1. A table with ruled lines is wiped out, figures and all.**
- **Input.** A page of 480 by 400 is in cells of 20 by 20. Let i = x / 20, j = y / 20, u = x mod 20 and v = y mod 20. The rules are ink where u < 2 or v < 2. Each cell has a figure in 8 ≤ u < 14 and 6 ≤ v < 16. It's a "1" if (i² + j³ + ij) mod 11 < 5, with ink where u is 11. Otherwise it's a "0", which is all ink except where 9 ≤ u < 13 and 7 ≤ v < 15. It's drawn at 1 to 1.
- **Right answer.** It's print, with no dots in it, so it stays legible (SPEC.md, rule 4). Without its rules, it's drawn unchanged. NOTES.md's test for a photograph, dense and repeating, does take in a grid, but nothing warns that a ruled table is lost.
- **What it did.** The pixels in (40, 40, 400, 320) are all from 185 to 202, so it's a blank gray box. Of the figures' 9,336 pixels of ink, 8,912 are smoothed.
- Rules between the lines alone can do it too. Make the cells 60 wide, so that i = x / 60 and u = x mod 60, and only rule where v < 2. Those pixels are then from 214 to 231.
- In real type, with lines 16 to 24 pixels apart, over half of the figures' ink was smoothed in 600 of 600 full grids of square cells, in 552 of 600 with figures in two fifths of their cells, as in a puzzle, and in 56 of 600 tables with only level rules. That happened to none of 1,200 grids with wide cells, and to 15 of 600 with square cells of 25 to 40. Lines 20 apart are 7-point type at 200 dots an inch.

**2. One dark corner blurs a whole photograph, about four times as widely as its dots need.**
- **Input.** A page of 600 by 600 is the screen at spacing 5.5 and 15 degrees. Its darkness is 0.3, but 0.9 in a pole at (400, 300, 11, 300), and 0.9 in the corner (0, 0, 100, 100). It has no marks, and is drawn at 2 to 1.
- **Right answer.** Photographs are smoothed to suit their dots (README.md), and keep their grays (rule 5). The pole's middle, at (202, 200, 1, 50) of the view, averages 35 against a background of 196. That's what it draws if the corner's darkness is 0.3 or 0.8, or if the page has a photograph's mark with no spacing.
- **What it did.** The pole averages **137**, though it's 300 pixels from the corner. The demo's lighthouse, with that screen and corner, goes out of focus all over.
- It happens at 45 degrees too, and now and then with a pale corner. Of 6,000 photographs with spacings of 3 to 9 and an even tone in their top half, 71 were smoothed about three times too widely or more.

**3. White print on black loses contrast, and in 4 grays much of it vanishes.**
- **Input.** The story has its ink and paper swapped, as in a reversed advertisement or a negative microfilm. It's drawn at 5 to 1.
- **Right answer.** It stays legible, and text gets a contrast lift (SPEC.md). The 5,007 pixels that have some of a letter differ from the background by 102 on average, going by area alone. The ordinary story gets 149, and loses none of them in 4 grays.
- **What it did.** They differ by **55**, so the lift halves their contrast. In 4 grays, 2,780 of them are as black as the background, and the words break up. A white line at rows 200 and 201 of a black page is 0 in that view, so it's gone.
- The curve and the rounding are the ones in NOTES.md, so those lines would have to change too. Its open question keeps black hairlines from vanishing, and doesn't mention white ones.

**4. A caption beyond a gap is smoothed below a very dark screen of square dots.**
- **Input.** The page is 800 by 430. Let u = (x + y) / (5.2√2) and v = (y - x) / (5.2√2), as real numbers. Rows 0 to 263 have ink where u and v are both less than 0.485 from a whole number, which is a screen of spacing 5.2 with 94% ink. Rows 264 to 279 are bare, and the rest are the story's rows from 330 on.
- **Right answer.** All of the story is text, by rule 8, as it is with the screen left out.
- **What it did.** At 1 to 1, 582 of its 10,623 pixels of ink are smoothed, to grays as pale as 238.
- It's rare, and small. It hit 15 of 60,000 captions below very dark or pale screens. All 15 had square dots and at least 88% ink, where the white lines are thinner than a pixel.

### Known gaps, for the owner to decide
- **A coarse photograph blurs a fine one beyond a gap.** NOTES.md lets neighbors share a width of smoothing, and it does as much harm as bug 2. On a page of 400 by 840, rows 0 to 399 are the screen at spacing 20 and darkness 0.4. From row 440 it's at spacing 4 and darkness 0.3, with a pole of 0.9 at (200, 600, 11, 240). Both are at 45 degrees. At 2 to 1 the pole's middle is 125, and it's 19 without the neighbor. Of 3,000 such pairs, 362 were smoothed at least 2.4 times too widely. The reverse, where the coarse one's dots show, hit 4 of 12,000 random pairs.
- **A rule between a photograph and its caption undoes the gap.** With a thin rule in the middle of 16 pixels of paper, 369 of 1,500 captions had some of their first line smoothed, and at worst half of it. With 8 pixels of bare paper, 655 did.
- **Scans whose pixels aren't square lose photographs,** since the screen is no longer at a right angle. About a third were missed at 2 to 1, as at 400 by 200 dots an inch, and 3% with a stretch of a tenth.

### What else was tried
- A real photograph, screened at nine sizes and spacings. At least 97% of it was found each time, but most had a few squares of raw dots, some on a face. That looks like the first review's bug 1.
- 10,000 even screens of round, oval and square dots, and of lines. No round or oval one was missed. Under 1% of the square ones were, in whole or in part, which adds to the first review's bug 5.
- 25,000 tables with leaders in real type that were askew, sideways, ragged, dirty, white on black or had column rules. None was smoothed. Nor were 6,000 beside a photograph.
- 12,000 marks with no spacing on photographs with detail. None was refused or badly measured. None was accepted over random grain, solid ink or white print.
- 200,000 marks that were hidden, stacked or all around the viewport. The slowest view took 80 ms.
- Eight threads drawing one page at once, which all agreed with a single view.
- 6,000 repeating patterns, in search of a slow `finish`. The worst took 0.17 s for 2,048 by 2,048 on one core, which would be about 13 s for a broadsheet full of it. Nothing panicked.

There was still no real scan or e-ink reader to try.
