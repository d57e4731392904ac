# Notes

## Open questions about the spec
- **Which color does a row start with?** The spec says "alternating ink and paper", and names no file format. Rows start with paper here, as in fax, TIFF and DjVu, and a row that starts with ink begins with a 0. The package takes the lengths as numbers, and reads no files.
- **Does "any reduction ratio" include irrational ones?** An exact area needs a fraction, so a ratio is a fraction of two whole numbers, and is at least 1.
- **What is "dense" and "regular" enough?** The spec gives no measure, and there were no real scans to tune on. The rules under "Photographs" below were tuned on rendered type and synthetic screens, so try them on the archive's own pages.

## Rules that must always hold
1. Before tone adjustment, each pixel holds exactly the ink area beneath it, at any ratio.
2. Panning reveals the same pixels as drawing the whole page at that scale.
3. Whether an area counts as a photograph never depends on the viewport.
4. Fine print stays legible: outside photographs nothing is smoothed, or comes out fainter than its ink.
5. The dots of a printed photograph are calmed, and its grays are kept.
6. The page is never unpacked, and a view doesn't pay for the parts that it can't see.
7. A row whose lengths don't add up to the page's width is refused, and changes nothing.

## Views
- Everything beyond the page is paper. A viewport may hang over the edges, and a last pixel that's only partly on the page is lighter for it.
- A page or a viewport may have no pixels.
- Text with a share c of ink is drawn with darkness 1 - (1 - c)², so a page without photographs is unchanged at 1 to 1.
- Photographs get no lift, and are smoothed at every ratio, including 1 to 1. Coarser dots are smoothed more widely.
- A pixel that's partly over a photograph mixes the two treatments by area.

## Photographs
- An area is a photograph if its transitions are dense, and it repeats in two directions at a right angle, at most 24 pixels apart. That takes in screens of 50 lines an inch or finer at 1,200 dots an inch, at any angle, and even shading with lines. Random grain isn't regular, so it's treated as text.
- A photograph of less than 200 pixels on a side may be missed.
- The choice is made for tiles of 16 by 16 pixels. A border tile that's mostly something else, such as a frame, may keep its dots, and now and then a tile of print right beside a photograph is smoothed.
- Solid shadows and bare highlights that are wider than two tiles have no dots, and are treated as text.
- Small print on top of a photograph or a tint may be smoothed with it.
