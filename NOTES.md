# Notes

## Open questions about the spec
- **Which color does a row start with?** The spec says "alternating ink and paper", and names no file format. Rows start with paper here, as in fax, TIFF and DjVu, and a row that starts with ink begins with a 0. The package takes the lengths as numbers, and reads no files.
- **Does "any reduction ratio" include irrational ones?** An exact area needs a fraction, so a ratio is a fraction of two whole numbers, and is at least 1.

## Rules that must always hold
1. Before tone adjustment, each pixel holds exactly the ink area beneath it, at any ratio.
2. Panning reveals the same pixels as drawing the whole page at that scale.
3. Whether an area counts as a photograph never depends on the viewport.
4. Fine print stays legible: it isn't smoothed, and it never comes out fainter than its ink.
5. The dots of a printed photograph are calmed, and its grays are kept.
6. The page is never unpacked, and a view doesn't pay for the parts that it can't see.
7. A row whose lengths don't add up to the page's width is refused, and changes nothing.
