import random
import ./tests/plain_marks
import ./tests/scans { runs_of }

test "each pixel is in the plot that its last mark calls for, or else as it was found" (seed: u32) {
  var rng = random.new(seed)
  (width, height) = (rng.between(1, 70), rng.between(1, 70))
  var found = PhotoMap.new()
  tiles = List.filled_by(5 * 5, _ => [0, 3, 7][rng.below(3)])
  for y in 0..height.ceil_div(16) {
    found.add_row(
      y,
      photo_map.spans_in(0, width.ceil_div(16), x => Spacing.of(u8(tiles[5 * y + x]))),
    )
  }

  given = plain_marks.random_marks(edit rng, width, height, [2, 7, 24])
  blank = runs_of(width, height, (_, _) => false)
  photos = PageMap { marks: Marks.new(blank, found, given), found }
  area = Rect {
    left: rng.below(width),
    top: rng.below(height),
    right: rng.between(0, width),
    bottom: rng.between(0, height),
  }

  for rect in [area, photos.marks.page] {
    (plots, largest) = (photos.plots_in(rect), photos.largest_spacing_in(rect))
    expect plots.all(plot => plot.rect.within(rect) == plot.rect and plot.spacing <= largest)
    for y in rect.top..rect.bottom {
      for x in rect.left..rect.right {
        expected = plain_marks.spacing_at(given, x, y, tiles[y / 16 * 5 + x / 16])
        over = plots.filter(plot => plot.rect.meets(Rect.of_pixel(x, y)))
        expect over.size <= 1 and over.sum(plot => Int(plot.spacing)) == expected
        expect (photos.spacing_at(x, y) else 0) == expected
      }
    }
  }
}
