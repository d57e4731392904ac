// Draws views for the tests, and compares them with the whole page's.

import grayview { Coordinate, Grays, Page, Picture, Scale, Side, Viewport }

pub fn whole_view(page: Page, scale: Scale, grays: Grays? = none) -> Picture {
  page.draw(scale, page.bounds(scale), grays)
}

// Draws just a rectangle of the reduced page, and returns its full grays.
pub fn grays_in(
  page: Page,
  x: Coordinate,
  y: Coordinate,
  width: Side,
  height: Side,
  ratio: Int = 1,
) -> List<Int> {
  page.draw(Scale.new(ratio), Viewport { x, y, width, height }).pixels.map(gray => Int(gray))
}

// Returns a rectangle of a picture that's already drawn, with white for what's beyond its edges.
pub fn crop(picture: Picture, left: Int, top: Int, width: Size, height: Size) -> List<Int> {
  List.filled_by(width * height, i => {
    (x, y) = (left + i % width, top + i / width)
    is_inside = 0 <= x < picture.width and 0 <= y < picture.height
    if is_inside { Int(picture.pixels[y * picture.width + x]) } else { 255 }
  })
}

// Expects some viewports, which may hang over the page, to be cut from the whole view.
pub fn expect_panning_to_agree(
  page: Page,
  scale: Scale,
  viewports: [Viewport],
  grays: Grays? = none,
) {
  whole = whole_view(page, scale, grays)
  for viewport in viewports {
    Viewport { x, y, width, height } = viewport
    expect page.draw(scale, viewport, grays).pixels.map(gray => Int(gray))
      == crop(whole, x, y, width, height)
  }
}
