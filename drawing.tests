// Compares drawing with plain versions, on pages whose photographs are put there by hand.

import random { Rng }
import ./marks { Marks }
import ./photo_map { PhotoMap }
import ./runs { Loader }
import ./screens { Spacing }
import ./tests/plain { Bitmap }
import ./tests/plain_drawing
import ./tests/plain_marks

const page_width = 90
const page_height = 70

// Returns a picture with ink wherever a cell has the value. Its rows are full of runs of length 0.
fn runs_where(cells: [Int], width: Int, value: Int) -> Runs {
  var picture = Loader.new(width)
  for row in cells.chunks(width) {
    var lengths = List<u32>()
    for cell in row {
      lengths.extend([u32(Int(cell != value)), u32(Int(cell == value))])
    }

    picture.add_row(lengths)
  }

  picture.finish()
}

// Returns photographs wherever a tile's value is the index of a spacing.
fn photos_of(tiles: [Int], width: Int, spacings: [Spacing]) -> PhotoMap {
  var photos = PhotoMap.new()
  for y, row in tiles.chunks(width) {
    photos.add_row(y, photo_map.spans_in(0, width, x => spacings.get(row[x])))
  }

  photos
}

// Returns the share of the pixel at (x, y) that's over cells of a value, for cells of a given side.
fn share(cells: [Int], width: Int, value: Int, side: F64, x: Int, y: Int) -> F64 {
  var total = 0.0
  for row in cells_under(y, side, cells.size / width) {
    for column in cells_under(x, side, width) {
      if cells[row.0 * width + column.0] == value { total += row.1 * column.1 }
    }
  }

  total
}

fn cells_under(pixel: Int, side: F64, count: Int) -> List<(Int, F64)> {
  var found = List<(Int, F64)>()
  for i in 0..count {
    overlap = min(F64(i + 1) * side, F64(pixel + 1)) - max(F64(i) * side, F64(pixel))
    if overlap > 0.0 { found.push((i, overlap)) }
  }

  found
}

test "each pixel mixes lifted text and smoothed photographs, by their shares of it" (seed: u16) {
  var rng = random.new(seed)
  ink = List.filled_by(page_width * page_height, _ => rng.below(2))
  tiles = List.filled_by(6 * 5, _ => rng.below(3))
  spacings: List<Spacing> = [3, 7]
  scale = Scale.new(rng.between(7, 1 << rng.between(3, 8)), 7)
  side = F64(scale.output) / F64(scale.source)
  (width, height) = (scale.reduce(page_width), scale.reduce(page_height))
  runs = runs_where(ink, page_width, 1)
  photos = PageMap { found: photos_of(tiles, 6, spacings), marks: Marks.none(runs) }
  pixels = draw(runs, photos, scale, Viewport { width, height })
  for _ in 0..20 {
    (x, y) = (rng.below(width), rng.below(height))
    as_text = 1.0 - (1.0 - share(ink, page_width, 1, side, x, y)).powi(2)
    var darkness = 0.0, text_share = 1.0
    for value, spacing in spacings {
      span = smoothing.radius_for(spacing, scale) + 1
      photo_share = share(tiles, 6, value, 16.0 * side, x, y)
      text_share -= photo_share
      if photo_share == 0.0 { continue }
      for down in 1 - span..span {
        for across in 1 - span..span {
          weight = F64((span - down.abs()) * (span - across.abs())) / F64(span.pow(4))
          darkness += photo_share * weight * share(ink, page_width, 1, side, x + across, y + down)
        }
      }
    }

    // Rounding to a gray costs half a step, and rounding to levels on the way a little more.
    expected = 255.0 * (1.0 - darkness - text_share * as_text)
    expect (F64(pixels[y * width + x]) - expected).abs() < 0.8
  }
}

// Returns a whole ratio, a short fraction or a long one.
fn random_scale(edit rng: Rng) -> Scale {
  largest = [2, 5, 22, 22, 140][rng.below(5)]
  output = [1, 1, 2, 10, 200, geometry.max_side / largest][rng.below(6)]
  Scale.new(rng.between(output, largest * output), output)
}

fn expect_plain_grays(seed: u32, is_marked: Bool) {
  var rng = random.new(seed)
  ink = Bitmap.random(rng.between(1, 420), rng.between(1, 280), seed)
  (across, down) = (ink.width.ceil_div(16), ink.height.ceil_div(16))

  // Tiles come in rectangles, and the fourth kind isn't a photograph.
  (wide, tall) = (rng.between(1, 9), rng.between(1, 9))
  kinds = List.filled_by(across * down, _ => rng.below(4))
  tiles = List.filled_by(across * down, i => kinds[i / across / tall * across + i % across / wide])
  spacings = [rng.between(1, 5), rng.between(6, 9), rng.between(10, 24)]
  runs = runs_where(ink.ink.map(is_ink => Int(is_ink)), ink.width, 1)
  found = photos_of(tiles, across, spacings.map(spacing => u8(spacing)))
  for_marks = [spacings[1], spacings[2], rng.between(2, 24)]
  given = if is_marked {
    plain_marks.random_marks(edit rng, ink.width, ink.height, for_marks)
  } else {
    []
  }

  photos = PageMap { marks: Marks.new(runs, found, given), found }

  // The last tiles overhang the page, where they're text if the nearest pixel on it is marked.
  by_pixel = List.filled_by(256 * across * down, i => {
    (x, y) = (i % (16 * across), i / (16 * across))
    as_found = spacings.get(tiles[y / 16 * across + x / 16]) else 0
    (near_x, near_y) = (min(x, ink.width - 1), min(y, ink.height - 1))
    if (x, y) == (near_x, near_y) { return plain_marks.spacing_at(given, x, y, as_found) }
    if plain_marks.last_over(given, near_x, near_y) is none { as_found } else { 0 }
  })

  layers = Set.of([spacings[0], spacings[1], spacings[2], for_marks[2]])
    .keys()
    .map(spacing => plain_drawing.Layer {
      spacing,
      pixels: Bitmap.of(16 * across, 16 * down, (x, y) => by_pixel[y * 16 * across + x] == spacing),
    })

  for _ in 0..4 {
    scale = random_scale(edit rng)
    (right, bottom) = (scale.reduce(ink.width), scale.reduce(ink.height))
    (left, top) = (rng.below(right), rng.below(bottom))
    (width, height) = (right - left, bottom - top)
    pixels = draw(runs, photos, scale, Viewport { x: left, y: top, width, height })
    var places = List.filled_by(12, _ => (rng.below(width), rng.below(height)))
    places.extend([(width - 1, rng.below(height)), (rng.below(width), height - 1)])
    for (x, y) in places {
      expect pixels[y * width + x] == plain_drawing.gray(ink, layers, scale, left + x, top + y)
    }
  }
}

test "any view has exactly the grays of the plain version" (seed: u32) {
  set_time_limit(120s)
  expect_plain_grays(seed, is_marked: false)
}

test "any view of a marked page has exactly the grays of the plain version" (seed: u32) {
  set_time_limit(120s)
  expect_plain_grays(seed, is_marked: true)
}
