// A gap of bare paper ends a photograph.

import grayview { Page, Scale }
import ../demo/sample { is_in_dot }
import ./plain { Bitmap }

// A rectangle, from its top left pixel.
data Area { x: Int, y: Int, width: Int, height: Int }

fn Area.has(self, x: Int, y: Int) -> Bool { 0 <= x - @x < @width and 0 <= y - @y < @height }

// Expects each pixel that's at least 16 inside an area's edges to count as photograph.
fn expect_found(page: Page, photo: Area) {
  for y in photo.y + 16..photo.y + photo.height - 16 {
    for x in photo.x + 16..photo.x + photo.width - 16 { expect page.is_photo(x, y) }
  }
}

// Puts the story's last rows in an area, on a page that just holds that and a photograph.
fn expect_story_to_be_text(text: Area, photo: Area, spacing: F64) {
  story = sample.story()
  width = max(text.x + text.width, photo.x + photo.width)
  height = max(text.y + text.height, photo.y + photo.height)
  bitmap = Bitmap.of(width, height, (x, y) => {
    if photo.has(x, y) { return is_in_dot(x, y, 0.4, spacing, 45.0) }
    text.has(x, y) and story.is_ink(x - text.x, y - text.y + story.height - text.height)
  })

  page = bitmap.page()
  picture = page.draw(Scale.new(1), page.bounds(Scale.new(1)))
  var in_photo = 0, not_black = 0
  for y in text.y..text.y + text.height {
    for x in text.x..text.x + text.width {
      if not bitmap.is_ink(x, y) { continue }
      in_photo += Int(page.is_photo(x, y))
      not_black += Int(picture.pixels[y * width + x] != 0)
    }
  }

  expect (in_photo, not_black) == (0, 0)
  expect_found(page, photo)
}

test "a story above a photograph is text" {
  photo = Area { x: 0, y: 496, width: 800, height: 256 }
  expect_story_to_be_text(Area { x: 0, y: 0, width: 800, height: 480 }, photo, 7.3)
}

test "a story below a photograph is text" {
  photo = Area { x: 0, y: 0, width: 800, height: 256 }
  expect_story_to_be_text(Area { x: 0, y: 288, width: 800, height: 409 }, photo, 8.0)
}

test "a story exactly 16 pixels below a photograph is text" {
  photo = Area { x: 0, y: 0, width: 800, height: 256 }
  expect_story_to_be_text(Area { x: 0, y: 272, width: 800, height: 409 }, photo, 8.0)
}

test "a story beside a photograph is text" {
  photo = Area { x: 0, y: 0, width: 280, height: 480 }
  expect_story_to_be_text(Area { x: 296, y: 0, width: 800, height: 480 }, photo, 11.0)
}

test "photographs on both sides of a gap are found" {
  upper = Area { x: 0, y: 0, width: 800, height: 256 }
  lower = Area { ..upper, y: 296 }
  page = plain.page_of(800, 552, (x, y) => {
    (upper.has(x, y) or lower.has(x, y)) and is_in_dot(x, y, 0.4, 7.3, 45.0)
  })

  expect_found(page, upper)
  expect_found(page, lower)
}
