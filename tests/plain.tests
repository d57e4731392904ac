// A plain version of the package, which unpacks the page and looks at one pixel at a time.

import grayview { Page, PageBuilder, Scale, Viewport }
import random

pub data Bitmap { width: Size, height: Size, ink: List<Bool> }

pub fn Bitmap.of(width: Size, height: Size, is_ink: fn(Int, Int) -> Bool) -> Bitmap {
  Bitmap { width, height, ink: List.filled_by(width * height, i => is_ink(i % width, i / width)) }
}

// Returns rows of random runs, some of them short and some long.
pub fn Bitmap.random(width: Size, height: Size, seed: Int) -> Bitmap {
  var rng = random.new(seed), ink = List<Bool>()
  for y in 0..height {
    longest = [2, 3, 12, 900][rng.below(4)]
    while ink.size < (y + 1) * width {
      ink.grow_by(min(rng.between(1, longest), (y + 1) * width - ink.size), rng.chance(0.5))
    }
  }

  Bitmap { width, height, ink }
}

pub fn Bitmap.is_ink(self, x: Int, y: Int) -> Bool { @ink[y * @width + x] }

pub fn Bitmap.page(self) -> Page {
  var builder = PageBuilder.new(@width)
  for y in 0..@height {
    var lengths: List<u32> = [0]
    for x in 0..@width {
      if @is_ink(x, y) != (lengths.size % 2 == 0) { lengths.push(0) }
      lengths[lengths.size - 1] += 1
    }

    builder.add_row(lengths)
  }

  builder.finish()
}

pub fn page_of(width: Size, height: Size, is_ink: fn(Int, Int) -> Bool) -> Page {
  Bitmap.of(width, height, is_ink).page()
}

// Returns the page's rows or columns that share some length with one of the view's, and how much.
fn overlaps(scale: Scale, pixel: Int, count: Int) -> List<(Int, Int)> {
  var found = List<(Int, Int)>()
  for i in 0..count {
    start = max(i * scale.output, pixel * scale.source)
    end = min((i + 1) * scale.output, (pixel + 1) * scale.source)
    if start < end { found.push((i, end - start)) }
  }

  found
}

pub fn Bitmap.ink_areas(self, scale: Scale, viewport: Viewport) -> List<Int> {
  across = List.filled_by(viewport.width, x => overlaps(scale, viewport.x + x, @width))
  var areas = List<Int>()
  for y in viewport.y..viewport.y + viewport.height {
    rows = overlaps(scale, y, @height)
    for columns in across {
      var area = 0
      for (row, height) in rows {
        for (column, width) in columns {
          if @is_ink(column, row) { area += width * height }
        }
      }

      areas.push(area)
    }
  }

  areas
}
