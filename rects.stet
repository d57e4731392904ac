// Rectangles of the scan's pixels.

import ./geometry { Scale }

// The pixels from `left` up to `right`, in the rows from `top` up to `bottom`. There may be none.
pub data Rect { left: Int, top: Int, right: Int, bottom: Int }

pub fn Rect.of_pixel(x: Int, y: Int) -> Rect {
  Rect { left: x, top: y, right: x + 1, bottom: y + 1 }
}

// Returns the pixels that are beneath some of a reduced page's.
pub fn Rect.beneath(scale: Scale, left: Int, top: Int, right: Int, bottom: Int) -> Rect {
  Rect {
    left: (left * scale.source).floor_div(scale.output),
    top: (top * scale.source).floor_div(scale.output),
    right: (right * scale.source).ceil_div(scale.output),
    bottom: (bottom * scale.source).ceil_div(scale.output),
  }
}

pub spec fn Rect.has(self, x: Int, y: Int) -> Bool { @left <= x < @right and @top <= y < @bottom }

// Says whether none of another's edges is outside its own.
pub spec fn Rect.holds(self, other: Rect) -> Bool {
  @left <= other.left and @top <= other.top and other.right <= @right and other.bottom <= @bottom
}

pub fn Rect.width(self) -> Size { max(@right - @left, 0) }

pub fn Rect.height(self) -> Size { max(@bottom - @top, 0) }

pub fn Rect.is_empty(self) -> Bool { @left >= @right or @top >= @bottom }

// Returns the pixels that are in both.
pub fn Rect.within(self, other: Rect) -> Rect {
  Rect {
    left: max(@left, other.left),
    top: max(@top, other.top),
    right: min(@right, other.right),
    bottom: min(@bottom, other.bottom),
  }
}

// Says whether they share a pixel.
pub fn Rect.meets(self, other: Rect) -> Bool { not @within(other).is_empty() }

// Returns a rectangle that holds both.
pub fn Rect.around(self, other: Rect) -> Rect {
  Rect {
    left: min(@left, other.left),
    top: min(@top, other.top),
    right: max(@right, other.right),
    bottom: max(@bottom, other.bottom),
  }
}

// Returns what's left once a border is taken off each side.
pub fn Rect.inset(self, border: Int) -> Rect {
  Rect {
    left: @left + border,
    top: @top + border,
    right: @right - border,
    bottom: @bottom - border,
  }
}

// Returns what's left of it around a hole that's inside it. The parts at the sides are as tall as
// it is, which makes fewer cuts in a row of a view.
pub fn Rect.without(self, hole: Rect) -> [Rect; 4] {
  [
    Rect { ..self, right: hole.left },
    Rect { ..self, left: hole.right },
    Rect { ..hole, top: @top, bottom: hole.top },
    Rect { ..hole, top: hole.bottom, bottom: @bottom },
  ]
}
