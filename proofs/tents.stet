// Why a window keeps the rows that are in reach, and why a tent's sums are exact.

part of smoothing

// Returns where row y is among the levels.
pub spec fn Window.start_of(self, y: Int) -> Int {
  opaque

  y.floor_mod(max(@row_count, 1)) * @stride()
}

pub spec fn Window.stride(self) -> Int { (@width + lanes - 1) / lanes * lanes + 2 * lanes }

proof fn row_is_at(window: Window, y: Int) {
  require -(1 << 63) <= y < 1 << 63

  claim window.start_of(y) == (y & (window.row_count - 1)) * window.stride(),
    window.start_of(y) >= 0

  prove y & (window.row_count - 1) == y.floor_mod(window.row_count)
}

proof fn other_row_stays(before: Window, window: Window, y: Int, above: Int) {
  require identical(window, Window { ..before, levels: window.levels }),
    window.levels.size == before.levels.size
  require every at, level in window.levels {
    0 <= at - window.start_of(y) < window.stride() or level == before.levels[at]
  }

  require 0 < y - above < window.row_count, before.has_row(above)

  claim window.has_row(above)

  (own, other) = (y.floor_mod(window.row_count), above.floor_mod(window.row_count))
  prove own != other
  mul_monotonic(min(own, other) + 1, max(own, other), window.stride())
}

// The pixels that are being smoothed, without the padding after them.
spec data Stretch { page: Reduced, x: Int, y: Int, count: Int }

spec fn Stretch.is_in(self, window: Window, x: Int, y: Int, radius: Int) -> Bool {
  @page == window.page
    and @x == window.x + x
    and @y == y
    and (@count <= 0 or window.surrounds(x, y, @count, radius))
}

// Returns how many columns are mixed into them.
spec fn Stretch.span(self, radius: Int) -> Int {
  if @count > 0 { @count + 2 * radius } else { 0 }
}

spec fn Stretch.has_columns(self, columns: [u32], radius: Int, reach: Int, count: Int) -> Bool {
  every i in 0..min(@span(radius), min(count, columns.size)) {
    columns[i] == tent_down(@page, @x - radius + i, @y, radius, reach)
  }
}

proof fn small_tent(page: Reduced, x: Int, y: Int, radius: Int) {
  require 1 <= radius <= 2

  spec near = Int(level_at(page, x, y - 1)) + level_at(page, x, y) + level_at(page, x, y + 1)
  claim tent_down(page, x, y, radius, radius)
    == level_at(page, x, y)
      + if radius == 1 {
        near
      } else {
        2 * near + level_at(page, x, y - 2) + level_at(page, x, y + 2)
      }
}

// Returns the sum of a tent's weights in one direction, as far as `reach`.
spec fn weight_within(radius: Int, reach: Int) -> Int {
  radius + 1 + reach * (2 * radius + 1 - reach)
}

proof fn down_is_bounded(page: Reduced, x: Int, y: Int, radius: Radius, reach: Int) {
  require 0 <= reach <= radius
  decreases reach

  claim 0
    <= tent_down(page, x, y, radius, reach)
    <= solid * weight_within(radius, reach)
    <= solid * 900

  if reach == 0 {} else { down_is_bounded(page, x, y, radius, reach - 1) }
}

proof fn across_is_bounded(page: Reduced, x: Int, y: Int, radius: Radius, reach: Int) {
  require 0 <= reach <= radius
  decreases reach

  spec most = solid * (radius + 1) * (radius + 1)
  claim 0 <= tent_across(page, x, y, radius, reach) <= most * weight_within(radius, reach)

  down_is_bounded(page, x - reach, y, radius, radius)
  (left, right) =
    (tent_down(page, x - reach, y, radius, radius), tent_down(page, x + reach, y, radius, radius))
  mul_monotonic(left, most, radius + 1 - reach)
  mul_monotonic(right, most, radius + 1 - reach)
  if reach > 0 { across_is_bounded(page, x, y, radius, reach - 1) }
}

pub proof fn mean_is_near(page: Reduced, x: Int, y: Int, radius: Radius) {
  spec sum = tent_across(page, x, y, radius, radius)
  spec weight = total_weight(radius)
  spec mean = (sum * ((1 << 35) / weight) + (1 << 34)) / (1 << 35)
  claim weight > 0, 0 <= mean <= solid, sum - weight < mean * weight < sum + weight

  across_is_bounded(page, x, y, radius, radius)
  rounding_is_near(sum, radius)
}

proof fn rounding_is_near(sum: Int, radius: Radius) {
  spec weight = total_weight(radius)
  spec mean = (sum * ((1 << 35) / weight) + (1 << 34)) / (1 << 35)

  require 0 <= sum <= solid * weight

  claim weight > 0, 0 <= mean <= solid, sum - weight < mean * weight < sum + weight

  cases radius
}

// Adds up the columns as far as `reach` to each side of the kth pixel.
spec fn Stretch.box(self, k: Int, radius: Int, reach: Int) -> Int {
  if reach <= 0 { return tent_down(@page, @x + k, @y, radius, radius) }
  @box(k, radius, reach - 1)
    + tent_down(@page, @x + k - reach, @y, radius, radius)
    + tent_down(@page, @x + k + reach, @y, radius, radius)
}

spec fn Stretch.boxes(self, k: Int, radius: Int, reach: Int) -> Int {
  if reach <= 0 {
    @box(k, radius, 0)
  } else {
    @boxes(k, radius, reach - 1) + @box(k, radius, reach)
  }
}

// No sum wraps, since 4,096 times 30 to the fourth is under 2^32.
proof fn boxes_are_bounded(stretch: Stretch, k: Int, radius: Radius, reach: Int) {
  require 0 <= reach <= radius
  decreases reach

  claim 0 <= stretch.box(k, radius, reach) <= solid * 900 * (2 * reach + 1)
  claim 0 <= stretch.boxes(k, radius, reach) <= solid * 900 * (reach + 1) * (reach + 1) < 1 << 32

  down_is_bounded(stretch.page, stretch.x + k - reach, stretch.y, radius, radius)
  if reach > 0 { boxes_are_bounded(stretch, k, radius, reach - 1) }
}

proof fn boxes_make_tent(stretch: Stretch, k: Int, radius: Int, reach: Int) {
  require 0 <= reach <= radius
  decreases reach

  claim tent_across(stretch.page, stretch.x + k, stretch.y, radius, reach)
    == stretch.boxes(k, radius, reach) + (radius - reach) * stretch.box(k, radius, reach)

  if reach > 0 { boxes_make_tent(stretch, k, radius, reach - 1) }
}
