// What's known about the tiles of each patch that a photograph's screen has reached.

part of photos

type Findings {
  spot: Spot,
  outlines: Outlines,
  parted: Tiles,  // They have ink that may not be a photograph's, so they're drawn as text.
  dots: Tiles = 0,
  fitting: Tiles = 0,  // They have dots, or are quiet.
  spacings: [Spacing; tile_count] = [1; tile_count],
  claimed_by: Pitch? = none,  // The pitch of the photograph that it's inside.
}
  claim @parted & ~@outlines.inked == 0

type Survey {
  patches: List<Findings> = [],

  // For each spot, which of `patches` it has, from 1, or else 0. Each row only reaches as far as it
  // has to, so a page without photographs needs no room.
  rows: List<List<u32>> = [],
}

inline fn Survey.index_of(self, spot: Spot) -> Size? {
  row = try @rows.get(spot.y)
  Size.of(Int(try row.get(spot.x)) - 1)
}

inline fn Survey.at(self, spot: Spot) -> read Findings? { @patches[try @index_of(spot)] }

fn Survey.is_claimed(self, spot: Spot) -> Bool {
  @at(spot) is some(found) and found.claimed_by is not none
}

// Says whether a screen may judge a patch. A finer screen can be followed through a coarse
// photograph and find only some of its dots, so its claim doesn't keep a clearly coarser one out.
fn Survey.is_open_to(self, spot: Spot, pitch: Pitch) -> Bool {
  found = @at(spot) else return true
  4 * pitch >= 5 * (found.claimed_by else return true)
}

fn Survey.record(edit self, spot: Spot, verdict: Verdict, screen: Screen) {
  claim if (old self).is_all_parted() { @is_all_parted() }

  @rows.grow_to(spot.y + 1, [])
  @rows[spot.y].grow_to(spot.x + 1, 0)
  if @rows[spot.y][spot.x] == 0 {
    @patches.push(Findings { spot, outlines: verdict.outlines, parted: verdict.outlines.inked })
    @rows[spot.y][spot.x] = u32(@patches.size)
  }

  // Where two photographs meet, neither's screen undoes what the other's found.
  edit found = @patches[@rows[spot.y][spot.x] - 1]
  if found.dots == 0 {
    found.spacings = [screen.spacing; tile_count]
  } else {
    for tile in each_of(~found.dots) { found.spacings[tile] = screen.spacing }
  }

  found.dots |= verdict.textures.dots
  found.fitting |= verdict.textures.dots | verdict.textures.quiet
  if verdict.is_inside_photo() { found.claimed_by = screen.pitch }
}

// A tile's position, counted in tiles.
data Place { x: Int, y: Int }

fn Spot.place_of(self, tile: Tile) -> Place {
  Place {
    x: @x * tiles_per_patch + tile % tiles_per_patch,
    y: @y * tiles_per_patch + tile / tiles_per_patch,
  }
}

fn Place.spot(self) -> Spot {
  Spot { x: @x.floor_div(tiles_per_patch), y: @y.floor_div(tiles_per_patch) }
}

fn Place.tile(self) -> Tile {
  @y.floor_mod(tiles_per_patch) * tiles_per_patch + @x.floor_mod(tiles_per_patch)
}

// Returns the tiles of a patch that are in the square around a place.
fn Spot.tiles_around(self, place: Place, radius: Int) -> Tiles {
  tiles.around(place.x - @x * tiles_per_patch, place.y - @y * tiles_per_patch, radius)
}

fn Survey.fits_screen(self, x: Int, y: Int) -> Bool {
  place = Place { x, y }
  @at(place.spot()) is some(found) and found.fitting & tiles.only(place.tile()) != 0
}

// Goes through the tiles with dots in the square around a tile, a patch at a time.
inline fn Survey.visit_dots_near(self, place: Place, radius: Int, visit: fn(Findings, Tiles)) {
  first = Place { x: place.x - radius, y: place.y - radius }.spot()
  last = Place { x: place.x + radius, y: place.y + radius }.spot()
  for y in first.y..=last.y {
    for x in first.x..=last.x {
      found = @at(Spot { x, y }) else continue
      visit(found, found.dots & found.spot.tiles_around(place, radius))
    }
  }
}

fn Survey.dots_near(self, place: Place, radius: Int) -> Int {
  var count = 0
  @visit_dots_near(place, radius, (_, dots) => count += dots.count_ones())
  count
}

// Returns the largest spacing of those tiles.
fn Survey.spacing_near(self, place: Place, radius: Int) -> Spacing {
  var largest: Spacing = 1
  @visit_dots_near(place, radius, (found, dots) => {
    for tile in each_of(dots) { largest = max(largest, found.spacings[tile]) }
  })

  largest
}

// Decides whether a tile is part of a photograph. One tile can mislead, so its neighbors have a
// say.
inline fn Survey.photo_spacing(self, place: Place) -> Spacing? {
  claim if @has_no_parted_dots() and @is_parted(place) { result is none }

  found = try @at(place.spot())

  // Most patches in a photograph are all dots, which gives each tile enough neighbors.
  if found.dots == u16.max_value() {
    found.spacings[place.tile()]
  } else {
    @spacing_by_neighbors(found, place)
  }
}

fn Survey.spacing_by_neighbors(self, found: Findings, place: Place) -> Spacing? {
  claim if found.parted & tiles.only(place.tile()) != 0 { result is none }

  tile = tiles.only(place.tile())
  if found.parted & tile != 0 { return none }
  near = @dots_near(place, 1)
  if found.dots & tile != 0 {
    if near >= 4 { return found.spacings[place.tile()] }  // A photograph's corner has this many.
    if near >= 3 { return @spacing_near(place, 1) }
  } else if found.fitting & tile != 0 and near >= 2 {
    return @spacing_near(place, 1)
  } else if near == 0 {
    return none
  }

  // In a corner, a diagonal step leaves the photograph both ways, so its own dots look like strays.
  Place { x, y } = place
  fits_beside = @fits_screen(x - 1, y) or @fits_screen(x + 1, y)
  if near >= 2 and fits_beside and (@fits_screen(x, y - 1) or @fits_screen(x, y + 1)) {
    return @spacing_near(place, 1)
  }

  // Fine detail breaks the pattern, but unlike a caption it has dots on most sides.
  if @dots_near(place, 2) >= 14 { @spacing_near(place, 2) } else { none }
}

// Says whether a tile has ink that wasn't joined to any photograph.
spec fn Survey.is_parted(self, place: Place) -> Bool {
  @at(place.spot()) is some(found) and found.parted & tiles.only(place.tile()) != 0
}

spec fn Survey.is_all_parted(self) -> Bool {
  every found in @patches { found.parted == found.outlines.inked }
}

spec fn Survey.has_no_parted_dots(self) -> Bool {
  every found in @patches { found.dots & found.parted == 0 }
}

spec fn Survey.leaves_out_parted(self, spans: [Span], y: Int) -> Bool {
  every span in spans {
    every x in span.left..span.right { not @is_parted(Place { x, y }) }
  }
}

fn Survey.photo_map(self, width: Int, height: Int) -> PhotoMap {
  proved require @has_no_parted_dots()
  claim result.fits(width, height)

  // Ink that's parted is never in a photograph, whatever is around it.
  claim every y: Int { @leaves_out_parted(result.row(y), y) }

  top = (@rows.find_where(row => not row.is_empty()) else return PhotoMap.new()) * tiles_per_patch
  rows = parallel.filled_by(
    min(@rows.size * tiles_per_patch, height) - top,
    i => @spans_in_row(top + i, width),
  )

  var photos = PhotoMap.new()
  for i, spans in rows {
    invariant photos.bottom() <= top + i, photos.fits(width, height)
    invariant every y: Int { @leaves_out_parted(photos.row(y), y) }

    photos.add_row(top + i, spans)
  }

  photos
}

fn Survey.spans_in_row(self, y: Int, width: Int) -> List<Span> {
  claim photo_map.are_in_order(result), every span in result { span.right <= width }
  claim if @has_no_parted_dots() { @leaves_out_parted(result, y) }

  row = @rows[y / tiles_per_patch]
  left = (row.find_where(number => number > 0) else row.size) * tiles_per_patch
  photo_map.spans_in(left, min(row.size * tiles_per_patch, width), x => @photo_spacing(Place {
    x,
    y,
  }))
}
