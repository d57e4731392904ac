// Finds a page's photographs. This happens once, before there's any viewport.
//
// Searching for a screen is slow and checking a known one is quick. So only one patch in four is
// searched, and each screen that's found is followed outward to its photograph's edges. What
// it overshoots, beyond a gap of bare paper, is then parted from it (pieces.stet).

part pieces

import parallel
import ./gaps { Gap, Outline, Outlines }
import ./patch { Patch, Strip, margin, max_shift, patch_side, row_count }
import ./photo_map { PhotoMap }
import ./runs { Runs, block_side }
import ./screens { Pitch, Screen, Texture, Tiles, tile_side, tiles_per_patch }

// A patch's position, counted in patches.
data Spot { x: Int, y: Int }

// A tile's position, counted in tiles.
data Place { x: Int, y: Int }

// Returns where a patch's tiles are, row by row.
fn Spot.places(self) -> List<Place> {
  List.filled_by(tiles_per_patch * tiles_per_patch, i => Place {
    x: @x * tiles_per_patch + i % tiles_per_patch,
    y: @y * tiles_per_patch + i / tiles_per_patch,
  })
}

// The patches that are inside a photograph, and the tiles of those and the ones around them.
data Region { inside: List<Spot>, judged: List<(Spot, Tiles, Outlines)> }

// The stems of a few large letters can pass for a screen, but not over this many patches.
const fewest_patches = 4

// A patch that's inside a photograph has at least this many tiles of dots.
const fewest_dots = 6

data Tile {
  texture: Texture = :other,
  outline: Outline? = none,
  is_parted: Bool = true,  // It may have ink that isn't a photograph's, so it's drawn as text.
}

fn Tile.is_joined(self) -> Bool { @outline is not none and not @is_parted }

// Each row only reaches as far as it has to, so a page without photographs needs no room.
type Textures { rows: List<List<Tile>> }

pub fn find(runs: Runs) -> PhotoMap {
  seeds = parallel.filled_by(runs.tiers.size, tier => search_tier(runs, tier)).flatten()
  var textures = Textures { rows: [] }, claimed = Set<Spot>(), judged = List<Spot>()
  for (spot, pitch) in seeds {
    if claimed.has(spot) { continue }
    region =
      follow(runs, Screen.of(patch_at(runs, spot), pitch), spot, next => not claimed.has(next))
    if region.inside.size < fewest_patches { continue }
    claimed.extend(region.inside)
    for (at, tiles, outlines) in region.judged {
      textures.record(at, tiles, outlines)
      judged.push(at)
    }
  }

  textures.part_at_gaps(runs, seeds, judged)
  textures.photo_map(runs.width.ceil_div(tile_side), runs.height.ceil_div(tile_side))
}

fn patch_at(runs: Runs, spot: Spot) -> Patch {
  Patch.at(runs, spot.x * patch_side, spot.y * patch_side)
}

// Searches the top left patch of each block in a tier.
fn search_tier(runs: Runs, tier: Int) -> List<(Spot, Pitch)> {
  var seeds = List<(Spot, Pitch)>()
  blocks = runs.tiers[tier].blocks
  if blocks.is_empty() { return seeds }

  // A patch's margin is in the strip to its left, which has usually just been unpacked.
  top = tier * block_side - max_shift
  var strip = -1, right = Strip<row_count>.at(runs, strip, top)
  for block in blocks {
    left = if block.strip == strip + 1 {
      right
    } else {
      Strip<row_count>.at(runs, Int(block.strip) - 1, top)
    }

    strip = block.strip
    right = Strip<row_count>.at(runs, strip, top)
    pitch = screens.find_pitch(Patch.across(left, right, block_side - margin, 0)) else continue
    seeds.push((Spot { x: 2 * strip, y: 2 * tier }, pitch))
  }

  seeds
}

// Spreads out from `start` through the patches that have a screen's dots, and that it may enter.
fn follow(runs: Runs, screen: Screen, start: Spot, may_enter: fn(Spot) -> Bool) -> Region {
  var region = Region { inside: [], judged: [] }
  var front: List<Spot> = [start], seen = Set.of([start])
  (columns, rows) = (runs.width.ceil_div(patch_side), runs.height.ceil_div(patch_side))
  while not front.is_empty() {
    judged = parallel.map(front, spot => {
      patch = patch_at(runs, spot)
      (spot, screen.textures(patch), gaps.outlines(patch))
    })

    front.clear()
    for (spot, tiles, _) in judged {
      if not is_inside_photo(tiles) { continue }
      region.inside.push(spot)
      for y in max(spot.y - 1, 0)..min(spot.y + 2, rows) {
        for x in max(spot.x - 1, 0)..min(spot.x + 2, columns) {
          next = Spot { x, y }
          if seen.has(next) or not may_enter(next) { continue }
          seen.add(next)
          front.push(next)
        }
      }
    }

    region.judged.append(judged)
  }

  region
}

// The limit on other textures keeps one photograph's screen from spreading through the next.
fn is_inside_photo(tiles: Tiles) -> Bool {
  tiles.count(tile => tile is :dots(_)) >= fewest_dots and tiles.count(tile => tile is :other) <= 3
}

fn Textures.record(edit self, spot: Spot, tiles: Tiles, outlines: Outlines) {
  @rows.grow_to((spot.y + 1) * tiles_per_patch, [])
  for i, texture in tiles {
    edit row = @rows[spot.y * tiles_per_patch + i / tiles_per_patch]
    row.grow_to((spot.x + 1) * tiles_per_patch, Tile {})

    // Where two photographs meet, neither's screen undoes what the other's found.
    edit tile = row[spot.x * tiles_per_patch + i % tiles_per_patch]
    if tile.texture is not :dots(_) and texture is :dots(_) | :quiet { tile.texture = texture }
    tile.outline = outlines[i]
    tile.is_parted = outlines[i] is not none
  }
}

fn Textures.tile(self, place: Place) -> Tile {
  if @rows.get(place.y) is some(row) and row.get(place.x) is some(tile) { tile } else { Tile {} }
}

fn Textures.fits_screen(self, x: Int, y: Int) -> Bool {
  @tile(Place { x, y }).texture is :dots(_) | :quiet
}

// Counts the tiles with dots in the square around a tile, and returns their largest pitch too.
fn Textures.dots_near(self, x: Int, y: Int, radius: Int) -> (Int, Pitch) {
  var count = 0, largest: Pitch = 1
  for row in @rows[max(y - radius, 0)..min(y + radius + 1, @rows.size)] {
    for column in max(x - radius, 0)..min(x + radius + 1, row.size) {
      :dots(pitch) = row[column].texture else continue
      count += 1
      largest = max(largest, pitch)
    }
  }

  (count, largest)
}

// Decides whether a tile is part of a photograph. One tile can mislead, so its neighbors have a
// say.
fn Textures.photo_pitch(self, x: Int, y: Int) -> Pitch? {
  if @rows[y][x].is_parted { return none }
  (near, near_pitch) = @dots_near(x, y, 1)
  match @rows[y][x].texture {
    :dots(pitch) if near >= 4 => return pitch  // A photograph's corner has this many.
    :dots(_) if near >= 3 => return near_pitch
    :quiet if near >= 2 => return near_pitch
    else => if near == 0 { return none }
  }

  // In a corner, a diagonal step leaves the photograph both ways, so its own dots look like strays.
  fits_beside = @fits_screen(x - 1, y) or @fits_screen(x + 1, y)
  if near >= 2 and fits_beside and (@fits_screen(x, y - 1) or @fits_screen(x, y + 1)) {
    return near_pitch
  }

  // Fine detail breaks the pattern, but unlike a caption it has dots on most sides.
  (around, pitch) = @dots_near(x, y, 2)
  if around >= 14 { pitch } else { none }
}

fn Textures.photo_map(self, width: Int, height: Int) -> PhotoMap {
  rows = parallel.filled_by(min(@rows.size, height), y => {
    photo_map.spans_in(0, min(@rows[y].size, width), x => @photo_pitch(x, y))
  })

  var photos = PhotoMap.new()
  for y, spans in rows { photos.add_row(y, spans) }
  photos
}
