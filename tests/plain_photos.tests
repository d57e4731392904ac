// A plain version of photos.stet and its parts, which say why the rules are as they are. It keeps a
// record for every tile, and unpacks each patch whenever it's needed.

import ./plain { Bitmap }
import ./plain_ruling
import ./plain_screens as screens {
  Gap, Outline, Outlines, Patch, Pitch, Screen, Spacing, Texture, Tiles, patch_side, tile_side,
  tiles_per_patch,
}

data Spot { x: Int, y: Int }

data Place { x: Int, y: Int }

fn Spot.places(self) -> List<Place> {
  List.filled_by(tiles_per_patch * tiles_per_patch, i => Place {
    x: @x * tiles_per_patch + i % tiles_per_patch,
    y: @y * tiles_per_patch + i / tiles_per_patch,
  })
}

data Region { inside: List<Spot>, judged: List<(Spot, Tiles, Outlines)> }

const fewest_patches = 4

const fewest_dots = 6

data Tile { texture: Texture = :other, outline: Outline? = none, is_parted: Bool = true }

fn Tile.is_joined(self) -> Bool { @outline is not none and not @is_parted }

type Textures { rows: List<List<Tile>> }

// Returns each tile's spacing, if it's part of a photograph, row by row.
pub fn find(page: Bitmap) -> List<Spacing?> {
  var seeds = List<(Spot, Pitch)>()
  for y in 0..page.height.ceil_div(patch_side) by 2 {
    for x in 0..page.width.ceil_div(patch_side) by 2 {
      spot = Spot { x, y }
      pitch = screens.find_pitch(patch_at(page, spot)) else continue
      if screens.is_plain_leaders(patch_at(page, spot)) { continue }
      if pitch < 9 or not plain_ruling.explains_screen(patch_at(page, spot)) {
        seeds.push((spot, pitch))
      }
    }
  }

  seeds.sort_by(((spot, _)) => not screens.has_middle_tones(patch_at(page, spot)))
  var textures = Textures { rows: [] }, claimed = Map<Spot, Int>(), judged = List<Spot>()
  for (spot, pitch) in seeds {
    if not is_open(claimed, spot, pitch) { continue }
    screen = Screen.of(patch_at(page, spot), pitch)
    is_filled = screen.textures(patch_at(page, spot)).all(tile => tile is :dots(_) | :quiet)
    if claimed.has(spot) and not is_filled { continue }
    region =
      follow(page, screen, spot, next => is_open(claimed, next, pitch), at => patch_at(page, at))
    if region.inside.size < fewest_patches { continue }
    for at in region.inside { claimed[at] = pitch }
    for (at, tiles, outlines) in region.judged {
      textures.record(at, tiles, outlines)
      judged.push(at)
    }
  }

  textures.part_at_gaps(page, seeds, judged)
  across = page.width.ceil_div(tile_side)
  List.filled_by(
    across * page.height.ceil_div(tile_side),
    i => textures.photo_spacing(i % across, i / across),
  )
}

fn is_open(claimed: Map<Spot, Int>, spot: Spot, pitch: Int) -> Bool {
  not (claimed.get(spot) is some(finer) and 4 * pitch < 5 * finer)
}

fn patch_at(page: Bitmap, spot: Spot) -> Patch {
  Patch.at(page, spot.x * patch_side, spot.y * patch_side, (_, _) => true)
}

fn Textures.sifted_patch(self, page: Bitmap, spot: Spot) -> Patch {
  patch = Patch.at(page, spot.x * patch_side, spot.y * patch_side, (x, y) => {
    not @tile(Place { x: x / tile_side, y: y / tile_side }).is_joined()
  })

  if patch == Patch.of((_, _) => false) { patch } else { plain_ruling.remove(patch) }
}

fn follow(
  page: Bitmap,
  screen: Screen,
  start: Spot,
  may_enter: fn(Spot) -> Bool,
  patch_of: fn(Spot) -> Patch,
) -> Region {
  var region = Region { inside: [], judged: [] }
  var front: List<Spot> = [start], seen = Set.of([start])
  (columns, rows) = (page.width.ceil_div(patch_side), page.height.ceil_div(patch_side))
  while not front.is_empty() {
    judged = front.map(spot => {
      patch = patch_of(spot)
      (spot, screen.textures(patch), screens.outlines(patch))
    })

    front.clear()
    for (spot, tiles, _) in judged {
      if not is_inside_photo(tiles) { continue }
      region.inside.push(spot)
      for y in max(spot.y - 1, 0)..min(spot.y + 2, rows) {
        for x in max(spot.x - 1, 0)..min(spot.x + 2, columns) {
          next = Spot { x, y }
          if seen.has(next) or not may_enter(next) { continue }
          seen.add(next)
          front.push(next)
        }
      }
    }

    region.judged.append(judged)
  }

  region
}

fn is_inside_photo(tiles: Tiles) -> Bool {
  tiles.count(tile => tile is :dots(_)) >= fewest_dots and tiles.count(tile => tile is :other) <= 3
}

fn Textures.record(edit self, spot: Spot, tiles: Tiles, outlines: Outlines) {
  @rows.grow_to((spot.y + 1) * tiles_per_patch, [])
  for i, texture in tiles {
    edit row = @rows[spot.y * tiles_per_patch + i / tiles_per_patch]
    row.grow_to((spot.x + 1) * tiles_per_patch, Tile {})

    edit tile = row[spot.x * tiles_per_patch + i % tiles_per_patch]
    if tile.texture is not :dots(_) and texture is :dots(_) | :quiet { tile.texture = texture }
    tile.outline = outlines[i]
    tile.is_parted = outlines[i] is not none
  }
}

fn Textures.tile(self, place: Place) -> Tile {
  if @rows.get(place.y) is some(row) and row.get(place.x) is some(tile) { tile } else { Tile {} }
}

fn Textures.fits_screen(self, x: Int, y: Int) -> Bool {
  @tile(Place { x, y }).texture is :dots(_) | :quiet
}

fn Textures.dots_near(self, x: Int, y: Int, radius: Int) -> (Int, Spacing) {
  var count = 0, largest: Spacing = 1
  for row in @rows[max(y - radius, 0)..min(y + radius + 1, @rows.size)] {
    for column in max(x - radius, 0)..min(x + radius + 1, row.size) {
      :dots(spacing) = row[column].texture else continue
      count += 1
      largest = max(largest, spacing)
    }
  }

  (count, largest)
}

fn Textures.photo_spacing(self, x: Int, y: Int) -> Spacing? {
  if @tile(Place { x, y }).is_parted { return none }
  (near, near_spacing) = @dots_near(x, y, 1)
  match @rows[y][x].texture {
    :dots(spacing) if near >= 4 => return spacing
    :dots(_) if near >= 3 => return near_spacing
    :quiet if near >= 2 => return near_spacing
    else => if near == 0 { return none }
  }

  fits_beside = @fits_screen(x - 1, y) or @fits_screen(x + 1, y)
  if near >= 2 and fits_beside and (@fits_screen(x, y - 1) or @fits_screen(x, y + 1)) {
    return near_spacing
  }

  (around, spacing) = @dots_near(x, y, 2)
  if around >= 14 { spacing } else { none }
}

fn Textures.part_at_gaps(edit self, page: Bitmap, seeds: [(Spot, Pitch)], judged: [Spot]) {
  for (spot, _) in seeds.sorted_by(((spot, pitch)) => (pitch > 12, -@dots_in(spot).size, pitch)) {
    @try_piece(page, spot, is_seed: true)
  }

  for spot in judged { @try_piece(page, spot, is_seed: false) }

  for edit row in @rows {
    for edit tile in row {
      if tile.is_parted { tile.texture = :other }
    }
  }
}

fn Textures.has_dots(self, place: Place) -> Bool { @tile(place).texture is :dots(_) }

fn Textures.dots_in(self, spot: Spot) -> List<Place> {
  spot.places().filter(place => @has_dots(place))
}

fn Textures.try_piece(edit self, page: Bitmap, spot: Spot, is_seed: Bool) {
  if spot.places().any(place => @tile(place).is_joined()) { return }
  dots = @dots_in(spot)
  if dots.size < fewest_dots { return }

  patch = @sifted_patch(page, spot)
  is_dotted = screens.has_round_dots(patch)
  if not (is_seed or is_dotted) { return }
  pitch = screens.find_pitch(patch) else return
  gap = screens.ending_photo(patch, pitch)
  starts = dots.filter(place => @tile(place).outline is some(ink) and ink.is_whole(gap))
  start = starts.max_by(place => @dots_near(place.x, place.y, 1).0) else return

  if screens.is_plain_leaders(patch) or @is_leader_table(page, spot, start, gap) { return }

  piece = @join_from(start, gap, none)
  own_dots = piece.count(place => @has_dots(place))
  if is_dotted
      and screens.has_solid_dots(patch, pitch)
      and own_dots >= fewest_patches * tiles_per_patch.pow(2) {
    return
  }

  for place in piece { @rows[place.y][place.x].is_parted = true }

  nearby = @join_from(start, gap, (spot, fewest_patches - 1))
  for place in nearby { @rows[place.y][place.x].is_parted = true }
  if is_seed and @is_found_alone(page, Screen.of(patch, pitch), spot, nearby) {
    _ = @join_from(start, gap, none)
  }
}

fn Textures.is_found_alone(self, page: Bitmap, screen: Screen, seed: Spot, piece: [Place]) -> Bool {
  places = Set.of(piece)
  region = follow(
    page,
    screen,
    seed,
    spot => spot.places().any(place => places.has(place)),
    spot => @sifted_patch(page, spot),
  )
  var patches = 0
  for (spot, tiles, _) in region.judged {
    var own_dots = 0
    for i, place in spot.places() { own_dots += Int(places.has(place) and tiles[i] is :dots(_)) }
    if not is_inside_photo(tiles) or own_dots < fewest_dots { continue }
    patches += Int(screen.pitch < 9 or not plain_ruling.explains_screen(patch_at(page, spot)))
  }

  patches >= fewest_patches
}

fn Textures.is_leader_table(edit self, page: Bitmap, spot: Spot, start: Place, gap: Gap) -> Bool {
  nearby = @join_from(start, gap, (spot, 1))
  for place in nearby { @rows[place.y][place.x].is_parted = true }
  var square = 0, all = 0
  for y in spot.y - 1..=spot.y + 1 {
    for x in spot.x - 1..=spot.x + 1 {
      dots = @dots_in(Spot { x, y }).count(place => nearby.has(place))
      all += dots
      if screens.is_square(@sifted_patch(page, Spot { x, y })) { square += dots }
    }
  }

  if 2 * square > all and square > 24 { return false }
  var level = 0, sideways = 0
  for along in -8..=8 {
    for across in -1..=1 {
      beside = @sifted_patch(page, Spot { x: spot.x + along, y: spot.y + across })
      below = @sifted_patch(page, Spot { x: spot.x + across, y: spot.y + along })
      level += Int(screens.has_leaders(beside, is_sideways: false))
      sideways += Int(screens.has_leaders(below, is_sideways: true))
    }
  }

  max(level, sideways) >= 2
}

fn Spot.is_near(self, x: Int, y: Int, patches: Int) -> Bool {
  max((x / tiles_per_patch - @x).abs(), (y / tiles_per_patch - @y).abs()) <= patches
}

fn Textures.join_from(edit self, start: Place, gap: Gap, only_near: (Spot, Int)?) -> List<Place> {
  radius = gap.ceil_div(tile_side)
  var piece: List<Place> = [start], done = 0
  @rows[start.y][start.x].is_parted = false
  while done < piece.size {
    from = piece[done]
    done += 1

    if not @fits_screen(from.x, from.y) and @dots_near(from.x, from.y, 1).0 < 3 { continue }
    ink = @tile(from).outline else panic("only tiles with ink are joined")
    for y in max(from.y - radius, 0)..min(from.y + radius + 1, @rows.size) {
      edit row = @rows[y]
      for x in max(from.x - radius, 0)..min(from.x + radius + 1, row.size) {
        edit tile = row[x]
        if not tile.is_parted
            or (only_near is some((seed, patches)) and not seed.is_near(x, y, patches)) {
          continue
        }

        other = tile.outline else continue
        if other.is_whole(gap) and ink.is_near(other, x - from.x, y - from.y, gap) {
          tile.is_parted = false
          piece.push(Place { x, y })
        }
      }
    }
  }

  piece
}
