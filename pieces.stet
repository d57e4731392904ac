// Ends photographs at gaps of bare paper.
//
// A screen is followed a patch at a time, so it also judges what lies just beyond a gap, where the
// stems of a few letters can fit it. So all ink starts out parted. A piece is ink that hangs
// together with no gap, and it's joined only if it's a photograph in its own right.

part of photos

// Joins the pieces that are photographs. Other ink loses its say about its neighbors.
fn Textures.part_at_gaps(edit self, runs: Runs, seeds: [(Spot, Pitch)], judged: [Spot]) {
  // A patch that's full of dots gives the truest spacing. Finer screens go first, so that a coarse
  // neighbor's wider gap isn't asked of their captions.
  for (spot, _) in seeds.sorted_by(((spot, pitch)) => (-@dots_in(spot).size, pitch)) {
    @try_piece(runs, spot, is_seed: true)
  }

  // A narrow photograph can lie between the patches that were searched.
  for spot in judged { @try_piece(runs, spot, is_seed: false) }

  for edit row in @rows {
    for edit tile in row {
      if tile.is_parted { tile.texture = :other }
    }
  }
}

fn Textures.has_dots(self, place: Place) -> Bool { @tile(place).texture is :dots(_) }

fn Textures.dots_in(self, spot: Spot) -> List<Place> {
  spot.places().filter(place => @has_dots(place))
}

// Joins the piece that has a patch's dots, if it's a photograph.
fn Textures.try_piece(edit self, runs: Runs, spot: Spot, is_seed: Bool) {
  // A patch that a photograph reaches into may owe its screen to that photograph.
  if spot.places().any(place => @tile(place).is_joined()) { return }
  dots = @dots_in(spot)
  if dots.size < fewest_dots { return }

  patch = patch_at(runs, spot)
  is_dotted = screens.has_round_dots(patch)
  if not (is_seed or is_dotted) { return }
  pitch = screens.find_pitch(patch) else return
  gap = gaps.ending_photo(patch)
  starts = dots.filter(place => @tile(place).outline is some(ink) and ink.is_whole(gap))
  start = starts.max_by(place => @dots_near(place.x, place.y, 1).0) else return

  // Letters don't make whole patches of round dots. A row of stems can pass for shading, though,
  // so anything else has to be found as it would be on a page of its own.
  piece = @join_from(start, gap)
  own_dots = piece.count(place => @has_dots(place))
  if is_dotted and own_dots >= fewest_patches * tiles_per_patch.pow(2) { return }
  if is_seed and @is_found_alone(runs, Screen.of(patch, pitch), spot, piece) { return }
  for place in piece { @rows[place.y][place.x].is_parted = true }
}

// Says whether a seed's screen can be followed through enough patches of a piece's own dots.
fn Textures.is_found_alone(self, runs: Runs, screen: Screen, seed: Spot, piece: [Place]) -> Bool {
  // The nearest patches are enough to tell.
  var counts = Map<Spot, Int>()
  for place in piece {
    spot = Spot { x: place.x / tiles_per_patch, y: place.y / tiles_per_patch }
    distance = max((spot.x - seed.x).abs(), (spot.y - seed.y).abs())
    if distance < fewest_patches and @has_dots(place) { counts.increment(spot) }
  }

  region = follow(runs, screen, seed, spot => counts.get(spot) is some(n) and n >= fewest_dots)
  region.inside.size >= fewest_patches
}

// Joins a tile and the rest of its piece, and returns them.
fn Textures.join_from(edit self, start: Place, gap: Gap) -> List<Place> {
  radius = gap.ceil_div(tile_side)
  var piece: List<Place> = [start], done = 0
  @rows[start.y][start.x].is_parted = false
  while done < piece.size {
    from = piece[done]
    done += 1

    // A piece goes on through a photograph's details, but not along a rule or a line of print.
    if not @fits_screen(from.x, from.y) and @dots_near(from.x, from.y, 1).0 < 3 { continue }
    ink = @tile(from).outline else panic("only tiles with ink are joined")
    for y in max(from.y - radius, 0)..min(from.y + radius + 1, @rows.size) {
      edit row = @rows[y]
      for x in max(from.x - radius, 0)..min(from.x + radius + 1, row.size) {
        edit tile = row[x]
        if not tile.is_parted { continue }
        other = tile.outline else continue
        if other.is_whole(gap) and ink.is_near(other, x - from.x, y - from.y, gap) {
          tile.is_parted = false
          piece.push(Place { x, y })
        }
      }
    }
  }

  piece
}
