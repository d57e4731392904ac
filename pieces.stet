// Ends photographs at gaps of bare paper.
//
// A screen is followed a patch at a time, so it also judges what lies just beyond a gap, where the
// stems of a few letters can fit it. So all ink starts out parted. A piece is ink that hangs
// together with no gap, and it's joined only if it's a photograph in its own right.
//
// There are two ways to be one. It may have many plain dots, which are round and solid, since
// letters and figures don't make whole patches of those. Anything else, such as a row of stems that
// can pass for shading, has to be found as it would be on a page of its own. Leaders can do both,
// so they're ruled out either way.

part of photos

// The tiles that a piece has in each of the survey's patches, by the patch's index.
type Piece = Map<Size, Tiles>

// Some of a piece's tiles, which are in one of the survey's patches.
data Part { index: Size, tiles: Tiles }

// The tile that a piece is grown from, and the paper that ends it.
data Start { index: Size, tile: Tile, gap: Gap }

// Joins the pieces that are photographs. Other ink loses its say about its neighbors.
fn Survey.part_at_gaps(edit self, runs: Runs, seeds: [Seed], judged: [Spot]) {
  proved require @is_all_parted()
  claim @has_no_parted_dots()

  // Fine screens go first, so that a coarse neighbor's wider gap can't reach through them to their
  // captions. After that, a patch that's full of dots gives the truest spacing.
  var best_first = seeds.list()
  best_first.sort_by(seed => {
    dots = if @at(seed.spot) is some(found) { found.dots.count_ones() } else { 0 }
    (gaps.is_coarse(seed.pitch), -dots, seed.pitch)
  })

  for seed in best_first {
    if @photo_at_seed(runs, seed.spot) is some(start) { @join_from(start) }
  }

  // A narrow photograph can lie between the patches that were searched.
  for spot in judged {
    if @photo_between_seeds(runs, spot) is some(start) { @join_from(start) }
  }

  for edit found in @patches {
    found.dots &= ~found.parted
    found.fitting &= ~found.parted
  }
}

// Returns where to start, if the piece that has a seed's dots is a photograph.
fn Survey.photo_at_seed(self, runs: Runs, spot: Spot) -> Start? {
  index = try @untouched_dots_at(spot)
  patch = @sifted_patch(runs, spot)
  pitch = try pitch_unless_leaders(patch)
  start = try @start_in(index, gaps.ending_photo(patch, pitch))
  has_plain_dots = screens.has_round_dots(patch) and screens.has_solid_dots(patch, pitch)
  is_screen = (has_plain_dots and @has_many_dots(start))
    or @is_found_alone(runs, Screen.of(patch, pitch), start)
  if is_screen and not @is_leader_table(runs, start) { start } else { none }
}

// Does the same for any other patch, where only plain dots will do.
fn Survey.photo_between_seeds(self, runs: Runs, spot: Spot) -> Start? {
  index = try @untouched_dots_at(spot)
  patch = @sifted_patch(runs, spot)
  if not screens.has_round_dots(patch) { return none }
  pitch = try pitch_unless_leaders(patch)
  if not screens.has_solid_dots(patch, pitch) { return none }
  start = try @start_in(index, gaps.ending_photo(patch, pitch))
  if not @is_leader_table(runs, start) and @has_many_dots(start) { start } else { none }
}

// Returns a patch's index, if it has enough dots and no photograph reaches into it. Otherwise it
// may owe its screen to that photograph.
fn Survey.untouched_dots_at(self, spot: Spot) -> Size? {
  index = try @index_of(spot)
  found = @patches[index]
  is_untouched = found.parted == found.outlines.inked
  if is_untouched and found.dots.count_ones() >= fewest_dots { index } else { none }
}

// This is much quicker than `is_leader_table`, and a table has many patches to turn down.
fn pitch_unless_leaders(patch: Patch) -> Pitch? {
  if leaders.are_plainly_in(patch) { none } else { screens.find_pitch(patch) }
}

// Chooses the tile of dots that has the most around it, among those that no gap crosses.
fn Survey.start_in(self, index: Size, gap: Gap) -> Start? {
  found = @patches[index]
  whole = each_of(found.dots).filter(tile => found.outlines.of(tile).is_whole(gap))
  best = try whole.max_by(tile => @dots_near(found.spot.place_of(tile), 1))
  Start { index, tile: best, gap }
}

// Takes rules, and the photographs that have been joined so far, out of a patch. Even in its
// margin, they can tip the balance for print that's nearly regular.
fn Survey.without_photos_or_rules(self, spot: Spot, patch: Patch) -> Patch {
  var rest = patch
  for down in -1..=1 {
    for across in -1..=1 {
      found = @at(Spot { x: spot.x + across, y: spot.y + down }) else continue
      for tile in each_of(found.outlines.inked & ~found.parted) {
        place = Spot { x: across, y: down }.place_of(tile)
        (left, top) = (place.x * tile_side, place.y * tile_side)
        rest.erase(Rect { left, top, right: left + tile_side, bottom: top + tile_side })
      }
    }
  }

  ruling.remove(rest)
}

// Returns the patch that a piece is judged by, which has neither of those.
fn Survey.sifted_patch(self, runs: Runs, spot: Spot) -> Patch {
  @without_photos_or_rules(spot, patch_at(runs, spot))
}

// Says whether a piece has enough tiles of dots to fill the fewest patches that make a photograph.
fn Survey.has_many_dots(self, start: Start) -> Bool {
  enough_dots = fewest_patches * tile_count
  var count = 0
  for index, own in @piece_from(start, enough_dots: enough_dots) {
    count += (@patches[index].dots & own).count_ones()
  }

  count >= enough_dots
}

fn Survey.tiles_at(self, spot: Spot, piece: Piece) -> Tiles {
  tiles_in(piece, @index_of(spot) else return 0)
}

inline fn tiles_in(piece: Piece, index: Size) -> Tiles { piece.get(index) else 0 }

// Says whether a seed's screen can be followed through enough patches of a piece's own dots. It
// has no survey, since the dots there may have been found by a photograph's screen.
fn Survey.is_found_alone(self, runs: Runs, screen: Screen, start: Start) -> Bool {
  // The nearest patches are enough to tell, and every seed of a huge piece may be turned down.
  nearby = @piece_from(start, farthest: fewest_patches - 1)
  region = follow(
    runs,
    screen,
    @patches[start.index].spot,
    spot => @tiles_at(spot, nearby) != 0,
    (spot, patch) => @without_photos_or_rules(spot, patch),
  )

  // Where figures touch rules, the scraps that are left between them can fit a screen.
  patches = region.judged.count(((spot, verdict)) => {
    own_dots = verdict.textures.dots & @tiles_at(spot, nearby)
    verdict.is_inside_photo()
      and own_dots.count_ones() >= fewest_dots
      and not ruling.explains_screen(patch_at(runs, spot), screen.pitch)
  })

  patches >= fewest_patches
}

// Joins a tile and the rest of its piece, which are then a photograph's.
fn Survey.join_from(edit self, start: Start) {
  // Take any tiles that a gap parts from all the others. If it starts outside them, none is joined.
  claim every beyond: List<Tiles> {
    if is_beyond_gap(old @patches, beyond, start.gap)
        and starts_outside(old @patches, beyond, start.index, start.tile) {
      stay_parted(old @patches, @patches, beyond)
    }
  }

  piece = @piece_from(start)
  for index, own in piece {
    invariant (old self).has_kept(start, @patches)

    spec before = @patches
    @patches[index].parted &= ~own
    proof part_is_joined(old self, start, before, @patches, Part { index, tiles: own })
  }
}

// Returns a tile's piece, among the ink that's still parted. To look at just some of it, say how
// many patches away it may go, or how many tiles of dots are enough to stop at.
fn Survey.piece_from(
  self,
  start: Start,
  farthest: Int = Int.max_value(),
  enough_dots: Int = Int.max_value(),
) -> Piece {
  claim @has_no_gap_in(start, result)

  first = @patches[start.index]
  opening = Part { index: start.index, tiles: first.tied_among(first.parted, start.tile) }
  proof piece_is_started(self, start, opening)
  var piece = Piece(), parts: List<Part> = [opening], done = 0, dots = 0
  piece[opening.index] = opening.tiles
  while done < parts.size and dots < enough_dots {
    decreases room_in(piece, @patches.size) + parts.size - done
    invariant @is_growing(start, piece, parts)

    spec most = room_in(piece, @patches.size) + parts.size
    part = parts[done]
    done += 1
    dots += (@patches[part.index].dots & part.tiles).count_ones()
    (from, spot) = (Part { ..part, tiles: @leading_on(part) }, @patches[part.index].spot)
    prove @is_on_side_of(start, from)

    // A gap is less than a patch wide, so a tile only reaches into the patches next to its own.
    for y in spot.y - 1..spot.y + 2 {
      invariant room_in(piece, @patches.size) + parts.size <= most, @is_growing(start, piece, parts)

      for x in spot.x - 1..spot.x + 2 {
        invariant room_in(piece, @patches.size) + parts.size <= most
        invariant @is_growing(start, piece, parts)

        if first.spot.distance_to(Spot { x, y }) > farthest { continue }
        index = @index_of(Spot { x, y }) else continue
        own = tiles_in(piece, index)
        others = Part { index, tiles: @patches[index].parted & ~own }
        if others.tiles == 0 { continue }
        more = @reached_among(others, from, start)
        if more.tiles == 0 { continue }
        spec before = piece
        piece[index] = own | more.tiles
        parts.push(more)
        proof piece_grows(self, start, before, piece, more)
      }
    }
  }

  piece
}

// Returns those of a patch's tiles that a part of a piece reaches, and any that are tied to them.
fn Survey.reached_among(self, others: Part, from: Part, start: Start) -> Part {
  proved require @is_on_side_of(start, from)
  proved require others.index < @patches.size, others.tiles & ~@patches[others.index].parted == 0
  claim result.index == others.index, result.tiles & ~others.tiles == 0
  claim @is_on_side_of(start, result)

  found = @patches[others.index]
  var untried = others.tiles & found.spot.tiles_in_reach_of(@patches[from.index].spot, start.gap)
  var reached = u16(0)
  while each_of(untried).first() is some(tile) {
    decreases untried
    invariant (reached | untried) & ~others.tiles == 0

    // No gap comes between the start and what's been reached so far.
    invariant @is_on_side_of(start, Part { ..others, tiles: reached })

    if @reaches(from, found, tile, start.gap) {
      tied = found.tied_among(others.tiles & ~reached, tile)
      proof reached_tiles_follow(self, start, from, Part { ..others, tiles: reached }, tile, tied)
      reached |= tied
    }

    untried &= ~(reached | tiles.only(tile))
  }

  Part { ..others, tiles: reached }
}

// Returns the tiles of a patch that may be less than a gap from another patch.
inline fn Spot.tiles_in_reach_of(self, other: Spot, gap: Gap) -> Tiles {
  (left, top) = ((other.x - @x) * tiles_per_patch, (other.y - @y) * tiles_per_patch)
  (radius, side) = (gap.ceil_div(tile_side), tiles_per_patch)
  tiles.within(left - radius, top - radius, left + side + radius, top + side + radius)
}

// Says whether a gap parts some tiles from all the others that have ink. `beyond` has those tiles,
// for each patch.
spec fn is_beyond_gap(patches: [Findings], beyond: [Tiles], gap: Int) -> Bool {
  opaque

  beyond.size == patches.size and every a, own in patches {
    every b, other in patches { are_apart(own, ~beyond[a], other, beyond[b], gap) }
  }
}

spec fn are_apart(
  own: Findings,
  own_tiles: Tiles,
  other: Findings,
  other_tiles: Tiles,
  gap: Int,
) -> Bool {
  opaque

  every source in 0..tile_count {
    every tile in 0..tile_count {
      not (has(own_tiles & own.outlines.inked, source)
        and has(other_tiles & other.outlines.inked, tile)
        and own.touches(source, other, tile, gap))
    }
  }
}

spec fn Findings.touches(self, source: Int, other: Findings, tile: Int, gap: Int) -> Bool {
  @outlines.touches(
    source,
    other.outlines,
    tile,
    other.spot.x - @spot.x,
    other.spot.y - @spot.y,
    gap,
  )
}

spec fn starts_outside(patches: [Findings], beyond: [Tiles], index: Int, start: Int) -> Bool {
  0 <= index < min(patches.size, beyond.size)
    and has(patches[index].outlines.inked & ~beyond[index], start)
}

spec fn stay_parted(before: [Findings], patches: [Findings], beyond: [Tiles]) -> Bool {
  before.size == beyond.size
    and patches.size == beyond.size
    and every i, tiles in beyond { before[i].parted & tiles == patches[i].parted & tiles }
}

// Returns the tiles that a piece goes on from. It goes through a photograph's details, but not
// along a rule or a line of print.
fn Survey.leading_on(self, part: Part) -> Tiles {
  claim result & ~part.tiles == 0

  found = @patches[part.index]
  var leading = part.tiles & found.fitting
  for tile in each_of(part.tiles & ~found.fitting) {
    invariant leading & ~part.tiles == 0, _rest.rest & ~part.tiles == 0

    if @dots_near(found.spot.place_of(tile), 1) >= 3 { leading |= tiles.only(tile) }
  }

  leading
}

// Says whether no gap comes between a part's ink and all of a tile's.
fn Survey.reaches(self, from: Part, found: Findings, tile: Tile, gap: Gap) -> Bool {
  claim from.index < @patches.size
  claim not result or any source in 0..tile_count {
    has(from.tiles, source) and @patches[from.index].touches(source, found, tile, gap)
  }

  (own, other, to) = (@patches[from.index], found.outlines.of(tile), found.spot.place_of(tile))
  if not other.is_whole(gap) { return false }
  for source in each_of(from.tiles & own.spot.tiles_around(to, gap.ceil_div(tile_side))) {
    invariant _rest.rest & ~from.tiles == 0

    place = own.spot.place_of(source)
    if own.outlines.of(source).is_near(other, to.x - place.x, to.y - place.y, gap) { return true }
  }

  false
}

// Returns a tile, and those of some others that are tied to it, directly or through each other.
inline fn Findings.tied_among(self, others: Tiles, tile: Tile) -> Tiles {
  proved require others & ~@outlines.inked == 0
  claim @is_tied(tile, result), result & ~(others | tiles.only(tile)) == 0

  var tied = u16(0), more = tiles.only(tile)
  while more != 0 {
    decreases ~tied
    invariant tied & more == 0, (tied | more) & ~(others | tiles.only(tile)) == 0

    // No gap comes between the first tile and any that's been found so far.
    invariant @is_tied(tile, tied), @is_tied(tile, more)

    spec had = more
    tied |= more
    more = @outlines.tied_to(more & @fitting) & others & ~tied
    proof tied_tiles_follow(
      self,
      tile,
      had,
      had & @fitting,
      @outlines.tied_to(had & @fitting),
      more,
    )
  }

  tied
}
