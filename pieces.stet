// Ends photographs at gaps of bare paper.
//
// A screen is followed a patch at a time, so it also judges what lies just beyond a gap, where the
// stems of a few letters can fit it. So all ink starts out parted. A piece is ink that hangs
// together with no gap, and it's joined only if it's a photograph in its own right.

part of photos

// Some of a piece's tiles, which are in one of the survey's patches.
data Part { index: Size, tiles: Tiles }

// Joins the pieces that are photographs. Other ink loses its say about its neighbors.
fn Survey.part_at_gaps(edit self, runs: Runs, seeds: [Seed], judged: [Spot]) {
  proved require @is_all_parted()
  claim @has_no_parted_dots()

  // Fine screens go first, so that a coarse neighbor's wider gap can't reach through them to their
  // captions. After that, a patch that's full of dots gives the truest spacing.
  var best_first = seeds.list()
  best_first.sort_by(seed => {
    dots = if @at(seed.spot) is some(found) { found.dots.count_ones() } else { 0 }
    (gaps.is_coarse(seed.pitch), -dots, seed.pitch)
  })

  for seed in best_first { @try_piece(runs, seed.spot, is_seed: true) }

  // A narrow photograph can lie between the patches that were searched.
  for spot in judged { @try_piece(runs, spot, is_seed: false) }

  for edit found in @patches {
    found.dots &= ~found.parted
    found.fitting &= ~found.parted
  }
}

// Joins the piece that has a patch's dots, if it's a photograph.
fn Survey.try_piece(edit self, runs: Runs, spot: Spot, is_seed: Bool) {
  index = @index_of(spot) else return
  found = @patches[index]

  // A patch that a photograph reaches into may owe its screen to that photograph.
  if found.parted != found.outlines.inked or found.dots.count_ones() < fewest_dots { return }

  patch = @sifted_patch(runs, spot)
  is_dotted = screens.has_round_dots(patch)
  if not (is_seed or is_dotted) { return }

  // This is much quicker than `is_leader_table`, and a table has many patches to turn down.
  if leaders.are_plainly_in(patch) { return }
  pitch = screens.find_pitch(patch) else return
  gap = gaps.ending_photo(patch, pitch)
  starts = each_of(found.dots).filter(tile => found.outlines.of(tile).is_whole(gap))
  start = starts.max_by(tile => @dots_near(spot.place_of(tile), 1).0) else return

  // Letters and figures don't make whole patches of round, solid dots, but leaders do.
  if is_dotted and screens.has_solid_dots(patch, pitch) {
    if @is_leader_table(runs, index, start, gap) { return }
    piece = @join_from(index, start, gap)
    if piece.sum(part => @dots_in(part)) >= fewest_patches * tile_count { return }
    @part_again(piece)
  }

  // A row of stems can pass for shading, though, so anything else has to be found as it would be on
  // a page of its own. The nearest patches are enough to tell, and every seed of a huge piece may
  // be turned down, so the rest waits until it's found.
  if not is_seed { return }
  nearby = @join_from(index, start, gap, farthest: fewest_patches - 1)
  @part_again(nearby)
  if @is_found_alone(runs, Screen.of(patch, pitch), spot, @tiles_by_spot(nearby))
      and not @is_leader_table(runs, index, start, gap) {
    _ = @join_from(index, start, gap)
  }
}

// Takes rules, and the photographs that have been joined so far, out of a patch. Even in its
// margin, they can tip the balance for print that's nearly regular.
fn Survey.without_photos_or_rules(self, spot: Spot, patch: Patch) -> Patch {
  var rest = patch
  for down in -1..=1 {
    for across in -1..=1 {
      found = @at(Spot { x: spot.x + across, y: spot.y + down }) else continue
      for tile in each_of(found.outlines.inked & ~found.parted) {
        place = Spot { x: across, y: down }.place_of(tile)
        (left, top) = (place.x * tile_side, place.y * tile_side)
        rest.erase(Rect { left, top, right: left + tile_side, bottom: top + tile_side })
      }
    }
  }

  ruling.remove(rest)
}

// Returns the patch that a piece is judged by, which has neither of those.
fn Survey.sifted_patch(self, runs: Runs, spot: Spot) -> Patch {
  @without_photos_or_rules(spot, patch_at(runs, spot))
}

fn Survey.dots_in(self, part: Part) -> Int { (@patches[part.index].dots & part.tiles).count_ones() }

fn Survey.part_again(edit self, piece: [Part]) {
  for part in piece {
    edit found = @patches[part.index]
    found.parted |= part.tiles & found.outlines.inked
  }
}

fn Survey.tiles_by_spot(self, piece: [Part]) -> Map<Spot, Tiles> {
  var by_spot = Map<Spot, Tiles>()
  for part in piece {
    by_spot.get_or_insert(@patches[part.index].spot, 0) |= part.tiles
  }

  by_spot
}

// Says whether a seed's screen can be followed through enough patches of a piece's own dots. It
// has no survey, since the dots there may have been found by a photograph's screen.
fn Survey.is_found_alone(
  self,
  runs: Runs,
  screen: Screen,
  seed: Spot,
  piece: Map<Spot, Tiles>,
) -> Bool {
  region = follow(
    runs,
    screen,
    seed,
    spot => piece.has(spot),
    (spot, patch) => @without_photos_or_rules(spot, patch),
  )

  // Where figures touch rules, the scraps that are left between them can fit a screen.
  patches = region.judged.count(((spot, verdict)) => {
    own_dots = verdict.textures.dots & (piece.get(spot) else 0)
    verdict.is_inside_photo()
      and own_dots.count_ones() >= fewest_dots
      and not ruling.explains_screen(patch_at(runs, spot), screen.pitch)
  })

  patches >= fewest_patches
}

// Joins a tile and the rest of its piece, as far as some number of patches away, and returns them.
fn Survey.join_from(
  edit self,
  index: Size,
  start: Tile,
  gap: Gap,
  farthest: Int = Int.max_value(),
) -> List<Part> {
  // Take any tiles that a gap parts from all the others. If it starts outside them, none is joined.
  claim every beyond: List<Tiles> {
    if is_beyond_gap(old @patches, beyond, gap)
        and starts_outside(old @patches, beyond, index, start) {
      stay_parted(old @patches, @patches, beyond)
    }
  }

  // A gap is less than a patch wide, so a tile only reaches into the patches next to its own.
  (radius, first) = (gap.ceil_div(tile_side), @patches[index].spot)
  spec origin = Origin { patches: @patches, index, start, gap }
  var piece: List<Part> = [@join(index, start)], done = 0
  proof piece_is_started(origin, @patches, piece[0])
  while done < piece.size {
    decreases @parted_total() + piece.size - done
    invariant origin.led_to(@patches, piece)

    spec most = @parted_total() + piece.size
    from = Part { ..piece[done], tiles: @leading_on(piece[done]) }
    prove origin.is_joined_to(from)
    done += 1
    spot = @patches[from.index].spot
    for down in -1..2 {
      invariant @parted_total() + piece.size <= most, origin.led_to(@patches, piece)

      for across in -1..2 {
        invariant @parted_total() + piece.size <= most, origin.led_to(@patches, piece)

        next = @index_of(Spot { x: spot.x + across, y: spot.y + down }) else continue
        if @patches[next].parted == 0 or @patches[next].spot.distance_to(first) > farthest {
          continue
        }

        (left, top) = (-across * tiles_per_patch - radius, -down * tiles_per_patch - radius)
        side = tiles_per_patch + 2 * radius
        var untried = tiles.within(left, top, left + side, top + side)
        while each_of(untried & @patches[next].parted).first() is some(tile) {
          decreases untried
          invariant @parted_total() + piece.size <= most, origin.led_to(@patches, piece)

          untried &= ~tiles.only(tile)
          if not @reaches(from, @patches[next], tile, gap) { continue }
          spec before = @patches
          part = @join(next, tile)
          proof piece_grows(origin, before, @patches, piece, from, tile, part)
          piece.push(part)
        }
      }
    }
  }

  piece
}

// Says whether a gap parts some tiles from all the others that have ink. `beyond` has those tiles,
// for each patch.
spec fn is_beyond_gap(patches: [Findings], beyond: [Tiles], gap: Int) -> Bool {
  opaque

  beyond.size == patches.size and every a, own in patches {
    every b, other in patches { are_apart(own, ~beyond[a], other, beyond[b], gap) }
  }
}

spec fn are_apart(
  own: Findings,
  own_tiles: Tiles,
  other: Findings,
  other_tiles: Tiles,
  gap: Int,
) -> Bool {
  opaque

  every source in 0..tile_count {
    every tile in 0..tile_count {
      not (has(own_tiles & own.outlines.inked, source)
        and has(other_tiles & other.outlines.inked, tile)
        and own.touches(source, other, tile, gap))
    }
  }
}

spec fn Findings.touches(self, source: Int, other: Findings, tile: Int, gap: Int) -> Bool {
  @outlines.touches(
    source,
    other.outlines,
    tile,
    other.spot.x - @spot.x,
    other.spot.y - @spot.y,
    gap,
  )
}

spec fn starts_outside(patches: [Findings], beyond: [Tiles], index: Int, start: Int) -> Bool {
  0 <= index < min(patches.size, beyond.size)
    and has(patches[index].outlines.inked & ~beyond[index], start)
}

spec fn stay_parted(before: [Findings], patches: [Findings], beyond: [Tiles]) -> Bool {
  before.size == beyond.size
    and patches.size == beyond.size
    and every i, tiles in beyond { before[i].parted & tiles == patches[i].parted & tiles }
}

// Returns the tiles that a piece goes on from. It goes through a photograph's details, but not
// along a rule or a line of print.
fn Survey.leading_on(self, part: Part) -> Tiles {
  claim result & ~part.tiles == 0

  found = @patches[part.index]
  var leading = part.tiles & found.fitting
  for tile in each_of(part.tiles & ~found.fitting) {
    invariant leading & ~part.tiles == 0, _rest.rest & ~part.tiles == 0

    if @dots_near(found.spot.place_of(tile), 1).0 >= 3 { leading |= tiles.only(tile) }
  }

  leading
}

// Says whether no gap comes between a part's ink and all of a tile's.
fn Survey.reaches(self, from: Part, found: Findings, tile: Tile, gap: Gap) -> Bool {
  claim from.index < @patches.size
  claim not result or any source in 0..tile_count {
    has(from.tiles, source) and @patches[from.index].touches(source, found, tile, gap)
  }

  (own, other, to) = (@patches[from.index], found.outlines.of(tile), found.spot.place_of(tile))
  if not other.is_whole(gap) { return false }
  for source in each_of(from.tiles & own.spot.tiles_around(to, gap.ceil_div(tile_side))) {
    invariant _rest.rest & ~from.tiles == 0

    place = own.spot.place_of(source)
    if own.outlines.of(source).is_near(other, to.x - place.x, to.y - place.y, gap) { return true }
  }

  false
}

// This falls whenever a tile is joined.
spec fn Survey.parted_total(self) -> Int { @patches.sum(found => Int(found.parted)) }

// Joins a tile, and those in its patch that are plainly tied to it.
fn Survey.join(edit self, index: Size, tile: Tile) -> Part {
  claim result.index == index, is_joined(old @patches, @patches, result, tile)
  claim if tiles.has(old @patches[index].parted, tile) {
    @parted_total() < (old self).parted_total()
  }

  joined = @patches[index].join(tile)
  Part { index, tiles: joined }
}

inline fn Findings.join(edit self, tile: Tile) -> Tiles {
  claim @has_joined(old self, result, tile)
  claim if tiles.has(old @parted, tile) { @parted < old @parted }

  var joined = u16(0), more = tiles.only(tile)
  while more != 0 {
    decreases @parted | more
    invariant not tiles.has(old @parted, tile)
      or @parted < old @parted
      or (more == tiles.only(tile) and @parted == old @parted)
    invariant @has_joined(old self, joined, tile), (old self).is_tied(tile, more)

    proof more_are_joined(old self, tile, joined, more)
    spec had = more
    joined |= more
    @parted &= ~more
    more = @outlines.tied_to(more & @fitting) & @parted
    proof tied_tiles_follow(
      old self,
      tile,
      had,
      had & @fitting,
      @outlines.tied_to(had & @fitting),
      more,
    )
  }

  joined
}
