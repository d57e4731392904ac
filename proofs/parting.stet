// Why a piece never spreads across a gap.

part of photos

// Says whether some tiles have ink, and are on the same side of any gap as one that has.
spec fn Findings.is_tied(self, tile: Int, joined: Tiles) -> Bool {
  opaque

  not has(@outlines.inked, tile)
    or (joined & ~@outlines.inked == 0 and every beyond: Tiles {
      has(beyond, tile)
        or not are_apart(self, ~beyond, self, beyond, gaps.narrowest_gap)
        or joined & beyond == 0
    })
}

proof fn has_tile(a: Tiles, b: Tiles, tile: Int) {
  claim has(a & b, tile) == (has(a, tile) and has(b, tile))
  claim has(~a, tile) == (0 <= tile < tile_count and not has(a, tile))
  claim a & b != 0 or not (has(a, tile) and has(b, tile))
  claim a & ~b != 0 or not has(a, tile) or has(b, tile)
}

// Tiles that are each touched from outside a set that's apart aren't in it.
proof fn touched_tile_is_outside(
  own: Findings,
  own_beyond: Tiles,
  from: Tiles,
  source: Int,
  other: Findings,
  beyond: Tiles,
  tile: Int,
  gap: Int,
) {
  require are_apart(own, ~own_beyond, other, beyond, gap),
    from & own_beyond == 0,
    from & ~own.outlines.inked == 0
  require has(from, source), has(other.outlines.inked, tile), own.touches(source, other, tile, gap)

  claim not has(beyond, tile)
}

proof fn tied_tiles_follow(
  found: Findings,
  tile: Tile,
  had: Tiles,
  from: Tiles,
  tied: Tiles,
  more: Tiles,
) {
  require found.is_tied(tile, had),
    from & ~had == 0,
    more & ~tied == 0,
    more & ~found.outlines.inked == 0
  require every each in 0..tile_count {
    not has(tied, each) or found.outlines.is_reached(from, each)
  }

  claim found.is_tied(tile, more)

  if has(found.outlines.inked, tile) {
    prove every beyond: Tiles {
      has(beyond, tile)
        or not are_apart(found, ~beyond, found, beyond, gaps.narrowest_gap)
        or more & beyond == 0
    } by {
      first = (more & beyond).trailing_zeros()
      has_tile(more, tied, first)
      has_tile(more, found.outlines.inked, first)
    }
  }
}

// Says whether a gap parts some tiles from all the others, and a piece starts outside them.
spec fn Survey.is_parted_from(self, start: Start, beyond: [Tiles]) -> Bool {
  is_beyond_gap(@patches, beyond, start.gap)
    and starts_outside(@patches, beyond, start.index, start.tile)
}

spec fn Survey.leaves_out(self, part: Part, beyond: [Tiles]) -> Bool {
  part.index < min(beyond.size, @patches.size)
    and part.tiles & beyond[part.index] == 0
    and part.tiles & ~@patches[part.index].outlines.inked == 0
}

// Says whether a part is on the same side of every gap as a piece's start.
spec fn Survey.is_on_side_of(self, start: Start, part: Part) -> Bool {
  opaque

  every beyond: List<Tiles> {
    not @is_parted_from(start, beyond) or @leaves_out(part, beyond)
  }
}

spec fn Survey.has_no_gap_in(self, start: Start, piece: Piece) -> Bool {
  every index, own in piece { @is_on_side_of(start, Part { index, tiles: own }) }
}

spec fn Survey.is_growing(self, start: Start, piece: Piece, parts: [Part]) -> Bool {
  @has_no_gap_in(start, piece) and every part in parts { @is_on_side_of(start, part) }
}

// This falls whenever a piece gains a tile, in one of so many patches.
spec fn room_in(piece: Piece, count: Size) -> Int {
  opaque

  claim result >= 0

  range_list(0, count).sum(index => room_at(piece, index))
}

spec fn room_at(piece: Piece, index: Int) -> Int {
  if 0 <= index <= 1 << 56 { Int(~(piece.get(index) else 0)) } else { 0 }
}

// The tiles that are tied to one on the near side of a gap are on that side too.
proof fn tied_tiles_stay_near(survey: Survey, gap: Gap, beyond: [Tiles], part: Part, tile: Int) {
  require is_beyond_gap(survey.patches, beyond, gap),
    starts_outside(survey.patches, beyond, part.index, tile)
  require survey.patches[part.index].is_tied(tile, part.tiles)

  claim survey.leaves_out(part, beyond)

  (found, own) = (survey.patches[part.index], beyond[part.index])
  prove are_apart(found, ~own, found, own, gap)

  prove are_apart(found, ~own, found, own, gaps.narrowest_gap) by {
    prove every a in 0..tile_count {
      every b in 0..tile_count {
        not found.touches(a, found, b, gaps.narrowest_gap) or found.touches(a, found, b, gap)
      }
    } by {
      gaps.touching_widens(found.outlines, a, b, gap)
    }
  }
}

proof fn piece_is_started(survey: Survey, start: Start, part: Part) {
  require part.index == start.index, part.index < survey.patches.size
  require survey.patches[part.index].is_tied(start.tile, part.tiles)

  claim survey.is_on_side_of(start, part)

  prove every beyond: List<Tiles> {
    not survey.is_parted_from(start, beyond) or survey.leaves_out(part, beyond)
  } by {
    tied_tiles_stay_near(survey, start.gap, beyond, part, start.tile)
  }
}

// A tile that's touched from the near side of a gap is on that side, with all that's tied to it.
proof fn reached_tiles_follow(
  survey: Survey,
  start: Start,
  from: Part,
  part: Part,
  tile: Int,
  tied: Tiles,
) {
  require from.index < survey.patches.size, part.index < survey.patches.size

  spec (own, other) = (survey.patches[from.index], survey.patches[part.index])

  require survey.is_on_side_of(start, from), survey.is_on_side_of(start, part)
  require has(other.parted, tile), other.is_tied(tile, tied)
  require any source in 0..tile_count {
    has(from.tiles, source) and own.touches(source, other, tile, start.gap)
  }

  claim survey.is_on_side_of(start, Part { ..part, tiles: part.tiles | tied })

  prove every beyond: List<Tiles> {
    not survey.is_parted_from(start, beyond)
      or survey.leaves_out(Part { ..part, tiles: part.tiles | tied }, beyond)
  } by {
    prove every source in 0..tile_count {
      not (has(from.tiles, source)
        and own.touches(source, other, tile, start.gap)
        and has(beyond[part.index], tile))
    } by {
      touched_tile_is_outside(
        own,
        beyond[from.index],
        from.tiles,
        source,
        other,
        beyond[part.index],
        tile,
        start.gap,
      )
    }

    tied_tiles_stay_near(survey, start.gap, beyond, Part { ..part, tiles: tied }, tile)
  }
}

proof fn piece_grows(survey: Survey, start: Start, before: Piece, piece: Piece, more: Part) {
  spec own = before.get(more.index) else 0

  require survey.has_no_gap_in(start, before), survey.is_on_side_of(start, more)
  require more.index < survey.patches.size, more.tiles != 0, more.tiles & own == 0
  require every index: Size {
    piece.get(index) == if index == more.index { some(own | more.tiles) } else { before.get(index) }
  }

  claim survey.has_no_gap_in(start, piece)
  claim room_in(piece, survey.patches.size) < room_in(before, survey.patches.size)

  prove survey.is_on_side_of(start, Part { ..more, tiles: own })
  prove survey.is_on_side_of(start, Part { ..more, tiles: own | more.tiles })
  prove ~(own | more.tiles) < ~own by bits
  all = range_list(0, survey.patches.size)
  sum_differs_at(all, more.index, index => room_at(piece, index), index => room_at(before, index))
}

// Says whether the tiles beyond every gap from a piece's start are as parted as they were.
spec fn Survey.has_kept(self, start: Start, patches: [Findings]) -> Bool {
  opaque

  every beyond: List<Tiles> {
    not @is_parted_from(start, beyond) or stay_parted(@patches, patches, beyond)
  }
}

proof fn part_is_joined(
  survey: Survey,
  start: Start,
  before: [Findings],
  patches: [Findings],
  part: Part,
) {
  require survey.has_kept(start, before), survey.is_on_side_of(start, part)
  require patches.size == before.size
  require every i, found in patches {
    found.parted == before[i].parted & ~(if i == part.index { part.tiles } else { 0 })
  }

  claim survey.has_kept(start, patches)

  prove every beyond: List<Tiles> {
    not survey.is_parted_from(start, beyond) or stay_parted(survey.patches, patches, beyond)
  } by {
    (parted, own) = (before[part.index].parted, beyond[part.index])
    prove (parted & ~part.tiles) & own == parted & own
  }
}
