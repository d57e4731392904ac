// Why a piece never spreads across a gap.

part of photos

// Says whether some tiles have ink, and are on the same side of any gap as one that has.
spec fn Findings.is_tied(self, tile: Int, joined: Tiles) -> Bool {
  opaque

  not has(@outlines.inked, tile)
    or (joined & ~@outlines.inked == 0 and every beyond: Tiles {
      has(beyond, tile)
        or not are_apart(self, ~beyond, self, beyond, gaps.narrowest_gap)
        or joined & beyond == 0
    })
}

spec fn Findings.has_joined(self, before: Findings, joined: Tiles, tile: Int) -> Bool {
  @is_like(before) and @parted == before.parted & ~joined and before.is_tied(tile, joined)
}

spec fn Findings.is_like(self, other: Findings) -> Bool {
  @spot == other.spot and identical(@outlines, other.outlines)
}

proof fn more_are_joined(found: Findings, tile: Tile, joined: Tiles, more: Tiles) {
  require found.is_tied(tile, joined), found.is_tied(tile, more)

  claim found.is_tied(tile, joined | more)
}

proof fn has_tile(a: Tiles, b: Tiles, tile: Int) {
  claim has(a & b, tile) == (has(a, tile) and has(b, tile))
  claim has(~a, tile) == (0 <= tile < tile_count and not has(a, tile))
  claim a & b != 0 or not (has(a, tile) and has(b, tile))
  claim a & ~b != 0 or not has(a, tile) or has(b, tile)
}

// Tiles that are each touched from outside a set that's apart aren't in it.
proof fn touched_tile_is_outside(
  own: Findings,
  own_beyond: Tiles,
  from: Tiles,
  source: Int,
  other: Findings,
  beyond: Tiles,
  tile: Int,
  gap: Int,
) {
  require are_apart(own, ~own_beyond, other, beyond, gap),
    from & own_beyond == 0,
    from & ~own.outlines.inked == 0
  require has(from, source), has(other.outlines.inked, tile), own.touches(source, other, tile, gap)

  claim not has(beyond, tile)
}

proof fn tied_tiles_follow(
  found: Findings,
  tile: Tile,
  had: Tiles,
  from: Tiles,
  tied: Tiles,
  more: Tiles,
) {
  require found.is_tied(tile, had),
    from & ~had == 0,
    more & ~tied == 0,
    more & ~found.outlines.inked == 0
  require every each in 0..tile_count {
    not has(tied, each) or found.outlines.is_reached(from, each)
  }

  claim found.is_tied(tile, more)

  if has(found.outlines.inked, tile) {
    prove every beyond: Tiles {
      has(beyond, tile)
        or not are_apart(found, ~beyond, found, beyond, gaps.narrowest_gap)
        or more & beyond == 0
    } by {
      first = (more & beyond).trailing_zeros()
      prove has(more, first) and has(beyond, first)
      has_tile(more, tied, first)
      has_tile(more, found.outlines.inked, first)
      prove every source in 0..tile_count {
        not has(from, source) or not found.touches(source, found, first, gaps.narrowest_gap)
      } by {
        touched_tile_is_outside(
          found, beyond, from, source, found, beyond, first, gaps.narrowest_gap,
        )
      }
    }
  }
}

spec fn is_joined(before: [Findings], patches: [Findings], part: Part, tile: Int) -> Bool {
  patches.size == before.size
    and part.index < patches.size
    and patches[part.index].has_joined(before[part.index], part.tiles, tile)
    and every i, found in patches { i == part.index or identical(found, before[i]) }
}

// Where a piece started, and the patches as they were then.
spec data Origin { patches: List<Findings>, index: Int, start: Int, gap: Gap }

spec fn Origin.is_parted_from(self, beyond: [Tiles]) -> Bool {
  is_beyond_gap(@patches, beyond, @gap) and starts_outside(@patches, beyond, @index, @start)
}

spec fn Origin.leaves_out(self, part: Part, beyond: [Tiles]) -> Bool {
  part.index < min(beyond.size, @patches.size)
    and part.tiles & beyond[part.index] == 0
    and part.tiles & ~@patches[part.index].outlines.inked == 0
}

spec fn Origin.is_joined_to(self, part: Part) -> Bool {
  opaque

  every beyond: List<Tiles> { not @is_parted_from(beyond) or @leaves_out(part, beyond) }
}

spec fn Origin.has_kept(self, patches: [Findings]) -> Bool {
  opaque

  every beyond: List<Tiles> {
    not @is_parted_from(beyond) or stay_parted(@patches, patches, beyond)
  }
}

spec fn Origin.led_to(self, patches: [Findings], piece: [Part]) -> Bool {
  patches.size == @patches.size
    and @has_kept(patches)
    and (every i, found in patches { found.is_like(@patches[i]) })
    and every part in piece { @is_joined_to(part) }
}

// Joining a tile that's on the near side of a gap joins none beyond it.
proof fn join_stays_near(
  origin: Origin,
  before: [Findings],
  patches: [Findings],
  part: Part,
  tile: Int,
  beyond: [Tiles],
) {
  require is_beyond_gap(origin.patches, beyond, origin.gap),
    starts_outside(origin.patches, beyond, part.index, tile)
  require stay_parted(origin.patches, before, beyond), is_joined(before, patches, part, tile)
  require before[part.index].is_like(origin.patches[part.index])

  claim origin.leaves_out(part, beyond), stay_parted(origin.patches, patches, beyond)

  (first, found, own) = (origin.patches[part.index], before[part.index], beyond[part.index])
  prove are_apart(first, ~own, first, own, origin.gap)

  prove are_apart(found, ~own, found, own, gaps.narrowest_gap) by {
    prove every a in 0..tile_count {
      every b in 0..tile_count {
        not found.touches(a, found, b, gaps.narrowest_gap) or first.touches(a, first, b, origin.gap)
      }
    } by {
      gaps.touching_widens(found.outlines, a, b, origin.gap)
    }
  }

  has_tile(own, 0, tile)
  prove patches[part.index].parted & own == found.parted & own
}

proof fn piece_is_started(origin: Origin, patches: [Findings], part: Part) {
  require is_joined(origin.patches, patches, part, origin.start), part.index == origin.index

  claim origin.led_to(patches, [part])

  prove every beyond: List<Tiles> {
    not origin.is_parted_from(beyond)
      or (origin.leaves_out(part, beyond) and stay_parted(origin.patches, patches, beyond))
  } by {
    join_stays_near(origin, origin.patches, patches, part, origin.start, beyond)
  }
}

proof fn piece_grows(
  origin: Origin,
  before: [Findings],
  patches: [Findings],
  piece: [Part],
  from: Part,
  tile: Int,
  part: Part,
) {
  require origin.led_to(before, piece),
    origin.is_joined_to(from),
    is_joined(before, patches, part, tile)
  require from.index < before.size, has(before[part.index].parted, tile)
  require any source in 0..tile_count {
    has(from.tiles, source)
      and before[from.index].touches(source, before[part.index], tile, origin.gap)
  }

  claim origin.led_to(patches, piece + [part])

  (own, other) = (origin.patches[from.index], origin.patches[part.index])
  has_tile(before[part.index].parted, other.outlines.inked, tile)
  prove every beyond: List<Tiles> {
    not origin.is_parted_from(beyond)
      or (origin.leaves_out(part, beyond) and stay_parted(origin.patches, patches, beyond))
  } by {
    prove origin.leaves_out(from, beyond) and stay_parted(origin.patches, before, beyond)

    prove every source in 0..tile_count {
      not (has(from.tiles, source)
        and own.touches(source, other, tile, origin.gap)
        and has(beyond[part.index], tile))
    } by {
      touched_tile_is_outside(
        own,
        beyond[from.index],
        from.tiles,
        source,
        other,
        beyond[part.index],
        tile,
        origin.gap,
      )
    }

    join_stays_near(origin, before, patches, part, tile, beyond)
  }
}
