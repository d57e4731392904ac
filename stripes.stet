// Sees a screen through stripes or waves in its photograph.
//
// A change of tone makes a screen repeat less well, so a patch or a tile that's been turned down
// gets a second look here, from one dot to the next.

part of screens

// Stripes are looked for in screens of up to 12 pixels, which a shift can round up.
const coarsest_striped = 13

// Returns the limit on differences for a shift to get that second look. Stripes can add half as
// many again.
inline fn near_miss_limit(distance: Int, by_chance: Int) -> Int {
  if distance <= coarsest_striped { 3 * by_chance / 2 } else { by_chance }
}

// Returns a patch's pitch, if stripes are all that keep it from repeating at one of some shifts.
fn find_striped_pitch(patch: Patch, near_misses: [Shift], by_chance: Int) -> Pitch? {
  striped = near_misses.filter(shift => repeats_in_stripes(patch, shift, by_chance))
  pitch: Pitch = u8(try striped.map(shift => shift.length()).min())
  if has_solid_dots(patch, pitch) { pitch } else { none }
}

// Says whether a shift goes from dot to dot, though the tone changes. A stripe is several dots
// wide, so each dot is like the one on one side or the other, and leaves no strays.
fn repeats_in_stripes(patch: Patch, shift: Shift, by_chance: Int) -> Bool {
  count_strays(patch, shift.to_middle(:away_from_zero)) > by_chance
    and [shift, shift.turned()].all(way => {
      3 * count_strays(patch, way) < by_chance
        and 3 * count_strays(patch, way.to_side(:away_from_zero)) > 2 * by_chance
    })
}

// Returns the doubtful tiles that plainly repeat from one dot to the next. A step can jump a whole
// stripe, and find another tone on both sides.
inline fn striped_tiles(patch: Patch, next: Shift, doubtful: Tiles) -> Tiles {
  (along, across) =
    (count_by_tile(strays(patch, next)), count_by_tile(strays(patch, next.turned())))
  between = count_by_tile(strays(patch, next.to_middle(:away_from_zero)))

  // Print can have few strays a short way off, but then it doesn't have many in between.
  striped = doubtful & tiles_where(i => between[i] >= 4 * max(along[i], across[i]) + tile_side)

  // A stripe shows in several tiles. One or two are likelier to have a stroke of print in them.
  if striped.count_ones() >= 3 { striped } else { 0 }
}
