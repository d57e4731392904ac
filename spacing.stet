// Measures the screen that covers most of a rectangle.
//
// Patches that are spread evenly over it vote, until one screen is clearly ahead. Each is measured
// afresh, since a photograph that was found may have been given its neighbor's spacing.

import ./patch { Patch, patch_side }
import ./photo_map { PhotoMap }
import ./rects { Rect }
import ./runs { Runs }
import ./screens { Screen, Spacing, max_spacing }
import ./tiles { tile_side }

// This many patches tell shares apart to within a few hundredths, however large the rectangle is.
const most_patches = 256

// The count stops when a screen is this many votes ahead.
const clear_lead = 12

// It also stops after this many patches if they've seen a screen, but most of them have none.
const patches_if_sparse = 48

// Returns the spacing of the screen that covers most of a rectangle, if any can be seen.
pub fn measure(runs: Runs, found: PhotoMap, rect: Rect) -> Spacing? {
  tiles = rect.width().ceil_div(tile_side) * rect.height().ceil_div(tile_side)
  var votes = Tally {}
  for i in 0..min(tiles, most_patches) {
    if i >= patches_if_sparse and 0 < 2 * votes.counts.sum() < i { break }

    left = patch_start(rect.left, rect.right, halton(i + 1, 2))
    top = patch_start(rect.top, rect.bottom, halton(i + 1, 3))
    spacing = vote(runs, found, rect, left, top) else continue
    votes.counts[spacing] += 1
    if votes.is_settled_for(spacing) { break }
  }

  votes.winner() else found_spacing(found, rect)
}

// Returns the ith number of Halton's sequence, in 65,536ths. Two of them fill a rectangle evenly,
// wherever they stop.
fn halton(i: Size, base: Int) -> Int {
  var rest = i, step = 65_536, total = 0
  for _ in 0..i.bit_width() {
    step /= base
    total += rest % base * step
    rest /= base
  }

  total
}

// Returns where a patch starts, if it's around a point that's some 65,536ths of the way along a
// side. It stays within a long side, and covers all of a short one.
fn patch_start(from: Int, to: Int, share: Int) -> Int {
  (point, last) = (from + (to - from) * share / 65_536, to - patch_side)
  (point - patch_side / 2).clamp(min(from, last), max(from, last))
}

// Returns the spacing at the middle of a patch.
fn vote(runs: Runs, found: PhotoMap, rect: Rect, left: Int, top: Int) -> Spacing? {
  (x, y) = (left + patch_side / 2, top + patch_side / 2)
  known = if core_of(rect).meets(Rect.of_pixel(x, y)) { found.spacing_at(x, y) } else { none }
  patch = Patch.at(runs, left, top)
  pitch = screens.find_pitch(patch) else return known

  // Stems and leaders can repeat too, and nothing has ruled those out where nothing was found.
  if known is none and not screens.is_square(patch) { return none }

  // A patch that sticks out of the rectangle may owe its screen to what's outside.
  sticks_out = min(rect.width(), rect.height()) < patch_side
  if sticks_out and not Screen.of(patch, pitch).fills(patch) { return known }

  // The middle of the patch may have a clearly finer screen than the whole of it does.
  middle = screens.find_middle_pitch(patch, min(4 * Int(pitch) / 5, Int(pitch) - 2)) else pitch

  // Few pitches skip a dot in middle tones, and those are outvoted, so a pitch will do there.
  if screens.has_middle_tones(patch) { middle } else { screens.spacing_of(patch, middle) }
}

// A photograph's last tiles overhang its dots, so a sliver of them may be all that's at the edge of
// a rectangle. This leaves that out.
fn core_of(rect: Rect) -> Rect { rect.inset(tile_side) }

// Returns the commonest spacing that was found in a rectangle, for when no patch has voted.
fn found_spacing(found: PhotoMap, rect: Rect) -> Spacing? {
  areas = found_areas(found, rect)
  if 2 * areas.counts.sum() > rect.width() * rect.height() { return areas.winner() }
  found_areas(found, core_of(rect)).winner()
}

fn found_areas(found: PhotoMap, rect: Rect) -> Tally {
  var areas = Tally {}
  (first, end) = found.rows_meeting(rect)
  for row in first..end {
    for span in found.spans_meeting(row, rect) {
      part = span.rect(row).within(rect)
      areas.counts[span.spacing] += part.width() * part.height()
    }
  }

  areas
}

// How much of a rectangle has each spacing.
type Tally { counts: [Int; max_spacing + 1] = [0; max_spacing + 1] }

// Says whether two spacings may be one screen's, since what's measured varies with its tone.
fn are_alike(a: Int, b: Int) -> Bool { (a - b).abs() <= 1 or 4 * max(a, b) < 5 * min(a, b) }

// Returns the count for a spacing and those like it, or 0 if one of those is commoner. So a stray
// spacing that's between two screens' can't join them up.
fn Tally.support(self, spacing: Int) -> Int {
  var total = 0
  for other, count in @counts {
    if not are_alike(spacing, other) { continue }
    if count > @counts[spacing] { return 0 }
    total += count
  }

  total
}

fn Tally.is_settled_for(self, spacing: Spacing) -> Bool {
  spare = @support(spacing) - clear_lead
  spare >= 0
    and every other in 1..=max_spacing { are_alike(spacing, other) or @support(other) <= spare }
}

// Returns the commonest spacing of the screen that has the most support.
fn Tally.winner(self) -> Spacing? {
  var best = 1
  for spacing in 1..=max_spacing {
    if @support(spacing) > @support(best) { best = spacing }
  }

  if @support(best) > 0 { u8(best) } else { none }
}
