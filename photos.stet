// Finds a page's photographs. This happens once, before there's any viewport.
//
// Searching for a screen is slow and checking a known one is quick. So only one patch in four is
// searched, and each screen that's found is followed outward to its photograph's edges. What
// it overshoots, beyond a gap of bare paper, is then parted from it (pieces.stet). A table's
// leaders can fit a screen too, and stay parted (leader_tables.stet). Its rules are left out of
// account (ruling.stet).

part pieces, survey, leader_tables, proofs/following, proofs/parting

import parallel
import ./gaps { Gap, Outlines }
import ./leaders { Direction }
import ./patch { Patch, Strip, margin, patch_side, row_count }
import ./photo_map { PhotoMap, Span }
import ./rects { Rect }
import ./ruling
import ./runs { Runs, block_side }
import ./screens { Pitch, Screen, Spacing, Textures }
import ./shifts { max_shift }
import ./tiles { Tile, Tiles, each_of, has, tile_count, tile_side, tiles_per_patch }

// A patch's position, counted in patches.
data Spot { x: Int, y: Int }

fn Spot.distance_to(self, other: Spot) -> Int { max((@x - other.x).abs(), (@y - other.y).abs()) }

// A patch that was searched, and has a screen.
data Seed { spot: Spot, pitch: Pitch, has_middle_tones: Bool }

// What a patch looks like beside a screen.
data Verdict { textures: Textures, outlines: Outlines }

// The patches that are inside a photograph, and the verdicts on those and the ones around them.
data Region { inside: List<Spot>, judged: List<(Spot, Verdict)> }

// The stems of a few large letters can pass for a screen, but not over this many patches.
const fewest_patches = 4

// A patch that's inside a photograph has at least this many tiles of dots.
const fewest_dots = 6

pub fn find(runs: Runs) -> PhotoMap {
  claim result.fits(runs.width.ceil_div(tile_side), runs.height.ceil_div(tile_side))

  // Dots are measured best in middle tones, and the first seed in a photograph speaks for it all.
  var seeds = parallel.filled_by(runs.tiers.size, tier => search_tier(runs, tier)).flatten()
  seeds.sort_by(seed => not seed.has_middle_tones)
  var survey = Survey {}, judged = List<Spot>()
  for Seed { spot, pitch, .. } in seeds {
    if not survey.is_open_to(spot, pitch) { continue }
    patch = patch_at(runs, spot)
    screen = Screen.of(patch, pitch)

    // A pitch can skip a dot at a border, so only a screen that fills a patch can dispute a claim.
    if survey.is_claimed(spot) and not screen.fills(patch) { continue }
    region = follow(runs, screen, spot, next => survey.is_open_to(next, pitch), (_, as_is) => as_is)
    if region.inside.size < fewest_patches { continue }
    for (at, verdict) in region.judged {
      survey.record(at, verdict, screen)
      judged.push(at)
    }
  }

  survey.part_at_gaps(runs, seeds, judged)
  survey.photo_map(runs.width.ceil_div(tile_side), runs.height.ceil_div(tile_side))
}

fn patch_at(runs: Runs, spot: Spot) -> Patch {
  Patch.at(runs, spot.x * patch_side, spot.y * patch_side)
}

// Searches the top left patch of each block in a tier. Leaders and rules aren't worth following.
fn search_tier(runs: Runs, tier: Int) -> List<Seed> {
  var seeds = List<Seed>()
  blocks = runs.tiers[tier].blocks
  if blocks.is_empty() { return seeds }

  // A patch's margin is in the strip to its left, which has usually just been unpacked.
  top = tier * block_side - max_shift
  var strip = -1, right = Strip<row_count>.at(runs, strip, top)
  for block in blocks {
    left = if block.strip == strip + 1 {
      right
    } else {
      Strip<row_count>.at(runs, Int(block.strip) - 1, top)
    }

    strip = block.strip
    right = Strip<row_count>.at(runs, strip, top)
    patch = Patch.across(left, right, block_side - margin, 0)
    pitch = screens.find_pitch(patch) else continue
    if leaders.are_plainly_in(patch) or ruling.explains_screen(patch, pitch) { continue }
    spot = Spot { x: 2 * strip, y: 2 * tier }
    seeds.push(Seed { spot, pitch, has_middle_tones: screens.has_middle_tones(patch) })
  }

  seeds
}

// Four patches that are judged together, since they and their margins are in the same two strips.
// They're in one tier, on either side of a strip's left edge.
data Quad { strip: Int, tier: Int }

fn Spot.quad(self) -> Quad { Quad { strip: (@x + 1) / 2, tier: @y / 2 } }

fn Spot.place_in_quad(self) -> Int { @y % 2 * 2 + (@x + 1) % 2 }

fn Quad.judge(
  self,
  runs: Runs,
  screen: Screen,
  prepare: pure fn(Spot, Patch) -> Patch,
) -> List<Verdict> {
  top = @tier * block_side - max_shift
  left = Strip<row_count + patch_side>.at(runs, @strip - 1, top)
  right = Strip<row_count + patch_side>.at(runs, @strip, top)
  List.filled_by(4, i => {
    spot = Spot { x: 2 * @strip - 1 + i % 2, y: 2 * @tier + i / 2 }
    patch =
      prepare(spot, Patch.across(left, right, margin + i % 2 * patch_side, i / 2 * patch_side))
    Verdict { textures: screen.textures(patch), outlines: gaps.outlines(patch) }
  })
}

// Spreads out from `start` through the patches that have a screen's dots, and that it may enter.
// Each patch goes through `prepare` before it's judged, which can take ink out of it.
fn follow(
  runs: Runs,
  screen: Screen,
  start: Spot,
  may_enter: fn(Spot) -> Bool,
  prepare: pure fn(Spot, Patch) -> Patch,
) -> Region {
  var region = Region { inside: [], judged: [] }
  var front: List<Spot> = [start], seen = Set.of([start])
  var numbers = Map<Quad, Int>(), verdicts = List<List<Verdict>>()
  (columns, rows) = (runs.width.ceil_div(patch_side), runs.height.ceil_div(patch_side))
  while not front.is_empty() {
    decreases count_unseen(seen, columns, rows) + front.size

    spec unseen = count_unseen(seen, columns, rows)
    var unjudged = List<Quad>(), queue = List<(Spot, Int)>()
    for spot in front {
      next_number = numbers.size
      number = numbers.get_or_insert(spot.quad(), next_number)
      if number == next_number { unjudged.push(spot.quad()) }
      queue.push((spot, number))
    }

    verdicts.append(parallel.map(unjudged, quad => quad.judge(runs, screen, prepare)))
    front.clear()
    for (spot, number) in queue {
      // Each patch that joins the front was unseen.
      invariant count_unseen(seen, columns, rows) + front.size <= unseen

      verdict = verdicts[number][spot.place_in_quad()]
      region.judged.push((spot, verdict))
      if not verdict.is_inside_photo() { continue }
      region.inside.push(spot)
      for y in max(spot.y - 1, 0)..min(spot.y + 2, rows) {
        for x in max(spot.x - 1, 0)..min(spot.x + 2, columns) {
          next = Spot { x, y }
          if seen.has(next) or not may_enter(next) { continue }
          spec had_seen = seen
          seen.add(next)
          proof one_fewer_is_unseen(had_seen, seen, columns, rows, next)
          front.push(next)
        }
      }
    }
  }

  region
}

// The limit on other textures keeps one photograph's screen from spreading through the next.
fn Verdict.is_inside_photo(self) -> Bool {
  @textures.dots.count_ones() >= fewest_dots and @textures.other.count_ones() <= 3
}
