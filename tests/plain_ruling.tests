// A plain version of ruling.stet, which says why the rules are as they are. It walks along and
// across the lines a pixel at a time.

import ./plain_screens as screens { Patch }

// A patch's pixels, as rows or as columns.
type Pixels = List<List<Bool>>

fn unpack(patch: Patch) -> Pixels {
  List.filled_by(112, y => List.filled_by(128, x => patch.has_ink(x, y)))
}

fn transposed(rows: Pixels) -> Pixels { List.filled_by(rows[0].size, x => rows.map(row => row[x])) }

fn at(rows: Pixels, x: Int, y: Int) -> Bool { rows.get(y) is some(row) and row[x] }

fn mapped(rows: Pixels, is_set: fn(Int, Int) -> Bool) -> Pixels {
  List.filled_by(rows.size, y => List.filled_by(rows[0].size, x => is_set(x, y)))
}

fn count(rows: Pixels) -> Int { rows.sum(row => row.count(is_set => is_set)) }

// Returns where each run starts and ends.
fn runs_in(row: [Bool]) -> List<(Int, Int)> {
  var runs = List<(Int, Int)>(), start = 0
  for x in 0..=row.size {
    if x < row.size and row[x] { continue }
    if start < x { runs.push((start, x)) }
    start = x + 1
  }

  runs
}

fn only_runs(rows: Pixels, is_kept: fn([(Int, Int)], Int) -> Bool) -> Pixels {
  rows.map(row => {
    (runs, size) = (runs_in(row), row.size)
    var kept = List.filled(size, false)
    for i, (start, end) in runs {
      if is_kept(runs, i) { kept[start..end].fill(true) }
    }

    kept
  })
}

fn long_runs(rows: Pixels, length: Int) -> Pixels {
  only_runs(rows, (runs, i) => runs[i].1 - runs[i].0 >= length)
}

fn has_room(runs: [(Int, Int)], i: Int) -> Bool {
  (start, end) = runs[i]
  room = max(3 * (end - start) - 4, 11 - (end - start))
  end - start <= 32
    and (i == 0 or start - runs[i - 1].1 >= room)
    and (i == runs.size - 1 or runs[i + 1].0 - end >= room)
}

fn edge(lines: Pixels, side: Int) -> Pixels {
  mapped(lines, (x, y) => at(lines, x, y - side) and not lines[y][x])
}

fn level_rules(ink: Pixels, is_intricate: Bool) -> Pixels {
  steps = long_runs(ink, 16)
  if count(steps) == 0 { return steps }
  long = long_runs(mapped(ink, (x, y) => steps[y][x] or at(steps, x, y - 1)), 24)
  lines = mapped(ink, (x, y) => steps[y][x] and (long[y][x] or at(long, x, y + 1)))
  rules = transposed(only_runs(transposed(lines), has_room))
  if count(rules) == 0 { return rules }
  for side in [-1, 1] {
    straight = long_runs(edge(rules, side), 8)
    clear = count(mapped(ink, (x, y) => straight[y][x] and (is_intricate or not ink[y][x])))
    if 100 * clear >= 45 * count(edge(rules, side)) and 3 * clear >= count(edge(lines, side)) {
      return rules
    }
  }

  mapped(ink, (_, _) => false)
}

fn find(patch: Patch) -> Pixels {
  ink = unpack(patch)
  is_intricate = screens.is_intricate(patch)
  (level, upright) = (level_rules(ink, is_intricate), level_rules(transposed(ink), is_intricate))
  mapped(ink, (x, y) => level[y][x] or upright[x][y])
}

pub fn remove(patch: Patch) -> Patch {
  rules = find(patch)
  Patch.of((x, y) => patch.has_ink(x, y) and not rules[y][x])
}

pub fn explains_screen(patch: Patch) -> Bool {
  (rules, rest) = (find(patch), remove(patch))
  if count(rules) == 0 { return false }
  pitch = screens.find_pitch(rest) else return true
  are_several = max(count(edge(rules, 1)), count(edge(transposed(rules), 1))) >= 160
  are_dots = pitch < 9 or (screens.has_round_dots(rest) and screens.has_solid_dots(rest, pitch))
  screens.is_plain_leaders(rest) or (are_several and not are_dots)
}
