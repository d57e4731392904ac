// Finds the greatest value among the rectangles that meet an area, without looking at those that
// are far from it. Its size only depends on how many there are, however large or tangled they are.

import ./rects { Rect }

pub data Entry { rect: Rect, value: Size }

// A tree that has an entry at each leaf. A search skips a branch that's out of the area, or that
// can't beat what it has found.
pub type RectIndex {
  bounds: Rect,
  greatest: Size,
  halves: List<RectIndex>,  // The one with the greatest value is first. A leaf has none.
  pub readonly entries: ProofOnly<List<Entry>>,
}
  claim every entry in @entries { entry.value <= @greatest and @bounds.holds(entry.rect) }
  claim if @halves is [first, second] {
    every entry: Entry {
      @entries.has(entry) == (first.entries.has(entry) or second.entries.has(entry))
    }
  } else {
    @greatest == 0 or @entries.has(Entry { rect: @bounds, value: @greatest })
  }

pub fn RectIndex.new(take entries: List<Entry>) -> RectIndex {
  decreases entries.size
  claim result.entries == old entries

  all: ProofOnly<List<Entry>> = proof_only(entries)
  if entries.size <= 1 {
    only = entries.first() else Entry { rect: Rect.of_pixel(0, 0), value: 0 }
    return RectIndex { bounds: only.rect, greatest: only.value, halves: [], entries: all }
  }

  // Going by any of the four edges keeps long rectangles apart from short ones.
  edge = most_varied_edge(entries)
  entries.sort_by_int(entry => edge.of(entry.rect))
  rest = entries.split_off(entries.size / 2)
  (a, b) = (RectIndex.new(entries), RectIndex.new(rest))
  RectIndex {
    bounds: a.bounds.around(b.bounds),
    greatest: max(a.greatest, b.greatest),
    halves: if a.greatest >= b.greatest { [a, b] } else { [b, a] },
    entries: all,
  }
}

type Edge = left | top | right | bottom

table Edge.of(self, rect: Rect) -> Int {
  :left   | _ => rect.left
  :top    | _ => rect.top
  :right  | _ => rect.right
  :bottom | _ => rect.bottom
}

fn most_varied_edge(entries: [Entry]) -> Edge {
  widest = Edge.all.max_by(edge => {
    var least = Int.max_value(), most = Int.min_value()
    for entry in entries {
      (least, most) = (min(least, edge.of(entry.rect)), max(most, edge.of(entry.rect)))
    }

    most - least
  })

  widest else panic("there are four edges")
}

// Returns the greatest value of the entries that meet an area, or `least` if that's more.
pub fn RectIndex.greatest_in(self, area: Rect, least: Size = 0) -> Size {
  claim result >= least,
    every entry in @entries { entry.value <= result or not entry.rect.meets(area) }
  claim result == least
    or any entry in @entries { entry.value == result and entry.rect.meets(area) }

  if @greatest <= least or not @bounds.meets(area) { return least }
  [first, second] = @halves else return @greatest
  second.greatest_in(area, first.greatest_in(area, least))
}

pub fn RectIndex.stored_bytes(self) -> Int { 64 + @halves.sum(half => half.stored_bytes()) }
