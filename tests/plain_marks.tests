// A plain version of marks, which goes through the whole list for each pixel.

import random { Rng }
import ../marks { Mark }

// Returns the last mark over a pixel.
pub fn last_over(marks: [Mark], x: Int, y: Int) -> Mark? {
  marks.last_where(mark => 0 <= x - mark.left < mark.width and 0 <= y - mark.top < mark.height)
}

// Returns the spacing of the last mark over a pixel, 0 if that's text, or else what was found.
pub fn spacing_at(marks: [Mark], x: Int, y: Int, found: Int) -> Int {
  mark = last_over(marks, x, y) else return found
  match mark.kind {
    :text => 0
    :photo(spacing) => spacing else panic("the plain version doesn't measure")
  }
}

// Returns a few marks of all shapes, some of which hang over a page or end right at its edge.
pub fn random_marks(edit rng: Rng, width: Int, height: Int, spacings: [Int]) -> List<Mark> {
  List.filled_by(rng.below([4, 40][rng.below(2)]), _ => {
    (left, wide) = random_stretch(edit rng, width)
    (top, tall) = random_stretch(edit rng, height)
    spacing = spacings[rng.below(spacings.size)]
    Mark {
      left,
      top,
      width: wide,
      height: tall,
      kind: if rng.chance(0.4) { :text } else { :photo(spacing) },
    }
  })
}

fn random_stretch(edit rng: Rng, side: Int) -> (Int, Int) {
  start = rng.between(-20, side + 2)
  (start, [rng.below(4), rng.below(40), rng.below(side + 40), max(side - start, 0)][rng.below(4)])
}
