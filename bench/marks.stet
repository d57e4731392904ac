// Times 4,000 marks on a broadsheet, in a plain layout and in awkward ones, and the views of each.

import grayview { Mark, MarkKind, Page, Scale, Viewport }
import random { Rng }
import ./broadsheet { height, width }

const count = 4000

// Returns the least time of a few tries.
fn time(work: fn()) -> Duration {
  var least = 1h
  for _ in 0..3 {
    start = Clock.monotonic()
    work()
    least = min(least, Clock.monotonic() - start)
  }

  least
}

fn report(name: Str, edit page: Page, marks: [Mark]) {
  marking = time(() => page.set_marks(marks) catch e { panic("{e}") })
  views = [Scale.new(5, 2), Scale.new(20), Scale.new(200)].map(scale => {
    whole = page.bounds(scale)
    window = Viewport { width: min(whole.width, 1920), height: min(whole.height, 1080) }
    time(() => _ = page.draw(scale, window))
  })

  Console.print(
    "{name}: marking {marking}, a window {views[0]}, the page {views[1]}, a thumbnail {views[2]}"
  )
}

fn kind_of(i: Int) -> MarkKind {
  if i % 3 == 0 { :text } else { :photo(2 + i % 23) }
}

fn random_mark(edit rng: Rng, longest: Int, kind: MarkKind) -> Mark {
  (wide, tall) = (rng.between(1, longest), rng.between(1, longest))
  Mark {
    left: rng.below(width - wide),
    top: rng.below(height - tall),
    width: wide,
    height: tall,
    kind,
  }
}

// Returns a mark with no spacing, whose middle is well inside a photograph.
fn measured_mark(page: Page, edit rng: Rng, longest: Int) -> Mark {
  loop {
    mark = random_mark(edit rng, longest, :photo(none))
    (x, y) = (mark.left + mark.width / 2, mark.top + mark.height / 2)
    if [-40, 0, 40].all(down => [-40, 0, 40].all(across => page.is_photo(x + across, y + down))) {
      return mark
    }
  }
}

fn main() {
  var page = broadsheet.page(), rng = random.new(1)
  measured = [60, 600, 14_000].map(longest => {
    (longest, List.filled_by(count, _ => measured_mark(page, edit rng, longest)))
  })

  report("no marks", edit page, [])
  report("a grid", edit page, List.filled_by(count, i => {
    Mark { left: i % 50 * 288, top: i / 50 * 270, width: 280, height: 260, kind: kind_of(i) }
  }))

  report("a heap", edit page, List.filled_by(count, i => random_mark(edit rng, 9000, kind_of(i))))
  report("a nest", edit page, List.filled_by(count, i => {
    Mark { left: i, top: 2 * i, width: width - 2 * i, height: height - 4 * i, kind: kind_of(i) }
  }))

  report("a weave", edit page, List.filled_by(count, i => if i % 2 == 0 {
    Mark { left: i * 7 / 2, top: 0, width: 3, height, kind: kind_of(i) }
  } else {
    Mark { left: 0, top: i * 5, width, height: 4, kind: kind_of(i) }
  }))

  for (longest, marks) in measured { report("measured, up to {longest} a side", edit page, marks) }
}
