// Times views of a broadsheet in 4 and 16 grays, beside the same views in full grays.

import grayview { Grays, Mark, Page, PageBuilder, Scale, Viewport }
import ./broadsheet { height, width }

fn report(name: Str, page: Page) {
  choices: List<Grays?> = [none, :four, :sixteen]
  for ratio in [1.0, 2.0, 2.5, 7.3, 20.0] {
    scale = Scale.near(ratio)
    whole = page.bounds(scale)
    window = Viewport { width: min(whole.width, 1920), height: min(whole.height, 1080) }

    // The choices take turns, so that a busy moment slows them alike.
    var least = List.filled(choices.size, 1h)
    for _ in 0..20 {
      for i, grays in choices {
        start = Clock.monotonic()
        _ = page.draw(scale, window, grays)
        least[i] = min(least[i], Clock.monotonic() - start)
      }
    }

    Console.print("{name} at {ratio}: full {least[0]}, 4 grays {least[1]}, 16 grays {least[2]}")
  }
}

fn main() {
  var page = broadsheet.page()
  report("as found", page)

  page.set_marks([Mark { left: 0, top: 0, width, height, kind: :text }])
  report("all text", page)

  page.set_marks([Mark { left: 0, top: 0, width, height, kind: :photo(2) }])
  report("all photograph", page)

  page.set_marks(List.filled_by(width / 30, i => {
    Mark { left: 30 * i, top: 0, width: 25, height, kind: :photo(2) }
  }))

  report("thin strips", page)

  var builder = PageBuilder.new(width)
  for _ in 0..height { builder.add_row([width]) }
  report("blank", builder.finish())
}
