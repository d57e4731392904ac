// Reads a layout, which has a mark on each line: `text` or `photo`, and then its left, top, width
// and height. A photograph's spacing may follow.

import grayview { Coordinate, Mark, MarkKind, Side }

pub data NotAMark { line_number: Int }

pub NotAMark is Shown {
  fn text(self) -> Text {
    "line {@line_number} isn't `text LEFT TOP WIDTH HEIGHT` or `photo LEFT TOP WIDTH HEIGHT [SPACING]`"
  }
}

pub fn read_marks(layout: Str) -> List<Mark> fails NotAMark {
  var marks = List<Mark>()
  for i, line in layout.lines() {
    if line.is_blank() { continue }
    marks.push(read_mark(line) else fail NotAMark { line_number: i + 1 })
  }

  marks
}

fn read_mark(line: Str) -> Mark? {
  words = line.words().list()
  kind: MarkKind = match words {
    ["text", _, _, _, _] => :text
    ["photo", _, _, _, _] => :photo(none)
    ["photo", _, _, _, _, spacing] => :photo(try spacing.to_int())
    else => return none
  }

  Mark {
    left: try Coordinate.of(try words[1].to_int()),
    top: try Coordinate.of(try words[2].to_int()),
    width: try Side.of(try words[3].to_int()),
    height: try Side.of(try words[4].to_int()),
    kind,
  }
}
