test "a layout has a mark on each line that isn't blank" {
  expect read_marks("text -1 2 3 4\r\n\n  photo 5 6 7 8\nphoto\t0 0 9 9  12\n") == [
    Mark { left: -1, top: 2, width: 3, height: 4, kind: :text },
    Mark { left: 5, top: 6, width: 7, height: 8, kind: :photo(none) },
    Mark { left: 0, top: 0, width: 9, height: 9, kind: :photo(12) },
  ]
}

test "a line that isn't a mark is refused by its number" {
  line = each(
    "text 1 2 3",
    "text 1 2 3 4 5",
    "photo 1 2 3 4 5 6",
    "photo 1 2 3 4 fine",
    "picture 1 2 3 4",
    "text 1 2 -3 4",
    "text 1 2 3 16777217",
    "text 4294967297 2 3 4",
  )
  expect read_marks("text 0 0 1 1\n\n{line}") fails NotAMark { line_number: 3 }
}
