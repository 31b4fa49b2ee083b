// Sounding 3 repeats sounding 0.
const soundings: List<Point> = [
  Point { x: 0, y: 0 },
  Point { x: 9, y: 0 },
  Point { x: 0, y: 9 },
  Point { x: 0, y: 0 },
]

fn complaint(shores: [Line], breaklines: [Line]) -> Text? {
  Lines { shores, breaklines }.first_bad(soundings).map(bad => "{bad}")
}

test "a line may repeat positions, so long as it has enough distinct ones" {
  expect complaint([[0, 3, 1, 1, 0, 2]], [[3, 0, 0, 2]]) is none
}

test "a line with too few distinct positions is bad" {
  short: List<Line> = [[], [1], [0, 3], [0, 3, 0]]
  for line in short {
    expect complaint([], [line]) == "breakline 0 has fewer than two distinct positions"
    expect complaint([line + [2]], []) == "shore 0 has fewer than three distinct positions"
  }
}

test "a line's first index past the end is named, even if the line is too short" {
  expect complaint([], [[0, 1, 4, 7]])
    == "breakline 0 has the index 4, which is past the last sounding"
  expect complaint([[9]], []) == "shore 0 has the index 9, which is past the last sounding"
}

test "the first bad line is named, taking shores before breaklines" {
  expect complaint([[0, 1, 2], [0], [9]], [[9]])
    == "shore 1 has fewer than three distinct positions"
  expect complaint([], [[0, 1], [0], [9]]) == "breakline 1 has fewer than two distinct positions"
}
