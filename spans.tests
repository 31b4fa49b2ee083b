import ./lines { Line }

// A grid of 4 by 4, a row at a time, and then a repeat of sounding 0.
const grid = List.filled_by(17, i => Point { x: i32(i % 4), y: i32(i / 4 % 4) })

fn on_grid(shores: [Line], breaklines: [Line]) -> List<(u32, u32, Bool)> {
  spans = of(Lines { shores, breaklines }, grid, [Duplicate { index: 16, first: 0 }])
  spans.map(span => (span.from, span.to, span.is_coast))
}

test "a duplicate stands for the first sounding, and a step of no length is ignored" {
  expect on_grid([], [[5, 5, 16, 0]]) == [(0, 5, false)]
}

test "steps that overlap are merged, and those that are only in line or parallel aren't" {
  expect on_grid([], [[0, 2], [3, 1]]) == [(0, 1, false), (1, 2, false), (2, 3, false)]
  expect on_grid([], [[0, 1], [2, 3], [4, 7]]) == [(0, 1, false), (2, 3, false), (4, 7, false)]
}

test "a span is coast if shores run along it an odd number of times" {
  along_the_first_row = on_grid([[0, 3, 15], [1, 2, 6]], [[0, 2]]).filter(span => span.1 < 4)
  expect along_the_first_row == [(0, 1, true), (1, 2, false), (2, 3, true)]
}

test "reordering and reversing lines doesn't change the spans" (picks: List<List<u8>>) {
  forward = picks.map(line => line.map(pick => u32(pick % 17)))
  backward = forward.reversed().map(line => line.reversed())
  expect on_grid(forward, []) == on_grid(backward, [])
  expect on_grid([], forward) == on_grid([], backward)
}

test "moving one end gives the spans another order" {
  var soundings = List.filled_by(40, i => Point { x: i32(i % 2 * 100), y: i32(i / 2) })
  var first =
    List.filled_by(20, i => Span { from: u32(2 * i), to: u32(2 * i + 1), is_coast: false })
  var second = copy first
  shuffle(edit first, soundings)
  soundings[39].x += 1
  shuffle(edit second, soundings)
  expect first != second
}
