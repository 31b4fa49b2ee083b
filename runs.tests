import ./checks/surveys

fn at(x: Int, y: Int) -> Point { Point { x: i32(x), y: i32(y) } }

fn expect_grouped(soundings: [Point], level: Level) {
  var indexes = List<Int>()
  for run in cut(soundings, covering(soundings.size), level) {
    for i in run.start..run.end() {
      expect rank(Cell.around(soundings[i], level).corner) == run.rank
      indexes.push(i)
    }
  }

  all = List.filled_by(soundings.size, i => i)
  expect indexes == all.sorted_by(i => rank(Cell.around(soundings[i], level).corner))
}

test "runs list every sounding once, by cell and then by index" (
  soundings: List<Point>,
  level: Level,
) {
  expect_grouped(soundings, level)
}

test "that holds for soundings that are close together too" (steps: List<(i8, i8)>) {
  expect_grouped(steps.map(((x, y)) => at(x, y)), each(0, 1, 9, 12))
}

test "the runs for the whole grid cover every index" {
  count = each(0, 1, batch_size, 2 * batch_size + 1)
  var next = 0
  for run in covering(count) {
    expect run.start == next
    next = run.end()
  }

  expect next == count
}

test "a survey needs far fewer runs than it has soundings" {
  soundings = surveys.make(:campaign, 30_000)
  whole = covering(soundings.size)
  runs = cut(soundings, whole, fitting_level(soundings, whole, 1000))
  expect 30 < runs.size < soundings.size / 10
}
