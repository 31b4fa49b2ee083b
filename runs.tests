import ./checks/surveys { at }

fn cut_all(soundings: [Point], level: Level) -> List<Run> {
  cut(soundings, covering(soundings.size).map(batch => batch[..]), level).flatten()
}

fn expect_grouped(soundings: [Point], level: Level) {
  var indexes = List<Int>()
  for run in cut_all(soundings, level) {
    for i in run.start..run.end() {
      expect rank(Cell.around(soundings[i], level).corner) == run.rank
      indexes.push(i)
    }
  }

  all = List.filled_by(soundings.size, i => i)
  expect indexes == all.sorted_by(i => rank(Cell.around(soundings[i], level).corner))
}

test "runs list every sounding once, by cell and then by index" (
  soundings: List<Point>,
  level: Level,
) {
  expect_grouped(soundings, level)
}

test "that holds for soundings that are close together too" (steps: List<(i8, i8)>) {
  expect_grouped(steps.map(((x, y)) => at(x, y)), each(0, 1, 9, 12))
}

test "the runs for the whole grid cover every index" {
  count = each(0, 1, batch_size, 2 * batch_size + 1)
  var next = 0
  for run in covering(count).flatten() {
    expect run.start == next
    next = run.end()
  }

  expect next == count
}

test "a survey needs far fewer runs than it has soundings" {
  soundings = surveys.make(:campaign, 30_000)
  whole = covering(soundings.size)
  runs = cut_all(soundings, fitting_level(soundings, whole.map(batch => batch[..]), 1000))
  expect 30 < runs.size < soundings.size / 10
}

test "a long run ends at the first sounding outside its cell, wherever that is" {
  (stray, outside) = (each(0..40), each(at(-1, 0), at(0, -1), at(4, 0), at(0, 8)))
  expect_grouped(List.filled_by(40, i => if i == stray { outside } else { at(i % 4, i % 8) }), 5)
}

test "splitting divides each batch, and drops what's empty" {
  [left, right] = Cell.around(at(0, 0), 2).halves()
  first = cut_all([at(1, 0), at(0, 1), at(0, 0)], 1)
  second = cut_all([at(1, 1)], 1)
  (before, rest) = split([first[..], second[..]], right)
  expect before.map(batch => batch.list()) == [[Run { rank: rank(left.corner), start: 1, size: 2 }]]
  expect rest.size == 2 and sounding_count(rest) == 2
}
