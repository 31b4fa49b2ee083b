import system { FakeLog, FakeStdout }

test "the chart has a polygon for each triangle, and shows two shores and a breakline" {
  var stdout = FakeStdout.new()
  code = with Console = edit stdout, Log = FakeLog.new() { main() }
  expect code == 0

  (chart, survey) = (stdout.out.utf8_lossy(), made_up_survey())
  expect chart.count("<path") == 3

  // By Euler's formula for water with one island, from the number of corners and how many of them
  // are on a shore. Each sounding ashore is drawn as a circle.
  positions = Set.of(survey.soundings.map(sounding => sounding.position))
  corners = positions.size - chart.count("<circle")
  on_shores = positions.count(p => survey.shores.any(shore => is_on(shore, p, survey.soundings)))
  expect chart.count("<polygon") == 2 * corners - on_shores
}

fn is_on(shore: [u32], p: Point, soundings: [Sounding]) -> Bool {
  any i in 0..shore.size {
    (a, b) = (soundings[shore[i]].position, soundings[shore[(i + 1) % shore.size]].position)
    (ax, ay, bx, by) = (a.x - p.x, a.y - p.y, b.x - p.x, b.y - p.y)
    ax * by == ay * bx and ax * bx + ay * by <= 0
  }
}
