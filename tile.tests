import ./checks/model
import ./checks/surveys
import ./curve
import ./rounds

fn at(x: Int, y: Int) -> Point { Point { x: i32(x), y: i32(y) } }

fn in_order(soundings: [Point]) -> List<Point> {
  points = curve.arrange(soundings).points
  curve.by_level(List.filled_by(points.size, i => u16(i))).map(i => points[i])
}

// The plain version is the triangulation that threads share, which uses no floats and no frame.
fn plain_triangles(points: [Point]) -> List<[u32; 3]> {
  sites = curve.arrange(points)
  rounds.triangulate(sites.points, sites.sources, rounds.Schedule.for_size(points.size)) else []
}

fn outlines(triangles: [[u32; 3]], points: [Point]) -> List<model.Outline> {
  triangles.map(corners => model.outline(corners.map(i => points[i]))).sorted()
}

// The closed triangles have to be just those of the plain mesh whose circles the cell holds, and
// the corners of all the others have to be open.
fn expect_the_plain_mesh(cell: Cell, soundings: [Point]) {
  points = in_order(soundings)
  var tile = Tile.of(cell, points) else panic("these points aren't awkward")
  is_open = tile.find_open(cell)
  var closed = List<[u32; 3]>(), expected = List<[u32; 3]>()
  tile.each_closed(corners => closed.push(corners))
  for corners in plain_triangles(points) {
    if cell.holds_circle(points[corners[0]], points[corners[1]], points[corners[2]]) {
      expected.push(corners)
    } else {
      expect corners.all(site => is_open[site])
    }
  }

  expect outlines(closed, points) == outlines(expected, points)
}

type FloatLevel = Int where 0 <= it <= max_float_level

test "any points of any cell give the plain mesh" (
  inside: Point,
  level: FloatLevel,
  others: List<(u32, u32)>,
) {
  cell = Cell.around(inside, level)
  points = others.map(((x, y)) => {
    at(cell.corner.x + Int(x) % cell.width(), cell.corner.y + Int(y) % cell.height())
  })

  expect_the_plain_mesh(cell, points + [inside])
}

test "each shape of survey gives the plain mesh" {
  shape = each(surveys.Shape.all)
  soundings = surveys.make(shape, 1500).map(p => {
    if shape is :scatter | :ring { at(p.x / 512, p.y / 512) } else { p }
  })

  cell = Cell.around(at(0, 0), max_float_level)
  middle = soundings[soundings.size / 2]
  moved = soundings.map(p => at(Int(p.x) - middle.x + (1 << 22), Int(p.y) - middle.y + (1 << 22)))
  expect_the_plain_mesh(cell, moved.filter(p => cell.has(p)))
}

test "a full tile on a grid closes all but its rim" {
  cell = Cell.around(at(0, 0), 14)
  points = in_order(List.filled_by(max_sites, i => at(i % 128, i / 128)))
  var tile = Tile.of(cell, points) else panic("a grid isn't awkward")
  is_open = tile.find_open(cell)
  for site, point in points {
    if point.y < 120 {
      expect is_open[site] == (point.x == 0 or point.x == 127 or point.y == 0)
    }
  }
}

test "a tile gives up on a cavity that outgrows its queues" {
  // The last site goes in with the finest level, beside a long line that has nothing else near it.
  cell = Cell.around(at(0, 0), 40)
  line = in_order(List.filled_by(3 * max_borders + 1, i => at(i, 0)))
  expect Tile.of(cell, line) is not none
  expect Tile.of(cell, line + [at(max_borders, 100)]) is none
}

test "ties between points that are far apart go the plain mesh's way" {
  step = each(3000, 500_001)
  expect_the_plain_mesh(
    Cell.around(at(0, 0), max_float_level),
    List.filled_by(144, i => at(step * (2 + i % 12), step * (2 + i / 12))),
  )
}
