import ./checks/audit

fn at(x: Int, y: Int) -> Point { Point { x: i32(x), y: i32(y) } }

fn has_area(soundings: [Point]) -> Bool {
  soundings.any(b => soundings.any(c => audit.turn(soundings[0], b, c) != 0))
}

fn expect_valid_or_refused(soundings: [Point]) {
  if has_area(soundings) {
    mesh = triangulate(soundings)
    expect audit.check(soundings, mesh.triangles, mesh.duplicates) succeeds
  } else {
    expect triangulate(soundings) fails :no_area
  }
}

test "three soundings make one triangle, and a repeat is reported" {
  mesh = triangulate([at(0, 0), at(0, 9), at(0, 0), at(9, 0)])
  expect mesh.triangles.size == 1
  rotations: List<Triangle> = [[0, 3, 1], [3, 1, 0], [1, 0, 3]]
  expect rotations.has(mesh.triangles[0])
  expect mesh.duplicates == [Duplicate { index: 2, first: 0 }]
}

test "soundings with no area are refused" {
  expect triangulate([]) fails :no_area
  expect triangulate([at(1, 1), at(2, 5)]) fails :no_area
  expect triangulate([at(1, 1), at(1, 1), at(1, 1)]) fails :no_area
  expect triangulate(List.filled_by(50, i => at(3 * i, -7 * i))) fails :no_area
}

test "any soundings give a valid mesh" (soundings: List<Point>) {
  expect_valid_or_refused(soundings)
}

test "soundings crowded on a small grid give a valid mesh" (cells: List<u8>) {
  expect_valid_or_refused(cells.map(cell => at(Int(cell) % 6 - 3, Int(cell) / 6 % 6 - 3)))
}

test "the grid's corners and edges can be used" {
  ends = [Int(i32.min_value()), i32.min_value() + 1, 0, i32.max_value() - 1, Int(i32.max_value())]
  expect_valid_or_refused(List.filled_by(25, i => at(ends[i % 5], ends[i / 5])))
}
