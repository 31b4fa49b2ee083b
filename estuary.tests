import random
import ./checks/audit
import ./checks/helpers { positions, tidy }
import ./checks/model
import ./checks/surveys { at }

fn has_area(soundings: [Point]) -> Bool {
  soundings.any(b => soundings.any(c => audit.turn(soundings[0], b, c) != 0))
}

fn expect_valid_or_refused(soundings: [Point]) {
  if has_area(soundings) {
    mesh = triangulate(soundings)
    expect audit.check(soundings, mesh.triangles, mesh.duplicates) succeeds
  } else {
    expect triangulate(soundings) fails :no_area
  }
}

test "three soundings make one triangle, and a repeat is reported" {
  mesh = triangulate([at(0, 0), at(0, 9), at(0, 0), at(9, 0)])
  expect mesh.triangles.size == 1
  rotations: List<Triangle> = [[0, 3, 1], [3, 1, 0], [1, 0, 3]]
  expect rotations.has(mesh.triangles[0])
  expect mesh.duplicates == [Duplicate { index: 2, first: 0 }]
}

test "soundings with no area are refused" {
  expect triangulate([]) fails :no_area
  expect triangulate([at(1, 1), at(2, 5)]) fails :no_area
  expect triangulate([at(1, 1), at(1, 1), at(1, 1)]) fails :no_area
  expect triangulate(List.filled_by(50, i => at(3 * i, -7 * i))) fails :no_area
}

test "any soundings give a valid mesh" (soundings: List<Point>) {
  expect_valid_or_refused(soundings)
}

test "soundings crowded on a small grid give a valid mesh" (cells: List<u8>) {
  expect_valid_or_refused(cells.map(cell => at(Int(cell) % 6 - 3, Int(cell) / 6 % 6 - 3)))
}

test "the grid's corners and edges can be used" {
  ends = [Int(i32.min_value()), i32.min_value() + 1, 0, i32.max_value() - 1, Int(i32.max_value())]
  expect_valid_or_refused(List.filled_by(25, i => at(ends[i % 5], ends[i / 5])))
}

fn expect_the_models_mesh(soundings: [Point]) {
  if not has_area(soundings) { return }
  expect tidy(triangulate(soundings).triangles) == tidy(model.triangles(soundings))
}

test "every subset of a 4 by 3 grid gives the model's mesh" {
  set_time_limit(120s)
  for subset in 0..1 << 12 {
    cells = List.filled_by(12, i => i).filter(i => ((subset >> i) & 1) == 1)
    expect_the_models_mesh(cells.map(cell => at(cell % 4, cell / 4)))
  }
}

test "ties on a large circle go the model's way" (picks: List<u8>, is_wide: Bool) {
  scale = if is_wide { 80_000_000 } else { 1 }
  quarter = [(25, 0), (24, 7), (20, 15), (15, 20), (7, 24)]
  ring = quarter.flat_map(((x, y)) => [at(x, y), at(-y, x), at(-x, -y), at(y, -x)])
  chosen = picks.first_items(12).map(pick => ring[Int(pick) % ring.size])
  expect_the_models_mesh(chosen.map(p => at(scale * p.x, scale * p.y)))
}

test "each shape of survey gives a valid mesh" {
  expect_valid_or_refused(surveys.make(each(surveys.Shape.all), each(20, 3000)))
}

test "the order of the soundings doesn't change the triangles, or their order" (seed: u8) {
  var soundings = surveys.make(each(surveys.Shape.all), 100, seed), rng = random.new(seed)
  before = positions(triangulate(soundings).triangles, soundings)
  rng.shuffle(edit soundings)
  expect positions(triangulate(soundings).triangles, soundings) == before
}

test "moving the origin doesn't change the triangles" (east: i16, north: i16) {
  soundings = surveys.make(:crowd, 150)
  moved = soundings.map(p => at(Int(p.x) + east, Int(p.y) + north))
  expect tidy(triangulate(moved).triangles) == tidy(triangulate(soundings).triangles)
}

// It takes 256 soundings to get a tile. test/threads.sh has enough of these shapes for seams.
test "ties go the same way in tiles of the usual size" (seed: u16) {
  set_time_limit(120s)
  soundings = surveys.make(each(surveys.Shape.plaid, :kites, :hoops), 250 + seed % 1000, seed)
  mesh = triangulate(soundings)
  expect audit.check(soundings, mesh.triangles, mesh.duplicates) succeeds
}

test "one sounding more than the limit is refused" {
  // Nothing reads or writes these zeros, so they take no real memory.
  expect triangulate(List.filled(536_870_913, at(0, 0))) fails :too_many_soundings
  expect "{MeshError.too_many_soundings}" == "a mesh can have at most 536870912 soundings"
}
