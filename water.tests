import random
import ./checks/audit
import ./checks/charts { Chart }
import ./checks/helpers { as_limited, expect_mesh, points, positions, random_chart, tidy }
import ./checks/surveys { at }
import ./checks/water_model
import ./estuary { BadLine, Line, Step, WaterError, triangulate_water }

fn mesh_of(soundings: [Point], shores: [Line], breaklines: [Line]) -> estuary.LimitedMesh {
  as_limited(triangulate_water(soundings, shores, breaklines))
}

const grid = List.filled_by(9, i => at(i % 3 * 10, i / 3 * 10))

test "a breakline replaces the shorter diagonal" {
  diamond = points([(0, 0), (10, -3), (20, 0), (10, 3)])
  expect_mesh(mesh_of(diamond, [], []), [[0, 1, 3], [1, 2, 3]])
  expect_mesh(mesh_of(diamond, [], [[0, 2]]), [[0, 1, 2], [0, 2, 3]])
}

test "the land inside a bend is left out, however the shore is given" {
  bend =
    points([(0, 0), (30, 0), (30, 10), (10, 10), (10, 30), (0, 30), (18, 18), (18, 18), (10, 10)])
  shores: List<Line> = [[0, 1, 2, 8, 4, 5], [3, 2, 1, 0, 5, 4, 3]]
  breaklines: List<Line> = if each(false, true) { [[0, 6]] } else { [] }
  expect_mesh(
    mesh_of(bend, [shores[each(0, 1)]], breaklines),
    [[0, 1, 3], [0, 3, 5], [1, 2, 3], [3, 4, 5]],
    ashore: [6],
    duplicates: [Duplicate { index: 7, first: 6 }, Duplicate { index: 8, first: 3 }],
  )
}

test "a shore inside another is an island, and one inside that is a pond" {
  nested =
    points([(0, 0), (60, 0), (30, 60), (15, 10), (45, 10), (30, 40), (25, 15), (35, 15), (30, 25)])
  moat: List<Triangle> = [[0, 1, 4], [0, 3, 5], [0, 4, 3], [0, 5, 2], [1, 2, 5], [1, 5, 4]]
  expect_mesh(mesh_of(nested, [[0, 1, 2], [3, 4, 5]], []), moat, ashore: [6, 7, 8])
  expect_mesh(mesh_of(nested, [[0, 1, 2], [3, 4, 5], [6, 7, 8]], []), moat + [[6, 7, 8]])
}

test "breaklines may pass through a sounding, cross there and share pieces" {
  star: List<Triangle> = [
    [0, 1, 4],
    [0, 4, 3],
    [1, 2, 4],
    [2, 5, 4],
    [3, 4, 6],
    [4, 5, 8],
    [4, 7, 6],
    [4, 8, 7],
  ]
  expect_mesh(mesh_of(grid, [], [[0, 8]]), star)
  expect_mesh(mesh_of(grid, [], [[0, 8], [2, 6], [4, 0]]), star)
}

test "shores may share a piece, or cross at a sounding" {
  expect_mesh(mesh_of(grid, [[0, 2, 5], [0, 5, 8, 6]], []), [
    [0, 1, 5],
    [0, 4, 3],
    [0, 5, 4],
    [1, 2, 5],
    [3, 4, 6],
    [4, 5, 7],
    [4, 7, 6],
    [5, 8, 7],
  ])

  bow_tie = mesh_of(grid, [[0, 2, 6, 8]], [])
  expect_mesh(bow_tie, [[0, 1, 4], [1, 2, 4], [4, 7, 6], [4, 8, 7]], ashore: [3, 5])
}

test "where two shores overlap, it's land" {
  south_west = points([(0, 0), (20, 0), (20, 20), (0, 20)])
  north_east = points([(10, 10), (30, 10), (30, 30), (10, 30)])
  soundings = south_west + north_east + points([(20, 10), (10, 20), (15, 15)])
  expect_mesh(
    mesh_of(soundings, [[0, 1, 2, 3], [4, 5, 6, 7]], []),
    [[0, 1, 4], [0, 4, 3], [1, 8, 4], [3, 4, 9], [2, 8, 5], [2, 5, 6], [2, 6, 7], [2, 7, 9]],
    ashore: [10],
  )
}

test "ties beside a line cut off the greatest corner" {
  ring = points([(5, 0), (3, 4), (-3, 4), (-5, 0), (-3, -4), (3, -4)])
  expect_mesh(mesh_of(ring, [], [[0, 3]]), [[0, 1, 3], [0, 3, 5], [1, 2, 3], [3, 4, 5]])
}

test "a bad line is refused, and a shore is named before a breakline" {
  past_the_end = BadLine { line: :breakline(0), flaw: :index_past_end(9) }
  too_short = BadLine { line: :shore(0), flaw: :too_few_positions }
  expect refusal(grid, [], [[0, 9]]) == :bad_line(past_the_end)
  expect refusal(grid, [[0, 1, 0]], []) == :bad_line(too_short)
  expect refusal(grid, [[0, 1, 0]], [[0, 9]]) == :bad_line(too_short)
}

fn refusal(soundings: [Point], shores: [Line], breaklines: [Line]) -> WaterError {
  _ = triangulate_water(soundings, shores, breaklines) catch error { return error }
  panic("it wasn't refused")
}

test "a crossing names both steps, counting those of no length" {
  (first, second) =
    (Step { line: :breakline(0), number: 0 }, Step { line: :breakline(1), number: 1 })
  expect refusal(grid, [], [[0, 8], [2, 1, 3]]) == :crossing(Crossing { first, second })
  expect "{refusal(grid, [[0, 1, 3, 4]], [])}"
    == "step 1 of shore 0 crosses step 3 of shore 0 between soundings"
  expect "{refusal(grid, [[0, 1, 3]], [[4, 4, 8], [5, 5, 5, 7]])}"
    == "step 1 of breakline 0 crosses step 2 of breakline 1 between soundings"
}

test "a crossing on land is refused too, unless it's at a sounding" {
  soundings = points([(0, 0), (10, 0), (0, 10), (20, 20), (30, 20), (20, 30), (30, 30)])
  shores: List<Line> = [[0, 1, 2]]
  breaklines: List<Line> = [[3, 6], [4, 5]]
  expect "{refusal(soundings, shores, breaklines)}"
    == "step 0 of breakline 0 crosses step 0 of breakline 1 between soundings"

  mesh = mesh_of(soundings + [at(25, 25)], shores, breaklines)
  expect_mesh(mesh, [[0, 1, 2]], ashore: [3, 4, 5, 6, 7])
}

test "a line with no soundings is refused for its index, and not for having no area" {
  expect "{refusal([], [], [[0, 1]])}"
    == "breakline 0 has the index 0, which is past the last sounding"
}

test "shores that enclose no water have no area" {
  expect refusal(grid, [[0, 1, 2]], []) == :no_area
  expect refusal(grid, [[0, 2, 8], [0, 2, 8]], []) == :no_area
  expect "{WaterError.no_area}".ends_with("on one line, and any shores have to enclose some water")
}

test "the first refusal that applies is given" {
  // Nothing reads or writes these zeros, so they take no real memory.
  too_many = refusal(List.filled(536_870_913, at(0, 0)), [[]], [])
  expect "{too_many}" == "a mesh can have at most 536870912 soundings"
  expect refusal(grid[..3], [], [[0, 3]]) is :bad_line(_)
  expect refusal(grid[..3], [[0, 1, 2]], []) == :no_area
  expect refusal([], [], []) == :no_area
  expect refusal(grid, [[0, 1, 3, 4]], [[0]]) is :bad_line(_)
  expect refusal(grid, [[0, 1, 3, 4], [0, 1, 3, 4]], []) is :crossing(_)
}

test "with no lines, the mesh is triangulate's, in the same order" {
  soundings = surveys.make(each(surveys.Shape.all), 600)
  (plain, mesh) = (estuary.triangulate(soundings), triangulate_water(soundings, [], []))
  expect mesh.triangles == plain.triangles and mesh.duplicates == plain.duplicates
  expect mesh.ashore == []
}

fn Chart.mesh(self) -> estuary.WaterMesh { triangulate_water(@soundings, @shores, @breaklines) }

fn Chart.pieces(self) -> List<water_model.Piece> {
  water_model.pieces(@soundings, @shores, @breaklines)
}

fn expect_the_models_answer(chart: Chart) {
  (soundings, all) = (chart.soundings, chart.pieces())
  crossings = water_model.crossings(all)
  if not crossings.is_empty() {
    expect refusal(soundings, chart.shores, chart.breaklines) is :crossing(found)
      and crossings.has((found.first, found.second))
    return
  }

  expected = water_model.triangles(soundings, all)
  if expected.size == 0 {
    expect chart.mesh() fails :no_area
    return
  }

  mesh = chart.mesh()
  expect tidy(mesh.triangles) == tidy(expected)
  expect mesh.duplicates == estuary.triangulate(soundings).duplicates
  corners = Set.of(mesh.triangles.flat_map(triangle => triangle)).keys()
  counted = corners + mesh.duplicates.map(duplicate => duplicate.index) + mesh.ashore
  expect counted.sorted() == List.filled_by(soundings.size, i => u32(i)) and mesh.ashore.is_sorted()
  expect_audited(chart)
}

fn expect_audited(chart: Chart) {
  mesh = chart.mesh()
  expect audit.check_water(chart, mesh.triangles, mesh.duplicates, mesh.ashore) succeeds
}

test "any lines give the model's mesh or refusal" (seed: u32) {
  set_time_limit(120s)
  var rng = random.new(seed)
  for _ in 0..10 { expect_the_models_answer(random_chart(edit rng)) }
}

fn Chart.tidy_triangles(self) -> List<Triangle>? {
  mesh = @mesh() catch _ { return none }
  tidy(mesh.triangles)
}

test "the lines' order, direction and start don't change the triangles" (seed: u32) {
  var rng = random.new(seed), chart = random_chart(edit rng)
  before = chart.tidy_triangles()
  rng.shuffle(edit chart.shores)
  rng.shuffle(edit chart.breaklines)
  for edit shore in chart.shores {
    shore.rotate_left(rng.below(shore.size))
    if rng.chance(0.5) { shore.reverse() }
  }

  for edit breakline in chart.breaklines { breakline.reverse() }
  expect chart.tidy_triangles() == before
}

test "moving the origin, or stretching to the grid's ends, doesn't change the triangles" (
  seed: u32,
) {
  var rng = random.new(seed)
  (chart, scale) = (random_chart(edit rng), each(1, 72_796_055))
  least = Int(i32.min_value())
  soundings = chart.soundings.map(p => at(least + scale * p.x, least + scale * p.y))
  expect Chart { ..chart, soundings }.tidy_triangles() == chart.tidy_triangles()
}

// Returns the refusal, or else each triangle's positions in the order that they're given.
fn Chart.described(self) -> Text {
  mesh = @mesh() catch error { return "{error}" }
  "{positions(mesh.triangles, @soundings)}"
}

test "reordering the soundings changes only indexes" (seed: u32) {
  var rng = random.new(seed)
  chart = random_chart(edit rng)
  var places = List.filled_by(chart.soundings.size, i => u32(i)), soundings = copy chart.soundings
  rng.shuffle(edit places)
  for i, place in places { soundings[place] = chart.soundings[i] }
  shores = chart.shores.map(line => line.map(i => places[i]))
  breaklines = chart.breaklines.map(line => line.map(i => places[i]))
  expect Chart { soundings, shores, breaklines }.described() == chart.described()
}

// These are too many soundings for the model, and give much longer pockets.
test "long lines through each shape of survey give a valid mesh" (seed: u16, shape: surveys.Shape) {
  set_time_limit(120s)
  var rng = random.new(seed), chart = Chart { soundings: surveys.make(shape, 150, seed) }
  for _ in 0..25 {
    line = List.filled_by(rng.between(2, 3), _ => u32(rng.below(150)))
    corners = line.map(i => chart.soundings[i])
    var drawn = copy chart
    if line.size == 2 and corners[0] != corners[1] { drawn.breaklines.push(line) }
    if line.size == 3 and audit.turn(corners[0], corners[1], corners[2]) != 0 {
      drawn.shores.push(line)
    }

    if water_model.crossings(drawn.pieces()).is_empty() { chart = drawn }
  }

  expect_audited(chart)
}

test "each layout of lines gives a valid mesh" {
  expect_audited(charts.make(each(charts.Layout.all), 2000))
}

// A shear keeps lines straight, so the sheared soundings' mesh has long edges that never cross.
test "many long lines, close together, give a valid mesh" (seed: u32) {
  set_time_limit(120s)
  var rng = random.new(seed)
  (width, height, shear) = (8 << rng.below(8), 8 << rng.below(4), rng.between(-40, 40))
  var chart = Chart { soundings: List.filled_by(300, _ => at(rng.below(width), rng.below(height))) }
  sheared = chart.soundings[..rng.between(30, 300)].map(p => at(p.x + shear * p.y, p.y))
  share = 0.4 * rng.float()
  for corners in estuary.triangulate(sheared).triangles {
    if rng.chance(share) { chart.shores.push(copy corners[..]) }
    if rng.chance(share) { chart.breaklines.push(copy corners[..2]) }
  }

  expect_audited(chart)
}
