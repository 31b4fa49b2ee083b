import random
import ./checks/charts { Chart }
import ./checks/helpers { as_limited, expect_mesh, points, random_chart, tidy }
import ./checks/surveys { at }
import ./checks/water_model
import ./estuary { Crossing, Limit, LimitError, LimitedMesh, Line, Step, WaterError, WaterMesh }
import ./estuary { triangulate_water, triangulate_water_within }
import ./mesh { Duplicate }

const patches = points([(0, 0), (10, 0), (0, 30), (10, 30), (50, 0), (60, 0), (50, 30), (60, 30)])
const both_patches: List<Triangle> = [[0, 1, 2], [1, 3, 2], [4, 5, 6], [5, 7, 6]]

fn grid(side: Size) -> List<Point> {
  List.filled_by(side * side, i => at(i % side * 10, i / side * 10))
}

// Checks that the limit takes away just these triangles, and returns how many stay.
fn count_without(gone: [Triangle], soundings: [Point], breaklines: [Line], limit: Limit) -> Int {
  whole = triangulate_water(soundings, [], breaklines)
  mesh = triangulate_water_within(soundings, [], breaklines, limit)
  expect mesh.triangles == whole.triangles.filter(t => not gone.has(tidy([t])[0]))
  expect mesh.duplicates == [] and mesh.ashore == [] and mesh.stranded == []
  mesh.triangles.size
}

test "a gap that's wider than the limit stays unmeshed" {
  expect_mesh(triangulate_water_within(patches, [], [], each(32, 49)), both_patches)
}

test "an edge of exactly the limit is allowed" {
  mesh = triangulate_water_within(patches, [], [], 50)
  expect_mesh(mesh, both_patches + [[1, 4, 3], [3, 4, 6]])
  expect mesh == as_limited(triangulate_water(patches, [], []))
}

test "a missing sounding leaves a hole" {
  holed = grid(5).filter(p => p != at(20, 20))
  expect count_without([], holed, [], 20) == 30
  expect count_without([[7, 12, 16], [7, 16, 11]], holed, [], 15) == 28
}

test "a long breakline goes with the triangles beside it" {
  beside: List<Triangle> = [[4, 5, 11], [4, 10, 9], [4, 11, 10], [5, 6, 11]]
  expect count_without([], grid(4), [], 15) == 18
  expect count_without(beside, grid(4), [[4, 11]], 15) == 14
  expect count_without([], grid(4), [[4, 11]], 32) == 18
}

test "a limit works within a shore" {
  expect_mesh(
    triangulate_water_within(patches + [at(30, 50), at(10, 0)], [[0, 5, 7, 2]], [], 49),
    both_patches,
    ashore: [8],
    duplicates: [Duplicate { index: 9, first: 1 }],
  )
}

test "the other refusals come first, whatever the limit" {
  limit = each(0, 49, Int.max_value())
  (first, second) =
    (Step { line: :breakline(0), number: 0 }, Step { line: :breakline(1), number: 0 })
  expect triangulate_water_within(patches, [], [[1, 6], [3, 4]], limit) fails :crossing(found)
    and found == Crossing { first, second }
  expect triangulate_water_within(patches, [], [[0, 8]], limit) fails :bad_line(_)
  expect triangulate_water_within(patches[..2], [], [], limit) fails :no_area
  expect triangulate_water_within(patches, [[0, 1, 4]], [], limit) fails :no_area

  // Nothing reads or writes these zeros, so they take no real memory.
  too_many = List.filled(536_870_913, at(0, 0))
  expect triangulate_water_within(too_many, [], [], limit) fails :too_many_soundings
}

test "a limit that leaves no triangle is refused" {
  shores: List<Line> = if each(false, true) { [[0, 5, 7, 2]] } else { [] }
  expect triangulate_water_within(patches, shores, [], each(0, 31)) fails :no_short_triangle
  expect "{LimitError.no_short_triangle}"
    == "every triangle has an edge that's longer than the limit, so raise it"
}

const square = points([(0, 0), (10, 0), (0, 10), (10, 10)])
const halves: List<Triangle> = [[0, 1, 2], [1, 3, 2]]

test "a stray sounding doesn't stop the rest from being meshed" {
  mesh = triangulate_water_within(square + [at(100, 5)], [], [], each(15, 90))
  expect_mesh(mesh, halves, stranded: [4])
}

test "one short triangle is enough for a stray, and a survey with none is refused" {
  soundings = square + [at(100, 5)]
  expect_mesh(triangulate_water_within(soundings, [], [], 91), halves + [[1, 4, 3]])
  expect triangulate_water_within(soundings, [], [], 14) fails :no_short_triangle
}

test "a stray may end a breakline, and its duplicate isn't stranded" {
  soundings = square + points([(100, 5), (100, 5), (-80, 5)])
  expect_mesh(
    triangulate_water_within(soundings, [], [[3, 5]], 15),
    halves,
    duplicates: [Duplicate { index: 5, first: 4 }],
    stranded: [4, 6],
  )
}

test "a breakline can strand a row" {
  expect_mesh(
    triangulate_water_within(grid(3) + [at(-40, 5), at(60, 5)], [], [[9, 10]], 15),
    [[3, 4, 6], [4, 5, 7], [4, 7, 6], [5, 8, 7]],
    stranded: [0, 1, 2, 9, 10],
  )
}

test "only the sounding on land is ashore, whatever the limit" {
  soundings = square + points([(100, 50), (200, 0), (200, 200), (0, 200), (300, 300)])
  shores: List<Line> = [[0, 5, 6, 7]]
  mesh = triangulate_water_within(soundings, shores, [], 15)
  expect_mesh(mesh, halves, ashore: [8], stranded: [4, 5, 6, 7])

  whole = triangulate_water(soundings, shores, [])
  expect whole.triangles.size == 8 and whole.ashore == [8]
  expect triangulate_water_within(soundings, shores, [], 1000) == as_limited(whole)
}

test "the same strays are stranded on a shore, on a breakline or on neither" {
  // Soundings 8 and 9 are far from the patches, and 10 repeats 8.
  soundings = patches + [at(30, 90), at(30, -60), at(30, 90)]
  shores: List<Line> = if each(false, true) { [[0, 9, 5, 7, 8, 2]] } else { [] }
  breaklines: List<Line> = if each(false, true) { [[8, 9]] } else { [] }
  expect_mesh(
    triangulate_water_within(soundings, shores, breaklines, 32),
    both_patches,
    duplicates: [Duplicate { index: 10, first: 8 }],
    stranded: [8, 9],
  )
}

test "one survey can have all four roles, and a repeat of each kind" {
  others = points([(100, 50), (200, 0), (200, 200), (0, 200), (300, 300)])
  repeats = points([(300, 300), (100, 50), (10, 0)])
  expect_mesh(
    triangulate_water_within(square + others + repeats, [[0, 5, 6, 7]], [], 15),
    halves,
    ashore: [8],
    duplicates: [
      Duplicate { index: 9, first: 8 },
      Duplicate { index: 10, first: 4 },
      Duplicate { index: 11, first: 1 },
    ],
    stranded: [4, 5, 6, 7],
  )
}

test "a limit can leave only the pond" {
  nested =
    points([(0, 0), (60, 0), (30, 60), (15, 10), (45, 10), (30, 40), (25, 15), (35, 15), (30, 25)])
  soundings = nested + [at(30, 12)]
  shores: List<Line> = [[0, 1, 2], [3, 4, 5], [6, 7, 8]]
  mesh = triangulate_water_within(soundings, shores, [], 12)
  expect_mesh(mesh, [[6, 7, 8]], ashore: [9], stranded: [0, 1, 2, 3, 4, 5])
  expect triangulate_water_within(soundings, shores, [], 11) fails :no_short_triangle
}

test "a limit is exact across the whole grid" {
  (low, high) = (i32.min_value(), i32.max_value())
  corners = [at(low, low), at(high, low), at(low, high), at(high, high)]
  expect_mesh(triangulate_water_within(corners, [], [], 6_074_000_999), halves)
  expect triangulate_water_within(corners, [], [], 6_074_000_998) fails :no_short_triangle
}

// Tries no length at all, the greatest, and limits at and just under some of the triangles' own.
fn expect_the_models_answers(chart: Chart, edit rng: random.Rng) {
  Chart { soundings, shores, breaklines } = chart
  whole = triangulate_water(soundings, shores, breaklines) catch refusal {
    expect triangulate_water_within(soundings, shores, breaklines, rng.below(9)) fails WaterError(
      same
    ) and same == refusal
    return
  }

  needs = whole.triangles.map(t => water_model.least_limit(t.map(i => soundings[i])))
  longest = needs.max() else panic("a mesh has triangles")
  expect triangulate_water_within(soundings, shores, breaklines, longest) == as_limited(whole)

  picked = List.filled_by(3, _ => needs[rng.below(needs.size)]) + [longest]
  for limit in picked.flat_map(need => [need - 1, need]) + [0, Int.max_value()] {
    slots = List.filled_by(needs.size, slot => slot).filter(slot => needs[slot] <= limit)
    expect_only(slots.map(slot => whole.triangles[slot]), whole, chart, limit)
  }
}

fn expect_only(triangles: [Triangle], whole: WaterMesh, chart: Chart, limit: Limit) {
  Chart { soundings, shores, breaklines } = chart
  if triangles.is_empty() {
    expect triangulate_water_within(soundings, shores, breaklines, limit) fails :no_short_triangle
    return
  }

  mesh = triangulate_water_within(soundings, shores, breaklines, limit)
  corners = Set.of(triangles.flat_map(t => t))
  stranded = Set.of(whole.triangles.flat_map(t => t)).difference(corners).keys().sorted()
  expect mesh == LimitedMesh { ..as_limited(whole), triangles: copy triangles, stranded }
  counted = corners.keys() + mesh.duplicates.map(d => d.index) + mesh.ashore + mesh.stranded
  expect counted.sorted() == List.filled_by(soundings.size, i => u32(i))
}

test "any lines and limit give the model's triangles, in their old order" (seed: u32) {
  set_time_limit(120s)
  var rng = random.new(seed)
  for _ in 0..5 { expect_the_models_answers(random_chart(edit rng), edit rng) }
}

test "any soundings and limit give the model's triangles" (soundings: List<Point>, seed: u32) {
  var rng = random.new(seed)
  expect_the_models_answers(Chart { soundings }, edit rng)
}

test "each shape of survey gives the model's triangles" {
  var rng = random.new(1)
  soundings = surveys.make(each(surveys.Shape.all), 600)
  expect_the_models_answers(Chart { soundings }, edit rng)
}

test "each layout of lines gives the model's triangles" {
  var rng = random.new(1)
  expect_the_models_answers(charts.make(each(charts.Layout.all), 1000), edit rng)
}

test "with no lines, leaving out the stranded soundings strands no others" (seed: u32) {
  var rng = random.new(seed)
  soundings = List.filled_by(60, _ => at(rng.below(40), rng.below(40)))
  limit = rng.between(4, 12)
  mesh = triangulate_water_within(soundings, [], [], limit) catch :no_short_triangle { return }
  others = soundings.filter(p => not mesh.stranded.any(i => soundings[i] == p))
  expect triangulate_water_within(others, [], [], limit).stranded == []
}
