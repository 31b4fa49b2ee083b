import random
import ./checks/helpers { plain_triangulate, positions, tidy }
import ./checks/surveys { at }

type Few = Int where 1 <= it <= 40

fn expect_the_plain_mesh(soundings: [Point], sizes: TileSizes) {
  (expected, expected_duplicates) = plain_triangulate(soundings) else {
    expect triangulate(soundings, sizes) is none
    return
  }

  (triangles, duplicates) = triangulate(soundings, sizes) else panic("they have an area")
  expect tidy(triangles) == tidy(expected)
  expect duplicates == expected_duplicates
}

test "tiles of any size give the plain mesh" (
  shape: surveys.Shape,
  seed: u8,
  fewest: Few,
  more: u8,
) {
  sizes = TileSizes { fewest, most: fewest + more }
  expect_the_plain_mesh(surveys.make(shape, 100 + Int(seed), seed), sizes)
}

test "any soundings give the plain mesh" (soundings: List<Point>, most: Few) {
  expect_the_plain_mesh(soundings, TileSizes { fewest: 1, most })
}

test "crowded soundings give the plain mesh, anywhere on the grid" (seed: u32, most: Few) {
  var rng = random.new(seed)
  (side, step) = (rng.between(1, 20), rng.between(1, 1 << rng.below(22)))
  starts = [Int(i32.min_value()), -side / 2 * step, i32.max_value() - (side - 1) * step]
  (left, bottom) = (starts[rng.below(3)], starts[rng.below(3)])
  soundings = List.filled_by(rng.below(250), _ => {
    at(left + step * rng.below(side), bottom + step * rng.below(side))
  })

  expect_the_plain_mesh(soundings, TileSizes { fewest: 1, most: 3 * most })
}

test "a survey that takes several tiles of the usual size gives the plain mesh" {
  set_time_limit(120s)
  expect_the_plain_mesh(surveys.make(:campaign, 40_000), usual_sizes)
}

test "a long line has no area, and one position can be repeated more often than a tile has room" {
  sizes = TileSizes { fewest: 4, most: 50 }
  expect triangulate(List.filled_by(500, i => at(3 * i, -7 * i)), sizes) is none
  expect triangulate(List.filled(500, at(5, 5)), sizes) is none
  expect_the_plain_mesh(surveys.make(:grid, 200) + List.filled(500, at(50, 50)), sizes)
}

test "the order of the soundings doesn't change the order of the tiles' triangles" (
  shape: surveys.Shape,
  seed: u8,
  most: Few,
) {
  sizes = TileSizes { fewest: 3, most: 3 * most }
  var soundings = surveys.make(shape, 300, seed), rng = random.new(seed)
  before = tiled_positions(soundings, sizes)
  rng.shuffle(edit soundings)
  expect tiled_positions(soundings, sizes) == before
}

fn tiled_positions(soundings: [Point], sizes: TileSizes) -> List<List<Point>> {
  (triangles, _) = triangulate(soundings, sizes) else panic("surveys have an area")
  positions(triangles, soundings)
}

test "tiles close nearly all of a survey's sites" {
  soundings = surveys.make(:grid, 10_000)
  var room = List.filled(2 * soundings.size, [u32(0); 3])
  region = mesh_grid(soundings, TileSizes { fewest: 10, most: 1500 }, edit room)
  expect region.open.size() < soundings.size / 10
}

test "when a tile gives up, its soundings and duplicates all go on to the shared rounds" {
  set_time_limit(120s)

  // A sounding beside a long line has too large a cavity, unless it happens to go in early.
  line = List.filled_by(9000, i => at(i, 0))
  var has_given_up = false
  for x in [2000, 4500, 7000] {
    soundings = line + [at(x, 100), line[7]]
    var room = List.filled(2 * soundings.size, [u32(0); 3])
    region = mesh_grid(soundings, usual_sizes, edit room)
    if region.open.meshed.all(level => level == 0) { has_given_up = true }
    expect_the_plain_mesh(soundings, usual_sizes)
  }

  expect has_given_up
}
