import ./helpers { points, tidy }
import ./model
import ./surveys { at }

// A wide diamond, whose short diagonal joins 1 and 3.
fn diamond(scale: Int = 1) -> List<Point> {
  [at(-4 * scale, 0), at(0, -2 * scale), at(4 * scale, 0), at(0, 2 * scale)]
}

const halves: List<Triangle> = [[0, 1, 3], [1, 2, 3]]

test "only the short diagonal passes, at any scale" {
  soundings = diamond(each(1, 500_000_000))
  expect check(soundings, halves, []) succeeds
  expect check(soundings, [[0, 1, 2], [0, 2, 3]], []) fails :circle_is_not_empty
}

test "a point's depth in a circle is exact across the whole grid" {
  (low, high) = (-2_000_000_000, 2_000_000_000)
  step = each(-1, 0, 1)
  expect depth_in_circle(at(low, low), at(high, low), at(high, high), at(low, high - step)) == step
}

test "gaps, overlaps and backward triangles are caught" {
  centered = diamond() + [at(0, 0)]
  expect check(centered, [[0, 1, 4], [1, 2, 4], [2, 3, 4], [3, 0, 4]], []) succeeds
  expect check(centered, [[0, 1, 4], [1, 2, 4], [2, 3, 4]], []) fails :outline_is_not_the_hull
  expect check(diamond(), halves + halves, []) fails :repeated_edge
  expect check(diamond(), [[0, 3, 1], [1, 2, 3]], []) fails :not_counterclockwise
  expect check(centered, halves + [[1, 4, 3]], []) fails :not_counterclockwise
}

test "each sounding has to be a corner or a true duplicate" {
  repeated = diamond() + [at(0, 2)]
  expect check(repeated, halves, [Duplicate { index: 4, first: 3 }]) succeeds
  expect check(repeated, halves, [Duplicate { index: 4, first: 2 }]) fails :wrong_duplicate
  expect check(repeated, halves, []) fails :lost_sounding
  expect check(repeated, [[0, 1, 3], [1, 2, 4]], []) fails :repeated_position
}

test "the duplicates have to be listed once each, in order, with the earliest at their position" {
  // Soundings 4 and 5 repeat sounding 3.
  repeated = diamond() + [at(0, 2), at(0, 2)]
  expect_wrong_duplicates(repeated, halves, [(5, 3), (4, 3)])
  expect_wrong_duplicates(repeated, halves, [(4, 3), (4, 3)])
  expect_wrong_duplicates(repeated, halves, [(4, 3), (5, 4)])
  expect_wrong_duplicates(repeated, halves, [(4, 3), (5, 3), (5, 3)])
  expect_wrong_duplicates(repeated, [[0, 1, 4], [1, 2, 4]], [(4, 3), (5, 3)])
  expect_wrong_duplicates(repeated, [[0, 1, 4], [1, 2, 4]], [(3, 4), (5, 4)])
}

fn expect_wrong_duplicates(soundings: [Point], triangles: [Triangle], pairs: [(Index, Index)]) {
  duplicates = pairs.map(((index, first)) => Duplicate { index, first })
  expect check(soundings, triangles, duplicates) fails :wrong_duplicate
  expect check_water(Chart { soundings }, triangles, duplicates, []) fails :wrong_duplicate
}

// Returns every way to cut a convex polygon into triangles, given its first and last corners.
fn cuttings(first: u32, last: u32) -> List<List<Triangle>> {
  if last - first < 2 { return [[]] }
  var all = List<List<Triangle>>()
  for apex in first + 1..last {
    for before in cuttings(first, apex) {
      for after in cuttings(apex, last) { all.push(before + after + [[first, apex, last]]) }
    }
  }

  all
}

test "of the ways to cut up a polygon on a circle, only the model's passes" {
  ring = [at(4, -3), at(4, 3), at(3, 4), at(0, 5), at(-4, 3), at(-4, -3), at(0, -5), at(3, -4)]
  (subset, scale) = (each(0b1111_1111, 0b0011_0011, 0b1101_0110, 0b0111_1001), each(1, 400_000_000))
  chosen = List.filled_by(ring.size, i => i).filter(i => ((subset >> i) & 1) == 1)
  polygon = chosen.map(i => at(scale * ring[i].x, scale * ring[i].y))
  expected = tidy(model.triangles(polygon))
  for triangles in cuttings(0, u32(polygon.size - 1)) {
    if tidy(triangles) == expected {
      expect check(polygon, triangles, []) succeeds
    } else {
      expect check(polygon, triangles, []) fails :tie_goes_the_wrong_way
    }
  }
}

test "a breakline has to be an edge, and then needn't be the short diagonal" {
  (long, bare) =
    (Chart { soundings: diamond(), breaklines: [[0, 2]] }, Chart { soundings: diamond() })
  expect check_water(long, [[0, 1, 2], [0, 2, 3]], [], []) succeeds
  expect check_water(long, halves, [], []) fails :piece_is_missing
  expect check_water(bare, [[0, 1, 2], [0, 2, 3]], [], []) fails :circle_is_not_empty
}

test "an island has to be left out, and just its soundings are ashore" {
  // A lake, an island in it, and a sounding on the island.
  corners = [(0, 0), (60, 0), (30, 60), (15, 10), (45, 10), (30, 40), (30, 20)]
  var lake = Chart { soundings: points(corners), shores: [[0, 1, 2], [3, 4, 5]] }
  moat: List<Triangle> = [[0, 1, 4], [0, 3, 5], [0, 4, 3], [0, 5, 2], [1, 2, 5], [1, 5, 4]]
  expect check_water(lake, moat, [], [6]) succeeds
  expect check_water(lake, moat, [], []) fails :lost_sounding
  expect check_water(lake, moat, [], [5, 6]) fails :wrong_ashore
  expect check_water(lake, moat, [Duplicate { index: 6, first: 0 }], []) fails :wrong_duplicate
  expect check_water(lake, moat[1..], [], [6]) fails :outline_is_not_the_coast
  expect check_water(lake, moat + [[3, 4, 5]], [], [6]) fails :outline_is_not_the_coast
  expect check_water(lake, [[0, 1, 2], [3, 4, 5]], [], [6]) fails :land_is_covered

  lake.soundings[6] = at(30, 5)
  expect check_water(lake, moat, [], [6]) fails :wrong_ashore
}

// The first two triangles have edges of 5, 5 and 6, and the last has one of 16.
fn check_kite(
  limit: Int,
  take triangles: List<Triangle>,
  take stranded: List<u32>,
  take ashore: List<u32> = [],
  take duplicates: List<Duplicate> = [],
) {
  soundings = [at(-4, 0), at(0, -3), at(4, 0), at(0, 3), at(4, 16)]
  whole = WaterMesh { triangles: halves + [[3, 2, 4]], duplicates: [], ashore: [] }
  check_limited(soundings, whole, limit, LimitedMesh { triangles, duplicates, ashore, stranded })
}

test "a limited mesh has to have just the short triangles, in order" {
  expect check_kite(6, halves, [4]) succeeds
  expect check_kite(5, halves, [4]) fails :not_the_short_triangles
  expect check_kite(6, halves + [[3, 2, 4]], []) fails :not_the_short_triangles
  expect check_kite(16, halves, [4]) fails :not_the_short_triangles
  expect check_kite(6, halves.reversed(), [4]) fails :not_the_short_triangles
}

test "just the soundings that lose their triangles have to be stranded" {
  expect check_kite(6, halves, []) fails :lost_sounding
  expect check_kite(6, halves, [3, 4]) fails :wrong_stranded
  expect check_kite(6, halves[..1], [4, 2]) fails :wrong_stranded
  expect check_kite(6, halves, [], ashore: [4]) fails :wrong_ashore
  expect check_kite(6, halves, [], [], [Duplicate { index: 4, first: 0 }]) fails :wrong_duplicate
}
