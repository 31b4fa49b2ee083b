// What the tests of several modules share.

import random
import ../curve
import ../estuary { LimitedMesh, WaterMesh }
import ../geometry { Point }
import ../mesh { Duplicate, Triangle }
import ../rounds { Schedule }
import ./charts { Chart }
import ./surveys { at }
import ./water_model

pub fn points(pairs: [(Int, Int)]) -> List<Point> { pairs.map(((x, y)) => at(x, y)) }

// Crowds soundings on a small grid, and draws lines among them. Most that would cross are left out.
pub fn random_chart(edit rng: random.Rng) -> Chart {
  (width, height) = (rng.between(2, [5, 60][rng.below(2)]), rng.between(2, 6))
  soundings = List.filled_by(rng.between(3, 18), _ => at(rng.below(width), rng.below(height)))
  var chart = Chart { soundings }
  for _ in 0..rng.below(14) {
    is_shore = rng.chance(0.4)
    fewest = if is_shore { 3 } else { 2 }
    line = List.filled_by(fewest + rng.below(3), _ => u32(rng.below(soundings.size)))
    if Set.of(line.map(i => soundings[i])).size < fewest { continue }
    var drawn = copy chart
    if is_shore { drawn.shores.push(line) } else { drawn.breaklines.push(line) }
    pieces = water_model.pieces(soundings, drawn.shores, drawn.breaklines)
    if water_model.crossings(pieces).is_empty() or rng.chance(0.05) { chart = drawn }
  }

  chart
}

// Starts each triangle at its least corner, and sorts them. Compare these where the order is free.
pub fn tidy(triangles: [Triangle]) -> List<Triangle> {
  turned = triangles.map(t => {
    k = t.find_min_by(corner => corner) else panic("a triangle has corners")
    [t[k], t[(k + 1) % 3], t[(k + 2) % 3]]
  })

  turned.sorted_by(t => (t[0], t[1], t[2]))
}

// Keeps the triangles' order and first corners. Compare these where only the indexes may differ.
pub fn positions(triangles: [Triangle], soundings: [Point]) -> List<List<Point>> {
  triangles.map(corners => corners.map(i => soundings[i]))
}

// The same mesh, with nothing stranded.
pub fn as_limited(take whole: WaterMesh) -> LimitedMesh {
  WaterMesh { triangles, duplicates, ashore } = take whole
  LimitedMesh { triangles, duplicates, ashore, stranded: [] }
}

// The triangles may be in any order, and start at any corner.
pub fn expect_mesh(
  mesh: LimitedMesh,
  triangles: [Triangle],
  ashore: [u32] = [],
  duplicates: [Duplicate] = [],
  stranded: [u32] = [],
) {
  expect tidy(mesh.triangles) == tidy(triangles)
  expect mesh.ashore == ashore
  expect mesh.duplicates == duplicates
  expect mesh.stranded == stranded
}

// The plain version puts every sounding through the shared rounds, with no cells, tiles or floats.
pub fn plain_triangulate(
  soundings: [Point],
  schedule: Schedule? = none,
) -> (List<Triangle>, List<Duplicate>)? {
  sites = curve.arrange(soundings)
  chosen = schedule else Schedule.for_size(sites.points.size)
  (try rounds.triangulate(sites.points, sites.sources, chosen), sites.duplicates)
}
