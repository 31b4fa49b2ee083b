// The audit of a mesh with shores and breaklines. It supposes that the lines should be accepted.

part of audit

// For each piece, by its ends' indexes in rising order, whether an odd number of shores have it.
type Pieces = Map<(u32, u32), Bool>

// If the edges that aren't shared are just the coast, and each has its triangle on the water's
// side, then the triangles cover each part of the water once and none of the land.
pub fn check_water(chart: Chart, triangles: [Triangle], duplicates: [Duplicate], ashore: [Index])
    fails Fault {
  soundings = chart.soundings
  check_each_has_one_role(soundings.size, triangles, duplicates, ashore, stranded: [])
  originals = checked_originals(soundings, duplicates)
  pieces = pieces_of(chart, originals)
  check_turns(soundings, triangles)
  edges = Edges.new(soundings.size, triangles)
  outline = checked_outline(edges, soundings, pieces)
  left_out =
    pieces.keys().filter(((a, b)) => edges.apex_of(a, b) is none and edges.apex_of(b, a) is none)
  if chart.shores.is_empty() {
    check_is_hull(outline, hull_edges(originals), soundings)
    if not left_out.is_empty() { fail :piece_is_missing }
    if not ashore.is_empty() { fail :wrong_ashore }
    return
  }

  coast = pieces.keys().filter(ends => pieces.get(ends) == true).sorted()
  if outline.map(((a, b)) => (min(a, b), max(a, b))).sorted() != coast {
    fail :outline_is_not_the_coast
  }

  on_outline = outline.map(((a, b)) => [a, b, edges.apex_of(a, b) else panic("it's an edge")])
  if count_on_water(on_outline, coast, soundings) != outline.size { fail :land_is_covered }
  if count_on_water(left_out.map(((a, b)) => [a, a, b]), coast, soundings) > 0 {
    fail :piece_is_missing
  }

  if count_on_water(ashore.map(a => [a, a, a]), coast, soundings) > 0 { fail :wrong_ashore }
}

fn pieces_of(chart: Chart, originals: [Original]) -> Pieces {
  var pieces = Pieces()
  closed = chart.shores.map(shore => shore + [shore[0]])
  for number, line in closed + chart.breaklines {
    for i in 1..line.size {
      passed = originals_between(chart.soundings[line[i - 1]], chart.soundings[line[i]], originals)
      for k in 1..passed.size {
        (a, b) = (passed[k - 1], passed[k])
        edit is_coast = pieces.get_or_insert((min(a, b), max(a, b)), false)
        if number < closed.size { is_coast = not is_coast }
      }
    }
  }

  pieces
}

// Returns the originals on a step, in order. It tries each point of the grid that's on the step, or
// each original in the step's range of positions, whichever are fewer.
fn originals_between(a: Point, b: Point, originals: [Original]) -> List<Index> {
  if a == b { return [] }
  (from, to) = (place_of(a.x, a.y, originals), place_of(b.x, b.y, originals))
  near = originals[min(from, to)..max(from, to) + 1]
  (east, north) = (Int(b.x) - a.x, Int(b.y) - a.y)
  strides = east.abs().gcd(north.abs())
  if strides > near.size {
    return near.filter(one => turn(a, b, one.point) == 0).map(one => one.index)
  }

  var passed = List<Index>()
  for k in 0..=strides {
    (x, y) = (a.x + east / strides * k, a.y + north / strides * k)
    Original { point, index } = near[place_of(x, y, near)]
    if point.x == x and point.y == y { passed.push(index) }
  }

  passed
}

fn place_of(x: Int, y: Int, originals: [Original]) -> Int {
  originals.partition_point(one => (Int(one.point.x), Int(one.point.y)) < (x, y))
}

// Soundings that stand for their mean. They needn't be distinct, so they aren't a Triangle.
type Three = [u32; 3]

// A position at three times the scale, so that the mean of three soundings is one.
type Spot { x: Int, y: Int }

fn mean_of(three: Three, soundings: [Point]) -> Spot {
  Spot { x: three.sum(i => Int(soundings[i].x)), y: three.sum(i => Int(soundings[i].y)) }
}

// Counts the means from which a ray due north crosses the coast an odd number of times. They're
// taken from west to east, with a list of the pieces that are due north or south.
fn count_on_water(threes: [Three], coast: [(u32, u32)], soundings: [Point]) -> Int {
  var spots = threes.map(three => mean_of(three, soundings))
  parallel.sort_by_int(edit spots, spot => spot.x)
  var walls = coast.map(((a, b)) => {
    (p, q) = (mean_of([a, a, a], soundings), mean_of([b, b, b], soundings))
    if p.x < q.x { (p, q) } else { (q, p) }
  })

  walls.sort_by_int(wall => wall.0.x)
  var abreast = List<(Spot, Spot)>(), reached = 0, count = 0
  for spot in spots {
    while reached < walls.size and walls[reached].0.x <= spot.x {
      abreast.push(walls[reached])
      reached += 1
    }

    abreast.retain(wall => wall.1.x > spot.x)
    count += abreast.count(
      ((p, q)) => i128(q.x - p.x) * (spot.y - p.y) < i128(q.y - p.y) * (spot.x - p.x)
    ) % 2
  }

  count
}
