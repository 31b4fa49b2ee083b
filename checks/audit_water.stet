// The audit of a mesh with shores and breaklines. It supposes that the lines should be accepted.

part of audit

// For each piece, by its ends' indexes in rising order, whether an odd number of shores have it.
type Pieces = Map<(u32, u32), Bool>

// If the edges that aren't shared are just the coast, and each has its triangle on the water's
// side, then the triangles cover each part of the water once and none of the land.
pub fn check_water(chart: Chart, triangles: [Triangle], duplicates: [Duplicate], ashore: [u32])
    fails Fault {
  soundings = chart.soundings
  check_each_has_one_role(soundings.size, triangles, duplicates, ashore, stranded: [])
  pieces = pieces_of(chart, checked_sites(soundings, duplicates))
  check_turns(soundings, triangles)
  edges = Edges.new(soundings.size, triangles)
  outline = checked_outline(edges, soundings, pieces)
  left_out =
    pieces.keys().filter(((a, b)) => edges.apex_of(a, b) is none and edges.apex_of(b, a) is none)
  if chart.shores.is_empty() {
    check_is_hull(outline, hull_edges(soundings, duplicates.size), soundings)
    if not left_out.is_empty() { fail :piece_is_missing }
    if not ashore.is_empty() { fail :wrong_ashore }
    return
  }

  coast = pieces.keys().filter(ends => pieces.get(ends) == true).sorted()
  if outline.map(((a, b)) => (min(a, b), max(a, b))).sorted() != coast {
    fail :outline_is_not_the_coast
  }

  on_outline = outline.map(((a, b)) => [a, b, edges.apex_of(a, b) else panic("it's an edge")])
  if count_on_water(on_outline, coast, soundings) != outline.size { fail :land_is_covered }
  if count_on_water(left_out.map(((a, b)) => [a, a, b]), coast, soundings) > 0 {
    fail :piece_is_missing
  }

  if count_on_water(ashore.map(a => [a, a, a]), coast, soundings) > 0 { fail :wrong_ashore }
}

// Checks a mesh that was made with a limit against `whole`, which was made with none. If each
// sounding has one role, and the others are right, then so are the stranded ones.
pub fn check_limited(soundings: [Point], whole: WaterMesh, limit: Int, mesh: LimitedMesh)
    fails Fault {
  LimitedMesh { triangles, duplicates, ashore, stranded } = mesh
  if duplicates != whole.duplicates { fail :wrong_duplicate }
  if ashore != whole.ashore { fail :wrong_ashore }
  check_each_has_one_role(soundings.size, triangles, duplicates, ashore, stranded)
  var found = 0
  for triangle in whole.triangles {
    corners = [soundings[triangle[0]], soundings[triangle[1]], soundings[triangle[2]]]
    if corners.any(a => corners.any(b => is_further(a, b, limit))) { continue }
    if triangles.get(found) != triangle { fail :not_the_short_triangles }
    found += 1
  }

  if found != triangles.size { fail :not_the_short_triangles }
}

fn is_further(a: Point, b: Point, limit: Int) -> Bool {
  (east, north) = (i128(a.x) - b.x, i128(a.y) - b.y)
  north * north > (limit - east) * (limit + east)
}

fn check_each_has_one_role(
  count: Size,
  triangles: [Triangle],
  duplicates: [Duplicate],
  ashore: [u32],
  stranded: [u32],
) fails Fault {
  var has_role = List.filled(count, false)
  for triangle in triangles {
    for corner in triangle { has_role[corner] = true }
  }

  for duplicate in duplicates {
    if replace(edit has_role[duplicate.index], true) { fail :wrong_duplicate }
  }

  for index in ashore {
    if replace(edit has_role[index], true) { fail :wrong_ashore }
  }

  for index in stranded {
    if replace(edit has_role[index], true) { fail :wrong_stranded }
  }

  if not ashore.is_sorted() { fail :wrong_ashore }
  if not stranded.is_sorted() { fail :wrong_stranded }
  if has_role.has(false) { fail :lost_sounding }
}

// The first sounding at a position.
type Site { x: i32, y: i32, index: u32 }

// Checks the duplicates, and returns the other soundings in order of position.
fn checked_sites(soundings: [Point], duplicates: [Duplicate]) -> List<Site> fails Fault {
  var sites = List.filled_by(soundings.size, i => Site {
    x: soundings[i].x,
    y: soundings[i].y,
    index: u32(i),
  })

  parallel.sort_by(edit sites, site => (site.x, site.y, site.index))
  var expected = List<Duplicate>(), first = sites[0].index
  for site in sites[1..] {
    if soundings[site.index] == soundings[first] {
      expected.push(Duplicate { index: site.index, first })
    } else {
      first = site.index
    }
  }

  if expected.sorted_by(duplicate => duplicate.index) != duplicates { fail :wrong_duplicate }
  sites.dedup_by(site => (site.x, site.y))
  sites
}

fn pieces_of(chart: Chart, sites: [Site]) -> Pieces {
  var pieces = Pieces()
  closed = chart.shores.map(shore => shore + [shore[0]])
  for number, line in closed + chart.breaklines {
    for i in 1..line.size {
      passed = sites_between(chart.soundings[line[i - 1]], chart.soundings[line[i]], sites)
      for k in 1..passed.size {
        (a, b) = (passed[k - 1], passed[k])
        edit is_coast = pieces.get_or_insert((min(a, b), max(a, b)), false)
        if number < closed.size { is_coast = not is_coast }
      }
    }
  }

  pieces
}

// Returns the sites on a step, in order. It tries each point of the grid that's on the step, or
// each site in the step's range of positions, whichever are fewer.
fn sites_between(a: Point, b: Point, sites: [Site]) -> List<u32> {
  if a == b { return [] }
  (from, to) = (place_of(a.x, a.y, sites), place_of(b.x, b.y, sites))
  near = sites[min(from, to)..max(from, to) + 1]
  (east, north) = (Int(b.x) - a.x, Int(b.y) - a.y)
  strides = east.abs().gcd(north.abs())
  if strides > near.size {
    return near
      .filter(site => turn(a, b, Point { x: site.x, y: site.y }) == 0)
      .map(site => site.index)
  }

  var passed = List<u32>()
  for k in 0..=strides {
    (x, y) = (a.x + east / strides * k, a.y + north / strides * k)
    site = near[place_of(x, y, near)]
    if site.x == x and site.y == y { passed.push(site.index) }
  }

  passed
}

fn place_of(x: Int, y: Int, sites: [Site]) -> Int {
  sites.partition_point(site => (Int(site.x), Int(site.y)) < (x, y))
}

// Soundings that stand for their mean. They needn't be distinct, so they aren't a Triangle.
type Three = [u32; 3]

// A position at three times the scale, so that the mean of three soundings is one.
type Spot { x: Int, y: Int }

fn mean_of(three: Three, soundings: [Point]) -> Spot {
  Spot { x: three.sum(i => Int(soundings[i].x)), y: three.sum(i => Int(soundings[i].y)) }
}

// Counts the means from which a ray due north crosses the coast an odd number of times. They're
// taken from west to east, with a list of the pieces that are due north or south.
fn count_on_water(threes: [Three], coast: [(u32, u32)], soundings: [Point]) -> Int {
  var spots = threes.map(three => mean_of(three, soundings))
  parallel.sort_by_int(edit spots, spot => spot.x)
  var walls = coast.map(((a, b)) => {
    (p, q) = (mean_of([a, a, a], soundings), mean_of([b, b, b], soundings))
    if p.x < q.x { (p, q) } else { (q, p) }
  })

  walls.sort_by_int(wall => wall.0.x)
  var abreast = List<(Spot, Spot)>(), reached = 0, count = 0
  for spot in spots {
    while reached < walls.size and walls[reached].0.x <= spot.x {
      abreast.push(walls[reached])
      reached += 1
    }

    abreast.retain(wall => wall.1.x > spot.x)
    count += abreast.count(
      ((p, q)) => i128(q.x - p.x) * (spot.y - p.y) < i128(q.y - p.y) * (spot.x - p.x)
    ) % 2
  }

  count
}
