// Checks a mesh against the rules in NOTES.md, fast enough for a whole estuary. It does its own
// arithmetic and calls nothing of the mesher's, so that one slip can't be in both.

part audit_roles, audit_water, audit_limit

import big { Integer }
import parallel
import ../estuary { LimitedMesh, WaterMesh }
import ../geometry { Point }
import ../mesh { Duplicate, Index, Triangle }
import ./charts { Chart }

pub type Fault =
  | wrong_duplicate
  | lost_sounding
  | repeated_position
  | not_counterclockwise
  | repeated_edge
  | outline_is_not_the_hull
  | circle_is_not_empty
  | tie_goes_the_wrong_way
  | wrong_ashore
  | outline_is_not_the_coast
  | land_is_covered
  | piece_is_missing
  | not_the_short_triangles
  | wrong_stranded

// If every triangle runs counterclockwise, and the edges that aren't shared are just the hull's,
// then the triangles cover each part of the hull once. In such a mesh, every circumcircle is empty
// if none holds the far corner of a neighbouring triangle (Delaunay's lemma). The rule for ties can
// be checked an edge at a time too, so only one set of triangles passes.
pub fn check(soundings: [Point], triangles: [Triangle], duplicates: [Duplicate]) fails Fault {
  check_each_has_one_role(soundings.size, triangles, duplicates, ashore: [], stranded: [])
  hull = hull_edges(checked_originals(soundings, duplicates))
  check_turns(soundings, triangles)
  outline = checked_outline(Edges.new(soundings.size, triangles), soundings, Pieces())
  check_is_hull(outline, hull, soundings)
}

fn check_turns(soundings: [Point], triangles: [Triangle]) fails Fault {
  if parallel.find_where(
    triangles,
    t => turn(soundings[t[0]], soundings[t[1]], soundings[t[2]]) <= 0,
  ) is not none {
    fail :not_counterclockwise
  }
}

// Checks each edge that two triangles share, and returns the ends of the others.
fn checked_outline(edges: Edges, soundings: [Point], pieces: Pieces) -> List<(u32, u32)>
    fails Fault {
  parallel.fold(
    soundings.size,
    64,
    List<(u32, u32)>(),
    (edit outline, from) => check_edges_from(u32(from), edges, soundings, pieces, edit outline),
    (edit outline, take more) => outline.append(more),
  )
}

fn check_is_hull(outline: [(u32, u32)], hull: Set<(Point, Point)>, soundings: [Point]) fails Fault {
  found = Set.of(outline.map(((from, to)) => (soundings[from], soundings[to])))
  if outline.size != hull.size or found != hull { fail :outline_is_not_the_hull }
}

// Returns the hull's edges, counterclockwise, and split at each sounding that lies on one.
fn hull_edges(originals: [Original]) -> Set<(Point, Point)> {
  var points = originals.map(original => original.point)
  var edges = Set<(Point, Point)>()
  for _ in 0..2 {
    var chain = List<Point>()
    for point in points {
      while chain.size >= 2 and turn(chain[chain.size - 2], chain[chain.size - 1], point) < 0 {
        chain.pop()
      }

      chain.push(point)
    }

    for i in 1..chain.size { edges.add((chain[i - 1], chain[i])) }
    points.reverse()
  }

  edges
}

// One side of a triangle, with the corner that it leads to and the corner that's across from it.
type Edge { to: u32, apex: u32 }

// The edges that leave each sounding are together in `all`, by rising `to`.
type Edges { starts: List<Int>, all: List<Edge> }

fn Edges.new(sounding_count: Size, triangles: [Triangle]) -> Edges {
  var starts = List.filled(sounding_count + 1, 0)
  for triangle in triangles {
    for corner in triangle { starts[corner] += 1 }
  }

  for i in 1..starts.size { starts[i] += starts[i - 1] }

  var all = List.filled(3 * triangles.size, Edge { to: 0, apex: 0 })
  for triangle in triangles {
    for side, from in triangle {
      starts[from] -= 1
      all[starts[from]] = Edge { to: triangle[(side + 1) % 3], apex: triangle[(side + 2) % 3] }
    }
  }

  parallel.parts(edit all, starts, (_, edit edges) => edges.sort_by(edge => edge.to))
  Edges { starts, all }
}

fn Edges.leaving(self, from: Int) -> [Edge] { @all[@starts[from]..@starts[from + 1]] }

fn Edges.apex_of(self, from: Int, to: Int) -> u32? {
  edges = @leaving(from)
  edge = try edges.get(edges.partition_point(other => other.to < to))
  if edge.to == to { edge.apex } else { none }
}

fn check_edges_from(
  from: u32,
  edges: Edges,
  soundings: [Point],
  pieces: Pieces,
  edit outline: List<(u32, u32)>,
) fails Fault {
  leaving = edges.leaving(from)
  for i, edge in leaving {
    if i > 0 and leaving[i - 1].to == edge.to { fail :repeated_edge }
    (a, b) = (soundings[from], soundings[edge.to])
    if edges.apex_of(edge.to, from) is some(far) {
      if from < edge.to and not pieces.has((from, edge.to)) {
        check_diagonal(a, b, soundings[edge.apex], soundings[far])
      }
    } else {
      outline.push((from, edge.to))
    }
  }
}

// Checks the edge from a to b, which has `left` across from it on one side and `right` on the
// other. If all four are on one circle, the greatest has to be cut off, so it can't be an end of
// the edge.
pub fn check_diagonal(a: Point, b: Point, left: Point, right: Point) fails Fault {
  depth = depth_in_circle(a, b, left, right)
  if depth > 0 { fail :circle_is_not_empty }
  if depth == 0 and greater(a, b) > greater(left, right) { fail :tie_goes_the_wrong_way }
}

fn greater(a: Point, b: Point) -> (i32, i32) {
  if (a.x, a.y) > (b.x, b.y) { (a.x, a.y) } else { (b.x, b.y) }
}

// Returns 1 for a turn to the left, -1 for one to the right, and 0 for none.
pub fn turn(a: Point, b: Point, c: Point) -> Int {
  left = (i128(b.x) - a.x) * (i128(c.y) - b.y)
  right = (i128(b.y) - a.y) * (i128(c.x) - b.x)
  Int((left - right).sign())
}

// Returns 1, 0 or -1 as p is inside, on or outside the circle of a counterclockwise triangle.
// It compares the angles at which c and p see the chord from a to b.
pub fn depth_in_circle(a: Point, b: Point, c: Point, p: Point) -> Int {
  (c_cosine, c_sine) = angle(a, c, b)
  (p_cosine, p_sine) = angle(a, p, b)
  if p_sine.checked_mul(c_cosine) is some(left) and c_sine.checked_mul(p_cosine) is some(right) {
    return Int(left > right) - Int(left < right)
  }

  wide(p_sine).mul(wide(c_cosine)).sub(wide(c_sine).mul(wide(p_cosine))).sign()
}

// Returns the cosine and sine of the angle at `corner`, each times the lengths of its two arms.
fn angle(a: Point, corner: Point, b: Point) -> (i128, i128) {
  (ax, ay) = (i128(a.x) - corner.x, i128(a.y) - corner.y)
  (bx, by) = (i128(b.x) - corner.x, i128(b.y) - corner.y)
  (ax * bx + ay * by, ax * by - ay * bx)
}

fn wide(n: i128) -> Integer {
  Integer.from_int(Int(n / (1 << 32))).mul_int(1 << 32).add_int(Int(n % (1 << 32)))
}
