// The mesh that the README describes, found the slow and obvious way, for a few small soundings.

import ../geometry { Point }
import ./audit { depth_in_circle, turn }

// A triangle's positions, counterclockwise from the least.
pub type Outline = List<(i32, i32)>

pub fn outline(corners: [Point]) -> Outline {
  var pairs = corners.map(point => (point.x, point.y))
  pairs.rotate_left(pairs.find_min_by(pair => pair) else panic("a triangle has corners"))
  pairs
}

// Finds each empty circle through three or more soundings, and cuts up the polygon on it.
pub fn triangles(soundings: [Point]) -> Set<Outline> {
  points = Set.of(soundings).keys()
  var found = Set<Outline>()
  for a in points {
    for b in points {
      for c in points {
        if turn(a, b, c) <= 0 or points.any(p => depth_in_circle(a, b, c, p) > 0) { continue }
        var polygon = points.filter(p => p != a and depth_in_circle(a, b, c, p) == 0)
        polygon.sort_with((p, q) => turn(a, p, q) > 0)
        polygon.push(a)
        found.extend(cut_up(polygon))
      }
    }
  }

  found
}

// Cuts off the corner with the greatest x, and then the greatest y, until nothing is left.
fn cut_up(take polygon: List<Point>) -> List<Outline> {
  var pieces = List<Outline>()
  while polygon.size >= 3 {
    polygon.rotate_left(polygon.find_max_by(p => (p.x, p.y)) else panic("it has corners"))
    pieces.push(outline([polygon[polygon.size - 1], polygon[0], polygon[1]]))
    polygon.remove(0)
  }

  pieces
}
