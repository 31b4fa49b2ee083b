// The mesh that the README describes, found the slow and obvious way, for a few small soundings.

import ../geometry { Point }
import ../mesh { Triangle }
import ./audit { depth_in_circle, turn }

// Each corner is the first sounding at its position.
pub fn triangle_at(corners: [Point; 3], soundings: [Point]) -> Triangle {
  indexes = corners.map(corner => u32(soundings.find(corner) else panic("it's a sounding")))
  [indexes[0], indexes[1], indexes[2]]
}

// Finds each empty circle through three or more soundings, and cuts up the polygon on it.
pub fn triangles(soundings: [Point]) -> List<Triangle> {
  points = Set.of(soundings).keys()
  var found = Set<[Point; 3]>()
  for a in points {
    for b in points {
      for c in points {
        if turn(a, b, c) <= 0 or points.any(p => depth_in_circle(a, b, c, p) > 0) { continue }
        var polygon = points.filter(p => p != a and depth_in_circle(a, b, c, p) == 0)
        polygon.sort_with((p, q) => turn(a, p, q) > 0)
        polygon.push(a)
        found.extend(cut_up(polygon))
      }
    }
  }

  found.map(corners => triangle_at(corners, soundings))
}

// Cuts off the corner with the greatest x, and then the greatest y, until nothing is left.
fn cut_up(take polygon: List<Point>) -> List<[Point; 3]> {
  var pieces = List<[Point; 3]>()
  while polygon.size >= 3 {
    polygon.rotate_left(polygon.find_max_by(p => (p.x, p.y)) else panic("it has corners"))
    pieces.push([polygon[polygon.size - 1], polygon[0], polygon[1]])
    polygon.remove(0)
  }

  pieces
}
