// The pieces, crossings and mesh that the README describes for shores, breaklines and limits, found
// the slow and obvious way, for a few small soundings.

import big { Integer }
import ../geometry { Point }
import ../lines { Line, LineId, Step }
import ../mesh { Triangle }
import ./audit { depth_in_circle, turn }
import ./model

pub data Piece { step: Step, from: Point, to: Point }

pub fn pieces(soundings: [Point], shores: [Line], breaklines: [Line]) -> List<Piece> {
  var all = List<Piece>()
  for i, shore in shores {
    all.append(pieces_of(:shore(i), shore + [shore[0]], soundings))
  }

  for i, breakline in breaklines { all.append(pieces_of(:breakline(i), breakline, soundings)) }
  all
}

fn pieces_of(line: LineId, stops: [u32], soundings: [Point]) -> List<Piece> {
  points = Set.of(soundings).keys().sorted_by(p => (p.x, p.y))
  var all = List<Piece>()
  for number in 0..stops.size - 1 {
    passed = points.filter(p => is_on(soundings[stops[number]], soundings[stops[number + 1]], p))
    for i in 1..passed.size {
      all.push(Piece { step: Step { line, number }, from: passed[i - 1], to: passed[i] })
    }
  }

  all
}

fn is_on(a: Point, b: Point, p: Point) -> Bool {
  turn(a, b, p) == 0
    and min(a.x, b.x) <= p.x <= max(a.x, b.x)
    and min(a.y, b.y) <= p.y <= max(a.y, b.y)
}

fn Piece.crosses(self, a: Point, b: Point) -> Bool {
  turn(@from, @to, a) * turn(@from, @to, b) < 0 and turn(a, b, @from) * turn(a, b, @to) < 0
}

// Returns each pair of steps whose pieces cross, with the earlier step first.
pub fn crossings(all: [Piece]) -> List<(Step, Step)> {
  var found = List<(Step, Step)>()
  for i, piece in all {
    for later in all[i..] {
      if piece.crosses(later.from, later.to) { found.push((piece.step, later.step)) }
    }
  }

  found
}

// Tries every triangle. One is in the mesh if no piece crosses it, it's on water, and its circle
// holds no sounding that can be seen from its middle without meeting a piece.
pub fn triangles(soundings: [Point], all: [Piece]) -> List<Triangle> {
  points = Set.of(soundings).keys()
  walls = all.map(piece => Piece { ..piece, from: tripled(piece.from), to: tripled(piece.to) })
  var found = List<Triangle>()
  for i, a in points {
    for b in points[i..] {
      for c in points[i..] {
        if turn(a, b, c) <= 0 { continue }
        others = points.filter(p => p != a and p != b and p != c)
        if others.any(p => turn(a, b, p) >= 0 and turn(b, c, p) >= 0 and turn(c, a, p) >= 0) {
          continue
        }

        if all.any(piece => piece.crosses(a, b) or piece.crosses(b, c) or piece.crosses(c, a)) {
          continue
        }

        middle = Point { x: a.x + b.x + c.x, y: a.y + b.y + c.y }
        if others.any(p => circle_holds(a, b, c, p) and is_seen(middle, tripled(p), walls)) {
          continue
        }

        if is_water(middle, walls) { found.push(model.triangle_at([a, b, c], soundings)) }
      }
    }
  }

  found
}

// Returns the least limit that allows a triangle, which is its longest edge, rounded up.
pub fn least_limit(corners: [Point]) -> Int {
  lengths = corners.flat_map(a => corners.map(b => distance_rounded_up(a, b)))
  lengths.max() else panic("a triangle has corners")
}

// Counts up from a guess that's never too high.
fn distance_rounded_up(a: Point, b: Point) -> Int {
  (east, north) = (Int(b.x) - a.x, Int(b.y) - a.y)
  var length = F64(east).hypot(F64(north)).floor().to_int() else panic("it's finite")
  while squared(length).sub(squared(east)).sub(squared(north)).sign() < 0 { length += 1 }
  length
}

fn squared(n: Int) -> Integer { Integer.from_int(n).mul_int(n) }

// At three times the scale, a triangle's middle is on the grid.
fn tripled(p: Point) -> Point { Point { x: 3 * p.x, y: 3 * p.y } }

// A sounding on the circle counts if the side that it's beyond ends at the greatest of the four.
fn circle_holds(a: Point, b: Point, c: Point, p: Point) -> Bool {
  depth = depth_in_circle(a, b, c, p)
  if depth != 0 { return depth > 0 }
  four = [a, b, c, p]
  greatest = four.max_by(q => (q.x, q.y)) else panic("there are four")
  [(a, b), (b, c), (c, a)].any(((u, v)) => turn(u, v, p) < 0 and (u == greatest or v == greatest))
}

fn is_seen(eye: Point, p: Point, walls: [Piece]) -> Bool {
  not walls.any(wall => {
    wall.crosses(eye, p) or [wall.from, wall.to].any(end => end != p and is_on(eye, p, end))
  })
}

// Follows a ray due north. A piece's `from` is never east of its `to`.
fn is_water(place: Point, walls: [Piece]) -> Bool {
  shores = walls.filter(wall => wall.step.line is :shore(_))
  met = shores.count(
    wall => wall.from.x <= place.x < wall.to.x and turn(wall.from, wall.to, place) < 0
  )
  shores.is_empty() or met % 2 == 1
}
