import math { tau }
import random
import ./cell { Cell }
import ./checks/surveys { at }
import ./geometry { Point }

type Exact = Int where -(1 << 24) <= it <= 1 << 24

fn offset(point: Point) -> Offset { Offset { x: F32(point.x), y: F32(point.y) } }

fn expect_exact_turn(u: Point, v: Point) {
  expect turns_right(offset(u), offset(v)) == (geometry.orientation(origin, u, v) < 0)
}

fn expect_honest_depth(u: Point, v: Point, w: Point) {
  Estimate { value, error } = circle_depth(offset(u), offset(v), offset(w))
  if value.abs() > error {
    expect value.sign() == F32(geometry.circle_side(u, v, w, origin))
  }
}

test "packing keeps the chosen items in order" (items: Row, chosen: Mask, count: u8) {
  var column = [u32(7); 2 * width]
  pack(edit column, 3, items, chosen & first(count))
  places = List.filled_by(width, k => k).filter(k => k < count and ((chosen >> k) & 1) == 1)
  expect column[..3].list() == [7, 7, 7]
  expect load(column, 3)[..places.size].list() == places.map(k => items[k])
}

test "any offsets get the right answers" (xs: [Exact; 3], ys: [Exact; 3]) {
  expect_exact_turn(at(xs[0], ys[0]), at(xs[1], ys[1]))
  expect_honest_depth(at(xs[0], ys[0]), at(xs[1], ys[1]), at(xs[2], ys[2]))
}

test "the smallest turn is noticed, though the products are rounded alike" (n: Exact) {
  if n.abs() > (1 << 24) - 2 { return }
  expect_exact_turn(at(n, n + 1), at(n + 1, n + 2))
  expect_exact_turn(at(n + 1, n + 2), at(n, n + 1))
  expect_exact_turn(at(n, n + 1), at(-n, -n - 1))
}

test "a point that's nearly on the circle never gets the wrong side" (seed: u32) {
  var rng = random.new(seed)
  for _ in 0..20 {
    (radius, heading) = (F64(1 << rng.between(2, 23)), tau * rng.float())
    points = List.filled_by(3, _ => {
      angle = tau * rng.float()
      (x, y) = (radius * (heading.cos() + angle.cos()), radius * (heading.sin() + angle.sin()))
      at(x.round().to_int_clamped(), y.round().to_int_clamped())
    })

    expect_honest_depth(points[0], points[1], points[2])
  }
}

test "a tie is never taken for a clear case, however it's rounded" (seed: u32) {
  var rng = random.new(seed)
  for _ in 0..200 {
    // These are the other three corners of a tilted rectangle.
    (x, y) = (rng.between(1, 2000), rng.between(-2000, 2000))
    (long, wide) = (rng.between(1, 2000), rng.between(1, 2000))
    (a, c) = (at(long * x, long * y), at(-wide * y, wide * x))
    estimate = circle_depth(offset(a), offset(at(a.x + c.x, a.y + c.y)), offset(c))
    expect estimate.value.abs() <= estimate.error
  }
}

test "a clear case is decided, and a tie isn't" {
  scale = each(1, 4099, (1 << 22) - 1)
  (u, v) = (offset(at(scale, 0)), offset(at(0, scale)))
  inside = circle_depth(u, v, offset(at(-scale, -scale)))
  tie = circle_depth(u, offset(at(scale, scale)), v)
  expect inside.value > inside.error and tie.value.abs() <= tie.error
}

test "near points get the exact test's answer, ties included" {
  scale = each(1, 100, 577, 1201)
  points = List.filled_by(16, i => at(scale * (i % 4 - 2), scale * (i / 4 - 1)))
  corners = points.filter(point => point != origin)
  for a in corners {
    for b in corners {
      for c in corners.filter(c => geometry.orientation(a, b, c) > 0) {
        (u, v, w) = (offset(a), offset(b), offset(c))
        depth = circle_depth(u, v, w)
        expect depth.is_small() or depth.value.abs() > depth.error
        is_inside = if depth.is_small() { near_in_circle(u, v, w) } else { depth.value > 0.0 }
        expect is_inside == geometry.in_circle(a, b, c, origin)
      }
    }
  }
}

test "a tie goes by x before y, even if one corner is very far away" (seed: u8) {
  for kite in surveys.make(:kites, 80, seed).chunks(4) {
    for p in kite {
      var corners = kite.filter(q => q != p).map(q => at(q.x - p.x, q.y - p.y))
      if geometry.orientation(corners[0], corners[1], corners[2]) < 0 { corners.reverse() }
      for _ in 0..3 {
        corners.rotate_left(1)
        (u, v, w) = (offset(corners[0]), offset(corners[1]), offset(corners[2]))
        if not circle_depth(u, v, w).is_small() { continue }
        expect near_in_circle(u, v, w)
          == geometry.in_circle(corners[0], corners[1], corners[2], origin)
      }
    }
  }
}

test "a circle's clearance never has the wrong sign, however thin its triangle" (seed: u32) {
  var rng = random.new(seed)
  for _ in 0..40 {
    area = Cell.around(origin, rng.between(2, cell.max_float_level))

    // The circle passes through or near the last column outside the cell.
    radius = F64(rng.between(1, area.width() / 2))
    (start, arc) = (tau * rng.float(), tau / F64(3 << rng.below(12)))
    [a, b, c] = List.filled_by(3, i => {
      angle = start + F64(i) * arc
      (x, y) = (radius * (1.0 + angle.cos()) - 1.0, F64(area.height() / 2) + radius * angle.sin())
      at(x.round().to_int_clamped(), y.round().to_int_clamped())
    }) else panic("there are three")

    if geometry.orientation(a, b, c) <= 0 { continue }
    [u, v, least, greatest] = [b, c, at(-1, -1), at(area.width(), area.height())].map(point => {
      offset(at(point.x - a.x, point.y - a.y))
    }) else panic("there are four")

    Estimate { value, error } = Circle.through(u, v).clearance(least, greatest)
    if value.abs() > error { expect (value > 0.0) == area.holds_circle(a, b, c) }
  }
}
